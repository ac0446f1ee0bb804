// The route that puts a new tire on record, in the yard or on the wheel where it's found.
import error
import json { Json }
import server/db { Tx }
import server/http { Created }
import server/verbs { Verbs }
import ./access { Inspector }
import ./fleet {
  Code, Diameter, Fleet, Place, RepairCount, Tire, TireSize, Tread, Wheel, is_loaded, tire_on,
}
import ./plan { Obstacle }
import ./records
import ./rules { Fault }

pub fn add_routes(edit router: http.Router<Text>) { router.change("POST /tires", add_tire) }

type FirstPlace = Place where it is :yard | :truck(_), "must be the yard or a wheel"

// `repairs` has no default, since a used tire that was taken for unrepaired could end up steering.
data NewTire is Json {
  serial: Code,
  size: TireSize,
  diameter_mm: Diameter,
  tread_mm: Tread,
  repairs: RepairCount,
  place: FirstPlace = :yard,
}

fn add_tire(inspector: Inspector, edit tx: Tx, new: NewTire) -> Created<Tire> {
  // What's saved is what was sent, and so is the reply.
  claim before records.add_tire(_, _, saved) { is_as_sent(saved, new) }
  claim if succeeds {
    records.add_tire returned _ and is_as_sent(result.value, new)
  }

  // Nothing is saved unless the serial number is new, and the whole fleet allows any wheel.
  claim before records.add_tire(_, _, _) { records.has_tire(_, new.serial) returned false }
  claim before records.add_tire(_, _, saved) {
    if saved.place is :truck(wheel) {
      last records.part_of_fleet(_, names, serials) returned loaded and every stored: Fleet {
        if is_loaded(loaded, stored, names, serials) { may_be_found_on(wheel, saved, stored) }
      }
    }
  }

  // Nor is a tire refused for any other reason.
  claim records.has_tire(_, new.serial) called
  claim after records.has_tire returned false {
    if new.place is :yard { records.add_tire called } else { records.part_of_fleet called }
  }

  claim after records.part_of_fleet(_, names, serials) returned loaded {
    every stored: Fleet {
      every sent: Tire {
        if is_loaded(loaded, stored, names, serials)
            and is_as_sent(sent, new)
            and sent.place is :truck(wheel)
            and may_be_found_on(wheel, sent, stored) {
          records.add_tire called
        }
      }
    }
  }

  tire = Tire {
    serial: new.serial,
    size: new.size,
    diameter_mm: new.diameter_mm,
    tread_mm: new.tread_mm,
    repairs: new.repairs,
    place: new.place,
  }

  if records.has_tire(edit tx, tire.serial) {
    fail error.conflict("a tire has that serial number already", code: "serial_taken")
  }

  if tire.place is :truck(wheel) {
    check_wheel(tire, wheel, records.part_of_fleet(edit tx, [wheel.truck]))
  }

  records.add_tire(edit tx, inspector.caller, tire)
  Created(tire)
}

// Fails unless a new tire may be registered on this wheel. That records what the inspector found,
// so wear and a mismatch are no bar, and nor are repairs unless the wheel steers.
fn check_wheel(tire: Tire, wheel: Wheel, fleet: Fleet) {
  claim succeeds == may_be_found_on(wheel, tire, fleet)

  truck = fleet.trucks.get(wheel.truck)
    else fail error.conflict("{Obstacle.unknown_truck.reason}", code: "unknown_truck")
  if tire_on(wheel, fleet.tires) is not none {
    fail error.conflict("{Obstacle.place_taken.reason}", code: "place_taken")
  }

  faults = rules.misfits(tire, truck.tire_size, wheel.position, fleet.limits)
  for fault in [Fault.wrong_size, Fault.no_limits, Fault.repaired_on_steering] {
    if faults.has(fault) { fail error.conflict("{fault.reason}", code: "{fault}") }
  }
}

// ## Terms for the claims

spec fn is_as_sent(tire: Tire, new: NewTire) -> Bool {
  tire.serial == new.serial
    and tire.size == new.size
    and tire.diameter_mm == new.diameter_mm
    and tire.tread_mm == new.tread_mm
    and tire.repairs == new.repairs
    and tire.place == new.place
}

// The wheel is empty, has limits and takes the tire's size, and doesn't steer if it's repaired.
spec fn may_be_found_on(wheel: Wheel, tire: Tire, fleet: Fleet) -> Bool {
  fleet.trucks.get(wheel.truck) is some(truck)
    and tire.size == truck.tire_size
    and fleet.limits.has(wheel.position)
    and (tire.repairs == 0 or wheel.position is not (:front_left | :front_right))
    and every _, other in fleet.tires { other.place != :truck(wheel) }
}
