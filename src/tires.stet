// The routes for tires, and for what inspectors record about them.
import error
import format { Flat }
import json { Json }
import server/db { Page, Tx }
import server/http { Created }
import server/owned
import server/row_ids
import server/verbs { Verbs }
import ./access { Crew, Inspector }
import ./draft { Draft, is_no_jump, is_repaired_and_steers }
import ./fleet {
  Code, Diameter, Fleet, Place, RepairCount, Tire, TireSize, Tread, Wheel, is_loaded, tire_on,
}
import ./history { EventKind, Note }
import ./plan { Obstacle }
import ./records { Event, PlaceKind }
import ./rules { Fault }
import ./trucks { Warning }

pub fn add_routes(edit router: http.Router<Text>) {
  router.query("GET /tires", list_tires)
  router.change("POST /tires", add_tire)
  router.query("GET /tires/:serial", show_tire)
  router.query("GET /tires/:serial/history", show_history)
  router.change("POST /tires/:serial/inspections", inspect)
  router.change("POST /tires/:serial/failures", report_failure)
  router.change("POST /tires/:serial/repairs", record_repair)
  router.change("POST /tires/:serial/release", release)
  router.change("POST /tires/:serial/scrap", scrap)
}

type Paging = owned.Wanted<200>
data Filter is http.Query { at: PlaceKind? = none }

fn list_tires(_: Crew, edit tx: Tx, filter: Filter, paging: Paging) -> Page<Tire> {
  records.page_of_tires(edit tx, filter.at, paging.page())
}

fn show_tire(_: Crew, edit tx: Tx, serial: Code) -> Tire { records.tire(edit tx, serial) }

fn show_history(_: Crew, edit tx: Tx, serial: Code, paging: Paging) -> Page<Event> {
  tire = records.tire(edit tx, serial)
  records.page_of_events(edit tx, tire, paging.page())
}

type FirstPlace = Place where it is :yard | :truck(_), "must be the yard or a wheel"

// `repairs` has no default, since a used tire that was taken for unrepaired could end up steering.
data NewTire is Json {
  serial: Code,
  size: TireSize,
  diameter_mm: Diameter,
  tread_mm: Tread,
  repairs: RepairCount,
  place: FirstPlace = :yard,
}

fn add_tire(inspector: Inspector, edit tx: Tx, new: NewTire) -> Created<Tire> {
  // What's saved is what was sent, and so is the reply.
  claim before records.add_tire(_, _, saved) { is_as_sent(saved, new) }
  claim if succeeds {
    records.add_tire returned _ and is_as_sent(result.value, new)
  }

  // Nothing is saved unless the serial number is new, and the whole fleet allows any wheel.
  claim before records.add_tire(_, _, _) { records.has_tire(_, new.serial) returned false }
  claim before records.add_tire(_, _, saved) {
    if saved.place is :truck(wheel) {
      last records.part_of_fleet(_, names, serials) returned loaded and every stored: Fleet {
        if is_loaded(loaded, stored, names, serials) { may_be_found_on(wheel, saved, stored) }
      }
    }
  }

  // Nor is a tire refused for any other reason.
  claim records.has_tire(_, new.serial) called
  claim after records.has_tire returned false {
    if new.place is :yard { records.add_tire called } else { records.part_of_fleet called }
  }

  claim after records.part_of_fleet(_, names, serials) returned loaded {
    every stored: Fleet {
      every sent: Tire {
        if is_loaded(loaded, stored, names, serials)
            and is_as_sent(sent, new)
            and sent.place is :truck(wheel)
            and may_be_found_on(wheel, sent, stored) {
          records.add_tire called
        }
      }
    }
  }

  tire = Tire {
    serial: new.serial,
    size: new.size,
    diameter_mm: new.diameter_mm,
    tread_mm: new.tread_mm,
    repairs: new.repairs,
    place: new.place,
  }

  if records.has_tire(edit tx, tire.serial) {
    fail error.conflict("a tire has that serial number already", code: "serial_taken")
  }

  if tire.place is :truck(wheel) {
    check_wheel(tire, wheel, records.part_of_fleet(edit tx, [wheel.truck]))
  }

  records.add_tire(edit tx, inspector.caller, tire)
  Created(tire)
}

// Fails unless a new tire may be registered on this wheel. That records what the inspector found,
// so wear and a mismatch are no bar, and nor are repairs unless the wheel steers.
fn check_wheel(tire: Tire, wheel: Wheel, fleet: Fleet) {
  claim succeeds == may_be_found_on(wheel, tire, fleet)

  truck = fleet.trucks.get(wheel.truck)
    else fail error.conflict("{Obstacle.unknown_truck.reason}", code: "unknown_truck")
  if tire_on(wheel, fleet.tires) is not none {
    fail error.conflict("{Obstacle.place_taken.reason}", code: "place_taken")
  }

  faults = rules.misfits(tire, truck.tire_size, wheel.position, fleet.limits)
  for fault in [Fault.wrong_size, Fault.no_limits, Fault.repaired_on_steering] {
    if faults.has(fault) { fail error.conflict("{fault.reason}", code: "{fault}") }
  }
}

data Inspection is Json {
  diameter_mm: Diameter,
  tread_mm: Tread,
  note: Note?,
  confirmed: Bool = false,
}

data Inspected is Json { tire: Flat<Tire>, warnings: List<Warning> }
Inspected is row_ids.Searchable { skip warnings }

// A measurement that's believed is recorded even if it puts the tire outside its limits.
fn inspect(inspector: Inspector, edit tx: Tx, serial: Code, found: Inspection) -> Inspected {
  // What's saved is what was measured, and it only counts as confirmed if the inspector said so.
  claim before records.save(_, _, draft) {
    draft.writes is [:tire(write)]
      and write.after.serial == serial
      and write.after
        == Tire { ..write.before, diameter_mm: found.diameter_mm, tread_mm: found.tread_mm }
      and write.is_confirmed == found.confirmed
  }

  names = trucks_carrying(edit tx, serial)
  records.change(edit tx, inspector.caller, names, [serial], (edit draft) => {
    before = unscrapped_tire(draft, serial)
    after = Tire { ..copy before, diameter_mm: found.diameter_mm, tread_mm: found.tread_mm }
    if rules.is_doubtful(before, after) and not found.confirmed {
      fail error.conflict(
        "the record has a diameter of {before.diameter_mm} mm and a tread of {before.tread_mm} mm, so measure again or confirm",
        code: "measurement_doubted",
      )
    }

    draft.record(:inspected, after, found.note, found.confirmed)
    Inspected { tire: Flat(after), warnings: warnings_at(before.place, draft.fleet) }
  })
}

data Report is Json { note: Note }

// The tire as it now is, and the truck that it was taken off, if any.
data Reported is Json { tire: Tire, incomplete_trucks: List<Code>, warnings: List<Warning> }

Reported is row_ids.Searchable {
  skip incomplete_trucks
  skip warnings
}

fn report_failure(crew: Crew, edit tx: Tx, serial: Code, report: Report) -> Reported {
  names = trucks_carrying(edit tx, serial)
  records.change(edit tx, crew, names, [serial], (edit draft) => {
    before = unscrapped_tire(draft, serial)
    record_report(edit draft, :failed, before, Tire { ..copy before, place: :workshop }, report)
  })
}

fn record_repair(inspector: Inspector, edit tx: Tx, serial: Code, report: Report) -> Reported {
  names = trucks_carrying(edit tx, serial)
  records.change(edit tx, inspector.caller, names, [serial], (edit draft) => {
    before = unscrapped_tire(draft, serial)
    after = rules.repaired(before)
      else fail error.conflict("no more repairs can be recorded", code: "too_many_repairs")
    record_report(edit draft, :repaired, before, after, report)
  })
}

// Returns the truck that the tire is on, if there is one.
fn trucks_carrying(edit tx: Tx, serial: Code) -> List<Code> {
  if records.tire(edit tx, serial).place is :truck(wheel) { [wheel.truck] } else { [] }
}

// The warnings for the whole truck that has this place, if it's a wheel.
fn warnings_at(place: Place, fleet: Fleet) -> List<Warning> {
  if place is :truck(wheel) { trucks.warnings_for(wheel.truck, fleet) } else { [] }
}

// A truck that loses a tire is parked.
fn record_report(
  edit draft: Draft,
  kind: EventKind,
  before: Tire,
  after: Tire,
  report: Report,
) -> Reported {
  proved require draft.fleet.tires.get(after.serial) == some(before)
  proved require after.repairs >= before.repairs and is_no_jump(before, after)
  proved require after.place is :workshop
    or (after.place == before.place and not is_repaired_and_steers(after))

  var incomplete_trucks = List<Code>()
  if before.place is :truck(wheel) and after.place != before.place {
    draft.set_status(wheel.truck, :parked)
    incomplete_trucks.push(wheel.truck)
  }

  draft.record(kind, after, report.note)
  Reported { tire: after, incomplete_trucks, warnings: warnings_at(before.place, draft.fleet) }
}

data Release is Json { unrepaired: Bool = false, note: Note? }

// Returns the note of a sign-off. Any other is refused, so that the history tells the two apart.
fn Release.sign_off(self) -> Note? {
  if @unrepaired {
    return error.check_field("note", @note, "is needed for a sign-off")
  }

  if @note is not none {
    fail error.with_field(error.bad_request("is only taken with a sign-off"), "note")
  }

  none
}

fn release(
  inspector: Inspector,
  edit tx: Tx,
  serial: Code,
  body: http.Body,
  sent: http.Later<Release>,
) -> Tire {
  sign_off = if body.bytes.is_empty() { none } else { sent.read().sign_off() }
  lacks_repair = records.lacks_repair(edit tx, serial)
  records.change(edit tx, inspector.caller, [], [serial], (edit draft) => {
    before = error.found(draft.fleet.tires.get(serial))
    if before.place != :workshop {
      fail error.conflict("the tire isn't in the workshop", code: "not_in_workshop")
    }

    if lacks_repair and sign_off is none {
      fail error.conflict(
        "no repair is on record since the tire failed, so record one or sign it off",
        code: "repair_not_recorded",
      )
    }

    if not lacks_repair and sign_off is not none {
      fail error.conflict(
        "the tire's repair is on record, so it needs no sign-off",
        code: "repair_recorded",
      )
    }

    after = Tire { ..copy before, place: :yard }
    draft.record(:released, after, sign_off)
    after
  })
}

data Scrapping is Json { note: Note? }

fn scrap(
  inspector: Inspector,
  edit tx: Tx,
  serial: Code,
  body: http.Body,
  sent: http.Later<Scrapping>,
) -> Tire {
  note = if body.bytes.is_empty() { none } else { sent.read().note }
  records.change(edit tx, inspector.caller, [], [serial], (edit draft) => {
    before = unscrapped_tire(draft, serial)
    if before.place is :truck(_) {
      fail error.conflict("the tire has to come off its truck first", code: "tire_mounted")
    }

    after = Tire { ..copy before, place: :scrap }
    draft.record(:scrapped, after, note)
    after
  })
}

fn unscrapped_tire(draft: Draft, serial: Code) -> Tire {
  tire = error.found(draft.fleet.tires.get(serial))
  if tire.place == :scrap {
    fail error.conflict("the tire has been scrapped", code: "scrapped")
  }

  tire
}

// ## Terms for the claims

spec fn is_as_sent(tire: Tire, new: NewTire) -> Bool {
  tire.serial == new.serial
    and tire.size == new.size
    and tire.diameter_mm == new.diameter_mm
    and tire.tread_mm == new.tread_mm
    and tire.repairs == new.repairs
    and tire.place == new.place
}

// The wheel is empty, has limits and takes the tire's size, and doesn't steer if it's repaired.
spec fn may_be_found_on(wheel: Wheel, tire: Tire, fleet: Fleet) -> Bool {
  fleet.trucks.get(wheel.truck) is some(truck)
    and tire.size == truck.tire_size
    and fleet.limits.has(wheel.position)
    and (tire.repairs == 0 or wheel.position is not (:front_left | :front_right))
    and every _, other in fleet.tires { other.place != :truck(wheel) }
}
