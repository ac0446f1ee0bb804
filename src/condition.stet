// The condition of a truck as it stands: whether it has all of its tires, and which faults they
// show.
import ./fleet { Code, Fleet, Limits, Place, Position, Tire, Wheel, tire_on }
import ./rules { Fault, are_within, fits }

pub fn is_complete(truck: Code, tires: Map<Code, Tire>) -> Bool {
  claim result == not lacks_a_tire(truck, tires)

  Position.all.all(
    position => tires.any((_, tire) => tire.place == :truck(Wheel { truck, position }))
  )
}

pub fn needs_work(wheel: Wheel, fleet: Fleet) -> Bool {
  // It does unless it has a tire that shows no fault.
  claim if has_no_shared_wheel(fleet.tires) {
    result == every serial, tire in fleet.tires {
      if tire.place == :truck(wheel) { shows_fault(serial, fleet) }
    }
  }

  tire = tire_on(wheel, fleet.tires) else return true
  not faults_shown(tire, fleet).is_empty()
}

pub fn is_faulty(serial: Code, fleet: Fleet) -> Bool {
  claim result == shows_fault(serial, fleet)

  fleet.tires.get(serial) is some(tire) and not faults_shown(tire, fleet).is_empty()
}

// Lists the limits that a mounted tire breaks, alone or as one of a pair.
pub fn faults_shown(tire: Tire, fleet: Fleet) -> List<Fault> {
  wheel = tire.place.wheel() else return []
  truck = fleet.trucks.get(wheel.truck) else panic("the tire's truck was loaded")
  rules.misfits(tire, truck.tire_size, wheel.position, fleet.limits)
    + pair_faults(tire, fleet.tires, fleet.limits)
}

// Lists every reason why a tire can't run with the one beside it, if there is one.
pub fn pair_faults(
  tire: Tire,
  tires: Map<Code, Tire>,
  limits: Map<Position, Limits>,
) -> List<Fault> {
  claim result.is_empty() == matches_its_mate(tire, tires, limits)

  wheel = tire.place.wheel() else return []
  beside = Wheel { truck: wheel.truck, position: wheel.position.mate() else return [] }
  tolerance = rules.tolerance(wheel.position, beside.position, limits)
  for _, other in tires {
    if other.place != :truck(beside) { continue }
    faults = rules.mismatches(tire, other, tolerance)
    if not faults.is_empty() { return faults }
  }

  []
}

// ## Terms for the claims
// These are written apart from the code, so that one slip can't change both.

pub spec fn lacks_a_tire(truck: Code, tires: Map<Code, Tire>) -> Bool {
  any position: Position {
    every _, tire in tires {
      not (tire.place is :truck(wheel) and wheel.truck == truck and wheel.position == position)
    }
  }
}

// The tire is on a wheel that it doesn't suit, or beside one that it doesn't match.
pub spec fn shows_fault(serial: Code, fleet: Fleet) -> Bool {
  fleet.tires.get(serial) is some(tire)
    and not (suits(tire, tire.place, fleet) and matches_its_mate(tire, fleet.tires, fleet.limits))
}

pub spec fn suits(tire: Tire, place: Place, fleet: Fleet) -> Bool {
  :truck(wheel) = place else return true
  fleet.trucks.get(wheel.truck) is some(truck)
    and fits(tire, truck.tire_size, wheel.position, fleet.limits)
}

pub spec fn matches_its_mate(
  a: Tire,
  tires: Map<Code, Tire>,
  limits: Map<Position, Limits>,
) -> Bool {
  every _, b in tires {
    if a.place is :truck(here) and b.place is :truck(there) and are_paired(here, there) {
      are_within(a, b, here.position, limits) and are_within(a, b, there.position, limits)
    }
  }
}

pub spec fn are_paired(a: Wheel, b: Wheel) -> Bool {
  a.truck == b.truck
    and (a.position, b.position) is ((:rear_left_outer, :rear_left_inner)
      | (:rear_left_inner, :rear_left_outer)
      | (:rear_right_outer, :rear_right_inner)
      | (:rear_right_inner, :rear_right_outer))
}

pub spec fn has_no_shared_wheel(tires: Map<Code, Tire>) -> Bool {
  every first, a in tires {
    every second, b in tires {
      if a.place is :truck(_) and a.place == b.place { first == second }
    }
  }
}
