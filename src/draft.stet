// A change to some trucks and tires, before it's saved. Every route changes them through a Draft,
// so the claims on this type are the rules about saved data, for routes that are added later too.
part proofs/draft

import ./condition { lacks_a_tire }
import ./fleet { Code, Fleet, Status, Tire, Truck, Wheel, has_rows, is_keyed }
import ./history { EventKind, Note }
import ./plan { Outcome, Plan, Step }

// A write to a tire also goes in its history. `is_confirmed` is whether an inspector confirmed its
// measurements.
pub data TireWrite { kind: EventKind, before: Tire, after: Tire, note: Note?, is_confirmed: Bool }
pub type Write = tire(TireWrite) | truck(before: Truck, after: Truck)

// `fleet` is the rows that were loaded, as the writes leave them. In the claims, `stored` is the
// whole database, which may be any that has the rows that were loaded.
pub unique type Draft {
  pub readonly loaded: ProofOnly<Fleet>,
  pub readonly fleet: Fleet,
  pub readonly writes: List<Write> = [],
}
  // A repaired tire is never on a steering axle.
  claim every stored: Fleet {
    if has_rows(stored, @loaded) and no_repaired_tire_steers(stored, []) {
      no_repaired_tire_steers(stored, @writes)
    }
  }

  // No tire comes to pass for unrepaired, which would let it steer.
  claim every stored: Fleet {
    if has_rows(stored, @loaded) { keeps_repairs(stored, @writes) }
  }

  // An incomplete truck is never at work.
  claim every stored: Fleet {
    if has_rows(stored, @loaded) and working_trucks_are_complete(stored, []) {
      working_trucks_are_complete(stored, @writes)
    }
  }

  // A tire's measurements never jump, unless that's confirmed.
  claim every write in @writes {
    if write is :tire(change) {
      change.is_confirmed or is_no_jump(change.before, change.after)
    }
  }

  // What a route sees in `fleet` is what will be saved.
  claim every stored: Fleet {
    if has_rows(stored, @loaded) { shows(@fleet, stored, @writes) }
  }

  // Only the fields that differ are saved, so each write has to start from the row as it then is.
  claim every stored: Fleet {
    if has_rows(stored, @loaded) {
      every at, write in @writes { starts_from(write, stored, @writes[..at]) }
    }
  }

  claim is_keyed(@fleet)

pub fn Draft.new(take loaded: Fleet) -> Draft {
  proved require is_keyed(loaded)
  claim identical(result.loaded, loaded)
    and identical(result.fleet, loaded)
    and result.writes.is_empty()

  Draft { loaded: proof_only(loaded), fleet: loaded }
}

pub fn Draft.set_status(edit self, name: Code, status: Status) {
  proved require status is :parked or not lacks_a_tire(name, @fleet.tires)

  before = copy @fleet.trucks.get(name) else panic("the truck was loaded")
  after = Truck { ..copy before, status }
  prove every stored: Fleet {
    if has_rows(stored, @loaded) and working_trucks_are_complete(stored, []) {
      working_trucks_are_complete(stored, @writes + [:truck(before, after)])
    }
  } by {
    status_keeps_trucks_complete(stored, @writes, @fleet, before, after)
  }

  @fleet.trucks[name] = after
  @writes.push(:truck(before, after))
}

// Records anything but a move onto a wheel, which takes a plan.
pub fn Draft.record(
  edit self,
  kind: EventKind,
  after: Tire,
  note: Note?,
  is_confirmed: Bool = false,
) {
  proved require @fleet.tires.get(after.serial) is some(before)
    and (after.place == before.place or after.place is not :truck(_))
  proved require is_safe_to_write(after, @fleet, is_confirmed)

  @write_tire(kind, after, note, is_confirmed)
}

// Makes the plan's steps if plan.carry_out accepts them, and fails with its Refusal if it doesn't.
pub fn Draft.carry_out(edit self, chosen: Plan) -> Outcome {
  claim succeeds == plan.is_allowed(old @fleet, chosen.steps())
  claim if succeeds {
    plan.carry_out(old @fleet, chosen) returns expected and identical(result, expected)
  }

  claim if succeeds { plan.is_outcome(result, old @fleet, chosen.steps()) }

  claim identical(@loaded, old @loaded)
  claim if succeeds and (old @writes).is_empty() {
    every stored: Fleet {
      if has_rows(stored, @loaded) { saves_steps(stored, @writes, chosen.steps()) }
    }
  }

  outcome = plan.carry_out(@fleet, chosen)
  steps = chosen.steps()

  // Saving them in order keeps each wheel to one tire, and gives the history an event for each.
  spec start = @fleet
  for at, step in steps {
    invariant plan.are_moved(start.tires, steps[..at], @fleet.tires)
    invariant identical(@fleet.trucks, start.trucks) and identical(@loaded, old @loaded)

    invariant if (old @writes).is_empty() { are_steps(@writes, steps[..at]) }

    tire = @fleet.tires.get(step.tire) else panic("a plan with an unknown tire is refused")
    prove plan.can_make(start, steps[..at], step)
    kind: EventKind = if step.kind is :removal { :removed } else { :moved }
    @write_tire(kind, Tire { ..copy tire, place: step.to }, none, is_confirmed: false)
  }

  prove every stored: Fleet {
    if (old @writes).is_empty() and has_rows(stored, @loaded) {
      saves_steps(stored, @writes, steps)
    }
  } by {
    steps_are_saved(stored, @writes, steps)
  }

  outcome
}

fn Draft.write_tire(edit self, kind: EventKind, after: Tire, note: Note?, is_confirmed: Bool) {
  proved require is_safe_to_write(after, @fleet, is_confirmed)
  claim identical(@loaded, old @loaded)
  claim (old @fleet).tires.get(after.serial) is some(before)
    and @writes == old @writes + [:tire(TireWrite { kind, before, after, note, is_confirmed })]
  claim identical(@fleet.trucks, old @fleet.trucks) and identical(@fleet.limits, old @fleet.limits)
  claim every serial: Code {
    @fleet.tires.get(serial)
      == if serial == after.serial { some(after) } else { (old @fleet).tires.get(serial) }
  }

  before = copy @fleet.tires.get(after.serial) else panic("the tire was loaded")
  @fleet.tires[after.serial] = after
  @writes.push(:tire(TireWrite { kind, before, after, note, is_confirmed }))
}

// ## Terms for the claims

// The write makes no jump that isn't confirmed, doesn't forget a repair or make a repaired steering
// tire, and only takes a tire off a parked truck.
pub spec fn is_safe_to_write(after: Tire, fleet: Fleet, is_confirmed: Bool) -> Bool {
  fleet.tires.get(after.serial) is some(before)
    and (is_confirmed or is_no_jump(before, after))
    and after.repairs >= before.repairs
    and (is_repaired_and_steers(before) or not is_repaired_and_steers(after))
    and (after.place == before.place
      or before.place is not :truck(_)
      or plan.is_in_reach(before.place, fleet.trucks))
}

pub spec fn is_no_jump(before: Tire, after: Tire) -> Bool {
  after.tread_mm <= before.tread_mm + 5
    and before.diameter_mm - 250 <= after.diameter_mm <= before.diameter_mm + 250
}

pub spec fn is_repaired_and_steers(tire: Tire) -> Bool {
  tire.repairs > 0
    and tire.place is :truck(wheel)
    and wheel.position is (:front_left | :front_right)
}

// The tire that has this serial number, once the writes have been saved.
pub spec fn saved_tire(serial: Code, stored: Fleet, writes: [Write]) -> Tire? {
  last = writes.last() else return stored.tires.get(serial)
  if last is :tire(write) and write.after.serial == serial { return write.after }
  saved_tire(serial, stored, writes[..writes.size - 1])
}

pub spec fn saved_truck(name: Code, stored: Fleet, writes: [Write]) -> Truck? {
  last = writes.last() else return stored.trucks.get(name)
  if last is :truck(_, after) and after.name == name { return after }
  saved_truck(name, stored, writes[..writes.size - 1])
}

// There's one write for each step, in order, and it changes nothing but that tire's place. The
// history tells a removal from a move.
pub spec fn are_steps(writes: [Write], steps: [Step]) -> Bool {
  writes.size == steps.size and every at, step in steps {
    writes[at] is :tire(write)
      and (if step.kind is :removal { write.kind is :removed } else { write.kind is :moved })
      and write.before.serial == step.tire
      and write.after == Tire { ..write.before, place: step.to }
  }
}

// Once the writes are saved, each tire is where the steps lead, and nothing else has changed.
pub spec fn saves_steps(stored: Fleet, writes: [Write], steps: [Step]) -> Bool {
  are_steps(writes, steps)
    and (every name: Code { saved_truck(name, stored, writes) == stored.trucks.get(name) })
    and every serial: Code {
      saved_tire(serial, stored, writes) == stored.tires.get(serial)
        .map(tire => Tire { ..tire, place: plan.last_place(serial, tire.place, steps) })
    }
}

spec fn no_repaired_tire_steers(stored: Fleet, writes: [Write]) -> Bool {
  every serial: Code {
    not (saved_tire(serial, stored, writes) is some(tire) and is_repaired_and_steers(tire))
  }
}

spec fn keeps_repairs(stored: Fleet, writes: [Write]) -> Bool {
  every serial, before in stored.tires {
    saved_tire(serial, stored, writes) is some(after) and after.repairs >= before.repairs
  }
}

spec fn working_trucks_are_complete(stored: Fleet, writes: [Write]) -> Bool {
  every wheel: Wheel {
    if saved_truck(wheel.truck, stored, writes) is some(truck) and truck.status is :working {
      any serial: Code {
        saved_tire(serial, stored, writes) is some(tire) and tire.place == :truck(wheel)
      }
    }
  }
}

spec fn shows(part: Fleet, stored: Fleet, writes: [Write]) -> Bool {
  (every name, truck in part.trucks { saved_truck(name, stored, writes) == some(truck) })
    and every serial, tire in part.tires { saved_tire(serial, stored, writes) == some(tire) }
}

spec fn starts_from(write: Write, stored: Fleet, earlier: [Write]) -> Bool {
  match write {
    :tire(change) => saved_tire(change.after.serial, stored, earlier) == some(change.before)
    :truck(before, after) => saved_truck(after.name, stored, earlier) == some(before)
  }
}
