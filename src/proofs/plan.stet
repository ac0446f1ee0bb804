// Lemmas for the claims in ../plan.stet.
part of plan

proof fn refusal_is_right(fleet: Fleet, earlier: [Step], tires: Map<Code, Tire>, step: Step) {
  require are_moved(fleet.tires, earlier, tires)
  claim (refuse_step(fleet, tires, step) is none) == can_make(fleet, earlier, step)
}

proof fn tires_end_where_steps_lead(fleet: Fleet, steps: [Step], tires: Map<Code, Tire>) {
  require can_make_all(fleet, steps), are_moved(fleet.tires, steps, tires)
  claim have_arrived(steps, tires)

  claim every serial, tire in tires {
    if tire.place is :truck(_) and steps.any(step => step.to == tire.place) {
      steps.any(step => step.tire == serial)
    }
  }

  prove every serial, tire in tires {
    if tire.place is :truck(_) and not steps.any(step => step.tire == serial) {
      every step in steps { step.to != tire.place }
    }
  } by {
    unmoved_tire_keeps_its_wheel(fleet, steps, serial, tire)
  }
}

proof fn unmoved_tire_keeps_its_wheel(fleet: Fleet, steps: [Step], serial: Code, tire: Tire) {
  require can_make_all(fleet, steps), fleet.tires.get(serial) == some(tire)
  require tire.place is :truck(_), not steps.any(step => step.tire == serial)
  claim every step in steps { step.to != tire.place }

  // It's on that wheel before each step, and a step only goes to an empty one.
  prove every at in 0..steps.size { last_place(serial, tire.place, steps[..at]) == tire.place }
}

// The code looks at the places that the steps lead to, and the claim at the tires that they move.
proof fn changed_pairs_are_listed(fleet: Fleet, steps: [Step], tires: Map<Code, Tire>) {
  require can_make_all(fleet, steps), are_moved(fleet.tires, steps, tires)
  claim if has_no_shared_wheel(tires) {
    every pair: Pair {
      steps.any(step => pair_at(step.to, tires) == some(pair)) == is_changed(pair, steps, tires)
    }
  }

  tires_end_where_steps_lead(fleet, steps, tires)
}

proof fn pairs_are_as_steps_leave_them(fleet: Fleet, steps: [Step], tires: Map<Code, Tire>) {
  require are_moved(fleet.tires, steps, tires)
  claim every step in steps {
    ends_matched(step.tire, fleet, steps)
      == (tires.get(step.tire) is some(tire) and matches_its_mate(tire, tires, fleet.limits))
  }

  claim every step in steps {
    ends_with_sound_mate(step.tire, fleet, steps)
      == (tires.get(step.tire) is some(tire) and has_sound_mate(tire, tires, fleet.limits))
  }
}

proof fn wheels_are_as_steps_leave_them(fleet: Fleet, steps: [Step], tires: Map<Code, Tire>) {
  require are_moved(fleet.tires, steps, tires)
  claim every step in steps {
    ends_filled(step.from, fleet, steps) == is_filled(step.from, tires)
  }
}

// Only removals come before a removal, and they put no tire on a wheel.
proof fn removed_tires_start_on_their_wheels(fleet: Fleet, steps: [Step]) {
  require can_make_all(fleet, steps)
  require every at, step in steps {
    if step.kind is :removal {
      step.to is :yard and every earlier in steps[..at] { earlier.kind is :removal }
    }
  }

  claim every step in steps {
    if step.kind is :removal {
      fleet.tires.get(step.tire) is some(tire) and tire.place == step.from
    }
  }
}

// ## The part of the fleet that a plan needs

pub spec fn are_enough(names: [Code], serials: [Code], steps: [Step]) -> Bool {
  every step in steps {
    serials.has(step.tire)
      and (if step.from is :truck(wheel) { names.has(wheel.truck) })
      and (if step.to is :truck(wheel) { names.has(wheel.truck) })
  }
}

pub proof fn part_decides(
  part: Fleet,
  stored: Fleet,
  names: [Code],
  serials: [Code],
  steps: [Step],
) {
  require is_loaded(part, stored, names, serials), are_enough(names, serials, steps)
  require every step in steps {
    if step.kind is :removal { step.from is :truck(_) }
  }

  claim is_allowed(part, steps) == is_allowed(stored, steps)

  part_decides_steps(part, stored, names, serials, steps)
  part_decides_removals(part, stored, names, serials, steps)
}

proof fn part_decides_removals(
  part: Fleet,
  stored: Fleet,
  names: [Code],
  serials: [Code],
  steps: [Step],
) {
  require is_loaded(part, stored, names, serials), are_enough(names, serials, steps)
  claim every step in steps {
    if step.from is :truck(_) {
      ends_filled(step.from, part, steps) == ends_filled(step.from, stored, steps)
    }
  }

  claim if can_make_all(part, steps) {
    every step in steps {
      shows_fault(step.tire, part) == shows_fault(step.tire, stored)
    }
  }

  if can_make_all(part, steps) { tires_start_where_steps_do(part, steps) }
}

proof fn tires_start_where_steps_do(fleet: Fleet, steps: [Step]) {
  require can_make_all(fleet, steps)
  claim every step in steps {
    fleet.tires.get(step.tire) is some(tire) and steps.any(first => first.from == tire.place)
  }

  if not steps.is_empty() { tires_start_where_steps_do(fleet, steps[..steps.size - 1]) }
}

proof fn part_decides_steps(
  part: Fleet,
  stored: Fleet,
  names: [Code],
  serials: [Code],
  steps: [Step],
) {
  require is_loaded(part, stored, names, serials), are_enough(names, serials, steps)
  claim are_sound_steps(part, steps) == are_sound_steps(stored, steps)

  prove every at in 0..steps.size {
    can_make(part, steps[..at], steps[at]) == can_make(stored, steps[..at], steps[at])
  }

  // A tire that's moved ends on a truck that was loaded, and so any mate of it was loaded too.
  prove every step in steps {
    if stored.tires.get(step.tire) is some(tire)
        and last_place(step.tire, tire.place, steps) is :truck(wheel) {
      names.has(wheel.truck)
    }
  }

  prove every step in steps {
    ends_matched(step.tire, part, steps) == ends_matched(step.tire, stored, steps)
  }

  prove every step in steps {
    ends_with_sound_mate(step.tire, part, steps) == ends_with_sound_mate(step.tire, stored, steps)
  }
}

pub spec fn is_outcome(outcome: Outcome, fleet: Fleet, steps: [Step]) -> Bool {
  can_make_all(fleet, steps)
    and are_moved(fleet.tires, steps, outcome.tires)
    and names_incomplete_trucks(outcome.incomplete_trucks, steps, outcome.tires)
    and (not has_no_shared_wheel(fleet.tires)
      or lists_changed_pairs(outcome.changed_pairs, steps, outcome.tires))
}

pub proof fn part_reports(
  part: Fleet,
  stored: Fleet,
  names: [Code],
  serials: [Code],
  steps: [Step],
  outcome: Outcome,
) {
  require is_loaded(part, stored, names, serials), are_enough(names, serials, steps)
  require is_outcome(outcome, part, steps)
  claim reports(outcome.changed_pairs, outcome.incomplete_trucks, stored, steps)

  prove every after: Map<Code, Tire> {
    if are_moved(stored.tires, steps, after) {
      names_incomplete_trucks(outcome.incomplete_trucks, steps, after)
        and (not has_no_shared_wheel(stored.tires)
          or lists_changed_pairs(outcome.changed_pairs, steps, after))
    }
  } by {
    part_stays_enough(part, stored, names, serials, steps, outcome.tires, after)
    same_trucks_are_incomplete(outcome.tires, after, steps)
    same_pairs_are_changed(outcome.tires, after, steps)  // This is the reply's other half.
  }
}

// `few` are some of `all`, and include every tire that's on a truck which the steps touch.
spec fn covers(few: Map<Code, Tire>, all: Map<Code, Tire>, steps: [Step]) -> Bool {
  (every serial, tire in few { all.get(serial) == some(tire) }) and every serial, tire in all {
    if tire.place is :truck(wheel) and touches(steps, wheel.truck) { few.get(serial) == some(tire) }
  }
}

spec fn have_arrived(steps: [Step], tires: Map<Code, Tire>) -> Bool {
  every step in steps {
    tires.get(step.tire) is some(tire) and steps.any(last => last.to == tire.place)
  }
}

proof fn part_stays_enough(
  part: Fleet,
  stored: Fleet,
  names: [Code],
  serials: [Code],
  steps: [Step],
  few: Map<Code, Tire>,
  all: Map<Code, Tire>,
) {
  require is_loaded(part, stored, names, serials), are_enough(names, serials, steps)
  require can_make_all(part, steps),
    are_moved(part.tires, steps, few),
    are_moved(stored.tires, steps, all)
  claim covers(few, all, steps) and have_arrived(steps, few)

  tires_end_where_steps_lead(part, steps, few)
}

proof fn same_trucks_are_incomplete(few: Map<Code, Tire>, all: Map<Code, Tire>, steps: [Step]) {
  require covers(few, all, steps)
  claim every truck: Code {
    if touches(steps, truck) { lacks_a_tire(truck, few) == lacks_a_tire(truck, all) }
  }
}

proof fn same_pairs_are_changed(few: Map<Code, Tire>, all: Map<Code, Tire>, steps: [Step]) {
  require covers(few, all, steps), have_arrived(steps, few)
  claim every pair: Pair { is_changed(pair, steps, few) == is_changed(pair, steps, all) }
}
