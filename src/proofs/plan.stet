// Lemmas for the claims in ../plan.stet.
part of plan

proof fn refusal_is_right(fleet: Fleet, earlier: [Move], tires: Map<Code, Tire>, move: Move) {
  require are_moved(fleet.tires, earlier, tires)
  claim (refuse_move(fleet, tires, move) is none) == can_make(fleet, earlier, move)
}

proof fn moved_tires_end_where_moves_lead(fleet: Fleet, moves: [Move], tires: Map<Code, Tire>) {
  require can_make_all(fleet, moves), are_moved(fleet.tires, moves, tires)
  claim have_arrived(moves, tires)

  claim every serial, tire in tires {
    if tire.place is :truck(_) and moves.any(move => move.to == tire.place) {
      moves.any(move => move.tire == serial)
    }
  }

  prove every at in 0..moves.size {
    every serial, tire in fleet.tires {
      moves.any(move => move.tire == serial)
        or (last_place(serial, tire.place, moves[..at]) == tire.place
          and last_place(serial, tire.place, moves) == tire.place)
    }
  }
}

// The code looks at the places that the moves lead to, and the claim at the tires that they move.
proof fn changed_pairs_are_listed(fleet: Fleet, moves: [Move], tires: Map<Code, Tire>) {
  require can_make_all(fleet, moves), are_moved(fleet.tires, moves, tires)
  claim if has_no_shared_wheel(tires) {
    every pair: Pair {
      moves.any(move => pair_at(move.to, tires) == some(pair)) == is_changed(pair, moves, tires)
    }
  }

  moved_tires_end_where_moves_lead(fleet, moves, tires)
}

proof fn pairs_are_as_moves_leave_them(fleet: Fleet, moves: [Move], tires: Map<Code, Tire>) {
  require are_moved(fleet.tires, moves, tires)
  claim every move in moves {
    ends_matched(move.tire, fleet, moves)
      == (tires.get(move.tire) is some(tire) and matches_its_mate(tire, tires, fleet.limits))
  }

  claim every move in moves {
    ends_with_sound_mate(move.tire, fleet, moves)
      == (tires.get(move.tire) is some(tire) and has_sound_mate(tire, tires, fleet.limits))
  }
}

proof fn wheels_are_as_moves_leave_them(fleet: Fleet, moves: [Move], tires: Map<Code, Tire>) {
  require are_moved(fleet.tires, moves, tires)
  claim every move in moves {
    ends_filled(move.from, fleet, moves) == is_filled(move.from, tires)
  }
}

// Only removals come before a removal, and they put no tire on a wheel.
proof fn removed_tires_start_on_their_wheels(fleet: Fleet, steps: [Move], removed: Int) {
  require can_make_all(fleet, steps)
  require every at, step in steps {
    if at < removed { step.to is :yard }
  }

  claim every at, step in steps {
    if at < removed {
      fleet.tires.get(step.tire) is some(tire) and tire.place == step.from
    }
  }
}

// ## The part of the fleet that a plan needs

pub spec fn are_enough(names: [Code], serials: [Code], moves: [Move]) -> Bool {
  every move in moves {
    serials.has(move.tire)
      and (if move.from is :truck(wheel) { names.has(wheel.truck) })
      and (if move.to is :truck(wheel) { names.has(wheel.truck) })
  }
}

pub proof fn part_decides(
  part: Fleet,
  stored: Fleet,
  names: [Code],
  serials: [Code],
  moves: [Move],
  removed: Int,
) {
  require is_loaded(part, stored, names, serials), are_enough(names, serials, moves)
  require every at, move in moves {
    if at < removed { move.from is :truck(_) }
  }

  claim is_allowed(part, moves, removed) == is_allowed(stored, moves, removed)

  part_decides_moves(part, stored, names, serials, moves)
  part_decides_removals(part, stored, names, serials, moves)
}

proof fn part_decides_removals(
  part: Fleet,
  stored: Fleet,
  names: [Code],
  serials: [Code],
  moves: [Move],
) {
  require is_loaded(part, stored, names, serials), are_enough(names, serials, moves)
  claim every move in moves {
    if move.from is :truck(_) {
      ends_filled(move.from, part, moves) == ends_filled(move.from, stored, moves)
    }
  }

  claim if can_make_all(part, moves) {
    every move in moves {
      shows_fault(move.tire, part) == shows_fault(move.tire, stored)
    }
  }

  if can_make_all(part, moves) { moved_tires_start_where_moves_do(part, moves) }
}

proof fn moved_tires_start_where_moves_do(fleet: Fleet, moves: [Move]) {
  require can_make_all(fleet, moves)
  claim every move in moves {
    fleet.tires.get(move.tire) is some(tire) and moves.any(first => first.from == tire.place)
  }

  if not moves.is_empty() {
    moved_tires_start_where_moves_do(fleet, moves[..moves.size - 1])
  }
}

proof fn part_decides_moves(
  part: Fleet,
  stored: Fleet,
  names: [Code],
  serials: [Code],
  moves: [Move],
) {
  require is_loaded(part, stored, names, serials), are_enough(names, serials, moves)
  claim are_sound_moves(part, moves) == are_sound_moves(stored, moves)

  prove every at in 0..moves.size {
    can_make(part, moves[..at], moves[at]) == can_make(stored, moves[..at], moves[at])
  }

  // A tire that's moved ends on a truck that was loaded, and so any mate of it was loaded too.
  prove every move in moves {
    if stored.tires.get(move.tire) is some(tire)
        and last_place(move.tire, tire.place, moves) is :truck(wheel) {
      names.has(wheel.truck)
    }
  }

  prove every move in moves {
    ends_matched(move.tire, part, moves) == ends_matched(move.tire, stored, moves)
  }

  prove every move in moves {
    ends_with_sound_mate(move.tire, part, moves) == ends_with_sound_mate(move.tire, stored, moves)
  }
}

pub spec fn is_outcome(outcome: Outcome, fleet: Fleet, moves: [Move]) -> Bool {
  can_make_all(fleet, moves)
    and are_moved(fleet.tires, moves, outcome.tires)
    and names_incomplete_trucks(outcome.incomplete_trucks, moves, outcome.tires)
    and (not has_no_shared_wheel(fleet.tires)
      or lists_changed_pairs(outcome.changed_pairs, moves, outcome.tires))
}

pub proof fn part_reports(
  part: Fleet,
  stored: Fleet,
  names: [Code],
  serials: [Code],
  moves: [Move],
  outcome: Outcome,
) {
  require is_loaded(part, stored, names, serials), are_enough(names, serials, moves)
  require is_outcome(outcome, part, moves)
  claim reports(outcome.changed_pairs, outcome.incomplete_trucks, stored, moves)

  prove every after: Map<Code, Tire> {
    if are_moved(stored.tires, moves, after) {
      names_incomplete_trucks(outcome.incomplete_trucks, moves, after)
        and (not has_no_shared_wheel(stored.tires)
          or lists_changed_pairs(outcome.changed_pairs, moves, after))
    }
  } by {
    part_stays_enough(part, stored, names, serials, moves, outcome.tires, after)
    same_trucks_are_incomplete(outcome.tires, after, moves)
    same_pairs_are_changed(outcome.tires, after, moves)  // This is the reply's other half.
  }
}

// `few` are some of `all`, and include every tire that's on a truck which the moves touch.
spec fn covers(few: Map<Code, Tire>, all: Map<Code, Tire>, moves: [Move]) -> Bool {
  (every serial, tire in few { all.get(serial) == some(tire) }) and every serial, tire in all {
    if tire.place is :truck(wheel) and touches(moves, wheel.truck) { few.get(serial) == some(tire) }
  }
}

spec fn have_arrived(moves: [Move], tires: Map<Code, Tire>) -> Bool {
  every move in moves {
    tires.get(move.tire) is some(tire) and moves.any(last => last.to == tire.place)
  }
}

proof fn part_stays_enough(
  part: Fleet,
  stored: Fleet,
  names: [Code],
  serials: [Code],
  moves: [Move],
  few: Map<Code, Tire>,
  all: Map<Code, Tire>,
) {
  require is_loaded(part, stored, names, serials), are_enough(names, serials, moves)
  require can_make_all(part, moves),
    are_moved(part.tires, moves, few),
    are_moved(stored.tires, moves, all)
  claim covers(few, all, moves) and have_arrived(moves, few)

  moved_tires_end_where_moves_lead(part, moves, few)
}

proof fn same_trucks_are_incomplete(few: Map<Code, Tire>, all: Map<Code, Tire>, moves: [Move]) {
  require covers(few, all, moves)
  claim every truck: Code {
    if touches(moves, truck) { lacks_a_tire(truck, few) == lacks_a_tire(truck, all) }
  }
}

proof fn same_pairs_are_changed(few: Map<Code, Tire>, all: Map<Code, Tire>, moves: [Move]) {
  require covers(few, all, moves), have_arrived(moves, few)
  claim every pair: Pair { is_changed(pair, moves, few) == is_changed(pair, moves, all) }
}
