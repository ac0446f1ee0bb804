// What a plan does to the fleet. Whether it comes from the search or from a person, a plan is only
// offered or saved after `carry_out` has accepted it.
part proofs/plan

import json { Json }
import ./condition {
  are_paired, has_no_shared_wheel, lacks_a_tire, matches_its_mate, shows_fault, suits,
}
import ./fleet { Code, Fleet, Limits, Place, Position, Tire, Truck, Wheel, is_loaded, tire_on }
import ./rules { Fault, are_within, is_sound }

// `from` is where the planner believes the tire to be, so that a stale plan is refused.
pub data Move is Json { tire: Code, from: Place, to: Place }

pub type Moves = List<Move> where 1 <= it.size <= 3, "must have one to three moves"

// Takes a faulty tire off to the yard. That doesn't count as one of a plan's moves.
pub data Removal is Json { tire: Code, from: Mounted }

pub type Mounted = Place where it is :truck(_), "must be a wheel"
pub type Removals = List<Removal> where it.size <= 3, "must have at most three removals"

pub data Plan is Json { removals: Removals = [], moves: Moves }

pub type StepKind = removal | move

// One of a plan's removals or moves. Each kind is numbered from 1, as a refusal names it.
pub data Step { kind: StepKind, number: Int, tire: Code, from: Place, to: Place }

// The removals come first, each to the yard, and then the moves.
pub fn Plan.steps(self) -> List<Step> {
  claim result.size == @removals.size + @moves.size
  claim every at, step in result {
    if at < @removals.size {
      step.kind is :removal
        and step.number == at + 1
        and step.tire == @removals[at].tire
        and step.from == @removals[at].from
        and step.to is :yard
    } else {
      step.kind is :move
        and step.number == at - @removals.size + 1
        and Move { tire: step.tire, from: step.from, to: step.to } == @moves[at - @removals.size]
    }
  }

  var steps = List<Step>()
  for at, removal in @removals {
    steps.push(Step {
      kind: :removal,
      number: at + 1,
      tire: removal.tire,
      from: removal.from,
      to: :yard,
    })
  }

  for at, move in @moves {
    steps.push(Step { kind: :move, number: at + 1, tire: move.tire, from: move.from, to: move.to })
  }

  steps
}

pub table Obstacle | reason: Literal {
  unknown_tire     | "no tire has that serial number"
  unknown_truck    | "no truck has that name"
  tire_elsewhere   | "the tire isn't where the move takes it from"
  out_of_service   | "a plan can't move a tire from or to the workshop or the scrap heap"
  truck_working    | "the truck is at work, and has to be parked first"
  place_taken      | "there's a tire in that place already"
  no_fault         | "the tire's wheel shows no fault, so it takes a move to take it off"
  wheel_left_empty | "the plan leaves the tire's wheel empty"
}

pub type Cause = obstacle(Obstacle) | fault(Fault) | unsound_mate(serial: Code, fault: Fault)

// `step` is an index into the plan's steps.
pub data Refusal { step: Int, cause: Cause }

// Two tires that run side by side, in the order of their serial numbers.
pub data Pair is Json {
  truck: Code,
  tires: List<Code>,
  diameter_difference_mm: Int,
  tread_difference_mm: Int,
}

pub type Outcome {
  pub readonly tires: Map<Code, Tire>,
  pub readonly changed_pairs: List<Pair>,
  pub readonly incomplete_trucks: List<Code>,
}

// Makes the removals and then the moves, in order, each into a place that's empty by then. The
// fleet needs only the tires that they name, the trucks that they touch, and all of those trucks'
// tires.
pub fn carry_out(fleet: Fleet, plan: Plan) -> Outcome {
  // A plan is refused only if it breaks a rule.
  claim succeeds == is_allowed(fleet, plan.steps())

  // A refusal never blames a step that's sound.
  claim if fails refusal { is_at_fault(refusal.step, fleet, plan.steps()) }

  // A removal only takes off a tire that showed a fault, and its wheel is never left empty.
  claim if succeeds {
    every removal in plan.removals {
      fleet.tires.get(removal.tire) is some(tire)
        and tire.place == removal.from
        and shows_fault(removal.tire, fleet)
        and is_filled(removal.from, result.tires)
    }
  }

  // A mate is only blamed if no step or pair is wrong, and then for the earliest step that joins
  // one.
  claim if fails refusal {
    if refusal.cause is :unsound_mate(_, _) {
      can_make_all(fleet, plan.steps())
        and (every step in plan.steps() { ends_matched(step.tire, fleet, plan.steps()) })
        and every at in 0..refusal.step {
          if is_last_of_its_tire(at, plan.steps()) {
            ends_with_sound_mate(plan.steps()[at].tire, fleet, plan.steps())
          }
        }
    }
  }

  // No tire is lost or gained, and each is where its last step put it, with nothing else changed.
  claim if succeeds { are_moved(fleet.tires, plan.steps(), result.tires) }

  // No two tires come to share a wheel.
  claim if succeeds and has_no_shared_wheel(fleet.tires) { has_no_shared_wheel(result.tires) }

  // A tire that's now on a steering axle has no repairs, unless it was on that wheel before.
  claim if succeeds {
    every serial, tire in result.tires {
      if tire.place is :truck(wheel) and wheel.position is (:front_left | :front_right) {
        tire.repairs == 0 or fleet.tires.get(serial) == some(tire)
      }
    }
  }

  // A tire that's new to its wheel is of the truck's size, and within that position's limits.
  claim if succeeds {
    every serial, tire in result.tires {
      fleet.tires.get(serial) == some(tire) or suits(tire, tire.place, fleet)
    }
  }

  // If either tire of a pair is new to its wheel, the two are within both positions' limits.
  claim if succeeds {
    every serial, tire in result.tires {
      fleet.tires.get(serial) == some(tire) or matches_its_mate(tire, result.tires, fleet.limits)
    }
  }

  // Both tires of every changed pair are within their own positions' tread and repair limits.
  claim if succeeds {
    every step in plan.steps() {
      every _, b in result.tires {
        if result.tires.get(step.tire) is some(a)
            and a.place is :truck(here)
            and b.place is :truck(there)
            and are_paired(here, there) {
          is_sound(a, here.position, fleet.limits) and is_sound(b, there.position, fleet.limits)
        }
      }
    }
  }

  // Only tires in the yard or on parked trucks are moved, and only to such places.
  claim if succeeds {
    every serial, tire in result.tires {
      if fleet.tires.get(serial) is some(before) and before.place != tire.place {
        is_in_reach(before.place, fleet.trucks) and is_in_reach(tire.place, fleet.trucks)
      }
    }
  }

  // The trucks that are named are exactly those that a step touches and that now lack a tire.
  claim if succeeds {
    names_incomplete_trucks(result.incomplete_trucks, plan.steps(), result.tires)
  }

  // Each pair that a moved tire ends in is listed once, with its true differences, and no other is.
  claim if succeeds and has_no_shared_wheel(fleet.tires) {
    lists_changed_pairs(result.changed_pairs, plan.steps(), result.tires)
  }

  steps = plan.steps()
  tires = make_steps(fleet, steps)
  proof pairs_are_as_steps_leave_them(fleet, steps, tires)

  // A pair may be mismatched between two steps, since the truck is parked.
  check_pairs(tires, steps, fleet.limits)
  check_mates(tires, steps, fleet.limits)
  proof wheels_are_as_steps_leave_them(fleet, steps, tires)
  check_refilled(tires, steps)
  proof removed_tires_start_on_their_wheels(fleet, steps)
  proof changed_pairs_are_listed(fleet, steps, tires)
  Outcome {
    changed_pairs: changed_pairs(steps, tires),
    incomplete_trucks: incomplete_trucks(steps, tires),
    tires,
  }
}

fn make_steps(fleet: Fleet, steps: [Step]) -> Map<Code, Tire> {
  claim succeeds == (can_make_all(fleet, steps) and removes_only_faulty(fleet, steps))
  claim if fails refusal {
    steps.get(refusal.step) is some(step)
      and (not can_make(fleet, steps[..refusal.step], step)
        or (step.kind is :removal and not shows_fault(step.tire, fleet)))
  }

  claim if succeeds { are_moved(fleet.tires, steps, result) }
  claim if succeeds {
    every step in steps {
      result.get(step.tire) is some(tire) and suits(tire, tire.place, fleet)
    }
  }

  claim if succeeds and has_no_shared_wheel(fleet.tires) { has_no_shared_wheel(result) }
  claim if succeeds {
    every serial, tire in result {
      fleet.tires.get(serial) == some(tire) or steps.any(step => step.tire == serial)
    }
  }

  var tires = copy fleet.tires
  for at, step in steps {
    // The tires are where the steps so far lead.
    invariant are_moved(fleet.tires, steps[..at], tires)

    proof refusal_is_right(fleet, steps[..at], tires, step)
    if refuse_step(fleet, tires, step) is some(cause) { fail Refusal { step: at, cause } }
    if step.kind is :removal and not condition.is_faulty(step.tire, fleet) {
      fail Refusal { step: at, cause: :obstacle(:no_fault) }
    }

    edit tire = tires.get(step.tire) else panic("refuse_step found this tire")
    tire.place = step.to
  }

  tires
}

fn check_pairs(tires: Map<Code, Tire>, steps: [Step], limits: Map<Position, Limits>) {
  claim succeeds == every step in steps {
    tires.get(step.tire) is some(tire) and matches_its_mate(tire, tires, limits)
  }

  claim if fails refusal {
    is_last_of_its_tire(refusal.step, steps)
      and tires.get(steps[refusal.step].tire) is some(tire)
      and not matches_its_mate(tire, tires, limits)
      and refusal.cause is :fault(_)
  }

  for at, step in steps {
    if moves_again(at, steps) { continue }
    tire = tires.get(step.tire) else panic("make_steps found this tire")
    if condition.pair_faults(tire, tires, limits).first() is some(fault) {
      fail Refusal { step: at, cause: :fault(fault) }
    }
  }
}

// A mate that has moved was judged as it went on, so this can only refuse one that stays.
fn check_mates(tires: Map<Code, Tire>, steps: [Step], limits: Map<Position, Limits>) {
  claim succeeds == every step in steps {
    tires.get(step.tire) is some(tire) and has_sound_mate(tire, tires, limits)
  }

  claim if fails refusal {
    is_last_of_its_tire(refusal.step, steps)
      and tires.get(steps[refusal.step].tire) is some(tire)
      and not has_sound_mate(tire, tires, limits)
  }

  claim if fails refusal {
    every at in 0..refusal.step {
      if is_last_of_its_tire(at, steps) {
        tires.get(steps[at].tire) is some(tire) and has_sound_mate(tire, tires, limits)
      }
    }
  }

  for at, step in steps {
    if moves_again(at, steps) { continue }
    tire = tires.get(step.tire) else panic("make_steps found this tire")
    if refuse_mate(tire, tires, limits) is some(cause) { fail Refusal { step: at, cause } }
  }
}

fn check_refilled(tires: Map<Code, Tire>, steps: [Step]) {
  claim succeeds == every step in steps {
    if step.kind is :removal { is_filled(step.from, tires) }
  }

  claim if fails refusal {
    steps.get(refusal.step) is some(step)
      and step.kind is :removal
      and not is_filled(step.from, tires)
      and refusal.cause is :obstacle(:wheel_left_empty)
  }

  for at, step in steps {
    if step.kind is :removal and not tires.any((_, tire) => tire.place == step.from) {
      fail Refusal { step: at, cause: :obstacle(:wheel_left_empty) }
    }
  }
}

// A tire that moves twice joins its pair by the later step.
fn moves_again(at: Int, steps: [Step]) -> Bool {
  steps[at + 1..].any(later => later.tire == steps[at].tire)
}

fn refuse_mate(tire: Tire, tires: Map<Code, Tire>, limits: Map<Position, Limits>) -> Cause? {
  claim (result is none) == has_sound_mate(tire, tires, limits)

  wheel = try tire.place.wheel()
  beside = Wheel { truck: wheel.truck, position: try wheel.position.mate() }
  for _, mate in tires {
    if mate.place != :truck(beside) { continue }
    if rules.wear_faults(mate, beside.position, limits).first() is some(fault) {
      return :unsound_mate(mate.serial, fault)
    }
  }

  none
}

// `tires` are as the earlier steps left them.
fn refuse_step(fleet: Fleet, tires: Map<Code, Tire>, step: Step) -> Cause? {
  tire = tires.get(step.tire) else return :obstacle(:unknown_tire)
  if tire.place != step.from { return :obstacle(:tire_elsewhere) }
  if out_of_reach(step.from, fleet.trucks) is some(obstacle) { return :obstacle(obstacle) }
  if out_of_reach(step.to, fleet.trucks) is some(obstacle) { return :obstacle(obstacle) }
  if step.to == step.from { return :obstacle(:place_taken) }

  :truck(wheel) = step.to else return none
  if tires.any((_, other) => other.place == step.to) { return :obstacle(:place_taken) }
  truck = fleet.trucks.get(wheel.truck) else panic("out_of_reach found this truck")
  :fault(try rules.misfits(tire, truck.tire_size, wheel.position, fleet.limits).first())
}

fn out_of_reach(place: Place, trucks: Map<Code, Truck>) -> Obstacle? {
  match place {
    :yard => none
    :workshop | :scrap => :out_of_service
    :truck(wheel) => {
      truck = trucks.get(wheel.truck) else return :unknown_truck
      if truck.status == :working { :truck_working } else { none }
    }
  }
}

// These are in the order that the steps reach them.
fn changed_pairs(steps: [Step], tires: Map<Code, Tire>) -> List<Pair> {
  claim every pair in result { result.count_of(pair) == 1 }
  claim every pair: Pair {
    result.has(pair) == steps.any(step => pair_at(step.to, tires) == some(pair))
  }

  var pairs = List<Pair>()
  for step in steps {
    if pair_at(step.to, tires) is some(pair) { pairs.push_unique(pair) }
  }

  pairs
}

fn pair_at(place: Place, tires: Map<Code, Tire>) -> Pair? {
  claim if result is some(pair) {
    any _, a in tires {
      any _, b in tires { a.place == place and describes(pair, a, b) }
    }
  }

  claim if has_no_shared_wheel(tires) {
    every _, a in tires {
      every _, b in tires {
        if a.place == place and are_side_by_side(a, b) {
          result is some(pair) and describes(pair, a, b)
        }
      }
    }
  }

  wheel = try place.wheel()
  a = try tire_on(wheel, tires)
  b = try tire_on(Wheel { truck: wheel.truck, position: try wheel.position.mate() }, tires)
  Pair {
    truck: wheel.truck,
    tires: if a.serial <= b.serial { [a.serial, b.serial] } else { [b.serial, a.serial] },
    diameter_difference_mm: rules.diameter_difference(a, b),
    tread_difference_mm: rules.tread_difference(a, b),
  }
}

// Each is listed once, in the order that the steps reach them.
pub fn touched_trucks(steps: [Step]) -> List<Code> {
  claim every truck: Code { result.has(truck) == touches(steps, truck) }

  var trucks = List<Code>()
  for step in steps {
    if step.from is :truck(wheel) { trucks.push_unique(wheel.truck) }
    if step.to is :truck(wheel) { trucks.push_unique(wheel.truck) }
  }

  trucks
}

fn incomplete_trucks(steps: [Step], tires: Map<Code, Tire>) -> List<Code> {
  claim names_incomplete_trucks(result, steps, tires)

  touched_trucks(steps).filter(truck => not condition.is_complete(truck, tires))
}

// ## Terms for the claims
// These are written apart from the code, so that one slip can't change both.

pub spec fn is_allowed(fleet: Fleet, steps: [Step]) -> Bool {
  are_sound_steps(fleet, steps) and removes_only_faulty(fleet, steps) and every step in steps {
    if step.kind is :removal { ends_filled(step.from, fleet, steps) }
  }
}

spec fn removes_only_faulty(fleet: Fleet, steps: [Step]) -> Bool {
  every step in steps {
    if step.kind is :removal { shows_fault(step.tire, fleet) }
  }
}

spec fn is_filled(place: Place, tires: Map<Code, Tire>) -> Bool {
  any _, tire in tires { tire.place == place }
}

spec fn ends_filled(place: Place, fleet: Fleet, steps: [Step]) -> Bool {
  any serial, tire in fleet.tires { last_place(serial, tire.place, steps) == place }
}

// Each step can be made in its turn, and each tire that's moved ends beside one that it matches,
// and that's within its own limits.
spec fn are_sound_steps(fleet: Fleet, steps: [Step]) -> Bool {
  can_make_all(fleet, steps)
    and (every step in steps { ends_matched(step.tire, fleet, steps) })
    and every step in steps { ends_with_sound_mate(step.tire, fleet, steps) }
}

// The step can't be made in its turn, or it leaves its tire beside one that it doesn't match
// or that's outside its own limits. Or it's a removal whose wheel had no fault, or ends empty.
spec fn is_at_fault(at: Int, fleet: Fleet, steps: [Step]) -> Bool {
  step = steps.get(at) else return false
  not can_make(fleet, steps[..at], step)
    or (step.kind is :removal
      and not (shows_fault(step.tire, fleet) and ends_filled(step.from, fleet, steps)))
    or (is_last_of_its_tire(at, steps)
      and not (ends_matched(step.tire, fleet, steps)
        and ends_with_sound_mate(step.tire, fleet, steps)))
}

spec fn is_last_of_its_tire(at: Int, steps: [Step]) -> Bool {
  0 <= at < steps.size and every later in at + 1..steps.size { steps[later].tire != steps[at].tire }
}

spec fn can_make_all(fleet: Fleet, steps: [Step]) -> Bool {
  every at in 0..steps.size { can_make(fleet, steps[..at], steps[at]) }
}

pub spec fn can_make(fleet: Fleet, earlier: [Step], step: Step) -> Bool {
  fleet.tires.get(step.tire) is some(tire)
    and last_place(step.tire, tire.place, earlier) == step.from
    and step.to != step.from
    and is_in_reach(step.from, fleet.trucks)
    and is_in_reach(step.to, fleet.trucks)
    and suits(tire, step.to, fleet)
    and (step.to is :yard
      or every serial, other in fleet.tires { last_place(serial, other.place, earlier) != step.to })
}

spec fn ends_matched(serial: Code, fleet: Fleet, steps: [Step]) -> Bool {
  a = fleet.tires.get(serial) else return false
  every other, b in fleet.tires {
    if last_place(serial, a.place, steps) is :truck(here)
        and last_place(other, b.place, steps) is :truck(there)
        and are_paired(here, there) {
      are_within(a, b, here.position, fleet.limits)
        and are_within(a, b, there.position, fleet.limits)
    }
  }
}

spec fn ends_with_sound_mate(serial: Code, fleet: Fleet, steps: [Step]) -> Bool {
  a = fleet.tires.get(serial) else return false
  every other, b in fleet.tires {
    if last_place(serial, a.place, steps) is :truck(here)
        and last_place(other, b.place, steps) is :truck(there)
        and are_paired(here, there) {
      is_sound(b, there.position, fleet.limits)
    }
  }
}

// `after` has the same tires as `before`, each where its last step put it.
pub spec fn are_moved(before: Map<Code, Tire>, steps: [Step], after: Map<Code, Tire>) -> Bool {
  every serial: Code {
    after.get(serial) == before.get(serial)
      .map(tire => Tire { ..tire, place: last_place(serial, tire.place, steps) })
  }
}

pub spec fn last_place(serial: Code, start: Place, steps: [Step]) -> Place {
  claim result == start or steps.any(step => step.tire == serial and step.to == result)
  claim if steps.any(step => step.tire == serial) { steps.any(step => step.to == result) }

  last = steps.last() else return start
  if last.tire == serial { last.to } else { last_place(serial, start, steps[..steps.size - 1]) }
}

spec fn has_sound_mate(a: Tire, tires: Map<Code, Tire>, limits: Map<Position, Limits>) -> Bool {
  every _, b in tires {
    if a.place is :truck(here) and b.place is :truck(there) and are_paired(here, there) {
      is_sound(b, there.position, limits)
    }
  }
}

spec fn are_side_by_side(a: Tire, b: Tire) -> Bool {
  a.place is :truck(here) and b.place is :truck(there) and are_paired(here, there)
}

spec fn describes(pair: Pair, a: Tire, b: Tire) -> Bool {
  are_side_by_side(a, b)
    and is_on(a.place, pair.truck)
    and pair.tires == if a.serial <= b.serial { [a.serial, b.serial] } else { [b.serial, a.serial] }
    and pair.diameter_difference_mm
      == max(a.diameter_mm, b.diameter_mm) - min(a.diameter_mm, b.diameter_mm)
    and pair.tread_difference_mm == max(a.tread_mm, b.tread_mm) - min(a.tread_mm, b.tread_mm)
}

spec fn is_changed(pair: Pair, steps: [Step], tires: Map<Code, Tire>) -> Bool {
  any step in steps {
    tires.get(step.tire) is some(a) and any _, b in tires { describes(pair, a, b) }
  }
}

pub spec fn lists_changed_pairs(pairs: [Pair], steps: [Step], tires: Map<Code, Tire>) -> Bool {
  every pair: Pair {
    pairs.count_of(pair) == if is_changed(pair, steps, tires) { 1 } else { 0 }
  }
}

pub spec fn is_in_reach(place: Place, trucks: Map<Code, Truck>) -> Bool {
  place is :yard
    or (place is :truck(wheel)
      and trucks.get(wheel.truck) is some(truck)
      and truck.status is :parked)
}

pub spec fn names_incomplete_trucks(names: [Code], steps: [Step], tires: Map<Code, Tire>) -> Bool {
  every truck: Code {
    names.has(truck) == (touches(steps, truck) and lacks_a_tire(truck, tires))
  }
}

// The pairs and the trucks are right for the fleet as the steps leave it.
pub spec fn reports(pairs: [Pair], incomplete: [Code], fleet: Fleet, steps: [Step]) -> Bool {
  every after: Map<Code, Tire> {
    if are_moved(fleet.tires, steps, after) {
      names_incomplete_trucks(incomplete, steps, after)
        and (not has_no_shared_wheel(fleet.tires) or lists_changed_pairs(pairs, steps, after))
    }
  }
}

spec fn is_on(place: Place, truck: Code) -> Bool { place is :truck(wheel) and wheel.truck == truck }

spec fn touches(steps: [Step], truck: Code) -> Bool {
  steps.any(step => is_on(step.from, truck) or is_on(step.to, truck))
}
