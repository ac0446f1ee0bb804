// Which tires may go on a wheel, which may run together, and which measurements are doubted.
import json { Json }
import ./fleet { Difference, Limits, Position, RepairCount, Tire, TireSize }

pub table Fault        | reason: Literal {
  no_limits            | "the engineer hasn't set this position's limits, or those of the other in its pair"
  wrong_size           | "the tire isn't the size that this truck takes"
  repaired_on_steering | "a repaired tire can't go on a steering axle"
  too_many_repairs     | "the tire has more repairs than this position allows"
  too_worn             | "the tire has less tread than this position needs"
  diameters_differ     | "the pair's diameters are too far apart"
  treads_differ        | "the pair's tread depths are too far apart"
}

pub Fault is Json

// Lists every reason why a tire can't go on this position of a truck that takes `size`, whatever
// it's paired with.
pub fn misfits(
  tire: Tire,
  size: TireSize,
  position: Position,
  limits: Map<Position, Limits>,
) -> List<Fault> {
  claim result.is_empty() == fits(tire, size, position, limits)

  var faults = List<Fault>()
  if tire.size != size { faults.push(:wrong_size) }
  if position.steers and tire.repairs > 0 { faults.push(:repaired_on_steering) }
  faults + wear_faults(tire, position, limits)
}

// Lists those reasons that also count against a tire which stays where it is and gets a new mate.
pub fn wear_faults(tire: Tire, position: Position, limits: Map<Position, Limits>) -> List<Fault> {
  claim result.is_empty() == is_sound(tire, position, limits)

  own = limits.get(position) else return [:no_limits]
  var faults = List<Fault>()
  if tire.repairs > own.max_repairs { faults.push(:too_many_repairs) }
  if tire.tread_mm < own.min_tread_mm { faults.push(:too_worn) }
  faults
}

// Returns the tire with one more repair, or none if its count is full. A steering tire comes off,
// since refusing its repair would leave it on the axle and on record as unrepaired.
pub fn repaired(tire: Tire) -> Tire? {
  claim (result is none) == (tire.repairs == 1_000)
  claim if result is some(after) {
    after.repairs == tire.repairs + 1
      and not (after.place is :truck(wheel) and wheel.position is (:front_left | :front_right))
  }

  steers = tire.place is :truck(wheel) and wheel.position.steers
  Tire {
    ..copy tire,
    repairs: try RepairCount.of(tire.repairs + 1),
    place: if steers { :workshop } else { tire.place },
  }
}

// Whether new measurements are so far from a tire's record that they were probably mistyped. Tread
// only wears away, so any loss of it is believed.
pub fn is_doubtful(recorded: Tire, measured: Tire) -> Bool {
  measured.tread_mm - recorded.tread_mm > 5 or diameter_difference(recorded, measured) > 250
}

// How far apart the two tires of a pair may be.
pub data Tolerance { diameter_mm: Difference, tread_mm: Difference }

// A pair has to meet both of its positions' limits, so the stricter ones apply.
pub fn tolerance(a: Position, b: Position, limits: Map<Position, Limits>) -> Tolerance? {
  (first, second) = (try limits.get(a), try limits.get(b))
  Tolerance {
    diameter_mm: min(try first.max_diameter_difference_mm, try second.max_diameter_difference_mm),
    tread_mm: min(try first.max_tread_difference_mm, try second.max_tread_difference_mm),
  }
}

pub fn diameter_difference(a: Tire, b: Tire) -> Int { (a.diameter_mm - b.diameter_mm).abs() }
pub fn tread_difference(a: Tire, b: Tire) -> Int { (a.tread_mm - b.tread_mm).abs() }

// Lists every reason why two tires can't run as a pair.
pub fn mismatches(a: Tire, b: Tire, tolerance: Tolerance?) -> List<Fault> {
  allowed = tolerance else return [:no_limits]
  var faults = List<Fault>()
  if diameter_difference(a, b) > allowed.diameter_mm { faults.push(:diameters_differ) }
  if tread_difference(a, b) > allowed.tread_mm { faults.push(:treads_differ) }
  faults
}

// The search asks this of millions of pairs, so it builds no list.
pub fn are_matched(a: Tire, b: Tire, tolerance: Tolerance?) -> Bool {
  claim result == mismatches(a, b, tolerance).is_empty()

  tolerance is some(allowed)
    and diameter_difference(a, b) <= allowed.diameter_mm
    and tread_difference(a, b) <= allowed.tread_mm
}

// For claims: the tire is of this size, and within the limits that are set for this position.
pub spec fn fits(
  tire: Tire,
  size: TireSize,
  position: Position,
  limits: Map<Position, Limits>,
) -> Bool {
  limits.get(position) is some(own)
    and tire.size == size
    and tire.tread_mm >= own.min_tread_mm
    and tire.repairs <= own.max_repairs
    and (tire.repairs == 0 or position is not (:front_left | :front_right))
}

// For claims: the tire is within the tread and repair limits that are set for this position.
pub spec fn is_sound(tire: Tire, position: Position, limits: Map<Position, Limits>) -> Bool {
  limits.get(position) is some(own)
    and tire.tread_mm >= own.min_tread_mm
    and tire.repairs <= own.max_repairs
}

// For claims: the two tires are within the limits that are set for this position.
pub spec fn are_within(
  a: Tire,
  b: Tire,
  position: Position,
  limits: Map<Position, Limits>,
) -> Bool {
  limits.get(position) is some(own)
    and own.max_diameter_difference_mm is some(diameter)
    and own.max_tread_difference_mm is some(tread)
    and a.diameter_mm <= b.diameter_mm + diameter
    and b.diameter_mm <= a.diameter_mm + diameter
    and a.tread_mm <= b.tread_mm + tread
    and b.tread_mm <= a.tread_mm + tread
}

pub proof fn a_match_meets_both_limits(
  a: Tire,
  b: Tire,
  first: Position,
  second: Position,
  limits: Map<Position, Limits>,
) {
  claim mismatches(a, b, tolerance(first, second, limits)).is_empty()
    == (are_within(a, b, first, limits) and are_within(a, b, second, limits))
}
