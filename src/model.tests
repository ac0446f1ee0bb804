// A slow model of a mine: what its wheels show, which plans are allowed and which are best, and
// what each job does to it. It's written from the rules in words, and calls none of the program's
// code. plan.tests, search.tests and the scenes compare the program with it, on random_mines.tests'
// mines.
//
// A place is a number. Wheel w of truck t is 6t + w, and the target is truck 0. Wheels 0 and 1
// steer, and 2 with 3 and 4 with 5 are the pairs.
import ./fleet { Fleet, Limits, Place, Position, Status, Tire, Truck }
import ./plan { Cause, Move, Moves, Pair, Removal }
import ./rules { Fault }
import ./samples { on }
import ./shortlist { Cost }

pub const yard = -1
pub const workshop = -2
pub const scrap = -3

pub data World {
  trucks: List<Truck>,
  tires: List<Tire>,
  places: List<Int>,  // One for each tire.
  limits: List<Limits>,
  wanted: List<Int>,  // The target's empty wheels that are to be filled.
  asked: List<Int> = [],  // In a search for changes, the target's wheels that are asked about.
  unrepaired: Set<Int> = Set(),  // The tires that have failed, and had no repair since.
}

// One of a plan's removals or moves.
pub data Trial { tire: Int, to: Int, is_removal: Bool = false }

// The other wheel of a pair. There's none for a front wheel, or a place that's off the trucks.
pub fn wheel_beside(place: Int) -> Int? {
  if place < 0 or place % 6 < 2 { return none }
  if place % 2 == 0 { place + 1 } else { place - 1 }
}

pub fn count_on(truck: Int, places: [Int]) -> Int {
  places.count(place => 6 * truck <= place < 6 * truck + 6)
}

// ## What a wheel shows

// Each limit that a tire breaks by being on this wheel, with the other tires at `places`.
pub fn World.faults(self, tire: Int, wheel: Int, places: [Int]) -> Set<Fault> {
  (a, own, steers) = (@tires[tire], @limits[wheel % 6], wheel % 6 < 2)
  var faults = Set<Fault>()
  if a.size != @trucks[wheel / 6].tire_size { faults.add(:wrong_size) }
  if steers and a.repairs > 0 { faults.add(:repaired_on_steering) }
  if a.repairs > own.max_repairs { faults.add(:too_many_repairs) }
  if a.tread_mm < own.min_tread_mm { faults.add(:too_worn) }

  beside = wheel_beside(wheel) else return faults
  b = @tires[places.find(beside) else return faults]
  for allowed in [own, @limits[beside % 6]] {
    if allowed.max_diameter_difference_mm is some(mm)
        and (a.diameter_mm - b.diameter_mm).abs() > mm {
      faults.add(:diameters_differ)
    }

    if allowed.max_tread_difference_mm is some(mm) and (a.tread_mm - b.tread_mm).abs() > mm {
      faults.add(:treads_differ)
    }
  }

  faults
}

fn World.is_faulty(self, tire: Int, places: [Int]) -> Bool {
  places[tire] >= 0 and not @faults(tire, places[tire], places).is_empty()
}

pub fn World.needs_work(self, wheel: Int, places: [Int]) -> Bool {
  @is_faulty(places.find(wheel) else return true, places)
}

// ## Which plans are allowed, and why the others are refused

// Returns where the tires end up, or none if the rules forbid the trials.
pub fn World.after(self, trials: [Trial]) -> List<Int>? {
  var places = copy @places
  for trial in trials {
    if not @allows(places, trial) { return none }
    places[trial.tire] = trial.to
  }

  _ = try @judge_pairs(places, trials)
  if @first_left_empty(trials, places) is not none { return none }
  places
}

fn World.allows(self, places: [Int], trial: Trial) -> Bool {
  (from, to, moved) = (places[trial.tire], trial.to, @tires[trial.tire])
  if from == to or not @can_reach(from) or not @can_reach(to) { return false }
  if trial.is_removal { return @is_faulty(trial.tire, @places) }
  if to == yard { return true }
  not places.has(to)
    and moved.size == @trucks[to / 6].tire_size
    and moved.tread_mm >= @limits[to % 6].min_tread_mm
    and moved.repairs <= if to % 6 < 2 { 0 } else { @limits[to % 6].max_repairs }
}

fn World.can_reach(self, place: Int) -> Bool {
  place == yard or (place >= 0 and @trucks[place / 6].status == :parked)
}

// Returns the largest difference in diameter of a changed pair, or none if one breaks a limit.
fn World.judge_pairs(self, places: [Int], trials: [Trial]) -> Int? {
  var largest = 0
  for trial in trials {
    place = places[trial.tire]
    beside = wheel_beside(place) else continue
    (a, b) = (@tires[trial.tire], @tires[places.find(beside) else continue])
    diameters = max(a.diameter_mm, b.diameter_mm) - min(a.diameter_mm, b.diameter_mm)
    treads = max(a.tread_mm, b.tread_mm) - min(a.tread_mm, b.tread_mm)
    for own in [@limits[place % 6], @limits[beside % 6]] {
      if diameters > (try own.max_diameter_difference_mm) { return none }
      if treads > (try own.max_tread_difference_mm) { return none }
    }

    if b.tread_mm < @limits[beside % 6].min_tread_mm { return none }
    if b.repairs > @limits[beside % 6].max_repairs { return none }
    largest = max(largest, diameters)
  }

  largest
}

fn World.first_left_empty(self, trials: [Trial], last: [Int]) -> Int? {
  trials.find_where(trial => trial.is_removal and not last.has(@places[trial.tire]))
}

// What a reply should say of a plan. Its lists are sorted, since the rules give them no order.
pub data Report { changed_pairs: List<Pair>, incomplete_trucks: List<Text> }

pub fn World.report(self, trials: [Trial]) -> Report {
  places = @after(trials) else panic("a plan breaks a rule")
  var report = Report { changed_pairs: [], incomplete_trucks: [] }
  for truck in 0..@trucks.size {
    for wheel in [6 * truck + 2, 6 * truck + 4] {
      (a, b) = (places.find(wheel) else continue, places.find(wheel + 1) else continue)
      if not trials.any(trial => trial.tire == a or trial.tire == b) { continue }
      report.changed_pairs.push(Pair {
        truck: "T{truck}",
        tires: [@tires[a].serial, @tires[b].serial].sorted(),
        diameter_difference_mm: (@tires[a].diameter_mm - @tires[b].diameter_mm).abs(),
        tread_difference_mm: (@tires[a].tread_mm - @tires[b].tread_mm).abs(),
      })
    }

    is_touched = trials.any(trial => count_on(truck, [@places[trial.tire], trial.to]) > 0)
    if is_touched and count_on(truck, places) < 6 { report.incomplete_trucks.push("T{truck}") }
  }

  report.changed_pairs.sort_by(pair => pair.tires.join(" "))
  report
}

// Whether `cause` is true of the trial at this index. `last` is where all of them leave the tires.
pub fn World.is_true_of(self, cause: Cause, trials: [Trial], at: Int, last: [Int]) -> Bool {
  var places = copy @places
  for earlier in trials[..at] { places[earlier.tire] = earlier.to }
  (from, to) = (places[trials[at].tire], trials[at].to)
  match cause {
    :fault(fault) => to >= 0 and @faults(trials[at].tire, to, last).has(fault)
    :unsound_mate(_, _) => @first_unsound_mate(trials, last) == (at, cause)
    :obstacle(:out_of_service) => [from, to].any(place => place == workshop or place == scrap)
    :obstacle(:truck_working) => [from, to].any(place => place >= 0 and not @can_reach(place))
    :obstacle(:place_taken) => to == from or (to >= 0 and places.has(to))
    :obstacle(:no_fault) =>
      trials[at].is_removal and @can_reach(from) and not @is_faulty(trials[at].tire, @places)
    :obstacle(:wheel_left_empty) =>
      @first_left_empty(trials, last) == at and @judge_pairs(last, trials) is not none
    // A random plan always knows where its tires and trucks are.
    :obstacle(:unknown_tire | :unknown_truck | :tire_elsewhere) => false
  }
}

// Finds the earliest trial that leaves its tire beside a mate that's outside its own limits.
fn World.first_unsound_mate(self, trials: [Trial], last: [Int]) -> (Int, Cause)? {
  for at, trial in trials {
    if trials.find_last_where(other => other.tire == trial.tire) != at { continue }
    beside = wheel_beside(trial.to) else continue
    mate = last.find(beside) else continue
    for fault in [Fault.too_many_repairs, Fault.too_worn] {
      if @faults(mate, beside, last).has(fault) { return (at, :unsound_mate("{mate}", fault)) }
    }
  }

  none
}

// ## Which plans are best

pub fn World.positions_to_change(self) -> List<Position> {
  @asked.filter(wheel => @needs_work(wheel, @places)).map(wheel => Position.all[wheel])
}

// One for each wheel asked about that's empty or outside its own limits, and one for a pair whose
// only fault is that it's mismatched.
pub fn World.tires_needed(self) -> Int {
  unfit = @asked.filter(wheel => {
    tire = @places.find(wheel) else return true
    @faults(tire, wheel, @places).any(fault => fault is not (:diameters_differ | :treads_differ))
  })

  unfit.size + [2, 4].count(wheel => {
    @asked.has(wheel)
      and @needs_work(wheel, @places)
      and not unfit.has(wheel)
      and not unfit.has(wheel + 1)
  })
}

// The cost of each set of tires that does better than any part of it.
pub fn World.worthwhile_plans(self) -> Map<Int, Cost> {
  var best = Map<Int, Cost>()
  faulty = @asked.filter_map(wheel => @places.find(wheel)).filter(tire => @is_faulty(tire, @places))
  for chosen in 0..(1 << faulty.size) {
    var places = copy @places, trials = List<Trial>()
    for at, tire in faulty {
      if (chosen & (1 << at)) == 0 { continue }
      places[tire] = yard
      trials.push(Trial { tire, to: yard, is_removal: true })
    }

    @try_all(edit places, edit trials, edit best)
  }

  var worthwhile = copy best
  worthwhile.retain((tires, cost) => {
    not best.any((fewer, theirs) => fewer != tires and (fewer & tires) == fewer and theirs <= cost)
  })

  worthwhile
}

// Keeps the least cost for each set of tires, which is written as a mask.
fn World.try_all(
  self,
  edit places: List<Int>,
  edit trials: List<Trial>,
  edit best: Map<Int, Cost>,
) {
  if @cost(places, trials) is some(cost) {
    moved = mask_of(trials)
    if not (best.get(moved) is some(known) and known <= cost) { best[moved] = cost }
  }

  made = trials.count(trial => not trial.is_removal)
  if made == 3 or made + @still_needed(places) > 3 { return }
  for to in yard..6 * @trucks.size {
    if to != yard and places.has(to) { continue }
    for tire in 0..@tires.size {
      if not @allows(places, Trial { tire, to }) { continue }
      from = replace(edit places[tire], to)
      trials.push(Trial { tire, to })
      @try_all(edit places, edit trials, edit best)
      _ = trials.pop()
      places[tire] = from
    }
  }
}

fn mask_of(trials: [Trial]) -> Int {
  var mask = 0
  for trial in trials { mask |= 1 << trial.tire }
  mask
}

// Returns none unless the trials are a plan for the target.
fn World.cost(self, places: [Int], trials: [Trial]) -> Cost? {
  if @still_needed(places) > 0 { return none }
  diameter_difference_mm = try @judge_pairs(places, trials)
  if @asked.any(wheel => @needs_work(wheel, places)) { return none }
  Cost {
    diameter_difference_mm,
    trucks_grounded: List
      .filled_by(@trucks.size - 1, at => at + 1)
      .count(truck => count_on(truck, @places) == 6 and count_on(truck, places) < 6),
    wheels_emptied: @places.count(place => place >= 6 and not places.has(place)),
    moves: trials.count(trial => not trial.is_removal),
    removals: trials.count(trial => trial.is_removal),
  }
}

fn World.still_needed(self, places: [Int]) -> Int {
  [0, 1, 2, 3, 4, 5].count(
    wheel => (@wanted.has(wheel) or @places.has(wheel)) and not places.has(wheel)
  )
}

// Expects these to be the `count` best of the `expected` plans, in order.
pub fn World.expect_best(
  self,
  found: [List<Trial>],
  expected: Map<Int, Cost>,
  count: Int,
) -> List<Cost> {
  var costs = List<Cost>()
  for trials in found {
    places = @after(trials) else panic("a plan breaks a rule")
    cost = @cost(places, trials) else panic("a plan leaves a wheel empty")
    expect expected.get(mask_of(trials)) == cost
    costs.push(cost)
  }

  expect costs == expected.values().sorted().first_items(count)
  expect Set.of(found.map(trials => mask_of(trials))).size == found.size
  costs
}

// ## The jobs that change a mine

// Makes the trials and returns what the reply should say, or else returns none.
pub fn World.carry_out(edit self, trials: [Trial]) -> Report? {
  places = try @after(trials)
  report = @report(trials)
  for at, edit tire in @tires { tire.place = place_for(places[at]) }
  @places = places
  report
}

// Adds a tire that's found in the yard or on a wheel, or else returns the code of its refusal.
pub fn World.register(edit self, found: Tire, place: Int) -> Text? {
  if @tires.any(known => known.serial == found.serial) { return "serial_taken" }
  if place != yard {
    if place / 6 >= @trucks.size { return "unknown_truck" }
    if @places.has(place) { return "place_taken" }
    if found.size != @trucks[place / 6].tire_size { return "wrong_size" }
    if place % 6 < 2 and found.repairs > 0 { return "repaired_on_steering" }
  }

  @tires.push(found)
  @places.push(place)
  none
}

// This and the jobs below it return false, and change nothing, if the rules refuse them.
pub fn World.inspect(
  edit self,
  at: Int,
  diameter_mm: Int,
  tread_mm: Int,
  is_confirmed: Bool,
) -> Bool {
  (deeper, larger) = (tread_mm - @tires[at].tread_mm, diameter_mm - @tires[at].diameter_mm)
  if @places[at] == scrap { return false }
  if not is_confirmed and (deeper > 5 or larger > 250 or larger < -250) { return false }
  @tires[at] = Tire { ..copy @tires[at], diameter_mm, tread_mm }
  true
}

pub fn World.report_failure(edit self, tire: Int) -> Bool {
  if @places[tire] == scrap { return false }
  @send(tire, workshop)
  @unrepaired.add(tire)
  true
}

pub fn World.record_repair(edit self, tire: Int) -> Bool {
  place = @places[tire]
  if place == scrap { return false }
  @tires[tire].repairs += 1
  _ = @unrepaired.swap_remove(tire)
  if place >= 0 and place % 6 < 2 { @send(tire, workshop) }
  true
}

pub fn World.release(edit self, tire: Int, is_signed_off: Bool) -> Bool {
  if @places[tire] != workshop or @unrepaired.has(tire) != is_signed_off { return false }
  @send(tire, yard)
  true
}

pub fn World.scrap_tire(edit self, tire: Int) -> Bool {
  if @places[tire] != yard and @places[tire] != workshop { return false }
  @send(tire, scrap)
  true
}

pub fn World.set_status(edit self, truck: Int, status: Status) -> Bool {
  if status == :working and count_on(truck, @places) < 6 { return false }
  @trucks[truck].status = status
  true
}

// Takes a tire to a place off the trucks, and parks the truck that it was on.
fn World.send(edit self, tire: Int, to: Int) {
  if @places[tire] >= 0 { @trucks[@places[tire] / 6].status = :parked }
  @places[tire] = to
  @tires[tire].place = place_for(to)
}

// ## To and from the program's types

pub fn place_for(number: Int) -> Place {
  if number == yard { return :yard }
  if number == workshop { return :workshop }
  if number == scrap { return :scrap }
  on("T{number / 6}", Position.all[number % 6])
}

pub fn World.fleet(self) -> Fleet {
  Fleet {
    trucks: Map.of(@trucks, truck => (truck.name, truck)),
    tires: Map.of(@tires, tire => (tire.serial, tire)),
    limits: Map.of(@limits, own => (own.position, own)),
  }
}

pub fn World.as_trials(self, removals: [Removal], moves: [Move]) -> List<Trial> {
  removals.map(removal => Trial {
    ..@as_trial(Move { tire: removal.tire, from: removal.from, to: :yard }),
    is_removal: true,
  }) + moves.map(move => @as_trial(move))
}

fn World.as_trial(self, move: Move) -> Trial {
  Trial {
    tire: move.tire.to_int() else panic("a serial number is an index"),
    to: List
        .filled_by(6 * @trucks.size + 1, at => at - 1)
        .first_where(to => place_for(to) == move.to)
      else panic("no such place"),
  }
}

// The number of other trucks that a plan takes tires from.
pub fn donor_count(moves: Moves) -> Int {
  Set.of(moves.filter_map(move => move.from.wheel()?.truck)).count(name => name != "T0")
}
