// Compares the search and plan.carry_out with a slow model that tries every list of moves. The
// model is written from the rules in words, and calls none of the program's code.
import random
import ./fleet { Fleet, Limits, Place, Position, Status, Tire, Truck }
import ./plan { Cause, Move, Moves, Pair, Removal }
import ./rules { Fault }
import ./samples { on, size, tire, usual_limits }
import ./search
import ./shortlist { Cost }

// ## The model
// A place is a number. Wheel w of truck t is 6t + w, and the target is truck 0. Wheels 0 and 1
// steer, and 2 with 3 and 4 with 5 are the pairs.

pub const yard = -1
pub const workshop = -2
pub const scrap = -3

pub data World {
  trucks: List<Truck>,
  tires: List<Tire>,
  places: List<Int>,  // One for each tire.
  limits: List<Limits>,
  wanted: List<Int>,  // The target's empty wheels that are to be filled.
  asked: List<Int> = [],  // In a search for changes, the target's wheels that are asked about.
  unrepaired: Set<Int> = Set(),  // The tires that have failed, and had no repair since.
}

pub data Trial { tire: Int, to: Int, is_removal: Bool = false }

// The other wheel of a pair. There's none for a front wheel, or a place that's off the trucks.
pub fn wheel_beside(place: Int) -> Int? {
  if place < 0 or place % 6 < 2 { return none }
  if place % 2 == 0 { place + 1 } else { place - 1 }
}

fn World.can_reach(self, place: Int) -> Bool {
  place == yard or (place >= 0 and @trucks[place / 6].status == :parked)
}

fn World.allows(self, places: [Int], trial: Trial) -> Bool {
  (from, to, moved) = (places[trial.tire], trial.to, @tires[trial.tire])
  if from == to or not @can_reach(from) or not @can_reach(to) { return false }
  if trial.is_removal { return @is_faulty(trial.tire, @places) }
  if to == yard { return true }
  not places.has(to)
    and moved.size == @trucks[to / 6].tire_size
    and moved.tread_mm >= @limits[to % 6].min_tread_mm
    and moved.repairs <= if to % 6 < 2 { 0 } else { @limits[to % 6].max_repairs }
}

// Returns the largest difference in diameter of a changed pair, or none if one breaks a limit.
fn World.judge_pairs(self, places: [Int], trials: [Trial]) -> Int? {
  var largest = 0
  for trial in trials {
    place = places[trial.tire]
    beside = wheel_beside(place) else continue
    (a, b) = (@tires[trial.tire], @tires[places.find(beside) else continue])
    diameters = max(a.diameter_mm, b.diameter_mm) - min(a.diameter_mm, b.diameter_mm)
    treads = max(a.tread_mm, b.tread_mm) - min(a.tread_mm, b.tread_mm)
    for own in [@limits[place % 6], @limits[beside % 6]] {
      if diameters > (try own.max_diameter_difference_mm) { return none }
      if treads > (try own.max_tread_difference_mm) { return none }
    }

    if b.tread_mm < @limits[beside % 6].min_tread_mm { return none }
    if b.repairs > @limits[beside % 6].max_repairs { return none }
    largest = max(largest, diameters)
  }

  largest
}

// Each limit that a tire breaks by being on this wheel, with the other tires at `places`.
pub fn World.faults(self, tire: Int, wheel: Int, places: [Int]) -> Set<Fault> {
  (a, own, steers) = (@tires[tire], @limits[wheel % 6], wheel % 6 < 2)
  var faults = Set<Fault>()
  if a.size != @trucks[wheel / 6].tire_size { faults.add(:wrong_size) }
  if steers and a.repairs > 0 { faults.add(:repaired_on_steering) }
  if a.repairs > own.max_repairs { faults.add(:too_many_repairs) }
  if a.tread_mm < own.min_tread_mm { faults.add(:too_worn) }

  beside = wheel_beside(wheel) else return faults
  b = @tires[places.find(beside) else return faults]
  for allowed in [own, @limits[beside % 6]] {
    if allowed.max_diameter_difference_mm is some(mm)
        and (a.diameter_mm - b.diameter_mm).abs() > mm {
      faults.add(:diameters_differ)
    }

    if allowed.max_tread_difference_mm is some(mm) and (a.tread_mm - b.tread_mm).abs() > mm {
      faults.add(:treads_differ)
    }
  }

  faults
}

fn World.is_faulty(self, tire: Int, places: [Int]) -> Bool {
  places[tire] >= 0 and not @faults(tire, places[tire], places).is_empty()
}

pub fn World.needs_work(self, wheel: Int, places: [Int]) -> Bool {
  @is_faulty(places.find(wheel) else return true, places)
}

pub fn World.positions_to_change(self) -> List<Position> {
  @asked.filter(wheel => @needs_work(wheel, @places)).map(wheel => Position.all[wheel])
}

// One for each wheel asked about that's empty or outside its own limits, and one for a pair whose
// only fault is that it's mismatched.
pub fn World.tires_needed(self) -> Int {
  unfit = @asked.filter(wheel => {
    tire = @places.find(wheel) else return true
    @faults(tire, wheel, @places).any(fault => fault is not (:diameters_differ | :treads_differ))
  })

  unfit.size + [2, 4].count(wheel => {
    @asked.has(wheel)
      and @needs_work(wheel, @places)
      and not unfit.has(wheel)
      and not unfit.has(wheel + 1)
  })
}

fn World.first_left_empty(self, trials: [Trial], last: [Int]) -> Int? {
  trials.find_where(trial => trial.is_removal and not last.has(@places[trial.tire]))
}

fn World.still_needed(self, places: [Int]) -> Int {
  [0, 1, 2, 3, 4, 5].count(
    wheel => (@wanted.has(wheel) or @places.has(wheel)) and not places.has(wheel)
  )
}

pub fn count_on(truck: Int, places: [Int]) -> Int {
  places.count(place => 6 * truck <= place < 6 * truck + 6)
}

// Returns none unless the trials are a plan for the target.
fn World.cost(self, places: [Int], trials: [Trial]) -> Cost? {
  if @still_needed(places) > 0 { return none }
  diameter_difference_mm = try @judge_pairs(places, trials)
  if @asked.any(wheel => @needs_work(wheel, places)) { return none }
  Cost {
    diameter_difference_mm,
    trucks_grounded: List
      .filled_by(@trucks.size - 1, at => at + 1)
      .count(truck => count_on(truck, @places) == 6 and count_on(truck, places) < 6),
    wheels_emptied: @places.count(place => place >= 6 and not places.has(place)),
    moves: trials.count(trial => not trial.is_removal),
    removals: trials.count(trial => trial.is_removal),
  }
}

// Keeps the least cost for each set of tires, which is written as a mask.
fn World.try_all(
  self,
  edit places: List<Int>,
  edit trials: List<Trial>,
  edit best: Map<Int, Cost>,
) {
  if @cost(places, trials) is some(cost) {
    moved = mask_of(trials)
    if not (best.get(moved) is some(known) and known <= cost) { best[moved] = cost }
  }

  made = trials.count(trial => not trial.is_removal)
  if made == 3 or made + @still_needed(places) > 3 { return }
  for to in yard..6 * @trucks.size {
    if to != yard and places.has(to) { continue }
    for tire in 0..@tires.size {
      if not @allows(places, Trial { tire, to }) { continue }
      from = replace(edit places[tire], to)
      trials.push(Trial { tire, to })
      @try_all(edit places, edit trials, edit best)
      _ = trials.pop()
      places[tire] = from
    }
  }
}

fn mask_of(trials: [Trial]) -> Int {
  var mask = 0
  for trial in trials { mask |= 1 << trial.tire }
  mask
}

// The cost of each set of tires that does better than any part of it.
pub fn World.worthwhile_plans(self) -> Map<Int, Cost> {
  var best = Map<Int, Cost>()
  faulty = @asked.filter_map(wheel => @places.find(wheel)).filter(tire => @is_faulty(tire, @places))
  for chosen in 0..(1 << faulty.size) {
    var places = copy @places, trials = List<Trial>()
    for at, tire in faulty {
      if (chosen & (1 << at)) == 0 { continue }
      places[tire] = yard
      trials.push(Trial { tire, to: yard, is_removal: true })
    }

    @try_all(edit places, edit trials, edit best)
  }

  var worthwhile = copy best
  worthwhile.retain((tires, cost) => {
    not best.any((fewer, theirs) => fewer != tires and (fewer & tires) == fewer and theirs <= cost)
  })

  worthwhile
}

// ## Small worlds
// Measurements come from a few values around the limits, so that ties and near misses are common.

// A mask has a bit for each tire, so there can be 62 in all.
pub fn random_world(edit rng: random.Rng, truck_count: Int = 3, most_loose: Int = 5) -> World {
  trucks = List.filled_by(truck_count, at => Truck {
    name: "T{at}",
    tire_size: if at > 0 and rng.below(10) == 0 { "53/80R63" } else { size },
    status: if at > 0 and rng.below(5) == 0 { :working } else { :parked },
  })

  limits = Position.all.map(position => Limits {
    position,
    min_tread_mm: 30 + 10 * rng.below(if position.steers { 3 } else { 2 }),
    max_repairs: if position.steers { 0 } else { rng.below(3) },
    max_diameter_difference_mm: if position.steers { none } else { 9 + rng.below(3) },
    max_tread_difference_mm: if position.steers { none } else { 10 + 10 * rng.below(2) },
  })

  var empty = List<Int>()
  for _ in 0..=rng.below(2) * rng.below(4) { empty.push_unique(rng.below(6)) }
  var places = List<Int>()
  for place in 0..6 * truck_count {
    is_bare = place >= 12 and trucks[place / 6].status == :parked and rng.below(3) == 0
    if not empty.has(place) and not is_bare { places.push(place) }
  }

  for _ in 0..rng.below(most_loose + 1) {
    places.push(if rng.below(6) == 0 { workshop } else { yard })
  }

  spread = 2 + rng.below(20)
  var tires = List<Tire>()
  for at, place in places {
    steers = place >= 0 and place % 6 < 2
    tires.push(Tire {
      ..tire("{at}", 3900 + 5 * rng.below(spread), 30 + 10 * rng.below(4), place: place_for(place)),
      size: if place >= 0 {
        trucks[place / 6].tire_size
      } else if rng.below(8) == 0 {
        "53/80R63"
      } else {
        size
      },
      repairs: if steers { 0 } else { rng.below(2) * rng.below(3) },
    })
  }

  wanted = if rng.below(4) == 0 { copy empty[..1] } else { empty }
  World { trucks, tires, places, limits, wanted }
}

// Most trucks in a random world are past helping. In this one, most of the target's empty wheels
// are filled and many tires are made sound, but some wheel that's asked about needs work.
pub fn worn_world(edit rng: random.Rng, truck_count: Int, most_loose: Int) -> World {
  loop {
    var world = random_world(edit rng, truck_count, most_loose)
    for wheel in 0..6 {
      if world.places.has(wheel) or rng.below(4) == 0 { continue }
      like = copy world.tires[rng.below(world.tires.size)]
      world.tires.push(
        tire("{world.places.size}", like.diameter_mm, like.tread_mm, place: place_for(wheel))
      )
      world.places.push(wheel)
    }

    for at, place in world.places {
      if place < 0 or rng.below(2) == 0 { continue }
      world.tires[at].tread_mm = 50
      world.tires[at].repairs = 0
      beside = wheel_beside(place) else continue
      if world.places.find(beside) is some(mate) and rng.below(2) == 0 {
        world.tires[at].diameter_mm = world.tires[mate].diameter_mm + 5 * rng.below(2)
      }
    }

    wheel = rng.below(12)
    world.asked = [0, 1, 2, 3, 4, 5].filter(
      other => wheel >= 6 or other == wheel or other == wheel_beside(wheel)
    )
    world.wanted = world.asked.filter(other => not world.places.has(other))
    if world.tires_needed() > 0 { return world }
  }
}

pub fn place_for(number: Int) -> Place {
  if number == yard { return :yard }
  if number == workshop { return :workshop }
  if number == scrap { return :scrap }
  on("T{number / 6}", Position.all[number % 6])
}

pub fn World.fleet(self) -> Fleet {
  Fleet {
    trucks: Map.of(@trucks, truck => (truck.name, truck)),
    tires: Map.of(@tires, tire => (tire.serial, tire)),
    limits: Map.of(@limits, own => (own.position, own)),
  }
}

fn World.as_trial(self, move: Move) -> Trial {
  Trial {
    tire: move.tire.to_int() else panic("a serial number is an index"),
    to: List
        .filled_by(6 * @trucks.size + 1, at => at - 1)
        .first_where(to => place_for(to) == move.to)
      else panic("no such place"),
  }
}

pub fn World.as_trials(self, removals: [Removal], moves: [Move]) -> List<Trial> {
  removals.map(removal => Trial {
    ..@as_trial(Move { tire: removal.tire, from: removal.from, to: :yard }),
    is_removal: true,
  }) + moves.map(move => @as_trial(move))
}

// Returns where the tires end up, or none if the rules forbid the trials.
pub fn World.after(self, trials: [Trial]) -> List<Int>? {
  var places = copy @places
  for trial in trials {
    if not @allows(places, trial) { return none }
    places[trial.tire] = trial.to
  }

  _ = try @judge_pairs(places, trials)
  if @first_left_empty(trials, places) is not none { return none }
  places
}

// What a reply should say of a plan. Its lists are sorted, since the rules give them no order.
pub data Report { changed_pairs: List<Pair>, incomplete_trucks: List<Text> }

pub fn World.report(self, trials: [Trial]) -> Report {
  places = @after(trials) else panic("a plan breaks a rule")
  var report = Report { changed_pairs: [], incomplete_trucks: [] }
  for truck in 0..@trucks.size {
    for wheel in [6 * truck + 2, 6 * truck + 4] {
      (a, b) = (places.find(wheel) else continue, places.find(wheel + 1) else continue)
      if not trials.any(trial => trial.tire == a or trial.tire == b) { continue }
      report.changed_pairs.push(Pair {
        truck: "T{truck}",
        tires: [@tires[a].serial, @tires[b].serial].sorted(),
        diameter_difference_mm: (@tires[a].diameter_mm - @tires[b].diameter_mm).abs(),
        tread_difference_mm: (@tires[a].tread_mm - @tires[b].tread_mm).abs(),
      })
    }

    is_touched = trials.any(trial => count_on(truck, [@places[trial.tire], trial.to]) > 0)
    if is_touched and count_on(truck, places) < 6 { report.incomplete_trucks.push("T{truck}") }
  }

  report.changed_pairs.sort_by(pair => pair.tires.join(" "))
  report
}

// Makes the trials and returns what the reply should say, or else returns none.
pub fn World.carry_out(edit self, trials: [Trial]) -> Report? {
  places = try @after(trials)
  report = @report(trials)
  for at, edit tire in @tires { tire.place = place_for(places[at]) }
  @places = places
  report
}

// Adds a tire that's found in the yard or on a wheel, or else returns the code of its refusal.
pub fn World.register(edit self, found: Tire, place: Int) -> Text? {
  if @tires.any(known => known.serial == found.serial) { return "serial_taken" }
  if place != yard {
    if place / 6 >= @trucks.size { return "unknown_truck" }
    if @places.has(place) { return "place_taken" }
    if found.size != @trucks[place / 6].tire_size { return "wrong_size" }
    if place % 6 < 2 and found.repairs > 0 { return "repaired_on_steering" }
  }

  @tires.push(found)
  @places.push(place)
  none
}

// This and the jobs below it return false, and change nothing, if the rules refuse them.
pub fn World.inspect(
  edit self,
  at: Int,
  diameter_mm: Int,
  tread_mm: Int,
  is_confirmed: Bool,
) -> Bool {
  (deeper, larger) = (tread_mm - @tires[at].tread_mm, diameter_mm - @tires[at].diameter_mm)
  if @places[at] == scrap { return false }
  if not is_confirmed and (deeper > 5 or larger > 250 or larger < -250) { return false }
  @tires[at] = Tire { ..copy @tires[at], diameter_mm, tread_mm }
  true
}

pub fn World.report_failure(edit self, tire: Int) -> Bool {
  if @places[tire] == scrap { return false }
  @send(tire, workshop)
  @unrepaired.add(tire)
  true
}

pub fn World.record_repair(edit self, tire: Int) -> Bool {
  place = @places[tire]
  if place == scrap { return false }
  @tires[tire].repairs += 1
  _ = @unrepaired.swap_remove(tire)
  if place >= 0 and place % 6 < 2 { @send(tire, workshop) }
  true
}

pub fn World.release(edit self, tire: Int, is_signed_off: Bool) -> Bool {
  if @places[tire] != workshop or @unrepaired.has(tire) != is_signed_off { return false }
  @send(tire, yard)
  true
}

pub fn World.scrap_tire(edit self, tire: Int) -> Bool {
  if @places[tire] != yard and @places[tire] != workshop { return false }
  @send(tire, scrap)
  true
}

pub fn World.set_status(edit self, truck: Int, status: Status) -> Bool {
  if status == :working and count_on(truck, @places) < 6 { return false }
  @trucks[truck].status = status
  true
}

// Takes a tire to a place off the trucks, and parks the truck that it was on.
fn World.send(edit self, tire: Int, to: Int) {
  if @places[tire] >= 0 { @trucks[@places[tire] / 6].status = :parked }
  @places[tire] = to
  @tires[tire].place = place_for(to)
}

// Expects these to be the `count` best of the `expected` plans, in order.
pub fn World.expect_best(
  self,
  found: [List<Trial>],
  expected: Map<Int, Cost>,
  count: Int,
) -> List<Cost> {
  var costs = List<Cost>()
  for trials in found {
    places = @after(trials) else panic("a plan breaks a rule")
    cost = @cost(places, trials) else panic("a plan leaves a wheel empty")
    expect expected.get(mask_of(trials)) == cost
    costs.push(cost)
  }

  expect costs == expected.values().sorted().first_items(count)
  expect Set.of(found.map(trials => mask_of(trials))).size == found.size
  costs
}

// Compares shortlists of several sizes with the model, and returns the ten best plans.
fn World.check_search(self) -> List<Moves> {
  (fleet, expected) = (@fleet(), @worthwhile_plans())
  var offered = List<Moves>()
  for count in [1, 3, 10, 10_000] {
    found = if @asked.is_empty() {
      search.best_plans(fleet, @trucks[0], @wanted.map(at => Position.all[at]), count)
    } else {
      search.best_changes(fleet, @trucks[0], @positions_to_change(), count)
    }

    plans = found.map(entry => @as_trials(entry.removals, entry.moves))
    expect found.map(entry => entry.cost) == @expect_best(plans, expected, count)
    for entry in found { _ = plan.carry_out(fleet, entry.moves, entry.removals) }
    if count == 10 { offered = found.map(entry => entry.moves) }
  }

  offered
}

test "the search offers the best plans that there are" {
  set_time_limit(300s)
  var rng = random.new(1), best_lengths = Set<Int>()
  for _ in 0..400 {
    best_lengths.add(random_world(edit rng).check_search().first()?.size else 0)
  }

  expect best_lengths == Set.of([0, 1, 2, 3])
}

// The number of other trucks that a plan takes tires from.
pub fn donor_count(moves: Moves) -> Int {
  Set.of(moves.filter_map(move => move.from.wheel()?.truck)).count(name => name != "T0")
}

test "the search offers the best plans when they draw on three other trucks" {
  set_time_limit(300s)
  var rng = random.new(3), wheels_filled = Set<Int>()
  for drawn in 0..400 {
    world = random_world(edit rng, truck_count: 4 + rng.below(2), most_loose: 2)

    // Three wheels can seldom be filled, since no move is left for a bad mate. So try more of
    // those.
    if drawn >= 100 and world.wanted.size != 3 { continue }
    if world.check_search().any(moves => donor_count(moves) == 3) {
      wheels_filled.add(world.wanted.size)
    }
  }

  // To fill two wheels that way, one truck has to refill another. The next test has a single wheel.
  expect wheels_filled.has(2) and wheels_filled.has(3)
}

// Random worlds seldom need this. Only T1's front tire matches T0's, only one of T2's has the tread
// to replace that, and only a tire of T3, which is stripped already, can take its place in turn.
test "one wheel is filled by a chain through three other trucks" {
  var places = List.filled_by(19, place => place).filter(place => place != 3)
  special = Map.of_pairs([
    (2, (3900, 50)),
    (6, (3905, 55)),
    (14, (4000, 60)),
    (15, (3995, 59)),
    (18, (3990, 50)),
  ])

  tires = List.filled_by(places.size, at => {
    (diameter_mm, tread_mm) = special.get(places[at]) else (3700, 10)
    tire("{at}", diameter_mm, tread_mm, place: place_for(places[at]))
  })

  trucks = List.filled_by(4, at => Truck { name: "T{at}", tire_size: size, status: :parked })
  world = World { trucks, tires, places, limits: usual_limits().values(), wanted: [3] }
  expect world.check_search()[0].map(move => (move.from, move.to))
    == [(6, 3), (14, 6), (18, 14)].map(((from, to)) => (place_for(from), place_for(to)))
}

test "the search offers the best plans when the yard has more tires than it shortlists" {
  set_time_limit(300s)
  var rng = random.new(4), full_lists = 0
  for _ in 0..60 {
    world = random_world(edit rng, truck_count: 2 + rng.below(3), most_loose: 36)
    offered = world.check_search()
    if offered.size == 10 and offered.all(moves => donor_count(moves) == 0) { full_lists += 1 }
  }

  expect full_lists >= 10
}

test "the search offers the best changes that there are" {
  set_time_limit(300s)
  var rng = random.new(13), best_lengths = Set<Int>()
  for _ in 0..300 {
    world = worn_world(edit rng, truck_count: 1 + rng.below(3), most_loose: 5)
    best_lengths.add(world.check_search().first()?.size else 0)
    choices = search.ways_to_lift(world.fleet(), world.trucks[0], world.positions_to_change())
    expect choices.is_empty() == (world.tires_needed() > 3)
  }

  expect best_lengths == Set.of([0, 1, 2, 3])
}

test "the search offers the best changes from several trucks, or from a large yard" {
  set_time_limit(300s)
  var rng = random.new(14), donor_counts = Set<Int>(), full_lists = 0
  for _ in 0..40 {
    for moves in worn_world(edit rng, truck_count: 4, most_loose: 2).check_search() {
      donor_counts.add(donor_count(moves))
    }

    offered = worn_world(edit rng, truck_count: 2, most_loose: 36).check_search()
    if offered.size == 10 and offered.all(moves => donor_count(moves) == 0) { full_lists += 1 }
  }

  expect donor_counts == Set.of([0, 1, 2, 3]) and full_lists >= 5
}

// Returns a plan that may break any rule, in both forms, and where it would leave the tires.
pub fn World.random_plan(
  self,
  edit rng: random.Rng,
  removed: Int,
) -> (List<Trial>, List<Removal>, List<Move>, List<Int>) {
  var places = copy @places, trials = List<Trial>(), moves = List<Move>()
  var removals = List<Removal>(), vacated = List<Int>()
  for _ in 0..removed {
    tire = rng.below(places.size)
    if places[tire] < 0 { continue }
    removals.push(Removal { tire: "{tire}", from: place_for(places[tire]) })
    trials.push(Trial { tire, to: yard, is_removal: true })
    vacated.push(replace(edit places[tire], yard))
  }

  for _ in 0..=rng.below(3) {
    // Most places are taken, so lean toward the ones that aren't.
    var to = List
        .filled_by(6, _ => rng.below(6 * @trucks.size + 2) - 2)
        .min_by(place => places.has(place) and place != yard)
      else yard
    if vacated.pop() is some(wheel) and rng.below(8) > 0 { to = wheel }
    tire = rng.below(places.size)
    moves.push(Move { tire: "{tire}", from: place_for(places[tire]), to: place_for(to) })
    trials.push(Trial { tire, to })
    places[tire] = to
  }

  (trials, removals, moves, places)
}

test "a plan is refused only if it breaks a rule" {
  set_time_limit(120s)
  var rng = random.new(2), accepted = [0; 4]
  for _ in 0..200 {
    world = random_world(edit rng)
    fleet = world.fleet()
    for drawn in 0..400 {
      (trials, removals, moves, places) = world.random_plan(edit rng, drawn % 4)
      outcome = plan.carry_out(fleet, moves, removals) catch _ {
        expect world.after(trials) is none
        continue
      }

      expect world.after(trials) == places
      expect outcome.tires.values().map(tire => tire.place) == places.map(place_for)
      accepted[removals.size] += 1
    }
  }

  expect accepted[0] > 1_000 and accepted.all(count => count > 0)
}

// Finds the earliest trial that leaves its tire beside a mate that's outside its own limits.
fn World.first_unsound_mate(self, trials: [Trial], last: [Int]) -> (Int, Cause)? {
  for at, trial in trials {
    if trials.find_last_where(other => other.tire == trial.tire) != at { continue }
    beside = wheel_beside(trial.to) else continue
    mate = last.find(beside) else continue
    for fault in [Fault.too_many_repairs, Fault.too_worn] {
      if @faults(mate, beside, last).has(fault) { return (at, :unsound_mate("{mate}", fault)) }
    }
  }

  none
}

// Whether `cause` is true of the trial at this index. `last` is where all of them leave the tires.
fn World.is_true_of(self, cause: Cause, trials: [Trial], at: Int, last: [Int]) -> Bool {
  var places = copy @places
  for earlier in trials[..at] { places[earlier.tire] = earlier.to }
  (from, to) = (places[trials[at].tire], trials[at].to)
  match cause {
    :fault(fault) => to >= 0 and @faults(trials[at].tire, to, last).has(fault)
    :unsound_mate(_, _) => @first_unsound_mate(trials, last) == (at, cause)
    :obstacle(:out_of_service) => [from, to].any(place => place == workshop or place == scrap)
    :obstacle(:truck_working) => [from, to].any(place => place >= 0 and not @can_reach(place))
    :obstacle(:place_taken) => to == from or (to >= 0 and places.has(to))
    :obstacle(:no_fault) =>
      trials[at].is_removal and @can_reach(from) and not @is_faulty(trials[at].tire, @places)
    :obstacle(:wheel_left_empty) =>
      @first_left_empty(trials, last) == at and @judge_pairs(last, trials) is not none
    // A random plan always knows where its tires and trucks are.
    :obstacle(:unknown_tire | :unknown_truck | :tire_elsewhere) => false
  }
}

test "a refusal's reason is true of the move that it names" {
  set_time_limit(120s)
  var rng = random.new(10), causes = Set<Cause>()
  for _ in 0..200 {
    world = random_world(edit rng)
    fleet = world.fleet()
    for drawn in 0..400 {
      (trials, removals, moves, places) = world.random_plan(edit rng, drawn % 4)
      _ = plan.carry_out(fleet, moves, removals) catch refusal {
        expect world.is_true_of(refusal.cause, trials, refusal.move, places)
        causes.add(match refusal.cause {
          :unsound_mate(_, fault) => :unsound_mate("ANY", fault)
          else => refusal.cause
        })

        continue
      }
    }
  }

  // Those five obstacles, each fault but a lack of limits, and a mate's two faults.
  expect causes.size == 13
}
