// Compares the search and plan.carry_out with a slow model that tries every list of moves. The
// model is written from the rules in words, and calls none of the program's code.
import random
import ./fleet { Fleet, Limits, Place, Position, Tire, Truck }
import ./plan { Move }
import ./samples { add, empty_fleet, on, size, tire }
import ./search
import ./shortlist { Cost }

// ## The model
// A place is a number. Wheel w of truck t is 6t + w, and the target is truck 0. Wheels 0 and 1
// steer, and 2 with 3 and 4 with 5 are the pairs.

const yard = -1
const workshop = -2

data World {
  trucks: List<Truck>,
  tires: List<Tire>,
  places: List<Int>,  // One for each tire.
  limits: List<Limits>,
  wanted: List<Int>,  // The target's empty wheels that are to be filled.
}

data Trial { tire: Int, to: Int }

fn World.can_reach(self, place: Int) -> Bool {
  place == yard or (place >= 0 and @trucks[place / 6].status == :parked)
}

fn World.allows(self, places: [Int], trial: Trial) -> Bool {
  (from, to, moved) = (places[trial.tire], trial.to, @tires[trial.tire])
  if from == to or not @can_reach(from) or not @can_reach(to) { return false }
  if to == yard { return true }
  not places.has(to)
    and moved.size == @trucks[to / 6].tire_size
    and moved.tread_mm >= @limits[to % 6].min_tread_mm
    and moved.repairs <= if to % 6 < 2 { 0 } else { @limits[to % 6].max_repairs }
}

// Returns the largest difference in diameter of a changed pair, or none if one breaks a limit.
fn World.judge_pairs(self, places: [Int], trials: [Trial]) -> Int? {
  var largest = 0
  for trial in trials {
    place = places[trial.tire]
    if place < 0 or place % 6 < 2 { continue }
    beside = if place % 2 == 0 { place + 1 } else { place - 1 }
    (a, b) = (@tires[trial.tire], @tires[places.find(beside) else continue])
    diameters = max(a.diameter_mm, b.diameter_mm) - min(a.diameter_mm, b.diameter_mm)
    treads = max(a.tread_mm, b.tread_mm) - min(a.tread_mm, b.tread_mm)
    for own in [@limits[place % 6], @limits[beside % 6]] {
      if diameters > (try own.max_diameter_difference_mm) { return none }
      if treads > (try own.max_tread_difference_mm) { return none }
    }

    largest = max(largest, diameters)
  }

  largest
}

fn World.still_needed(self, places: [Int]) -> Int {
  [0, 1, 2, 3, 4, 5].count(
    wheel => (@wanted.has(wheel) or @places.has(wheel)) and not places.has(wheel)
  )
}

fn count_on(truck: Int, places: [Int]) -> Int {
  places.count(place => 6 * truck <= place < 6 * truck + 6)
}

// Returns none unless the trials are a plan for the target.
fn World.cost(self, places: [Int], trials: [Trial]) -> Cost? {
  if @still_needed(places) > 0 { return none }
  Cost {
    diameter_difference_mm: try @judge_pairs(places, trials),
    trucks_grounded: [1, 2].count(
      truck => count_on(truck, @places) == 6 and count_on(truck, places) < 6
    ),
    wheels_emptied: @places.count(place => place >= 6 and not places.has(place)),
    moves: trials.size,
  }
}

// Keeps the least cost for each set of tires, which is written as a mask.
fn World.try_all(
  self,
  edit places: List<Int>,
  edit trials: List<Trial>,
  edit best: Map<Int, Cost>,
) {
  if @cost(places, trials) is some(cost) {
    moved = mask_of(trials)
    if not (best.get(moved) is some(known) and known <= cost) { best[moved] = cost }
  }

  if trials.size == 3 or trials.size + @still_needed(places) > 3 { return }
  for to in yard..18 {
    if to != yard and places.has(to) { continue }
    for tire in 0..@tires.size {
      if not @allows(places, Trial { tire, to }) { continue }
      from = replace(edit places[tire], to)
      trials.push(Trial { tire, to })
      @try_all(edit places, edit trials, edit best)
      _ = trials.pop()
      places[tire] = from
    }
  }
}

fn mask_of(trials: [Trial]) -> Int {
  var mask = 0
  for trial in trials { mask |= 1 << trial.tire }
  mask
}

// The cost of each set of tires that does better than any part of it.
fn World.worthwhile_plans(self) -> Map<Int, Cost> {
  var best = Map<Int, Cost>(), places = copy @places, trials = List<Trial>()
  @try_all(edit places, edit trials, edit best)
  var worthwhile = copy best
  worthwhile.retain((tires, cost) => {
    not best.any((fewer, theirs) => fewer != tires and (fewer & tires) == fewer and theirs <= cost)
  })

  worthwhile
}

// ## Small worlds
// Measurements come from a few values around the limits, so that ties and near misses are common.

fn random_world(edit rng: random.Rng) -> World {
  trucks = [0, 1, 2].map(at => Truck {
    name: "T{at}",
    tire_size: if at > 0 and rng.below(10) == 0 { "53/80R63" } else { size },
    status: if at > 0 and rng.below(5) == 0 { :working } else { :parked },
  })

  limits = Position.all.map(position => Limits {
    position,
    min_tread_mm: 30 + 10 * rng.below(if position.steers { 3 } else { 2 }),
    max_repairs: if position.steers { 0 } else { rng.below(3) },
    max_diameter_difference_mm: if position.steers { none } else { 9 + rng.below(3) },
    max_tread_difference_mm: if position.steers { none } else { 10 + 10 * rng.below(2) },
  })

  var empty = List<Int>()
  for _ in 0..=rng.below(2) * rng.below(4) { empty.push_unique(rng.below(6)) }
  var places = List<Int>()
  for place in 0..18 {
    is_bare = place >= 12 and trucks[2].status == :parked and rng.below(3) == 0
    if not empty.has(place) and not is_bare { places.push(place) }
  }

  for _ in 0..rng.below(6) {
    places.push(if rng.below(6) == 0 { workshop } else { yard })
  }

  spread = 2 + rng.below(20)
  var tires = List<Tire>()
  for at, place in places {
    steers = place >= 0 and place % 6 < 2
    tires.push(Tire {
      ..tire("{at}", 3900 + 5 * rng.below(spread), 30 + 10 * rng.below(4), place: place_for(place)),
      size: if place >= 0 {
        trucks[place / 6].tire_size
      } else if rng.below(8) == 0 {
        "53/80R63"
      } else {
        size
      },
      repairs: if steers { 0 } else { rng.below(2) * rng.below(3) },
    })
  }

  wanted = if rng.below(4) == 0 { copy empty[..1] } else { empty }
  World { trucks, tires, places, limits, wanted }
}

fn place_for(number: Int) -> Place {
  if number == yard { return :yard }
  if number == workshop { return :workshop }
  on("T{number / 6}", Position.all[number % 6])
}

fn World.fleet(self) -> Fleet {
  Fleet {
    trucks: Map.of(@trucks, truck => (truck.name, truck)),
    tires: Map.of(@tires, tire => (tire.serial, tire)),
    limits: Map.of(@limits, own => (own.position, own)),
  }
}

fn as_trial(move: Move) -> Trial {
  Trial {
    tire: move.tire.to_int() else panic("a serial number is an index"),
    to: List.filled_by(19, at => at - 1).first_where(to => place_for(to) == move.to)
      else panic("no such place"),
  }
}

// Returns where the tires end up, or none if the rules forbid the trials.
fn World.after(self, trials: [Trial]) -> List<Int>? {
  var places = copy @places
  for trial in trials {
    if not @allows(places, trial) { return none }
    places[trial.tire] = trial.to
  }

  _ = try @judge_pairs(places, trials)
  places
}

test "the search offers the best plans that there are" {
  set_time_limit(300s)
  var rng = random.new(1), best_lengths = Set<Int>()
  for _ in 0..400 {
    world = random_world(edit rng)
    (fleet, expected) = (world.fleet(), world.worthwhile_plans())
    costs = expected.values().sorted()
    best_lengths.add(costs.first()?.moves else 0)

    for count in [1, 3, 10, 10_000] {
      found =
        search.best_plans(fleet, world.trucks[0], world.wanted.map(at => Position.all[at]), count)
      expect found.map(entry => entry.cost) == costs.first_items(count)
      for entry in found {
        trials = entry.moves.map(as_trial)
        places = world.after(trials) else panic("a plan breaks a rule")
        expect world.cost(places, trials) == entry.cost
          and expected.get(mask_of(trials)) == entry.cost
        _ = plan.carry_out(fleet, entry.moves)
      }
    }
  }

  expect best_lengths == Set.of([0, 1, 2, 3])
}

test "a plan is refused only if it breaks a rule" {
  set_time_limit(120s)
  var rng = random.new(2), accepted = 0
  for _ in 0..200 {
    world = random_world(edit rng)
    fleet = world.fleet()
    for _ in 0..100 {
      var places = copy world.places, trials = List<Trial>(), moves = List<Move>()
      for _ in 0..=rng.below(3) {
        // Most places are taken, so lean toward the ones that aren't.
        to = List
            .filled_by(6, _ => rng.below(20) - 2)
            .min_by(place => places.has(place) and place != yard)
          else yard
        tire = rng.below(places.size)
        moves.push(Move { tire: "{tire}", from: place_for(places[tire]), to: place_for(to) })
        trials.push(Trial { tire, to })
        places[tire] = to
      }

      outcome = plan.carry_out(fleet, moves) catch _ {
        expect world.after(trials) is none
        continue
      }

      expect world.after(trials) == places
      expect outcome.tires.values().map(tire => tire.place) == places.map(place_for)
      accepted += 1
    }
  }

  expect accepted > 1_000
}
