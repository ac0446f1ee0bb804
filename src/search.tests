import random
import ./model { World, donor_count, place_for }
import ./plan { Moves }
import ./random_mines { random_world, worn_world }
import ./samples { add, add_truck, empty_fleet, on, outline, size, tire, usual_limits }

// T1 has lost its rear left inner tire, T1-4. Its other rear tires are 3900 mm across with 50 mm of
// tread, and its front ones are too large to run with them.
fn stranded() -> Fleet {
  var fleet = empty_fleet()
  add_truck(edit fleet, "T1", 3900, 50, empty: [:rear_left_inner])
  add(edit fleet, tire("T1-1", 4000, 100, place: on("T1", :front_left)))
  add(edit fleet, tire("T1-2", 4000, 100, place: on("T1", :front_right)))
  fleet
}

fn offers(fleet: Fleet, empty: [Position] = [:rear_left_inner]) -> List<Text> {
  target = fleet.trucks.get("T1") else panic("each sample has a T1")
  best_plans(fleet, target, empty, 10).map(entry => outline(entry.plan.removals, entry.plan.moves))
}

test "the closest match in the yard comes first" {
  var fleet = stranded()
  add(edit fleet, tire("NEAR", 3903, 50))
  add(edit fleet, tire("EDGE", 3880, 50))
  add(edit fleet, tire("FAR", 3921, 50))
  expect offers(fleet)[..2] == ["NEAR>T1-4", "EDGE>T1-4"]
  expect not offers(fleet).has("FAR>T1-4")
}

test "tires that are at work, out of service or of another size aren't offered" {
  var fleet = stranded()
  add_truck(edit fleet, "T2", 3900, 50, status: :working)
  add(edit fleet, tire("CUT", 3900, 50, place: each(:workshop, :scrap)))
  add(edit fleet, Tire { ..tire("SMALL", 3900, 50), size: "53/80R63" })
  expect offers(fleet).is_empty()
}

test "a worn front tire moves to the rear, if an unrepaired one can take its place" {
  var fleet = stranded()
  add(edit fleet, tire("T1-1", 3915, 58, place: on("T1", :front_left)))
  add(edit fleet, tire("PATCHED", 4030, 110, repairs: 1))
  expect offers(fleet).is_empty()

  add(edit fleet, tire("NEW", 4030, 110))
  expect offers(fleet)[0] == "T1-1>T1-4 NEW>T1-1"
}

test "if nothing matches the tire that's left, the pair is replaced" {
  var fleet = stranded()
  add(edit fleet, tire("A", 3960, 80, repairs: 1))
  add(edit fleet, tire("B", 3955, 78, repairs: 1))
  expect offers(fleet) == ["A>T1-4 T1-3>yard B>T1-3"]
}

test "a parked truck is refilled if it can be, and a stripped one is robbed before a whole one" {
  var fleet = stranded()
  add_truck(edit fleet, "WHOLE", 3800, 25)
  add(edit fleet, tire("WHOLE-1", 3900, 50, place: on("WHOLE", :front_left)))
  add_truck(edit fleet, "BARE", 3700, 10, empty: [:front_left])
  add(edit fleet, tire("BARE-2", 3910, 55, place: on("BARE", :front_right)))
  expect offers(fleet)[0] == "BARE-2>T1-4" and offers(fleet).has("WHOLE-1>T1-4")

  add(edit fleet, tire("NEW", 4060, 120))
  expect offers(fleet)[..2] == ["WHOLE-1>T1-4 NEW>WHOLE-1", "BARE-2>T1-4 NEW>BARE-2"]
}

test "both tires of a pair are found together" {
  var fleet = stranded()
  _ = fleet.tires.swap_remove("T1-3")
  add(edit fleet, tire("ODD", 3850, 30))
  add(edit fleet, tire("A", 3800, 25))
  add(edit fleet, tire("B", 3805, 25))
  expect offers(fleet, [:rear_left_outer, :rear_left_inner]) == ["A>T1-4 B>T1-3"]
  expect offers(fleet, [:rear_left_inner]).has("ODD>T1-4")
}

test "a parked truck's pair is taken whole, and it gets the odd tire" {
  var fleet = stranded()
  add_truck(edit fleet, "T2", 3700, 10)
  add(edit fleet, tire("T2-5", 3950, 45, place: on("T2", :rear_right_inner)))
  add(edit fleet, tire("T2-6", 3950, 44, place: on("T2", :rear_right_outer)))
  expect offers(fleet) == ["T2-5>T1-4 T1-3>T2-5 T2-6>T1-3"]
}

test "two robbed trucks become one, when the second refills the first" {
  var fleet = stranded()
  _ = fleet.tires.swap_remove("T1-6")
  add(edit fleet, tire("T1-5", 3800, 30, place: on("T1", :rear_right_inner)))
  for name in ["A", "B"] { add_truck(edit fleet, name, 3700, 10) }
  add(edit fleet, tire("A-1", 3900, 55, place: on("A", :front_left)))
  add(edit fleet, tire("B-1", 3800, 30, place: on("B", :front_left)))
  add(edit fleet, tire("B-2", 4000, 100, place: on("B", :front_right)))

  // These have more tread than B-2, so they're tried first.
  for name in ["C", "D", "E"] { add_truck(edit fleet, name, 4060, 120) }
  expect offers(fleet, [:rear_left_inner, :rear_right_outer])[0] == "B-1>T1-6 A-1>T1-4 B-2>A-1"
}

test "a parked truck isn't refilled beside a mate that's outside its limits" {
  var fleet = stranded()
  add_truck(edit fleet, "T2", 3700, 10)
  add(edit fleet, tire("T2-5", 3900, 50, place: on("T2", :rear_right_inner)))
  add(edit fleet, tire("SMALL", 3700, 20))
  expect offers(fleet) == ["T2-5>T1-4"]

  add(edit fleet, tire("T2-6", 3700, 20, place: on("T2", :rear_right_outer)))
  expect offers(fleet)[0] == "T2-5>T1-4 SMALL>T2-5"
}

test "a mate that's too worn for its own position may cross to the other of its pair" {
  var fleet = stranded()
  edit outer = fleet.limits.get(:rear_left_outer) else panic("every position has limits")
  outer.min_tread_mm = 51
  add(edit fleet, tire("A", 3900, 51))
  expect offers(fleet) == ["T1-3>T1-4 A>T1-3"]
}

// ## Against the model, which tries every list of moves

// Compares shortlists of several sizes with the model, and returns the ten best plans.
fn World.check_search(self) -> List<Moves> {
  (fleet, expected) = (@fleet(), @worthwhile_plans())
  var offered = List<Moves>()
  for count in [1, 3, 10, 10_000] {
    found = if @asked.is_empty() {
      best_plans(fleet, @trucks[0], @wanted.map(at => Position.all[at]), count)
    } else {
      best_changes(fleet, @trucks[0], @positions_to_change(), count)
    }

    plans = found.map(entry => @as_trials(entry.plan.removals, entry.plan.moves))
    expect found.map(entry => entry.cost) == @expect_best(plans, expected, count)
    for entry in found { _ = plan.carry_out(fleet, entry.plan) }
    if count == 10 { offered = found.map(entry => entry.plan.moves) }
  }

  offered
}

test "the search offers the best plans that there are" {
  set_time_limit(300s)
  var rng = random.new(1), best_lengths = Set<Int>()
  for _ in 0..400 {
    best_lengths.add(random_world(edit rng).check_search().first()?.size else 0)
  }

  expect best_lengths == Set.of([0, 1, 2, 3])
}

test "the search offers the best plans when they draw on three other trucks" {
  set_time_limit(300s)
  var rng = random.new(3), wheels_filled = Set<Int>()
  for drawn in 0..400 {
    world = random_world(edit rng, truck_count: 4 + rng.below(2), most_loose: 2)

    // Three wheels can seldom be filled, since no move is left for a bad mate. So try more of
    // those.
    if drawn >= 100 and world.wanted.size != 3 { continue }
    if world.check_search().any(moves => donor_count(moves) == 3) {
      wheels_filled.add(world.wanted.size)
    }
  }

  // To fill two wheels that way, one truck has to refill another. The next test has a single wheel.
  expect wheels_filled.has(2) and wheels_filled.has(3)
}

// Random worlds seldom need this. Only T1's front tire matches T0's, only one of T2's has the tread
// to replace that, and only a tire of T3, which is stripped already, can take its place in turn.
test "one wheel is filled by a chain through three other trucks" {
  var places = List.filled_by(19, place => place).filter(place => place != 3)
  special = Map.of_pairs([
    (2, (3900, 50)),
    (6, (3905, 55)),
    (14, (4000, 60)),
    (15, (3995, 59)),
    (18, (3990, 50)),
  ])

  tires = List.filled_by(places.size, at => {
    (diameter_mm, tread_mm) = special.get(places[at]) else (3700, 10)
    tire("{at}", diameter_mm, tread_mm, place: place_for(places[at]))
  })

  trucks = List.filled_by(4, at => Truck { name: "T{at}", tire_size: size, status: :parked })
  world = World { trucks, tires, places, limits: usual_limits().values(), wanted: [3] }
  expect world.check_search()[0].map(move => (move.from, move.to))
    == [(6, 3), (14, 6), (18, 14)].map(((from, to)) => (place_for(from), place_for(to)))
}

test "the search offers the best plans when the yard has more tires than it shortlists" {
  set_time_limit(300s)
  var rng = random.new(4), full_lists = 0
  for _ in 0..60 {
    world = random_world(edit rng, truck_count: 2 + rng.below(3), most_loose: 36)
    offered = world.check_search()
    if offered.size == 10 and offered.all(moves => donor_count(moves) == 0) { full_lists += 1 }
  }

  expect full_lists >= 10
}

test "the search offers the best changes that there are" {
  set_time_limit(300s)
  var rng = random.new(13), best_lengths = Set<Int>()
  for _ in 0..300 {
    world = worn_world(edit rng, truck_count: 1 + rng.below(3), most_loose: 5)
    best_lengths.add(world.check_search().first()?.size else 0)
    choices = ways_to_lift(world.fleet(), world.trucks[0], world.positions_to_change())
    expect choices.is_empty() == (world.tires_needed() > 3)
  }

  expect best_lengths == Set.of([0, 1, 2, 3])
}

test "the search offers the best changes from several trucks, or from a large yard" {
  set_time_limit(300s)
  var rng = random.new(14), donor_counts = Set<Int>(), full_lists = 0
  for _ in 0..40 {
    for moves in worn_world(edit rng, truck_count: 4, most_loose: 2).check_search() {
      donor_counts.add(donor_count(moves))
    }

    offered = worn_world(edit rng, truck_count: 2, most_loose: 36).check_search()
    if offered.size == 10 and offered.all(moves => donor_count(moves) == 0) { full_lists += 1 }
  }

  expect donor_counts == Set.of([0, 1, 2, 3]) and full_lists >= 5
}
