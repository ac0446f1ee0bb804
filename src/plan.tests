import random
import ./model { place_for }
import ./random_mines { random_plan, random_world }
import ./samples { add, add_truck, empty_fleet, move, on, tire }

// T1 has lost its rear left inner tire. T2 is parked and whole, and T3 is at work.
fn sample() -> Fleet {
  var fleet = empty_fleet()
  add_truck(edit fleet, "T1", 3950, 70, empty: [:rear_left_inner])
  add_truck(edit fleet, "T2", 3960, 75)
  add_truck(edit fleet, "T3", 3950, 70, status: :working)
  add(edit fleet, tire("NEW", 4030, 110))
  add(edit fleet, tire("NEW2", 4025, 108))
  add(edit fleet, tire("PATCHED", 3950, 70, repairs: 1))
  add(edit fleet, tire("CUT", 3950, 70, place: :workshop))
  fleet
}

fn gap() -> Place { on("T1", :rear_left_inner) }
fn make_moves(fleet: Fleet, moves: Moves) -> Outcome { carry_out(fleet, Plan { moves }) }

test "a worn front tire goes to the rear, and only an unrepaired one takes its place" {
  front = on("T1", :front_left)
  outcome = make_moves(sample(), [move("T1-1", front, gap()), move("NEW", :yard, front)])
  expect outcome.tires.get("T1-1")?.place == gap() and outcome.tires.get("NEW")?.place == front
  expect outcome.incomplete_trucks.is_empty()

  expect make_moves(sample(), [
    move("T1-1", front, gap()),
    move("PATCHED", :yard, front),
  ]) fails Refusal { step: 1, cause: :fault(:repaired_on_steering) }
}

test "a pair is judged as the plan leaves it" {
  outer = on("T1", :rear_left_outer)
  first = move("NEW", :yard, gap())
  expect make_moves(sample(), [first]) fails Refusal { step: 0, cause: :fault(:diameters_differ) }

  outcome = make_moves(sample(), [first, move("T1-3", outer, :yard), move("NEW2", :yard, outer)])
  expect outcome.incomplete_trucks.is_empty()
}

test "each truck that a plan leaves incomplete is named once" {
  (front, rear) = (on("T2", :front_left), on("T2", :rear_right_outer))
  expect make_moves(sample(), [move("T2-6", rear, gap())]).incomplete_trucks == ["T2"]

  outcome = make_moves(sample(), [
    move("T2-6", rear, :yard),
    move("T2-1", front, :yard),
    move("T1-1", on("T1", :front_left), gap()),
  ])
  expect outcome.incomplete_trucks == ["T2", "T1"]
}

test "two tires swap wheels by way of the yard" {
  (front, rear) = (on("T2", :front_left), on("T2", :rear_right_outer))
  outcome = make_moves(sample(), [
    move("T2-6", rear, :yard),
    move("T2-1", front, rear),
    move("T2-6", :yard, front),
  ])
  expect outcome.tires.get("T2-6")?.place == front and outcome.incomplete_trucks.is_empty()
}

test "a move that can't be made is refused" {
  cases: List<(Move, Obstacle)> = [
    (move("GHOST", :yard, gap()), :unknown_tire),
    (move("NEW", :yard, on("T9", :front_left)), :unknown_truck),
    (move("T2-1", :yard, gap()), :tire_elsewhere),
    (move("CUT", :workshop, gap()), :out_of_service),
    (move("NEW", :yard, :scrap), :out_of_service),
    (move("T3-4", on("T3", :rear_left_inner), gap()), :truck_working),
    (move("NEW", :yard, on("T1", :front_left)), :place_taken),
    (move("NEW", :yard, :yard), :place_taken),
  ]

  for (refused, obstacle) in cases {
    _ = make_moves(sample(), [refused]) catch e {
      expect e == Refusal { step: 0, cause: :obstacle(obstacle) }
      continue
    }

    panic("a move of {refused.tire} was accepted")
  }
}

fn pair(truck: Str, a: Str, b: Str, diameter_difference_mm: Int, tread_difference_mm: Int) -> Pair {
  Pair { truck, tires: [a, b], diameter_difference_mm, tread_difference_mm }
}

test "each pair that gets a tire is listed, on whichever truck" {
  var fleet = sample()
  add(edit fleet, tire("A", 3957, 72))
  add(edit fleet, tire("Z", 3942, 61))
  (left, right) = (on("T2", :rear_left_outer), on("T1", :rear_right_outer))
  expect make_moves(fleet, [move("T2-3", left, gap()), move("A", :yard, left)]).changed_pairs
    == [pair("T1", "T1-3", "T2-3", 10, 5), pair("T2", "A", "T2-4", 3, 3)]
  expect make_moves(fleet, [move("T1-6", right, gap()), move("Z", :yard, right)]).changed_pairs
    == [pair("T1", "T1-3", "T1-6", 0, 0), pair("T1", "T1-5", "Z", 8, 9)]
}

test "a pair is listed once, as the plan leaves it" {
  outer = on("T1", :rear_left_outer)
  outcome = make_moves(sample(), [
    move("NEW2", :yard, gap()),
    move("T1-3", outer, :yard),
    move("NEW", :yard, outer),
  ])
  expect outcome.changed_pairs == [pair("T1", "NEW", "NEW2", 5, 2)]
}

test "a front tire, a tire that's left alone and one that only passes through make no pair" {
  (front, outer) = (on("T1", :front_left), on("T1", :rear_left_outer))
  moves: Moves = each(
    [move("T1-1", front, :yard), move("NEW", :yard, front)],
    [move("T1-3", outer, gap())],
    [move("NEW", :yard, gap()), move("NEW", gap(), :yard)],
  )
  expect make_moves(sample(), moves).changed_pairs.is_empty()
}

// Both of T2's inner tires are outside their limits, and its outer ones are in the yard. T2-4 has
// too little tread, and T2-5 has too many repairs as well.
fn with_unsound_mates() -> Fleet {
  var fleet = sample()
  for _, edit own in fleet.limits {
    if own.position is (:rear_left_inner | :rear_right_inner) { own.min_tread_mm = 76 }
  }

  add(edit fleet, tire("T2-5", 3960, 75, repairs: 3, place: on("T2", :rear_right_inner)))
  for serial in ["T2-3", "T2-6"] { add(edit fleet, tire(serial, 3960, 75)) }
  fleet
}

test "an unsound mate is blamed on the earliest move that puts a tire beside one to stay" {
  fleet = with_unsound_mates()
  (left, right) = (on("T2", :rear_left_outer), on("T2", :rear_right_outer))
  (to_left, to_right) = (move("T2-3", :yard, left), move("T2-6", :yard, right))
  expect make_moves(fleet, [to_left, to_right]) fails Refusal {
    step: 0,
    cause: :unsound_mate("T2-4", :too_worn),
  }

  expect make_moves(fleet, [to_left, move("T2-3", left, right)]) fails Refusal {
    step: 1,
    cause: :unsound_mate("T2-5", :too_many_repairs),
  }

  expect make_moves(fleet, [to_left, move("T2-3", left, :yard), to_left]) fails Refusal {
    step: 2,
    ..,
  }

  expect make_moves(fleet, [to_left, move("T2-3", left, :yard)]).changed_pairs.is_empty()
}

test "any other refusal comes before an unsound mate, even for a later move" {
  fleet = with_unsound_mates()
  (first, right) = (move("T2-3", :yard, on("T2", :rear_left_outer)), on("T2", :rear_right_outer))
  expect make_moves(fleet, [first, move("NEW", :yard, right)]) fails Refusal {
    step: 1,
    cause: :fault(:diameters_differ),
  }

  expect make_moves(fleet, [first, move("GHOST", :yard, right)]) fails Refusal {
    step: 1,
    cause: :obstacle(:unknown_tire),
  }
}

// ## Against the model

test "a plan is refused only if it breaks a rule" {
  set_time_limit(120s)
  var rng = random.new(2), accepted = [0; 4]
  for _ in 0..200 {
    world = random_world(edit rng)
    fleet = world.fleet()
    for drawn in 0..400 {
      (trials, removals, moves, places) = random_plan(world, edit rng, drawn % 4)
      outcome = carry_out(fleet, Plan { removals, moves }) catch _ {
        expect world.after(trials) is none
        continue
      }

      expect world.after(trials) == places
      expect outcome.tires.values().map(tire => tire.place) == places.map(place_for)
      accepted[removals.size] += 1
    }
  }

  expect accepted[0] > 1_000 and accepted.all(count => count > 0)
}

test "a refusal's reason is true of the move that it names" {
  set_time_limit(120s)
  var rng = random.new(10), causes = Set<Cause>()
  for _ in 0..200 {
    world = random_world(edit rng)
    fleet = world.fleet()
    for drawn in 0..400 {
      (trials, removals, moves, places) = random_plan(world, edit rng, drawn % 4)
      _ = carry_out(fleet, Plan { removals, moves }) catch refusal {
        expect world.is_true_of(refusal.cause, trials, refusal.step, places)
        causes.add(match refusal.cause {
          :unsound_mate(_, fault) => :unsound_mate("ANY", fault)
          else => refusal.cause
        })

        continue
      }
    }
  }

  // Those five obstacles, each fault but a lack of limits, and a mate's two faults.
  expect causes.size == 13
}
