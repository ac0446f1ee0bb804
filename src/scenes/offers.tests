// The search for plans that fill a truck's empty wheels.
import json
import random
import ../fleet { Position }
import ../main { with_server }
import ../model { donor_count }
import ../random_mines { random_world }
import ../samples { move, on, tire }
import ./mines {
  expect_stored, fit_out, register_all, set_usual_limits, store, strand_with_worn_mate,
  with_example,
}
import ./replies { PlanReply, conflict_code, offers_in, outlines }
import ./requests {
  accept, add_truck, carry_out, changes_for, inspect, plans_for, record_repair, report_failure,
  set_status,
}

with main

test "after a failure, a front tire moves to the rear and the truck goes back to work" {
  with_server(() => {
    set_usual_limits()
    fit_out("T1", 3950, 70)
    register_all([tire("NEW", 4030, 110), tire("PATCHED", 4030, 110, repairs: 1)])
    _ = inspect("T1-1", 3957, 73)
    expect inspect("T1-2", 4000, 95, confirmed: true).status() == 200
    _ = (set_status("T1", "working"), report_failure("T1-4"))

    offers = plans_for("T1")
    front = on("T1", :front_left)
    expect offers.json_at("positions") == `["rear_left_inner"]`
    expect offers.json_at("plans.0.moves")
      == json.encode([move("T1-1", front, on("T1", :rear_left_inner)), move("NEW", :yard, front)])
    expect offers.json_at("plans.0.changed_pairs")
      == `[{"truck":"T1","tires":["T1-1","T1-3"],"diameter_difference_mm":7,"tread_difference_mm":3}]`
    expect offers.json_at("plans.0.incomplete_trucks") == "[]"

    expect accept(offers).body == offers.json_at("plans.0")
    expect set_status("T1", "working").status() == 200
    expect plans_for("T1").text_at("code") == "nothing_to_fill"
  })
}

test "of tires that match equally well, both searches offer the deeper tread first" {
  with_example(() => {
    _ = report_failure("D")
    register_all([tire("P", 3931, 55), tire("Q", 3925, 59), tire("R", 3931, 59)])
    expected: List<Text> = ["Q>T1-4", "R>T1-4", "P>T1-4", "A>T1-4 NEW>T1-1"]
    expect outlines(plans_for("T1")) == expected
    expect outlines(changes_for("T1", "rear_left_outer")) == expected
    expect conflict_code(plans_for("T1", "rear_left_outer")) == "nothing_to_fill"
  })
}

test "an offer names the parked truck that it robs, and is refused once it's stale" {
  with_server(() => {
    set_usual_limits()
    fit_out("T1", 3950, 70)
    fit_out("T2", 3960, 75)
    _ = report_failure("T1-1")
    _ = record_repair("T1-2")
    _ = set_status("T2", "working")
    expect plans_for("T1").json_at("plans") == "[]"

    _ = set_status("T2", "parked")
    expect plans_for("T1").json_at("plans.0.incomplete_trucks") == `["T2"]`
    offers = plans_for("T1", "front_left")
    expect offers.json_at("plans.0.incomplete_trucks") == `["T2","T1"]`

    _ = inspect(offers.text_at("plans.0.moves.0.tire"), 3928, 59)
    expect accept(offers).text_at("code") == "too_worn"
    expect accept(offers, 1).json_at("incomplete_trucks") == `["T2","T1"]`
    expect accept(offers, 1).text_at("code") == "tire_elsewhere"
  })
}

test "an offer replaces a worn-out mate" {
  with_example(() => {
    strand_with_worn_mate()
    (inner, outer) = (on("T1", :rear_right_inner), on("T1", :rear_right_outer))
    offers = plans_for("T1")
    expect offers.json_at("plans.0.moves")
      == json.encode([move("J", :yard, outer), move("E", inner, :yard), move("H", :yard, inner)])
    expect offers.json_at("plans.0.changed_pairs")
      == `[{"truck":"T1","tires":["H","J"],"diameter_difference_mm":4,"tread_difference_mm":2}]`
    expect offers.json_at("plans.0.incomplete_trucks") == "[]" and offers.int_at("plans.size") == 1
    expect accept(offers).body == offers.json_at("plans.0")
  })
}

test "a worn-out tire on another wheel doesn't stop a plan, and the crew is warned of it" {
  with_example(() => {
    is_worn = each(true, false)
    if is_worn { expect inspect("E", 3826, 8).status() == 200 }
    _ = report_failure("D")
    (offers, front) = (plans_for("T1"), on("T1", :front_left))
    expect offers.json_at("plans.0.moves")
      == json.encode([move("A", front, on("T1", :rear_left_inner)), move("NEW", :yard, front)])
    if is_worn { expect offers.int_at("plans.size") == 1 }
    expect accept(offers).status() == 200

    warnings: List<Text> = [
      `{"position":"rear_right_inner","tire":"E","faults":["too_worn","diameters_differ","treads_differ"]}`,
      `{"position":"rear_right_outer","tire":"F","faults":["diameters_differ","treads_differ"]}`,
    ]

    listed = if is_worn { warnings.join(",") } else { "" }
    expect set_status("T1", "working").body
      == `{"name":"T1","tire_size":"59/80R63","status":"working","warnings":[` + listed + `]}`
  })
}

test "a search that no tire could satisfy says why" {
  with_server(() => {
    _ = add_truck("T1")
    expect plans_for("T9").status() == 404
    expect plans_for("T1").text_at("code") == "too_many_empty"
    expect plans_for("T1", "front_left").text_at("code") == "no_limits"
  })
}

test "the offers from a stored mine are the model's, and each is saved as it was offered" {
  set_time_limit(300s)
  with_server(() => {
    var rng = random.new(5), donor_counts = Set<Int>(), pair_counts = Set<Int>()
    for _ in 0..40 {
      var world = random_world(edit rng, truck_count: 4, most_loose: 8)
      if world.wanted.size > 3 { continue }
      store(world)
      only = if world.wanted is [wheel] { Position.all[wheel].name } else { "" }
      reply = plans_for("T0", only)
      offers = offers_in(reply)
      _ = world.expect_best(
        offers.map(offer => world.as_trials(offer.removals, offer.moves)),
        world.worthwhile_plans(),
        10,
      )
      for offer in offers {
        expect offer.report() == world.report(world.as_trials(offer.removals, offer.moves))
        donor_counts.add(donor_count(offer.moves))
        pair_counts.add(offer.changed_pairs.size)
      }

      chosen = rng.choice(offers) else continue
      expect json.decode<PlanReply>(carry_out(chosen.moves).body) == chosen
      expect world.carry_out(world.as_trials(chosen.removals, chosen.moves)) is not none
      expect_stored(world)
    }

    expect donor_counts == Set.of([0, 1, 2, 3]) and pair_counts == Set.of([0, 1, 2, 3])
  })
}
