// The search for changes, which also deals with faulty tires.
import json
import random
import server/scenarios { anonymous }
import ../fleet { Position }
import ../main { with_server }
import ../model { count_on }
import ../random_mines { worn_world }
import ../samples { move, on, tire, usual_limits_at }
import ./mines { expect_stored, register_all, store, wear_out_pair, with_example }
import ./replies {
  PlanReply, blame, conflict_code, kinds_in_history, names_in, offers_in, outlines, place_of,
}
import ./requests {
  accept, add_account, add_truck, carry_out, changes_for, engineer, inspect, plans_for,
  record_repair, register, report_failure, scrap_tire, set_limits, set_status,
}

with main

test "a worn pair's change is found while its truck works, and carried out once it's parked" {
  with_example(() => {
    wear_out_pair()
    _ = (register(tire("J", 3904, 47)), set_status("T1", "working"))
    expect conflict_code(plans_for("T1")) == "nothing_to_fill"
    expect changes_for("T1", by: anonymous()).status() == 401

    offers = changes_for("T1", by: add_account("beto", "crew"))
    expect offers.json_at("positions") == `["rear_right_inner","rear_right_outer"]`
    expect outlines(offers) == ["-E -F J>T1-6 H>T1-5"]
    expect offers.json_at("plans.0.changed_pairs")
      == `[{"truck":"T1","tires":["H","J"],"diameter_difference_mm":4,"tread_difference_mm":2}]`
    expect blame(accept(offers)) == "removal 1 truck_working"

    _ = set_status("T1", "parked")
    done = accept(offers)
    expect done.body == offers.json_at("plans.0") and done.json_at("incomplete_trucks") == "[]"
    for serial in ["E", "F"] {
      expect place_of(serial) == :yard and kinds_in_history(serial)[0] == "removed"
    }

    expect conflict_code(changes_for("T1")) == "nothing_to_change"
  })
}

test "a worn pair stays on until two tires are found, which may take a parked truck's" {
  with_example(() => {
    wear_out_pair()
    _ = set_status("T1", "working")
    before = engineer().get("/trucks/T1")
    expect changes_for("T1").json_at("plans") == "[]"
      and engineer().get("/trucks/T1").body == before.body

    _ = (set_status("T1", "parked"), add_truck("T2"), register(tire("J", 3904, 47)))
    expect carry_out([move("J", :yard, on("T2", :rear_left_outer))]).status() == 200
    expect outlines(changes_for("T1")) == ["-E -F J>T1-6 H>T1-5 NEW>T2-3", "-E -F J>T1-6 H>T1-5"]
    expect offers_in(changes_for("T1")).all(offer => offer.incomplete_trucks == ["T2"])
  })
}

test "a front tire that's too worn to steer moves to the rear without a removal" {
  with_example(() => {
    expect inspect("A", 3929, 59).status() == 200
    has_failed = each(false, true)
    if has_failed {
      _ = report_failure("D")
    } else {
      for _ in 0..3 { expect record_repair("D").status() == 200 }
    }

    offers = changes_for("T1")
    expect offers.json_at("positions") == `["front_left","rear_left_inner"]`
    expect outlines(offers) == [if has_failed { "A>T1-4 NEW>T1-1" } else { "-D A>T1-4 NEW>T1-1" }]
    expect accept(offers).body == offers.json_at("plans.0")
  })
}

test "either tire of a mismatched pair may be changed, until an inspection finds that they match" {
  with_example(() => {
    expect inspect("F", 3905, 47, confirmed: true).status() == 200
    register_all([tire("G", 3885, 38), tire("K", 3902, 45)])
    offers = changes_for("T1")
    expect outlines(offers) == ["-E K>T1-5", "-F G>T1-6", "-E G>T1-5", "-E D>T1-5 A>T1-4 NEW>T1-1"]

    expect inspect("F", 3884, 37).status() == 200
    (before, inner) = (engineer().get("/tires"), on("T1", :rear_right_inner))
    expect blame(accept(offers)) == "removal 1 no_fault"
    expect engineer().get("/tires").body == before.body
    expect carry_out([move("E", inner, :yard), move("K", :yard, inner)]).json_at("removals") == "[]"
  })
}

test "two of a truck's tires swap wheels by way of a removal, unless a repaired one would steer" {
  with_example(() => {
    _ = scrap_tire("NEW")
    expect inspect("A", 3929, 59).status() == 200
    expect inspect("D", 3935, 62).status() == 200
    if each(false, true) {
      expect record_repair("D").status() == 200
      expect changes_for("T1").json_at("plans") == "[]"
      return
    }

    offers = changes_for("T1")
    expect offers.json_at("positions") == `["front_left"]`
    expect outlines(offers) == ["-A D>T1-1 A>T1-4"]
    expect offers.text_at("plans.0.moves.1.from.at") == "yard"
    expect accept(offers).status() == 200
    expect kinds_in_history("A")[..2] == ["moved", "removed"]
  })
}

test "a truck with four worn tires is changed a pair at a time" {
  with_example(() => {
    wear_out_pair()
    for serial in ["C", "D"] { expect inspect(serial, 3846, 18).status() == 200 }
    _ = register(tire("J", 3904, 47))
    expect conflict_code(changes_for("T1")) == "too_many_wheels"
    expect conflict_code(changes_for("T1", "front_left")) == "nothing_to_change"

    offers = changes_for("T1", "rear_left_inner")
    expect offers.json_at("positions") == `["rear_left_outer","rear_left_inner"]`
    expect outlines(offers) == ["-C -D J>T1-4 H>T1-3"] and accept(offers).status() == 200
    expect names_in(engineer().get("/trucks?needs_work=true")) == ["T1"]
  })
}

test "a retry of a change gets the first reply, and removes its tire once" {
  with_example(() => {
    expect inspect("B", 3928, 59).status() == 200
    (offers, beto) = (changes_for("T1"), engineer().with_header("idempotency-key", "k"))
    expect outlines(offers)[0] == "-B NEW>T1-2"

    (first, again) = (accept(offers, by: beto), accept(offers, by: beto))
    expect first.status() == 200 and again.status() == 200 and again.body == first.body
    expect kinds_in_history("B").count(kind => kind == "removed") == 1
    expect blame(accept(offers)) == "removal 1 tire_elsewhere"
  })
}

test "a search for changes is refused for too many wheels before a lack of limits" {
  with_server(() => {
    expect changes_for("T1").status() == 404
    _ = add_truck("T1")
    expect changes_for("T1", "spare").status() == 400
    expect conflict_code(changes_for("T1")) == "too_many_wheels"

    _ = set_limits(usual_limits_at(:rear_left_inner))
    expect conflict_code(changes_for("T1", "rear_left_inner")) == "no_limits"
    _ = set_limits(usual_limits_at(:rear_left_outer))
    expect changes_for("T1", "rear_left_inner").json_at("plans") == "[]"
  })
}

test "the changes offered from a stored mine are the model's, and each is saved as it was offered" {
  set_time_limit(300s)
  with_server(() => {
    var rng = random.new(15), removal_counts = Set<Int>()
    for _ in 0..80 {
      var world = worn_world(edit rng, truck_count: 2, most_loose: 12)
      store(world)
      if count_on(0, world.places) == 6 { expect set_status("T0", "working").status() == 200 }
      only = if world.asked.size < 6 {
        Position.all[world.asked[rng.below(world.asked.size)]].name
      } else {
        ""
      }

      reply = changes_for("T0", only)
      if world.tires_needed() > 3 {
        expect conflict_code(reply) == "too_many_wheels"
        continue
      }

      expect reply.json_at("positions") == json.encode(world.positions_to_change())
      offers = offers_in(reply)
      plans = offers.map(offer => world.as_trials(offer.removals, offer.moves))
      _ = world.expect_best(plans, world.worthwhile_plans(), 10)
      for at, offer in offers {
        expect offer.report() == world.report(plans[at])
        removal_counts.add(offer.removals.size)
      }

      chosen = rng.choice(offers) else continue
      _ = set_status("T0", "parked")
      expect json.decode<PlanReply>(carry_out(chosen.moves, chosen.removals).body) == chosen
      expect world.carry_out(world.as_trials(chosen.removals, chosen.moves)) is not none
      expect_stored(world)

      listed = names_in(engineer().get("/trucks?needs_work=true"))
      for truck in 0..2 {
        expect listed.has("T{truck}")
          == [0, 1, 2, 3, 4, 5].any(wheel => world.needs_work(6 * truck + wheel, world.places))
      }
    }

    expect removal_counts == Set.of([0, 1, 2, 3])
  })
}
