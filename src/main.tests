// These tests run the real server beside an empty database, on a simulated network and clock.
import error
import json
import random
import server/scenarios { anonymous }
import server/test_db
import ./fleet { Code, Position, Status, Tire }
import ./model { World, count_on, donor_count, workshop, yard }
import ./random_mines { random_plan, random_world, worn_world }
import ./samples { move, on, tire, usual_limits_at }
import ./scenes/mines {
  expect_stored, fit_out, register_all, set_usual_limits, store, strand_with_worn_mate,
  wear_out_pair, with_example,
}
import ./scenes/replies {
  PlanReply, blame, conflict_code, expect_warnings, kinds_in_history, names_in, offers_in, outlines,
  place_of,
}
import ./scenes/requests {
  accept, add_account, add_truck, carry_out, changes_for, engineer, inspect, plans_for,
  record_repair, register, release, report_failure, scrap_tire, set_limits, set_status, sign_off,
}

with main

test "the database refuses a write that would break a rule" {
  with_server(() => {
    set_usual_limits()
    _ = add_truck("T1")
    register_all([tire("A", 3900, 70), tire("B", 3921, 70, repairs: 1)])
    expect carry_out([move("A", :yard, on("T1", :rear_left_outer))]).status() == 200

    with db.Pool = db.new_pool(), db.Db = test_db.of_scene() {
      expect mount_unchecked("B", :front_left) fails error.Error {
        cause: :constraint("repaired_never_steers"),
        ..,
      }

      expect mount_unchecked("B", :rear_left_outer) fails error.Error {
        cause: :duplicate("one_tire_per_wheel"),
        ..,
      }

      expect mount_unchecked("B", :rear_left_inner) fails error.Error { status: 500, .. }
      mount_unchecked("B", :rear_right_inner)
      expect db.transaction(
        tx => tx.execute("update truck set status = 'working'")
      ) fails error.Error { status: 500, .. }
    }
  })
}

test "the database refuses a tire that's just outside its limits, and takes one that's at them" {
  with_server(() => {
    set_usual_limits()
    _ = add_truck("T1")
    register_all([
      tire("A", 3900, 70),
      Tire { ..tire("SMALL", 3900, 70), size: "53/80R63" },
      tire("DEEP", 3900, 86),
      tire("SHALLOW", 3900, 54),
      tire("NEAR", 3920, 55),
      tire("WORN", 3900, 19),
      tire("PATCHED", 3900, 20, repairs: 3),
      tire("EDGE", 3900, 20, repairs: 2),
    ])
    expect carry_out([move("A", :yard, on("T1", :rear_left_outer))]).status() == 200

    refused: List<(Text, Position)> = [
      ("DEEP", :rear_left_inner),
      ("SHALLOW", :rear_left_inner),
      ("SMALL", :rear_right_inner),
      ("WORN", :rear_right_inner),
      ("PATCHED", :rear_right_inner),
      ("NEAR", :front_left),
    ]

    with db.Pool = db.new_pool(), db.Db = test_db.of_scene() {
      for (serial, position) in refused {
        expect mount_unchecked(serial, position) fails error.Error { status: 500, .. }
      }

      mount_unchecked("NEAR", :rear_left_inner)
      mount_unchecked("EDGE", :rear_right_inner)
    }
  })
}

fn mount_unchecked(serial: Str, position: Position) {
  db.transaction(
    tx => tx.must_change(
      "update tire set place = 'truck', truck = 'T1', position = {position} where serial = {serial}"
    )
  )
}

test "after a failure, a front tire moves to the rear and the truck goes back to work" {
  with_server(() => {
    set_usual_limits()
    fit_out("T1", 3950, 70)
    register_all([tire("NEW", 4030, 110), tire("PATCHED", 4030, 110, repairs: 1)])
    _ = inspect("T1-1", 3957, 73)
    expect inspect("T1-2", 4000, 95, confirmed: true).status() == 200
    _ = (set_status("T1", "working"), report_failure("T1-4"))

    offers = plans_for("T1")
    front = on("T1", :front_left)
    expect offers.json_at("positions") == `["rear_left_inner"]`
    expect offers.json_at("plans.0.moves")
      == json.encode([move("T1-1", front, on("T1", :rear_left_inner)), move("NEW", :yard, front)])
    expect offers.json_at("plans.0.changed_pairs")
      == `[{"truck":"T1","tires":["T1-1","T1-3"],"diameter_difference_mm":7,"tread_difference_mm":3}]`
    expect offers.json_at("plans.0.incomplete_trucks") == "[]"

    expect accept(offers).body == offers.json_at("plans.0")
    expect set_status("T1", "working").status() == 200
    expect plans_for("T1").text_at("code") == "nothing_to_fill"
  })
}

test "an offer names the parked truck that it robs, and is refused once it's stale" {
  with_server(() => {
    set_usual_limits()
    fit_out("T1", 3950, 70)
    fit_out("T2", 3960, 75)
    _ = report_failure("T1-1")
    _ = record_repair("T1-2")
    _ = set_status("T2", "working")
    expect plans_for("T1").json_at("plans") == "[]"

    _ = set_status("T2", "parked")
    expect plans_for("T1").json_at("plans.0.incomplete_trucks") == `["T2"]`
    offers = plans_for("T1", "front_left")
    expect offers.json_at("plans.0.incomplete_trucks") == `["T2","T1"]`

    _ = inspect(offers.text_at("plans.0.moves.0.tire"), 3928, 59)
    expect accept(offers).text_at("code") == "too_worn"
    expect accept(offers, 1).json_at("incomplete_trucks") == `["T2","T1"]`
    expect accept(offers, 1).text_at("code") == "tire_elsewhere"
  })
}

test "a search that no tire could satisfy says why" {
  with_server(() => {
    _ = add_truck("T1")
    expect plans_for("T9").status() == 404
    expect plans_for("T1").text_at("code") == "too_many_empty"
    expect plans_for("T1", "front_left").text_at("code") == "no_limits"
  })
}

test "an offer replaces a worn-out mate" {
  with_example(() => {
    strand_with_worn_mate()
    (inner, outer) = (on("T1", :rear_right_inner), on("T1", :rear_right_outer))
    offers = plans_for("T1")
    expect offers.json_at("plans.0.moves")
      == json.encode([move("J", :yard, outer), move("E", inner, :yard), move("H", :yard, inner)])
    expect offers.json_at("plans.0.changed_pairs")
      == `[{"truck":"T1","tires":["H","J"],"diameter_difference_mm":4,"tread_difference_mm":2}]`
    expect offers.json_at("plans.0.incomplete_trucks") == "[]" and offers.int_at("plans.size") == 1
    expect accept(offers).body == offers.json_at("plans.0")
  })
}

test "a worn-out tire on another wheel doesn't stop a plan, and the crew is warned of it" {
  with_example(() => {
    is_worn = each(true, false)
    if is_worn { expect inspect("E", 3826, 8).status() == 200 }
    _ = report_failure("D")
    (offers, front) = (plans_for("T1"), on("T1", :front_left))
    expect offers.json_at("plans.0.moves")
      == json.encode([move("A", front, on("T1", :rear_left_inner)), move("NEW", :yard, front)])
    if is_worn { expect offers.int_at("plans.size") == 1 }
    expect accept(offers).status() == 200

    warnings: List<Text> = [
      `{"position":"rear_right_inner","tire":"E","faults":["too_worn","diameters_differ","treads_differ"]}`,
      `{"position":"rear_right_outer","tire":"F","faults":["diameters_differ","treads_differ"]}`,
    ]

    listed = if is_worn { warnings.join(",") } else { "" }
    expect set_status("T1", "working").body
      == `{"name":"T1","tire_size":"59/80R63","status":"working","warnings":[` + listed + `]}`
  })
}

test "the database keeps a failed tire out of use until it's repaired or signed off" {
  with_server(() => {
    set_usual_limits()
    _ = (add_truck("T1"), register(tire("A", 4000, 100)))
    expect record_repair("A").status() == 200
    _ = report_failure("A")
    expect release("A", sign_off).status() == 200
    _ = report_failure("A")

    with db.Pool = db.new_pool(), db.Db = test_db.of_scene() {
      expect db.transaction(tx => tx.execute("update tire set place = 'yard'")) fails error.Error {
        status: 500,
        ..,
      }

      expect mount_unchecked("A", :rear_left_outer) fails error.Error { status: 500, .. }
      expect record_repair("A").status() == 200
      mount_unchecked("A", :rear_left_outer)
    }
  })
}

test "a worn pair's change is found while its truck works, and carried out once it's parked" {
  with_example(() => {
    wear_out_pair()
    _ = (register(tire("J", 3904, 47)), set_status("T1", "working"))
    expect conflict_code(plans_for("T1")) == "nothing_to_fill"
    expect changes_for("T1", by: anonymous()).status() == 401

    offers = changes_for("T1", by: add_account("beto", "crew"))
    expect offers.json_at("positions") == `["rear_right_inner","rear_right_outer"]`
    expect outlines(offers) == ["-E -F J>T1-6 H>T1-5"]
    expect offers.json_at("plans.0.changed_pairs")
      == `[{"truck":"T1","tires":["H","J"],"diameter_difference_mm":4,"tread_difference_mm":2}]`
    expect blame(accept(offers)) == "removal 1 truck_working"

    _ = set_status("T1", "parked")
    done = accept(offers)
    expect done.body == offers.json_at("plans.0") and done.json_at("incomplete_trucks") == "[]"
    for serial in ["E", "F"] {
      expect place_of(serial) == :yard and kinds_in_history(serial)[0] == "removed"
    }

    expect conflict_code(changes_for("T1")) == "nothing_to_change"
  })
}

test "a worn pair stays on until two tires are found, which may take a parked truck's" {
  with_example(() => {
    wear_out_pair()
    _ = set_status("T1", "working")
    before = engineer().get("/trucks/T1")
    expect changes_for("T1").json_at("plans") == "[]"
      and engineer().get("/trucks/T1").body == before.body

    _ = (set_status("T1", "parked"), add_truck("T2"), register(tire("J", 3904, 47)))
    expect carry_out([move("J", :yard, on("T2", :rear_left_outer))]).status() == 200
    expect outlines(changes_for("T1")) == ["-E -F J>T1-6 H>T1-5 NEW>T2-3", "-E -F J>T1-6 H>T1-5"]
    expect offers_in(changes_for("T1")).all(offer => offer.incomplete_trucks == ["T2"])
  })
}

test "a front tire that's too worn to steer moves to the rear without a removal" {
  with_example(() => {
    expect inspect("A", 3929, 59).status() == 200
    has_failed = each(false, true)
    if has_failed {
      _ = report_failure("D")
    } else {
      for _ in 0..3 { expect record_repair("D").status() == 200 }
    }

    offers = changes_for("T1")
    expect offers.json_at("positions") == `["front_left","rear_left_inner"]`
    expect outlines(offers) == [if has_failed { "A>T1-4 NEW>T1-1" } else { "-D A>T1-4 NEW>T1-1" }]
    expect accept(offers).body == offers.json_at("plans.0")
  })
}

test "either tire of a mismatched pair may be changed, until an inspection finds that they match" {
  with_example(() => {
    expect inspect("F", 3905, 47, confirmed: true).status() == 200
    register_all([tire("G", 3885, 38), tire("K", 3902, 45)])
    offers = changes_for("T1")
    expect outlines(offers) == ["-E K>T1-5", "-F G>T1-6", "-E G>T1-5", "-E D>T1-5 A>T1-4 NEW>T1-1"]

    expect inspect("F", 3884, 37).status() == 200
    (before, inner) = (engineer().get("/tires"), on("T1", :rear_right_inner))
    expect blame(accept(offers)) == "removal 1 no_fault"
    expect engineer().get("/tires").body == before.body
    expect carry_out([move("E", inner, :yard), move("K", :yard, inner)]).json_at("removals") == "[]"
  })
}

test "two of a truck's tires swap wheels by way of a removal, unless a repaired one would steer" {
  with_example(() => {
    _ = scrap_tire("NEW")
    expect inspect("A", 3929, 59).status() == 200
    expect inspect("D", 3935, 62).status() == 200
    if each(false, true) {
      expect record_repair("D").status() == 200
      expect changes_for("T1").json_at("plans") == "[]"
      return
    }

    offers = changes_for("T1")
    expect offers.json_at("positions") == `["front_left"]`
    expect outlines(offers) == ["-A D>T1-1 A>T1-4"]
    expect offers.text_at("plans.0.moves.1.from.at") == "yard"
    expect accept(offers).status() == 200
    expect kinds_in_history("A")[..2] == ["moved", "removed"]
  })
}

test "a truck with four worn tires is changed a pair at a time" {
  with_example(() => {
    wear_out_pair()
    for serial in ["C", "D"] { expect inspect(serial, 3846, 18).status() == 200 }
    _ = register(tire("J", 3904, 47))
    expect conflict_code(changes_for("T1")) == "too_many_wheels"
    expect conflict_code(changes_for("T1", "front_left")) == "nothing_to_change"

    offers = changes_for("T1", "rear_left_inner")
    expect offers.json_at("positions") == `["rear_left_outer","rear_left_inner"]`
    expect outlines(offers) == ["-C -D J>T1-4 H>T1-3"] and accept(offers).status() == 200
    expect names_in(engineer().get("/trucks?needs_work=true")) == ["T1"]
  })
}

test "a search for changes is refused for too many wheels before a lack of limits" {
  with_server(() => {
    expect changes_for("T1").status() == 404
    _ = add_truck("T1")
    expect changes_for("T1", "spare").status() == 400
    expect conflict_code(changes_for("T1")) == "too_many_wheels"

    _ = set_limits(usual_limits_at(:rear_left_inner))
    expect conflict_code(changes_for("T1", "rear_left_inner")) == "no_limits"
    _ = set_limits(usual_limits_at(:rear_left_outer))
    expect changes_for("T1", "rear_left_inner").json_at("plans") == "[]"
  })
}

test "the offers from a stored mine are the model's, and each is saved as it was offered" {
  set_time_limit(300s)
  with_server(() => {
    var rng = random.new(5), donor_counts = Set<Int>(), pair_counts = Set<Int>()
    for _ in 0..40 {
      var world = random_world(edit rng, truck_count: 4, most_loose: 8)
      if world.wanted.size > 3 { continue }
      store(world)
      only = if world.wanted is [wheel] { Position.all[wheel].name } else { "" }
      reply = plans_for("T0", only)
      offers = offers_in(reply)
      _ = world.expect_best(
        offers.map(offer => world.as_trials(offer.removals, offer.moves)),
        world.worthwhile_plans(),
        10,
      )
      for offer in offers {
        expect offer.report() == world.report(world.as_trials(offer.removals, offer.moves))
        donor_counts.add(donor_count(offer.moves))
        pair_counts.add(offer.changed_pairs.size)
      }

      chosen = rng.choice(offers) else continue
      expect json.decode<PlanReply>(carry_out(chosen.moves).body) == chosen
      expect world.carry_out(world.as_trials(chosen.removals, chosen.moves)) is not none
      expect_stored(world)
    }

    expect donor_counts == Set.of([0, 1, 2, 3]) and pair_counts == Set.of([0, 1, 2, 3])
  })
}

test "the changes offered from a stored mine are the model's, and each is saved as it was offered" {
  set_time_limit(300s)
  with_server(() => {
    var rng = random.new(15), removal_counts = Set<Int>()
    for _ in 0..80 {
      var world = worn_world(edit rng, truck_count: 2, most_loose: 12)
      store(world)
      if count_on(0, world.places) == 6 { expect set_status("T0", "working").status() == 200 }
      only = if world.asked.size < 6 {
        Position.all[world.asked[rng.below(world.asked.size)]].name
      } else {
        ""
      }

      reply = changes_for("T0", only)
      if world.tires_needed() > 3 {
        expect conflict_code(reply) == "too_many_wheels"
        continue
      }

      expect reply.json_at("positions") == json.encode(world.positions_to_change())
      offers = offers_in(reply)
      plans = offers.map(offer => world.as_trials(offer.removals, offer.moves))
      _ = world.expect_best(plans, world.worthwhile_plans(), 10)
      for at, offer in offers {
        expect offer.report() == world.report(plans[at])
        removal_counts.add(offer.removals.size)
      }

      chosen = rng.choice(offers) else continue
      _ = set_status("T0", "parked")
      expect json.decode<PlanReply>(carry_out(chosen.moves, chosen.removals).body) == chosen
      expect world.carry_out(world.as_trials(chosen.removals, chosen.moves)) is not none
      expect_stored(world)

      listed = names_in(engineer().get("/trucks?needs_work=true"))
      for truck in 0..2 {
        expect listed.has("T{truck}")
          == [0, 1, 2, 3, 4, 5].any(wheel => world.needs_work(6 * truck + wheel, world.places))
      }
    }

    expect removal_counts == Set.of([0, 1, 2, 3])
  })
}

// The proofs take this on trust, as fleet.is_loaded.
test "a part of the fleet has the trucks and tires that are named, and all of those trucks' tires" {
  with_server(() => {
    var rng = random.new(6)
    for _ in 0..20 {
      world = random_world(edit rng, truck_count: 5)
      store(world)
      names = List.filled_by(rng.below(7), _ => Code("T{rng.below(6)}"))
      serials = List.filled_by(rng.below(4), _ => Code("{rng.below(world.tires.size + 2)}"))

      var expected = world.fleet()
      expected.trucks.retain((name, _) => names.has(name))
      expected.tires.retain((serial, tire) => {
        serials.has(serial) or (tire.place is :truck(wheel) and names.has(wheel.truck))
      })

      with db.Pool = db.new_pool(), db.Db = test_db.of_scene() {
        expect db.snapshot(tx => records.part_of_fleet(edit tx, names, serials)) == expected
      }
    }
  })
}

type Job = plan | change | inspection | failure | repair | release | sign_off | scrapping | status

// Sends a random request for this job, does the same to the model, and expects the two to agree.
// A job on a tire is for the one `at` this index. Returns whether the rules allowed it.
fn try_job(job: Job, at: Int, edit world: World, edit rng: random.Rng) -> Bool {
  place = world.places[at]
  (reply, is_allowed) = match job {
    :plan | :change => {
      removed = if job == :change { 1 + rng.below(2) } else { 0 }
      (trials, removals, moves, _) = random_plan(world, edit rng, removed)
      (reply, report) = (carry_out(moves, removals), world.carry_out(trials))
      if report is not none { expect json.decode<PlanReply>(reply.body).report() == report }

      (reply, report is not none)
    }
    :inspection => {
      diameter_mm = (if rng.below(6) == 0 { 3650 } else { 3900 }) + 5 * rng.below(4)
      (tread_mm, confirmed) = (30 + 5 * rng.below(7), [none, some(false), some(true)][rng.below(3)])
      is_allowed = world.inspect(at, diameter_mm, tread_mm, confirmed == true)
      (inspect("{at}", diameter_mm, tread_mm, confirmed), is_allowed)
    }
    :failure => (report_failure("{at}"), world.report_failure(at))
    :repair => (record_repair("{at}"), world.record_repair(at))
    :release => (release("{at}"), world.release(at, is_signed_off: false))
    :sign_off => (release("{at}", sign_off), world.release(at, is_signed_off: true))
    :scrapping => (scrap_tire("{at}"), world.scrap_tire(at))
    :status => {
      truck = rng.below(world.trucks.size)
      status: Status = if rng.below(2) == 0 { :working } else { :parked }
      (set_status("T{truck}", status.name), world.set_status(truck, status))
    }
  }

  expect reply.status() == if is_allowed { 200 } else { 409 }
  if is_allowed and job is :inspection | :failure | :repair {
    if place >= 0 {
      expect_warnings(reply, place / 6, world)
    } else {
      expect reply.json_at("warnings") == "[]"
    }
  }

  is_allowed
}

test "the server agrees with the model through a day's jobs" {
  set_time_limit(300s)
  with_server(() => {
    var rng = random.new(7), outcomes = Set<(Job, Bool)>()
    for _ in 0..10 {
      var world = random_world(edit rng)
      store(world)
      for _ in 0..80 {
        job = if rng.below(2) == 0 { Job.plan } else { Job.all[rng.below(Job.all.size)] }
        at = rng.below(world.tires.size)
        outcomes.add((job, try_job(job, at, edit world, edit rng)))
        expect_stored(world)
      }
    }

    expect outcomes.size == 2 * Job.all.size  // Each job has been both done and refused.
  })
}

test "the server agrees with the model as two tires go in and out of the workshop" {
  set_time_limit(120s)
  with_server(() => {
    var rng = random.new(11), outcomes = Set<(Job, Bool)>()
    var world = random_world(edit rng)
    store(world)
    jobs: List<Job> = [:inspection, :failure, :repair, :release, :sign_off]
    for _ in 0..300 {
      (job, at) = (jobs[rng.below(jobs.size)], rng.below(2))
      was_in_workshop = world.places[at] == workshop
      is_allowed = try_job(job, at, edit world, edit rng)
      if was_in_workshop { outcomes.add((job, is_allowed)) }
      expect_stored(world)
    }

    // Inspections and both kinds of release have also been refused there.
    expect outcomes.size == jobs.size + 3
  })
}

test "each inspection, repair or failure in a stored mine warns of exactly its truck's faults" {
  set_time_limit(120s)
  with_server(() => {
    var rng = random.new(18)
    jobs: List<Job> = [:inspection, :repair, :failure]
    for _ in 0..10 {
      var world = random_world(edit rng)
      store(world)
      for at in 0..world.tires.size {
        _ = try_job(jobs[rng.below(jobs.size)], at, edit world, edit rng)
      }

      expect_stored(world)
    }
  })
}

// Registers a random tire, does the same in the model, and expects the two to agree. Returns the
// code of a refusal.
fn try_registering(edit world: World, edit rng: random.Rng) -> Text? {
  // Most wheels are taken, so lean toward the ones that aren't. The last is on an unknown truck.
  place = List
      .filled_by(4, _ => rng.below(6 * world.trucks.size + 2) - 1)
      .min_by(drawn => world.places.has(drawn))
    else yard
  number = if rng.below(8) == 0 { rng.below(world.tires.size) } else { world.tires.size }
  var found = tire("{number}", 3900 + 5 * rng.below(8), 10 * rng.below(7), rng.below(4))
  found.place = model.place_for(place)
  if rng.below(4) == 0 { found.size = "53/80R63" }

  (reply, refusal) = (register(found), world.register(found, place))
  if refusal is some(code) {
    expect conflict_code(reply) == code
  } else {
    expect reply.status() == 201 and json.decode<Tire>(reply.body) == found
    expect kinds_in_history(found.serial) == ["registered"]
  }

  refusal
}

test "the server agrees with the model as tires are registered between other jobs" {
  set_time_limit(300s)
  with_server(() => {
    var rng = random.new(16), outcomes = Set<Text?>()
    for _ in 0..8 {
      var world = random_world(edit rng)
      store(world)
      for _ in 0..25 {
        outcomes.add(try_registering(edit world, edit rng))
        expect_stored(world)
        (job, at) = (Job.all[rng.below(Job.all.size)], rng.below(world.tires.size))
        _ = try_job(job, at, edit world, edit rng)
      }
    }

    expect outcomes.size == 6  // Acceptance, and each refusal but a lack of limits.
  })
}
