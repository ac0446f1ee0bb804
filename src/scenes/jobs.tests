// What holds for jobs of every kind. Most of these tests send them in random orders, and compare
// the server with the model after each.
import json
import random
import ../fleet { Status, Tire }
import ../main { with_server }
import ../model { World, workshop, yard }
import ../random_mines { random_plan, random_world }
import ../samples { tire }
import ./mines { expect_stored, store, with_example }
import ./replies { PlanReply, conflict_code, expect_warnings, kinds_in_history }
import ./requests {
  carry_out, inspect, record_repair, register, release, report_failure, scrap_tire, set_status,
  sign_off,
}

with main

test "a job on an unknown tire is 404, unless its body is bad" {
  with_example(() => {
    expect inspect("GHOST", 3900, 45).status() == 404
    expect report_failure("GHOST").status() == 404 and record_repair("GHOST").status() == 404
    expect release("GHOST").status() == 404 and scrap_tire("GHOST").status() == 404

    expect scrap_tire("GHOST", `{"x":1}`).status() == 400
    expect release("GHOST", `{"note":"x"}`).status() == 400
    expect report_failure("GHOST", `{}`).status() == 400
  })
}

// ## Against the model

type Job = plan | change | inspection | failure | repair | release | sign_off | scrapping | status

// Sends a random request for this job, does the same to the model, and expects the two to agree.
// A job on a tire is for the one `at` this index. Returns whether the rules allowed it.
fn try_job(job: Job, at: Int, edit world: World, edit rng: random.Rng) -> Bool {
  place = world.places[at]
  (reply, is_allowed) = match job {
    :plan | :change => {
      removed = if job == :change { 1 + rng.below(2) } else { 0 }
      (trials, removals, moves, _) = random_plan(world, edit rng, removed)
      (reply, report) = (carry_out(moves, removals), world.carry_out(trials))
      if report is not none { expect json.decode<PlanReply>(reply.body).report() == report }

      (reply, report is not none)
    }
    :inspection => {
      diameter_mm = (if rng.below(6) == 0 { 3650 } else { 3900 }) + 5 * rng.below(4)
      (tread_mm, confirmed) = (30 + 5 * rng.below(7), [none, some(false), some(true)][rng.below(3)])
      is_allowed = world.inspect(at, diameter_mm, tread_mm, confirmed == true)
      (inspect("{at}", diameter_mm, tread_mm, confirmed), is_allowed)
    }
    :failure => (report_failure("{at}"), world.report_failure(at))
    :repair => (record_repair("{at}"), world.record_repair(at))
    :release => (release("{at}"), world.release(at, is_signed_off: false))
    :sign_off => (release("{at}", sign_off), world.release(at, is_signed_off: true))
    :scrapping => (scrap_tire("{at}"), world.scrap_tire(at))
    :status => {
      truck = rng.below(world.trucks.size)
      status: Status = if rng.below(2) == 0 { :working } else { :parked }
      (set_status("T{truck}", status.name), world.set_status(truck, status))
    }
  }

  expect reply.status() == if is_allowed { 200 } else { 409 }
  if is_allowed and job is :inspection | :failure | :repair {
    if place >= 0 {
      expect_warnings(reply, place / 6, world)
    } else {
      expect reply.json_at("warnings") == "[]"
    }
  }

  is_allowed
}

// Registers a random tire, does the same in the model, and expects the two to agree. Returns the
// code of a refusal.
fn try_registering(edit world: World, edit rng: random.Rng) -> Text? {
  // Most wheels are taken, so lean toward the ones that aren't. The last is on an unknown truck.
  place = List
      .filled_by(4, _ => rng.below(6 * world.trucks.size + 2) - 1)
      .min_by(drawn => world.places.has(drawn))
    else yard
  number = if rng.below(8) == 0 { rng.below(world.tires.size) } else { world.tires.size }
  var found = tire("{number}", 3900 + 5 * rng.below(8), 10 * rng.below(7), rng.below(4))
  found.place = model.place_for(place)
  if rng.below(4) == 0 { found.size = "53/80R63" }

  (reply, refusal) = (register(found), world.register(found, place))
  if refusal is some(code) {
    expect conflict_code(reply) == code
  } else {
    expect reply.status() == 201 and json.decode<Tire>(reply.body) == found
    expect kinds_in_history(found.serial) == ["registered"]
  }

  refusal
}

test "the server agrees with the model through a day's jobs" {
  set_time_limit(300s)
  with_server(() => {
    var rng = random.new(7), outcomes = Set<(Job, Bool)>()
    for _ in 0..10 {
      var world = random_world(edit rng)
      store(world)
      for _ in 0..80 {
        job = if rng.below(2) == 0 { Job.plan } else { Job.all[rng.below(Job.all.size)] }
        at = rng.below(world.tires.size)
        outcomes.add((job, try_job(job, at, edit world, edit rng)))
        expect_stored(world)
      }
    }

    expect outcomes.size == 2 * Job.all.size  // Each job has been both done and refused.
  })
}

test "the server agrees with the model as two tires go in and out of the workshop" {
  set_time_limit(120s)
  with_server(() => {
    var rng = random.new(11), outcomes = Set<(Job, Bool)>()
    var world = random_world(edit rng)
    store(world)
    jobs: List<Job> = [:inspection, :failure, :repair, :release, :sign_off]
    for _ in 0..300 {
      (job, at) = (jobs[rng.below(jobs.size)], rng.below(2))
      was_in_workshop = world.places[at] == workshop
      is_allowed = try_job(job, at, edit world, edit rng)
      if was_in_workshop { outcomes.add((job, is_allowed)) }
      expect_stored(world)
    }

    // Inspections and both kinds of release have also been refused there.
    expect outcomes.size == jobs.size + 3
  })
}

test "the server agrees with the model as tires are registered between other jobs" {
  set_time_limit(300s)
  with_server(() => {
    var rng = random.new(16), outcomes = Set<Text?>()
    for _ in 0..8 {
      var world = random_world(edit rng)
      store(world)
      for _ in 0..25 {
        outcomes.add(try_registering(edit world, edit rng))
        expect_stored(world)
        (job, at) = (Job.all[rng.below(Job.all.size)], rng.below(world.tires.size))
        _ = try_job(job, at, edit world, edit rng)
      }
    }

    expect outcomes.size == 6  // Acceptance, and each refusal but a lack of limits.
  })
}

test "each inspection, repair or failure in a stored mine warns of exactly its truck's faults" {
  set_time_limit(120s)
  with_server(() => {
    var rng = random.new(18)
    jobs: List<Job> = [:inspection, :repair, :failure]
    for _ in 0..10 {
      var world = random_world(edit rng)
      store(world)
      for at in 0..world.tires.size {
        _ = try_job(jobs[rng.below(jobs.size)], at, edit world, edit rng)
      }

      expect_stored(world)
    }
  })
}
