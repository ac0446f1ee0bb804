// Adding trucks, sending them to work, and what they show.
import json
import random
import tasks
import server/scenarios { Reply }
import ../fleet { Limits, Position, Tire }
import ../main { with_server }
import ../plan { Move }
import ../random_mines { random_world }
import ../rules { Fault }
import ../samples { move, on, usual_limits_at }
import ./mines { fit_out, set_usual_limits, store, with_example }
import ./replies { names_in }
import ./requests {
  add_account, add_truck, carry_out, engineer, inspect, record_repair, report_failure, set_limits,
  set_status,
}

with main

test "a truck is added once, under one spelling, and starts parked" {
  with_server(() => {
    expect add_truck("T1").text_at("status") == "parked"
    expect add_truck("T1").text_at("code") == "name_taken"
    for name in ["t1", "", "T 1", "T/1", ".."] { expect add_truck(name).status() == 400 }
  })
}

// ## Status

test "only a complete truck goes to work, and its tires then stay on it" {
  with_server(() => {
    set_usual_limits()
    fit_out("T1", 3950, 70)
    take_off: List<Move> = [move("T1-1", on("T1", :front_left), :yard)]
    expect set_status("T1", "working").status() == 200
    expect carry_out(take_off).text_at("code") == "truck_working"

    expect set_status("T1", "parked").status() == 200 and carry_out(take_off).status() == 200
    expect set_status("T1", "working").text_at("code") == "truck_incomplete"
    expect engineer().get("/trucks").json_at("items.0.is_complete") == "false"
    expect set_status("T9", "parked").status() == 404
      and engineer().get("/trucks/T9").status() == 404
  })
}

test "a truck can't leave for work while a plan takes its tire" {
  with_server(() => {
    set_usual_limits()
    fit_out("T1", 3950, 70)
    statuses = tasks.map_index(2, i => {
      if i == 0 { return set_status("T1", "working").status() }
      carry_out([move("T1-1", on("T1", :front_left), :yard)]).status()
    })

    expect statuses.sorted() == [200, 409]
  })
}

test "a truck that's sent to work as its tire fails ends up parked" {
  with_server(() => {
    set_usual_limits()
    fit_out("T1", 3950, 70)
    statuses = simulate(only: [], () => tasks.map_index(2, i => {
      if i == 0 { set_status("T1", "working").status() } else { report_failure("T1-3").status() }
    }))

    expect statuses is [200, 200] | [409, 200]
    expect engineer().get("/trucks/T1").text_at("status") == "parked"
  })
}

// ## Faults

test "a truck shows the tires that have worn out of their limits" {
  with_server(() => {
    set_usual_limits()
    fit_out("T1", 3950, 70)
    expect inspect("T1-1", 3928, 59).status() == 200
    expect inspect("T1-4", 3929, 60).status() == 200

    truck = engineer().get("/trucks/T1")
    faults = [0, 1, 2, 3, 4, 5].map(at => truck.json_at("wheels.{at}.faults"))
    expect faults
      == [`["too_worn"]`, "[]", `["diameters_differ"]`, `["diameters_differ"]`, "[]", "[]"]
    expect truck.text_at("wheels.3.tire.serial") == "T1-4"
  })
}

test "a tire that breaks several limits shows them all" {
  with_server(() => {
    set_usual_limits()
    fit_out("T1", 3950, 70)
    for _ in 0..3 { expect record_repair("T1-3").status() == 200 }

    expect inspect("T1-3", 3830, 10).status() == 200

    truck = engineer().get("/trucks/T1")
    expect truck.json_at("wheels.2.faults")
      == `["too_many_repairs","too_worn","diameters_differ","treads_differ"]`
    expect truck.json_at("wheels.3.faults") == `["diameters_differ","treads_differ"]`
  })
}

data WheelReply is json.Json { position: Position, tire: Tire?, faults: List<Fault> }

test "each wheel of a stored mine shows its tire, and exactly the limits that it breaks" {
  set_time_limit(120s)
  with_server(() => {
    var rng = random.new(9), fault_counts = Set<Int>()
    for _ in 0..20 {
      world = random_world(edit rng)
      store(world)
      listed = engineer().get("/trucks")
      for truck in 0..world.trucks.size {
        shown = engineer().get("/trucks/T{truck}")
        expect shown.body == listed.json_at("items.{truck}")
        wheels = json.decode<List<WheelReply>>(shown.json_at("wheels"))
        expect wheels.map(wheel => wheel.position) == Position.all
        for at, wheel in wheels {
          place = 6 * truck + at
          tire = world.places.find(place)
          expected = tire.map(found => world.faults(found, place, world.places)) else Set()
          expect wheel.tire == tire.map(found => world.tires[found])
          expect Set.of(wheel.faults) == expected and wheel.faults.size == expected.size
          fault_counts.add(expected.size)
        }
      }
    }

    expect fault_counts == Set.of([0, 1, 2, 3, 4])
  })
}

// ## The work list

data Paged is json.Json { next: Text? }

fn is_last(page: Reply) -> Bool { json.decode<Paged>(page.body).next is none }

test "the work list has the trucks with an empty or faulty wheel, by today's limits" {
  set_time_limit(120s)
  with_example(() => {
    for number in 1..=60 { fit_out("S{number.zero_pad(2)}", 3950, 70) }
    expect names_in(engineer().get("/trucks?needs_work=true")).is_empty()

    _ = add_truck("T2")
    listed = add_account("beto", "crew").get("/trucks?needs_work=true")
    expect names_in(listed) == ["T2"] and is_last(listed)
    expect listed.json_at("items.0") == engineer().get("/trucks/T2").body

    expect set_status("T1", "working").status() == 200
    _ = set_limits(Limits { ..usual_limits_at(:rear_right_inner), min_tread_mm: 36 })
    expect names_in(engineer().get("/trucks?needs_work=true")) == ["T1", "T2"]
    expect engineer().get("/trucks?needs_work=false").body == engineer().get("/trucks").body
    expect engineer().get("/trucks?needs_work=maybe").status() == 400

    // A page is full though its trucks are far apart, and a full one may be the last.
    expect inspect("S01-3", 3929, 70).status() == 200
    _ = report_failure("S59-1")
    first = engineer().get("/trucks?needs_work=true&limit=2")
    expect names_in(first) == ["S01", "S59"]
    rest = engineer().get("/trucks?needs_work=true&limit=2&after={first.text_at("next")}")
    expect names_in(rest) == ["T1", "T2"] and is_last(rest)

    _ = set_limits(Limits { ..usual_limits_at(:rear_right_inner), min_tread_mm: 71 })
    full = engineer().get("/trucks?needs_work=true")
    expect full.body == engineer().get("/trucks").body
    expect names_in(engineer().get("/trucks?needs_work=true&after={full.text_at("next")}")).size
      == 12
  })
}
