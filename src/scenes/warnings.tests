// The warnings in the reply to an inspection, a repair, a failure or a change of status. jobs.tests
// also compares them with the model.
import random
import tasks
import ../main { with_server }
import ../model { count_on }
import ../random_mines { random_world }
import ./mines { store, with_example }
import ./replies { expect_warnings }
import ./requests { engineer, inspect, record_repair, report_failure, set_status }

with main

test "an inspection or a failure warns of all its truck's faults, as the truck then stands" {
  with_example(() => {
    _ = set_status("T1", "working")
    warnings = `[{"position":"rear_right_inner","tire":"E","faults":["too_worn","diameters_differ","treads_differ"]},`
      + `{"position":"rear_right_outer","tire":"F","faults":["diameters_differ","treads_differ"]}]`
    expect inspect("E", 3826, 8).body
      == `{"serial":"E","size":"59/80R63","diameter_mm":3826,"tread_mm":8,"repairs":0,`
        + `"place":{"at":"truck","truck":"T1","position":"rear_right_inner"},"warnings":`
        + warnings
        + `}`
    expect engineer().get("/trucks/T1").text_at("status") == "working"
    expect inspect("B", 3998, 94).json_at("warnings") == warnings
    expect inspect("NEW", 4030, 110).json_at("warnings") == "[]"
    expect report_failure("F").json_at("warnings")
      == `[{"position":"rear_right_inner","tire":"E","faults":["too_worn"]}]`
  })
}

test "a repair warns of the faults of the truck that its tire was on, and a warning parks nothing" {
  with_example(() => {
    _ = set_status("T1", "working")
    warnings = `[{"position":"rear_left_outer","tire":"C","faults":["too_many_repairs"]}]`
    replies = List.filled_by(3, _ => record_repair("C"))
    expect replies.map(reply => reply.json_at("warnings")) == ["[]", "[]", warnings]
    expect engineer().get("/trucks/T1").text_at("status") == "working"

    taken_off = record_repair("A")
    expect taken_off.text_at("tire.place.at") == "workshop"
    expect taken_off.json_at("incomplete_trucks") == `["T1"]`
    expect taken_off.json_at("warnings") == warnings
    expect record_repair("A").json_at("warnings") == "[]"
  })
}

test "when two inspections at once leave a pair mismatched, the later one warns of it" {
  with_example(() => {
    // Either would match the other tire as it was.
    rivals = [("C", 3940, 58), ("D", 3915, 57)]
    replies = simulate(only: [], () => tasks.map_index(2, i => {
      inspect(rivals[i].0, rivals[i].1, rivals[i].2)
    }))

    expect replies.map(reply => reply.int_at("warnings.size")).sorted() == [0, 2]
  })
}

test "each change of status in a stored mine warns of exactly the truck's faults" {
  set_time_limit(120s)
  with_server(() => {
    var rng = random.new(12)
    for _ in 0..20 {
      world = random_world(edit rng)
      store(world)
      for truck in 0..world.trucks.size {
        expect_warnings(set_status("T{truck}", "parked"), truck, world)
        if count_on(truck, world.places) == 6 {
          expect_warnings(set_status("T{truck}", "working"), truck, world)
        }
      }
    }
  })
}
