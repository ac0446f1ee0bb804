// Failures and repairs.
import tasks
import ../main { with_server }
import ../samples { move, on, tire }
import ./mines { fit_out, set_usual_limits, with_example }
import ./replies { conflict_code, kinds_in_history, place_of }
import ./requests {
  add_account, add_truck, carry_out, engineer, record_repair, register, release, report_failure,
  set_status,
}

with main

test "a failed tire comes off and parks its truck, and isn't used until it's released" {
  with_server(() => {
    set_usual_limits()
    fit_out("T1", 3950, 70)
    (front, beto) = (on("T1", :front_left), add_account("beto", "crew"))
    expect set_status("T1", "working").status() == 200
    expect report_failure("T1-1", by: beto).json_at("incomplete_trucks") == `["T1"]`
    expect beto.get("/trucks/T1").text_at("status") == "parked"
    expect beto.get("/tires/T1-1/history").text_at("items.0.note") == "cut in the sidewall"
    expect carry_out([move("T1-1", :workshop, front)]).text_at("code") == "out_of_service"

    expect record_repair("T1-1").int_at("tire.repairs") == 1
    expect release("T1-1").text_at("place.at") == "yard"
    expect carry_out([move("T1-1", :yard, front)]).text_at("code") == "repaired_on_steering"
  })
}

test "a repair takes a tire off a steering axle, and leaves a rear one on" {
  with_server(() => {
    set_usual_limits()
    fit_out("T1", 3950, 70)
    expect set_status("T1", "working").status() == 200
    expect record_repair("T1-3").json_at("incomplete_trucks") == "[]"
    expect engineer().get("/trucks/T1").text_at("status") == "working"

    expect record_repair("T1-2").json_at("incomplete_trucks") == `["T1"]`
    expect place_of("T1-2") == :workshop and place_of("T1-3") == on("T1", :rear_left_outer)
    expect engineer().get("/trucks/T1").text_at("status") == "parked"
  })
}

test "a tire takes up to 1,000 repairs, and its failure is still recorded after that" {
  with_example(() => {
    _ = register(tire("K", 3900, 45, repairs: 999))
    expect record_repair("K").int_at("tire.repairs") == 1_000 and place_of("K") == :yard
    expect conflict_code(record_repair("K")) == "too_many_repairs"
    expect kinds_in_history("K") == ["repaired", "registered"]

    failed = report_failure("K")
    expect failed.json_at("incomplete_trucks") == "[]" and failed.json_at("warnings") == "[]"
    expect place_of("K") == :workshop
  })
}

test "a tire that's repaired while a plan mounts it doesn't end up steering" {
  with_server(() => {
    set_usual_limits()
    _ = (add_truck("T1"), register(tire("A", 4000, 100)))
    statuses = tasks.map_index(2, i => {
      if i == 0 {
        return carry_out([move("A", :yard, on("T1", :front_left))]).status()
      }

      record_repair("A").status()
    })

    expect (statuses, place_of("A")) is ([200, 200], :workshop) | ([409, 200], :yard)
  })
}

test "a retry doesn't count a repair twice, even if a reply is lost" {
  with_server(() => {
    _ = register(tire("A", 4000, 100))
    ana = engineer().with_header("idempotency-key", "k")
    _ = simulate(only: [:lost_reply], () => record_repair("A", by: ana))
    expect record_repair("A", by: ana).status() == 200
    expect engineer().get("/tires/A").int_at("repairs") == 1
  })
}
