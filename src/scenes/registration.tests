// Registering a tire, in the yard or on its wheel.
import json
import tasks
import server/test_db
import ../fleet { Tire }
import ../main { with_server }
import ../samples { move, on, tire, usual_limits_at }
import ./mines { register_all, set_usual_limits, with_bare_truck }
import ./replies { conflict_code, kinds_in_history, names_in, outlines, place_of }
import ./requests {
  accept, add_account, add_truck, carry_out, changes_for, engineer, register, report_failure,
  scrap_tire, set_limits, set_status,
}

with main

const other_size: Str = "50/80R57"

// Sound and matched tires for all of T1's wheels, in order of position.
fn the_six() -> List<Tire> {
  [
    tire("P", 4000, 95, place: on("T1", :front_left)),
    tire("Q", 4004, 97, place: on("T1", :front_right)),
    tire("R", 3900, 45, place: on("T1", :rear_left_outer)),
    tire("S", 3904, 47, place: on("T1", :rear_left_inner)),
    tire("U", 3880, 35, place: on("T1", :rear_right_inner)),
    tire("V", 3884, 37, place: on("T1", :rear_right_outer)),
  ]
}

fn expect_no_tires() {
  expect engineer().get("/tires").json_at("items") == "[]"
  expect test_db.rows("select id from tire_event").is_empty()
}

test "a tire is registered once, and starts in the yard" {
  with_server(() => {
    no_place = `{"serial":"A","size":"59/80R63","diameter_mm":4020,"tread_mm":110,"repairs":0}`
    expect engineer().post("/tires", no_place).text_at("place.at") == "yard"
    expect register(tire("A", 4000, 100)).text_at("code") == "serial_taken"
    for body in [
      `{"serial":"B","size":"59/80R63","diameter_mm":0,"tread_mm":100,"repairs":0}`,
      `{"serial":"B","size":"59/80R63","diameter_mm":4000,"tread_mm":-1,"repairs":0}`,
      `{"serial":"B","size":"59/80R63","diameter_mm":4000,"tread_mm":100}`,
    ] {
      expect engineer().post("/tires", body).status() == 400
    }

    expect engineer().get("/tires?at=yard").int_at("items.size") == 1
    expect engineer().get("/tires?at=truck").int_at("items.size") == 0
    expect engineer().get("/tires/B").status() == 404
  })
}

test "a truck whose tires are registered on their wheels is complete, and stays parked" {
  with_bare_truck(() => {
    front = `{"at":"truck","truck":"T1","position":"front_left"}`
    first = register(the_six()[0], by: add_account("ana", "inspector"))
    expect first.status() == 201 and first.json_at("place") == front
    register_all(the_six()[1..])

    history = engineer().get("/tires/P/history")
    expect kinds_in_history("P") == ["registered"] and history.int_at("items.0.account_id") == 2
    expect history.json_at("items.0.tire") == first.body
    expect engineer().get("/tires?at=yard").json_at("items") == "[]"

    truck = engineer().get("/trucks/T1")
    expect truck.json_at("is_complete") == "true" and truck.text_at("status") == "parked"
    expect names_in(engineer().get("/trucks?needs_work=true")).is_empty()
    sent = set_status("T1", "working")
    expect sent.text_at("status") == "working" and sent.json_at("warnings") == "[]"
  })
}

test "a mismatched pair is registered as it's found, and is then offered a change" {
  with_bare_truck(() => {
    register_all(the_six()[..5] + [tire("V", 3901, 46, place: on("T1", :rear_right_outer))])
    truck = engineer().get("/trucks/T1")
    expect [0, 1, 2, 3, 4, 5].map(at => truck.json_at("wheels.{at}.faults"))
      == ["[]", "[]", "[]", "[]", `["diameters_differ"]`, `["diameters_differ"]`]
    expect names_in(engineer().get("/trucks?needs_work=true")) == ["T1"]

    expect register(tire("K", 3902, 45)).status() == 201 and place_of("K") == :yard
    offers = changes_for("T1")
    expect outlines(offers)[0] == "-U K>T1-5"
    expect offers.int_at("plans.0.changed_pairs.0.diameter_difference_mm") == 1
    expect accept(offers).body == offers.json_at("plans.0")
  })
}

test "a tire that's worn or has too many repairs is registered, and so is its mate" {
  with_bare_truck(() => {
    var found = the_six()
    found[0] = tire("P", 3929, 59, place: on("T1", :front_left))
    found[3].repairs = 3
    found.swap(2, 3)
    register_all(found)

    warnings: List<Text> = [
      `{"position":"front_left","tire":"P","faults":["too_worn"]}`,
      `{"position":"rear_left_inner","tire":"S","faults":["too_many_repairs"]}`,
    ]

    sent = set_status("T1", "working")
    expect sent.text_at("status") == "working"
    expect sent.json_at("warnings") == "[{warnings.join(",")}]"
  })
}

// ## Refusals

test "a registration is refused for its serial number, then its truck, and then a wheel that's taken" {
  with_bare_truck(() => {
    register_all(the_six())
    (x, nowhere) =
      (tire("X", 3884, 37, place: on("T1", :rear_right_outer)), on("T9", :rear_right_outer))
    refusals: List<(Tire, Text)> = [
      (copy x, "place_taken"),
      (Tire { ..copy x, size: other_size }, "place_taken"),
      (Tire { ..copy x, place: nowhere }, "unknown_truck"),
      (Tire { ..copy the_six()[0], place: nowhere }, "serial_taken"),
    ]

    for status in ["working", "parked"] {
      expect set_status("T1", status).status() == 200
      before = engineer().get("/trucks/T1")
      for (found, code) in refusals {
        expect conflict_code(register(found)) == code
        expect engineer().get("/tires/X").status() == 404
        expect engineer().get("/trucks/T1").body == before.body
      }
    }

    expect kinds_in_history("P") == ["registered"]
    register_all([Tire { ..copy x, place: :yard }])
  })
}

test "a tire that's on record isn't mounted by registering it again" {
  with_bare_truck(() => {
    outer = on("T1", :rear_right_outer)
    register_all(the_six()[..5] + [tire("V", 3901, 46)])
    again = tire("V", 3901, 46, place: outer)
    expect conflict_code(register(again)) == "serial_taken"
    expect conflict_code(carry_out([move("V", :yard, outer)])) == "diameters_differ"
    expect place_of("V") == :yard
    expect conflict_code(set_status("T1", "working")) == "truck_incomplete"

    _ = report_failure("V")
    expect conflict_code(register(again)) == "serial_taken" and place_of("V") == :workshop
    _ = scrap_tire("V")
    expect conflict_code(register(again)) == "serial_taken" and place_of("V") == :scrap
  })
}

test "a registration needs the truck's size, a wheel or the yard, and an inspector" {
  with_bare_truck(() => {
    r = copy the_six()[2]
    expect conflict_code(register(Tire { ..copy r, size: other_size })) == "wrong_size"
    expect register(r, by: add_account("beto", "crew")).status() == 403
    for place in [
      `{"at":"workshop"}`,
      `{"at":"scrap"}`,
      `null`,
      `{"at":"truck","truck":"T1"}`,
      `{"at":"truck","truck":"T1","position":"spare"}`,
      `{"at":"truck","truck":"t1","position":"rear_left_outer"}`,
      `{"at":"yard","truck":"T1","position":"rear_left_outer"}`,
    ] {
      body = json.encode(r).replace(json.encode(r.place), place)
      expect engineer().post("/tires", body).status() == 400
    }

    expect_no_tires()
    register_all([r])
    expect register(Tire { ..copy r, place: :workshop }).status() == 400
  })
}

test "a registration needs its own position's limits, and the wrong size is refused before that" {
  with_server(() => {
    _ = add_truck("T1")
    (r, s) = (copy the_six()[2], copy the_six()[3])
    expect conflict_code(register(r)) == "no_limits"
    expect conflict_code(register(Tire { ..copy r, size: other_size })) == "wrong_size"
    expect_no_tires()

    if each(true, false) {
      set_usual_limits()
    } else {
      _ = set_limits(usual_limits_at(:rear_left_outer))
      expect conflict_code(register(s)) == "no_limits"
    }

    register_all([r])
  })
}

test "a repaired tire isn't registered on a steering wheel, and that's the last refusal" {
  with_server(() => {
    _ = add_truck("T1")
    sound = copy the_six()[each(0, 1)]
    patched = Tire { ..copy sound, serial: "X", repairs: 1 }
    expect conflict_code(register(patched)) == "no_limits"

    set_usual_limits()
    expect conflict_code(register(Tire { ..copy patched, size: other_size })) == "wrong_size"
    expect conflict_code(register(patched)) == "repaired_on_steering"
    expect_no_tires()

    register_all([sound])
    expect conflict_code(register(patched)) == "place_taken"
    register_all([Tire { ..copy patched, place: :yard }])
  })
}

// ## Races and retries

test "of two inspectors who register one wheel or one serial number at once, only one succeeds" {
  with_bare_truck(() => {
    (outer, inner) = (on("T1", :rear_left_outer), on("T1", :rear_left_inner))
    (serial, place, code) = each(("B", copy outer, "place_taken"), ("A", inner, "serial_taken"))
    rivals = [tire("A", 3900, 45, place: outer), tire(serial, 3904, 47, place: place)]
    replies = simulate(only: [], () => tasks.map_index(2, i => register(rivals[i])))

    winner = if replies[0].status() == 201 { 0 } else { 1 }
    expect replies[winner].status() == 201 and conflict_code(replies[1 - winner]) == code
    expect engineer().get("/tires").json_at("items") == json.encode([rivals[winner]])
    expect test_db.rows("select id from tire_event").size == 1
  })
}

test "a plan and a registration for one wheel or one pair, sent at once, act as if in turn" {
  with_bare_truck(() => {
    _ = register(tire("A", 4000, 95))
    (outer, inner) = (on("T1", :rear_left_outer), on("T1", :rear_left_inner))
    is_same_wheel = each(true, false)
    found = tire("B", 3900, 45, place: if is_same_wheel { outer } else { inner })
    replies = simulate(only: [], () => tasks.map_index(2, i => {
      if i == 0 { carry_out([move("A", :yard, outer)]) } else { register(found) }
    }))

    if replies[0].status() != 200 {
      expect conflict_code(replies[0])
        == if is_same_wheel { "place_taken" } else { "diameters_differ" }
      expect replies[1].status() == 201 and place_of("A") == :yard and place_of("B") == found.place
      return
    }

    // The plan came first, so it didn't change a pair.
    expect replies[0].json_at("changed_pairs") == "[]" and place_of("A") == outer
    if is_same_wheel {
      expect conflict_code(replies[1]) == "place_taken"
        and engineer().get("/tires/B").status() == 404
    } else {
      expect replies[1].status() == 201 and place_of("B") == inner
    }
  })
}

test "a retry of a registration gets the first reply, and isn't refused for its own tire" {
  with_bare_truck(() => {
    (found, ana) = (copy the_six()[0], engineer().with_header("idempotency-key", "k"))
    _ = simulate(only: [:lost_reply], () => register(found, by: ana))
    again = register(found, by: ana)
    expect again.status() == 201 and json.decode<Tire>(again.body) == found
    expect kinds_in_history("P") == ["registered"]
  })
}
