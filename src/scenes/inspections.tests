// Inspections, and the measurements that are doubted.
import tasks
import ../main { with_server }
import ../samples { tire }
import ./mines { register_all, with_example }
import ./replies { conflict_code, kinds_in_history, names_in, outlines }
import ./requests {
  add_account, engineer, inspect, plans_for, register, report_failure, scrap_tire,
}

with main

fn measurements_of(serial: Str) -> (Int, Int) {
  shown = engineer().get("/tires/{serial}")
  (shown.int_at("diameter_mm"), shown.int_at("tread_mm"))
}

test "an inspector's measurements replace the last ones, which stay in the history" {
  with_server(() => {
    (ana, beto) = (add_account("ana", "inspector"), add_account("beto", "crew"))
    _ = register(tire("A", 4020, 110))
    expect inspect("A", 3990, 95, by: beto).status() == 403
    expect ana.post("/tires/A/inspections", `{"diameter_mm":3990.5,"tread_mm":95}`).status() == 400
    expect inspect("A", 3990, 95, by: ana).status() == 200
    expect beto.get("/tires/A").int_at("diameter_mm") == 3990

    latest = beto.get("/tires/A/history?limit=1")
    expect latest.text_at("items.0.kind") == "inspected"
      and latest.int_at("items.0.account_id") == 2
    earlier = beto.get("/tires/A/history?after={latest.text_at("next")}")
    expect earlier.int_at("items.size") == 1 and earlier.int_at("items.0.tire.tread_mm") == 110
  })
}

test "an inspection's note may be null, and its confirmation may not" {
  with_example(() => {
    path = "/tires/NEW/inspections"
    refused = engineer().post(path, `{"diameter_mm":4030,"tread_mm":110,"confirmed":null}`)
    expect refused.status() == 400 and refused.text_at("field") == "confirmed"
    expect engineer().post(path, `{"diameter_mm":4030,"tread_mm":110,"note":null}`).status() == 200
  })
}

test "a mistyped measurement is doubted, and doesn't hide a worn steering tire" {
  with_example(() => {
    expect inspect("A", 3900, 45).status() == 200
    history = kinds_in_history("A")
    for confirmed in [none, some(false)] {
      refused = inspect("A", 390, 440, confirmed)
      expect conflict_code(refused) == "measurement_doubted"
      expect refused.text_at("error").contains("a diameter of 3900 mm and a tread of 45 mm")
    }

    expect measurements_of("A") == (3900, 45) and kinds_in_history("A") == history
    expect names_in(engineer().get("/trucks?needs_work=true")) == ["T1"]
    expect inspect("A", 3898, 44).status() == 200
  })
}

test "a tread may deepen by 5 mm and a diameter change by 250 mm, and more has to be confirmed" {
  with_server(() => {
    for at, (diameter_mm, tread_mm, is_doubted) in [
      (4030, 115, false),
      (4280, 110, false),
      (3780, 0, false),
      (4030, 116, true),
      (4281, 110, true),
      (3779, 110, true),
    ] {
      (plain, sure) = ("PLAIN{at}", "SURE{at}")
      register_all([tire(plain, 4030, 110), tire(sure, 4030, 110)])
      reply = inspect(plain, diameter_mm, tread_mm)
      if is_doubted {
        expect conflict_code(reply) == "measurement_doubted"
        expect measurements_of(plain) == (4030, 110)
      } else {
        expect reply.status() == 200 and measurements_of(plain) == (diameter_mm, tread_mm)
      }

      expect inspect(sure, diameter_mm, tread_mm, confirmed: true).status() == 200
      expect measurements_of(sure) == (diameter_mm, tread_mm)
      expect kinds_in_history(sure) == ["inspected", "registered"]
    }
  })
}

test "a measurement is only doubted if there's no other reason to refuse it" {
  with_example(() => {
    expect inspect("GHOST", 390, 440).status() == 404
    expect inspect("A", 390, 501).status() == 400
    unsure = `{"diameter_mm":390,"tread_mm":440,"confirmed":"yes"}`
    expect engineer().post("/tires/A/inspections", unsure).status() == 400

    _ = scrap_tire("NEW")
    for confirmed in [none, some(false), some(true)] {
      expect conflict_code(inspect("NEW", 390, 440, confirmed)) == "scrapped"
    }
  })
}

test "a retry of an inspection gets the first reply, and doesn't undo a later one" {
  with_example(() => {
    ana = engineer().with_header("idempotency-key", "k")
    first = inspect("A", 3929, 59, by: ana)
    expect first.json_at("warnings")
      == `[{"position":"front_left","tire":"A","faults":["too_worn"]}]`
    expect inspect("A", 3935, 62).status() == 200

    again = inspect("A", 3929, 59, by: ana)
    expect again.status() == 200 and again.body == first.body
    expect measurements_of("A") == (3935, 62)
    expect kinds_in_history("A").count(kind => kind == "inspected") == 2
    expect conflict_code(inspect("A", 3929, 58, by: ana)) == "key_reused"
  })
}

test "of two inspections that are sent at once, the later is judged by the earlier" {
  with_server(() => {
    _ = register(tire("A", 4000, 100))
    rivals = [(4000, 105), (4000, 95)]
    statuses = simulate(only: [], () => tasks.map_index(2, i => {
      inspect("A", rivals[i].0, rivals[i].1).status()
    }))

    expect statuses is [200, 200] | [409, 200]
    expect measurements_of("A") == (4000, 95)
  })
}

test "a worn spare isn't offered for the front until its deeper tread is confirmed" {
  with_example(() => {
    _ = (scrap_tire("NEW"), register(tire("K", 3850, 19)), report_failure("B"))
    expect conflict_code(inspect("K", 3848, 91)) == "measurement_doubted"
    expect plans_for("T1").json_at("plans") == "[]"

    expect inspect("K", 3848, 91, confirmed: true).status() == 200
    expect outlines(plans_for("T1")) == ["K>T1-2"]
  })
}
