// These tests run the real server beside an empty database, on a simulated network and clock.
import json
import keys { FakeKeys }
import server/db { Schema }
import server/scenarios { Reply, TestClient, anonymous, as_user }
import server/test_db

with scenarios

const admin_token: Str = "the admin's token for tests"

// The test database accepts any client, so its password is empty.
with Keys, KeyChecks =
  FakeKeys.with_keys([("DATABASE_URL", "".bytes), ("ADMIN_TOKEN", admin_token.bytes)])

fn with_server(scene: fn()) { test_db.run(main, database.Migrations.steps, scene) }

fn with_token(name: Str, token: Str) -> TestClient {
  as_user(name).with_header("authorization", "Bearer {token}")
}

fn engineer() -> TestClient { with_token("admin", admin_token) }

fn add_account(name: Str, role: Str) -> TestClient {
  body = json.object().put("name", name).put("role", role).finish()
  id = engineer().post("/accounts", body).int_at("id")
  with_token(name, engineer().post("/accounts/{id}/token", "").text_at("token"))
}

fn add_truck(name: Str) -> Reply {
  engineer().post("/trucks", json.object().put("name", name).put("tire_size", "59/80R63").finish())
}

test "only engineers hand out tokens, and a new token ends the last one" {
  with_server(() => {
    ana = add_account("ana", "inspector")
    expect anonymous().post("/accounts/2/token", "").status() == 401
    expect ana.post("/accounts/2/token", "").status() == 403
    expect engineer().post("/accounts/2/token", "").status() == 201
    expect ana.post("/accounts/2/token", "").status() == 401
  })
}

test "a truck is added once, under one spelling, and starts parked" {
  with_server(() => {
    expect add_truck("T1").text_at("status") == "parked"
    expect add_truck("T1").text_at("code") == "name_taken"
    for name in ["t1", "", "T 1", "T/1", ".."] { expect add_truck(name).status() == 400 }
  })
}

const front_limits: Str = `{"min_tread_mm":60,"max_repairs":0}`

fn rear_limits(max_diameter_difference_mm: Int) -> Text {
  json.object()
    .put("min_tread_mm", 20)
    .put("max_repairs", 2)
    .put("max_diameter_difference_mm", max_diameter_difference_mm)
    .put("max_tread_difference_mm", 15)
    .finish()
}

test "only an engineer sets a position's limits, and new ones replace the old" {
  with_server(() => {
    ana = add_account("ana", "inspector")
    expect ana.put("/limits/front_left", front_limits).status() == 403
    expect engineer().put("/limits/rear_left_inner", rear_limits(30)).status() == 200
    expect engineer().put("/limits/rear_left_inner", rear_limits(20)).status() == 200
    expect engineer().put("/limits/front_left", front_limits).status() == 200

    listed = ana.get("/limits")
    expect listed.int_at("items.size") == 2 and listed.int_at("items.0.min_tread_mm") == 60
    expect listed.int_at("items.1.max_diameter_difference_mm") == 20
  })
}

test "limits have to suit their position" {
  with_server(() => {
    for (position, body) in [
      ("front_left", `{"min_tread_mm":60,"max_repairs":1}`),
      ("front_left", `{"min_tread_mm":60,"max_repairs":0,"max_tread_difference_mm":5}`),
      ("rear_left_outer", `{"min_tread_mm":20,"max_repairs":0,"max_tread_difference_mm":5}`),
      ("front_left", `{"min_tread_mm":60.5,"max_repairs":0}`),
    ] {
      expect engineer().put("/limits/{position}", body).status() == 400
    }

    expect engineer().put("/limits/rear_left_outer", rear_limits(-1)).status() == 400
    expect engineer().put("/limits/spare", front_limits).status() == 404
    expect engineer().get("/limits").int_at("items.size") == 0
  })
}

fn add_tire(serial: Str, diameter_mm: Int, tread_mm: Int, repairs: Int = 0) -> Reply {
  body = json.object()
    .put("serial", serial)
    .put("size", "59/80R63")
    .put("diameter_mm", diameter_mm)
    .put("tread_mm", tread_mm)
    .put("repairs", repairs)
  engineer().post("/tires", body.finish())
}

fn measurements(diameter_mm: Int, tread_mm: Int) -> Text {
  json.object().put("diameter_mm", diameter_mm).put("tread_mm", tread_mm).finish()
}

test "a tire is registered once, and starts in the yard" {
  with_server(() => {
    expect add_tire("A", 4020, 110).text_at("place.at") == "yard"
    expect add_tire("A", 4000, 100).text_at("code") == "serial_taken"
    expect add_tire("B", 0, 100).status() == 400 and add_tire("B", 4000, -1).status() == 400

    silent_on_repairs = `{"serial":"B","size":"59/80R63","diameter_mm":4000,"tread_mm":100}`
    expect engineer().post("/tires", silent_on_repairs).status() == 400
    expect engineer().get("/tires?at=yard").int_at("items.size") == 1
    expect engineer().get("/tires?at=truck").int_at("items.size") == 0
    expect engineer().get("/tires/B").status() == 404
  })
}

test "an inspector's measurements replace the last ones, which stay in the history" {
  with_server(() => {
    (ana, beto) = (add_account("ana", "inspector"), add_account("beto", "crew"))
    _ = add_tire("A", 4020, 110)
    expect beto.post("/tires/A/inspections", measurements(3990, 95)).status() == 403
    expect ana.post("/tires/A/inspections", `{"diameter_mm":3990.5,"tread_mm":95}`).status() == 400
    expect ana.post("/tires/A/inspections", measurements(3990, 95)).status() == 200
    expect beto.get("/tires/A").int_at("diameter_mm") == 3990

    latest = beto.get("/tires/A/history?limit=1")
    expect latest.text_at("items.0.kind") == "inspected"
      and latest.int_at("items.0.account_id") == 2
    earlier = beto.get("/tires/A/history?after={latest.text_at("next")}")
    expect earlier.int_at("items.size") == 1 and earlier.int_at("items.0.tire.tread_mm") == 110
  })
}
