// These tests run the real server beside an empty database, on a simulated network and clock.
import json
import keys { FakeKeys }
import server/db { Schema }
import server/scenarios { Reply, TestClient, anonymous, as_user }
import server/test_db

with scenarios

const admin_token: Str = "the admin's token for tests"

// The test database accepts any client, so its password is empty.
with Keys, KeyChecks =
  FakeKeys.with_keys([("DATABASE_URL", "".bytes), ("ADMIN_TOKEN", admin_token.bytes)])

fn with_server(scene: fn()) { test_db.run(main, database.Migrations.steps, scene) }

fn with_token(name: Str, token: Str) -> TestClient {
  as_user(name).with_header("authorization", "Bearer {token}")
}

fn engineer() -> TestClient { with_token("admin", admin_token) }

fn add_account(name: Str, role: Str) -> TestClient {
  body = json.object().put("name", name).put("role", role).finish()
  id = engineer().post("/accounts", body).int_at("id")
  with_token(name, engineer().post("/accounts/{id}/token", "").text_at("token"))
}

fn add_truck(name: Str) -> Reply {
  engineer().post("/trucks", json.object().put("name", name).put("tire_size", "59/80R63").finish())
}

test "only engineers hand out tokens, and a new token ends the last one" {
  with_server(() => {
    ana = add_account("ana", "inspector")
    expect anonymous().post("/accounts/2/token", "").status() == 401
    expect ana.post("/accounts/2/token", "").status() == 403
    expect engineer().post("/accounts/2/token", "").status() == 201
    expect ana.post("/accounts/2/token", "").status() == 401
  })
}

test "a truck is added once, under one spelling, and starts parked" {
  with_server(() => {
    expect add_truck("T1").text_at("status") == "parked"
    expect add_truck("T1").text_at("code") == "name_taken"
    for name in ["t1", "", "T 1", "T/1", ".."] { expect add_truck(name).status() == 400 }
  })
}
