// The callers in a scene, and the requests that they send. The admin sends each, unless it's `by`
// someone else. A test only writes a request by hand if it's a plain GET, or these can't send it.
import json
import server/scenarios { Reply, TestClient, as_user }
import ../fleet { Limits, Tire }
import ../main { admin_token }
import ../plan { Move, Removal }
import ../samples { size }
import ./replies { offers_in }

// ## Callers

pub fn with_token(name: Str, token: Str) -> TestClient {
  as_user(name).with_header("authorization", "Bearer {token}")
}

pub fn engineer() -> TestClient { with_token("admin", admin_token) }

pub fn add_account(name: Str, role: Str) -> TestClient {
  body = json.object().put("name", name).put("role", role).finish()
  id = engineer().post("/accounts", body).int_at("id")
  with_token(name, issue_token(id).text_at("token"))
}

pub fn issue_token(id: Int, by: TestClient = engineer()) -> Reply {
  by.post("/accounts/{id}/token", "")
}

// ## Limits and trucks

pub fn set_limits(limits: Limits, by: TestClient = engineer()) -> Reply {
  var body =
    json.object().put("min_tread_mm", limits.min_tread_mm).put("max_repairs", limits.max_repairs)
  if limits.max_diameter_difference_mm is some(mm) {
    body = body.put("max_diameter_difference_mm", mm)
  }

  if limits.max_tread_difference_mm is some(mm) { body = body.put("max_tread_difference_mm", mm) }
  by.put("/limits/{limits.position.name}", body.finish())
}

pub fn add_truck(name: Str) -> Reply {
  engineer().post("/trucks", json.object().put("name", name).put("tire_size", size).finish())
}

pub fn set_status(name: Str, status: Str) -> Reply {
  engineer().put("/trucks/{name}/status", json.object().put("status", status).finish())
}

// ## Tires

// A registration's body has the same fields as a tire in a reply.
pub fn register(found: Tire, by: TestClient = engineer()) -> Reply {
  by.post("/tires", json.encode(found))
}

pub fn inspect(
  serial: Str,
  diameter_mm: Int,
  tread_mm: Int,
  confirmed: Bool? = none,
  by: TestClient = engineer(),
) -> Reply {
  var body = json.object().put("diameter_mm", diameter_mm).put("tread_mm", tread_mm)
  if confirmed is some(answer) { body = body.put("confirmed", answer) }
  by.post("/tires/{serial}/inspections", body.finish())
}

pub const cut: Str = `{"note":"cut in the sidewall"}`
pub const sign_off: Str = `{"unrepaired":true,"note":"leaking valve, casing sound"}`

pub fn report_failure(serial: Str, body: Str = cut, by: TestClient = engineer()) -> Reply {
  by.post("/tires/{serial}/failures", body)
}

pub fn record_repair(serial: Str, body: Str = cut, by: TestClient = engineer()) -> Reply {
  by.post("/tires/{serial}/repairs", body)
}

pub fn release(serial: Str, body: Str = "", by: TestClient = engineer()) -> Reply {
  by.post("/tires/{serial}/release", body)
}

pub fn scrap_tire(serial: Str, body: Str = "", by: TestClient = engineer()) -> Reply {
  by.post("/tires/{serial}/scrap", body)
}

// ## Plans

pub fn plans_for(truck: Str, position: Str? = none) -> Reply {
  engineer().get("/trucks/{truck}/plans{query_for(position)}")
}

pub fn changes_for(truck: Str, position: Str? = none, by: TestClient = engineer()) -> Reply {
  by.get("/trucks/{truck}/changes{query_for(position)}")
}

fn query_for(position: Str?) -> Text {
  if position is some(name) { "?position={name}" } else { "" }
}

pub fn carry_out(
  moves: List<Move>,
  removals: List<Removal> = [],
  by: TestClient = engineer(),
) -> Reply {
  by.post("/plans", json.object().put("removals", removals).put("moves", moves).finish())
}

// Carries out one of the offers in a search's reply.
pub fn accept(offers: Reply, at: Int = 0, by: TestClient = engineer()) -> Reply {
  offer = offers_in(offers)[at]
  carry_out(offer.moves, offer.removals, by)
}
