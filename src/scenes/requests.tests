// The callers in a scene, and the requests that they send.
import json
import server/scenarios { Reply, TestClient, as_user }
import ../fleet { Place, Position, Tire }
import ../main { admin_token }
import ../plan { Move, Removal }
import ../samples { on }
import ./replies { offers_in }

// ## Callers

pub fn with_token(name: Str, token: Str) -> TestClient {
  as_user(name).with_header("authorization", "Bearer {token}")
}

pub fn engineer() -> TestClient { with_token("admin", admin_token) }

pub fn add_account(name: Str, role: Str) -> TestClient {
  body = json.object().put("name", name).put("role", role).finish()
  id = engineer().post("/accounts", body).int_at("id")
  with_token(name, engineer().post("/accounts/{id}/token", "").text_at("token"))
}

// ## Limits and trucks

pub const front_limits: Str = `{"min_tread_mm":60,"max_repairs":0}`

pub fn rear_limits(max_diameter_difference_mm: Int, min_tread_mm: Int = 20) -> Text {
  json.object()
    .put("min_tread_mm", min_tread_mm)
    .put("max_repairs", 2)
    .put("max_diameter_difference_mm", max_diameter_difference_mm)
    .put("max_tread_difference_mm", 15)
    .finish()
}

pub fn add_truck(name: Str) -> Reply {
  engineer().post("/trucks", json.object().put("name", name).put("tire_size", "59/80R63").finish())
}

pub fn set_status(name: Str, status: Str) -> Reply {
  engineer().put("/trucks/{name}/status", json.object().put("status", status).finish())
}

// ## Tires

// A registration's body has the same fields as a tire in a reply.
pub fn register(found: Tire, by: TestClient = engineer()) -> Reply {
  by.post("/tires", json.encode(found))
}

pub fn inspect(
  serial: Str,
  diameter_mm: Int,
  tread_mm: Int,
  confirmed: Bool? = none,
  by: TestClient = engineer(),
) -> Reply {
  var body = json.object().put("diameter_mm", diameter_mm).put("tread_mm", tread_mm)
  if confirmed is some(answer) { body = body.put("confirmed", answer) }
  by.post("/tires/{serial}/inspections", body.finish())
}

pub const cut: Str = `{"note":"cut in the sidewall"}`
pub const sign_off: Str = `{"unrepaired":true,"note":"leaking valve, casing sound"}`

pub fn report_failure(serial: Str, body: Str = cut, by: TestClient = engineer()) -> Reply {
  by.post("/tires/{serial}/failures", body)
}

pub fn record_repair(serial: Str, body: Str = cut, by: TestClient = engineer()) -> Reply {
  by.post("/tires/{serial}/repairs", body)
}

pub fn release(serial: Str, body: Str = "", by: TestClient = engineer()) -> Reply {
  by.post("/tires/{serial}/release", body)
}

pub fn scrap_tire(serial: Str, body: Str = "", by: TestClient = engineer()) -> Reply {
  by.post("/tires/{serial}/scrap", body)
}

// ## Plans

pub fn move(tire: Str, from: Place, to: Place) -> Move { Move { tire, from, to } }

pub fn removal(tire: Str, position: Position) -> Removal {
  Removal { tire, from: on("T1", position) }
}

pub fn carry_out(moves: List<Move>, client: TestClient = engineer()) -> Reply {
  client.post("/plans", json.object().put("moves", moves).finish())
}

pub fn change(removals: List<Removal>, moves: List<Move>) -> Reply {
  engineer().post("/plans", json.object().put("removals", removals).put("moves", moves).finish())
}

pub fn changes(position: Str = "") -> Reply {
  engineer().get("/trucks/T1/changes?position={position}")
}

pub fn accept(offers: Reply, at: Int) -> Reply {
  carry_out(json.decode<List<Move>>(offers.json_at("plans.{at}.moves")))
}

pub fn accept_first(offers: Reply) -> Reply {
  offer = offers_in(offers)[0]
  change(offer.removals, offer.moves)
}
