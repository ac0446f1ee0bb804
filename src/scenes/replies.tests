// Reads the server's replies, and what it shows of a tire.
import json
import server/scenarios { Reply }
import ../fleet { Place }
import ../plan { Moves, Pair, Removal }
import ../samples { outline }
import ./requests { engineer }

pub fn conflict_code(reply: Reply) -> Text {
  expect reply.status() == 409
  reply.text_at("code")
}

pub fn expect_bad_note(reply: Reply) {
  expect reply.status() == 400 and reply.text_at("field") == "note"
}

pub fn names_in(page: Reply) -> List<Text> {
  List.filled_by(page.int_at("items.size"), at => page.text_at("items.{at}.name"))
}

// ## Tires

pub fn place_of(serial: Str) -> Place {
  json.decode<Place>(engineer().get("/tires/{serial}").json_at("place"))
}

pub fn kinds_in_history(serial: Str) -> List<Text> {
  history = engineer().get("/tires/{serial}/history")
  List.filled_by(history.int_at("items.size"), at => history.text_at("items.{at}.kind"))
}

// ## Plans

pub data PlanReply is json.Json {
  removals: List<Removal>,
  moves: Moves,
  changed_pairs: List<Pair>,
  incomplete_trucks: List<Text>,
}

pub fn offers_in(reply: Reply) -> List<PlanReply> {
  json.decode<List<PlanReply>>(reply.json_at("plans"))
}

pub fn outlines(reply: Reply) -> List<Text> {
  offers_in(reply).map(offer => outline(offer.removals, offer.moves))
}

// Returns what a refusal blames and its code, as in "removal 2 no_fault".
pub fn blame(reply: Reply) -> Text {
  code = conflict_code(reply)
  message = reply.text_at("error")
  "{message.cut(':').0} {code}"
}
