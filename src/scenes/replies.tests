// Reads the server's replies, and what it shows of a tire.
import json
import server/scenarios { Reply }
import ../fleet { Place, Position }
import ../model { Report, World }
import ../plan { Moves, Pair, Removal }
import ../rules { Fault }
import ../samples { outline }
import ./requests { engineer }

pub fn conflict_code(reply: Reply) -> Text {
  expect reply.status() == 409
  reply.text_at("code")
}

pub fn expect_bad_note(reply: Reply) {
  expect reply.status() == 400 and reply.text_at("field") == "note"
}

pub fn names_in(page: Reply) -> List<Text> {
  List.filled_by(page.int_at("items.size"), at => page.text_at("items.{at}.name"))
}

data WarningReply is json.Json { position: Position, tire: Text, faults: List<Fault> }

// Expects a warning for each of the truck's wheels that the model finds faults in, in order.
pub fn expect_warnings(reply: Reply, truck: Int, world: World) {
  expected = Position.all.filter_map(position => {
    wheel = 6 * truck + Int(position)
    tire = try world.places.find(wheel)
    faults = world.faults(tire, wheel, world.places)
    if faults.is_empty() { return none }
    WarningReply { position, tire: "{tire}", faults: Fault.all.filter(fault => faults.has(fault)) }
  })

  expect json.decode<List<WarningReply>>(reply.json_at("warnings")) == expected
}

// ## Tires

pub fn place_of(serial: Str) -> Place {
  json.decode<Place>(engineer().get("/tires/{serial}").json_at("place"))
}

pub fn kinds_in_history(serial: Str) -> List<Text> {
  history = engineer().get("/tires/{serial}/history")
  List.filled_by(history.int_at("items.size"), at => history.text_at("items.{at}.kind"))
}

// ## Plans

pub data PlanReply is json.Json {
  removals: List<Removal>,
  moves: Moves,
  changed_pairs: List<Pair>,
  incomplete_trucks: List<Text>,
}

pub fn PlanReply.report(self) -> Report {
  Report {
    changed_pairs: @changed_pairs.sorted_by(pair => pair.tires.join(" ")),
    incomplete_trucks: @incomplete_trucks.sorted(),
  }
}

pub fn offers_in(reply: Reply) -> List<PlanReply> {
  json.decode<List<PlanReply>>(reply.json_at("plans"))
}

pub fn outlines(reply: Reply) -> List<Text> {
  offers_in(reply).map(offer => outline(offer.removals, offer.moves))
}

// Returns what a refusal blames and its code, as in "removal 2 no_fault".
pub fn blame(reply: Reply) -> Text {
  code = conflict_code(reply)
  message = reply.text_at("error")
  "{message.cut(':').0} {code}"
}
