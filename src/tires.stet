// The routes for tires, and for what inspectors record about them.
import json { Json }
import server/db { Page, Tx }
import server/http { Created }
import server/owned
import server/verbs { Verbs }
import ./access { Crew, Inspector }
import ./fleet { Code, Diameter, RepairCount, Tire, TireSize, Tread }
import ./records { Event, Note, PlaceKind }

pub fn add_routes(edit router: http.Router<Text>) {
  router.query("GET /tires", list_tires)
  router.change("POST /tires", add_tire)
  router.query("GET /tires/:serial", show_tire)
  router.query("GET /tires/:serial/history", show_history)
  router.change("POST /tires/:serial/inspections", inspect)
}

type Paging = owned.Wanted<200>
data Filter is http.Query { at: PlaceKind? = none }

fn list_tires(_: Crew, edit tx: Tx, filter: Filter, paging: Paging) -> Page<Tire> {
  records.page_of_tires(edit tx, filter.at, paging.page())
}

fn show_tire(_: Crew, edit tx: Tx, serial: Code) -> Tire { records.tire(edit tx, serial) }

fn show_history(_: Crew, edit tx: Tx, serial: Code, paging: Paging) -> Page<Event> {
  tire = records.tire(edit tx, serial)
  records.page_of_events(edit tx, tire, paging.page())
}

// `repairs` has no default, since a used tire that was taken for unrepaired could end up steering.
data NewTire is Json {
  serial: Code,
  size: TireSize,
  diameter_mm: Diameter,
  tread_mm: Tread,
  repairs: RepairCount,
}

fn add_tire(inspector: Inspector, edit tx: Tx, new: NewTire) -> Created<Tire> {
  tire = Tire {
    serial: new.serial,
    size: new.size,
    diameter_mm: new.diameter_mm,
    tread_mm: new.tread_mm,
    repairs: new.repairs,
    place: :yard,
  }

  records.add_tire(edit tx, inspector.caller, tire)
  Created(tire)
}

data Inspection is Json { diameter_mm: Diameter, tread_mm: Tread, note: Note? }

// A measurement is a fact, so it's recorded even if it puts the tire outside its limits.
fn inspect(inspector: Inspector, edit tx: Tx, serial: Code, found: Inspection) -> Tire {
  before = records.tire(edit tx, serial)
  after = Tire { ..copy before, diameter_mm: found.diameter_mm, tread_mm: found.tread_mm }
  records.save_tire(edit tx, inspector.caller, :inspected, before, after, found.note)
  after
}
