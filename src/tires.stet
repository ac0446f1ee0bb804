// The routes that show a tire, and that record what happens to it once it's registered.
import error
import format { Flat }
import json { Json }
import server/db { Page, Tx }
import server/http
import server/owned
import server/row_ids
import server/verbs { Verbs }
import ./access { Crew, Inspector }
import ./draft { Draft, is_no_jump, is_repaired_and_steers }
import ./fleet { Code, Diameter, Fleet, Place, Tire, Tread }
import ./history { EventKind, Note }
import ./records { Event, PlaceKind }
import ./rules
import ./trucks { Warning }

pub fn add_routes(edit router: http.Router<Text>) {
  router.query("GET /tires", list_tires)
  router.query("GET /tires/:serial", show_tire)
  router.query("GET /tires/:serial/history", show_history)
  router.change("POST /tires/:serial/inspections", inspect)
  router.change("POST /tires/:serial/failures", report_failure)
  router.change("POST /tires/:serial/repairs", record_repair)
  router.change("POST /tires/:serial/release", release)
  router.change("POST /tires/:serial/scrap", scrap)
}

type Paging = owned.Wanted<200>
data Filter is http.Query { at: PlaceKind? = none }

fn list_tires(_: Crew, edit tx: Tx, filter: Filter, paging: Paging) -> Page<Tire> {
  records.page_of_tires(edit tx, filter.at, paging.page())
}

fn show_tire(_: Crew, edit tx: Tx, serial: Code) -> Tire { records.tire(edit tx, serial) }

fn show_history(_: Crew, edit tx: Tx, serial: Code, paging: Paging) -> Page<Event> {
  tire = records.tire(edit tx, serial)
  records.page_of_events(edit tx, tire, paging.page())
}

data Inspection is Json {
  diameter_mm: Diameter,
  tread_mm: Tread,
  note: Note?,
  confirmed: Bool = false,
}

data Inspected is Json { tire: Flat<Tire>, warnings: List<Warning> }
Inspected is row_ids.Searchable { skip warnings }

// A measurement that's believed is recorded even if it puts the tire outside its limits.
fn inspect(inspector: Inspector, edit tx: Tx, serial: Code, found: Inspection) -> Inspected {
  // What's saved is what was measured, and it only counts as confirmed if the inspector said so.
  claim before records.save(_, _, draft) {
    draft.writes is [:tire(write)]
      and write.after.serial == serial
      and write.after
        == Tire { ..write.before, diameter_mm: found.diameter_mm, tread_mm: found.tread_mm }
      and write.is_confirmed == found.confirmed
  }

  names = trucks_carrying(edit tx, serial)
  records.change(edit tx, inspector.caller, names, [serial], (edit draft) => {
    before = unscrapped_tire(draft, serial)
    after = Tire { ..copy before, diameter_mm: found.diameter_mm, tread_mm: found.tread_mm }
    if rules.is_doubtful(before, after) and not found.confirmed {
      fail error.conflict(
        "the record has a diameter of {before.diameter_mm} mm and a tread of {before.tread_mm} mm, so measure again or confirm",
        code: "measurement_doubted",
      )
    }

    draft.record(:inspected, after, found.note, found.confirmed)
    Inspected { tire: Flat(after), warnings: warnings_at(before.place, draft.fleet) }
  })
}

data Report is Json { note: Note }

// The tire as it now is, and the truck that it was taken off, if any.
data Reported is Json { tire: Tire, incomplete_trucks: List<Code>, warnings: List<Warning> }

Reported is row_ids.Searchable {
  skip incomplete_trucks
  skip warnings
}

fn report_failure(crew: Crew, edit tx: Tx, serial: Code, report: Report) -> Reported {
  names = trucks_carrying(edit tx, serial)
  records.change(edit tx, crew, names, [serial], (edit draft) => {
    before = unscrapped_tire(draft, serial)
    record_report(edit draft, :failed, before, Tire { ..copy before, place: :workshop }, report)
  })
}

fn record_repair(inspector: Inspector, edit tx: Tx, serial: Code, report: Report) -> Reported {
  names = trucks_carrying(edit tx, serial)
  records.change(edit tx, inspector.caller, names, [serial], (edit draft) => {
    before = unscrapped_tire(draft, serial)
    after = rules.repaired(before)
      else fail error.conflict("no more repairs can be recorded", code: "too_many_repairs")
    record_report(edit draft, :repaired, before, after, report)
  })
}

// Returns the truck that the tire is on, if there is one.
fn trucks_carrying(edit tx: Tx, serial: Code) -> List<Code> {
  if records.tire(edit tx, serial).place is :truck(wheel) { [wheel.truck] } else { [] }
}

// The warnings for the whole truck that has this place, if it's a wheel.
fn warnings_at(place: Place, fleet: Fleet) -> List<Warning> {
  if place is :truck(wheel) { trucks.warnings_for(wheel.truck, fleet) } else { [] }
}

// A truck that loses a tire is parked.
fn record_report(
  edit draft: Draft,
  kind: EventKind,
  before: Tire,
  after: Tire,
  report: Report,
) -> Reported {
  proved require draft.fleet.tires.get(after.serial) == some(before)
  proved require after.repairs >= before.repairs and is_no_jump(before, after)
  proved require after.place is :workshop
    or (after.place == before.place and not is_repaired_and_steers(after))

  var incomplete_trucks = List<Code>()
  if before.place is :truck(wheel) and after.place != before.place {
    draft.set_status(wheel.truck, :parked)
    incomplete_trucks.push(wheel.truck)
  }

  draft.record(kind, after, report.note)
  Reported { tire: after, incomplete_trucks, warnings: warnings_at(before.place, draft.fleet) }
}

data Release is Json { unrepaired: Bool = false, note: Note? }

// Returns the note of a sign-off. Any other is refused, so that the history tells the two apart.
fn Release.sign_off(self) -> Note? {
  if @unrepaired {
    return error.check_field("note", @note, "is needed for a sign-off")
  }

  if @note is not none {
    fail error.with_field(error.bad_request("is only taken with a sign-off"), "note")
  }

  none
}

fn release(
  inspector: Inspector,
  edit tx: Tx,
  serial: Code,
  body: http.Body,
  sent: http.Later<Release>,
) -> Tire {
  sign_off = if body.bytes.is_empty() { none } else { sent.read().sign_off() }
  lacks_repair = records.lacks_repair(edit tx, serial)
  records.change(edit tx, inspector.caller, [], [serial], (edit draft) => {
    before = error.found(draft.fleet.tires.get(serial))
    if before.place != :workshop {
      fail error.conflict("the tire isn't in the workshop", code: "not_in_workshop")
    }

    if lacks_repair and sign_off is none {
      fail error.conflict(
        "no repair is on record since the tire failed, so record one or sign it off",
        code: "repair_not_recorded",
      )
    }

    if not lacks_repair and sign_off is not none {
      fail error.conflict(
        "the tire's repair is on record, so it needs no sign-off",
        code: "repair_recorded",
      )
    }

    after = Tire { ..copy before, place: :yard }
    draft.record(:released, after, sign_off)
    after
  })
}

data Scrapping is Json { note: Note? }

fn scrap(
  inspector: Inspector,
  edit tx: Tx,
  serial: Code,
  body: http.Body,
  sent: http.Later<Scrapping>,
) -> Tire {
  note = if body.bytes.is_empty() { none } else { sent.read().note }
  records.change(edit tx, inspector.caller, [], [serial], (edit draft) => {
    before = unscrapped_tire(draft, serial)
    if before.place is :truck(_) {
      fail error.conflict("the tire has to come off its truck first", code: "tire_mounted")
    }

    after = Tire { ..copy before, place: :scrap }
    draft.record(:scrapped, after, note)
    after
  })
}

fn unscrapped_tire(draft: Draft, serial: Code) -> Tire {
  tire = error.found(draft.fleet.tires.get(serial))
  if tire.place == :scrap {
    fail error.conflict("the tire has been scrapped", code: "scrapped")
  }

  tire
}
