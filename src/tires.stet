// The routes that show a tire, and that record what happens to it once it's registered.
import error
import format { Flat }
import json { Json }
import server/db { Page, Tx }
import server/http
import server/owned
import server/row_ids
import server/verbs { Verbs }
import ./access { Crew, Inspector }
import ./draft { Draft }
import ./fleet { Code, Diameter, Fleet, Place, Tire, Tread }
import ./history { Note }
import ./records { Event, PlaceKind }
import ./rules
import ./trucks { Warning }

pub fn add_routes(edit router: http.Router<Text>) {
  router.query("GET /tires", list_tires)
  router.query("GET /tires/:serial", show_tire)
  router.query("GET /tires/:serial/history", show_history)
  router.change("POST /tires/:serial/inspections", inspect)
  router.change("POST /tires/:serial/failures", report_failure)
  router.change("POST /tires/:serial/repairs", record_repair)
  router.change("POST /tires/:serial/release", release)
  router.change("POST /tires/:serial/scrap", scrap)
}

type Paging = owned.Wanted<200>
data Filter is http.Query { at: PlaceKind? = none }

fn list_tires(_: Crew, edit tx: Tx, filter: Filter, paging: Paging) -> Page<Tire> {
  records.page_of_tires(edit tx, filter.at, paging.page())
}

fn show_tire(_: Crew, edit tx: Tx, serial: Code) -> Tire { records.tire(edit tx, serial) }

fn show_history(_: Crew, edit tx: Tx, serial: Code, paging: Paging) -> Page<Event> {
  tire = records.tire(edit tx, serial)
  records.page_of_events(edit tx, tire, paging.page())
}

// ## Inspections

data Inspection is Json {
  diameter_mm: Diameter,
  tread_mm: Tread,
  note: Note?,
  confirmed: Bool = false,
}

data InspectionReply is Json { tire: Flat<Tire>, warnings: List<Warning> }
InspectionReply is row_ids.Searchable { skip warnings }

// A measurement that's believed is recorded even if it puts the tire outside its limits.
fn inspect(inspector: Inspector, edit tx: Tx, serial: Code, found: Inspection) -> InspectionReply {
  // What's saved is what was measured, and it only counts as confirmed if the inspector said so.
  claim before records.save(_, _, draft) {
    draft.writes is [:tire(write)]
      and write.after.serial == serial
      and write.after
        == Tire { ..write.before, diameter_mm: found.diameter_mm, tread_mm: found.tread_mm }
      and write.is_confirmed == found.confirmed
  }

  change_with_its_truck(edit tx, inspector.caller, serial, (edit draft, before) => {
    after = Tire { ..copy before, diameter_mm: found.diameter_mm, tread_mm: found.tread_mm }
    if rules.is_doubtful(before, after) and not found.confirmed {
      fail error.conflict(
        "the record has a diameter of {before.diameter_mm} mm and a tread of {before.tread_mm} mm, so measure again or confirm",
        code: "measurement_doubted",
      )
    }

    draft.record(:inspected, after, found.note, found.confirmed)
    InspectionReply { tire: Flat(after), warnings: warnings_at(before.place, draft.fleet) }
  })
}

// ## Failures and repairs

data DamageReport is Json { note: Note }

// The tire as it now is, and the truck that it was taken off, if any.
data DamageReply is Json { tire: Tire, incomplete_trucks: List<Code>, warnings: List<Warning> }

DamageReply is row_ids.Searchable {
  skip incomplete_trucks
  skip warnings
}

fn report_failure(crew: Crew, edit tx: Tx, serial: Code, report: DamageReport) -> DamageReply {
  change_with_its_truck(edit tx, crew, serial, (edit draft, before) => {
    after = Tire { ..copy before, place: :workshop }
    incomplete_trucks = park_if_tire_leaves(edit draft, before.place, after.place)
    draft.record(:failed, after, report.note)
    DamageReply { tire: after, incomplete_trucks, warnings: warnings_at(before.place, draft.fleet) }
  })
}

fn record_repair(
  inspector: Inspector,
  edit tx: Tx,
  serial: Code,
  report: DamageReport,
) -> DamageReply {
  change_with_its_truck(edit tx, inspector.caller, serial, (edit draft, before) => {
    after = rules.repaired(before)
      else fail error.conflict("no more repairs can be recorded", code: "too_many_repairs")
    incomplete_trucks = park_if_tire_leaves(edit draft, before.place, after.place)
    draft.record(:repaired, after, report.note)
    DamageReply { tire: after, incomplete_trucks, warnings: warnings_at(before.place, draft.fleet) }
  })
}

// Parks the truck that a tire is about to come off, and returns it, if there is one.
fn park_if_tire_leaves(edit draft: Draft, from: Place, to: Place) -> List<Code> {
  claim identical(draft.fleet.tires, old draft.fleet.tires)
  claim if from is :truck(wheel) and to != from {
    result == [wheel.truck]
      and draft.fleet.trucks.get(wheel.truck) is some(truck)
      and truck.status is :parked
  } else {
    result.is_empty() and identical(draft.fleet, old draft.fleet)
  }

  if from is :truck(wheel) and to != from {
    draft.set_status(wheel.truck, :parked)
    return [wheel.truck]
  }

  []
}

// ## Releases and scrapping

// Reads a body that may be left out. A handler that took a T would be refused an empty body, so it
// takes the `raw` bytes to see whether there are any, and `later` to read them as every route does.
fn read_if_sent<T: http.Input>(raw: http.Body, later: http.Later<T>) -> T? {
  if raw.bytes.is_empty() { none } else { later.read() }
}

data Release is Json { unrepaired: Bool = false, note: Note? }

// Returns the note of a sign-off. Any other is refused, so that the history tells the two apart.
fn Release.sign_off(self) -> Note? {
  if @unrepaired {
    return error.check_field("note", @note, "is needed for a sign-off")
  }

  if @note is not none {
    fail error.with_field(error.bad_request("is only taken with a sign-off"), "note")
  }

  none
}

fn release(
  inspector: Inspector,
  edit tx: Tx,
  serial: Code,
  raw: http.Body,
  later: http.Later<Release>,
) -> Tire {
  sign_off = (read_if_sent(raw, later) else Release { note: none }).sign_off()
  lacks_repair = records.lacks_repair(edit tx, serial)
  records.change(edit tx, inspector.caller, [], [serial], (edit draft) => {
    before = error.found(draft.fleet.tires.get(serial))
    if before.place != :workshop {
      fail error.conflict("the tire isn't in the workshop", code: "not_in_workshop")
    }

    if lacks_repair and sign_off is none {
      fail error.conflict(
        "no repair is on record since the tire failed, so record one or sign it off",
        code: "repair_not_recorded",
      )
    }

    if not lacks_repair and sign_off is not none {
      fail error.conflict(
        "the tire's repair is on record, so it needs no sign-off",
        code: "repair_recorded",
      )
    }

    after = Tire { ..copy before, place: :yard }
    draft.record(:released, after, sign_off)
    after
  })
}

data Scrapping is Json { note: Note? }

// A mounted tire is refused, so there's no truck to load.
fn scrap(
  inspector: Inspector,
  edit tx: Tx,
  serial: Code,
  raw: http.Body,
  later: http.Later<Scrapping>,
) -> Tire {
  note = read_if_sent(raw, later)?.note
  records.change(edit tx, inspector.caller, [], [serial], (edit draft) => {
    before = unscrapped_tire(draft, serial)
    if before.place is :truck(_) {
      fail error.conflict("the tire has to come off its truck first", code: "tire_mounted")
    }

    after = Tire { ..copy before, place: :scrap }
    draft.record(:scrapped, after, note)
    after
  })
}

// ## Steps that the routes share

// This is records.change for a tire that isn't scrapped, and for the truck that it's on, if any.
// `work` is also given the tire as it stands.
fn change_with_its_truck<T: Owned>(
  edit tx: Tx,
  by: Crew,
  serial: Code,
  work: pure fn(edit Draft, Tire) -> T fails error.Error,
) -> T {
  names: List<Code> = if records.tire(edit tx, serial).place is :truck(wheel) {
    [wheel.truck]
  } else {
    []
  }

  records.change(edit tx, by, names, [serial], (edit draft) => {
    before = unscrapped_tire(draft, serial)
    work(edit draft, before)
  })
}

fn unscrapped_tire(draft: Draft, serial: Code) -> Tire {
  tire = error.found(draft.fleet.tires.get(serial))
  if tire.place == :scrap {
    fail error.conflict("the tire has been scrapped", code: "scrapped")
  }

  tire
}

// The warnings for the whole truck that has this place, if it's a wheel.
fn warnings_at(place: Place, fleet: Fleet) -> List<Warning> {
  if place is :truck(wheel) { trucks.warnings_for(wheel.truck, fleet) } else { [] }
}
