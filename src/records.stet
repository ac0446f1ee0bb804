// Loads and saves the fleet. Every change to a truck or a tire goes through here, so that each
// keeps the rules on a Draft, and each to a tire is in its history.
import error
import json { Json }
import sql { Row }
import server/db { Page, Tx }
import ./access { Crew, Engineer }
import ./draft { Draft, Write, is_repaired_and_steers }
import ./fleet {
  Code, Diameter, Fleet, Place, Position, RepairCount, Tire, TireSize, Tread, Truck, Wheel,
  is_keyed,
}
import ./history { EventKind, Note }
import ./limits

// A Place without its wheel.
pub type PlaceKind = yard | workshop | scrap | truck
pub PlaceKind is Row

data TireRow {
  serial: Code,
  size: TireSize,
  diameter_mm: Diameter,
  tread_mm: Tread,
  repairs: RepairCount,
  place: PlaceKind,
  truck: Code?,
  position: Position?,
}

TireRow is Row { keyed_by = ["serial"] }

fn TireRow.of(tire: Tire) -> TireRow {
  claim result.tire() == tire

  wheel = tire.place.wheel()
  TireRow {
    serial: tire.serial,
    size: tire.size,
    diameter_mm: tire.diameter_mm,
    tread_mm: tire.tread_mm,
    repairs: tire.repairs,
    place: match tire.place {
      :yard => :yard
      :workshop => :workshop
      :scrap => :scrap
      :truck(_) => :truck
    },
    truck: wheel?.truck,
    position: wheel?.position,
  }
}

fn TireRow.tire(self) -> Tire {
  place: Place = match @place {
    :yard => :yard
    :workshop => :workshop
    :scrap => :scrap
    :truck => :truck(Wheel {
      truck: @truck else panic("one_place requires a truck"),
      position: @position else panic("one_place requires a position"),
    })
  }

  Tire {
    serial: @serial,
    size: @size,
    diameter_mm: @diameter_mm,
    tread_mm: @tread_mm,
    repairs: @repairs,
    place,
  }
}

// Fails with 404 if no tire has this serial number.
pub fn tire(edit tx: Tx, serial: Code) -> Tire {
  error.found(tx.find<TireRow>(access.tires(), serial)).tire()
}

pub fn has_tire(edit tx: Tx, serial: Code) -> Bool {
  tx.find<TireRow>(access.tires(), serial) is not none
}

pub fn page_of_tires(edit tx: Tx, at: PlaceKind?, wanted: db.PageRequest) -> Page<Tire> {
  var rows = access.tires()
  if at is some(kind) { rows = rows.where("place = {kind}") }
  page = tx.page<TireRow>(rows, "serial", wanted)
  Page { items: page.items.map(row => row.tire()), next: page.next }
}

// Loads these trucks with all of their tires, and these other tires. Unknown names are left out.
pub fn part_of_fleet(edit tx: Tx, names: [Code], serials: [Code] = []) -> Fleet {
  claim if succeeds { is_keyed(result) }

  trucks = tx.all<Truck>("select * from {access.trucks()} where name = any({names})")
  tires = tx.all<TireRow>(
    "select * from {access.tires()} where truck = any({names}) or serial = any({serials})"
  )
  with_limits(edit tx, trucks, tires)
}

// Loads the parked trucks and the yard's tires of the size that this truck takes, and the truck
// itself.
pub fn within_reach_of(edit tx: Tx, name: Code) -> Fleet {
  size = error.found(tx.find<Truck>(access.trucks(), name)).tire_size
  trucks = tx.all<Truck>(
    "select * from {access.trucks()} where name = {name} or (status = 'parked' and tire_size = {size})"
  )
  names = trucks.map(truck => truck.name)
  tires = tx.all<TireRow>(
    "select * from {access.tires()} where truck = any({names}) or (place = 'yard' and size = {size})"
  )
  with_limits(edit tx, trucks, tires)
}

fn with_limits(edit tx: Tx, trucks: [Truck], tires: [TireRow]) -> Fleet {
  claim if succeeds { is_keyed(result) }

  Fleet {
    trucks: Map.of(trucks, truck => (truck.name, truck)),
    tires: Map.of(tires, row => (row.serial, row.tire())),
    limits: Map.of(limits.load(edit tx), own => (own.position, own)),
  }
}

pub fn add_truck(edit tx: Tx, by: Engineer, truck: Truck) {
  proved require truck.status is :parked  // It has no tires yet.

  if tx.find<Truck>(access.trucks(), truck.name) is not none {
    fail error.conflict("a truck has that name already", code: "name_taken")
  }

  tx.insert(access.trucks_to_add(by), truck)
}

// A new row can't undo a repair or empty a wheel, so only one of a Draft's rules is at stake here.
pub fn add_tire(edit tx: Tx, by: Crew, tire: Tire) {
  proved require not is_repaired_and_steers(tire)

  tx.insert(access.tires_for(by), TireRow.of(tire))
  add_event(edit tx, by, :registered, tire, none)
}

// Loads as `part_of_fleet` does, and saves what `work` makes of that, unless it fails. `work` is
// pure, so nothing else can be written between the load and the save.
pub fn change<T: Owned>(
  edit tx: Tx,
  by: Crew,
  names: [Code],
  serials: [Code],
  work: pure fn(edit Draft) -> T fails error.Error,
) -> T {
  var draft = Draft(part_of_fleet(edit tx, names, serials))
  answer = work(edit draft)
  save(edit tx, by, draft)
  answer
}

fn save(edit tx: Tx, by: Crew, draft: Draft) {
  // Each write is made once, in order.
  claim before save_write(_, _, write) { draft.writes.get(save_write.calls.size) == some(write) }
  claim if succeeds { save_write.calls.size == draft.writes.size }

  for write in draft.writes { save_write(edit tx, by, write) }
}

fn save_write(edit tx: Tx, by: Crew, write: Write) {
  match write {
    :truck(before, after) => tx.save(access.trucks_for(by), before, after)
    :tire(tire) => {
      tx.save(access.tires_for(by), TireRow.of(tire.before), TireRow.of(tire.after))
      add_event(edit tx, by, tire.kind, tire.after, tire.note)
    }
  }
}

// ## History

// `tire` is as the event left it. `note` isn't a Note, since an old one may be blank.
pub data Event is Json { kind: EventKind, at: Moment, account_id: Int, note: Text?, tire: Tire }

data NewEvent is Row { kind: EventKind, account_id: Int, note: Text?, tire: TireRow }
data EventRow is Row { id: Int, at: Moment, event: NewEvent }

fn add_event(edit tx: Tx, by: Crew, kind: EventKind, tire: Tire, note: Note?) {
  account_id = by.id.to_int() else panic("sign_in gives each caller their account's id")
  tx.insert(access.events_for(by), NewEvent { kind, account_id, note, tire: TireRow.of(tire) })
}

// Whether the tire has failed, with no repair on record after its latest failure.
pub fn lacks_repair(edit tx: Tx, serial: Code) -> Bool {
  latest = tx.one<EventKind>("""
    select kind from {access.events()} where serial = {serial} and kind in ('failed', 'repaired')
    order by id desc limit 1
    """)
  latest == :failed
}

// The latest event comes first.
pub fn page_of_events(edit tx: Tx, tire: Tire, wanted: db.PageRequest) -> Page<Event> {
  page = tx.page<EventRow>(access.events().where("serial = {tire.serial}"), "id desc", wanted)
  items = page.items.map(row => Event {
    kind: row.event.kind,
    at: row.at,
    account_id: row.event.account_id,
    note: row.event.note,
    tire: row.event.tire.tire(),
  })

  Page { items, next: page.next }
}
