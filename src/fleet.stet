// The mine's trucks and tires, as plain values.
import json { Json }
import sql { Row }
import server/row_ids

// A truck's name or a tire's serial number. Lower case is refused, so that one tire
// can't be registered under two spellings.
pub type Code = Text where is_code(it), "must be 1 to 40 of A-Z, 0-9, - and ., and not start with ."
pub type TireSize = Text where is_tire_size(it), "must be 1 to 40 of A-Z, 0-9, -, . and /"

fn is_code(text: Str) -> Bool {
  is_tire_size(text) and not text.has('/') and not text.starts_with(".")
}

fn is_tire_size(text: Str) -> Bool {
  1 <= text.size <= 40 and text.bytes.all(c => c is 'A'..='Z' | '0'..='9' | '-' | '.' | '/')
}

pub type Status = parked | working
pub Status is Json
pub Status is Row

pub data Truck { name: Code, tire_size: TireSize, status: Status }
pub Truck is Json
pub Truck is Row { keyed_by = ["name"] }

// Trucks and tires are never deleted, so a repeated reply can't show one that's gone.
pub Truck is row_ids.Searchable {
  skip name
  skip tire_size
}

// Left and right are as the driver sees them.
pub table Position | steers: Bool {
  front_left       | true
  front_right      | true
  rear_left_outer  | false
  rear_left_inner  | false
  rear_right_inner | false
  rear_right_outer | false
}

pub Position is Json
pub Position is Row

// The other position of a rear pair. A front tire runs alone.
pub table Position.mate(self) -> Position? {
  :front_left or :front_right => none
  :rear_left_outer            => :rear_left_inner
  :rear_left_inner            => :rear_left_outer
  :rear_right_inner           => :rear_right_outer
  :rear_right_outer           => :rear_right_inner
}

// Lengths are in whole millimeters. The largest haul truck tires are a little over 4 m across, with
// about 120 mm of tread.
pub type Diameter = Int where 1 <= it <= 10_000
pub type Tread = Int where 0 <= it <= 500
pub type Difference = Int where 0 <= it <= 10_000
pub type RepairCount = Int where 0 <= it <= 1_000

// What a tire has to meet to go on a position. Only rear positions have the two differences.
pub data Limits is Json, Row {
  position: Position,
  min_tread_mm: Tread,
  max_repairs: RepairCount,
  max_diameter_difference_mm: Difference?,
  max_tread_difference_mm: Difference?,
}

// One position on one truck.
pub data Wheel { truck: Code, position: Position }

// A tire in the yard is ready to use. One in the workshop isn't, until an inspector releases it.
pub type Place = yard | workshop | scrap | truck(Wheel)
pub Place is Json { tag = :member("at") }

pub fn Place.wheel(self) -> Wheel? {
  if self is :truck(wheel) { wheel } else { none }
}

// The diameter and the tread are the latest that were recorded.
pub data Tire is Json {
  serial: Code,
  size: TireSize,
  diameter_mm: Diameter,
  tread_mm: Tread,
  repairs: RepairCount,
  place: Place,
}

pub Tire is row_ids.Searchable {
  skip serial
  skip size
  skip place
}

// Some or all of the fleet at one moment. Trucks are found by name, and tires by serial number.
pub data Fleet { trucks: Map<Code, Truck>, tires: Map<Code, Tire>, limits: Map<Position, Limits> }

pub fn tire_on(wheel: Wheel, tires: Map<Code, Tire>) -> Tire? {
  for _, tire in tires {
    if tire.place == :truck(wheel) { return tire }
  }

  none
}

// ## Terms for claims

pub spec fn is_keyed(fleet: Fleet) -> Bool {
  (every name, truck in fleet.trucks { truck.name == name })
    and every serial, tire in fleet.tires { tire.serial == serial }
}

pub spec fn has_rows(stored: Fleet, part: Fleet) -> Bool {
  (every name, truck in part.trucks { stored.trucks.get(name) == some(truck) })
    and every serial, tire in part.tires { stored.tires.get(serial) == some(tire) }
}

// What records.part_of_fleet returns, if the database holds `stored`. A proof can't see into SQL,
// so this is what the proofs take on trust.
pub spec fn is_loaded(part: Fleet, stored: Fleet, names: [Code], serials: [Code]) -> Bool {
  has_rows(stored, part)
    and identical(part.limits, stored.limits)
    and (every name in names { part.trucks.get(name) == stored.trucks.get(name) })
    and every serial, tire in stored.tires {
      if serials.has(serial) or (tire.place is :truck(wheel) and names.has(wheel.truck)) {
        part.tires.has(serial)
      }
    }
}
