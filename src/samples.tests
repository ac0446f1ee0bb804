// Trucks, tires, limits and plans that several modules' tests share.
import ./fleet { Fleet, Limits, Place, Position, Status, Tire, Truck, Wheel }
import ./plan { Move, Removal }

pub const size: Str = "59/80R63"

// A front tire needs 60 mm of tread. A rear one needs 20 mm and at most 2 repairs, and its pair may
// differ by 20 mm in diameter and 15 mm in tread.
pub fn usual_limits_at(position: Position) -> Limits {
  Limits {
    position,
    min_tread_mm: if position.steers { 60 } else { 20 },
    max_repairs: if position.steers { 0 } else { 2 },
    max_diameter_difference_mm: if position.steers { none } else { 20 },
    max_tread_difference_mm: if position.steers { none } else { 15 },
  }
}

pub fn usual_limits() -> Map<Position, Limits> {
  Map.of(Position.all, position => (position, usual_limits_at(position)))
}

pub fn on(truck: Str, position: Position) -> Place { :truck(Wheel { truck, position }) }

pub fn tire(
  serial: Str,
  diameter_mm: Int,
  tread_mm: Int,
  repairs: Int = 0,
  place: Place = :yard,
) -> Tire {
  Tire { serial, size, diameter_mm, tread_mm, repairs, place }
}

pub fn empty_fleet() -> Fleet {
  Fleet { trucks: Map(), tires: Map(), limits: usual_limits() }
}

pub fn add(edit fleet: Fleet, tire: Tire) { fleet.tires[tire.serial] = tire }

// Adds a truck with like tires on all of its wheels but the `empty` ones. Their serial numbers go
// by position, from NAME-1 at the front left to NAME-6 at the rear right.
pub fn add_truck(
  edit fleet: Fleet,
  name: Str,
  diameter_mm: Int,
  tread_mm: Int,
  empty: [Position] = [],
  status: Status = :parked,
) {
  fleet.trucks[name] = Truck { name, tire_size: size, status }
  for at, position in Position.all {
    if empty.has(position) { continue }
    add(edit fleet, tire("{name}-{at + 1}", diameter_mm, tread_mm, place: on(name, position)))
  }
}

pub fn move(tire: Str, from: Place, to: Place) -> Move { Move { tire, from, to } }

pub fn removal(tire: Str, position: Position) -> Removal {
  Removal { tire, from: on("T1", position) }
}

// Shows a plan as its removals, and then where each move puts its tire, as in "-E K>T1-5".
pub fn outline(removals: [Removal], moves: [Move]) -> Text {
  destinations = moves.map(move => match move.to {
    :truck(wheel) => "{move.tire}>{wheel.truck}-{Int(wheel.position) + 1}"
    else => "{move.tire}>yard"
  })

  (removals.map(removal => "-{removal.tire}") + destinations).join(" ")
}
