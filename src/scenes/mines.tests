// The mines that scenes start from.
import json
import ../fleet { Position, Tire }
import ../main { with_server }
import ../samples { move, on, tire, usual_limits }
import ./requests { add_truck, carry_out, engineer, inspect, register, report_failure, set_limits }

pub fn set_usual_limits() {
  for _, limits in usual_limits() { expect set_limits(limits).status() == 200 }
}

pub fn register_all(tires: [Tire]) {
  for found in tires {
    reply = register(found)
    expect reply.status() == 201 and json.decode<Tire>(reply.body) == found
    expect engineer().get("/tires/{found.serial}").body == reply.body
  }
}

// Adds a parked truck with six like tires, from NAME-1 at the front left to NAME-6 at the rear
// right.
pub fn fit_out(name: Str, diameter_mm: Int, tread_mm: Int) {
  _ = add_truck(name)
  for at, position in Position.all {
    _ = register(tire("{name}-{at + 1}", diameter_mm, tread_mm))
    expect carry_out([move("{name}-{at + 1}", :yard, on(name, position))]).status() == 200
  }
}

pub fn with_bare_truck(scene: fn()) {
  with_server(() => {
    set_usual_limits()
    _ = add_truck("T1")
    scene()
  })
}

// ## The mine in README.md's example

// T1 has the tires A to F, and NEW is in the yard.
pub fn with_example(scene: fn()) {
  with_server(() => {
    set_usual_limits()
    _ = (add_truck("T1"), register(tire("NEW", 4030, 110)))
    for at, found in [
      tire("A", 3935, 62),
      tire("B", 4000, 95),
      tire("C", 3928, 58),
      tire("D", 3925, 57),
      tire("E", 3880, 35),
      tire("F", 3884, 37),
    ] {
      _ = register(found)
      expect carry_out([move(found.serial, :yard, on("T1", Position.all[at]))]).status() == 200
    }

    scene()
  })
}

// E and F are worn out, and H is in the yard.
pub fn wear_out_pair() {
  for serial in ["E", "F"] { expect inspect(serial, 3846, 18).status() == 200 }
  _ = register(tire("H", 3900, 45))
}

// E is left alone with 8 mm of tread, where it needs 20. G matches it, and H and J match each
// other.
pub fn strand_with_worn_mate() {
  expect inspect("E", 3826, 8).status() == 200
  _ = report_failure("F")
  register_all([tire("G", 3840, 21), tire("H", 3900, 45), tire("J", 3904, 47)])
}
