// The mines that scenes start from.
import json
import server/db
import server/test_db
import ../fleet { Position, Tire }
import ../main { with_server }
import ../model { World }
import ../samples { move, on, tire, usual_limits }
import ./requests { add_truck, carry_out, engineer, inspect, register, report_failure, set_limits }

pub fn set_usual_limits() {
  for _, limits in usual_limits() { expect set_limits(limits).status() == 200 }
}

pub fn register_all(tires: [Tire]) {
  for found in tires {
    reply = register(found)
    expect reply.status() == 201 and json.decode<Tire>(reply.body) == found
    expect engineer().get("/tires/{found.serial}").body == reply.body
  }
}

// Adds a parked truck with six like tires, from NAME-1 at the front left to NAME-6 at the rear
// right.
pub fn fit_out(name: Str, diameter_mm: Int, tread_mm: Int) {
  _ = add_truck(name)
  for at, position in Position.all {
    _ = register(tire("{name}-{at + 1}", diameter_mm, tread_mm))
    expect carry_out([move("{name}-{at + 1}", :yard, on(name, position))]).status() == 200
  }
}

pub fn with_bare_truck(scene: fn()) {
  with_server(() => {
    set_usual_limits()
    _ = add_truck("T1")
    scene()
  })
}

// ## The mine in README.md's example

// T1 is parked with the tires A to F, and NEW is in the yard.
pub fn with_example(scene: fn()) {
  with_server(() => {
    set_usual_limits()
    _ = (add_truck("T1"), register(tire("NEW", 4030, 110)))
    for at, found in [
      tire("A", 3935, 62),
      tire("B", 4000, 95),
      tire("C", 3928, 58),
      tire("D", 3925, 57),
      tire("E", 3880, 35),
      tire("F", 3884, 37),
    ] {
      _ = register(found)
      expect carry_out([move(found.serial, :yard, on("T1", Position.all[at]))]).status() == 200
    }

    scene()
  })
}

// E and F are worn out, and H is in the yard.
pub fn wear_out_pair() {
  for serial in ["E", "F"] { expect inspect(serial, 3846, 18).status() == 200 }
  _ = register(tire("H", 3900, 45))
}

// E is left alone with 8 mm of tread, where it needs 20. G matches it, and H and J match each
// other.
pub fn strand_with_worn_mate() {
  expect inspect("E", 3826, 8).status() == 200
  _ = report_failure("F")
  register_all([tire("G", 3840, 21), tire("H", 3900, 45), tire("J", 3904, 47)])
}

// ## The model's mines

// Replaces what's in the database.
pub fn store(world: World) {
  with db.Pool = db.new_pool(), db.Db = test_db.of_scene() {
    db.transaction(tx => {
      tx.execute("delete from tire_event")
      tx.execute("delete from tire")
      tx.execute("delete from truck")
      tx.execute("delete from position_limit")
      for own in world.limits {
        tx.execute("""
          insert into position_limit values ({own.position}, {own.min_tread_mm}, {own.max_repairs},
            {own.max_diameter_difference_mm}, {own.max_tread_difference_mm})
          """)
      }

      for truck in world.trucks {
        tx.execute("insert into truck values ({truck.name}, {truck.tire_size}, {truck.status})")
      }

      for tire in world.tires {
        wheel = tire.place.wheel()
        place: Text = if wheel is none { "{tire.place}" } else { "truck" }
        tx.execute("""
          insert into tire values ({tire.serial}, {tire.size}, {tire.diameter_mm}, {tire.tread_mm},
            {tire.repairs}, {place}, {wheel?.truck}, {wheel?.position})
          """)
      }
    })
  }
}

pub fn expect_stored(world: World) {
  tires = json.decode<List<Tire>>(engineer().get("/tires").json_at("items"))
  expect tires == world.tires.sorted_by(tire => tire.serial[..])
  expect test_db.rows("select status from truck order by name").map(row => row[0])
    == world.trucks.map(truck => some("{truck.status}"))
}
