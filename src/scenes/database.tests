// What the database refuses from any writer, and what's loaded from it.
import error
import random
import server/db
import server/test_db
import ../fleet { Code, Position, Tire }
import ../main { with_server }
import ../random_mines { random_world }
import ../records
import ../samples { move, on, tire }
import ./mines { register_all, set_usual_limits, store }
import ./requests {
  add_truck, carry_out, record_repair, register, release, report_failure, sign_off,
}

with main

fn mount_unchecked(serial: Str, position: Position) {
  db.transaction(
    tx => tx.must_change(
      "update tire set place = 'truck', truck = 'T1', position = {position} where serial = {serial}"
    )
  )
}

test "the database refuses a write that would break a rule" {
  with_server(() => {
    set_usual_limits()
    _ = add_truck("T1")
    register_all([tire("A", 3900, 70), tire("B", 3921, 70, repairs: 1)])
    expect carry_out([move("A", :yard, on("T1", :rear_left_outer))]).status() == 200

    with db.Pool = db.new_pool(), db.Db = test_db.of_scene() {
      expect mount_unchecked("B", :front_left) fails error.Error {
        cause: :constraint("repaired_never_steers"),
        ..,
      }

      expect mount_unchecked("B", :rear_left_outer) fails error.Error {
        cause: :duplicate("one_tire_per_wheel"),
        ..,
      }

      expect mount_unchecked("B", :rear_left_inner) fails error.Error { status: 500, .. }
      mount_unchecked("B", :rear_right_inner)
      expect db.transaction(
        tx => tx.execute("update truck set status = 'working'")
      ) fails error.Error { status: 500, .. }
    }
  })
}

test "the database refuses a tire that's just outside its limits, and takes one that's at them" {
  with_server(() => {
    set_usual_limits()
    _ = add_truck("T1")
    register_all([
      tire("A", 3900, 70),
      Tire { ..tire("SMALL", 3900, 70), size: "53/80R63" },
      tire("DEEP", 3900, 86),
      tire("SHALLOW", 3900, 54),
      tire("NEAR", 3920, 55),
      tire("WORN", 3900, 19),
      tire("PATCHED", 3900, 20, repairs: 3),
      tire("EDGE", 3900, 20, repairs: 2),
    ])
    expect carry_out([move("A", :yard, on("T1", :rear_left_outer))]).status() == 200

    refused: List<(Text, Position)> = [
      ("DEEP", :rear_left_inner),
      ("SHALLOW", :rear_left_inner),
      ("SMALL", :rear_right_inner),
      ("WORN", :rear_right_inner),
      ("PATCHED", :rear_right_inner),
      ("NEAR", :front_left),
    ]

    with db.Pool = db.new_pool(), db.Db = test_db.of_scene() {
      for (serial, position) in refused {
        expect mount_unchecked(serial, position) fails error.Error { status: 500, .. }
      }

      mount_unchecked("NEAR", :rear_left_inner)
      mount_unchecked("EDGE", :rear_right_inner)
    }
  })
}

test "the database keeps a failed tire out of use until it's repaired or signed off" {
  with_server(() => {
    set_usual_limits()
    _ = (add_truck("T1"), register(tire("A", 4000, 100)))
    expect record_repair("A").status() == 200
    _ = report_failure("A")
    expect release("A", sign_off).status() == 200
    _ = report_failure("A")

    with db.Pool = db.new_pool(), db.Db = test_db.of_scene() {
      expect db.transaction(tx => tx.execute("update tire set place = 'yard'")) fails error.Error {
        status: 500,
        ..,
      }

      expect mount_unchecked("A", :rear_left_outer) fails error.Error { status: 500, .. }
      expect record_repair("A").status() == 200
      mount_unchecked("A", :rear_left_outer)
    }
  })
}

// The proofs take this on trust, as fleet.is_loaded.
test "a part of the fleet has the trucks and tires that are named, and all of those trucks' tires" {
  with_server(() => {
    var rng = random.new(6)
    for _ in 0..20 {
      world = random_world(edit rng, truck_count: 5)
      store(world)
      names = List.filled_by(rng.below(7), _ => Code("T{rng.below(6)}"))
      serials = List.filled_by(rng.below(4), _ => Code("{rng.below(world.tires.size + 2)}"))

      var expected = world.fleet()
      expected.trucks.retain((name, _) => names.has(name))
      expected.tires.retain((serial, tire) => {
        serials.has(serial) or (tire.place is :truck(wheel) and names.has(wheel.truck))
      })

      with db.Pool = db.new_pool(), db.Db = test_db.of_scene() {
        expect db.snapshot(tx => records.part_of_fleet(edit tx, names, serials)) == expected
      }
    }
  })
}
