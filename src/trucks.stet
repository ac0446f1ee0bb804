// The routes for trucks.
import error
import json { Json }
import server/db { Tx }
import server/http { Created }
import server/verbs { Verbs }
import ./access { Engineer }
import ./fleet { Code, TireSize, Truck }

pub fn add_routes(edit router: http.Router<Text>) { router.change("POST /trucks", add_truck) }

data NewTruck is Json { name: Code, tire_size: TireSize }

// A new truck has no tires, so it starts parked.
fn add_truck(engineer: Engineer, edit tx: Tx, new: NewTruck) -> Created<Truck> {
  Created(
    tx.execute_one<Truck>("""
      insert into {access.trucks_to_add(engineer)} (name, tire_size, status)
      values ({new.name}, {new.tire_size}, 'parked')
      on conflict (name) do nothing returning *
      """)
      else fail error.conflict("a truck has that name already", code: "name_taken")
  )
}
