// Setting each position's limits.
import ../fleet { Limits }
import ../main { with_server }
import ../samples { usual_limits_at }
import ./requests { add_account, engineer, set_limits }

with main

test "only an engineer sets a position's limits, and new ones replace the old" {
  with_server(() => {
    ana = add_account("ana", "inspector")
    (front, rear) = (usual_limits_at(:front_left), usual_limits_at(:rear_left_inner))
    expect set_limits(front, by: ana).status() == 403
    expect set_limits(Limits { ..rear, max_diameter_difference_mm: 30 }).status() == 200
    expect set_limits(rear).status() == 200
    expect set_limits(front).status() == 200

    listed = ana.get("/limits")
    expect listed.int_at("items.size") == 2 and listed.int_at("items.0.min_tread_mm") == 60
    expect listed.int_at("items.1.max_diameter_difference_mm") == 20
  })
}

test "limits have to suit their position" {
  with_server(() => {
    (front, rear) = (usual_limits_at(:front_left), usual_limits_at(:rear_left_outer))
    for unsuited in [
      Limits { ..front, max_repairs: 1 },
      Limits { ..front, max_tread_difference_mm: 5 },
      Limits { ..rear, max_diameter_difference_mm: none },
    ] {
      expect set_limits(unsuited).status() == 400
    }

    fraction = `{"min_tread_mm":60.5,"max_repairs":0}`
    negative = `{"min_tread_mm":20,"max_repairs":2,"max_diameter_difference_mm":-1,"max_tread_difference_mm":15}`
    expect engineer().put("/limits/front_left", fraction).status() == 400
    expect engineer().put("/limits/rear_left_outer", negative).status() == 400
    expect engineer().put("/limits/spare", `{"min_tread_mm":60,"max_repairs":0}`).status() == 404
    expect engineer().get("/limits").int_at("items.size") == 0
  })
}
