// The routes by which the fleet engineer sets the limits for each wheel position.
import error
import json { Json }
import server/db { Tx }
import server/http
import server/verbs { Verbs }
import ./access { Crew, Engineer }
import ./fleet { Limits, Position, RepairCount, Tread, Difference }

pub fn add_routes(edit router: http.Router<Text>) {
  router.query("GET /limits", list_limits)
  router.change("PUT /limits/:position", set_limits)
}

// A position whose limits haven't been set is left out.
pub fn load(edit tx: Tx) -> List<Limits> {
  tx.all<Limits>("select * from {access.limits()}").sorted_by(limits => Int(limits.position))
}

data AllLimits is Json { items: List<Limits> }

fn list_limits(_: Crew, edit tx: Tx) -> AllLimits { AllLimits { items: load(edit tx) } }

data NewLimits is Json {
  min_tread_mm: Tread,
  max_repairs: RepairCount,
  max_diameter_difference_mm: Difference?,
  max_tread_difference_mm: Difference?,
}

fn set_limits(engineer: Engineer, edit tx: Tx, position: Position, new: NewLimits) -> Limits {
  differences = [new.max_diameter_difference_mm, new.max_tread_difference_mm]
  if position.steers {
    error.check(new.max_repairs == 0, "max_repairs must be 0 on a steering axle")
    error.check(differences.all(mm => mm is none), "a front tire isn't part of a pair")
  } else {
    error.check(
      differences.all(mm => mm is not none),
      "a rear position needs max_diameter_difference_mm and max_tread_difference_mm",
    )
  }

  limits = Limits {
    position,
    min_tread_mm: new.min_tread_mm,
    max_repairs: new.max_repairs,
    max_diameter_difference_mm: new.max_diameter_difference_mm,
    max_tread_difference_mm: new.max_tread_difference_mm,
  }

  rows = access.limits_for(engineer)
  tx.execute("delete from {rows} where position = {position}")
  tx.insert(rows, limits)
  limits
}
