// The routes for plans.
import error
import json { Json }
import server/db { Tx }
import server/http
import server/row_ids
import server/verbs { Verbs }
import ./access { Crew }
import ./fleet { Code, Fleet, Position, Tire, Truck, Wheel, tire_on }
import ./plan { Move, Moves, Outcome, Pair, Refusal }
import ./records
import ./rules { Fault }
import ./search

pub fn add_routes(edit router: http.Router<Text>) {
  // In a very large mine, a search can take longer than a request's usual share of the CPU.
  router.with(http.Options { slow: :finish }, group => group.read("GET /trucks/:name/plans", offer))
  router.change("POST /plans", carry_out)
}

data Plan is Json { moves: List<Move>, changed_pairs: List<Pair>, incomplete_trucks: List<Code> }

Plan is row_ids.Searchable {
  skip moves
  skip changed_pairs
  skip incomplete_trucks
}

fn Plan.of(moves: Moves, outcome: Outcome) -> Plan {
  Plan { moves, changed_pairs: outcome.changed_pairs, incomplete_trucks: outcome.incomplete_trucks }
}

const most_offers = 10

data Wanted is http.Query { position: Position? = none }
data Offers is Json { positions: List<Position>, plans: List<Plan> }

fn offer(_: Crew, request: http.Request, name: Code, wanted: Wanted) -> Offers {
  fleet = db.snapshot(tx => records.within_reach_of(edit tx, name))
  truck = error.found(fleet.trucks.get(name))
  positions = positions_to_fill(fleet, truck, wanted.position)
  found = request.compute(() => search.best_plans(fleet, truck, positions, most_offers))
  plans = found.map(entry => {
    outcome = plan.carry_out(fleet, entry.moves) catch e {
      panic("the search proposed a plan that's refused: {as_conflict(e)}")
    }

    Plan.of(entry.moves, outcome)
  })

  Offers { positions, plans }
}

// Fails where no tire could help, so that an empty list of plans always means that nothing matches.
fn positions_to_fill(fleet: Fleet, truck: Truck, only: Position?) -> List<Position> {
  positions = Position.all.filter(position => {
    (only is none or only == position)
      and tire_on(Wheel { truck: truck.name, position }, fleet.tires) is none
  })

  if positions.is_empty() {
    fail error.conflict("no tire is missing there", code: "nothing_to_fill")
  }

  if positions.size > 3 {
    fail error.conflict(
      "three moves can't fill {positions.size} wheels, so ask for one position",
      code: "too_many_empty",
    )
  }

  if not positions.all(position => fleet.limits.has(position)) {
    fail error.conflict("{Fault.no_limits.reason}", code: "no_limits")
  }

  positions
}

data Chosen is Json { moves: Moves }

// An offer reserves nothing, so the moves are judged against the fleet as it is now.
fn carry_out(crew: Crew, edit tx: Tx, chosen: Chosen) -> Plan {
  claim before records.save(_, _, _) { plan.carry_out(moves: chosen.moves) returned _ }

  moves = chosen.moves
  (trucks, serials) = (plan.touched_trucks(moves), moves.map(move => move.tire))
  records.change(edit tx, crew, trucks, serials, (edit draft) => {
    outcome = draft.carry_out(moves) catch refusal { fail as_conflict(refusal) }
    Plan.of(moves, outcome)
  })
}

fn as_conflict(refusal: Refusal) -> error.Error {
  number = refusal.move + 1
  match refusal.cause {
    :obstacle(obstacle) => error.conflict("move {number}: {obstacle.reason}", code: "{obstacle}")
    :fault(fault) => error.conflict("move {number}: {fault.reason}", code: "{fault}")
  }
}
