// The routes for plans.
import error
import json { Json }
import server/db { Tx }
import server/http
import server/row_ids
import server/verbs { Verbs }
import ./access { Crew }
import ./fleet { Code, Tire }
import ./plan { Move, Moves, Outcome, Refusal }
import ./records

pub fn add_routes(edit router: http.Router<Text>) { router.change("POST /plans", carry_out) }

data Plan is Json { moves: List<Move>, incomplete_trucks: List<Code> }

Plan is row_ids.Searchable {
  skip moves
  skip incomplete_trucks
}

fn Plan.of(moves: Moves, outcome: Outcome) -> Plan {
  Plan { moves, incomplete_trucks: outcome.incomplete_trucks }
}

data Chosen is Json { moves: Moves }

// An offer reserves nothing, so the moves are judged against the fleet as it is now.
fn carry_out(crew: Crew, edit tx: Tx, chosen: Chosen) -> Plan {
  moves = chosen.moves
  fleet = records.part_of_fleet(edit tx, plan.touched_trucks(moves), moves.map(move => move.tire))
  outcome = plan.carry_out(fleet, moves) catch refusal { fail as_conflict(refusal) }

  // Saving them in order keeps each wheel to one tire, and gives the history an event for each.
  for move in moves {
    tire = fleet.tires.get(move.tire) else panic("a plan with an unknown tire is refused")
    (before, after) = (Tire { ..copy tire, place: move.from }, Tire { ..copy tire, place: move.to })
    records.save_tire(edit tx, crew, :moved, before, after)
  }

  Plan.of(moves, outcome)
}

fn as_conflict(refusal: Refusal) -> error.Error {
  number = refusal.move + 1
  match refusal.cause {
    :obstacle(obstacle) => error.conflict("move {number}: {obstacle.reason}", code: "{obstacle}")
    :fault(fault) => error.conflict("move {number}: {fault.reason}", code: "{fault}")
  }
}
