// The routes for plans.
import error
import json { Json }
import server/db { Tx }
import server/http
import server/row_ids
import server/verbs { Verbs }
import ./access { Crew }
import ./condition
import ./draft { saves_steps }
import ./fleet { Code, Fleet, Position, Tire, Truck, Wheel, is_loaded, tire_on }
import ./plan { Move, Outcome, Pair, Plan, Refusal, Removal }
import ./records
import ./rules { Fault }
import ./search

pub fn add_routes(edit router: http.Router<Text>) {
  // In a very large mine, a search can take longer than a request's usual share of the CPU.
  router.with(http.Options { slow: :finish }, group => {
    group.read("GET /trucks/:name/plans", offer)
    group.read("GET /trucks/:name/changes", offer_changes)
  })

  router.change("POST /plans", carry_out)
}

data PlanReply is Json {
  removals: List<Removal>,
  moves: List<Move>,
  changed_pairs: List<Pair>,
  incomplete_trucks: List<Code>,
}

PlanReply is row_ids.Searchable {
  skip removals
  skip moves
  skip changed_pairs
  skip incomplete_trucks
}

fn PlanReply.of(accepted: Plan, outcome: Outcome) -> PlanReply {
  PlanReply {
    removals: accepted.removals,
    moves: accepted.moves,
    changed_pairs: outcome.changed_pairs,
    incomplete_trucks: outcome.incomplete_trucks,
  }
}

const most_offers = 10

data Wanted is http.Query { position: Position? = none }
data Offers is Json { positions: List<Position>, plans: List<PlanReply> }

fn offer(_: Crew, request: http.Request, name: Code, wanted: Wanted) -> Offers {
  fleet = db.snapshot(tx => records.within_reach_of(edit tx, name))
  truck = error.found(fleet.trucks.get(name))
  positions = positions_to_fill(fleet, truck, wanted.position)
  found = request.compute(() => search.best_plans(fleet, truck, positions, most_offers))
  Offers { positions, plans: found.map(entry => as_offer(entry.plan, fleet, [])) }
}

fn offer_changes(_: Crew, request: http.Request, name: Code, wanted: Wanted) -> Offers {
  var fleet = db.snapshot(tx => records.within_reach_of(edit tx, name))
  truck = Truck { ..error.found(fleet.trucks.get(name)), status: :parked }
  fleet.trucks[name] = truck

  only = wanted.position
  asked = Position.all
    .filter(position => only is none or only == position or only == position.mate())
    .map(position => Wheel { truck: name, position })
  positions = positions_to_change(fleet, truck, asked)
  found = request.compute(() => search.best_changes(fleet, truck, positions, most_offers))
  Offers { positions, plans: found.map(entry => as_offer(entry.plan, fleet, asked)) }
}

// The search isn't proved, so this checks that its plan is accepted, and mends these wheels.
fn as_offer(found: Plan, fleet: Fleet, to_mend: [Wheel]) -> PlanReply {
  outcome = plan.carry_out(fleet, found) catch e {
    panic("the search proposed a plan that's refused: {as_conflict(e, found)}")
  }

  after = Fleet { trucks: fleet.trucks, tires: outcome.tires, limits: fleet.limits }
  if to_mend.any(wheel => condition.needs_work(wheel, after)) {
    panic("the search proposed a change that leaves a wheel needing work")
  }

  PlanReply.of(found, outcome)
}

// Fails where no tire could help, so that an empty list of plans always means that nothing matches.
fn positions_to_fill(fleet: Fleet, truck: Truck, only: Position?) -> List<Position> {
  positions = Position.all.filter(position => {
    (only is none or only == position)
      and tire_on(Wheel { truck: truck.name, position }, fleet.tires) is none
  })

  if positions.is_empty() {
    fail error.conflict("no tire is missing there", code: "nothing_to_fill")
  }

  if positions.size > 3 {
    fail error.conflict(
      "three moves can't fill {positions.size} wheels, so ask for one position",
      code: "too_many_empty",
    )
  }

  check_limits_are_set(fleet, positions)
  positions
}

fn positions_to_change(fleet: Fleet, truck: Truck, asked: [Wheel]) -> List<Position> {
  positions = asked.filter(wheel => condition.needs_work(wheel, fleet)).map(wheel => wheel.position)
  if positions.is_empty() {
    fail error.conflict("no wheel there is empty or shows a fault", code: "nothing_to_change")
  }

  if search.ways_to_lift(fleet, truck, positions).is_empty() {
    fail error.conflict(
      "more than three wheels need another tire, so ask for one position",
      code: "too_many_wheels",
    )
  }

  check_limits_are_set(fleet, positions)
  positions
}

fn check_limits_are_set(fleet: Fleet, positions: [Position]) {
  if not positions.all(position => fleet.limits.has(position)) {
    fail error.conflict("{Fault.no_limits.reason}", code: "no_limits")
  }
}

// An offer reserves nothing, so the plan is judged against the fleet as it is now.
fn carry_out(crew: Crew, edit tx: Tx, chosen: Plan) -> PlanReply {
  // Nothing is saved unless the whole fleet allows the plan, and then it's just its steps.
  claim before records.save(_, _, draft) {
    last records.part_of_fleet(_, names, serials) returned loaded and every stored: Fleet {
      if is_loaded(loaded, stored, names, serials) {
        plan.is_allowed(stored, chosen.steps())
          and saves_steps(stored, draft.writes, chosen.steps())
      }
    }
  }

  // A plan that the whole fleet allows is never refused.
  claim after records.part_of_fleet(_, names, serials) returned loaded {
    every stored: Fleet {
      if is_loaded(loaded, stored, names, serials) and plan.is_allowed(stored, chosen.steps()) {
        records.save called
      }
    }
  }

  // The reply is true of the whole fleet.
  claim if succeeds {
    records.save returned _ and result.moves == chosen.moves and result.removals == chosen.removals
  }

  claim if succeeds {
    last records.part_of_fleet(_, names, serials) returned loaded and every stored: Fleet {
      if is_loaded(loaded, stored, names, serials) {
        plan.reports(result.changed_pairs, result.incomplete_trucks, stored, chosen.steps())
      }
    }
  }

  steps = chosen.steps()
  (trucks, serials) = (plan.touched_trucks(steps), steps.map(step => step.tire))
  records.change(edit tx, crew, trucks, serials, (edit draft) => {
    spec loaded = draft.fleet

    // This is why the part that's loaded gives the same answers as the whole fleet.
    prove plan.are_enough(trucks, serials, steps)
    prove every stored: Fleet {
      if is_loaded(loaded, stored, trucks, serials) {
        plan.is_allowed(loaded, steps) == plan.is_allowed(stored, steps)
      }
    } by {
      plan.part_decides(loaded, stored, trucks, serials, steps)
    }

    outcome = draft.carry_out(chosen) catch refusal { fail as_conflict(refusal, chosen) }

    prove every stored: Fleet {
      if is_loaded(loaded, stored, trucks, serials) {
        plan.reports(outcome.changed_pairs, outcome.incomplete_trucks, stored, steps)
      }
    } by {
      plan.part_reports(loaded, stored, trucks, serials, steps, outcome)
    }

    PlanReply.of(chosen, outcome)
  })
}

fn as_conflict(refusal: Refusal, refused: Plan) -> error.Error {
  steps = refused.steps()
  (kind, number) = (steps[refusal.step].kind, steps[refusal.step].number)
  match refusal.cause {
    :obstacle(obstacle) => error.conflict("{kind} {number}: {obstacle.reason}", code: "{obstacle}")
    :fault(fault) => error.conflict("{kind} {number}: {fault.reason}", code: "{fault}")
    // The message is logged too. That's safe, since a serial number is a Code and no secret.
    :unsound_mate(serial, fault) => error.conflict(
      error.any_text("{kind} {number}: the mate {serial} can't stay: {fault.reason}"),
      code: "{fault}",
    )
  }
}
