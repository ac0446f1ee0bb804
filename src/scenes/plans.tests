// Carrying out a plan.
import json
import random
import tasks
import ../fleet { Place, Position, Tire }
import ../main { with_server }
import ../model { World }
import ../plan { Move, Removal }
import ../random_mines { random_world }
import ../samples { move, on, removal, tire }
import ./mines {
  fit_out, register_all, set_usual_limits, store, strand_with_worn_mate, wear_out_pair,
  with_example,
}
import ./replies { PlanReply, blame, conflict_code, kinds_in_history, offers_in, place_of }
import ./requests {
  add_account, add_truck, carry_out, engineer, inspect, plans_for, record_repair, register,
  report_failure, set_status,
}

with main

test "a plan is saved whole or not at all" {
  with_server(() => {
    (outer, inner) = (on("T1", :rear_left_outer), on("T1", :rear_left_inner))
    _ = add_truck("T1")
    register_all([tire("A", 3950, 70), tire("B", 3971, 70), tire("C", 3970, 70)])
    expect carry_out([move("A", :yard, outer)]).text_at("code") == "no_limits"

    set_usual_limits()
    refused = carry_out([move("A", :yard, outer), move("B", :yard, inner)])
    expect refused.status() == 409 and refused.text_at("code") == "diameters_differ"
    expect refused.text_at("error") == "move 1: the pair's diameters are too far apart"
    expect place_of("A") == :yard and place_of("B") == :yard

    done =
      carry_out([move("A", :yard, outer), move("C", :yard, inner)], by: add_account("beto", "crew"))
    expect done.json_at("incomplete_trucks") == `["T1"]`
    expect place_of("A") == outer and place_of("C") == inner
    expect engineer().get("/tires/C/history").text_at("items.0.kind") == "moved"

    // The tire that's on the truck already counts, though the plan doesn't name it.
    swap = [move("C", inner, :yard), move("B", :yard, inner)]
    expect carry_out(swap).text_at("code") == "diameters_differ"
  })
}

test "a plan has one to three moves, and may be mismatched between them" {
  with_server(() => {
    set_usual_limits()
    (outer, inner) = (on("T1", :rear_left_outer), on("T1", :rear_left_inner))
    _ = add_truck("T1")
    register_all([tire("A", 3900, 70), tire("B", 4000, 70), tire("C", 4000, 70)])
    expect carry_out([move("A", :yard, outer)]).status() == 200

    moves: List<Move> = [move("B", :yard, inner), move("A", outer, :yard), move("C", :yard, outer)]
    expect carry_out([]).status() == 400
    expect carry_out(moves + [move("A", :yard, on("T1", :front_left))]).status() == 400

    // `removals` may be left out.
    expect engineer().post("/plans", json.object().put("moves", moves).finish()).status() == 200
    expect place_of("A") == :yard
  })
}

test "two tires swap wheels by way of the yard, and the history has each move" {
  with_server(() => {
    set_usual_limits()
    fit_out("T1", 3950, 70)
    (front, rear) = (on("T1", :front_left), on("T1", :rear_right_outer))
    swap = [move("T1-6", rear, :yard), move("T1-1", front, rear), move("T1-6", :yard, front)]
    expect carry_out(swap).json_at("incomplete_trucks") == "[]"
    expect place_of("T1-6") == front and place_of("T1-1") == rear

    history = engineer().get("/tires/T1-6/history")
    expect [0, 1, 2].map(at => json.decode<Place>(history.json_at("items.{at}.tire.place")))
      == [front, :yard, rear]
  })
}

test "a swap that's refused names the move that makes the bad pair" {
  with_server(() => {
    set_usual_limits()
    fit_out("T1", 3950, 70)
    _ = inspect("T1-3", 3935, 70)
    _ = inspect("T1-5", 3965, 70)

    // T1-6 would match T1-4 on the left, but T1-3 is 30 mm smaller than T1-5 on the right.
    (left, right) = (on("T1", :rear_left_outer), on("T1", :rear_right_outer))
    swap = [move("T1-3", left, :yard), move("T1-6", right, left), move("T1-3", :yard, right)]
    expect carry_out(swap).text_at("error") == "move 3: the pair's diameters are too far apart"
  })
}

test "a plan that keeps a worn-out mate is refused, and a mate that's at its limit may stay" {
  with_example(() => {
    strand_with_worn_mate()
    moves: List<Move> = [move("G", :yard, on("T1", :rear_right_outer))]
    before = engineer().get("/tires")
    refused = carry_out(moves)
    expect refused.status() == 409 and refused.text_at("code") == "too_worn"
    expect refused.text_at("error")
      == "move 1: the mate E can't stay: the tire has less tread than this position needs"
    expect engineer().get("/tires").body == before.body

    expect inspect("E", 3826, 20, confirmed: true).status() == 200
    expect plans_for("T1").json_at("plans.0.moves") == json.encode(moves)
    expect carry_out(moves).json_at("changed_pairs")
      == `[{"truck":"T1","tires":["E","G"],"diameter_difference_mm":14,"tread_difference_mm":1}]`
  })
}

test "a mate with too many repairs gets no new partner, but may be taken off" {
  with_example(() => {
    for _ in 0..3 { expect record_repair("E").status() == 200 }
    _ = (report_failure("F"), register(tire("H", 3900, 45)))
    expect plans_for("T1").json_at("plans") == "[]"

    refused = carry_out([move("H", :yard, on("T1", :rear_right_outer))])
    expect refused.status() == 409 and refused.text_at("code") == "too_many_repairs"
    taken_off = carry_out([move("E", on("T1", :rear_right_inner), :yard)])
    expect taken_off.json_at("incomplete_trucks") == `["T1"]`
  })
}

// ## Removals

test "removals come before the moves, and are in the reply and the history" {
  with_example(() => {
    wear_out_pair()
    expect inspect("A", 3904, 47).status() == 200
    removals: List<Removal> = [
      removal("A", :front_left),
      removal("E", :rear_right_inner),
      removal("F", :rear_right_outer),
    ]
    done = carry_out(
      [
        move("H", :yard, on("T1", :rear_right_inner)),
        move("A", :yard, on("T1", :rear_right_outer)),
        move("NEW", :yard, on("T1", :front_left)),
      ],
      removals,
    )

    expect done.json_at("removals") == json.encode(removals) and done.int_at("moves.size") == 3
    expect done.json_at("incomplete_trucks") == "[]" and place_of("E") == :yard
    expect kinds_in_history("E")[0] == "removed"
    expect kinds_in_history("A")[..2] == ["moved", "removed"]
  })
}

test "a plan has at most three removals, each from a wheel, and still needs a move" {
  with_example(() => {
    wear_out_pair()
    (e, mount) = (removal("E", :rear_right_inner), move("H", :yard, on("T1", :rear_right_inner)))
    expect carry_out([mount], removals: [e, e, e, e]).status() == 400
      and carry_out([], removals: [e]).status() == 400
    for place in ["yard", "workshop", "scrap", "truck"] {
      body = `{"removals":[{"tire":"E","from":{"at":"`
        + place
        + `"}}],"moves":[`
        + json.encode(mount)
        + `]}`
      expect engineer().post("/plans", body).status() == 400
    }
  })
}

test "removals are refused in turn, then moves, pairs and mates, and last a wheel that's left empty" {
  with_example(() => {
    wear_out_pair()
    _ = register(tire("G", 3850, 20))
    (b, e, f) =
      (removal("B", :front_right), removal("E", :rear_right_inner), removal("F", :rear_right_outer))
    (inner, outer) = (on("T1", :rear_right_inner), on("T1", :rear_right_outer))
    (mount, ghost) = (move("H", :yard, inner), move("GHOST", :yard, outer))
    (tires, history) = (engineer().get("/tires"), kinds_in_history("E"))

    _ = set_status("T1", "working")
    expect blame(carry_out([mount], removals: [b])) == "removal 1 truck_working"
    _ = set_status("T1", "parked")
    expect blame(carry_out([mount], removals: [removal("GHOST", :front_left), b]))
      == "removal 1 unknown_tire"
    expect blame(carry_out([mount], removals: [b, removal("GHOST", :front_left)]))
      == "removal 1 no_fault"
    expect blame(carry_out([mount], removals: [removal("B", :front_left)]))
      == "removal 1 tire_elsewhere"
    expect blame(carry_out([mount], removals: [e, e])) == "removal 2 tire_elsewhere"
    expect blame(carry_out([ghost], removals: [e, f, b])) == "removal 3 no_fault"
    expect blame(carry_out([mount, ghost], removals: [e, f])) == "move 2 unknown_tire"
    expect blame(carry_out([mount], removals: [e])) == "move 1 diameters_differ"
    expect blame(carry_out([move("G", :yard, inner)], removals: [e])) == "move 1 too_worn"
    expect blame(carry_out([mount], removals: [e, f])) == "removal 2 wheel_left_empty"
    expect blame(carry_out([mount, move("H", inner, :yard)], removals: [e, f]))
      == "removal 1 wheel_left_empty"
    expect engineer().get("/tires").body == tires.body and kinds_in_history("E") == history
  })
}

test "a refusal numbers the removals from 1, and the moves from 1 again" {
  with_example(() => {
    expect inspect("A", 3929, 59).status() == 200 and inspect("E", 3826, 8).status() == 200
    _ = (report_failure("F"), register(tire("G", 3840, 21)))
    new = move("NEW", :yard, on("T1", :front_left))
    g = move("G", :yard, on("T1", :rear_right_outer))
    e = move("E", on("T1", :rear_right_inner), :yard)
    worn_mate = "the mate E can't stay: the tire has less tread than this position needs"
    refusals: List<(List<Move>, Text, Text)> = [
      ([new, g], "too_worn", "move 2: {worn_mate}"),
      ([g], "too_worn", "move 1: {worn_mate}"),
      ([e], "wheel_left_empty", "removal 1: the plan leaves the tire's wheel empty"),
    ]

    for (moves, code, message) in refusals {
      refused = carry_out(moves, removals: [removal("A", :front_left)])
      expect conflict_code(refused) == code and refused.text_at("error") == message
    }
  })
}

test "both tires of a mismatched pair may be removed, though the first leaves the second alone" {
  with_example(() => {
    expect inspect("F", 3905, 47, confirmed: true).status() == 200
    register_all([tire("H", 3900, 45), tire("J", 3904, 47)])
    expect carry_out(
      [
        move("H", :yard, on("T1", :rear_right_inner)),
        move("J", :yard, on("T1", :rear_right_outer)),
      ],
      removals: [removal("E", :rear_right_inner), removal("F", :rear_right_outer)],
    ).status() == 200
  })
}

// ## Races

test "when two crews want one tire, or fill one pair, at once, only one succeeds" {
  with_server(() => {
    set_usual_limits()
    _ = (add_truck("T1"), add_truck("T2"))
    register_all([tire("A", 4000, 100), tire("B", 3900, 70), tire("C", 3950, 70)])
    for rivals in [
      [move("A", :yard, on("T1", :front_left)), move("A", :yard, on("T2", :front_left))],
      [move("B", :yard, on("T1", :rear_left_outer)), move("C", :yard, on("T1", :rear_left_inner))],
    ] {
      statuses = tasks.map_index(2, i => carry_out([rivals[i]]).status())
      expect statuses.sorted() == [200, 409]
    }
  })
}

test "a tire isn't removed after an inspection that clears it, even if they're sent at once" {
  with_example(() => {
    expect inspect("A", 3929, 59).status() == 200
    planner = each(0, 1)
    statuses = tasks.map_index(2, i => {
      if i != planner { return inspect("A", 3935, 62).status() }

      carry_out([move("NEW", :yard, on("T1", :front_left))], removals: [removal("A", :front_left)])
        .status()
    })

    latest = kinds_in_history("A")[..2].join(" ")
    expect (statuses[planner], latest[..]) is (200, "inspected removed")
      | (409, "inspected inspected")
  })
}

test "of crews who carry out offers at once, those who succeed do so as if in turn" {
  set_time_limit(300s)
  with_server(() => {
    var rng = random.new(8), success_counts = Set<Int>()
    for _ in 0..12 {
      world = random_world(edit rng, truck_count: 4)
      store(world)

      // These may be for one wheel, or for the two of a pair, and may want the same tires.
      rivals = List
        .filled_by(3, crew => world.wanted[crew % world.wanted.size])
        .filter_map(wheel => {
          reply = plans_for("T0", Position.all[wheel].name)
          (try rng.choice(offers_in(reply))).moves
        })

      replies = tasks.map_index(rivals.size, crew => carry_out(rivals[crew]))
      expect replies.all(reply => reply.status() is 200 | 409)
      done = replies
        .filter(reply => reply.status() == 200)
        .map(reply => json.decode<PlanReply>(reply.body))
      expect done.is_empty() == rivals.is_empty()
      success_counts.add(done.size)

      tires = json.decode<List<Tire>>(engineer().get("/tires").json_at("items"))
      expect can_lead_to(tires, world, done)
    }

    expect success_counts.has(1) and success_counts.has(2)
  })
}

// Whether the model allows the plans in some order, with those replies, and ends with these tires.
fn can_lead_to(tires: [Tire], world: World, plans: [PlanReply]) -> Bool {
  if plans.is_empty() {
    return tires == world.tires.sorted_by(tire => tire.serial[..])
  }

  for at, first in plans {
    var next = copy world
    if next.carry_out(world.as_trials(first.removals, first.moves)) == first.report()
        and can_lead_to(tires, next, plans[..at] + plans[at + 1..]) {
      return true
    }
  }

  false
}
