import ./plan { Move, Removal }
import ./samples { on }

fn entry(tires: [Str], difference_mm: Int, wheels_emptied: Int = 0, removed: [Str] = []) -> Entry {
  Entry {
    cost: Cost {
      trucks_grounded: 0,
      wheels_emptied,
      moves: tires.size,
      removals: removed.size,
      diameter_difference_mm: difference_mm,
    },
    plan: Plan {
      removals: removed.map(tire => Removal { tire, from: on("T1", :front_left) }),
      moves: tires.map(tire => Move { tire, from: :yard, to: :yard }),
    },
  }
}

fn kept(room: Room, entries: [Entry]) -> List<Text> {
  var shortlist = Shortlist(room)
  for added in entries { shortlist.add(added) }
  shortlist.entries.map(found => found.plan.moves.map(move => move.tire[..]).join("+"))
}

test "the cheapest plans are kept, and the earlier of two that tie" {
  expect kept(2, [entry(["A"], 9), entry(["B"], 5), entry(["C"], 5), entry(["D"], 1)]) == ["D", "B"]
}

test "an extra move is only worth offering if it leaves the fleet better off" {
  expect kept(5, [entry(["A"], 9), entry(["A", "B"], 0)]) == ["A"]
  expect kept(5, [entry(["A"], 9, wheels_emptied: 1), entry(["A", "B"], 9)]) == ["A+B", "A"]
}

test "of several plans for the same tires, only the best is kept" {
  expect kept(5, [entry(["A", "B"], 9), entry(["B", "A"], 9)]) == ["A+B"]
  expect kept(5, [entry(["A", "B"], 9), entry(["B", "A"], 3)]) == ["B+A"]
}

test "fewer removals count for less than fewer moves, and for more than closer diameters" {
  expect kept(5, [
    entry(["A", "B"], 0),
    entry(["C"], 9, removed: ["E"]),
    entry(["D"], 0, removed: ["E", "F"]),
  ]) == ["C", "D", "A+B"]
}

test "a tire that's removed counts as one that a plan handles" {
  expect kept(5, [entry(["A"], 5, removed: ["E"]), entry(["A"], 9, removed: ["F"])]) == ["A", "A"]
  expect kept(5, [entry(["A"], 5, wheels_emptied: 1, removed: ["E"]), entry(["A", "E"], 9)])
    == ["A+E"]
}
