// Keeps the best few plans that a search has found.
import ./fleet { Code }
import ./plan { Moves, Removals }

// Lower is better, and an earlier field outweighs all of the later ones.
pub data Cost {
  trucks_grounded: Int,  // Other trucks that were complete, and no longer are.
  wheels_emptied: Int,   // On other trucks.
  moves: Int,
  removals: Int,
  diameter_difference_mm: Int,  // The largest in any pair that's changed.
}

pub Cost is Ordered

pub data Entry { cost: Cost, removals: Removals, moves: Moves }

pub type Room = Int where it >= 1

// The entries are in order of cost, and then of arrival.
pub type Shortlist { pub readonly room: Room, pub readonly entries: List<Entry> = [] }

pub fn Shortlist.new(room: Room) -> Shortlist { Shortlist { room } }

pub fn Shortlist.has_room_for(self, cost: Cost) -> Bool {
  @entries.size < @room or cost < @entries[@room - 1].cost
}

// A plan is left out if one that's no worse needs only some or all of its tires. That drops plans
// with a needless move, and mirror images. Add plans in order of how many tires they handle.
pub fn Shortlist.add(edit self, take entry: Entry) {
  if @entries.any(kept => kept.makes_needless(entry)) { return }
  @entries.retain(kept => not entry.makes_needless(kept))
  at = @entries.partition_point(kept => kept.cost <= entry.cost)
  @entries.insert(at, entry)
  @entries.truncate(@room)
}

fn Entry.makes_needless(self, other: Entry) -> Bool {
  @cost <= other.cost
    and @moves.all(move => other.handles(move.tire))
    and @removals.all(removal => other.handles(removal.tire))
}

fn Entry.handles(self, tire: Code) -> Bool {
  @moves.any(move => move.tire == tire) or @removals.any(removal => removal.tire == tire)
}
