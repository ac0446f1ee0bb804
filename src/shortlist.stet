// Keeps the best few plans that a search has found.
import ./fleet { Code }
import ./plan { Plan }

// Lower is better, and an earlier field outweighs all of the later ones.
pub data Cost {
  trucks_grounded: Int,  // Other trucks that were complete, and no longer are.
  wheels_emptied: Int,   // On other trucks.
  moves: Int,
  removals: Int,
  diameter_difference_mm: Int,  // The largest in any pair that's changed.
}

pub Cost is Ordered

pub data Entry { cost: Cost, plan: Plan }

pub type Room = Int where it >= 1

// The entries are in order of cost, and then of arrival.
pub type Shortlist { pub readonly room: Room, pub readonly entries: List<Entry> = [] }

pub fn Shortlist.new(room: Room) -> Shortlist { Shortlist { room } }

pub fn Shortlist.has_room_for(self, cost: Cost) -> Bool {
  @entries.size < @room or cost < @entries[@room - 1].cost
}

// A plan is left out if one that's no worse needs only some or all of its tires. That drops plans
// with a needless move, and mirror images. Add plans in order of how many tires they handle.
pub fn Shortlist.add(edit self, take entry: Entry) {
  if @is_needless(entry.cost, tire => entry.handles(tire)) { return }
  @entries.retain(
    kept => kept.cost < entry.cost or not entry.handles_only(tire => kept.handles(tire))
  )
  at = @entries.partition_point(kept => kept.cost <= entry.cost)
  @entries.insert(at, entry)
  @entries.truncate(@room)
}

// Whether `add` would leave out every plan that costs this much or more, and handles these tires.
pub fn Shortlist.is_needless(self, cost: Cost, is_handled: fn(Code) -> Bool) -> Bool {
  @entries.any(kept => kept.cost <= cost and kept.handles_only(is_handled))
}

fn Entry.handles_only(self, is_listed: fn(Code) -> Bool) -> Bool {
  @plan.moves.all(move => is_listed(move.tire))
    and @plan.removals.all(removal => is_listed(removal.tire))
}

fn Entry.handles(self, tire: Code) -> Bool {
  @plan.moves.any(move => move.tire == tire) or @plan.removals.any(removal => removal.tire == tire)
}
