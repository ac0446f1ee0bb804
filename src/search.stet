// Finds the best plans for a truck that lacks tires.
//
// A plan grows one move at a time. Each move fills an empty wheel, which may empty another, or
// takes away a tire that can't stay beside its new mate. A branch ends once it can't reach the
// shortlist.
import ./fleet { Fleet, Place, Position, Tire, Truck, Wheel }
import ./plan { Move }
import ./rules { Tolerance }
import ./shortlist { Cost, Entry, Room, Shortlist }

// Returns up to `count` plans, best first. Each fills the `empty` positions of the parked truck
// `target`, and leaves none of its other wheels newly empty.
pub fn best_plans(fleet: Fleet, target: Truck, empty: [Position], count: Room) -> List<Entry> {
  if empty.is_empty() { return [] }
  var search = Search(fleet, target, empty, count)

  // It takes a move to fill each empty wheel, and one to replace each mate that can't stay.
  fewest = empty.size + empty.count(position => search.has_unsound_mate(position))
  for length in fewest..=3 { _ = search.extend(length) }
  search.shortlist.entries
}

// Trucks and tires go by their indexes in a Search's lists, and the target is the first truck.
data Spot { truck: Int, position: Position }
const target_truck = 0

// A tire that a plan could move. For each position, `fits` says whether it may go there, and
// `may_stay` whether it may be given a new mate there. A Spot that's none is the yard.
data Spare { tire: Tire, home: Spot?, fits: List<Bool>, may_stay: List<Bool> }
data Step { spare: Int, to: Spot? }

// `spares` are those on its wheels after the steps so far.
data Parked { truck: Truck, spares: [Int?; 6], was_complete: Bool }

// An empty wheel, as far as it decides which tires suit it.
data Opening { position: Position, mate: Int? }

// Where a tire is taken from, in order of what that costs the fleet.
type Source = yard | incomplete_truck | complete_truck

type Search {
  spares: List<Spare>,
  trucks: List<Parked>,
  tolerances: List<Tolerance?>,  // By position.
  wanted: List<Position>,        // Where the target has to have tires in the end.
  steps: List<Step> = [],
  finishers: Map<Opening, List<Int>> = Map(),  // What `cheapest_for` has returned.
  shortlist: Shortlist,
}

fn Search.new(fleet: Fleet, target: Truck, empty: [Position], count: Room) -> Search {
  donors = fleet.trucks.values().filter(truck => {
    truck.name != target.name and truck.status == :parked and truck.tire_size == target.tire_size
  })

  var trucks = List<Parked>(), indexes = Map<Text, Int>()
  for truck in [target] + donors {
    indexes[truck.name] = trucks.size
    trucks.push(Parked { truck, spares: [none; 6], was_complete: false })
  }

  // Of two plans that cost the same, the one whose tires have more tread tends to be found first.
  var spares = List<Spare>()
  for tire in fleet.tires.values().sorted_by(tire => (-tire.tread_mm, tire.serial[..])) {
    home: Spot? = match tire.place {
      :yard => none
      :workshop | :scrap => continue
      :truck(wheel) => Spot {
        truck: indexes.get(wheel.truck) else continue,
        position: wheel.position,
      }
    }

    if home is some(spot) { trucks[spot.truck].spares[Int(spot.position)] = spares.size }
    fits = Position.all.map(position => {
      rules.misfits(tire, target.tire_size, position, fleet.limits).is_empty()
    })

    may_stay =
      Position.all.map(position => rules.wear_faults(tire, position, fleet.limits).is_empty())
    spares.push(Spare { tire, home, fits, may_stay })
  }

  for edit parked in trucks {
    parked.was_complete = parked.spares.all(spare => spare is not none)
  }

  // Rear wheels come first, since few tires match a pair, and that ends most branches early.
  wanted = Position.all.reversed().filter(position => {
    empty.has(position) or trucks[target_truck].spares[Int(position)] is not none
  })

  tolerances =
    Position.all.map(position => { rules.tolerance(position, try position.mate(), fleet.limits) })
  Search { spares, trucks, tolerances, wanted, shortlist: Shortlist(count) }
}

// Shortlists the plans that add exactly `left` more moves to the steps so far. Returns false if
// those steps are ruled out or cost too much.
// allow(may-not-terminate): `left` starts at 3 or less, falls with each step, and stops this at 0.
fn Search.extend(edit self, left: Int) -> Bool {
  outlook = @outlook(left) else return false
  if not @shortlist.has_room_for(outlook.least_cost) { return false }

  if left == 0 {
    moves = @steps.map(step => @as_move(step))
    @shortlist.add(Entry { cost: outlook.least_cost, moves })
  } else if outlook.must_move is some(spare) {
    _ = @try_step(Step { spare, to: none }, left)
    for spot in @next_spots() { _ = @try_step(Step { spare, to: spot }, left) }
  } else if left == 1 {
    for spot in @next_spots() { @finish_at(spot, outlook.least_cost) }
  } else {
    for spot in @next_spots() {
      for spare in 0..@spares.size { _ = @try_step(Step { spare, to: spot }, left) }
    }
  }

  true
}

fn Search.try_step(edit self, step: Step, left: Int) -> Bool {
  if step.to is some(spot) and not @spares[step.spare].fits[Int(spot.position)] { return false }
  if @has_moved(step.spare) { return false }

  home = @spares[step.spare].home
  @place(home, none)
  @place(step.to, step.spare)
  @steps.push(step)
  was_promising = @extend(left - 1)
  _ = @steps.pop()
  @place(step.to, none)
  @place(home, step.spare)
  was_promising
}

// Tries the last move of a plan. Trying every tire here would make the search cubic in the number
// of tires, so this only tries those that could reach the shortlist.
fn Search.finish_at(edit self, spot: Spot, least_cost: Cost) {
  opening = Opening { position: spot.position, mate: @mate_of(spot) }
  if not @finishers.has(opening) { @finishers[opening] = @cheapest_for(opening) }
  var at = 0
  while @finishers.get(opening)?.get(at) is some(spare) {
    at += 1
    if not @has_moved(spare) and not @try_step(Step { spare, to: spot }, 1) { break }
  }

  // A tire may cost less than `cheapest_for` supposed, if the plan has robbed its truck already.
  // But that still empties a wheel, and shifting the plan's only empty wheel gains nothing.
  if spot.truck != target_truck and least_cost.wheels_emptied == 0 { return }
  robbing_cost = Cost { ..least_cost, wheels_emptied: least_cost.wheels_emptied + 1 }
  if not @shortlist.has_room_for(robbing_cost) { return }

  for step in copy @steps {
    home = @spares[step.spare].home else continue
    for position in Position.all {
      spare = @spare_on(Spot { truck: home.truck, position }) else continue
      _ = @try_step(Step { spare, to: spot }, 1)
    }
  }
}

// Returns the cheapest tires to end a plan with, in order. There are enough to fill the shortlist,
// even if the plan's other two moves have used some.
fn Search.cheapest_for(self, opening: Opening) -> List<Int> {
  var best = List<((Int, Int), Int)>()
  for at, spare in @spares {
    if not spare.fits[Int(opening.position)] { continue }
    source: Source = match spare.home {
      none => :yard
      some(home) if home.truck == target_truck => continue
      some(home) if @trucks[home.truck].was_complete => :complete_truck
      some(_) => :incomplete_truck
    }

    difference = if opening.mate is some(mate) {
      @difference(at, mate, opening.position) else continue
    } else {
      0
    }

    cost = (Int(source), difference)
    if best.size == @shortlist.room + 2 {
      if cost >= best[best.size - 1].0 { continue }
      _ = best.pop()
    }

    best.insert(best.partition_point(kept => kept.0 <= cost), (cost, at))
  }

  best.map(kept => kept.1)
}

// The target's empty wheels all have to be filled, so it's enough to try them in one order. After
// those come the wheels that the plan has emptied on other trucks.
fn Search.next_spots(self) -> List<Spot> {
  for position in @wanted {
    spot = Spot { truck: target_truck, position }
    if @spare_on(spot) is none { return [spot] }
  }

  @steps.filter_map(step => @emptied_by(step))
}

// `least_cost` is never more than that of a plan that begins with the steps so far, and is exact
// once no moves are left. `must_move` is a tire that can't stay beside its new mate.
data Outlook { least_cost: Cost, must_move: Int? }

// Returns none if `left` more moves can't finish the plan.
fn Search.outlook(self, left: Int) -> Outlook? {
  // These are the moves that the target's empty wheels don't need.
  extra =
    left - @wanted.count(position => @spare_on(Spot { truck: target_truck, position }) is none)
  if extra < 0 { return none }

  var emptied = 0, grounded = 0, difference = 0
  var must_move: Int? = none
  for at, step in @steps {
    if @emptied_by(step) is some(home) {
      emptied += 1
      is_counted = @steps[..at].any(earlier => @emptied_by(earlier)?.truck == home.truck)
      if @trucks[home.truck].was_complete and not is_counted { grounded += 1 }
    }

    spot = step.to else continue
    mate = @mate_of(spot) else continue

    // If the mate leaves the target, it takes another move to replace it.
    may_leave = not @has_moved(mate)
      and if spot.truck == target_truck { extra > 0 and left >= 2 } else { left > 0 }
    match (@difference(step.spare, mate, spot.position), may_leave) {
      (some(mm), false) => difference = max(difference, mm)
      (some(_), true) => {}
      (none, true) => must_move = mate
      (none, false) => return none
    }
  }

  // At best, each extra move refills a wheel and so completes a truck.
  least_cost = Cost {
    trucks_grounded: max(grounded - extra, 0),
    wheels_emptied: max(emptied - extra, 0),
    moves: @steps.size + left,
    diameter_difference_mm: difference,
  }

  Outlook { least_cost, must_move }
}

// Returns the difference in diameter, or none if `mate` can't stay beside `spare` at `position`.
fn Search.difference(self, spare: Int, mate: Int, position: Position) -> Int? {
  if not rules.are_matched(@spares[spare].tire, @spares[mate].tire, @tolerances[Int(position)]) {
    return none
  }

  if not @spares[mate].may_stay[Int(try position.mate())] { return none }
  rules.diameter_difference(@spares[spare].tire, @spares[mate].tire)
}

// Whether the tire beside this position of the target is outside its own limits.
fn Search.has_unsound_mate(self, position: Position) -> Bool {
  position.mate() is some(beside)
    and @spare_on(Spot { truck: target_truck, position: beside }) is some(mate)
    and not @spares[mate].may_stay[Int(beside)]
}

// Returns the wheel of another truck that this step took a tire from, if it's still empty.
fn Search.emptied_by(self, step: Step) -> Spot? {
  home = try @spares[step.spare].home
  if home.truck != target_truck and @spare_on(home) is none { home } else { none }
}

fn Search.has_moved(self, spare: Int) -> Bool { @steps.any(step => step.spare == spare) }
fn Search.spare_on(self, spot: Spot) -> Int? { @trucks[spot.truck].spares[Int(spot.position)] }

fn Search.mate_of(self, spot: Spot) -> Int? {
  @spare_on(Spot { truck: spot.truck, position: try spot.position.mate() })
}

fn Search.place(edit self, at: Spot?, spare: Int?) {
  if at is some(spot) { @trucks[spot.truck].spares[Int(spot.position)] = spare }
}

fn Search.as_move(self, step: Step) -> Move {
  to: Place = match step.to {
    none => :yard
    some(spot) => :truck(Wheel { truck: @trucks[spot.truck].truck.name, position: spot.position })
  }

  tire = @spares[step.spare].tire
  Move { tire: tire.serial, from: tire.place, to }
}
