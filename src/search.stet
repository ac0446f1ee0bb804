// Finds the best plans for a truck that lacks tires, or has faulty ones.
//
// A search is made in rounds. Each lifts some faulty tires off the truck, or none, which leaves
// just empty wheels to fill, and then tries the plans of one length.
//
// A plan grows one move at a time. Each move fills an empty wheel, which may empty another, or
// takes away a tire that can't stay beside its new mate. A branch ends once it can't reach the
// shortlist. Only when a plan is finished is it settled which lifted tires need a removal, and
// which can move straight to another wheel.
import ./fleet { Code, Fleet, Place, Position, Tire, Truck, Wheel, tire_on }
import ./plan { Move, Plan, Removal }
import ./rules { Tolerance }
import ./shortlist { Cost, Entry, Room, Shortlist }

const most_moves = 3
const most_lifted = most_moves  // It takes a move to refill each one's wheel.

// Returns up to `count` plans, best first. Each fills the `empty` positions of the parked truck
// `target`, and leaves none of its other wheels newly empty.
pub fn best_plans(fleet: Fleet, target: Truck, empty: [Position], count: Room) -> List<Entry> {
  if empty.is_empty() { return [] }
  var search = Search(fleet, target, empty, count)

  // It takes a move to fill each empty wheel, and one to replace each mate that can't stay.
  fewest = empty.size + empty.count(position => search.has_unsound_mate(position))
  for length in fewest..=most_moves { search.run(Round { length, order: :rear_first }) }

  search.shortlist.entries
}

// Returns up to `count` plans, best first, after which none of these positions of the parked truck
// `target` needs work. Each does now, and both of a mismatched pair are listed.
pub fn best_changes(
  fleet: Fleet,
  target: Truck,
  positions: [Position],
  count: Room,
) -> List<Entry> {
  var search = Search(fleet, target, positions, count)
  choices = ways_to_lift(fleet, target, positions)

  // The shortlist takes plans in order of how many tires they handle, by lifting or by moving them.
  for handled in 1..=most_lifted + most_moves {
    for length in 1..=most_moves {
      for lifted in choices {
        // A tire that's lifted and then moved only counts once, so this many have to be both.
        remounts = lifted.size + length - handled
        if 0 <= remounts <= lifted.size {
          search.run(Round { length, lifted, remounts, order: :dearest_first })
        }
      }
    }
  }

  search.shortlist.entries
}

// Lists each choice of these positions whose tires could come off to leave no fault, and at most
// three wheels to fill. There's none if more than three need another tire.
pub fn ways_to_lift(fleet: Fleet, target: Truck, positions: [Position]) -> List<List<Position>> {
  var choices: List<List<Position>> = [[]], empty = 0
  for position in positions {
    tire = tire_on(Wheel { truck: target.name, position }, fleet.tires) else {
      empty += 1
      continue
    }

    // A tire that's only mismatched may stay, unless its mate has been chosen to stay already.
    fits = rules.misfits(tire, target.tire_size, position, fleet.limits).is_empty()
    staying = choices.filter(lifted => {
      fits and position.mate() is some(mate) and (Int(mate) > Int(position) or lifted.has(mate))
    })

    choices = staying + choices.map(lifted => lifted + [position])
  }

  choices.filter(lifted => lifted.size + empty <= most_moves)
}

// The plans of `length` moves that begin with the tires off the `lifted` positions of the target,
// and mount exactly `remounts` of them again.
data Round { length: Int, lifted: List<Position> = [], remounts: Int = 0, order: FillOrder }

// Which of the target's empty wheels is filled first. The hardest should be, or every way to fill
// the others would be tried in vain. The order also decides which of two equal plans is offered
// first.
type FillOrder =
  | rear_first     // Few tires match a pair.
  | dearest_first  // By the price of the cheapest tire for each.

// Trucks and tires go by their indexes in a Search's lists, and the target is the first truck.
data Spot { truck: Int, position: Position }
const target_truck = 0

// A tire that a plan could move. For each position, `fits` says whether it may go there, and
// `may_stay` whether it may be given a new mate there. A Spot that's none is the yard.
data Spare { tire: Tire, home: Spot?, fits: List<Bool>, may_stay: List<Bool> }

// A move that the search has picked for its plan.
data Pick { spare: Int, to: Spot? }

// `spares` are those on its wheels after the picks so far.
data Parked { truck: Truck, spares: [Int?; 6], was_complete: Bool }

// An empty wheel, as far as it decides which tires suit it.
data Opening { position: Position, mate: Int? }

// Where a tire is taken from, in order of what that costs the fleet.
type Source = yard | incomplete_truck | complete_truck

// What it costs to put a tire in an opening. Lower is cheaper, and the first field outweighs the
// other.
data Price { source_rank: Int, gap_mm: Int }
Price is Ordered

const dearer_than_any = Price { source_rank: Source.all.size, gap_mm: 0 }

data Candidate { spare: Int, price: Price }

type Search {
  spares: List<Spare>,
  trucks: List<Parked>,
  tolerances: List<Tolerance?>,  // By position.
  wanted: List<Position>,        // Where the target has to have tires in the end, from the front.
  shortlist: Shortlist,

  // The rest are for the round that's being run.
  fill_order: List<Position> = [],  // `wanted`, in the round's order.
  lifted: List<Int> = [],           // The target's spares that came off before the first move.
  remounts: Int = 0,                // How many more of those the plan has to put on a wheel.
  picks: List<Pick> = [],
  finishers: Map<Opening, List<Candidate>> = Map(),  // What `cheapest_for` has returned.
  suffices: List<Bool> = [],                         // By spare. See `prepare_for`.
}

// `needing_work` are the target's positions that the search is for, whether empty or faulty.
fn Search.new(fleet: Fleet, target: Truck, needing_work: [Position], count: Room) -> Search {
  donors = fleet.trucks.values().filter(truck => {
    truck.name != target.name and truck.status == :parked and truck.tire_size == target.tire_size
  })

  var trucks = List<Parked>(), indexes = Map<Text, Int>()
  for truck in [target] + donors {
    indexes[truck.name] = trucks.size
    trucks.push(Parked { truck, spares: [none; 6], was_complete: false })
  }

  // Of two plans that cost the same, the one whose tires have more tread tends to be found first.
  var spares = List<Spare>()
  for tire in fleet.tires.values().sorted_by(tire => (-tire.tread_mm, tire.serial[..])) {
    home: Spot? = match tire.place {
      :yard => none
      :workshop | :scrap => continue
      :truck(wheel) => Spot {
        truck: indexes.get(wheel.truck) else continue,
        position: wheel.position,
      }
    }

    if home is some(spot) { trucks[spot.truck].spares[Int(spot.position)] = spares.size }
    fits = Position.all.map(position => {
      rules.misfits(tire, target.tire_size, position, fleet.limits).is_empty()
    })

    may_stay =
      Position.all.map(position => rules.wear_faults(tire, position, fleet.limits).is_empty())
    spares.push(Spare { tire, home, fits, may_stay })
  }

  for edit parked in trucks {
    parked.was_complete = parked.spares.all(spare => spare is not none)
  }

  wanted = Position.all.filter(position => {
    needing_work.has(position) or trucks[target_truck].spares[Int(position)] is not none
  })

  tolerances =
    Position.all.map(position => { rules.tolerance(position, try position.mate(), fleet.limits) })
  Search { spares, trucks, tolerances, wanted, shortlist: Shortlist(count) }
}

// Shortlists the round's plans, and then puts its lifted tires back for the next.
fn Search.run(edit self, round: Round) {
  mounted = copy @trucks[target_truck].spares
  @lifted = round.lifted.filter_map(position => mounted[Int(position)])
  @remounts = round.remounts
  for position in round.lifted { @place(Spot { truck: target_truck, position }, none) }
  @prepare_for(round.length)
  @fill_order = match round.order {
    :rear_first => @wanted.reversed()
    :dearest_first => @cheapest_first().reversed()
  }

  _ = @extend(round.length)
  @trucks[target_truck].spares = mounted
}

// Sorts the wanted positions by the price of the cheapest tire for each.
fn Search.cheapest_first(self) -> List<Position> {
  var prices = [dearer_than_any; 6]  // By position.
  for position in @wanted {
    opening = @opening_at(Spot { truck: target_truck, position })
    if @cheapest_for(opening).first() is some(cheapest) { prices[Int(position)] = cheapest.price }
  }

  @wanted.sorted_by(position => prices[Int(position)])
}

// Marks the tires that it's no use ending a plan of this length with, since each is all that a plan
// on the shortlist needs. Millions of chains through parked trucks could end in one of those.
fn Search.prepare_for(edit self, length: Int) {
  @finishers = Map()
  @suffices = List.filled_by(@spares.size, spare => {
    source = @source_of(spare)
    least_cost = Cost {
      trucks_grounded: if source == :complete_truck { 1 } else { 0 },
      wheels_emptied: if source == :yard { 0 } else { 1 },
      moves: length,
      removals: 0,
      diameter_difference_mm: 0,
    }

    @shortlist.is_needless(
      least_cost,
      serial => serial == @spares[spare].tire.serial or @handles(serial),
    )
  })
}

// Shortlists the plans that add exactly `left` more moves to the picks so far. Returns false if
// those picks are ruled out or cost too much.
// allow(may-not-terminate): `left` starts at 3 or less, falls with each pick, and stops this at 0.
fn Search.extend(edit self, left: Int) -> Bool {
  outlook = @outlook(left) else return false
  if not @shortlist.has_room_for(outlook.least_cost) { return false }

  // This is down to which tires they move, so a dearer tire may still be worth trying. With one
  // move left, asking takes longer than it saves.
  if left != 1 and @shortlist.is_needless(outlook.least_cost, serial => @handles(serial)) {
    return true
  }

  if left == 0 {
    // `outlook` found no wheel to fill and no bad pair, so the plan is finished.
    @shortlist.add(@as_entry(outlook.least_cost))
  } else if outlook.must_move is some(spare) {
    // This tire has to make way for its new mate, by going to the yard or to an empty wheel.
    _ = @try_pick(Pick { spare, to: none }, left)
    for spot in @next_spots() { _ = @try_pick(Pick { spare, to: spot }, left) }
  } else if @remounts > 0 and @empty_spots().size == left {
    // The rest of the moves can be made in any order, so the few lifted tires go first.
    @remount(@empty_spots(), left)
  } else if @remounts == left {
    // Each move that's left has to mount a lifted tire, so no other is worth trying.
    @remount(@next_spots(), left)
  } else if left == 1 {
    // No later move can make up for this one, so only the cheapest tires are worth trying.
    for spot in @next_spots() { @finish_at(spot, outlook.least_cost) }
  } else {
    // Any tire that fits may do, since a later move can refill its wheel or replace its mate.
    for spot in @next_spots() { @continue_at(spot, left) }
  }

  true
}

fn Search.remount(edit self, spots: [Spot], left: Int) {
  for spot in spots {
    for at in 0..@lifted.size { _ = @try_pick(Pick { spare: @lifted[at], to: spot }, left) }
  }
}

// Tries each tire for a move that isn't the last. Once one is ruled out, so is any from the same
// source that's no closer to the mate, unless the plan has robbed its truck already.
fn Search.continue_at(edit self, spot: Spot, left: Int) {
  opening = @opening_at(spot)
  robbed = @picks.filter_map(pick => @spares[pick.spare].home?.truck)
  var ruled_out: [Int?; 3] = [none; 3]  // By source.
  for spare in 0..@spares.size {
    if not @spares[spare].fits[Int(spot.position)] or @has_moved(spare) { continue }
    pick = Pick { spare, to: spot }
    is_robbed = @spares[spare].home is some(home) and robbed.has(home.truck)
    if not is_robbed and @source_of(spare) is some(source) {
      gap = @gap(spare, opening) else Int.max_value()
      if ruled_out[Int(source)] is some(least) and gap >= least { continue }
      if not @try_pick(pick, left) { ruled_out[Int(source)] = gap }
    } else {
      _ = @try_pick(pick, left)
    }
  }
}

fn Search.try_pick(edit self, pick: Pick, left: Int) -> Bool {
  if pick.to is some(spot) and not @spares[pick.spare].fits[Int(spot.position)] { return false }
  if @has_moved(pick.spare) { return false }

  is_lifted = @lifted.has(pick.spare)
  home = if is_lifted { none } else { @spares[pick.spare].home }
  if is_lifted { @remounts -= 1 }
  @place(home, none)
  @place(pick.to, pick.spare)
  @picks.push(pick)
  was_promising = @extend(left - 1)
  _ = @picks.pop()
  @place(pick.to, none)
  @place(home, pick.spare)
  if is_lifted { @remounts += 1 }
  was_promising
}

// Tries the last move of a plan. Trying every tire here would make the search cubic in the number
// of tires, so this only tries those that could reach the shortlist.
fn Search.finish_at(edit self, spot: Spot, least_cost: Cost) {
  opening = @opening_at(spot)
  if not @finishers.has(opening) { @finishers[opening] = @cheapest_for(opening) }
  var at = 0
  while @finishers.get(opening)?.get(at)?.spare is some(spare) {
    at += 1
    if not @has_moved(spare) and not @try_pick(Pick { spare, to: spot }, 1) { break }
  }

  // A tire may cost less than `cheapest_for` supposed, if the plan has robbed its truck already.
  // But that still empties a wheel, and shifting the plan's only empty wheel gains nothing.
  if spot.truck != target_truck and least_cost.wheels_emptied == 0 { return }
  robbing_cost = Cost { ..least_cost, wheels_emptied: least_cost.wheels_emptied + 1 }
  if not @shortlist.has_room_for(robbing_cost) { return }

  for pick in copy @picks {
    home = @spares[pick.spare].home else continue
    for position in Position.all {
      spare = @spare_on(Spot { truck: home.truck, position }) else continue
      _ = @try_pick(Pick { spare, to: spot }, 1)
    }
  }
}

// Returns the cheapest tires to end a plan with, in order. There are enough to fill the shortlist,
// even if the plan's other two moves have used some.
fn Search.cheapest_for(self, opening: Opening) -> List<Candidate> {
  var best = List<Candidate>()
  for at, spare in @spares {
    if @suffices[at] or not spare.fits[Int(opening.position)] { continue }
    price = @price(at, opening) else continue
    if best.size == @shortlist.room + 2 {
      if price >= best[best.size - 1].price { continue }
      _ = best.pop()
    }

    best.insert(best.partition_point(kept => kept.price <= price), Candidate { spare: at, price })
  }

  best
}

// Returns none for a tire of the target, and one that the mate can't stay beside.
fn Search.price(self, spare: Int, opening: Opening) -> Price? {
  Price { source_rank: Int(try @source_of(spare)), gap_mm: try @gap(spare, opening) }
}

// Returns none for a tire of the target.
fn Search.source_of(self, spare: Int) -> Source? {
  match @spares[spare].home {
    none => :yard
    some(home) if home.truck == target_truck => none
    some(home) if @trucks[home.truck].was_complete => :complete_truck
    some(_) => :incomplete_truck
  }
}

// This is `difference`, or 0 if there's no mate.
fn Search.gap(self, spare: Int, opening: Opening) -> Int? {
  @difference(spare, opening.mate else return 0, opening.position)
}

fn Search.opening_at(self, spot: Spot) -> Opening {
  Opening { position: spot.position, mate: @mate_of(spot) }
}

// The target's wheels that are still to be filled, in the round's order.
fn Search.empty_spots(self) -> List<Spot> {
  @fill_order.filter_map(position => @empty_spot_at(position))
}

// Returns this wheel of the target, if it has no tire.
fn Search.empty_spot_at(self, position: Position) -> Spot? {
  spot = Spot { truck: target_truck, position }
  if @spare_on(spot) is none { spot } else { none }
}

// The target's empty wheels all have to be filled, so it's enough to try them in one order. After
// those come the wheels that the plan has emptied on other trucks.
fn Search.next_spots(self) -> List<Spot> {
  first = @fill_order.first_where(position => @empty_spot_at(position) is not none)
    else return @picks.filter_map(pick => @emptied_by(pick))
  [Spot { truck: target_truck, position: first }]
}

// `least_cost` is never more than that of a plan that begins with the picks so far. Once no
// moves are left, it's exact in all but removals. `must_move` is a tire that can't stay beside its
// new mate.
data Outlook { least_cost: Cost, must_move: Int? }

// Returns none if `left` more moves can't finish the plan.
fn Search.outlook(self, left: Int) -> Outlook? {
  // These are the moves that the target's empty wheels don't need.
  extra = left - @wanted.count(position => @empty_spot_at(position) is not none)
  if extra < 0 or not (0 <= @remounts <= left) { return none }

  var emptied = 0, grounded = 0, difference = 0
  var must_move: Int? = none
  for at, pick in @picks {
    if @emptied_by(pick) is some(home) {
      emptied += 1
      is_counted = @picks[..at].any(earlier => @emptied_by(earlier)?.truck == home.truck)
      if @trucks[home.truck].was_complete and not is_counted { grounded += 1 }
    }

    spot = pick.to else continue
    mate = @mate_of(spot) else continue

    // If the mate leaves the target, it takes another move to replace it.
    may_leave = not @has_moved(mate)
      and if spot.truck == target_truck { extra > 0 and left >= 2 } else { left > 0 }
    match (@difference(pick.spare, mate, spot.position), may_leave) {
      (some(mm), false) => difference = max(difference, mm)
      (some(_), true) => {}
      (none, true) => must_move = mate
      (none, false) => return none
    }
  }

  // At best, each extra move refills a wheel and so completes a truck.
  least_cost = Cost {
    trucks_grounded: max(grounded - extra, 0),
    wheels_emptied: max(emptied - extra, 0),
    moves: @picks.size + left,
    removals: @lifted.count(spare => not @has_moved(spare)) - @remounts,
    diameter_difference_mm: difference,
  }

  Outlook { least_cost, must_move }
}

// Returns the difference in diameter, or none if `mate` can't stay beside `spare` at `position`.
fn Search.difference(self, spare: Int, mate: Int, position: Position) -> Int? {
  if not rules.are_matched(@spares[spare].tire, @spares[mate].tire, @tolerances[Int(position)]) {
    return none
  }

  if not @spares[mate].may_stay[Int(try position.mate())] { return none }
  rules.diameter_difference(@spares[spare].tire, @spares[mate].tire)
}

// Whether the tire beside this position of the target is outside its own limits.
fn Search.has_unsound_mate(self, position: Position) -> Bool {
  position.mate() is some(beside)
    and @spare_on(Spot { truck: target_truck, position: beside }) is some(mate)
    and not @spares[mate].may_stay[Int(beside)]
}

// Returns the wheel of another truck that this pick took a tire from, if it's still empty.
fn Search.emptied_by(self, pick: Pick) -> Spot? {
  home = try @spares[pick.spare].home
  if home.truck != target_truck and @spare_on(home) is none { home } else { none }
}

fn Search.handles(self, serial: Code) -> Bool {
  @picks.any(pick => @spares[pick.spare].tire.serial == serial)
    or @lifted.any(spare => @spares[spare].tire.serial == serial)
}

fn Search.has_moved(self, spare: Int) -> Bool { @picks.any(pick => pick.spare == spare) }
fn Search.spare_on(self, spot: Spot) -> Int? { @trucks[spot.truck].spares[Int(spot.position)] }

fn Search.mate_of(self, spot: Spot) -> Int? {
  @spare_on(Spot { truck: spot.truck, position: try spot.position.mate() })
}

fn Search.place(edit self, at: Spot?, spare: Int?) {
  if at is some(spot) { @trucks[spot.truck].spares[Int(spot.position)] = spare }
}

// Orders the picks so that a lifted tire can move straight from its wheel. It only needs a removal
// if it ends in the yard, or to make room for tires that go round in a ring.
fn Search.as_entry(self, least_cost: Cost) -> Entry {
  var removed = @lifted.filter(spare => not @has_moved(spare))
  var waiting = copy @picks, moves = List<Move>()
  while not waiting.is_empty() {
    blockers = waiting.map(pick => pick.spare).filter(spare => not removed.has(spare))
    ready = waiting.find_where(pick => {
      pick.to is none or blockers.all(spare => @spares[spare].home != pick.to)
    })

    if ready is some(at) {
      pick = waiting.remove(at)
      moves.push(@as_move(pick, removed.has(pick.spare)))
    } else {
      removed.push(
        @lifted.first_where(spare => blockers.has(spare))
          else panic("a ring starts at a lifted tire")
      )
    }
  }

  removals = @lifted
    .filter(spare => removed.has(spare))
    .map(spare => Removal { tire: @spares[spare].tire.serial, from: @spares[spare].tire.place })
  Entry { cost: Cost { ..least_cost, removals: removals.size }, plan: Plan { removals, moves } }
}

fn Search.as_move(self, pick: Pick, is_removed: Bool) -> Move {
  to: Place = match pick.to {
    none => :yard
    some(spot) => :truck(Wheel { truck: @trucks[spot.truck].truck.name, position: spot.position })
  }

  tire = @spares[pick.spare].tire
  Move { tire: tire.serial, from: if is_removed { :yard } else { tire.place }, to }
}
