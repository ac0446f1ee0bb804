// Draws small mines, and plans for them, to try on both the program and the model in model.tests.
// Measurements come from a few values around the limits, so that ties and near misses are common.
import random
import ./fleet { Limits, Position, Tire, Truck }
import ./model { Trial, World, place_for, wheel_beside, workshop, yard }
import ./plan { Move, Removal }
import ./samples { size, tire }

// A mask has a bit for each tire, so there can be 62 in all.
pub fn random_world(edit rng: random.Rng, truck_count: Int = 3, most_loose: Int = 5) -> World {
  trucks = List.filled_by(truck_count, at => Truck {
    name: "T{at}",
    tire_size: if at > 0 and rng.below(10) == 0 { "53/80R63" } else { size },
    status: if at > 0 and rng.below(5) == 0 { :working } else { :parked },
  })

  limits = Position.all.map(position => Limits {
    position,
    min_tread_mm: 30 + 10 * rng.below(if position.steers { 3 } else { 2 }),
    max_repairs: if position.steers { 0 } else { rng.below(3) },
    max_diameter_difference_mm: if position.steers { none } else { 9 + rng.below(3) },
    max_tread_difference_mm: if position.steers { none } else { 10 + 10 * rng.below(2) },
  })

  var empty = List<Int>()
  for _ in 0..=rng.below(2) * rng.below(4) { empty.push_unique(rng.below(6)) }
  var places = List<Int>()
  for place in 0..6 * truck_count {
    is_bare = place >= 12 and trucks[place / 6].status == :parked and rng.below(3) == 0
    if not empty.has(place) and not is_bare { places.push(place) }
  }

  for _ in 0..rng.below(most_loose + 1) {
    places.push(if rng.below(6) == 0 { workshop } else { yard })
  }

  spread = 2 + rng.below(20)
  var tires = List<Tire>()
  for at, place in places {
    steers = place >= 0 and place % 6 < 2
    tires.push(Tire {
      ..tire("{at}", 3900 + 5 * rng.below(spread), 30 + 10 * rng.below(4), place: place_for(place)),
      size: if place >= 0 {
        trucks[place / 6].tire_size
      } else if rng.below(8) == 0 {
        "53/80R63"
      } else {
        size
      },
      repairs: if steers { 0 } else { rng.below(2) * rng.below(3) },
    })
  }

  wanted = if rng.below(4) == 0 { copy empty[..1] } else { empty }
  World { trucks, tires, places, limits, wanted }
}

// Most trucks in a random world are past helping. In this one, most of the target's empty wheels
// are filled and many tires are made sound, but some wheel that's asked about needs work.
pub fn worn_world(edit rng: random.Rng, truck_count: Int, most_loose: Int) -> World {
  loop {
    var world = random_world(edit rng, truck_count, most_loose)
    for wheel in 0..6 {
      if world.places.has(wheel) or rng.below(4) == 0 { continue }
      like = copy world.tires[rng.below(world.tires.size)]
      world.tires.push(
        tire("{world.places.size}", like.diameter_mm, like.tread_mm, place: place_for(wheel))
      )
      world.places.push(wheel)
    }

    for at, place in world.places {
      if place < 0 or rng.below(2) == 0 { continue }
      world.tires[at].tread_mm = 50
      world.tires[at].repairs = 0
      beside = wheel_beside(place) else continue
      if world.places.find(beside) is some(mate) and rng.below(2) == 0 {
        world.tires[at].diameter_mm = world.tires[mate].diameter_mm + 5 * rng.below(2)
      }
    }

    wheel = rng.below(12)
    world.asked = [0, 1, 2, 3, 4, 5].filter(
      other => wheel >= 6 or other == wheel or other == wheel_beside(wheel)
    )
    world.wanted = world.asked.filter(other => not world.places.has(other))
    if world.tires_needed() > 0 { return world }
  }
}

// Returns a plan that may break any rule, in both forms, and where it would leave the tires.
pub fn random_plan(
  world: World,
  edit rng: random.Rng,
  removed: Int,
) -> (List<Trial>, List<Removal>, List<Move>, List<Int>) {
  var places = copy world.places, trials = List<Trial>(), moves = List<Move>()
  var removals = List<Removal>(), vacated = List<Int>()
  for _ in 0..removed {
    tire = rng.below(places.size)
    if places[tire] < 0 { continue }
    removals.push(Removal { tire: "{tire}", from: place_for(places[tire]) })
    trials.push(Trial { tire, to: yard, is_removal: true })
    vacated.push(replace(edit places[tire], yard))
  }

  for _ in 0..=rng.below(3) {
    // Most places are taken, so lean toward the ones that aren't.
    var to = List
        .filled_by(6, _ => rng.below(6 * world.trucks.size + 2) - 2)
        .min_by(place => places.has(place) and place != yard)
      else yard
    if vacated.pop() is some(wheel) and rng.below(8) > 0 { to = wheel }
    tire = rng.below(places.size)
    moves.push(Move { tire: "{tire}", from: place_for(places[tire]), to: place_for(to) })
    trials.push(Trial { tire, to })
    places[tire] = to
  }

  (trials, removals, moves, places)
}
