// Lemmas for the claims in ../draft.stet.
part of draft

proof fn status_keeps_trucks_complete(
  stored: Fleet,
  writes: [Write],
  part: Fleet,
  before: Truck,
  after: Truck,
) {
  require shows(part, stored, writes), working_trucks_are_complete(stored, writes)
  require after.status is :parked or not lacks_a_tire(after.name, part.tires)
  claim working_trucks_are_complete(stored, writes + [:truck(before, after)])

  spec more = writes + [:truck(before, after)]
  prove every serial: Code {
    saved_tire(serial, stored, more) == saved_tire(serial, stored, writes)
  }
}

proof fn moves_are_saved(stored: Fleet, writes: [Write], moves: [Move], removed: Int) {
  require are_moves(writes, moves, removed)
  require every at, write in writes { starts_from(write, stored, writes[..at]) }
  claim saves_moves(stored, writes, moves, removed)

  if not moves.is_empty() {
    spec last = moves.size - 1
    moves_are_saved(stored, writes[..last], moves[..last], removed)
  }
}
