// Lemmas for the claims in ../draft.stet.
part of draft

proof fn status_keeps_trucks_complete(
  stored: Fleet,
  writes: [Write],
  part: Fleet,
  before: Truck,
  after: Truck,
) {
  require shows(part, stored, writes), working_trucks_are_complete(stored, writes)
  require after.status is :parked or not lacks_a_tire(after.name, part.tires)
  claim working_trucks_are_complete(stored, writes + [:truck(before, after)])

  spec more = writes + [:truck(before, after)]
  prove every serial: Code {
    saved_tire(serial, stored, more) == saved_tire(serial, stored, writes)
  }
}

proof fn steps_are_saved(stored: Fleet, writes: [Write], steps: [Step]) {
  require are_steps(writes, steps)
  require every at, write in writes { starts_from(write, stored, writes[..at]) }
  claim saves_steps(stored, writes, steps)

  if not steps.is_empty() {
    spec last = steps.size - 1
    steps_are_saved(stored, writes[..last], steps[..last])
  }
}
