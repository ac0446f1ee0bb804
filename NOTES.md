# Notes

## Open questions about the spec
None.

## Rules that must always hold
1. After a plan, every pair that it changed is within the permitted diameter difference, in whole
   millimeters, and both of its tires are within their own positions' tread and repair limits.
2. A repaired tire is never on a steering axle, and a tire's count of repairs never falls.
3. Each tire is in exactly one place, and no wheel position holds two tires.
4. Any truck that a plan leaves incomplete is named, and an incomplete truck is never at work.
5. A plan has at most three moves and three removals, and only handles tires that are in the yard or
   on parked trucks.
6. A removal only takes off a tire that showed a fault, and its wheel is never left empty.
7. If a plan of up to three moves would do what a search asks, the search offers one. `/plans` asks to
   fill empty wheels, and `/changes` that no wheel asked about needs work.
8. An offered change is accepted once its truck is parked, if nothing else has changed, and then no
   wheel asked about needs work.
9. A failed tire never returns to the yard without a later repair on record or an inspector's
   sign-off.
10. The reply to sending a truck to work, or to an inspection, repair or failure of one of its tires,
    names every fault that the truck then shows.
11. A registration puts its tire on record with the place, measurements and repairs that were sent,
    or else is refused and saves nothing.
12. No inspection deepens a tread by over 5 mm, or changes a diameter by over 250 mm, unless it's
    confirmed.
13. A note that's accepted is never blank, and is always in the tire's history.

## Other rules
### Plans
- A pair has to meet the stricter of its two positions' limits. A tire or a pair that's exactly at a
  limit passes.
- Removals and moves are made in order, so a move may take a removed tire from the yard. Removals go by
  the faults just before the plan, and a pair's fault counts for both tires.
- Pairs are judged at the end. A tire that's taken off and put back is judged like any other, and its
  pair is listed as changed. A pair that's left with one tire, or isn't touched, is neither judged nor
  listed.
- A refusal gives one reason, and numbers the removals and the moves each from 1. Each removal in turn
  is refused as a move to the yard would be, and then as `no_fault`. Next come the moves, then pairs,
  then mates that are outside their own limits, and last the earliest `wheel_left_empty`.
- A bad pair is blamed on a move that puts a tire in it to stay. A bad mate is named, and blamed on the
  earliest such move, as `too_many_repairs` or else `too_worn`.

### Searches
- `/plans` offers no removals, and `/changes` only removes tires from the wheels asked about. Neither
  leaves a wheel newly empty on the truck that it's for.
- An offer is left out if one that's no worse handles only some or all of its tires, counting those
  removed.
- `/changes` is refused as `nothing_to_change`, then as `too_many_wheels`, and then as `no_limits` if
  a wheel that needs work has none. Too many means that over three need another tire: one for each
  wheel that's empty or outside its own limits, and one for a pair that's only mismatched.

### Tires
- Names, serial numbers and tire sizes are in capitals. Another spelling is refused, not converted.
- A registration on a wheel doesn't need the limits of the pair's other position, and changes no other
  tire, nor the truck's status.
- A registration is refused for a bad body first, which includes a `place` that's null, the workshop
  or the scrap heap. Next come `serial_taken`, `unknown_truck`, `place_taken` (even if the truck is
  working), `wrong_size`, `no_limits` and last `repaired_on_steering`.
- Any other job on a tire is also refused for a bad body first, such as a `confirmed` that's null, or a
  `note` on a release that's no sign-off. A release or a scrapping may have no body.
- An inspection is refused as `scrapped` before `measurement_doubted`, whose error gives the recorded
  measurements. The history doesn't show which inspections were confirmed.
- A repair doesn't release a tire from the workshop. Each failure needs a repair or a sign-off
  after it, even one that's reported in the workshop. `not_in_workshop` is refused before that.
- A sign-off never changes the count of repairs, so a tire that has none may steer again. A `released`
  entry in the history has a note just when it's a sign-off.
- A note has up to 2,000 characters. It's blank if it has only white space, counting no-break and
  zero-width spaces and joiners. Any other is kept as it was sent, even a lone soft hyphen.

### Replies and older data
- `warnings` has the `position`, `tire` and `faults` of each faulty wheel of the truck that the tire
  was on, and is `[]` if it wasn't on one. An empty wheel gets no warning.
- A retry with an `Idempotency-Key` gets the first reply as it was. So its `warnings` may be out of
  date, and one from before an upgrade may lack `warnings` or `removals`.
- A tire that an older build released, with no repair or with a blank sign-off, stays released, and its
  history keeps any blank notes.
