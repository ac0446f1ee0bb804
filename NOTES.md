# Notes

## Open questions about the spec
None.

## Rules that must always hold
1. After a plan, every pair that it changed is within the permitted diameter difference, in whole
   millimeters.
2. A repaired tire is never on a steering axle, and a tire's count of repairs never falls.
3. Each tire is in exactly one place, and no wheel position holds two tires.
4. Any truck that a plan leaves incomplete is named, and an incomplete truck is never at work.
5. A plan has at most three moves and three removals, and only handles tires that are in the yard or
   on parked trucks.
6. If a plan of up to three moves would fill a truck's empty wheels, the search offers one.
7. A failed tire never returns to the yard without a later repair on record or an inspector's
   sign-off.
8. A truck is never sent to work without the reply naming every fault that it has.
9. After a plan, both tires of every changed pair are within their own positions' tread and repair
   limits.
10. A removal only takes off a tire that showed a fault, and its wheel is never left empty.
11. An offered change is accepted once its truck is parked, if nothing else has changed, and then no
    wheel asked about needs work. A wheel needs work if it's empty or shows a fault.
12. If a change of up to three moves would do that, the search offers one.
13. A tire that's registered on a wheel is on record there, with the measurements and repairs that
    were sent.
14. A refused registration saves nothing.
15. No inspection deepens a tread by over 5 mm, or changes a diameter by over 250 mm, unless it's
    confirmed.
16. A note that's accepted is never blank, and is always in the tire's history.
17. The reply to an inspection, repair or failure of a mounted tire names every fault that its truck
    then shows.

## Other rules
- Names, serial numbers and tire sizes are in capitals. Another spelling is refused, not converted.
- The measurement that was recorded last is the one that counts. It's accepted even if it puts a
  mounted tire outside its limits.
- An inspection is refused for a bad body first, which includes a `confirmed` that's null, then as
  `scrapped`, and last as `measurement_doubted`. The history doesn't show which were confirmed.
- No route corrects a repair, a scrapping, a tire's size or a truck's tire size.
- Each wheel position has one set of limits, for the whole fleet. The front tires needn't match.
- A truck with faults may go to work. That's the crew's decision, and a warning parks nothing.
- An empty wheel isn't a fault, so it gets no warning. Setting limits warns of nothing.
- A tire only goes on a position whose limits have been set, on a truck that takes its size.
- A pair has to meet the stricter of its two positions' limits, for tread as well as diameter. A
  tire or a pair that's exactly at a limit passes.
- Moves are made in order, each into a place that's empty by then. Pairs are judged at the end.
- A tire that a plan takes off and puts back is judged like any other, and its pair is listed as
  changed. A pair that's left with one tire isn't listed.
- A refusal gives one reason. A bad pair is blamed on a move that puts a tire in it to stay.
- A mate that's outside its own limits is the reason only if there's no other but
  `wheel_left_empty`. The refusal names the earliest move that puts a tire beside such a mate to stay,
  and that mate. Its code is `too_many_repairs`, or else `too_worn`. Other wheels aren't judged, nor
  is a tire that's left alone.
- A plan is the only way to mount a tire that's already on record, even one that was registered in
  the wrong place.
- A registration on a wheel isn't judged by the limits for tread, repairs or differences, and doesn't
  need the limits of the pair's other position. It changes no other tire, nor the truck's status.
- A repaired tire that's found on a front wheel can't be registered there. It has to come off and be
  registered in the yard, and its truck can't work until the wheel is filled.
- A registration is refused for a bad body first, which includes a `place` that's null, the workshop
  or the scrap heap. Next come `serial_taken`, `unknown_truck`, `place_taken` (even if the truck is
  working), `wrong_size`, `no_limits` and last `repaired_on_steering`.
- A plan names only the incomplete trucks that it takes a tire from or puts one on.
- Taking off a failed tire isn't a move. Reporting the failure takes it off.
- Nor is a removal a move. Removals come first, in order, and put their tires in the yard, from where
  a move may take them. They go by the faults just before the plan, and a pair's counts for both tires.
- Each removal in turn is refused as a move to the yard would be, and then as `no_fault`. Next come
  the refusals of moves, pairs and mates, and last `wheel_left_empty`, for the earliest such removal.
  Removals and moves are each numbered from 1.
- A failed tire goes to the workshop, and its truck is parked. So does a steering tire whose repair
  is recorded. A rear tire stays on when it's repaired.
- A repair doesn't release a tire from the workshop.
- A release goes by the tire's history. Each failure needs a repair or a sign-off after it, even one
  that's reported while the tire is in the workshop. A tire that was released before rule 7 applied
  stays released.
- A note is blank if it has only white space, counting no-break and zero-width spaces and joiners.
  Any other is kept as it was sent, even one that's only a soft hyphen or a direction mark. Blank notes
  from before rule 16 stay in the history, and still count as sign-offs.
- A release that has a `note` and isn't a sign-off is a bad body. So a `released` entry in the history
  has a note just when it's a sign-off.
- A sign-off never changes the count of repairs, so a tire that has none may steer again.
- A release is refused for a bad body first, then as `not_in_workshop`, and only then by its history.
- `/plans` only fills empty wheels, and offers no removals. `/changes` also deals with faults, and
  only removes tires from the wheels asked about.
- `/changes` treats its truck as parked. It's refused as `nothing_to_change`, then as
  `too_many_wheels`, and then as `no_limits` if a wheel that needs work has none.
- `too_many_wheels` means that over three need another tire: one for each wheel that's empty or
  outside its own limits, and one for a pair whose only fault is that it's mismatched.
- Only an unmounted tire can be scrapped, and that's final. A scrapping needs no body, but one that's
  malformed or has an unknown field is refused first.
- An offer reserves nothing. A plan is judged again when it's carried out, and that reply has the
  trucks that are really left incomplete.
- An offer never leaves a wheel newly empty on the truck that it's for.
- An offer is left out if one that's no worse handles only some or all of its tires, counting those
  removed.
- Any engineer may issue any account's token, and so act under its id.
- A retry with an `Idempotency-Key` gets the first reply as it was. So its `warnings` may be out of
  date, and one from before an upgrade may lack `warnings` or `removals`.
