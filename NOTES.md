# Notes

## Open questions about the spec
Each is followed by what the program does today.
- **Do the two front tires have to match?** The spec only pairs rear tires, so they needn't.
- **Do limits differ between truck models?** There's one set for each wheel position, for the whole
  fleet. A mine with very different trucks would want a set for each tire size.
- **Is taking the failed tire off one of the three moves?** No. Reporting the failure takes it off.
- **Which incomplete trucks does a plan name?** Those that it takes a tire from or puts one on. One
  that was incomplete already, and that the plan doesn't touch, isn't named.
- **May a truck work with a pair that has worn out of its limits?** Yes. Its faults are shown, and
  stopping it is left to people. Sending it to work gives no warning, and the search offers nothing
  for it until a tire is taken off.
- **May a plan pair a tire with one that's worn out?** Yes. A tire that a plan doesn't move isn't
  judged against its own position's tread and repair limits. So the best offer may keep a mate that
  has 8 mm of tread where 20 mm is needed, and doesn't say so.
- **May a failed tire steer again?** Yes, if it's released with no repair on record, since a release
  doesn't need one. So a repair that nobody records lets a repaired tire be offered for the front.
- **How is a mistaken entry put right?** A measurement or a limit is replaced by the next. A repair,
  a scrapping, a tire's size and a truck's tire size can't be changed.
- **Who keeps track of accounts?** No route lists them or gives their names, and the history only
  has their ids. Any engineer can issue a token for any account, and so act under its id. ADMIN_TOKEN
  is account 1's: issuing that account a token doesn't end it, and changing it doesn't end that token.

## Rules that must always hold
1. After a plan, every pair that it changed is within the permitted diameter difference, in whole
   millimeters.
2. A repaired tire is never on a steering axle, and a tire's count of repairs never falls.
3. Each tire is in exactly one place, and no wheel position holds two tires.
4. Any truck that a plan leaves incomplete is named, and an incomplete truck is never at work.
5. A plan has at most three moves, and only moves tires that are in the yard or on parked trucks.
6. If a plan of up to three moves would fill a truck's empty wheels, the search offers one.

## Other rules
- Names, serial numbers and tire sizes are in capitals. Another spelling is refused, not converted.
- The measurement that was recorded last is the one that counts. It's accepted even if it puts a
  mounted tire outside its limits.
- A tire only goes on a position whose limits have been set, on a truck that takes its size.
- A pair has to meet the stricter of its two positions' limits, for tread as well as diameter. A
  tire or a pair that's exactly at a limit passes.
- Moves are made in order, each into a place that's empty by then. Pairs are judged at the end.
- A tire that a plan takes off and puts back is judged like any other, and its pair is listed as
  changed. A pair that's left with one tire isn't listed.
- A refusal gives one reason. A bad pair is blamed on a move that puts a tire in it to stay.
- A plan is the only way to put a tire on a truck, so fitting out a new truck takes two plans.
- A failed tire goes to the workshop, and its truck is parked. So does a steering tire whose repair
  is recorded. A rear tire stays on when it's repaired.
- A repair doesn't release a tire from the workshop.
- Only an unmounted tire can be scrapped, and that's final.
- An offer reserves nothing. A plan is judged again when it's carried out, and that reply has the
  trucks that are really left incomplete.
- An offer never leaves a wheel newly empty on the truck that it's for.
- An offer is left out if one that's no worse moves only some or all of the same tires.
