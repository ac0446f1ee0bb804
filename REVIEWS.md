# Reviews

## 2027-01-07, of fd64a3f
**No bug was found.**

### What I tried
All of it was on the built server, with Postgres.
- **The search.** I compared `/plans` and `/changes`, with and without `?position=`, with a brute
  force of my own. That was 1,392 searches in 474 random mines of up to three trucks, with worn and
  mismatched tires registered on their wheels, and different limits for each position. Every offer
  kept the rules, the offers were in order, the first was the best, and none was empty when a plan existed.
- **Size.** About 5,000 searches with 100 or more parked trucks and up to 2,000 tires in the yard,
  under tight and loose limits. Most had over 300 trucks. The slowest took 3 s.
- **Input.** Malformed places, misspelled and repeated fields, fractions and huge numbers, serial
  numbers such as `NULL` and `A..`, odd notes, bad cursors, and the work list at four page sizes.
- **Callers.** Strangers, and each role on the routes above it. Eight inspectors on one wheel, and
  eight copies of one retry, at once. Twelve crews on eight trucks for 30 s, with the server killed and
  restarted midway. Each repair counted once, each history ended as its tire stood, and no working
  truck lacked a tire.
- **The database,** written to directly. It refused a shared wheel, a repaired steering tire, a
  move into a mismatched pair and a working truck that lacks a tire.

### For the owner to decide
I saw each of these. They agree with NOTES.md, but could hurt a user.
1. **A repaired tire that's found on a front wheel can't be recorded there.** It's 409
   `repaired_on_steering`, and nothing is saved. So the record shows an empty wheel, and not the
   danger. This is the open question in NOTES.md.
2. **A slip in a registration can be permanent.** Enter five tires on a truck, with U (3880/35) on
   `rear_right_inner`, and forget the `place` of its mate V (3901/46). Registering V again is
   `serial_taken`, and a plan is `diameters_differ`. So the truck can't be entered as it stands without
   a false measurement or looser limits, which the last ticket set out to end. A tire whose size is
   mistyped, as `59/80R36`, can never be mounted, and its serial number stays taken even once it's
   scrapped. Should an engineer be able to correct a tire that has only been registered?
3. **A blank sign-off puts a failed tire back on a steering wheel.** Report a front tire as failed,
   and release it with `{"unrepaired": true, "note": " "}`. A plan mounts it in front again, and the
   truck goes to work with no warnings. Should a sign-off need some words?
4. **Nobody is warned when a working truck gets a fault.** An inspection that finds 0 mm of tread, or
   a third repair where two are allowed, gets a plain 200, and the truck stays at work. The fault shows
   only on the truck and the work list, until its status is next set. Should those replies warn too?
5. **An engineer can keep access as the admin.** Any engineer may call `POST /accounts/1/token`. That
   token still works once the engineer's own is replaced, and the history puts its work down to
   account 1. When an engineer leaves, every account's token has to be reissued.

### What's called proved
README.md said that `POST /plans` is proved to save every plan that the rules allow. The claims only
say so from the point where it has loaded the fleet. In a scratch copy, I had the handler refuse every
plan of three moves before that, and `stet prove src/plans.stet` still passed. The real handler has no
such refusal. A claim that it always loads the fleet would close the gap.
