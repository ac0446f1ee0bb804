# Reviews

## 2027-01-07, of fd64a3f
**No bug was found.**

### What I tried
All of it was on the built server, with Postgres.
- **The search.** I compared `/plans` and `/changes`, with and without `?position=`, with a brute
  force of my own. That was 1,392 searches in 474 random mines of up to three trucks, with worn and
  mismatched tires registered on their wheels, and different limits for each position. Every offer
  kept the rules, the offers were in order, the first was the best, and none was empty when a plan existed.
- **Size.** About 5,000 searches with 100 or more parked trucks and up to 2,000 tires in the yard,
  under tight and loose limits. Most had over 300 trucks. The slowest took 3 s.
- **Input.** Malformed places, misspelled and repeated fields, fractions and huge numbers, serial
  numbers such as `NULL` and `A..`, odd notes, bad cursors, and the work list at four page sizes.
- **Callers.** Strangers, and each role on the routes above it. Eight inspectors on one wheel, and
  eight copies of one retry, at once. Twelve crews on eight trucks for 30 s, with the server killed and
  restarted midway. Each repair counted once, each history ended as its tire stood, and no working
  truck lacked a tire.
- **The database,** written to directly. It refused a shared wheel, a repaired steering tire, a
  move into a mismatched pair and a working truck that lacks a tire.

### For the owner to decide
I saw each of these. They agree with NOTES.md, but could hurt a user.
1. **A repaired tire that's found on a front wheel can't be recorded there.** It's 409
   `repaired_on_steering`, and nothing is saved. So the record shows an empty wheel, and not the
   danger. This is the open question in NOTES.md.
2. **A slip in a registration can be permanent.** Enter five tires on a truck, with U (3880/35) on
   `rear_right_inner`, and forget the `place` of its mate V (3901/46). Registering V again is
   `serial_taken`, and a plan is `diameters_differ`. So the truck can't be entered as it stands without
   a false measurement or looser limits, which the last ticket set out to end. A tire whose size is
   mistyped, as `59/80R36`, can never be mounted, and its serial number stays taken even once it's
   scrapped. Should an engineer be able to correct a tire that has only been registered?
3. **A blank sign-off puts a failed tire back on a steering wheel.** Report a front tire as failed,
   and release it with `{"unrepaired": true, "note": " "}`. A plan mounts it in front again, and the
   truck goes to work with no warnings. Should a sign-off need some words?
4. **Nobody is warned when a working truck gets a fault.** An inspection that finds 0 mm of tread, or
   a third repair where two are allowed, gets a plain 200, and the truck stays at work. The fault shows
   only on the truck and the work list, until its status is next set. Should those replies warn too?
5. **An engineer can keep access as the admin.** Any engineer may call `POST /accounts/1/token`. That
   token still works once the engineer's own is replaced, and the history puts its work down to
   account 1. When an engineer leaves, every account's token has to be reissued.

### What's called proved
README.md said that `POST /plans` is proved to save every plan that the rules allow. The claims only
say so from the point where it has loaded the fleet. In a scratch copy, I had the handler refuse every
plan of three moves before that, and `stet prove src/plans.stet` still passed. The real handler has no
such refusal. A claim that it always loads the fleet would close the gap.

## 2027-01-07, of eb83b31
**No bug was found.** This review looked where the one above didn't. Its five questions are still open.

### What I tried
All of it was on the built server, with Postgres.
- **All ten offers, in larger mines.** The costs of every offer agreed with a brute force of my own, in
  2,139 searches of 806 random mines. Those had up to nine trucks, two tire sizes, trucks at work,
  unset limits and many ties. I carried out 718 offers, and each reply was the same as its offer.
- **The slowest search.** I tried about 21,000 in mines of up to 300 trucks and 2,000 yard tires, many
  of them alike, and then bred and built mines to be slow. The worst took 5 s: `/plans` for an empty
  right pair and a left tire that nothing matches. Eight of those at once took up to 24 s of their 30 s
  limit, on four cores. Meanwhile 24 other callers had all 1,440 requests answered, each within 2 s.
- **A failing database link.** Two copies of the server shared a database, and I cut their connections
  971 times while callers retried with an `Idempotency-Key`. No write was lost or made twice.
- **Races between two copies,** on limits, truck names and tokens, and between a write that changes a
  tire and one that only adds to its history. Each history ended as its tire stood.
- **Upgrades and backups.** I upgraded databases that 05e1008 and 34eb296 had filled, started four
  copies at once on an empty one, and restored a dump with a Spanish sort order. Paging through the
  restored trucks, tires and work list missed and repeated nothing.
- **The rest.** One key used by two accounts, for another request and after a new token. A history of
  1,101 entries, the longest notes, the 1,001st repair, odd bodies for a release, and README.md's
  examples as they're written.

### For the owner to decide
I saw each of these. None goes against SPEC.md, README.md or NOTES.md, but each could hurt a user.
1. **A mistyped measurement can hide a worn steering tire.** A front tire at 3900/45 shows `too_worn`.
   An inspection of 390/440 gets 200. The truck then leaves the work list, and goes to work with no
   warnings. A yard tire that was registered as 390 mm across was also the first offer for a front
   wheel, beside one of 3950 mm. Should a tread that grows, or a diameter far from the last one or from
   others of its size, be queried?
2. **A repair or a scrapping under the wrong serial number can't be undone.** A repair that's recorded
   for a sound front tire parks its truck, and bars that tire from steering for good. A scrapped tire
   can't be registered again. Should an engineer be able to take back either one, with a note?
3. **A scrapping's note is dropped without a word.** `POST /tires/X/scrap` with
   `{"note": "bead damage"}` gets 200, and the history has no note. Even a body that isn't JSON
   scraps the tire. Failures, repairs and inspections all keep their notes. Should this keep one too,
   or refuse a body?
4. **A failed tire that was released before rule 7 is offered as sound.** Under 05e1008, I reported a
   tire as failed, and released it with no repair. After the upgrade it was the first offer for a front
   wheel, and the plan was accepted. If that build was ever in use, should such tires be listed for an
   inspector?
5. **An older copy that's still running can't show a removal.** Once this build has saved one, that
   tire's history is 500 from 34eb296. Should README.md say to upgrade all copies together?
