# Reviews

## 2027-01-07, of commit 8935f19

**No bug was found.**

### What was tried
- Odd names, dates, rates, ids and cursors, strangers and wrong roles, and one `Idempotency-Key` sent eight times at once.
- 163,000 random writes from 24 callers, on two copies, one of which was killed every 10 s. No acknowledged placement or inspection was lost or doubled, no contract was overfilled, and no hive was rented twice or placed from a quarantine. All 466 amounts agreed with a separate calculation.
- The last moments of `due_on`, `deliver_by`, a contract and a cancellation's 24 hours, on a test's clock.
- Upgrading a small database from the first build, and then moving, cancelling and placing its hives.
- slow/largest.sh, which passed in full with autovacuum on. Also 1,500 growers and 200 beekeepers, and a new contract of 20,000 hives beside two million placements. Nothing slowed down badly.

### For the owner to decide
Each of these was seen, and could hurt a user. None is counted as a bug, since you may want it so.

1. **A quarantine can miss a hive that has moved.** Ann places A1 from Ridge, and moves it to Creek. An inspector finds it weak, and quarantines Ridge, the only apiary that its placement shows. Ann replaces A1, and places it with another grower, which gets 201. Only a search of her apiaries' lists would have told the inspector where it was. Should inspectors be shown a placed hive's present apiary?
2. **A grower can be shown the wrong yard's quarantine.** A1 is registered in Ridge by mistake, placed, and moved to Creek to put that right. When Creek is quarantined, the placement still says `apiary_is_quarantined: false`. Should it cover the hive's present apiary too?
3. **A mistyped move into a quarantined apiary can't be undone.** It gets 200 with no warning. Moving back and placing the hive then get `apiary_quarantined` until the lift. This is NOTES.md's open question.
4. **An `Idempotency-Key` lasts a day.** An inspector sends 2 frames under a key, and then corrects it to 9, so 195.50 is owed. A repeat of the first request changes nothing after 23 hours. After 25 it's saved again, and 0.00 is owed. A move or a new contract is made again too. README.md gave no time limit, and now does. Do any clients retry that late?
5. **Final amounts and held slots depend on the clock.** With it set back 3 s across midnight, an inspection was taken after `/owed` had said `has_ended`, and 391.00 became 0.00. In the same way, a contract for 2 hives showed 2 placed and 2 held. README.md says to keep the copies' clocks in step, but nothing checks that, or that one doesn't step back.
6. **Smaller limits that README.md gives.** `/owed` gets 507 at two million inspections, though one million works, and so does asking by contract. `/healthz` gets 200 while the database is down. A write that was under way finished 1 s after its token was replaced.

Earlier tickets settled these, and they still work as was decided:
- A quarantined hive can be registered again under another tag and apiary, and placed.
- Without `deliver_by`, one strong sample and 39 later hives earn 7,820.00.
- Any beekeeper can keep an open contract from ever being withdrawn, by placing a hive and cancelling it. So a rate of 15,000 that was meant as 150 stays on offer.

## 2027-01-07, of commit 581b4b2

This one looked where the review above didn't. **One bug was found, which is about speed.** No answer was wrong, and no data was lost.

### Bug: a new beekeeper takes minutes to list their placements
**Input.** It was run on Postgres 15 with autovacuum on, and every row was saved through the routes.
1. Four beekeepers each place 75,000 hives, on 16 contracts in all. Then `analyze placement` is run, so that the database starts up to date.
2. Eve joins as a beekeeper, and places 25,000 hives on a new contract. An inspector samples every tenth.
3. A minute later she reads `GET /contracts/:id/placements`, following `next` through its 50 pages.

**The right answer** is the list in about a second. The grower got the same rows in 0.5 s, and an inspector in 0.4 s. This list is also a beekeeper's only way to find their weak hives without asking about each one.

**The program** gave her all 25,000 rows in 131 s, and took 133 s when she asked again. Autovacuum didn't end it. After another `analyze placement` by hand, she got them in 0.4 s.

With rows loaded by SQL, it also happened beside 1, 4 or 10 earlier beekeepers. A list of 30,000 took 93 s beside 400,000 placements, and each page took 0.8 s for 8,000 beside 100,000. Beside 20 or 40 beekeepers only the first few pages were slow. Her writes and the grower's `/owed` stayed quick.

### What else was tried
- 6,800 writes that were retried under their keys, while busy database connections were cut 6,500 times. None was lost or doubled, and the amount was exact. The server and the database were set to UTC+14, and the database to day-first dates and serializable transactions.
- A dump and a restore. `/owed` was the same, tokens and writes worked, and an edit to an inspection was still refused.
- Upgrades from the builds with cancellations and with bookings, at 100,000 placements. Each was killed while migrating, and finished by two copies at once. Amounts, placements, freed and held slots, and the old build's keys all carried over.
- Every role's lists beside 5,000 `booked_only` contracts, 20,000 apiaries, 100,000 quarantines, and 50,000 inspections of one hive. Then 2,000 placements from 600 callers during eight large `/owed` requests, which all succeeded.
- Keys that two callers share, that are very long, or whose contract was withdrawn. Repeated fields and filters, and odd JSON numbers.

### For the owner to decide
Each of these was seen, and could hurt a user. None is counted as a bug, since you may want it so.

1. **A mistyped inspection can't be corrected once the hive is replaced.** Two hives have 9 and 10 frames, but the second is entered as 1, and Ann replaces it. The correction gets `already_replaced`. She is owed 300.00 instead of 391.00, unless the replacement is inspected before the contract ends.
2. **An inspection of the wrong placement can't be taken back.** One mistyped id puts a hive that nobody saw into the sample, and another inspection only changes its frames. If that placement was itself a mistake, cancelling it gets `already_inspected`, and the grower owes 195.50 for it. Should an inspector be able to void an inspection?
3. **A mistyped year ties up hives for good.** A contract that ends in 2072 instead of 2027 is accepted. Once a hive there has passed an inspection, the contract can't be withdrawn, and the hive gets `hive_in_use` elsewhere for 45 years. Should a contract's length have a limit, or should both sides be able to end it?
4. **People are hard to tell apart.** Two beekeepers may both be called Ann, and `GET /beekeepers` adds only an id, so a grower could book the wrong one. An inspector who has to quarantine one of two apiaries called Ridge sees only a `beekeeper_id`, and gets 403 for the names. A beekeeper sees only a `grower_id` on an open contract.
5. **A misspelled filter is ignored.** `/owed?contract=1` and `/owed?contract_id=` get 200 with the total for all contracts, which was 691.00 where contract 1 came to 300.00. The reply does list each contract.
