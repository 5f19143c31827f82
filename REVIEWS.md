# Reviews

## 2027-01-07, of commit 8935f19

**No bug was found.**

### What was tried
- Odd names, dates, rates, ids and cursors, strangers and wrong roles, and one `Idempotency-Key` sent eight times at once.
- 163,000 random writes from 24 callers, on two copies, one of which was killed every 10 s. No acknowledged placement or inspection was lost or doubled, no contract was overfilled, and no hive was rented twice or placed from a quarantine. All 466 amounts agreed with a separate calculation.
- The last moments of `due_on`, `deliver_by`, a contract and a cancellation's 24 hours, on a test's clock.
- Upgrading a small database from the first build, and then moving, cancelling and placing its hives.
- slow/largest.sh, which passed in full with autovacuum on. Also 1,500 growers and 200 beekeepers, and a new contract of 20,000 hives beside two million placements. Nothing slowed down badly.

### For the owner to decide
Each of these was seen, and could hurt a user. None is counted as a bug, since you may want it so.

1. **A quarantine can miss a hive that has moved.** Ann places A1 from Ridge, and moves it to Creek. An inspector finds it weak, and quarantines Ridge, the only apiary that its placement shows. Ann replaces A1, and places it with another grower, which gets 201. Only a search of her apiaries' lists would have told the inspector where it was. Should inspectors be shown a placed hive's present apiary?
2. **A grower can be shown the wrong yard's quarantine.** A1 is registered in Ridge by mistake, placed, and moved to Creek to put that right. When Creek is quarantined, the placement still says `apiary_is_quarantined: false`. Should it cover the hive's present apiary too?
3. **A mistyped move into a quarantined apiary can't be undone.** It gets 200 with no warning. Moving back and placing the hive then get `apiary_quarantined` until the lift. This is NOTES.md's open question.
4. **An `Idempotency-Key` lasts a day.** An inspector sends 2 frames under a key, and then corrects it to 9, so 195.50 is owed. A repeat of the first request changes nothing after 23 hours. After 25 it's saved again, and 0.00 is owed. A move or a new contract is made again too. README.md gave no time limit, and now does. Do any clients retry that late?
5. **Final amounts and held slots depend on the clock.** With it set back 3 s across midnight, an inspection was taken after `/owed` had said `has_ended`, and 391.00 became 0.00. In the same way, a contract for 2 hives showed 2 placed and 2 held. README.md says to keep the copies' clocks in step, but nothing checks that, or that one doesn't step back.
6. **Smaller limits that README.md gives.** `/owed` gets 507 at two million inspections, though one million works, and so does asking by contract. `/healthz` gets 200 while the database is down. A write that was under way finished 1 s after its token was replaced.

Earlier tickets settled these, and they still work as was decided:
- A quarantined hive can be registered again under another tag and apiary, and placed.
- Without `deliver_by`, one strong sample and 39 later hives earn 7,820.00.
- Any beekeeper can keep an open contract from ever being withdrawn, by placing a hive and cancelling it. So a rate of 15,000 that was meant as 150 stays on offer.
