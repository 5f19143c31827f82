# Notes

## Open questions
- **May any beekeeper supply any contract?** SPEC.md has no invitations, so yes: a contract is an open offer, filled first come, first served. The admin chooses who has an account.
- **Does "owed" leave out what's been paid?** SPEC.md has no payments, so it's all that has been earned.
- **Should a slot that's given up after `deliver_by` be filled again?** It can't be, since no slot is filled after that day. So a beekeeper who fills a contract on that day and cancels the next morning leaves the grower short for good. The grower pays nothing for those hives, and can offer another contract.

## What must always hold
1. I pay, or am paid, the rate of the band that the average of that beekeeper's sampled hives on that contract reaches, and the inspections shown with an amount are the ones that made it.
2. I never pay for more hives than my contract asks for, and a hive and its replacement cost me one hive.
3. A hive is only replaced if its latest inspection found it below the contract's minimum. It's replaced once at most, and its replacement never is.
4. No hive comes to my field from a quarantined apiary, not even as a replacement.
5. A hive that I rent isn't rented to someone else at the same time.
6. Nobody rewrites a contract's terms, a placement or an inspection afterward. A cancellation only adds its time to a placement, which stays on record. A quarantine only ends by a lift, and both stay on record.
7. Nobody acts in my name or outside their role, and only a deal's own parties and inspectors see its hives and their inspections. Only I see what I owe.
8. Once I'm told that a contract has ended, what I owe on it never changes.
9. No new slot of my contract is filled after its `deliver_by` day.
10. I never pay for a cancelled placement.
11. No cancellation removes an inspected hive, or changes what I owe on a contract that has ended.

## Other rules
- A hive and its replacement share one *slot* of the contract, and a slot gives the average one reading at most: the replacement's latest inspection, or until it has one, the original's. So swapping a weak hive gains nothing until an inspector has seen the new one.
- A weak hive that isn't replaced is paid at the band's rate, and its weakness pulls the average down.
- A beekeeper who is never sampled on a contract is owed nothing for it. The report says `unsampled`, so that a grower can tell this from weak hives.
- Hives that are already placed when a quarantine begins stay where they are, and are inspected, replaced and paid like any others. Their placements show that the apiary is quarantined.
- A hive stays with the apiary that it was registered in. Its tag is unique among its beekeeper's hives, as an apiary's name is among their apiaries. Both are compared exactly.
- A quarantine begins when it's declared, and lasts until any inspector lifts it. An apiary that's under several is free once all are lifted.
- A band is a minimum average and a rate for each hive. The highest band that the exact average reaches applies, and below the lowest nothing is owed. Bands may be sent in any order, and their rates needn't rise.
- A placement is a delivery, and not a booking, so it's only accepted from a contract's first day, in UTC. Otherwise a hive could be booked ahead of a quarantine and delivered during it.
- `deliver_by` is one of a contract's days, and is its last unless the grower sets it. After it a placement gets `delivery_closed`, ahead of any 409 about the hive or a full contract, and after the last day it gets `ended`. A hive that isn't the caller's gets 404 on any day. Replacements and inspections go on through the last day.
- A beekeeper can cancel their own placement, even under a quarantine or after `deliver_by`. That's refused with the first of these that applies: `ended`, `already_cancelled`, `is_replacement`, `already_inspected`, and `too_late` once 24 hours or more have passed since it was placed.
- A cancelled placement fills no slot, and counts in neither `hives_placed` nor `/owed`, where a beekeeper is only listed for contracts on which they have some other placement. While the contract runs, inspecting or replacing it gets `already_cancelled`.
- A new placement takes the lowest slot number that's free.
- A hive is on its contract through the last day, and is free the day after. It's never placed twice on one contract. A cancelled placement counts for neither rule, so its hive is free at once, even for the same contract.
- Strength is a whole number of frames, and a hive's is that of its latest inspection. Inspections end with the contract.
- Only a hive's own beekeeper replaces it, while the contract runs. The weak hive then leaves the field: it can't be inspected there, and may go to another contract.
- "Never replaced" binds a replacement on that one contract only.
- A grower can withdraw a contract until its first hive is placed, which is how a mistake in its terms is put right. Cancelling that placement doesn't allow it again, since the record must stay.
- Ids count up across all accounts, so their gaps show how many rows others have added, though not whose or what they found.
