# Notes

## Open questions
- **May a grower work out a move from two placements?** No placement changes for its grower when its hive moves, which is how rule 20 is read here. But a grower who rents the same hive again sees its id beside the `apiary_id` that it came from this time, and can compare the two. Hiding that would change what `apiary_id` means.

## What must always hold
1. I pay, or am paid, the rate of the band that the average of that beekeeper's sampled hives on that contract reaches, and the inspections shown with an amount are the ones that made it.
2. I never pay for more hives than my contract asks for, and a hive and its replacement cost me one hive.
3. A hive is only replaced if its latest inspection at the time found it below the contract's minimum. It's replaced once at most, and its replacement never is.
4. No hive comes to my field from a quarantined apiary, not even as a replacement, or by way of another apiary.
5. A hive that I rent isn't rented to someone else at the same time.
6. Nobody rewrites a contract's terms, a placement or an inspection afterward. A cancellation only adds its time to a placement, and a void only its time and its inspector to an inspection. Both stay on record. A quarantine only ends by a lift, and both stay on record.
7. Nobody acts in my name or outside their role, and only a deal's own parties and inspectors see its hives and their inspections. Only I see what I owe.
8. Once I'm told that a contract has ended, what I owe on it never changes.
9. No new slot of my contract is filled after its `deliver_by` day.
10. I never pay for a cancelled placement.
11. No cancellation removes a hive with an inspection that stands, or either hive of a replaced pair, or changes what I owe on a contract that has ended.
12. My contract's filled and held slots together never exceed its hive count.
13. Once I accept a booking, nobody else, not even the grower, can take its slots from me until `due_on` has passed or I release it.
14. On my `booked_only` contract, no beekeeper fills more slots than I offered them and they accepted.
15. A booking's beekeeper, hive count and `due_on` never change, and only its two parties and inspectors see it.
16. Only I move my hives, and only between my own apiaries.
17. A move never changes what anyone is owed.
18. A voided inspection stays on record, and never counts toward what I pay or am paid.
19. Voiding never changes how many hives I pay for, or what I owe on a contract that has ended.
20. A placement never tells its grower that my hive has moved.

## Other rules
- A hive and its replacement share one *slot* of the contract, and a slot gives the average one reading at most: the replacement's latest inspection, or while it has none, the original's. So swapping a weak hive gains nothing until an inspector has seen the new one.
- A weak hive that isn't replaced is paid at the band's rate, and its weakness pulls the average down.
- A beekeeper who is never sampled on a contract is owed nothing for it. The report says `unsampled`, so that a grower can tell this from weak hives.
- Hives that are already placed when a quarantine begins stay where they are, and are inspected, replaced and paid like any others. Their placements show that the apiary is quarantined.
- A hive's tag is unique among its beekeeper's hives, as an apiary's name is among their apiaries. Both are compared exactly.
- A hive keeps its id, its tag and any contract that it's on when it's moved. Moving it to the apiary that it's already in changes nothing, and gets 200 even under a quarantine.
- Any other move out of a quarantined apiary gets `apiary_quarantined`, after any 404, even if the hive is on a contract or the other apiary is quarantined too. A hive can be moved into a quarantined apiary, and is then under that quarantine until the lift, even if it's there by mistake. One that left before a quarantine began isn't under it.
- A placement shows the apiary that its hive was in when it was placed, and `apiary_is_quarantined` is about that apiary, wherever the hive is now. `current_apiary_id` follows the hive, even once the placement is replaced, cancelled or over.
- A quarantine begins when it's declared, and lasts until any inspector lifts it. An apiary that's under several is free once all are lifted.
- A band is a minimum average and a rate for each hive. The highest band that the exact average reaches applies, and below the lowest nothing is owed. Bands may be sent in any order, and their rates needn't rise.
- A placement is a delivery, so it's only accepted from a contract's first day, in UTC. A booking can be made sooner, but it names no hives, earns nothing, and excuses no placement from a quarantine or any other rule.
- `deliver_by` is one of a contract's days, and is its last unless the grower sets it. After it a placement gets `delivery_closed`, ahead of any 409 about the hive or a full contract, and after the last day it gets `ended`. A hive that isn't the caller's gets 404 on any day. Replacements and inspections go on through the last day.
- A beekeeper can cancel their own placement, even under a quarantine or after `deliver_by`. That's refused with the first of these that applies: `ended`, `already_cancelled`, `is_replacement`, `already_inspected` if an inspection stands, `already_replaced`, and `too_late` once 24 hours or more have passed since it was placed.
- A cancelled placement fills no slot, and counts in neither `hives_placed` nor `/owed`, where a beekeeper is only listed for contracts on which they have some other placement. While the contract runs, inspecting or replacing it gets `already_cancelled`.
- A new placement takes the lowest slot number that's free.
- A hive is on its contract through the last day, and is free the day after. It's never placed twice on one contract. A cancelled placement counts for neither rule, so its hive is free at once, even for the same contract.
- Strength is a whole number of frames, and a hive's is that of its latest inspection. Inspections end with the contract.
- An inspection *stands* until it's voided, and a hive's *latest* is always the latest that stands. With none, the hive counts as never inspected, for `/owed`, `latest_frames`, a replacement and a cancellation.
- A void is refused with `ended` after the contract's last day, and otherwise with `already_voided` a second time. It can't be undone.
- A replaced hive's inspections can be voided too, and its replacement stands. An earlier inspection of that hive then counts, even a strong one, while the replacement has none.
- A contract that was saved before the limit of 365 days keeps its terms, and works like any other.
- Only a hive's own beekeeper replaces it, while the contract runs. The weak hive then leaves the field: it can't be inspected there, and may go to another contract.
- "Never replaced" binds a replacement on that one contract only.
- A grower can withdraw a contract until its first hive is placed, which is how a mistake in its terms is put right. Cancelling that placement doesn't allow it again, since the record must stay. After `has_placements`, a withdrawal gets `has_bookings` while a booking is `accepted`. Offered, released and closed bookings go with the contract.
- A booking is refused with the first of these that applies: 400 for a body that can't be read, such as a count of 0; 404 for the contract or the beekeeper; `ended`; `delivery_closed`; 400 if `due_on` is past, or outside `starts_on` through `deliver_by`; and `overbooked` if it exceeds the spare slots, which are those neither filled nor held.
- `due_on` defaults to `deliver_by`. A grower who wants time to find other hives sets an earlier day.
- A booking is `offered`, then `accepted` by its beekeeper, or `released` by either party. Unless released, it's `closed` after `due_on`, in UTC, and not before, even if it's fully delivered. Accepting or releasing a released or closed one gets `booking_closed`. Otherwise a second acceptance, or a grower's release of an accepted one, gets `already_accepted`.
- An offered or accepted booking holds its `hive_count` less `delivered`, which counts its placements that aren't cancelled. A cancellation lowers `delivered` even after the booking's end, but the slot is then spare.
- A placement draws on its beekeeper's accepted booking that still holds a slot: the earliest due, then the oldest. With none, and after every other refusal, it gets `not_booked` on a `booked_only` contract, or else `slots_reserved` if no slot is spare. Replacements neither need nor draw on a booking.
- An offer holds its slots against its own beekeeper too, until they accept it. Hives that they placed before accepting never count toward it.
- A `booked_only` contract is unlisted, and gets 404, for a beekeeper who has never had a booking there. One in any status is enough to see it.
- `GET /bookings?contract_id=` gives an empty list for a contract that's unknown or hidden, as `/owed` does.
- Ids count up across all accounts, so their gaps show how many rows others have added, though not whose or what they found.
