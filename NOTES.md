# Notes

## What must always hold
1. I pay, or am paid, the rate of the band that the average of that beekeeper's sampled hives on that contract reaches, and the inspections shown with an amount are the ones that made it. A void inspection never counts.
2. I never pay for more hives than my contract asks for. A hive and its replacement cost me one hive, a cancelled placement costs me nothing, and no void changes how many hives I pay for.
3. What I owe on a contract that has ended is final. No cancellation or void changes it, and once I'm told that it has ended, nothing does.
4. A hive is only replaced if its latest inspection at the time found it below the contract's minimum. It's replaced once at most, and its replacement never is.
5. No cancellation removes a hive with an inspection that isn't void, or either hive of a replaced pair.
6. No hive comes to my field from a quarantined apiary, not even as a replacement, or by way of another apiary.
7. A hive that I rent isn't rented to someone else at the same time.
8. Nobody rewrites a contract's terms, a placement, an inspection, or a booking's beekeeper, hive count or `due_on`. A cancellation only adds its time to a placement, a void only adds its time and its inspector to an inspection, and a quarantine only ends by a lift. All of them stay on record.
9. Nobody acts in my name or outside their role. Only a deal's own parties and inspectors see its bookings, its hives and their inspections, and only I see what I owe.
10. No new slot of my contract is filled after its `deliver_by` day.
11. My contract's filled and held slots together never exceed its hive count.
12. Once I accept a booking, nobody else, not even the grower, can take its slots from me until `due_on` has passed or I release it.
13. On my `booked_only` contract, no beekeeper fills more slots than I offered them and they accepted.
14. Only I move my hives, and only between my own apiaries. A move never changes what anyone is owed.
15. Moving my hive changes nothing that its placement shows its grower. A grower who rents it twice sees the apiary that it came from each time.

## Other rules

### Amounts
- `/owed` gives each amount a `status` of `in_band`, `below_bands` or `unsampled`, so that a grower can tell weak hives from ones that nobody has seen.
- A contract's bands may be sent in any order, and their rates needn't rise.
- `/owed` only lists a beekeeper for contracts on which they have a placement that isn't cancelled.

### Hives and quarantines
- A hive's tag is unique among its beekeeper's hives, as an apiary's name is among their apiaries. Both are compared exactly.
- A quarantine begins when it's declared, and lasts until any inspector lifts it. An apiary that's under several is free once all are lifted.
- Hives that are already placed when a quarantine begins stay where they are, and are inspected, replaced and paid like any others.
- A move out of a quarantined apiary gets `apiary_quarantined`, after any 404, even if the hive is on a contract or the other apiary is quarantined too. Moving a hive to the apiary that it's already in changes nothing, and gets 200 even then.
- A hive can be moved into a quarantined apiary, and is then under that quarantine until the lift, even if it's there by mistake. One that left before a quarantine began isn't under it.
- `current_apiary_id` follows the hive, even once the placement is replaced, cancelled or over.

### Placements
- Hives are placed, replaced and inspected from a contract's first day, in UTC. Replacements and inspections go on after `deliver_by`, through the last day.
- After `deliver_by` a placement gets `delivery_closed`, ahead of any 409 about the hive or a full contract, and after the last day it gets `ended`. A hive that isn't the caller's gets 404 on any day.
- A new placement takes the lowest slot number that's free.
- A hive is on its contract through the last day, and is free the day after. It's never placed twice on one contract.
- A replaced hive leaves the field: it can't be inspected there, and may go to another contract. "Never replaced" binds its replacement on that one contract only.
- A placement can be cancelled even under a quarantine or after `deliver_by`. That's refused with the first of these that applies: `ended`, `already_cancelled`, `is_replacement`, `already_inspected`, `already_replaced` and `too_late`.
- A cancelled placement frees its slot and its hive at once, even for the same contract, and doesn't count in `hives_placed`. While the contract runs, inspecting or replacing it gets `already_cancelled`.

### Inspections
- An inspection *stands* until it's voided, and a hive's *latest* is the latest that stands. With none, the hive counts as never inspected, for `/owed`, `latest_frames`, a replacement and a cancellation.
- A void can't be undone. It's refused with `ended` after the contract's last day, and otherwise with `already_voided` a second time.
- Voiding a replaced hive's inspection doesn't undo its replacement. An earlier inspection of that hive then counts, even a strong one, while the replacement has none.

### Bookings
- A booking can be made before its contract starts. It names no hives, earns nothing, and excuses no placement from a quarantine or any other rule.
- An offer is refused with the first of these that applies: 400 for a body that can't be read, such as a count of 0; 404 for the contract or the beekeeper; `ended`; `delivery_closed`; 400 if `due_on` is past, or outside `starts_on` through `deliver_by`; and `overbooked` if it exceeds the spare slots, which are those neither filled nor held.
- A booking is `offered`, and then `accepted` or `released`. Unless released, it's `closed` after `due_on`, and not before, even if it's fully delivered. Accepting or releasing a released or closed one gets `booking_closed`. Otherwise a second acceptance, or a grower's release of an accepted one, gets `already_accepted`.
- An offered or accepted booking holds its `hive_count` less `delivered`, which counts its placements that aren't cancelled. A cancellation lowers `delivered` even after the booking's end, but the slot is then spare.
- An offer holds its slots against its own beekeeper too, until they accept it. Hives that they placed before accepting never count toward it.
- A placement draws on its beekeeper's accepted booking that still holds a slot: the earliest due, then the oldest. With none, and after every other refusal, it gets `not_booked` on a `booked_only` contract, or else `slots_reserved` if no slot is spare. Replacements neither need nor draw on a booking.
- A withdrawal gets `has_placements`, even for a cancelled one, ahead of `has_bookings`. A booking that has closed or been released doesn't stop it.

### What a stranger can tell
- A contract that's hidden from the caller gets 404, as an unknown one does. As the `?contract_id=` of `/bookings` or `/owed`, either gives an empty list.
- Ids count up across all accounts, so their gaps show how many rows others have added, though not whose or what they found.
