# Notes

## Open questions
- **May any beekeeper supply any contract?** SPEC.md has no invitations, so yes: a contract is an open offer, filled first come, first served. The admin chooses who has an account.
- **Is a weak hive that isn't replaced still paid?** SPEC.md only says that the average picks the band. So it's paid at the band's rate, and its weakness pulls the average down.
- **What if none of a beekeeper's hives on a contract is ever sampled?** There's no average, so no band, and nothing is owed. The report says `unsampled`, so that a grower can tell this from weak hives.
- **Does "owed" leave out what's been paid?** SPEC.md has no payments, so it's all that has been earned.
- **Should hives that arrive after the sample earn its rate?** They do, and a hive that's placed on the last day is paid in full. So a beekeeper who has had one strong hive sampled can fill the rest of a contract with empty boxes just before it ends, and be paid the top rate for all of them. A last day for placing, or a least share of hives to sample, would stop that.
- **Should a hive have a mark that an inspector vouches for?** A hive is known only by its beekeeper's word. One who registers a quarantined hive again, under another tag and apiary, can place it.
- **Should a mistaken placement be undone?** It can't be, unless the hive is found weak and replaced. It fills its slot, keeps the grower from withdrawing the contract, and ties up the hive until the last day, however far off that is.
- **Does "can never be replaced" follow a hive to later contracts?** Here it doesn't: being a replacement only binds a hive on that one contract.
- **Will other programs write to the database?** It takes their word for a row's time, so one that backdates an inspection or a placement can change what's owed on a contract that has ended.
- **Is it private how busy others are?** SPEC.md doesn't say so. Ids count up across all accounts, so the gaps show how many hives, placements and inspections others have added, though not whose or what they found.

## What must always hold
1. I pay, or am paid, the rate of the band that the average of that beekeeper's sampled hives on that contract reaches, and the inspections shown with an amount are the ones that made it.
2. I never pay for more hives than my contract asks for, and a hive and its replacement cost me one hive.
3. A hive is only replaced if its latest inspection found it below the contract's minimum. It's replaced once at most, and its replacement never is.
4. No hive comes to my field from a quarantined apiary, not even as a replacement.
5. A hive that I rent isn't rented to someone else at the same time.
6. Nobody rewrites a contract's terms, a placement or an inspection afterward. A quarantine only ends by a lift, and both stay on record.
7. Nobody acts in my name or outside their role, and only a deal's own parties and inspectors see its hives and their inspections. Only I see what I owe.
8. Once I'm told that a contract has ended, what I owe on it never changes.

## Other rules
- A hive and its replacement share one *slot* of the contract, and a slot gives the average one reading at most: the replacement's latest inspection, or until it has one, the original's. So swapping a weak hive gains nothing until an inspector has seen the new one.
- Hives that are already placed when a quarantine begins stay where they are, and are inspected, replaced and paid like any others. Their placements show that the apiary is quarantined.
- A hive stays with the apiary that it was registered in. Its tag is unique among its beekeeper's hives, as an apiary's name is among their apiaries. Both are compared exactly.
- A quarantine begins when it's declared, and lasts until any inspector lifts it. An apiary that's under several is free once all are lifted.
- A band is a minimum average and a rate for each hive. The highest band that the exact average reaches applies, and below the lowest nothing is owed. Bands may be sent in any order, and their rates needn't rise.
- A placement is a delivery, and not a booking, so it's only accepted from a contract's first day through its last, in UTC. Otherwise a hive could be booked ahead of a quarantine and delivered during it.
- A hive is on its contract through the last day, and is free the day after. It's never placed twice on one contract.
- Strength is a whole number of frames, and a hive's is that of its latest inspection. Inspections end with the contract.
- Only a hive's own beekeeper replaces it, while the contract runs. The weak hive then leaves the field: it can't be inspected there, and may go to another contract.
- A grower can withdraw a contract until its first hive is placed, which is how a mistake in its terms is put right.
