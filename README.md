# Pollination hive contracts

An HTTP service on Postgres for growers who rent beehives. A grower offers a contract, and may book some of its slots for chosen beekeepers. Beekeepers place hives on it, and inspectors sample those hives and declare quarantines. The grower can then ask what each beekeeper is owed, with the inspections behind each amount. NOTES.md has the rules, and what was decided where SPEC.md is silent.

## Running it

Postgres 14 or later has to be installed.

    export ADMIN_TOKEN=$(openssl rand -hex 16)
    stet run        # serves at http://127.0.0.1:8080, on a development database
    stet release    # builds out/, which runs on the database that DATABASE_URL names

HOST and PORT say where it listens, and HOSTS lists the names that it answers to. Any number of copies can share a database. Each goes by its own clock, so keep those in step.

To upgrade from a build that can't void inspections, stop all of its copies first, since they would count void ones. One that can't move hives would also fail to save placements, and show the wrong apiary for a hive that has moved. One that has no bookings would also give held slots away and show `booked_only` contracts to every beekeeper. The new build then migrates the database, which took up to 10 s with 200,000 placements, and the old one won't start on it again.

While it runs on a new database, try this in a shell that has the same ADMIN_TOKEN:

```sh
post() { curl -s "127.0.0.1:8080$2" -H "Authorization: Bearer $1" --json "$3"; echo; }
join() {
  id=$(post "$ADMIN_TOKEN" /accounts "{\"name\":\"$1\",\"role\":\"$2\"}" | tr -dc 0-9)
  post "$ADMIN_TOKEN" "/accounts/$id/token" '' | cut -d '"' -f 4
}
ann=$(join Ann beekeeper) gus=$(join Gus grower) ida=$(join Ida inspector)
today=$(date -u +%F) year=$(date -u +%Y)

post "$gus" /contracts '{"crop": "Almonds", "starts_on": "'$today'", "ends_on": "'$year'-12-31",
  "deliver_by": "'$year'-12-31", "hive_count": 40, "min_frames": 4,
  "bands": [{"min_frames": 4, "rate": 150}, {"min_frames": 8, "rate": 195.50}]}'
post "$ann" /apiaries '{"name": "Ridge"}'
post "$ann" /apiaries/1/hives '{"tag": "A1"}'
post "$ann" /apiaries/1/hives '{"tag": "A2"}'
post "$ann" /contracts/1/placements '{"hive_id": 1}'
post "$ida" /placements/1/inspections '{"frames": 2}'
post "$ann" /placements/1/replacement '{"hive_id": 2}'
post "$ida" /placements/2/inspections '{"frames": 9}'
curl -s 127.0.0.1:8080/owed -H "Authorization: Bearer $gus"    # Ann is owed 195.50
```

**Growers: set `deliver_by`, and have the hives sampled after that day.** Every hive of a beekeeper's is paid at the rate that their sample earns, including those that arrive after it. No new slot is filled after `deliver_by`, so a later sample is drawn from all that you'll pay for. If you leave it out, hives can arrive through the last day.

**If you book a beekeeper, set `due_on` before `deliver_by`.** Once they accept, you can't take those slots back until `due_on` has passed. If you leave it out, that's too late for anyone else to fill them.

## Routes

| Route | Who | Body, or what it shows |
|-|-|-|
| `POST /accounts` | admin | `name`, and a `role` of `beekeeper`, `grower` or `inspector` |
| `POST /accounts/:id/token` | admin | Shows a new token once, and ends the last one. A request that's under way may still finish |
| `GET /accounts` | admin | |
| `GET /beekeepers` | grower | Each one's `id` and `name` |
| `POST /apiaries` | beekeeper | `name` |
| `POST /apiaries/:id/hives` | its beekeeper | `tag` |
| `POST /hives/:id/move` | its beekeeper | `apiary_id`, another of their own. Shows the hive, which keeps its id, its tag and any contract that it's on. It can't leave a quarantined apiary |
| `GET /apiaries`, `GET /apiaries/:id/hives` | its beekeeper, inspectors | |
| `POST /apiaries/:id/quarantines` | inspector | `reason` |
| `POST /quarantines/:id/lift` | inspector | |
| `GET /quarantines` | the apiary's beekeeper, inspectors | |
| `POST /contracts` | grower | As above. `ends_on` is at most 365 days after `starts_on`, or it gets 400. `deliver_by` is optional, from `starts_on` through `ends_on`, and is `ends_on` if it's left out. With `booked_only`, which is false if it's left out, every placement needs an accepted booking |
| `DELETE /contracts/:id` | its grower | Withdraws a contract that has never had a placement, and has no accepted booking. Its other bookings go with it |
| `GET /contracts`, `GET /contracts/:id` | its grower, inspectors, and beekeepers, who must have had a booking there if it's `booked_only` | The second adds `bands`, `hives_placed` and `hives_held`, the slots that bookings hold |
| `POST /contracts/:id/bookings` | its grower | `beekeeper_id`, `hive_count`, and `due_on`, which is `deliver_by` if it's left out. It holds that many spare slots from now through `due_on`, in UTC |
| `POST /bookings/:id/accept` | its beekeeper | Their placements on that contract then draw on it |
| `POST /bookings/:id/release` | its beekeeper, or its grower until it's accepted | Frees the slots that it still holds |
| `GET /bookings` | its beekeeper and grower, inspectors | Each one's terms, `grower_name`, `status`, `delivered`, `accepted_at` and `released_at`, oldest first. `?contract_id=` narrows it |
| `POST /contracts/:id/placements` | beekeeper | `hive_id`. Taken through `deliver_by`, in UTC, under a booking or in a spare slot |
| `POST /placements/:id/replacement` | its beekeeper | `hive_id` |
| `POST /placements/:id/cancel` | its beekeeper | Cancels a placement that's under 24 hours old, has no inspection that stands, and is neither replaced nor a replacement, until the contract ends |
| `GET /contracts/:id/placements` | its grower, inspectors, and beekeepers for their own hives | Each hive's `latest_frames`, its replacement, `booking_id` and `cancelled_at`. `apiary_id` and `apiary_is_quarantined` are about the apiary that it was placed from, even if it has moved since. `current_apiary_id` is the one that it's in now, and is always null for a grower. Cancelled placements stay in the list |
| `POST /placements/:id/inspections` | inspector | `frames` |
| `POST /inspections/:id/void` | any inspector | Takes an inspection back, even a replaced hive's, until the contract ends. It stays in its list, but counts nowhere |
| `GET /placements/:id/inspections` | its beekeeper and grower, inspectors | All of them, oldest first. `voided_at` and `voided_by`, the inspector's id, are null unless it's void |
| `GET /owed` | grower | Each beekeeper's `amount`, and for each contract its hives, average, band, amount and the inspections that count. `?contract_id=` narrows it to one |
| `GET /healthz` | anyone | That the server is up. It doesn't ask the database |

- A list has `items`, and a `next` to send as `?after=` if there are more. `?limit=` is 500 at most.
- A write that a rule refuses gets 409, with a `code` such as `apiary_quarantined` or `is_replacement`. The wrong role gets 403, and someone else's row gets 404.
- A write that's repeated within a day with the same `Idempotency-Key` header is only done once, apart from a request for a token. After a day, it's done again.
- A contract has up to 100,000 hives, a hive up to 100 frames, and a rate is up to 1,000,000.00. Amounts have two decimal places, in whatever currency the parties use. Accounts have no quotas, since the admin chooses who gets one.
- A hive is known only by its beekeeper's word. One who registers a quarantined hive again, under another tag and apiary, can place it. So can one who reports a move, truly or not, before a quarantine is declared.
- No other program may write to the database. It takes a writer's word for a row's time, so one that backdated a row could change what's owed on a contract that has ended.
- Once `/owed` shows `has_ended` for a contract, its amounts are final.
- A placement takes no longer as its booking fills. An offer, a placement with no booking and `GET /contracts/:id` each add up the contract's bookings that still hold slots, which took about 20 ms with 100,000 of them. Withdrawing a contract with that many took 5 s.
- `/owed` is worked out on each request. With 500,000 inspections behind it, it took about 3 s and was 80 MB, and each contract adds 1 or 2 ms. It fails with 507 somewhere above one and a half million inspections, and with 504 after 30 s, so a grower of that size should ask by contract.

## What's proved, checked and tested

The proofs take the database's answers on trust, so read "Where the proofs stop" along with them. A *slot* is one of the hives that a contract asks for, and a hive shares its slot with its replacement. An inspection *stands* until it's voided, and a hive's *latest* is the latest that stands.

**Proved, of what's owed:**
- A beekeeper's amount on a contract is their number of slots times the rate of the highest band that the exact average reaches. If it reaches none, the amount is nothing.
- A slot gives the average one reading at most: the replacement's, or if it has none, the original's.
- Each amount comes from its own contract's bands and slots. It's shown with the number of hives, the band and the inspections that made it.
- An amount is never negative. If a contract's rates rise with strength, a higher average never earns less for as many slots.
- A beekeeper's total is the sum of the amounts that are listed under it.

**Proved, of what's saved:**
- No hive is placed, even as a replacement, outside the contract's dates or from a quarantined apiary.
- No hive is placed, even as a replacement, if it's on another contract or has been on this one. Cancelled placements don't count.
- No new slot is filled after `deliver_by`, or beyond the contract's hive count.
- Without a booking, no slot is filled on a `booked_only` contract, or on one whose slots are all filled or held.
- A hive is only replaced if its latest inspection is below the minimum. A replacement, a hive that's already been replaced and a cancelled placement never are.
- No hive is inspected outside the contract's dates, or once its placement has been replaced or cancelled.
- A placement is only cancelled once, in its first 24 hours, and not after the contract's last day. A replacement, a replaced hive and one with an inspection that stands never are.
- An inspection is only voided once, and not after the contract's last day.
- No booking is offered for more slots than are spare, or with a `due_on` that's past or outside `starts_on` through `deliver_by`.
- No booking is accepted twice, and none is accepted or released once it's released or past its `due_on`. Only its beekeeper releases an accepted one.
- A request to move a hive only moves it to an apiary of the same beekeeper's, and never out of a quarantined one.

Apart from a move's, the checks for these rules are also proved to refuse nothing else.

**Proved, of the order of a request's steps.** A write asks for its locks in the transaction that saves it:
- Placing, replacing, inspecting, voiding and cancelling each ask for the contract's lock first, as do offering, accepting and releasing a booking. Only then do they read the time, and the slots, placement, inspection or booking that they're judged on.
- A placement or a replacement next asks for the new hive's lock, and then for its apiary's. Only then does it read the time, and look for quarantines and the hive's other contracts.
- A move asks for the hive's lock, and then for its old apiary's, before it looks for a quarantine. A new quarantine is dated and saved after asking for its apiary's lock.
- `/owed` reads its rows after the step that waits for an ended contract's last writes.

**Where the proofs stop.** They don't see into SQL, and they leave out some of the code around it. So these are only tested:
- **Finding the facts.** That includes who owns a hive or an apiary, where a hive is, its quarantines, its other contracts and its latest inspection, and leaving out cancelled placements and void inspections.
- **Counting slots.** That includes the lowest free slot, the filled and held slots, the booking to draw on, and its `delivered`. So NOTES.md's rules 11 to 13 rest on tests as well as proofs.
- **Locking and waiting.** It's proved that those steps are called, but not that they hold anyone up.
- **Saving.** That a request which passes its checks is saved, with the values that were sent and checked, and that it changes nothing else. For example, no proof says that registering a tag again doesn't move its hive.
- **Putting `/owed` together.** That it lists every beekeeper and contract that it should, pairs each hive with its replacement, gives each beekeeper their own slots and amounts, and shows the right `average_frames`, `status` and `has_ended`.

The proofs about writes cover a route that's added later too, unless src/access.stet gives it a new way to write to a table.

**Checked on every call:** that the hive which is being replaced or inspected, or whose placement is being cancelled or inspection voided, is on the contract that was locked, as is a booking that's being accepted or released. If it weren't, the request would fail and save nothing. `/owed` likewise fails rather than count a void inspection.

**Checked by the database** at every commit, whoever writes:
- The rules above for what's saved as a placement, a replacement, an inspection, a void or a cancellation, though not for the locks or for held slots. It goes by the time in the row, so it wouldn't notice one that another program had backdated.
- No contract or band is edited, and no placement or inspection is deleted. The only change to a placement is a single cancellation, which sets `cancelled_at`. The only change to an inspection is a single void, which sets `voided_at` and `voided_by`.
- No new contract ends more than 365 days after it starts.
- The only change to a hive is a move to another of its beekeeper's apiaries, and never out of a quarantined one. A new placement names the apiary that its hive is in.
- A slot has one original at most that isn't cancelled, so a contract never has more than its hive count.
- A placement draws only on its own beekeeper's booking on that contract, which is accepted, and neither released nor past its `due_on`. A replacement draws on none, and `delivered` never passes a booking's hive count.
- A booking is due from `starts_on` through `deliver_by`, and its terms never change. It's accepted once and released once at most, neither after `due_on`, and is only deleted with its contract.
- A quarantine is never deleted, and the only change to one is a single lift, which says who lifted it and when.

**Only tested:**
- Who may see and do what. src/privacy.tests also checks that no reply to an outsider, even a refusal, changes with a hive's strength, another grower's rates, a quarantine's reason, where a rented hive was moved to, or a `booked_only` contract that they were never booked on.
- Requests that race, and lost replies. src/races.tests races a replacement with a quarantine, and with a placement of either of its hives on another contract. It also races a cancellation with an inspection, another cancellation, and placements of its hive or in its slot. And it races an offer with another and with a placement, an acceptance with a release and a withdrawal, and a release with a placement. Moves race a quarantine, placements, a replacement and each other, and voids race a replacement, a cancellation and each other.
- Which code a cancellation, a void, a booking or an unbooked placement gets when several apply.
- That a contract with an accepted booking isn't withdrawn.
- That a cancelled placement is never paid for.
- That a void changes nobody's number of hives, and that an earlier inspection then counts, in src/voids.tests.
- That a move changes neither what's owed nor what a placement shows its grower, even one from before moves, and that others see where the hive is now, in src/moves.tests.
- That an ended contract's amounts are final. src/midnight.tests races `/owed` with placements, inspections, voids and cancellations at midnight.
- That no list sends a statement for each beekeeper, hive or inspection, in src/large.tests.
- That `/owed` and the lists of placements, inspections and hives take a few reads for each row, even for a new beekeeper, grower or contract that Postgres hasn't analyzed, in test/stale.py. slow/newcomer.py times one such list of 25,000.
- That hiding a `booked_only` contract doesn't read the bookings of other contracts, in src/access.tests.
- That the whole server agrees with a plain model through random seasons, on contracts with different terms and beekeepers with several apiaries, with and without bookings, moves and voids.
- That contracts and placements from before `deliver_by` and bookings still work, in src/delivery.tests. So do inspections from before voids, and contracts from before the limit of 365 days.
- Two copies of the built program on one database, in test/season.py. slow/largest.sh does the same for the largest contract, and checks that placing doesn't slow down as the largest booking fills.
