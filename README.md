# Pollination hive contracts

Growers rent beehives to pollinate their crops, and pay more for stronger colonies. This HTTP service keeps those deals in Postgres. A grower offers a contract, beekeepers place hives on it, and inspectors sample the hives and declare quarantines. The grower can then ask what each beekeeper is owed, with the inspections behind each amount.

## How an amount is worked out

A colony's strength is the number of its hive's frames that are covered with bees. A contract has payment *bands*, each with a minimum strength and a rate for one hive. For each beekeeper on a contract:

1. Each of their hives that was inspected gives one reading, from its latest inspection that isn't void.
2. The exact average of those readings picks the highest band that it reaches.
3. That band's rate is paid for all of their hives, including the weak ones and those that weren't inspected. Cancelled placements aren't paid.

Suppose that the bands are 150.00 from 4 frames and 195.50 from 8. A beekeeper places ten hives, and two are inspected, at 9 and 6 frames. The average is 7.5, so they're owed 10 × 150.00. If the average were below every band, or if no hive had been inspected, they'd be owed nothing.

A hive that's found below the contract's minimum may be replaced once, and its replacement never may. The two share one *slot*, which is one of the hives that the contract asks for, so they're paid as one hive. The weak hive's reading counts until its replacement is inspected.

## Running a season

Install Postgres 14 or later. Then start the service, which serves at http://127.0.0.1:8080 on a development database:

```sh
export ADMIN_TOKEN=$(openssl rand -hex 16)
echo "$ADMIN_TOKEN"
stet run
```

While the database is still new, set ADMIN_TOKEN to the same value in another shell, and run this there:

```sh
post() { curl -s "127.0.0.1:8080$2" -H "Authorization: Bearer $1" --json "$3"; echo; }
join() {
  id=$(post "$ADMIN_TOKEN" /accounts "{\"name\":\"$1\",\"role\":\"$2\"}" | tr -dc 0-9)
  post "$ADMIN_TOKEN" "/accounts/$id/token" '' | cut -d '"' -f 4
}

# The admin gives each person an account and a token.
ann=$(join Ann beekeeper) gus=$(join Gus grower) ida=$(join Ida inspector)

# Gus offers a contract that starts today.
today=$(date -u +%F) year=$(date -u +%Y)
post "$gus" /contracts '{"crop": "Almonds", "starts_on": "'$today'", "ends_on": "'$year'-12-31",
  "deliver_by": "'$year'-12-31", "hive_count": 40, "min_frames": 4,
  "bands": [{"min_frames": 4, "rate": 150}, {"min_frames": 8, "rate": 195.50}]}'

# Ann registers an apiary with two hives, and places the first.
post "$ann" /apiaries '{"name": "Ridge"}'
post "$ann" /apiaries/1/hives '{"tag": "A1"}'
post "$ann" /apiaries/1/hives '{"tag": "A2"}'
post "$ann" /contracts/1/placements '{"hive_id": 1}'

# Ida finds it weak, so Ann replaces it, and Ida inspects the replacement.
post "$ida" /placements/1/inspections '{"frames": 2}'
post "$ann" /placements/1/replacement '{"hive_id": 2}'
post "$ida" /placements/2/inspections '{"frames": 9}'

# Gus owes Ann 195.50, for one hive of 9 frames.
curl -s 127.0.0.1:8080/owed -H "Authorization: Bearer $gus"
```

The amount can change until the contract ends. Once `/owed` shows `has_ended`, it's final. A grower who wants to be sure of their hives can also *book* slots ahead for a chosen beekeeper.

**Growers: set `deliver_by`, and have the hives sampled after that day.** Every hive of a beekeeper's is paid at the rate that their sample earns, including those that arrive after it. No new slot is filled after `deliver_by`, so a later sample is drawn from all that you'll pay for. If you leave it out, hives can arrive through the last day.

**If you book a beekeeper, set `due_on` before `deliver_by`.** Once they accept, you can't take those slots back until `due_on` has passed. If you leave it out, that's too late for anyone else to fill them.

## Routes

| Route | Who | Body, or what it shows |
|-|-|-|
| `POST /accounts` | admin | `name`, and a `role` of `beekeeper`, `grower` or `inspector` |
| `POST /accounts/:id/token` | admin | Shows a new token once, and ends the last one. A request that's under way may still finish |
| `GET /accounts` | admin | |
| `GET /beekeepers` | grower | Each one's `id` and `name` |
| `POST /apiaries` | beekeeper | `name` |
| `POST /apiaries/:id/hives` | its beekeeper | `tag` |
| `POST /hives/:id/move` | its beekeeper | `apiary_id`, another of their own. Shows the hive, which keeps its id, its tag and any contract that it's on. It can't leave a quarantined apiary |
| `GET /apiaries`, `GET /apiaries/:id/hives` | its beekeeper, inspectors | |
| `POST /apiaries/:id/quarantines` | inspector | `reason` |
| `POST /quarantines/:id/lift` | inspector | |
| `GET /quarantines` | the apiary's beekeeper, inspectors | |
| `POST /contracts` | grower | The terms in the example. `ends_on` is at most 365 days after `starts_on`, or it gets 400. `deliver_by` is optional, from `starts_on` through `ends_on`, and is `ends_on` if it's left out. With `booked_only`, which is false if it's left out, every placement needs an accepted booking |
| `DELETE /contracts/:id` | its grower | Withdraws a contract that has never had a placement, and has no accepted booking. Its other bookings go with it |
| `GET /contracts`, `GET /contracts/:id` | its grower, inspectors, and beekeepers, who must have had a booking there if it's `booked_only` | The second adds `bands`, `hives_placed` and `hives_held`, the slots that bookings hold |
| `POST /contracts/:id/bookings` | its grower | `beekeeper_id`, `hive_count`, and `due_on`, which is `deliver_by` if it's left out. It holds that many spare slots from now through `due_on`, in UTC |
| `POST /bookings/:id/accept` | its beekeeper | Their placements on that contract then draw on it |
| `POST /bookings/:id/release` | its beekeeper, or its grower until it's accepted | Frees the slots that it still holds |
| `GET /bookings` | its beekeeper and grower, inspectors | Each one's terms, `grower_name`, `status`, `delivered`, `accepted_at` and `released_at`, oldest first. `?contract_id=` narrows it |
| `POST /contracts/:id/placements` | beekeeper | `hive_id`. Taken through `deliver_by`, in UTC, under a booking or in a spare slot |
| `POST /placements/:id/replacement` | its beekeeper | `hive_id`, to take the place of a hive whose latest inspection is below `min_frames` |
| `POST /placements/:id/cancel` | its beekeeper | Cancels a placement that's under 24 hours old, has no inspection that isn't void, and is neither replaced nor a replacement, until the contract ends |
| `GET /contracts/:id/placements` | its grower, inspectors, and beekeepers for their own hives | Each hive's `latest_frames`, its replacement, `booking_id` and `cancelled_at`. `apiary_id` and `apiary_is_quarantined` are about the apiary that it was placed from, even if it has moved since. `current_apiary_id` is the one that it's in now, and is always null for a grower. Cancelled placements stay in the list |
| `POST /placements/:id/inspections` | inspector | `frames`, a whole number |
| `POST /inspections/:id/void` | any inspector | Takes an inspection back, even a replaced hive's, until the contract ends. It stays in its list, but counts nowhere |
| `GET /placements/:id/inspections` | its beekeeper and grower, inspectors | All of them, oldest first. `voided_at` and `voided_by`, the inspector's id, are null unless it's void |
| `GET /owed` | grower | Each beekeeper's `amount`, and for each contract its hives, average, band, amount and the inspections that count. `?contract_id=` narrows it to one |
| `GET /healthz` | anyone | That the server is up. It doesn't ask the database |

A list has `items`, and a `next` to send as `?after=` if there are more. A write that a rule refuses gets 409, with a `code` such as `apiary_quarantined`. The wrong role gets 403, and someone else's row gets 404. NOTES.md has the finer rules.

## Limits

- A contract has up to 100,000 hives, a hive has up to 100 frames, and a rate is up to 1,000,000.00. Amounts have two decimal places, in whatever currency the parties use. A list's `?limit=` is 500 at most.
- A name, a tag or a crop has 1 to 200 characters, and a quarantine's reason has 1 to 2,000.
- Accounts can share a name, so check a beekeeper's `id` before you book them. Accounts have no quotas, since the admin chooses who gets one.
- A misspelled or empty filter is ignored, so `/owed?contract=1` gives the total for all contracts.
- A write that's repeated within a day with the same `Idempotency-Key` header is only done once, apart from a request for a token. After a day, it's done again.
- A hive is known only by its beekeeper's word. One who registers a quarantined hive again, under another tag and apiary, can place it. So can one who reports a move, truly or not, before a quarantine is declared.
- Final amounts and held slots need a clock that never steps back. Each copy of the service goes by its own clock, so keep those in step too.
- No other program may write to the database. One that backdated a row could change what's owed on a contract that has ended.
- A placement takes no longer as its booking fills. An offer, a placement with no booking and `GET /contracts/:id` each add up the bookings that hold slots, which took about 20 ms with 100,000 of them. Withdrawing a contract with that many took 5 s.
- `/owed` is worked out on each request. With 500,000 inspections behind it, it took about 3 s and was 80 MB, and each contract adds 1 or 2 ms. It fails with 507 somewhere above one and a half million inspections, and with 504 after 30 s, so a grower of that size should ask by contract.

## Deploying and upgrading

`stet release` builds the service into out/. It needs ADMIN_TOKEN, and runs on the database that DATABASE_URL names, which any number of copies can share. HOST and PORT say where it listens, and HOSTS lists the names that it answers to.

A new build migrates the database as it starts, which took up to 10 s with 200,000 placements. If the old build can't void inspections, stop all of its copies first, since they would give wrong answers. It won't start on that database again.

## What's proved and what's tested

The proofs don't see into SQL, so they take the facts that the database returns on trust. Given those facts, it's **proved** that:

- A beekeeper's amount on a contract is their number of slots times the rate of the highest band that the average reaches, or else nothing. It's shown with the inspections that made it, and their total is the sum of the amounts listed.
- No hive is placed, even as a replacement, outside the contract's dates, from a quarantined apiary or while it's on another contract. No hive is moved out of a quarantined apiary.
- No new slot is filled after `deliver_by` or beyond the hive count. A hive with no booking needs a spare slot, on a contract that isn't `booked_only`.
- A hive is only replaced if its latest inspection is below the minimum, and never if it's a replacement or has been replaced.
- Nothing is inspected, voided or cancelled after the contract's last day. A cancellation never removes a replaced hive, a replacement, or a hive with an inspection that isn't void.
- No booking is made for more slots than are spare, and only its beekeeper releases it once it's accepted.

The rest is **only tested**, partly by comparing the service with a plain model through random seasons:

- Finding those facts is only tested. That includes quarantines, latest inspections, filled and held slots, and which hives `/owed` counts for each beekeeper.
- So is saving a request as it was sent, and which code a refusal gets.
- So is who may see and do what.
- So is what happens when requests race or are repeated, and therefore that an ended contract's amounts are final.

The database also checks most of the rules about what's saved, at every commit.
