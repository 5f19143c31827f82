// Beekeepers place hives on contracts, replace weak ones, and cancel mistakes. A write locks the
// contract, then any new hive and then its apiary, so what it has read is true when it commits.
import error
import json
import sql { Row }
import time { Date }
import server/db { Page, Tx }
import server/http { Created }
import server/row
import server/row_ids { Id }
import server/verbs { Verbs }
import ./access { Apiaries, Beekeeper, Bookings, Contracts, Hives, Party, Placements }
import ./contracts { Contract }
import ./inputs { Paging }
import ./pay { Frames }
import ./rules { Offered }
import ./slots { Opening }

pub fn add_routes(edit router: http.Router<Text>) {
  router.query("GET /contracts/:id/placements", list_placements)
  router.change("POST /contracts/:id/placements", place)
  router.change("POST /placements/:id/replacement", replace_hive)
  router.change("POST /placements/:id/cancel", cancel)
}

pub data Placement is Row {
  id: Id<Placements>,
  contract_id: Id<Contracts>,
  slot: Int,
  beekeeper_id: Int,
  hive_id: Id<Hives>,
  hive_tag: Text,
  apiary_id: Id<Apiaries>,  // where the hive was when it was placed
  apiary_is_quarantined: Bool,
  current_apiary_id: Id<Apiaries>?,  // where it is now, which a grower isn't told
  placed_at: Moment,
  cancelled_at: Moment?,
  latest_frames: Frames?,
  replaces_id: Id<Placements>?,
  replaced_by_id: Id<Placements>?,
  booking_id: Id<Bookings>?,
}

Placement is json.Json { writes_null = true }

// A cancelled placement stays on record, but fills no slot, ties up no hive and is never paid for.
pub fn uncancelled(placed: sql.Rows<Placements>) -> sql.Rows<Placements> {
  placed.where("cancelled_at is null")
}

pub fn find(edit tx: Tx, party: Party, id: Id<Placements>) -> Placement {
  error.found(tx.find<Placement>(party.shown_placements(), id))
}

// The placement is on that contract, and was read once the contract's lock was held.
pub spec fn was_read_under_lock(placement: Placement, contract: Contract) -> Bool {
  placement.contract_id == contract.id
    and access.lock_contract returned contract
    and after access.lock_contract returned _ { find returned placement }
}

// Locks a placement's contract. The placement is read again, since it may have been inspected,
// replaced or cancelled during the wait.
pub fn lock(edit tx: Tx, party: Party, id: Id<Placements>) -> (Contract, Placement) {
  contract = access.lock_contract(edit tx, party, find(edit tx, party, id).contract_id)
  placement = find(edit tx, party, id)
  if placement.contract_id != contract.id { panic("a placement stays on its contract") }
  (contract, placement)
}

fn list_placements(
  party: Party,
  edit tx: Tx,
  id: Id<Contracts>,
  paging: Paging,
) -> Page<Placement> {
  contract = error.found(tx.find<Contract>(party.contracts(), id))
  tx.page<Placement>(
    party.shown_placements().where("contract_id = {contract.id}"),
    "id",
    paging.page(),
  )
}

data NewPlacement is json.Json { hive_id: Id<Hives> }

fn place(
  keeper: Beekeeper,
  edit tx: Tx,
  id: Id<Contracts>,
  new: NewPlacement,
) -> Created<Placement> {
  contract = access.lock_contract(edit tx, keeper.party(), id)
  hive = lock_and_read_offered(edit tx, keeper, new.hive_id, contract.id)
  now = Clock.now()
  opening = slots.opening(edit tx, keeper, contract.id, time.date(now))
  if rules.placement_refusal(contract, opening, hive.offered, time.date(now)) is some(refusal) {
    fail refusal.to_error()
  }

  Created(record(edit tx, keeper, contract, :in_opening(opening), hive, now))
}

fn replace_hive(
  keeper: Beekeeper,
  edit tx: Tx,
  id: Id<Placements>,
  new: NewPlacement,
) -> Created<Placement> {
  (contract, weak) = lock(edit tx, keeper.party(), id)
  hive = lock_and_read_offered(edit tx, keeper, new.hive_id, contract.id)
  now = Clock.now()
  if rules.replacement_refusal(contract, weak, hive.offered, time.date(now)) is some(refusal) {
    fail refusal.to_error()
  }

  Created(record(edit tx, keeper, contract, :in_place_of(weak), hive, now))
}

// This needs no lock on the hive or its apiary, since it only frees the hive.
fn cancel(keeper: Beekeeper, edit tx: Tx, id: Id<Placements>) -> Placement {
  (contract, mistake) = lock(edit tx, keeper.party(), id)
  now = Clock.now()
  if rules.cancellation_refusal(contract, mistake, now) is some(refusal) { fail refusal.to_error() }

  record_cancellation(edit tx, keeper, contract, mistake, now)
}

data LockedHive { id: Id<Hives>, apiary_id: Id<Apiaries>, offered: Offered }

// Locks a hive and then its apiary, and reads what decides whether it may go on the contract. This
// fails with 404 unless the hive is the beekeeper's.
fn lock_and_read_offered(
  edit tx: Tx,
  keeper: Beekeeper,
  id: Id<Hives>,
  contract_id: Id<Contracts>,
) -> LockedHive {
  // What's known of the hive was read once it was locked, and then the apiary that it was found in.
  claim if succeeds {
    result.id == id and any access.lock_hive(id: hive_id) returned found {
      hive_id == id
        and result.apiary_id == found.apiary_id
        and after access.lock_hive returned _ { access.lock_apiary(id: found.apiary_id) returned _ }
        and after access.lock_apiary returned _ {
          read_offered(_, _, id, found.apiary_id, contract_id) returned result.offered
        }
    }
  }

  apiary_id = access.lock_hive(edit tx, keeper, id).apiary_id
  access.lock_apiary(edit tx, apiary_id)
  offered = read_offered(edit tx, keeper.party(), id, apiary_id, contract_id)
  LockedHive { id, apiary_id, offered }
}

fn read_offered(
  edit tx: Tx,
  party: Party,
  id: Id<Hives>,
  apiary_id: Id<Apiaries>,
  contract_id: Id<Contracts>,
) -> Offered {
  served = uncancelled(party.placements())
  row.required(tx.one<Offered>("""
    select
      status.apiary_is_quarantined as is_quarantined,
      exists (
        select 1 from {served}
        where placement.hive_id = {id} and placement.contract_id = {contract_id}
      ) as was_on_contract,
      (
        select max(contract.ends_on)
        from {served} join {party.contracts()} on contract.id = placement.contract_id
        where placement.hive_id = {id} and not exists (
          select 1 from {party.placements()} later where later.replaces_id = placement.id)
      ) as rented_until
    from {access.quarantine_status(apiary_id)} status
    """))
}

pub type Position = in_opening(Opening) | in_place_of(Placement)

// The position is the beekeeper's opening that day, or one of the contract's hives, as read under
// its lock.
pub spec fn was_chosen_under_lock(
  position: Position,
  keeper: Beekeeper,
  contract: Contract,
  today: Date,
) -> Bool {
  match position {
    :in_opening(opening) => after access.lock_contract returned _ {
      slots.opening(_, keeper, contract.id, today) returned opening
    }
    :in_place_of(weak) => was_read_under_lock(weak, contract)
  }
}

// Every new placement is saved here, replacements included.
fn record(
  edit tx: Tx,
  keeper: Beekeeper,
  contract: Contract,
  position: Position,
  hive: LockedHive,
  now: Moment,
) -> Placement {
  proved require rules.is_running(contract, time.date(now))
  proved require rules.is_available(hive.offered, time.date(now))
  proved require if position is :in_opening(opening) { opening.slot <= contract.hive_count }
  proved require if position is :in_opening(opening) { rules.is_booked_or_spare(contract, opening) }
  proved require if position is :in_opening(opening) and contract.booked_only {
    opening.room is :booked(_)
  }

  proved require if position is :in_opening(_) { time.date(now) <= contract.deliver_by }
  proved require if position is :in_place_of(weak) { rules.is_replaceable(contract, weak) }

  (slot, replaces_id, booking_id): (Int, Id<Placements>?, Id<Bookings>?) = match position {
    :in_opening(opening) => (opening.slot, none, opening.booking_id())
    :in_place_of(weak) => (weak.slot, weak.id, none)
  }

  if position is :in_opening(opening) { slots.fill(edit tx, keeper, contract.id, opening) }
  id = row.required(tx.execute_one<Int>("""
    insert into {keeper.placements()}
      (contract_id, slot, beekeeper_id, hive_id, apiary_id, placed_at, replaces_id, booking_id)
    values ({contract.id}, {slot}, {keeper.id}, {hive.id}, {hive.apiary_id}, {now}, {replaces_id},
      {booking_id})
    returning id
    """))

  row.required(tx.find<Placement>(keeper.party().shown_placements(), id))
}

// Every cancellation is saved here.
fn record_cancellation(
  edit tx: Tx,
  keeper: Beekeeper,
  contract: Contract,
  mistake: Placement,
  now: Moment,
) -> Placement {
  proved require rules.is_cancellable(contract, mistake, now)

  // Whatever that rule comes to allow, a grower keeps each inspected hive and each final amount.
  proved require mistake.latest_frames is none and time.date(now) <= contract.ends_on

  // A replacement is only paid along with its original.
  proved require mistake.replaced_by_id is none and mistake.replaces_id is none

  tx.must_change("update {keeper.placements()} set cancelled_at = {now} where id = {mistake.id}")
  slots.empty(edit tx, keeper, mistake)
  find(edit tx, keeper.party(), mistake.id)
}
