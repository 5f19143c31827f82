// A grower books some of a contract's slots for a beekeeper. A write locks the contract, as a
// placement does, so no two of them can count on the same slot.
import error
import format
import json { Json }
import sql { Row }
import time { Date }
import server/db { Page, Tx }
import server/http { Created }
import server/row
import server/row_ids { Id }
import server/verbs { Verbs }
import ./access { Beekeeper, Bookings, Contracts, Grower, Party, Supplier, Trader }
import ./contracts { Contract, HiveCount }
import ./inputs { Paging }
import ./rules
import ./slots { Tally }

pub fn add_routes(edit router: http.Router<Text>) {
  router.read("GET /bookings", list_bookings)
  router.change("POST /contracts/:id/bookings", offer)
  router.change("POST /bookings/:id/accept", accept)
  router.change("POST /bookings/:id/release", release)
}

pub data Booking is Row {
  id: Id<Bookings>,
  contract_id: Id<Contracts>,
  grower_name: Text,
  beekeeper_id: Int,
  hive_count: HiveCount,
  due_on: Date,
  delivered: Int,
  accepted_at: Moment?,
  released_at: Moment?,
}

Booking is Json { writes_null = true }

// This isn't stored, since a booking closes without any write.
pub type Status = offered | accepted | released | closed

// `open_on` and `accepted_on` say the same in SQL, so change them along with this.
pub fn Booking.status_on(self, today: Date) -> Status {
  if @released_at is not none { return :released }
  if today > @due_on { return :closed }
  if @accepted_at is none { :offered } else { :accepted }
}

// The bookings for which `status_on` gives `offered` or `accepted`.
pub fn open_on(booked: sql.Rows<Bookings>, today: Date) -> sql.Rows<Bookings> {
  booked.where("released_at is null and due_on >= {today}")
}

// Those for which it gives `accepted`, even if they've had all of their hives.
pub fn accepted_on(booked: sql.Rows<Bookings>, today: Date) -> sql.Rows<Bookings> {
  open_on(booked, today).where("accepted_at is not null")
}

data Details is Json { booking: format.Flat<Booking>, status: Status }

fn details(take booking: Booking, now: Moment) -> Details {
  Details { status: booking.status_on(time.date(now)), booking: format.Flat(booking) }
}

fn find(edit tx: Tx, party: Party, id: Id<Bookings>) -> Booking {
  error.found(tx.find<Booking>(access.with_grower_names(party.bookings()), id))
}

// The booking was read once its own contract's lock was held.
pub spec fn was_read_under_lock(booking: Booking) -> Bool {
  access.lock_contract(id: booking.contract_id) returned _
    and after access.lock_contract returned _ { find returned booking }
}

// Locks a booking's contract. The booking is read again, since it may have been accepted or
// released during the wait.
fn lock(edit tx: Tx, party: Party, id: Id<Bookings>) -> Booking {
  contract_id = find(edit tx, party, id).contract_id
  _ = access.lock_contract(edit tx, party, contract_id)
  booking = find(edit tx, party, id)
  if booking.contract_id != contract_id { panic("a booking stays on its contract") }
  booking
}

pub fn any_is_accepted(edit tx: Tx, grower: Grower, id: Id<Contracts>, today: Date) -> Bool {
  accepted = accepted_on(grower.party().bookings(), today)
  tx.one<Int>("select id from {accepted} where contract_id = {id} limit 1") is not none
}

data Filter is http.Query { contract_id: Id<Contracts>? = none }

fn list_bookings(party: Party, filter: Filter, paging: Paging) -> Page<Details> {
  var booked = party.bookings()
  if filter.contract_id is some(id) { booked = booked.where("contract_id = {id}") }

  page = db.page<Booking>(access.with_grower_names(booked), "id", paging.page())
  now = Clock.now()
  Page { items: page.items.map(booking => details(booking, now)), next: page.next }
}

data NewBooking is Json { beekeeper_id: Int, hive_count: HiveCount, due_on: Date? = none }
data Terms { beekeeper_id: Int, hive_count: HiveCount, due_on: Date }

fn offer(grower: Grower, edit tx: Tx, id: Id<Contracts>, new: NewBooking) -> Created<Details> {
  contract = access.lock_contract(edit tx, grower.party(), id)
  keeper = error.found(tx.find<Supplier>(grower.beekeepers(), new.beekeeper_id))
  now = Clock.now()
  tally = slots.tally(edit tx, contract.id, time.date(now))
  due_on = new.due_on else contract.deliver_by
  if rules.offer_refusal(contract, tally, new.hive_count, due_on, time.date(now)) is some(refusal) {
    fail refusal.to_error()
  }

  terms = Terms { beekeeper_id: keeper.id, hive_count: new.hive_count, due_on }
  Created(details(record(edit tx, grower, contract, tally, terms, now), now))
}

fn accept(keeper: Beekeeper, edit tx: Tx, id: Id<Bookings>) -> Details {
  booking = lock(edit tx, keeper.party(), id)
  now = Clock.now()
  if rules.acceptance_refusal(booking, time.date(now)) is some(refusal) { fail refusal.to_error() }

  details(record_acceptance(edit tx, keeper, booking, now), now)
}

fn release(trader: Trader, edit tx: Tx, id: Id<Bookings>) -> Details {
  booking = lock(edit tx, trader.party(), id)
  now = Clock.now()
  if rules.release_refusal(booking, trader.id, time.date(now)) is some(refusal) {
    fail refusal.to_error()
  }

  details(record_release(edit tx, trader, booking, now), now)
}

// Every new booking is saved here.
fn record(
  edit tx: Tx,
  grower: Grower,
  contract: Contract,
  tally: Tally,
  terms: Terms,
  now: Moment,
) -> Booking {
  proved require rules.can_be_due(contract, terms.due_on, time.date(now))
  proved require tally.filled + tally.held + terms.hive_count <= contract.hive_count

  id = row.required(tx.execute_one<Id<Bookings>>("""
    insert into {grower.bookings()} (contract_id, beekeeper_id, hive_count, due_on, offered_at)
    values ({contract.id}, {terms.beekeeper_id}, {terms.hive_count}, {terms.due_on}, {now})
    returning id
    """))

  find(edit tx, grower.party(), id)
}

// Every acceptance is saved here.
fn record_acceptance(edit tx: Tx, keeper: Beekeeper, booking: Booking, now: Moment) -> Booking {
  proved require rules.is_open(booking, time.date(now)) and booking.accepted_at is none

  tx.must_change("update {keeper.bookings()} set accepted_at = {now} where id = {booking.id}")
  find(edit tx, keeper.party(), booking.id)
}

// Every release is saved here.
fn record_release(edit tx: Tx, trader: Trader, booking: Booking, now: Moment) -> Booking {
  proved require rules.is_open(booking, time.date(now))

  // Nobody else ends a booking that its beekeeper has accepted.
  proved require booking.accepted_at is none or trader.id == booking.beekeeper_id

  tx.must_change("update {trader.bookings()} set released_at = {now} where id = {booking.id}")
  find(edit tx, trader.party(), booking.id)
}
