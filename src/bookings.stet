// A grower books some of a contract's slots for a beekeeper. A write locks the contract, as a
// placement does, so no two of them can count on the same slot.
import error
import format
import json { Json }
import sql { Row }
import time { Date }
import server/db { Page, Tx }
import server/http { Created }
import server/row
import server/row_ids { Id }
import server/verbs { Verbs }
import ./access { Bookings, Contracts, Grower, Party, Supplier, Tally }
import ./contracts { Contract, HiveCount }
import ./inputs { Paging }
import ./rules

pub fn add_routes(edit router: http.Router<Text>) {
  router.read("GET /bookings", list_bookings)
  router.change("POST /contracts/:id/bookings", offer)
}

pub data Booking is Row {
  id: Id<Bookings>,
  contract_id: Id<Contracts>,
  grower_name: Text,
  beekeeper_id: Int,
  hive_count: HiveCount,
  due_on: Date,
  delivered: Int,
  accepted_at: Moment?,
  released_at: Moment?,
}

Booking is Json { writes_null = true }

// This isn't stored, since a booking closes without any write.
pub type Status = offered | accepted | released | closed

pub fn Booking.status_on(self, today: Date) -> Status {
  if @released_at is not none { return :released }
  if today > @due_on { return :closed }
  if @accepted_at is none { :offered } else { :accepted }
}

data Details is Json { booking: format.Flat<Booking>, status: Status }

fn details(take booking: Booking, now: Moment) -> Details {
  Details { status: booking.status_on(time.date(now)), booking: format.Flat(booking) }
}

fn find(edit tx: Tx, party: Party, id: Id<Bookings>) -> Booking {
  error.found(tx.find<Booking>(access.with_grower_names(party.bookings()), id))
}

data Filter is http.Query { contract_id: Id<Contracts>? = none }

fn list_bookings(party: Party, filter: Filter, paging: Paging) -> Page<Details> {
  var booked = party.bookings()
  if filter.contract_id is some(id) { booked = booked.where("contract_id = {id}") }

  page = db.page<Booking>(access.with_grower_names(booked), "id", paging.page())
  now = Clock.now()
  Page { items: page.items.map(booking => details(booking, now)), next: page.next }
}

data NewBooking is Json { beekeeper_id: Int, hive_count: HiveCount, due_on: Date? = none }
data Terms { beekeeper_id: Int, hive_count: HiveCount, due_on: Date }

fn offer(grower: Grower, edit tx: Tx, id: Id<Contracts>, new: NewBooking) -> Created<Details> {
  contract = access.lock_contract(edit tx, grower.party(), id)
  keeper = error.found(tx.find<Supplier>(grower.beekeepers(), new.beekeeper_id))
  now = Clock.now()
  tally = access.tally(edit tx, contract.id, time.date(now))
  due_on = new.due_on else contract.deliver_by
  rules.check_offer(contract, tally, new.hive_count, due_on, time.date(now))

  terms = Terms { beekeeper_id: keeper.id, hive_count: new.hive_count, due_on }
  Created(details(record(edit tx, grower, contract, tally, terms, now), now))
}

// Every new booking is saved here.
fn record(
  edit tx: Tx,
  grower: Grower,
  contract: Contract,
  tally: Tally,
  terms: Terms,
  now: Moment,
) -> Booking {
  proved require rules.can_be_due(contract, terms.due_on, time.date(now))
  proved require tally.filled + tally.held + terms.hive_count <= contract.hive_count

  id = row.required(tx.execute_one<Id<Bookings>>("""
    insert into {grower.bookings()} (contract_id, beekeeper_id, hive_count, due_on, offered_at)
    values ({contract.id}, {terms.beekeeper_id}, {terms.hive_count}, {terms.due_on}, {now})
    returning id
    """))

  find(edit tx, grower.party(), id)
}
