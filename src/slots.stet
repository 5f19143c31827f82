// How a contract's slots are counted, chosen, filled and emptied.
//
// A contract has a slot for each hive that it asks for, numbered from 1 and shared by all of its
// beekeepers. A slot is *filled* by a placement that isn't cancelled, which shares it with any
// replacement. The rest are *free*. Bookings *hold* some number of the free slots, though no
// particular ones, and what's left over is *spare*. A new hive takes the lowest free slot.
import sql { Row }
import time { Date }
import server/db { Tx }
import server/row
import server/row_ids { Id }
import server/tables
import ./access { Beekeeper, Bookings, Contracts }
import ./bookings
import ./contracts { Contract }
import ./placements { Placement }

// This lists the slots that a cancellation has emptied, until they're filled again, so that finding
// one takes no search.
type EmptiedSlots {}
EmptiedSlots is tables.Shared { name = "emptied_slot" }

// ## Counting

data SlotNumber is Row { slot: Int }

fn highest_filled_slot(id: Id<Contracts>) -> sql.Rows<SlotNumber> {
  filling = placements.uncancelled(access.all_placements_on(id))
  "select coalesce(max(slot), 0) as slot from {filling}"
}

fn unfilled_bookings(id: Id<Contracts>) -> sql.Rows<Bookings> {
  access.all_bookings_on(id).where("not is_filled")
}

// The offered and accepted bookings that still hold a slot.
fn holding(id: Id<Contracts>, today: Date) -> sql.Rows<Bookings> {
  bookings.open_on(unfilled_bookings(id), today)
}

pub data Tally is Row { filled: Int, held: Int }

pub fn Tally.spare(self, contract: Contract) -> Int { contract.hive_count - @filled - @held }

fn tally_of(id: Id<Contracts>, today: Date) -> sql.Rows<Tally> {
  """
    select booked.held, highest.slot - (
      select count(*) from {EmptiedSlots.rows()} gap
      where gap.contract_id = {id} and gap.slot < highest.slot
    ) as filled
    from {highest_filled_slot(id)} highest,
      (select coalesce(sum(hive_count - delivered), 0) as held from {holding(id, today)}) booked
    """
}

pub fn tally(edit tx: Tx, id: Id<Contracts>, today: Date) -> Tally {
  row.required(tx.one<Tally>("select * from {tally_of(id, today)} tally"))
}

// ## Choosing

// What a contract has for a beekeeper's next hive.
pub data Opening {
  slot: Int,  // the lowest free one, which is past the hive count if the contract is full
  room: Room,
}

// How bookings bear on that hive. Counting takes time, so it's only done where it decides
// something.
pub type Room =
  | booked(Id<Bookings>)  // The beekeeper has an accepted booking that still holds a slot.
  | none_held             // No booking holds a slot, so every free one is spare.
  | counted(Tally)        // Some are held, and this beekeeper can't draw on them.

pub fn Opening.booking_id(self) -> Id<Bookings>? {
  if @room is :booked(id) { id } else { none }
}

data OpeningRow is Row { slot: Int, booking_id: Id<Bookings>?, held: Int?, filled: Int? }

fn OpeningRow.room(self) -> Room {
  if @booking_id is some(id) { return :booked(id) }
  held = @held else panic("held slots are counted if there's no booking to draw on")
  if held == 0 { return :none_held }
  :counted(Tally { held, filled: @filled else panic("filled slots are counted if some are held") })
}

// Of several bookings, the hive draws on the earliest due, and then the oldest. This is a single
// statement, since others are waiting for the contract's lock. Its second `limit` keeps Postgres
// from adding up the bookings before it knows that there's none to draw on.
pub fn opening(edit tx: Tx, keeper: Beekeeper, id: Id<Contracts>, today: Date) -> Opening {
  found = row.required(tx.one<OpeningRow>("""
    select
      coalesce(
        (select min(slot) from {EmptiedSlots.rows()} where contract_id = {id}), highest.slot + 1
      ) as slot,
      drawn.id as booking_id, counted.held, counted.filled
    from {highest_filled_slot(id)} highest left join (
      select id from {bookings.accepted_on(unfilled_bookings(id), today)}
      where beekeeper_id = {keeper.id} order by due_on, id limit 1
    ) drawn on true left join lateral (
      select tally.held, case when tally.held > 0 then tally.filled end as filled
      from {tally_of(id, today)} tally where drawn.id is null limit 1
    ) counted on true
    """))

  Opening { slot: found.slot, room: found.room() }
}

// ## Filling and emptying

// This goes with saving a placement in the opening.
pub fn fill(edit tx: Tx, keeper: Beekeeper, id: Id<Contracts>, chosen: Opening) {
  tx.execute("delete from {EmptiedSlots.rows()} where contract_id = {id} and slot = {chosen.slot}")
  if chosen.room is :booked(drawn) { add_delivered(edit tx, keeper, drawn, 1) }
}

// This goes with cancelling the placement.
pub fn empty(edit tx: Tx, keeper: Beekeeper, cancelled: Placement) {
  tx.execute("""
    insert into {EmptiedSlots.rows()} (contract_id, slot)
    values ({cancelled.contract_id}, {cancelled.slot})
    """)
  if cancelled.booking_id is some(drawn) { add_delivered(edit tx, keeper, drawn, -1) }
}

fn add_delivered(edit tx: Tx, keeper: Beekeeper, id: Id<Bookings>, change: Int) {
  tx.must_change("update {keeper.bookings()} set delivered = delivered + {change} where id = {id}")
}
