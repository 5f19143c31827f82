// How a contract's slots are counted, chosen, filled and emptied.
//
// A contract has a slot for each hive that it asks for, numbered from 1 and shared by all of its
// beekeepers. A slot is *filled* by a placement that isn't cancelled, which shares it with any
// replacement. The rest are *free*. Bookings *hold* some number of the free slots, though no
// particular ones, and what's left over is *spare*. A new hive takes the lowest free slot.
import sql { Row }
import time { Date }
import server/db { Tx }
import server/row
import server/row_ids { Id }
import server/tables
import ./access { Beekeeper, Bookings, Contracts }
import ./placements { Placement }

// This lists the slots that a cancellation has emptied, until they're filled again, so that finding
// one takes no search.
type EmptiedSlots {}
EmptiedSlots is tables.Shared { name = "emptied_slot" }

// ## Counting

data SlotNumber is Row { slot: Int }

fn highest_filled_slot(id: Id<Contracts>) -> sql.Rows<SlotNumber> {
  filling = access.all_placements_on(id).where("cancelled_at is null")
  "select coalesce(max(slot), 0) as slot from {filling}"
}

// The offered and accepted bookings that still hold a slot.
fn holding(id: Id<Contracts>, today: Date) -> sql.Rows<Bookings> {
  access.all_bookings_on(id).where("released_at is null and due_on >= {today} and not is_filled")
}

// The rest of a contract's slots are spare.
pub data Tally is Row { filled: Int, held: Int }

fn tally_of(id: Id<Contracts>, today: Date) -> sql.Rows<Tally> {
  """
    select booked.held, highest.slot - (
      select count(*) from {EmptiedSlots.rows()} gap
      where gap.contract_id = {id} and gap.slot < highest.slot
    ) as filled
    from {highest_filled_slot(id)} highest,
      (select coalesce(sum(hive_count - delivered), 0) as held from {holding(id, today)}) booked
    """
}

pub fn tally(edit tx: Tx, id: Id<Contracts>, today: Date) -> Tally {
  row.required(tx.one<Tally>("select * from {tally_of(id, today)} tally"))
}

// ## Choosing

// What a contract has for a beekeeper's next hive.
pub data Opening is Row {
  // The lowest free slot, which is past the hive count if the contract is full.
  slot: Int,

  // Of their accepted bookings that still hold a slot, the earliest due and then the oldest.
  booking_id: Id<Bookings>?,

  // The slots that are filled or held. They're only counted if some are held and there's no booking
  // to draw on, since any free slot will do otherwise.
  taken: Int?,
}

pub fn opening(edit tx: Tx, keeper: Beekeeper, id: Id<Contracts>, today: Date) -> Opening {
  row.required(tx.one<Opening>("""
    select
      coalesce(
        (select min(slot) from {EmptiedSlots.rows()} where contract_id = {id}), highest.slot + 1
      ) as slot,
      drawn.id as booking_id,
      (
        select tally.filled + tally.held from {tally_of(id, today)} tally
        where drawn.id is null and tally.held > 0
      ) as taken
    from {highest_filled_slot(id)} highest left join (
      select id from {holding(id, today)}
      where beekeeper_id = {keeper.id} and accepted_at is not null order by due_on, id limit 1
    ) drawn on true
    """))
}

// ## Filling and emptying

// This goes with saving a placement in the opening.
pub fn fill(edit tx: Tx, keeper: Beekeeper, id: Id<Contracts>, chosen: Opening) {
  tx.execute("delete from {EmptiedSlots.rows()} where contract_id = {id} and slot = {chosen.slot}")
  if chosen.booking_id is some(drawn) { add_delivered(edit tx, keeper, drawn, 1) }
}

// This goes with cancelling the placement.
pub fn empty(edit tx: Tx, keeper: Beekeeper, cancelled: Placement) {
  tx.execute("""
    insert into {EmptiedSlots.rows()} (contract_id, slot)
    values ({cancelled.contract_id}, {cancelled.slot})
    """)
  if cancelled.booking_id is some(drawn) { add_delivered(edit tx, keeper, drawn, -1) }
}

fn add_delivered(edit tx: Tx, keeper: Beekeeper, id: Id<Bookings>, change: Int) {
  tx.must_change("update {keeper.bookings()} set delivered = delivered + {change} where id = {id}")
}
