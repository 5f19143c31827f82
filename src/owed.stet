// What a grower owes each beekeeper. It's worked out from one snapshot of the rows whenever it's
// asked for, so there's no stored total that could disagree with its inspections.
import json
import sql { Row }
import time
import server/db { Page, Tx }
import server/http
import server/row_ids { Id }
import server/verbs { Verbs }
import ./access { Contracts, Grower, Party, Placements, Supplier }
import ./contracts { Contract }
import ./inputs { Paging }
import ./pay { Average, Band, Earnings, Inspection, Money, Slot }

pub fn add_routes(edit router: http.Router<Text>) {
  // A large grower's report has hundreds of thousands of inspections.
  router.with(http.Options { cpu: 5s }, group => group.read_with_access("GET /owed", list_owed))
}

type Status = in_band | below_bands | unsampled

// What one beekeeper has earned on one contract.
data Share {
  contract_id: Id<Contracts>,
  crop: Text,
  has_ended: Bool,
  status: Status,
  hives: Int,
  average_frames: Average?,
  band: Band?,
  amount: Money,
  inspections: List<Inspection>,
}

Share is json.Json { writes_null = true }

data Owed is json.Json { beekeeper_id: Int, name: Text, amount: Money, contracts: List<Share> }

data Filter is http.Query { contract_id: Id<Contracts>? = none }

// A write that was accepted on a contract's last day may still be on its way to the database. Once
// those have been waited for, what's owed on a contract that has ended is final.
fn list_owed(grower: Grower, filter: Filter, paging: Paging) -> Page<Owed> {
  claim before load_page(_, _, _, _, today) { wait_for_last_writes(_, today) returned _ }

  today = time.date(Clock.now())
  wait_for_last_writes(grower, today)
  db.snapshot(tx => load_page(edit tx, grower.party(), filter, paging, today))
}

// A write holds its contract's lock from before it reads the time until it's saved. So any that
// gets the lock after this is refused as too late.
fn wait_for_last_writes(grower: Grower, today: time.Date) {
  ended = grower.contracts().where("ends_on < {today}")

  // This saves nothing, but the library counts a lock as a write.
  var nothing = ()
  _ = http.any_write_in_read(edit nothing, _ => {
    db.transaction(tx => tx.all<Int>("select id from {ended} order by id for share"))
  })
}

// A page is of beekeepers, so that each one's amount is whole.
fn load_page(
  edit tx: Tx,
  party: Party,
  filter: Filter,
  paging: Paging,
  today: time.Date,
) -> Page<Owed> {
  var placed = party.placements()
  if filter.contract_id is some(id) { placed = placed.where("contract_id = {id}") }

  suppliers = tx.page<Supplier>(access.suppliers_of(placed), "id", paging.page())
  var items = List<Owed>()
  for supplier in suppliers.items {
    theirs = placed.where("beekeeper_id = {supplier.id}")
    items.push(total(supplier, load_shares(edit tx, party, theirs, today)))
  }

  Page { items, next: suppliers.next }
}

fn total(supplier: Supplier, take shares: List<Share>) -> Owed {
  claim result.amount == result.contracts.sum(share => share.amount)
  claim result.contracts == old shares

  amount = shares.sum(share => share.amount)
  Owed { beekeeper_id: supplier.id, name: supplier.name, amount, contracts: shares }
}

// `placed` has one beekeeper's placements.
fn load_shares(
  edit tx: Tx,
  party: Party,
  placed: sql.Rows<Placements>,
  today: time.Date,
) -> List<Share> {
  served = tx.all<Contract>("""
    select * from {party.contracts()}
    where contract.id in (select placement.contract_id from {placed}) order by contract.id
    """)

  served.map(contract => load_share(edit tx, party, placed, contract, today))
}

fn load_share(
  edit tx: Tx,
  party: Party,
  placed: sql.Rows<Placements>,
  contract: Contract,
  today: time.Date,
) -> Share {
  // A contract is priced by its own bands and slots.
  claim before pay.earnings(priced_by, paid_for) {
    contracts.bands_of(id: contract.id) returned priced_by
      and load_slots(id: contract.id) returned paid_for
  }

  // The amount is shown under the contract's id, with the band and the inspections that made it.
  claim if succeeds {
    result.contract_id == contract.id and any pay.earnings returned earned {
      result.amount == earned.amount
        and result.band == earned.band
        and result.inspections == earned.sample
    }
  }

  bands = contracts.bands_of(edit tx, party.bands(), contract.id)
  slots = load_slots(edit tx, party, placed, contract.id)
  share_of(contract, pay.earnings(bands, slots), today)
}

fn share_of(contract: Contract, take earned: Earnings, today: time.Date) -> Share {
  claim result.amount == old earned.amount and result.band == old earned.band
  claim result.hives == old earned.hives and result.inspections == old earned.sample

  Share {
    contract_id: contract.id,
    crop: contract.crop,
    has_ended: today > contract.ends_on,
    status: status_of(earned),
    hives: earned.hives,
    average_frames: earned.average_frames(),
    band: earned.band,
    amount: earned.amount,
    inspections: earned.sample,
  }
}

fn status_of(earned: Earnings) -> Status {
  if earned.sample.is_empty() { return :unsampled }
  if earned.band is none { :below_bands } else { :in_band }
}

data Latest is Row { slot: Int, is_replacement: Bool, inspection: Inspection }

// `theirs` has one beekeeper's placements.
fn load_slots(
  edit tx: Tx,
  party: Party,
  theirs: sql.Rows<Placements>,
  id: Id<Contracts>,
) -> List<Slot> {
  placed = theirs.where("contract_id = {id}")
  numbers = tx.all<Int>("select slot from {placed} where replaces_id is null order by slot")
  found = tx.all<Latest>("""
    select placement.slot, placement.replaces_id is not null as is_replacement, placement.hive_id,
      latest.*
    from {placed} cross join lateral (
      select * from {party.inspections()}
      where inspection.placement_id = placement.id order by inspection.id desc limit 1
    ) latest
    """)

  var slots = Map.of(numbers, number => (number, Slot {}))
  for latest in found {
    edit slot = slots.get(latest.slot) else panic("every slot has an original")
    if latest.is_replacement {
      slot.replacement = latest.inspection
    } else {
      slot.original = latest.inspection
    }
  }

  slots.values()
}
