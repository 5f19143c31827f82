// What a grower owes each beekeeper. It's worked out from one snapshot of the rows whenever it's
// asked for, so there's no stored total that could disagree with its inspections.
import json
import sql { Row }
import time
import server/db { Page, Tx }
import server/http
import server/row_ids { Id }
import server/verbs { Verbs }
import ./access { Contracts, Grower, Latest, Party, Placements, Supplier }
import ./contracts { Contract }
import ./inputs { Paging }
import ./pay { Average, Band, Earnings, Inspection, Money, Slot }
import ./placements

pub fn add_routes(edit router: http.Router<Text>) {
  // A large grower's report has hundreds of thousands of inspections.
  router.with(
    http.Options { cpu: 5s, memory: 384 << 20 },
    group => group.read_with_access("GET /owed", list_owed),
  )
}

type Status = in_band | below_bands | unsampled

// What one beekeeper has earned on one contract.
data Share {
  contract_id: Id<Contracts>,
  crop: Text,
  has_ended: Bool,
  status: Status,
  hives: Int,
  average_frames: Average?,
  band: Band?,
  amount: Money,
  inspections: List<Inspection>,
}

Share is json.Json { writes_null = true }

data Owed is json.Json { beekeeper_id: Int, name: Text, amount: Money, contracts: List<Share> }

data Filter is http.Query { contract_id: Id<Contracts>? = none }

// A write that was accepted on a contract's last day may still be on its way to the database. Once
// those have been waited for, what's owed on a contract that has ended is final.
fn list_owed(grower: Grower, filter: Filter, paging: Paging) -> Page<Owed> {
  claim before load_page(_, _, _, _, today) { wait_for_last_writes(_, today) returned _ }

  today = time.date(Clock.now())
  wait_for_last_writes(grower, today)
  db.snapshot(tx => load_page(edit tx, grower.party(), filter, paging, today))
}

// A write holds its contract's lock from before it reads the time until it's saved. So any that
// gets the lock after this is refused as too late.
fn wait_for_last_writes(grower: Grower, today: time.Date) {
  ended = grower.contracts().where("ends_on < {today}")

  // This saves nothing, but the library counts a lock as a write.
  var nothing = ()
  _ = http.any_write_in_read(edit nothing, _ => {
    db.transaction(tx => tx.all<Int>("select id from {ended} order by id for share"))
  })
}

// A page is of beekeepers, so that each one's amount is whole.
fn load_page(
  edit tx: Tx,
  party: Party,
  filter: Filter,
  paging: Paging,
  today: time.Date,
) -> Page<Owed> {
  var placed = placements.uncancelled(party.placements())
  if filter.contract_id is some(id) { placed = placed.where("contract_id = {id}") }

  suppliers = tx.page<Supplier>(access.suppliers_of(placed), "id", paging.page())
  listed = placed.where("beekeeper_id = any({suppliers.items.map(supplier => supplier.id)})")
  served = tx.all<Contract>("""
    select * from {party.contracts()}
    where contract.id in (select placement.contract_id from {listed}) order by contract.id
    """)

  // Reading a contract at a time takes few statements, and holds few rows at once.
  var shares = Map<Int, List<Share>>()
  for contract in served {
    for (beekeeper_id, share) in take load_shares(edit tx, party, listed, contract, today) {
      shares.get_or_insert(beekeeper_id, []).push(share)
    }
  }

  items = suppliers.items.map(supplier => {
    total(supplier, shares.swap_remove(supplier.id) else panic("a supplier has placed a hive"))
  })

  Page { items, next: suppliers.next }
}

fn total(supplier: Supplier, take shares: List<Share>) -> Owed {
  claim result.amount == result.contracts.sum(share => share.amount)
  claim result.contracts == old shares

  amount = shares.sum(share => share.amount)
  Owed { beekeeper_id: supplier.id, name: supplier.name, amount, contracts: shares }
}

// Returns each beekeeper's id, and their share of this contract.
fn load_shares(
  edit tx: Tx,
  party: Party,
  placed: sql.Rows<Placements>,
  contract: Contract,
  today: time.Date,
) -> List<(Int, Share)> {
  // Each beekeeper is paid by this contract's bands, for their own slots on it.
  claim if succeeds {
    any contracts.bands_of(id: priced) returned its_bands {
      priced == contract.id and any load_supplies(id: served) returned its_supplies {
        served == contract.id and are_shares_of(result, contract, its_bands, its_supplies)
      }
    }
  }

  bands = contracts.bands_of(edit tx, party.bands(), contract.id)
  supplies = load_supplies(edit tx, placed, contract.id)
  supplies.map(supply => {
    (supply.beekeeper_id, share_of(contract, pay.earnings(bands, supply.slots), today))
  })
}

spec fn are_shares_of(
  shares: [(Int, Share)],
  contract: Contract,
  bands: [Band],
  supplies: [Supply],
) -> Bool {
  shares.size == supplies.size and every at in 0..supplies.size {
    shares[at].0 == supplies[at].beekeeper_id
      and shows(shares[at].1, contract, pay.earnings(bands, supplies[at].slots))
  }
}

// The amount is shown under the contract's id, with the hives, band and inspections that made it.
spec fn shows(share: Share, contract: Contract, earned: Earnings) -> Bool {
  share.contract_id == contract.id
    and share.amount == earned.amount
    and share.hives == earned.hives
    and share.band == earned.band
    and share.inspections == earned.sample
}

fn share_of(contract: Contract, take earned: Earnings, today: time.Date) -> Share {
  claim shows(result, contract, old earned)

  Share {
    contract_id: contract.id,
    crop: contract.crop,
    has_ended: today > contract.ends_on,
    status: status_of(earned),
    hives: earned.hives,
    average_frames: earned.average_frames(),
    band: earned.band,
    amount: earned.amount,
    inspections: earned.sample,
  }
}

fn status_of(earned: Earnings) -> Status {
  if earned.sample.is_empty() { return :unsampled }
  if earned.band is none { :below_bands } else { :in_band }
}

// The slots that one beekeeper has filled on one contract.
data Supply { beekeeper_id: Int, slots: List<Slot> }

data Filled is Row { beekeeper_id: Int, slot: Int }

fn load_supplies(edit tx: Tx, listed: sql.Rows<Placements>, id: Id<Contracts>) -> List<Supply> {
  placed = listed.where("contract_id = {id}")
  filled = tx.all<Filled>(
    "select beekeeper_id, slot from {placed} where replaces_id is null order by beekeeper_id, slot"
  )

  found = tx.all<Latest>("select * from {access.latest_inspections(placed)} latest")
  var slots = Map.of(filled, row => (row.slot, Slot {}))
  for latest in found {
    edit slot = slots.get(latest.slot) else panic("every slot has an original")
    if latest.is_replacement {
      slot.replacement = latest.inspection
    } else {
      slot.original = latest.inspection
    }
  }

  filled.chunks_by(row => row.beekeeper_id).map(theirs => Supply {
    beekeeper_id: theirs[0].beekeeper_id,
    slots: theirs.map(row => slots[row.slot]),
  })
}
