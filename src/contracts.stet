// Growers offer contracts. A contract's terms never change, but an offer that no beekeeper has
// taken up can be withdrawn.
import error
import format
import json { Json }
import sql { Row }
import time { Date }
import server/db { Page, Tx }
import server/http { Created }
import server/row
import server/row_ids { Id }
import server/verbs { Verbs }
import ./access { Bands, Contracts, Grower, Party }
import ./bookings
import ./inputs { Name, Paging }
import ./pay { Band, Frames }
import ./rules { Refusal }
import ./slots

pub fn add_routes(edit router: http.Router<Text>) {
  router.query("GET /contracts", list_contracts)
  router.query("GET /contracts/:id", show_contract)
  router.change("POST /contracts", offer)
  router.change("DELETE /contracts/:id", withdraw)
}

pub type HiveCount = Int where 1 <= it <= 100_000

pub data Contract {
  id: Id<Contracts>,
  grower_id: Int,
  crop: Text,
  starts_on: Date,
  ends_on: Date,
  deliver_by: Date,
  hive_count: HiveCount,
  min_frames: Frames,
  booked_only: Bool,
}

pub Contract is Json
pub Contract is Row

// In `hives_placed`, a hive and its replacement count as one.
data Details is Json {
  contract: format.Flat<Contract>,
  bands: List<Band>,
  hives_placed: Int,
  hives_held: Int,
}

pub fn bands_of(edit tx: Tx, bands: sql.Rows<Bands>, id: Id<Contracts>) -> List<Band> {
  tx.all<Band>("select min_frames, rate from {bands} where contract_id = {id} order by min_frames")
}

fn list_contracts(party: Party, edit tx: Tx, paging: Paging) -> Page<Contract> {
  tx.page<Contract>(party.contracts(), "id", paging.page())
}

fn show_contract(party: Party, edit tx: Tx, id: Id<Contracts>) -> Details {
  contract = error.found(tx.find<Contract>(party.contracts(), id))
  bands = bands_of(edit tx, party.bands(), id)

  // The time is read once the snapshot has begun. An earlier one could count a booking that has
  // closed, along with the hives that have since taken its slots.
  tally = slots.tally(edit tx, id, time.date(Clock.now()))
  Details {
    contract: format.Flat(contract),
    bands,
    hives_placed: tally.filled,
    hives_held: tally.held,
  }
}

type NewBands = List<Band> where are_valid(it), "needs a band, and a different min_frames for each"

fn are_valid(bands: [Band]) -> Bool {
  not bands.is_empty() and Set.of(bands.map(band => Int(band.min_frames))).size == bands.size
}

data NewContract is Json {
  crop: Name,
  starts_on: Date,
  ends_on: Date,
  deliver_by: Date? = none,
  hive_count: HiveCount,
  min_frames: Frames,
  bands: NewBands,
  booked_only: Bool = false,
}
  where starts_on <= ends_on, "can't end before it starts",
    ends_on.day_number() - starts_on.day_number() <= 365, "can't end over 365 days after it starts",
    starts_on <= (deliver_by else ends_on) <= ends_on, "deliver_by has to be one of its days"

data BandRow is Row { contract_id: Id<Contracts>, band: Band }

fn offer(grower: Grower, edit tx: Tx, new: NewContract) -> Created<Details> {
  deliver_by = new.deliver_by else new.ends_on
  contract = row.required(tx.execute_one<Contract>("""
    insert into {grower.contracts()}
      (grower_id, crop, starts_on, ends_on, deliver_by, hive_count, min_frames, booked_only)
    values (
      {grower.id}, {new.crop}, {new.starts_on}, {new.ends_on}, {deliver_by}, {new.hive_count},
      {new.min_frames}, {new.booked_only})
    returning *
    """))

  rows = new.bands.map(band => BandRow { contract_id: contract.id, band })
  _ = tx.insert_all(grower.bands(), rows)
  bands = new.bands.sorted_by(band => band.min_frames)
  Created(Details { contract: format.Flat(contract), bands, hives_placed: 0, hives_held: 0 })
}

fn withdraw(grower: Grower, edit tx: Tx, id: Id<Contracts>) {
  // Under this lock, no hive can arrive and no booking can be accepted in between.
  contract = access.lock_contract(edit tx, grower.party(), id)

  // A cancelled placement counts too, since its record has to stay.
  placed = grower.party().placements().where("contract_id = {id}")
  if tx.one<Int>("select id from {placed} limit 1") is not none {
    fail Refusal.has_placements.to_error()
  }

  if bookings.any_is_accepted(edit tx, grower, id, time.date(Clock.now())) {
    fail Refusal.has_bookings.to_error()
  }

  tx.delete(grower.contracts(), contract)
}
