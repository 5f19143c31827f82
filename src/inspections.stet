// Inspectors sample placed hives. A mistake is corrected by inspecting the hive again.
import json { Json }
import time
import server/db { Page, Tx }
import server/http { Created }
import server/row
import server/row_ids { Id }
import server/verbs { Verbs }
import ./access { Inspector, Party, Placements }
import ./contracts { Contract }
import ./inputs { Paging }
import ./pay { Frames, Inspection }
import ./placements { Placement }
import ./rules

pub fn add_routes(edit router: http.Router<Text>) {
  router.query("GET /placements/:id/inspections", list_inspections)
  router.change("POST /placements/:id/inspections", inspect)
}

fn list_inspections(
  party: Party,
  edit tx: Tx,
  id: Id<Placements>,
  paging: Paging,
) -> Page<Inspection> {
  placement = placements.find(edit tx, party, id)
  tx.page<Inspection>(access.inspections_of(placement), "id", paging.page())
}

data NewInspection is Json { frames: Frames }

fn inspect(
  inspector: Inspector,
  edit tx: Tx,
  id: Id<Placements>,
  new: NewInspection,
) -> Created<Inspection> {
  // Under the contract's lock, a hive's inspections get their ids in the order that they're saved.
  (contract, placement) = placements.lock(edit tx, inspector.party(), id)
  now = Clock.now()
  if rules.inspection_refusal(contract, placement, time.date(now)) is some(refusal) {
    fail refusal.to_error()
  }

  Created(record(edit tx, inspector, contract, placement, new.frames, now))
}

// Every inspection is saved here.
fn record(
  edit tx: Tx,
  inspector: Inspector,
  contract: Contract,
  placement: Placement,
  frames: Frames,
  now: Moment,
) -> Inspection {
  proved require rules.is_running(contract, time.date(now))
  proved require placement.replaced_by_id is none
  proved require placement.cancelled_at is none

  added = row.required(tx.execute_one<Int>("""
    insert into {inspector.inspections()} (placement_id, inspector_id, frames, inspected_at)
    values ({placement.id}, {inspector.id}, {frames}, {now}) returning id
    """))

  row.required(tx.find<Inspection>(access.inspections_of(placement), added))
}
