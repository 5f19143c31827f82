// Inspectors sample placed hives. A mistake is corrected by inspecting the hive again, or by
// voiding the inspection.
import error
import json { Json }
import time
import server/db { Page, Tx }
import server/http { Created }
import server/row
import server/row_ids { Id }
import server/verbs { Verbs }
import ./access { Inspector, Party, Placements }
import ./contracts { Contract }
import ./inputs { Paging }
import ./pay { Frames, Inspection }
import ./placements { Placement }
import ./rules

pub fn add_routes(edit router: http.Router<Text>) {
  router.query("GET /placements/:id/inspections", list_inspections)
  router.change("POST /placements/:id/inspections", inspect)
  router.change("POST /inspections/:id/void", void)
}

fn find(edit tx: Tx, placement: Placement, id: Int) -> Inspection {
  error.found(tx.find<Inspection>(access.inspections_of(placement), id))
}

// The inspection is of one of that contract's placements, and was read once its lock was held.
pub spec fn was_read_under_lock(
  inspection: Inspection,
  placement: Placement,
  contract: Contract,
) -> Bool {
  placements.was_read_under_lock(placement, contract)
    and after access.lock_contract returned _ { find(_, placement, _) returned inspection }
}

fn list_inspections(
  party: Party,
  edit tx: Tx,
  id: Id<Placements>,
  paging: Paging,
) -> Page<Inspection> {
  placement = placements.find(edit tx, party, id)
  tx.page<Inspection>(access.inspections_of(placement), "id", paging.page())
}

data NewInspection is Json { frames: Frames }

fn inspect(
  inspector: Inspector,
  edit tx: Tx,
  id: Id<Placements>,
  new: NewInspection,
) -> Created<Inspection> {
  // Under the contract's lock, a hive's inspections get their ids in the order that they're saved.
  (contract, placement) = placements.lock(edit tx, inspector.party(), id)
  now = Clock.now()
  if rules.inspection_refusal(contract, placement, time.date(now)) is some(refusal) {
    fail refusal.to_error()
  }

  Created(record(edit tx, inspector, contract, placement, new.frames, now))
}

fn void(inspector: Inspector, edit tx: Tx, id: Int) -> Inspection {
  placement_id = inspector.inspected_placement(edit tx, id)
  (contract, placement) = placements.lock(edit tx, inspector.party(), placement_id)
  mistake = find(edit tx, placement, id)
  now = Clock.now()
  if rules.void_refusal(contract, mistake, time.date(now)) is some(refusal) {
    fail refusal.to_error()
  }

  record_void(edit tx, inspector, contract, placement, mistake, now)
}

// Every inspection is saved here.
fn record(
  edit tx: Tx,
  inspector: Inspector,
  contract: Contract,
  placement: Placement,
  frames: Frames,
  now: Moment,
) -> Inspection {
  proved require rules.is_running(contract, time.date(now))
  proved require placement.replaced_by_id is none
  proved require placement.cancelled_at is none

  added = row.required(tx.execute_one<Int>("""
    insert into {inspector.inspections()} (placement_id, inspector_id, frames, inspected_at)
    values ({placement.id}, {inspector.id}, {frames}, {now}) returning id
    """))

  find(edit tx, placement, added)
}

// Every void is saved here.
fn record_void(
  edit tx: Tx,
  inspector: Inspector,
  contract: Contract,
  placement: Placement,
  mistake: Inspection,
  now: Moment,
) -> Inspection {
  // An ended contract's amounts are final, and so is the record of who voided an inspection.
  proved require time.date(now) <= contract.ends_on and mistake.voided_at is none

  tx.must_change("""
    update {inspector.voidable_inspections()} set voided_at = {now}, voided_by = {inspector.id}
    where id = {mistake.id}
    """)

  find(edit tx, placement, mistake.id)
}
