// Inspectors declare quarantines and lift them. An apiary may be under several at once.
import error
import json
import sql { Row }
import server/db { Page, Tx }
import server/http { Created }
import server/row
import server/row_ids { Id }
import server/verbs { Verbs }
import ./access { Apiaries, Inspector, Party, Quarantines }
import ./inputs { Paging }
import ./rules { Refusal }

pub fn add_routes(edit router: http.Router<Text>) {
  router.read("GET /quarantines", list_quarantines)
  router.change("POST /apiaries/:id/quarantines", declare)
  router.change("POST /quarantines/:id/lift", lift)
}

data Quarantine is Row {
  id: Id<Quarantines>,
  apiary_id: Id<Apiaries>,
  reason: Text,
  declared_by: Int,
  declared_at: Moment,
  lifted_by: Int?,
  lifted_at: Moment?,
}

Quarantine is json.Json { writes_null = true }

fn list_quarantines(party: Party, paging: Paging) -> Page<Quarantine> {
  db.page<Quarantine>(party.quarantines(), "id", paging.page())
}

type Reason = Text where 1 <= it.char_count() <= 2_000
data NewQuarantine is json.Json { reason: Reason }

fn declare(
  inspector: Inspector,
  edit tx: Tx,
  id: Id<Apiaries>,
  new: NewQuarantine,
) -> Created<Quarantine> {
  // This waits for any placement that's under way, so that none is saved after the reply.
  access.lock_apiary(edit tx, id)
  Created(record(edit tx, inspector, id, new.reason, Clock.now()))
}

// Every new quarantine is saved here.
fn record(
  edit tx: Tx,
  inspector: Inspector,
  id: Id<Apiaries>,
  reason: Str,
  now: Moment,
) -> Quarantine {
  row.required(tx.execute_one<Quarantine>("""
    insert into {inspector.quarantines()} (apiary_id, reason, declared_by, declared_at)
    values ({id}, {reason}, {inspector.id}, {now}) returning *
    """))
}

fn lift(inspector: Inspector, edit tx: Tx, id: Id<Quarantines>) -> Quarantine {
  quarantine = error.found(tx.find_for_update<Quarantine>(inspector.quarantines(), id))
  if quarantine.lifted_at is not none { fail Refusal.already_lifted.to_error() }

  row.required(tx.execute_one<Quarantine>("""
    update {inspector.quarantines()} set lifted_by = {inspector.id}, lifted_at = {Clock.now()}
    where id = {id} returning *
    """))
}
