// Beekeepers register their apiaries and their hives, and move hives from one apiary to another.
import error
import json { Json }
import sql { Row }
import server/db { Page, Tx }
import server/http { Created }
import server/row
import server/row_ids { Id }
import server/verbs { Verbs }
import ./access { Apiaries, Beekeeper, Hives, Party }
import ./inputs { Name, Paging }
import ./rules { Refusal }

pub fn add_routes(edit router: http.Router<Text>) {
  router.read("GET /apiaries", list_apiaries)
  router.change("POST /apiaries", add_apiary)
  router.query("GET /apiaries/:id/hives", list_hives)
  router.change("POST /apiaries/:id/hives", add_hive)
  router.change("POST /hives/:id/move", move_hive)
}

data Apiary is Json, Row { id: Id<Apiaries>, beekeeper_id: Int, name: Text }

fn list_apiaries(party: Party, paging: Paging) -> Page<Apiary> {
  db.page<Apiary>(party.apiaries(), "id", paging.page())
}

fn find_own(edit tx: Tx, keeper: Beekeeper, id: Id<Apiaries>) -> Apiary {
  error.found(tx.find<Apiary>(keeper.apiaries(), id))
}

data NewApiary is Json { name: Name }

fn add_apiary(keeper: Beekeeper, edit tx: Tx, new: NewApiary) -> Created<Apiary> {
  added = tx.execute_one<Apiary>("""
    insert into {keeper.apiaries()} (beekeeper_id, name) values ({keeper.id}, {new.name})
    on conflict (beekeeper_id, name) do nothing returning *
    """)
  Created(added else fail Refusal.name_taken.to_error())
}

pub data Hive is Json, Row { id: Id<Hives>, apiary_id: Id<Apiaries>, tag: Text }

fn list_hives(party: Party, edit tx: Tx, id: Id<Apiaries>, paging: Paging) -> Page<Hive> {
  apiary = error.found(tx.find<Apiary>(party.apiaries(), id))
  tx.page<Hive>(party.hives().where("apiary_id = {apiary.id}"), "id", paging.page())
}

data NewHive is Json { tag: Name }

fn add_hive(keeper: Beekeeper, edit tx: Tx, id: Id<Apiaries>, new: NewHive) -> Created<Hive> {
  apiary = find_own(edit tx, keeper, id)
  added = tx.execute_one<Hive>("""
    insert into {keeper.hives()} (beekeeper_id, apiary_id, tag)
    values ({keeper.id}, {apiary.id}, {new.tag})
    on conflict (beekeeper_id, tag) do nothing returning *
    """)
  Created(added else fail Refusal.tag_taken.to_error())
}

data Move is Json { apiary_id: Id<Apiaries> }

fn move_hive(keeper: Beekeeper, edit tx: Tx, id: Id<Hives>, wanted: Move) -> Hive {
  destination = find_own(edit tx, keeper, wanted.apiary_id)
  hive = access.lock_hive(edit tx, keeper, id)
  if hive.apiary_id == destination.id { return hive }

  // A hive that left a quarantined apiary could be placed at once from its new one.
  access.lock_apiary(edit tx, hive.apiary_id)
  if is_quarantined(edit tx, hive.apiary_id) { fail Refusal.apiary_quarantined.to_error() }

  record_move(edit tx, keeper, hive, destination)
}

fn is_quarantined(edit tx: Tx, id: Id<Apiaries>) -> Bool {
  row.required(tx.one<Bool>("select * from {access.quarantine_status(id)} status"))
}

// Every move is saved here.
fn record_move(edit tx: Tx, keeper: Beekeeper, hive: Hive, destination: Apiary) -> Hive {
  row.required(tx.execute_one<Hive>("""
    update {keeper.hives()} set apiary_id = {destination.id} where id = {hive.id} returning *
    """))
}
