// A scene's database answers at once, but each trip to it takes time. So these show whether a
// request sends a statement for each row.
import keys
import sql
import server/db
import server/scenarios { TestClient }
import server/test_db
import ./scenes { admin, created, fake_keys, join, terms, with_server }

with scenarios
with Keys, keys.KeyChecks = fake_keys()

// Adds beekeepers who each put an inspected hive on every contract. That would take too long
// through the routes.
fn add_suppliers(count: Int) {
  statements: List<sql.Statement> = [
    "insert into account (name, role) select n::text, 'beekeeper' from generate_series(1, {count}::int) n",
    """
      insert into apiary (beekeeper_id, name) select id, 'Ridge' from account
      where role = 'beekeeper' on conflict do nothing
      """,
    """
      insert into hive (beekeeper_id, apiary_id, tag)
      select beekeeper_id, apiary.id, contract.id::text from apiary, contract on conflict do nothing
      """,
    """
      insert into placement (contract_id, slot, beekeeper_id, hive_id, apiary_id, placed_at)
      select tag::int, beekeeper_id, beekeeper_id, id, apiary_id, now() from hive
      on conflict do nothing
      """,
    """
      insert into inspection (placement_id, inspector_id, frames, inspected_at)
      select placement.id, account.id, 6, now() from placement, account where role = 'inspector'
      """,
  ]

  with db.Pool = db.new_pool(), db.Db = test_db.of_scene() {
    for statement in statements { db.read_committed(tx => tx.must_change(statement)) }
  }
}

test "a grower with many beekeepers on many contracts is told what they owe" {
  set_time_limit(2m)
  with_server(() => {
    (gus, _) = (join("gus", :grower), join("ida", :inspector))
    for _ in 0..50 { _ = created(gus.post("/contracts", terms(hive_count: 100))) }
    add_suppliers(50)

    owed = gus.with_timeout(1m).get("/owed")
    expect owed.status() == 200 and owed.int_at("items.size") == 50
    for at in [0, 49] { expect owed.json_at("items.{at}.amount") == "7500.00" }
  })
}

// This asks twice, since the first request may have to connect and to prepare its statements.
fn time_to_get(client: TestClient, path: Str) -> Duration {
  _ = client.get(path)
  began = Clock.now()
  expect client.get(path).status() == 200
  Clock.now() - began
}

test "no list makes more trips to the database for more beekeepers, hives or inspections" {
  with_server(() => {
    (gus, ida) = (join("gus", :grower), join("ida", :inspector))
    for _ in 0..3 { _ = created(gus.post("/contracts", terms(hive_count: 100))) }
    lists: List<(TestClient, Text)> = [
      (gus, "/owed"),
      (gus, "/owed?contract_id=2"),
      (gus, "/contracts"),
      (gus, "/contracts/2"),
      (gus, "/contracts/2/placements"),
      (gus, "/placements/1/inspections"),
      (ida, "/apiaries"),
      (ida, "/contracts/2/placements"),
      (admin(), "/accounts"),
    ]

    add_suppliers(1)
    times = lists.map(((client, path)) => time_to_get(client, path))
    add_suppliers(40)

    // A trip takes 5 ms, so the margin is far less than one for each beekeeper.
    for at, (client, path) in lists { expect time_to_get(client, path) < times[at] + 20ms }
  })
}
