// A beekeeper can move a hive to another of their apiaries, and its placements don't follow it.
import keys
import sql
import server/db { Schema }
import server/scenarios { TestClient }
import server/test_db
import ./database
import ./main
import ./scenes { fake_keys }

with scenarios
with Keys, keys.KeyChecks = fake_keys()

// Returns the apiary that each of a contract's placements shows.
fn origins(viewer: TestClient, contract: Int) -> List<Int> {
  listed = viewer.get("/contracts/{contract}/placements")
  List.filled_by(listed.int_at("items.size"), at => listed.int_at("items.{at}.apiary_id"))
}

// The migrations of the last release in which no hive could move.
const old_step_count = 45

// A1 was placed an hour before the scene begins. The rest are on a contract that has ended, where
// A3 was cancelled, and then replaced A2.
const old_rows: List<Sql> = [
  """
    insert into account (name, role)
      values ('ann', 'beekeeper'), ('gus', 'grower'), ('ida', 'inspector');
    insert into contract (grower_id, crop, starts_on, ends_on, deliver_by, hive_count, min_frames)
      values (2, 'Almonds', '2027-02-01', '2027-03-15', '2027-03-15', 4, 4),
        (2, 'Pears', '2026-04-01', '2026-04-20', '2026-04-20', 4, 4);
    insert into band values (2, 4, 150);
    insert into apiary (beekeeper_id, name) values (1, 'Ridge'), (1, 'Creek');
    insert into hive (beekeeper_id, apiary_id, tag) values (1, 1, 'A1'), (1, 1, 'A2'), (1, 2, 'A3')
    """,
  """
    insert into placement (contract_id, slot, beekeeper_id, hive_id, placed_at, cancelled_at)
      values (2, 1, 1, 3, '2026-04-01T10:00Z', '2026-04-01T11:00Z'),
        (2, 1, 1, 2, '2026-04-01T12:00Z', null);
    insert into inspection (placement_id, inspector_id, frames, inspected_at)
      values (2, 3, 2, '2026-04-02T12:00Z')
    """,
  """
    insert into placement (contract_id, slot, beekeeper_id, hive_id, placed_at, replaces_id)
      values (2, 1, 1, 3, '2026-04-03T12:00Z', 2), (1, 1, 1, 1, now(), null);
    insert into inspection (placement_id, inspector_id, frames, inspected_at)
      values (3, 3, 9, '2026-04-04T12:00Z')
    """,
]

fn signed_in(name: Str, account: Int) -> TestClient {
  scenes.with_token(name, scenes.admin().post("/accounts/{account}/token", "").text_at("token"))
}

test "a placement that was saved before moves keeps its apiary, and can still be cancelled" {
  test_db.run(main.main, database.Migrations.steps[..old_step_count], inserts: old_rows, () => {
    (ann, gus) = (signed_in("ann", 1), signed_in("gus", 2))
    expect origins(gus, 1) == [1] and origins(gus, 2) == [2, 1, 2]
    expect gus.get("/owed?contract_id=2").json_at("items.0.amount") == "150.00"

    cancelled = ann.post("/placements/4/cancel", "")
    expect cancelled.status() == 200 and cancelled.int_at("apiary_id") == 1
  })
}
