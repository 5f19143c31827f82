// What an older release saved still works once the server has migrated its database.
import keys
import sql
import server/db { Schema }
import server/scenarios
import server/test_db
import ./database
import ./main
import ./scenes {
  book, created, fake_keys, join, move_hive, new_yard, origins, refusal, sample, set_clock,
  signed_in, void,
}

with scenarios
with Keys, keys.KeyChecks = fake_keys()

// Each older release, and how many of the migrations it had.
table Release       | step_count: Size {
  before_deliver_by | 25  // It had no cancellations or bookings either.
  before_moves      | 45
  before_voids      | 52  // It had no limit on a contract's length either.
}

// Starts the server on a database that the release has left with these rows.
fn upgraded_from(release: Release, rows: [Sql], scene: fn()) {
  test_db.run(main.main, database.Migrations.steps[..release.step_count], inserts: rows, scene)
}

const rows_before_deliver_by: Sql = """
  insert into account (name, role) values ('gus', 'grower'), ('bo', 'beekeeper');
  insert into contract (grower_id, crop, starts_on, ends_on, hive_count, min_frames) values
    (1, 'Almonds', '2027-02-01', '2027-03-15', 40, 4), (1, 'Pears', '2026-04-01', '2026-04-20', 9, 4);
  insert into apiary (beekeeper_id, name) values (2, 'Ridge');
  insert into hive (beekeeper_id, apiary_id, tag) values (2, 1, 'B1');
  insert into placement (contract_id, slot, beekeeper_id, hive_id, placed_at)
    values (1, 1, 2, 1, '2027-02-05T12:00:00Z')
  """

test "a contract that was saved before deliver_by takes a placement on its last day" {
  upgraded_from(:before_deliver_by, [rows_before_deliver_by], () => {
    ann = new_yard("ann")
    listed = ann.keeper.get("/contracts")
    expect listed.text_at("items.0.deliver_by") == "2027-03-15"
    expect listed.text_at("items.1.deliver_by") == "2026-04-20"

    set_clock("2027-03-15T23:59:59")
    expect ann.place(1, ann.hives[0]).int_at("slot") == 2
  })
}

test "a contract that was saved before bookings is open to all, and its spare slots can be booked" {
  upgraded_from(:before_deliver_by, [rows_before_deliver_by], () => {
    gus = signed_in("gus", 1)
    shown = gus.get("/contracts/1")
    expect shown.json_at("booked_only") == "false" and shown.int_at("hives_held") == 0
    expect gus.get("/contracts/1/placements").json_at("items.0.booking_id") == "null"
    expect refusal(book(gus, 1, 2, 40)) == "overbooked"
    expect book(gus, 1, 2, 39).status() == 201
  })
}

// A1 was placed an hour before the scene begins. The rest are on a contract that has ended, where
// A3 was cancelled, and then replaced A2.
const rows_before_moves: List<Sql> = [
  """
    insert into account (name, role)
      values ('ann', 'beekeeper'), ('gus', 'grower'), ('ida', 'inspector');
    insert into contract (grower_id, crop, starts_on, ends_on, deliver_by, hive_count, min_frames)
      values (2, 'Almonds', '2027-02-01', '2027-03-15', '2027-03-15', 4, 4),
        (2, 'Pears', '2026-04-01', '2026-04-20', '2026-04-20', 4, 4);
    insert into band values (2, 4, 150);
    insert into apiary (beekeeper_id, name) values (1, 'Ridge'), (1, 'Creek');
    insert into hive (beekeeper_id, apiary_id, tag) values (1, 1, 'A1'), (1, 1, 'A2'), (1, 2, 'A3')
    """,
  """
    insert into placement (contract_id, slot, beekeeper_id, hive_id, placed_at, cancelled_at)
      values (2, 1, 1, 3, '2026-04-01T10:00Z', '2026-04-01T11:00Z'),
        (2, 1, 1, 2, '2026-04-01T12:00Z', null);
    insert into inspection (placement_id, inspector_id, frames, inspected_at)
      values (2, 3, 2, '2026-04-02T12:00Z')
    """,
  """
    insert into placement (contract_id, slot, beekeeper_id, hive_id, placed_at, replaces_id)
      values (2, 1, 1, 3, '2026-04-03T12:00Z', 2), (1, 1, 1, 1, now(), null);
    insert into inspection (placement_id, inspector_id, frames, inspected_at)
      values (3, 3, 9, '2026-04-04T12:00Z')
    """,
]

test "a placement that was saved before moves keeps its apiary, and can still be cancelled" {
  upgraded_from(:before_moves, rows_before_moves, () => {
    (ann, gus) = (signed_in("ann", 1), signed_in("gus", 2))
    for (hive, apiary) in [(1, 2), (2, 2), (3, 1)] {
      expect move_hive(ann, hive, apiary).status() == 200
    }

    expect origins(gus, 1) == [1] and origins(gus, 2) == [2, 1, 2]
    expect gus.get("/owed?contract_id=2").json_at("items.0.amount") == "150.00"

    cancelled = ann.post("/placements/4/cancel", "")
    expect cancelled.status() == 200 and cancelled.int_at("apiary_id") == 1
  })
}

const rows_before_voids: List<Sql> = [
  """
    insert into account (name, role)
      values ('ann', 'beekeeper'), ('gus', 'grower'), ('ida', 'inspector');
    insert into contract (grower_id, crop, starts_on, ends_on, deliver_by, hive_count, min_frames)
      values (2, 'Almonds', '2027-02-01', '2027-03-15', '2027-03-15', 4, 4);
    insert into band values (1, 4, 150), (1, 8, 195.50);
    insert into apiary (beekeeper_id, name) values (1, 'Ridge');
    insert into hive (beekeeper_id, apiary_id, tag) values (1, 1, 'A1')
    """,
  """
    insert into placement (contract_id, slot, beekeeper_id, hive_id, apiary_id, placed_at)
      values (1, 1, 1, 1, 1, '2027-02-01T12:00Z');
    insert into inspection (placement_id, inspector_id, frames, inspected_at)
      values (1, 3, 9, '2027-02-02T12:00Z')
    """,
]

test "an inspection that was saved before voids counts as it did, and can be voided" {
  upgraded_from(:before_voids, rows_before_voids, () => {
    (gus, ida) = (signed_in("gus", 2), signed_in("ida", 3))
    listed = gus.get("/placements/1/inspections")
    for field in ["voided_at", "voided_by"] { expect listed.json_at("items.0.{field}") == "null" }
    expect gus.get("/owed").json_at("items.0.amount") == "195.50"

    expect void(ida, 1).status() == 200
    expect gus.get("/owed").json_at("items.0.amount") == "0.00"
  })
}

const long_contract: Sql = """
  insert into account (name, role) values ('gus', 'grower');
  insert into contract (grower_id, crop, starts_on, ends_on, deliver_by, hive_count, min_frames)
    values (1, 'Almonds', '2027-02-01', '2072-03-15', '2072-03-15', 4, 4);
  insert into band values (1, 4, 150), (1, 8, 195.50)
  """

test "a longer contract that was saved before the limit keeps its terms, and goes on working" {
  upgraded_from(:before_voids, [long_contract], () => {
    (ann, gus) = (new_yard("ann"), signed_in("gus", 1))
    expect gus.get("/contracts/1").text_at("ends_on") == "2072-03-15"
    _ = created(sample(join("ida", :inspector), created(ann.place(1, ann.hives[0])), 9))
    expect gus.get("/owed").json_at("items.0.amount") == "195.50"
  })
}
