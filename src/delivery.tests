// A contract's `deliver_by` is the last day on which a new slot can be filled.
import keys
import sql
import server/db { Schema }
import server/scenarios
import server/test_db
import ./database
import ./main
import ./scenes { created, fake_keys, join, new_yard, set_clock, spring_terms, with_server }

with scenarios
with Keys, keys.KeyChecks = fake_keys()

test "deliver_by is one of the contract's days, and each reply shows it" {
  with_server(() => {
    gus = join("gus", :grower)
    for day in ["2027-01-31", "2027-03-16", "2027-02-30", ""] {
      expect gus.post("/contracts", spring_terms(40, day)).status() == 400
    }

    for at, day in ["2027-02-01", "2027-03-15"] {
      offered = gus.post("/contracts", spring_terms(40, day))
      expect offered.text_at("deliver_by") == day
      expect gus.get("/contracts/{created(offered)}").text_at("deliver_by") == day
      expect gus.get("/contracts").text_at("items.{at}.deliver_by") == day
    }
  })
}

test "a contract that's sent without deliver_by takes a placement on its last day" {
  with_server(() => {
    (ann, gus) = (new_yard("ann"), join("gus", :grower))
    offered = gus.post("/contracts", spring_terms(40))
    expect offered.text_at("deliver_by") == "2027-03-15"

    set_clock("2027-03-15T23:59:59")
    expect ann.place(created(offered), ann.hives[0]).status() == 201
  })
}

// The migrations of the last release that had no `deliver_by`.
const old_step_count = 25

const old_rows: Sql = """
  insert into account (name, role) values ('gus', 'grower'), ('bo', 'beekeeper');
  insert into contract (grower_id, crop, starts_on, ends_on, hive_count, min_frames) values
    (1, 'Almonds', '2027-02-01', '2027-03-15', 40, 4), (1, 'Pears', '2026-04-01', '2026-04-20', 9, 4);
  insert into apiary (beekeeper_id, name) values (2, 'Ridge');
  insert into hive (beekeeper_id, apiary_id, tag) values (2, 1, 'B1');
  insert into placement (contract_id, slot, beekeeper_id, hive_id, placed_at)
    values (1, 1, 2, 1, '2027-02-05T12:00:00Z')
  """

test "a contract that was saved before deliver_by takes a placement on its last day" {
  test_db.run(main.main, database.Migrations.steps[..old_step_count], inserts: [old_rows], () => {
    ann = new_yard("ann")
    listed = ann.keeper.get("/contracts")
    expect listed.text_at("items.0.deliver_by") == "2027-03-15"
    expect listed.text_at("items.1.deliver_by") == "2026-04-20"

    set_clock("2027-03-15T23:59:59")
    expect ann.place(1, ann.hives[0]).int_at("slot") == 2
  })
}
