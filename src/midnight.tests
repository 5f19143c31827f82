// Once a report says that a contract has ended, what's owed on it never changes. These race the
// report with writes from the contract's last moments.
import keys
import tasks
import time
import server/db
import server/scenarios { Reply }
import server/test_db
import ./scenes { created, fake_keys, join, new_contract, new_yard, sample, with_server }

with scenarios
with Keys, keys.KeyChecks = fake_keys()

// Sets the clock to this long before the end of a day.
fn move_to_end_of(day: Str, margin: Duration) {
  start = time.parse("{day}T00:00:00Z") else panic("that's a date")
  scenarios.move_clock(start + 24h - margin - Clock.now())
}

// Stands for a slow database. An inspection that has been accepted can't be saved until this ends,
// since its row refers to an account.
fn hold_up_inspections(delay: Duration) {
  with db.Pool = db.new_pool(), db.Db = test_db.of_scene() {
    db.transaction_no_retry(tx => {
      _ = tx.all<Int>("select id from account for update")
      scenarios.wait(delay)
    })
  }
}

test "an inspection that's saved after midnight is in the first report that says it has ended" {
  with_server(() => {
    (ann, gus, ida) = (new_yard("ann"), join("gus", :grower), join("ida", :inspector))
    placed = created(ann.place(new_contract(gus), ann.hives[0]))
    _ = created(sample(ida, placed, 9))

    move_to_end_of("2027-03-03", 1s)
    tasks.each_index(3, i => match i {
      0 => hold_up_inspections(2s)
      1 => {
        scenarios.wait(500ms)
        _ = created(sample(ida, placed, 1))
      }
      else => {
        scenarios.wait(1.5s)
        report = gus.get("/owed")
        expect report.json_at("items.0.contracts.0.has_ended") == "true"
        expect report.json_at("items.0.amount") == "0.00"
      }
    })
  })
}
