// Once a report says that a contract has ended, what's owed on it never changes. These race the
// report with writes from the contract's last moments.
import keys
import tasks
import server/db
import server/scenarios
import server/test_db
import ./scenes {
  created, fake_keys, join, new_contract, new_yard, sample, set_clock, terms, with_server,
}

with scenarios
with Keys, keys.KeyChecks = fake_keys()

// Stands for a slow database. A write that has been accepted can't be saved until this ends, since
// its row refers to an account, or is a placement.
fn hold_up_writes(delay: Duration) {
  with db.Pool = db.new_pool(), db.Db = test_db.of_scene() {
    db.transaction_no_retry(tx => {
      _ = tx.all<Int>("select id from account for update")
      tx.execute("lock table placement in share mode")
      _ = tx.all<Int>("select id from placement for update")
      scenarios.wait(delay)
    })
  }
}

test "an inspection that's saved after midnight is in the first report that says it has ended" {
  with_server(() => {
    (ann, gus, ida) = (new_yard("ann"), join("gus", :grower), join("ida", :inspector))
    placed = created(ann.place(new_contract(gus), ann.hives[0]))
    _ = created(sample(ida, placed, 9))

    set_clock("2027-03-03T23:59:59")
    tasks.each_index(3, i => match i {
      0 => hold_up_writes(2s)
      1 => {
        scenarios.wait(500ms)
        _ = created(sample(ida, placed, 1))
      }
      else => {
        scenarios.wait(1.5s)
        report = gus.get("/owed")
        expect report.json_at("items.0.contracts.0.has_ended") == "true"
        expect report.json_at("items.0.amount") == "0.00"
      }
    })
  })
}

type Write = placement | inspection | cancellation | void

test "no report that says a contract has ended ever changes" {
  set_time_limit(2m)
  (write, delay) = (each(Write.all), each(0ms, 400ms))
  with_server(() => {
    (ann, bo) = (new_yard("ann"), new_yard("bo"))
    (gus, ida) = (join("gus", :grower), join("ida", :inspector))
    var statuses = List<Int>()

    // Each day has a contract of its own, and a write that's sent this long before it ends.
    for at, lead in [150ms, 60ms, 50ms, 40ms, 30ms, 20ms, 0ms] {
      day = "2027-03-0{at + 1}"
      contract = created(gus.post("/contracts", terms(4, day, day)))
      _ = created(ann.place(contract, ann.hives[0]))
      placed = created(bo.place(contract, bo.hives[0]))
      strong = created(sample(ida, placed, 9))
      mistake = created(bo.place(contract, bo.hives[2]))

      // The reports are asked for on both sides of midnight, since one takes a while to read.
      path = "/owed?contract_id={contract}"
      set_clock("{day}T23:59:59.800")
      (_, written, reports) = tasks.all(
        () => hold_up_writes(delay),
        () => {
          scenarios.wait(200ms - lead)
          match write {
            :placement => bo.place(contract, bo.hives[1])
            :inspection => sample(ida, placed, 1)
            :cancellation => bo.cancel(mistake)
            :void => scenes.void(ida, strong)
          }
        },
        () => tasks.map([140ms, 160ms, 180ms, 200ms, 220ms], pause => {
          scenarios.wait(pause)
          gus.get(path)
        }),
      )

      settled = gus.get(path)
      expect reports[4].json_at("items.1.contracts.0.has_ended") == "true"
      for report in reports {
        if report.contains(`"has_ended":true`) { expect report.body == settled.body }
      }

      statuses.push(written.status())
    }

    // Otherwise the leads have missed the moment that matters.
    success = if write is :cancellation | :void { 200 } else { 201 }
    expect Set.of(statuses) == Set.of([success, 409])
  })
}

test "a booking's slots go to nobody else until midnight, and none draws on it afterward" {
  with_server(() => {
    market = scenes.new_market(4)
    booking = market.agree(market.ann, 4, "2027-02-05")
    set_clock("2027-02-05T23:59:59.750")
    replies = tasks.map_index(8, i => {
      scenarios.wait(60ms * i)
      market.place(if i % 2 == 0 { market.ann } else { market.bo }, i / 2)
    })

    var drawn = 0
    for i, reply in replies {
      if reply.status() != 201 {
        code = scenes.refusal(reply)
        expect code == "contract_full" or (i % 2 == 1 and code == "slots_reserved")
      } else if reply.text_at("placed_at").starts_with("2027-02-05") {
        expect i % 2 == 0 and reply.int_at("booking_id") == booking
        drawn += 1
      } else {
        expect reply.json_at("booking_id") == "null"
      }
    }

    expect market.shown(booking, "delivered") == "{drawn}" and market.placed_and_held() == (4, 0)

    // Otherwise the queue has missed midnight.
    expect 0 < drawn < 4
  })
}
