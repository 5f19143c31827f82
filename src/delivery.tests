// A contract's `deliver_by` is the last day on which a new slot can be filled.
import keys
import tasks
import server/scenarios
import ./scenes {
  created, fake_keys, join, new_quarantine, new_yard, refusal, sample, set_clock, spring_terms,
  with_server,
}

with scenarios
with Keys, keys.KeyChecks = fake_keys()

test "deliver_by is one of the contract's days, and each reply shows it" {
  with_server(() => {
    gus = join("gus", :grower)
    for day in ["2027-01-31", "2027-03-16", "2027-02-30", ""] {
      expect gus.post("/contracts", spring_terms(40, day)).status() == 400
    }

    for at, day in ["2027-02-01", "2027-03-15"] {
      offered = gus.post("/contracts", spring_terms(40, day))
      expect offered.text_at("deliver_by") == day
      expect gus.get("/contracts/{created(offered)}").text_at("deliver_by") == day
      expect gus.get("/contracts").text_at("items.{at}.deliver_by") == day
    }
  })
}

test "a contract that's sent without deliver_by takes a placement on its last day" {
  with_server(() => {
    (ann, gus) = (new_yard("ann"), join("gus", :grower))
    offered = gus.post("/contracts", spring_terms(40))
    expect offered.text_at("deliver_by") == "2027-03-15"

    set_clock("2027-03-15T23:59:59")
    expect ann.place(created(offered), ann.hives[0]).status() == 201
  })
}

test "no slot is filled after deliver_by, though replacements and inspections go on" {
  with_server(() => {
    (ann, gus, ida) = (new_yard("ann"), join("gus", :grower), join("ida", :inspector))
    contract = created(gus.post("/contracts", spring_terms(40, "2027-02-10")))
    set_clock("2027-02-05T12:00:00")
    _ = created(sample(ida, created(ann.place(contract, ann.hives[0])), 9))
    set_clock("2027-02-10T23:59:59")
    second = created(ann.place(contract, ann.hives[1]))
    set_clock("2027-02-11T00:00:00")
    expect refusal(ann.place(contract, ann.hives[2])) == "delivery_closed"
    expect gus.get("/owed").json_at("items.0.amount") == "391.00"

    set_clock("2027-02-20T12:00:00")
    _ = created(sample(ida, second, 2))
    replacement = created(ann.replace(second, ann.hives[2]))
    expect gus.get("/owed").json_at("items.0.contracts.0.average_frames") == "5.50"
    expect gus.get("/owed").json_at("items.0.amount") == "300.00"
    _ = created(sample(ida, replacement, 8))
    expect gus.get("/owed").json_at("items.0.amount") == "391.00"

    set_clock("2027-03-16T00:00:00")
    expect refusal(ann.place(contract, ann.hives[3])) == "ended"
  })
}

test "delivery_closed comes ahead of a refusal about the hive or a full contract" {
  with_server(() => {
    (ann, bo, gus) = (new_yard("ann"), new_yard("bo"), join("gus", :grower))
    contract = created(gus.post("/contracts", spring_terms(1, "2027-03-01")))
    _ = created(ann.place(contract, ann.hives[0]))
    _ = created(ann.place(created(gus.post("/contracts", spring_terms(1))), ann.hives[1]))
    _ = new_quarantine(join("ida", :inspector), bo.apiary)
    offers = [(ann, 0), (ann, 1), (ann, 2), (bo, 0)]
    expect offers.map(((yard, at)) => refusal(yard.place(contract, yard.hives[at])))
      == ["hive_already_used", "hive_in_use", "contract_full", "apiary_quarantined"]

    set_clock("2027-03-02T00:00:00")
    for (yard, at) in offers {
      expect refusal(yard.place(contract, yard.hives[at])) == "delivery_closed"
    }
  })
}

test "hives that queue for a contract at the end of deliver_by aren't placed after it" {
  with_server(() => {
    (ann, gus) = (join("ann", :beekeeper), join("gus", :grower))
    yards = List.filled_by(3, i => scenes.add_yard(ann, "yard {i}"))
    contract = created(gus.post("/contracts", spring_terms(40, "2027-03-01")))
    set_clock("2027-03-01T23:59:59.800")
    replies = tasks.map_index(12, i => yards[i / 4].place(contract, yards[i / 4].hives[i % 4]))
    for reply in replies {
      if reply.status() == 201 {
        expect reply.text_at("placed_at").starts_with("2027-03-01")
      } else {
        expect refusal(reply) == "delivery_closed"
      }
    }

    // Otherwise the queue has missed midnight.
    expect Set.of(replies.map(reply => reply.status())) == Set.of([201, 409])
  })
}
