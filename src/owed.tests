import keys
import server/scenarios
import ./scenes {
  created, fake_keys, join, new_contract, new_quarantine, new_yard, pass_days, sample, terms,
  with_server,
}

with scenarios
with Keys, keys.KeyChecks = fake_keys()

// The usual bands are 100.50 from 4 frames, 150 from 6 and 200 from 8.

test "each beekeeper has their own average on each contract, and one total" {
  with_server(() => {
    (ann, bo) = (new_yard("ann"), new_yard("bo"))
    (gus, gil, ida) = (join("gus", :grower), join("gil", :grower), join("ida", :inspector))
    (almonds, pears, gils) = (new_contract(gus), new_contract(gus), new_contract(gil))
    strong = created(sample(ida, created(ann.place(almonds, ann.hives[0])), 9))
    _ = created(ann.place(almonds, ann.hives[1]))
    _ = created(sample(ida, created(bo.place(almonds, bo.hives[0])), 3))
    _ = created(sample(ida, created(ann.place(pears, ann.hives[2])), 5))
    _ = created(ann.place(gils, ann.hives[3]))

    owed = gus.get("/owed")
    expect owed.int_at("items.size") == 2
    expect owed.text_at("items.0.name") == "ann" and owed.json_at("items.0.amount") == "500.50"
    expect owed.json_at("items.0.contracts.0.amount") == "400.00"
    expect owed.int_at("items.0.contracts.0.inspections.size") == 1
    expect owed.int_at("items.0.contracts.0.inspections.0.id") == strong
    expect owed.json_at("items.0.contracts.1.band") == `{"min_frames":4,"rate":100.50}`
    expect owed.json_at("items.1.amount") == "0.00"
    expect owed.text_at("items.1.contracts.0.status") == "below_bands"

    expect gus.get("/owed?contract_id={pears}").json_at("items.0.amount") == "100.50"
    expect gus.get("/owed?contract_id={gils}").int_at("items.size") == 0
    next = gus.get("/owed?limit=1").text_at("next")
    expect gus.get("/owed?after={next}").text_at("items.0.name") == "bo"

    expect gil.get("/owed").text_at("items.0.contracts.0.status") == "unsampled"
    expect ann.keeper.get("/owed").status() == 403 and ida.get("/owed").status() == 403
  })
}

test "equally strong hives are paid by the bands of their own contracts" {
  with_server(() => {
    (ann, gus, ida) = (new_yard("ann"), join("gus", :grower), join("ida", :inspector))
    offers = [
      terms(),
      terms(bands: `[{"min_frames":2,"rate":70.25},{"min_frames":7,"rate":300}]`, min_frames: 9),
      terms(bands: `[{"min_frames":7,"rate":500}]`, min_frames: 1),
    ]

    for at, body in offers {
      contract = created(gus.post("/contracts", body))
      _ = created(sample(ida, created(ann.place(contract, ann.hives[at])), 6))
    }

    // A contract's minimum only says which hives may be replaced, and not which are paid.
    owed = gus.get("/owed")
    for at, amount in ["150.00", "70.25", "0.00"] {
      expect owed.json_at("items.0.contracts.{at}.amount") == amount
    }

    expect owed.json_at("items.0.amount") == "220.25"
  })
}

test "a pair is paid as one hive, and its weak original counts until the other is inspected" {
  with_server(() => {
    (ann, gus, ida) = (new_yard("ann"), join("gus", :grower), join("ida", :inspector))
    contract = new_contract(gus)
    _ = created(sample(ida, created(ann.place(contract, ann.hives[0])), 9))
    weak = created(ann.place(contract, ann.hives[1]))
    for frames in [8, 2] { _ = created(sample(ida, weak, frames)) }
    before = gus.get("/owed")
    expect before.json_at("items.0.contracts.0.average_frames") == "5.50"
    expect before.json_at("items.0.amount") == "201.00"

    replacement = created(ann.replace(weak, ann.hives[2]))
    expect gus.get("/owed").body == before.body

    _ = created(sample(ida, replacement, 7))
    after = gus.get("/owed")
    expect after.int_at("items.0.contracts.0.hives") == 2
    expect after.int_at("items.0.contracts.0.inspections.size") == 2
    expect after.int_at("items.0.contracts.0.inspections.1.placement_id") == replacement
    expect after.json_at("items.0.amount") == "400.00"
  })
}

test "a hive is still paid after a quarantine begins, and after its contract ends" {
  with_server(() => {
    (ann, gus, ida) = (new_yard("ann"), join("gus", :grower), join("ida", :inspector))
    _ = created(sample(ida, created(ann.place(new_contract(gus), ann.hives[0])), 6))
    _ = new_quarantine(ida, ann.apiary)
    pass_days(2)
    expect gus.get("/owed").json_at("items.0.contracts.0.has_ended") == "false"
    pass_days(1)
    expect gus.get("/owed").json_at("items.0.contracts.0.has_ended") == "true"
    expect gus.get("/owed").json_at("items.0.amount") == "150.00"
  })
}
