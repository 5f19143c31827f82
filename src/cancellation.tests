// A beekeeper can cancel a mistaken placement, which then stays on record but counts for nothing.
import keys
import server/scenarios
import ./scenes {
  created, fake_keys, join, new_quarantine, new_yard, refusal, sample, set_clock, spring_terms,
  with_server,
}

with scenarios
with Keys, keys.KeyChecks = fake_keys()

test "a cancelled placement stays in the list, but frees its slot and its hive, and isn't paid" {
  with_server(() => {
    (ann, bo) = (new_yard("ann"), new_yard("bo"))
    (gus, gil, ida) = (join("gus", :grower), join("gil", :grower), join("ida", :inspector))
    contract = created(gus.post("/contracts", spring_terms(3)))
    set_clock("2027-02-05T12:00:00")
    placed = List.filled_by(3, at => created(ann.place(contract, ann.hives[at])))
    _ = created(sample(ida, placed[0], 9))
    expect gus.get("/owed").json_at("items.0.amount") == "586.50"

    path = "/contracts/{contract}/placements"
    before = gus.get(path)
    set_clock("2027-02-05T13:00:00")
    cancelled = ann.cancel(placed[1])
    expect cancelled.status() == 200
    expect cancelled.text_at("cancelled_at").starts_with("2027-02-05T13:00:00")
    expect gus.get("/contracts/{contract}").int_at("hives_placed") == 2
    expect gus.get("/owed").json_at("items.0.amount") == "391.00"

    // Nothing else in the list has changed.
    listed = gus.get(path)
    expect ann.keeper.get(path).json_at("items.1") == cancelled.body
    expect listed.json_at("items.1")
      == cancelled.body.replace("\"current_apiary_id\":{ann.apiary}", `"current_apiary_id":null`)
    expect listed.body.replace(cancelled.json_at("cancelled_at"), "null") == before.body
    expect listed.json_at("items.0.cancelled_at") == "null"
    expect listed.json_at("items.2.cancelled_at") == "null"

    expect bo.place(contract, bo.hives[0]).int_at("slot") == 2
    expect refusal(bo.place(contract, bo.hives[1])) == "contract_full"
    _ = created(ann.place(created(gil.post("/contracts", spring_terms(3))), ann.hives[1]))

    expect refusal(ann.cancel(placed[1])) == "already_cancelled"
    expect refusal(sample(ida, placed[1], 9)) == "already_cancelled"
    expect refusal(ann.replace(placed[1], ann.hives[3])) == "already_cancelled"
    expect refusal(ann.cancel(placed[0])) == "already_inspected"
    expect bo.cancel(placed[2]).status() == 404
    for other in [gus, ida, scenes.admin()] {
      expect other.post("/placements/{placed[2]}/cancel", "").status() == 403
    }

    // The clock has moved on a little since noon, so this goes by the placement's own time.
    set_clock(listed.text_at("items.2.placed_at").replace("02-05", "02-06").trim_suffix("Z"))
    expect refusal(ann.cancel(placed[2])) == "too_late"
    expect refusal(ann.cancel(placed[1])) == "already_cancelled"
    expect refusal(ann.cancel(placed[0])) == "already_inspected"
  })
}

test "a contract with only cancelled placements owes nobody, but can't be withdrawn" {
  with_server(() => {
    (ann, gus) = (new_yard("ann"), join("gus", :grower))
    contract = created(gus.post("/contracts", spring_terms(3)))
    expect ann.cancel(created(ann.place(contract, ann.hives[0]))).status() == 200
    expect gus.get("/owed").int_at("items.size") == 0
    expect gus.get("/contracts/{contract}").int_at("hives_placed") == 0
    expect refusal(gus.delete("/contracts/{contract}")) == "has_placements"

    again = ann.place(contract, ann.hives[0])
    expect again.int_at("slot") == 1
    _ = new_quarantine(join("ida", :inspector), ann.apiary)
    expect ann.cancel(created(again)).status() == 200
    expect refusal(ann.place(contract, ann.hives[0])) == "apiary_quarantined"
  })
}

test "a beekeeper is only listed as owed on contracts where they have an uncancelled placement" {
  with_server(() => {
    (ann, bo, gus) = (new_yard("ann"), new_yard("bo"), join("gus", :grower))
    (wrong, right) = (scenes.new_contract(gus), scenes.new_contract(gus))
    expect ann.cancel(created(ann.place(wrong, ann.hives[0]))).status() == 200
    _ = created(bo.place(wrong, bo.hives[0]))
    expect gus.get("/owed?limit=1").text_at("items.0.name") == "bo"

    _ = created(ann.place(right, ann.hives[0]))
    owed = gus.get("/owed")
    expect owed.int_at("items.0.contracts.size") == 1
    expect owed.int_at("items.0.contracts.0.contract_id") == right
    expect gus.get("/owed?contract_id={wrong}").int_at("items.size") == 1
  })
}

test "a placement on the last day can't be cancelled once the contract has ended" {
  with_server(() => {
    (ann, gus, ida) = (new_yard("ann"), join("gus", :grower), join("ida", :inspector))
    contract = created(gus.post("/contracts", spring_terms(3)))
    set_clock("2027-03-15T23:00:00")
    placed = List.filled_by(3, at => created(ann.place(contract, ann.hives[at])))
    _ = created(sample(ida, placed[1], 9))
    set_clock("2027-03-15T23:59:59")
    expect ann.cancel(placed[2]).status() == 200

    set_clock("2027-03-16T00:30:00")
    for id in placed { expect refusal(ann.cancel(id)) == "ended" }
    expect refusal(sample(ida, placed[2], 9)) == "ended"
    expect refusal(ann.replace(placed[2], ann.hives[3])) == "ended"
    expect gus.get("/owed").json_at("items.0.amount") == "391.00"
  })
}

test "a cancelled hive can serve as a replacement, and neither of that pair can be cancelled" {
  with_server(() => {
    (ann, gus, ida) = (new_yard("ann"), join("gus", :grower), join("ida", :inspector))
    contract = created(gus.post("/contracts", spring_terms(3)))
    set_clock("2027-02-05T12:00:00")
    weak = created(ann.place(contract, ann.hives[0]))
    expect ann.cancel(created(ann.place(contract, ann.hives[1]))).status() == 200
    _ = created(sample(ida, weak, 0))
    replacement = created(ann.replace(weak, ann.hives[1]))

    set_clock("2027-02-05T13:00:00")
    expect refusal(ann.cancel(replacement)) == "is_replacement"
    expect refusal(ann.cancel(weak)) == "already_inspected"
    _ = created(sample(ida, replacement, 9))
    expect refusal(ann.cancel(replacement)) == "is_replacement"
  })
}

test "free slots are filled from the lowest, and not at all after deliver_by" {
  with_server(() => {
    (ann, bo, gus) = (new_yard("ann"), new_yard("bo"), join("gus", :grower))
    contract = created(gus.post("/contracts", spring_terms(9, "2027-02-05")))
    set_clock("2027-02-05T12:00:00")
    placed = List.filled_by(4, at => created(ann.place(contract, ann.hives[at])))
    for at in [3, 0, 2] { expect ann.cancel(placed[at]).status() == 200 }

    // A slot that's emptied twice is still one slot.
    expect ann.cancel(created(ann.place(contract, ann.hives[0]))).status() == 200
    expect gus.get("/contracts/{contract}").int_at("hives_placed") == 1
    expect bo.hives.map(hive => bo.place(contract, hive).int_at("slot")) == [1, 3, 4, 5]

    set_clock("2027-02-06T11:59:59")
    expect ann.cancel(placed[1]).status() == 200
    expect refusal(ann.place(contract, ann.hives[1])) == "delivery_closed"
    expect gus.get("/contracts/{contract}").int_at("hives_placed") == 4
  })
}
