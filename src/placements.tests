import keys
import tasks
import server/scenarios
import ./scenes {
  created, fake_keys, join, new_contract, new_quarantine, new_yard, refusal, sample, terms,
  with_server,
}

with scenarios
with Keys, keys.KeyChecks = fake_keys()

test "beekeepers share a contract's hive count, and each sees only their own hives on it" {
  with_server(() => {
    (ann, bo, gus) = (new_yard("ann"), new_yard("bo"), join("gus", :grower))
    contract = new_contract(gus, hive_count: 2)
    expect ann.place(contract, ann.hives[0]).text_at("hive_tag") == "ann 0"
    expect refusal(ann.place(contract, ann.hives[0])) == "hive_already_used"
    expect bo.place(contract, ann.hives[1]).status() == 404
    expect bo.place(contract, bo.hives[0]).int_at("slot") == 2
    expect refusal(ann.place(contract, ann.hives[1])) == "contract_full"

    path = "/contracts/{contract}/placements"
    expect gus.get(path).int_at("items.size") == 2
    expect join("ida", :inspector).get(path).int_at("items.size") == 2
    expect bo.keeper.get(path).int_at("items.size") == 1
    expect bo.keeper.get("/contracts/{contract}").int_at("hives_placed") == 2
    expect join("gil", :grower).get(path).status() == 404
    expect gus.post(path, `{"hive_id":1}`).status() == 403
  })
}

test "a hive is placed within a contract's dates, and is free again the day after they end" {
  with_server(() => {
    (ann, gus) = (new_yard("ann"), join("gus", :grower))
    first = new_contract(gus)
    second = created(gus.post("/contracts", terms(starts_on: "2027-03-03", ends_on: "2027-03-09")))
    expect refusal(ann.place(second, ann.hives[0])) == "not_started"
    expect ann.place(first, ann.hives[0]).status() == 201

    scenes.pass_days(2)
    expect ann.place(first, ann.hives[1]).status() == 201
    expect refusal(ann.place(second, ann.hives[0])) == "hive_in_use"

    scenes.pass_days(1)
    expect refusal(ann.place(first, ann.hives[2])) == "ended"
    expect ann.place(second, ann.hives[0]).status() == 201

    // Its first contract has ended, but its second hasn't.
    third = created(gus.post("/contracts", terms(ends_on: "2027-03-05")))
    expect refusal(ann.place(third, ann.hives[0])) == "hive_in_use"
  })
}

test "a quarantined apiary supplies nothing until all of its quarantines are lifted" {
  with_server(() => {
    (ann, gus, ida) = (new_yard("ann"), join("gus", :grower), join("ida", :inspector))
    contract = new_contract(gus)
    expect ann.place(contract, ann.hives[0]).json_at("apiary_is_quarantined") == "false"

    for id in [new_quarantine(ida, ann.apiary), new_quarantine(ida, ann.apiary)] {
      listed = gus.get("/contracts/{contract}/placements")
      expect listed.json_at("items.0.apiary_is_quarantined") == "true"
      expect refusal(ann.place(contract, ann.hives[1])) == "apiary_quarantined"
      expect ida.post("/quarantines/{id}/lift", "").status() == 200
    }

    expect ann.place(contract, ann.hives[1]).status() == 201
  })
}

test "when hives arrive at once, the contract takes exactly its count" {
  with_server(() => {
    yards = [new_yard("ann"), new_yard("bo")]
    contract = new_contract(join("gus", :grower), hive_count: 3)
    replies = tasks.map_index(6, i => yards[i % 2].place(contract, yards[i % 2].hives[i / 2]))
    expect replies.count(reply => reply.status() == 201) == 3
    expect replies.all(reply => reply.status() == 201 or refusal(reply) == "contract_full")
  })
}

test "a hive that's sent to two contracts at once goes to one" {
  with_server(() => {
    (ann, gus) = (new_yard("ann"), join("gus", :grower))
    offers = [new_contract(gus), new_contract(gus)]
    replies = tasks.map_index(2, i => ann.place(offers[i], ann.hives[0]))
    expect replies.count(reply => reply.status() == 201) == 1
    expect replies.all(reply => reply.status() == 201 or refusal(reply) == "hive_in_use")
  })
}

test "a weak hive is replaced once, and its replacement never is" {
  with_server(() => {
    (ann, gus, ida) = (new_yard("ann"), join("gus", :grower), join("ida", :inspector))
    contract = new_contract(gus, hive_count: 1)
    weak = created(ann.place(contract, ann.hives[0]))
    _ = created(sample(ida, weak, 3))
    expect refusal(ann.replace(weak, ann.hives[0])) == "hive_already_used"

    replacement = created(ann.replace(weak, ann.hives[1]))
    listed = gus.get("/contracts/{contract}/placements")
    expect listed.int_at("items.0.replaced_by_id") == replacement
    expect listed.int_at("items.1.replaces_id") == weak
    expect gus.get("/contracts/{contract}").int_at("hives_placed") == 1

    _ = created(sample(ida, replacement, 0))
    expect refusal(ann.replace(replacement, ann.hives[2])) == "is_replacement"
    expect refusal(ann.replace(weak, ann.hives[2])) == "already_replaced"
    expect refusal(sample(ida, weak, 9)) == "already_replaced"

    // The weak hive has left the field, and its replacement hasn't.
    other = new_contract(gus)
    expect ann.place(other, ann.hives[0]).status() == 201
    expect refusal(ann.place(other, ann.hives[1])) == "hive_in_use"
  })
}

test "a hive is only replaced by its beekeeper, if its latest inspection is below the minimum" {
  with_server(() => {
    (ann, bo, ida) = (new_yard("ann"), new_yard("bo"), join("ida", :inspector))
    placed = created(ann.place(new_contract(join("gus", :grower)), ann.hives[0]))
    expect refusal(ann.replace(placed, ann.hives[1])) == "not_inspected"

    for frames in [3, 4] { _ = created(sample(ida, placed, frames)) }
    expect refusal(ann.replace(placed, ann.hives[1])) == "not_below_minimum"

    _ = created(sample(ida, placed, 3))
    expect bo.replace(placed, bo.hives[0]).status() == 404
    expect ann.replace(placed, bo.hives[0]).status() == 404
    scenes.pass_days(3)
    expect refusal(ann.replace(placed, ann.hives[1])) == "ended"
  })
}

test "a quarantined apiary's hive can be replaced, but not from that apiary" {
  with_server(() => {
    (ann, ida) = (new_yard("ann"), join("ida", :inspector))
    weak = created(ann.place(new_contract(join("gus", :grower)), ann.hives[0]))
    _ = new_quarantine(ida, ann.apiary)
    _ = created(sample(ida, weak, 1))
    expect refusal(ann.replace(weak, ann.hives[1])) == "apiary_quarantined"

    clean = scenes.new_hive(ann.keeper, scenes.new_apiary(ann.keeper, "Creek"), "C1")
    expect ann.replace(weak, clean).status() == 201
  })
}

test "of several replacements that are sent at once, one is taken" {
  with_server(() => {
    ann = new_yard("ann")
    weak = created(ann.place(new_contract(join("gus", :grower)), ann.hives[0]))
    _ = created(sample(join("ida", :inspector), weak, 1))
    replies = tasks.map_index(3, i => ann.replace(weak, ann.hives[i + 1]))
    expect replies.count(reply => reply.status() == 201) == 1
    expect replies.all(reply => reply.status() == 201 or refusal(reply) == "already_replaced")
  })
}
