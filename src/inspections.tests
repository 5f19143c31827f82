import keys
import server/scenarios
import ./scenes {
  created, fake_keys, join, new_contract, new_yard, pass_days, refusal, sample, with_server,
}

with scenarios
with Keys, keys.KeyChecks = fake_keys()

test "a hive's inspections are all kept, and seen by its beekeeper, its grower and inspectors" {
  with_server(() => {
    (ann, gus, ida) = (new_yard("ann"), join("gus", :grower), join("ida", :inspector))
    contract = new_contract(gus)
    placed = created(ann.place(contract, ann.hives[1]))
    expect gus.get("/contracts/{contract}/placements").json_at("items.0.latest_frames") == "null"
    expect sample(ida, placed, 9).int_at("hive_id") == ann.hives[1]
    expect sample(ida, placed, 6).int_at("inspector_id") == 3

    path = "/placements/{placed}/inspections"
    for viewer in [ann.keeper, gus, ida] {
      listed = viewer.get(path)
      expect listed.int_at("items.0.frames") == 9 and listed.int_at("items.1.frames") == 6
      expect viewer.get("/contracts/{contract}/placements").int_at("items.0.latest_frames") == 6
    }

    expect join("bo", :beekeeper).get(path).status() == 404
    expect join("gil", :grower).get(path).status() == 404
  })
}

test "only an inspector inspects, and only until the contract ends" {
  with_server(() => {
    (ann, gus, ida) = (new_yard("ann"), join("gus", :grower), join("ida", :inspector))
    placed = created(ann.place(new_contract(gus), ann.hives[0]))
    expect sample(ann.keeper, placed, 9).status() == 403 and sample(gus, placed, 1).status() == 403
    expect sample(ida, placed, -1).status() == 400 and sample(ida, placed, 101).status() == 400
    expect sample(ida, placed + 1, 5).status() == 404

    pass_days(2)
    expect sample(ida, placed, 0).status() == 201
    pass_days(1)
    expect refusal(sample(ida, placed, 9)) == "ended"
  })
}
