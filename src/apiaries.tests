import keys
import server/scenarios
import ./scenes { fake_keys, join, new_apiary, new_hive, refusal, with_server }

with scenarios
with Keys, keys.KeyChecks = fake_keys()

test "an apiary and its hives are seen by their beekeeper and by inspectors" {
  with_server(() => {
    (ann, ida) = (join("ann", :beekeeper), join("ida", :inspector))
    yard = new_apiary(ann, "Ridge")
    _ = new_hive(ann, yard, "A1")
    for viewer in [ann, ida] {
      expect viewer.get("/apiaries").text_at("items.0.name") == "Ridge"
      expect viewer.get("/apiaries/{yard}/hives").text_at("items.0.tag") == "A1"
    }

    for stranger in [join("bo", :beekeeper), join("gus", :grower)] {
      expect stranger.get("/apiaries").int_at("items.size") == 0
      expect stranger.get("/apiaries/{yard}/hives").status() == 404
    }
  })
}

test "only its own beekeeper adds a hive to an apiary" {
  with_server(() => {
    path = "/apiaries/{new_apiary(join("ann", :beekeeper), "Ridge")}/hives"
    expect join("bo", :beekeeper).post(path, `{"tag":"B1"}`).status() == 404
    expect join("ida", :inspector).post(path, `{"tag":"B1"}`).status() == 403
  })
}

test "a beekeeper can't register a hive again under another apiary" {
  with_server(() => {
    (ann, bo) = (join("ann", :beekeeper), join("bo", :beekeeper))
    _ = new_hive(ann, new_apiary(ann, "Ridge"), "A1")
    _ = new_hive(bo, new_apiary(bo, "Ridge"), "A1")
    expect refusal(ann.post("/apiaries", `{"name":"Ridge"}`)) == "name_taken"

    creek = new_apiary(ann, "Creek")
    expect refusal(ann.post("/apiaries/{creek}/hives", `{"tag":"A1"}`)) == "tag_taken"
  })
}
