import keys
import tasks
import server/scenarios
import ./scenes { fake_keys, join, new_apiary, new_quarantine, refusal, with_server }

with scenarios
with Keys, keys.KeyChecks = fake_keys()

test "only inspectors declare and lift quarantines" {
  with_server(() => {
    (ann, ida, ivo) = (join("ann", :beekeeper), join("ida", :inspector), join("ivo", :inspector))
    yard = new_apiary(ann, "Ridge")
    id = new_quarantine(ida, yard)
    for other in [ann, join("gus", :grower)] {
      expect other.post("/apiaries/{yard}/quarantines", `{"reason":"Mites"}`).status() == 403
      expect other.post("/quarantines/{id}/lift", "").status() == 403
    }

    expect ida.post("/apiaries/99/quarantines", `{"reason":"Mites"}`).status() == 404
    expect ivo.post("/quarantines/{id}/lift", "").int_at("lifted_by") == 3
    expect refusal(ida.post("/quarantines/{id}/lift", "")) == "already_lifted"
  })
}

test "a quarantine is shown to the apiary's beekeeper and to inspectors" {
  with_server(() => {
    (ann, ida) = (join("ann", :beekeeper), join("ida", :inspector))
    _ = new_quarantine(ida, new_apiary(ann, "Ridge"))
    for viewer in [ann, ida] {
      expect viewer.get("/quarantines").text_at("items.0.reason") == "Foulbrood"
      expect viewer.get("/quarantines").json_at("items.0.lifted_at") == "null"
    }

    for stranger in [join("bo", :beekeeper), join("gus", :grower)] {
      expect stranger.get("/quarantines").int_at("items.size") == 0
    }
  })
}

test "of two lifts that are sent at once, one is taken and stays on record" {
  with_server(() => {
    inspectors = [join("ida", :inspector), join("ivo", :inspector)]
    id = new_quarantine(inspectors[0], new_apiary(join("ann", :beekeeper), "Ridge"))
    replies = tasks.map_index(2, i => inspectors[i].post("/quarantines/{id}/lift", ""))
    winner = if replies[0].status() == 200 { 0 } else { 1 }
    expect replies[winner].status() == 200 and refusal(replies[1 - winner]) == "already_lifted"
    expect inspectors[0].get("/quarantines").json_at("items.0") == replies[winner].body
  })
}
