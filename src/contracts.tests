import keys
import tasks
import server/scenarios
import ./scenes { created, fake_keys, join, new_contract, new_yard, refusal, terms, with_server }

with scenarios
with Keys, keys.KeyChecks = fake_keys()

test "a contract is shown to beekeepers and inspectors, but not to other growers" {
  with_server(() => {
    (gus, gil) = (join("gus", :grower), join("gil", :grower))
    id = new_contract(gus, hive_count: 40)
    for viewer in [gus, join("ann", :beekeeper), join("ida", :inspector)] {
      expect viewer.get("/contracts").int_at("items.0.hive_count") == 40

      shown = viewer.get("/contracts/{id}")
      expect shown.text_at("ends_on") == "2027-03-03"
      expect shown.json_at("bands.0") == `{"min_frames":4,"rate":100.50}`
      expect shown.int_at("bands.size") == 3
    }

    expect gil.get("/contracts").int_at("items.size") == 0
    expect gil.get("/contracts/{id}").status() == 404
  })
}

test "only a grower offers a contract" {
  with_server(() => {
    expect join("ann", :beekeeper).post("/contracts", terms()).status() == 403
    expect join("ida", :inspector).post("/contracts", terms()).status() == 403
  })
}

test "terms that make no sense are refused" {
  with_server(() => {
    gus = join("gus", :grower)
    bad_terms = [
      terms(hive_count: 0),
      terms(starts_on: "2027-03-04"),
      terms(starts_on: "2027-02-30"),
      terms(starts_on: "0000-01-01", ends_on: "0000-02-01"),
      terms(bands: "[]"),
      terms(bands: `[{"min_frames":4,"rate":1},{"min_frames":4,"rate":2}]`),
      terms(bands: `[{"min_frames":-1,"rate":1}]`),
      terms(bands: `[{"min_frames":4,"rate":-1}]`),
      terms(bands: `[{"min_frames":4,"rate":1.005}]`),
      terms(bands: `[{"min_frames":4,"rate":1000000.01}]`),
    ]

    for body in bad_terms { expect gus.post("/contracts", body).status() == 400 }
    expect gus.get("/contracts").int_at("items.size") == 0
  })
}

test "a contract may be in the year 1, and a rate may be anything from 0 to 1,000,000" {
  with_server(() => {
    gus = join("gus", :grower)
    extremes = [
      terms(starts_on: "0001-01-01", ends_on: "0001-02-01"),
      terms(bands: `[{"min_frames":4,"rate":0}]`),
      terms(bands: `[{"min_frames":4,"rate":1000000}]`),
    ]

    for body in extremes { expect gus.post("/contracts", body).status() == 201 }
  })
}

test "a contract ends no more than 365 days after it starts" {
  with_server(() => {
    gus = join("gus", :grower)
    for ends_on in ["2028-02-02", "2072-03-15"] {
      expect gus.post("/contracts", terms(3, "2027-02-01", ends_on)).status() == 400
    }

    // With a leap day, a year is 366 days.
    expect gus.post("/contracts", terms(3, "2028-02-01", "2029-02-01")).status() == 400
    expect gus.get("/contracts").int_at("items.size") == 0

    expect gus.post("/contracts", terms(3, "2027-02-01", "2028-02-01")).status() == 201
    expect gus.post("/contracts", terms(3, "2028-02-01", "2029-01-31")).status() == 201
  })
}

test "a grower can withdraw their contract until a hive is placed on it" {
  with_server(() => {
    (ann, gus) = (new_yard("ann"), join("gus", :grower))
    (mistake, taken) = (new_contract(gus), new_contract(gus))
    expect join("gil", :grower).delete("/contracts/{mistake}").status() == 404
    expect gus.delete("/contracts/{mistake}").status() == 204
    expect ann.place(mistake, ann.hives[0]).status() == 404

    _ = created(ann.place(taken, ann.hives[0]))
    expect refusal(gus.delete("/contracts/{taken}")) == "has_placements"
  })
}

test "of a withdrawal and a placement that are sent at once, one is taken" {
  with_server(() => {
    (ann, gus) = (new_yard("ann"), join("gus", :grower))
    id = new_contract(gus)
    statuses = tasks.map_index(2, i => {
      reply = if i == 0 { ann.place(id, ann.hives[0]) } else { gus.delete("/contracts/{id}") }
      reply.status()
    })

    expect statuses == [201, 409] or statuses == [404, 204]
  })
}
