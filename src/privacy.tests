// Each scene is played twice, with one private fact changed. Whatever an outsider then asks for or
// tries has to get the same reply in both.
import keys
import server/scenarios
import server/two_worlds
import ./scenes { created, fake_keys, join, new_contract, new_yard, sample, terms, with_server }

with scenarios
with Keys, keys.KeyChecks = fake_keys()

test "a hive's strength is hidden from other growers, and other beekeepers on its contract" {
  set_time_limit(5m)
  two_worlds.run(with_server, worlds => {
    (ann, bo, ida) = (new_yard("ann"), new_yard("bo"), join("ida", :inspector))
    (gus, gil) = (join("gus", :grower), join("gil", :grower))
    contract = new_contract(gus)
    placed = created(ann.place(contract, ann.hives[0]))
    _ = created(sample(ida, created(bo.place(contract, bo.hives[0])), 1))
    _ = created(sample(ida, created(ann.place(new_contract(gil), ann.hives[1])), 6))

    _ = worlds.secretly_either(
      owner: gus,
      outsiders: [bo.keeper, gil],
      () => sample(ida, placed, 2),
      () => sample(ida, placed, 9),
    )

    expect bo.replace(placed, bo.hives[1]).status() == 404
    expect bo.cancel(placed).status() == 404
    expect gil.post("/placements/{placed}/cancel", "").status() == 403
  })
}

test "a grower isn't shown how a hive that they rent did for another grower" {
  set_time_limit(5m)
  two_worlds.run(with_server, worlds => {
    (ann, ida) = (new_yard("ann"), join("ida", :inspector))
    (gus, gil) = (join("gus", :grower), join("gil", :grower))
    contract = new_contract(gus)
    weak = created(ann.place(contract, ann.hives[0]))
    _ = worlds.secretly_either(
      owner: gus,
      outsiders: [gil],
      () => sample(ida, weak, 1),
      () => sample(ida, weak, 3),
    )

    _ = created(ann.replace(weak, ann.hives[1]))
    _ = created(ann.place(new_contract(gil), ann.hives[0]))
    expect gil.delete("/contracts/{contract}").status() == 404
  })
}

test "a grower's rates, and so what they owe, are hidden from another grower" {
  set_time_limit(5m)
  two_worlds.run(with_server, worlds => {
    (ann, ida) = (new_yard("ann"), join("ida", :inspector))
    (gus, gil) = (join("gus", :grower), join("gil", :grower))
    offered = worlds.secretly_either(
      owner: gus,
      outsiders: [gil],
      () => gus.post("/contracts", terms(bands: `[{"min_frames":4,"rate":120}]`)),
      () => gus.post("/contracts", terms(bands: `[{"min_frames":5,"rate":340}]`)),
    )

    contract = created(offered)
    _ = created(sample(ida, created(ann.place(contract, ann.hives[0])), 6))
    _ = created(sample(ida, created(ann.place(new_contract(gil), ann.hives[1])), 6))
    expect gil.delete("/contracts/{contract}").status() == 404
  })
}

test "a quarantine's reason is hidden from growers and from other beekeepers" {
  set_time_limit(5m)
  two_worlds.run(with_server, worlds => {
    (ann, bo) = (new_yard("ann"), new_yard("bo"))
    (gus, ida) = (join("gus", :grower), join("ida", :inspector))
    contract = new_contract(gus)
    placed = created(ann.place(contract, ann.hives[0]))
    _ = created(bo.place(contract, bo.hives[0]))

    path = "/apiaries/{ann.apiary}/quarantines"
    _ = worlds.secretly_either(
      owner: ann.keeper,
      outsiders: [gus, bo.keeper],
      () => ida.post(path, `{"reason":"Foulbrood"}`),
      () => ida.post(path, `{"reason":"Mites"}`),
    )

    expect bo.replace(placed, bo.hives[1]).status() == 404
    expect bo.cancel(placed).status() == 404
    expect gus.post("/placements/{placed}/replacement", `{"hive_id":2}`).status() == 403
  })
}

test "where a rented hive is moved to is hidden from its grower and from other beekeepers" {
  set_time_limit(5m)
  two_worlds.run(with_server, worlds => {
    (ann, bo, gus) = (new_yard("ann"), new_yard("bo"), join("gus", :grower))
    placed = created(ann.place(new_contract(gus), ann.hives[0]))
    creek = scenes.new_apiary(ann.keeper, "Creek")
    _ = scenes.new_quarantine(join("ida", :inspector), creek)
    _ = worlds.secretly_either(
      owner: ann.keeper,
      outsiders: [gus, bo.keeper],
      () => scenes.move_hive(ann.keeper, ann.hives[0], ann.apiary),
      () => scenes.move_hive(ann.keeper, ann.hives[0], creek),
    )

    expect scenes.move_hive(bo.keeper, ann.hives[0], bo.apiary).status() == 404
    expect bo.replace(placed, bo.hives[1]).status() == 404
    expect gus.post("/placements/{placed}/replacement", `{"hive_id":2}`).status() == 403
  })
}

test "a beekeeper who was never booked can't tell a booked_only contract from none" {
  set_time_limit(5m)
  two_worlds.run(with_server, worlds => {
    (bo, gus) = (new_yard("bo"), join("gus", :grower))
    open = new_contract(gus)
    _ = created(scenes.book(gus, open, bo.keeper_id, 1))
    _ = worlds.secretly(
      owner: gus,
      outsiders: [bo.keeper],
      () => gus.post("/contracts", scenes.booked_only(terms())),
    )

    expect bo.keeper.get("/contracts/{open + 1}").status() == 404
    expect bo.keeper.get("/contracts/{open + 1}/placements").status() == 404
    expect bo.place(open + 1, bo.hives[0]).status() == 404
    expect bo.replace(created(bo.place(open, bo.hives[0])), bo.hives[1]).status() == 409
  })
}
