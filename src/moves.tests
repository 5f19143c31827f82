// A beekeeper can move a hive to another of their apiaries, and its placements don't follow it.
import keys
import server/scenarios { TestClient }
import ./scenes {
  Yard, created, fake_keys, join, move_hive, new_apiary, new_hive, new_quarantine, origins, refusal,
  sample, with_server,
}

with scenarios
with Keys, keys.KeyChecks = fake_keys()

// Ann has A1 and A2 in Ridge, and A3 in Creek. Bo has B1 in Marsh. Gus has two contracts.
data Farms {
  ann: Yard,
  ridge: Int,
  creek: Int,
  bo: TestClient,
  marsh: Int,
  b1: Int,
  gus: TestClient,
  ida: TestClient,
  first: Int,
  second: Int,
}

fn new_farms() -> Farms {
  scenes.set_clock("2027-02-01T12:00:00")
  (keeper, bo) = (join("Ann", :beekeeper), join("Bo", :beekeeper))
  (gus, ida) = (join("Gus", :grower), join("Ida", :inspector))
  (ridge, creek) = (new_apiary(keeper, "Ridge"), new_apiary(keeper, "Creek"))
  hives: List<Int> = [
    new_hive(keeper, ridge, "A1"),
    new_hive(keeper, ridge, "A2"),
    new_hive(keeper, creek, "A3"),
  ]
  ann = Yard { keeper, keeper_id: 1, apiary: ridge, hives }
  marsh = new_apiary(bo, "Marsh")
  b1 = new_hive(bo, marsh, "B1")
  first = created(gus.post("/contracts", scenes.spring_terms(4)))
  second = created(gus.post("/contracts", scenes.spring_terms(4)))
  Farms { ann, ridge, creek, bo, marsh, b1, gus, ida, first, second }
}

fn Farms.hives(self) -> (Int, Int, Int) { (@ann.hives[0], @ann.hives[1], @ann.hives[2]) }

fn Farms.expect_moved(self, hive: Int, apiary: Int) {
  moved = move_hive(@ann.keeper, hive, apiary)
  expect moved.status() == 200
  expect moved.int_at("id") == hive and moved.int_at("apiary_id") == apiary
}

// Returns the tags in Ridge, Creek and Marsh, which their beekeepers and an inspector all see.
fn Farms.lists(self) -> List<Text> {
  [(@ann.keeper, @ridge), (@ann.keeper, @creek), (@bo, @marsh)].map(((keeper, apiary)) => {
    listed = keeper.get("/apiaries/{apiary}/hives")
    expect @ida.get("/apiaries/{apiary}/hives").body == listed.body
    List.filled_by(listed.int_at("items.size"), at => listed.text_at("items.{at}.tag")).join(" ")
  })
}

test "a hive keeps its id and its tag, and can be moved again or moved back" {
  with_server(() => {
    farms = new_farms()
    (ann, (a1, _, _)) = (farms.ann.keeper, farms.hives())
    for _ in 0..2 {
      moved = move_hive(ann, a1, farms.creek)
      expect moved.status() == 200
      expect moved.body == "\{\"id\":{a1},\"apiary_id\":{farms.creek},\"tag\":\"A1\"}"
      expect farms.lists() == ["A2", "A1 A3", "B1"]
      expect refusal(ann.post("/apiaries/{farms.ridge}/hives", `{"tag":"A1"}`)) == "tag_taken"
    }

    farms.expect_moved(a1, farms.ridge)
    expect farms.lists() == ["A1 A2", "A3", "B1"]
  })
}

test "only its beekeeper moves a hive, and only to an apiary of their own" {
  with_server(() => {
    farms = new_farms()
    (ann, (a1, _, _)) = (farms.ann.keeper, farms.hives())
    for other in [farms.gus, farms.ida, scenes.admin()] {
      expect move_hive(other, a1, farms.creek).status() == 403
    }

    for apiary in [farms.marsh, farms.creek, farms.ridge] {
      expect move_hive(farms.bo, a1, apiary).status() == 404
    }

    for (hive, apiary) in [
      (a1, farms.marsh),
      (a1, 99),
      (farms.b1, farms.creek),
      (99, farms.creek),
    ] {
      expect move_hive(ann, hive, apiary).status() == 404
    }

    for body in ["", `{}`, `{"apiary_id":null}`, `{"apiary_id":"Creek"}`] {
      expect ann.post("/hives/{a1}/move", body).status() == 400
    }

    expect farms.lists() == ["A1 A2", "A3", "B1"]
  })
}

test "a placed hive can be moved, and its placement and what's owed stay as they were" {
  with_server(() => {
    farms = new_farms()
    (ann, gus, (a1, a2, _)) = (farms.ann, farms.gus, farms.hives())
    early = created(ann.place(farms.first, a1))
    farms.expect_moved(a2, farms.creek)
    late = created(ann.place(farms.first, a2))
    expect origins(gus, farms.first) == [farms.ridge, farms.creek]

    _ = created(sample(farms.ida, early, 9))
    _ = created(sample(farms.ida, late, 7))
    (owed, placed) = (gus.get("/owed"), gus.get("/contracts/{farms.first}/placements"))
    expect owed.json_at("items.0.amount") == "391.00"

    farms.expect_moved(a1, farms.creek)
    expect gus.get("/contracts/{farms.first}/placements").body == placed.body
    expect gus.get("/owed").body == owed.body
    expect refusal(ann.place(farms.second, a1)) == "hive_in_use"
  })
}

test "a replacement or a placement that's made after a move shows the new apiary" {
  with_server(() => {
    farms = new_farms()
    (ann, gus, (a1, _, a3)) = (farms.ann, farms.gus, farms.hives())
    weak = created(ann.place(farms.first, a1))
    _ = created(sample(farms.ida, weak, 2))
    farms.expect_moved(a3, farms.ridge)
    replacement = ann.replace(weak, a3)
    expect replacement.int_at("apiary_id") == farms.ridge
    _ = created(sample(farms.ida, created(replacement), 8))
    expect gus.get("/owed").json_at("items.0.amount") == "195.50"

    farms.expect_moved(a1, farms.creek)
    expect ann.place(farms.second, a1).int_at("apiary_id") == farms.creek
    expect origins(gus, farms.first) == [farms.ridge, farms.ridge]
    expect origins(gus, farms.second) == [farms.creek]
  })
}

test "a move that's repeated under its key gets its first reply, and isn't made again" {
  with_server(() => {
    farms = new_farms()
    (retrying, (a1, _, _)) = (farms.ann.keeper.with_header("idempotency-key", "k"), farms.hives())
    moved = move_hive(retrying, a1, farms.creek)
    expect moved.int_at("apiary_id") == farms.creek
    farms.expect_moved(a1, farms.ridge)

    repeated = move_hive(retrying, a1, farms.creek)
    expect repeated.status() == 200 and repeated.body == moved.body
    expect farms.lists() == ["A1 A2", "A3", "B1"]
  })
}

test "no hive leaves a quarantined apiary until all of its quarantines are lifted" {
  with_server(() => {
    farms = new_farms()
    (ann, ida, (a1, a2, _)) = (farms.ann, farms.ida, farms.hives())
    placed = created(ann.place(farms.first, a2))
    for id in [new_quarantine(ida, farms.ridge), new_quarantine(ida, farms.ridge)] {
      for hive in [a1, a2] {
        expect refusal(move_hive(ann.keeper, hive, farms.creek)) == "apiary_quarantined"
        farms.expect_moved(hive, farms.ridge)
      }

      expect refusal(ann.place(farms.second, a1)) == "apiary_quarantined"
      expect move_hive(ann.keeper, a1, farms.marsh).status() == 404
      expect move_hive(farms.bo, a1, farms.marsh).status() == 404
      expect farms.lists() == ["A1 A2", "A3", "B1"]
      expect ida.post("/quarantines/{id}/lift", "").status() == 200
    }

    farms.expect_moved(a1, farms.creek)
    _ = created(sample(ida, placed, 1))
    expect ann.replace(placed, a1).int_at("apiary_id") == farms.creek
  })
}

test "a hive is under the quarantine of the apiary that it's in, and not of one that it has left" {
  with_server(() => {
    farms = new_farms()
    (ann, (a1, _, a3)) = (farms.ann, farms.hives())
    farms.expect_moved(a1, farms.creek)
    _ = new_quarantine(farms.ida, farms.ridge)
    expect ann.place(farms.first, a1).json_at("apiary_is_quarantined") == "false"

    farms.expect_moved(a3, farms.ridge)
    expect refusal(ann.place(farms.first, a3)) == "apiary_quarantined"
    expect refusal(move_hive(ann.keeper, a3, farms.creek)) == "apiary_quarantined"
  })
}

test "a placement says whether the apiary that it shows is quarantined, wherever its hive is now" {
  with_server(() => {
    farms = new_farms()
    (a1, _, a3) = farms.hives()
    for (hive, apiary) in [(a1, farms.creek), (a3, farms.ridge)] {
      _ = created(farms.ann.place(farms.first, hive))
      farms.expect_moved(hive, apiary)
    }

    _ = new_quarantine(farms.ida, farms.ridge)
    listed = farms.gus.get("/contracts/{farms.first}/placements")
    expect listed.json_at("items.0.apiary_is_quarantined") == "true"
    expect listed.json_at("items.1.apiary_is_quarantined") == "false"
  })
}

test "an inspector sees where a placed hive is now, and can quarantine it there" {
  with_server(() => {
    farms = new_farms()
    (ann, gus, ida, (a1, a2, _)) = (farms.ann, farms.gus, farms.ida, farms.hives())
    placed = ann.place(farms.first, a1)
    for field in ["apiary_id", "current_apiary_id"] { expect placed.int_at(field) == farms.ridge }

    path = "/contracts/{farms.first}/placements"
    before = gus.get(path)
    farms.expect_moved(a1, farms.creek)
    for viewer in [ann.keeper, ida] {
      expect origins(viewer, farms.first) == [farms.ridge]
      expect viewer.get(path).int_at("items.0.current_apiary_id") == farms.creek
    }

    expect origins(gus, farms.first) == [farms.ridge]
    expect before.json_at("items.0.current_apiary_id") == "null"
    expect gus.get(path).body == before.body

    _ = created(sample(ida, created(placed), 2))
    _ = new_quarantine(ida, farms.creek)
    replacement = ann.replace(created(placed), a2)
    expect replacement.status() == 201 and replacement.int_at("current_apiary_id") == farms.ridge
    expect ida.get(path).int_at("items.0.current_apiary_id") == farms.creek
    expect ida.get(path).json_at("items.0.apiary_is_quarantined") == "false"
    expect refusal(ann.place(farms.second, a1)) == "apiary_quarantined"
  })
}
