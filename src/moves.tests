// A beekeeper can move a hive to another of their apiaries, and its placements don't follow it.
import keys
import server/scenarios
import ./scenes {
  Market, created, fake_keys, move_hive, new_quarantine, origins, refusal, running_market, sample,
  with_server,
}

with scenarios
with Keys, keys.KeyChecks = fake_keys()

// Returns A1, A2 and C1.
fn Market.hives(self) -> (Int, Int, Int) { (@ann.hives[0], @ann.hives[1], @creek.hives[0]) }

fn Market.ridge_and_creek(self) -> (Int, Int) { (@ann.apiary, @creek.apiary) }

fn Market.expect_moved(self, hive: Int, apiary: Int) {
  moved = move_hive(@ann.keeper, hive, apiary)
  expect moved.status() == 200
  expect moved.int_at("id") == hive and moved.int_at("apiary_id") == apiary
}

// Returns the tags in Ridge, Creek and Marsh, which their beekeepers and an inspector all see.
fn Market.lists(self) -> List<Text> {
  [@ann, @creek, @bo].map(yard => {
    listed = yard.keeper.get("/apiaries/{yard.apiary}/hives")
    expect @ida.get("/apiaries/{yard.apiary}/hives").body == listed.body
    List.filled_by(listed.int_at("items.size"), at => listed.text_at("items.{at}.tag")).join(" ")
  })
}

const unmoved: List<Text> = ["A1 A2 A3 A4", "C1", "B1 B2 B3 B4"]

test "a hive keeps its id and its tag, and can be moved again or moved back" {
  with_server(() => {
    market = running_market(4)
    (ridge, creek) = market.ridge_and_creek()
    (ann, (a1, _, _)) = (market.ann.keeper, market.hives())
    for _ in 0..2 {
      moved = move_hive(ann, a1, creek)
      expect moved.status() == 200
      expect moved.body == "\{\"id\":{a1},\"apiary_id\":{creek},\"tag\":\"A1\"}"
      expect market.lists() == ["A2 A3 A4", "A1 C1", "B1 B2 B3 B4"]
      expect refusal(ann.post("/apiaries/{ridge}/hives", `{"tag":"A1"}`)) == "tag_taken"
    }

    market.expect_moved(a1, ridge)
    expect market.lists() == unmoved
  })
}

test "only its beekeeper moves a hive, and only to an apiary of their own" {
  with_server(() => {
    market = running_market(4)
    (ridge, creek) = market.ridge_and_creek()
    (ann, (a1, _, _)) = (market.ann.keeper, market.hives())
    for other in [market.gus, market.ida, scenes.admin()] {
      expect move_hive(other, a1, creek).status() == 403
    }

    for apiary in [market.bo.apiary, creek, ridge] {
      expect move_hive(market.bo.keeper, a1, apiary).status() == 404
    }

    for (hive, apiary) in [
      (a1, market.bo.apiary),
      (a1, 99),
      (market.bo.hives[0], creek),
      (99, creek),
    ] {
      expect move_hive(ann, hive, apiary).status() == 404
    }

    for body in ["", `{}`, `{"apiary_id":null}`, `{"apiary_id":"Creek"}`] {
      expect ann.post("/hives/{a1}/move", body).status() == 400
    }

    expect market.lists() == unmoved
  })
}

test "a placed hive can be moved, and its placement and what's owed stay as they were" {
  with_server(() => {
    market = running_market(4)
    other = market.add_contract(4)
    (ridge, creek) = market.ridge_and_creek()
    (ann, gus, (a1, a2, _)) = (market.ann, market.gus, market.hives())
    early = created(ann.place(market.contract, a1))
    market.expect_moved(a2, creek)
    late = created(ann.place(market.contract, a2))
    expect origins(gus, market.contract) == [ridge, creek]

    _ = created(sample(market.ida, early, 9))
    _ = created(sample(market.ida, late, 7))
    (owed, placed) = (gus.get("/owed"), gus.get("/contracts/{market.contract}/placements"))
    expect owed.json_at("items.0.amount") == "391.00"

    market.expect_moved(a1, creek)
    expect gus.get("/contracts/{market.contract}/placements").body == placed.body
    expect gus.get("/owed").body == owed.body
    expect refusal(ann.place(other, a1)) == "hive_in_use"
  })
}

test "a replacement or a placement that's made after a move shows the new apiary" {
  with_server(() => {
    market = running_market(4)
    other = market.add_contract(4)
    (ridge, creek) = market.ridge_and_creek()
    (ann, gus, (a1, _, c1)) = (market.ann, market.gus, market.hives())
    weak = created(ann.place(market.contract, a1))
    _ = created(sample(market.ida, weak, 2))
    market.expect_moved(c1, ridge)
    replacement = ann.replace(weak, c1)
    expect replacement.int_at("apiary_id") == ridge
    _ = created(sample(market.ida, created(replacement), 8))
    expect gus.get("/owed").json_at("items.0.amount") == "195.50"

    market.expect_moved(a1, creek)
    expect ann.place(other, a1).int_at("apiary_id") == creek
    expect origins(gus, market.contract) == [ridge, ridge]
    expect origins(gus, other) == [creek]
  })
}

test "a move that's repeated under its key gets its first reply, and isn't made again" {
  with_server(() => {
    market = running_market(4)
    (ridge, creek) = market.ridge_and_creek()
    (retrying, (a1, _, _)) = (market.ann.keeper.with_header("idempotency-key", "k"), market.hives())
    moved = move_hive(retrying, a1, creek)
    expect moved.int_at("apiary_id") == creek
    market.expect_moved(a1, ridge)

    repeated = move_hive(retrying, a1, creek)
    expect repeated.status() == 200 and repeated.body == moved.body
    expect market.lists() == unmoved
  })
}

test "no hive leaves a quarantined apiary until all of its quarantines are lifted" {
  with_server(() => {
    market = running_market(4)
    other = market.add_contract(4)
    (ridge, creek) = market.ridge_and_creek()
    (ann, ida, (a1, a2, _)) = (market.ann, market.ida, market.hives())
    placed = created(ann.place(market.contract, a2))
    for id in [new_quarantine(ida, ridge), new_quarantine(ida, ridge)] {
      for hive in [a1, a2] {
        expect refusal(move_hive(ann.keeper, hive, creek)) == "apiary_quarantined"
        market.expect_moved(hive, ridge)
      }

      expect refusal(ann.place(other, a1)) == "apiary_quarantined"
      expect move_hive(ann.keeper, a1, market.bo.apiary).status() == 404
      expect move_hive(market.bo.keeper, a1, market.bo.apiary).status() == 404
      expect market.lists() == unmoved
      expect ida.post("/quarantines/{id}/lift", "").status() == 200
    }

    market.expect_moved(a1, creek)
    _ = created(sample(ida, placed, 1))
    expect ann.replace(placed, a1).int_at("apiary_id") == creek
  })
}

test "a hive is under the quarantine of the apiary that it's in, and not of one that it has left" {
  with_server(() => {
    market = running_market(4)
    (ridge, creek) = market.ridge_and_creek()
    (ann, (a1, _, c1)) = (market.ann, market.hives())
    market.expect_moved(a1, creek)
    _ = new_quarantine(market.ida, ridge)
    expect ann.place(market.contract, a1).json_at("apiary_is_quarantined") == "false"

    market.expect_moved(c1, ridge)
    expect refusal(ann.place(market.contract, c1)) == "apiary_quarantined"
    expect refusal(move_hive(ann.keeper, c1, creek)) == "apiary_quarantined"
  })
}

test "a placement says whether the apiary that it shows is quarantined, wherever its hive is now" {
  with_server(() => {
    market = running_market(4)
    (ridge, creek) = market.ridge_and_creek()
    (a1, _, c1) = market.hives()
    for (hive, apiary) in [(a1, creek), (c1, ridge)] {
      _ = created(market.ann.place(market.contract, hive))
      market.expect_moved(hive, apiary)
    }

    _ = new_quarantine(market.ida, ridge)
    listed = market.gus.get("/contracts/{market.contract}/placements")
    expect listed.json_at("items.0.apiary_is_quarantined") == "true"
    expect listed.json_at("items.1.apiary_is_quarantined") == "false"
  })
}

test "an inspector sees where a placed hive is now, and can quarantine it there" {
  with_server(() => {
    market = running_market(4)
    other = market.add_contract(4)
    (ridge, creek) = market.ridge_and_creek()
    (ann, gus, ida, (a1, a2, _)) = (market.ann, market.gus, market.ida, market.hives())
    placed = ann.place(market.contract, a1)
    for field in ["apiary_id", "current_apiary_id"] { expect placed.int_at(field) == ridge }

    path = "/contracts/{market.contract}/placements"
    before = gus.get(path)
    market.expect_moved(a1, creek)
    for viewer in [ann.keeper, ida] {
      expect origins(viewer, market.contract) == [ridge]
      expect viewer.get(path).int_at("items.0.current_apiary_id") == creek
    }

    expect origins(gus, market.contract) == [ridge]
    expect before.json_at("items.0.current_apiary_id") == "null"
    expect gus.get(path).body == before.body

    _ = created(sample(ida, created(placed), 2))
    _ = new_quarantine(ida, creek)
    replacement = ann.replace(created(placed), a2)
    expect replacement.status() == 201 and replacement.int_at("current_apiary_id") == ridge
    expect ida.get(path).int_at("items.0.current_apiary_id") == creek
    expect ida.get(path).json_at("items.0.apiary_is_quarantined") == "false"
    expect refusal(ann.place(other, a1)) == "apiary_quarantined"
  })
}
