// An inspector can void an inspection, which then stays on record but counts for nothing.
import keys
import server/scenarios { Reply, TestClient }
import ./scenes {
  Yard, created, fake_keys, join, new_yard, refusal, sample, set_clock, void, with_server,
}

with scenarios
with Keys, keys.KeyChecks = fake_keys()

// Ann's hives on Gus's spring contract, on 1 February. Ida's account is 3, and Ivo's is 4.
data Orchard {
  ann: Yard,
  gus: TestClient,
  ida: TestClient,
  ivo: TestClient,
  contract: Int,
  placed: List<Int>,
}

fn new_orchard(hive_count: Int) -> Orchard {
  set_clock("2027-02-01T12:00:00")
  (ann, gus) = (new_yard("Ann"), join("Gus", :grower))
  (ida, ivo) = (join("Ida", :inspector), join("Ivo", :inspector))
  contract = created(gus.post("/contracts", scenes.spring_terms(40)))
  placed = List.filled_by(hive_count, i => {
    created(ann.place(contract, scenes.new_hive(ann.keeper, ann.apiary, "A{i + 1}")))
  })

  Orchard { ann, gus, ida, ivo, contract, placed }
}

fn Orchard.inspect(self, at: Int, frames: Int) -> Int { created(sample(@ida, @placed[at], frames)) }

fn Orchard.expect_voided(self, inspection: Int) { expect void(@ivo, inspection).status() == 200 }

// Returns how many hives Ann is paid for, their average and her amount.
fn Orchard.owed(self) -> Text {
  report = @gus.get("/owed")
  fields = ["contracts.0.hives", "contracts.0.average_frames", "amount"]
  fields.map(field => report.json_at("items.0.{field}")).join(" ")
}

// Returns one of a placement's fields, as JSON.
fn Orchard.shown(self, at: Int, field: Str) -> Text {
  @gus.get("/contracts/{@contract}/placements").json_at("items.{at}.{field}")
}

fn Orchard.inspections(self, viewer: TestClient, at: Int) -> Reply {
  viewer.get("/placements/{@placed[at]}/inspections")
}

test "an inspection of the wrong placement is voided, stays in its list, and counts no more" {
  with_server(() => {
    orchard = new_orchard(40)
    (ann, gus) = (orchard.ann, orchard.gus)
    sampled = List.filled_by(4, at => orchard.inspect(at, 8))
    entered = sample(orchard.ida, orchard.placed[4], 2)
    mistake = created(entered)
    expect orchard.owed() == "40 6.80 6000.00"

    set_clock("2027-02-01T13:00:00")
    voided = void(orchard.ivo, mistake)
    expect voided.status() == 200
    expect voided.int_at("frames") == 2 and voided.int_at("inspector_id") == 3
    expect voided.int_at("voided_by") == 4
    expect voided.text_at("voided_at").starts_with("2027-02-01T13:00:00")

    // Nothing else in it has changed.
    marks = "\"voided_at\":{voided.json_at("voided_at")},\"voided_by\":4"
    expect voided.body.replace(marks, `"voided_at":null,"voided_by":null`) == entered.body

    expect orchard.owed() == "40 8.00 7820.00"
    (report, path) = (gus.get("/owed"), "items.0.contracts.0.inspections")
    expect List.filled_by(report.int_at("{path}.size"), at => report.int_at("{path}.{at}.id"))
      == sampled
    expect orchard.shown(4, "latest_frames") == "null"
    expect refusal(ann.replace(orchard.placed[4], ann.hives[0])) == "not_inspected"

    expect refusal(void(orchard.ida, mistake)) == "already_voided"
    expect void(orchard.ida, mistake + 1).status() == 404
    for viewer in [ann.keeper, gus, orchard.ida] {
      expect orchard.inspections(viewer, 4).json_at("items") == "[{voided.body}]"
    }
  })
}

test "only an inspector voids an inspection" {
  with_server(() => {
    orchard = new_orchard(1)
    weak = orchard.inspect(0, 2)
    for other in [orchard.ann.keeper, orchard.gus, scenes.admin()] {
      expect void(other, weak).status() == 403
    }

    expect orchard.shown(0, "latest_frames") == "2"
    expect void(orchard.ida, weak).int_at("voided_by") == 3
  })
}

test "a hive's latest inspection is the latest that isn't void, and with none it can be cancelled" {
  with_server(() => {
    orchard = new_orchard(1)
    (ann, placed) = (orchard.ann, orchard.placed[0])
    (five, two, nine) = (orchard.inspect(0, 5), orchard.inspect(0, 2), orchard.inspect(0, 9))
    expect orchard.owed() == "1 9.00 195.50"
    orchard.expect_voided(two)
    expect orchard.owed() == "1 9.00 195.50"

    orchard.expect_voided(nine)
    expect orchard.shown(0, "latest_frames") == "5" and orchard.owed() == "1 5.00 150.00"
    expect refusal(ann.replace(placed, ann.hives[0])) == "not_below_minimum"
    expect refusal(ann.cancel(placed)) == "already_inspected"

    orchard.expect_voided(five)
    expect orchard.owed() == "1 null 0.00"
    expect orchard.gus.get("/owed").text_at("items.0.contracts.0.status") == "unsampled"
    expect ann.cancel(placed).status() == 200
    expect scenes.ids(orchard.inspections(orchard.gus, 0)) == [five, two, nine]
    expect refusal(void(orchard.ida, five)) == "already_voided"
  })
}

test "a weak hive can be replaced once a later, stronger inspection is void" {
  with_server(() => {
    orchard = new_orchard(1)
    _ = orchard.inspect(0, 2)
    orchard.expect_voided(orchard.inspect(0, 9))
    expect orchard.ann.replace(orchard.placed[0], orchard.ann.hives[0]).status() == 201
  })
}

test "an inspection can be voided until the contract's last moment, and not after" {
  with_server(() => {
    orchard = new_orchard(3)
    (_, five, one) = (orchard.inspect(0, 9), orchard.inspect(1, 5), orchard.inspect(2, 1))
    expect orchard.owed() == "3 5.00 450.00"

    set_clock("2027-03-15T23:59:59")
    orchard.expect_voided(one)
    expect orchard.owed() == "3 7.00 450.00"

    set_clock("2027-03-16T00:00:00")
    for id in [five, one] { expect refusal(void(orchard.ivo, id)) == "ended" }
    expect orchard.owed() == "3 7.00 450.00"
  })
}

test "a replaced hive's inspection can be voided, and its replacement stands" {
  with_server(() => {
    orchard = new_orchard(2)
    (ann, weak) = (orchard.ann, orchard.placed[1])
    (_, mistake) = (orchard.inspect(0, 9), orchard.inspect(1, 1))
    replacement = created(ann.replace(weak, ann.hives[0]))
    expect orchard.owed() == "2 5.00 300.00"

    orchard.expect_voided(mistake)
    expect orchard.owed() == "2 9.00 391.00"
    expect orchard.shown(1, "replaced_by_id") == "{replacement}"
    for time in ["2027-02-01T13:00:00", "2027-02-08T12:00:00"] {
      set_clock(time)
      expect refusal(sample(orchard.ida, weak, 10)) == "already_replaced"
      expect refusal(ann.replace(weak, ann.hives[1])) == "already_replaced"
      expect refusal(ann.cancel(weak)) == "already_replaced"
    }

    later = created(sample(orchard.ida, replacement, 5))
    expect orchard.owed() == "2 7.00 300.00"
    orchard.expect_voided(later)
    expect orchard.owed() == "2 9.00 391.00"
  })
}

test "a replaced hive's earlier inspection counts whenever no later one of the pair stands" {
  with_server(() => {
    orchard = new_orchard(1)
    (ann, weak) = (orchard.ann, orchard.placed[0])
    (_, mistake) = (orchard.inspect(0, 10), orchard.inspect(0, 1))
    later = created(sample(orchard.ida, created(ann.replace(weak, ann.hives[0])), 5))
    orchard.expect_voided(mistake)
    expect orchard.owed() == "1 5.00 150.00"

    orchard.expect_voided(later)
    expect orchard.owed() == "1 10.00 195.50"
    expect refusal(ann.cancel(weak)) == "already_inspected"
  })
}
