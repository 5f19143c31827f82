// An inspector can void an inspection, which then stays on record but counts for nothing.
import keys
import server/scenarios { Reply, TestClient }
import ./scenes {
  Market, created, fake_keys, refusal, running_market, sample, set_clock, void, with_server,
}

with scenarios
with Keys, keys.KeyChecks = fake_keys()

// Has Ann register this many more hives and place them, and returns their placements.
fn Market.place_new(self, count: Int) -> List<Int> {
  List.filled_by(count, i => {
    created(@ann.place(@contract, scenes.new_hive(@ann.keeper, @ann.apiary, "N{i + 1}")))
  })
}

fn Market.inspect(self, placement: Int, frames: Int) -> Int {
  created(sample(@ida, placement, frames))
}

fn Market.expect_voided(self, inspection: Int) { expect void(@ivo, inspection).status() == 200 }

// Returns how many hives Ann is paid for, their average and her amount.
fn Market.owed(self) -> Text {
  report = @gus.get("/owed")
  fields = ["contracts.0.hives", "contracts.0.average_frames", "amount"]
  fields.map(field => report.json_at("items.0.{field}")).join(" ")
}

// Returns a field of the contract's placement at this position, as JSON.
fn Market.placement_field(self, at: Int, field: Str) -> Text {
  @gus.get("/contracts/{@contract}/placements").json_at("items.{at}.{field}")
}

fn inspections(viewer: TestClient, placement: Int) -> Reply {
  viewer.get("/placements/{placement}/inspections")
}

test "an inspection of the wrong placement is voided, stays in its list, and counts no more" {
  with_server(() => {
    market = running_market(40)
    placed = market.place_new(40)
    (ann, gus) = (market.ann, market.gus)
    sampled = List.filled_by(4, at => market.inspect(placed[at], 8))
    entered = sample(market.ida, placed[4], 2)
    mistake = created(entered)
    expect market.owed() == "40 6.80 6000.00"

    set_clock("2027-02-01T13:00:00")
    voided = void(market.ivo, mistake)
    expect voided.status() == 200
    expect voided.int_at("frames") == 2 and voided.int_at("inspector_id") == 4
    expect voided.int_at("voided_by") == 5
    expect voided.text_at("voided_at").starts_with("2027-02-01T13:00:00")

    // Nothing else in it has changed.
    marks = "\"voided_at\":{voided.json_at("voided_at")},\"voided_by\":5"
    expect voided.body.replace(marks, `"voided_at":null,"voided_by":null`) == entered.body

    expect market.owed() == "40 8.00 7820.00"
    (report, path) = (gus.get("/owed"), "items.0.contracts.0.inspections")
    expect List.filled_by(report.int_at("{path}.size"), at => report.int_at("{path}.{at}.id"))
      == sampled
    expect market.placement_field(4, "latest_frames") == "null"
    expect refusal(ann.replace(placed[4], ann.hives[0])) == "not_inspected"

    expect refusal(void(market.ida, mistake)) == "already_voided"
    expect void(market.ida, mistake + 1).status() == 404
    for viewer in [ann.keeper, gus, market.ida] {
      expect inspections(viewer, placed[4]).json_at("items") == "[{voided.body}]"
    }
  })
}

test "only an inspector voids an inspection" {
  with_server(() => {
    market = running_market(40)
    placed = market.place_new(1)
    weak = market.inspect(placed[0], 2)
    for other in [market.ann.keeper, market.gus, scenes.admin()] {
      expect void(other, weak).status() == 403
    }

    expect market.placement_field(0, "latest_frames") == "2"
    expect void(market.ida, weak).int_at("voided_by") == 4
  })
}

test "a hive's latest inspection is the latest that isn't void, and with none it can be cancelled" {
  with_server(() => {
    market = running_market(40)
    placed = market.place_new(1)
    ann = market.ann
    (five, two, nine) =
      (market.inspect(placed[0], 5), market.inspect(placed[0], 2), market.inspect(placed[0], 9))
    expect market.owed() == "1 9.00 195.50"
    market.expect_voided(two)
    expect market.owed() == "1 9.00 195.50"

    market.expect_voided(nine)
    expect market.placement_field(0, "latest_frames") == "5" and market.owed() == "1 5.00 150.00"
    expect refusal(ann.replace(placed[0], ann.hives[0])) == "not_below_minimum"
    expect refusal(ann.cancel(placed[0])) == "already_inspected"

    market.expect_voided(five)
    expect market.owed() == "1 null 0.00"
    expect market.gus.get("/owed").text_at("items.0.contracts.0.status") == "unsampled"
    expect ann.cancel(placed[0]).status() == 200
    expect scenes.ids(inspections(market.gus, placed[0])) == [five, two, nine]
    expect refusal(void(market.ida, five)) == "already_voided"
  })
}

test "a weak hive can be replaced once a later, stronger inspection is void" {
  with_server(() => {
    market = running_market(40)
    placed = market.place_new(1)
    _ = market.inspect(placed[0], 2)
    market.expect_voided(market.inspect(placed[0], 9))
    expect market.ann.replace(placed[0], market.ann.hives[0]).status() == 201
  })
}

test "an inspection can be voided until the contract's last moment, and not after" {
  with_server(() => {
    market = running_market(40)
    placed = market.place_new(3)
    (_, five, one) =
      (market.inspect(placed[0], 9), market.inspect(placed[1], 5), market.inspect(placed[2], 1))
    expect market.owed() == "3 5.00 450.00"

    set_clock("2027-03-15T23:59:59")
    market.expect_voided(one)
    expect market.owed() == "3 7.00 450.00"

    set_clock("2027-03-16T00:00:00")
    for id in [five, one] { expect refusal(void(market.ivo, id)) == "ended" }
    expect market.owed() == "3 7.00 450.00"
  })
}

test "a void is taken after deliver_by and under a quarantine, and its key is its sender's alone" {
  with_server(() => {
    market = running_market(40, deliver_by: "2027-02-01")
    (gus, placed) = (market.gus, created(market.place(market.ann, 0)))
    (nine, two) = (market.inspect(placed, 9), market.inspect(placed, 2))

    set_clock("2027-02-03T12:00:00")
    _ = scenes.new_quarantine(market.ida, market.ann.apiary)
    ida = market.ida.with_header("idempotency-key", "k")
    voided = void(ida, two)
    expect voided.status() == 200
    expect refusal(void(market.ivo.with_header("idempotency-key", "k"), two)) == "already_voided"
    repeated = void(ida, two)
    expect repeated.status() == 200 and repeated.body == voided.body

    expect market.owed() == "1 9.00 195.50"
    (report, counted) = (gus.get("/owed"), "items.0.contracts.0.inspections")
    expect report.int_at("{counted}.size") == 1 and report.int_at("{counted}.0.id") == nine
    for field in ["voided_at", "voided_by"] {
      expect report.json_at("{counted}.0.{field}") == "null"
    }

    path = "/placements/{placed}/inspections?limit=1"
    first_page = gus.get(path)
    expect scenes.ids(first_page) == [nine]
    expect scenes.ids(gus.get("{path}&after={first_page.text_at("next")}")) == [two]
  })
}

test "a replaced hive's inspection can be voided, and its replacement stands" {
  with_server(() => {
    market = running_market(40)
    placed = market.place_new(2)
    (ann, weak) = (market.ann, placed[1])
    (_, mistake) = (market.inspect(placed[0], 9), market.inspect(placed[1], 1))
    replacement = created(ann.replace(weak, ann.hives[0]))
    expect market.owed() == "2 5.00 300.00"

    market.expect_voided(mistake)
    expect market.owed() == "2 9.00 391.00"
    expect market.placement_field(1, "replaced_by_id") == "{replacement}"
    for time in ["2027-02-01T13:00:00", "2027-02-08T12:00:00"] {
      set_clock(time)
      expect refusal(sample(market.ida, weak, 10)) == "already_replaced"
      expect refusal(ann.replace(weak, ann.hives[1])) == "already_replaced"
      expect refusal(ann.cancel(weak)) == "already_replaced"
    }

    later = created(sample(market.ida, replacement, 5))
    expect market.owed() == "2 7.00 300.00"
    market.expect_voided(later)
    expect market.owed() == "2 9.00 391.00"
  })
}

test "a replaced hive's earlier inspection counts whenever no later one of the pair stands" {
  with_server(() => {
    market = running_market(40)
    placed = market.place_new(1)
    (ann, weak) = (market.ann, placed[0])
    (_, mistake) = (market.inspect(placed[0], 10), market.inspect(placed[0], 1))
    later = created(sample(market.ida, created(ann.replace(weak, ann.hives[0])), 5))
    market.expect_voided(mistake)
    expect market.owed() == "1 5.00 150.00"

    market.expect_voided(later)
    expect market.owed() == "1 10.00 195.50"
    expect refusal(ann.cancel(weak)) == "already_inspected"
  })
}
