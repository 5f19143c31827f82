// A `booked_only` contract is shown only to beekeepers whom its grower has booked.
import keys
import server/scenarios
import ./scenes {
  accept, created, fake_keys, ids, join, new_market, refusal, release, set_clock, with_server,
}

with scenarios
with Keys, keys.KeyChecks = fake_keys()

test "booked_only is false unless it's set, and each reply shows it" {
  with_server(() => {
    gus = join("gus", :grower)
    for at, (body, expected) in [
      (scenes.terms(), "false"),
      (scenes.booked_only(scenes.terms()), "true"),
    ] {
      offered = gus.post("/contracts", body)
      expect offered.json_at("booked_only") == expected
      expect gus.get("/contracts/{created(offered)}").json_at("booked_only") == expected
      expect gus.get("/contracts").json_at("items.{at}.booked_only") == expected
    }
  })
}

test "a booked_only contract takes just what's been accepted, and is hidden from those never booked" {
  with_server(() => {
    market = new_market(4, is_booked_only: true)
    (ann, bo, path) = (market.ann, market.bo, "/contracts/{market.contract}")
    set_clock("2027-02-01T12:00:00")
    first = created(market.book(ann, 2))
    expect ids(bo.keeper.get("/contracts")) == []
    for reply in [bo.keeper.get(path), bo.keeper.get("{path}/placements"), market.place(bo, 0)] {
      expect reply.status() == 404
    }

    expect refusal(market.place(ann, 0)) == "not_booked"
    expect accept(ann.keeper, first).status() == 200
    for at in 0..2 { expect market.place(ann, at).int_at("booking_id") == first }
    expect refusal(market.place(ann, 2)) == "not_booked"
    second = market.agree(ann, 1)
    expect market.place(ann, 2).int_at("booking_id") == second

    his = created(market.book(bo, 1))
    expect release(market.gus, his).status() == 200
    for viewer in [bo.keeper, market.ida] {
      expect ids(viewer.get("/contracts")) == [market.contract]
      expect viewer.get(path).int_at("bands.size") == 2
    }

    expect refusal(accept(bo.keeper, his)) == "booking_closed"
    expect refusal(market.place(bo, 0)) == "not_booked"
    viewers = [ann.keeper, bo.keeper, market.gus, market.ida, join("Gil", :grower)]
    expect viewers.map(it => ids(it.get("/bookings")).size) == [2, 1, 3, 3, 0]
  })
}

test "a booking on one contract doesn't show or open another" {
  with_server(() => {
    market = new_market(4, is_booked_only: true)
    ann = market.ann
    _ = market.agree(ann, 2)
    other = created(market.gus.post("/contracts", scenes.booked_only(scenes.spring_terms(4))))
    set_clock("2027-02-01T12:00:00")
    expect ann.place(other, ann.hives[0]).status() == 404

    _ = created(scenes.book(market.gus, other, ann.keeper_id, 1))
    expect refusal(ann.place(other, ann.hives[0])) == "not_booked"
  })
}

test "not_booked comes after the older refusals, and a replacement needs no booking" {
  with_server(() => {
    market = new_market(2, is_booked_only: true)
    (ann, bo) = (market.ann, market.bo)
    (hers, _) = (market.agree(ann, 1), market.agree(bo, 1))
    set_clock("2027-02-01T12:00:00")
    weak = created(market.place(ann, 0))
    expect release(ann.keeper, hers).status() == 200
    expect refusal(market.place(ann, 0)) == "hive_already_used"
    expect refusal(market.place(ann, 1)) == "not_booked"
    _ = created(market.place(bo, 0))
    expect refusal(market.place(ann, 1)) == "contract_full"

    open = created(market.gus.post("/contracts", scenes.spring_terms(1)))
    expect refusal(ann.place(open, ann.hives[0])) == "hive_in_use"

    set_clock("2027-02-11T00:00:00")
    expect refusal(market.place(ann, 1)) == "delivery_closed"
    _ = created(scenes.sample(market.ida, weak, 1))
    expect ann.replace(weak, ann.hives[1]).status() == 201
  })
}
