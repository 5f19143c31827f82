// A booking's own life, from its offer to its end.
import keys
import server/scenarios
import ./scenes {
  book, created, fake_keys, join, new_market, refusal, set_clock, spring_terms, with_server,
}

with scenarios
with Keys, keys.KeyChecks = fake_keys()

test "a booking can be offered before its contract starts, and holds its slots" {
  with_server(() => {
    market = new_market(5)
    offered = market.book(market.ann, 3)
    expect offered.status() == 201
    expect offered.body
      == `{"id":1,"contract_id":1,"grower_name":"Gus","beekeeper_id":1,"hive_count":3,`
        + `"due_on":"2027-02-10","delivered":0,"accepted_at":null,"released_at":null,`
        + `"status":"offered"}`
    expect market.placed_and_held() == (0, 3)
    expect refusal(market.book(market.bo, 3)) == "overbooked"

    _ = created(market.book(market.ann, 2))
    expect market.bo.keeper.get("/contracts/{market.contract}").int_at("hives_held") == 5
    expect refusal(market.book(market.bo, 1)) == "overbooked"

    other = market.gus.post("/contracts", spring_terms(100_000))
    expect other.int_at("hives_held") == 0
    expect book(market.gus, created(other), 1, 100_000).text_at("due_on") == "2027-03-15"
  })
}

test "only a contract's grower books, and only a beekeeper is booked" {
  with_server(() => {
    market = new_market(4)
    (ann, contract) = (market.ann, market.contract)
    expect book(join("Gil", :grower), contract, ann.keeper_id, 1).status() == 404
    for other in [ann.keeper, market.ida, scenes.admin()] {
      expect book(other, contract, ann.keeper_id, 1).status() == 403
    }

    // These are Gus, Ida and nobody.
    for id in [3, 4, 99, -1] { expect book(market.gus, contract, id, 1).status() == 404 }
    for count in [0, -1, 100_001] { expect market.book(ann, count).status() == 400 }
    expect market.placed_and_held() == (0, 0)
  })
}

test "a booking gets the first refusal that applies" {
  with_server(() => {
    market = new_market(4)
    ann = market.ann
    for day in ["2027-01-31", "2027-02-11", "2027-02-30", "9999-12-31", ""] {
      expect market.book(ann, 5, day).status() == 400
    }

    for day in ["2027-02-01", "2027-02-10"] {
      expect refusal(market.book(ann, 5, day)) == "overbooked"
    }

    set_clock("2027-02-10T23:59:59")
    expect market.book(ann, 5, "2027-02-09").status() == 400
    expect market.book(ann, 1, "2027-02-10").text_at("status") == "offered"
    for moment in ["2027-02-11T00:00:00", "2027-03-15T23:59:59"] {
      set_clock(moment)
      expect refusal(market.book(ann, 5, "2027-01-31")) == "delivery_closed"
    }

    set_clock("2027-03-16T00:00:00")
    expect refusal(market.book(ann, 5, "2027-01-31")) == "ended"
    expect book(market.gus, market.contract, 99, 5, "2027-01-31").status() == 404
  })
}

test "an offer closes after due_on, and only slots that aren't filled can be booked again" {
  with_server(() => {
    market = new_market(4)
    offered = created(market.book(market.ann, 3, "2027-02-05"))
    set_clock("2027-02-05T23:59:59")
    _ = created(market.place(market.bo, 0))
    expect market.shown(offered, "status") == `"offered"` and market.placed_and_held() == (1, 3)

    set_clock("2027-02-06T00:00:00")
    expect market.shown(offered, "status") == `"closed"` and market.placed_and_held() == (1, 0)
    expect refusal(market.book(market.bo, 4)) == "overbooked"
    _ = created(market.book(market.bo, 3))
  })
}

test "each party lists their own bookings, oldest first, and an inspector all of them" {
  with_server(() => {
    (market, gil) = (new_market(9), join("Gil", :grower))
    (ann, bo, gus, ida) = (market.ann, market.bo, market.gus, market.ida)
    other = created(gil.post("/contracts", spring_terms(9)))
    _ = created(market.book(ann, 1))
    _ = created(book(gil, other, ann.keeper_id, 1))
    _ = created(market.book(bo, 1, "2027-02-01"))

    expect [ann.keeper, bo.keeper, gus, gil, ida].map(it => scenes.ids(it.get("/bookings")))
      == [[1, 2], [3], [1, 3], [2], [1, 2, 3]]

    narrowed = "/bookings?contract_id={other}"
    expect [ann.keeper, bo.keeper, gus, gil, ida].map(it => scenes.ids(it.get(narrowed)))
      == [[2], [], [], [2], [2]]
    expect ann.keeper.get(narrowed).text_at("items.0.grower_name") == "Gil"

    next = gus.get("/bookings?limit=1").text_at("next")
    expect scenes.ids(gus.get("/bookings?after={next}")) == [3]
    expect scenes.admin().get("/bookings").status() == 403
  })
}

test "a booking is accepted once, and then only its beekeeper can release it" {
  with_server(() => {
    market = new_market(5)
    (ann, gus) = (market.ann.keeper, market.gus)
    booking = created(market.book(market.ann, 3))
    accepted = scenes.accept(ann, booking)
    expect accepted.status() == 200 and accepted.text_at("status") == "accepted"
    expect accepted.text_at("accepted_at").starts_with("2027-01-10T12:00")
    expect accepted.json_at("released_at") == "null"
    expect refusal(scenes.accept(ann, booking)) == "already_accepted"
    expect refusal(scenes.release(gus, booking)) == "already_accepted"
    expect market.placed_and_held() == (0, 3)

    set_clock("2027-02-10T23:59:59")
    released = scenes.release(ann, booking)
    expect released.status() == 200 and released.text_at("status") == "released"
    expect released.text_at("accepted_at") == accepted.text_at("accepted_at")
    expect released.text_at("released_at").starts_with("2027-02-10T23:59:59")
    expect market.placed_and_held() == (0, 0)
    expect refusal(scenes.accept(ann, booking)) == "booking_closed"
    for party in [ann, gus] {
      expect refusal(scenes.release(party, booking)) == "booking_closed"
    }

    set_clock("2027-02-11T00:00:00")
    expect gus.get("/bookings").json_at("items.0") == released.body
  })
}

test "either party can release an offer, and nobody can accept or release a closed booking" {
  with_server(() => {
    market = new_market(5)
    (ann, gus) = (market.ann.keeper, market.gus)
    for party in [ann, gus] {
      booking = created(market.book(market.ann, 5))
      released = scenes.release(party, booking)
      expect released.text_at("status") == "released" and released.json_at("accepted_at") == "null"
      expect refusal(scenes.accept(ann, booking)) == "booking_closed"
    }

    lapsed = [created(market.book(market.ann, 1)), market.agree(market.ann, 1)]
    set_clock("2027-02-11T00:00:00")
    for booking in lapsed {
      expect refusal(scenes.accept(ann, booking)) == "booking_closed"
      for party in [ann, gus] {
        expect refusal(scenes.release(party, booking)) == "booking_closed"
      }

      expect market.shown(booking, "status") == `"closed"`
    }
  })
}

test "only its beekeeper accepts a booking, and only its parties release it" {
  with_server(() => {
    market = new_market(4)
    booking = created(market.book(market.ann, 2))
    (bo, gil, admin) = (market.bo.keeper, join("Gil", :grower), scenes.admin())
    expect [bo, market.gus, market.ida, admin].map(it => scenes.accept(it, booking).status())
      == [404, 403, 403, 403]
    expect [bo, gil, market.ida, admin].map(it => scenes.release(it, booking).status())
      == [404, 404, 403, 403]
    expect market.shown(booking, "status") == `"offered"`
  })
}

test "a contract can't be withdrawn while a booking is accepted, and takes the others with it" {
  with_server(() => {
    market = new_market(4)
    booking = market.agree(market.ann, 2)
    _ = created(market.book(market.bo, 1))
    expect refusal(market.withdraw()) == "has_bookings"
    expect market.gus.delete("/contracts/{scenes.new_contract(market.gus)}").status() == 204

    set_clock("2027-02-10T23:59:59")
    expect refusal(market.withdraw()) == "has_bookings"
    if each(true, false) {
      expect scenes.release(market.ann.keeper, booking).status() == 200
    } else {
      set_clock("2027-02-11T00:00:00")
    }

    expect market.withdraw().status() == 204
    for party in [market.ann.keeper, market.ida] { expect scenes.ids(party.get("/bookings")) == [] }
  })
}

test "the status that a booking shows decides whether it holds slots and stops a withdrawal" {
  (is_accepted, is_released) = (each(false, true), each(false, true))
  moment = each("2027-02-05T23:59:59", "2027-02-06T00:00:00")
  with_server(() => {
    market = new_market(4)
    (ann, booking) = (market.ann.keeper, created(market.book(market.ann, 2, "2027-02-05")))
    if is_accepted { expect scenes.accept(ann, booking).status() == 200 }
    if is_released { expect scenes.release(ann, booking).status() == 200 }

    set_clock(moment)
    status = market.gus.get("/bookings").text_at("items.0.status")
    expect market.placed_and_held() == (0, if status is "offered" | "accepted" { 2 } else { 0 })
    expect market.withdraw().status() == if status == "accepted" { 409 } else { 204 }
  })
}

test "has_placements comes ahead of has_bookings" {
  with_server(() => {
    market = new_market(4)
    _ = market.agree(market.ann, 2)
    set_clock("2027-02-01T12:00:00")
    _ = created(market.place(market.bo, 0))
    expect refusal(market.withdraw()) == "has_placements"
  })
}
