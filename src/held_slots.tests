// How placements draw on bookings, and keep out of the slots that those hold.
import keys
import server/scenarios
import ./scenes {
  created, fake_keys, new_market, refusal, release, running_market, sample, set_clock, with_server,
}

with scenarios
with Keys, keys.KeyChecks = fake_keys()

test "a booking keeps its slots for its beekeeper, even after a cancellation, until it's released" {
  with_server(() => {
    market = new_market(5)
    (ann, bo) = (market.ann, market.bo)
    booking = market.agree(ann, 3)
    expect refusal(market.place(ann, 0)) == "not_started"

    set_clock("2027-02-01T09:00:00")
    for at in 0..2 {
      placed = market.place(bo, at)
      expect placed.int_at("slot") == at + 1 and placed.json_at("booking_id") == "null"
    }

    expect refusal(market.place(bo, 2)) == "slots_reserved"
    hers = List.filled_by(3, at => market.place(ann, at))
    expect hers.map(it => (it.int_at("slot"), it.int_at("booking_id")))
      == [(3, booking), (4, booking), (5, booking)]
    expect market.shown(booking, "delivered") == "3" and market.placed_and_held() == (5, 0)
    expect market.shown(booking, "status") == `"accepted"`
    expect refusal(market.place(ann, 3)) == "contract_full"

    set_clock("2027-02-01T10:00:00")
    expect ann.cancel(created(hers[1])).int_at("booking_id") == booking
    expect market.shown(booking, "delivered") == "2" and market.placed_and_held() == (4, 1)
    expect refusal(market.place(bo, 2)) == "slots_reserved"
    expect refusal(release(market.gus, booking)) == "already_accepted"
    released = release(ann.keeper, booking)
    expect released.text_at("status") == "released" and not released.body.contains("null")
    expect market.place(bo, 2).int_at("slot") == 4

    _ = created(sample(market.ida, created(hers[0]), 2))
    replacement = ann.replace(created(hers[0]), ann.hives[3])
    expect replacement.json_at("booking_id") == "null"
    _ = created(sample(market.ida, created(replacement), 8))
    expect market.gus.get("/owed").json_at("items.0.amount") == "391.00"
    expect market.shown(booking, "delivered") == "2"
  })
}

test "a booking holds its slots through due_on, and a later cancellation leaves one spare" {
  with_server(() => {
    market = new_market(4)
    (ann, bo) = (market.ann, market.bo)
    booking = market.agree(ann, 4, "2027-02-05")
    set_clock("2027-02-05T23:59:59")
    placed = market.place(ann, 0)
    expect placed.int_at("booking_id") == booking
    expect refusal(market.place(bo, 0)) == "slots_reserved"

    set_clock("2027-02-06T00:00:00")
    expect market.shown(booking, "status") == `"closed"`
    expect market.shown(booking, "delivered") == "1" and market.placed_and_held() == (1, 0)
    expect refusal(release(ann.keeper, booking)) == "booking_closed"
    for day in ["2027-02-05", "2027-02-11"] { expect market.book(bo, 3, day).status() == 400 }
    expect refusal(market.book(bo, 4)) == "overbooked"
    _ = created(market.book(bo, 3))

    expect ann.cancel(created(placed)).status() == 200
    expect market.shown(booking, "delivered") == "0" and market.placed_and_held() == (0, 3)
    expect market.place(ann, 0).json_at("booking_id") == "null"

    set_clock("2027-02-11T00:00:00")
    expect refusal(market.book(bo, 1)) == "delivery_closed"
    set_clock("2027-03-16T00:00:00")
    expect refusal(market.book(bo, 1)) == "ended"
  })
}

test "a booked hive that's moved and then cancelled gives its slot back to its booking" {
  with_server(() => {
    market = running_market(3)
    (ann, bo, ridge, creek) = (market.ann, market.bo, market.ann.apiary, market.creek.apiary)
    booking = market.agree(ann, 2)
    mistake = created(market.place(ann, 0))
    expect market.place(bo, 0).int_at("slot") == 2
    weak = created(sample(market.ida, mistake, 2))
    expect scenes.move_hive(ann.keeper, ann.hives[0], creek).status() == 200
    expect scenes.void(market.ida, weak).status() == 200

    cancelled = ann.cancel(mistake)
    expect cancelled.int_at("apiary_id") == ridge and cancelled.int_at("current_apiary_id") == creek
    expect cancelled.int_at("booking_id") == booking
    expect market.placed_and_held() == (1, 2) and market.shown(booking, "delivered") == "0"
    expect refusal(market.place(bo, 1)) == "slots_reserved"

    again = market.place(ann, 0)
    expect again.int_at("slot") == 1 and again.int_at("booking_id") == booking
    expect scenes.origins(market.gus, market.contract) == [ridge, bo.apiary, creek]
    listed = market.gus.get("/contracts/{market.contract}/placements")
    for at in [0, 2] {
      expect listed.json_at("items.{at}.current_apiary_id") == "null"
    }
  })
}

test "a booking holds a number of slots, and not the ones that its hives were in" {
  with_server(() => {
    market = running_market(4)
    (ann, bo) = (market.ann, market.bo)
    booking = market.agree(ann, 1)
    hers = created(market.place(ann, 0))
    his = List.filled_by(3, at => created(market.place(bo, at)))
    expect bo.cancel(his[2]).status() == 200 and ann.cancel(hers).status() == 200
    expect market.placed_and_held() == (2, 1)

    unbooked = market.place(bo, 2)
    expect unbooked.int_at("slot") == 1 and unbooked.json_at("booking_id") == "null"
    booked = market.place(ann, 1)
    expect booked.int_at("slot") == 4 and booked.int_at("booking_id") == booking
    expect refusal(market.place(ann, 2)) == "contract_full"
    expect market.placed_and_held() == (4, 0)
  })
}

test "a placement draws on the booking that's due first, and then on the oldest" {
  with_server(() => {
    market = new_market(10)
    booked = ["2027-02-09", "2027-02-04", "2027-02-04"].map(day => market.agree(market.ann, 1, day))
    set_clock("2027-02-02T12:00:00")
    expect List.filled_by(4, at => market.place(market.ann, at).json_at("booking_id"))
      == ["{booked[1]}", "{booked[2]}", "{booked[0]}", "null"]
  })
}

test "an offer holds its slots against its own beekeeper, until they accept it" {
  with_server(() => {
    market = new_market(2)
    booking = created(market.book(market.ann, 1))
    set_clock("2027-02-01T12:00:00")
    expect market.place(market.ann, 0).json_at("booking_id") == "null"
    expect refusal(market.place(market.ann, 1)) == "slots_reserved"
    expect scenes.accept(market.ann.keeper, booking).int_at("delivered") == 0
    expect market.place(market.ann, 1).int_at("booking_id") == booking
  })
}

test "a booking excuses no hive from a quarantine, and earns nothing" {
  with_server(() => {
    market = new_market(4)
    (ridge, creek) = (market.ann, market.creek)
    _ = [market.agree(ridge, 2), market.agree(market.bo, 2)]
    _ = scenes.new_quarantine(market.ida, ridge.apiary)
    set_clock("2027-02-01T12:00:00")
    expect refusal(market.place(ridge, 0)) == "apiary_quarantined"
    expect market.placed_and_held() == (0, 4)

    _ = created(sample(market.ida, created(market.place(creek, 0)), 9))
    owed = market.gus.get("/owed")
    expect owed.int_at("items.size") == 1 and owed.text_at("items.0.name") == "Ann"
    expect owed.json_at("items.0.amount") == "195.50"
  })
}

test "a replacement needs no spare slot, and leaves its beekeeper's booking alone" {
  with_server(() => {
    market = new_market(3)
    booking = market.agree(market.ann, 2)
    set_clock("2027-02-01T12:00:00")
    for yard in [market.ann, market.bo] {
      weak = created(market.place(yard, 0))
      _ = created(sample(market.ida, weak, 1))
      expect yard.replace(weak, yard.hives[1]).json_at("booking_id") == "null"
    }

    expect market.shown(booking, "delivered") == "1" and market.placed_and_held() == (2, 1)
    expect refusal(market.place(market.bo, 0)) == "hive_already_used"
    expect refusal(market.place(market.bo, 2)) == "slots_reserved"
  })
}
