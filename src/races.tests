// Pairs of requests that depend on the same hive, apiary or slot. A proof shows that the locks are
// called for, and these show that they work.
import keys
import tasks
import server/scenarios { Reply, TestClient }
import ./scenes {
  Yard, add_yard, created, fake_keys, join, moment_at, move_hive, new_apiary, new_contract,
  new_yard, refusal, sample, with_server,
}

with scenarios
with Keys, keys.KeyChecks = fake_keys()

// Sends request 0 this long before request 1, or after it if `lead` is negative.
fn race(lead: Duration, send: concurrent fn(Int) -> Reply) -> List<Reply> {
  tasks.map_index(2, i => {
    scenarios.wait(max(if i == 0 { -lead } else { lead }, 0ms))
    send(i)
  })
}

// A new yard, whose first hive is on a new contract and has been found weak.
data Round { yard: Yard, contract: Int, weak: Int, inspection: Int }

// Plays a round for each lead, so that each request arrives at every stage of the other. `play` is
// given the inspector and the grower, and returns whether request 0 came first. That has to happen
// in some rounds and not in others, or the leads have missed the moment that matters.
fn at_every_lead(play: fn(Round, Duration, TestClient, TestClient) -> Bool) {
  with_server(() => {
    (ann, gus, ida) = (join("ann", :beekeeper), join("gus", :grower), join("ida", :inspector))
    var wins = List<Bool>()
    for ms in -60..=60 by 5 {
      (yard, contract) = (add_yard(ann, "yard {ms}"), new_contract(gus))
      weak = created(yard.place(contract, yard.hives[0]))
      inspection = created(sample(ida, weak, 1))
      wins.push(play(Round { yard, contract, weak, inspection }, 1ms * ms, ida, gus))
    }

    expect wins.has(true) and wins.has(false)
  })
}

fn placements_on(grower: TestClient, contract: Int) -> Int {
  grower.get("/contracts/{contract}/placements").int_at("items.size")
}

test "a placement that races a quarantine is either before it or refused" {
  with_server(() => {
    (ann, ida) = (new_yard("ann"), join("ida", :inspector))
    contract = new_contract(join("gus", :grower))
    delay = each(0ms, 1ms, 2ms, 4ms, 8ms, 16ms, 32ms, 64ms)
    replies = tasks.map_index(4, i => {
      if i < 3 { return ann.place(contract, ann.hives[i]) }
      scenarios.wait(delay)
      ida.post("/apiaries/{ann.apiary}/quarantines", `{"reason":"Mites"}`)
    })

    declared_at = moment_at(replies[3], "declared_at")
    for i in 0..3 {
      if replies[i].status() == 201 {
        expect moment_at(replies[i], "placed_at") <= declared_at
      } else {
        expect refusal(replies[i]) == "apiary_quarantined"
      }
    }
  })
}

test "a replacement that races a quarantine is either before it or refused" {
  at_every_lead((round, lead, ida, gus) => {
    // The replacement comes from another apiary than the weak hive did.
    spares = add_yard(round.yard.keeper, "spares {round.contract}")
    replies = race(lead, i => {
      if i == 0 { return spares.replace(round.weak, spares.hives[0]) }
      ida.post("/apiaries/{spares.apiary}/quarantines", `{"reason":"Mites"}`)
    })

    declared_at = moment_at(replies[1], "declared_at")
    is_replaced = replies[0].status() == 201
    if is_replaced {
      expect moment_at(replies[0], "placed_at") <= declared_at
      expect replies[0].json_at("apiary_is_quarantined") == "false"
    } else {
      expect refusal(replies[0]) == "apiary_quarantined"
    }

    expect placements_on(gus, round.contract) == if is_replaced { 2 } else { 1 }
    is_replaced
  })
}

test "a replacement that races a better inspection doesn't remove a hive that was found strong" {
  with_server(() => {
    (ann, ida) = (new_yard("ann"), join("ida", :inspector))
    weak = created(ann.place(new_contract(join("gus", :grower)), ann.hives[0]))
    _ = created(sample(ida, weak, 1))

    first = each(0, 1)
    statuses = tasks.map_index(2, i => {
      reply = if i == first { sample(ida, weak, 9) } else { ann.replace(weak, ann.hives[1]) }
      reply.status()
    })

    expect statuses.sorted() == [201, 409]
  })
}

test "a hive that's sent as a replacement and as a placement at once goes to one contract" {
  at_every_lead((round, lead, _, gus) => {
    (yard, other) = (round.yard, new_contract(gus))
    replies = race(lead, i => {
      if i == 0 {
        yard.replace(round.weak, yard.hives[1])
      } else {
        yard.place(other, yard.hives[1])
      }
    })

    winner = if replies[0].status() == 201 { 0 } else { 1 }
    expect replies[winner].status() == 201 and refusal(replies[1 - winner]) == "hive_in_use"
    expect placements_on(gus, round.contract) == 2 - winner
    expect placements_on(gus, other) == winner
    winner == 0
  })
}

test "a weak hive goes to another contract only once its replacement has been saved" {
  at_every_lead((round, lead, _, gus) => {
    // These are from different apiaries, so the two requests share no lock.
    (yard, other) = (round.yard, new_contract(gus))
    spares = add_yard(yard.keeper, "spares {round.contract}")
    replies = race(lead, i => {
      if i == 0 {
        yard.replace(round.weak, spares.hives[0])
      } else {
        yard.place(other, yard.hives[0])
      }
    })

    replaced_at = moment_at(replies[0], "placed_at")
    has_moved = replies[1].status() == 201
    if has_moved {
      expect replaced_at <= moment_at(replies[1], "placed_at")
    } else {
      expect refusal(replies[1]) == "hive_in_use"
    }

    expect placements_on(gus, other) == if has_moved { 1 } else { 0 }
    has_moved
  })
}

test "of a cancellation and an inspection that are sent at once, one is taken" {
  at_every_lead((round, lead, ida, gus) => {
    placed = created(round.yard.place(round.contract, round.yard.hives[1]))
    replies =
      race(lead, i => if i == 0 { round.yard.cancel(placed) } else { sample(ida, placed, 9) })

    is_cancelled = replies[0].status() == 200
    if is_cancelled {
      expect refusal(replies[1]) == "already_cancelled"
    } else {
      expect refusal(replies[0]) == "already_inspected" and replies[1].status() == 201
    }

    listed = gus.get("/contracts/{round.contract}/placements")
    expect (listed.json_at("items.1.cancelled_at") != "null") == is_cancelled
    expect (listed.json_at("items.1.latest_frames") == "null") == is_cancelled
    is_cancelled
  })
}

test "a hive goes to another contract only once its cancellation has been saved" {
  at_every_lead((round, lead, _, gus) => {
    (yard, other) = (round.yard, new_contract(gus))
    placed = created(yard.place(round.contract, yard.hives[1]))
    replies = race(lead, i => {
      if i == 0 { yard.cancel(placed) } else { yard.place(other, yard.hives[1]) }
    })

    cancelled_at = moment_at(replies[0], "cancelled_at")
    has_moved = replies[1].status() == 201
    if has_moved {
      expect cancelled_at <= moment_at(replies[1], "placed_at")
    } else {
      expect refusal(replies[1]) == "hive_in_use"
    }

    has_moved
  })
}

test "a slot that's cancelled twice at once is freed once, and taken by one of those who want it" {
  with_server(() => {
    (ann, bo, gus) = (new_yard("ann"), new_yard("bo"), join("gus", :grower))
    contract = new_contract(gus, hive_count: 2)
    mistake = created(ann.place(contract, ann.hives[0]))
    _ = created(ann.place(contract, ann.hives[1]))
    replies = tasks.map_index(6, i => {
      if i < 2 { return ann.cancel(mistake) }
      scenarios.wait(100ms * (i / 4))
      bo.place(contract, bo.hives[i - 2])
    })

    outcomes = replies.map(reply => {
      if reply.status() == 409 { refusal(reply) } else { "{reply.status()} {reply.int_at("slot")}" }
    })

    expect outcomes[..2].sorted() == ["200 1", "already_cancelled"]
    expect outcomes[2..].sorted() == ["201 1", "contract_full", "contract_full", "contract_full"]
    expect gus.get("/contracts/{contract}").int_at("hives_placed") == 2
  })
}

test "of two inspectors who void an inspection at once, one is taken and named" {
  at_every_lead((round, lead, ida, gus) => {
    inspectors = [copy ida, join("ivo {round.contract}", :inspector)]
    replies = race(lead, i => scenes.void(inspectors[i], round.inspection))
    winner = if replies[0].status() == 200 { 0 } else { 1 }
    expect replies[winner].status() == 200 and refusal(replies[1 - winner]) == "already_voided"

    listed = gus.get("/placements/{round.weak}/inspections")
    expect listed.json_at("items.0") == replies[winner].body
    expect listed.int_at("items.0.voided_by")
      == sample(inspectors[winner], round.weak, 5).int_at("inspector_id")
    winner == 0
  })
}

test "a replacement that races the void of its only inspection either stands or is refused" {
  at_every_lead((round, lead, ida, gus) => {
    yard = round.yard
    replies = race(lead, i => {
      if i == 0 { return yard.replace(round.weak, yard.hives[1]) }
      scenes.void(ida, round.inspection)
    })

    voided_at = moment_at(replies[1], "voided_at")
    is_replaced = replies[0].status() == 201
    if is_replaced {
      expect moment_at(replies[0], "placed_at") <= voided_at
    } else {
      expect refusal(replies[0]) == "not_inspected"
    }

    expect placements_on(gus, round.contract) == if is_replaced { 2 } else { 1 }
    expect outcome_of(yard.cancel(round.weak))
      == if is_replaced { "already_replaced" } else { "200" }
    is_replaced
  })
}

test "a hive is cancelled only once the void of its inspection has been saved" {
  at_every_lead((round, lead, ida, _) => {
    replies = race(lead, i => {
      if i == 0 { scenes.void(ida, round.inspection) } else { round.yard.cancel(round.weak) }
    })

    voided_at = moment_at(replies[0], "voided_at")
    is_cancelled = replies[1].status() == 200
    if is_cancelled {
      expect voided_at <= moment_at(replies[1], "cancelled_at")
    } else {
      expect refusal(replies[1]) == "already_inspected"
    }

    is_cancelled
  })
}

fn hives_in(viewer: TestClient, apiary: Int) -> List<Int> {
  scenes.ids(viewer.get("/apiaries/{apiary}/hives"))
}

fn new_quarantined_apiary(round: Round, inspector: TestClient) -> Int {
  apiary = new_apiary(round.yard.keeper, "closed {round.contract}")
  _ = scenes.new_quarantine(inspector, apiary)
  apiary
}

test "no hive leaves an apiary once its inspector has been told that it's quarantined" {
  at_every_lead((round, lead, ida, _) => {
    (yard, creek) = (round.yard, new_apiary(round.yard.keeper, "creek {round.contract}"))
    replies = race(lead, i => {
      if i == 0 { return move_hive(yard.keeper, yard.hives[1], creek) }
      _ = scenes.new_quarantine(ida, yard.apiary)
      ida.get("/apiaries/{yard.apiary}/hives")
    })

    has_moved = not scenes.ids(replies[1]).has(yard.hives[1])
    expect outcome_of(replies[0]) == if has_moved { "200" } else { "apiary_quarantined" }
    expect hives_in(ida, yard.apiary) == scenes.ids(replies[1])
    has_moved
  })
}

test "a hive that's sent as it moves into a quarantine either comes from its old apiary or is refused" {
  is_replacement = each(false, true)
  at_every_lead((round, lead, ida, _) => {
    (yard, hive, closed) = (round.yard, round.yard.hives[1], new_quarantined_apiary(round, ida))
    replies = race(lead, i => {
      if i == 1 { return move_hive(yard.keeper, hive, closed) }
      if is_replacement { yard.replace(round.weak, hive) } else { yard.place(round.contract, hive) }
    })

    expect replies[1].status() == 200
    is_placed = replies[0].status() == 201
    if is_placed {
      expect replies[0].int_at("apiary_id") == yard.apiary
    } else {
      expect refusal(replies[0]) == "apiary_quarantined"
    }

    is_placed
  })
}

test "a hive that's sent to two contracts while it's moved goes to one" {
  at_every_lead((round, lead, _, gus) => {
    (yard, hive) = (round.yard, round.yard.hives[1])
    creek = new_apiary(yard.keeper, "creek {round.contract}")
    contracts = [round.contract, new_contract(gus)]
    (moved, replies) = tasks.all(
      () => move_hive(yard.keeper, hive, creek),
      () => race(lead, i => yard.place(contracts[i], hive)),
    )

    expect moved.status() == 200 and replies.map(outcome_of).sorted() == ["201", "hive_in_use"]
    replies[0].status() == 201
  })
}

test "a hive that's moved twice at once, once into a quarantine, ends up there" {
  at_every_lead((round, lead, ida, _) => {
    (keeper, hive) = (round.yard.keeper, round.yard.hives[1])
    apiaries = [new_apiary(keeper, "creek {round.contract}"), new_quarantined_apiary(round, ida)]
    outcomes = race(lead, i => move_hive(keeper, hive, apiaries[i])).map(outcome_of)
    expect outcomes == ["200", "200"] or outcomes == ["apiary_quarantined", "200"]
    expect hives_in(ida, apiaries[1]) == [hive]
    outcomes[0] == "200"
  })
}

test "two apiaries swap their hives at once, with no deadlock" {
  with_server(() => {
    ridge = new_yard("ann")
    yards = [copy ridge, add_yard(ridge.keeper, "creek")]
    began = Clock.now()
    replies = tasks.map_index(8, i => {
      move_hive(ridge.keeper, yards[i % 2].hives[i / 2], yards[1 - i % 2].apiary)
    })

    // A deadlock would take a second to be noticed.
    expect replies.all(reply => reply.status() == 200) and Clock.now() - began < 1s
    for i in 0..2 {
      expect hives_in(ridge.keeper, yards[i].apiary) == yards[1 - i].hives
    }
  })
}

// Like `at_every_lead`, where each round has an empty contract for one hive, on 1 February.
fn over_one_slot(play: fn(scenes.Market, Duration) -> Bool) {
  with_server(() => {
    var market = scenes.running_market(1), wins = List<Bool>()
    for ms in -60..=60 by 5 {
      market.contract = market.add_contract(1)
      wins.push(play(market, 1ms * ms))
    }

    expect wins.has(true) and wins.has(false)
  })
}

fn outcome_of(reply: Reply) -> Text {
  if reply.status() == 409 { refusal(reply) } else { "{reply.status()}" }
}

test "of two bookings for the last slot, one is taken" {
  over_one_slot((market, lead) => {
    outcomes =
      race(lead, i => market.book(if i == 0 { market.ann } else { market.bo }, 1)).map(outcome_of)
    expect outcomes.sorted() == ["201", "overbooked"] and market.placed_and_held() == (0, 1)
    outcomes[0] == "201"
  })
}

test "of a booking and a stranger's placement for the last slot, one is taken" {
  over_one_slot((market, lead) => {
    yard = add_yard(market.bo.keeper, "yard {market.contract}")
    replies =
      race(lead, i => if i == 0 { market.book(market.ann, 1) } else { market.place(yard, 0) })
    is_booked = replies[0].status() == 201
    expect replies.map(outcome_of)
      == if is_booked { ["201", "slots_reserved"] } else { ["overbooked", "201"] }
    expect market.placed_and_held() == if is_booked { (0, 1) } else { (1, 0) }
    is_booked
  })
}

test "of an acceptance and the grower's release, one is taken" {
  over_one_slot((market, lead) => {
    booking = created(market.book(market.ann, 1))
    replies = race(lead, i => {
      if i == 0 {
        scenes.accept(market.ann.keeper, booking)
      } else {
        scenes.release(market.gus, booking)
      }
    })

    is_accepted = replies[0].status() == 200
    expect replies.map(outcome_of)
      == if is_accepted { ["200", "already_accepted"] } else { ["booking_closed", "200"] }
    expect market.placed_and_held() == if is_accepted { (0, 1) } else { (0, 0) }
    is_accepted
  })
}

test "of an acceptance and the contract's withdrawal, one is taken" {
  over_one_slot((market, lead) => {
    (ann, booking) = (market.ann.keeper, created(market.book(market.ann, 1)))
    replies = race(lead, i => if i == 0 { scenes.accept(ann, booking) } else { market.withdraw() })
    is_accepted = replies[0].status() == 200
    expect replies.map(outcome_of)
      == if is_accepted { ["200", "has_bookings"] } else { ["404", "204"] }
    expect scenes.ids(ann.get("/bookings")).has(booking) == is_accepted
    is_accepted
  })
}

test "a placement that races its booking's release draws on it only if it came first" {
  over_one_slot((market, lead) => {
    yard = add_yard(market.ann.keeper, "yard {market.contract}")
    booking = market.agree(yard, 1)
    replies = race(lead, i => if i == 0 {
      market.place(yard, 0)
    } else {
      scenes.release(yard.keeper, booking)
    })

    has_drawn = moment_at(replies[0], "placed_at") < moment_at(replies[1], "released_at")
    expect replies[0].json_at("booking_id") == if has_drawn { "{booking}" } else { "null" }
    expect replies[1].int_at("delivered") == if has_drawn { 1 } else { 0 }
    expect market.placed_and_held() == (1, 0)
    has_drawn
  })
}
