// Tests of the whole server, which cover routes that are added later too.
import server/access_test { Customer }
import server/request_search
import server/scenarios
import ./scenes {
  created, fake_keys, join, new_contract, new_quarantine, new_yard, refusal, sample, with_server,
}

with scenarios
with Keys, keys.KeyChecks = fake_keys()

test "a replacement whose reply is lost can be sent again, and is made once" {
  set_time_limit(2m)
  with_server(() => {
    (ann, gus) = (new_yard("ann"), join("gus", :grower))
    contract = new_contract(gus)
    weak = created(ann.place(contract, ann.hives[0]))
    _ = created(sample(join("ida", :inspector), weak, 1))

    retrying = scenes.Yard { ..copy ann, keeper: ann.keeper.with_header("idempotency-key", "k") }
    _ = simulate(only: [:lost_reply], () => retrying.replace(weak, ann.hives[1]))
    expect retrying.replace(weak, ann.hives[1]).status() == 201
    expect gus.get("/contracts/{contract}/placements").int_at("items.size") == 2
  })
}

test "a cancellation whose reply is lost can be sent again under its key" {
  set_time_limit(2m)
  with_server(() => {
    ann = new_yard("ann")
    mistake = created(ann.place(new_contract(join("gus", :grower)), ann.hives[0]))

    retrying = scenes.Yard { ..copy ann, keeper: ann.keeper.with_header("idempotency-key", "k") }
    _ = simulate(only: [:lost_reply], () => retrying.cancel(mistake))
    expect retrying.cancel(mistake).status() == 200
    expect refusal(ann.cancel(mistake)) == "already_cancelled"
  })
}

test "a void whose reply is lost can be sent again under its key" {
  set_time_limit(2m)
  with_server(() => {
    (ann, ida) = (new_yard("ann"), join("ida", :inspector))
    placed = created(ann.place(new_contract(join("gus", :grower)), ann.hives[0]))
    mistake = created(sample(ida, placed, 2))

    retrying = ida.with_header("idempotency-key", "k")
    _ = simulate(only: [:lost_reply], () => scenes.void(retrying, mistake))
    expect scenes.void(retrying, mistake).status() == 200
    expect refusal(scenes.void(ida, mistake)) == "already_voided"
  })
}

test "an offer, an acceptance or a release whose reply is lost can be sent again, and is made once" {
  set_time_limit(2m)
  with_server(() => {
    market = scenes.new_market(4)
    gus = market.gus.with_header("idempotency-key", "offer")
    accepting = market.ann.keeper.with_header("idempotency-key", "accept")
    releasing = market.ann.keeper.with_header("idempotency-key", "release")
    lost = each(0..3)

    if lost == 0 {
      _ = simulate(only: [:lost_reply], () => scenes.book(gus, market.contract, 1, 2))
    }

    booking = created(scenes.book(gus, market.contract, 1, 2))
    expect market.placed_and_held() == (0, 2)

    if lost == 1 {
      _ = simulate(only: [:lost_reply], () => scenes.accept(accepting, booking))
    }

    expect scenes.accept(accepting, booking).text_at("status") == "accepted"

    if lost == 2 {
      _ = simulate(only: [:lost_reply], () => scenes.release(releasing, booking))
    }

    expect scenes.release(releasing, booking).text_at("status") == "released"
  })
}

// A customer is a grower and the beekeeper who supplies them. Inspectors serve everyone.
fn set_up(name: Str) -> Customer {
  (yard, grower) = (new_yard(name), join("{name} farms", :grower))
  inspector = join("inspector {yard.apiary}", :inspector)
  contract = new_contract(grower)
  _ = scenes.accept(yard.keeper, created(scenes.book(grower, contract, yard.keeper_id, 2)))
  weak = created(yard.place(contract, yard.hives[0]))
  _ = scenes.void(inspector, created(sample(inspector, weak, 9)))
  _ = created(sample(inspector, weak, 1))
  _ = created(yard.replace(weak, yard.hives[1]))
  _ = yard.cancel(created(yard.place(contract, yard.hives[2])))

  // This one is left weak, so that the search has a hive to replace.
  _ = created(sample(inspector, created(yard.place(contract, yard.hives[3])), 1))
  _ = inspector.post("/quarantines/{new_quarantine(inspector, yard.apiary)}/lift", "")
  _ = grower.delete("/contracts/{new_contract(grower)}")

  // This hive is moved, and left free to replace the weak one.
  creek = scenes.new_apiary(yard.keeper, "{name} creek")
  _ = scenes.move_hive(yard.keeper, scenes.new_hive(yard.keeper, creek, "{name} 4"), yard.apiary)

  // Of these bookings, one is left offered, one accepted and one released.
  booked = new_contract(grower, hive_count: 9)
  offers = List.filled_by(3, _ => created(scenes.book(grower, booked, yard.keeper_id, 1)))
  _ = scenes.accept(yard.keeper, offers[1])
  _ = scenes.release(grower, offers[2])
  Customer {
    people: [yard.keeper, grower],
    staff: [inspector, scenes.admin()],
    staff_only: [
      "/accounts/*",
      "POST /apiaries/:id/quarantines",
      "POST /quarantines/:id/lift",
      "POST /placements/:id/inspections",
      "POST /inspections/:id/void",
    ],
  }
}

test "each route keeps customers apart" {
  set_time_limit(10m)
  access_test.run(with_server, set_up, [
    // These contracts are offers to every beekeeper. contracts.tests keeps growers apart, and
    // privacy.tests covers those that are `booked_only`.
    :shared_reply("GET /contracts"),
    :shared("GET /contracts/:id"),
    :shared_input("GET /contracts/:id/placements", "id"),
    :shared_input("POST /contracts/:id/placements", "id"),

    // Every grower sees every beekeeper's name, and may offer any of them a booking.
    :shared_reply("GET /beekeepers"),
    :shared_input("POST /contracts/:id/bookings", "beekeeper_id"),

    // A grower sees the hives that a beekeeper places with them, and that beekeeper's name.
    :grants_access("POST /contracts/:id/placements"),
  ])
}

test "no sequence of requests breaks a rule or gets a 500" (seed: request_search.Seed) {
  set_time_limit(10m)
  request_search.run(with_server, seed, name => {
    customer = set_up(name)
    Customer { people: customer.people + customer.staff }
  }, requests: 300)
}
