// Plays random seasons on the server and on a plain model of the rules, which shares none of its
// code, and compares each answer and each grower's report.
import keys
import random { Rng }
import server/scenarios { Reply, TestClient }
import ./scenes { Yard, add_yard, created, fake_keys, join, refusal, sample, terms, with_server }

with scenarios
with Keys, keys.KeyChecks = fake_keys()

// ## The model

// Growers, beekeepers, yards, contracts and placements go by their position, and days from the
// first. `bands` has each band's frames and its rate in cents, from the lowest up.
data Deal {
  grower: Int,
  days: (Int, Int),
  deliver_by: Int? = none,
  hive_count: Int,
  min_frames: Int,
  bands: List<(Int, Int)>,
  is_booked_only: Bool = false,
}

// No two share a minimum or a rate, so using another contract's terms changes an answer. A minimum
// is above, below or at the lowest band, and the second contract's rates don't always rise.
const deals: List<Deal> = [
  Deal { grower: 0, days: (0, 1), hive_count: 3, min_frames: 4, bands: [(2, 8_000), (5, 12_025)] },
  Deal {
    grower: 0,
    days: (1, 3),
    deliver_by: 2,
    hive_count: 4,
    min_frames: 7,
    bands: [(0, 1), (4, 900), (6, 75)],
  },
  Deal {
    grower: 1,
    days: (0, 2),
    deliver_by: 0,
    hive_count: 2,
    min_frames: 2,
    bands: [(3, 9_999), (8, 14_000)],
  },
  Deal { grower: 1, days: (2, 3), hive_count: 4, min_frames: 5, bands: [(5, 10_050), (7, 20_000)] },
  Deal {
    grower: 0,
    days: (0, 3),
    hive_count: 5,
    min_frames: 6,
    bands: [(1, 700)],
    is_booked_only: true,
  },
]

// The contracts that need no booking come first.
const open_deal_count = 4

fn keeper_of(yard: Int) -> Int { yard / 2 }

data Seen { id: Int, frames: Int, is_void: Bool = false }

data Placed {
  id: Int,
  deal: Int,
  slot: Int,
  yard: Int,
  hive: Int,
  day: Int,
  replaces: Int?,
  booking: Int? = none,
  seen: List<Seen> = [],
  is_cancelled: Bool = false,
}

fn Placed.standing(self) -> List<Seen> { @seen.filter(seen => not seen.is_void) }

data Booked {
  id: Int,
  deal: Int,
  keeper: Int,
  count: Int,
  due: Int,
  is_accepted: Bool = false,
  is_released: Bool = false,
}

// Each quarantine that isn't lifted has its yard and its id. `homes` has the yard that each hive is
// in.
data Model {
  today: Int = 0,
  placed: List<Placed> = [],
  booked: List<Booked> = [],
  quarantines: List<(Int, Int)> = [],
  homes: Map<Int, Int>,
}

fn Model.is_quarantined(self, yard: Int) -> Bool {
  @quarantines.any(quarantine => quarantine.0 == yard)
}

fn Model.has_ended(self, deal: Int) -> Bool { @today > deals[deal].days.1 }

fn Model.replacement_of(self, placed: Placed) -> Placed? {
  copy @placed.first_where(other => other.replaces == some(placed.id))
}

// Returns the originals that fill a contract's slots, in the order of those.
fn Model.filling(self, deal: Int) -> List<Placed> {
  @placed
    .filter(it => it.deal == deal and it.replaces is none and not it.is_cancelled)
    .sorted_by(it => it.slot)
}

fn Model.status(self, booked: Booked) -> Text {
  if booked.is_released { return "released" }
  if @today > booked.due { return "closed" }
  if booked.is_accepted { "accepted" } else { "offered" }
}

fn Model.is_over(self, booked: Booked) -> Bool { booked.is_released or @today > booked.due }

fn Model.delivered(self, booked: Booked) -> Int {
  @placed.count(it => it.booking == some(booked.id) and not it.is_cancelled)
}

fn Model.held(self, deal: Int) -> Int {
  @booked.filter(it => it.deal == deal and not @is_over(it)).sum(it => it.count - @delivered(it))
}

fn Model.spare(self, deal: Int) -> Int {
  deals[deal].hive_count - @filling(deal).size - @held(deal)
}

fn Model.booking_for(self, deal: Int, keeper: Int) -> Int? {
  usable = @booked
    .filter(it => it.deal == deal and it.keeper == keeper)
    .filter(it => @status(it) == "accepted" and @delivered(it) < it.count)
  usable.min_by(it => (it.due, it.id))?.id
}

// Each rule's code, and whether a request breaks it.
type Rules = List<(Text, Bool)>

fn Model.date_rules(self, deal: Int) -> Rules {
  [("not_started", @today < deals[deal].days.0), ("ended", @has_ended(deal))]
}

// The first of `ordered` that's broken has to be the answer. If none is, any of `others` may be.
fn first_of(ordered: Rules, others: Rules = []) -> Rules {
  if ordered.first_where(rule => rule.1) is some(broken) { [broken] } else { others }
}

fn Model.supply_rules(self, deal: Int, hive: Int) -> Rules {
  served = @placed.filter(other => other.hive == hive and not other.is_cancelled)
  is_in_use = served.any(other => not @has_ended(other.deal) and @replacement_of(other) is none)
  @date_rules(deal) + [
    ("apiary_quarantined", @is_quarantined(@homes[hive])),
    ("hive_already_used", served.any(other => other.deal == deal)),
    ("hive_in_use", is_in_use),
  ]
}

// What a beekeeper has earned on a contract, and the inspections that count.
data Share { hives: Int, counted: List<Seen>, band: (Int, Int)? = none, cents: Int = 0 }

fn Model.share(self, deal: Int, keeper: Int) -> Share {
  originals = @filling(deal).filter(it => keeper_of(it.yard) == keeper)

  var counted = List<Seen>()
  for original in originals {
    var history = original.standing()
    if @replacement_of(original) is some(replacement) { history += replacement.standing() }
    if history.last() is some(latest) { counted.push(latest) }
  }

  hives = originals.size
  if counted.is_empty() { return Share { hives, counted } }
  average = counted.sum(seen => seen.frames) / counted.size
  band = deals[deal].bands.last_where(it => it.0 <= average) else return Share { hives, counted }
  Share { hives, counted, band, cents: band.1 * hives }
}

fn two_places(hundredths: Int) -> Text { "{hundredths / 100}.{(hundredths % 100).zero_pad(2)}" }

fn band_json(band: (Int, Int)) -> Text {
  "\{\"min_frames\":{band.0},\"rate\":{two_places(band.1)}}"
}

// ## Requests, each made of the server and the model

data Season {
  yards: List<Yard>,
  growers: List<TestClient>,
  inspector: TestClient,
  contracts: List<Int>,
  model: Model,
}

fn date_of(day: Int) -> Text { "2027-03-0{day + 1}" }

fn new_season() -> Season {
  growers: List<TestClient> = [join("gus", :grower), join("gil", :grower)]
  contracts = deals.map(deal => {
    (starts_on, ends_on) = (date_of(deal.days.0), date_of(deal.days.1))
    deliver_by = deal.deliver_by.map(date_of)
    bands = deal.bands.map(band_json).join(",")
    body = terms(deal.hive_count, starts_on, ends_on, "[{bands}]", deal.min_frames, deliver_by)
    sent = if deal.is_booked_only { scenes.booked_only(body) } else { body }
    created(growers[deal.grower].post("/contracts", sent))
  })

  keepers = [join("ann", :beekeeper), join("bo", :beekeeper)]
  yards = List.filled_by(4, yard => add_yard(keepers[keeper_of(yard)], "yard {yard}"))
  var homes = Map<Int, Int>()
  for at, yard in yards {
    for hive in yard.hives { homes[hive] = at }
  }

  Season { yards, growers, inspector: join("ida", :inspector), contracts, model: Model { homes } }
}

// Returns the row's id, if the request breaks no rule. A refusal has to name one that it breaks.
fn outcome(reply: Reply, rules: Rules, success: Int = 201) -> Int? {
  if not rules.any(rule => rule.1) {
    expect reply.status() == success
    return reply.int_at("id")
  }

  expect rules.has((refusal(reply), true))
  none
}

fn Season.apiary_of(self, hive: Int) -> Int { @yards[@model.homes[hive]].apiary }

// `pick` chooses among the hives that were registered in `first_yard`.
fn Season.place(edit self, deal: Int, first_yard: Int, pick: Int) {
  hive = @yards[first_yard].hives[pick]
  yard = @model.homes[hive]
  was_booked = @model.booked.any(it => it.deal == deal and it.keeper == keeper_of(yard))
  if deals[deal].is_booked_only and not was_booked {
    expect @yards[yard].place(@contracts[deal], hive).status() == 404
    return
  }

  filled = @model.filling(deal).map(other => other.slot)
  is_closed = deals[deal].deliver_by is some(last_day) and @model.today > last_day
  var rules = first_of(
    @model.date_rules(deal) + [("delivery_closed", is_closed)],
    @model.supply_rules(deal, hive) + [("contract_full", filled.size >= deals[deal].hive_count)],
  )

  booking = @model.booking_for(deal, keeper_of(yard))
  if booking is none and not rules.any(rule => rule.1) {
    rules = first_of([
      ("not_booked", deals[deal].is_booked_only),
      ("slots_reserved", @model.spare(deal) == 0),
    ])
  }

  id = outcome(@yards[yard].place(@contracts[deal], hive), rules) else return
  var slot = 1
  while filled.has(slot) { slot += 1 }
  @model.placed.push(Placed {
    id,
    deal,
    slot,
    yard,
    hive,
    day: @model.today,
    replaces: none,
    booking,
  })
}

// `pick` chooses among the days on which the booking may be due.
fn Season.book(edit self, deal: Int, keeper: Int, count: Int, pick: Int) {
  last_day = deals[deal].deliver_by else deals[deal].days.1
  due = min(max(@model.today, deals[deal].days.0) + pick, last_day)
  rules = first_of([
    ("ended", @model.has_ended(deal)),
    ("delivery_closed", @model.today > last_day),
    ("overbooked", count > @model.spare(deal)),
  ])

  (grower, keeper_id) = (@growers[deals[deal].grower], @yards[keeper * 2].keeper_id)
  reply = scenes.book(grower, @contracts[deal], keeper_id, count, date_of(due))
  id = outcome(reply, rules) else return
  @model.booked.push(Booked { id, deal, keeper, count, due })
}

fn Season.accept(edit self, at: Int) {
  booked = @model.booked[at]
  rules =
    first_of([("booking_closed", @model.is_over(booked)), ("already_accepted", booked.is_accepted)])
  reply = scenes.accept(@yards[booked.keeper * 2].keeper, booked.id)
  _ = outcome(reply, rules, success: 200) else return
  @model.booked[at].is_accepted = true
}

fn Season.release(edit self, at: Int, is_by_grower: Bool) {
  booked = @model.booked[at]
  rules = first_of([
    ("booking_closed", @model.is_over(booked)),
    ("already_accepted", booked.is_accepted and is_by_grower),
  ])

  (grower, keeper) = (@growers[deals[booked.deal].grower], @yards[booked.keeper * 2].keeper)
  reply = scenes.release(if is_by_grower { grower } else { keeper }, booked.id)
  _ = outcome(reply, rules, success: 200) else return
  @model.booked[at].is_released = true
}

fn Season.inspect(edit self, at: Int, frames: Int) {
  placed = @model.placed[at]
  rules = first_of(@model.date_rules(placed.deal) + [("already_cancelled", placed.is_cancelled)], [
    ("already_replaced", @model.replacement_of(placed) is not none),
  ])

  id = outcome(sample(@inspector, placed.id, frames), rules) else return
  @model.placed[at].seen.push(Seen { id, frames })
}

// `back` counts from the placement's last inspection, and goes round.
fn Season.void(edit self, at: Int, back: Int) {
  placed = @model.placed[at]
  if placed.seen.is_empty() { return }
  chosen = placed.seen.size - 1 - back % placed.seen.size
  seen = placed.seen[chosen]
  rules = first_of([("ended", @model.has_ended(placed.deal)), ("already_voided", seen.is_void)])
  _ = outcome(scenes.void(@inspector, seen.id), rules, success: 200) else return
  @model.placed[at].seen[chosen].is_void = true
}

// `pick` chooses among the hives of both of the beekeeper's yards.
fn Season.replace(edit self, at: Int, pick: Int) {
  weak = @model.placed[at]
  hive = @yards[keeper_of(weak.yard) * 2 + pick / 4].hives[pick % 4]
  yard = @model.homes[hive]
  standing = weak.standing()
  is_strong = standing.last() is some(latest) and latest.frames >= deals[weak.deal].min_frames
  others = @model.supply_rules(weak.deal, hive) + [
    ("is_replacement", weak.replaces is not none),
    ("already_replaced", @model.replacement_of(weak) is not none),
    ("not_inspected", standing.is_empty()),
    ("not_below_minimum", is_strong),
  ]

  rules =
    first_of(@model.date_rules(weak.deal) + [("already_cancelled", weak.is_cancelled)], others)
  id = outcome(@yards[yard].replace(weak.id, hive), rules) else return
  (deal, slot, day) = (weak.deal, weak.slot, @model.today)
  @model.placed.push(Placed { id, deal, slot, yard, hive, day, replaces: weak.id })
}

// A full 24 hours pass between one day's last step and the next day's first.
fn Season.cancel(edit self, at: Int) {
  placed = @model.placed[at]
  rules = first_of([
    ("ended", @model.has_ended(placed.deal)),
    ("already_cancelled", placed.is_cancelled),
    ("is_replacement", placed.replaces is not none),
    ("already_inspected", not placed.standing().is_empty()),
    ("already_replaced", @model.replacement_of(placed) is not none),
    ("too_late", placed.day < @model.today),
  ])

  reply = @yards[placed.yard].cancel(placed.id)
  _ = outcome(reply, rules, success: 200) else return
  expect reply.int_at("current_apiary_id") == @apiary_of(placed.hive)
  @model.placed[at].is_cancelled = true
}

// The beekeeper of the yard `to` asks for the move, whoever's the hive is.
fn Season.move(edit self, hive: Int, to: Int) {
  from = @model.homes[hive]
  reply = scenes.move_hive(@yards[to].keeper, hive, @yards[to].apiary)
  if keeper_of(from) != keeper_of(to) {
    expect reply.status() == 404
    return
  }

  rules: Rules = [("apiary_quarantined", from != to and @model.is_quarantined(from))]
  _ = outcome(reply, rules, success: 200) else return
  @model.homes[hive] = to
}

fn Season.declare(edit self, yard: Int) {
  id = scenes.new_quarantine(@inspector, @yards[yard].apiary)
  @model.quarantines.push((yard, id))
}

fn Season.lift(edit self, yard: Int) {
  at = @model.quarantines.find_where(quarantine => quarantine.0 == yard) else return
  (_, id) = @model.quarantines.remove(at)
  expect @inspector.post("/quarantines/{id}/lift", "").status() == 200
}

// ## What the server shows

fn expect_share(report: Reply, path: Str, share: Share) {
  expect report.int_at("{path}.hives") == share.hives
  expect report.json_at("{path}.band") == (share.band.map(band_json) else "null")
  expect report.json_at("{path}.amount") == two_places(share.cents)
  expect report.int_at("{path}.inspections.size") == share.counted.size
  for at, seen in share.counted {
    expect report.int_at("{path}.inspections.{at}.id") == seen.id
    expect report.int_at("{path}.inspections.{at}.frames") == seen.frames
  }

  (status, average) = (report.text_at("{path}.status"), report.json_at("{path}.average_frames"))
  if share.counted.is_empty() {
    expect status == "unsampled" and average == "null"
  } else {
    expect status == if share.band is none { "below_bands" } else { "in_band" }
    expect average == two_places(100 * share.counted.sum(seen => seen.frames) / share.counted.size)
  }
}

fn Season.expect_report(self, grower: Int) {
  report = @growers[grower].get("/owed")
  var listed = 0
  for keeper in 0..2 {
    var served = 0, total = 0
    for deal, agreed in deals {
      share = @model.share(deal, keeper)
      if agreed.grower != grower or share.hives == 0 { continue }

      path = "items.{listed}.contracts.{served}"
      expect report.int_at("{path}.contract_id") == @contracts[deal]
      expect report.json_at("{path}.has_ended") == "{@model.has_ended(deal)}"
      expect_share(report, path, share)
      served += 1
      total += share.cents
    }

    if served == 0 { continue }
    expect report.int_at("items.{listed}.contracts.size") == served
    expect report.json_at("items.{listed}.amount") == two_places(total)
    listed += 1
  }

  expect report.int_at("items.size") == listed
}

fn or_null(number: Int?) -> Text { number.map(it => "{it}") else "null" }

fn Season.expect_placements(self, deal: Int) {
  (grower, contract) = (@growers[deals[deal].grower], "/contracts/{@contracts[deal]}")
  expect grower.get(contract).int_at("hives_placed") == @model.filling(deal).size

  listed = grower.get("{contract}/placements")
  expected = @model.placed.filter(placed => placed.deal == deal)
  expect listed.int_at("items.size") == expected.size
  for at, placed in expected {
    path = "items.{at}"
    is_quarantined = @model.is_quarantined(placed.yard)
    expect listed.int_at("{path}.hive_id") == placed.hive
    expect listed.int_at("{path}.apiary_id") == @yards[placed.yard].apiary
    expect listed.int_at("{path}.slot") == placed.slot
    expect (listed.json_at("{path}.cancelled_at") != "null") == placed.is_cancelled
    expect listed.json_at("{path}.apiary_is_quarantined") == "{is_quarantined}"
    expect listed.json_at("{path}.latest_frames") == or_null(placed.standing().last()?.frames)
    expect listed.json_at("{path}.booking_id") == or_null(placed.booking)
    expect listed.json_at("{path}.replaces_id") == or_null(placed.replaces)
    expect listed.json_at("{path}.replaced_by_id") == or_null(@model.replacement_of(placed)?.id)
  }
}

fn Season.expect_bookings(self, deal: Int) {
  shown = @inspector.get("/contracts/{@contracts[deal]}")
  expect shown.int_at("hives_held") == @model.held(deal)
  expect shown.int_at("hives_placed") + shown.int_at("hives_held") <= deals[deal].hive_count

  listed = @inspector.get("/bookings?contract_id={@contracts[deal]}")
  expected = @model.booked.filter(booked => booked.deal == deal)
  expect scenes.ids(listed) == expected.map(booked => booked.id)
  for at, booked in expected {
    expect listed.text_at("items.{at}.status") == @model.status(booked)
    expect listed.int_at("items.{at}.delivered") == @model.delivered(booked)
  }

  if not deals[deal].is_booked_only { return }
  for keeper in 0..2 {
    agreed = expected.filter(it => it.keeper == keeper and it.is_accepted).sum(it => it.count)
    expect @model.filling(deal).count(it => keeper_of(it.yard) == keeper) <= agreed
  }
}

fn Season.expect_hives(self, yard: Int) {
  listed = @inspector.get("/apiaries/{@yards[yard].apiary}/hives")
  expect scenes.ids(listed)
    == @model.homes.keys().filter(hive => @model.homes[hive] == yard).sorted()
}

// Whatever has become of a placement, all but its grower are told where its hive is now.
fn Season.expect_whereabouts(self, deal: Int) {
  path = "/contracts/{@contracts[deal]}/placements"
  expected = @model.placed.filter(placed => placed.deal == deal)
  (inspected, rented) = (@inspector.get(path), @growers[deals[deal].grower].get(path))
  for at, placed in expected {
    expect inspected.int_at("items.{at}.current_apiary_id") == @apiary_of(placed.hive)
    expect rented.json_at("items.{at}.current_apiary_id") == "null"
  }

  for keeper in 0..2 {
    own = @yards[keeper * 2].keeper.get(path)
    for at, placed in expected.filter(placed => keeper_of(placed.yard) == keeper) {
      expect own.int_at("items.{at}.current_apiary_id") == @apiary_of(placed.hive)
    }
  }
}

fn Season.expect_inspections(self, placed: Placed) {
  listed = @growers[deals[placed.deal].grower].get("/placements/{placed.id}/inspections")
  expect scenes.ids(listed) == placed.seen.map(seen => seen.id)
  for at, seen in placed.seen {
    expect listed.int_at("items.{at}.frames") == seen.frames
    for field in ["voided_at", "voided_by"] {
      expect (listed.json_at("items.{at}.{field}") != "null") == seen.is_void
    }
  }
}

// ## Seasons

// Takes random steps each day, and compares all that the server shows with the model at the end of
// it. Returns the season as it ended, so that a test can see that it reached enough.
fn play(seed: u64, days: Int, steps_a_day: Int, step: fn(edit Season, edit Rng)) -> Season {
  var season = new_season(), rng = random.new(seed)
  for _ in 0..days {
    for _ in 0..steps_a_day { step(edit season, edit rng) }

    for yard in 0..4 { season.expect_hives(yard) }
    for grower in 0..2 { season.expect_report(grower) }
    for deal in 0..deals.size {
      season.expect_placements(deal)
      season.expect_whereabouts(deal)
      season.expect_bookings(deal)
    }

    scenes.pass_days(1)
    season.model.today += 1
  }

  for placed in season.model.placed { season.expect_inspections(placed) }
  season
}

fn step_with_replacements(edit season: Season, edit rng: Rng) {
  size = season.model.placed.size
  match if size == 0 { 0 } else { rng.below(25) } {
    0..=4 => season.place(rng.below(open_deal_count), rng.below(4), rng.below(4))
    5..=11 => season.inspect(rng.below(size), rng.below(if rng.below(2) == 0 { 5 } else { 12 }))
    12..=19 => season.replace(rng.below(size), rng.below(8))
    20..=21 => season.cancel(rng.below(size))
    22..=23 => season.cancel(size - 1)
    else => season.declare(rng.below(4))
  }

  if rng.below(4) == 0 { season.lift(rng.below(4)) }
  season.expect_report(rng.below(2))
}

test "the server agrees with the model through a season" {
  set_time_limit(5m)
  seed = each(u64(1), 2, 3, 4, 5, 6)
  with_server(() => {
    model = play(seed, days: 5, steps_a_day: 50, step: step_with_replacements).model

    // A season that never reaches a replacement or a cancellation would test too little.
    expect model.placed.any(placed => placed.replaces is not none)
    expect model.placed.any(placed => placed.is_cancelled)
  })
}

fn step_with_bookings(edit season: Season, edit rng: Rng) {
  (placed, booked) = (season.model.placed.size, season.model.booked.size)
  deal = rng.below(deals.size)
  match rng.below(25) {
    0..=5 => season.book(deal, rng.below(2), 1 + rng.below(2), rng.below(3))
    6..=9 if booked > 0 => season.accept(booked - 1)
    10 if booked > 0 => season.accept(rng.below(booked))
    11..=12 if booked > 0 => season.release(rng.below(booked), rng.below(2) == 0)
    13..=14 if placed > 0 => season.cancel(placed - 1 - rng.below(min(placed, 3)))
    15 if placed > 0 => {
      at = rng.below(placed)
      season.inspect(at, rng.below(5))
      season.replace(at, rng.below(8))
    }
    else => season.place(deal, rng.below(4), rng.below(4))
  }

  season.expect_bookings(deal)
}

test "the server agrees with the model through a season with bookings" {
  set_time_limit(5m)
  seed = each(u64(1), 2, 3, 4, 5, 6)
  with_server(() => {
    model = play(seed, days: 5, steps_a_day: 70, step: step_with_bookings).model

    // A season that never draws on a booking, or never releases one, would test too little.
    expect model.placed.any(placed => placed.booking is not none)
    expect model.booked.any(booked => booked.is_released)
  })
}

fn step_with_moves(edit season: Season, edit rng: Rng) {
  placed = season.model.placed.size
  match rng.below(20) {
    0..=4 => season.place(rng.below(open_deal_count), rng.below(4), rng.below(4))
    5..=7 if placed > 0 => {
      at = rng.below(placed)
      season.inspect(at, rng.below(9))
      season.replace(at, rng.below(8))
    }
    8 if placed > 0 => season.cancel(placed - 1)
    9 => season.declare(rng.below(4))
    10..=11 => season.lift(rng.below(4))
    else => {
      season.move(season.yards[rng.below(4)].hives[rng.below(4)], rng.below(4))
      season.expect_report(rng.below(2))
    }
  }
}

test "the server agrees with the model through a season with moves" {
  set_time_limit(5m)
  seed = each(u64(1), 2, 3, 4)
  with_server(() => {
    season = play(seed, days: 4, steps_a_day: 70, step: step_with_moves)

    // A season in which no hive moves before it's placed, or none after, would test too little.
    expect season.model.placed.any(placed => not season.yards[placed.yard].hives.has(placed.hive))
    expect season.model.placed.any(placed => season.model.homes[placed.hive] != placed.yard)
  })
}

fn step_with_voids(edit season: Season, edit rng: Rng) {
  size = season.model.placed.size
  recent = if size == 0 { 0 } else { size - 1 - rng.below(min(size, 4)) }
  match if size == 0 { 0 } else { rng.below(20) } {
    0..=3 => season.place(rng.below(open_deal_count), rng.below(4), rng.below(4))
    4..=7 => season.inspect(recent, rng.below(10))
    8..=10 => {
      season.inspect(recent, rng.below(4))
      season.replace(recent, rng.below(8))
    }
    11..=12 => season.replace(recent, rng.below(8))
    13..=14 => season.void(rng.below(size), rng.below(4))
    15..=16 => season.void(recent, rng.below(2))
    17 => season.cancel(recent)
    else => {
      season.inspect(recent, rng.below(10))
      for back in 0..season.model.placed[recent].seen.size { season.void(recent, back) }
      season.cancel(recent)
    }
  }

  season.expect_report(rng.below(2))
}

test "the server agrees with the model through a season with voids" {
  set_time_limit(5m)
  seed = each(u64(1), 2, 3, 4)
  with_server(() => {
    model = play(seed, days: 5, steps_a_day: 50, step: step_with_voids).model

    // A season would test too little unless a cancelled hive and a replaced one lost every reading.
    cleared = model.placed.filter(it => not it.seen.is_empty() and it.standing().is_empty())
    expect cleared.any(placed => placed.is_cancelled)
    expect cleared.any(placed => model.replacement_of(placed) is not none)
  })
}
