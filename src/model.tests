// Plays random seasons on the server and on a plain model of the rules, which shares none of its
// code, and compares each answer and each grower's report.
import keys
import random
import server/scenarios { Reply, TestClient }
import ./scenes { Yard, created, fake_keys, join, new_yard, sample, terms, with_server }

with scenarios
with Keys, keys.KeyChecks = fake_keys()

// Growers, beekeepers, contracts and placements go by their position, and days from the first.
data Deal { grower: Int, first_day: Int, last_day: Int, hive_count: Int }

const deals: List<Deal> = [
  Deal { grower: 0, first_day: 0, last_day: 1, hive_count: 3 },
  Deal { grower: 0, first_day: 1, last_day: 3, hive_count: 4 },
  Deal { grower: 1, first_day: 0, last_day: 2, hive_count: 2 },
]

data Seen { id: Int, frames: Int }
data Placed { id: Int, deal: Int, keeper: Int, hive: Int, replaces: Int?, seen: List<Seen> = [] }

// Each quarantine that stands has its beekeeper and its id.
data Model { today: Int = 0, placed: List<Placed> = [], quarantines: List<(Int, Int)> = [] }

fn Model.is_running(self, deal: Int) -> Bool {
  deals[deal].first_day <= @today <= deals[deal].last_day
}

fn Model.replacement_of(self, placed: Placed) -> Placed? {
  copy @placed.first_where(other => other.replaces == some(placed.id))
}

fn Model.may_supply(self, deal: Int, keeper: Int, hive: Int) -> Bool {
  is_taken = @placed.any(
    other => other.hive == hive
      and (other.deal == deal or (@is_running(other.deal) and @replacement_of(other) is none))
  )

  @is_running(deal) and @quarantines.all(quarantine => quarantine.0 != keeper) and not is_taken
}

// Returns what a beekeeper has earned on a contract in cents, and the inspections that count.
fn Model.share(self, deal: Int, keeper: Int) -> (Int, List<Seen>) {
  originals = @placed.filter(it => it.deal == deal and it.keeper == keeper and it.replaces is none)
  var counted = List<Seen>()
  for original in originals {
    var history = copy original.seen
    if @replacement_of(original) is some(replacement) { history += replacement.seen }
    if history.last() is some(latest) { counted.push(latest) }
  }

  if counted.is_empty() { return (0, []) }
  rate = match counted.sum(seen => seen.frames) / counted.size {
    0..=3 => 0
    4 | 5 => 10_050
    6 | 7 => 15_000
    else => 20_000
  }

  (rate * originals.size, counted)
}

fn money(cents: Int) -> Text { "{cents / 100}.{(cents % 100).zero_pad(2)}" }

data Season {
  yards: List<Yard>,
  growers: List<TestClient>,
  inspector: TestClient,
  contracts: List<Int>,
  model: Model = Model {},
}

fn new_season() -> Season {
  growers: List<TestClient> = [join("gus", :grower), join("gil", :grower)]
  contracts = deals.map(deal => {
    body = terms(deal.hive_count, "2027-03-0{deal.first_day + 1}", "2027-03-0{deal.last_day + 1}")
    created(growers[deal.grower].post("/contracts", body))
  })

  yards: List<Yard> = [new_yard("ann"), new_yard("bo")]
  Season { yards, growers, inspector: join("ida", :inspector), contracts }
}

// Returns the new row's id, if the request was allowed.
fn outcome(reply: Reply, is_allowed: Bool) -> Int? {
  expect reply.status() == if is_allowed { 201 } else { 409 }
  if is_allowed { reply.int_at("id") } else { none }
}

fn Season.place(edit self, deal: Int, keeper: Int, pick: Int) {
  hive = @yards[keeper].hives[pick]
  filled = @model.placed.count(other => other.deal == deal and other.replaces is none)
  is_allowed = @model.may_supply(deal, keeper, hive) and filled < deals[deal].hive_count
  id = outcome(@yards[keeper].place(@contracts[deal], hive), is_allowed) else return
  @model.placed.push(Placed { id, deal, keeper, hive, replaces: none })
}

fn Season.inspect(edit self, at: Int, frames: Int) {
  placed = @model.placed[at]
  is_allowed = @model.is_running(placed.deal) and @model.replacement_of(placed) is none
  id = outcome(sample(@inspector, placed.id, frames), is_allowed) else return
  @model.placed[at].seen.push(Seen { id, frames })
}

fn Season.replace(edit self, at: Int, pick: Int) {
  weak = @model.placed[at]
  hive = @yards[weak.keeper].hives[pick]
  is_allowed = @model.may_supply(weak.deal, weak.keeper, hive)
    and weak.replaces is none
    and @model.replacement_of(weak) is none
    and weak.seen.last() is some(latest)
    and latest.frames < 4

  id = outcome(@yards[weak.keeper].replace(weak.id, hive), is_allowed) else return
  @model.placed.push(Placed { id, deal: weak.deal, keeper: weak.keeper, hive, replaces: weak.id })
}

fn Season.declare(edit self, keeper: Int) {
  id = scenes.new_quarantine(@inspector, @yards[keeper].apiary)
  @model.quarantines.push((keeper, id))
}

fn Season.lift(edit self, keeper: Int) {
  at = @model.quarantines.find_where(quarantine => quarantine.0 == keeper) else return
  (_, id) = @model.quarantines.remove(at)
  expect @inspector.post("/quarantines/{id}/lift", "").status() == 200
}

fn Season.expect_report(self, grower: Int) {
  report = @growers[grower].get("/owed")
  var listed = 0
  for keeper in 0..@yards.size {
    var served = 0, total = 0
    for deal, agreed in deals {
      has_hives = @model.placed.any(placed => placed.deal == deal and placed.keeper == keeper)
      if agreed.grower != grower or not has_hives { continue }

      (cents, counted) = @model.share(deal, keeper)
      path = "items.{listed}.contracts.{served}"
      expect report.int_at("{path}.contract_id") == @contracts[deal]
      expect report.json_at("{path}.amount") == money(cents)
      expect report.int_at("{path}.inspections.size") == counted.size
      for at, seen in counted {
        expect report.int_at("{path}.inspections.{at}.id") == seen.id
      }

      served += 1
      total += cents
    }

    if served == 0 { continue }
    expect report.int_at("items.{listed}.contracts.size") == served
    expect report.json_at("items.{listed}.amount") == money(total)
    listed += 1
  }

  expect report.int_at("items.size") == listed
}

test "the server agrees with the model through a season" {
  set_time_limit(5m)
  seed = each(u64(1), 2, 3, 4, 5, 6)
  with_server(() => {
    var season = new_season(), rng = random.new(seed)
    for _ in 0..5 {
      for _ in 0..40 {
        size = season.model.placed.size
        match if size == 0 { 0 } else { rng.below(20) } {
          0..=3 => season.place(rng.below(deals.size), rng.below(2), rng.below(4))
          4..=10 =>
            season.inspect(rng.below(size), rng.below(if rng.below(2) == 0 { 5 } else { 12 }))
          11..=18 => season.replace(rng.below(size), rng.below(4))
          else => season.declare(rng.below(2))
        }

        if rng.below(4) == 0 { season.lift(rng.below(2)) }
        season.expect_report(rng.below(2))
      }

      scenes.pass_days(1)
      season.model.today += 1
    }

    // A season that never reaches a replacement would test too little.
    expect season.model.placed.any(placed => placed.replaces is not none)
  })
}
