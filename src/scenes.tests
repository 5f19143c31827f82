// Steps for the tests that run the real server beside an empty database, on a simulated network
// and clock. The clock starts on 2027-03-01.
import json
import keys { FakeKeys }
import time
import server/db { Schema }
import server/scenarios { Reply, TestClient, as_user, day, kill, start, wait }
import server/test_db
import ./access { Role }
import ./database
import ./main

const admin_token: Str = "the admin's token for tests"

// The test database accepts any client, so its password is empty.
pub fn fake_keys() -> FakeKeys {
  FakeKeys.with_keys([("DATABASE_URL", "".bytes), ("ADMIN_TOKEN", admin_token.bytes)])
}

pub fn with_server(scene: fn()) { test_db.run(main.main, database.Migrations.steps, scene) }

pub fn with_token(name: Str, token: Str) -> TestClient {
  as_user(name).with_header("authorization", "Bearer {token}")
}

pub fn admin() -> TestClient { with_token("admin", admin_token) }

pub fn signed_in(name: Str, account: Int) -> TestClient {
  with_token(name, admin().post("/accounts/{account}/token", "").text_at("token"))
}

pub fn join(name: Str, role: Role) -> TestClient {
  body = json.object().put("name", name).put("role", role).finish()
  signed_in(name, admin().post("/accounts", body).int_at("id"))
}

// Returns the id of what a request has added.
pub fn created(reply: Reply) -> Int {
  expect reply.status() == 201
  reply.int_at("id")
}

// Returns the code of the rule that has refused a request.
pub fn refusal(reply: Reply) -> Text {
  expect reply.status() == 409
  reply.text_at("code")
}

pub fn moment_at(reply: Reply, field: Str) -> Moment {
  time.parse(reply.text_at(field)) else panic("that field is a time")
}

pub fn ids(list: Reply) -> List<Int> {
  List.filled_by(list.int_at("items.size"), at => list.int_at("items.{at}.id"))
}

pub fn new_apiary(keeper: TestClient, name: Str) -> Int {
  created(keeper.post("/apiaries", json.object().put("name", name).finish()))
}

pub fn new_hive(keeper: TestClient, apiary: Int, tag: Str) -> Int {
  created(keeper.post("/apiaries/{apiary}/hives", json.object().put("tag", tag).finish()))
}

pub fn move_hive(keeper: TestClient, hive: Int, apiary: Int) -> Reply {
  keeper.post("/hives/{hive}/move", json.object().put("apiary_id", apiary).finish())
}

pub fn new_quarantine(inspector: TestClient, apiary: Int) -> Int {
  created(inspector.post("/apiaries/{apiary}/quarantines", `{"reason":"Foulbrood"}`))
}

const usual_bands: Str =
  `[{"min_frames":8,"rate":200},{"min_frames":4,"rate":100.50},{"min_frames":6,"rate":150}]`

// Returns the body of a contract.
pub fn terms(
  hive_count: Int = 3,
  starts_on: Str = "2027-03-01",
  ends_on: Str = "2027-03-03",
  bands: Str = usual_bands,
  min_frames: Int = 4,
  deliver_by: Str? = none,
) -> Text {
  delivery = if deliver_by is some(last_day) { "\"deliver_by\":\"{last_day}\"," } else { "" }
  """
    \{"crop":"Almonds","starts_on":"{starts_on}","ends_on":"{ends_on}",{delivery}
    "hive_count":{hive_count},"min_frames":{min_frames},"bands":{bands}}
    """
}

// A contract from 1 February to 15 March, which pays 150.00 from 4 frames and 195.50 from 8.
pub fn spring_terms(hive_count: Int, deliver_by: Str? = none) -> Text {
  bands = `[{"min_frames":4,"rate":150},{"min_frames":8,"rate":195.50}]`
  terms(hive_count, "2027-02-01", "2027-03-15", bands, deliver_by: deliver_by)
}

pub fn booked_only(body: Str) -> Text { body.replace(`"crop"`, `"booked_only":true,"crop"`) }

pub fn new_contract(grower: TestClient, hive_count: Int = 3) -> Int {
  created(grower.post("/contracts", terms(hive_count)))
}

// A beekeeper, one of their apiaries, and the hives that were registered there.
pub data Yard { keeper: TestClient, keeper_id: Int, apiary: Int, hives: List<Int> }

// A new beekeeper with an apiary of four hives.
pub fn new_yard(name: Str) -> Yard { add_yard(join(name, :beekeeper), name) }

pub fn add_yard(keeper: TestClient, name: Str) -> Yard {
  add_yard_of(keeper, name, List.filled_by(4, i => "{name} {i}"))
}

fn add_yard_of(keeper: TestClient, name: Str, tags: [Text]) -> Yard {
  added = keeper.post("/apiaries", json.object().put("name", name).finish())
  apiary = created(added)
  hives = tags.map(tag => new_hive(keeper, apiary, tag))
  Yard { keeper, keeper_id: added.int_at("beekeeper_id"), apiary, hives }
}

pub fn Yard.place(self, contract: Int, hive: Int) -> Reply {
  @keeper.post("/contracts/{contract}/placements", json.object().put("hive_id", hive).finish())
}

pub fn Yard.replace(self, placement: Int, hive: Int) -> Reply {
  @keeper.post("/placements/{placement}/replacement", json.object().put("hive_id", hive).finish())
}

pub fn Yard.cancel(self, placement: Int) -> Reply {
  @keeper.post("/placements/{placement}/cancel", "")
}

// Returns the apiary that each of a contract's placements shows.
pub fn origins(viewer: TestClient, contract: Int) -> List<Int> {
  listed = viewer.get("/contracts/{contract}/placements")
  List.filled_by(listed.int_at("items.size"), at => listed.int_at("items.{at}.apiary_id"))
}

// Time passes quickest while the server is off.
pub fn pass_days(days: Int) {
  kill()
  wait(day * days)
  start([])
}

// Sets the server's clock, forward or back, to a UTC time such as "2027-02-05T12:00:00".
pub fn set_clock(to: Str) {
  moment = time.parse("{to}Z") else panic("that's a time")
  scenarios.move_clock(moment - Clock.now())
}

pub fn sample(inspector: TestClient, placement: Int, frames: Int) -> Reply {
  body = json.object().put("frames", frames).finish()
  inspector.post("/placements/{placement}/inspections", body)
}

pub fn void(inspector: TestClient, inspection: Int) -> Reply {
  inspector.post("/inspections/{inspection}/void", "")
}

pub fn book(
  grower: TestClient,
  contract: Int,
  keeper_id: Int,
  count: Int,
  due_on: Str? = none,
) -> Reply {
  due = if due_on is some(last_day) { ",\"due_on\":\"{last_day}\"" } else { "" }
  body = "\{\"beekeeper_id\":{keeper_id},\"hive_count\":{count}{due}}"
  grower.post("/contracts/{contract}/bookings", body)
}

pub fn accept(client: TestClient, booking: Int) -> Reply {
  client.post("/bookings/{booking}/accept", "")
}

pub fn release(client: TestClient, booking: Int) -> Reply {
  client.post("/bookings/{booking}/release", "")
}

// Gus's spring contract, and the people around it, whose accounts are 1 to 5 in this order.
pub data Market {
  ann: Yard,    // Ridge, with A1 to A4
  creek: Yard,  // Ann's other apiary, with C1
  bo: Yard,     // Marsh, with B1 to B4
  gus: TestClient,
  ida: TestClient,
  ivo: TestClient,
  contract: Int,
}

// This sets the clock to 10 January, before the contract starts.
pub fn new_market(
  hive_count: Int,
  is_booked_only: Bool = false,
  deliver_by: Str = "2027-02-10",
) -> Market {
  set_clock("2027-01-10T12:00:00")
  ann = add_yard_of(join("Ann", :beekeeper), "Ridge", ["A1", "A2", "A3", "A4"])
  creek = add_yard_of(ann.keeper, "Creek", ["C1"])
  bo = add_yard_of(join("Bo", :beekeeper), "Marsh", ["B1", "B2", "B3", "B4"])
  (gus, ida, ivo) = (join("Gus", :grower), join("Ida", :inspector), join("Ivo", :inspector))
  body = spring_terms(hive_count, deliver_by)
  contract = created(gus.post("/contracts", if is_booked_only { booked_only(body) } else { body }))
  Market { ann, creek, bo, gus, ida, ivo, contract }
}

// A new market at noon on 1 February, its contract's first day.
pub fn running_market(hive_count: Int, deliver_by: Str = "2027-02-10") -> Market {
  market = new_market(hive_count, deliver_by: deliver_by)
  set_clock("2027-02-01T12:00:00")
  market
}

// Returns the id of another of Gus's spring contracts.
pub fn Market.add_contract(self, hive_count: Int) -> Int {
  created(@gus.post("/contracts", spring_terms(hive_count, "2027-02-10")))
}

pub fn Market.book(self, yard: Yard, count: Int, due_on: Str? = none) -> Reply {
  book(@gus, @contract, yard.keeper_id, count, due_on)
}

// Returns the id of a new booking that its beekeeper has accepted.
pub fn Market.agree(self, yard: Yard, count: Int, due_on: Str? = none) -> Int {
  booking = created(@book(yard, count, due_on))
  expect accept(yard.keeper, booking).status() == 200
  booking
}

pub fn Market.withdraw(self) -> Reply { @gus.delete("/contracts/{@contract}") }

pub fn Market.place(self, yard: Yard, at: Int) -> Reply { yard.place(@contract, yard.hives[at]) }

pub fn Market.placed_and_held(self) -> (Int, Int) {
  details = @gus.get("/contracts/{@contract}")
  (details.int_at("hives_placed"), details.int_at("hives_held"))
}

// Returns one of a booking's fields, as JSON.
pub fn Market.shown(self, booking: Int, field: Str) -> Text {
  listed = @gus.get("/bookings")
  at = ids(listed).find(booking) else panic("that booking is listed")
  listed.json_at("items.{at}.{field}")
}
