// Helpers for scenes, which run the real server beside an empty database, on a simulated network
// and clock. The clock starts on 2027-03-01, at noon in Tanzania.
import json
import keys { FakeKeys }
import sql { Sql }
import time { Date }
import server/db { Schema }
import server/scenarios { Reply, TestClient, as_user, wait }
import server/test_db
import ./database
import ./main

const admin_token: Str = "the admin's token for tests"

// The test database accepts any client, so its password is empty.
pub fn fake_keys() -> FakeKeys {
  FakeKeys.with_keys([("DATABASE_URL", "".bytes), ("ADMIN_TOKEN", admin_token.bytes)])
}

pub fn with_server(scene: fn()) { test_db.run(main.main, database.Migrations.steps, scene) }

// Starts the server on a database that an older build wrote these rows in. That build had only the
// migrations before the first one that mentions `lacking`.
pub fn with_upgraded_server(lacking: Str, rows: Sql, scene: fn()) {
  steps = database.Migrations.steps
  count = steps.find_where(step => step.statement().with_placeholders().contains(lacking))
    else panic("no migration mentions that")
  test_db.run(main.main, steps[..count], inserts: [rows], scene)
}

pub fn with_token(name: Str, token: Str) -> TestClient {
  as_user(name).with_header("authorization", "Bearer {token}")
}

pub fn manager() -> TestClient { with_token("admin", admin_token) }

pub fn with_key(key: Str) -> TestClient { manager().with_header("idempotency-key", key) }

pub fn hire(name: Str, role: Str) -> TestClient {
  id = created(
    manager().post("/accounts", json.object().put("name", name).put("role", role).finish())
  )
  with_token(name, manager().post("/accounts/{id}/token", "").text_at("token"))
}

// Returns the id of what a request has created.
pub fn created(reply: Reply) -> Int {
  expect reply.status() == 201
  reply.int_at("id")
}

pub fn refusal(reply: Reply) -> Text { "{reply.status()} {reply.text_at("code")}" }

pub fn new_part(number: Str, lead_days: Int) -> Int {
  body = json.object().put("number", number).put("name", "Fuel pump").put("lead_days", lead_days)
  created(manager().post("/parts", body.finish()))
}

pub fn new_vehicle(name: Str) -> Int {
  created(manager().post("/vehicles", json.object().put("name", name).finish()))
}

// Adds a position that holds the first of the parts that fit it.
pub fn new_position(
  vehicle_id: Int,
  fits: [Int],
  name: Str = "fuel pump",
  removal_minutes: Int = 60,
) -> Int {
  body = json.object()
    .put("name", name)
    .put("part_id", fits[0])
    .put("fits", fits)
    .put("removal_minutes", removal_minutes)
    .put("install_minutes", 90)
  created(manager().post("/vehicles/{vehicle_id}/positions", body.finish()))
}

// Sends a write that no route would, and returns the constraint or the rule that refuses it.
pub fn refused_by(write: sql.Statement) -> Text? {
  with db.Pool = db.new_pool(), db.Db = test_db.of_scene() {
    db.transaction(tx => tx.execute(write)) catch e {
      return match e.cause {
        :constraint(name) | :foreign_key(name) | :duplicate(name) => name
        else => "{e}".trim_prefix("it broke the rule ")
      }
    }
  }

  none
}

pub fn new_trip(vehicle_id: Int, leaves_on: Str, returns_on: Str = "2027-12-31") -> Reply {
  body = json.object().put("leaves_on", leaves_on).put("returns_on", returns_on)
  manager().post("/vehicles/{vehicle_id}/trips", body.finish())
}

pub fn new_failure(position_id: Int, by: TestClient = manager()) -> Reply {
  by.post("/failures", json.object().put("position_id", position_id).finish())
}

// Moves the clock on to 08:00 on March 2, so that there's a whole working day ahead.
pub fn wait_for_day_0() { wait(20h, jumps: 1) }

pub fn on_day(day: Int) -> Text {
  "{Date.from_day_number(Date { year: 2027, month: 3, day: 2 }.day_number() + day)}"
}

// Books a trip that returns on the day that it leaves, and returns its id.
pub fn day_trip(vehicle_id: Int, day: Int) -> Int {
  created(new_trip(vehicle_id, on_day(day), on_day(day)))
}

pub fn borrow(from: Int, to: Int, by: TestClient = manager()) -> Reply {
  by.post(
    "/borrowings",
    json.object().put("from_position_id", from).put("to_position_id", to).finish(),
  )
}

pub fn repair(position_id: Int, part_id: Int) -> Reply {
  manager().post(
    "/repairs",
    json.object().put("position_id", position_id).put("part_id", part_id).finish(),
  )
}

// For `new_order`, these stand for no position and no date.
pub const for_stock: Int? = none
pub const after_lead_time: Str? = none

pub fn new_order(part_id: Int, position_id: Int?, expected_on: Str? = "2027-03-10") -> Reply {
  body = json.object()
    .put("reference", "PO-7")
    .put("part_id", part_id)
    .put("position_id", position_id)
    .put("expected_on", expected_on)
  manager().post("/orders", body.finish())
}

pub fn cancel(order_id: Int) -> Reply { manager().post("/orders/{order_id}/cancellation", "") }

// Returns the text at `path` in each of a list's items.
pub fn column(list: Reply, path: Str) -> List<Text> {
  List.filled_by(list.int_at("items.size"), i => list.text_at("items.{i}.{path}"))
}

pub fn with_nothing_on_order() -> List<Text> {
  column(manager().get("/gaps?nothing_on_order=true"), "at.vehicle")
}

pub fn donors_for(chain_id: Int) -> List<Text> {
  column(manager().get("/chains/{chain_id}/donors"), "at.vehicle")
}

// Returns when the gap that ends a chain will be ready.
pub fn ready_by(chain_id: Int) -> Text? {
  listed = json.parse(manager().get("/gaps").body)
  for gap in listed.at("items").items() {
    if gap.at("chain_id").int() == chain_id { return gap.at("ready_by").opt_text() }
  }

  panic("that chain isn't open")
}

// Returns each departure's vehicle, `outlook` and `late_chain_ids`.
pub fn outlooks(query: Str = "") -> List<Text> {
  listed = manager().get("/departures{query}")
  (vehicles, verdicts) = (column(listed, "vehicle"), column(listed, "outlook"))
  List.filled_by(vehicles.size, i => {
    "{vehicles[i]} {verdicts[i]} {listed.json_at("items.{i}.late_chain_ids")}"
  })
}

pub fn reschedule(order_id: Int, expected_on: Str) {
  body = json.object().put("expected_on", expected_on).finish()
  expect manager().patch("/orders/{order_id}", body).status() == 200
}

// Returns the vehicle that an order's part is directed to.
pub fn destination(order_id: Int) -> Text? {
  reply = manager().get("/orders/{order_id}")
  expect reply.status() == 200
  json.parse(reply.body).at("goes_to").at("vehicle").opt_text()
}

pub fn deliver(order_id: Int) -> Reply { manager().post("/orders/{order_id}/delivery", "") }

pub fn install(order_id: Int, position_id: Int) -> Reply {
  manager().post(
    "/installations",
    json.object().put("order_id", order_id).put("position_id", position_id).finish(),
  )
}

pub fn reserve(order_id: Int, chain_id: Int, by: TestClient = manager()) -> Reply {
  by.post("/orders/{order_id}/reservation", json.object().put("chain_id", chain_id).finish())
}

pub fn release(order_id: Int, by: TestClient = manager()) -> Reply {
  by.delete("/orders/{order_id}/reservation")
}

// ## The fleet
// Each scene has a new database, and adds these in the same order, so their ids are known. A
// vehicle has the same id as its pump's position.
pub const part_a = 1
pub const part_b = 2

pub const simba = 1
pub const twiga = 2
pub const tembo = 3
pub const chui = 4

pub fn add_part(id: Int, lead_days: Int) { expect new_part(["A", "B"][id - 1], lead_days) == id }

// Adds a vehicle whose pump takes these parts, and holds the first.
pub fn add_vehicle(id: Int, fits: [Int], removal_minutes: Int = 60) {
  expect new_vehicle(["Simba", "Twiga", "Tembo", "Chui"][id - 1]) == id
  expect new_position(id, fits, removal_minutes: removal_minutes) == id
}

// Simba, Twiga and Tembo each have a pump that takes only A.
pub fn three_vehicles(lead_days: Int = 14) {
  add_part(part_a, lead_days)
  for id in [simba, twiga, tembo] { add_vehicle(id, [part_a]) }
}

// The same on day 0, when A takes 5 days to come.
pub fn plain_fleet() {
  wait_for_day_0()
  three_vehicles(lead_days: 5)
}

// It's day 0, and all four pumps take only A, which takes 14 days to come. Simba has trip 1, on
// day 5.
pub fn safari_fleet() {
  wait_for_day_0()
  add_part(part_a, lead_days: 14)
  for id in [simba, twiga, tembo, chui] { add_vehicle(id, [part_a], removal_minutes: 120) }
  _ = day_trip(simba, 5)
}

// It's day 0. Simba's and Twiga's pumps take A or B, Tembo's only B, and Chui's only A. Both parts
// take 14 days to come. Simba leaves on March 3, and Twiga on March 4.
pub fn mixed_fleet() {
  wait_for_day_0()
  for id in [part_a, part_b] { add_part(id, lead_days: 14) }
  for id in [simba, twiga] { add_vehicle(id, [part_a, part_b], removal_minutes: 120) }
  add_vehicle(tembo, [part_b], removal_minutes: 120)
  add_vehicle(chui, [part_a], removal_minutes: 120)
  _ = created(new_trip(simba, "2027-03-03"))
  _ = created(new_trip(twiga, "2027-03-04"))
}
