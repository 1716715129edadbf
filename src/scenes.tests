// Helpers for tests that run the real server beside an empty database, on a simulated network and
// clock. The clock starts on 2027-03-01.
import json { Json }
import keys { FakeKeys }
import tasks
import time
import server/db { Schema }
import server/scenarios { Reply, TestClient, as_user, wait }
import server/test_db
import ./access { Role }
import ./database
import ./guarantee { Cause, Terms }
import ./main

const admin_token: Str = "the admin's token for tests"

// The test database accepts any client, so its password is empty.
pub fn test_keys() -> FakeKeys {
  FakeKeys.with_keys([("DATABASE_URL", "".bytes), ("ADMIN_TOKEN", admin_token.bytes)])
}

pub fn with_server(scene: fn()) { test_db.run(main.main, database.Migrations.steps, scene) }

// The scene starts with truck 1, and with tire 1 in stock since January 1, 2025. It's the only tire
// on line 1.
pub fn with_new_tire(scene: fn(Mine)) {
  with_server(() => {
    mine = add_mine()
    _ = (mine.deliver(mine.order(1), ["a1"], day("01-01")), mine.add_truck("T1"))
    scene(mine)
  })
}

// The same, on a line whose tires have 100 mm of tread when they're new, and 20 when they're worn.
pub fn with_depths(scene: fn(Mine)) {
  with_new_tire(mine => {
    expect mine.set_depths(1).status() == 200
    scene(mine)
  })
}

pub fn with_token(name: Str, token: Str) -> TestClient {
  as_user(name).with_header("authorization", "Bearer {token}")
}

pub fn admin() -> TestClient { with_token("admin", admin_token) }

pub fn add_supplier(name: Str) -> Int {
  admin().post("/suppliers", json.object().put("name", name).finish()).int_at("id")
}

pub fn add_account(name: Str, role: Role, supplier_id: Int? = none) -> TestClient {
  body = json.object().put("name", name).put("role", role).put("supplier_id", supplier_id).finish()
  id = admin().post("/accounts", body).int_at("id")
  with_token(name, admin().post("/accounts/{id}/token", "").text_at("token"))
}

// One person in each of the mine's roles, and a supplier with its account.
pub data Mine {
  buyer: TestClient,
  shop: TestClient,
  arbiter: TestClient,
  supplier: TestClient,
  supplier_id: Int,
}

pub fn add_mine(name: Str = "andes") -> Mine {
  supplier_id = add_supplier(name)
  Mine {
    buyer: add_account("{name} buyer", :buyer),
    shop: add_account("{name} shop", :shop),
    arbiter: add_account("{name} arbiter", :arbiter),
    supplier: add_account("{name} supplier", :supplier, supplier_id),
    supplier_id,
  }
}

// By default a tire costs $50,000 and should last 5,000 hours, so an hour is worth 1,000 cents. The
// numbers have no ranges, so that a test can send a bad one.
pub data OrderLine {
  description: Text = "59/80R63",
  quantity: Int = 1,
  unit_price_cents: Int = 5_000_000,
  guaranteed_hours: Int = 5_000,
}

pub fn OrderLine.of(terms: Terms) -> OrderLine {
  Terms { quantity, unit_price_cents, guaranteed_hours } = terms
  OrderLine { quantity, unit_price_cents, guaranteed_hours }
}

data OrderBody is Json {
  supplier_id: Int,
  reference: Text,
  lines: List<OrderLine>,
  credit_used_cents: Int?,
}

pub fn Mine.place_order(
  self,
  reference: Str,
  lines: [OrderLine] = [OrderLine {}],
  credit_used_cents: Int? = none,
) -> Reply {
  body = OrderBody { supplier_id: @supplier_id, reference, lines, credit_used_cents }
  @buyer.post("/orders", json.encode(body))
}

// Places an order with one line on the usual terms, and returns that line's id.
pub fn Mine.order(self, quantity: Int, reference: Str = "PO-1") -> Int {
  @place_order(reference, [OrderLine { quantity }]).int_at("lines.0.id")
}

pub fn Mine.lower_quantity(self, line_id: Int, quantity: Int) -> Reply {
  @buyer.put("/lines/{line_id}/quantity", json.object().put("quantity", quantity).finish())
}

pub fn Mine.set_depths(self, line_id: Int, new_mm: Int = 100, worn_mm: Int = 20) -> Reply {
  body = json.object().put("new_mm", new_mm).put("worn_mm", worn_mm).finish()
  @buyer.put("/lines/{line_id}/tread", body)
}

// The shop's records start at hour 0, which is the start of 2023.
pub fn hour(n: Int) -> Moment { Moment.from_seconds(1_672_531_200) + 1h * n }

// Midnight on a day of 2025, such as "08-01".
pub fn day(date: Str) -> Moment {
  time.parse("2025-{date}T00:00:00Z") else panic("it's a date")
}

pub fn Mine.deliver(self, line_id: Int, serials: [Text], at: Moment = hour(0)) -> Reply {
  body = json.object().put("at", at).put("serials", serials).finish()
  @shop.post("/lines/{line_id}/deliveries", body)
}

pub fn Mine.add_truck(self, name: Str) -> Int {
  @shop.post("/trucks", json.object().put("name", name).finish()).int_at("id")
}

pub fn Mine.read_meter(self, truck_id: Int, at: Moment, meter: Int) -> Reply {
  body = json.object().put("at", at).put("meter", meter).finish()
  @shop.post("/trucks/{truck_id}/readings", body)
}

fn fitting_body(
  truck: Int,
  position: Int,
  at: Moment,
  meter: Int,
  removal: (Moment, Int)?,
  reason: Str?,
) -> Text {
  var body =
    json.object().put("truck_id", truck).put("position", position).put("at", at).put("meter", meter)
  if removal is some((removed_at, removed_meter)) {
    body = body.object("removal", json.object().put("at", removed_at).put("meter", removed_meter))
  }

  if reason is some(text) { body = body.put("reason", text) }
  body.finish()
}

pub fn Mine.fit(
  self,
  tire: Int,
  truck: Int,
  position: Int,
  at: Moment,
  meter: Int,
  removal: (Moment, Int)? = none,
  reason: Str? = none,
) -> Reply {
  @shop.post("/tires/{tire}/fittings", fitting_body(truck, position, at, meter, removal, reason))
}

// What the arbiter gives as the reason for each amendment.
pub const logbook: Str = "It's in the logbook."

// Like `fit`, but by the arbiter.
pub fn Mine.add_fitting(
  self,
  tire: Int,
  truck: Int,
  position: Int,
  at: Moment,
  meter: Int,
  removal: (Moment, Int)?,
  reason: Str? = logbook,
) -> Reply {
  @arbiter.post("/tires/{tire}/fittings", fitting_body(truck, position, at, meter, removal, reason))
}

pub fn Mine.void(self, fitting: Int) -> Reply {
  @arbiter.post("/fittings/{fitting}/voiding", json.object().put("reason", logbook).finish())
}

// Voids the fitting, with a replacement.
pub fn Mine.replace(
  self,
  fitting: Int,
  truck: Int,
  position: Int,
  at: Moment,
  meter: Int,
  removal: (Moment, Int)?,
) -> Reply {
  replacement = fitting_body(truck, position, at, meter, removal, none)
  body = "\{\"reason\":{json.quote(logbook)},\"replacement\":{replacement}}"
  @arbiter.post("/fittings/{fitting}/voiding", body)
}

pub fn correction(readings: [(Moment, Int)]) -> Text {
  listed = readings.map(((at, meter)) => json.object().put("at", at).put("meter", meter).finish())
  "\{\"reason\":{json.quote(logbook)},\"readings\":[{listed.join(",")}]}"
}

pub fn Mine.correct(self, truck: Int, readings: [(Moment, Int)]) -> Reply {
  @arbiter.post("/trucks/{truck}/corrections", correction(readings))
}

pub const invoice: Str = "It's on the other order's invoice."

// `by` is usually the shop or the arbiter.
pub fn move_tire(by: TestClient, tire: Int, line_id: Int) -> Reply {
  body = json.object().put("line_id", line_id).put("reason", invoice).finish()
  by.post("/tires/{tire}/move", body)
}

pub fn Mine.bodies(self, paths: [Str]) -> List<Text> {
  paths.map(path => {
    reply = @buyer.get(path)
    expect (path, reply.status()) == (path, 200)
    copy reply.body
  })
}

// What an amendment or a move may change, and a refused one may not. It needs a truck 1.
pub fn Mine.on_record(self) -> List<Text> {
  @bodies(["/lines", "/tires", "/fittings", "/trucks/1/readings", "/amendments"])
}

pub fn Mine.credit_due(self, line_id: Int) -> Int {
  @buyer.get("/lines/{line_id}").int_at("totals.credit_cents")
}

pub fn Mine.remove(self, fitting_id: Int, at: Moment, meter: Int) -> Reply {
  body = json.object().put("at", at).put("meter", meter).finish()
  @shop.post("/fittings/{fitting_id}/removal", body)
}

pub fn Mine.inspect(self, tire: Int, at: Moment, tread_mm: Int) -> Reply {
  body = json.object().put("at", at).put("tread_mm", tread_mm).finish()
  @shop.post("/tires/{tire}/inspections", body)
}

pub fn assessment(cause: Cause, tread_mm: Int? = none, hours: Int? = none) -> Text {
  var body = json.object().put("cause", cause).put("reason", "It was inspected.")
  if tread_mm is some(depth) { body = body.put("tread_mm", depth) }
  if hours is some(figure) { body = body.put("hours", figure) }
  body.finish()
}

pub fn Mine.report(self, tire: Int, cause: Cause, tread_mm: Int? = none) -> Reply {
  @shop.post("/tires/{tire}/failure", assessment(cause, tread_mm))
}

pub fn Mine.agree(self, failure: Int) -> Reply {
  @supplier.post("/failures/{failure}/agreement", "")
}

pub fn Mine.dispute(
  self,
  failure: Int,
  cause: Cause,
  hours: Int? = none,
  tread_mm: Int? = none,
) -> Reply {
  @supplier.post("/failures/{failure}/dispute", assessment(cause, tread_mm, hours))
}

pub fn Mine.rule(self, failure: Int, cause: Cause, tread_mm: Int? = none) -> Reply {
  @arbiter.post("/failures/{failure}/ruling", assessment(cause, tread_mm))
}

// Delivers a tire, works it on a truck of its own, and retires it. Returns its failure's id.
pub fn Mine.wear_out(self, line_id: Int, serial: Text, hours: Int, cause: Cause) -> Int {
  tire = @deliver(line_id, [serial]).int_at("tires.0.id")
  fitting = @fit(tire, @add_truck("for {serial}"), 1, hour(0), 0).int_at("id")
  expect @remove(fitting, hour(hours + 1), hours).status() == 200
  @report(tire, cause).int_at("id")
}

pub fn Mine.credit(self, line_id: Int, cents: Int, reference: Str) -> Reply {
  body = json.object().put("cents", cents).put("reference", reference).finish()
  @supplier.post("/lines/{line_id}/credits", body)
}

pub fn Mine.settle(self, line_id: Int) -> Reply { @buyer.post("/lines/{line_id}/settlement", "") }

// Does two things at once, in several orders of the server's tasks.
pub fn at_once<T: Owned + Copy>(
  first: concurrent fn() -> T,
  second: concurrent fn() -> T,
) -> (T, T) {
  results =
    simulate(only: [], () => tasks.map_index(2, i => if i == 0 { first() } else { second() }))
  (results[0], results[1])
}

// The same for two requests, whose statuses it returns.
pub fn race(first: concurrent fn() -> Reply, second: concurrent fn() -> Reply) -> (Int, Int) {
  replies = at_once(first, second)
  (replies.0.status(), replies.1.status())
}

// Has the client begin a request, and makes another call while its body is still arriving. Returns
// the client's reply.
pub fn interrupt(client: TestClient, route: Str, meanwhile: concurrent fn() -> Reply) -> Reply {
  [method, path] = route.words().list() else panic("a route is a method and a path")
  (held, other) = tasks.all(
    () => client.with_slow_body(1s).call(method, path, `{        }`),
    () => {
      wait(500ms)
      meanwhile()
    },
  )

  expect other.status() is 201 | 204
  held
}
