// Helpers for tests that run the real server beside an empty database, on a simulated network. The
// clock starts on 2027-03-01, at 09:00 UTC. That's day 0, and tests give every day by its number.
import json { Json }
import keys { FakeKeys }
import sql
import time
import server/scenarios { Reply, TestClient, anonymous, as_user, kill, move_clock, start, wait }
import server/test_db

import ./database
import ./loads { Parcel }
import ./main

const admin_token: Str = "the admin's token for tests"

// The test database accepts any client, so its password is empty.
pub fn fake_keys() -> FakeKeys {
  FakeKeys.with_keys([("DATABASE_URL", "".bytes), ("ADMIN_TOKEN", admin_token.bytes)])
}

pub fn with_server(settings: [Str] = [], inserts: [Sql] = [], scene: fn()) {
  test_db.run(main.main, database.Migrations.steps, settings: settings, inserts: inserts, scene)
}

// An older build, and how many of the migrations it had. The second came just before miscounts.
pub table Release | steps: Size {
  first           | 23
  second          | 63
}

// The database starts as an older build left it, and the server runs the rest of the migrations.
pub fn with_upgraded_server(from: Release, rows: Sql, scene: fn()) {
  test_db.run(
    main.main,
    database.Migrations.steps[..from.steps],
    autostart: false,
    inserts: [rows],
    () => {
      start([])

      // On the simulated network, that can take longer than the 10 s that `run` waits.
      expect scenarios.becomes_true(30s, () => anonymous().get("/healthz").end is :status(200))
      scene()
    },
  )
}

const day_zero = 20_878  // as days since 1970

// Returns the date of a test's day, for a request or a statement that the test spells out.
pub fn on_day(day: Int) -> Text { "{time.Date.from_day_number(day_zero + day)}" }
expect on_day(0) == "2027-03-01"

fn day_of(date: Str) -> Int {
  (time.Date.parse(date) else panic("the service writes real dates")).day_number() - day_zero
}

pub fn with_token(name: Str, token: Str) -> TestClient {
  as_user(name).with_header("authorization", "Bearer {token}")
}

pub fn staff() -> TestClient { with_token("admin", admin_token) }

pub data Account { id: Int, client: TestClient }

pub fn new_account(name: Str, role: Str = "couple") -> Account { add_account(staff(), name, role) }

// `by` adds the account, and issues its token.
pub fn add_account(by: TestClient, name: Str, role: Str) -> Account {
  id = by.post("/accounts", json.object().put("name", name).put("role", role).finish()).int_at("id")
  Account { id, client: with_token(name, by.post("/accounts/{id}/token", "").text_at("token")) }
}

pub fn new_product(name: Str, price_cents: Int = 1000, shelf_space: Int = 1) -> Int {
  body = json.object()
    .put("sku", name)
    .put("name", name)
    .put("price_cents", price_cents)
    .put("shelf_space", shelf_space)
  staff().post("/products", body.finish()).int_at("id")
}

pub fn set_price(product_id: Int, price_cents: Int) -> Reply {
  staff().patch("/products/{product_id}", json.object().put("price_cents", price_cents).finish())
}

pub fn is_conflict(reply: Reply, code: Str) -> Bool {
  reply.status() == 409 and reply.text_at("code") == code
}

// A couple and their registry. The paths that its methods take go on from the registry's own.
pub data Pair { client: TestClient, path: Text }

// Unless it's given, their deadline is the service's usual one, 90 days after the wedding.
pub fn new_couple(name: Str, wedding: Int = 92, deadline: Int? = none) -> Pair {
  account = new_account(name)
  body = json.object()
    .put("couple_id", account.id)
    .put("names", name)
    .put("address", "The house of {name}")
    .put("wedding_on", on_day(wedding))
    .put("deadline_on", deadline.map(day => on_day(day)))
  id = staff().post("/registries", body.finish()).int_at("id")
  Pair { client: account.client, path: "/registries/{id}" }
}

pub fn Pair.get(self, path: Str) -> Reply { @client.get("{@path}{path}") }
pub fn Pair.post(self, path: Str, body: Str = "") -> Reply { @client.post("{@path}{path}", body) }
pub fn Pair.patch(self, path: Str, body: Str) -> Reply { @client.patch("{@path}{path}", body) }

data Dates is Json { wedding_on: Text?, deadline_on: Text? }

// Staff change the days that are given, and leave out the other.
pub fn Pair.redate(self, wedding: Int? = none, deadline: Int? = none) -> Reply {
  dates = Dates {
    wedding_on: wedding.map(day => on_day(day)),
    deadline_on: deadline.map(day => on_day(day)),
  }

  staff().patch(@path, json.encode(dates))
}

// Returns the new item's id.
pub fn Pair.want(self, product_id: Int, wanted: Int, set_size: Int) -> Int {
  body = json.object().put("product_id", product_id).put("wanted", wanted).put("set_size", set_size)
  @post("/items", body.finish()).int_at("id")
}

pub fn Pair.post_as_staff(self, path: Str, body: Str) -> Reply {
  staff().post("{@path}{path}", body)
}

pub fn Pair.buy(self, item_id: Int, quantity: Int, giver: Str = "Aunt May") -> Reply {
  body = json.object().put("item_id", item_id).put("quantity", quantity).put("giver", giver)
  @post_as_staff("/gifts", body.finish())
}

pub fn Pair.correct_giver(self, gift_id: Int, giver: Str) -> Reply {
  staff().patch("{@path}/gifts/{gift_id}", json.object().put("giver", giver).finish())
}

// Returns one of the counts of the registry's first item, such as "held".
pub fn Pair.count(self, name: Str) -> Int { @get("/items").int_at("items.0.{name}") }

pub fn arrive(product_id: Int, quantity: Int) -> Reply {
  staff().post("/products/{product_id}/arrivals", json.object().put("quantity", quantity).finish())
}

pub fn miscount_spares(product_id: Int, quantity: Int) -> Reply {
  staff().post("/products/{product_id}/miscounts", json.object().put("quantity", quantity).finish())
}

// The usual scene. Ann and Al married ten days ago, so their usual deadline is day 80. Plates are
// product 1, at 1,000 cents, and their item 1. Any that are held or on order are gift 1, and the
// held ones have the lowest ids. The planner's first turn is over, and its next is five minutes
// away.
pub fn set_up_plates(
  held: Int,
  on_order: Int = 0,
  wanted: Int = 100,
  set_size: Int = 8,
  giver: Str = "Aunt May",
  home_days: [Int] = [],
  deadline: Int? = none,
) -> Pair {
  wait(15s)
  ann = new_couple("Ann and Al", wedding: -10, deadline)
  plate = new_product("Plate")
  plates = ann.want(plate, wanted, set_size)
  if held + on_order > 0 {
    expect ann.buy(plates, held + on_order, giver).status() == 201
  }

  if held > 0 { expect arrive(plate, held).status() == 201 }
  expect ann.be_home(home_days).status() == 200
  ann
}

// A couple want one set each of plates, bowls and cups, which are products and items 1 to 3. They
// have six of eight plates (pieces 1 to 6), three of six bowls (7 to 9) and three of eight cups (10
// to 12). Piece 12 is on order, and the others are held.
pub fn set_up_short_sets(wedding: Int = -1, deadline: Int? = none) -> Pair {
  ann = new_couple("Ann and Al", wedding, deadline)
  for (name, price_cents, set_size, giver, bought, held) in [
    ("Plate", 1800, 8, "Aunt May", 6, 6),
    ("Bowl", 1255, 6, "Uncle Joe", 3, 3),
    ("Cup", 1200, 8, "Cousin Di", 3, 2),
  ] {
    product_id = new_product(name, price_cents)
    expect ann.buy(ann.want(product_id, set_size, set_size), bought, giver).status() == 201
    expect arrive(product_id, held).status() == 201
  }

  ann
}

pub fn stock_of(product_id: Int) -> Reply { staff().get("/products/{product_id}/stock") }

pub fn Pair.amend(self, kind: Str, piece_ids: List<Int>) -> Reply {
  @post_as_staff("/{kind}", json.object().put("piece_ids", piece_ids).finish())
}

pub fn Pair.exchange(self, piece_ids: List<Int>, item_id: Int) -> Reply {
  body = json.object().put("piece_ids", piece_ids).put("item_id", item_id)
  @post_as_staff("/exchanges", body.finish())
}

pub fn Pair.credit(self) -> Int { @get("/credit").int_at("credit_cents") }

pub fn Pair.pay(self, amount_cents: Int) -> Reply {
  @post_as_staff("/payments", json.object().put("amount_cents", amount_cents).finish())
}

pub fn Pair.finish(self, finish: List<Int>, trade: List<Int>, net_cents: Int) -> Reply {
  body = json.object().put("finish", finish).put("trade", trade).put("net_cents", net_cents)
  @post("/finishings", body.finish())
}

pub fn Pair.put(self, path: Str, body: Str) -> Reply { @client.put("{@path}{path}", body) }

pub fn Pair.consent(self, item_id: Int, at_least: Int) -> Reply {
  @put("/items/{item_id}/consent", json.object().put("at_least", at_least).finish())
}

// Lists a product, and has that many bought and held. Returns the new item's id.
pub fn Pair.hold(self, product_id: Int, quantity: Int, set_size: Int) -> Int {
  item_id = @want(product_id, 100, set_size)
  expect @buy(item_id, quantity).status() == 201 and arrive(product_id, quantity).status() == 201
  item_id
}

pub fn Pair.be_home(self, days: [Int]) -> Reply {
  @put("/home-days", json.object().put("days", days.map(day => on_day(day))).finish())
}

pub fn Pair.book(self, day: Int) -> Reply {
  @post("/deliveries", json.object().put("day", on_day(day)).finish())
}

// Describes the latest delivery, as in "requested booked, day 3", or returns "none".
pub fn Pair.latest(self) -> Text {
  listed = @get("/deliveries")
  if listed.int_at("items.size") == 0 { return "none" }
  day = day_of(listed.text_at("items.0.day"))
  "{listed.text_at("items.0.reason")} {listed.text_at("items.0.status")}, day {day}"
}

pub fn Pair.contents(self, delivery_id: Int) -> Text {
  @get("/deliveries/{delivery_id}").json_at("contents")
}

pub fn Pair.short_sets(self, delivery_id: Int) -> Text {
  @get("/deliveries/{delivery_id}").json_at("short_sets")
}

pub fn Pair.ship_packed(self, delivery_id: Int, contents: Str) -> Reply {
  @post_as_staff("/deliveries/{delivery_id}/ship", "\{\"contents\":{contents}}")
}

// Ships with `flag` set to true. Each parcel is an item's id and a quantity.
fn Pair.ship_flagged(self, flag: Str, delivery_id: Int, parcels: [(Int, Int)]) -> Reply {
  contents = parcels.map(((item_id, quantity)) => Parcel { item_id, quantity })
  body = json.object().put(flag, true).put("contents", contents)
  @post_as_staff("/deliveries/{delivery_id}/ship", body.finish())
}

pub fn Pair.ship_part(self, delivery_id: Int, parcels: [(Int, Int)]) -> Reply {
  @ship_flagged("partial", delivery_id, parcels)
}

pub fn Pair.ship_late(self, delivery_id: Int, parcels: [(Int, Int)]) -> Reply {
  @ship_flagged("late", delivery_id, parcels)
}

// Packs what the delivery shows, and ships that.
pub fn Pair.ship(self, delivery_id: Int) -> Reply {
  @ship_packed(delivery_id, @contents(delivery_id))
}

// Runs the planner, and returns how many deliveries it added.
pub fn replan() -> Int { staff().post("/plan", "").int_at("deliveries.size") }

// Time passes quickest while the server is off.
pub fn skip_days(days: Int) {
  kill()
  wait(24h * days)
  start([])
}

// Like `skip_days`, but returns before the planner has noticed.
pub fn skip_days_unplanned(days: Int) { move_clock(24h * days) }
