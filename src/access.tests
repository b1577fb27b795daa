import keys { KeyChecks }
import server/access_test { Customer }
import server/request_search
import server/scenarios { anonymous, wait }
import server/test_db
import server/two_worlds
import ./scene { Pair, arrive, new_couple, new_product, replan, staff, with_server }

with scenarios
with Keys, KeyChecks = scene.fake_keys()

// Takes a couple through a purchase, a breakage, an exchange, a refund, payments, a delivery and a
// finishing. It leaves them with a short set to finish, and a proposal to answer.
fn set_up_couple(name: Str) -> Customer {
  couple = new_couple(name, wedding: -9)
  number = staff().get("/products").int_at("items.size")
  (plate, cup) = (new_product("plate {number}"), new_product("cup {number}"))
  (plates, cups) = (couple.want(plate, 9, set_size: 2), couple.want(cup, 4, set_size: 2))
  for giver in ["aunt", "uncle"] { _ = couple.buy(plates, 4, giver: "The {giver} of {name}") }
  _ = arrive(plate, 5)

  first = couple.get("/pieces").int_at("items.0.id")
  _ = couple.amend("miscounts", [first + 4])
  _ = couple.amend("breakages", [first, first + 1])
  _ = couple.exchange([first + 6, first + 7], cups)
  _ = couple.amend("refunds", [first + 4, first + 5])
  for cents in [500, -200] { _ = couple.pay(cents) }
  _ = couple.be_home([0, 2])
  _ = couple.ship(couple.book(0).int_at("id"))

  (bowl, mug) = (new_product("bowl {number}"), new_product("mug {number}"))
  (bowls, mugs) = (couple.want(bowl, 4, set_size: 2), couple.want(mug, 2, set_size: 2))
  for item_id in [bowls, mugs] { _ = couple.buy(item_id, 1, giver: "A friend of {name}") }
  expect couple.finish([bowls], [mugs], -100).status() == 201
  _ = couple.buy(bowls, 1, giver: "A neighbor of {name}")

  for product_id in [plate, cup, bowl] { _ = arrive(product_id, 3) }
  _ = couple.consent(cups, 1)
  _ = replan()
  for list in ["/gifts", "/pieces", "/payments", "/deliveries"] {
    _ = couple.get("{list}?after={couple.get("{list}?limit=1").text_at("next")}")
  }

  Customer {
    people: [couple.client],
    staff: [staff()],
    staff_only: [
      "/accounts/*",
      "POST /products",
      "/products/:product_id/*",
      "/room",
      "/plan",
      "/deliveries",
      "/finishings",
      "POST /registries",
      "PATCH /registries/:registry_id",
      "POST /registries/:registry_id/gifts",
      "/registries/:registry_id/gifts/:gift_id",
      "/registries/:registry_id/breakages",
      "/registries/:registry_id/miscounts",
      "/registries/:registry_id/exchanges",
      "/registries/:registry_id/refunds",
      "POST /registries/:registry_id/payments",
      "/registries/:registry_id/deliveries/:delivery_id/ship",
    ],
    // Staff can't make the couple's choices.
    never_changes: [
      ([staff()], "select id, wanted, set_size from item order by id"),
      ([staff()], "select id, consent from item order by id"),
      (
        [staff()],
        "select id, home_days from registry where cardinality(home_days) > 0 order by id",
      ),
      ([staff()], "select id from finishing order by id"),
      ([staff()], "select id from delivery where status in ('booked', 'declined') order by id"),
    ],
    refused: [
      (staff(), "POST PUT PATCH DELETE /registries/:registry_id/items/*"),
      (staff(), "PUT /registries/:registry_id/home-days"),
      (staff(), "POST /registries/:registry_id/finishings"),
      (
        staff(),
        "POST /registries/:registry_id/deliveries/* except /registries/:registry_id/deliveries/:delivery_id/ship",
      ),
    ],
  }
}

// The test below tells whose an id is by its number alone. Without this, it takes one couple's item
// 5 for the other's, who have a gift 5.
const items_apart: Sql = "alter sequence item_id_seq restart with 501"

// This finds each route by itself, including any that are added later. It can't judge the route
// that shows one delivery, whose reply has no names in it. The tests in two worlds, below, do that.
test "each route keeps couples apart" {
  set_time_limit(10m)
  access_test.run(
    scene => with_server(inserts: [items_apart], scene),
    set_up_couple,
    [:shared("GET /products"), :shared_input("POST /registries/:registry_id/items", "product_id")],
    read_rows: test_db.rows,
  )
}

test "no run of requests gets a 500, or breaks one of the database's rules" (
  seed: request_search.Seed,
) {
  set_time_limit(10m)
  request_search.run(scene => with_server(scene), seed, set_up_couple)
}

// Ann and Bo each have a set of plates, and Bo has booked delivery 1. Hers will be 2.
fn set_up_neighbors() -> (Pair, Pair) {
  (ann, bo, plate) = (new_couple("ann"), new_couple("bo"), new_product("plate"))
  for couple in [ann, bo] {
    _ = couple.hold(plate, 4, set_size: 4)
    _ = couple.be_home([0, 2])
  }

  _ = bo.book(2)
  (ann, bo)
}

// Bo tries Ann's delivery through her registry, and through his own. Then he tries to finish her
// item, and his.
fn pry(bo: Pair) {
  for path in ["/registries/1/deliveries/2", "/registries/2/deliveries/2"] {
    _ = bo.client.get(path)
    for answer in ["accept", "decline"] { _ = bo.client.post("{path}/{answer}", "") }
  }

  for item_id in [1, 2] { _ = bo.finish([item_id], [], 0) }
}

// Ids come from one counter for the whole store (see NOTES.md).
test "no reply to Bo depends on whether Ann has a delivery, except the id of his next" {
  set_time_limit(5m)
  two_worlds.run(
    scene => with_server(scene),
    worlds => {
      (ann, bo) = set_up_neighbors()
      _ = worlds.secretly(ann.client, [bo.client, anonymous()], () => ann.book(0))
      pry(bo)
    },
    except: ["POST /registries/:registry_id/deliveries"],
  )
}

test "no reply to Bo depends on whether Ann's delivery shipped" {
  set_time_limit(5m)
  two_worlds.run(
    scene => with_server(scene),
    worlds => {
      (ann, bo) = set_up_neighbors()
      _ = ann.book(0)
      _ = worlds.secretly(ann.client, [bo.client, anonymous()], () => ann.ship(2))
      pry(bo)
    },
  )
}

// The reply to each write that has a key is kept for a day.
fn write_under_new_key(couple: Pair, number: Int) -> Int {
  client = couple.client.with_header("idempotency-key", "key {number}")
  client.put("{couple.path}/home-days", `{"days":[]}`).status()
}

test "a couple can't fill the database with writes" {
  set_time_limit(5m)
  with_server(() => {
    (ann, bo) = (new_couple("ann"), new_couple("bo"))
    began = Clock.now()
    var written = 0
    while written < 2100 and write_under_new_key(ann, written) == 200 { written += 1 }

    // A day's allowance comes back bit by bit, even while they write.
    expect written == 2000 + 2000 * (Clock.now() - began).ms() / 24h.ms()

    // This finds each route by itself, including any that are added later.
    unlimited = scenarios.served_routes().filter(((method, pattern)) => {
      path = scenarios.fill_in_path(pattern, ["1"])[0]
      method != "GET" and ann.client.call(method, path, "\{}").status() is not 403 | 429
    })

    expect unlimited == []
    expect write_under_new_key(ann, written) == 429

    // They can still read, others can write, and within a minute so can they.
    expect ann.get("/items").status() == 200 and write_under_new_key(bo, 0) == 200
    wait(1m)
    expect write_under_new_key(ann, written) == 200
  })
}
