import json { Json }
import keys { KeyChecks }
import server/scenarios
import ./scene { Pair, arrive, new_couple, new_product, set_up_short_sets, staff, with_server }

with scenarios
with Keys, KeyChecks = scene.fake_keys()

data Counsel is Json { advice: Text }

fn advice(couple: Pair) -> Text {
  items = json.decode<List<Counsel>>(couple.get("/offer").json_at("items"))
  items.map(each => each.advice).join(" ")
}

// Lists a new product, and has that many bought. Returns the new item's id.
fn start_set(couple: Pair, bought: Int, set_size: Int, price_cents: Int) -> Int {
  product_id = new_product("product {staff().get("/products").int_at("items.size")}", price_cents)
  item_id = couple.want(product_id, bought, set_size)
  expect couple.buy(item_id, bought).status() == 201
  item_id
}

// ## The offer

test "the offer prices each short set, and its advice follows the credit" {
  with_server(() => {
    ann = set_up_short_sets()
    offer = ann.get("/offer")
    expect offer.int_at("credit_cents") == 0 and offer.int_at("items.size") == 3
    expect offer.json_at("items.0")
      == `{"item_id":1,"lacks":2,"cost_cents":3240,"trade_cents":10800,"advice":"finish"}`
    expect offer.json_at("items.1")
      == `{"item_id":2,"lacks":3,"cost_cents":3390,"trade_cents":3765,"advice":"keep"}`
    expect offer.json_at("items.2")
      == `{"item_id":3,"lacks":5,"cost_cents":5400,"trade_cents":3600,"advice":"trade"}`
    expect staff().get("{ann.path}/offer").body == offer.body

    for (cents, credit_cents, advised) in [
      (3029, 3029, "finish keep trade"),
      (1, 3030, "finish finish trade"),
      (3600, 6630, "finish finish keep"),
      (-6991, -361, "finish trade trade"),
      (-3765, -4126, "keep keep keep"),
    ] {
      expect ann.pay(cents).status() == 201
      expect (ann.get("/offer").int_at("credit_cents"), advice(ann)) == (credit_cents, advised)
    }

    payments = ann.get("/payments")
    expect List.filled_by(
      payments.int_at("items.size"),
      at => payments.int_at("items.{at}.amount_cents"),
    ) == [3029, 1, 3600, -6991, -3765]
  })
}

test "the advice passes over a set that's too dear, and breaks a tie by item order" {
  with_server(() => {
    (ann, bo) = (new_couple("ann"), new_couple("bo"))
    for (bought, set_size, cents) in [(7, 8, 20_000), (5, 6, 1255), (3, 8, 1200)] {
      _ = start_set(ann, bought, set_size, cents)
    }

    for (bought, set_size) in [(3, 6), (4, 8)] { _ = start_set(bo, bought, set_size, 1000) }
    expect advice(ann) == "keep finish trade" and advice(bo) == "finish trade"
  })
}

test "a trade is priced at what was paid for the pieces on order, and then the latest held" {
  with_server(() => {
    (ann, plate) = (new_couple("ann"), new_product("plate"))
    item_id = ann.want(plate, 8, set_size: 4)
    for cents in [1, 2, 4, 8, 16, 32] {
      _ = scene.set_price(plate, cents)
      _ = ann.buy(item_id, 1)
    }

    _ = arrive(plate, 6)
    expect ann.get("/offer").int_at("items.0.trade_cents") == 32 + 16
    for (piece_id, cents) in [(2, 2 + 32), (1, 2 + 1), (3, 4 + 2)] {
      _ = ann.amend("breakages", [piece_id])
      expect ann.get("/offer").int_at("items.0.trade_cents") == cents
    }
  })
}
