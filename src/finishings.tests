import json { Json }
import keys { KeyChecks }
import tasks
import server/scenarios
import ./scene {
  Pair, arrive, new_couple, new_product, is_conflict, set_up_short_sets, staff, stock_of,
  with_server,
}

with scenarios
with Keys, KeyChecks = scene.fake_keys()

// These are the ids of both the products and the items in `set_up_short_sets`.
const plates = 1
const bowls = 2
const cups = 3

data Counsel is Json { advice: Text }

fn advice(couple: Pair) -> Text {
  items = json.decode<List<Counsel>>(couple.get("/offer").json_at("items"))
  items.map(each => each.advice).join(" ")
}

// Lists a new product, and has that many bought. Returns the new item's id.
fn start_set(couple: Pair, bought: Int, set_size: Int, price_cents: Int) -> Int {
  product_id = new_product("product {staff().get("/products").int_at("items.size")}", price_cents)
  item_id = couple.want(product_id, bought, set_size)
  expect couple.buy(item_id, bought).status() == 201
  item_id
}

// ## The offer

test "the offer prices each short set, and its advice follows the credit" {
  with_server(() => {
    ann = set_up_short_sets()
    offer = ann.get("/offer")
    expect offer.int_at("credit_cents") == 0 and offer.int_at("items.size") == 3
    expect offer.json_at("items.0")
      == `{"item_id":1,"lacks":2,"cost_cents":3240,"trade_cents":10800,"advice":"finish"}`
    expect offer.json_at("items.1")
      == `{"item_id":2,"lacks":3,"cost_cents":3390,"trade_cents":3765,"advice":"keep"}`
    expect offer.json_at("items.2")
      == `{"item_id":3,"lacks":5,"cost_cents":5400,"trade_cents":3600,"advice":"trade"}`
    expect staff().get("{ann.path}/offer").body == offer.body

    for (cents, credit_cents, advised) in [
      (3029, 3029, "finish keep trade"),
      (1, 3030, "finish finish trade"),
      (3600, 6630, "finish finish keep"),
      (-6991, -361, "finish trade trade"),
      (-3765, -4126, "keep keep keep"),
    ] {
      expect ann.pay(cents).status() == 201
      expect (ann.get("/offer").int_at("credit_cents"), advice(ann)) == (credit_cents, advised)
    }

    payments = ann.get("/payments")
    expect List.filled_by(
      payments.int_at("items.size"),
      at => payments.int_at("items.{at}.amount_cents"),
    ) == [3029, 1, 3600, -6991, -3765]
  })
}

test "the advice passes over a set that's too dear, and breaks a tie by item order" {
  with_server(() => {
    (ann, bo) = (new_couple("ann"), new_couple("bo"))
    for (bought, set_size, cents) in [(7, 8, 20_000), (5, 6, 1255), (3, 8, 1200)] {
      _ = start_set(ann, bought, set_size, cents)
    }

    for (bought, set_size) in [(3, 6), (4, 8)] { _ = start_set(bo, bought, set_size, 1000) }
    expect advice(ann) == "keep finish trade" and advice(bo) == "finish trade"
  })
}

test "a trade is priced at what was paid for the pieces on order, and then the latest held" {
  with_server(() => {
    (ann, plate) = (new_couple("ann"), new_product("plate"))
    item_id = ann.want(plate, 8, set_size: 4)
    for cents in [1, 2, 4, 8, 16, 32] {
      _ = scene.set_price(plate, cents)
      _ = ann.buy(item_id, 1)
    }

    _ = arrive(plate, 6)
    expect ann.get("/offer").int_at("items.0.trade_cents") == 32 + 16
    for (piece_id, cents) in [(2, 2 + 32), (1, 2 + 1), (3, 4 + 2)] {
      _ = ann.amend("breakages", [piece_id])
      expect ann.get("/offer").int_at("items.0.trade_cents") == cents
    }
  })
}

// ## Finishing

// Finishes the plates of `set_up_short_sets`, and trades the cups.
fn swap_cups_for_plates(ann: Pair) -> scenarios.Reply { ann.finish([plates], [cups], -360) }

test "a couple turn their odd cups into the plates that they lack" {
  with_server(() => {
    ann = set_up_short_sets()
    _ = arrive(plates, 1)
    bo = new_couple("bo")
    expect bo.buy(bo.want(cups, 2, set_size: 2), 2).int_at("id") == 4
    for item_id in [plates, bowls, cups] {
      expect ann.consent(item_id, if item_id == plates { 6 } else { 2 }).status() == 200
    }

    finished = swap_cups_for_plates(ann)
    expect finished.status() == 201 and finished.body == `{"id":1,"credit_cents":360}`
    expect ann.credit() == 360 and bo.count("held") == 2

    traded = ann.get("/pieces?item_id={cups}")
    for at in 0..3 {
      expect traded.text_at("items.{at}.state") == "refunded"
      expect traded.text_at("items.{at}.giver") == "Cousin Di"
      expect traded.int_at("items.{at}.traded_in") == 1
    }

    gifts = ann.get("/gifts")
    expect ["id", "item_id", "quantity", "giver", "finishing_id"].map(
      name => gifts.json_at("items.3.{name}")
    ) == ["5", "1", "2", `"Ann and Al"`, "1"]
    expect not gifts.json_at("items.0").contains("finishing_id")

    own = ann.get("/pieces?item_id={plates}")
    expect own.json_at("items.6")
      == `{"id":15,"item_id":1,"state":"held","gift_id":5,"giver":"Ann and Al","price_cents":1620,"times_broken":0}`
    expect own.json_at("items.7")
      == `{"id":16,"item_id":1,"state":"on_order","gift_id":5,"giver":"Ann and Al","price_cents":1620,"times_broken":0}`

    items = ann.get("/items")
    expect [0, 1, 2].map(at => items.int_at("items.{at}.wanted")) == [8, 6, 0]
    expect [0, 1, 2].map(at => items.json_at("items.{at}").contains("consent"))
      == [false, true, false]
    expect ann.count("ready") == 0 and is_conflict(ann.buy(cups, 1), "not_wanted")

    listed = staff().get("/finishings")
    expect ["size", "0.id", "0.registry_id", "0.net_cents", "0.shelving.size"].map(
      path => listed.int_at("items.{path}")
    ) == [1, 1, 1, -360, 2]
    expect listed.json_at("items.0.shelving.0")
      == `{"product_id":1,"assigned":[{"registry_id":1,"item_id":1,"quantity":1}],"spare":0}`
    expect listed.json_at("items.0.shelving.1")
      == `{"product_id":3,"assigned":[{"registry_id":2,"item_id":4,"quantity":2}],"spare":0}`
    expect ann.client.get("/finishings").status() == 403
  })
}

// All that a finishing could change.
fn records(couple: Pair) -> List<Text> {
  ["/items", "/gifts", "/pieces", "/credit"].map(path => couple.get(path).body)
    + [plates, bowls, cups].map(product_id => stock_of(product_id).body)
    + [staff().get("/finishings").body]
}

test "a finishing needs the credit and today's price, and can only be done once" {
  with_server(() => {
    ann = set_up_short_sets()
    before = records(ann)
    expect is_conflict(ann.finish([plates, bowls], [cups], 3030), "not_enough_credit")
    expect records(ann) == before

    _ = ann.pay(3030)
    _ = scene.set_price(plates, 2000)
    expect is_conflict(ann.finish([plates, bowls], [cups], 3030), "price_changed")
    _ = scene.set_price(plates, 1800)
    expect ann.finish([plates, bowls], [cups], 3030).body == `{"id":1,"credit_cents":0}`
    expect is_conflict(ann.finish([plates, bowls], [cups], 3030), "no_short_set")
  })
}

test "a finishing's piece is replaced for nothing, and refunded at what it cost" {
  with_server(() => {
    ann = set_up_short_sets()
    _ = swap_cups_for_plates(ann)
    _ = arrive(plates, 2)
    expect ann.amend("breakages", [13]).status() == 201
    expect ann.count("on_order") == 1 and ann.credit() == 360

    _ = scene.set_price(plates, 2500)
    expect ann.amend("refunds", [14]).status() == 201 and ann.credit() == 1980
    offer = ann.get("/offer")
    expect offer.json_at("items.0")
      == `{"item_id":1,"lacks":1,"cost_cents":2250,"trade_cents":12420,"advice":"finish"}`
    expect offer.int_at("items.1.item_id") == bowls and advice(ann) == "finish trade"
  })
}

test "a set that's gone home can be finished, but not traded" {
  with_server(() => {
    ann = set_up_short_sets()
    _ = ann.consent(plates, 6)
    _ = ann.be_home([0])
    expect ann.ship(ann.book(0).int_at("id")).status() == 200
    expect ann.get("/offer").json_at("items.0")
      == `{"item_id":1,"lacks":2,"cost_cents":3240,"advice":"finish"}`
    expect is_conflict(ann.finish([bowls], [plates], 0), "settled")
    expect swap_cups_for_plates(ann).status() == 201

    _ = arrive(plates, 2)
    expect ann.ship(ann.book(0).int_at("id")).status() == 200
    expect ann.count("delivered") == 8 and ann.short_sets(2) == "[]"
  })
}

test "a trade gives up a broken piece first, and leaves the whole sets" {
  with_server(() => {
    ann = new_couple("ann", wedding: -1)
    (glasses, mugs) = (start_set(ann, 10, 4, 1000), start_set(ann, 6, 4, 500))
    expect arrive(1, 10).status() == 201 and arrive(2, 6).status() == 201
    _ = ann.amend("breakages", [2])
    expect ann.finish([mugs], [glasses], -1100).status() == 201

    refunded = ann.get("/pieces?state=refunded")
    expect ["size", "0.id", "1.id"].map(path => refunded.int_at("items.{path}")) == [2, 2, 10]
    expect stock_of(1).int_at("spare") == 1 and ann.count("ready") == 8
    expect [0, 1].map(at => ann.get("/items").int_at("items.{at}.wanted")) == [8, 8]
  })
}

test "a finishing's piece is charged once, even if it's exchanged or its giver is corrected" {
  with_server(() => {
    ann = set_up_short_sets()
    _ = swap_cups_for_plates(ann)
    expect ann.correct_giver(4, "Ann").int_at("finishing_id") == 1 and ann.credit() == 360
    expect ann.exchange([13], bowls).status() == 201 and ann.credit() == 360 + 1620 - 1255

    // The new bowl is the latest, so it goes with the other three.
    expect ann.finish([plates], [bowls], 1620 - 4 * 1255).int_at("credit_cents") == 4125
    expect ann.credit() == 4125
  })
}

test "gifts are added in item order, and `trade` can be left out" {
  with_server(() => {
    ann = set_up_short_sets()
    _ = ann.pay(9000)
    expect ann.post("/finishings", `{"finish":[3,1],"net_cents":8640}`).status() == 201
    gifts = ann.get("/gifts")
    expect [3, 4].map(at => gifts.int_at("items.{at}.item_id")) == [plates, cups]
    expect ann.get("/pieces?item_id={plates}").int_at("items.7.id") == 14
  })
}

test "the shelving is in product order, leaves out a trade that freed nothing, and stays as it was" {
  with_server(() => {
    ann = new_couple("ann", wedding: -1)
    for name in ["plate", "bowl", "cup"] { _ = new_product(name, price_cents: 0) }
    for product_id in [3, 2, 1] { _ = ann.buy(ann.want(product_id, 2, set_size: 2), 1) }
    _ = arrive(1, 1)
    expect ann.finish([1], [2, 3], 0).status() == 201

    _ = arrive(3, 5)
    expect staff().get("/finishings").json_at("items.0.shelving")
      == `[{"product_id":1,"assigned":[],"spare":1},{"product_id":3,"assigned":[],"spare":0}]`
  })
}

// ## Refusals

test "a couple can finish from the day after the wedding until the day before the deadline" {
  with_server(() => {
    ann = set_up_short_sets(wedding: 0, deadline: 2)
    (days, code) = each((0, "not_married"), (1, "ok"), (2, "past_deadline"))
    scenarios.move_clock(24h * days)
    expect advice(ann) == "finish keep trade"
    reply = swap_cups_for_plates(ann)
    expect if code == "ok" { reply.status() == 201 } else { is_conflict(reply, code) }
  })
}

test "only the couple can finish, and each item has to be theirs and named once" {
  with_server(() => {
    // They aren't married, which would be the next refusal.
    (ann, bo) = (set_up_short_sets(wedding: 0), new_couple("bo"))
    bos = bo.want(plates, 8, set_size: 8)
    body = `{"finish":[1],"trade":[3],"net_cents":-360}`
    expect ann.post_as_staff("/finishings", body).status() == 403
    expect bo.client.post("{ann.path}/finishings", body).status() == 404

    expect ann.finish([], [cups], -3600).status() == 400
    expect ann.finish([plates], [plates], 0).status() == 400
    expect ann.finish([plates, plates], [], 0).status() == 400
    expect ann.finish([bos], [cups, cups], 0).status() == 400
    expect ann.post("/finishings", `{"finish":[1]}`).status() == 400

    expect ann.finish([bos], [], 0).status() == 404
    expect ann.finish([plates], [bos], 0).status() == 404
    expect ann.finish([plates, 99], [], 0).status() == 404
  })
}

test "an item can't be finished past 1,000 pieces" {
  with_server(() => {
    ann = new_couple("ann", wedding: -1)
    item_id = start_set(ann, 1000, 7, 100)
    _ = ann.pay(5000)
    expect advice(ann) == "finish"
    for net_cents in [90, 0] {
      expect is_conflict(ann.finish([item_id], [], net_cents), "too_many_pieces")
    }
  })
}

test "a registry can't be finished past 20,000 pieces, counting what a trade takes off" {
  with_server(() => {
    ann = new_couple("ann", wedding: -1)
    (lacks_one, lacks_two) = (start_set(ann, 1, 2, 0), start_set(ann, 1, 3, 0))
    odd = start_set(ann, 1, 2, 0)
    for number in 0..20 {
      _ = ann.want(new_product("filler {number}"), if number == 0 { 996 } else { 1000 }, 1)
    }

    expect is_conflict(ann.finish([lacks_two], [], 0), "too_many_pieces")
    expect is_conflict(ann.finish([lacks_one, lacks_two], [odd], 0), "too_many_pieces")
    expect ann.finish([lacks_two], [odd], 0).status() == 201
  })
}

test "the first refusal that applies to any item is the one that's given" {
  with_server(() => {
    ann = set_up_short_sets(deadline: 1)
    (whole, large) = (start_set(ann, 2, 2, 100), start_set(ann, 1000, 7, 100))
    _ = ann.consent(plates, 6)
    _ = ann.be_home([0])
    _ = ann.ship(ann.book(0).int_at("id"))

    expect is_conflict(ann.finish([large], [plates, whole], 0), "no_short_set")
    expect is_conflict(ann.finish([large], [plates], 0), "settled")
    expect is_conflict(ann.finish([bowls, large], [], 0), "too_many_pieces")
    for net_cents in [3389, 3391, Int.min_value(), Int.max_value()] {
      expect is_conflict(ann.finish([bowls], [], net_cents), "price_changed")
    }

    // A deal that pays the couple is refused too, unless it clears their debt.
    _ = ann.pay(-361)
    expect is_conflict(swap_cups_for_plates(ann), "not_enough_credit")

    scenarios.move_clock(24h)
    expect is_conflict(ann.finish([large], [plates, whole], 0), "past_deadline")
  })
}

// ## Races and failures

test "finishings that are sent at once can't spend the same credit" {
  with_server(() => {
    ann = set_up_short_sets()
    _ = ann.pay(5400)
    orders = [(plates, 3240), (bowls, 3390), (cups, 5400)]
    replies = tasks.map_index(3, at => ann.finish([orders[at].0], [], orders[at].1))
    expect replies.count(reply => is_conflict(reply, "not_enough_credit")) == 2
    saved = replies.first_where(reply => reply.status() == 201) else panic("one is saved")
    expect ann.credit() == saved.int_at("credit_cents") >= 0
  })
}

test "a piece that's traded while a till refunds it is only credited once" {
  with_server(() => {
    ann = set_up_short_sets()
    head_start = each(0ms, 2ms, 10ms, 1s)
    replies = tasks.map_index(2, at => if at == 0 {
      swap_cups_for_plates(ann)
    } else {
      scenarios.wait(head_start)
      ann.amend("refunds", [10])
    })

    if replies[0].status() == 201 {
      expect is_conflict(replies[1], "settled") and ann.credit() == 360
    } else {
      expect is_conflict(replies[0], "price_changed") and ann.credit() == 1200
    }
  })
}

test "whatever fails, a finishing is saved whole or not at all" {
  set_time_limit(5m)
  with_server(() => {
    ann = set_up_short_sets()
    before = records(ann)
    reply = simulate(() => swap_cups_for_plates(ann))
    if records(ann) == before {
      expect reply.end is not :status(201)
    } else {
      expect ann.credit() == 360 and ann.count("on_order") == 2
      expect stock_of(cups).int_at("spare") == 2 and ann.get("/items").int_at("items.2.wanted") == 0
    }
  })
}
