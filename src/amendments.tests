import keys { KeyChecks }
import tasks
import server/scenarios
import ./scene {
  arrive, is_conflict, miscount_spares, new_couple, new_product, set_up_plates, staff, stock_of,
  with_server,
}

with scenarios
with Keys, KeyChecks = scene.fake_keys()

const plate = 1

test "a broken piece is ordered again, from the same giver" {
  with_server(() => {
    ann = set_up_plates(2, on_order: 2, wanted: 4, set_size: 4)
    expect ann.amend("breakages", [2]).status() == 201
    expect ann.count("held") == 1 and ann.count("on_order") == 3

    _ = arrive(plate, 1)
    replaced = ann.get("/pieces")
    expect replaced.text_at("items.1.state") == "held"
    expect replaced.text_at("items.1.giver") == "Aunt May"
    expect replaced.int_at("items.1.times_broken") == 1
    expect stock_of(plate).int_at("broken") == 1 and ann.credit() == 0
  })
}

test "a spare replaces a broken piece at once" {
  with_server(() => {
    ann = set_up_plates(2, on_order: 2, wanted: 4, set_size: 4)
    _ = arrive(plate, 3)
    expect ann.amend("breakages", [1]).int_at("shelving.0.assigned.0.quantity") == 1
    expect ann.count("held") == 4 and stock_of(plate).int_at("spare") == 0
  })
}

test "a breakage is refused whole unless each piece is held for that couple" {
  with_server(() => {
    ann = set_up_plates(2, on_order: 2, wanted: 4, set_size: 4)
    expect is_conflict(ann.amend("breakages", [1, 3]), "not_held")
    expect ann.amend("breakages", [1, 1]).status() == 400
    expect ann.amend("breakages", []).status() == 400
    expect ann.amend("breakages", [1, 99]).status() == 404
    expect new_couple("bo").amend("breakages", [1]).status() == 404
    expect ann.count("held") == 2
  })
}

test "a spare can be broken too" {
  with_server(() => {
    _ = arrive(new_product("plate"), 3)
    expect staff().post("/products/1/breakages", `{"quantity":2}`).int_at("spare") == 1
    expect is_conflict(staff().post("/products/1/breakages", `{"quantity":2}`), "not_spare")
    expect stock_of(plate).int_at("broken") == 2
  })
}

test "an exchange keeps the giver, and the couple pay or get the difference" {
  with_server(() => {
    ann = set_up_plates(2, on_order: 2, wanted: 4, set_size: 4)
    bowls = ann.want(new_product("bowl", price_cents: 1500), 2, set_size: 2)
    cups = ann.want(new_product("cup", price_cents: 200), 2, set_size: 2)
    expect ann.exchange([2, 3], bowls).status() == 201
    expect ann.credit() == -1000 and stock_of(plate).int_at("spare") == 0
    expect ann.count("exchanged") == 2 and ann.count("held") == 2  // The freed plate is piece 4.

    expect ann.exchange([5], cups).status() == 201
    cup = ann.get("/pieces?item_id={cups}")
    expect cup.text_at("items.0.giver") == "Aunt May" and cup.int_at("items.0.exchanged_from") == 5
    expect ann.credit() == 300
  })
}

test "an exchange's shelving has the freed products in order, and then the new one" {
  with_server(() => {
    ann = new_couple("Ann and Al", wedding: -10)
    for name in ["plate", "bowl", "cup"] { _ = new_product(name) }
    for product_id in [3, 2, 1] { _ = ann.want(product_id, 2, set_size: 2) }
    for item_id in [1, 2] { _ = ann.buy(item_id, 1) }
    for product_id in [1, 2, 3] { _ = arrive(product_id, 1) }

    exchanged = ann.exchange([1, 2], 3)
    expect exchanged.status() == 201 and exchanged.int_at("shelving.size") == 3
    expect exchanged.json_at("shelving.0") == `{"product_id":2,"assigned":[],"spare":1}`
    expect exchanged.json_at("shelving.1") == `{"product_id":3,"assigned":[],"spare":1}`
    expect exchanged.json_at("shelving.2")
      == `{"product_id":1,"assigned":[{"registry_id":1,"item_id":3,"quantity":1}],"spare":0}`
  })
}

test "an exchange is refused whole unless the couple want that many of another item" {
  with_server(() => {
    ann = set_up_plates(2, on_order: 2, wanted: 4, set_size: 4)
    bowl = new_product("bowl")
    bowls = ann.want(bowl, 1, set_size: 1)
    expect is_conflict(ann.exchange([1, 2], bowls), "not_wanted")
    expect ann.exchange([1], 1).status() == 400
    expect ann.exchange([1], new_couple("bo").want(bowl, 1, set_size: 1)).status() == 404
    expect ann.count("held") == 2 and ann.credit() == 0
  })
}

test "a refunded piece goes to a couple who are waiting for one" {
  with_server(() => {
    (ann, bo) = (set_up_plates(2, on_order: 2, wanted: 4, set_size: 4), new_couple("bo"))
    _ = bo.buy(bo.want(plate, 1, set_size: 1), 1)
    expect ann.amend("refunds", [1, 3]).status() == 201
    expect bo.count("held") == 1 and ann.count("refunded") == 2 and ann.credit() == 2000
    expect ann.get("/pieces?state=refunded").text_at("items.0.giver") == "Aunt May"
  })
}

test "a piece that two tills refund and exchange at once is only settled once" {
  with_server(() => {
    ann = set_up_plates(2, on_order: 2, wanted: 4, set_size: 4)
    bowls = ann.want(new_product("bowl", price_cents: 0), 2, set_size: 2)
    replies = tasks.map_index(2, i => if i == 0 {
      ann.amend("refunds", [1])
    } else {
      ann.exchange([1], bowls)
    })

    expect replies.count(reply => is_conflict(reply, "settled")) == 1
    expect ann.credit() == 1000
  })
}

test "a rise in the price changes neither a replacement nor a refund" {
  with_server(() => {
    ann = set_up_plates(2, on_order: 2, wanted: 4, set_size: 4)
    expect staff().patch("/products/1", `{"price_cents":5000}`).int_at("price_cents") == 5000
    _ = ann.amend("breakages", [1])
    expect ann.credit() == 0
    _ = ann.amend("refunds", [1])
    expect ann.credit() == 1000
  })
}

// ## Miscounts

test "an arrival of 60 that should have been 6 can be put right" {
  with_server(() => {
    ann = set_up_plates(0, on_order: 8, wanted: 8)
    _ = arrive(plate, 60)
    expect is_conflict(miscount_spares(plate, 53), "not_spare")
    spares = miscount_spares(plate, 52)
    expect spares.status() == 201 and spares.body == `{"spare":0}`
    expect ann.amend("miscounts", [7, 8]).status() == 201

    expect stock_of(plate).body
      == `{"arrived":6,"spare":0,"on_order":2,"held":6,"delivered":0,"broken":0}`
    pieces = ann.get("/pieces")
    for at in [6, 7] {
      expect pieces.text_at("items.{at}.state") == "on_order"
      expect pieces.text_at("items.{at}.giver") == "Aunt May"
      expect pieces.int_at("items.{at}.times_broken") == 0
    }

    expect ann.count("ready") == 0 and ann.credit() == 0
    expect is_conflict(ann.amend("miscounts", [6, 7]), "not_held")
    expect ann.get("/pieces").text_at("items.5.state") == "held"
  })
}

test "a piece that never came takes a spare at once, and only staff can say so" {
  with_server(() => {
    ann = set_up_plates(0, on_order: 8, wanted: 8)
    _ = arrive(plate, 10)
    expect ann.amend("miscounts", [8]).json_at("shelving")
      == `[{"product_id":1,"assigned":[{"registry_id":1,"item_id":1,"quantity":1}],"spare":1}]`
    expect stock_of(plate).body
      == `{"arrived":9,"spare":1,"on_order":0,"held":8,"delivered":0,"broken":0}`

    expect ann.post("/miscounts", `{"piece_ids":[8]}`).status() == 403
    expect ann.client.post("/products/1/miscounts", `{"quantity":1}`).status() == 403
  })
}

test "a miscount is refused just as a breakage is" {
  with_server(() => {
    (ann, bo) = (set_up_plates(2, on_order: 2, wanted: 4, set_size: 4), new_couple("bo"))
    for (couple, ids) in [(ann, [1, 1]), (ann, [1, 99]), (bo, [1, 2])] {
      expect couple.amend("miscounts", ids).body == couple.amend("breakages", ids).body
    }

    expect ann.amend("miscounts", []).status() == 400
    expect miscount_spares(plate, each(0, 10_001)).status() == 400
    expect miscount_spares(99, 1).status() == 404
    expect ann.count("held") == 2 and stock_of(plate).int_at("arrived") == 2
  })
}

test "tills that put the same slip right at once only take it off once" {
  with_server(() => {
    ann = set_up_plates(0, on_order: 8, wanted: 8)
    _ = arrive(plate, 60)
    expect tasks.map_index(3, _ => miscount_spares(plate, 52).status()).sorted() == [201, 409, 409]
    expect tasks.map_index(3, _ => ann.amend("miscounts", [7, 8]).status()).sorted()
      == [201, 409, 409]
    expect stock_of(plate).int_at("arrived") == 6
  })
}
