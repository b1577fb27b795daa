import keys { KeyChecks }
import tasks
import server/scenarios
import ./scene { arrive, new_couple, new_product, staff, stock_of, with_server }

with scenarios
with Keys, KeyChecks = scene.fake_keys()

test "an arrival finishes a set before it starts another" {
  with_server(() => {
    (ann, bo, plate) = (new_couple("ann"), new_couple("bo"), new_product("plate"))
    _ = ann.buy(ann.want(plate, 8, set_size: 8), 8)
    bos = bo.want(plate, 4, set_size: 4)
    _ = bo.buy(bos, 4)

    expect arrive(plate, 5).json_at("assigned")
      == `[{"registry_id":1,"item_id":1,"quantity":1},{"registry_id":2,"item_id":2,"quantity":4}]`
    expect bo.count("held") == 4 and ann.count("held") == 1 and ann.count("on_order") == 7
  })
}

test "in a tie, the earlier deadline goes first, and then the earlier gift" {
  with_server(() => {
    (ann, plate) = (new_couple("ann"), new_product("plate"))
    bo = new_couple("bo", wedding: 31)
    _ = ann.buy(ann.want(plate, 2, set_size: 2), 2)
    bos = bo.want(plate, 2, set_size: 2)
    for giver in ["May", "Ben"] { _ = bo.buy(bos, 1, giver) }

    _ = arrive(plate, 1)
    expect bo.get("/pieces?state=held").text_at("items.0.giver") == "May"
  })
}

test "a surplus is kept spare, and goes to the next purchase" {
  with_server(() => {
    (ann, plate) = (new_couple("ann"), new_product("plate"))
    plates = ann.want(plate, 8, set_size: 4)
    _ = ann.buy(plates, 1)
    expect arrive(plate, 3).int_at("spare") == 2

    expect ann.buy(plates, 4).int_at("shelving.assigned.0.quantity") == 2
    stock = stock_of(plate)
    expect stock.int_at("held") == 3 and stock.int_at("on_order") == 2
    expect stock.int_at("arrived") == 3 and stock.int_at("spare") == 0
  })
}

test "an arrival needs a product and a quantity" {
  with_server(() => {
    expect arrive(new_product("plate"), 0).status() == 400
    expect arrive(99, 1).status() == 404 and stock_of(99).status() == 404
  })
}

test "purchases and arrivals at the same moment leave nobody waiting beside a spare" {
  with_server(() => {
    (ann, plate) = (new_couple("ann"), new_product("plate"))
    plates = ann.want(plate, 8, set_size: 4)
    replies =
      tasks.map_index(4, i => if i % 2 == 0 { ann.buy(plates, 2) } else { arrive(plate, 3) })
    expect replies.all(reply => reply.status() == 201)
    expect ann.count("held") == 4 and stock_of(plate).int_at("spare") == 2
  })
}

test "an arrival that's sent again is counted once, even if a reply is lost" {
  with_server(() => {
    plate = new_product("plate")
    (clerk, path) = (staff().with_header("idempotency-key", "k"), "/products/{plate}/arrivals")
    _ = simulate(only: [:lost_reply], () => clerk.post(path, `{"quantity":3}`))
    expect clerk.post(path, `{"quantity":3}`).status() == 201
    expect stock_of(plate).int_at("spare") == 3
  })
}
