import keys { KeyChecks }
import server/scenarios
import ./scene { arrive, is_conflict, new_couple, new_product, staff, with_server }

with scenarios
with Keys, KeyChecks = scene.fake_keys()

test "a couple list a product once, and may change their minds" {
  with_server(() => {
    (ann, plate) = (new_couple("ann"), new_product("plate"))
    expect ann.client.get("/products").text_at("items.0.name") == "plate"
    item = ann.want(plate, 8, set_size: 4)
    again = `{"product_id":1,"wanted":2,"set_size":2}`
    expect is_conflict(ann.post("/items", again), "already_listed")
    expect ann.post("/items", `{"product_id":99,"wanted":2,"set_size":2}`).status() == 400

    expect ann.patch("/items/{item}", `{"set_size":0}`).status() == 400
    expect ann.patch("/items/{item}", `{"set_size":8}`).int_at("wanted") == 8
    expect ann.get("/items").int_at("items.0.set_size") == 8
  })
}

test "only the couple choose their set sizes" {
  with_server(() => {
    (ann, bo) = (new_couple("ann"), new_couple("bo"))
    item = ann.want(new_product("plate"), 8, set_size: 4)
    expect staff().patch("{ann.path}/items/{item}", `{"set_size":1}`).status() == 403
    expect bo.patch("/items/{item}", `{"set_size":1}`).status() == 404
    expect staff().get("{ann.path}/items").int_at("items.0.set_size") == 4
  })
}

test "only the couple consent to a short set, until they withdraw that or change its size" {
  with_server(() => {
    (ann, plate) = (new_couple("ann"), new_product("plate"))
    item = ann.want(plate, 8, set_size: 8)
    _ = ann.buy(item, 6)
    _ = arrive(plate, 6)
    consent_path = "{ann.path}/items/{item}/consent"
    expect staff().put(consent_path, `{"at_least":1}`).status() == 403
    expect ann.consent(item, 8).status() == 400 and ann.count("ready") == 0

    expect ann.consent(item, 6).status() == 200 and ann.count("ready") == 6
    expect ann.client.delete(consent_path).status() == 204 and ann.count("ready") == 0

    _ = ann.consent(item, 6)
    expect ann.patch("/items/{item}", `{"wanted":12}`).int_at("consent") == 6
    expect ann.patch("/items/{item}", `{"set_size":12}`).status() == 200 and ann.count("ready") == 0
  })
}

test "a registry can have 500 items, and no more" {
  set_time_limit(5m)
  with_server(() => {
    ann = scene.set_up_plates(8)
    for number in 2..=501 {
      product_id = new_product("product {number}")
      reply = ann.post("/items", "\{\"product_id\":{product_id},\"wanted\":1,\"set_size\":1}")
      expect if number <= 500 {
        reply.status() == 201
      } else {
        is_conflict(reply, "too_many_items")
      }
    }
  })
}

test "a registry can want 20,000 pieces, and no more" {
  with_server(() => {
    ann = new_couple("ann")
    for number in 0..20 {
      _ = ann.want(new_product("plate {number}"), 1000, set_size: 4)
    }

    cup = new_product("cup")
    expect is_conflict(
      ann.post("/items", `{"product_id":21,"wanted":1,"set_size":1}`),
      "too_many_pieces",
    )
    cups = ann.want(cup, 0, set_size: 1)
    expect is_conflict(ann.patch("/items/{cups}", `{"wanted":1}`), "too_many_pieces")
  })
}
