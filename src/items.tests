import keys { KeyChecks }
import server/scenarios
import ./scene { is_conflict, new_couple, new_product, staff, with_server }

with scenarios
with Keys, KeyChecks = scene.fake_keys()

test "a couple list a product once, and may change their minds" {
  with_server(() => {
    (ann, plate) = (new_couple("ann"), new_product("plate"))
    expect ann.client.get("/products").text_at("items.0.name") == "plate"
    item = ann.want(plate, 8, set_size: 4)
    again = `{"product_id":1,"wanted":2,"set_size":2}`
    expect is_conflict(ann.post("/items", again), "already_listed")
    expect ann.post("/items", `{"product_id":99,"wanted":2,"set_size":2}`).status() == 400

    expect ann.patch("/items/{item}", `{"set_size":0}`).status() == 400
    expect ann.patch("/items/{item}", `{"set_size":8}`).int_at("wanted") == 8
    expect ann.get("/items").int_at("items.0.set_size") == 8
  })
}

test "only the couple choose their set sizes" {
  with_server(() => {
    (ann, bo) = (new_couple("ann"), new_couple("bo"))
    item = ann.want(new_product("plate"), 8, set_size: 4)
    expect staff().patch("{ann.path}/items/{item}", `{"set_size":1}`).status() == 403
    expect bo.patch("/items/{item}", `{"set_size":1}`).status() == 404
    expect staff().get("{ann.path}/items").int_at("items.0.set_size") == 4
  })
}
