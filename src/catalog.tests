import keys { KeyChecks }
import server/scenarios
import ./scene { new_account, is_conflict, staff, with_server }

with scenarios
with Keys, KeyChecks = scene.fake_keys()

test "staff add a product once" {
  with_server(() => {
    plate = `{"sku":"P1","name":"Plate","price_cents":1200}`
    expect new_account("ann").client.post("/products", plate).status() == 403
    expect staff().post("/products", plate).int_at("shelf_space") == 1
    expect is_conflict(staff().post("/products", plate), "sku_taken")
    expect staff().post("/products", `{"sku":"P2","name":"Cup","price_cents":-1}`).status() == 400
  })
}
