import keys { KeyChecks }
import tasks
import server/scenarios
import ./scene { new_couple, new_product, staff, with_server }

with scenarios
with Keys, KeyChecks = scene.fake_keys()

test "a payment settles a debt, and a negative one can leave another" {
  with_server(() => {
    (ann, bo) = (scene.set_up_plates(0, on_order: 8), new_couple("bo"))
    _ = ann.exchange([1], ann.want(new_product("bowl", price_cents: 1200), 1, set_size: 1))
    expect ann.credit() == -200

    paid = ann.pay(200)
    expect paid.status() == 201 and paid.body == `{"id":1,"amount_cents":200}`
    expect ann.credit() == 0
    expect ann.pay(-50).status() == 201 and ann.credit() == -50

    listed = `[{"id":1,"amount_cents":200},{"id":2,"amount_cents":-50}]`
    expect ann.get("/payments").json_at("items") == listed
    expect staff().get("{ann.path}/payments").json_at("items") == listed
    expect bo.credit() == 0 and bo.get("/payments").json_at("items") == "[]"
    expect bo.client.get("{ann.path}/payments").status() == 404
  })
}

test "only staff record a payment, of 1 to 100,000,000 cents either way" {
  with_server(() => {
    ann = new_couple("ann")
    for cents in [0, 100_000_001, -100_000_001, Int.min_value()] {
      expect ann.pay(cents).status() == 400
    }

    expect ann.post("/payments", `{"amount_cents":100}`).status() == 403
    expect staff().post("/registries/9/payments", `{"amount_cents":100}`).status() == 404
    expect ann.credit() == 0

    for cents in [100_000_000, 100_000_000, -100_000_000, -1] {
      expect ann.pay(cents).status() == 201
    }

    expect ann.credit() == 99_999_999
  })
}

test "payments at several tills at once all count, and one that's sent again counts once" {
  with_server(() => {
    ann = new_couple("ann")
    statuses = tasks.map_index(3, till => ann.pay(100 + till).status())
    expect statuses == [201, 201, 201] and ann.credit() == 303

    // A payment that had conflicted and been run again would have left a gap in the ids.
    till = staff().with_header("idempotency-key", "receipt 7")
    for _ in 0..2 {
      expect till.post("{ann.path}/payments", `{"amount_cents":7}`).int_at("id") == 4
    }

    expect ann.credit() == 310
  })
}
