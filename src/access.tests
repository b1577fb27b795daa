import keys { KeyChecks }
import server/access_test { Customer }
import server/request_search
import server/scenarios
import ./scene { arrive, new_couple, new_product, replan, staff, with_server }

with scenarios
with Keys, KeyChecks = scene.fake_keys()

// Takes a couple through a purchase, a breakage, an exchange, a refund and a delivery, and leaves
// them with a proposal to answer.
fn set_up_couple(name: Str) -> Customer {
  couple = new_couple(name, wedding_on: "2027-02-20")
  number = staff().get("/products").int_at("items.size")
  (plate, cup) = (new_product("plate {number}"), new_product("cup {number}"))
  (plates, cups) = (couple.want(plate, 9, set_size: 2), couple.want(cup, 4, set_size: 2))
  _ = couple.buy(plates, 8, giver: "The aunt of {name}")
  _ = arrive(plate, 4)

  first = couple.get("/pieces").int_at("items.0.id")
  _ = couple.amend("breakages", [first, first + 1])
  _ = couple.exchange([first + 6, first + 7], cups)
  _ = couple.amend("refunds", [first + 4, first + 5])
  _ = couple.be_home(["2027-03-01", "2027-03-03"])
  _ = couple.ship(couple.book("2027-03-01").int_at("id"))

  for product_id in [plate, cup] { _ = arrive(product_id, 3) }
  _ = couple.consent(cups, 1)
  _ = replan()
  Customer {
    people: [couple.client],
    staff: [staff()],
    staff_only: [
      "/accounts/*",
      "POST /products",
      "/products/:product_id/*",
      "/room",
      "/plan",
      "/deliveries",
      "POST /registries",
      "PATCH /registries/:registry_id",
      "POST /registries/:registry_id/gifts",
      "/registries/:registry_id/breakages",
      "/registries/:registry_id/exchanges",
      "/registries/:registry_id/refunds",
      "/registries/:registry_id/deliveries/:delivery_id/ship",
    ],
  }
}

// This finds each route by itself, including any that are added later.
test "each route keeps couples apart" {
  set_time_limit(10m)
  access_test.run(scene => with_server(scene), set_up_couple, [
    :shared("GET /products"),
    :shared_input("POST /registries/:registry_id/items", "product_id"),
  ])
}

test "no run of requests gets a 500, or breaks one of the database's rules" (
  seed: request_search.Seed,
) {
  set_time_limit(10m)
  request_search.run(scene => with_server(scene), seed, set_up_couple)
}
