import json { Json }
import keys { KeyChecks }
import server/scenarios { TestClient }
import ./scene { Pair, arrive, new_couple, new_product, staff, with_server }

with scenarios
with Keys, KeyChecks = scene.fake_keys()

data Listed is Json { id: Int }
data Page is Json { items: List<Listed>, next: Text? }

// Follows `next` until there is none, and returns the ids on each page. `target` has a query.
fn pages(client: TestClient, target: Str) -> List<List<Int>> {
  var found = List<List<Int>>(), after = ""
  loop {
    page = json.decode<Page>(client.get("{target}{after}").body)
    ids = page.items.map(item => item.id)
    expect not found.has(ids)  // A list that ignores `after` would never end.
    found.push(ids)
    after = "&after={page.next else return found}"
  }
}

// Each is of one plate, which is on order.
fn set_up_five_gifts() -> Pair {
  ann = scene.set_up_plates(0, wanted: 5, set_size: 1)
  for number in 1..=5 {
    expect ann.buy(1, 1, giver: "Guest {number}").status() == 201
  }

  ann
}

test "a couple can page through all of their gifts and pieces" {
  with_server(() => {
    ann = set_up_five_gifts()
    expect pages(ann.client, "{ann.path}/gifts?limit=2") == [[1, 2], [3, 4], [5]]
    expect pages(ann.client, "{ann.path}/pieces?limit=2") == [[1, 2], [3, 4], [5]]

    _ = ann.amend("refunds", [3])
    expect pages(ann.client, "{ann.path}/pieces?state=on_order&limit=2") == [[1, 2], [4, 5]]
  })
}

// This finds each paged list by itself, including any that are added later.
test "every paged list gives all of its rows, in order" {
  with_server(() => {
    ann = set_up_five_gifts()
    _ = arrive(1, 5)
    _ = ann.be_home([0])
    for _ in 1..=5 { expect ann.book(0).status() == 201 }
    for cents in 1..=5 { expect ann.pay(cents).status() == 201 }
    for number in 2..=5 { _ = new_product("Product {number}", price_cents: 0) }
    bo = new_couple("bo", wedding: -1)
    for number in 4..=5 { _ = new_couple("Couple {number}") }

    // Bo finishes five sets of something that's free.
    cups = bo.want(2, 10, set_size: 2)
    for _ in 1..=5 {
      expect bo.buy(cups, 1).status() == 201 and bo.finish([cups], [], 0).status() == 201
    }

    // The admin's account is one of the five, so Ann has two of the five registries.
    second = json.object()
      .put("couple_id", 2)
      .put("names", "Ann")
      .put("address", "Here")
      .put("wedding_on", scene.on_day(92))
    expect staff().post("/registries", second.finish()).status() == 201
    expect pages(ann.client, "/registries?limit=1") == [[1], [5]]

    var lists = 0
    for (method, pattern) in scenarios.served_routes() {
      path = scenarios.fill_in_path(pattern, ["1"])[0]
      if method != "GET" or staff().get("{path}?limit=none").status() != 400 { continue }
      lists += 1

      expected: List<List<Int>> = if path.ends_with("/deliveries") or path == "/finishings" {
        [[5, 4], [3, 2], [1]]
      } else {
        [[1, 2], [3, 4], [5]]
      }

      expect (pattern, pages(staff(), "{path}?limit=2")) == (pattern, expected)
    }

    expect lists >= 9
  })
}
