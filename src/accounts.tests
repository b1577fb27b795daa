import keys { KeyChecks }
import tasks
import server/scenarios { anonymous, wait }
import ./scene { Account, is_conflict, new_account, new_couple, staff, with_server }

with scenarios
with Keys, KeyChecks = scene.fake_keys()

test "only staff hand out tokens, and a new token ends the last one" {
  with_server(() => {
    ann = new_account("ann")
    path = "/accounts/{ann.id}/token"
    expect anonymous().post(path, "").status() == 401
    expect ann.client.post(path, "").status() == 403
    expect staff().post(path, "").status() == 201
    expect ann.client.post(path, "").status() == 401
  })
}

test "the admin's token is a setting, so a route can't replace it" {
  with_server(() => {
    expect is_conflict(staff().post("/accounts/1/token", ""), "admin_token")
  })
}

test "whoever's account it is, its last token stops working just when a new one is issued" {
  with_server(() => {
    sam = new_account("sam", role: "staff")
    accounts = [Account { id: 1, client: staff() }, copy sam, new_account("ann")]
    account = accounts[each(0..3)]
    is_issued = sam.client.post("/accounts/{account.id}/token", "").status() == 201
    expect account.client.get("/products").status() == if is_issued { 401 } else { 200 }
  })
}

test "someone who is dismissed can't get a new token by a request that they'd already begun" {
  with_server(() => {
    sam = new_account("sam", role: "staff")
    path = "/accounts/{sam.id}/token"
    statuses = tasks.map_index(2, i => if i == 0 {
      sam.client.with_slow_body(2s).post(path, "\{      }").status()
    } else {
      wait(500ms)
      staff().post(path, "").status()
    })

    expect statuses == [401, 201]
  })
}

// This finds each route by itself, including any that are added later.
test "no route serves a token that was replaced while the request was arriving" {
  with_server(() => {
    (id, client) = if each("couple", "staff") == "couple" {
      ann = new_couple("ann")
      (ann.get("").int_at("couple_id"), copy ann.client)
    } else {
      _ = new_couple("ann")
      sam = new_account("sam", role: "staff")
      (sam.id, copy sam.client)
    }

    routes = scenarios.served_routes().filter(((_, pattern)) => pattern != "/healthz")
    served = tasks.map_index(routes.size + 1, at => {
      (method, pattern) = routes.get(at) else {
        wait(500ms)
        expect staff().post("/accounts/{id}/token", "").status() == 201
        return none
      }

      path = scenarios.fill_in_path(pattern, ["1"])[0]
      status = client.with_slow_body(2s).call(method, path, "\{      }").status()
      if status is 401 | 403 { none } else { some("{method} {pattern}") }
    })

    expect routes.size > 30 and served.filter_map(route => route) == []
  })
}

test "staff can find an account that somebody added before they were dismissed" {
  with_server(() => {
    eve = new_account("Eve", role: "staff")
    _ = scene.add_account(eve.client, "Till 2", role: "staff")
    listed = staff().get("/accounts")
    expect listed.int_at("items.size") == 3
    expect listed.json_at("items.0") == `{"id":1,"name":"admin","role":"staff"}`
    expect listed.json_at("items.1")
      == `{"id":2,"name":"Eve","role":"staff","added_by":1,"token_issued_by":1}`
    expect listed.json_at("items.2")
      == `{"id":3,"name":"Till 2","role":"staff","added_by":2,"token_issued_by":2}`

    expect staff().post("/accounts/3/token", "").status() == 201
    expect staff().get("/accounts").json_at("items.2")
      == `{"id":3,"name":"Till 2","role":"staff","added_by":2,"token_issued_by":1}`
    expect new_account("ann").client.get("/accounts").status() == 403
  })
}
