import json { Json }
import keys { KeyChecks }
import tasks
import server/scenarios { TestClient, anonymous, wait }
import ./scene { Account, is_conflict, new_account, new_couple, staff, with_server }

with scenarios
with Keys, KeyChecks = scene.fake_keys()

test "only staff hand out tokens, and a new token ends the last one" {
  with_server(() => {
    ann = new_account("ann")
    path = "/accounts/{ann.id}/token"
    expect anonymous().post(path, "").status() == 401
    expect ann.client.post(path, "").status() == 403
    expect staff().post(path, "").status() == 201
    expect ann.client.post(path, "").status() == 401
  })
}

test "the admin's token is a setting, so a route can't replace it" {
  with_server(() => {
    expect is_conflict(staff().post("/accounts/1/token", ""), "admin_token")
  })
}

test "whoever's account it is, its last token stops working just when a new one is issued" {
  with_server(() => {
    sam = new_account("sam", role: "staff")
    accounts = [Account { id: 1, client: staff() }, copy sam, new_account("ann")]
    account = accounts[each(0..3)]
    is_issued = sam.client.post("/accounts/{account.id}/token", "").status() == 201
    expect account.client.get("/products").status() == if is_issued { 401 } else { 200 }
  })
}

test "someone who is dismissed can't get a new token by a request that they'd already begun" {
  with_server(() => {
    sam = new_account("sam", role: "staff")
    path = "/accounts/{sam.id}/token"
    statuses = tasks.map_index(2, i => if i == 0 {
      sam.client.with_slow_body(2s).post(path, "\{      }").status()
    } else {
      wait(500ms)
      staff().post(path, "").status()
    })

    expect statuses == [401, 201]
  })
}

// This finds each route by itself, including any that are added later.
test "no route serves a token that was replaced while the request was arriving" {
  with_server(() => {
    (id, client) = if each("couple", "staff") == "couple" {
      ann = new_couple("ann")
      (ann.get("").int_at("couple_id"), copy ann.client)
    } else {
      _ = new_couple("ann")
      sam = new_account("sam", role: "staff")
      (sam.id, copy sam.client)
    }

    routes = scenarios.served_routes().filter(((_, pattern)) => pattern != "/healthz")
    served = tasks.map_index(routes.size + 1, at => {
      (method, pattern) = routes.get(at) else {
        wait(500ms)
        expect staff().post("/accounts/{id}/token", "").status() == 201
        return none
      }

      path = scenarios.fill_in_path(pattern, ["1"])[0]
      status = client.with_slow_body(2s).call(method, path, "\{      }").status()
      if status is 401 | 403 { none } else { some("{method} {pattern}") }
    })

    expect routes.size > 30 and served.filter_map(route => route) == []
  })
}

test "staff can find an account that somebody added before they were dismissed" {
  with_server(() => {
    eve = new_account("Eve", role: "staff")
    _ = scene.add_account(eve.client, "Till 2", role: "staff")
    listed = staff().get("/accounts")
    expect listed.int_at("items.size") == 3
    expect listed.json_at("items.0") == `{"id":1,"name":"admin","role":"staff"}`
    expect listed.json_at("items.1")
      == `{"id":2,"name":"Eve","role":"staff","added_by":1,"token_issued_by":1}`
    expect listed.json_at("items.2")
      == `{"id":3,"name":"Till 2","role":"staff","added_by":2,"token_issued_by":2}`

    expect staff().post("/accounts/3/token", "").status() == 201
    expect staff().get("/accounts").json_at("items.2")
      == `{"id":3,"name":"Till 2","role":"staff","added_by":2,"token_issued_by":1}`
    expect new_account("ann").client.get("/accounts").status() == 403
  })
}

// `by` picks one of those who have a token, and `to` any account.
type Errand = add(is_staff: Bool) | issue_token(to: u8)
data Deed { by: u8, errand: Errand }
type Deeds = List<Deed> where it.size <= 12

data Entry is Json {
  id: Int,
  name: Text,
  role: Text,
  added_by: Int? = none,
  token_issued_by: Int? = none,
}

test "the list has every account, with who added it and who issued the token that works" (
  deeds: Deeds,
) {
  set_time_limit(120s)
  with_server(() => {
    var entries: List<Entry> = [Entry { id: 1, name: "admin", role: "staff" }]
    var clients: Map<Int, TestClient> = Map.of_pairs([(1, staff())])
    opening: List<Deed> = [
      Deed { by: 0, errand: :add(true) },
      Deed { by: 0, errand: :issue_token(1) },
    ]
    for deed in opening + deeds {
      by = clients.keys()[Int(deed.by) % clients.size]
      client = copy (clients.get(by) else panic("it's one of the keys"))
      is_allowed = entries[by - 1].role == "staff"
      match deed.errand {
        :add(is_staff) => {
          (name, role) = ("Account {entries.size + 1}", if is_staff { "staff" } else { "couple" })
          reply =
            client.post("/accounts", json.object().put("name", name).put("role", role).finish())
          expect reply.status() == if is_allowed { 201 } else { 403 }
          if is_allowed {
            entries.push(Entry { id: entries.size + 1, name, role, added_by: by })
          }
        }
        :issue_token(to) => {
          id = Int(to) % entries.size + 1
          reply = client.post("/accounts/{id}/token", "")
          expect reply.status() == if not is_allowed { 403 } else if id == 1 { 409 } else { 201 }
          if reply.status() == 201 {
            clients[id] = scene.with_token(entries[id - 1].name, reply.text_at("token"))
            entries[id - 1].token_issued_by = by
          }
        }
      }

      // Comparing the whole text shows that there's no other field, such as a token's hash.
      expect staff().get("/accounts").json_at("items") == json.encode(entries)
    }
  })
}

test "when two of the staff replace each other's tokens at once, the list says who won" {
  with_server(() => {
    pair = [new_account("eve", role: "staff"), new_account("sam", role: "staff")]
    statuses =
      tasks.map_index(2, i => pair[i].client.post("/accounts/{pair[1 - i].id}/token", "").status())
    expect statuses.sorted() == [201, 401]

    listed = staff().get("/accounts")
    issuers = [listed.int_at("items.1.token_issued_by"), listed.int_at("items.2.token_issued_by")]
    expect issuers == if statuses[0] == 201 { [1, 2] } else { [3, 1] }
  })
}
