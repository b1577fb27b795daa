// Names and addresses can't be blank, but an older build may have stored some that are.
import keys { KeyChecks }
import sql
import server/scenarios
import ./scene { Pair, arrive, new_couple, replan, staff, with_server, with_upgraded_server }

with scenarios
with Keys, KeyChecks = scene.fake_keys()

test "a blank SKU, account name or address is refused" {
  with_server(() => {
    expect staff().post("/products", `{"sku":" ","name":"Plate","price_cents":1}`).status() == 400
    expect staff().post("/accounts", `{"name":" ","role":"staff"}`).status() == 400
    expect staff().patch(new_couple("ann").path, `{"address":"  "}`).status() == 400
  })
}

const blank_rows: Sql = """
  insert into account (name, role, token_hash) values (' ', 'couple', sha256('the token of ann'));
  insert into product (sku, name, price_cents, shelf_space) values (' ', ' ', 1000, 1);
  insert into registry (couple_id, names, address, wedding_on, deadline_on)
    values (2, ' ', '  ', '2027-02-20', '2027-09-01')
  """

test "blanks that are already stored stop no request, and can be put right" {
  with_upgraded_server(scene.second_release_steps, blank_rows, () => {
    ann = Pair { client: scene.with_token("ann", "the token of ann"), path: "/registries/1" }
    expect ann.get("").text_at("address") == "  "
    expect staff().patch("/products/1", `{"price_cents":1200}`).text_at("name") == " "
    expect staff().patch(ann.path, `{"wedding_on":"2027-02-21"}`).text_at("address") == "  "

    _ = ann.hold(1, 4, set_size: 4)
    expect ann.be_home(["2027-03-02"]).status() == 200
    expect replan() == 1 and ann.post("/deliveries/1/accept").status() == 200
    scenarios.move_clock(24h)
    expect ann.ship(1).status() == 200

    // This finds each route by itself, including any that are added later.
    for (method, pattern) in scenarios.served_routes() {
      if method != "GET" { continue }
      expect staff().get(scenarios.fill_in_path(pattern, ["1"])[0]).status() == 200
    }

    expect staff().post("/accounts/2/token", "").status() == 201
    expect staff().patch(ann.path, `{"address":"1 Elm Row"}`).text_at("address") == "1 Elm Row"
    expect staff().patch("/products/1", `{"name":"Plate"}`).text_at("name") == "Plate"
  })
}
