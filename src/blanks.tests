// Names and addresses can't be blank, but an older build may have stored some that are.
import json
import keys { KeyChecks }
import sql
import server/scenarios
import ./scene { Pair, new_couple, replan, staff, with_server, with_upgraded_server }

with scenarios
with Keys, KeyChecks = scene.fake_keys()

test "a blank SKU, account name or address is refused" {
  with_server(() => {
    expect staff().post("/products", `{"sku":" ","name":"Plate","price_cents":1}`).status() == 400
    expect staff().post("/accounts", `{"name":" ","role":"staff"}`).status() == 400
    expect staff().patch(new_couple("ann").path, `{"address":"  "}`).status() == 400
  })
}

// Every write that takes a name or an address, with the rest of a body that it accepts.
table Field            | method: Str | path: Str               | member: Str | rest: Str {
  account_name         | "POST"      | "/accounts"             | "name"      | `"role":"staff"`
  sku                  | "POST"      | "/products"             | "sku"       | `"name":"Cup","price_cents":1`
  product_name         | "POST"      | "/products"             | "name"      | `"sku":"C","price_cents":1`
  changed_product_name | "PATCH"     | "/products/1"           | "name"      | `"price_cents":1`
  names                | "POST"      | "/registries"           | "names"     | `"address":"Here","couple_id":2,"wedding_on":"2027-06-01"`
  address              | "POST"      | "/registries"           | "address"   | `"names":"Ann","couple_id":2,"wedding_on":"2027-06-01"`
  changed_names        | "PATCH"     | "/registries/1"         | "names"     | `"address":"Here"`
  changed_address      | "PATCH"     | "/registries/1"         | "address"   | `"names":"Ann"`
  giver                | "POST"      | "/registries/1/gifts"   | "giver"     | `"item_id":1,"quantity":1`
  changed_giver        | "PATCH"     | "/registries/1/gifts/1" | "giver"     | ""
}

fn Field.send(self, value_json: Str) -> Int {
  members = ["{json.quote(@member)}:{value_json}", @rest].filter(each => not each.is_empty())
  staff().call(@method, @path, "\{{members.join(",")}}").status()
}

table Glyph        | text: Str {
  space            | " "
  tab              | "\t"
  line_break       | "\n"
  no_break_space   | "\u{a0}"
  wide_space       | "\u{3000}"
  zero_width_space | "\u{200b}"
  letter           | "é"
}

type Glyphs = List<Glyph> where it.size <= 4

test "each name and address is refused just when it has nothing to read" (glyphs: Glyphs) {
  set_time_limit(120s)
  with_server(() => {
    _ = new_couple("ann").hold(scene.new_product("plate"), 1, set_size: 1)
    text = json.quote(glyphs.map(glyph => glyph.text).join(""))
    statuses = Field.all.map(field => field.send(text))
    accepted = Field.all.map(field => if field.method == "POST" { 201 } else { 200 })
    expect statuses == if glyphs.has(:letter) { accepted } else { Field.all.map(_ => 400) }
    expect Field.all.all(field => field.send("null") == 400)
  })
}

const blank_rows: Sql = """
  insert into account (name, role, token_hash) values (' ', 'couple', sha256('the token of ann'));
  insert into product (sku, name, price_cents, shelf_space) values (' ', ' ', 1000, 1);
  insert into registry (couple_id, names, address, wedding_on, deadline_on)
    values (2, ' ', '  ', '2027-02-20', '2027-09-01')
  """

test "blanks that are already stored stop no request, and can be put right" {
  with_upgraded_server(from: :second, blank_rows, () => {
    ann = Pair { client: scene.with_token("ann", "the token of ann"), path: "/registries/1" }
    expect ann.get("").text_at("address") == "  "
    expect staff().patch("/products/1", `{"price_cents":1200}`).text_at("name") == " "
    expect ann.redate(wedding: -8).text_at("address") == "  "

    _ = ann.hold(1, 4, set_size: 4)
    expect ann.be_home([1]).status() == 200
    expect replan() == 1 and ann.post("/deliveries/1/accept").status() == 200
    scenarios.move_clock(24h)
    expect ann.ship(1).status() == 200

    _ = ann.buy(1, 3)
    _ = ann.pay(1080)
    expect ann.finish([1], [], 1080).status() == 201
    expect ann.get("/gifts").text_at("items.2.giver") == " "

    // This finds each route by itself, including any that are added later.
    for (method, pattern) in scenarios.served_routes() {
      if method != "GET" { continue }
      expect staff().get(scenarios.fill_in_path(pattern, ["1"])[0]).status() == 200
    }

    expect staff().post("/accounts/2/token", "").status() == 201
    expect staff().patch(ann.path, `{"address":"1 Elm Row"}`).text_at("address") == "1 Elm Row"
    expect staff().patch("/products/1", `{"name":"Plate"}`).text_at("name") == "Plate"
  })
}
