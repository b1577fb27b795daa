import json
import keys { KeyChecks }
import tasks
import server/scenarios
import ./scene { is_conflict, new_couple, new_product, set_up_plates, staff, with_server }

with scenarios
with Keys, KeyChecks = scene.fake_keys()

test "the couple see who gave each piece" {
  with_server(() => {
    ann = new_couple("ann")
    plates = ann.want(new_product("plate"), 8, set_size: 4)
    expect ann.buy(plates, 2, giver: "Aunt May").status() == 201
    expect ann.buy(plates, 1, giver: "Uncle Ben").status() == 201
    expect ann.buy(plates, 1, giver: " ").status() == 400

    coming = ann.get("/pieces?state=on_order&item_id={plates}")
    expect coming.int_at("items.size") == 3
    expect coming.text_at("items.1.giver") == "Aunt May"
    expect coming.text_at("items.2.giver") == "Uncle Ben"
    expect ann.get("/pieces?state=held").int_at("items.size") == 0
    expect ann.get("/gifts").int_at("items.0.quantity") == 2
    expect ann.get("/items").int_at("items.0.on_order") == 3
  })
}

test "a gift's message is empty unless it's given, and has at most 1,000 characters" {
  with_server(() => {
    ann = set_up_plates(8)
    for (letters, status) in [(1000, 201), (1001, 400)] {
      body = json.object()
        .put("item_id", 1)
        .put("quantity", 1)
        .put("giver", "Zoë")
        .put("message", "é".repeat(letters))
      expect ann.post_as_staff("/gifts", body.finish()).status() == status
    }

    gifts = ann.get("/gifts")
    expect gifts.int_at("items.size") == 2 and gifts.text_at("items.0.message") == ""
    expect gifts.text_at("items.1.message") == "é".repeat(1000)
  })
}

test "only staff record a purchase, and only of the registry's own item" {
  with_server(() => {
    (ann, bo) = (new_couple("ann"), new_couple("bo"))
    plates = ann.want(new_product("plate"), 8, set_size: 4)
    expect ann.post("/gifts", `{"item_id":1,"quantity":1,"giver":"Us"}`).status() == 403
    expect bo.buy(plates, 1).status() == 404
  })
}

test "guests can't buy more than is wanted, even at two tills at once" {
  with_server(() => {
    ann = new_couple("ann")
    plates = ann.want(new_product("plate"), 8, set_size: 4)
    replies = tasks.map_index(3, _ => ann.buy(plates, 3))
    expect replies.count(reply => reply.status() == 201) == 2
    expect replies.count(reply => is_conflict(reply, "not_wanted")) == 1
    expect is_conflict(ann.patch("/items/{plates}", `{"wanted":5}`), "already_bought")
    expect ann.patch("/items/{plates}", `{"wanted":6}`).status() == 200
  })
}

test "staff correct a giver on all of a gift's pieces, and the earlier names are kept" {
  with_server(() => {
    ann = set_up_plates(0, on_order: 8, giver: "Aunt Mya")
    expect ann.exchange([8], ann.want(new_product("cup"), 1, set_size: 1)).status() == 201
    for giver in ["Aunt May", "Aunt May", "May Lee"] {
      corrected = ann.correct_giver(1, giver)
      expect corrected.status() == 200 and corrected.body == ann.get("/gifts").json_at("items.0")
    }

    expect ann.correct_giver(1, " ").status() == 400
    expect ann.patch("/gifts/1", `{"giver":"Us"}`).status() == 403
    expect new_couple("bo").correct_giver(1, "Bo's aunt").status() == 404

    pieces = ann.get("/pieces")
    expect pieces.int_at("items.size") == 9
    for at in 0..9 { expect pieces.text_at("items.{at}.giver") == "May Lee" }
    expect ann.get("/gifts").json_at("items.0.former_givers") == `["Aunt Mya","Aunt May"]`
  })
}

test "nothing else about a gift can change" {
  with_server(() => {
    ann = set_up_plates(0, on_order: 8, giver: "Aunt Mya")
    before = ann.get("/gifts").json_at("items.0")
    for body in [`{"giver":null}`, `{"giver":"Jo","quantity":1}`, `{"former_givers":["Jo"]}`] {
      expect staff().patch("{ann.path}/gifts/1", body).status() == 400
    }

    expect ann.correct_giver(1, "x".repeat(201)).status() == 400
    expect staff().patch("{ann.path}/gifts/1", `{}`).body == before
  })
}

test "no name is lost when several tills correct a giver at once, however it's spelled" {
  with_server(() => {
    ann = set_up_plates(0, on_order: 8, giver: "Aunt Mya")
    givers: List<Text> = ["NULL", `"May", {Al} \ Jo`, " Zoë "]
    expect tasks.map(givers, giver => ann.correct_giver(1, giver).status()) == [200, 200, 200]

    gifts = ann.get("/gifts")
    names = json.decode<List<Text>>(gifts.json_at("items.0.former_givers"))
      + [gifts.text_at("items.0.giver")]
    expect names[0] == "Aunt Mya" and names[1..].sorted() == givers.sorted()
  })
}
