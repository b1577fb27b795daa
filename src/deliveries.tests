import keys { KeyChecks }
import tasks
import server/scenarios
import ./scene { Pair, arrive, is_conflict, new_couple, new_product, skip_days, staff, with_server }

with scenarios
with Keys, KeyChecks = scene.fake_keys()

// Ann has one set of four plates and half of another, and is home today and on two other days.
fn set_up_ann() -> Pair {
  ann = new_couple("ann")
  _ = ann.hold(new_product("plate"), 6, set_size: 4)
  _ = ann.be_home(["2027-03-01", "2027-03-04", "2027-03-05"])
  ann
}

test "a couple's days at home are kept in order" {
  with_server(() => {
    ann = new_couple("ann")
    _ = ann.be_home(["2027-03-05", "2027-03-02", "2027-03-05"])
    expect ann.get("").json_at("home_days") == `["2027-03-02","2027-03-05"]`
    expect ann.be_home(["0000-01-01"]).status() == 400
    expect ann.be_home([]).int_at("home_days.size") == 0
  })
}

test "a couple book a day when they're home, if a set is ready" {
  with_server(() => {
    ann = set_up_ann()
    expect is_conflict(ann.book("2027-03-02"), "not_home")
    expect ann.book("2027-02-28").status() == 400
    expect ann.book("2027-03-04").text_at("status") == "booked"
    expect staff().get("/deliveries?status=booked&day=2027-03-04").int_at("items.size") == 1

    expect ann.post("/deliveries/1/decline").text_at("status") == "declined"
    expect is_conflict(ann.post("/deliveries/1/decline"), "not_open")
    _ = ann.patch("/items/1", `{"set_size":8}`)
    expect is_conflict(ann.book("2027-03-04"), "nothing_ready")
  })
}

test "a booking takes the place of the last, even if both are sent at once" {
  with_server(() => {
    ann = set_up_ann()
    expect tasks.map(["2027-03-04", "2027-03-05"], day => ann.book(day).status()) == [201, 201]
    expect staff().get("/deliveries?status=booked").int_at("items.size") == 1
    expect staff().get("/deliveries?status=withdrawn").int_at("items.size") == 1

    for _ in 2..max_deliveries_a_day { expect ann.book("2027-03-04").status() == 201 }
    expect ann.book("2027-03-04").status() == 429
  })
}

test "a booking is withdrawn when the couple won't be home after all" {
  with_server(() => {
    ann = set_up_ann()
    _ = ann.book("2027-03-04")
    _ = ann.be_home(["2027-03-04"])
    expect ann.latest() == "requested booked 2027-03-04"
    _ = ann.be_home(["2027-03-05"])
    expect ann.latest() == "requested withdrawn 2027-03-04"
  })
}

test "a delivery takes the complete sets, on its day, once" {
  with_server(() => {
    ann = set_up_ann()
    _ = ann.book("2027-03-04")
    expect is_conflict(ann.ship(1), "wrong_day")
    _ = ann.book("2027-03-01")
    expect is_conflict(ann.ship(1), "not_booked")

    contents = ann.contents(2)
    replies = tasks.map_index(2, _ => ann.ship_packed(2, contents))
    expect replies.count(reply => reply.status() == 200) == 1
    expect ann.count("delivered") == 4 and ann.count("held") == 2
    expect ann.contents(2) == `[{"item_id":1,"quantity":4}]`
    expect is_conflict(ann.amend("refunds", [1]), "settled")
    expect is_conflict(ann.amend("breakages", [1]), "not_held")
  })
}

test "a breakage after the booking keeps that set back" {
  with_server(() => {
    ann = set_up_ann()
    _ = ann.hold(new_product("glass"), 2, set_size: 2)
    _ = ann.book("2027-03-01")
    packed = ann.contents(1)
    _ = ann.amend("breakages", [7])
    expect is_conflict(ann.ship_packed(1, packed), "contents_changed")
    expect ann.contents(1) == `[{"item_id":1,"quantity":4}]`

    _ = ann.amend("breakages", [1, 2, 3])
    expect is_conflict(ann.ship(1), "nothing_ready")
  })
}

test "staff can't pack an incomplete set without consent" {
  with_server(() => {
    ann = set_up_ann()
    _ = ann.book("2027-03-01")
    expect is_conflict(ann.ship_packed(1, `[{"item_id":1,"quantity":6}]`), "contents_changed")
    expect ann.count("delivered") == 0
  })
}

test "consent is for one delivery, and the rest of the set follows together" {
  with_server(() => {
    ann = set_up_ann()
    _ = ann.consent(1, 2)
    _ = ann.book("2027-03-01")
    expect ann.ship(1).status() == 200 and ann.count("delivered") == 6

    _ = ann.buy(1, 2)
    _ = arrive(1, 1)
    expect ann.count("ready") == 0
    _ = arrive(1, 1)
    expect ann.count("ready") == 2
  })
}

test "a delivery keeps a record of the consent that it used" {
  with_server(() => {
    ann = scene.set_up_eight_plates()
    _ = arrive(1, 6)
    _ = ann.consent(1, 5)
    _ = ann.be_home(["2027-03-01"])
    _ = ann.book("2027-03-01")
    expect not ann.get("/deliveries/1").contains("short_sets")
    expect ann.ship(1).status() == 200
    six = `[{"item_id":1,"set_size":8,"pieces":6,"allowed_by":"consent","at_least":5}]`
    expect ann.short_sets(1) == six

    _ = arrive(1, 2)
    expect ann.ship(ann.book("2027-03-01").int_at("id")).status() == 200
    expect ann.short_sets(2) == "[]"

    expect ann.patch("/items/1", `{"set_size":3}`).status() == 200
    expect ann.short_sets(1) == six and ann.short_sets(2) == "[]"
  })
}

test "after the deadline, each short set is put down to consent or else to the deadline" {
  with_server(() => {
    ann = new_couple("ann", wedding_on: "2027-02-01", deadline_on: "2027-03-02")
    for (name, held) in [("plate", 7), ("cup", 7), ("bowl", 8)] {
      _ = ann.hold(new_product(name), held, set_size: 4)
    }

    _ = ann.consent(2, 2)
    _ = ann.be_home(["2027-03-03"])
    _ = ann.book("2027-03-03")
    skip_days(2)
    expect ann.ship(1).status() == 200
    expect ann.get("/pieces?state=delivered").int_at("items.size") == 22

    sets = ann.get("/deliveries/1")
    expect sets.int_at("short_sets.size") == 2
    expect sets.json_at("short_sets.0")
      == `{"item_id":1,"set_size":4,"pieces":3,"allowed_by":"deadline"}`
    expect sets.json_at("short_sets.1")
      == `{"item_id":2,"set_size":4,"pieces":3,"allowed_by":"consent","at_least":2}`
  })
}

test "consent that a set falls short of isn't what allowed it" {
  with_server(() => {
    ann = new_couple("ann", wedding_on: "2027-02-01", deadline_on: "2027-03-02")
    _ = ann.hold(new_product("plate"), 6, set_size: 4)
    _ = ann.consent(1, 3)
    _ = ann.be_home(["2027-03-02"])
    _ = ann.book("2027-03-02")
    skip_days(1)
    expect ann.ship(1).status() == 200

    // Nor does the record change when the deadline does.
    expect staff().patch(ann.path, `{"deadline_on":"2027-09-01"}`).status() == 200
    expect ann.short_sets(1) == `[{"item_id":1,"set_size":4,"pieces":2,"allowed_by":"deadline"}]`
  })
}

test "a shipment that races a breakage never takes the broken set" {
  with_server(() => {
    ann = set_up_ann()
    _ = ann.book("2027-03-01")
    packed = ann.contents(1)
    replies = tasks.map_index(2, i => if i == 0 {
      ann.ship_packed(1, packed)
    } else {
      ann.amend("breakages", [4, 5, 6])
    })

    expect replies.count(reply => reply.status() == 409) == 1
    expect (ann.count("delivered"), ann.count("held")) is (4, 2) | (0, 3)
  })
}

test "whatever fails, a shipment is saved whole or not at all" {
  set_time_limit(5m)
  with_server(() => {
    ann = set_up_ann()
    _ = ann.book("2027-03-01")
    packed = ann.contents(1)
    reply = simulate(() => ann.ship_packed(1, packed))
    is_shipped = ann.latest() == "requested shipped 2027-03-01"
    expect is_shipped or reply.end is not :status(200)
    expect ann.count("delivered") == if is_shipped { 4 } else { 0 }
  })
}

test "a couple can't reach another's delivery through their own registry" {
  with_server(() => {
    (ann, bo) = (set_up_ann(), new_couple("bo"))
    _ = ann.book("2027-03-01")
    expect bo.get("/deliveries/1").status() == 404
      and bo.get("/deliveries").int_at("items.size") == 0
    expect bo.post("/deliveries/1/decline").status() == 404
    expect bo.ship_packed(1, ann.contents(1)).status() == 404
  })
}
