import json { Json }
import keys { KeyChecks }
import tasks
import server/scenarios
import ./scene {
  Pair, arrive, is_conflict, new_couple, new_product, on_day, replan, set_up_plates, skip_days,
  skip_days_unplanned, staff, with_server,
}

with scenarios
with Keys, KeyChecks = scene.fake_keys()

test "a couple's days at home are kept in order" {
  with_server(() => {
    ann = new_couple("ann")
    _ = ann.be_home([4, 1, 4])
    expect ann.get("").json_at("home_days") == json.encode([on_day(1), on_day(4)])
    expect ann.put("/home-days", `{"days":["0000-01-01"]}`).status() == 400
    expect ann.be_home([]).int_at("home_days.size") == 0
  })
}

test "a couple can have 366 days at home, and no more" {
  with_server(() => {
    ann = set_up_plates(8)
    saved = ann.be_home(List.filled_by(366, day => day))
    expect saved.status() == 200 and saved.int_at("home_days.size") == 366
    expect ann.be_home(List.filled_by(367, day => day)).status() == 400
    expect ann.get("").json_at("home_days") == saved.json_at("home_days")
  })
}

test "a couple book a day when they're home, if a set is ready" {
  with_server(() => {
    ann = set_up_plates(6, set_size: 4, home_days: [0, 3, 4])
    expect is_conflict(ann.book(1), "not_home")
    expect ann.book(-1).status() == 400
    expect ann.book(3).text_at("status") == "booked"
    expect staff().get("/deliveries?status=booked&day={on_day(3)}").int_at("items.size") == 1

    expect ann.post("/deliveries/1/decline").text_at("status") == "declined"
    expect is_conflict(ann.post("/deliveries/1/decline"), "not_open")
    _ = ann.patch("/items/1", `{"set_size":8}`)
    expect is_conflict(ann.book(3), "nothing_ready")
  })
}

test "a booking takes the place of the last, even if both are sent at once" {
  with_server(() => {
    ann = set_up_plates(6, set_size: 4, home_days: [0, 3, 4])
    expect tasks.map([3, 4], day => ann.book(day).status()) == [201, 201]
    expect staff().get("/deliveries?status=booked").int_at("items.size") == 1
    expect staff().get("/deliveries?status=withdrawn").int_at("items.size") == 1

    for _ in 2..max_deliveries_a_day { expect ann.book(3).status() == 201 }
    expect ann.book(3).status() == 429
  })
}

test "a booking is withdrawn when the couple won't be home after all" {
  with_server(() => {
    ann = set_up_plates(6, set_size: 4, home_days: [0, 3, 4])
    _ = ann.book(3)
    _ = ann.be_home([3])
    expect ann.latest() == "requested booked, day 3"
    _ = ann.be_home([4])
    expect ann.latest() == "requested withdrawn, day 3"
  })
}

test "a delivery takes the complete sets, on its day, once" {
  with_server(() => {
    ann = set_up_plates(6, set_size: 4, home_days: [0, 3, 4])
    _ = ann.book(3)
    expect is_conflict(ann.ship(1), "wrong_day")
    _ = ann.book(0)
    expect is_conflict(ann.ship(1), "not_booked")

    contents = ann.contents(2)
    replies = tasks.map_index(2, _ => ann.ship_packed(2, contents))
    expect replies.count(reply => reply.status() == 200) == 1
    expect ann.count("delivered") == 4 and ann.count("held") == 2
    expect ann.contents(2) == `[{"item_id":1,"quantity":4}]`
    expect is_conflict(ann.amend("refunds", [1]), "settled")
    expect is_conflict(ann.amend("breakages", [1]), "not_held")
  })
}

test "a breakage after the booking keeps that set back" {
  with_server(() => {
    ann = set_up_plates(6, set_size: 4, home_days: [0, 3, 4])
    _ = ann.hold(new_product("glass"), 2, set_size: 2)
    _ = ann.book(0)
    packed = ann.contents(1)
    _ = ann.amend("breakages", [7])
    expect is_conflict(ann.ship_packed(1, packed), "contents_changed")
    expect ann.contents(1) == `[{"item_id":1,"quantity":4}]`

    _ = ann.amend("breakages", [1, 2, 3])
    expect is_conflict(ann.ship(1), "nothing_ready")
  })
}

test "staff can't pack an incomplete set without consent" {
  with_server(() => {
    ann = set_up_plates(6, set_size: 4, home_days: [0, 3, 4])
    _ = ann.book(0)
    expect is_conflict(ann.ship_packed(1, `[{"item_id":1,"quantity":6}]`), "contents_changed")
    expect ann.count("delivered") == 0
  })
}

test "consent is for one delivery, and the rest of the set follows together" {
  with_server(() => {
    ann = set_up_plates(6, set_size: 4, home_days: [0, 3, 4])
    _ = ann.consent(1, 2)
    _ = ann.book(0)
    expect ann.ship(1).status() == 200 and ann.count("delivered") == 6

    _ = ann.buy(1, 2)
    _ = arrive(1, 1)
    expect ann.count("ready") == 0
    _ = arrive(1, 1)
    expect ann.count("ready") == 2
  })
}

test "a delivery keeps a record of the consent that it used" {
  with_server(() => {
    ann = set_up_plates(6, on_order: 2, wanted: 8, home_days: [0])
    _ = ann.consent(1, 5)
    _ = ann.book(0)
    expect not ann.get("/deliveries/1").contains("short_sets")
    expect ann.ship(1).status() == 200
    six = `[{"item_id":1,"set_size":8,"pieces":6,"allowed_by":"consent","at_least":5}]`
    expect ann.short_sets(1) == six

    _ = arrive(1, 2)
    expect ann.ship(ann.book(0).int_at("id")).status() == 200
    expect ann.short_sets(2) == "[]"

    expect ann.patch("/items/1", `{"set_size":3}`).status() == 200
    expect ann.short_sets(1) == six and ann.short_sets(2) == "[]"
  })
}

test "after the deadline, each short set is put down to consent or else to the deadline" {
  with_server(() => {
    ann = new_couple("ann", wedding: -28, deadline: 1)
    for (name, held) in [("plate", 7), ("cup", 7), ("bowl", 8)] {
      _ = ann.hold(new_product(name), held, set_size: 4)
    }

    _ = ann.consent(2, 2)
    _ = ann.be_home([2])
    _ = ann.book(2)
    skip_days(2)
    expect ann.ship(1).status() == 200
    expect ann.get("/pieces?state=delivered").int_at("items.size") == 22

    sets = ann.get("/deliveries/1")
    expect sets.int_at("short_sets.size") == 2
    expect sets.json_at("short_sets.0")
      == `{"item_id":1,"set_size":4,"pieces":3,"allowed_by":"deadline"}`
    expect sets.json_at("short_sets.1")
      == `{"item_id":2,"set_size":4,"pieces":3,"allowed_by":"consent","at_least":2}`
  })
}

test "consent that a set falls short of isn't what allowed it" {
  with_server(() => {
    ann = set_up_plates(6, set_size: 4, home_days: [1], deadline: 1)
    _ = ann.consent(1, 3)
    _ = ann.book(1)
    skip_days(1)
    expect ann.ship(1).status() == 200

    // Nor does the record change when the deadline does.
    expect ann.redate(deadline: 184).status() == 200
    expect ann.short_sets(1) == `[{"item_id":1,"set_size":4,"pieces":2,"allowed_by":"deadline"}]`
  })
}

test "a shipment that races a breakage never takes the broken set" {
  with_server(() => {
    ann = set_up_plates(6, set_size: 4, home_days: [0, 3, 4])
    _ = ann.book(0)
    packed = ann.contents(1)
    replies = tasks.map_index(2, i => if i == 0 {
      ann.ship_packed(1, packed)
    } else {
      ann.amend("breakages", [4, 5, 6])
    })

    expect replies.count(reply => reply.status() == 409) == 1
    expect (ann.count("delivered"), ann.count("held")) is (4, 2) | (0, 3)
  })
}

test "whatever fails, a shipment is saved whole or not at all" {
  set_time_limit(5m)
  with_server(() => {
    ann = set_up_plates(6, set_size: 4, home_days: [0, 3, 4])
    _ = ann.book(0)
    packed = ann.contents(1)
    reply = simulate(() => ann.ship_packed(1, packed))
    is_shipped = ann.latest() == "requested shipped, day 0"
    expect is_shipped or reply.end is not :status(200)
    expect ann.count("delivered") == if is_shipped { 4 } else { 0 }
  })
}

test "a couple can't reach another's delivery through their own registry" {
  with_server(() => {
    (ann, bo) = (set_up_plates(6, set_size: 4, home_days: [0, 3, 4]), new_couple("bo"))
    _ = ann.book(0)
    expect bo.get("/deliveries/1").status() == 404
      and bo.get("/deliveries").int_at("items.size") == 0
    expect bo.post("/deliveries/1/decline").status() == 404
    expect bo.ship_packed(1, ann.contents(1)).status() == 404
  })
}

// ## A van that takes part of what's ready

const plates = 1
const bowls = 2
const cups = 3

// Ann and Al have booked delivery 1 for today. Two sets of eight plates (pieces 1 to 16) are ready,
// with a set of six bowls (17 to 22), and three of four cups (23 to 25) that they've agreed to.
fn set_up_full_van(deadline: Int? = none) -> Pair {
  ann = new_couple("Ann and Al", wedding: -1, deadline)
  for (name, held, set_size) in [("Plate", 16, 8), ("Bowl", 6, 6), ("Cup", 3, 4)] {
    _ = ann.hold(new_product(name), held, set_size)
  }

  expect ann.consent(cups, 3).status() == 200
  _ = ann.be_home([0, 1])
  expect ann.book(0).int_at("id") == 1
  ann
}

data Listed is Json { id: Int, giver: Text }

fn Pair.pieces_in(self, state: Str) -> List<Listed> {
  json.decode<List<Listed>>(@get("/pieces?state={state}").json_at("items"))
}

fn Pair.delivered_ids(self) -> List<Int> { @pieces_in("delivered").map(piece => piece.id) }

data Counts is Json { on_order: Int = 0, held: Int, ready: Int, consent: Int? = none }

fn Pair.counts(self, item_id: Int) -> Counts {
  json.decode<Counts>(@get("/items").json_at("items.{item_id - 1}"))
}

// All that a refused shipment has to leave alone.
fn Pair.snapshot(self) -> List<Text> {
  ["/items", "/pieces", "/deliveries", "/credit"].map(path => @get(path).body)
}

const three_cups = `[{"item_id":3,"set_size":4,"pieces":3,"allowed_by":"consent","at_least":3}]`

test "a full van takes what staff list, and the rest follows in a later delivery" {
  with_server(() => {
    ann = set_up_full_van()
    expect ann.ship_part(1, [(bowls, 6), (plates, 8)]).text_at("status") == "shipped"
    expect ann.delivered_ids() == [1, 2, 3, 4, 5, 6, 7, 8, 17, 18, 19, 20, 21, 22]
    expect ann.contents(1) == `[{"item_id":1,"quantity":8},{"item_id":2,"quantity":6}]`
    expect ann.short_sets(1) == "[]"
    expect ann.counts(plates) == Counts { held: 8, ready: 8 }
    expect ann.counts(cups) == Counts { held: 3, ready: 3, consent: 3 }
    expect ann.pieces_in("held").map(piece => piece.giver) == List.filled(11, Text("Aunt May"))
    expect staff().get("/room").int_at("used") == 11 and ann.credit() == 0
    expect ann.latest() == "requested shipped, day 0"
    expect is_conflict(ann.ship_part(1, [(bowls, 6), (plates, 8)]), "not_booked")

    rest = `[{"item_id":1,"quantity":8},{"item_id":3,"quantity":3}]`
    _ = replan()
    expect ann.latest() == "all_arrived proposed, day 1" and ann.contents(2) == rest
    expect ann.book(0).int_at("id") == 3
    expect ann.ship_packed(3, rest).status() == 200 and ann.short_sets(3) == three_cups
  })
}

test "only staff can ship a part, by asking to, on the delivery's day" {
  with_server(() => {
    ann = set_up_full_van()
    part = `"contents":[{"item_id":2,"quantity":6},{"item_id":1,"quantity":8}]`
    before = ann.snapshot()
    for body in ["\{{part}}", "\{\"partial\":false,{part}}"] {
      expect is_conflict(ann.post_as_staff("/deliveries/1/ship", body), "contents_changed")
    }

    for other in ["null", "1", `"true"`] {
      body = "\{\"partial\":{other},{part}}"
      expect ann.post_as_staff("/deliveries/1/ship", body).status() == 400
    }

    expect ann.post("/deliveries/1/ship", "\{\"partial\":true,{part}}").status() == 403
    expect ann.snapshot() == before

    _ = ann.book(1)
    rebooked = ann.snapshot()
    expect is_conflict(ann.ship_part(2, [(bowls, 6), (plates, 8)]), "wrong_day")
    expect ann.snapshot() == rebooked
  })
}

test "a part has to list each item once, and no more of it than is ready" {
  with_server(() => {
    (ann, bo) = (set_up_full_van(), new_couple("bo"))
    theirs = bo.hold(1, 8, set_size: 8)
    before = ann.snapshot() + bo.snapshot()
    expect ann.ship_part(1, []).status() == 400
    expect ann.ship_part(1, [(plates, 8), (plates, 8)]).status() == 400
    for quantity in [0, -6] {
      expect ann.ship_part(1, [(plates, 8), (bowls, quantity)]).status() == 400
    }

    for parcel in [(plates, 24), (plates, Int.max_value()), (theirs, 8), (99, 8)] {
      expect is_conflict(ann.ship_part(1, [parcel]), "contents_changed")
    }

    expect is_conflict(ann.ship_part(1, [(plates, 8), (theirs, 8)]), "contents_changed")

    // Without `partial`, a bad list is just one that isn't what's ready.
    eight = `{"item_id":1,"quantity":8}`
    for contents in ["[]", "[{eight},{eight}]", `[{"item_id":1,"quantity":0}]`] {
      expect is_conflict(ann.ship_packed(1, contents), "contents_changed")
    }

    expect ann.snapshot() + bo.snapshot() == before
  })
}

test "a part is refused for its list, then its day, then what's ready, and last for its sets" {
  with_server(() => {
    ann = set_up_full_van()
    expect is_conflict(ann.ship_part(1, [(plates, 5), (bowls, 12)]), "contents_changed")

    _ = ann.book(1)
    expect ann.ship_part(1, []).status() == 400 and ann.ship_part(2, []).status() == 400
    _ = ann.book(0)
    _ = ann.amend("breakages", [1, 2, 3, 4, 5, 6, 7, 8, 9, 17, 23])
    expect is_conflict(ann.ship_part(2, [(plates, 24)]), "not_booked")
    expect is_conflict(ann.ship_part(3, [(plates, 24)]), "nothing_ready")
  })
}

test "a part takes the lowest ids that are held, and ends the consent of what it takes in full" {
  with_server(() => {
    ann = set_up_full_van()
    _ = ann.amend("breakages", [3])
    expect is_conflict(ann.ship_part(1, [(plates, 16)]), "contents_changed")
    expect ann.ship_part(1, [(plates, 8), (cups, 3)]).status() == 200
    expect ann.delivered_ids() == [1, 2, 4, 5, 6, 7, 8, 9, 23, 24, 25]
    expect ann.counts(cups) == Counts { held: 0, ready: 0 } and ann.short_sets(1) == three_cups
    expect ann.counts(plates) == Counts { on_order: 1, held: 7, ready: 0 }
    expect ann.counts(bowls) == Counts { held: 6, ready: 6 }
  })
}

test "all that's ready ships the same way, with `partial` or without" {
  with_server(() => {
    ann = set_up_full_van()
    everything = ann.contents(1)
    reply = if each(true, false) {
      ann.ship_part(1, [(cups, 3), (plates, 16), (bowls, 6)])
    } else {
      ann.ship(1)
    }

    expect reply.status() == 200 and reply.body == ann.get("/deliveries").json_at("items.0")
    expect ann.delivered_ids() == List.filled_by(25, at => at + 1)
    expect ann.contents(1) == everything and ann.short_sets(1) == three_cups
  })
}

// A couple can't book on their deadline, so they book the day before.
fn set_up_at_deadline() -> Pair {
  ann = set_up_full_van(deadline: 1)
  _ = ann.be_home([1, 2])
  expect ann.book(1).int_at("id") == 2
  skip_days(1)
  ann
}

test "what a van leaves behind at the deadline is booked for the next day at home" {
  with_server(() => {
    ann = set_up_at_deadline()
    expect ann.ship_part(2, [(bowls, 6)]).status() == 200
    _ = replan()
    expect ann.latest() == "deadline booked, day 2"
    expect ann.contents(3) == `[{"item_id":1,"quantity":16},{"item_id":3,"quantity":3}]`
  })
}

test "what a van leaves behind at the deadline goes the same day, if that's their only one at home" {
  with_server(() => {
    ann = set_up_plates(16, home_days: [1], deadline: 1)
    expect ann.book(1).int_at("id") == 1
    skip_days_unplanned(1)
    accepted = ann.post("/deliveries/1/accept")
    expect accepted.status() == 200 and accepted.text_at("status") == "booked"

    expect ann.ship_part(1, [(plates, 8)]).status() == 200
    _ = replan()
    expect ann.latest() == "deadline booked, day 1"
    expect ann.ship(2).status() == 200 and ann.contents(2) == `[{"item_id":1,"quantity":8}]`
    expect ann.count("delivered") == 16
  })
}

test "a full van can't split a set that the couple want whole" {
  with_server(() => {
    ann = set_up_full_van()
    before = ann.snapshot()
    for parcel in [(plates, 5), (plates, 9), (plates, 15), (cups, 2)] {
      expect is_conflict(ann.ship_part(1, [(bowls, 6), parcel]), "incomplete_set")
    }

    expect ann.snapshot() == before
  })
}

test "a full van can split a set as far as the couple agreed, and the set at home counts" {
  with_server(() => {
    ann = set_up_full_van()
    _ = ann.consent(plates, 5)
    expect is_conflict(ann.ship_part(1, [(plates, 4)]), "incomplete_set")
    expect ann.ship_part(1, [(plates, 6)]).status() == 200
    expect ann.short_sets(1)
      == `[{"item_id":1,"set_size":8,"pieces":6,"allowed_by":"consent","at_least":5}]`
    expect ann.counts(plates) == Counts { held: 10, ready: 10, consent: 5 }

    expect ann.client.delete("{ann.path}/items/{plates}/consent").status() == 204
    _ = ann.book(0)
    expect is_conflict(ann.ship_part(2, [(plates, 8)]), "incomplete_set")
    expect ann.ship_part(2, [(plates, 2)]).status() == 200 and ann.short_sets(2) == "[]"
  })
}

test "a van that takes just an item's whole sets keeps its consent for the rest" {
  with_server(() => {
    ann = set_up_plates(6, set_size: 4, home_days: [0, 3, 4])
    _ = ann.consent(1, 2)
    _ = ann.book(0)
    expect ann.ship_part(1, [(1, 4)]).status() == 200 and ann.short_sets(1) == "[]"
    expect ann.counts(1) == Counts { held: 2, ready: 2, consent: 2 }
  })
}

test "a short set that didn't fit on the van is still ready, and follows by the same consent" {
  with_server(() => {
    ann = set_up_plates(14, home_days: [0, 1])
    _ = ann.consent(plates, 6)
    _ = ann.book(0)
    expect ann.ship_part(1, [(plates, 8)]).status() == 200 and ann.short_sets(1) == "[]"
    expect ann.counts(plates) == Counts { held: 6, ready: 6, consent: 6 }

    expect replan() == 1 and ann.latest() == "all_arrived proposed, day 1"
    _ = ann.post("/deliveries/2/accept")
    skip_days(1)
    expect ann.ship(2).status() == 200
    expect ann.short_sets(2)
      == `[{"item_id":1,"set_size":8,"pieces":6,"allowed_by":"consent","at_least":6}]`
    expect ann.counts(plates) == Counts { held: 0, ready: 0 }
  })
}

test "consent lasts until a van takes all that's ready, even if more is held" {
  (held, at_least, taken, left) = each(
    (7, 3, 3, Counts { held: 4, ready: 4, consent: 3 }),
    (10, 6, 8, Counts { held: 2, ready: 0 }),
  )
  with_server(() => {
    ann = set_up_plates(held, home_days: [0])
    _ = ann.consent(plates, at_least)
    _ = ann.book(0)
    expect ann.ship_part(1, [(plates, taken)]).status() == 200
    expect ann.counts(plates) == left
  })
}

test "from the deadline a full van can split any set, and that's on record" {
  with_server(() => {
    ann = set_up_at_deadline()
    expect ann.ship_part(2, [(cups, 2), (plates, 5)]).status() == 200
    sets = ann.get("/deliveries/2")
    expect sets.int_at("short_sets.size") == 2
    expect sets.json_at("short_sets.0")
      == `{"item_id":1,"set_size":8,"pieces":5,"allowed_by":"deadline"}`
    expect sets.json_at("short_sets.1")
      == `{"item_id":3,"set_size":4,"pieces":2,"allowed_by":"deadline"}`
  })
}

test "of two vans that are sent at once, just one's load is delivered" {
  with_server(() => {
    ann = set_up_full_van()
    loads = [(plates, 8), (bowls, 6)]
    replies = tasks.map(loads, parcel => ann.ship_part(1, [parcel]))
    winner = replies.find_where(reply => reply.status() == 200) else panic("neither shipped")
    expect is_conflict(replies[1 - winner], "not_booked")
    expect ann.delivered_ids()
      == if winner == 0 { [1, 2, 3, 4, 5, 6, 7, 8] } else { [17, 18, 19, 20, 21, 22] }
  })
}

test "a part that races a change of set size is judged by the size that it meets" {
  (van_delay, size_delay) = each((0ms, 0ms), (0ms, 1s), (1s, 0ms))
  with_server(() => {
    ann = set_up_full_van()
    replies = simulate(only: [], () => tasks.map_index(2, i => if i == 0 {
      scenarios.wait(van_delay)
      ann.ship_part(1, [(plates, 8)])
    } else {
      scenarios.wait(size_delay)
      ann.patch("/items/1", `{"set_size":16}`)
    }))

    expect replies[1].status() == 200
    if replies[0].status() == 200 {
      expect ann.count("delivered") == 8 and ann.short_sets(1) == "[]"
    } else {
      expect is_conflict(replies[0], "incomplete_set") and ann.count("delivered") == 0
    }
  })
}

// ## A van that's recorded late

// Ann and Al are home just today, and have booked delivery 1 for it.
fn set_up_unrecorded_van(held: Int = 8, deadline: Int = 80) -> Pair {
  ann = set_up_plates(held, home_days: [0], deadline: deadline)
  expect ann.book(0).int_at("id") == 1
  ann
}

const eight_plates = `"contents":[{"item_id":1,"quantity":8}]`

test "a van that was marked as missed can be recorded late, once" {
  with_server(() => {
    ann = set_up_unrecorded_van()
    skip_days_unplanned(1)
    for body in ["\{{eight_plates}}", "\{\"late\":false,{eight_plates}}"] {
      expect is_conflict(ann.post_as_staff("/deliveries/1/ship", body), "wrong_day")
    }

    _ = replan()
    _ = ann.be_home([])
    expect ann.latest() == "requested missed, day 0"
    reply = ann.ship_late(1, [(plates, 8)])
    expect reply.status() == 200 and reply.body == ann.get("/deliveries").json_at("items.0")
    expect ann.latest() == "requested shipped, day 0" and ann.count("delivered") == 8
    expect staff().get("/room").int_at("used") == 0 and ann.credit() == 0
    expect is_conflict(ann.ship_late(1, [(plates, 8)]), "not_booked")
  })
}

test "a van can be recorded late for a week, whether or not it's been marked as missed" {
  (days, status) = (each(1, 7, 8), each("booked", "missed"))
  with_server(() => {
    ann = set_up_unrecorded_van()
    skip_days_unplanned(days)
    if status == "missed" { _ = replan() }
    expect ann.latest() == "requested {status}, day 0"

    before = ann.snapshot()
    reply = ann.ship_late(1, [(plates, 8)])
    if days <= 7 {
      expect reply.status() == 200 and ann.latest() == "requested shipped, day 0"
    } else {
      expect is_conflict(reply, "wrong_day") and ann.snapshot() == before
    }
  })
}

test "only staff can record a van late, after its day, and with a list of what it took" {
  with_server(() => {
    ann = set_up_unrecorded_van()
    before = ann.snapshot()
    too_soon = ann.ship_late(1, [(plates, 8)])
    expect is_conflict(too_soon, "wrong_day") and too_soon.contains("wasn't 1 to 7 days ago")

    skip_days_unplanned(1)
    expect ann.ship(1).contains("isn't for today")
    expect ann.post("/deliveries/1/ship", "\{\"late\":true,{eight_plates}}").status() == 403
    expect ann.ship_late(1, []).status() == 400
    expect ann.ship_late(1, [(plates, 0)]).status() == 400
    expect ann.ship_late(1, [(plates, 4), (plates, 4)]).status() == 400
    for other in ["null", "1", `"true"`] {
      body = "\{\"late\":{other},{eight_plates}}"
      expect ann.post_as_staff("/deliveries/1/ship", body).status() == 400
    }

    expect ann.snapshot() == before
  })
}

test "a van that wasn't booked can't be recorded late, whatever its day" {
  (status, days) = (each("withdrawn", "declined", "proposed", "expired"), each(2, 9))
  with_server(() => {
    ann = set_up_plates(8, home_days: [1])
    expect replan() == 1
    if status is "withdrawn" | "declined" { _ = ann.post("/deliveries/1/accept") }
    if status == "withdrawn" { _ = ann.be_home([]) }
    if status == "declined" { _ = ann.post("/deliveries/1/decline") }
    skip_days_unplanned(days)
    if status == "expired" { _ = replan() }
    expect ann.latest() == "all_arrived {status}, day 1"

    before = ann.snapshot()
    expect is_conflict(ann.ship_late(1, [(plates, 8)]), "not_booked") and ann.snapshot() == before
  })
}

test "a late van's list is read as a part, whatever `partial` says" {
  with_server(() => {
    ann = set_up_unrecorded_van(held: 16)
    skip_days(1)
    body = "\{\"late\":true,\"partial\":{each(true, false)},{eight_plates}}"
    expect ann.post_as_staff("/deliveries/1/ship", body).status() == 200
    expect ann.delivered_ids() == [1, 2, 3, 4, 5, 6, 7, 8]
  })
}

test "a deadline that came after the van's day doesn't cover its load" {
  with_server(() => {
    ann = set_up_unrecorded_van(held: 11, deadline: 1)
    skip_days(1)
    _ = replan()
    expect ann.latest() == "deadline booked, day 8"
    expect is_conflict(ann.ship_late(1, [(plates, 11)]), "contents_changed")
    expect is_conflict(ann.ship_late(1, [(plates, 5)]), "incomplete_set")
    expect ann.ship_late(1, [(plates, 8)]).status() == 200 and ann.short_sets(1) == "[]"

    _ = replan()
    expect ann.latest() == "deadline booked, day 8"
    expect ann.contents(2) == `[{"item_id":1,"quantity":3}]`
  })
}

test "a late van that took all that was ready on its day ends the consent" {
  with_server(() => {
    ann = set_up_unrecorded_van(held: 11, deadline: 1)
    _ = ann.consent(plates, 6)
    skip_days(1)
    expect ann.counts(plates) == Counts { held: 11, ready: 11, consent: 6 }
    expect ann.ship_late(1, [(plates, 8)]).status() == 200
    expect ann.counts(plates) == Counts { held: 3, ready: 3 }
  })
}

test "a late van can only have taken the pieces that are still held" {
  with_server(() => {
    ann = set_up_unrecorded_van(held: 16)
    skip_days(1)
    expect ann.amend("refunds", [1]).status() == 201
    expect is_conflict(ann.ship_late(1, [(plates, 16)]), "contents_changed")
    expect ann.ship_late(1, [(plates, 8)]).status() == 200
    expect ann.delivered_ids() == [2, 3, 4, 5, 6, 7, 8, 9]
    expect ann.counts(plates) == Counts { held: 7, ready: 0 } and ann.credit() == 1000
  })
}

test "a van at the deadline can be recorded late, with whole sets if that's since been put later" {
  with_server(() => {
    ann = set_up_plates(11, deadline: 1)
    skip_days(1)
    _ = replan()
    skip_days(8)
    expect ann.get("/deliveries/1").text_at("day") == on_day(8)
    if each(true, false) {
      expect ann.ship_late(1, [(plates, 11)]).status() == 200
      expect ann.short_sets(1) == `[{"item_id":1,"set_size":8,"pieces":3,"allowed_by":"deadline"}]`
    } else {
      expect ann.redate(deadline: 184).status() == 200
      expect is_conflict(ann.ship_late(1, [(plates, 11)]), "contents_changed")
      expect ann.ship_late(1, [(plates, 8)]).status() == 200
    }
  })
}

test "a late van's short set is on its own record, even if a newer delivery has shipped" {
  with_server(() => {
    ann = set_up_unrecorded_van(held: 14)
    skip_days(1)
    _ = ann.be_home([1])
    expect ann.ship(ann.book(1).int_at("id")).status() == 200
    _ = ann.consent(plates, 6)
    expect ann.ship_late(1, [(plates, 6)]).status() == 200 and ann.short_sets(2) == "[]"
    expect ann.short_sets(1)
      == `[{"item_id":1,"set_size":8,"pieces":6,"allowed_by":"consent","at_least":6}]`
  })
}

test "a van that two clerks record late at once, as the planner runs, is delivered once" {
  with_server(() => {
    ann = set_up_unrecorded_van(held: 16)
    skip_days_unplanned(1)
    replies = simulate(only: [], () => tasks.map_index(3, i => if i == 0 {
      staff().post("/plan", "")
    } else {
      ann.ship_late(1, [(plates, 8)])
    }))

    expect replies[0].status() == 200
    expect replies[1..].count(reply => reply.status() == 200) == 1
    expect replies[1..].count(reply => is_conflict(reply, "not_booked")) == 1
    expect ann.latest() == "requested shipped, day 0" and ann.count("delivered") == 8
  })
}
