import json
import keys { KeyChecks }
import tasks
import server/scenarios { Reply, wait }
import ./scene { is_conflict, on_day, new_account, new_couple, staff, with_server }

with scenarios
with Keys, KeyChecks = scene.fake_keys()

fn open_with(couple_id: Int, wedding: Int, deadline: Int) -> Reply {
  body = json.object()
    .put("couple_id", couple_id)
    .put("names", "Ann and Al")
    .put("address", "1 Elm Row")
    .put("wedding_on", on_day(wedding))
    .put("deadline_on", on_day(deadline))
  staff().post("/registries", body.finish())
}

test "goods are held for 90 days after the wedding, unless staff say otherwise" {
  with_server(() => {
    ann = new_couple("ann", wedding: 92)
    expect ann.get("").text_at("deadline_on") == on_day(182)

    bo = new_account("bo")
    expect open_with(bo.id, wedding: 92, deadline: 93).text_at("deadline_on") == on_day(93)
    expect open_with(bo.id, wedding: 92, deadline: 92).status() == 400
    expect open_with(bo.id, wedding: -59, deadline: 0).status() == 400
    for dates in [
      `"wedding_on":"2999-01-01","deadline_on":"9999-12-31"`,
      `"wedding_on":"2999-12-31"`,
    ] {
      body = "\{\"couple_id\":2,\"names\":\"Ann\",\"address\":\"Here\",{dates}}"
      expect staff().post("/registries", body).status() == 400
    }

    expect open_with(1, wedding: 92, deadline: 122).status() == 400  // That account is staff.
  })
}

test "staff who postpone a wedding have to say what becomes of the deadline" {
  with_server(() => {
    ann = new_couple("ann", wedding: 92)
    expect is_conflict(ann.redate(wedding: 180), "deadline_needed")
    expect staff().patch(ann.path, `{"deadline_on":null}`).status() == 400

    expect ann.redate(wedding: 180, deadline: 182).text_at("wedding_on") == on_day(180)
  })
}

test "a mistyped deadline can be brought to 90 days after both today and the wedding" {
  (booked, status) = each((98, "withdrawn"), (97, "booked"))
  with_server(() => {
    ann = new_couple("Ann and Al", wedding: 16_000)
    before = ann.get("").body
    expect is_conflict(ann.redate(wedding: 10, deadline: 99), "deadline_earlier")
    expect ann.get("").body == before
    expect ann.redate(wedding: 10, deadline: 100).text_at("deadline_on") == on_day(100)

    _ = ann.hold(scene.new_product("Plate"), 8, set_size: 8)
    _ = ann.be_home([97, 98])
    _ = ann.book(booked)
    expect is_conflict(ann.redate(wedding: -30, deadline: 89), "deadline_earlier")
    expect ann.latest() == "requested booked, day {booked}"
    expect ann.redate(wedding: -30, deadline: 90).text_at("deadline_on") == on_day(90)
    expect ann.latest() == "requested {status}, day {booked}"
  })
}

test "a booking that races an earlier deadline never stands over a week after it" {
  delay = each(0ms, 1s)
  with_server(() => {
    ann = scene.set_up_plates(8, home_days: [98], deadline: 100)
    replies = simulate(only: [], () => tasks.map_index(2, i => if i == 0 {
      wait(delay)
      ann.redate(wedding: -10, deadline: 90)
    } else {
      ann.book(98)
    }))

    expect replies[0].status() == 200
    if replies[1].status() == 201 {
      expect ann.latest() == "requested withdrawn, day 98"
    } else {
      expect is_conflict(replies[1], "too_late") and ann.latest() == "none"
    }
  })
}

// Changes are drawn as days from the wedding that was first given, so that many fall near it.
const first_wedding = 92
type Offset = Int where -120 <= it <= 240

data Redating { wedding: Offset?, deadline: Offset? }
type Redatings = List<Redating> where it.size <= 6

test "a couple only get less than the usual holding time if staff choose it" (changes: Redatings) {
  set_time_limit(120s)
  with_server(() => {
    ann = new_couple("ann", first_wedding)
    var wedding = first_wedding, deadline = first_wedding + 90
    for change in changes {
      given_wedding = change.wedding.map(offset => first_wedding + offset)
      given_deadline = change.deadline.map(offset => first_wedding + offset)
      (new_wedding, new_deadline) = (given_wedding else wedding, given_deadline else deadline)
      has_notice = new_deadline >= max(0, new_wedding) + 90
      is_in_order = (new_deadline >= deadline or has_notice) and new_deadline > new_wedding
      is_cut_short = new_deadline - new_wedding < min(90, deadline - wedding)
      is_saved = ann.redate(given_wedding, given_deadline).status() == 200
      expect is_saved == (is_in_order and (change.deadline is not none or not is_cut_short))

      if is_saved { (wedding, deadline) = (new_wedding, new_deadline) }
      shown = ann.get("")
      expect shown.text_at("wedding_on") == on_day(wedding)
      expect shown.text_at("deadline_on") == on_day(deadline)
    }
  })
}

test "staff see every registry, and a couple only their own" {
  with_server(() => {
    (ann, bo) = (new_couple("ann"), new_couple("bo"))
    expect staff().get("/registries").int_at("items.size") == 2
    expect ann.client.get("/registries").int_at("items.size") == 1
    expect staff().get(ann.path).status() == 200
    expect bo.client.get(ann.path).status() == 404
  })
}

test "a day begins at the store's midnight" {
  with_server(settings: ["STORE_TIME_ZONE=Pacific/Auckland"], () => {
    ann = new_account("ann")
    expect open_with(ann.id, wedding: -28, deadline: 1).status() == 201
    wait(2h)  // It's now 11:00 UTC.
    expect open_with(ann.id, wedding: -28, deadline: 1).status() == 400
  })
}
