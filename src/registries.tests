import json { Json }
import keys { KeyChecks }
import tasks
import time
import server/scenarios { Reply, hour, wait }
import ./scene { Pair, is_conflict, on_day, new_account, new_couple, staff, with_server }

with scenarios
with Keys, KeyChecks = scene.fake_keys()

fn open_with(couple_id: Int, wedding_on: Str, deadline_on: Str) -> Reply {
  body = json.object()
    .put("couple_id", couple_id)
    .put("names", "Ann and Al")
    .put("address", "1 Elm Row")
    .put("wedding_on", wedding_on)
    .put("deadline_on", deadline_on)
  staff().post("/registries", body.finish())
}

test "goods are held for 90 days after the wedding, unless staff say otherwise" {
  with_server(() => {
    ann = new_couple("ann", wedding_on: "2027-06-01")
    expect ann.get("").text_at("deadline_on") == "2027-08-30"

    bo = new_account("bo")
    expect open_with(bo.id, "2027-06-01", "2027-06-02").text_at("deadline_on") == "2027-06-02"
    expect open_with(bo.id, "2027-06-01", "2027-06-01").status() == 400
    expect open_with(bo.id, "2027-01-01", "2027-03-01").status() == 400
    expect open_with(bo.id, "2027-06-01", "9999-12-31").status() == 400
    late = `{"couple_id":2,"names":"Ann","address":"Here","wedding_on":"2999-12-31"}`
    expect staff().post("/registries", late).status() == 400
    expect open_with(1, "2027-06-01", "2027-07-01").status() == 400  // That account is staff.
  })
}

test "staff who postpone a wedding have to say what becomes of the deadline" {
  with_server(() => {
    ann = new_couple("ann", wedding_on: "2027-06-01")
    expect is_conflict(staff().patch(ann.path, `{"wedding_on":"2027-08-28"}`), "deadline_needed")
    expect staff().patch(ann.path, `{"deadline_on":null}`).status() == 400

    both = `{"wedding_on":"2027-08-28","deadline_on":"2027-08-30"}`
    expect staff().patch(ann.path, both).text_at("wedding_on") == "2027-08-28"
  })
}

// Days count from 2027-06-01.
type Offset = Int where -120 <= it <= 240

fn date(day: Int) -> Text { "{time.Date.from_day_number(20_970 + day)}" }
expect date(0) == "2027-06-01"

const today = -92
expect date(today) == on_day(0)

data Dates is Json { wedding_on: Text?, deadline_on: Text? }

fn Pair.redate(self, wedding: Int, deadline: Int) -> Reply {
  dates = Dates { wedding_on: on_day(wedding), deadline_on: on_day(deadline) }
  staff().patch(@path, json.encode(dates))
}

test "a mistyped deadline can be brought to 90 days after both today and the wedding" {
  (booked, status) = each((98, "withdrawn"), (97, "booked"))
  with_server(() => {
    ann = new_couple("Ann and Al", wedding_on: on_day(16_000))
    before = ann.get("").body
    expect is_conflict(ann.redate(wedding: 10, deadline: 99), "deadline_earlier")
    expect ann.get("").body == before
    expect ann.redate(wedding: 10, deadline: 100).text_at("deadline_on") == on_day(100)

    _ = ann.hold(scene.new_product("Plate"), 8, set_size: 8)
    _ = ann.be_home([on_day(97), on_day(98)])
    _ = ann.book(on_day(booked))
    expect is_conflict(ann.redate(wedding: -30, deadline: 89), "deadline_earlier")
    expect ann.latest() == "requested booked {on_day(booked)}"
    expect ann.redate(wedding: -30, deadline: 90).text_at("deadline_on") == on_day(90)
    expect ann.latest() == "requested {status} {on_day(booked)}"
  })
}

test "a booking that races an earlier deadline never stands over a week after it" {
  delay = each(0ms, 1s)
  with_server(() => {
    ann = scene.set_up_plates(8, home_days: [98], deadline: 100)
    replies = simulate(only: [], () => tasks.map_index(2, i => if i == 0 {
      wait(delay)
      ann.redate(wedding: -10, deadline: 90)
    } else {
      ann.book(on_day(98))
    }))

    expect replies[0].status() == 200
    if replies[1].status() == 201 {
      expect ann.latest() == "requested withdrawn {on_day(98)}"
    } else {
      expect is_conflict(replies[1], "too_late") and ann.latest() == "none"
    }
  })
}

data Redating { wedding: Offset?, deadline: Offset? }
type Redatings = List<Redating> where it.size <= 6

test "a couple only get less than the usual holding time if staff choose it" (changes: Redatings) {
  set_time_limit(120s)
  with_server(() => {
    ann = new_couple("ann", wedding_on: date(0))
    var wedding = 0, deadline = 90
    for change in changes {
      body = json.encode(Dates {
        wedding_on: change.wedding.map(day => date(day)),
        deadline_on: change.deadline.map(day => date(day)),
      })

      (new_wedding, new_deadline) = (change.wedding else wedding, change.deadline else deadline)
      has_notice = new_deadline >= max(today, new_wedding) + 90
      is_in_order = (new_deadline >= deadline or has_notice) and new_deadline > new_wedding
      is_cut_short = new_deadline - new_wedding < min(90, deadline - wedding)
      is_saved = staff().patch(ann.path, body).status() == 200
      expect is_saved == (is_in_order and (change.deadline is not none or not is_cut_short))

      if is_saved { (wedding, deadline) = (new_wedding, new_deadline) }
      shown = ann.get("")
      expect shown.text_at("wedding_on") == date(wedding)
      expect shown.text_at("deadline_on") == date(deadline)
    }
  })
}

test "staff see every registry, and a couple only their own" {
  with_server(() => {
    (ann, bo) = (new_couple("ann"), new_couple("bo"))
    expect staff().get("/registries").int_at("items.size") == 2
    expect ann.client.get("/registries").int_at("items.size") == 1
    expect staff().get(ann.path).status() == 200
    expect bo.client.get(ann.path).status() == 404
  })
}

test "a day begins at the store's midnight" {
  with_server(settings: ["STORE_TIME_ZONE=Pacific/Auckland"], () => {
    ann = new_account("ann")
    expect open_with(ann.id, "2027-02-01", "2027-03-02").status() == 201
    wait(2h)  // It's now 11:00 UTC.
    expect open_with(ann.id, "2027-02-01", "2027-03-02").status() == 400
  })
}
