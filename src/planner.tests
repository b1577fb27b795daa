import json
import keys { KeyChecks }
import tasks
import server/scenarios { becomes_true, move_clock, wait }
import ./scene {
  Pair, arrive, is_conflict, new_couple, new_product, on_day, replan, set_up_plates, skip_days,
  skip_days_unplanned, staff, with_server,
}

with scenarios
with Keys, KeyChecks = scene.fake_keys()

test "once everything has arrived, the next day at home is proposed, and ships if it's accepted" {
  with_server(() => {
    ann = set_up_plates(6, set_size: 4, home_days: [0, 2, 3])
    _ = ann.buy(1, 1)
    expect replan() == 0
    _ = arrive(1, 1)
    expect becomes_true(6m, () => ann.latest() == "all_arrived proposed, day 2")

    skip_days(2)
    expect is_conflict(ann.ship(1), "not_booked")
    expect ann.post_as_staff("/deliveries/1/accept", "").status() == 403
    expect ann.post("/deliveries/1/accept").text_at("status") == "booked"
    expect ann.ship(1).status() == 200 and ann.count("delivered") == 4
    expect replan() == 0
  })
}

test "nothing is proposed before the wedding, or more than two weeks ahead" {
  with_server(() => {
    ann = set_up_plates(6, set_size: 4, home_days: [15])
    bo = new_couple("bo", wedding: 1)
    _ = bo.hold(1, 4, set_size: 4)
    _ = bo.be_home([4])
    expect replan() == 0

    skip_days(1)
    _ = replan()
    expect ann.latest() == "all_arrived proposed, day 15" and bo.latest() == "none"
  })
}

test "a couple who decline, or don't answer, are left alone for a week" {
  with_server(() => {
    ann = set_up_plates(6, set_size: 4, home_days: [1, 8, 19])
    _ = replan()
    _ = ann.post("/deliveries/1/decline")
    expect is_conflict(ann.post("/deliveries/1/accept"), "not_open")
    skip_days(6)
    expect replan() == 0 and ann.latest() == "all_arrived declined, day 1"
    skip_days(1)
    _ = replan()
    expect ann.latest() == "all_arrived proposed, day 8"

    skip_days(2)
    expect is_conflict(ann.post("/deliveries/2/accept"), "not_open")
    expect replan() == 0 and ann.latest() == "all_arrived expired, day 8"
  })
}

test "a delivery that the store misses is proposed again at once" {
  with_server(() => {
    ann = set_up_plates(6, set_size: 4, home_days: [0, 2])
    _ = ann.book(0)
    skip_days(1)
    _ = replan()
    expect ann.get("/deliveries/1").text_at("status") == "missed"
    expect ann.latest() == "all_arrived proposed, day 2"
  })
}

// Ann and Al hold eight plates, with a ninth on order. Yesterday's van didn't go.
fn set_up_missed_van() -> Pair {
  ann = set_up_plates(8, home_days: List.filled_by(31, day => day))
  _ = ann.buy(1, 1)
  _ = ann.book(0)
  skip_days(1)
  _ = replan()
  expect ann.get("/deliveries/1").text_at("status") == "missed"
  expect ann.latest() == "rearranged proposed, day 2"
  ann
}

test "a missed delivery is offered again while more is on order, until the couple say no" {
  with_server(() => {
    ann = set_up_missed_van()
    _ = ann.be_home(List.filled_by(31, day => day).filter(day => day != 2))
    expect ann.latest() == "rearranged withdrawn, day 2"
    expect replan() == 1 and ann.latest() == "rearranged proposed, day 3"

    expect ann.post("/deliveries/3/decline").status() == 200
    skip_days(8)
    expect replan() == 0 and ann.latest() == "rearranged declined, day 3"
  })
}

test "a missed delivery isn't offered again once its van is recorded" {
  with_server(() => {
    ann = set_up_missed_van()
    expect ann.ship_late(1, [(1, 8)]).status() == 200
    expect ann.latest() == "rearranged proposed, day 2"
    expect replan() == 0 and ann.latest() == "rearranged withdrawn, day 2"

    _ = ann.buy(1, 8)
    _ = arrive(1, 8)
    expect ann.count("ready") == 8 and replan() == 0
  })
}

test "a missed delivery is offered again before the wedding, and counts toward a crowded room" {
  with_server(() => {
    (ann, bo, plate) = (new_couple("ann"), new_couple("bo"), new_product("plate"))
    for (couple, held) in [(ann, 4), (bo, 8)] {
      _ = couple.hold(plate, held, set_size: 4)
      _ = couple.be_home([0, 2])
    }

    _ = ann.book(0)
    skip_days_unplanned(1)
    _ = staff().put("/room", `{"capacity":10}`)
    _ = replan()
    expect ann.latest() == "rearranged proposed, day 2" and bo.latest() == "none"

    _ = ann.post("/deliveries/2/accept")
    skip_days(1)
    expect ann.ship(2).status() == 200
  })
}

test "a proposal is withdrawn when its only set is broken" {
  with_server(() => {
    ann = set_up_plates(6, set_size: 4, home_days: [2])
    _ = replan()
    _ = ann.amend("breakages", [1, 2, 3])
    expect replan() == 0 and ann.latest() == "all_arrived withdrawn, day 2"
  })
}

test "planners that run at once make one proposal" {
  with_server(() => {
    ann = set_up_plates(6, set_size: 4, home_days: [2])
    _ = tasks.map_index(3, _ => replan())
    expect ann.get("/deliveries").int_at("items.size") == 1
  })
}

test "at the deadline everything held is booked, and ships after a week even if nobody is home" {
  with_server(() => {
    ann = set_up_plates(6, set_size: 4)
    skip_days(79)
    expect replan() == 0 and ann.count("ready") == 4
    skip_days(1)
    _ = replan()
    expect ann.latest() == "deadline booked, day 87"
    expect is_conflict(ann.post("/deliveries/1/decline"), "past_deadline")

    skip_days(7)
    expect ann.ship(1).status() == 200 and ann.count("delivered") == 6
  })
}

test "a delivery at the deadline follows the couple's days at home, but only within its week" {
  with_server(() => {
    ann = set_up_plates(6, set_size: 4, home_days: [83])
    _ = ann.buy(1, 1)
    skip_days(80)
    _ = replan()
    expect ann.latest() == "deadline booked, day 83"

    skip_days(2)
    _ = ann.be_home([88])
    expect ann.latest() == "deadline booked, day 87"
    expect is_conflict(ann.book(88), "past_deadline")
    _ = ann.be_home([85])
    expect ann.latest() == "deadline booked, day 85"
  })
}

// Ann and Al's deadline is day 2, and has come. They didn't answer the proposal for it.
fn set_up_unanswered(home_days: [Int]) -> Pair {
  ann = set_up_plates(8, home_days: home_days, deadline: 2)
  expect replan() == 1 and ann.latest() == "all_arrived proposed, day 2"
  skip_days(2)
  _ = replan()
  expect ann.get("/deliveries/1").text_at("status") == "withdrawn"
  ann
}

test "a couple who are home on their deadline, and out all the next week, get the van that day" {
  with_server(() => {
    ann = set_up_unanswered(home_days: [2])
    expect ann.latest() == "deadline booked, day 2"
    if each(true, false) {
      expect ann.ship(2).status() == 200
    } else {
      skip_days(1)
      _ = replan()
      expect ann.get("/deliveries/2").text_at("status") == "missed"
      expect ann.latest() == "deadline booked, day 10"
    }
  })
}

test "a couple who are home on their deadline get a later day, if they're home that week" {
  (other, booked) = each((5, 5), (9, 9), (10, 2))
  with_server(() => {
    expect set_up_unanswered(home_days: [2, other]).latest() == "deadline booked, day {booked}"
  })
}

test "a delivery at the deadline isn't moved to today, or brought forward from a day at home" {
  with_server(() => {
    ann = set_up_unanswered(home_days: [2, 5])
    _ = ann.be_home([3, 5])
    expect replan() == 0 and ann.latest() == "deadline booked, day 5"
    _ = ann.be_home([2])
    expect replan() == 0 and ann.latest() == "deadline booked, day 9"
  })
}

test "a booking stands at the deadline only if it's within the week" {
  with_server(() => {
    ann = set_up_plates(6, set_size: 4, home_days: [87])
    bo = new_couple("bo", wedding: -10)
    _ = bo.hold(1, 4, set_size: 4)
    _ = bo.be_home([88])
    _ = ann.book(87)
    expect is_conflict(bo.book(88), "too_late")

    skip_days(80)
    _ = replan()
    expect ann.latest() == "requested booked, day 87"
    expect bo.latest() == "deadline booked, day 87"
  })
}

test "staff can put the deadline later, but not earlier without notice" {
  with_server(() => {
    ann = set_up_plates(6, set_size: 4)
    skip_days(80)
    _ = replan()
    expect ann.patch("", json.object().put("deadline_on", on_day(121)).finish()).status() == 403
    expect ann.redate(deadline: 121).status() == 200
    expect ann.latest() == "deadline withdrawn, day 87" and ann.count("ready") == 4
    expect is_conflict(ann.redate(deadline: 120), "deadline_earlier")
    expect ann.redate(wedding: 121).status() == 400
  })
}

test "a couple who drop a booking that stood at the deadline get one more week, and no more" {
  with_server(() => {
    ann = set_up_plates(6, set_size: 4, home_days: [87])
    _ = ann.book(87)
    skip_days(87)
    _ = ann.be_home([])
    _ = replan()
    expect ann.latest() == "deadline booked, day 94"

    _ = ann.be_home([94])
    skip_days(7)
    _ = ann.be_home([95])
    expect replan() == 0 and ann.latest() == "deadline booked, day 94"
  })
}

test "no day is proposed or booked that the deadline would overrule" {
  with_server(() => {
    ann = set_up_plates(6, set_size: 4, home_days: [88])
    skip_days(77)
    expect replan() == 0 and ann.latest() == "none"
    expect is_conflict(ann.book(88), "too_late")

    _ = ann.be_home([87])
    _ = replan()
    expect ann.latest() == "all_arrived proposed, day 87"
  })
}

test "a proposal can't be accepted from the deadline, even before the planner has withdrawn it" {
  with_server(() => {
    ann = set_up_plates(6, set_size: 4, home_days: [87])
    skip_days(79)
    wait(15s)
    expect ann.latest() == "all_arrived proposed, day 87"
    move_clock(24h)
    expect ann.get("/deliveries/1").text_at("status") == "proposed"
    expect is_conflict(ann.post("/deliveries/1/accept"), "past_deadline")
  })
}
