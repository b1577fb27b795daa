import keys { KeyChecks }
import tasks
import server/scenarios
import ./scene { Pair, is_conflict, new_couple, new_product, staff, with_server }

with scenarios
with Keys, KeyChecks = scene.fake_keys()

// Ann has one set of four plates and half of another, and is home today and on two other days.
fn set_up_ann() -> Pair {
  ann = new_couple("ann")
  _ = ann.hold(new_product("plate"), 6, set_size: 4)
  _ = ann.be_home(["2027-03-01", "2027-03-04", "2027-03-05"])
  ann
}

test "a couple's days at home are kept in order" {
  with_server(() => {
    ann = new_couple("ann")
    _ = ann.be_home(["2027-03-05", "2027-03-02", "2027-03-05"])
    expect ann.get("").json_at("home_days") == `["2027-03-02","2027-03-05"]`
    expect ann.be_home(["0000-01-01"]).status() == 400
    expect ann.be_home([]).int_at("home_days.size") == 0
  })
}

test "a couple book a day when they're home, if a set is ready" {
  with_server(() => {
    ann = set_up_ann()
    expect is_conflict(ann.book("2027-03-02"), "not_home")
    expect ann.book("2027-02-28").status() == 400
    expect ann.book("2027-03-04").text_at("status") == "booked"
    expect staff().get("/deliveries?status=booked&day=2027-03-04").int_at("items.size") == 1

    expect ann.post("/deliveries/1/decline").text_at("status") == "declined"
    expect is_conflict(ann.post("/deliveries/1/decline"), "not_open")
    _ = ann.patch("/items/1", `{"set_size":8}`)
    expect is_conflict(ann.book("2027-03-04"), "nothing_ready")
  })
}

test "a booking takes the place of the last, even if both are sent at once" {
  with_server(() => {
    ann = set_up_ann()
    expect tasks.map(["2027-03-04", "2027-03-05"], day => ann.book(day).status()) == [201, 201]
    expect staff().get("/deliveries?status=booked").int_at("items.size") == 1
    expect staff().get("/deliveries?status=withdrawn").int_at("items.size") == 1

    for _ in 2..max_deliveries_a_day { expect ann.book("2027-03-04").status() == 201 }
    expect ann.book("2027-03-04").status() == 429
  })
}

test "a booking is withdrawn when the couple won't be home after all" {
  with_server(() => {
    ann = set_up_ann()
    _ = ann.book("2027-03-04")
    _ = ann.be_home(["2027-03-04"])
    expect ann.latest() == "requested booked 2027-03-04"
    _ = ann.be_home(["2027-03-05"])
    expect ann.latest() == "requested withdrawn 2027-03-04"
  })
}
