import keys { KeyChecks }
import server/scenarios
import ./scene { Pair, new_couple, new_product, replan, staff, with_server }

with scenarios
with Keys, KeyChecks = scene.fake_keys()

fn resize(capacity: Int) {
  expect staff().put("/room", "\{\"capacity\":{capacity}}").status() == 200
}

// A couple who aren't married yet, with plates that each take 10 units, in sets of `set_size`.
fn couple_holding(name: Str, plates: Int, set_size: Int, home_on: Int = 2) -> Pair {
  couple = new_couple(name)
  _ = couple.hold(new_product("{name}'s plate", shelf_space: 10), plates, set_size)
  _ = couple.be_home([home_on])
  couple
}

test "the room is crowded past four fifths of its capacity" {
  with_server(() => {
    ann = couple_holding("ann", 8, set_size: 4)
    resize(100)
    expect staff().get("/room").body == `{"capacity":100,"used":80,"excess":0}`
    expect replan() == 0
    resize(99)
    _ = replan()
    expect ann.latest() == "crowded proposed, day 2"
    expect ann.client.get("/room").status() == 403
  })
}

test "a crowded room asks the couple whose sets take most space, and the next if they decline" {
  with_server(() => {
    ann = couple_holding("ann", 4, set_size: 4)
    bo = couple_holding("bo", 6, set_size: 6)
    incomplete = couple_holding("cy", 11, set_size: 12)
    away = couple_holding("di", 9, set_size: 9, home_on: 31)
    resize(330)  // 300 are used, and 264 may be.
    _ = replan()
    expect bo.latest() == "crowded proposed, day 2"
    expect replan() == 0 and ann.latest() == "none"

    _ = bo.post("/deliveries/1/decline")
    _ = replan()
    expect ann.latest() == "crowded proposed, day 2"

    resize(1)
    expect replan() == 0 and incomplete.latest() == "none" and away.latest() == "none"
  })
}

test "a booking only counts as freeing space if it's soon" {
  with_server(() => {
    ann = couple_holding("ann", 4, set_size: 4)
    bo = couple_holding("bo", 6, set_size: 6, home_on: 14)
    _ = bo.book(14)
    resize(100)
    expect replan() == 0

    _ = bo.be_home([15])
    _ = bo.book(15)
    _ = replan()
    expect ann.latest() == "crowded proposed, day 2"
  })
}

test "a change to a product's shelf space counts for the pieces that are already held" {
  with_server(() => {
    ann = scene.set_up_plates(8, home_days: [1])
    _ = ann.buy(1, 1)
    resize(20)
    expect replan() == 0

    expect staff().patch("/products/1", `{"shelf_space":0}`).status() == 400
    changed = staff().patch("/products/1", `{"shelf_space":3}`)
    expect changed.status() == 200
    expect changed.text_at("name") == "Plate" and changed.int_at("price_cents") == 1000
    expect staff().get("/room").body == `{"capacity":20,"used":24,"excess":8}`
    expect replan() == 1 and ann.latest() == "crowded proposed, day 1"
  })
}
