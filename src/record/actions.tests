// What can happen in the store. Each action is sent to the server, and entered in the plain record.
import json { Json }
import server/scenarios { Reply, move_clock, wait }
import /src/scene { Pair, arrive, miscount_spares, new_couple, new_product, replan, staff }
import ./books {
  Books, Choice, Finishing, Gift, Piece, Shelved, Shelving, Ware, Who, item_at, shelved,
}
import ./comparison { compare }

pub type Few = Int where 1 <= it <= 4

// How many plates and glasses are on a full van. Staff don't list a ware that it has none of.
pub type Taken = Int where 0 <= it <= 4
pub type Load = [Taken; 2]

pub type Ahead = Int where 0 <= it <= 16
pub type FarAhead = Int where 88 <= it <= 112
pub type Capacity = Int where 1 <= it <= 40
pub type DeliveriesBack = Int where 0 <= it <= 3

pub type PieceAction =
  | buy(Who, Ware, Few)
  | arrive(Ware, Few)
  | smash(Who, u8)
  | miscount(Who, u8)
  | miscount_spares(Ware, Few)
  | refund(Who, u8)
  | exchange(Who, u8)
  | correct_giver(Who, u8, Few)  // of the gift that a piece is from
  | choose_size(Who, Ware, Few)
  | consent(Who, Ware, Few)
  | book_and_ship(Who)  // for today
  | book_and_ship_part(Who, Load)
  | reprice(Ware, Few)
  | pay(Who, Few, is_out: Bool)
  | want_more(Who, Ware, Few)
  | finish(Who, Plan)

// `is_paid_for` has the couple first pay whatever it would leave them owing.
pub type Plan = advised | own(Ware, other: Fate, is_paid_for: Bool)
pub type Fate = finish | trade | keep

pub type Action =
  | pieces(PieceAction)
  | drop_shelf(Who)  // breaks all that's held for them
  | be_home(Who, Ahead, Ahead)
  | book(Who, Ahead)               // the first day at home that's at least that far ahead
  | book_far_ahead(Who, FarAhead)  // and makes that their only day at home
  | accept(Who)
  | decline(Who)
  | ship_latest(Who)
  | ship_late(Who, DeliveriesBack, Load)
  | see_through(Who)  // accepts the open delivery, and ships it on its day
  | skip(Few)
  | skip_past_delivery(Who)
  | skip_to_deadline(Who, is_day_before: Bool)
  | extend_deadline(Who, Ahead)
  | correct_deadline(Who, FarAhead)
  | resize_room(Capacity)
  | plan

// Opens the store with everyone at home today, and compares it with the record after each action.
pub fn play(actions: [Action]) -> Books {
  wait(15s)  // The planner's first turn is over before anything happens.
  products = Ware.all.map(ware => new_product(ware.name, ware.cents, ware.space))
  couples = Who.all.map(who => new_couple(who.name, who.wedding, who.deadline))
  var record = Books {}
  for at, couple in couples {
    for product_id in products { _ = couple.want(product_id, 1000, set_size: 3) }
    record.be_home(Who.all[at], couple, [0, 3, 9, 15, 23, 28])
  }

  for action in actions {
    record.act(couples, action)
    compare(record, couples)
  }

  record
}

// Has the server and the record both take the action, and expects the reply that the record gives.
fn Books.act(edit self, couples: [Pair], action: Action) {
  match action {
    :pieces(change) => @act_on_pieces(couples, change)
    :drop_shelf(who) => @drop_shelf(who, couples[Int(who)])
    :be_home(who, first, second) =>
      @be_home(who, couples[Int(who)], [@today + first, @today + second])
    :book(who, ahead) => {
      day = @diaries[Int(who)].home_days.filter(day => day >= @today + ahead).min()
      @book(who, couples[Int(who)], day else (@today + ahead))
    }
    :book_far_ahead(who, ahead) => {
      @be_home(who, couples[Int(who)], [@today + ahead])
      @book(who, couples[Int(who)], @today + ahead)
    }
    :accept(who) => @answer(who, couples[Int(who)], is_yes: true)
    :decline(who) => @answer(who, couples[Int(who)], is_yes: false)
    :ship_latest(who) => @ship_all(who, couples[Int(who)])
    :ship_late(who, deliveries_back, load) =>
      @ship_late(who, couples[Int(who)], load, deliveries_back)
    :see_through(who) => {
      @answer(who, couples[Int(who)], is_yes: true)
      if @open_trip(who) is some(trip) { @skip_to(trip.day) }
      @ship_all(who, couples[Int(who)])
    }
    :skip(days) => @skip_to(@today + days)
    :skip_past_delivery(who) => if @open_trip(who) is some(trip) { @skip_to(trip.day + 1) }
    :skip_to_deadline(who, is_early) =>
      @skip_to(@diaries[Int(who)].deadline - if is_early { 1 } else { 0 })
    :extend_deadline(who, days) =>
      @set_deadline(who, couples[Int(who)], @diaries[Int(who)].deadline + days)
    :correct_deadline(who, ahead) => @set_deadline(who, couples[Int(who)], @today + ahead)
    :resize_room(capacity) => {
      body = json.object().put("capacity", capacity).finish()
      expect staff().put("/room", body).status() == 200
      @capacity = capacity
    }
    :plan => {
      _ = replan()
      @plan()
    }
  }
}

fn Books.act_on_pieces(edit self, couples: [Pair], action: PieceAction) {
  match action {
    :buy(who, ware, quantity) => {
      giver = "Guest {@pieces.size}"
      is_wanted = quantity <= @still_wanted(who, ware)
      expect verdict(couples[Int(who)].buy(item_at(who, ware) + 1, quantity, giver))
        == if is_wanted { "ok" } else { "not_wanted" }
      if is_wanted {
        @add_gift(Gift { who, names: [giver] }, ware, quantity, @prices[Int(ware)])
      }
    }
    :arrive(ware, quantity) => @arrive(ware, quantity)
    :smash(who, choice) => {
      at = @pick(who, choice)
      if @order_again(couples[Int(who)], at, "breakages") {
        @pieces[at].times_broken += 1
        @broken[Int(@pieces[at].ware)] += 1
      }
    }
    :miscount(who, choice) => {
      at = @pick(who, choice)
      if @order_again(couples[Int(who)], at, "miscounts") { @arrived[Int(@pieces[at].ware)] -= 1 }
    }
    :miscount_spares(ware, quantity) => {
      is_spare = quantity <= @spare(ware)
      expect verdict(miscount_spares(Int(ware) + 1, quantity))
        == if is_spare { "ok" } else { "not_spare" }
      if is_spare { @arrived[Int(ware)] -= quantity }
    }
    :refund(who, choice) => @give_up(who, couples[Int(who)], @pick(who, choice), is_exchange: false)
    :exchange(who, choice) =>
      @give_up(who, couples[Int(who)], @pick(who, choice), is_exchange: true)
    :correct_giver(who, choice, number) => {
      // The first gift is from "Guest 0", and the names are few, so some change nothing.
      (gift_id, giver) = (@pieces[@pick(who, choice)].gift_id, "Guest {number / 2}")
      expect couples[Int(who)].correct_giver(gift_id, giver).status() == 200
      if giver != @giver(gift_id) { @gifts[gift_id - 1].names.push(giver) }
    }
    :choose_size(who, ware, set_size) => {
      at = item_at(who, ware)
      body = json.object().put("set_size", set_size).finish()
      expect couples[Int(who)].patch("/items/{at + 1}", body).status() == 200
      if set_size != @choices[at].set_size { @choices[at] = Choice { set_size } }
    }
    :consent(who, ware, fewest) => {
      at = item_at(who, ware)
      is_short = fewest < @choices[at].set_size
      expect couples[Int(who)].consent(at + 1, fewest).status() == if is_short { 200 } else { 400 }
      if is_short { @choices[at].consent = fewest }
    }
    :book_and_ship(who) => {
      @book(who, couples[Int(who)], @today)
      @ship_all(who, couples[Int(who)])
    }
    :book_and_ship_part(who, load) => {
      @book(who, couples[Int(who)], @today)
      @ship_part(who, couples[Int(who)], load)
    }
    :reprice(ware, number) => {
      @prices[Int(ware)] = 219 * number
      expect scene.set_price(Int(ware) + 1, 219 * number).status() == 200
    }
    :pay(who, number, is_out) =>
      @pay(who, couples[Int(who)], number * if is_out { -270 } else { 270 })
    :want_more(who, ware, more) => {
      at = item_at(who, ware)
      @wanted[at] = @bought(who, ware) + 4 * more
      body = json.object().put("wanted", @wanted[at]).finish()
      expect couples[Int(who)].patch("/items/{at + 1}", body).status() == 200
    }
    :finish(who, :advised) => @follow_advice(who, couples[Int(who)])
    :finish(who, :own(ware, fate, is_paid_for)) => {
      finish = Ware.all.filter(each => each == ware or fate == :finish)
      trade = Ware.all.filter(each => each != ware and fate == :trade)
      owed = @net(who, finish, trade) - @credit[Int(who)]
      if is_paid_for and owed > 0 { @pay(who, couples[Int(who)], owed) }
      _ = @finish(who, couples[Int(who)], finish, trade)
    }
  }

  for ware in Ware.all { _ = @share_out(ware) }
}

// Returns a refusal's code, or "ok".
fn verdict(reply: Reply) -> Text {
  if reply.status() < 300 { "ok" } else { reply.text_at("code") }
}

// ## Pieces

fn Books.pick(self, who: Who, choice: u8) -> Int {
  own = List.filled_by(@pieces.size, at => at).filter(at => @pieces[at].who == who)
  own[Int(choice) % own.size]
}

// Staff put the pieces where the reply says, so that has to be right too.
fn Books.arrive(edit self, ware: Ware, quantity: Int) {
  reply = arrive(Int(ware) + 1, quantity)
  @arrived[Int(ware)] += quantity
  served = @share_out(ware)
  expect reply.status() == 201 and reply.int_at("spare") == @spare(ware)
  expect json.decode<List<Shelved>>(reply.json_at("assigned")).sorted_by(each => each.item_id)
    == shelved(ware, served)
}

fn Books.drop_shelf(edit self, who: Who, couple: Pair) {
  var ids = List<Int>()
  for at, edit piece in @pieces {
    if piece.who != who or piece.state != "held" { continue }
    piece.state = "on_order"
    piece.times_broken += 1
    @broken[Int(piece.ware)] += 1
    ids.push(at + 1)
  }

  expect couple.amend("breakages", ids).status() == if ids.is_empty() { 400 } else { 201 }
  for ware in Ware.all { _ = @share_out(ware) }
}

// Reports a piece as broken or miscounted, and returns whether it was there to be.
fn Books.order_again(edit self, couple: Pair, at: Int, route: Str) -> Bool {
  is_held = @pieces[at].state == "held"
  expect verdict(couple.amend(route, [at + 1])) == if is_held { "ok" } else { "not_held" }
  if is_held { @pieces[at].state = "on_order" }
  is_held
}

// Refunds or exchanges a piece.
fn Books.give_up(edit self, who: Who, couple: Pair, at: Int, is_exchange: Bool) {
  piece = copy @pieces[at]
  other: Ware = if piece.ware == :plate { :glass } else { :plate }
  reply = if is_exchange {
    couple.exchange([at + 1], item_at(who, other) + 1)
  } else {
    couple.amend("refunds", [at + 1])
  }

  is_allowed =
    piece.state is "on_order" | "held" and (not is_exchange or @still_wanted(who, other) > 0)
  expect reply.status() == if is_allowed { 201 } else { 409 }
  if not is_allowed { return }

  @pieces[at].state = if is_exchange { "exchanged" } else { "refunded" }
  @credit[Int(who)] += piece.cents
  if is_exchange {
    @pieces.push(Piece { who, ware: other, gift_id: piece.gift_id, cents: @prices[Int(other)] })
    @credit[Int(who)] -= @prices[Int(other)]
  }
}

// ## Finishing short sets

fn Books.pay(edit self, who: Who, couple: Pair, cents: Int) {
  expect couple.pay(cents).status() == 201
  @credit[Int(who)] += cents
}

// Returns the refusal's code, or "ok".
fn Books.finish(edit self, who: Who, couple: Pair, finish: List<Ware>, trade: List<Ware>) -> Text {
  (net_cents, id) = (@net(who, finish, trade), @finishings.size + 1)
  expected = if @today <= who.wedding {
    "not_married"
  } else if @is_due(who) {
    "past_deadline"
  } else if (finish + trade).any(ware => @odd(who, ware) == 0) {
    "no_short_set"
  } else if trade.any(ware => @to_trade(who, ware) is none) {
    "settled"
  } else if @credit[Int(who)] < net_cents {
    "not_enough_credit"
  } else {
    "ok"
  }

  reply = couple.finish(
    finish.map(ware => item_at(who, ware) + 1),
    trade.map(ware => item_at(who, ware) + 1),
    net_cents,
  )
  expect verdict(reply) == expected
  if expected != "ok" { return expected }

  @credit[Int(who)] -= net_cents
  expect (reply.int_at("id"), reply.int_at("credit_cents")) == (id, @credit[Int(who)])
  var shelving = List<Shelving>()
  for ware in Ware.all.filter(ware => finish.has(ware) or trade.has(ware)) {
    (item, spare) = (item_at(who, ware), @spare(ware))
    if finish.has(ware) {
      gift = Gift { who, names: [who.name], finishing_id: id }
      @add_gift(gift, ware, @lacks(who, ware), @finishing_price(ware))
      @wanted[item] = max(@wanted[item], @bought(who, ware))
    } else {
      for at in @to_trade(who, ware) else panic("it wasn't refused") {
        @pieces[at].state = "refunded"
        @pieces[at].traded_in = id
      }

      @wanted[item] = @bought(who, ware)
    }

    expect @odd(who, ware) == 0
    @choices[item].consent = none
    if finish.has(ware) or @spare(ware) > spare {
      assigned = shelved(ware, @share_out(ware))
      shelving.push(Shelving { product_id: Int(ware) + 1, assigned, spare: @spare(ware) })
    }
  }

  @finishings.push(Finishing { id, registry_id: Int(who) + 1, net_cents, shelving })
  expected
}

data Counsel is Json { item_id: Int, advice: Text }

// Which advice is right is tested in src/offers.tests. Here, only the date may stand in its way.
fn Books.follow_advice(edit self, who: Who, couple: Pair) {
  offer = json.decode<List<Counsel>>(couple.get("/offer").json_at("items"))
  [finish, trade] = ["finish", "trade"].map(advice => {
    Ware.all.filter(ware => offer.has(Counsel { item_id: item_at(who, ware) + 1, advice }))
  }) else panic("there are two")

  expect trade.is_empty() or not finish.is_empty()
  if finish.is_empty() { return }
  outcome = @finish(who, couple, finish, trade)
  expect outcome is "ok" | "not_married" | "past_deadline"
}

// ## Arranging deliveries

fn latest_id(couple: Pair) -> Int { couple.get("/deliveries").int_at("items.0.id") }

fn Books.be_home(edit self, who: Who, couple: Pair, days: List<Int>) {
  expect couple.be_home(days).status() == 200
  @diaries[Int(who)].home_days = days
  @review(who)
}

fn Books.book(edit self, who: Who, couple: Pair, day: Int) {
  expected = if @is_due(who) {
    "past_deadline"
  } else if not @diaries[Int(who)].home_days.has(day) {
    "not_home"
  } else if day > @diaries[Int(who)].deadline + 7 {
    "too_late"
  } else if @ready_space(who) == 0 {
    "nothing_ready"
  } else if @diaries[Int(who)].trips.count(trip => trip.made_on == @today) >= 20 {
    "too_many_changes"
  } else {
    "ok"
  }

  expect verdict(couple.book(day)) == expected
  if expected != "ok" { return }
  @close_trip(who, "withdrawn")
  @add_trip(who, "requested", "booked", day)
}

fn Books.set_deadline(edit self, who: Who, couple: Pair, day: Int) {
  reply = couple.redate(deadline: day)
  is_too_soon = day < @diaries[Int(who)].deadline and (day < @today + 90 or day < who.wedding + 90)
  expect verdict(reply) == if is_too_soon { "deadline_earlier" } else { "ok" }
  if is_too_soon { return }

  @diaries[Int(who)].deadline = day
  if @open_trip(who) is some(trip) and trip.reason != "deadline" and trip.day > day + 7 {
    @close_trip(who, "withdrawn")
  }

  @review(who)
}

fn Books.answer(edit self, who: Who, couple: Pair, is_yes: Bool) {
  if @diaries[Int(who)].trips.is_empty() { return }
  reply = couple.post("/deliveries/{latest_id(couple)}/{if is_yes { "accept" } else { "decline" }}")
  if @open_trip(who) is none {
    expect verdict(reply) == "not_open"
  } else if is_yes {
    expect verdict(reply) == "ok"
    for edit trip in @diaries[Int(who)].trips {
      if trip.is_open() { trip.status = "booked" }
    }
  } else if @is_due(who) {
    expect verdict(reply) == "past_deadline"
  } else {
    expect verdict(reply) == "ok"
    @close_trip(who, "declined")
  }
}

// The server's own planner runs as soon as the date has changed. It takes a turn every five
// minutes, so the time of day is kept, or one could come between two other actions.
fn Books.skip_to(edit self, day: Int) {
  if day <= @today { return }
  move_clock(24h * (day - @today) - 15s)
  wait(15s)
  @today = day
  @plan()
}

// ## Shipping

data Packed is Json { item_id: Int, quantity: Int }

// A van that staff try to record, with how many it has of each ware. `at` is its delivery's
// position in the couple's diary.
data Van { who: Who, at: Int, delivery_id: Int, counts: List<Int> }

fn Van.wares(self) -> List<Ware> { Ware.all.filter(ware => @counts[Int(ware)] > 0) }

fn Van.packed(self) -> List<Packed> {
  @wares().map(ware => Packed { item_id: item_at(@who, ware) + 1, quantity: @counts[Int(ware)] })
}

// Staff needn't list the items in order, so they list the last first.
fn Van.parcels(self) -> List<(Int, Int)> {
  @packed().reversed().map(each => (each.item_id, each.quantity))
}

// Returns a van for the delivery that's that many before the latest, counting round again after the
// oldest. Returns none if the couple have never had one.
fn Books.pack(self, who: Who, couple: Pair, counts: List<Int>, deliveries_back: Int) -> Van? {
  trips = @diaries[Int(who)].trips.size
  if trips == 0 { return none }
  back = deliveries_back % trips
  delivery_id = couple.get("/deliveries").int_at("items.{back}.id")
  Van { who, at: trips - 1 - back, delivery_id, counts }
}

// Staff try to send the latest delivery, with what the record says is ready.
fn Books.ship_all(edit self, who: Who, couple: Pair) {
  ready = Ware.all.map(ware => @may_ship(who, ware))
  van = @pack(who, couple, ready, deliveries_back: 0) else return
  reply = couple.ship_packed(van.delivery_id, json.encode(van.packed()))
  @follow_van(couple, van, reply, is_late: false)
}

// Staff try to send the latest delivery, with just that load.
fn Books.ship_part(edit self, who: Who, couple: Pair, load: Load) {
  van = @pack(who, couple, load.map(count => Int(count)), deliveries_back: 0) else return
  reply = couple.ship_part(van.delivery_id, van.parcels())
  if van.wares().is_empty() {
    expect reply.status() == 400
  } else {
    @follow_van(couple, van, reply, is_late: false)
  }
}

// Staff try to record that a van took that load on its own day, which should have passed.
fn Books.ship_late(edit self, who: Who, couple: Pair, load: Load, deliveries_back: Int) {
  van = @pack(who, couple, load.map(count => Int(count)), deliveries_back) else return
  reply = couple.ship_late(van.delivery_id, van.parcels())
  if van.wares().is_empty() {
    expect reply.status() == 400
  } else {
    @follow_van(couple, van, reply, is_late: true)
  }
}

// Expects the reply that the record gives that van, and has the record deliver it if it may go.
fn Books.follow_van(edit self, couple: Pair, van: Van, reply: Reply, is_late: Bool) {
  expected = @judge_van(van.who, @diaries[Int(van.who)].trips[van.at], van.counts, is_late)
  expect verdict(reply) == expected
  if expected != "ok" { return }

  expect couple.contents(van.delivery_id) == json.encode(van.packed())
  for ware in van.wares() {
    still_ready = @may_ship(van.who, ware) - van.counts[Int(ware)]
    expect couple.get("/items").int_at("items.{Int(ware)}.ready") == still_ready
  }

  @deliver(van.who, van.at, van.counts)
}
