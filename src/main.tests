// Runs random days in the store through the server, beside a plain record of what the brief says
// should have happened. The record calls none of the server's code, and has to stay that way.
import json { Json }
import keys { KeyChecks }
import server/scenarios { Reply, move_clock, wait }
import ./scene {
  Pair, arrive, miscount_spares, new_couple, new_product, replan, staff, stock_of, with_server,
}

with scenarios
with Keys, KeyChecks = scene.fake_keys()

// The deadlines aren't in the order of the ids, and two of them tie.
table Who | wedding: Int | deadline: Int {
  ann     | -5           | 24
  bo      | 2            | 12
  cy      | 20           | 24
}

table Ware | cents: Int | space: Int {
  plate    | 700        | 2
  glass    | 300        | 1
}

type Few = Int where 1 <= it <= 4

// How many plates and glasses are on a full van. Staff don't list a ware that it has none of.
type Taken = Int where 0 <= it <= 4
type Load = [Taken; 2]

type PieceAction =
  | buy(Who, Ware, Few)
  | arrive(Ware, Few)
  | smash(Who, u8)
  | miscount(Who, u8)
  | miscount_spares(Ware, Few)
  | refund(Who, u8)
  | exchange(Who, u8)
  | correct_giver(Who, u8, Few)  // of the gift that a piece is from
  | choose_size(Who, Ware, Few)
  | consent(Who, Ware, Few)
  | book_and_ship(Who)  // for today
  | book_and_ship_part(Who, Load)
  | reprice(Ware, Few)
  | pay(Who, Few, is_out: Bool)
  | want_more(Who, Ware, Few)
  | finish(Who, Plan)

// `is_paid_for` has the couple first pay whatever it would leave them owing.
type Plan = advised | own(Ware, other: Fate, is_paid_for: Bool)
type Fate = finish | trade | keep

type PieceActions = List<PieceAction> where it.size <= 25

// A gift's `names` are all that its giver has had, the current one last.
data Gift { who: Who, names: List<Text>, finishing_id: Int? = none }

data Piece {
  who: Who,
  ware: Ware,
  gift_id: Int,
  cents: Int,
  state: Text = "on_order",
  times_broken: Int = 0,
  traded_in: Int? = none,
}

data Choice is Json { set_size: Int = 3, consent: Int? = none }

data ShortSet is Json { item_id: Int, set_size: Int, pieces: Int, allowed_by: Text, at_least: Int? }

data Trip {
  reason: Text,
  status: Text,
  day: Int,
  made_on: Int,
  closed_on: Int? = none,
  short_sets: List<ShortSet>? = none,
}

data Diary { deadline: Int, home_days: List<Int> = [], trips: List<Trip> = [] }

// A gift's, a piece's or a finishing's id is one more than its position.
data Books {
  gifts: List<Gift> = [],
  pieces: List<Piece> = [],
  choices: [Choice; 6] = [Choice {}; 6],
  finishings: List<Finishing> = [],
  wanted: [Int; 6] = [1000; 6],
  prices: List<Int> = Ware.all.map(ware => ware.cents),
  arrived: [Int; 2] = [0; 2],
  broken: [Int; 2] = [0; 2],
  credit: [Int; 3] = [0; 3],
  diaries: List<Diary> = Who.all.map(who => Diary { deadline: who.deadline }),
  today: Int = 0,
  capacity: Int = 10_000,
}

fn item_at(who: Who, ware: Ware) -> Int { 2 * Int(who) + Int(ware) }

fn Books.count(self, who: Who, ware: Ware, state: Str) -> Int {
  @pieces.count(piece => piece.who == who and piece.ware == ware and piece.state == state)
}

fn Books.bought(self, who: Who, ware: Ware) -> Int {
  @count(who, ware, "on_order") + @count(who, ware, "held") + @count(who, ware, "delivered")
}

fn Books.still_wanted(self, who: Who, ware: Ware) -> Int {
  @wanted[item_at(who, ware)] - @bought(who, ware)
}

fn Books.pick(self, who: Who, choice: u8) -> Int {
  own = List.filled_by(@pieces.size, at => at).filter(at => @pieces[at].who == who)
  own[Int(choice) % own.size]
}

fn Books.giver(self, gift_id: Int) -> Text {
  @gifts[gift_id - 1].names.last() else panic("a gift is bought with a name")
}

fn Books.spare(self, ware: Ware) -> Int {
  placed = @pieces.count(piece => piece.ware == ware and piece.state is "held" | "delivered")
  @arrived[Int(ware)] - @broken[Int(ware)] - placed
}

// The next piece goes to the couple for whom this is least.
fn Books.place_in_line(self, who: Who, ware: Ware) -> (Int, Int) {
  set_size = @choices[item_at(who, ware)].set_size
  lacking = set_size - (@count(who, ware, "held") + @count(who, ware, "delivered")) % set_size
  is_all_bought = lacking <= @count(who, ware, "on_order")
  (if is_all_bought { lacking } else { Int.max_value() }, @diaries[Int(who)].deadline)
}

// Gives out the spares one at a time, and returns who got each.
fn Books.share_out(edit self, ware: Ware) -> List<Who> {
  var served = List<Who>()
  while @spare(ware) > 0 {
    waiting = Who.all.filter(who => @count(who, ware, "on_order") > 0)
    next = waiting.min_by(who => @place_in_line(who, ware)) else break
    @move_oldest(next, ware, "on_order", to: "held")
    served.push(next)
  }

  served
}

fn Books.move_oldest(edit self, who: Who, ware: Ware, state: Str, to: Str) {
  at = @pieces.find_where(piece => piece.who == who and piece.ware == ware and piece.state == state)
  @pieces[at else panic("it was counted")].state = to
}

data Shelved is Json { registry_id: Int, item_id: Int, quantity: Int }

fn shelved(ware: Ware, served: [Who]) -> List<Shelved> {
  Who.all.filter(who => served.has(who)).map(who => Shelved {
    registry_id: Int(who) + 1,
    item_id: item_at(who, ware) + 1,
    quantity: served.count(each => each == who),
  })
}

// Staff put the pieces where the reply says, so that has to be right too.
fn Books.arrive(edit self, ware: Ware, quantity: Int) {
  reply = arrive(Int(ware) + 1, quantity)
  @arrived[Int(ware)] += quantity
  served = @share_out(ware)
  expect reply.status() == 201 and reply.int_at("spare") == @spare(ware)
  expect json.decode<List<Shelved>>(reply.json_at("assigned")).sorted_by(each => each.item_id)
    == shelved(ware, served)
}

fn Books.is_due(self, who: Who, days_ago: Int = 0) -> Bool {
  @today - days_ago >= @diaries[Int(who)].deadline
}

// Whether sending that many leaves no part of a set that the couple didn't agree to.
fn Books.is_agreed(self, who: Who, ware: Ware, count: Int) -> Bool {
  choice = @choices[item_at(who, ware)]
  part = (@count(who, ware, "delivered") + count) % choice.set_size
  part == 0 or (choice.consent is some(fewest) and part >= fewest)
}

// The most that can go, on a van that went that many days ago.
fn Books.may_ship(self, who: Who, ware: Ware, days_ago: Int = 0) -> Int {
  if @is_due(who, days_ago) { return @count(who, ware, "held") }
  for count in reverse 1..=@count(who, ware, "held") {
    if @is_agreed(who, ware, count) { return count }
  }

  0
}

fn Books.drop_shelf(edit self, who: Who, couple: Pair) {
  var ids = List<Int>()
  for at, edit piece in @pieces {
    if piece.who != who or piece.state != "held" { continue }
    piece.state = "on_order"
    piece.times_broken += 1
    @broken[Int(piece.ware)] += 1
    ids.push(at + 1)
  }

  expect couple.amend("breakages", ids).status() == if ids.is_empty() { 400 } else { 201 }
  for ware in Ware.all { _ = @share_out(ware) }
}

// Reports a piece as broken or miscounted, and returns whether it was there to be.
fn Books.order_again(edit self, couple: Pair, at: Int, route: Str) -> Bool {
  is_held = @pieces[at].state == "held"
  expect verdict(couple.amend(route, [at + 1])) == if is_held { "ok" } else { "not_held" }
  if is_held { @pieces[at].state = "on_order" }
  is_held
}

// Refunds or exchanges a piece.
fn Books.give_up(edit self, who: Who, couple: Pair, at: Int, is_exchange: Bool) {
  piece = copy @pieces[at]
  other: Ware = if piece.ware == :plate { :glass } else { :plate }
  reply = if is_exchange {
    couple.exchange([at + 1], item_at(who, other) + 1)
  } else {
    couple.amend("refunds", [at + 1])
  }

  is_allowed =
    piece.state is "on_order" | "held" and (not is_exchange or @still_wanted(who, other) > 0)
  expect reply.status() == if is_allowed { 201 } else { 409 }
  if not is_allowed { return }

  @pieces[at].state = if is_exchange { "exchanged" } else { "refunded" }
  @credit[Int(who)] += piece.cents
  if is_exchange {
    @pieces.push(Piece { who, ware: other, gift_id: piece.gift_id, cents: @prices[Int(other)] })
    @credit[Int(who)] -= @prices[Int(other)]
  }
}

fn Books.add_gift(edit self, gift: Gift, ware: Ware, quantity: Int, cents: Int) {
  @gifts.push(gift)
  for _ in 0..quantity {
    @pieces.push(Piece { who: gift.who, ware, gift_id: @gifts.size, cents })
  }
}

fn Books.act_on_pieces(edit self, couples: [Pair], action: PieceAction) {
  match action {
    :buy(who, ware, quantity) => {
      giver = "Guest {@pieces.size}"
      is_wanted = quantity <= @still_wanted(who, ware)
      expect verdict(couples[Int(who)].buy(item_at(who, ware) + 1, quantity, giver))
        == if is_wanted { "ok" } else { "not_wanted" }
      if is_wanted {
        @add_gift(Gift { who, names: [giver] }, ware, quantity, @prices[Int(ware)])
      }
    }
    :arrive(ware, quantity) => @arrive(ware, quantity)
    :smash(who, choice) => {
      at = @pick(who, choice)
      if @order_again(couples[Int(who)], at, "breakages") {
        @pieces[at].times_broken += 1
        @broken[Int(@pieces[at].ware)] += 1
      }
    }
    :miscount(who, choice) => {
      at = @pick(who, choice)
      if @order_again(couples[Int(who)], at, "miscounts") { @arrived[Int(@pieces[at].ware)] -= 1 }
    }
    :miscount_spares(ware, quantity) => {
      is_spare = quantity <= @spare(ware)
      expect verdict(miscount_spares(Int(ware) + 1, quantity))
        == if is_spare { "ok" } else { "not_spare" }
      if is_spare { @arrived[Int(ware)] -= quantity }
    }
    :refund(who, choice) => @give_up(who, couples[Int(who)], @pick(who, choice), is_exchange: false)
    :exchange(who, choice) =>
      @give_up(who, couples[Int(who)], @pick(who, choice), is_exchange: true)
    :correct_giver(who, choice, number) => {
      // The first gift is from "Guest 0", and the names are few, so some change nothing.
      (gift_id, giver) = (@pieces[@pick(who, choice)].gift_id, "Guest {number / 2}")
      expect couples[Int(who)].correct_giver(gift_id, giver).status() == 200
      if giver != @giver(gift_id) { @gifts[gift_id - 1].names.push(giver) }
    }
    :choose_size(who, ware, set_size) => {
      at = item_at(who, ware)
      body = json.object().put("set_size", set_size).finish()
      expect couples[Int(who)].patch("/items/{at + 1}", body).status() == 200
      if set_size != @choices[at].set_size { @choices[at] = Choice { set_size } }
    }
    :consent(who, ware, fewest) => {
      at = item_at(who, ware)
      is_short = fewest < @choices[at].set_size
      expect couples[Int(who)].consent(at + 1, fewest).status() == if is_short { 200 } else { 400 }
      if is_short { @choices[at].consent = fewest }
    }
    :book_and_ship(who) => {
      @book(who, couples[Int(who)], @today)
      @ship_all(who, couples[Int(who)])
    }
    :book_and_ship_part(who, load) => {
      @book(who, couples[Int(who)], @today)
      @ship_part(who, couples[Int(who)], load)
    }
    :reprice(ware, number) => {
      @prices[Int(ware)] = 219 * number
      expect scene.set_price(Int(ware) + 1, 219 * number).status() == 200
    }
    :pay(who, number, is_out) =>
      @pay(who, couples[Int(who)], number * if is_out { -270 } else { 270 })
    :want_more(who, ware, more) => {
      at = item_at(who, ware)
      @wanted[at] = @bought(who, ware) + 4 * more
      body = json.object().put("wanted", @wanted[at]).finish()
      expect couples[Int(who)].patch("/items/{at + 1}", body).status() == 200
    }
    :finish(who, :advised) => @follow_advice(who, couples[Int(who)])
    :finish(who, :own(ware, fate, is_paid_for)) => {
      finish = Ware.all.filter(each => each == ware or fate == :finish)
      trade = Ware.all.filter(each => each != ware and fate == :trade)
      owed = @net(who, finish, trade) - @credit[Int(who)]
      if is_paid_for and owed > 0 { @pay(who, couples[Int(who)], owed) }
      _ = @finish(who, couples[Int(who)], finish, trade)
    }
  }

  for ware in Ware.all { _ = @share_out(ware) }
}

// ## Finishing short sets

data Shelving is Json { product_id: Int, assigned: List<Shelved>, spare: Int }
data Finishing is Json { id: Int, registry_id: Int, net_cents: Int, shelving: List<Shelving> }

fn Books.pay(edit self, who: Who, couple: Pair, cents: Int) {
  expect couple.pay(cents).status() == 201
  @credit[Int(who)] += cents
}

fn Books.odd(self, who: Who, ware: Ware) -> Int {
  @bought(who, ware) % @choices[item_at(who, ware)].set_size
}

fn Books.lacks(self, who: Who, ware: Ware) -> Int {
  @choices[item_at(who, ware)].set_size - @odd(who, ware)
}

// Taking off a tenth that's rounded down leaves nine that are rounded up.
fn Books.finishing_price(self, ware: Ware) -> Int { (9 * @prices[Int(ware)]).ceil_div(10) }

// Returns the positions of the pieces that a trade would give up, or none if it can't be made.
fn Books.to_trade(self, who: Who, ware: Ware) -> List<Int>? {
  var found = List<Int>()
  for state in ["on_order", "held"] {
    for at, piece in reverse @pieces {
      if piece.who == who and piece.ware == ware and piece.state == state { found.push(at) }
    }
  }

  if found.size < @odd(who, ware) { none } else { copy found[..@odd(who, ware)] }
}

fn Books.trade_cents(self, who: Who, ware: Ware) -> Int? {
  (try @to_trade(who, ware)).sum(at => @pieces[at].cents)
}

fn Books.net(self, who: Who, finish: [Ware], trade: [Ware]) -> Int {
  finish.sum(ware => @lacks(who, ware) * @finishing_price(ware))
    - trade.sum(ware => @trade_cents(who, ware) else 0)
}

// Returns the refusal's code, or "ok".
fn Books.finish(edit self, who: Who, couple: Pair, finish: List<Ware>, trade: List<Ware>) -> Text {
  (net_cents, id) = (@net(who, finish, trade), @finishings.size + 1)
  expected = if @today <= who.wedding {
    "not_married"
  } else if @is_due(who) {
    "past_deadline"
  } else if (finish + trade).any(ware => @odd(who, ware) == 0) {
    "no_short_set"
  } else if trade.any(ware => @to_trade(who, ware) is none) {
    "settled"
  } else if @credit[Int(who)] < net_cents {
    "not_enough_credit"
  } else {
    "ok"
  }

  reply = couple.finish(
    finish.map(ware => item_at(who, ware) + 1),
    trade.map(ware => item_at(who, ware) + 1),
    net_cents,
  )
  expect verdict(reply) == expected
  if expected != "ok" { return expected }

  @credit[Int(who)] -= net_cents
  expect (reply.int_at("id"), reply.int_at("credit_cents")) == (id, @credit[Int(who)])
  var shelving = List<Shelving>()
  for ware in Ware.all.filter(ware => finish.has(ware) or trade.has(ware)) {
    (item, spare) = (item_at(who, ware), @spare(ware))
    if finish.has(ware) {
      gift = Gift { who, names: [who.name], finishing_id: id }
      @add_gift(gift, ware, @lacks(who, ware), @finishing_price(ware))
      @wanted[item] = max(@wanted[item], @bought(who, ware))
    } else {
      for at in @to_trade(who, ware) else panic("it wasn't refused") {
        @pieces[at].state = "refunded"
        @pieces[at].traded_in = id
      }

      @wanted[item] = @bought(who, ware)
    }

    expect @odd(who, ware) == 0
    @choices[item].consent = none
    if finish.has(ware) or @spare(ware) > spare {
      assigned = shelved(ware, @share_out(ware))
      shelving.push(Shelving { product_id: Int(ware) + 1, assigned, spare: @spare(ware) })
    }
  }

  @finishings.push(Finishing { id, registry_id: Int(who) + 1, net_cents, shelving })
  expected
}

data Counsel is Json { item_id: Int, advice: Text }

// Which advice is right is tested in src/offers.tests. Here, only the date may stand in its way.
fn Books.follow_advice(edit self, who: Who, couple: Pair) {
  offer = json.decode<List<Counsel>>(couple.get("/offer").json_at("items"))
  [finish, trade] = ["finish", "trade"].map(advice => {
    Ware.all.filter(ware => offer.has(Counsel { item_id: item_at(who, ware) + 1, advice }))
  }) else panic("there are two")

  expect trade.is_empty() or not finish.is_empty()
  if finish.is_empty() { return }
  outcome = @finish(who, couple, finish, trade)
  expect outcome is "ok" | "not_married" | "past_deadline"
}

// ## Deliveries

fn Trip.is_open(self) -> Bool { @closed_on is none }

// Only the latest can be open.
fn Books.open_trip(self, who: Who) -> Trip? {
  trip = try @diaries[Int(who)].trips.last()
  if trip.is_open() { trip } else { none }
}

fn Books.add_trip(edit self, who: Who, reason: Str, status: Str, day: Int) {
  @diaries[Int(who)].trips.push(Trip { reason, status, day, made_on: @today })
}

fn Books.close_trip(edit self, who: Who, status: Str) {
  for edit trip in @diaries[Int(who)].trips {
    if trip.is_open() { trip = Trip { ..trip, status, closed_on: @today } }
  }
}

fn Books.ready_space(self, who: Who) -> Int {
  Ware.all.sum(ware => ware.space * @may_ship(who, ware))
}

fn Books.used_space(self) -> Int {
  @pieces.filter(piece => piece.state == "held").sum(piece => piece.ware.space)
}

fn Books.next_home_day(self, who: Who, last: Int) -> Int? {
  for day in @today + 1..=last {
    if @diaries[Int(who)].home_days.has(day) { return day }
  }

  none
}

// Only the planner notices that nothing is ready.
fn Books.review(edit self, who: Who, has_ready: Bool = true) {
  trip = @open_trip(who) else return
  is_home = @diaries[Int(who)].home_days.has(trip.day)
  if trip.day < @today {
    @close_trip(who, if trip.status == "proposed" { "expired" } else { "missed" })
  } else if trip.reason == "deadline" {
    if not @is_due(who) or not has_ready { return @close_trip(who, "withdrawn") }
    if is_home { return }
    day = @next_home_day(who, trip.made_on + 7) else (trip.made_on + 7)
    for edit each in @diaries[Int(who)].trips {
      if each.is_open() { each.day = day }
    }
  } else if not is_home
      or (trip.status == "proposed" and (@is_due(who) or not has_ready))
      or (@is_due(who) and trip.day > @today + 7) {
    @close_trip(who, "withdrawn")
  }
}

fn Books.day_to_ask(self, who: Who) -> Int? {
  wants_peace = @diaries[Int(who)].trips.any(trip => {
    trip.status is "declined" | "expired" and trip.closed_on is some(day) and @today < day + 7
  })

  if wants_peace or @open_trip(who) is not none or @ready_space(who) == 0 { return none }
  @next_home_day(who, min(@today + 14, @diaries[Int(who)].deadline + 7))
}

fn Books.was_let_down(self, who: Who) -> Bool {
  latest = @diaries[Int(who)].trips.last_where(trip => trip.status != "withdrawn") else return false
  latest.status == "missed"
}

// Whether the room will still be crowded after the next two weeks' deliveries.
fn Books.stays_crowded(self) -> Bool {
  leaving = Who.all.filter(who => @open_trip(who) is some(trip) and trip.day <= @today + 14)
  100 * (@used_space() - leaving.sum(who => @ready_space(who))) > 80 * @capacity
}

fn Books.plan(edit self) {
  for who in Who.all {
    @review(who, has_ready: @ready_space(who) > 0)
    is_all_here = Ware.all.all(ware => @count(who, ware, "on_order") == 0)
    if @is_due(who) and @open_trip(who) is none and @ready_space(who) > 0 {
      last_resort = if @diaries[Int(who)].home_days.has(@today) { @today } else { @today + 7 }
      @add_trip(who, "deadline", "booked", @next_home_day(who, @today + 7) else last_resort)
    } else if @today > who.wedding and is_all_here and @day_to_ask(who) is some(day) {
      @add_trip(who, "all_arrived", "proposed", day)
    } else if @was_let_down(who) and @day_to_ask(who) is some(day) {
      @add_trip(who, "rearranged", "proposed", day)
    }
  }

  while @stays_crowded() {
    offers = Who.all.filter_map(who => @day_to_ask(who).map(day => (who, day)))
    (who, day) = offers.min_by(((who, day)) => (-@ready_space(who), day)) else break
    @add_trip(who, "crowded", "proposed", day)
  }
}

// Returns a refusal's code, or "ok".
fn verdict(reply: Reply) -> Text {
  if reply.status() < 300 { "ok" } else { reply.text_at("code") }
}

fn latest_id(couple: Pair) -> Int { couple.get("/deliveries").int_at("items.0.id") }

fn Books.be_home(edit self, who: Who, couple: Pair, days: List<Int>) {
  expect couple.be_home(days).status() == 200
  @diaries[Int(who)].home_days = days
  @review(who)
}

fn Books.book(edit self, who: Who, couple: Pair, day: Int) {
  expected = if @is_due(who) {
    "past_deadline"
  } else if not @diaries[Int(who)].home_days.has(day) {
    "not_home"
  } else if day > @diaries[Int(who)].deadline + 7 {
    "too_late"
  } else if @ready_space(who) == 0 {
    "nothing_ready"
  } else if @diaries[Int(who)].trips.count(trip => trip.made_on == @today) >= 20 {
    "too_many_changes"
  } else {
    "ok"
  }

  expect verdict(couple.book(day)) == expected
  if expected != "ok" { return }
  @close_trip(who, "withdrawn")
  @add_trip(who, "requested", "booked", day)
}

fn Books.set_deadline(edit self, who: Who, couple: Pair, day: Int) {
  reply = couple.redate(deadline: day)
  is_too_soon = day < @diaries[Int(who)].deadline and (day < @today + 90 or day < who.wedding + 90)
  expect verdict(reply) == if is_too_soon { "deadline_earlier" } else { "ok" }
  if is_too_soon { return }

  @diaries[Int(who)].deadline = day
  if @open_trip(who) is some(trip) and trip.reason != "deadline" and trip.day > day + 7 {
    @close_trip(who, "withdrawn")
  }

  @review(who)
}

fn Books.answer(edit self, who: Who, couple: Pair, is_yes: Bool) {
  if @diaries[Int(who)].trips.is_empty() { return }
  reply = couple.post("/deliveries/{latest_id(couple)}/{if is_yes { "accept" } else { "decline" }}")
  if @open_trip(who) is none {
    expect verdict(reply) == "not_open"
  } else if is_yes {
    expect verdict(reply) == "ok"
    for edit trip in @diaries[Int(who)].trips {
      if trip.is_open() { trip.status = "booked" }
    }
  } else if @is_due(who) {
    expect verdict(reply) == "past_deadline"
  } else {
    expect verdict(reply) == "ok"
    @close_trip(who, "declined")
  }
}

fn Books.short_set_at_home(self, who: Who, ware: Ware) -> ShortSet? {
  Choice { set_size, consent } = @choices[item_at(who, ware)]
  pieces = @count(who, ware, "delivered") % set_size
  if pieces == 0 { return none }
  is_covered = consent is some(fewest) and pieces >= fewest
  ShortSet {
    item_id: item_at(who, ware) + 1,
    set_size,
    pieces,
    allowed_by: if is_covered { "consent" } else { "deadline" },
    at_least: if is_covered { consent } else { none },
  }
}

// Returns the code that a van with those counts of each ware is refused with, or "ok".
fn Books.judge_van(self, who: Who, trip: Trip, counts: [Int], is_late: Bool) -> Text {
  days_ago = @today - trip.day
  if trip.status != "booked" and not (is_late and trip.status == "missed") { return "not_booked" }
  if not (if is_late { 1 <= days_ago <= 7 } else { days_ago == 0 }) { return "wrong_day" }
  if Ware.all.all(ware => @may_ship(who, ware, days_ago) == 0) { return "nothing_ready" }
  if Ware.all.any(ware => counts[Int(ware)] > @may_ship(who, ware, days_ago)) {
    return "contents_changed"
  }

  splits_a_set =
    Ware.all.any(ware => counts[Int(ware)] > 0 and not @is_agreed(who, ware, counts[Int(ware)]))
  if splits_a_set and not @is_due(who, days_ago) { "incomplete_set" } else { "ok" }
}

// Ships the delivery at that position in the couple's diary, with those counts of each ware.
fn Books.deliver(edit self, who: Who, at: Int, counts: [Int]) {
  trip = copy @diaries[Int(who)].trips[at]
  var short_sets = List<ShortSet>()
  for ware in Ware.all.filter(ware => counts[Int(ware)] > 0) {
    left_behind = @may_ship(who, ware, days_ago: @today - trip.day) - counts[Int(ware)]
    for _ in 0..counts[Int(ware)] { @move_oldest(who, ware, "held", to: "delivered") }
    if @short_set_at_home(who, ware) is some(short_set) { short_sets.push(short_set) }
    if left_behind == 0 { @choices[item_at(who, ware)].consent = none }
  }

  @diaries[Int(who)].trips[at] = Trip { ..trip, status: "shipped", closed_on: @today, short_sets }
}

data Packed is Json { item_id: Int, quantity: Int }

// A van that staff try to record, with how many it has of each ware. `at` is its delivery's
// position in the couple's diary.
data Van { who: Who, at: Int, delivery_id: Int, counts: List<Int> }

fn Van.wares(self) -> List<Ware> { Ware.all.filter(ware => @counts[Int(ware)] > 0) }

fn Van.packed(self) -> List<Packed> {
  @wares().map(ware => Packed { item_id: item_at(@who, ware) + 1, quantity: @counts[Int(ware)] })
}

// Staff needn't list the items in order, so they list the last first.
fn Van.parcels(self) -> List<(Int, Int)> {
  @packed().reversed().map(each => (each.item_id, each.quantity))
}

// Returns a van for the delivery that's that many before the latest, counting round again after the
// oldest. Returns none if the couple have never had one.
fn Books.pack(self, who: Who, couple: Pair, counts: List<Int>, deliveries_back: Int) -> Van? {
  trips = @diaries[Int(who)].trips.size
  if trips == 0 { return none }
  back = deliveries_back % trips
  delivery_id = couple.get("/deliveries").int_at("items.{back}.id")
  Van { who, at: trips - 1 - back, delivery_id, counts }
}

// Staff try to send the latest delivery, with what the record says is ready.
fn Books.ship_all(edit self, who: Who, couple: Pair) {
  ready = Ware.all.map(ware => @may_ship(who, ware))
  van = @pack(who, couple, ready, deliveries_back: 0) else return
  reply = couple.ship_packed(van.delivery_id, json.encode(van.packed()))
  @follow_van(couple, van, reply, is_late: false)
}

// Staff try to send the latest delivery, with just that load.
fn Books.ship_part(edit self, who: Who, couple: Pair, load: Load) {
  van = @pack(who, couple, load.map(count => Int(count)), deliveries_back: 0) else return
  reply = couple.ship_part(van.delivery_id, van.parcels())
  if van.wares().is_empty() {
    expect reply.status() == 400
  } else {
    @follow_van(couple, van, reply, is_late: false)
  }
}

// Staff try to record that a van took that load on its own day, which should have passed.
fn Books.ship_late(edit self, who: Who, couple: Pair, load: Load, deliveries_back: Int) {
  van = @pack(who, couple, load.map(count => Int(count)), deliveries_back) else return
  reply = couple.ship_late(van.delivery_id, van.parcels())
  if van.wares().is_empty() {
    expect reply.status() == 400
  } else {
    @follow_van(couple, van, reply, is_late: true)
  }
}

// Expects the reply that the record gives that van, and has the record deliver it if it may go.
fn Books.follow_van(edit self, couple: Pair, van: Van, reply: Reply, is_late: Bool) {
  expected = @judge_van(van.who, @diaries[Int(van.who)].trips[van.at], van.counts, is_late)
  expect verdict(reply) == expected
  if expected != "ok" { return }

  expect couple.contents(van.delivery_id) == json.encode(van.packed())
  for ware in van.wares() {
    still_ready = @may_ship(van.who, ware) - van.counts[Int(ware)]
    expect couple.get("/items").int_at("items.{Int(ware)}.ready") == still_ready
  }

  @deliver(van.who, van.at, van.counts)
}

// The server's own planner runs as soon as the date has changed. It takes a turn every five
// minutes, so the time of day is kept, or one could come between two other actions.
fn Books.skip_to(edit self, day: Int) {
  if day <= @today { return }
  move_clock(24h * (day - @today) - 15s)
  wait(15s)
  @today = day
  @plan()
}

type Ahead = Int where 0 <= it <= 16
type FarAhead = Int where 88 <= it <= 112
type Capacity = Int where 1 <= it <= 40
type DeliveriesBack = Int where 0 <= it <= 3

type Action =
  | pieces(PieceAction)
  | drop_shelf(Who)  // breaks all that's held for them
  | be_home(Who, Ahead, Ahead)
  | book(Who, Ahead)               // the first day at home that's at least that far ahead
  | book_far_ahead(Who, FarAhead)  // and makes that their only day at home
  | accept(Who)
  | decline(Who)
  | ship_latest(Who)
  | ship_late(Who, DeliveriesBack, Load)
  | see_through(Who)  // accepts the open delivery, and ships it on its day
  | skip(Few)
  | skip_past_delivery(Who)
  | skip_to_deadline(Who, is_day_before: Bool)
  | extend_deadline(Who, Ahead)
  | correct_deadline(Who, FarAhead)
  | resize_room(Capacity)
  | plan

type Actions = List<Action> where it.size <= 30

fn Books.act(edit self, couples: [Pair], action: Action) {
  match action {
    :pieces(change) => @act_on_pieces(couples, change)
    :drop_shelf(who) => @drop_shelf(who, couples[Int(who)])
    :be_home(who, first, second) =>
      @be_home(who, couples[Int(who)], [@today + first, @today + second])
    :book(who, ahead) => {
      day = @diaries[Int(who)].home_days.filter(day => day >= @today + ahead).min()
      @book(who, couples[Int(who)], day else (@today + ahead))
    }
    :book_far_ahead(who, ahead) => {
      @be_home(who, couples[Int(who)], [@today + ahead])
      @book(who, couples[Int(who)], @today + ahead)
    }
    :accept(who) => @answer(who, couples[Int(who)], is_yes: true)
    :decline(who) => @answer(who, couples[Int(who)], is_yes: false)
    :ship_latest(who) => @ship_all(who, couples[Int(who)])
    :ship_late(who, deliveries_back, load) =>
      @ship_late(who, couples[Int(who)], load, deliveries_back)
    :see_through(who) => {
      @answer(who, couples[Int(who)], is_yes: true)
      if @open_trip(who) is some(trip) { @skip_to(trip.day) }
      @ship_all(who, couples[Int(who)])
    }
    :skip(days) => @skip_to(@today + days)
    :skip_past_delivery(who) => if @open_trip(who) is some(trip) { @skip_to(trip.day + 1) }
    :skip_to_deadline(who, is_early) =>
      @skip_to(@diaries[Int(who)].deadline - if is_early { 1 } else { 0 })
    :extend_deadline(who, days) =>
      @set_deadline(who, couples[Int(who)], @diaries[Int(who)].deadline + days)
    :correct_deadline(who, ahead) => @set_deadline(who, couples[Int(who)], @today + ahead)
    :resize_room(capacity) => {
      body = json.object().put("capacity", capacity).finish()
      expect staff().put("/room", body).status() == 200
      @capacity = capacity
    }
    :plan => {
      _ = replan()
      @plan()
    }
  }
}

// ## Comparing

data Planned is Json { reason: Text, status: Text, day: Text }
data Numbered is Json { id: Int }
data Detail is Json { short_sets: List<ShortSet>? }
data Given is Json { giver: Text, former_givers: List<Text>, finishing_id: Int? }
data Quote is Json { item_id: Int, lacks: Int, cost_cents: Int, trade_cents: Int? }

data Listed is Json {
  id: Int,
  item_id: Int,
  giver: Text,
  state: Text,
  times_broken: Int,
  price_cents: Int,
  traded_in: Int?,
}

fn Books.compare(self, couples: [Pair]) {
  for who in Who.all {
    listed = json.decode<List<Listed>>(couples[Int(who)].get("/pieces").json_at("items"))
    expect listed.size == @pieces.count(piece => piece.who == who)
    for shown in listed {
      piece = @pieces[shown.id - 1]
      expect (shown.item_id, shown.giver, shown.state, shown.times_broken)
        == (item_at(who, piece.ware) + 1, @giver(piece.gift_id), piece.state, piece.times_broken)
      expect (shown.price_cents, shown.traded_in) == (piece.cents, piece.traded_in)
    }

    gifts = json.decode<List<Given>>(couples[Int(who)].get("/gifts").json_at("items"))
    expect gifts.map(gift => (gift.former_givers + [gift.giver], gift.finishing_id))
      == @gifts.filter(gift => gift.who == who).map(gift => (gift.names, gift.finishing_id))

    expect couples[Int(who)].credit() == @credit[Int(who)]
    items = couples[Int(who)].get("/items")
    for ware in Ware.all {
      expect json.decode<Choice>(items.json_at("items.{Int(ware)}")) == @choices[item_at(who, ware)]
      expect items.int_at("items.{Int(ware)}.ready") == @may_ship(who, ware)
      expect items.int_at("items.{Int(ware)}.wanted") == @wanted[item_at(who, ware)]
    }

    expect json.decode<List<Quote>>(couples[Int(who)].get("/offer").json_at("items"))
      == Ware.all.filter(ware => @odd(who, ware) > 0).map(ware => Quote {
        item_id: item_at(who, ware) + 1,
        lacks: @lacks(who, ware),
        cost_cents: @net(who, [ware], []),
        trade_cents: @trade_cents(who, ware),
      })

    deliveries = couples[Int(who)].get("/deliveries").json_at("items")
    trips = json.decode<List<Planned>>(deliveries)
    expect trips.reversed() == @diaries[Int(who)].trips.map(trip => Planned {
      reason: trip.reason,
      status: trip.status,
      day: scene.on_day(trip.day),
    })

    for at, trip in json.decode<List<Numbered>>(deliveries).reversed() {
      detail = json.decode<Detail>(couples[Int(who)].get("/deliveries/{trip.id}").body)
      expect detail.short_sets == @diaries[Int(who)].trips[at].short_sets
    }
  }

  expect staff().get("/room").int_at("used") == @used_space()

  var finishings = json.decode<List<Finishing>>(staff().get("/finishings").json_at("items"))
  for edit finishing in finishings {
    for edit shelving in finishing.shelving { shelving.assigned.sort_by(each => each.item_id) }
  }

  expect finishings.reversed() == @finishings

  for ware in Ware.all {
    stock = stock_of(Int(ware) + 1)
    expect stock.int_at("arrived") == @arrived[Int(ware)]
    expect stock.int_at("broken") == @broken[Int(ware)]
    for state in ["on_order", "held", "delivered"] {
      expect stock.int_at(state) == Who.all.sum(who => @count(who, ware, state))
    }

    spare = stock.int_at("spare")
    expect spare == @spare(ware)
    expect spare == 0 or Who.all.all(who => @count(who, ware, "on_order") == 0)
  }
}

// Opens the store with everyone at home today, and compares it with the record after each action.
fn play(actions: [Action]) -> Books {
  wait(15s)  // The planner's first turn is over before anything happens.
  products = Ware.all.map(ware => new_product(ware.name, ware.cents, ware.space))
  couples = Who.all.map(who => new_couple(who.name, who.wedding, who.deadline))
  var books = Books {}
  for at, couple in couples {
    for product_id in products { _ = couple.want(product_id, 1000, set_size: 3) }
    books.be_home(Who.all[at], couple, [0, 3, 9, 15, 23, 28])
  }

  for action in actions {
    books.act(couples, action)
    books.compare(couples)
  }

  books
}

test "the server agrees with a plain record of the pieces" (actions: PieceActions) {
  set_time_limit(5m)
  opening: List<PieceAction> = [
    :buy(:ann, :plate, 4),
    :buy(:bo, :plate, 4),
    :buy(:bo, :glass, 2),
    :buy(:cy, :plate, 3),
    :buy(:cy, :glass, 4),
    :arrive(:plate, 4),
    :arrive(:glass, 1),
  ]
  closing: List<PieceAction> = [
    :arrive(:plate, 3),
    :book_and_ship(:ann),
    :book_and_ship(:bo),
    :book_and_ship(:cy),
  ]
  with_server(() => {
    _ = play((opening + actions + closing).map(each => Action.pieces(each)))
  })
}

// Few random actions are finishings that go through, so here one is tried after each.
data Round { action: PieceAction, is_bo: Bool, plan: Plan }
type Rounds = List<Round> where it.size <= 8

test "the server agrees with a plain record as couples finish their sets" (rounds: Rounds) {
  set_time_limit(5m)
  opening: List<PieceAction> = [
    :buy(:ann, :plate, 2),
    :buy(:ann, :glass, 4),
    :reprice(:glass, 1),
    :buy(:ann, :glass, 1),
    :buy(:bo, :plate, 4),
    :buy(:bo, :glass, 2),
    :buy(:cy, :plate, 1),
    :arrive(:plate, 4),
    :arrive(:glass, 4),
  ]
  actions = opening + rounds.flat_map(round => {
    [round.action, PieceAction.finish(if round.is_bo { :bo } else { :ann }, round.plan)]
  })

  // By the third day, Bo is married too.
  with_server(() => {
    _ = play([Action.skip(3)] + actions.map(each => Action.pieces(each)))
  })
}

const plenty_for_ann: List<PieceAction> = [
  :buy(:ann, :plate, 4),
  :buy(:ann, :plate, 4),
  :buy(:ann, :glass, 4),
  :buy(:ann, :glass, 3),
  :arrive(:plate, 4),
  :arrive(:plate, 4),
  :arrive(:glass, 4),
  :arrive(:glass, 3),
  :buy(:bo, :plate, 1),
  :buy(:cy, :glass, 1),
  :consent(:ann, :plate, 2),
  :consent(:ann, :glass, 1),
]

// Few random loads can go, so here one is tried after each action, for a couple with plenty held.
data Run { action: PieceAction, load: Load }
type Runs = List<Run> where it.size <= 8

test "the server agrees with a plain record as full vans take part of what's ready" (
  runs: Runs,
  last: Load,
) {
  set_time_limit(5m)
  actions = plenty_for_ann
    + runs.flat_map(run => [run.action, PieceAction.book_and_ship_part(:ann, run.load)])

  // The deadline books a delivery for her next day at home, which is day 28.
  closing: List<Action> = [
    :skip_to_deadline(:ann, false),
    :skip(4),
    :pieces(:book_and_ship_part(:ann, last)),
    :plan,
    :see_through(:ann),
  ]
  with_server(() => {
    books = play(actions.map(each => Action.pieces(each)) + closing)
    expect Ware.all.all(ware => books.count(:ann, ware, "held") == 0)
  })
}

// In each lapse Ann books today's van, and staff try to record it, or another, some days later.
data Lapse { days: Few, meanwhile: Action, back: DeliveriesBack, load: Load }
type Lapses = List<Lapse> where it.size <= 6

test "the server agrees with a plain record as vans are recorded late" (
  lapses: Lapses,
  is_near_deadline: Bool,
) {
  set_time_limit(5m)
  opening = plenty_for_ann.map(each => Action.pieces(each))
    + List.filled(if is_near_deadline { 5 } else { 0 }, Action.skip(4))
  actions = lapses.flat_map(lapse => [
    Action.be_home(:ann, 0, 0),
    :book(:ann, 0),
    :skip(lapse.days),
    lapse.meanwhile,
    :ship_late(:ann, lapse.back, lapse.load),
  ])

  with_server(() => { _ = play(opening + actions) })
}

// Each couple have a set and part of another. Only Cy, who isn't married yet, is waiting for more.
// Their sets take different amounts of space, and one breakage would spoil Ann's.
const full_shelves: List<Action> = [
  :pieces(:buy(:ann, :glass, 3)),
  :pieces(:buy(:ann, :plate, 1)),
  :pieces(:buy(:bo, :plate, 4)),
  :pieces(:buy(:cy, :plate, 3)),
  :pieces(:choose_size(:cy, :plate, 2)),
  :pieces(:arrive(:glass, 3)),
  :pieces(:arrive(:plate, 4)),
  :pieces(:arrive(:plate, 4)),
  :pieces(:buy(:cy, :glass, 2)),
  :resize_room(14),  // They take 19, and it's crowded past 11.
]

test "the server agrees with a plain record as the days pass" (actions: Actions) {
  set_time_limit(5m)
  closing: List<Action> = [
    :plan,
    :see_through(:bo),
    :skip_to_deadline(:ann, false),
    :see_through(:ann),
  ]
  with_server(() => { _ = play(full_shelves + actions + closing) })
}

// Few random days have a van that doesn't go. Here Cy's doesn't, before the wedding and with more
// on order, in a room that isn't crowded.
type Sequel = List<Action> where it.size <= 10

test "the server agrees with a plain record after a van is missed" (actions: Sequel) {
  set_time_limit(5m)
  missed: List<Action> = [:resize_room(40), :book(:cy, 0), :skip(1)]
  with_server(() => {
    _ = play(full_shelves + missed + actions.flat_map(action => [action, Action.plan]))
  })
}

// In each, a couple book a far-off day, and staff then move their deadline.
data Correction { who: Who, booked: FarAhead, deadline: FarAhead, meanwhile: Action }
type Corrections = List<Correction> where it.size <= 6

test "the server agrees with a plain record as deadlines are corrected" (corrections: Corrections) {
  set_time_limit(5m)
  mistyped = Who.all.map(who => Action.correct_deadline(who, 112))
  actions = corrections.flat_map(each => [
    Action.book_far_ahead(each.who, each.booked),
    each.meanwhile,
    :correct_deadline(each.who, each.deadline),
  ])

  with_server(() => { _ = play(full_shelves + mistyped + actions) })
}

// Random actions might stop reaching some of these, and nobody would notice.
test "the record follows a season with every kind of delivery, and every way for one to end" {
  season: List<Action> = [
    :plan,
    :decline(:bo),
    :plan,
    :accept(:cy),
    :skip_past_delivery(:ann),
    :see_through(:cy),
    :book(:ann, 14),
    :be_home(:ann, 16, 16),
    :skip_to_deadline(:bo, false),
    :be_home(:bo, 8, 8),
    :see_through(:bo),
  ]
  with_server(() => {
    books = play(full_shelves + season)
    stories = books.diaries.map(diary => diary.trips.map(trip => "{trip.reason} {trip.status}"))
    expect stories[0] == ["all_arrived expired", "requested withdrawn", "all_arrived proposed"]
    expect stories[1] == ["crowded declined", "all_arrived withdrawn", "deadline shipped"]
    expect stories[2] == ["crowded missed", "rearranged shipped"]
  })
}
