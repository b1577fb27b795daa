// A plain record of what should have happened in the store, written from NOTES.md and README.md. It
// sends no requests and calls none of the server's code, and has to stay that way.
import json { Json }

// The deadlines aren't in the order of the ids, and two of them tie.
pub table Who | wedding: Int | deadline: Int {
  ann         | -5           | 24
  bo          | 2            | 12
  cy          | 20           | 24
}

pub table Ware | cents: Int | space: Int {
  plate        | 700        | 2
  glass        | 300        | 1
}

// A gift's `names` are all that its giver has had, the current one last.
pub data Gift { who: Who, names: List<Text>, finishing_id: Int? = none }

pub data Piece {
  who: Who,
  ware: Ware,
  gift_id: Int,
  cents: Int,
  state: Text = "on_order",
  times_broken: Int = 0,
  traded_in: Int? = none,
}

pub data Choice is Json { set_size: Int = 3, consent: Int? = none }

pub data ShortSet is Json {
  item_id: Int,
  set_size: Int,
  pieces: Int,
  allowed_by: Text,
  at_least: Int?,
}

pub data Trip {
  reason: Text,
  status: Text,
  day: Int,
  made_on: Int,
  closed_on: Int? = none,
  short_sets: List<ShortSet>? = none,
}

pub data Diary { deadline: Int, home_days: List<Int> = [], trips: List<Trip> = [] }

// A gift's, a piece's or a finishing's id is one more than its position.
pub data Books {
  gifts: List<Gift> = [],
  pieces: List<Piece> = [],
  choices: [Choice; 6] = [Choice {}; 6],
  finishings: List<Finishing> = [],
  wanted: [Int; 6] = [1000; 6],
  prices: List<Int> = Ware.all.map(ware => ware.cents),
  arrived: [Int; 2] = [0; 2],
  broken: [Int; 2] = [0; 2],
  credit: [Int; 3] = [0; 3],
  diaries: List<Diary> = Who.all.map(who => Diary { deadline: who.deadline }),
  today: Int = 0,
  capacity: Int = 10_000,
}

pub fn item_at(who: Who, ware: Ware) -> Int { 2 * Int(who) + Int(ware) }

// ## Pieces

pub fn Books.count(self, who: Who, ware: Ware, state: Str) -> Int {
  @pieces.count(piece => piece.who == who and piece.ware == ware and piece.state == state)
}

pub fn Books.bought(self, who: Who, ware: Ware) -> Int {
  @count(who, ware, "on_order") + @count(who, ware, "held") + @count(who, ware, "delivered")
}

pub fn Books.still_wanted(self, who: Who, ware: Ware) -> Int {
  @wanted[item_at(who, ware)] - @bought(who, ware)
}

pub fn Books.giver(self, gift_id: Int) -> Text {
  @gifts[gift_id - 1].names.last() else panic("a gift is bought with a name")
}

pub fn Books.spare(self, ware: Ware) -> Int {
  placed = @pieces.count(piece => piece.ware == ware and piece.state is "held" | "delivered")
  @arrived[Int(ware)] - @broken[Int(ware)] - placed
}

// The next piece goes to the couple for whom this is least.
fn Books.place_in_line(self, who: Who, ware: Ware) -> (Int, Int) {
  set_size = @choices[item_at(who, ware)].set_size
  lacking = set_size - (@count(who, ware, "held") + @count(who, ware, "delivered")) % set_size
  is_all_bought = lacking <= @count(who, ware, "on_order")
  (if is_all_bought { lacking } else { Int.max_value() }, @diaries[Int(who)].deadline)
}

// Gives out the spares one at a time, and returns who got each.
pub fn Books.share_out(edit self, ware: Ware) -> List<Who> {
  var served = List<Who>()
  while @spare(ware) > 0 {
    waiting = Who.all.filter(who => @count(who, ware, "on_order") > 0)
    next = waiting.min_by(who => @place_in_line(who, ware)) else break
    @move_oldest(next, ware, "on_order", to: "held")
    served.push(next)
  }

  served
}

fn Books.move_oldest(edit self, who: Who, ware: Ware, state: Str, to: Str) {
  at = @pieces.find_where(piece => piece.who == who and piece.ware == ware and piece.state == state)
  @pieces[at else panic("it was counted")].state = to
}

pub fn Books.add_gift(edit self, gift: Gift, ware: Ware, quantity: Int, cents: Int) {
  @gifts.push(gift)
  for _ in 0..quantity {
    @pieces.push(Piece { who: gift.who, ware, gift_id: @gifts.size, cents })
  }
}

pub data Shelved is Json { registry_id: Int, item_id: Int, quantity: Int }

pub fn shelved(ware: Ware, served: [Who]) -> List<Shelved> {
  Who.all.filter(who => served.has(who)).map(who => Shelved {
    registry_id: Int(who) + 1,
    item_id: item_at(who, ware) + 1,
    quantity: served.count(each => each == who),
  })
}

// ## Finishing short sets

pub data Shelving is Json { product_id: Int, assigned: List<Shelved>, spare: Int }
pub data Finishing is Json { id: Int, registry_id: Int, net_cents: Int, shelving: List<Shelving> }

pub fn Books.odd(self, who: Who, ware: Ware) -> Int {
  @bought(who, ware) % @choices[item_at(who, ware)].set_size
}

pub fn Books.lacks(self, who: Who, ware: Ware) -> Int {
  @choices[item_at(who, ware)].set_size - @odd(who, ware)
}

// Taking off a tenth that's rounded down leaves nine that are rounded up.
pub fn Books.finishing_price(self, ware: Ware) -> Int { (9 * @prices[Int(ware)]).ceil_div(10) }

// Returns the positions of the pieces that a trade would give up, or none if it can't be made.
pub fn Books.to_trade(self, who: Who, ware: Ware) -> List<Int>? {
  var found = List<Int>()
  for state in ["on_order", "held"] {
    for at, piece in reverse @pieces {
      if piece.who == who and piece.ware == ware and piece.state == state { found.push(at) }
    }
  }

  if found.size < @odd(who, ware) { none } else { copy found[..@odd(who, ware)] }
}

pub fn Books.trade_cents(self, who: Who, ware: Ware) -> Int? {
  (try @to_trade(who, ware)).sum(at => @pieces[at].cents)
}

pub fn Books.net(self, who: Who, finish: [Ware], trade: [Ware]) -> Int {
  finish.sum(ware => @lacks(who, ware) * @finishing_price(ware))
    - trade.sum(ware => @trade_cents(who, ware) else 0)
}

// ## What ships

pub fn Books.is_due(self, who: Who, days_ago: Int = 0) -> Bool {
  @today - days_ago >= @diaries[Int(who)].deadline
}

// Whether sending that many leaves no part of a set that the couple didn't agree to.
fn Books.is_agreed(self, who: Who, ware: Ware, count: Int) -> Bool {
  choice = @choices[item_at(who, ware)]
  part = (@count(who, ware, "delivered") + count) % choice.set_size
  part == 0 or (choice.consent is some(fewest) and part >= fewest)
}

// The most that can go, on a van that went that many days ago.
pub fn Books.may_ship(self, who: Who, ware: Ware, days_ago: Int = 0) -> Int {
  if @is_due(who, days_ago) { return @count(who, ware, "held") }
  for count in reverse 1..=@count(who, ware, "held") {
    if @is_agreed(who, ware, count) { return count }
  }

  0
}

fn Books.short_set_at_home(self, who: Who, ware: Ware) -> ShortSet? {
  Choice { set_size, consent } = @choices[item_at(who, ware)]
  pieces = @count(who, ware, "delivered") % set_size
  if pieces == 0 { return none }
  is_covered = consent is some(fewest) and pieces >= fewest
  ShortSet {
    item_id: item_at(who, ware) + 1,
    set_size,
    pieces,
    allowed_by: if is_covered { "consent" } else { "deadline" },
    at_least: if is_covered { consent } else { none },
  }
}

// Returns the code that a van with those counts of each ware is refused with, or "ok".
pub fn Books.judge_van(self, who: Who, trip: Trip, counts: [Int], is_late: Bool) -> Text {
  days_ago = @today - trip.day
  if trip.status != "booked" and not (is_late and trip.status == "missed") { return "not_booked" }
  if not (if is_late { 1 <= days_ago <= 7 } else { days_ago == 0 }) { return "wrong_day" }
  if Ware.all.all(ware => @may_ship(who, ware, days_ago) == 0) { return "nothing_ready" }
  if Ware.all.any(ware => counts[Int(ware)] > @may_ship(who, ware, days_ago)) {
    return "contents_changed"
  }

  splits_a_set =
    Ware.all.any(ware => counts[Int(ware)] > 0 and not @is_agreed(who, ware, counts[Int(ware)]))
  if splits_a_set and not @is_due(who, days_ago) { "incomplete_set" } else { "ok" }
}

// Ships the delivery at that position in the couple's diary, with those counts of each ware.
pub fn Books.deliver(edit self, who: Who, at: Int, counts: [Int]) {
  trip = copy @diaries[Int(who)].trips[at]
  var short_sets = List<ShortSet>()
  for ware in Ware.all.filter(ware => counts[Int(ware)] > 0) {
    left_behind = @may_ship(who, ware, days_ago: @today - trip.day) - counts[Int(ware)]
    for _ in 0..counts[Int(ware)] { @move_oldest(who, ware, "held", to: "delivered") }
    if @short_set_at_home(who, ware) is some(short_set) { short_sets.push(short_set) }
    if left_behind == 0 { @choices[item_at(who, ware)].consent = none }
  }

  @diaries[Int(who)].trips[at] = Trip { ..trip, status: "shipped", closed_on: @today, short_sets }
}

// ## When it ships

pub fn Trip.is_open(self) -> Bool { @closed_on is none }

// Only the latest can be open.
pub fn Books.open_trip(self, who: Who) -> Trip? {
  trip = try @diaries[Int(who)].trips.last()
  if trip.is_open() { trip } else { none }
}

pub fn Books.add_trip(edit self, who: Who, reason: Str, status: Str, day: Int) {
  @diaries[Int(who)].trips.push(Trip { reason, status, day, made_on: @today })
}

pub fn Books.close_trip(edit self, who: Who, status: Str) {
  for edit trip in @diaries[Int(who)].trips {
    if trip.is_open() { trip = Trip { ..trip, status, closed_on: @today } }
  }
}

pub fn Books.ready_space(self, who: Who) -> Int {
  Ware.all.sum(ware => ware.space * @may_ship(who, ware))
}

pub fn Books.used_space(self) -> Int {
  @pieces.filter(piece => piece.state == "held").sum(piece => piece.ware.space)
}

fn Books.next_home_day(self, who: Who, last: Int) -> Int? {
  for day in @today + 1..=last {
    if @diaries[Int(who)].home_days.has(day) { return day }
  }

  none
}

// Only the planner notices that nothing is ready.
pub fn Books.review(edit self, who: Who, has_ready: Bool = true) {
  trip = @open_trip(who) else return
  is_home = @diaries[Int(who)].home_days.has(trip.day)
  if trip.day < @today {
    @close_trip(who, if trip.status == "proposed" { "expired" } else { "missed" })
  } else if trip.reason == "deadline" {
    if not @is_due(who) or not has_ready { return @close_trip(who, "withdrawn") }
    if is_home { return }
    day = @next_home_day(who, trip.made_on + 7) else (trip.made_on + 7)
    for edit each in @diaries[Int(who)].trips {
      if each.is_open() { each.day = day }
    }
  } else if not is_home
      or (trip.status == "proposed" and (@is_due(who) or not has_ready))
      or (@is_due(who) and trip.day > @today + 7) {
    @close_trip(who, "withdrawn")
  }
}

fn Books.day_to_ask(self, who: Who) -> Int? {
  wants_peace = @diaries[Int(who)].trips.any(trip => {
    trip.status is "declined" | "expired" and trip.closed_on is some(day) and @today < day + 7
  })

  if wants_peace or @open_trip(who) is not none or @ready_space(who) == 0 { return none }
  @next_home_day(who, min(@today + 14, @diaries[Int(who)].deadline + 7))
}

fn Books.was_let_down(self, who: Who) -> Bool {
  latest = @diaries[Int(who)].trips.last_where(trip => trip.status != "withdrawn") else return false
  latest.status == "missed"
}

// Whether the room will still be crowded after the next two weeks' deliveries.
fn Books.stays_crowded(self) -> Bool {
  leaving = Who.all.filter(who => @open_trip(who) is some(trip) and trip.day <= @today + 14)
  100 * (@used_space() - leaving.sum(who => @ready_space(who))) > 80 * @capacity
}

pub fn Books.plan(edit self) {
  for who in Who.all {
    @review(who, has_ready: @ready_space(who) > 0)
    is_all_here = Ware.all.all(ware => @count(who, ware, "on_order") == 0)
    if @is_due(who) and @open_trip(who) is none and @ready_space(who) > 0 {
      last_resort = if @diaries[Int(who)].home_days.has(@today) { @today } else { @today + 7 }
      @add_trip(who, "deadline", "booked", @next_home_day(who, @today + 7) else last_resort)
    } else if @today > who.wedding and is_all_here and @day_to_ask(who) is some(day) {
      @add_trip(who, "all_arrived", "proposed", day)
    } else if @was_let_down(who) and @day_to_ask(who) is some(day) {
      @add_trip(who, "rearranged", "proposed", day)
    }
  }

  while @stays_crowded() {
    offers = Who.all.filter_map(who => @day_to_ask(who).map(day => (who, day)))
    (who, day) = offers.min_by(((who, day)) => (-@ready_space(who), day)) else break
    @add_trip(who, "crowded", "proposed", day)
  }
}
