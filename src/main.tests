// Runs random days in the store through the server, beside a plain record of what the brief says
// should have happened. The record calls none of the server's code, and has to stay that way.
import json { Json }
import keys { KeyChecks }
import time
import server/scenarios
import ./scene { Pair, arrive, new_couple, new_product, stock_of, with_server }

with scenarios
with Keys, KeyChecks = scene.fake_keys()

// Days count from 2027-03-01. The deadlines aren't in the order of the ids, and two of them tie.
table Who | wedding: Int | deadline: Int {
  ann     | -5           | 24
  bo      | 2            | 12
  cy      | 20           | 24
}

fn date(day: Int) -> Text { "{time.Date.from_day_number(20_878 + day)}" }
expect date(0) == "2027-03-01"

table Ware | cents: Int {
  plate    | 700
  glass    | 300
}

type Few = Int where 1 <= it <= 4

type Action =
  | buy(Who, Ware, Few)
  | arrive(Ware, Few)
  | smash(Who, u8)
  | refund(Who, u8)
  | exchange(Who, u8)
  | choose_size(Who, Ware, Few)
  | consent(Who, Ware, Few)
  | ship(Who)

type Actions = List<Action> where it.size <= 25

data Piece { who: Who, ware: Ware, giver: Text, state: Text = "on_order" }
data Choice { set_size: Int = 3, consent: Int? = none }

// A piece's id is one more than its position.
data Books {
  pieces: List<Piece> = [],
  choices: [Choice; 6] = [Choice {}; 6],
  arrived: [Int; 2] = [0; 2],
  broken: [Int; 2] = [0; 2],
  credit: [Int; 3] = [0; 3],
}

fn item_at(who: Who, ware: Ware) -> Int { 2 * Int(who) + Int(ware) }

fn Books.count(self, who: Who, ware: Ware, state: Str) -> Int {
  @pieces.count(piece => piece.who == who and piece.ware == ware and piece.state == state)
}

fn Books.pick(self, who: Who, choice: u8) -> Int {
  own = List.filled_by(@pieces.size, at => at).filter(at => @pieces[at].who == who)
  own[Int(choice) % own.size]
}

fn Books.spare(self, ware: Ware) -> Int {
  placed = @pieces.count(piece => piece.ware == ware and piece.state is "held" | "delivered")
  @arrived[Int(ware)] - @broken[Int(ware)] - placed
}

// The next piece goes to the couple for whom this is least.
fn Books.place_in_line(self, who: Who, ware: Ware) -> (Int, Int) {
  set_size = @choices[item_at(who, ware)].set_size
  lacking = set_size - (@count(who, ware, "held") + @count(who, ware, "delivered")) % set_size
  is_all_bought = lacking <= @count(who, ware, "on_order")
  (if is_all_bought { lacking } else { Int.max_value() }, who.deadline)
}

// Gives out the spares one at a time, and returns who got each.
fn Books.share_out(edit self, ware: Ware) -> List<Who> {
  var served = List<Who>()
  while @spare(ware) > 0 {
    waiting = Who.all.filter(who => @count(who, ware, "on_order") > 0)
    next = waiting.min_by(who => @place_in_line(who, ware)) else break
    @move_oldest(next, ware, "on_order", to: "held")
    served.push(next)
  }

  served
}

fn Books.move_oldest(edit self, who: Who, ware: Ware, state: Str, to: Str) {
  at = @pieces.find_where(piece => piece.who == who and piece.ware == ware and piece.state == state)
  @pieces[at else panic("it was counted")].state = to
}

data Shelved is Json { registry_id: Int, item_id: Int, quantity: Int }

// Staff put the pieces where the reply says, so that has to be right too.
fn Books.arrive(edit self, ware: Ware, quantity: Int) {
  reply = arrive(Int(ware) + 1, quantity)
  @arrived[Int(ware)] += quantity
  served = @share_out(ware)
  expect reply.status() == 201 and reply.int_at("spare") == @spare(ware)
  expect json.decode<List<Shelved>>(reply.json_at("assigned")).sorted_by(each => each.item_id)
    == Who.all.filter(who => served.has(who)).map(who => Shelved {
      registry_id: Int(who) + 1,
      item_id: item_at(who, ware) + 1,
      quantity: served.count(each => each == who),
    })
}

// The most that can go without leaving part of a set that the couple didn't agree to.
fn Books.may_ship(self, who: Who, ware: Ware) -> Int {
  choice = @choices[item_at(who, ware)]
  for count in reverse 1..=@count(who, ware, "held") {
    part = (@count(who, ware, "delivered") + count) % choice.set_size
    if part == 0 or (choice.consent is some(fewest) and part >= fewest) { return count }
  }

  0
}

fn Books.ship(edit self, who: Who, couple: Pair) {
  counts = Ware.all.map(ware => @may_ship(who, ware))
  booked = couple.book("2027-03-01")
  expect booked.status() == if counts.sum() > 0 { 201 } else { 409 }
  if counts.sum() == 0 { return }

  expect couple.ship(booked.int_at("id")).status() == 200
  for ware in Ware.all {
    if counts[Int(ware)] > 0 { @choices[item_at(who, ware)].consent = none }
    for _ in 0..counts[Int(ware)] { @move_oldest(who, ware, "held", to: "delivered") }
  }
}

// Refunds or exchanges a piece.
fn Books.give_up(edit self, who: Who, couple: Pair, at: Int, is_exchange: Bool) {
  piece = copy @pieces[at]
  other: Ware = if piece.ware == :plate { :glass } else { :plate }
  reply = if is_exchange {
    couple.exchange([at + 1], item_at(who, other) + 1)
  } else {
    couple.amend("refunds", [at + 1])
  }

  is_open = piece.state is "on_order" | "held"
  expect reply.status() == if is_open { 201 } else { 409 }
  if not is_open { return }

  @pieces[at].state = if is_exchange { "exchanged" } else { "refunded" }
  @credit[Int(who)] += piece.ware.cents
  if is_exchange {
    @pieces.push(Piece { who, ware: other, giver: piece.giver })
    @credit[Int(who)] -= other.cents
  }
}

fn Books.act(edit self, couples: [Pair], action: Action) {
  match action {
    :buy(who, ware, quantity) => {
      giver = "Guest {@pieces.size}"
      expect couples[Int(who)].buy(item_at(who, ware) + 1, quantity, giver).status() == 201
      for _ in 0..quantity { @pieces.push(Piece { who, ware, giver }) }
    }
    :arrive(ware, quantity) => @arrive(ware, quantity)
    :smash(who, choice) => {
      at = @pick(who, choice)
      is_held = @pieces[at].state == "held"
      expect couples[Int(who)].amend("breakages", [at + 1]).status()
        == if is_held { 201 } else { 409 }
      if is_held {
        @pieces[at].state = "on_order"
        @broken[Int(@pieces[at].ware)] += 1
      }
    }
    :refund(who, choice) => @give_up(who, couples[Int(who)], @pick(who, choice), is_exchange: false)
    :exchange(who, choice) =>
      @give_up(who, couples[Int(who)], @pick(who, choice), is_exchange: true)
    :choose_size(who, ware, set_size) => {
      at = item_at(who, ware)
      body = json.object().put("set_size", set_size).finish()
      expect couples[Int(who)].patch("/items/{at + 1}", body).status() == 200
      if set_size != @choices[at].set_size { @choices[at] = Choice { set_size } }
    }
    :consent(who, ware, fewest) => {
      at = item_at(who, ware)
      is_short = fewest < @choices[at].set_size
      expect couples[Int(who)].consent(at + 1, fewest).status() == if is_short { 200 } else { 400 }
      if is_short { @choices[at].consent = fewest }
    }
    :ship(who) => @ship(who, couples[Int(who)])
  }

  for ware in Ware.all { _ = @share_out(ware) }
}

data Listed is Json { id: Int, item_id: Int, giver: Text, state: Text }

fn Books.compare(self, couples: [Pair]) {
  for who in Who.all {
    listed = json.decode<List<Listed>>(couples[Int(who)].get("/pieces").json_at("items"))
    expect listed.size == @pieces.count(piece => piece.who == who)
    for shown in listed {
      piece = @pieces[shown.id - 1]
      expect (shown.item_id, shown.giver, shown.state)
        == (item_at(who, piece.ware) + 1, piece.giver, piece.state)
    }

    expect couples[Int(who)].credit() == @credit[Int(who)]
  }

  for ware in Ware.all {
    spare = stock_of(Int(ware) + 1).int_at("spare")
    expect spare == @spare(ware)
    expect spare == 0 or Who.all.all(who => @count(who, ware, "on_order") == 0)
  }
}

test "the server agrees with a plain record of the pieces" (actions: Actions) {
  set_time_limit(5m)
  with_server(() => {
    products = Ware.all.map(ware => new_product(ware.name, price_cents: ware.cents))
    couples = Who.all.map(who => new_couple(who.name, date(who.wedding), date(who.deadline)))
    for couple in couples {
      for product_id in products { _ = couple.want(product_id, 1000, set_size: 3) }
      _ = couple.be_home(["2027-03-01"])
    }

    var books = Books {}
    opening: List<Action> = [
      :buy(:ann, :plate, 4),
      :buy(:bo, :plate, 4),
      :buy(:bo, :glass, 2),
      :buy(:cy, :plate, 3),
      :buy(:cy, :glass, 4),
      :arrive(:plate, 4),
      :arrive(:glass, 1),
    ]
    for action in opening + actions + [:arrive(:plate, 3), :ship(:ann), :ship(:bo), :ship(:cy)] {
      books.act(couples, action)
      books.compare(couples)
    }
  })
}
