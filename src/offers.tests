// All of it was bought at today's price.
fn line(item_id: Int, bought: Count, set_size: SetSize, price_cents: Price) -> Line {
  odd = bought % set_size
  Line {
    item_id,
    product_id: item_id,
    wanted: bought,
    set_size,
    bought,
    price_cents,
    trade_ids: List.filled_by(odd, at => at),
    paid_cents: odd * price_cents,
  }
}

// One piece of its short set has gone home.
fn delivered(line: Line) -> Line {
  trade_ids = line.trade_ids.filter(id => id != 0)
  Line { ..line, trade_ids, paid_cents: trade_ids.size * line.price_cents }
}

fn advice(lines: [Line], credit_cents: Int = 0) -> List<Advice> {
  advise(lines, credit_cents).map(each => each.advice)
}

test "the tenth that's taken off is rounded down" {
  (price, finishing) = each((0, 0), (9, 9), (10, 9), (1255, 1130), (1259, 1134))
  expect line(1, 1, 2, price).finishing_price() == finishing
}

test "a set that can't be paid for doesn't stop an emptier one, and isn't traded for it" {
  expect advice([line(1, 7, 8, 20_000), line(2, 5, 6, 1255), line(3, 3, 8, 1200)])
    == [:keep, :finish, :trade]
}

test "sets that are as full go in item order" {
  expect advice([line(1, 3, 6, 1000), line(2, 4, 8, 1000)]) == [:finish, :trade]
  expect advice([line(2, 3, 6, 1000), line(1, 4, 8, 1000)], 600) == [:finish, :trade]
}

test "the closest fractions are told apart" {
  expect advice([line(1, 98, 99, 1000), line(2, 99, 100, 1000)]) == [:trade, :finish]
}

test "a set that's partly delivered is skipped when trading, and can be finished" {
  (plates, bowls, cups) = (line(1, 7, 8, 1000), line(2, 2, 4, 1000), line(3, 1, 4, 1000))
  expect advice([plates, bowls, delivered(cups)]) == [:finish, :trade, :keep]
  expect advice([delivered(plates), bowls, cups]) == [:finish, :keep, :trade]
}

test "whole sets aren't in the offer, and a debt alone isn't a reason to trade" {
  expect advice([]) == [] and advice([line(1, 0, 4, 1000), line(2, 8, 4, 1000)], 9000) == []
  expect advice([line(1, 3, 4, 1000), line(2, 1, 4, 1000)], -500) == [:keep, :keep]
}

// Small numbers, so that there are ties, and credit that's just enough.
type Small = Int where 0 <= it <= 12
data Drawn { bought: Small, size: Small, price: Small, is_delivered: Bool }
type Draws = List<Drawn> where it.size <= 8
type Credit = Int where -60 <= it <= 120

// The ticket's words, followed slowly.
fn plain_advice(lines: [Line], credit_cents: Int) -> List<Advice> {
  short = lines.filter(each => each.bought % each.set_size != 0)
  var finished = List<Line>(), traded = List<Line>(), ranked = copy short
  ranked.sort_with(
    (a, b) => a.bought % a.set_size * b.set_size > b.bought % b.set_size * a.set_size
  )
  for at, candidate in ranked {
    if credit_after(credit_cents, finished + [candidate], ranked[at + 1..]) >= 0 {
      finished.push(candidate)
    }
  }

  for candidate in ranked.reversed() {
    if finished.is_empty() or credit_after(credit_cents, finished, traded) >= 0 { break }
    if has_all_in_store(candidate) { traded.push(candidate) }
  }

  short.map(each => if traded.has(each) {
    :trade
  } else if finished.has(each) {
    :finish
  } else {
    :keep
  })
}

fn has_all_in_store(line: Line) -> Bool { line.trade_ids.has(0) }

fn credit_after(credit_cents: Int, finished: [Line], traded: [Line]) -> Int {
  credit_cents
    + traded.filter(has_all_in_store).sum(each => each.paid_cents)
    - finished.sum(each => {
      (each.set_size - each.bought % each.set_size) * (each.price_cents - each.price_cents / 10)
    })
}

test "the advice is what a plain version gives" (drawn: Draws, credit_cents: Credit) {
  lines = List.filled_by(drawn.size, at => {
    made = line(at + 1, drawn[at].bought, drawn[at].size + 1, drawn[at].price)
    if drawn[at].is_delivered { delivered(made) } else { made }
  })

  expect advice(lines, credit_cents) == plain_advice(lines, credit_cents)
}
