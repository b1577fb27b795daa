// Prices a couple's short sets, and advises which to finish and which to trade.
import json { Json }
import sql { Row }
import ./catalog { Price }
import ./sets { Count, SetSize }

// One item of a registry. `trade_ids` are the pieces that trading its short set would give up, or
// as many of those as are undelivered, and `paid_cents` is what was paid for them.
pub data Line is Row {
  item_id: Int,
  wanted: Count,
  set_size: SetSize,
  bought: Count,
  price_cents: Price,
  trade_ids: List<Int>,
  paid_cents: Size,
}

// Returns how many pieces are in its short set, which is 0 if it has none.
fn Line.odd(self) -> Count { @bought % @set_size }

pub fn Line.lacks(self) -> SetSize { @set_size - @odd() }

pub fn Line.finishing_price(self) -> Price { @price_cents - @price_cents / 10 }

pub fn Line.cost_cents(self) -> Size { @lacks() * @finishing_price() }

// Returns none if it can't be traded.
pub fn Line.trade_cents(self) -> Size? {
  if @trade_ids.size == @odd() { @paid_cents } else { none }
}

// ## Advice

pub type Advice = finish | trade | keep
pub Advice is Json

pub data Advised { line: Line, advice: Advice }

// Returns advice for each item that has a short set, in item order.
pub fn advise(lines: [Line], credit_cents: Int) -> List<Advised> {
  ranked = lines.filter(line => line.odd() > 0).sorted_by(line => (-line.fullness(), line.item_id))
  advise_ranked(ranked, credit_cents).sorted_by(each => each.line.item_id)
}

// Two different fractions of sets are over a 10,000th apart, so rounding never makes them tie.
fn Line.fullness(self) -> Int { @odd() * sets.max_set_size * sets.max_set_size / @set_size }

fn advise_ranked(ranked: [Line], credit_cents: Int) -> List<Advised> {
  var advised = ranked.map(line => Advised { line, advice: :keep })
  var left = credit_cents, below = ranked.sum(line => line.trade_cents() else 0)
  var last_chosen: Size? = none
  for at, line in ranked {
    below -= line.trade_cents() else 0
    if line.cost_cents() <= left + below {
      advised[at].advice = :finish
      left -= line.cost_cents()
      last_chosen = at
    }
  }

  // A couple in debt aren't told to trade unless that finishes something.
  last = last_chosen else return advised
  for at in reverse last + 1..ranked.size {
    if left >= 0 { break }
    left += ranked[at].trade_cents() else continue
    advised[at].advice = :trade
  }

  advised
}
