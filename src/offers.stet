// Prices a couple's short sets, advises which to finish and which to trade, and says when they may.
import json { Json }
import sql { Row }
import time { Date }
import ./access { Registry }
import ./catalog { Price }
import ./sets { Count, SetSize }

// One item of a registry. `trade_ids` are the pieces that trading its short set would give up, or
// as many of those as are undelivered, and `paid_cents` is what was paid for them.
pub data Line is Row {
  item_id: Int,
  product_id: Int,
  wanted: Count,
  set_size: SetSize,
  bought: Count,
  price_cents: Price,
  trade_ids: List<Int>,
  paid_cents: Size,
}

// Returns how many pieces are in its short set, which is 0 if it has none.
fn Line.odd(self) -> Count { @bought % @set_size }

pub fn Line.lacks(self) -> SetSize { @set_size - @odd() }

pub fn Line.finishing_price(self) -> Price { @price_cents - @price_cents / 10 }

pub fn Line.cost_cents(self) -> Size { @lacks() * @finishing_price() }

// Returns none if it can't be traded.
pub fn Line.trade_cents(self) -> Size? {
  if @trade_ids.size == @odd() { @paid_cents } else { none }
}

// ## Advice

pub type Advice = finish | trade | keep
pub Advice is Json

pub data Advised { line: Line, advice: Advice }

// Returns advice for each item that has a short set, in item order.
pub fn advise(lines: [Line], credit_cents: Int) -> List<Advised> {
  ranked = lines.filter(line => line.odd() > 0).sorted_by(line => (-line.fullness(), line.item_id))
  advise_ranked(ranked, credit_cents).sorted_by(each => each.line.item_id)
}

// Two different fractions of sets are over a 10,000th apart, so rounding never makes them tie.
fn Line.fullness(self) -> Int { @odd() * sets.max_set_size * sets.max_set_size / @set_size }

fn advise_ranked(ranked: [Line], credit_cents: Int) -> List<Advised> {
  var advised = ranked.map(line => Advised { line, advice: :keep })
  var left = credit_cents, below = ranked.sum(line => line.trade_cents() else 0)
  var last_chosen: Size? = none
  for at, line in ranked {
    below -= line.trade_cents() else 0
    if line.cost_cents() <= left + below {
      advised[at].advice = :finish
      left -= line.cost_cents()
      last_chosen = at
    }
  }

  // A couple in debt aren't told to trade unless that finishes something.
  last = last_chosen else return advised
  for at in reverse last + 1..ranked.size {
    if left >= 0 { break }
    left += ranked[at].trade_cents() else continue
    advised[at].advice = :trade
  }

  advised
}

// ## Finishing

// What a couple ask for. Each of their items is in one of the lists, which are in item order.
// `net_cents` is what they expect the costs less the trades to come to.
pub data Deal { finished: List<Line>, traded: List<Line>, kept: List<Line>, net_cents: Int }

pub fn Line.wanted_if_finished(self) -> Size { max(@wanted, @bought + @lacks()) }

// It's just what's still bought, so that guests don't start the set again.
pub fn Line.wanted_if_traded(self) -> Count { @bought - @odd() }

pub type Refusal =
  | not_married
  | past_deadline
  | no_short_set
  | settled
  | too_many_pieces
  | price_changed
  | not_enough_credit

pub fn refusal(deal: Deal, credit_cents: Int, registry: Registry, today: Date) -> Refusal? {
  if today <= registry.wedding_on { return :not_married }
  if registry.is_due(today) { return :past_deadline }
  if deal.finished.any(line => line.odd() == 0) or deal.traded.any(line => line.odd() == 0) {
    return :no_short_set
  }

  if deal.traded.any(line => line.trade_cents() is none) { return :settled }

  wanted = deal.finished.sum(line => line.wanted_if_finished())
    + deal.traded.sum(line => line.wanted_if_traded())
    + deal.kept.sum(line => line.wanted)
  if wanted > sets.max_pieces
      or deal.finished.any(line => line.wanted_if_finished() > sets.max_wanted) {
    return :too_many_pieces
  }

  net_cents =
    deal.finished.sum(line => line.cost_cents()) - deal.traded.sum(line => line.paid_cents)
  if deal.net_cents != net_cents { return :price_changed }
  if net_cents > credit_cents { return :not_enough_credit }
  none
}
