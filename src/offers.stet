// Prices a couple's short sets, advises which to finish and which to trade, and says when they may.
import json { Json }
import sql { Row }
import time { Date }
import ./access { Registry }
import ./catalog { Price }
import ./sets { Count, SetSize }

// One item of a registry. `trade_ids` are the pieces that trading its short set would give up, or
// as many of those as are undelivered, and `paid_cents` is what was paid for them.
pub data Line is Row {
  item_id: Int,
  product_id: Int,
  wanted: Count,
  set_size: SetSize,
  bought: Count,
  price_cents: Price,
  trade_ids: List<Int>,
  paid_cents: Size,
}

// Returns how many pieces are in its short set, which is 0 if it has none.
fn Line.odd(self) -> Count { @bought % @set_size }

pub fn Line.lacks(self) -> SetSize { @set_size - @odd() }

pub fn Line.finishing_price(self) -> Price { @price_cents - @price_cents / 10 }

pub fn Line.cost_cents(self) -> Size {
  claim result == exact_cost(self)

  @lacks() * @finishing_price()
}

// Returns none if it can't be traded.
pub fn Line.trade_cents(self) -> Size? {
  if @trade_ids.size == @odd() { @paid_cents } else { none }
}

// The claims work these out for themselves, so that a slip above can't change both.
spec fn left_over(line: Line) -> Int { line.bought % line.set_size }
spec fn can_trade(line: Line) -> Bool { line.trade_ids.size == left_over(line) }

spec fn exact_cost(line: Line) -> Int {
  (line.set_size - left_over(line)) * (line.price_cents - line.price_cents / 10)
}

// ## Advice

pub type Advice = finish | trade | keep
pub Advice is Json

pub data Advised { line: Line, advice: Advice }

// What following it adds to the credit.
spec fn gain(advised: Advised) -> Int {
  match advised.advice {
    :finish => -exact_cost(advised.line)
    :trade => advised.line.paid_cents
    :keep => 0
  }
}

spec fn finishes_any(offer: [Advised]) -> Bool {
  any each in offer { each.advice == :finish }
}

spec fn can_be_paid_for(offer: [Advised], credit_cents: Int) -> Bool {
  (not finishes_any(offer) or credit_cents + offer.sum(gain) >= 0) and every each in offer {
    each.advice != :trade or (can_trade(each.line) and finishes_any(offer))
  }
}

spec fn is_fuller(one: Line, other: Line) -> Bool {
  left_over(one) * other.set_size > left_over(other) * one.set_size
}

spec fn spares_fuller_sets(offer: [Advised]) -> Bool {
  every traded in offer {
    every finished in offer {
      if traded.advice == :trade and finished.advice == :finish {
        not is_fuller(traded.line, finished.line)
      }
    }
  }
}

// Returns advice for each item that has a short set, in item order.
pub fn advise(lines: [Line], credit_cents: Int) -> List<Advised> {
  claim result.size == lines.count(line => left_over(line) > 0)
  claim every each in result { lines.has(each.line) and left_over(each.line) > 0 }
  claim can_be_paid_for(result, credit_cents)
  claim spares_fuller_sets(result)

  // Something is finished if the credit alone would pay for any set.
  claim every each in result { exact_cost(each.line) > credit_cents or finishes_any(result) }

  ranked = lines.filter(line => line.odd() > 0).sorted_by(line => (-line.fullness(), line.item_id))
  advised = advise_ranked(ranked, credit_cents)
  prove every i in 0..ranked.size {
    every j in 0..i { not is_fuller(ranked[i], ranked[j]) }
  } by {
    fuller_ranks_higher(ranked[i], ranked[j])
  }

  prove spares_fuller_sets(advised)
  advised.sorted_by(each => each.line.item_id)
}

// Two different fractions of sets are over a 10,000th apart, so rounding never makes them tie.
fn Line.fullness(self) -> Int { @odd() * sets.max_set_size * sets.max_set_size / @set_size }

// What trading all that can be traded of these would bring.
spec fn worth(lines: [Line]) -> Int {
  lines.sum(line => if can_trade(line) { line.paid_cents } else { 0 })
}

proof fn fuller_ranks_higher(one: Line, other: Line) {
  claim if is_fuller(one, other) { one.fullness() > other.fullness() }
}

fn advise_ranked(ranked: [Line], credit_cents: Int) -> List<Advised> {
  claim result.size == ranked.size and every at in 0..ranked.size { result[at].line == ranked[at] }
  claim can_be_paid_for(result, credit_cents)
  claim every i in 0..result.size {
    every j in 0..result.size {
      result[i].advice != :trade or result[j].advice != :finish or j < i
    }
  }

  claim every line in ranked { exact_cost(line) > credit_cents or finishes_any(result) }

  var advised = ranked.map(line => Advised { line, advice: :keep })
  var left = credit_cents, below = ranked.sum(line => line.trade_cents() else 0)
  var last_chosen: Size? = none
  for at, line in ranked {
    invariant advised.size == ranked.size
      and every i in 0..ranked.size { advised[i].line == ranked[i] }
    invariant left == credit_cents + advised.sum(gain) and below == worth(ranked[at..])
    invariant every i in 0..ranked.size {
      advised[i].advice == :keep
        or (advised[i].advice == :finish and last_chosen is some(last) and i <= last)
    }

    invariant if last_chosen is some(last) {
      last < at and advised[last].advice == :finish and left + worth(ranked[last + 1..]) >= 0
    } else {
      left == credit_cents and every i in 0..at { exact_cost(ranked[i]) > credit_cents }
    }

    below -= line.trade_cents() else 0
    if line.cost_cents() <= left + below {
      advised[at].advice = :finish
      left -= line.cost_cents()
      last_chosen = at
    }
  }

  // A couple in debt aren't told to trade unless that finishes something.
  last = last_chosen else return advised
  for at in reverse last + 1..ranked.size {
    invariant advised.size == ranked.size
      and every i in 0..ranked.size { advised[i].line == ranked[i] }
    invariant left == credit_cents + advised.sum(gain) and left + worth(ranked[last + 1..at]) >= 0
    invariant advised[last].advice == :finish
    invariant every i in 0..ranked.size {
      match advised[i].advice {
        :finish => i <= last
        :trade => i >= at and can_trade(ranked[i])
        :keep => true
      }
    }

    if left >= 0 { break }
    left += ranked[at].trade_cents() else continue
    advised[at].advice = :trade
  }

  advised
}

// ## Finishing

// What a couple ask for. Each of their items is in one of the lists, which are in item order.
// `net_cents` is what they expect the costs less the trades to come to.
pub data Deal { finished: List<Line>, traded: List<Line>, kept: List<Line>, net_cents: Int }

pub fn Line.wanted_if_finished(self) -> Size { max(@wanted, @bought + @lacks()) }

// It's just what's still bought, so that guests don't start the set again.
pub fn Line.wanted_if_traded(self) -> Count {
  claim result % @set_size == 0 and 0 <= @bought - result < @set_size

  @bought - @odd()
}

pub type Refusal =
  | not_married
  | past_deadline
  | no_short_set
  | settled
  | too_many_pieces
  | price_changed
  | not_enough_credit

spec fn exact_net(deal: Deal) -> Int {
  deal.finished.sum(exact_cost) - deal.traded.sum(line => line.paid_cents)
}

spec fn wanted_whole(line: Line) -> Int {
  max(line.wanted, line.bought - left_over(line) + line.set_size)
}

spec fn is_within_limits(deal: Deal) -> Bool {
  deal.finished.sum(wanted_whole)
        + deal.traded.sum(line => line.bought - left_over(line))
        + deal.kept.sum(line => line.wanted)
      <= 20_000
    and every line in deal.finished { wanted_whole(line) <= 1000 }
}

pub fn refusal(deal: Deal, credit_cents: Int, registry: Registry, today: Date) -> Refusal? {
  claim (result is none)
    == (registry.wedding_on < today < registry.deadline_on
      and deal.finished.all(line => left_over(line) > 0)
      and deal.traded.all(line => left_over(line) > 0 and can_trade(line))
      and is_within_limits(deal)
      and deal.net_cents == exact_net(deal) <= credit_cents)

  // A couple aren't left in debt, or with part of a set that they named.
  claim if result is none {
    credit_cents
          - deal.finished.sum(line => line.lacks() * line.finishing_price())
          + deal.traded.sum(line => line.paid_cents)
        >= 0
      and deal.finished.all(line => (line.bought + line.lacks()) % line.set_size == 0)
      and deal.traded.all(line => (line.bought - line.trade_ids.size) % line.set_size == 0)
  }

  if today <= registry.wedding_on { return :not_married }
  if registry.is_due_on(today) { return :past_deadline }
  if deal.finished.any(line => line.odd() == 0) or deal.traded.any(line => line.odd() == 0) {
    return :no_short_set
  }

  if deal.traded.any(line => line.trade_cents() is none) { return :settled }

  wanted = deal.finished.sum(line => line.wanted_if_finished())
    + deal.traded.sum(line => line.wanted_if_traded())
    + deal.kept.sum(line => line.wanted)
  if wanted > sets.max_pieces
      or deal.finished.any(line => line.wanted_if_finished() > sets.max_wanted) {
    return :too_many_pieces
  }

  net_cents =
    deal.finished.sum(line => line.cost_cents()) - deal.traded.sum(line => line.paid_cents)
  if deal.net_cents != net_cents { return :price_changed }
  if net_cents > credit_cents { return :not_enough_credit }
  none
}
