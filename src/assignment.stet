// Shares out one product's pieces among the items that are waiting for it.
import ./sets { Count, Tally, max_set_size }

// How many more sets an item has once it's given `share` pieces.
spec fn sets_finished(item: Tally, share: Int) -> Int {
  had = item.delivered + item.held
  (had + share) / item.set_size - had / item.set_size
}

spec fn all_finished(waiting: [Tally], shares: [Count]) -> Int {
  range_list(0, waiting.size).sum(at => sets_finished(waiting[at], shares.get(at) else 0))
}

// Nobody gets a piece that wasn't ordered for them, and no piece is given twice.
spec fn is_possible(waiting: [Tally], supply: Int, shares: [Count]) -> Bool {
  shares.size == waiting.size
    and shares.sum() <= supply
    and every at in 0..waiting.size { shares[at] <= waiting[at].on_order }
}

// No other way to share out the supply finishes more sets.
spec fn is_best(waiting: [Tally], supply: Int, shares: [Count]) -> Bool {
  every other: List<Count> {
    if is_possible(waiting, supply, other) {
      all_finished(waiting, other) <= all_finished(waiting, shares)
    }
  }
}

// Returns each item's share of `supply`. Where there's a tie, the earlier item wins.
pub fn assign(waiting: [Tally], supply: Size) -> List<Count> {
  claim is_possible(waiting, supply, result)
  claim is_best(waiting, supply, result)

  // Nothing is left over while somebody waits.
  claim result.sum() == supply or every at in 0..waiting.size { result[at] == waiting[at].on_order }

  var (shares, left, nearest) = finish_sets(waiting, supply)
  spec whole = shares
  if nearest is some(at) {
    // What's too little to finish the nearest set goes toward it.
    shares[at] += left
  } else {
    // The other pieces on order can't make a set until guests buy more.
    for at, item in waiting {
      invariant is_possible(waiting, supply, shares) and shares.sum() + left == supply
      invariant left == 0 or every i in 0..at { shares[i] == waiting[i].on_order }

      extra = min(left, item.on_order - shares[at])
      shares[at] += extra
      left -= extra
    }
  }

  proof more_finishes_no_fewer(waiting, whole, shares)
  shares
}

// Finishes the sets that lack fewest pieces first. Returns the shares, what's left, and the item
// whose set was next if the supply ran out.
fn finish_sets(waiting: [Tally], supply: Size) -> (List<Count>, Size, Size?) {
  claim is_possible(waiting, supply, result.0) and result.0.sum() + result.1 == supply
  claim is_best(waiting, supply, result.0)
  claim if result.2 is some(at) {
    at < waiting.size and result.0[at] + result.1 <= waiting[at].on_order
  }

  var shares = List.filled(waiting.size, Count(0)), left = supply
  for gap in 1..max_set_size + 1 {
    // Every set that lacked fewer than `gap` is finished, if it was all bought, and no other is.
    invariant every i in 0..waiting.size { is_cut_at(waiting[i], shares[i], gap - 1, gap) }

    for at, item in waiting {
      // A set that lacks just `gap` may be finished by now, but none that lacks more is.
      invariant every i in 0..waiting.size { is_cut_at(waiting[i], shares[i], gap, gap) }

      while item.lacking(shares[at]) == gap and shares[at] + gap <= item.on_order {
        invariant is_possible(waiting, supply, shares) and shares.sum() + left == supply

        // The earlier items have no more sets that lack this few.
        invariant every i in 0..at { is_cut_at(waiting[i], shares[i], gap, gap + 1) }

        if left < gap {
          proof cut_is_best(waiting, supply, shares, gap)
          return (shares, left, at)
        }

        shares[at] += gap
        left -= gap
      }
    }
  }

  proof all_done_is_best(waiting, supply, shares)
  (shares, left, none)
}

// ## Why that finishes the most sets
// An item's first set lacks no more than its later ones. So the sets that were finished each took
// at most some number of pieces, and those that weren't would each take at least as many.

spec fn lacks(item: Tally, share: Int) -> Int {
  item.set_size - (item.delivered + item.held + share) % item.set_size
}

// `share` is spent on sets that each took at most `taken` pieces. The item's next set would take at
// least `next`, or hasn't all been bought.
spec fn is_cut_at(item: Tally, share: Int, taken: Int, next: Int) -> Bool {
  is_whole = lacks(item, share) == item.set_size
  is_cheap = item.set_size <= taken or share == lacks(item, 0) <= taken
  (share == 0 or (is_whole and is_cheap))
    and (lacks(item, share) >= next or share + lacks(item, share) > item.on_order)
}

// If a set is worth `gap` pieces, no other share is worth more to this item, less what it takes.
proof fn cut_is_best_for_item(item: Tally, share: Count, other: Count, gap: Int) {
  require gap >= 1, is_cut_at(item, share, gap, gap), other <= item.on_order, share <= item.on_order
  claim gap * sets_finished(item, other) - other <= gap * sets_finished(item, share) - share
}

proof fn cut_beats(waiting: [Tally], shares: [Count], other: [Count], gap: Int, end: Int) {
  require gap >= 1,
    0 <= end <= waiting.size,
    shares.size == waiting.size,
    other.size == waiting.size
  require every i in 0..waiting.size { is_cut_at(waiting[i], shares[i], gap, gap) }
  require every i in 0..waiting.size { max(shares[i], other[i]) <= waiting[i].on_order }
  claim gap * range_list(0, end).sum(at => sets_finished(waiting[at], other.get(at) else 0))
      - other[..end].sum()
    <= gap * range_list(0, end).sum(at => sets_finished(waiting[at], shares.get(at) else 0))
      - shares[..end].sum()

  if end > 0 {
    cut_beats(waiting, shares, other, gap, end - 1)
    cut_is_best_for_item(waiting[end - 1], shares[end - 1], other[end - 1], gap)
  }
}

proof fn cut_is_best(waiting: [Tally], supply: Int, shares: [Count], gap: Int) {
  require is_possible(waiting, supply, shares), supply - shares.sum() < gap
  require every i in 0..waiting.size { is_cut_at(waiting[i], shares[i], gap, gap) }
  claim is_best(waiting, supply, shares)
  prove every other: List<Count> {
    if is_possible(waiting, supply, other) {
      all_finished(waiting, other) <= all_finished(waiting, shares)
    }
  } by {
    cut_beats(waiting, shares, other, gap, waiting.size)
  }
}

proof fn all_done_is_best(waiting: [Tally], supply: Int, shares: [Count]) {
  require is_possible(waiting, supply, shares)
  require every i in 0..waiting.size {
    shares[i] + lacks(waiting[i], shares[i]) > waiting[i].on_order
  }

  claim is_best(waiting, supply, shares)
}

proof fn more_finishes_no_fewer(waiting: [Tally], fewer: [Count], more: [Count]) {
  require fewer.size == waiting.size, more.size == waiting.size
  require every i in 0..waiting.size { fewer[i] <= more[i] }
  claim all_finished(waiting, fewer) <= all_finished(waiting, more)
}
