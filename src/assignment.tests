fn item(set_size: sets.SetSize, on_order: Count, held: Count = 0, delivered: Count = 0) -> Tally {
  Tally { set_size, on_order, held, delivered }
}

test "two sets that are nearly done come before an earlier order" {
  expect assign([item(4, 4), item(4, 1, held: 3), item(8, 2, held: 6)], 4) == [1, 1, 2]
}

test "a set is finished at home too" {
  expect assign([item(4, 4), item(8, 2, delivered: 6)], 2) == [0, 2]
}

test "a set that guests haven't bought all of waits for one that they have" {
  expect assign([item(4, 1, held: 2), item(6, 6)], 5) == [0, 5]
  expect assign([item(4, 1, held: 2), item(6, 6)], 9) == [1, 6]
}

test "a tie goes to the earlier item" { expect assign([item(2, 2), item(2, 2)], 3) == [2, 1] }

test "there may be nothing to give, or nobody waiting" {
  expect assign([item(2, 2)], 0) == [0]
  expect assign([], 5).is_empty()
}
