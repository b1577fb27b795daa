fn plates(held: Count, delivered: Count = 0) -> Tally {
  Tally { set_size: 8, on_order: 0, held, delivered }
}

test "only complete sets are ready" {
  expect ready(plates(7), none, is_due: false) == 0
  expect ready(plates(19), none, is_due: false) == 16
}

test "pieces that finish a set at home are ready" {
  expect ready(plates(1, delivered: 6), none, is_due: false) == 0
  expect ready(plates(3, delivered: 6), none, is_due: false) == 2
}

test "consent covers a short set, but not a shorter one" {
  expect ready(plates(14), 6, is_due: false) == 14
  expect ready(plates(13), 6, is_due: false) == 8
}

test "everything is ready at the deadline" { expect ready(plates(1), none, is_due: true) == 1 }
