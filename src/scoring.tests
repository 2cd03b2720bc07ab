test "the middle is the median, in whatever order the estimates come" {
  expect middle([70]) == 70
  expect middle([100, 10, 20]) == 20
  expect middle([65, 0, 100, 60]) == 62.5
  expect middle([50, 50, 0, 50]) == 50
}

test "a revision to zero counts" {
  expect standing(40, 0) == 0
  expect standing(40, none) == 40
}

test "the pass mark is rounded up once, after the questions are added" {
  // Rounding each of these up would give 3, and rounding the sum to the nearest point would give 1.
  questions = List.filled(3, Weighted { points: 1, middle: 40 })
  expect exact_total(questions) == 1.2
  expect pass_mark(questions) == 2
}

test "a whole sum stays as it is, and the least bit more goes up" {
  // In floating point, 100 * 0.07 is a little over 7.
  whole = Weighted { points: 100, middle: 7 }
  expect pass_mark([whole]) == 7
  expect pass_mark([whole, Weighted { points: 1, middle: 0.5 }]) == 8
}

test "the pass mark can be nothing, or all that the paper is worth" {
  expect pass_mark([]) == 0
  expect pass_mark([Weighted { points: 1_000, middle: 0 }]) == 0
  expect pass_mark([Weighted { points: 1_000, middle: 100 }]) == 1_000
}

test "a judge's own mark is rounded up once too" {
  expect own_mark(List.filled(3, Estimated { points: 1, count: 40 })) == 2
  expect own_mark([Estimated { points: 100, count: 7 }]) == 7
}

test "a split panel disagrees more than one with a stray estimate" {
  expect disagreement([30, 70, 30, 70]) == 20
  expect disagreement([50, 50, 100, 50]) == 12.5
  expect disagreement([10, 20, 30]) == 6.7
  expect disagreement([45]) == 0
}
