expect passing([10] + List.filled(15, 9), 10) == Passing { mark: 10, count: 1, share: 6.3 }
expect passing([0, 1, 2], 2).share == 33.3 and passing([0, 1, 2], 1).share == 66.7

fn nearby_marks(mark: Int, worth: Int) -> List<Int> {
  scores = Scores { sat: [1], absent: 0, entered: Moment.epoch() }
  marks = Marks { pass_mark: mark, first_pass_mark: mark, own_marks: [], worth }
  work_out(scores, marks).nearby.map(it => it.mark)
}

test "the nearby marks stop at 0 and at the paper's worth" {
  expect nearby_marks(1, 20) == [0, 1, 2, 3, 4]
  expect nearby_marks(20, 20) == [17, 18, 19, 20]
  expect nearby_marks(1, 1) == [0, 1]
}

test "a paper of 1,000 points has bars of 50 scores, which part at the mark" {
  chart = bars([0, 486, 487, 536, 537, 1_000], 487, 1_000)
  expect chart.size == 21
  expect chart.filter(it => it.count > 0).map(it => "{it.lowest}-{it.highest}: {it.count}")
    == ["0-36: 1", "437-486: 1", "487-536: 2", "537-586: 1", "987-1000: 1"]
}
