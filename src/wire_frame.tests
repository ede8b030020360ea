fn read_by(known: [Size], take counts: Counts) -> List<Size> {
  WireFrame { from: 0, to: 1, counts, body: :question }.expand(known).restarts
}

test "a receiver reads any counts that aren't agreed as they were sent" {
  expect read_by([0, 1, 2], :full([3, 0, 0])) == [3, 0, 0]
  expect read_by([0, 1, 2], :sparse([3, 0, 0])) == [3, 0, 0]
  expect read_by([0, 1, 2], :zero) == [0, 0, 0]
}

test "agreed counts are the receiver's own, until it hears of another restart" {
  expect read_by([0, 1, 2], :agreed(3, receiver: 1)) == [0, 1, 2]
  expect read_by([1, 1, 2], :agreed(3, receiver: 1)) == [0, 0, 0]
}

test "a receiver that has restarted isn't fooled by having the same total" {
  // It had [0, 1, 2], but its flash only had one of controller 2's restarts.
  expect read_by([0, 2, 1], :agreed(3, receiver: 1)) == [0, 0, 0]
}
