// These are all about controller 0.
fn Shorthand.hear(edit self, from: Id, restarts: [Size], known: [Size]) {
  @note(Frame { from, to: 0, restarts, body: :question }, known)
}

fn Shorthand.counts_for(self, to: Id, restarts: [Size]) -> Counts {
  @shorten(Frame { from: 0, to, restarts, body: :question }).counts
}

test "no counts are sent before the first restart, even to a peer that hasn't been heard from" {
  expect Shorthand.new().counts_for(1, [0, 0, 0]) == :zero
}

test "the counts go in full to each peer until it has sent the same ones" {
  var shorthand = Shorthand.new()
  shorthand.hear(1, [0, 1, 2], known: [0, 1, 2])
  shorthand.hear(2, [0, 0, 2], known: [0, 1, 2])
  expect shorthand.counts_for(1, [0, 1, 2]) == :agreed(3, receiver: 1)
  expect shorthand.counts_for(2, [0, 1, 2]) == :full([0, 1, 2])
}

test "a late frame doesn't undo an agreement" {
  var shorthand = Shorthand.new()
  shorthand.hear(1, [0, 1, 2], known: [0, 1, 2])
  shorthand.hear(1, [0, 1, 0], known: [0, 1, 2])
  expect shorthand.counts_for(1, [0, 1, 2]) == :agreed(3, receiver: 1)
}

test "another restart has to be agreed with each peer again" {
  var shorthand = Shorthand.new()
  shorthand.hear(1, [0, 1, 0], known: [0, 1, 0])
  shorthand.hear(2, [0, each(0, 1), 1], known: [0, 1, 1])
  expect shorthand.counts_for(1, [0, 1, 1]) == :full([0, 1, 1])
}

test "zeros are left out of the news, where that's shorter" {
  expect Shorthand.new().counts_for(1, [0, 0, 7]) == :full([0, 0, 7])
  expect Shorthand.new().counts_for(1, [0, 0, 7, 0]) == :sparse([0, 0, 7, 0])
  expect Shorthand.new().counts_for(1, [1, 0, 7, 0]) == :full([1, 0, 7, 0])
}
