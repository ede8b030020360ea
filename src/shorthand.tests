import ./storm { Storm, intervals }

// These are all about controller 0.
fn Shorthand.hear(edit self, from: Id, restarts: [Size], known: [Size]) {
  @note(Frame { from, to: 0, restarts, body: :question }, known)
}

fn Shorthand.counts_for(self, to: Id, restarts: [Size]) -> Counts {
  @shorten(Frame { from: 0, to, restarts, body: :question }).counts
}

test "no counts are sent before the first restart, even to a peer that hasn't been heard from" {
  expect Shorthand.new([0, 0, 0]).counts_for(1, [0, 0, 0]) == :zero
}

test "the counts go in full to each peer until it has sent the same ones" {
  var shorthand = Shorthand.new([0, 0, 0])
  shorthand.hear(1, [0, 1, 2], known: [0, 1, 2])
  shorthand.hear(2, [0, 0, 2], known: [0, 1, 2])
  expect shorthand.counts_for(1, [0, 1, 2]) == :agreed(3, receiver: 1)
  expect shorthand.counts_for(2, [0, 1, 2]) == :full([0, 1, 2])
}

test "a late frame doesn't undo an agreement" {
  var shorthand = Shorthand.new([0, 0, 0])
  shorthand.hear(1, [0, 1, 2], known: [0, 1, 2])
  shorthand.hear(1, [0, 1, 0], known: [0, 1, 2])
  expect shorthand.counts_for(1, [0, 1, 2]) == :agreed(3, receiver: 1)
}

test "another restart has to be agreed with each peer again" {
  var shorthand = Shorthand.new([0, 0, 0])
  shorthand.hear(1, [0, 1, 0], known: [0, 1, 0])
  shorthand.hear(2, [0, each(0, 1), 1], known: [0, 1, 1])
  expect shorthand.counts_for(1, [0, 1, 1]) == :full([0, 1, 1])
}

test "zeros are left out of the news, where that's shorter" {
  expect Shorthand.new([0, 0, 7]).counts_for(1, [0, 0, 7]) == :full([0, 0, 7])
  expect Shorthand.new([0, 0, 7, 0]).counts_for(1, [0, 0, 7, 0]) == :sparse([0, 0, 7, 0])
  expect Shorthand.new([1, 0, 7, 0]).counts_for(1, [1, 0, 7, 0]) == :full([1, 0, 7, 0])
}

fn Shorthand.read(self, take counts: Counts) -> List<Size> {
  @expand(WireFrame { from: 1, to: 0, counts, body: :question }).restarts
}

test "a receiver reads any counts that aren't agreed as they were sent" {
  shorthand = Shorthand.new([1, 0, 2])
  expect shorthand.read(:full([0, 3, 0])) == [0, 3, 0]
  expect shorthand.read(:sparse([0, 3, 0])) == [0, 3, 0]
  expect shorthand.read(:zero) == [0, 0, 0]
}

test "agreed counts are the receiver's own, apart from those that have changed since" {
  var shorthand = Shorthand.new([1, 4, 2])
  expect shorthand.read(:agreed(7, receiver: 1)) == [1, 4, 2]

  shorthand.hear(2, [0, 0, 3], known: [1, 4, 3])
  expect shorthand.read(:agreed(7, receiver: 1)) == [1, 4, 0]

  shorthand.hear(1, [0, 5, 0], known: [1, 5, 3])
  expect shorthand.read(:agreed(7, receiver: 1)) == [1, 0, 0]
  expect shorthand.read(:agreed(8, receiver: 1)) == [1, 0, 3]
  expect shorthand.read(:agreed(9, receiver: 1)) == [1, 5, 3]
}

test "a receiver that has restarted isn't fooled by having the same total" {
  // It had [1, 0, 2], but its flash only had one of controller 2's restarts.
  expect Shorthand.new([2, 0, 1]).read(:agreed(3, receiver: 1)) == [0, 0, 0]
}

// A frame, beside the counts that its sender really had.
data Witnessed { sent: WireFrame, restarts: List<Size> }

// How many frames were of each kind that the storms have to reach.
data Reached {
  agreed: Size = 0,
  lookalikes: Size = 0,  // For an earlier run, though the present one's counts have the same total.
  outdated: Size = 0,    // For the present run, with a count that has changed since.
}

// `known` is the receiver's own counts, and `reading` is what it takes the frame's to be.
fn Witnessed.expect_read_as(self, reading: [Size], known: [Size], edit reached: Reached) {
  if reading == @restarts { return }
  if @restarts[@sent.to] < known[@sent.to] {
    expect reading.all(count => count == 0)
    reached.lookalikes += Int(@restarts.sum() == known.sum())
  } else {
    expect reading
      == List.filled_by(known.size, id => if @restarts[id] < known[id] { 0 } else { @restarts[id] })
    reached.outdated += 1
  }
}

test "short counts are sent whenever they may be, and are never misread, however late they come" {
  set_time_limit(120s)
  (size, tolerance) = each((2, 1), (3, 2), (5, 2))
  interval = each(intervals)
  var reached = Reached {}
  for seed in 0..200 {
    var storm = Storm.new(size, tolerance, seed, interval, has_short_counts: true)

    // Every frame stays here for good, and may arrive any number of times.
    var network = List<Witnessed>()

    // Who has sent each controller which counts, since it last crashed.
    var heard = List.filled(size, Set<(Id, List<Size>)>())
    for _ in 0..600 {
      if not storm.stir(crash_percent: 2, overlap: tolerance) {
        window = if storm.rng.below(5) == 0 { network.size } else { 6 }
        witnessed = storm.rng.choice(network.last_items(window)) else continue
        Witnessed { sent, restarts } = witnessed
        board = storm.cluster.boards[sent.to]
        if board.is_down() { continue }
        witnessed.expect_read_as(board.read(sent).restarts, board.node().restarts, edit reached)
        heard[sent.to].add((sent.from, restarts))
        storm.cluster.deliver(sent)
      }

      for id in 0..size {
        if storm.cluster.is_down(id) { heard[id].clear() }
      }

      for sent in storm.cluster.take_frames() {
        restarts = storm.cluster.boards[sent.from].node().restarts
        expect (sent.counts is :zero) == (restarts.sum() == 0)
        if sent.counts is not :zero {
          expect (sent.counts is :agreed(_, _)) == heard[sent.from].has((sent.to, restarts))
        }

        reached.agreed += Int(sent.counts is :agreed(_, _))
        network.push(Witnessed { sent, restarts })
      }
    }
  }

  expect reached.agreed > 0 and reached.lookalikes > 0 and reached.outdated > 0
}
