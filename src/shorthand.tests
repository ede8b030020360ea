import random
import ./group { Word }
import ./storm { Storm, intervals }

// These are all about controller 0.
fn Shorthand.hear(edit self, from: Id, restarts: [Size], known: [Size]) {
  @note(Frame { from, to: 0, restarts, body: :question }, known)
}

fn Shorthand.counts_for(self, to: Id, restarts: [Size]) -> Counts {
  @shorten(Frame { from: 0, to, restarts, body: :question }).counts
}

test "no counts are sent before the first restart, even to a peer that hasn't been heard from" {
  expect Shorthand.new([0, 0, 0]).counts_for(1, [0, 0, 0]) == :zero
}

test "the counts go in full to each peer until it has sent the same ones" {
  var shorthand = Shorthand.new([0, 0, 0])
  shorthand.hear(1, [0, 1, 2], known: [0, 1, 2])
  shorthand.hear(2, [0, 0, 2], known: [0, 1, 2])
  expect shorthand.counts_for(1, [0, 1, 2]) == :agreed(3, receiver: 1)
  expect shorthand.counts_for(2, [0, 1, 2]) == :full([0, 1, 2])
}

test "a late frame doesn't undo an agreement" {
  var shorthand = Shorthand.new([0, 0, 0])
  shorthand.hear(1, [0, 1, 2], known: [0, 1, 2])
  shorthand.hear(1, [0, 1, 0], known: [0, 1, 2])
  expect shorthand.counts_for(1, [0, 1, 2]) == :agreed(3, receiver: 1)
}

test "another restart has to be agreed with each peer again" {
  var shorthand = Shorthand.new([0, 0, 0])
  shorthand.hear(1, [0, 1, 0], known: [0, 1, 0])
  shorthand.hear(2, [0, each(0, 1), 1], known: [0, 1, 1])
  expect shorthand.counts_for(1, [0, 1, 1]) == :full([0, 1, 1])
}

test "zeros are left out of the news, where that's shorter" {
  expect Shorthand.new([0, 0, 7]).counts_for(1, [0, 0, 7]) == :full([0, 0, 7])
  expect Shorthand.new([0, 0, 7, 0]).counts_for(1, [0, 0, 7, 0]) == :sparse([0, 0, 7, 0])
  expect Shorthand.new([1, 0, 7, 0]).counts_for(1, [1, 0, 7, 0]) == :full([1, 0, 7, 0])
}

fn Shorthand.read(self, take counts: Counts) -> List<Size> {
  @expand(WireFrame { from: 1, to: 0, counts, body: :question }).restarts
}

test "a receiver reads any counts that aren't agreed as they were sent" {
  shorthand = Shorthand.new([1, 0, 2])
  expect shorthand.read(:full([0, 3, 0])) == [0, 3, 0]
  expect shorthand.read(:sparse([0, 3, 0])) == [0, 3, 0]
  expect shorthand.read(:zero) == [0, 0, 0]
}

test "agreed counts are the receiver's own, apart from those that have changed since" {
  var shorthand = Shorthand.new([1, 4, 2])
  expect shorthand.read(:agreed(7, receiver: 1)) == [1, 4, 2]

  shorthand.hear(2, [0, 0, 3], known: [1, 4, 3])
  expect shorthand.read(:agreed(7, receiver: 1)) == [1, 4, 0]

  shorthand.hear(1, [0, 5, 0], known: [1, 5, 3])
  expect shorthand.read(:agreed(7, receiver: 1)) == [1, 0, 0]
  expect shorthand.read(:agreed(8, receiver: 1)) == [1, 0, 3]
  expect shorthand.read(:agreed(9, receiver: 1)) == [1, 5, 3]
}

test "a receiver that has restarted isn't fooled by having the same total" {
  // It had [1, 0, 2], but its flash only had one of controller 2's restarts.
  expect Shorthand.new([2, 0, 1]).read(:agreed(3, receiver: 1)) == [0, 0, 0]
}

// A frame, beside the counts that its sender really had.
data Witnessed { sent: WireFrame, restarts: List<Size> }

test "short counts are sent whenever they may be, and are never misread, however late they come" {
  set_time_limit(120s)
  (size, tolerance) = each((2, 1), (3, 2), (5, 2))
  interval = each(intervals)
  var agreed = 0, lookalikes = 0, outdated = 0
  for seed in 0..200 {
    var cluster = Storm.new(size, tolerance, seed, interval, has_short_counts: true).cluster
    var rng = random.new(seed), network = List<Witnessed>()

    // Who has sent each controller which counts, since it last crashed.
    var heard = List.filled(size, Set<(Id, List<Size>)>())
    for _ in 0..600 {
      id = rng.below(size)
      match rng.below(100) {
        0..=5 => cluster.sense(id, Word(rng.below(64)))
        6..=11 => cluster.retry(id)
        12..=29 => if cluster.is_down(id) { cluster.restart(id) }
        30..=31 => if cluster.can_crash(id, tolerance) {
          cluster.crash(id)
          heard[id].clear()
        }
        roll => {
          recent = network.last_items(if roll < 45 { network.size } else { 6 })
          Witnessed { sent, restarts } = rng.choice(recent) else continue
          known = cluster.boards[sent.to].memory?.node.restarts else continue
          reading = cluster.boards[sent.to].read(sent).restarts
          if reading != restarts and restarts[sent.to] < known[sent.to] {
            expect reading.all(count => count == 0)
            lookalikes += Int(restarts.sum() == known.sum())
          } else if reading != restarts {
            expect reading == List.filled_by(size, peer => if restarts[peer] < known[peer] {
              0
            } else {
              restarts[peer]
            })

            outdated += 1
          }

          heard[sent.to].add((sent.from, restarts))
          cluster.deliver(sent)
        }
      }

      for sent in cluster.take_frames() {
        restarts = cluster.boards[sent.from].node().restarts
        expect (sent.counts is :zero) == (restarts.sum() == 0)
        if sent.counts is not :zero {
          expect (sent.counts is :agreed(_, _)) == heard[sent.from].has((sent.to, restarts))
        }

        agreed += Int(sent.counts is :agreed(_, _))
        network.push(Witnessed { sent, restarts })
      }
    }
  }

  // Some frames have to reach a restarted controller that has other counts with the same total.
  expect agreed > 0 and lookalikes > 0 and outdated > 0
}
