// What has to happen from any state once no more frames are lost between running controllers, even
// if the others never restart. restart_loops.tests is about those that never stop restarting.
import ./cluster { Cluster, Notice }
import ./group { Id, Word }
import ./harness { Herald, Tally, deliver_all }
import ./node { Node }
import ./program { Program }
import ./storm { Storm, intervals }

// Only the retry timers set things going, and only `rounds` times.
pub fn expect_progress<P: Program + Copy + Equal>(edit cluster: Cluster<P>, rounds: Size) {
  for _ in 0..rounds {
    fire_timers(edit cluster)
    deliver_all(edit cluster)
  }

  running = running_nodes(cluster)
  for sender in running {
    for receiver in running { expect has_all_messages(receiver, sender) }
  }

  for node in running {
    if running.size > node.group.tolerance { expect has_nothing_held(node) }
  }

  // With no action or checkpoint left to get out, there's nothing to say to anyone who's up.
  if running.all(has_nothing_held) {
    fire_timers(edit cluster)
    for sent in cluster.take_frames() { expect cluster.is_down(sent.to) }
  }
}

pub fn running_nodes<P: Program + Copy + Equal>(cluster: Cluster<P>) -> List<Node> {
  cluster.boards.filter_map(board => if board.has_failed() { none } else { some(board.node()) })
}

fn has_nothing_held(node: Node) -> Bool {
  node.held_actions.is_empty() and node.unwritten.is_empty()
}

// Each message is in the receiver's memory, or else is behind its checkpoint.
pub fn has_all_messages(receiver: Node, sender: Node) -> Bool {
  sent = sender.links[receiver.id].sent
  received = receiver.links[sender.id].received
  every at in received.forgotten..sent.size {
    received.get(at) is some(word) and sent.get(at) == word
  }
}

// Fires each retry timer that's set.
fn fire_timers<P: Program + Copy + Equal>(edit cluster: Cluster<P>) {
  for id in 0..cluster.size() {
    if cluster.is_waiting(id) { cluster.retry(id) }
  }
}

test "after any storm, those that stay down hold up no action, while enough others are running" {
  set_time_limit(120s)
  (size, tolerance) = each((3, 1), (4, 1), (4, 2), (5, 2), (6, 2), (6, 3))
  var tally = Tally {}
  for seed in 0..200 {
    var storm = Storm.new(size, tolerance, seed)
    storm.rage(steps: 200, overlap: tolerance)
    storm.calm_down()
    _ = storm.cluster.take_notices()

    down_count = storm.rng.between(1, size - tolerance - 1)
    for id in storm.rng.sample(List.filled_by(size, id => id), down_count) {
      storm.cluster.crash(id)
    }

    for id in 0..size { storm.cluster.sense(id, Word(storm.rng.below(64))) }
    storm.keep_retrying()
    expect storm.cluster.boards.all(
      board => board.is_down() or board.node().held_actions.is_empty()
    )
    tally.add(storm.cluster.take_notices())
  }

  expect tally.actions > 0
}

// Returns each subset of the controllers 1 to `size - 1`.
fn peer_sets(size: Size) -> List<List<Id>> {
  peers = List.filled_by(size - 1, at => Id(at + 1))
  List.filled_by(1 << peers.size, bits => peers.filter(peer => (bits >> (peer - 1)) & 1 == 1))
}

test "an action gets out exactly when enough are running, whoever is down or is sent a message" {
  size = each(2..=6)
  tolerance = each(0..size)
  for peers in peer_sets(size) {
    for down in peer_sets(size) {
      var cluster = Cluster.new(List.filled(size, Herald { peers }), tolerance)
      for id in down { cluster.crash(id) }
      cluster.sense(0, 5)
      for _ in 0..size {
        cluster.retry(0)
        deliver_all(edit cluster)
      }

      has_acted = cluster.take_notices().has(Notice { id: 0, news: :acted(5) })
      expect has_acted == (size - down.size > tolerance)
    }
  }
}

// A failing board restarts, gets its question through to `hearers` alone, and dies for good.
fn die_while_restarting(edit cluster: Cluster<Herald>, id: Id, hearers: [Id]) {
  cluster.crash(id)
  cluster.restart(id)
  for question in cluster.take_frames() {
    if hearers.has(question.to) { cluster.deliver(question) }
  }

  cluster.crash(id)
  deliver_all(edit cluster)
}

test "an action gets out though its controller missed the restart of one that then died" {
  var cluster = Cluster.new(List.filled(6, Herald {}), tolerance: 2)
  die_while_restarting(edit cluster, 5, hearers: [1, 2, 3, 4])
  cluster.sense(0, 5)
  for _ in 0..1000 {
    deliver_all(edit cluster)
    cluster.retry(0)
  }

  expect cluster.take_notices().has(Notice { id: 0, news: :acted(5) })
  expect not cluster.is_waiting(0) and cluster.take_frames().is_empty()
}

test "actions and messages get through, whoever has heard of which of two restarts" {
  set_time_limit(120s)
  size = each(3..=6)
  tolerance = each(0..size)
  has_short_counts = each(false, true)
  running = size - 2
  audiences = peer_sets(running).flat_map(peers => [peers, peers + [0]])
  for peers in peer_sets(running) {
    for first_hearers in audiences {
      for second_hearers in audiences {
        var cluster =
          Cluster.new(List.filled(size, Herald { peers }), tolerance, none, has_short_counts)
        die_while_restarting(edit cluster, running, first_hearers)
        die_while_restarting(edit cluster, running + 1, second_hearers)
        cluster.sense(0, 5)
        expect_progress(edit cluster, rounds: 2 * size)

        has_acted = cluster.take_notices().has(Notice { id: 0, news: :acted(5) })
        expect has_acted == (running > tolerance)
      }
    }
  }
}

test "when a storm ends with some down for good, the rest finish their work and fall silent" {
  set_time_limit(120s)
  (size, tolerance) = each((3, 1), (4, 1), (4, 2), (5, 2), (6, 2), (6, 3))
  interval = each(intervals)
  has_short_counts = each(false, true)
  var disagreements = 0, tally = Tally {}
  for seed in 0..500 {
    var storm = Storm.new(size, tolerance, seed, interval, has_short_counts)
    storm.rage(steps: 150, overlap: tolerance)
    storm.crash_those_pooling()

    // The frames that were in flight are lost, so the rest may disagree on who has restarted.
    views = Set.of(storm.cluster.boards.filter_map(board => board.memory?.node.restarts))
    disagreements += Int(views.size > 1)
    _ = storm.cluster.take_notices()
    expect_progress(edit storm.cluster, rounds: 2 * size)
    tally.add(storm.cluster.take_notices())
  }

  expect disagreements > 0 and tally.actions > 0
}

test "a replay can't pass a message whose sender died before resending it, until that one is back" {
  var programs = List.filled(4, Herald {})
  programs[3] = Herald { peers: [0] }
  var cluster = Cluster.new(programs, tolerance: 2)
  cluster.sense(3, 7)
  deliver_all(edit cluster)

  // Controller 0 crashes with an action held, and its records with just one peer.
  cluster.sense(0, 5)
  cluster.deliver(cluster.take_frames()[0])
  cluster.crash(0)
  cluster.restart(0)

  // Everyone answers, but the message that 3 resends is lost, and then 3 dies.
  for _ in 0..2 {
    for sent in cluster.take_frames() {
      if sent.body is :question | :answer(_, _, _) { cluster.deliver(sent) }
    }
  }

  cluster.crash(3)
  expect_progress(edit cluster, rounds: 8)
  expect cluster.take_notices().filter(notice => notice.id == 0).map(notice => notice.news)
    is [:crashed, :restarted(0), :pooled(2, 0)]

  cluster.restart(3)
  expect_progress(edit cluster, rounds: 8)
  expect cluster.take_notices().has(Notice { id: 0, news: :acted(5) })
}
