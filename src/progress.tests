// What has to happen from any state once no more frames are lost between running controllers,
// whether the others never restart or never stop restarting.
import random
import ./cluster { Cluster }
import ./group { Id, Word }
import ./harness { deliver_all }
import ./node { Node }
import ./program { Program }
import ./wire_frame { WireFrame }

// Only the retry timers set things going, and only `rounds` times.
pub fn expect_progress<P: Program + Copy + Equal>(edit cluster: Cluster<P>, rounds: Size) {
  for _ in 0..rounds {
    fire_timers(edit cluster)
    deliver_all(edit cluster)
  }

  running = running_nodes(cluster)
  for sender in running {
    for receiver in running { expect has_all_messages(receiver, sender) }
  }

  for node in running {
    if running.size > node.group.tolerance { expect has_nothing_held(node) }
  }

  // With no action or checkpoint left to get out, there's nothing to say to anyone who's up.
  if running.all(has_nothing_held) {
    fire_timers(edit cluster)
    for sent in cluster.take_frames() { expect cluster.is_down(sent.to) }
  }
}

fn running_nodes<P: Program + Copy + Equal>(cluster: Cluster<P>) -> List<Node> {
  cluster.boards.filter_map(board => if board.has_failed() { none } else { some(board.node()) })
}

fn has_nothing_held(node: Node) -> Bool {
  node.held_actions.is_empty() and node.unwritten.is_empty()
}

// Each message is in the receiver's memory, or else is behind its checkpoint.
fn has_all_messages(receiver: Node, sender: Node) -> Bool {
  sent = sender.links[receiver.id].sent
  received = receiver.links[sender.id].received
  every at in received.forgotten..sent.size {
    received.get(at) is some(word) and sent.get(at) == word
  }
}

// Fires each retry timer that's set.
fn fire_timers<P: Program + Copy + Equal>(edit cluster: Cluster<P>) {
  for id in 0..cluster.size() {
    if cluster.is_waiting(id) { cluster.retry(id) }
  }
}

// Those that are down restart and die again while each frame between the others is on its way.
// The work that's outstanding now has to get done in `rounds` such hops, though they may add more.
pub fn expect_progress_despite_restarts<P: Program + Copy + Equal>(
  edit cluster: Cluster<P>,
  rounds: Size,
  edit rng: random.Rng,
) {
  before = running_nodes(cluster)
  bad_boards = List.filled_by(cluster.size(), id => Id(id)).filter(id => cluster.is_down(id))
  for _ in 0..rounds {
    for node in before {
      if cluster.is_waiting(node.id) { cluster.retry(node.id) }
    }

    for sent in flicker(edit cluster, bad_boards, edit rng) { cluster.deliver(sent) }
  }

  after = running_nodes(cluster)
  expect after.map(node => node.id) == before.map(node => node.id)
  for at, node in after {
    for sender in before { expect has_all_messages(node, sender) }
    if after.size > node.group.tolerance {
      expect node.held_actions.all(held => held.action.number >= before[at].action_count)
      expect node.unwritten.all(pending => pending.choices > before[at].handled)
    }
  }
}

// Some of the bad boards restart, and live for a few quick exchanges, which may be enough for them
// to recover and make choices. Only some may hear them. Returns the frames that are still to
// arrive.
fn flicker<P: Program + Copy + Equal>(
  edit cluster: Cluster<P>,
  bad_boards: [Id],
  edit rng: random.Rng,
) -> List<WireFrame> {
  alive = rng.sample(bad_boards, rng.between(1, bad_boards.size))
  for id in alive { cluster.restart(id) }

  var slow = List<WireFrame>()
  late_percent = 40 * rng.below(2)
  for _ in 0..rng.between(1, 6) {
    for sent in cluster.take_frames() {
      is_quick = alive.has(sent.from) or alive.has(sent.to)
      if is_quick and rng.below(100) >= late_percent {
        cluster.deliver(sent)
      } else {
        slow.push(sent)
      }
    }

    for id in alive { cluster.sense(id, Word(rng.below(64))) }
  }

  for id in alive { cluster.crash(id) }
  slow + cluster.take_frames()
}
