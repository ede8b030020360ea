// What has to happen from any state once no more frames are lost, even if nobody ever restarts.
import ./cluster { Cluster }
import ./node { Node }
import ./program { Program }
import ./wire_frame { WireFrame }

// Only the retry timers set things going, and only `rounds` times.
pub fn expect_progress<P: Program + Copy + Equal>(edit cluster: Cluster<P>, rounds: Size) {
  for _ in 0..rounds { _ = retry_and_deliver(edit cluster) }

  running =
    cluster.nodes.filter_map(slot => if slot?.phase is some(:running) { slot } else { none })
  for sender in running {
    for receiver in running { expect has_all_messages(receiver, sender) }
  }

  for node in running {
    if running.size > node.group.tolerance { expect has_nothing_held(node) }
  }

  // With no action or checkpoint left to get out, there's nothing to say to anyone who's up.
  if running.all(has_nothing_held) {
    for sent in retry_and_deliver(edit cluster) { expect cluster.is_down(sent.to) }
  }
}

fn has_nothing_held(node: Node) -> Bool { node.held.is_empty() and node.unwritten.is_empty() }

// Each message is in the receiver's memory, or else is behind its checkpoint.
fn has_all_messages(receiver: Node, sender: Node) -> Bool {
  sent = sender.links[receiver.id].sent
  received = receiver.links[sender.id].received
  every at in received.forgotten..sent.size {
    received.get(at) is some(word) and sent.get(at) == word
  }
}

// Fires each timer that's set, and delivers frames until there are no more. Returns all of them.
fn retry_and_deliver<P: Program + Copy + Equal>(edit cluster: Cluster<P>) -> List<WireFrame> {
  for id in 0..cluster.nodes.size {
    if cluster.is_waiting(id) { cluster.retry(id) }
  }

  var delivered = List<WireFrame>()
  loop {
    frames = cluster.take_frames()
    if frames.is_empty() { return delivered }
    for sent in frames { cluster.deliver(sent) }
    delivered.append(frames)
  }
}
