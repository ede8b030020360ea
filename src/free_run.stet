// A group of real controllers, whose caller may do anything to them in any order: make any call on
// one, crash it, restart it, or deliver any frame that was ever sent, again and again or never.
// Nothing limits the crashes. The command doesn't use this: it's what guarantees.stet is about.
import ./checkpoint { Checkpoint }
import ./frame { Frame }
import ./group { Group, Id, Word }
import ./node { Action, Input, Node }
import ./timeline { Cause, Event, Timeline, can_follow, has_begun, run_of }

pub type FreeRun {
  pub readonly group: Group,
  pub readonly nodes: List<Node?>,  // A controller that's down has none.
  pub readonly starts: List<Size>,  // This is what each has in flash.
  pub readonly network: List<Frame> = [],

  pub readonly timeline: ProofOnly<Timeline>,
}
  claim @timeline.group == @group
  claim @nodes.size == @group.size and @starts.size == @group.size

  // Each controller is in the state that its latest event left it in.
  claim every id, slot in @nodes {
    if slot is some(node) {
      node.id == id
        and run_of(node) + 1 == @starts[id]
        and @timeline.latest(id) >= 0
        and identical(@timeline.events[@timeline.latest(id)].node, node)
    }
  }

  // Nobody has heard of a run that hasn't started.
  claim every event in @timeline.events {
    run_of(event.node) < @starts[event.node.id]
      and every id, count in event.node.restarts { count == 0 or count < @starts[id] }
  }

  claim every id, count in @starts {
    count == 0 or has_begun(@timeline.events, @timeline.events.size, id, count - 1)
  }

  // No frame is forged.
  claim every frame in @network { @timeline.has_author(frame) }
  claim every slot in @nodes {
    if slot is some(node) {
      every frame in node.replies { @timeline.has_author(frame) }
    }
  }

  // The past is never rewritten.
  claim every method {
    @timeline.events.size >= (old @timeline).events.size
      and every at, event in (old @timeline).events { identical(@timeline.events[at], event) }
  }

// Every controller is off at first.
pub fn FreeRun.new(group: Group) -> FreeRun {
  FreeRun {
    group,
    nodes: List.filled(group.size, none),
    starts: List.filled(group.size, 0),
    timeline: proof_only(Timeline.empty(group)),
  }
}

pub fn FreeRun.crash(edit self, id: Id) { @nodes[id] = none }

pub fn FreeRun.start(edit self, id: Id) {
  count = @starts[id]
  node = if count == 0 {
    Node.new(@group, id)
  } else {
    Node.restarted(@group, id, count, Checkpoint.at_power_on(@group.size))
  }

  @starts[id] += 1
  @timeline = proof_only(@timeline.with_event(Event { node, cause: :started }))
  @nodes[id] = node
}

pub fn FreeRun.sense(edit self, id: Id, word: Word) {
  var node = @node(id)
  node.sense(word)
  @note_call(node)
}

pub fn FreeRun.next_input(edit self, id: Id) -> Input? {
  var node = @node(id)
  input = node.next_input()
  @note_call(node)
  input
}

pub fn FreeRun.send(edit self, id: Id, to: Id, word: Word) {
  var node = @node(id)
  node.send(to, word)
  @note_call(node)
}

pub fn FreeRun.request(edit self, id: Id, word: Word) {
  var node = @node(id)
  node.request(word)
  @note_call(node)
}

pub fn FreeRun.release_action(edit self, id: Id) -> Action? {
  claim if result is some(action) {
    release = (old @timeline).latest(id)
    release >= 0 and @timeline.has(release) and @timeline.node(release).may_release(action)
  }

  var node = @node(id)
  action = node.release_action()
  @note_call(node)
  action
}

pub fn FreeRun.retry(edit self, id: Id) {
  var node = @node(id)
  node.retry()
  @note_call(node)
}

pub fn FreeRun.transmit(edit self, id: Id) {
  var node = @node(id)
  frames = node.take_frames()
  @note_call(node)
  @network.append(frames)
}

// Delivers a copy of `network[at]`.
pub fn FreeRun.deliver(edit self, at: Size) {
  frame = @network[at]
  var node = @node(frame.to)
  spec previous = @timeline.latest(frame.to)
  spec cause: Cause = if node.is_stale(frame) {
    :ran(previous)
  } else {
    :heard(previous, @timeline.author_of(frame), frame)
  }

  node.receive(frame)
  @timeline = proof_only(@timeline.with_event(Event { node, cause }))
  @nodes[frame.to] = node
}

fn FreeRun.node(self, id: Id) -> Node { @nodes[id] else panic("the controller is down") }

// Stores a controller's state after any call but `receive`.
fn FreeRun.note_call(edit self, take node: Node) {
  proved require @nodes.get(node.id) is some(some(before))
    and node.follows(before, none)
    and node.restarts == before.restarts
    and (node.replies == before.replies or node.replies.is_empty())
  claim @timeline.events.size == (old @timeline.events.size) + 1
  claim identical(@timeline.events[old @timeline.events.size].node, node)

  @timeline =
    proof_only(@timeline.with_event(Event { node, cause: :ran(@timeline.latest(node.id)) }))
  @nodes[node.id] = node
}
