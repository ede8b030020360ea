// A group of real controllers, whose caller may do anything to them in any order: make any call on
// one, crash it, restart it, or deliver any frame that was ever sent, again and again or never.
// Nothing limits the crashes. The command doesn't use this: it's what guarantees.stet is about.
import ./checkpoint { Checkpoint }
import ./count_lemmas {
  can_date, counts_are_read_well, counts_stay_dated, first_counts_are_dated, has_had, keeps_up_with,
  readings_do_the_same, stands_for,
}
import ./flash_lemmas {
  calls_forget_nothing, checkpoints_are_true, is_past, keeps_what_flash_lacks,
  news_of_checkpoints_is_true, restarts_match_flash, stays_past, taking_of, writers_are_past,
  writes_allow_no_less,
}
import ./frame { Frame }
import ./group { Group, Id, Word }
import ./node { Action, Input, Node }
import ./shorthand { Shorthand }
import ./timeline {
  Cause, Event, Origin, Timeline, can_follow, can_write, has_begun, is_copy, is_origin, run_of,
}
import ./wire_frame { WireFrame }

pub type FreeRun {
  pub readonly group: Group,
  pub readonly nodes: List<Node?>,       // A controller that's down has none.
  pub readonly starts: List<Size>,       // Each has this count in flash,
  pub readonly flash: List<Checkpoint>,  // and this checkpoint.
  pub readonly shorthands: List<Shorthand>,
  pub readonly network: List<Frame> = [],   // Each frame as its controller wrote it,
  pub readonly wire: List<WireFrame> = [],  // and as it travels.

  pub readonly timeline: ProofOnly<Timeline>,
  pub readonly origins: ProofOnly<List<Origin>>,
}
  claim @timeline.group == @group
  claim @nodes.size == @group.size and @starts.size == @group.size
  claim @flash.size == @group.size and @origins.size == @group.size
  claim every checkpoint in @flash { checkpoint.links.size == @group.size }

  // Each controller is in the state that its latest event left it in.
  claim every id, slot in @nodes {
    if slot is some(node) {
      node.id == id
        and run_of(node) + 1 == @starts[id]
        and @timeline.latest(id) >= 0
        and identical(@timeline.events[@timeline.latest(id)].node, node)
    }
  }

  // Nobody has heard of a run that hasn't started.
  claim every event in @timeline.events {
    run_of(event.node) < @starts[event.node.id]
      and every id, count in event.node.restarts { count == 0 or count < @starts[id] }
  }

  claim every id, count in @starts {
    count == 0 or has_begun(@timeline.events, @timeline.events.size, id, count - 1)
  }

  // Each checkpoint in flash is of a state that its controller was in, and was safe to write.
  claim every id, checkpoint in @flash {
    if @starts[id] == 0 {
      checkpoint.is_blank()
    } else {
      is_origin(@timeline.events, @timeline.events.size, @origins[id], checkpoint)
        and @timeline.id(@origins[id].taken) == id
        and @timeline.run(@origins[id].taken) + 1 == @starts[id]
    }
  }

  claim every id, slot in @nodes {
    if slot is some(node) { is_past(node, @flash[id]) }
  }

  // Nobody has ever forgotten anything that isn't behind a checkpoint that's in flash now.
  claim every event in @timeline.events { keeps_what_flash_lacks(event.node, @flash) }

  // No frame is forged.
  claim every frame in @network { @timeline.has_author(frame) }
  claim every slot in @nodes {
    if slot is some(node) {
      every frame in node.replies { @timeline.has_author(frame) }
    }
  }

  // Counts are only agreed with a peer that has had them.
  claim @shorthands.size == @group.size and @wire.size == @network.size
  claim every shorthand in @shorthands {
    every peer: Id {
      if shorthand.peers.has(peer) { has_had(@timeline, peer, shorthand.restarts) }
    }
  }

  claim every id, slot in @nodes {
    if slot is some(node) { keeps_up_with(@timeline, @shorthands[id], node) }
  }

  claim every at, sent in @wire { stands_for(@timeline, sent, @network[at]) }

  // The past is never rewritten.
  claim every method {
    @timeline.events.size >= (old @timeline).events.size
      and every at, event in (old @timeline).events { identical(@timeline.events[at], event) }
  }

// Every controller is off at first.
pub fn FreeRun.new(group: Group) -> FreeRun {
  // A shorthand is only used while its controller is up, and each start makes a new one.
  placeholder = Shorthand.new([])
  FreeRun {
    group,
    nodes: List.filled(group.size, none),
    starts: List.filled(group.size, 0),
    flash: List.filled(group.size, Checkpoint.at_power_on(group.size)),
    shorthands: List.filled(group.size, placeholder),
    timeline: proof_only(Timeline.empty(group)),
    origins: proof_only(range_list(0, group.size).map(_ => Origin { taken: -1, written: -1 })),
  }
}

pub fn FreeRun.crash(edit self, id: Id) { @nodes[id] = none }

pub fn FreeRun.start(edit self, id: Id) {
  if @starts[id] == 0 {
    node = Node.new(@group, id)
    @note_start(node, proof_only(Cause.started))
  } else {
    node = Node.restarted(@group, id, @starts[id], @flash[id])
    spec origin = @origins[id]
    proof restarts_match_flash(
      node,
      @flash,
      @timeline.node(origin.taken),
      @timeline.node(origin.written),
    )
    @note_start(node, proof_only(Cause.restarted(origin, @flash[id])))
  }
}

fn FreeRun.note_start(edit self, take node: Node, cause: ProofOnly<Cause>) {
  proved require node.group == @group
    and run_of(node) == @starts[node.id]
    and node.replies.is_empty()
  proved require every id, count in node.restarts {
    count == 0 or id == node.id or count < @starts[id]
  }

  proved require can_follow(@timeline.events, @timeline.events.size, Event { node, cause })
  proved require is_copy(@flash[node.id], node) and can_write(node, @flash[node.id], node)
  proved require is_past(node, @flash[node.id]) and keeps_what_flash_lacks(node, @flash)

  spec at = @timeline.events.size
  @starts[node.id] += 1
  @timeline = proof_only(@timeline.with_event(Event { node, cause }))
  @origins = proof_only(@origins.with_item_at(node.id, Origin { taken: at, written: at }))
  @shorthands[node.id] = Shorthand.new(node.restarts)
  proof first_counts_are_dated(@shorthands[node.id])
  @nodes[node.id] = node
}

pub fn FreeRun.sense(edit self, id: Id, word: Word) {
  var node = @node(id)
  node.sense(word)
  @note_call(node)
}

pub fn FreeRun.next_input(edit self, id: Id) -> Input? {
  var node = @node(id)
  input = node.next_input()
  @note_call(node)
  input
}

pub fn FreeRun.send(edit self, id: Id, to: Id, word: Word) {
  var node = @node(id)
  node.send(to, word)
  @note_call(node)
}

pub fn FreeRun.request(edit self, id: Id, word: Word) {
  var node = @node(id)
  node.request(word)
  @note_call(node)
}

pub fn FreeRun.release_action(edit self, id: Id) -> Action? {
  claim if result is some(action) {
    release = (old @timeline).latest(id)
    release >= 0 and @timeline.has(release) and @timeline.node(release).may_release(action)
  }

  var node = @node(id)
  action = node.release_action()
  @note_call(node)
  action
}

pub fn FreeRun.take_checkpoint(edit self, id: Id) {
  var node = @node(id)
  node.take_checkpoint()
  @note_call(node)
}

// Returns false if no checkpoint is ready.
pub fn FreeRun.write_checkpoint(edit self, id: Id) -> Bool {
  var node = @node(id)
  checkpoint = node.checkpoint_to_write() else return false
  @save(node, checkpoint)
  node.note_written()
  @note_call(node)
  true
}

fn FreeRun.save(edit self, writer: Node, checkpoint: Checkpoint) {
  proved require @nodes.get(writer.id) is some(some(node)) and identical(node, writer)
  proved require writer.may_write() and writer.fills_in(writer.unwritten[0], checkpoint)
  claim @flash == (old @flash).with_item_at(writer.id, checkpoint)

  spec written = @timeline.latest(writer.id)
  prove @timeline.has(written) and identical(@timeline.node(written), writer)
  spec origin = Origin { taken: taking_of(@timeline, written, writer.unwritten[0]), written }
  proof checkpoints_are_true(@timeline, origin, checkpoint)
  proof writers_are_past(writer, checkpoint)
  prove every event in @timeline.events {
    keeps_what_flash_lacks(event.node, @flash.with_item_at(writer.id, checkpoint))
  } by {
    writes_allow_no_less(event.node, @flash, writer, checkpoint)
  }

  @flash[writer.id] = checkpoint
  @origins = proof_only(@origins.with_item_at(writer.id, origin))
}

pub fn FreeRun.retry(edit self, id: Id) {
  var node = @node(id)
  node.retry()
  @note_call(node)
}

pub fn FreeRun.transmit(edit self, id: Id, has_short_counts: Bool) {
  var node = @node(id)
  frames = node.take_frames()
  @note_call(node)
  for frame in frames { @post(id, frame, has_short_counts) }
}

fn FreeRun.post(edit self, id: Id, frame: Frame, has_short_counts: Bool) {
  proved require @timeline.has_author(frame)
  claim identical(@timeline, old @timeline)

  sent = if has_short_counts { @shorthands[id].shorten(frame) } else { WireFrame.in_full(frame) }
  @network.push(frame)
  @wire.push(sent)
}

// Delivers a copy of `wire[at]`, which is all that its receiver has to go on.
pub fn FreeRun.deliver(edit self, at: Size) {
  sent = @wire[at]
  var node = @node(sent.to), shorthand = copy @shorthands[sent.to]
  reading = shorthand.expand(sent)
  node.receive(reading)
  shorthand.note(reading, node.restarts)
  @note_delivery(at, reading, node, shorthand)
}

fn FreeRun.node(self, id: Id) -> Node { @nodes[id] else panic("the controller is down") }

// Stores a controller's state after any call but `receive`.
fn FreeRun.note_call(edit self, take node: Node) {
  proved require @nodes.get(node.id) is some(some(before))
    and node.follows(before, none)
    and node.restarts == before.restarts
    and (node.replies == before.replies or node.replies.is_empty())
    and (node.forgets_only(before, none) or keeps_what_flash_lacks(node, @flash))
  claim @timeline.events.size == (old @timeline.events.size) + 1
  claim identical(@timeline.events[old @timeline.events.size].node, node)

  spec before = @timeline.node(@timeline.latest(node.id))
  proof stays_past(node, before, @flash[node.id])
  prove keeps_what_flash_lacks(node, @flash) by {
    if node.forgets_only(before, none) { calls_forget_nothing(node, before, @flash) }
  }

  @timeline =
    proof_only(@timeline.with_event(Event { node, cause: :ran(@timeline.latest(node.id)) }))
  @nodes[node.id] = node
}

// Stores a controller's state and its shorthand, after it has read `wire[at]` as `reading` and has
// received that.
fn FreeRun.note_delivery(
  edit self,
  at: Size,
  reading: Frame,
  take node: Node,
  take shorthand: Shorthand,
) {
  proved require at < @wire.size and @wire[at].to == node.id
  proved require @nodes.get(node.id) is some(some(before)) and has_received(node, before, reading)
  proved require @shorthands[node.id].reads_as(@wire[at], reading)
  proved require has_noted(shorthand, @shorthands[node.id], reading, node.restarts)

  spec frame = @network[at]
  spec previous = @timeline.latest(node.id)
  spec before = @timeline.node(previous)
  spec author = @timeline.author_of(frame)
  spec earlier = @shorthands[node.id]

  // The reading has done just what the frame would have, so the timeline can have the frame.
  proof counts_are_read_well(@timeline, earlier, @wire[at], frame, reading)
  prove if not before.is_stale(reading) {
    node.follows(before, frame) and node.forgets_only(before, frame)
  } by {
    readings_do_the_same(node, before, frame, reading)
  }

  // The controller has forgotten nothing that flash lacks.
  proof stays_past(node, before, @flash[node.id])
  prove keeps_what_flash_lacks(node, @flash) by {
    if before.is_stale(reading) {
      calls_forget_nothing(node, before, @flash)
    } else {
      news_of_checkpoints_is_true(node, before, frame, @timeline.node(author), @flash)
    }
  }

  // The shorthand can still date all the counts that it could before.
  proof counts_stay_dated(shorthand, earlier, earlier.restarts)
  prove every event in @timeline.events {
    if can_date(earlier, event.node.restarts) { can_date(shorthand, event.node.restarts) }
  } by {
    counts_stay_dated(shorthand, earlier, event.node.restarts)
  }

  spec cause: Cause = if before.is_stale(reading) {
    :ran(previous)
  } else {
    :heard(previous, author, frame)
  }

  // A stale frame counts as no frame at all. The proof is much quicker with the two cases apart.
  prove can_follow(@timeline.events, @timeline.events.size, Event { node, cause }) by {
    cases before.is_stale(reading)
  }

  @timeline = proof_only(@timeline.with_event(Event { node, cause }))
  @shorthands[node.id] = shorthand
  @nodes[node.id] = node
}

// What the guarantees need of `Node.receive`'s claims.
spec fn has_received(node: Node, before: Node, frame: Frame) -> Bool {
  node.follows(before, before.accepted(frame))
    and node.forgets_only(before, before.accepted(frame))
    and frame.restarts.size == node.restarts.size
    and (every id, count in node.restarts { count == max(before.restarts[id], frame.restarts[id]) })
    and every reply in node.replies { before.replies.has(reply) or node.is_author_of(reply) }
}

// What the guarantees need of `Shorthand.note`'s claims.
spec fn has_noted(shorthand: Shorthand, earlier: Shorthand, frame: Frame, known: [Size]) -> Bool {
  shorthand.restarts == known and shorthand.has_dated_changes_since(earlier) and every peer: Id {
    if shorthand.peers.has(peer) {
      (peer == frame.from and frame.restarts == known) or earlier.has_agreed(peer, known)
    }
  }
}
