// Why a checkpoint is a true copy of a past state, and why nobody forgets more than flash allows.
import ./checkpoint { Checkpoint, PendingCheckpoint }
import ./frame { Frame }
import ./node { Node }
import ./pooling_lemmas { a_run_only_learns }
import ./timeline { Origin, Timeline, can_follow, can_write, is_copy, is_origin }

// Whether each record that the node has forgotten is behind the checkpoint in its owner's flash,
// and each message is behind the one in its receiver's. `flash` is by controller.
pub spec fn keeps_what_flash_lacks(node: Node, flash: [Checkpoint]) -> Bool {
  opaque

  flash.size == node.group.size
    and (every checkpoint in flash { checkpoint.links.size == flash.size })
    and (every owner, history in node.histories {
      history.records.forgotten <= flash[owner].choices
    })
    and every peer, link in node.links {
      link.sent.forgotten <= flash[peer].links[node.id].taken
        and link.received.forgotten <= flash[node.id].links[peer].taken
    }
}

// Whether neither the node nor any checkpoint that it's holding comes before this one.
pub spec fn is_past(node: Node, checkpoint: Checkpoint) -> Bool {
  opaque

  checkpoint.links.size == node.links.size
    and checkpoint.choices <= node.handled
    and (every peer, saved in checkpoint.links { saved.taken <= node.links[peer].taken })
    and every pending in node.unwritten.items() {
      checkpoint.choices <= pending.choices
        and every peer, saved in checkpoint.links { saved.taken <= pending.marks[peer].taken }
    }
}

pub proof fn stays_past(node: Node, earlier: Node, checkpoint: Checkpoint) {
  require node.group == earlier.group,
    node.checkpoints_follow(earlier),
    is_past(earlier, checkpoint)
  claim is_past(node, checkpoint)
}

pub proof fn calls_forget_nothing(node: Node, earlier: Node, flash: [Checkpoint]) {
  require node.id == earlier.id,
    node.forgets_only(earlier, none),
    keeps_what_flash_lacks(earlier, flash)
  claim keeps_what_flash_lacks(node, flash)
}

pub proof fn news_of_checkpoints_is_true(
  node: Node,
  earlier: Node,
  frame: Frame,
  author: Node,
  flash: [Checkpoint],
) {
  require node.id == earlier.id,
    node.id == frame.to,
    node.forgets_only(earlier, frame),
    author.is_author_of(frame)
  require keeps_what_flash_lacks(earlier, flash), keeps_what_flash_lacks(author, flash)
  claim keeps_what_flash_lacks(node, flash)
}

// A controller's flash only moves on.
pub proof fn writes_allow_no_less(
  node: Node,
  flash: [Checkpoint],
  writer: Node,
  checkpoint: Checkpoint,
) {
  require keeps_what_flash_lacks(node, flash),
    writer.id < flash.size,
    is_past(writer, flash[writer.id])
  require writer.may_write(), writer.fills_in(writer.unwritten[0], checkpoint)
  claim keeps_what_flash_lacks(node, flash.with_item_at(writer.id, checkpoint))
}

pub proof fn writers_are_past(writer: Node, checkpoint: Checkpoint) {
  require writer.may_write(), writer.fills_in(writer.unwritten[0], checkpoint)
  claim is_past(writer, checkpoint)
}

// The event at which a pending checkpoint was taken.
pub spec fn taking_of(line: Timeline, at: Int, pending: PendingCheckpoint) -> Int {
  opaque

  require line.has(at), line.node(at).unwritten.items().has(pending)
  decreases at
  claim 0 <= result <= at and line.node(result).is_marked_by(pending)
  claim line.id(result) == line.id(at) and line.run(result) == line.run(at)

  previous = line.previous(at) else return at
  if line.node(previous).unwritten.items().has(pending) {
    taking_of(line, previous, pending)
  } else {
    previous
  }
}

// A checkpoint that's ready to write is a true copy of the state in which it was taken.
pub proof fn checkpoints_are_true(line: Timeline, origin: Origin, checkpoint: Checkpoint) {
  require 0 <= origin.taken <= origin.written < line.events.size
  require line.id(origin.taken) == line.id(origin.written)
    and line.run(origin.taken) == line.run(origin.written)
  require line.node(origin.written).may_write()
    and line.node(origin.taken).is_marked_by(line.node(origin.written).unwritten[0])
    and line.node(origin.written).fills_in(line.node(origin.written).unwritten[0], checkpoint)
  claim is_origin(line.events, line.events.size, origin, checkpoint)

  a_run_only_learns(line, origin.taken, origin.written)
}

// A controller that has just restarted is in just the state that its flash has.
pub proof fn restarts_match_flash(node: Node, flash: [Checkpoint], taker: Node, writer: Node) {
  require keeps_what_flash_lacks(writer, flash), node.id == writer.id, node.group == writer.group
  require flash.size == node.group.size, node.is_rebuilt_from(flash[node.id])
  require is_copy(flash[node.id], taker), can_write(writer, flash[node.id], taker)
  claim is_copy(flash[node.id], node) and can_write(node, flash[node.id], node)
  claim is_past(node, flash[node.id]) and keeps_what_flash_lacks(node, flash)
  claim every peer, count in node.restarts { peer == node.id or count == writer.restarts[peer] }
}
