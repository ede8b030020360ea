// Shortens the restart counts on one controller's frames, for peers that have them already, and
// reads the counts that they've shortened.
//
// It's kept in memory beside the Node, and starts afresh with it. The main loop has it `expand`
// each frame that arrives, `note` it once the Node has received it, and `shorten` each that the
// Node sends.
import ./frame { Frame }
import ./group { Id }
import ./wire
import ./wire_frame { Counts, WireFrame, tells_of_restarts }

pub type Shorthand {
  pub readonly restarts: List<Size>,    // The controller's own counts.
  pub readonly since: List<Size>,       // What they added up to when each of them last changed.
  pub readonly peers: Set<Id> = Set(),  // Those that have sent a frame with exactly those counts.
}
  claim @since.size == @restarts.size

pub fn Shorthand.new(restarts: [Size]) -> Shorthand {
  claim result.restarts == restarts and result.peers.is_empty()
  claim every total in result.since { total == 0 }

  Shorthand { restarts: copy restarts, since: List.filled(restarts.size, 0) }
}

pub spec fn Shorthand.has_agreed(self, peer: Id, restarts: [Size]) -> Bool {
  @peers.has(peer) and @restarts == restarts
}

// Whether each count that has changed since `earlier` is marked with the new total, and no other.
pub spec fn Shorthand.has_dated_changes_since(self, earlier: Shorthand) -> Bool {
  @restarts.size == earlier.restarts.size and every id, count in @restarts {
    @since[id] == if count == earlier.restarts[id] { earlier.since[id] } else { @restarts.sum() }
  }
}

// `known` is the controller's own counts, now that it has received the frame.
pub fn Shorthand.note(edit self, frame: Frame, known: [Size]) {
  require known.size == @restarts.size
  claim @restarts == known and @has_dated_changes_since(old self)

  // It agrees with a peer on the counts exactly when that peer has sent them.
  claim every peer: Id {
    @peers.has(peer)
      == ((peer == frame.from and frame.restarts == known) or (old self).has_agreed(peer, known))
  }

  if @restarts != known {
    total = known.sum()
    for id, count in known {
      if count != @restarts[id] { @since[id] = total }
    }

    @restarts = copy known
    @peers.clear()
  }

  if frame.restarts == known { @peers.add(frame.from) }
}

pub fn Shorthand.shorten(self, take frame: Frame) -> WireFrame {
  claim result.is_form_of(old frame)
  claim (result.counts is :zero) == (not tells_of_restarts(old frame.restarts))
  claim (result.counts is :agreed(_, _))
    == (tells_of_restarts(old frame.restarts) and @has_agreed(old frame.to, old frame.restarts))

  Frame { from, to, restarts, body } = take frame
  restarted = restarts.count(count => count > 0)
  counts: Counts = if restarted == 0 {
    :zero
  } else if @peers.has(to) and restarts == @restarts {
    :agreed(restarts.sum(), receiver: restarts[to])
  } else if wire.is_sparse_shorter(restarted, restarts.size) {
    :sparse(restarts)
  } else {
    :full(restarts)
  }

  WireFrame { from, to, counts, body }
}

// Returns the frame as this controller reads it.
pub fn Shorthand.expand(self, take sent: WireFrame) -> Frame {
  claim @reads_as(old sent, result)

  WireFrame { from, to, counts, body } = take sent
  restarts: List<Size> = match take counts {
    :full(written) | :sparse(written) => written

    // This run has had the sender's counts, and they've only grown. So their total shows which are
    // still the same. A zero says that one of the others is out of date, which is all that matters.
    :agreed(total, receiver) if receiver == @restarts[to] =>
      List.filled_by(@restarts.size, id => if @since[id] <= total { @restarts[id] } else { 0 })

    // Agreed counts for an earlier run are stale. Zeros say just that, and tell of no restart.
    :agreed(_, _) | :zero => List.filled(@restarts.size, 0)
  }

  Frame { from, to, restarts, body }
}

pub spec fn Shorthand.reads_as(self, sent: WireFrame, frame: Frame) -> Bool {
  sent.has_rest_of(frame) and match sent.counts {
    :full(restarts) | :sparse(restarts) => frame.restarts == restarts
    :agreed(total, receiver) if @restarts.get(sent.to) == receiver =>
      @are_counts_at(total, frame.restarts)
    :agreed(_, _) | :zero =>
      frame.restarts.size == @restarts.size and not tells_of_restarts(frame.restarts)
  }
}

// Whether `counts` has each count that hasn't changed since they added up to `total`, and no other.
spec fn Shorthand.are_counts_at(self, total: Int, counts: [Size]) -> Bool {
  counts.size == @restarts.size and every id, count in @restarts {
    counts[id] == if @since[id] <= total { count } else { 0 }
  }
}
