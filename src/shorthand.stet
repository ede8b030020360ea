// Shortens the restart counts on one controller's frames, for peers that have them already.
//
// It's kept in memory beside the Node, and starts afresh with it. The main loop has it `note` each
// frame that the Node has received, and `shorten` each that the Node sends.
import ./frame { Frame }
import ./group { Id }
import ./wire_frame { Counts, WireFrame, tells_of_restarts }

pub type Shorthand {
  pub readonly restarts: List<Size> = [],
  pub readonly peers: Set<Id> = Set(),  // Those that have sent a frame with exactly those counts.
}

pub fn Shorthand.new() -> Shorthand { Shorthand {} }

pub spec fn Shorthand.has_agreed(self, peer: Id, restarts: [Size]) -> Bool {
  @peers.has(peer) and @restarts == restarts
}

// `known` is the controller's own counts, now that it has received the frame.
pub fn Shorthand.note(edit self, frame: Frame, known: [Size]) {
  // It agrees with a peer on the counts exactly when that peer has sent them.
  claim if frame.restarts == known {
    @restarts == known and every peer: Id {
      @peers.has(peer) == (peer == frame.from or (old self).has_agreed(peer, known))
    }
  } else {
    identical(self, old self)
  }

  if frame.restarts != known { return }
  if @restarts != known {
    @restarts = copy known
    @peers.clear()
  }

  @peers.add(frame.from)
}

pub fn Shorthand.shorten(self, take frame: Frame) -> WireFrame {
  claim result.is_form_of(old frame)
  claim (result.counts is :zero) == (not tells_of_restarts(old frame.restarts))
  claim (result.counts is :agreed(_, _))
    == (tells_of_restarts(old frame.restarts) and @has_agreed(old frame.to, old frame.restarts))

  Frame { from, to, restarts, body } = take frame
  restarted = restarts.count(count => count > 0)
  counts: Counts = if restarted == 0 {
    :zero
  } else if @peers.has(to) and restarts == @restarts {
    :agreed(restarts.sum(), receiver: restarts[to])
  } else if 1 + 2 * restarted < restarts.size {
    :sparse(restarts)
  } else {
    :full(restarts)
  }

  WireFrame { from, to, counts, body }
}
