// A frame as it travels, when its restart counts may have been shortened.
import ./frame { Body, Frame }
import ./group { Id }

pub data WireFrame { from: Id, to: Id, counts: Counts, body: Body }

pub type Counts =
  | full(List<Size>)
  // The same, but only those that aren't zero are written, each with its address.
  | sparse(List<Size>)
  // The sender knew of no restart.
  | zero
  // The sender had the counts that it had heard from the receiver. This is their total, and the
  // receiver's own count among them.
  | agreed(total: Size, receiver: Size)

// Whether this is the frame, and what it says of the counts is true.
pub spec fn WireFrame.is_form_of(self, frame: Frame) -> Bool {
  @has_rest_of(frame) and match @counts {
    :full(restarts) | :sparse(restarts) => restarts == frame.restarts
    :zero => not tells_of_restarts(frame.restarts)
    :agreed(total, receiver) => tells_of_restarts(frame.restarts)
      and total == frame.restarts.sum()
      and frame.restarts.get(@to) == receiver
  }
}

pub spec fn tells_of_restarts(restarts: [Size]) -> Bool {
  any count in restarts { count > 0 }
}

spec fn WireFrame.has_rest_of(self, frame: Frame) -> Bool {
  @from == frame.from and @to == frame.to and identical(@body, frame.body)
}

pub fn WireFrame.in_full(take frame: Frame) -> WireFrame {
  claim result.is_form_of(old frame) and result.counts is :full(_)

  Frame { from, to, restarts, body } = take frame
  WireFrame { from, to, counts: :full(restarts), body }
}

// Returns the frame as it's read by a receiver whose counts are `known`.
pub fn WireFrame.expand(take self, known: [Size]) -> Frame {
  claim (old self).is_read_as(result, known)

  WireFrame { from, to, counts, body } = take self
  Frame { from, to, restarts: counts.read_by(to, known), body }
}

pub spec fn WireFrame.is_read_as(self, frame: Frame, known: [Size]) -> Bool {
  @has_rest_of(frame) and match @counts {
    :full(restarts) | :sparse(restarts) => frame.restarts == restarts
    :agreed(total, receiver) if known.get(@to) == receiver and total == known.sum() =>
      frame.restarts == known
    :agreed(_, _) | :zero =>
      frame.restarts.size == known.size and not tells_of_restarts(frame.restarts)
  }
}

pub fn Counts.read_by(take self, id: Id, known: [Size]) -> List<Size> {
  match take self {
    :full(restarts) | :sparse(restarts) => restarts

    // A controller's counts only grow until it crashes. So if it's still in the run that had the
    // sender's counts, and their total is the same, then so is each of them.
    :agreed(total, receiver) if receiver == known[id] and total == known.sum() => copy known

    // Otherwise the sender had missed a restart. Zeros say just that, and tell of no other.
    :agreed(_, _) | :zero => List.filled(known.size, 0)
  }
}
