// A frame as it travels, when its restart counts may have been shortened.
import ./frame { Body, Frame }
import ./group { Id }

pub data WireFrame { from: Id, to: Id, counts: Counts, body: Body }

pub type Counts =
  | full(List<Size>)
  // The same, but only those that aren't zero are written, each with its address.
  | sparse(List<Size>)
  // The sender knew of no restart.
  | zero
  // The sender had the counts that it had heard from the receiver. This is their total, and the
  // receiver's own count among them.
  | agreed(total: Size, receiver: Size)

// Whether this is the frame, and what it says of the counts is true.
pub spec fn WireFrame.is_form_of(self, frame: Frame) -> Bool {
  @has_rest_of(frame) and match @counts {
    :full(restarts) | :sparse(restarts) => restarts == frame.restarts
    :zero => not tells_of_restarts(frame.restarts)
    :agreed(total, receiver) => tells_of_restarts(frame.restarts)
      and total == frame.restarts.sum()
      and frame.restarts.get(@to) == receiver
  }
}

pub spec fn tells_of_restarts(restarts: [Size]) -> Bool {
  any count in restarts { count > 0 }
}

pub spec fn WireFrame.has_rest_of(self, frame: Frame) -> Bool {
  @from == frame.from and @to == frame.to and identical(@body, frame.body)
}

pub fn WireFrame.in_full(take frame: Frame) -> WireFrame {
  claim result.is_form_of(old frame) and result.counts is :full(_)

  Frame { from, to, restarts, body } = take frame
  WireFrame { from, to, counts: :full(restarts), body }
}
