// What controllers say to each other. The network may lose, repeat, delay and reorder frames.
import ./group { Id, Word }
import ./history { Excerpt, says_held }
import ./link { Arrivals }

pub data Frame {
  from: Id,
  to: Id,
  restarts: List<Size>,  // How often each controller has restarted, as far as the sender knew.
  body: Body,
}

pub type Body =
  // The messages from position `first` on, with the records that they may depend on.
  | messages(first: Size, words: List<Word>, excerpts: List<Excerpt>)
  | message_receipt(arrivals: Arrivals, holdings: List<Holding>)
  // Records that can't wait for a message, since an action or a checkpoint is waiting for them.
  | records(excerpts: List<Excerpt>)
  | record_receipt(holdings: List<Holding>)
  // A restarted controller asks for every record that a peer has.
  | question
  // `arrivals` says which of the asker's messages the peer has, which needn't be sent again.
  | answer(is_intact: Bool, arrivals: Arrivals, excerpts: List<Excerpt>)
  // Takes the place of a receipt, if the frame was stale. The counts say who has restarted.
  | restart_news

// Says that the sender has the first `count` records of `owner`, apart from safe ones.
pub data Holding { owner: Id, count: Size }

pub fn Body.tells_of_checkpoints(self) -> Bool {
  match self {
    :messages(_, _, excerpts) | :records(excerpts) => has_checkpoints(excerpts)
    :message_receipt(arrivals, _) => arrivals.forgotten > 0
    :answer(_, arrivals, excerpts) => arrivals.forgotten > 0 or has_checkpoints(excerpts)
    :record_receipt(_) | :question | :restart_news => false
  }
}

fn has_checkpoints(excerpts: [Excerpt]) -> Bool { excerpts.any(excerpt => excerpt.forgotten > 0) }

// Whether the sender will keep trying until it hears back.
pub spec fn Frame.awaits_reply(self) -> Bool {
  @body is :messages(_, _, _) | :records(_) | :question
}

pub spec fn Frame.excerpts(self) -> [Excerpt] {
  match @body {
    :messages(_, _, excerpts) | :records(excerpts) | :answer(_, _, excerpts) => excerpts
    :message_receipt(_, _) | :record_receipt(_) | :question | :restart_news => []
  }
}

pub spec fn Frame.holdings(self) -> [Holding] {
  match @body {
    :message_receipt(_, holdings) | :record_receipt(holdings) => holdings
    :messages(_, _, _) | :records(_) | :question | :answer(_, _, _) | :restart_news => []
  }
}

pub spec fn says_holding(holdings: [Holding], owner: Int, count: Int) -> Bool {
  any holding in holdings { holding.owner == owner and count <= holding.count }
}

// Whether the frame says that `holder` has the first `count` records of `owner`.
pub spec fn Frame.vouches_for(self, owner: Int, holder: Int, count: Int) -> Bool {
  says_held(@excerpts(), owner, holder, count)
    or (holder == @from and says_holding(@holdings(), owner, count))
}

// What the frame says of its receiver's messages.
pub spec fn Frame.arrivals(self) -> Arrivals? {
  match @body {
    :message_receipt(arrivals, _) | :answer(_, arrivals, _) => arrivals
    :messages(_, _, _) | :records(_) | :record_receipt(_) | :question | :restart_news => none
  }
}
