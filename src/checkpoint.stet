// What a controller saves in flash, beside its program's state, so that a replay can start there.
import ./link { Link, Mark }

// It has no records, since all those behind it are safe, and no actions, since they've been
// released.
pub data Checkpoint {
  choices: Size,  // How many the program had handled.
  action_count: Size,
  restarts: List<Size>,  // How often each controller was known to have restarted.
  links: List<Link>,     // By peer, with the messages that it may still need.
} where restarts.size == links.size

// Blank flash stands for the checkpoint that comes before any choice.
pub fn Checkpoint.at_power_on(size: Size) -> Checkpoint {
  claim result.is_blank() and result.links.size == size

  Checkpoint {
    choices: 0,
    action_count: 0,
    restarts: List.filled(size, 0),
    links: List.filled(size, Link.new()),
  }
}

pub spec fn Checkpoint.is_blank(self) -> Bool {
  @choices == 0
    and @action_count == 0
    and (every count in @restarts { count == 0 })
    and every link in @links { link.is_unused() }
}

// A checkpoint that has been taken, and isn't written yet. Its messages are still in the links.
pub data PendingCheckpoint {
  choices: Size,
  action_count: Size,
  marks: List<Mark>,  // By peer.
  needs: List<Size>,  // As for an action.
}

pub spec fn PendingCheckpoint.is_no_later_than(self, other: PendingCheckpoint) -> Bool {
  @choices <= other.choices
    and @marks.size == other.marks.size
    and every peer, mark in @marks { mark.taken <= other.marks[peer].taken }
}
