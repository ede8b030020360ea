// What the tests of whole clusters share.
import ./cluster { Cluster, Notice }
import ./group { Id }
import ./node { Input }
import ./program { Effect, Program }

// A program that acts on each reading, and tells some of its peers of it.
pub data Herald { peers: List<Id> = [] }

pub Herald is Program {
  fn react(edit self, input: Input) -> List<Effect> {
    :reading(word) = input else return []
    @peers.map(peer => Effect.send(peer, word)) + [:act(word)]
  }
}

// Delivers frames in the order in which they're sent, until it's quiet. No timer fires.
pub fn deliver_all<P: Program + Copy + Equal>(edit cluster: Cluster<P>) {
  loop {
    frames = cluster.take_frames()
    if frames.is_empty() { return }
    for sent in take frames { cluster.deliver(sent) }
  }
}

// What some runs came to, so that a test can tell that it reached its cases.
pub data Tally {
  actions: Size = 0,
  from_checkpoints: Size = 0,  // Restarts that had one.
  recoveries: Size = 0,
  replayed: Size = 0,   // Choices.
  abandoned: Size = 0,  // Choices.
  cut_short: Size = 0,  // Replays.
  halts: Size = 0,
}

pub fn Tally.of(notices: [Notice]) -> Tally {
  var tally = Tally {}
  tally.add(notices)
  tally
}

pub fn Tally.add(edit self, notices: [Notice]) {
  for notice in notices {
    match notice.news {
      :acted(_) => @actions += 1
      :restarted(from) => @from_checkpoints += Int(from > 0)
      :pooled(_, abandoned) => {
        @recoveries += 1
        @abandoned += abandoned
      }
      :replayed(replay, is_complete) => {
        @replayed += replay.inputs.size
        @cut_short += Int(not is_complete)
      }
      :halted => @halts += 1
      :crashed | :wrote_checkpoint(_) => {}
    }
  }
}
