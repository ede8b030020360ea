// A group of boards under the referee's eye. The caller plays the network, the timers and the
// crashes, and may order them as it likes.
import ./audit { Audit, Violation }
import ./board { Board, Firmware, Interval }
import ./checkpoint { Checkpoint }
import ./group { Group, Id, Word }
import ./node { Action, Input, Node }
import ./program { Program }
import ./wire_frame { WireFrame }

pub data Notice { id: Id, news: News }

pub type News =
  | crashed
  | restarted(from: Size)  // How many choices are behind its checkpoint, or 0 if it has none.
  | pooled(kept: Size, abandoned: Size)  // These are choices after the checkpoint.
  | replayed(replay: Replay, is_complete: Bool)  // A crash or a halt can cut it short.
  | halted
  | acted(Word)
  | wrote_checkpoint(choices: Size)

// `first` is the position of `inputs[0]` in the whole history.
pub data Replay { first: Size, inputs: List<Input> = [] }

// The most that any one controller has had in its memory.
pub data Peaks { records: Size = 0, messages: Size = 0 }

pub type Cluster<P: Program + Copy + Equal> {
  pub readonly boards: List<Board<P>>,

  // The rest is only the simulator's.
  audit: Audit<P>,
  replays: Map<Id, Replay> = Map(),      // Those that are under way.
  pub readonly peaks: Peaks = Peaks {},  // They're only measured if there are checkpoints.
  frames: List<WireFrame> = [],
  notices: List<Notice> = [],
}
  claim every id, board in @boards { board.id == id }

pub fn Cluster.new<P: Program + Copy + Equal>(
  programs: [P],
  tolerance: Size,
  interval: Interval? = none,
  has_short_counts: Bool = false,
) -> Cluster<P> {
  firmware = Firmware {
    group: Group { size: programs.size, tolerance },
    interval,
    has_short_counts,
  }

  Cluster {
    boards: List.filled_by(programs.size, id => Board.new(id, firmware, programs[id])),
    audit: Audit.new(programs, tolerance),
  }
}

pub fn Cluster.take_frames(edit self) -> List<WireFrame> { replace(edit @frames, []) }
pub fn Cluster.take_notices(edit self) -> List<Notice> { replace(edit @notices, []) }

pub fn Cluster.size(self) -> Size { @boards.size }
pub fn Cluster.choice_count(self) -> Size { @audit.choice_count() }
pub fn Cluster.history_size(self, id: Id) -> Size { @audit.step_count(id) }
pub fn Cluster.failed_count(self) -> Size { @boards.count(board => board.has_failed()) }
pub fn Cluster.is_down(self, id: Id) -> Bool { @boards[id].is_down() }
pub fn Cluster.is_waiting(self, id: Id) -> Bool { not @is_down(id) and @node(id).is_waiting() }

// Whether `id` can crash without more than `limit` controllers having failed at once.
pub fn Cluster.can_crash(self, id: Id, limit: Size) -> Bool {
  not @is_down(id) and (@boards[id].has_failed() or @failed_count() < limit)
}

// Whether everyone has recovered, has done all that its program asked for, and has written every
// checkpoint.
pub fn Cluster.is_settled(self) -> Bool {
  for id, board in @boards {
    interval = board.firmware.interval else continue
    if @history_size(id) - board.flash.checkpoint.choices >= interval { return false }
  }

  @failed_count() == 0 and @audit.is_settled(@boards.map(board => board.actions_done))
}

pub fn Cluster.crash(edit self, id: Id) {
  require not @is_down(id)

  @end_replay(id, is_complete: false)
  @boards[id].crash()
  @notify(id, :crashed)
}

pub fn Cluster.restart(edit self, id: Id) {
  require @is_down(id)

  // Each run has its own number and starts from flash, which the proofs about the group rely on.
  claim before Node.restarted(_, started, count, checkpoint) {
    started == id
      and count == (old @boards)[id].flash.restarts + 1
      and checkpoint == (old @boards)[id].flash.checkpoint
  }

  claim if succeeds {
    @boards[id].flash.restarts == (old @boards)[id].flash.restarts + 1
  }

  @boards[id].restart()
  @audit.check_restart(@boards[id].node(), @boards[id].live_memory().program)
  @notify(id, :restarted(@boards[id].flash.checkpoint.choices))
  @run(id)
}

// A controller misses a reading while it's down or recovering.
pub fn Cluster.sense(edit self, id: Id, word: Word) {
  if @is_down(id) or not @node(id).is_caught_up() { return }
  @node(id).sense(word)
  @run(id)
}

pub fn Cluster.retry(edit self, id: Id) {
  if @is_down(id) { return }
  @node(id).retry()
  @run(id)
}

pub fn Cluster.deliver(edit self, take sent: WireFrame) {
  id = sent.to
  if @is_down(id) { return }
  was_pooling = @node(id).phase is :pooling(_)
  @boards[id].receive(sent)
  if was_pooling {
    match @node(id).phase {
      :pooling(_) => {}
      :running => @begin_replay(id)
      :halted => @notify(id, :halted)
    }
  }

  @run(id)
}

// Tells of each replay that's still under way, as far as it got.
pub fn Cluster.end_run(edit self) {
  for id in 0..@size() { @end_replay(id, is_complete: false) }
}

fn Cluster.begin_replay(edit self, id: Id) {
  kept = @node(id).histories[id].records.size
  made = @audit.step_count(id)
  @audit.note_recovery(id, kept, @boards)
  first = @node(id).handled
  @notify(id, :pooled(kept - first, abandoned: made - kept))
  @replays[id] = Replay { first }
}

fn Cluster.end_replay(edit self, id: Id, is_complete: Bool) {
  if @replays.swap_remove(id) is some(replay) { @notify(id, :replayed(replay, is_complete)) }
}

fn Cluster.node(self, id: Id) -> edit Node { @boards[id].node() }

// A controller's main loop, which runs until there's nothing to do.
fn Cluster.run(edit self, id: Id) {
  loop {
    if @node(id).is_caught_up() { @end_replay(id, is_complete: true) }
    input = @node(id).next_input() else break
    if edit @replays.get(id) is some(replay) { replay.inputs.push(input) }
    effects = @boards[id].handle(input)
    @audit.note_step(id, input, effects)
  }

  // Memory is at its fullest now, since the inputs only add to it, and a write frees some.
  if @boards[id].firmware.interval is not none { @peaks.measure(@node(id)) }

  while @node(id).release_action() is some(action) { @carry_out(id, action) }
  while @node(id).checkpoint_to_write() is some(checkpoint) { @write(id, checkpoint) }
  for frame in take @node(id).take_frames() { @frames.push(@boards[id].wire_frame(frame)) }
}

fn Peaks.measure(edit self, node: Node) {
  // A board needs room for every position from the first that isn't forgotten to the last.
  claim @records == max(
    old @records,
    node.histories.sum(history => history.records.size - history.records.forgotten),
  )
  claim @messages
    == max(old @messages, node.links.sum(link => link.sent.size - link.sent.forgotten))

  @records = max(@records, node.histories.sum(history => history.records.kept.size))
  @messages = max(@messages, node.links.sum(link => link.sent.kept.size))
}

fn Cluster.write(edit self, id: Id, take checkpoint: Checkpoint) {
  require id < @boards.size
  proved require @boards[id].memory is some(memory) and memory.node.may_write()
  claim if succeeds { @boards[id].flash.checkpoint == old checkpoint }

  choices = checkpoint.choices
  @audit.note_checkpoint(id, choices, @boards)
  @boards[id].write(checkpoint)
  @notify(id, :wrote_checkpoint(choices))
}

fn Cluster.carry_out(edit self, id: Id, action: Action) {
  require id < @boards.size

  // A device acts exactly when it's given the next number, and only after the referee has checked
  // it.
  claim if succeeds and action.number == (old @boards)[id].actions_done {
    @notices == old @notices + [Notice { id, news: :acted(action.word) }]
      and @boards[id].actions_done == action.number + 1
  } else {
    @notices == old @notices and identical(@boards, old @boards)
  }

  claim if succeeds { action.number <= (old @boards)[id].actions_done }
  claim before Cluster.notify(_, _, _) { Audit.note_action(id: id, action: action) returned _ }

  @audit.note_action(id, action, @boards)
  done = @boards[id].actions_done
  if action.number > done { fail Violation.action_skipped }
  if action.number == done {
    @boards[id].actions_done += 1
    @notify(id, :acted(action.word))
  }
}

fn Cluster.notify(edit self, id: Id, take news: News) { @notices.push(Notice { id, news }) }
