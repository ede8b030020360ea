// The controllers, each with its program, its flash and its devices, under the referee's eye.
// The caller plays the network, the timers and the crashes, and may order them as it likes.
import ./audit { Audit, Violation, has_failed }
import ./checkpoint { Checkpoint }
import ./frame { Frame }
import ./group { Group, Id, Word }
import ./node { Action, Input, Node }
import ./program { Program }
import ./shorthand { Shorthand }
import ./wire_frame { WireFrame }

pub data Notice { id: Id, news: News }

pub type News =
  | crashed
  | restarted(from: Size)  // How many choices are behind its checkpoint, or 0 if it has none.
  | pooled(kept: Size, abandoned: Size)  // These are choices after the checkpoint.
  | replayed(replay: Replay, is_complete: Bool)  // A crash or a halt can cut it short.
  | halted
  | acted(Word)
  | wrote_checkpoint(choices: Size)

// `first` is the position of `inputs[0]` in the whole history.
pub data Replay { first: Size, inputs: List<Input> = [] }

// How many choices there are from one checkpoint to the next.
pub type Interval = Size where it > 0

// The most that any one controller has had in its memory.
pub data Peaks { records: Size = 0, messages: Size = 0 }

// What outlives a controller's crash.
data Hardware {
  restarts: Size = 0,      // This is in flash.
  actions_done: Size = 0,  // The devices count these, so that they can skip a repeat.
}

// The rest of what's in flash.
data Saved<P> { checkpoint: Checkpoint, program: P }

pub type Cluster<P: Program + Copy + Equal> {
  group: Group,
  interval: Interval?,              // With none, there are no checkpoints.
  pub readonly nodes: List<Node?>,  // A controller that's down has none.
  has_short_counts: Bool,
  shorthands: List<Shorthand?>,  // With short counts, each controller that's up has one.
  programs: List<P>,
  snapshots: List<Deque<P>>,  // Each program as it was at its unwritten checkpoints.
  saved: List<Saved<P>>,
  hardware: List<Hardware>,
  replays: Map<Id, Replay> = Map(),      // Those that are under way.
  pub readonly peaks: Peaks = Peaks {},  // They're only measured if there are checkpoints.
  audit: Audit<P>,
  frames: List<WireFrame> = [],
  notices: List<Notice> = [],
}

pub fn Cluster.new<P: Program + Copy + Equal>(
  programs: [P],
  tolerance: Size,
  interval: Interval? = none,
  has_short_counts: Bool = false,
) -> Cluster<P> {
  group = Group { size: programs.size, tolerance }
  shorthand = if has_short_counts { some(Shorthand.new(List.filled(group.size, 0))) } else { none }
  Cluster {
    group,
    interval,
    nodes: List.filled_by(group.size, id => some(Node.new(group, id))),
    has_short_counts,
    shorthands: List.filled(group.size, shorthand),
    programs: copy programs,
    snapshots: List.filled(group.size, Deque()),
    saved: programs.map(program => Saved {
      checkpoint: Checkpoint.at_power_on(group.size),
      program,
    }),
    hardware: List.filled(group.size, Hardware {}),
    audit: Audit.new(programs, tolerance),
  }
}

pub fn Cluster.take_frames(edit self) -> List<WireFrame> { replace(edit @frames, []) }
pub fn Cluster.take_notices(edit self) -> List<Notice> { replace(edit @notices, []) }

pub fn Cluster.choice_count(self) -> Size { @audit.choice_count() }
pub fn Cluster.history_size(self, id: Id) -> Size { @audit.step_count(id) }
pub fn Cluster.failed_count(self) -> Size { @nodes.count(node => has_failed(node)) }
pub fn Cluster.is_down(self, id: Id) -> Bool { @nodes[id] is none }
pub fn Cluster.is_waiting(self, id: Id) -> Bool { @nodes[id] is some(node) and node.is_waiting() }

// Whether `id` can crash without more than `limit` controllers having failed at once.
pub fn Cluster.can_crash(self, id: Id, limit: Size) -> Bool {
  not @is_down(id) and (has_failed(@nodes[id]) or @failed_count() < limit)
}

// Whether everyone has recovered, has done all that its program asked for, and has written every
// checkpoint.
pub fn Cluster.is_settled(self) -> Bool {
  if @interval is some(interval) {
    for id, saved in @saved {
      if @history_size(id) - saved.checkpoint.choices >= interval { return false }
    }
  }

  @failed_count() == 0 and @audit.is_settled(@hardware.map(hardware => hardware.actions_done))
}

pub fn Cluster.crash(edit self, id: Id) {
  require not @is_down(id)

  @end_replay(id, is_complete: false)
  @nodes[id] = none
  @shorthands[id] = none
  @programs[id] = @saved[id].program
  @snapshots[id].clear()
  @notify(id, :crashed)
}

pub fn Cluster.restart(edit self, id: Id) {
  require @is_down(id)

  // Each run has its own number and starts from flash, which the proofs about the group rely on.
  claim before Node.restarted(_, started, count, checkpoint) {
    started == id
      and count == (old @hardware)[id].restarts + 1
      and checkpoint == (old @saved)[id].checkpoint
  }

  claim if succeeds { @hardware[id].restarts == (old @hardware)[id].restarts + 1 }

  @hardware[id].restarts += 1
  @nodes[id] = Node.restarted(@group, id, @hardware[id].restarts, @saved[id].checkpoint)
  if @has_short_counts { @shorthands[id] = Shorthand.new(@node(id).restarts) }
  @audit.check_restart(@node(id), @saved[id].program)
  @notify(id, :restarted(@saved[id].checkpoint.choices))
  @run(id)
}

// A controller misses a reading while it's down or recovering.
pub fn Cluster.sense(edit self, id: Id, word: Word) {
  if edit @nodes[id] is some(node) and node.is_caught_up() {
    node.sense(word)
    @run(id)
  }
}

pub fn Cluster.retry(edit self, id: Id) {
  if edit @nodes[id] is some(node) {
    node.retry()
    @run(id)
  }
}

pub fn Cluster.deliver(edit self, take sent: WireFrame) {
  id = sent.to
  if @is_down(id) { return }
  frame = @read(sent)
  edit node = @nodes[id] else panic("the controller is down")
  was_pooling = node.phase is :pooling(_)
  node.receive(frame)
  if edit @shorthands[id] is some(shorthand) { shorthand.note(frame, node.restarts) }
  if was_pooling {
    match node.phase {
      :pooling(_) => {}
      :running => @begin_replay(id, node.histories[id].records.size)
      :halted => @notify(id, :halted)
    }
  }

  @run(id)
}

// Tells of each replay that's still under way, as far as it got.
pub fn Cluster.end_run(edit self) {
  for id in 0..@group.size { @end_replay(id, is_complete: false) }
}

fn Cluster.begin_replay(edit self, id: Id, kept: Size) {
  made = @audit.step_count(id)
  @audit.note_recovery(id, kept, @nodes)
  first = @node(id).handled
  @notify(id, :pooled(kept - first, abandoned: made - kept))
  @replays[id] = Replay { first }
}

fn Cluster.end_replay(edit self, id: Id, is_complete: Bool) {
  if @replays.swap_remove(id) is some(replay) { @notify(id, :replayed(replay, is_complete)) }
}

fn Cluster.node(self, id: Id) -> edit Node { @nodes[id] else panic("the controller is down") }

// A controller's main loop, which runs until there's nothing to do.
fn Cluster.run(edit self, id: Id) {
  loop {
    if @node(id).is_caught_up() { @end_replay(id, is_complete: true) }
    input = @node(id).next_input() else break
    if edit @replays.get(id) is some(replay) { replay.inputs.push(input) }

    effects = @programs[id].react(input)
    @audit.note_step(id, input, effects)
    for effect in effects {
      match effect {
        :send(to, word) => @node(id).send(to, word)
        :act(word) => @node(id).request(word)
      }
    }

    if @interval is some(interval) and @node(id).handled % interval == 0 {
      @node(id).take_checkpoint()
      @snapshots[id].push_back(@programs[id])
    }
  }

  // Memory is at its fullest now, since the inputs only add to it, and a write frees some.
  if @interval is not none { @peaks.measure(@node(id)) }

  while @node(id).release_action() is some(action) { @carry_out(id, action) }
  while @node(id).checkpoint_to_write() is some(checkpoint) { @write(id, checkpoint) }
  for frame in take @node(id).take_frames() { @frames.push(@wire_frame(frame)) }
}

fn Cluster.wire_frame(self, take frame: Frame) -> WireFrame {
  shorthand = @shorthands[frame.from] else return WireFrame.in_full(frame)
  shorthand.shorten(frame)
}

// Returns the frame as its receiver would read it now.
pub fn Cluster.read(self, take sent: WireFrame) -> Frame {
  require not @is_down(sent.to)

  shorthand = @shorthands[sent.to] else return sent.into_frame()
  shorthand.expand(sent)
}

fn Peaks.measure(edit self, node: Node) {
  // A board needs room for every position from the first that isn't forgotten to the last.
  claim @records == max(
    old @records,
    node.histories.sum(history => history.records.size - history.records.forgotten),
  )
  claim @messages
    == max(old @messages, node.links.sum(link => link.sent.size - link.sent.forgotten))

  @records = max(@records, node.histories.sum(history => history.records.kept.size))
  @messages = max(@messages, node.links.sum(link => link.sent.kept.size))
}

fn Cluster.write(edit self, id: Id, checkpoint: Checkpoint) {
  require id < @saved.size
  proved require @nodes.get(id) is some(some(node)) and node.may_write()
  claim if succeeds { @saved[id].checkpoint == checkpoint }

  @audit.note_checkpoint(id, checkpoint.choices, @nodes)
  program = @snapshots[id].pop_front() else panic("each checkpoint has a snapshot")
  @saved[id] = Saved { checkpoint, program }
  @node(id).note_written()
  @notify(id, :wrote_checkpoint(checkpoint.choices))
}

fn Cluster.carry_out(edit self, id: Id, action: Action) {
  require id < @hardware.size

  // A device acts exactly when it's given the next number, and only after the referee has checked
  // it.
  claim if succeeds and action.number == (old @hardware)[id].actions_done {
    @notices == old @notices + [Notice { id, news: :acted(action.word) }]
      and @hardware[id].actions_done == action.number + 1
  } else {
    @notices == old @notices and @hardware == old @hardware
  }

  claim if succeeds { action.number <= (old @hardware)[id].actions_done }
  claim before Cluster.notify(_, _, _) { Audit.note_action(id: id, action: action) returned _ }

  @audit.note_action(id, action, @nodes)
  done = @hardware[id].actions_done
  if action.number > done { fail Violation.action_skipped }
  if action.number == done {
    @hardware[id].actions_done += 1
    @notify(id, :acted(action.word))
  }
}

fn Cluster.notify(edit self, id: Id, take news: News) { @notices.push(Notice { id, news }) }
