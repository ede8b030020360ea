// The controllers, each with its program, its flash and its devices, under the referee's eye.
// The caller plays the network, the timers and the crashes, and may order them as it likes.
import ./audit { Audit, Violation, has_failed }
import ./checkpoint { Checkpoint }
import ./frame { Frame }
import ./group { Group, Id, Word }
import ./node { Action, Input, Node }
import ./program { Program }

pub data Notice { id: Id, news: News }

pub type News =
  | crashed
  | restarted
  | pooled(kept: Size, abandoned: Size)
  | replayed(inputs: List<Input>, is_complete: Bool)  // A crash or a halt can cut it short.
  | halted
  | acted(Word)

// What outlives a controller's crash.
data Hardware {
  restarts: Size = 0,      // This is all that's in flash.
  actions_done: Size = 0,  // The devices count these, so that they can skip a repeat.
}

pub type Cluster<P: Program + Copy> {
  group: Group,
  pub readonly nodes: List<Node?>,  // A controller that's down has none.
  programs: List<P>,
  fresh_programs: List<P>,
  hardware: List<Hardware>,
  replays: Map<Id, List<Input>> = Map(),  // The inputs so far of each replay that's under way.
  audit: Audit,
  frames: List<Frame> = [],
  notices: List<Notice> = [],
}

pub fn Cluster.new<P: Program + Copy>(programs: [P], tolerance: Size) -> Cluster<P> {
  group = Group { size: programs.size, tolerance }
  Cluster {
    group,
    nodes: List.filled_by(group.size, id => some(Node.new(group, id))),
    programs: copy programs,
    fresh_programs: copy programs,
    hardware: List.filled(group.size, Hardware {}),
    audit: Audit.new(group.size, tolerance),
  }
}

pub fn Cluster.take_frames(edit self) -> List<Frame> { replace(edit @frames, []) }
pub fn Cluster.take_notices(edit self) -> List<Notice> { replace(edit @notices, []) }

pub fn Cluster.choice_count(self) -> Size { @audit.choice_count() }
pub fn Cluster.history_size(self, id: Id) -> Size { @audit.step_count(id) }
pub fn Cluster.failed_count(self) -> Size { @nodes.count(node => has_failed(node)) }
pub fn Cluster.is_down(self, id: Id) -> Bool { @nodes[id] is none }
pub fn Cluster.is_waiting(self, id: Id) -> Bool { @nodes[id] is some(node) and node.is_waiting() }

// Whether `id` can crash without more than `limit` controllers having failed at once.
pub fn Cluster.can_crash(self, id: Id, limit: Size) -> Bool {
  not @is_down(id) and (has_failed(@nodes[id]) or @failed_count() < limit)
}

// Whether everyone has recovered, and nothing that a program asked for is still to be done.
pub fn Cluster.is_settled(self) -> Bool {
  @failed_count() == 0 and @audit.is_settled(@hardware.map(hardware => hardware.actions_done))
}

pub fn Cluster.crash(edit self, id: Id) {
  require not @is_down(id)

  @end_replay(id, is_complete: false)
  @nodes[id] = none
  @programs[id] = @fresh_programs[id]
  @notify(id, :crashed)
}

pub fn Cluster.restart(edit self, id: Id) {
  require @is_down(id)

  // Each run has its own number, which the proofs about the group rely on.
  claim before Node.restarted(_, started, count, _) {
    started == id and count == (old @hardware)[id].restarts + 1
  }

  claim if succeeds { @hardware[id].restarts == (old @hardware)[id].restarts + 1 }

  @hardware[id].restarts += 1
  @nodes[id] =
    Node.restarted(@group, id, @hardware[id].restarts, Checkpoint.at_power_on(@group.size))
  @notify(id, :restarted)
  @run(id)
}

// A controller misses a reading while it's down or recovering.
pub fn Cluster.sense(edit self, id: Id, word: Word) {
  if edit @nodes[id] is some(node) and node.is_caught_up() {
    node.sense(word)
    @run(id)
  }
}

pub fn Cluster.retry(edit self, id: Id) {
  if edit @nodes[id] is some(node) {
    node.retry()
    @run(id)
  }
}

pub fn Cluster.deliver(edit self, frame: Frame) {
  id = frame.to
  edit node = @nodes[id] else return
  was_pooling = node.phase is :pooling(_)
  node.receive(frame)
  if was_pooling {
    match node.phase {
      :pooling(_) => {}
      :running => @begin_replay(id, node.histories[id].records.size)
      :halted => @notify(id, :halted)
    }
  }

  @run(id)
}

// Tells of each replay that's still under way, as far as it got.
pub fn Cluster.end_run(edit self) {
  for id in 0..@group.size { @end_replay(id, is_complete: false) }
}

fn Cluster.begin_replay(edit self, id: Id, kept: Size) {
  made = @audit.step_count(id)
  @audit.note_recovery(id, kept, @nodes)
  @notify(id, :pooled(kept, abandoned: made - kept))
  @replays[id] = []
}

fn Cluster.end_replay(edit self, id: Id, is_complete: Bool) {
  if @replays.swap_remove(id) is some(inputs) { @notify(id, :replayed(inputs, is_complete)) }
}

fn Cluster.node(self, id: Id) -> edit Node { @nodes[id] else panic("the controller is down") }

// A controller's main loop, which runs until there's nothing to do.
fn Cluster.run(edit self, id: Id) {
  loop {
    if @node(id).is_caught_up() { @end_replay(id, is_complete: true) }
    input = @node(id).next_input() else break
    if edit @replays.get(id) is some(inputs) { inputs.push(input) }

    effects = @programs[id].react(input)
    @audit.note_step(id, input, effects)
    for effect in effects {
      match effect {
        :send(to, word) => @node(id).send(to, word)
        :act(word) => @node(id).request(word)
      }
    }
  }

  while @node(id).release_action() is some(action) { @carry_out(id, action) }
  @frames.append(@node(id).take_frames())
}

fn Cluster.carry_out(edit self, id: Id, action: Action) {
  require id < @hardware.size

  // A device acts exactly when it's given the next number, and only after the referee has checked
  // it.
  claim if succeeds and action.number == (old @hardware)[id].actions_done {
    @notices == old @notices + [Notice { id, news: :acted(action.word) }]
      and @hardware[id].actions_done == action.number + 1
  } else {
    @notices == old @notices and @hardware == old @hardware
  }

  claim if succeeds { action.number <= (old @hardware)[id].actions_done }
  claim before Cluster.notify(_, _, _) { Audit.note_action(id: id, action: action) returned _ }

  @audit.note_action(id, action, @nodes)
  done = @hardware[id].actions_done
  if action.number > done { fail Violation.action_skipped }
  if action.number == done {
    @hardware[id].actions_done += 1
    @notify(id, :acted(action.word))
  }
}

fn Cluster.notify(edit self, id: Id, take news: News) { @notices.push(Notice { id, news }) }
