// All that a real controller has, sorted by what a crash does to it. Nothing here is only the
// simulator's.
import ./checkpoint { Checkpoint }
import ./frame { Frame }
import ./group { Group, Id }
import ./node { Input, Node }
import ./program { Effect, Program }
import ./shorthand { Shorthand }
import ./wire_frame { WireFrame }

pub data Board<P: Program + Copy + Equal> {
  // These never change.
  id: Id,
  firmware: Firmware,

  // These outlive a crash.
  flash: Flash<P>,
  actions_done: Size = 0,  // The devices count these, so that they can skip a repeat.

  // A crash loses this, so a board that's down has none.
  memory: Memory<P>?,
}

// Every board of a group has the same.
pub data Firmware {
  group: Group,
  interval: Interval? = none,  // With none, there are no checkpoints.
  has_short_counts: Bool = false,
}

// How many choices there are from one checkpoint to the next.
pub type Interval = Size where it > 0

// `program` is as it was at the checkpoint.
pub data Flash<P> { restarts: Size = 0, checkpoint: Checkpoint, program: P }

pub data Memory<P> {
  node: Node,
  shorthand: Shorthand,  // Without short counts, it only reads full ones, and notes nothing.
  program: P,
  snapshots: Deque<P> = Deque(),  // The program as it was at each unwritten checkpoint.
}

fn Memory.new<P>(take node: Node, take program: P) -> Memory<P> {
  shorthand = Shorthand.new(node.restarts)
  Memory { node, shorthand, program }
}

// Returns a board at its first power-on.
pub fn Board.new<P: Program + Copy + Equal>(id: Id, firmware: Firmware, program: P) -> Board<P> {
  Board {
    id,
    firmware,
    flash: Flash { checkpoint: Checkpoint.at_power_on(firmware.group.size), program },
    memory: Memory.new(Node.new(firmware.group, id), program),
  }
}

pub fn Board.is_down(self) -> Bool { @memory is none }

// A failure lasts from the crash until the controller has pooled the records.
pub fn Board.has_failed(self) -> Bool {
  not (@memory is some(memory) and memory.node.phase is :running)
}

pub fn Board.live_memory(self) -> edit Memory<P> { @memory else panic("the controller is down") }
pub fn Board.node(self) -> edit Node { @live_memory().node }

pub fn Board.crash(edit self) { @memory = none }

pub fn Board.restart(edit self) {
  @flash.restarts += 1
  node = Node.restarted(@firmware.group, @id, @flash.restarts, @flash.checkpoint)
  @memory = Memory.new(node, @flash.program)
}

// Returns the frame as this board would read it now.
pub fn Board.read(self, take sent: WireFrame) -> Frame { @live_memory().shorthand.expand(sent) }

pub fn Board.receive(edit self, take sent: WireFrame) {
  frame = @read(sent)
  has_short_counts = @firmware.has_short_counts
  edit memory = @live_memory()
  memory.node.receive(frame)
  if has_short_counts { memory.shorthand.note(frame, memory.node.restarts) }
}

// Returns one of the node's frames as it will travel.
pub fn Board.wire_frame(self, take frame: Frame) -> WireFrame {
  if not @firmware.has_short_counts { return WireFrame.in_full(frame) }
  @live_memory().shorthand.shorten(frame)
}

// Gives the program the node's next input, passes on what it does, and takes a checkpoint if one is
// due. Returns what it did.
pub fn Board.handle(edit self, input: Input) -> List<Effect> {
  interval = @firmware.interval
  edit memory = @live_memory()
  effects = memory.program.react(input)
  for effect in effects {
    match effect {
      :send(to, word) => memory.node.send(to, word)
      :act(word) => memory.node.request(word)
    }
  }

  if interval is some(choices) and memory.node.handled % choices == 0 {
    memory.node.take_checkpoint()
    memory.snapshots.push_back(memory.program)
  }

  effects
}

// Puts the node's `checkpoint_to_write` in flash, beside the program as it was then.
pub fn Board.write(edit self, take checkpoint: Checkpoint) {
  proved require @memory is some(memory) and memory.node.may_write()

  @flash.program = @live_memory().snapshots.pop_front() else panic("each checkpoint has a snapshot")
  @flash.checkpoint = checkpoint
  @node().note_written()
}
