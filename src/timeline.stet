// A record, for proofs, of every state that a group's controllers have been in, and how each came
// about. Events are named by their positions. A crash isn't an event: that run just has no more.
import ./checkpoint { Checkpoint }
import ./frame { Frame }
import ./group { Group }
import ./link { extends }
import ./node { Node }

// `previous` is the same controller's last event, and `author` is the event that wrote the frame.
pub spec type Cause =
  | started
  | restarted(origin: Origin, checkpoint: Checkpoint)
  | ran(previous: Int)
  | heard(previous: Int, author: Int, frame: Frame)

// The events at which a checkpoint was taken and was written. A run that has written none counts as
// doing both at its start, with the checkpoint that it found in flash.
pub spec data Origin { taken: Int, written: Int }

// `node` is the state that the event left its controller in.
pub spec data Event { node: Node, cause: Cause }

pub spec type Timeline { pub readonly group: Group, pub readonly events: List<Event> }
  claim every event in @events { event.node.group == @group }
  claim every at, event in @events { can_follow(@events, at, event) }

// A controller's runs are numbered by how often it has restarted.
pub spec fn run_of(node: Node) -> Int { node.restarts[node.id] }

// Whether `event` can come after the first `count` of the events.
pub spec fn can_follow(events: [Event], count: Int, event: Event) -> Bool {
  opaque

  require 0 <= count <= events.size

  node = event.node

  // Nobody has heard of a later run of this controller, and it only knows of runs that have begun.
  (every at in 0..count {
    (events[at].node.restarts.get(node.id) else 0) <= run_of(node)
  })
    and (every id, run in node.restarts {
      run == 0 or id == node.id or has_begun(events, count, id, run)
    })
    and match event.cause {
      :started => node.is_at_power_on() and begins_a_run(events, count, node)
      :restarted(origin, checkpoint) => node.is_rebuilt_from(checkpoint)
        and begins_a_run(events, count, node)
        and is_origin(events, count, origin, checkpoint)
        and events[origin.taken].node.id == node.id
        and run_of(events[origin.taken].node) == run_of(node) - 1
      :ran(previous) =>
        continues(events, count, previous, node) and node.follows(events[previous].node, none)
      :heard(previous, author, frame) => continues(events, count, previous, node)
        and node.follows(events[previous].node, frame)
        and frame.to == node.id
        and 0 <= author < count
        and events[author].node.is_author_of(frame)
    }
}

// Whether a controller has come as far as that run, in the first `count` of the events.
pub spec fn has_begun(events: [Event], count: Int, id: Int, run: Int) -> Bool {
  require count <= events.size

  any at in 0..count { events[at].node.id == id and run_of(events[at].node) >= run }
}

pub spec fn begins_a_run(events: [Event], count: Int, node: Node) -> Bool {
  require count <= events.size

  every at in 0..count {
    events[at].node.id != node.id or run_of(events[at].node) < run_of(node)
  }
}

// Whether the checkpoint was taken and then written at those events, in one run.
pub spec fn is_origin(events: [Event], count: Int, origin: Origin, checkpoint: Checkpoint) -> Bool {
  require count <= events.size

  0 <= origin.taken <= origin.written < count
    and events[origin.taken].node.id == events[origin.written].node.id
    and run_of(events[origin.taken].node) == run_of(events[origin.written].node)
    and is_copy(checkpoint, events[origin.taken].node)
    and can_write(events[origin.written].node, checkpoint, events[origin.taken].node)
}

// Whether the checkpoint has the node's counts, and the same words for the messages that it keeps.
pub spec fn is_copy(checkpoint: Checkpoint, node: Node) -> Bool {
  opaque

  checkpoint.choices == node.handled
    and checkpoint.action_count == node.action_count
    and checkpoint.links.size == node.links.size
    and every peer, saved in checkpoint.links {
      saved.mark() == node.links[peer].mark()
        and saved.received.forgotten == saved.received.size
        and saved.acknowledged == saved.sent.forgotten
        and extends(saved.sent, node.links[peer].sent)
    }
}

// Whether `writer` had made safe every record that `taker` had, and had released its actions. The
// checkpoint has the writer's restart counts, and each message that it hadn't forgotten.
pub spec fn can_write(writer: Node, checkpoint: Checkpoint, taker: Node) -> Bool {
  opaque

  writer.group == taker.group
    and checkpoint.links.size == writer.links.size
    and (every owner, history in taker.histories {
      history.records.size <= writer.histories[owner].safe
    })
    and (every held in writer.held_actions.items() { held.action.number >= taker.action_count })
    and (every peer, count in writer.restarts {
      peer == writer.id or checkpoint.restarts[peer] == count
    })
    and every peer, link in writer.links {
      checkpoint.links[peer].sent.forgotten <= link.sent.forgotten
    }
}

// Whether `previous` is the controller's latest event, and is in the same run.
pub spec fn continues(events: [Event], count: Int, previous: Int, node: Node) -> Bool {
  require count <= events.size

  0 <= previous < count
    and events[previous].node.id == node.id
    and run_of(events[previous].node) == run_of(node)
    and every at in previous + 1..count { events[at].node.id != node.id }
}

pub spec fn Timeline.empty(group: Group) -> Timeline { Timeline { group, events: [] } }

pub spec fn Timeline.with_event(self, event: Event) -> Timeline {
  require event.node.group == @group, can_follow(@events, @events.size, event)

  Timeline { group: @group, events: @events + [event] }
}

// A controller's last event, or -1 if it has had none.
pub spec fn Timeline.latest(self, id: Int) -> Int {
  claim -1 <= result < @events.size
  claim result == -1 or @events[result].node.id == id
  claim every at in result + 1..@events.size { @events[at].node.id != id }

  @events.find_last_where(event => event.node.id == id) else -1
}

pub spec fn Timeline.has_author(self, frame: Frame) -> Bool {
  any event in @events { event.node.is_author_of(frame) }
}

pub spec fn Timeline.author_of(self, frame: Frame) -> Int {
  require @has_author(frame)
  claim 0 <= result < @events.size and @events[result].node.is_author_of(frame)

  @events.find_last_where(event => event.node.is_author_of(frame)) else -1
}

pub spec fn Timeline.has(self, at: Int) -> Bool { 0 <= at < @events.size }

pub spec fn Timeline.node(self, at: Int) -> Node {
  require @has(at)
  claim result.group == @group

  @events[at].node
}

pub spec fn Timeline.id(self, at: Int) -> Int {
  require @has(at)

  @node(at).id
}

pub spec fn Timeline.run(self, at: Int) -> Int {
  require @has(at)

  run_of(@node(at))
}

// The event before this one in the same run, if there is one.
pub spec fn Timeline.previous(self, at: Int) -> Int? {
  require @has(at)
  claim if result is some(previous) {
    0 <= previous < at
      and @id(previous) == @id(at)
      and @run(previous) == @run(at)
      and @node(at).follows(@node(previous), @heard(at))
  }

  match @events[at].cause {
    :started | :restarted(_, _) => none
    :ran(previous) | :heard(previous, _, _) => previous
  }
}

pub spec fn Timeline.heard(self, at: Int) -> Frame? {
  require @has(at)

  if @events[at].cause is :heard(_, _, frame) { frame } else { none }
}

// The event that wrote the messages or the records that this one received, or that took the
// checkpoint that it restarted from.
pub spec fn Timeline.source(self, at: Int) -> Int? {
  require @has(at)
  claim if result is some(source) { 0 <= source < at }

  if @events[at].cause is :restarted(origin, _) { return origin.taken }
  :heard(_, author, frame) = @events[at].cause else return none
  if frame.body is :messages(_, _, _) | :records(_) | :answer(_, _, _) { author } else { none }
}

// Whether the event made a new choice. Replaying an old one doesn't count.
pub spec fn Timeline.is_choice(self, at: Int) -> Bool {
  @has(at) and @previous(at) is some(previous) and @node(at).has_chosen(@node(previous), @heard(at))
}

// Where a choice is in its controller's history.
pub spec fn Timeline.position(self, choice: Int) -> Int {
  require @has(choice)

  @node(choice).histories[@id(choice)].records.size - 1
}

// Whether the event ended a roll call, so that its controller goes on to replay its records.
pub spec fn Timeline.is_recovery(self, at: Int) -> Bool {
  @has(at)
    and @previous(at) is some(previous)
    and @node(previous).phase is :pooling(_)
    and @node(at).phase is :running
}

// Whether the record of a choice has been passed from hand to hand to the event's controller. Once
// a checkpoint has taken the record's place, the news of that is passed on instead.
pub spec fn Timeline.holds(self, at: Int, choice: Int) -> Bool {
  require @has(at), @has(choice)
  decreases at
  claim if result { choice <= at }

  @node(at).histories[@id(choice)].accounts_for(@position(choice))
    and (at == choice
      or (@previous(at) is some(previous) and @holds(previous, choice))
      or (@source(at) is some(source) and @holds(source, choice)))
}

// Whether the choice has been held by one more controller than may fail together.
pub spec fn Timeline.is_spread(self, choice: Int) -> Bool {
  require @has(choice)

  @holders(choice).count(is_holder => is_holder) > @group.tolerance
}

// By controller.
pub spec fn Timeline.holders(self, choice: Int) -> [Bool] {
  require @has(choice)

  range_list(0, @group.size).map(id => @has_held(id, choice))
}

pub spec fn Timeline.has_held(self, id: Int, choice: Int) -> Bool {
  @has(choice) and any at in 0..@events.size { @id(at) == id and @holds(at, choice) }
}

// Whether the earlier event could have affected this one: it came before it in the same run, or
// before a message, a record or a checkpoint that led to it.
pub spec fn Timeline.depends_on(self, at: Int, earlier: Int) -> Bool {
  require @has(at)
  decreases at
  claim if result { 0 <= earlier <= at }

  at == earlier
    or (@previous(at) is some(previous) and @depends_on(previous, earlier))
    or (@source(at) is some(source) and @depends_on(source, earlier))
}

// Whether the node's memory has the choice's record in its place, or knows it to be behind a
// checkpoint.
pub spec fn Timeline.is_recorded_in(self, choice: Int, node: Node) -> Bool {
  require @is_choice(choice), node.group == @group

  owner = @id(choice)
  @position(choice) < node.histories[owner].records.forgotten
    or node.histories[owner].records.get(@position(choice))
      == @node(choice).histories[owner].records.get(@position(choice))
}

// Whether each recovery of its controller since the choice was made has got it back.
pub spec fn Timeline.stands(self, choice: Int) -> Bool {
  require @is_choice(choice)

  every later in choice + 1..@events.size {
    if @is_recovery(later) and @id(later) == @id(choice) { @is_recorded_in(choice, @node(later)) }
  }
}

// Whether the event depends on nothing that has been abandoned.
pub spec fn Timeline.is_sound(self, at: Int) -> Bool {
  @has(at) and every choice in 0..@events.size {
    if @is_choice(choice) and @depends_on(at, choice) { @stands(choice) }
  }
}

// Whether a controller had restarted by the event `at`, and hadn't got its records back since.
pub spec fn Timeline.is_failed_at(self, at: Int, id: Int) -> Bool {
  @has(at) and any last_event in 0..=at {
    @id(last_event) == id
      and @node(last_event).phase is not :running
      and every later in last_event + 1..=at { @id(later) != id }
  }
}

pub spec fn Timeline.failed_count(self, at: Int) -> Int {
  range_list(0, @group.size).count(id => @is_failed_at(at, id))
}
