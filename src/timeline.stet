// A record, for proofs, of every state that a group's controllers have been in, and how each came
// about. Events are named by their positions. A crash isn't an event: that run just has no more.
import ./frame { Frame }
import ./group { Group }
import ./node { Node }
import ./roll_call { unanswered }

// `previous` is the same controller's last event, and `author` is the event that wrote the frame.
pub spec type Cause = started | ran(previous: Int) | heard(previous: Int, author: Int, frame: Frame)

// `node` is the state that the event left its controller in.
pub spec data Event { node: Node, cause: Cause }

pub spec type Timeline { pub readonly group: Group, pub readonly events: List<Event> }
  claim every event in @events { event.node.group == @group }
  claim every at, event in @events { can_follow(@events, at, event) }

// A controller's runs are numbered by how often it has restarted.
pub spec fn run_of(node: Node) -> Int { node.restarts[node.id] }

// Whether `event` can come after the first `count` of the events.
pub spec fn can_follow(events: [Event], count: Int, event: Event) -> Bool {
  opaque

  require 0 <= count <= events.size

  node = event.node

  // Nobody has heard of a later run of this controller.
  (every at in 0..count {
    (events[at].node.restarts.get(node.id) else 0) <= run_of(node)
  })
    and match event.cause {
      :started => is_fresh(node) and every at in 0..count {
        events[at].node.id != node.id or run_of(events[at].node) < run_of(node)
      }
      :ran(previous) =>
        continues(events, count, previous, node) and node.follows(events[previous].node, none)
      :heard(previous, author, frame) => continues(events, count, previous, node)
        and node.follows(events[previous].node, frame)
        and frame.to == node.id
        and 0 <= author < count
        and events[author].node.is_author_of(frame)
    }
}

pub spec fn is_fresh(node: Node) -> Bool {
  node.is_blank(node.group, node.id, run_of(node)) and match node.phase {
    :running => run_of(node) == 0
    :pooling(roll_call) =>
      run_of(node) > 0 and roll_call.standings == unanswered(node.group.size, node.id)
    :halted => false
  }
}

// Whether `previous` is the controller's latest event, and is in the same run.
pub spec fn continues(events: [Event], count: Int, previous: Int, node: Node) -> Bool {
  require count <= events.size

  0 <= previous < count
    and events[previous].node.id == node.id
    and run_of(events[previous].node) == run_of(node)
    and every at in previous + 1..count { events[at].node.id != node.id }
}

pub spec fn Timeline.empty(group: Group) -> Timeline { Timeline { group, events: [] } }

pub spec fn Timeline.with_event(self, event: Event) -> Timeline {
  require event.node.group == @group, can_follow(@events, @events.size, event)

  Timeline { group: @group, events: @events + [event] }
}

// A controller's last event, or -1 if it has had none.
pub spec fn Timeline.latest(self, id: Int) -> Int {
  claim -1 <= result < @events.size
  claim result == -1 or @events[result].node.id == id
  claim every at in result + 1..@events.size { @events[at].node.id != id }

  @events.find_last_where(event => event.node.id == id) else -1
}

pub spec fn Timeline.has_author(self, frame: Frame) -> Bool {
  any event in @events { event.node.is_author_of(frame) }
}

pub spec fn Timeline.author_of(self, frame: Frame) -> Int {
  require @has_author(frame)
  claim 0 <= result < @events.size and @events[result].node.is_author_of(frame)

  @events.find_last_where(event => event.node.is_author_of(frame)) else -1
}
