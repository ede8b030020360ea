// Why a receiver can read short counts from its own memory, however late the frame is.
import ./frame { Frame }
import ./node { Node }
import ./pooling_lemmas { runs_are_in_order }
import ./shorthand { Shorthand }
import ./timeline { Timeline, run_of }
import ./wire_frame { WireFrame }

// Whether the controller has ever had exactly these counts.
pub spec fn has_had(line: Timeline, id: Int, restarts: [Size]) -> Bool {
  any event in line.events { event.node.id == id and event.node.restarts == restarts }
}

// Whether `sent` is a form of the frame, and only has agreed counts if its receiver has had them.
pub spec fn stands_for(line: Timeline, sent: WireFrame, frame: Frame) -> Bool {
  sent.is_form_of(frame)
    and frame.restarts.size == line.group.size
    and if sent.counts is :agreed(_, _) { has_had(line, frame.to, frame.restarts) }
}

// Whether the total of these counts tells the shorthand which of them are still its own.
pub spec fn can_date(shorthand: Shorthand, counts: [Size]) -> Bool {
  opaque

  counts.size == shorthand.restarts.size and every id, count in counts {
    count <= shorthand.restarts[id]
      and (count == shorthand.restarts[id]) == (shorthand.since[id] <= counts.sum())
  }
}

// Whether the shorthand has the node's counts, and can date all that it has had in this run.
pub spec fn keeps_up_with(line: Timeline, shorthand: Shorthand, node: Node) -> Bool {
  shorthand.restarts == node.restarts and every event in line.events {
    if event.node.id == node.id and run_of(event.node) == run_of(node) {
      can_date(shorthand, event.node.restarts)
    }
  }
}

pub proof fn first_counts_are_dated(shorthand: Shorthand) {
  require every total in shorthand.since { total == 0 }
  claim can_date(shorthand, shorthand.restarts)
}

pub proof fn counts_stay_dated(shorthand: Shorthand, earlier: Shorthand, counts: [Size]) {
  require shorthand.has_dated_changes_since(earlier)
  require every id, count in earlier.restarts { count <= shorthand.restarts[id] }
  require can_date(earlier, counts), can_date(earlier, earlier.restarts)
  claim can_date(shorthand, counts) and can_date(shorthand, shorthand.restarts)

  // A count that has just changed is marked with a larger total than any that came before.
  a_total_shows_any_growth(counts, shorthand.restarts)
}

// Whether `reading` is the frame, but that a count that's out of date at `node` may be lower still.
pub spec fn is_as_good(node: Node, frame: Frame, reading: Frame) -> Bool {
  reading.from == frame.from
    and reading.to == frame.to
    and identical(reading.body, frame.body)
    and reading.restarts.size == node.restarts.size
    and frame.restarts.size == node.restarts.size
    and every id, count in frame.restarts {
      reading.restarts[id] == count or reading.restarts[id] < count < node.restarts[id]
    }
}

// The receiver reads the frame as good as it was written, unless it's stale. Then it may read a
// frame that's stale too, and that tells of no restart.
pub spec fn is_read_well(node: Node, frame: Frame, reading: Frame) -> Bool {
  is_as_good(node, frame, reading)
    or (node.is_stale(frame)
      and node.is_stale(reading)
      and reading.restarts.size == frame.restarts.size
      and every count in reading.restarts { count == 0 })
}

pub proof fn counts_are_read_well(
  line: Timeline,
  shorthand: Shorthand,
  sent: WireFrame,
  frame: Frame,
  reading: Frame,
) {
  require stands_for(line, sent, frame), line.latest(frame.to) >= 0
  require keeps_up_with(line, shorthand, line.node(line.latest(frame.to)))
  require shorthand.reads_as(sent, reading)
  claim is_read_well(line.node(line.latest(frame.to)), frame, reading)

  at = line.latest(frame.to)
  if sent.counts is :agreed(_, _) {
    then = line.events.find_where(
      event => event.node.id == frame.to and event.node.restarts == frame.restarts
    ) else -1

    // If it has restarted since, its own count is now larger, so the frame is stale.
    runs_are_in_order(line, then, at)

    // Otherwise their total shows which of them are out of date.
    prove if line.run(then) == line.run(at) { can_date(shorthand, frame.restarts) }
  }
}

// So whatever a controller does with the reading, it could have done with the frame.
pub proof fn readings_do_the_same(node: Node, earlier: Node, frame: Frame, reading: Frame) {
  require is_as_good(earlier, frame, reading)
  require node.follows(earlier, reading), node.forgets_only(earlier, reading)
  claim node.follows(earlier, frame) and node.forgets_only(earlier, frame)
}

proof fn a_total_shows_any_growth(before: [Size], after: [Size]) {
  require before.size == after.size, every id, count in before { count <= after[id] }
  decreases before.size
  claim before.sum() <= after.sum()
  claim if before.sum() == after.sum() { before == after }

  if before.size > 0 { a_total_shows_any_growth(before[1..], after[1..]) }
}
