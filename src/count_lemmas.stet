// Why a receiver can read short counts from its own memory, however late the frame is.
import ./frame { Frame }
import ./pooling_lemmas { a_run_only_learns, runs_are_in_order }
import ./shorthand { Shorthand }
import ./timeline { Timeline }
import ./wire_frame { WireFrame }

// Whether the controller has ever had exactly these counts.
pub spec fn has_had(line: Timeline, id: Int, restarts: [Size]) -> Bool {
  any event in line.events { event.node.id == id and event.node.restarts == restarts }
}

// Whether `sent` is a form of the frame, and only has agreed counts if its receiver has had them.
pub spec fn stands_for(line: Timeline, sent: WireFrame, frame: Frame) -> Bool {
  sent.is_form_of(frame)
    and frame.restarts.size == line.group.size
    and if sent.counts is :agreed(_, _) { has_had(line, frame.to, frame.restarts) }
}

// The receiver reads the frame just as it was written, unless it's stale. Then it may read a frame
// that's stale too, and that tells of no restart.
pub spec fn is_read_well(line: Timeline, at: Int, frame: Frame, reading: Frame) -> Bool {
  require line.has(at)

  identical(reading, frame)
    or (line.node(at).is_stale(frame)
      and line.node(at).is_stale(reading)
      and reading.restarts.size == frame.restarts.size
      and every count in reading.restarts { count == 0 })
}

pub proof fn counts_are_read_well(
  line: Timeline,
  shorthand: Shorthand,
  sent: WireFrame,
  frame: Frame,
  reading: Frame,
) {
  require stands_for(line, sent, frame), line.latest(frame.to) >= 0
  require shorthand.reads_as(sent, reading)
  claim is_read_well(line, line.latest(frame.to), frame, reading)

  at = line.latest(frame.to)
  if sent.counts is :agreed(_, _) {
    then = line.events.find_where(
      event => event.node.id == frame.to and event.node.restarts == frame.restarts
    ) else -1

    // If it has restarted since, its own count is now larger, so the frame is stale.
    runs_are_in_order(line, then, at)
    if line.run(then) == line.run(at) {
      a_run_only_learns(line, then, at)
      a_total_shows_any_growth(frame.restarts, line.node(at).restarts)
    }
  }
}

proof fn a_total_shows_any_growth(before: [Size], after: [Size]) {
  require before.size == after.size, every id, count in before { count <= after[id] }
  decreases before.size
  claim before.sum() <= after.sum()
  claim if before.sum() == after.sum() { before == after }

  if before.size > 0 { a_total_shows_any_growth(before[1..], after[1..]) }
}
