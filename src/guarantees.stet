// The rules of NOTES.md, proved for a whole group of any size. Each is about every state that a
// FreeRun can reach, so it holds for every order of calls, frames and crashes, even past the limit.
part guarantee_lemmas

import ./checkpoint { Checkpoint }
import ./count_lemmas { counts_are_read_well, is_as_good }
import ./flash_lemmas { keeps_what_flash_lacks }
import ./free_run { FreeRun }
import ./frame { Frame }
import ./group { Id }
import ./history { Excerpt }
import ./link { extends }
import ./node { Action, HeldAction }
import ./pooling_lemmas {
  a_run_only_learns, answers_are_real, is_answer, is_in_roll_call, is_outlived, recovery_before,
  runs_are_in_order, spread_records_are_pooled, standings_at, survivors_records_are_pooled,
}
import ./record_lemmas {
  held_records_are_true, holders_are_informed, is_choice_at, live_choices_arent_replaced,
  records_are_real, records_follow_their_effects, safe_choices_are_spread, safe_records_are_spread,
}
import ./timeline { Origin, Timeline, can_follow, can_write, is_origin }

spec fn is_up(run: FreeRun, id: Int) -> Bool { run.nodes.get(id) is some(some(_)) }

// Rule 1. Each recovery has got back every choice on which a survivor depends, in its old place.
pub proof fn no_survivor_is_orphaned(run: FreeRun, survivor: Id) {
  require is_up(run, survivor)
  claim run.timeline.is_sound(run.timeline.latest(survivor))

  survivors_are_sound(run.timeline, run.timeline.latest(survivor))
}

// And a running controller's own history has no gap after its checkpoint, and it has forgotten no
// record that its program has yet to handle. So its replay can reach each of them.
pub proof fn a_replay_skips_nothing(run: FreeRun, id: Id) {
  require is_up(run, id)
  claim if run.nodes[id] is some(node) and node.phase is :running {
    node.histories[id].records.forgotten <= node.handled
      and every at in node.histories[id].records.forgotten..node.histories[id].records.size {
        node.histories[id].has(at)
      }
  }

  line = run.timeline
  at = line.latest(id)
  if line.node(at).phase is :running {
    prove every position in 0..line.node(at).histories[id].records.size {
      line.node(at).histories[id].accounts_for(position)
    } by {
      own_history_has_no_gap(line, at, position)
    }
  }
}

// Whether the choice is behind the checkpoint in its controller's flash, or else would still be in
// some memory after as many more crashes as are allowed.
spec fn can_survive(run: FreeRun, choice: Int) -> Bool {
  require run.timeline.is_choice(choice)

  is_in_flash(run, choice)
    or range_list(0, run.group.size).count(id => has_copy_or_has_failed(run, id, choice))
      > run.group.tolerance
}

spec fn is_in_flash(run: FreeRun, choice: Int) -> Bool {
  require run.timeline.is_choice(choice)

  run.timeline.position(choice) < run.flash[run.timeline.id(choice)].choices
}

spec fn has_copy_or_has_failed(run: FreeRun, id: Int, choice: Int) -> Bool {
  require run.timeline.is_choice(choice)

  if run.nodes.get(id) is some(some(node)) and node.phase is :running {
    node.histories[run.timeline.id(choice)].has(run.timeline.position(choice))
      and run.timeline.is_recorded_in(choice, node)
  } else {
    true
  }
}

// Rule 2. From the moment that an action can be released, and for ever after, each choice behind it
// can survive the stated number of crashes, and no recovery abandons it. `asking` is any state that
// its controller was in before it requested the action.
pub proof fn an_actions_history_survives(
  run: FreeRun,
  release: Int,
  action: Action,
  asking: Int,
  choice: Int,
) {
  require 0 <= asking <= release < run.timeline.events.size
  require run.timeline.node(release).may_release(action)
  require run.timeline.id(asking) == run.timeline.id(release)
    and run.timeline.run(asking) == run.timeline.run(release)
  require run.timeline.node(asking).action_count <= action.number
  require run.timeline.is_choice(choice) and run.timeline.depends_on(asking, choice)
  claim can_survive(run, choice) and run.timeline.stands(choice)

  released_choices_are_spread(run.timeline, release, action, asking, choice)
  spread_choices_survive(run, choice)
}

// Rule 3. Each message that a controller has, to handle or to replay, was sent at that position and
// with that word, by a run that had made or heard of no choice that has since been abandoned.
pub proof fn no_message_is_from_an_abandoned_run(run: FreeRun, id: Id, from: Id, position: Size) {
  require is_up(run, id), from < run.group.size
  claim if run.nodes[id] is some(node) and node.links[from].received.get(position) is some(word) {
    any sending in 0..run.timeline.events.size {
      run.timeline.id(sending) == from
        and run.timeline.node(sending).links[id].sent.get(position) == word
        and run.timeline.depends_on(run.timeline.latest(id), sending)
        and run.timeline.is_sound(sending)
    }
  }

  line = run.timeline
  at = line.latest(id)
  survivors_are_sound(line, at)
  if line.node(at).links[from].received.get(position) is not none {
    messages_are_real(line, at, from, position)
  }

  prove every sending in 0..=at {
    if line.depends_on(at, sending) { line.is_sound(sending) }
  } by {
    causes_are_sound(line, at, sending)
  }
}

// And each record that it has, its own or a peer's, is of a real choice that rests on nothing
// abandoned.
pub proof fn no_record_is_from_an_abandoned_run(run: FreeRun, id: Id, owner: Id, position: Size) {
  require is_up(run, id), owner < run.group.size
  claim if run.nodes[id] is some(node) and node.histories[owner].has(position) {
    any choice in 0..run.timeline.events.size {
      is_choice_at(run.timeline, choice, owner, position)
        and run.timeline.is_recorded_in(choice, node)
        and run.timeline.is_sound(choice)
    }
  }

  line = run.timeline
  at = line.latest(id)
  survivors_are_sound(line, at)
  if line.node(at).histories[owner].has(position) { records_are_real(line, at, owner, position) }
  prove every choice in 0..=at {
    if line.is_choice(choice) and line.holds(at, choice) { line.is_sound(choice) }
  } by {
    holders_are_informed(line, at, choice)
    causes_are_sound(line, at, choice)
  }
}

// Rule 9. A controller restarts just as it was when it took its checkpoint. It has the same words
// for the messages that it keeps, and each action that it had asked for has been released.
pub proof fn a_restart_is_from_a_past_state(run: FreeRun, at: Int) {
  require run.timeline.has(at)
  claim if run.timeline.events[at].cause is :restarted(origin, _) {
    (node, taker) = (run.timeline.node(at), run.timeline.node(origin.taken))
    node.id == taker.id
      and node.handled == taker.handled
      and node.action_count == taker.action_count
      and (every held in run.timeline.node(origin.written).held_actions.items() {
        held.action.number >= node.action_count
      })
      and every peer, link in node.links {
        link.mark() == taker.links[peer].mark()
          and link.acknowledged == link.sent.forgotten
          and extends(link.sent, taker.links[peer].sent)
      }
  }
}

// Rule 10. From the moment that a checkpoint is written, and for ever after, each choice behind it
// can survive the stated number of crashes, and no recovery abandons it. FreeRun claims that
// whatever is in flash has such an origin.
pub proof fn a_checkpoints_history_survives(
  run: FreeRun,
  origin: Origin,
  checkpoint: Checkpoint,
  choice: Int,
) {
  require is_origin(run.timeline.events, run.timeline.events.size, origin, checkpoint)
  require run.timeline.is_choice(choice) and run.timeline.depends_on(origin.taken, choice)
  claim can_survive(run, choice) and run.timeline.stands(choice)

  line = run.timeline
  records_follow_their_effects(line, origin.taken, choice)
  if line.holds(origin.taken, choice) {
    a_run_only_learns(line, origin.taken, origin.written)
    unfold can_write(line.node(origin.written), checkpoint, line.node(origin.taken))
    safe_choices_are_spread(line, origin.written, choice)
  }

  spread_choices_survive(run, choice)
}

// Rule 11. If `peer` restarted now, its replay would begin after each of its records and each of
// its messages that the controller has forgotten.
pub proof fn nothing_needed_is_forgotten(run: FreeRun, id: Id, peer: Id) {
  require id < run.group.size, peer < run.group.size
  claim if run.nodes[id] is some(node) {
    node.histories[peer].records.forgotten <= run.flash[peer].choices
      and node.links[peer].sent.forgotten <= run.flash[peer].links[id].taken
  }

  // That's still so if the controller goes back to its own checkpoint, however old that is.
  claim run.flash[id].links[peer].sent.forgotten <= run.flash[peer].links[id].taken

  line = run.timeline
  if run.starts[id] > 0 {
    origin = run.origins[id]
    unfold can_write(line.node(origin.written), run.flash[id], line.node(origin.taken))
  }
}

// A controller only halts if there was a moment when more had failed than the group tolerates.
pub proof fn nobody_halts_within_the_limit(run: FreeRun, id: Id) {
  require is_up(run, id)
  claim if run.nodes[id] is some(node) and node.phase is :halted {
    any moment in 0..run.timeline.events.size {
      run.timeline.failed_count(moment) > run.group.tolerance
    }
  }

  line = run.timeline
  if line.node(line.latest(id)).phase is :halted { halts_have_a_cause(line, line.latest(id)) }
}

// A frame that would be accepted never disagrees with a record that its receiver has. So the rules
// above don't rest on the panic in `History.absorb`.
pub proof fn a_history_has_one_version(run: FreeRun, frame: Frame, excerpt: Excerpt, offset: Size) {
  require run.network.has(frame), is_up(run, frame.to)
  require frame.excerpts().has(excerpt), offset < excerpt.choices.size
  claim if run.nodes[frame.to] is some(node) and not node.is_stale(frame) {
    excerpt.owner < run.group.size
      and if node.histories[excerpt.owner].records.get(excerpt.first + offset)
          is some(some(choice)) {
            choice == excerpt.choices[offset]
          }
  }

  line = run.timeline
  (author, receiver) = (line.author_of(frame), line.latest(frame.to))
  position = excerpt.first + offset
  prove excerpt.owner < run.group.size
    and line.node(author).histories[excerpt.owner].records.get(position)
      == some(some(excerpt.choices[offset]))
  if not line.node(receiver).is_stale(frame)
      and line.node(receiver).histories[excerpt.owner].has(position) {
    copies_agree(line, author, receiver, excerpt.owner, position)
  }
}

// Rule 15. Whenever a frame arrives, its receiver takes it for stale exactly if it is. It reads any
// other frame just as it was written, apart from counts that it knows to be out of date, and never
// hears of a restart that the sender didn't know of.
pub proof fn short_counts_mislead_nobody(run: FreeRun, at: Size, reading: Frame) {
  require at < run.wire.size, is_up(run, run.wire[at].to)
  require run.shorthands[run.wire[at].to].reads_as(run.wire[at], reading)
  claim if run.nodes[run.wire[at].to] is some(node) {
    written = run.network[at]
    node.is_stale(reading) == node.is_stale(written)
      and (node.is_stale(written) or is_as_good(node, written, reading))
      and every id, count in reading.restarts { count <= written.restarts[id] }
  }

  counts_are_read_well(
    run.timeline,
    run.shorthands[run.wire[at].to],
    run.wire[at],
    run.network[at],
    reading,
  )
}

// Toward rule 7. Whoever else restarts, and however often, a frame from one controller's present
// run to another's isn't taken for stale, unless it's an answer.
pub proof fn others_restarts_drop_no_frame(run: FreeRun, at: Size, reading: Frame) {
  require at < run.wire.size, is_up(run, run.wire[at].to)
  require run.shorthands[run.wire[at].to].reads_as(run.wire[at], reading)
  require is_between_present_runs(run, run.network[at]), reading.body is not :answer(_, _, _)
  claim if run.nodes[run.wire[at].to] is some(node) { not node.is_stale(reading) }

  short_counts_mislead_nobody(run, at, reading)
}

spec fn is_between_present_runs(run: FreeRun, frame: Frame) -> Bool {
  every id in [frame.from, frame.to] {
    frame.restarts.get(id) is some(count)
      and run.starts.get(id) is some(starts)
      and count + 1 == starts
  }
}
