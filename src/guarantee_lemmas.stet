// The last steps from the lemmas on records to the guarantees.
part of guarantees

// Whether the event's controller hasn't been heard to restart since.
spec fn is_current(line: Timeline, at: Int) -> Bool {
  line.has(at) and every other in 0..line.events.size { not is_outlived(line, at, other) }
}

proof fn a_recovery_outlives_earlier_choices(line: Timeline, choice: Int, recovery: Int) {
  require line.is_choice(choice), line.is_recovery(recovery)
  require choice < recovery and line.id(choice) == line.id(recovery)
  claim is_outlived(line, choice, recovery)

  if line.run(choice) == line.run(recovery) and line.previous(recovery) is some(previous) {
    a_run_only_learns(line, choice, previous)
  }
}

proof fn spread_choices_stand(line: Timeline, choice: Int) {
  require line.is_choice(choice), line.is_spread(choice)
  claim line.stands(choice)

  prove every later in choice + 1..line.events.size {
    if line.is_recovery(later) and line.id(later) == line.id(choice) {
      line.is_recorded_in(choice, line.node(later))
    }
  } by {
    a_recovery_outlives_earlier_choices(line, choice, later)

    // One of its holders gave it back.
    spread_records_are_pooled(line, later, choice, choice)
    held_records_are_true(line, later, choice)
  }
}

proof fn survivors_choices_stand(line: Timeline, at: Int, choice: Int) {
  require is_current(line, at), line.is_choice(choice), line.holds(at, choice)
  claim line.stands(choice)

  prove every later in choice + 1..line.events.size {
    if line.is_recovery(later) and line.id(later) == line.id(choice) {
      line.is_recorded_in(choice, line.node(later))
    }
  } by {
    a_recovery_outlives_earlier_choices(line, choice, later)

    // The survivor's copy was pooled, even if it came after the survivor's answer.
    survivors_records_are_pooled(line, later, at, choice, choice)
    held_records_are_true(line, later, choice)
  }
}

proof fn survivors_are_sound(line: Timeline, at: Int) {
  require is_current(line, at)
  claim line.is_sound(at)

  prove every choice in 0..line.events.size {
    if line.is_choice(choice) and line.depends_on(at, choice) { line.stands(choice) }
  } by {
    records_follow_their_effects(line, at, choice)
    if line.is_spread(choice) {
      spread_choices_stand(line, choice)
    } else {
      survivors_choices_stand(line, at, choice)
    }
  }
}

proof fn dependence_carries_on(line: Timeline, at: Int, cause: Int, earlier: Int) {
  require line.has(at), line.depends_on(at, cause), line.depends_on(cause, earlier)
  decreases at
  claim line.depends_on(at, earlier)

  if line.previous(at) is some(previous) and line.depends_on(previous, cause) {
    dependence_carries_on(line, previous, cause, earlier)
  } else if line.source(at) is some(source) and line.depends_on(source, cause) {
    dependence_carries_on(line, source, cause, earlier)
  }
}

proof fn causes_are_sound(line: Timeline, at: Int, cause: Int) {
  require line.is_sound(at), line.depends_on(at, cause)
  claim line.is_sound(cause)

  prove every choice in 0..line.events.size {
    if line.depends_on(cause, choice) { line.depends_on(at, choice) }
  } by {
    dependence_carries_on(line, at, cause, choice)
  }
}

proof fn holders_get_their_copies_back(line: Timeline, at: Int, choice: Int) {
  require line.has(at), at == line.latest(line.id(at)), line.node(at).phase is :running
  require line.has(choice), line.is_spread(choice), line.has_held(line.id(at), choice)
  claim line.holds(at, choice)

  prove every holder_event in 0..=at {
    if line.id(holder_event) == line.id(at) and line.holds(holder_event, choice) {
      line.holds(at, choice)
    }
  } by {
    runs_are_in_order(line, holder_event, at)
    if line.run(holder_event) == line.run(at) {
      a_run_only_learns(line, holder_event, at)
    } else {
      recovery = recovery_before(line, at)
      spread_records_are_pooled(line, recovery, choice, holder_event)
      a_run_only_learns(line, recovery, at)
    }
  }
}

proof fn spread_choices_survive(run: FreeRun, choice: Int) {
  require run.timeline.is_choice(choice), run.timeline.is_spread(choice)
  claim can_survive(run, choice) and run.timeline.stands(choice)

  line = run.timeline
  spread_choices_stand(line, choice)
  if is_in_flash(run, choice) { return }
  prove every id in 0..run.group.size {
    if line.has_held(id, choice) { has_copy_or_has_failed(run, id, choice) }
  } by {
    if is_up(run, id) and line.node(line.latest(id)).phase is :running {
      holders_get_their_copies_back(line, line.latest(id), choice)
      held_records_are_true(line, line.latest(id), choice)
      unfold keeps_what_flash_lacks(line.node(line.latest(id)), run.flash)
    }
  }
}

proof fn own_history_has_no_gap(line: Timeline, at: Int, position: Int) {
  require line.has(at), at == line.latest(line.id(at)), line.node(at).phase is :running
  require 0 <= position < line.node(at).histories[line.id(at)].records.size
  claim line.node(at).histories[line.id(at)].accounts_for(position)

  if position < line.node(at).histories[line.id(at)].safe {
    safe_records_are_spread(line, at, line.id(at), position)
    prove every choice in 0..line.events.size {
      if is_choice_at(line, choice, line.id(at), position) and line.is_spread(choice) {
        line.holds(at, choice)
      }
    } by {
      prove line.holds(choice, choice)
      holders_get_their_copies_back(line, at, choice)
    }
  }
}

// A held action waits for all that its controller knew of before it was requested.
proof fn actions_wait_for_their_past(line: Timeline, at: Int, held: HeldAction, asking: Int) {
  require 0 <= asking <= at < line.events.size
  require line.id(asking) == line.id(at) and line.run(asking) == line.run(at)
  require line.node(at).held_actions.items().has(held),
    line.node(asking).action_count <= held.action.number
  decreases at
  claim held.needs.size == line.group.size
  claim every owner, history in line.node(asking).histories {
    history.records.size <= held.needs[owner]
  }

  held_actions_were_requested(line, at, held)
  if line.previous(at) is some(previous) {
    a_run_only_learns(line, asking, previous)
    if line.node(previous).held_actions.items().has(held) {
      actions_wait_for_their_past(line, previous, held, asking)
    }
  }
}

proof fn held_actions_were_requested(line: Timeline, at: Int, held: HeldAction) {
  require line.has(at), line.node(at).held_actions.items().has(held)
  decreases at
  claim held.action.number < line.node(at).action_count

  if line.previous(at) is some(previous) and line.node(previous).held_actions.items().has(held) {
    held_actions_were_requested(line, previous, held)
  }
}

proof fn released_choices_are_spread(
  line: Timeline,
  release: Int,
  action: Action,
  asking: Int,
  choice: Int,
) {
  require 0 <= asking <= release < line.events.size, line.node(release).may_release(action)
  require line.id(asking) == line.id(release) and line.run(asking) == line.run(release)
  require line.node(asking).action_count <= action.number
  require line.is_choice(choice), line.depends_on(asking, choice)
  claim line.is_spread(choice)

  records_follow_their_effects(line, asking, choice)
  if line.holds(asking, choice) {
    a_run_only_learns(line, asking, release)
    actions_wait_for_their_past(line, release, line.node(release).held_actions.items()[0], asking)
    safe_choices_are_spread(line, release, choice)
  }
}

proof fn messages_are_real(line: Timeline, at: Int, from: Int, position: Int) {
  require line.has(at), 0 <= from < line.group.size
  require line.node(at).links[from].received.get(position) is not none
  decreases at
  claim any sending in 0..=at {
    line.depends_on(at, sending)
      and line.id(sending) == from
      and line.node(sending).links[line.id(at)].sent.get(position)
        == line.node(at).links[from].received.get(position)
  }

  if line.previous(at) is some(previous)
      and position < line.node(previous).links[from].received.size {
    messages_are_real(line, previous, from, position)
  } else if line.source(at) is some(source) {
    // The message is new, so the frame's author is its sender.
    prove line.node(source).links[line.id(at)].sent.get(position)
      == line.node(at).links[from].received.get(position)
  }
}

proof fn first_runs_never_pool(line: Timeline, at: Int) {
  require line.has(at), line.run(at) == 0
  decreases at
  claim line.node(at).phase is :running

  if line.previous(at) is some(previous) { first_runs_never_pool(line, previous) }
}

// A run that's heard of at `moment`, and is still without its records afterward, was failed then.
proof fn blank_peers_had_failed(line: Timeline, moment: Int, answer: Int) {
  require 0 <= moment <= answer < line.events.size, line.node(answer).phase is not :running
  require line.node(moment).restarts[line.id(answer)] == line.run(answer)
  claim line.is_failed_at(moment, line.id(answer))

  id = line.id(answer)
  if line.run(answer) == 0 { first_runs_never_pool(line, answer) }
  prove any begun in 0..=moment { line.id(begun) == id and line.run(begun) >= line.run(answer) }
  if line.events[..=moment].find_last_where(event => event.node.id == id) is some(last_event) {
    a_run_only_learns(line, last_event, answer)
  }
}

// The blank answers all knew of the same restarts. So when anyone first knew of just those, all of
// these peers had restarted, and none had recovered.
proof fn halts_have_a_cause(line: Timeline, at: Int) {
  require line.has(at), line.node(at).phase is :halted
  decreases at
  claim any moment in 0..=at { line.failed_count(moment) > line.group.tolerance }

  if line.previous(at) is some(previous) and line.node(previous).phase is :halted {
    halts_have_a_cause(line, previous)
    return
  }

  standings = standings_at(line, at)
  prove is_in_roll_call(line, at) and standings.count_of(:blank) > line.group.tolerance
  if line.events.find_where(event => event.node.restarts == line.node(at).restarts)
      is some(moment) {
    prove every peer in 0..line.group.size {
      if standings[peer] is :blank { line.is_failed_at(moment, peer) }
    } by {
      answers_are_real(line, at, peer)
      prove every answer in 0..=at {
        if is_answer(line, at, peer, answer) { line.is_failed_at(moment, peer) }
      } by {
        blank_peers_had_failed(line, moment, answer)
      }
    }
  }
}

proof fn copies_agree(line: Timeline, at: Int, other: Int, owner: Int, position: Int) {
  require line.has(at), is_current(line, other), not is_outlived(line, at, other)
  require 0 <= owner < line.group.size
  require line.node(at).histories[owner].has(position),
    line.node(other).histories[owner].has(position)
  claim line.node(at).histories[owner].records.get(position)
    == line.node(other).histories[owner].records.get(position)

  records_are_real(line, at, owner, position)
  records_are_real(line, other, owner, position)
  prove every choice in 0..=other {
    if is_choice_at(line, choice, owner, position) and line.holds(other, choice) {
      line.is_recorded_in(choice, line.node(at))
    }
  } by {
    holders_are_informed(line, other, choice)
    prove every own in 0..=at {
      if is_choice_at(line, own, owner, position) and line.holds(at, own) { own == choice }
    } by {
      if own < choice { live_choices_arent_replaced(line, other, own, choice) }
      if choice < own { live_choices_arent_replaced(line, at, choice, own) }
    }
  }
}
