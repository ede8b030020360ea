// Why what a controller believes about a record is true, though a position in a history can be
// abandoned and then used again.
import ./history { covers }
import ./pooling_lemmas {
  a_run_only_learns, is_outlived, recovery_before, runs_are_in_order, spread_records_are_pooled,
  survivors_records_are_pooled,
}
import ./timeline { Timeline, can_follow }

pub spec fn is_choice_at(line: Timeline, choice: Int, owner: Int, position: Int) -> Bool {
  line.is_choice(choice) and line.id(choice) == owner and line.position(choice) == position
}

// Whether `late` knew of every restart that `early` did.
pub spec fn knows_as_much(line: Timeline, late: Int, early: Int) -> Bool {
  require line.has(late), line.has(early)

  every id, count in line.node(early).restarts { count <= line.node(late).restarts[id] }
}

// A restarted controller knows only of its own choices behind its checkpoint, and they're as it
// left them.
pub proof fn restarts_are_from_safe_states(line: Timeline, at: Int) {
  require line.has(at)
  claim if line.events[at].cause is :restarted(origin, _) {
    (taker, writer) = (line.node(origin.taken), line.node(origin.written))
    origin.taken <= origin.written < at
      and line.source(at) == origin.taken
      and knows_as_much(line, at, origin.taken)
      and knows_as_much(line, at, origin.written)
      and (every owner, history in taker.histories {
        history.records.size <= writer.histories[owner].safe
      })
      and (every choice in 0..line.events.size {
        if line.holds(origin.taken, choice) { line.holds(origin.written, choice) }
      })
      and every owner, history in line.node(at).histories {
        history.records.size == (if owner == line.id(at) { taker.handled } else { 0 })
          and history.records.forgotten == history.records.size
      }
  }

  unfold can_follow(line.events, at, line.events[at])
  if line.events[at].cause is :restarted(origin, _) {
    a_run_only_learns(line, origin.taken, origin.written)
  }
}

// Whoever holds a record has heard from the run that made it.
pub proof fn holders_are_informed(line: Timeline, at: Int, choice: Int) {
  require line.has(at), line.is_choice(choice), line.holds(at, choice)
  decreases at
  claim knows_as_much(line, at, choice) and line.depends_on(at, choice)

  restarts_are_from_safe_states(line, at)
  if line.previous(at) is some(previous) and line.holds(previous, choice) {
    holders_are_informed(line, previous, choice)
  } else if line.source(at) is some(source) and line.holds(source, choice) {
    holders_are_informed(line, source, choice)
  }
}

// Nobody makes up a record.
pub proof fn records_are_real(line: Timeline, at: Int, owner: Int, position: Int) {
  require line.has(at), 0 <= owner < line.group.size
  require line.node(at).histories[owner].accounts_for(position)
  decreases at
  claim any choice in 0..=at {
    is_choice_at(line, choice, owner, position)
      and line.holds(at, choice)
      and line.is_recorded_in(choice, line.node(at))
  }

  if line.previous(at) is some(previous)
      and line.node(previous).histories[owner].accounts_for(position) {
    records_are_real(line, previous, owner, position)
  } else if line.source(at) is some(source) {
    restarts_are_from_safe_states(line, at)
    (theirs, ours) = (line.node(source).histories[owner], line.node(at).histories[owner])
    prove theirs.accounts_for(position)
    prove position < ours.records.forgotten
      or theirs.records.get(position) == ours.records.get(position)
    records_are_real(line, source, owner, position)
  } else {
    prove is_choice_at(line, at, owner, position)
  }
}

// Whether no recovery that `at` knows of can have abandoned the choice.
pub spec fn is_live(line: Timeline, choice: Int, at: Int) -> Bool {
  require line.has(at), line.has(choice)

  line.is_spread(choice) or any holder_event in 0..line.events.size {
    line.holds(holder_event, choice) and not is_outlived(line, holder_event, at)
  }
}

proof fn live_choices_are_pooled(line: Timeline, at: Int, choice: Int, recovery: Int) {
  require line.has(at), line.has(choice), line.is_recovery(recovery)
  require is_live(line, choice, at),
    knows_as_much(line, at, recovery),
    is_outlived(line, choice, recovery)
  claim line.holds(recovery, choice)

  if line.is_spread(choice) { spread_records_are_pooled(line, recovery, choice, choice) }
  prove every holder_event in 0..line.events.size {
    if line.holds(holder_event, choice) and not is_outlived(line, holder_event, at) {
      line.holds(recovery, choice)
    }
  } by {
    survivors_records_are_pooled(line, recovery, holder_event, choice, choice)
  }
}

// A position is only used again after a recovery that abandoned it.
pub proof fn live_choices_arent_replaced(line: Timeline, at: Int, choice: Int, later: Int) {
  require line.has(at), line.is_choice(choice), line.is_choice(later)
  require choice < later and line.id(choice) == line.id(later)
  require is_live(line, choice, at), knows_as_much(line, at, later)
  claim line.position(choice) < line.position(later)

  runs_are_in_order(line, choice, later)
  if line.previous(later) is some(previous) {
    if line.run(choice) == line.run(later) {
      a_run_only_learns(line, choice, previous)
      return
    }

    recovery = recovery_before(line, previous)
    a_run_only_learns(line, recovery, previous)
    prove knows_as_much(line, at, recovery)
    prove is_outlived(line, choice, recovery)

    // It was recovered, so the new run's choices go after it.
    live_choices_are_pooled(line, at, choice, recovery)
  }
}

pub proof fn live_choices_agree(line: Timeline, at: Int, one: Int, other: Int) {
  require line.has(at),
    line.is_choice(one),
    is_choice_at(line, other, line.id(one), line.position(one))
  require is_live(line, one, at), is_live(line, other, at)
  require knows_as_much(line, at, one), knows_as_much(line, at, other)
  claim one == other

  if one < other { live_choices_arent_replaced(line, at, one, other) }
  if other < one { live_choices_arent_replaced(line, at, other, one) }
}

// Whether `holder_event` is a state of the holder's run, as `at` knows it, that had reached the
// position.
spec fn is_receipt(
  line: Timeline,
  at: Int,
  owner: Int,
  position: Int,
  holder: Int,
  holder_event: Int,
) -> Bool {
  require line.has(at), 0 <= owner < line.group.size, 0 <= holder < line.group.size

  0 <= holder_event <= at
    and line.id(holder_event) == holder
    and line.run(holder_event) == line.node(at).restarts[holder]
    and knows_as_much(line, at, holder_event)
    and position < line.node(holder_event).histories[owner].records.size
}

// Nobody is counted as a holder without having been one.
proof fn holders_are_real(line: Timeline, at: Int, owner: Int, position: Int, holder: Int) {
  require line.has(at), 0 <= owner < line.group.size, 0 <= holder < line.group.size
  require 0 <= position < line.node(at).histories[owner].reach[holder]
  decreases at
  claim any holder_event in 0..=at { is_receipt(line, at, owner, position, holder, holder_event) }

  unfold can_follow(line.events, at, line.events[at])
  if is_receipt(line, at, owner, position, holder, at) { return }
  if line.previous(at) is some(previous)
      and position < line.node(previous).histories[owner].reach[holder]
      and line.node(previous).restarts[holder] == line.node(at).restarts[holder] {
    holders_are_real(line, previous, owner, position, holder)
  } else if line.events[at].cause is :heard(_, author, frame) {
    prove frame.vouches_for(owner, holder, position + 1)
    if is_receipt(line, at, owner, position, holder, author) { return }
    holders_are_real(line, author, owner, position, holder)
  }
}

// Whether a choice that `at` may know of was made at that position, and has had enough holders.
pub spec fn is_settled(line: Timeline, at: Int, owner: Int, position: Int) -> Bool {
  require line.has(at)

  any choice in 0..line.events.size {
    is_choice_at(line, choice, owner, position)
      and line.is_spread(choice)
      and knows_as_much(line, at, choice)
  }
}

// A state that has reached a live choice's position either holds that very choice, or needn't.
proof fn same_position_same_choice(line: Timeline, at: Int, choice: Int, holder_event: Int) {
  require line.has(at), line.has(holder_event), line.is_choice(choice), is_live(line, choice, at)
  require knows_as_much(line, at, choice), knows_as_much(line, at, holder_event)
  require not is_outlived(line, holder_event, at)
  require line.node(holder_event).histories[line.id(choice)].accounts_for(line.position(choice))
    or is_settled(line, holder_event, line.id(choice), line.position(choice))
  claim line.holds(holder_event, choice) or line.is_spread(choice)

  (owner, position) = (line.id(choice), line.position(choice))
  if line.node(holder_event).histories[owner].accounts_for(position) {
    records_are_real(line, holder_event, owner, position)
  }

  prove every other in 0..line.events.size {
    if is_choice_at(line, other, owner, position)
        and (line.holds(holder_event, other)
          or (line.is_spread(other) and knows_as_much(line, holder_event, other))) {
      other == choice
    }
  } by {
    if line.holds(holder_event, other) { holders_are_informed(line, holder_event, other) }
    live_choices_agree(line, at, choice, other)
  }
}

// A record that's taken to be safe has really had enough holders.
pub proof fn safe_records_are_spread(line: Timeline, at: Int, owner: Int, position: Int) {
  require line.has(at), 0 <= owner < line.group.size
  require 0 <= position < line.node(at).histories[owner].safe
  decreases at
  claim is_settled(line, at, owner, position)

  unfold can_follow(line.events, at, line.events[at])
  history = line.node(at).histories[owner]
  if line.previous(at) is some(previous) and position < line.node(previous).histories[owner].safe {
    safe_records_are_spread(line, previous, owner, position)
    return
  }

  if line.events[at].cause is :restarted(origin, _) {
    restarts_are_from_safe_states(line, at)
    safe_records_are_spread(line, origin.written, owner, position)
    return
  }

  if line.source(at) is some(source) and position < line.node(source).histories[owner].safe {
    safe_records_are_spread(line, source, owner, position)
    return
  }

  // This controller counted the holders itself.
  prove history.accounts_for(position) and history.is_spread(history.safe)
  records_are_real(line, at, owner, position)
  prove every choice in 0..=at {
    if is_choice_at(line, choice, owner, position) and line.holds(at, choice) {
      line.is_spread(choice) and knows_as_much(line, at, choice)
    }
  } by {
    holders_are_informed(line, at, choice)
    prove every holder in 0..line.group.size {
      if history.reach[holder] >= history.safe {
        line.has_held(holder, choice) or line.is_spread(choice)
      }
    } by {
      holders_are_real(line, at, owner, position, holder)
      prove every holder_event in 0..=at {
        if is_receipt(line, at, owner, position, holder, holder_event) {
          line.holds(holder_event, choice) or line.is_spread(choice)
        }
      } by {
        if not line.node(holder_event).histories[owner].accounts_for(position) {
          safe_records_are_spread(line, holder_event, owner, position)
        }

        same_position_same_choice(line, at, choice, holder_event)
      }
    }

    if not line.is_spread(choice) {
      counts_at_most(history.reach, history.safe, line.holders(choice))
    }
  }
}

proof fn counts_at_most(reach: [Size], count: Int, holders: [Bool]) {
  require reach.size == holders.size, every id, reached in reach { reached < count or holders[id] }
  claim reach.count(reached => reached >= count) <= holders.count(is_holder => is_holder)
}

pub proof fn safe_choices_are_spread(line: Timeline, at: Int, choice: Int) {
  require line.has(at), line.is_choice(choice), line.holds(at, choice)
  require line.position(choice) < line.node(at).histories[line.id(choice)].safe
  claim line.is_spread(choice)

  holders_are_informed(line, at, choice)
  safe_records_are_spread(line, at, line.id(choice), line.position(choice))
  prove every other in 0..line.events.size {
    if is_choice_at(line, other, line.id(choice), line.position(choice))
        and line.is_spread(other)
        and knows_as_much(line, at, other) {
      other == choice
    }
  } by {
    live_choices_agree(line, at, choice, other)
  }
}

// A held record is a true copy.
pub proof fn held_records_are_true(line: Timeline, at: Int, choice: Int) {
  require line.has(at), line.is_choice(choice), line.holds(at, choice)
  claim line.is_recorded_in(choice, line.node(at))

  holders_are_informed(line, at, choice)
  records_are_real(line, at, line.id(choice), line.position(choice))
  prove every other in 0..=at {
    if is_choice_at(line, other, line.id(choice), line.position(choice)) and line.holds(at, other) {
      other == choice
    }
  } by {
    live_choices_agree(line, at, choice, other)
  }
}

// Records travel with all that depends on them, until they've had enough holders.
pub proof fn records_follow_their_effects(line: Timeline, at: Int, choice: Int) {
  require line.has(at), line.is_choice(choice), line.depends_on(at, choice)
  decreases at
  claim line.holds(at, choice) or line.is_spread(choice)

  unfold can_follow(line.events, at, line.events[at])
  (owner, position) = (line.id(choice), line.position(choice))
  if at == choice or line.is_spread(choice) { return }
  if line.previous(at) is some(previous) and line.depends_on(previous, choice) {
    records_follow_their_effects(line, previous, choice)
    a_run_only_learns(line, previous, at)
  } else if line.events[at].cause is :restarted(origin, _) {
    restarts_are_from_safe_states(line, at)
    records_follow_their_effects(line, origin.taken, choice)

    // A checkpoint is only written once each record that was held when it was taken is safe.
    prove line.holds(origin.taken, choice)
    prove position < line.node(origin.taken).histories[owner].records.size
    safe_choices_are_spread(line, origin.written, choice)
  } else if line.source(at) is some(source) {
    records_follow_their_effects(line, source, choice)
    history = line.node(source).histories[owner]
    if position < history.safe {
      safe_choices_are_spread(line, source, choice)
    } else if position < history.reach[line.id(at)] {
      // The frame may leave the record out, as this run had it already.
      holders_are_informed(line, source, choice)
      holders_are_real(line, source, owner, position, line.id(at))
      prove every holder_event in 0..=source {
        if is_receipt(line, source, owner, position, line.id(at), holder_event) {
          line.holds(at, choice)
        }
      } by {
        if not line.node(holder_event).histories[owner].accounts_for(position) {
          safe_records_are_spread(line, holder_event, owner, position)
        }

        same_position_same_choice(line, source, choice, holder_event)
        a_run_only_learns(line, holder_event, at)
      }
    } else {
      prove line.heard(at) is some(frame) and covers(frame.excerpts(), owner, position)
      prove line.node(at).histories[owner].accounts_for(position)
    }
  }
}
