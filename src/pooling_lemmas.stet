// Why a recovery gets back every record that it has to.
import ./link { extends }
import ./roll_call { Standing, reaches_a_holder, unanswered, verdict_of }
import ./timeline { Timeline, can_follow }

// Nobody hears of a run before it has started.
pub proof fn runs_are_in_order(line: Timeline, early: Int, late: Int) {
  require 0 <= early <= late < line.events.size
  claim line.node(early).restarts[line.id(late)] <= line.run(late)
}

// Within a run, nothing is forgotten unless a checkpoint takes its place.
pub proof fn a_run_only_learns(line: Timeline, early: Int, late: Int) {
  require 0 <= early <= late < line.events.size
  require line.id(early) == line.id(late) and line.run(early) == line.run(late)
  decreases late
  claim if early < late { line.previous(late) is some(previous) and early <= previous }
  claim every id, count in line.node(early).restarts { count <= line.node(late).restarts[id] }
  claim every owner, history in line.node(early).histories {
    line.node(late).histories[owner].keeps_records_of(history)
  }

  claim every peer, link in line.node(early).links {
    extends(line.node(late).links[peer].sent, link.sent)
  }

  claim if line.node(early).phase is not :pooling(_) {
    line.node(late).phase == line.node(early).phase
  }

  claim line.node(early).action_count <= line.node(late).action_count
  claim every choice in 0..line.events.size {
    if line.holds(early, choice) { line.holds(late, choice) }
  }

  if early < late {
    unfold can_follow(line.events, late, line.events[late])
    if line.previous(late) is some(previous) { a_run_only_learns(line, early, previous) }
  }
}

// The recovery that let a restarted controller run again.
pub spec fn recovery_before(line: Timeline, at: Int) -> Int {
  opaque

  require line.has(at), line.node(at).phase is :running, line.run(at) > 0
  decreases at
  claim result <= at and line.is_recovery(result)
  claim line.id(result) == line.id(at) and line.run(result) == line.run(at)

  previous = line.previous(at) else return at
  if line.is_recovery(at) { at } else { recovery_before(line, previous) }
}

// Whether the event is part of a roll call, which it may begin or end.
pub spec fn is_in_roll_call(line: Timeline, at: Int) -> Bool {
  require line.has(at)

  line.node(line.previous(at) else at).phase is :pooling(_)
}

pub spec fn standings_at(line: Timeline, at: Int) -> [Standing] {
  require line.has(at)
  claim result.size == line.group.size
  claim if is_in_roll_call(line, at) { line.node(at).is_decided_by(result) }

  previous = line.previous(at) else return unanswered(line.group.size, line.id(at))
  line.node(at).standings_since(line.node(previous), line.heard(at))
}

// Whether `answer` is a state of `peer` that the roll call at `at` has taken in.
pub spec fn is_answer(line: Timeline, at: Int, peer: Int, answer: Int) -> Bool {
  require line.has(at), 0 <= peer < line.group.size

  0 <= answer <= at
    and line.id(answer) == peer
    and line.node(answer).restarts == line.node(at).restarts
    and (if standings_at(line, at)[peer] is :intact {
      answer < at and line.node(answer).phase is :running
    } else {
      answer == at or line.node(answer).phase is not :running
    })
    and every choice in 0..line.events.size {
      if line.holds(answer, choice) { line.holds(at, choice) }
    }
}

// Whoever takes in an answer then accounts for every record that its author did.
proof fn answers_are_stored(line: Timeline, at: Int, source: Int) {
  require line.has(at), line.source(at) == source
  require line.heard(at) is some(frame) and frame.body is :answer(_, _, _)
  claim every owner, history in line.node(source).histories {
    every position in 0..history.records.size {
      if history.accounts_for(position) { line.node(at).histories[owner].accounts_for(position) }
    }
  }

  unfold can_follow(line.events, at, line.events[at])
}

// Each standing in a roll call goes back to a real state of that peer. It knew of just the same
// restarts, and all that it held is now held here.
pub proof fn answers_are_real(line: Timeline, at: Int, peer: Int) {
  require line.has(at), 0 <= peer < line.group.size
  require is_in_roll_call(line, at), standings_at(line, at)[peer] is not :silent
  decreases at
  claim any answer in 0..=at { is_answer(line, at, peer, answer) }

  unfold can_follow(line.events, at, line.events[at])
  if peer == line.id(at) and standings_at(line, at)[peer] is :blank {
    prove is_answer(line, at, peer, at)
    return
  }

  if line.previous(at) is some(previous) {
    a_run_only_learns(line, previous, at)
    if line.node(previous).restarts == line.node(at).restarts
        and standings_at(line, previous)[peer] == standings_at(line, at)[peer] {
      answers_are_real(line, previous, peer)
      prove every answer in 0..=previous {
        if is_answer(line, previous, peer, answer) { is_answer(line, at, peer, answer) }
      }
    } else {
      prove line.heard(at) is some(frame) and frame.body is :answer(_, _, _) and frame.from == peer
      if line.source(at) is some(source) {
        answers_are_stored(line, at, source)
        prove every choice in 0..line.events.size {
          if line.holds(source, choice) { line.holds(at, choice) }
        }

        prove is_answer(line, at, peer, source)
      }
    }
  }
}

// The state of `peer` whose answer a recovery used.
pub spec fn answer_to(line: Timeline, recovery: Int, peer: Int) -> Int {
  opaque

  require line.is_recovery(recovery), 0 <= peer < line.group.size
  claim is_answer(line, recovery, peer, result)

  proof answers_are_real(line, recovery, peer)

  range_list(0, recovery + 1).first_where(answer => is_answer(line, recovery, peer, answer)) else 0
}

// Whether the event's run had already crashed, as far as the recovery knew.
pub spec fn is_outlived(line: Timeline, at: Int, recovery: Int) -> Bool {
  require line.has(at), line.has(recovery)

  line.run(at) < line.node(recovery).restarts[line.id(at)]
}

// Every answer knew of that crash. So each came later than `at`, and knew of every restart that it
// did.
proof fn answers_come_later(line: Timeline, recovery: Int, at: Int, outlived: Int) {
  require line.is_recovery(recovery), 0 <= at <= outlived < line.events.size
  require is_outlived(line, outlived, recovery)
  claim every id, count in line.node(at).restarts { count <= line.node(recovery).restarts[id] } by {
    answer = answer_to(line, recovery, id)
    if answer <= outlived { runs_are_in_order(line, answer, outlived) }
  }

  claim line.node(at).restarts != line.node(recovery).restarts
}

// A recovery gets every old record that a surviving run ever holds, even one that reaches that run
// after it has answered. Followed back, the record was taken from a run that has crashed, by a
// controller that hadn't yet heard of that, and so hadn't answered.
pub proof fn survivors_records_are_pooled(
  line: Timeline,
  recovery: Int,
  at: Int,
  choice: Int,
  outlived: Int,
) {
  require line.is_recovery(recovery), line.has(at), 0 <= choice <= outlived < line.events.size
  require is_outlived(line, outlived, recovery)
  require line.holds(at, choice), not is_outlived(line, at, recovery)
  decreases at
  claim line.holds(recovery, choice)

  if line.previous(at) is some(previous) and line.holds(previous, choice) {
    survivors_records_are_pooled(line, recovery, previous, choice, outlived)
    return
  }

  if at == choice {
    answers_come_later(line, recovery, at, outlived)
  } else if line.source(at) is some(source) {
    if not is_outlived(line, source, recovery) {
      survivors_records_are_pooled(line, recovery, source, choice, outlived)
      return
    }

    // If it came from flash instead, the recovery had heard of this run, and had its answer.
    unfold can_follow(line.events, at, line.events[at])
    if line.heard(at) is not none {
      prove line.node(at).restarts[line.id(source)] == line.run(source)
      prove line.node(source).restarts[line.id(at)] == line.run(at)
      answers_come_later(line, recovery, source, source)
    }
  }

  answer = answer_to(line, recovery, line.id(at))
  if answer <= at {
    a_run_only_learns(line, answer, at)
  } else {
    a_run_only_learns(line, at, answer)
  }
}

// A recovery gets every old record that has had enough holders, however many have crashed. One of
// them answered that it was intact, so it either never lost the record, or had got it back.
pub proof fn spread_records_are_pooled(line: Timeline, recovery: Int, choice: Int, outlived: Int) {
  require line.is_recovery(recovery), 0 <= choice <= outlived < line.events.size
  require is_outlived(line, outlived, recovery), line.is_spread(choice)
  decreases recovery
  claim line.holds(recovery, choice)

  standings = standings_at(line, recovery)
  reaches_a_holder(standings, line.group.tolerance, line.holders(choice))
  prove every holder_event in 0..line.events.size {
    if line.holds(holder_event, choice) and standings[line.id(holder_event)] is :intact {
      line.holds(recovery, choice)
    }
  } by {
    if is_outlived(line, holder_event, recovery) {
      answer = answer_to(line, recovery, line.id(holder_event))
      earlier = recovery_before(line, answer)
      spread_records_are_pooled(line, earlier, choice, holder_event)
      a_run_only_learns(line, earlier, answer)
    } else {
      survivors_records_are_pooled(line, recovery, holder_event, choice, outlived)
    }
  }
}
