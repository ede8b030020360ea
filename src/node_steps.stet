// What one call may do to a controller's state. Every public method is proved to keep to this.
part of node

pub spec fn Node.accepted(self, frame: Frame) -> Frame? {
  if @is_stale(frame) { none } else { frame }
}

// Whether this state can come straight after `earlier`. `heard` is the frame that was accepted in
// between, if there was one.
pub spec fn Node.follows(self, earlier: Node, heard: Frame?) -> Bool {
  @id == earlier.id
    and @group == earlier.group
    and @restarts_follow(earlier, heard)
    and @records_follow(earlier, heard)
    and @safety_follows(earlier, heard)
    and @holders_follow(earlier, heard)
    and @messages_follow(earlier, heard)
    and @phase_follows(earlier, heard)
    and @actions_follow(earlier)
    and @checkpoints_follow(earlier)
}

pub spec fn excerpts_in(heard: Frame?) -> [Excerpt] {
  if heard is some(frame) { frame.excerpts() } else { [] }
}

// No restart is forgotten. An accepted frame tells of none that isn't known now, and isn't stale.
pub spec fn Node.restarts_follow(self, earlier: Node, heard: Frame?) -> Bool {
  require @group == earlier.group

  (every id, count in @restarts { count >= earlier.restarts[id] })
    and if heard is some(frame) {
      frame.restarts.size == @restarts.size
        and (every id, count in @restarts { frame.restarts[id] <= count })
        and not @is_stale(frame)
    }
}

// Whether it has added one record to its own history, without hearing of it from anyone.
pub spec fn Node.has_chosen(self, earlier: Node, heard: Frame?) -> Bool {
  require @group == earlier.group

  heard is none
    and earlier.phase is :running
    and @histories[@id].records.size == earlier.histories[@id].records.size + 1
    and @histories[@id].has(earlier.histories[@id].records.size)
}

// No record is changed, or is lost unless it's behind a checkpoint. The new ones are the frame's,
// or else one choice of its own.
pub spec fn Node.records_follow(self, earlier: Node, heard: Frame?) -> Bool {
  require @group == earlier.group

  (every excerpt in excerpts_in(heard) { @has_stored(excerpt) })
    and every owner, history in @histories {
      before = earlier.histories[owner]
      history.keeps_records_of(before) and every at in 0..history.records.size {
        if history.accounts_for(at) {
          before.accounts_for(at)
            or covers(excerpts_in(heard), owner, at)
            or (owner == @id and at == before.records.size and @has_chosen(earlier, heard))
        }
      }
    }
}

pub spec fn Node.safety_follows(self, earlier: Node, heard: Frame?) -> Bool {
  require @group == earlier.group

  every owner, history in @histories {
    history.trusts_only(earlier.histories[owner], excerpts_in(heard))
  }
}

// It only counts on itself, and on holders that the frame vouches for or that it already counted
// on. Those mustn't have restarted since.
pub spec fn Node.holders_follow(self, earlier: Node, heard: Frame?) -> Bool {
  require @group == earlier.group

  every owner, history in @histories {
    every holder, reached in history.reach {
      reached == 0
        or (holder == @id and reached <= history.records.size)
        or (heard is some(frame)
          and frame.vouches_for(owner, holder, reached)
          and frame.restarts.get(holder) == @restarts[holder])
        or (reached == earlier.histories[owner].reach[holder]
          and @restarts[holder] == earlier.restarts[holder])
    }
  }
}

// No message is changed, and each one that arrives is the frame's word for that position.
pub spec fn Node.messages_follow(self, earlier: Node, heard: Frame?) -> Bool {
  require @group == earlier.group

  every peer, link in @links {
    before = earlier.links[peer].received
    extends(link.sent, earlier.links[peer].sent)
      and extends(link.received, before)
      and every at in before.size..link.received.size {
        heard is some(frame)
          and frame.from == peer
          and frame.body is :messages(first, words, _)
          and words.get(at - first) == link.received.get(at)
      }
  }
}

// Only a roll call changes the phase.
pub spec fn Node.phase_follows(self, earlier: Node, heard: Frame?) -> Bool {
  if earlier.phase is :pooling(_) {
    @is_decided_by(@standings_since(earlier, heard))
  } else {
    @phase == earlier.phase
  }
}

// Who has answered a controller that was pooling. News of a restart voids the answers so far.
pub spec fn Node.standings_since(self, earlier: Node, heard: Frame?) -> [Standing] {
  standings = match earlier.phase {
    :pooling(roll_call) if @restarts == earlier.restarts => roll_call.standings
    else => unanswered(@group.size, @id)
  }

  if heard is some(frame) and frame.body is :answer(is_intact, _, _) {
    with_answer(standings, frame.from, is_intact)
  } else {
    standings
  }
}

// Whether the phase is the one that these answers call for.
pub spec fn Node.is_decided_by(self, standings: [Standing]) -> Bool {
  match verdict_of(standings, @group.tolerance) {
    :incomplete => @phase is :pooling(roll_call) and roll_call.standings == standings
    :enough => @phase is :running
    :too_many_failed => @phase is :halted
  }
}

// A newly held action has the next number, and waits for every record that was known.
pub spec fn Node.actions_follow(self, earlier: Node) -> Bool {
  @action_count >= earlier.action_count and every held in @held_actions.items() {
    earlier.held_actions.items().has(held)
      or (held.action.number == earlier.action_count
        and @action_count > earlier.action_count
        and held.needs.size == earlier.histories.size
        and every owner, history in earlier.histories { held.needs[owner] == history.records.size })
  }
}

// The program only moves on, and a newly taken checkpoint is of the controller as it was.
pub spec fn Node.checkpoints_follow(self, earlier: Node) -> Bool {
  require @group == earlier.group

  @handled >= earlier.handled
    and (every peer, link in @links { link.taken >= earlier.links[peer].taken })
    and every pending in @unwritten.items() {
      earlier.unwritten.items().has(pending) or earlier.is_marked_by(pending)
    }
}

// Whether it has forgotten nothing but what the frame, if there was one, said to be needless.
pub spec fn Node.forgets_only(self, earlier: Node, heard: Frame?) -> Bool {
  @group == earlier.group
    and (every owner, history in @histories {
      history.records.forgotten == earlier.histories[owner].records.forgotten
        or says_forgotten(excerpts_in(heard), owner, history.records.forgotten)
    })
    and every peer, link in @links {
      link.received.forgotten == earlier.links[peer].received.forgotten
        and (link.sent.forgotten == earlier.links[peer].sent.forgotten
          or (heard is some(frame)
            and frame.from == peer
            and frame.arrivals() is some(arrivals)
            and link.sent.forgotten <= arrivals.forgotten))
    }
}
