// How a controller takes checkpoints, and when it may write them.
part of node

// Marks this point in the history. The caller keeps a copy of the program, and has to have passed
// on all that it did.
pub fn Node.take_checkpoint(edit self) {
  claim (old @unwritten.items()).is_prefix_of(@unwritten.items())
  claim @unwritten.size == old @unwritten.size + 1
  claim (old self).is_marked_by(@unwritten[old @unwritten.size])

  @unwritten.push_back(PendingCheckpoint {
    choices: @handled,
    action_count: @action_count,
    marks: @links.map(link => link.mark()),
    needs: @record_counts(),
  })

  @is_spread_due = true
}

// Whether `pending` is of the controller just as it is, and waits for every record that it has.
pub spec fn Node.is_marked_by(self, pending: PendingCheckpoint) -> Bool {
  pending.choices == @handled
    and pending.action_count == @action_count
    and pending.marks.size == @links.size
    and pending.needs.size == @histories.size
    and (every peer, link in @links { pending.marks[peer] == link.mark() })
    and every owner, history in @histories { pending.needs[owner] == history.records.size }
}

// Returns the oldest unwritten checkpoint, once it may be written. Then call `note_written`.
pub fn Node.checkpoint_to_write(self) -> Checkpoint? {
  claim (result is not none) == @may_write()
  claim if result is some(checkpoint) { @fills_in(@unwritten[0], checkpoint) }

  oldest = try @unwritten.first()
  if not @has_made_safe(oldest.needs) { return none }

  // An earlier action never waits for more records than a checkpoint does. So it's no delay to have
  // it released first, and then a crash can't lose it.
  if @held_actions.any(held => held.action.number < oldest.action_count) { return none }

  Checkpoint {
    choices: oldest.choices,
    action_count: oldest.action_count,
    restarts: @restarts,
    links: List.filled_by(@links.size, peer => @links[peer].as_of(oldest.marks[peer])),
  }
}

// Whether all that the oldest checkpoint waits for is safe, and it would leave no action behind.
pub spec fn Node.may_write(self) -> Bool {
  @unwritten.items().first() is some(oldest)
    and @are_safe(oldest.needs)
    and every held in @held_actions.items() { held.action.number >= oldest.action_count }
}

// Whether `checkpoint` is `pending`, with the messages and the restart counts that are here.
pub spec fn Node.fills_in(self, pending: PendingCheckpoint, checkpoint: Checkpoint) -> Bool {
  checkpoint.choices == pending.choices
    and checkpoint.action_count == pending.action_count
    and checkpoint.restarts == @restarts
    and pending.marks.size == @links.size
    and every peer, link in checkpoint.links { @links[peer].is_saved_in(link, pending.marks[peer]) }
}

// The checkpoint from `checkpoint_to_write` is now in flash, so the records and the messages behind
// it are needless.
pub fn Node.note_written(edit self) {
  proved require @may_write()
  claim @unwritten.items() == (old @unwritten.items())[1..]
  claim every owner, history in @histories {
    before = (old @histories)[owner].records.forgotten
    history.records.forgotten
      == if owner == @id { max(before, (old @unwritten)[0].choices) } else { before }
  }

  claim every peer, link in @links {
    link.received.forgotten
      == max((old @links)[peer].received.forgotten, (old @unwritten)[0].marks[peer].taken)
  }

  written = @unwritten.remove(0)
  @histories[@id].forget(written.choices)
  for peer, edit link in @links { link.note_written(written.marks[peer]) }
}

// Whether it has just restarted, and knows of nothing but what was in flash.
pub spec fn Node.is_rebuilt_from(self, checkpoint: Checkpoint) -> Bool {
  @phase is :pooling(roll_call)
    and roll_call.standings == unanswered(@group.size, @id)
    and @links == checkpoint.links
    and (every peer, count in @restarts { peer == @id or count == checkpoint.restarts[peer] })
    and (every owner, history in @histories {
      history.records.size == (if owner == @id { checkpoint.choices } else { 0 })
        and history.records.forgotten == history.records.size
        and every reached in history.reach { reached == 0 }
    })
    and @handled == checkpoint.choices
    and @action_count == checkpoint.action_count
    and @held_actions.is_empty()
    and @unwritten.is_empty()
    and @replies.is_empty()
}
