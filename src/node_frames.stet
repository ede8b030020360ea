// The terms in which a controller's claims describe the frames that it sends and receives.
part of node

// Whether this controller, as it is now, could have written the frame.
pub spec fn Node.is_author_of(self, frame: Frame) -> Bool {
  frame.from == @id and frame.restarts == @restarts and @may_say(frame.to, frame.body)
}

// Whether all that `body` says is true, and it leaves out no record that `to` needs.
pub spec fn Node.may_say(self, to: Int, body: Body) -> Bool {
  match body {
    :messages(first, words, excerpts) => @passes_on(to, excerpts)
      and first <= @links[to].sent.size
      and words == @links[to].sent[first..]
    :records(excerpts) => @passes_on(to, excerpts)
    :message_receipt(count, holdings) =>
      @has_holdings(holdings) and @links.get(to)?.received.size == count
    :record_receipt(holdings) => @has_holdings(holdings)
    :question => true
    :answer(is_intact, count, excerpts) => is_intact == (@phase is :running)
      and @links.get(to)?.received.size == count
      and @is_source_of(excerpts)
      and every owner, history in @histories {
        every at, record in history.records { record is none or covers(excerpts, owner, at) }
      }
  }
}

pub spec fn Node.is_source_of(self, excerpts: [Excerpt]) -> Bool {
  every excerpt in excerpts {
    excerpt.owner < @histories.size and @histories[excerpt.owner].is_source_of(excerpt)
  }
}

// Whether the excerpts have every record that isn't safe, and that `to` isn't known to hold.
pub spec fn Node.passes_on(self, to: Int, excerpts: [Excerpt]) -> Bool {
  0 <= to < @group.size and @is_source_of(excerpts) and every owner, history in @histories {
    every at in max(history.safe, history.reach[to])..history.records.size {
      covers(excerpts, owner, at)
    }
  }
}

pub spec fn Node.has_holdings(self, holdings: [Holding]) -> Bool {
  every holding in holdings {
    holding.owner < @histories.size and holding.count <= @histories[holding.owner].records.size
  }
}

// Who has answered a pooling controller, once it has received the frame. News of a restart voids
// the answers so far, and a stale answer doesn't count.
pub spec fn Node.standings_after(self, frame: Frame) -> [Standing] {
  has_news = any id, count in @restarts { id < frame.restarts.size and frame.restarts[id] > count }
  standings = match @phase {
    :pooling(roll_call) if not has_news => roll_call.standings
    else => unanswered(@group.size, @id)
  }

  match frame.body {
    :answer(is_intact, _, _) if not @is_stale(frame) =>
      with_answer(standings, frame.from, is_intact)
    else => standings
  }
}

// Whether the phase is the one that these answers call for.
pub spec fn Node.is_decided_by(self, standings: [Standing]) -> Bool {
  match verdict_of(standings, @group.tolerance) {
    :incomplete => @phase is :pooling(roll_call) and roll_call.standings == standings
    :enough => @phase is :running
    :too_many_failed => @phase is :halted
  }
}
