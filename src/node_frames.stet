// The terms in which a controller's claims describe the frames that it sends and receives.
part of node

// Whether this controller, as it is now, could have written the frame.
pub spec fn Node.is_author_of(self, frame: Frame) -> Bool {
  frame.from == @id and frame.restarts == @restarts and @may_say(frame.to, frame.body)
}

// Whether all that `body` says is true, and it leaves out no record that `to` needs.
pub spec fn Node.may_say(self, to: Int, body: Body) -> Bool {
  match body {
    :messages(first, words, excerpts) => @passes_on(to, excerpts)
      and @links[to].sent.forgotten <= first <= @links[to].sent.size
      and words == @links[to].sent.items_from(first)
    :records(excerpts) => @passes_on(to, excerpts)
    :message_receipt(arrivals, holdings) => @has_holdings(holdings) and @has_arrivals(to, arrivals)
    :record_receipt(holdings) => @has_holdings(holdings)
    :question | :restart_news => true
    :answer(is_intact, arrivals, excerpts) => is_intact == (@phase is :running)
      and @has_arrivals(to, arrivals)
      and @is_source_of(excerpts)
      and every owner, history in @histories {
        every at in 0..history.records.size {
          if history.accounts_for(at) { covers(excerpts, owner, at) }
        }
      }
  }
}

pub spec fn Node.is_source_of(self, excerpts: [Excerpt]) -> Bool {
  every excerpt in excerpts {
    excerpt.owner < @histories.size and @histories[excerpt.owner].is_source_of(excerpt)
  }
}

// Whether the excerpts have every record that isn't safe, and that `to` isn't known to hold.
pub spec fn Node.passes_on(self, to: Int, excerpts: [Excerpt]) -> Bool {
  0 <= to < @group.size and @is_source_of(excerpts) and every owner, history in @histories {
    every at in max(history.safe, history.reach[to])..history.records.size {
      covers(excerpts, owner, at)
    }
  }
}

pub spec fn Node.has_holdings(self, holdings: [Holding]) -> Bool {
  every holding in holdings {
    holding.owner < @histories.size and holding.count <= @histories[holding.owner].records.size
  }
}

pub spec fn Node.has_arrivals(self, from: Int, arrivals: Arrivals) -> Bool {
  @links.get(from) is some(link)
    and arrivals.count == link.received.size
    and arrivals.forgotten == link.received.forgotten
}
