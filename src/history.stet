// What one controller knows of the choices that one controller, maybe itself, has made.
//
// A record is *safe* once more controllers hold it than may fail together. Until then, everyone who
// has it passes it along. Records become safe in order, so one count says which of them are.
//
// A record is forgotten once its owner has written a checkpoint after it. That count travels with
// the later records, so whoever is given new ones can forget old ones.
import ./group { Choice, Group, Id }
import ./tail { Tail }

// Consecutive records of one history, as they travel to a peer.
pub data Excerpt {
  owner: Id,
  safe: Size,           // How many of the owner's records the sender knows to be safe.
  forgotten: Size = 0,  // How many it knows to be behind the owner's written checkpoint.
  first: Size,          // The position of `choices[0]` in the owner's history.
  choices: List<Choice>,
  holders: List<Id>,  // Who is known to hold all of these that aren't safe.
}

pub fn Excerpt.end(self) -> Size { @first + @choices.size }

// Whether one of the excerpts has the record of `owner` at position `at`, or says that it's
// needless.
pub spec fn covers(excerpts: [Excerpt], owner: Int, at: Int) -> Bool {
  any excerpt in excerpts { excerpt.owner == owner and excerpt.covers(at) }
}

pub spec fn Excerpt.covers(self, at: Int) -> Bool {
  0 <= at < @forgotten or @first <= at < @first + @choices.size
}

// Whether one of the excerpts says that the first `count` records of `owner` are needless.
pub spec fn says_forgotten(excerpts: [Excerpt], owner: Int, count: Int) -> Bool {
  any excerpt in excerpts { excerpt.owner == owner and count <= excerpt.forgotten }
}

// Whether one of the excerpts says that the first `count` records of `owner` are safe.
pub spec fn says_safe(excerpts: [Excerpt], owner: Int, count: Int) -> Bool {
  any excerpt in excerpts { excerpt.owner == owner and count <= excerpt.safe }
}

// Whether one of the excerpts says that `holder` has the first `count` records of `owner`.
pub spec fn says_held(excerpts: [Excerpt], owner: Int, holder: Int, count: Int) -> Bool {
  any excerpt in excerpts {
    excerpt.owner == owner
      and count <= excerpt.first + excerpt.choices.size
      and any named in excerpt.holders { named == holder }
  }
}

pub type History {
  pub readonly owner: Id,   // Who made the choices.
  pub readonly keeper: Id,  // Who has this copy.
  pub readonly tolerance: Size,

  // There's a gap wherever a record became safe without passing through here.
  pub readonly records: Tail<Choice?> = Tail.new(),
  pub readonly safe: Size = 0,

  // Controller c is known to hold each record before `reach[c]`, unless that record is safe.
  pub readonly reach: List<Size>,
}
  claim @keeper < @reach.size <= 256
  // Every record that still has to be passed along is here.
  claim @records.forgotten <= @safe <= @records.size
  claim every at in @safe..@records.size { @has(at) }

pub fn History.new(group: Group, owner: Id, keeper: Id) -> History {
  require keeper < group.size
  claim result.tolerance == group.tolerance and result.safe == 0 and result.records.size == 0
  claim result.reach.size == group.size and every reached in result.reach { reached == 0 }

  History { owner, keeper, tolerance: group.tolerance, reach: List.filled(group.size, 0) }
}

// Whether the first `count` records have enough holders for one to outlive any tolerated failure.
pub spec fn History.is_spread(self, count: Int) -> Bool {
  @reach.count(reached => reached >= count) >= @tolerance + 1
}

// Whether it has each of the earlier records, apart from those behind a checkpoint.
pub spec fn History.keeps_records_of(self, earlier: History) -> Bool {
  @records.size >= earlier.records.size
    and @records.forgotten >= earlier.records.forgotten
    and every at in @records.forgotten..earlier.records.size {
      if earlier.has(at) { @records.get(at) == earlier.records.get(at) }
    }
}

pub spec fn History.has(self, at: Int) -> Bool { @records.get(at) is some(some(_)) }

// Whether it has the record, or knows that a checkpoint has taken its place.
pub spec fn History.accounts_for(self, at: Int) -> Bool { 0 <= at < @records.forgotten or @has(at) }

// Whether it has each of the excerpt's records, apart from those behind a checkpoint.
pub spec fn History.has_stored(self, excerpt: Excerpt) -> Bool {
  excerpt.forgotten <= @records.forgotten and every at, choice in excerpt.choices {
    excerpt.first + at < @records.forgotten
      or @records.get(excerpt.first + at) == some(some(choice))
  }
}

// Whether all that has become safe since `earlier` has enough holders, or the excerpts say so.
pub spec fn History.trusts_only(self, earlier: History, excerpts: [Excerpt]) -> Bool {
  (@safe == earlier.safe or says_safe(excerpts, @owner, @safe) or @is_spread(@safe))
    and every at in 0..@records.size {
      @accounts_for(at) or at < earlier.safe or says_safe(excerpts, @owner, at + 1)
    }
}

// Notes that `holder` has the first `count` records, apart from safe ones.
pub fn History.note_holder(edit self, holder: Id, count: Size) {
  require holder < @reach.size, count <= @records.size
  claim @reach == (old @reach).with_item_at(holder, max((old @reach)[holder], count))
  claim @records == old @records

  // A record becomes safe only when it has enough holders, and as soon as it has.
  claim @safe == old @safe or (@safe > old @safe and @is_spread(@safe))
  claim @safe == @records.size or not @is_spread(@safe + 1)

  @reach[holder] = max(@reach[holder], count)
  while @safe < @records.size and @reach.count(reached => reached > @safe) > @tolerance {
    @safe += 1
  }
}

// Stops counting on a controller that has restarted. Safe records stay safe, since that controller
// counts as failed until it has them back.
pub fn History.forget_holder(edit self, holder: Id) {
  require holder < @reach.size
  claim @reach == (old @reach).with_item_at(holder, 0)
  claim @records == old @records and @safe == old @safe

  @reach[holder] = 0
}

// Forgets the first `count` records, since the owner's flash has a checkpoint after them.
pub fn History.forget(edit self, count: Size) {
  claim @records.forgotten == max(old @records.forgotten, count)
  claim @records.size == max(old @records.size, count) and @safe == max(old @safe, count)
  claim @keeps_records_of(old self) and @reach == old @reach

  if count <= @records.forgotten { return }
  @records.forget(count)
  @safe = max(@safe, count)
}

// Adds a choice that the keeper has just made.
pub fn History.append(edit self, choice: Choice) {
  claim @records.kept == old @records.kept + [some(choice)]
  claim @records.forgotten == old @records.forgotten
  claim @safe == old @safe or @is_spread(@safe)

  @records.push(choice)
  @note_holder(@keeper, @records.size)
}

// Adds the records that a peer sent, and what it knew of them. `former_holders` are those that it
// names as holders, and that have since restarted and lost their copies.
pub fn History.absorb(edit self, excerpt: Excerpt, former_holders: [Id]) {
  require excerpt.first <= max(excerpt.safe, @records.size), excerpt.forgotten <= excerpt.safe
  claim @keeps_records_of(old self)
  claim @records.forgotten == max(old @records.forgotten, excerpt.forgotten)

  // Apart from what the peer knew to be safe, only records with enough holders become so.
  claim @safe == max(old @safe, excerpt.safe) or @is_spread(@safe)
  claim @records.size
    == max(max(old @records.size, excerpt.safe), excerpt.first + excerpt.choices.size)
  claim every at in 0..@records.size {
    @accounts_for(at) == ((old self).accounts_for(at) or excerpt.covers(at))
  }

  // It counts on itself, and on the holders that the peer named and that haven't restarted.
  claim every holder, reached in @reach {
    is_named = any named in excerpt.holders { named == holder and not former_holders.has(named) }
    reached >= (old @reach)[holder]
      and (reached == (old @reach)[holder]
        or (holder == @keeper and reached <= @records.size)
        or (is_named and reached == excerpt.first + excerpt.choices.size))
  }

  claim @has_stored(excerpt)

  @forget(excerpt.forgotten)
  while @records.size < max(excerpt.safe, excerpt.end()) { @records.push(none) }
  @safe = max(@safe, excerpt.safe)
  for at, choice in excerpt.choices {
    invariant every place in 0..@records.size {
      @accounts_for(place)
        == ((old self).accounts_for(place)
          or place < excerpt.forgotten
          or excerpt.first <= place < excerpt.first + at)
    }

    position = excerpt.first + at
    if position < @records.forgotten { continue }
    if @records.get(position) is some(some(recorded)) {
      if recorded != choice { panic("a history has two versions") }
    } else {
      @records.set(position, choice)
    }
  }

  @note_holder(@keeper, @records.size)
  for holder in excerpt.holders {
    if not former_holders.has(holder) { @note_holder(holder, excerpt.end()) }
  }
}

// Returns the records to attach to traffic for `peer`.
pub fn History.news_for(self, peer: Id) -> Excerpt? {
  require peer < @reach.size

  // They're exactly those that aren't safe, and that the peer isn't known to hold.
  claim (result is none) == (@safe == @records.size or @reach[peer] >= @records.size)
  claim if result is some(excerpt) {
    excerpt.first == max(@safe, @reach[peer])
      and excerpt.first + excerpt.choices.size == @records.size
      and @is_source_of(excerpt)
  }

  first = max(@safe, @reach[peer])
  if first < @records.size { @excerpt(first, @records.size) } else { none }
}

// Returns every record that's here, for a peer that has lost its own.
pub fn History.all_excerpts(self) -> List<Excerpt> {
  claim every excerpt in result { @is_source_of(excerpt) }
  claim every at in 0..@records.size {
    if @accounts_for(at) { covers(result, @owner, at) }
  }

  var excerpts = List<Excerpt>(), first = @records.forgotten
  for at in @records.forgotten..@records.size {
    if @records.get(at) is some(none) {
      if first < at { excerpts.push(@excerpt(first, at)) }
      first = at + 1
    }
  }

  // The peer is told of the checkpoint even if there's no record after it.
  if first < @records.size or (excerpts.is_empty() and @records.forgotten > 0) {
    excerpts.push(@excerpt(first, @records.size))
  }

  excerpts
}

// Whether `excerpt` is a true copy of some of the records, and of what's known about them.
pub spec fn History.is_source_of(self, excerpt: Excerpt) -> Bool {
  end = excerpt.first + excerpt.choices.size
  excerpt.owner == @owner
    and excerpt.safe == @safe
    and excerpt.forgotten == @records.forgotten
    and end <= @records.size
    and (every holder in excerpt.holders { holder < @reach.size and @reach[holder] >= end })
    and every at, choice in excerpt.choices {
      @records.get(excerpt.first + at) == some(some(choice))
    }
}

fn History.excerpt(self, first: Size, end: Size) -> Excerpt {
  require @records.forgotten <= first <= end <= @records.size
  claim result.first == first and result.choices.size == end - first and @is_source_of(result)

  var choices = List<Choice>(), holders = List<Id>()
  for at in first..end {
    some(some(choice)) = @records.get(at) else panic("an excerpt has no gaps")
    choices.push(choice)
  }

  if end > @safe {
    for holder, reached in @reach {
      if reached >= end { holders.push(holder) }
    }
  }

  Excerpt { owner: @owner, safe: @safe, forgotten: @records.forgotten, first, choices, holders }
}
