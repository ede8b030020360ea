const four = Group { size: 4, tolerance: 2 }

// Controller 0's own history, after it has taken a message from each of `senders`.
fn own_history(senders: [Id]) -> History {
  var history = History.new(four, owner: 0, keeper: 0)
  for from in senders { history.append(:message(from)) }
  history
}

// Absorbs an excerpt whose holders all still have their copies.
fn History.take_in(edit self, excerpt: Excerpt) { @absorb(excerpt, former_holders: []) }

test "a record is safe once it has one more holder than the crashes to survive" {
  var history = own_history([1, 2, 3])
  history.note_holder(1, 3)
  expect history.safe == 0
  history.note_holder(2, 2)
  expect history.safe == 2
  history.note_holder(3, 3)
  expect history.safe == 3
}

test "a holder counts once, however often it says so" {
  var history = own_history([1])
  for _ in 0..3 { history.note_holder(1, 1) }
  expect history.safe == 0
}

test "with no crashes to survive, nothing is passed along" {
  var history = History.new(Group { size: 2, tolerance: 0 }, owner: 0, keeper: 0)
  history.append(:reading(7))
  expect history.safe == 1 and history.news_for(1) is none
}

test "a peer is only sent what it lacks" {
  var history = own_history([1, 2, 3])
  history.note_holder(1, 2)
  expect history.news_for(1)
    == Excerpt { owner: 0, safe: 0, first: 2, choices: [:message(3)], holders: [0] }
  expect history.news_for(2)?.choices == [:message(1), :message(2), :message(3)]
}

test "a holder that has restarted no longer counts, but what was safe stays safe" {
  var history = own_history([1, 2])
  history.note_holder(1, 2)
  history.note_holder(2, 1)
  history.forget_holder(1)
  history.note_holder(2, 2)
  expect history.safe == 1
  expect history.news_for(1)?.first == 1
}

test "records are passed along until they're safe, and no further" {
  var second = History.new(four, owner: 0, keeper: 1)
  second.take_in(own_history([3]).news_for(1) else panic("no news"))
  expect second.safe == 0 and second.news_for(0) is none

  var third = History.new(four, owner: 0, keeper: 2)
  third.take_in(second.news_for(2) else panic("no news"))
  expect third.safe == 1 and third.news_for(3) is none
}

test "a holder that has restarted since a peer named it isn't counted" {
  var history = History.new(four, owner: 0, keeper: 2)
  excerpt = Excerpt { owner: 0, safe: 0, first: 0, choices: [:reading(9)], holders: [0, 1] }
  history.absorb(excerpt, former_holders: [1])
  expect history.reach == [1, 0, 1, 0] and history.safe == 0
}

test "records that became safe elsewhere leave a gap" {
  var history = History.new(four, owner: 0, keeper: 3)
  history.take_in(Excerpt { owner: 0, safe: 2, first: 2, choices: [:reading(9)], holders: [0] })
  expect history.records.kept == [none, none, :reading(9)] and history.safe == 2
}

test "a restarted peer is given every record, on both sides of a gap" {
  var history = History.new(four, owner: 0, keeper: 3)
  history.take_in(Excerpt { owner: 0, safe: 0, first: 0, choices: [:reading(8)], holders: [0] })
  history.take_in(Excerpt { owner: 0, safe: 2, first: 2, choices: [:reading(9)], holders: [0] })

  var restarted = History.new(four, owner: 0, keeper: 1)
  for excerpt in history.all_excerpts() { restarted.take_in(excerpt) }
  expect restarted.records.kept == [:reading(8), none, :reading(9)]
}

test "whoever is given later records forgets those behind the checkpoint, and a late copy is ignored" {
  var owner = own_history([1, 2]), holder = History.new(four, owner: 0, keeper: 1)
  late = owner.news_for(1) else panic("no news")
  holder.take_in(late)
  owner.forget(2)
  owner.append(:message(3))
  holder.take_in(owner.news_for(1) else panic("no news"))
  holder.take_in(late)
  expect holder.records.kept == [:message(3)] and holder.records.size == 3
}

test "a restarted peer is told of a checkpoint that has no record after it" {
  var owner = own_history([1, 2]), restarted = History.new(four, owner: 0, keeper: 1)
  owner.forget(2)
  for excerpt in owner.all_excerpts() { restarted.take_in(excerpt) }
  expect restarted.records.forgotten == 2 and restarted.safe == 2
}
