// One controller's end of an ordered, reliable stream of messages to and from one peer.
import ./group { Word }
import ./tail { Tail }

pub type Link {
  // A peer that crashes needs its messages again, so each is kept until it's behind that peer's
  // written checkpoint.
  pub readonly sent: Tail<Word> = Tail.new(),
  pub readonly acknowledged: Size = 0,

  pub readonly received: Tail<Word> = Tail.new(),
  pub readonly taken: Size = 0,
}
  claim @received.forgotten <= @taken <= @received.size
  claim @sent.forgotten <= @acknowledged

// Whether `later` has each of the earlier words in its place, unless it has forgotten it.
pub spec fn extends(later: Tail<Word>, earlier: Tail<Word>) -> Bool {
  later.size >= earlier.size
    and later.forgotten >= earlier.forgotten
    and every at in later.forgotten..earlier.size { later.get(at) == earlier.get(at) }
}

pub fn Link.new() -> Link { Link {} }

pub spec fn Link.is_unused(self) -> Bool {
  @sent.size == 0 and @acknowledged == 0 and @received.size == 0
}

pub fn Link.send(edit self, word: Word) { @sent.push(word) }

// The peer can be ahead of `sent`, while a replay is making the same messages again.
pub fn Link.has_unacknowledged(self) -> Bool { @acknowledged < @sent.size }

pub fn Link.unacknowledged(self) -> [Word] {
  require @has_unacknowledged()

  @sent.items_from(@acknowledged)
}

// How many of a peer's messages have arrived, and how many of those will never be needed again.
pub data Arrivals { count: Size, forgotten: Size = 0 }

pub fn Link.arrivals(self) -> Arrivals {
  Arrivals { count: @received.size, forgotten: @received.forgotten }
}

pub fn Link.acknowledge(edit self, arrivals: Arrivals) {
  require arrivals.forgotten <= arrivals.count
  claim @acknowledged == max(old @acknowledged, arrivals.count)
  claim @sent.forgotten == max(old @sent.forgotten, min(arrivals.forgotten, @sent.size))
  claim @sent.size == old @sent.size and extends(@sent, old @sent)

  @acknowledged = max(@acknowledged, arrivals.count)

  // A replay may not have got as far as the peer's checkpoint.
  @sent.forget(min(arrivals.forgotten, @sent.size))
}

// The peer has lost its memory, so every message that's kept has to be sent again.
pub fn Link.rewind(edit self) { @acknowledged = @sent.forgotten }

// Stores the peer's messages from position `first` on. A sender always starts from the first one
// that wasn't acknowledged, so frames may overlap but can't leave a gap.
pub fn Link.store(edit self, first: Size, words: [Word]) {
  require first <= @received.size

  // A frame that's repeated or late changes no message, and adds none twice.
  claim extends(@received, old @received) and @received.forgotten == old @received.forgotten
  claim @taken == old @taken
  claim @received.size == max(old @received.size, first + words.size)
  claim every at in old @received.size..@received.size { @received.get(at) == words[at - first] }

  known = @received.size - first
  for at in known..words.size { @received.push(words[at]) }
}

pub fn Link.has_message(self) -> Bool { @taken < @received.size }

pub fn Link.take_message(edit self) -> Word? {
  claim result == @received.get(old @taken) and @received == old @received
  claim @taken == old @taken + Int(result is not none)

  word = try @received.get(@taken)
  @taken += 1
  word
}

// How many messages the program had sent and had taken, at a checkpoint.
pub data Mark { sent: Size, taken: Size }

pub fn Link.mark(self) -> Mark { Mark { sent: @sent.size, taken: @taken } }

// Returns the link for a controller that restarts from the mark. The peer will resend the messages
// that hadn't been taken.
pub fn Link.as_of(self, mark: Mark) -> Link {
  claim @is_saved_in(result, mark)

  sent = @sent.up_to(mark.sent)
  var received = Tail.new<Word>()
  received.forget(mark.taken)
  Link { sent, acknowledged: sent.forgotten, received, taken: mark.taken }
}

// The checkpoint at the mark is in flash, so the messages that it had taken are needless.
pub fn Link.note_written(edit self, mark: Mark) {
  require mark.taken <= @taken
  claim @received.forgotten == max(old @received.forgotten, mark.taken)
  claim @received.size == old @received.size and extends(@received, old @received)

  @received.forget(mark.taken)
}

// Whether `saved` stands at the mark, and owes each message from before it that's still kept here.
pub spec fn Link.is_saved_in(self, saved: Link, mark: Mark) -> Bool {
  saved.mark() == mark
    and saved.received.forgotten == saved.received.size
    and saved.sent.forgotten == min(@sent.forgotten, mark.sent)
    and saved.acknowledged == saved.sent.forgotten
    and every at in saved.sent.forgotten..mark.sent { saved.sent.get(at) == @sent.get(at) }
}

test "overlapping and repeated frames give each message once, in order" {
  var link = Link.new()
  link.store(0, [10, 11])
  link.store(1, [11, 12])
  link.store(0, [10])
  expect [link.take_message(), link.take_message(), link.take_message()] == [10, 11, 12]
  expect link.take_message() is none
}

test "a late receipt doesn't undo a newer one" {
  var link = Link.new()
  for word in 10..13 { link.send(Word(word)) }
  link.acknowledge(Arrivals { count: 2 })
  link.acknowledge(Arrivals { count: 1 })
  expect link.unacknowledged() == [12]
}

test "only the messages after the peer's checkpoint are kept, and sent again" {
  var link = Link.new()
  for word in 10..13 { link.send(Word(word)) }
  link.acknowledge(Arrivals { count: 3, forgotten: 2 })
  link.rewind()
  expect link.sent.kept == [12] and link.unacknowledged() == [12]
}

test "a replay's messages keep their positions, though the peer's checkpoint is ahead of them" {
  var link = Link.new()
  link.acknowledge(Arrivals { count: 2, forgotten: 2 })
  for word in 10..13 { link.send(Word(word)) }
  expect link.unacknowledged() == [12]
}
