// One controller's end of an ordered, reliable stream of messages to and from one peer.
import ./group { Word }
import ./tail { Tail }

pub type Link {
  // Every message is kept, since a peer that crashes needs them all again.
  pub readonly sent: Tail<Word> = Tail.new(),
  pub readonly acknowledged: Size = 0,

  pub readonly received: Tail<Word> = Tail.new(),
  pub readonly taken: Size = 0,
}
  claim @received.forgotten <= @taken <= @received.size
  claim @sent.forgotten <= @acknowledged

// Whether `later` has each of the earlier words in its place, unless it has forgotten it.
pub spec fn extends(later: Tail<Word>, earlier: Tail<Word>) -> Bool {
  later.size >= earlier.size
    and later.forgotten >= earlier.forgotten
    and every at in later.forgotten..earlier.size { later.get(at) == earlier.get(at) }
}

pub fn Link.new() -> Link { Link {} }

pub fn Link.send(edit self, word: Word) { @sent.push(word) }

// The peer can be ahead of `sent`, while a replay is making the same messages again.
pub fn Link.has_unacknowledged(self) -> Bool { @acknowledged < @sent.size }

pub fn Link.unacknowledged(self) -> [Word] {
  require @has_unacknowledged()

  @sent.items_from(@acknowledged)
}

pub fn Link.acknowledge(edit self, count: Size) { @acknowledged = max(@acknowledged, count) }

// The peer has lost its memory, so every message has to be sent again.
pub fn Link.rewind(edit self) { @acknowledged = @sent.forgotten }

// Stores the peer's messages from position `first` on. A sender always starts from the first one
// that wasn't acknowledged, so frames may overlap but can't leave a gap.
pub fn Link.store(edit self, first: Size, words: [Word]) {
  require first <= @received.size

  // A frame that's repeated or late changes no message, and adds none twice.
  claim extends(@received, old @received) and @received.forgotten == old @received.forgotten
  claim @taken == old @taken
  claim @received.size == max(old @received.size, first + words.size)
  claim every at in old @received.size..@received.size { @received.get(at) == words[at - first] }

  known = @received.size - first
  for at in known..words.size { @received.push(words[at]) }
}

pub fn Link.has_message(self) -> Bool { @taken < @received.size }

pub fn Link.take_message(edit self) -> Word? {
  claim result == @received.get(old @taken) and @received == old @received
  claim @taken == old @taken + Int(result is not none)

  word = try @received.get(@taken)
  @taken += 1
  word
}

test "overlapping and repeated frames give each message once, in order" {
  var link = Link.new()
  link.store(0, [10, 11])
  link.store(1, [11, 12])
  link.store(0, [10])
  expect [link.take_message(), link.take_message(), link.take_message()] == [10, 11, 12]
  expect link.take_message() is none
}

test "a late receipt doesn't undo a newer one" {
  var link = Link.new()
  for word in 10..13 { link.send(Word(word)) }
  link.acknowledge(2)
  link.acknowledge(1)
  expect link.unacknowledged() == [12]
}
