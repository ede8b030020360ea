// One controller's end of an ordered, reliable stream of messages to and from one peer.
import ./group { Word }

pub type Link {
  // Every message is kept, since a peer that crashes needs them all again.
  pub readonly sent: List<Word> = [],
  pub readonly acknowledged: Size = 0,

  pub readonly received: List<Word> = [],
  pub readonly taken: Size = 0,
}
  claim @taken <= @received.size

pub fn Link.new() -> Link { Link {} }

pub fn Link.send(edit self, word: Word) { @sent.push(word) }

// The peer can be ahead of `sent`, while a replay is making the same messages again.
pub fn Link.has_unacknowledged(self) -> Bool { @acknowledged < @sent.size }

pub fn Link.unacknowledged(self) -> [Word] {
  require @has_unacknowledged()

  @sent[@acknowledged..]
}

pub fn Link.acknowledge(edit self, count: Size) { @acknowledged = max(@acknowledged, count) }

// The peer has lost its memory, so every message has to be sent again.
pub fn Link.rewind(edit self) { @acknowledged = 0 }

// Stores the peer's messages from position `first` on. A sender always starts from the first one
// that wasn't acknowledged, so frames may overlap but can't leave a gap.
pub fn Link.store(edit self, first: Size, words: [Word]) {
  require first <= @received.size

  // A frame that's repeated or late changes no message, and adds none twice.
  claim (old @received).is_prefix_of(@received) and @taken == old @taken
  claim @received.size == max(old @received.size, first + words.size)
  claim every at in old @received.size..@received.size { @received[at] == words[at - first] }

  known = @received.size - first
  if known < words.size { @received.extend(words[known..]) }
}

pub fn Link.has_message(self) -> Bool { @taken < @received.size }

pub fn Link.take_message(edit self) -> Word? {
  claim result == @received.get(old @taken) and @received == old @received
  claim @taken == old @taken + Int(result is not none)

  word = try @received.get(@taken)
  @taken += 1
  word
}

test "overlapping and repeated frames give each message once, in order" {
  var link = Link.new()
  link.store(0, [10, 11])
  link.store(1, [11, 12])
  link.store(0, [10])
  expect [link.take_message(), link.take_message(), link.take_message()] == [10, 11, 12]
  expect link.take_message() is none
}

test "a late receipt doesn't undo a newer one" {
  var link = Link.new()
  for word in 10..13 { link.send(Word(word)) }
  link.acknowledge(2)
  link.acknowledge(1)
  expect link.unacknowledged() == [12]
}
