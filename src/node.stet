// The rules that each controller follows. They know nothing of elevators, and use no clock.
//
// The controller's main loop passes in what happens (`receive`, `sense`, `retry`), gives each
// `next_input` to its program, and passes on what the program does (`send`, `request`). Then it
// carries out each `release_action`, and transmits `take_frames`.
import ./frame { Body, Frame, Holding }
import ./group { Group, Id, Word }
import ./history { Excerpt, History }
import ./link { Link }

pub type Input = message(from: Id, word: Word) | reading(Word)

// A command to a device. A controller numbers them from 0.
pub data Action { number: Size, word: Word }

// `needs[c]` is how many of controller c's records have to be safe first.
data HeldAction { action: Action, needs: List<Size> }

pub type Node {
  pub readonly id: Id,
  pub readonly group: Group,
  pub readonly histories: List<History>,  // By owner, including this controller's own.
  pub readonly handled: Size = 0,         // How many choices the program has been given.
  links: List<Link>,                      // By peer.
  held: Deque<HeldAction> = Deque(),
  action_count: Size = 0,
  replies: List<Frame> = [],
  due: Set<Id> = Set(),         // The peers that are owed traffic.
  is_spread_due: Bool = false,  // Whether to send records out on behalf of a held action.
  first_helper: Size,           // The first peer to be asked to hold such records.
}

pub fn Node.new(group: Group, id: Id) -> Node {
  require id < group.size

  Node {
    id,
    group,
    histories: List.filled_by(group.size, owner => History.new(group, owner, keeper: id)),
    links: List.filled(group.size, Link.new()),
    first_helper: id + 1,
  }
}

// Records a reading from outside, which will be the next input.
pub fn Node.sense(edit self, word: Word) { @histories[@id].append(:reading(word)) }

// Returns what the program has to handle next. The choice is recorded before the program sees it.
pub fn Node.next_input(edit self) -> Input? {
  edit own = @histories[@id]
  if @handled == own.records.size {
    own.append(:message(try @links.find_where(link => link.has_message())))
  }

  input: Input = match own.records[@handled] else panic("a controller's own history has no gaps") {
    :message(from) => :message(from, try @links[from].take_message())
    :reading(word) => :reading(word)
  }

  @handled += 1
  input
}

pub fn Node.send(edit self, to: Id, word: Word) {
  require to < @group.size and to != @id

  @links[to].send(word)
  @due.add(to)
}

// Holds a command to a device until every record that's known here is safe.
pub fn Node.request(edit self, word: Word) {
  needs = @histories.map(history => Size(history.records.size))
  @held.push_back(HeldAction { action: Action { number: @action_count, word }, needs })
  @action_count += 1
  @is_spread_due = true
}

pub fn Node.release_action(edit self) -> Action? {
  oldest = try @held.first()
  for owner, count in oldest.needs {
    if @histories[owner].safe < count { return none }
  }

  @held.pop_front()?.action
}

pub fn Node.receive(edit self, frame: Frame) {
  require frame.to == @id

  match frame.body {
    :messages(first, words, excerpts) => {
      // The records and the messages are stored together, so nothing here can come to depend on a
      // choice that might be lost.
      holdings = @absorb(excerpts)
      @links[frame.from].store(first, words)
      @reply(frame.from, :message_receipt(@links[frame.from].received.size, holdings))
    }
    :message_receipt(count, holdings) => {
      @links[frame.from].acknowledge(count)
      @note_holdings(frame.from, holdings)
    }
    :records(excerpts) => {
      holdings = @absorb(excerpts)
      @reply(frame.from, :record_receipt(holdings))
    }
    :record_receipt(holdings) => @note_holdings(frame.from, holdings)
  }
}

fn Node.absorb(edit self, excerpts: [Excerpt]) -> List<Holding> {
  for excerpt in excerpts { @histories[excerpt.owner].absorb(excerpt) }
  excerpts.map(excerpt => Holding { owner: excerpt.owner, count: excerpt.end() })
}

fn Node.note_holdings(edit self, holder: Id, holdings: [Holding]) {
  for holding in holdings { @histories[holding.owner].note_holder(holder, holding.count) }
}

fn Node.reply(edit self, to: Id, take body: Body) { @replies.push(@frame_to(to, body)) }

fn Node.frame_to(self, to: Id, take body: Body) -> Frame { Frame { from: @id, to, body } }

// Whether an answer is outstanding, so that `retry` has to be called if none comes.
pub fn Node.is_waiting(self) -> Bool {
  not @held.is_empty() or @links.any(link => link.has_unacknowledged())
}

pub fn Node.retry(edit self) {
  for peer, link in @links {
    if link.has_unacknowledged() { @due.add(peer) }
  }

  // The last helpers may be down, so the next ones get a turn.
  @is_spread_due = true
  @first_helper = (@first_helper + @group.tolerance) % @group.size
}

pub fn Node.take_frames(edit self) -> List<Frame> {
  if @is_spread_due and not @held.is_empty() { @enlist_helpers() }
  @is_spread_due = false

  var frames = replace(edit @replies, [])
  for peer in replace(edit @due, Set()) {
    if @traffic_for(peer) is some(body) { frames.push(@frame_to(peer, body)) }
  }

  frames
}

// Makes sure that enough peers are due to be sent the records. Those that are getting a message
// anyway are the cheapest, so they count first.
fn Node.enlist_helpers(edit self) {
  var turn = @first_helper
  while @due.size < @group.tolerance {
    peer = turn % @group.size
    if peer != @id { @due.add(peer) }
    turn += 1
  }
}

fn Node.traffic_for(self, peer: Id) -> Body? {
  excerpts = @histories.filter_map(history => history.news_for(peer))
  link = @links[peer]
  if link.has_unacknowledged() {
    :messages(link.acknowledged, copy link.unacknowledged(), excerpts)
  } else if not excerpts.is_empty() {
    :records(excerpts)
  } else {
    none
  }
}
