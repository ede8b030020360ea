// The rules that each controller follows. They know nothing of elevators, and use no clock.
//
// The controller's main loop passes in what happens (`receive`, `sense`, `retry`), gives each
// `next_input` to its program, and passes on what the program does (`send`, `request`). Then it
// carries out each `release_action`, saves each `checkpoint_to_write`, and transmits `take_frames`.
// It may `take_checkpoint` between two inputs. After a crash, the same loop starts the saved
// program beside `Node.restarted`, whose inputs begin with the old ones from there on.
part node_checkpoints, node_frames, node_steps

import ./checkpoint { Checkpoint, PendingCheckpoint }
import ./frame { Body, Frame, Holding, says_holding }
import ./group { Choice, Group, Id, Word }
import ./history { Excerpt, History, covers, says_forgotten, says_held, says_safe }
import ./link { Arrivals, Link, extends }
import ./roll_call { RollCall, Standing, Verdict, unanswered, verdict_of, with_answer }

pub type Input = message(from: Id, word: Word) | reading(Word)

// A command to a device. A controller numbers them from 0.
pub data Action { number: Size, word: Word }

// `needs[c]` is how many of controller c's records have to be safe first.
pub data HeldAction { action: Action, needs: List<Size> }

pub type Phase =
  | pooling(RollCall)  // It has restarted, and is collecting everyone's records.
  | running            // It has its records, though it may still be replaying them.
  | halted             // Too many failed at once, so its history may be lost. It won't guess.

pub type Node {
  pub readonly id: Id,
  pub readonly group: Group,
  pub readonly phase: Phase = :running,
  pub readonly restarts: List<Size>,      // How often each controller is known to have restarted.
  pub readonly histories: List<History>,  // By owner, including this controller's own.
  pub readonly handled: Size = 0,         // How many choices the program has been given.
  pub readonly links: List<Link>,         // By peer.
  pub readonly held_actions: Deque<HeldAction> = Deque(),
  pub readonly action_count: Size = 0,
  pub readonly unwritten: Deque<PendingCheckpoint> = Deque(),
  pub readonly replies: List<Frame> = [],
  due: Set<Id> = Set(),         // The peers that are owed traffic.
  is_spread_due: Bool = false,  // Whether to send records out for a new action or checkpoint.
  first_helper: Size,           // The first peer to be asked to hold such records.
}
  claim @id < @group.size
  claim @restarts.size == @group.size and @histories.size == @group.size
  claim @links.size == @group.size
  claim every owner, history in @histories {
    history.owner == owner
      and history.keeper == @id
      and history.tolerance == @group.tolerance
      and history.reach.size == @group.size
  }

  claim @handled <= @histories[@id].records.size
  claim every at in 0..@handled { @histories[@id].accounts_for(at) }

  // Its unwritten checkpoints are of its own past, and are in order.
  claim every pending in @unwritten.items() {
    pending.marks.size == @group.size
      and pending.needs.size == @group.size
      and pending.choices <= min(@handled, pending.needs[@id])
      and every peer, link in @links { pending.marks[peer].taken <= link.taken }
  }

  claim every at, pending in @unwritten.items() {
    every earlier in 0..at { @unwritten.items()[earlier].is_no_later_than(pending) }
  }

  // It stops pooling as soon as everyone has answered.
  claim if @phase is :pooling(roll_call) {
    roll_call.group == @group and roll_call.standings.has(:silent)
  }

  // All that it knows comes from its own choices, or from frames that it accepted.
  claim every pub method except [receive] {
    @follows(old self, none) and @restarts == old @restarts
  }

  // Only the program adds a message or an action. Only a frame lets a message be forgotten, and
  // only `release_action` gives up an action.
  claim every method except [send, receive] {
    every peer, link in @links { link.sent == (old @links)[peer].sent }
  }

  claim every method except [request, release_action] {
    @held_actions.items() == old @held_actions.items() and @action_count == old @action_count
  }

  claim every method except [take_checkpoint, note_written] {
    @unwritten.items() == old @unwritten.items()
  }

  // It only forgets when it writes a checkpoint, or is told of one.
  claim every pub method except [receive, note_written] { @forgets_only(old self, none) }

  // Only `next_input` uses up a record or a message.
  claim every method except [next_input] {
    @handled == old @handled
      and every peer, link in @links { link.taken == (old @links)[peer].taken }
  }

pub fn Node.new(group: Group, id: Id) -> Node {
  require id < group.size
  claim result.group == group and result.id == id and result.is_at_power_on()

  Node {
    id,
    group,
    restarts: List.filled(group.size, 0),
    histories: List.filled_by(group.size, owner => History.new(group, owner, keeper: id)),
    links: List.filled(group.size, Link.new()),
    first_helper: id + 1,
  }
}

// `count` and `checkpoint` come from flash, and the count has to be larger after each crash.
pub fn Node.restarted(group: Group, id: Id, count: Size, checkpoint: Checkpoint) -> Node {
  require id < group.size, count > 0, checkpoint.links.size == group.size
  claim result.group == group and result.id == id and result.restarts[id] == count
  claim result.is_rebuilt_from(checkpoint)

  var node = Node.new(group, id)
  node.restarts = checkpoint.restarts
  node.restarts[id] = count
  node.histories[id].forget(checkpoint.choices)
  node.handled = checkpoint.choices
  node.links = checkpoint.links
  node.action_count = checkpoint.action_count
  node.phase = :pooling(RollCall.new(group, caller: id))
  node.retry()
  node
}

// Whether it's a controller that has just started for the first time, and knows of nothing.
pub spec fn Node.is_at_power_on(self) -> Bool {
  @phase is :running
    and (every count in @restarts { count == 0 })
    and (every history in @histories {
      history.records.size == 0 and every reached in history.reach { reached == 0 }
    })
    and (every link in @links { link.is_unused() })
    and @handled == 0
    and @held_actions.is_empty()
    and @unwritten.is_empty()
    and @action_count == 0
    and @replies.is_empty()
}

// Whether the program has handled its whole history, so that new choices can be made.
pub fn Node.is_caught_up(self) -> Bool {
  @phase is :running and @handled == @histories[@id].records.size
}

// Records a reading from outside, which will be the next input.
pub fn Node.sense(edit self, word: Word) {
  require @is_caught_up()
  claim @histories[@id].records.kept == (old @histories)[@id].records.kept + [some(:reading(word))]
  claim @histories[@id].records.forgotten == (old @histories)[@id].records.forgotten

  @histories[@id].append(:reading(word))
}

// Returns what the program has to handle next. The choice is recorded before the program sees it.
// In a replay it's there already, and the program may have to wait for that message to be resent.
pub fn Node.next_input(edit self) -> Input? {
  // Each input is the next one in the records, and a new choice is only made after the last of
  // them.
  claim if result is some(input) {
    @phase is :running
      and @handled == old @handled + 1
      and @histories[@id].records.get(old @handled) is some(record)
      and is_record_of(record, input)
  }

  // A message's word is the first of its sender's that the program hasn't been given.
  claim if result is some(:message(from, word)) {
    from < @links.size and (old @links)[from].received.get((old @links)[from].taken) == word
  }

  claim every peer, link in @links {
    is_taken = result is some(:message(from, _)) and from == peer
    link.taken == (old @links)[peer].taken + Int(is_taken)
  }

  // It only holds back when it has to.
  claim (result is not none) == (old self).has_input()
  claim if result is none { @handled == old @handled }
  claim if old @phase is :running and old @handled < (old @histories)[@id].records.size {
    @histories == old @histories
  }

  if @phase is not :running { return none }

  edit own = @histories[@id]
  if @handled == own.records.size {
    own.append(:message(try @links.find_where(link => link.has_message())))
  }

  some(some(choice)) =
    own.records.get(@handled) else panic("a controller's own history has no gaps")
  input: Input = match choice {
    :message(from) => :message(from, try @links[from].take_message())
    :reading(word) => :reading(word)
  }

  @handled += 1
  input
}

// Whether the controller is running, and has what the program needs next.
spec fn Node.has_input(self) -> Bool {
  @phase is :running and match @histories[@id].records.get(@handled) {
    none => any link in @links { link.taken < link.received.size }
    some(some(:message(from))) => @links.get(from) is some(link) and link.taken < link.received.size
    some(_) => true
  }
}

spec fn is_record_of(record: Choice?, input: Input) -> Bool {
  match input {
    :message(from, _) => record is some(:message(sender)) and sender == from
    :reading(word) => record is some(:reading(recorded)) and recorded == word
  }
}

pub fn Node.send(edit self, to: Id, word: Word) {
  require to < @group.size and to != @id
  claim @links[to].sent.kept == (old @links)[to].sent.kept + [word] and @due.has(to)
  claim @links[to].sent.forgotten == (old @links)[to].sent.forgotten
  claim every peer, link in @links { peer == to or link.sent == (old @links)[peer].sent }

  @links[to].send(word)
  @due.add(to)
}

// Holds a command to a device until every record that's known here is safe.
pub fn Node.request(edit self, word: Word) {
  claim (old @held_actions.items()).is_prefix_of(@held_actions.items())
    and @held_actions.size == old @held_actions.size + 1
  claim @held_actions[old @held_actions.size].action == Action { number: old @action_count, word }
  claim @action_count == old @action_count + 1
  claim @held_actions[old @held_actions.size].needs.size == @histories.size
  claim every owner, history in @histories {
    @held_actions[old @held_actions.size].needs[owner] == history.records.size
  }

  needs = @record_counts()
  @held_actions.push_back(HeldAction { action: Action { number: @action_count, word }, needs })
  @action_count += 1
  @is_spread_due = true
}

fn Node.record_counts(self) -> List<Size> { @histories.map(history => history.records.size) }

pub fn Node.release_action(edit self) -> Action? {
  // The oldest action is released exactly when all that it waits for is safe.
  claim (result is not none)
    == (old @held_actions.size > 0 and (old self).are_safe((old @held_actions)[0].needs))
  claim if result is some(action) {
    action == (old @held_actions)[0].action
      and @held_actions.items() == (old @held_actions.items())[1..]
  } else {
    @held_actions.items() == old @held_actions.items()
  }

  claim if result is some(action) { (old self).may_release(action) }
  claim @action_count == old @action_count

  oldest = try @held_actions.first()
  if not @has_made_safe(oldest.needs) { return none }
  @held_actions.pop_front()?.action
}

fn Node.has_made_safe(self, needs: [Size]) -> Bool {
  claim result == @are_safe(needs)

  for owner, count in needs {
    if @histories[owner].safe < count { return false }
  }

  true
}

pub spec fn Node.may_release(self, action: Action) -> Bool {
  @held_actions.items().first() is some(oldest)
    and oldest.action == action
    and @are_safe(oldest.needs)
}

spec fn Node.are_safe(self, needs: [Size]) -> Bool {
  every owner, count in needs { owner < @histories.size and @histories[owner].safe >= count }
}

spec fn Node.has_learned_nothing_since(self, earlier: Node) -> Bool {
  @links.size == earlier.links.size
    and @histories.size == earlier.histories.size
    and (every peer, link in @links { link.received == earlier.links[peer].received })
    and every owner, history in @histories {
      history.records == earlier.histories[owner].records
        and history.safe == earlier.histories[owner].safe
    }
}

pub spec fn Node.has_stored(self, excerpt: Excerpt) -> Bool {
  excerpt.owner < @histories.size and @histories[excerpt.owner].has_stored(excerpt)
}

spec fn Node.counts_on(self, holder: Int, holdings: [Holding]) -> Bool {
  every holding in holdings {
    @histories.get(holding.owner) is some(history)
      and history.reach.get(holder) is some(reached)
      and reached >= holding.count
  }
}

pub fn Node.receive(edit self, frame: Frame) {
  require frame.to == @id

  // A stale frame adds no message and no record, and makes nothing safe.
  claim if (old self).is_stale(frame) { @has_learned_nothing_since(old self) }

  // Any other frame's messages are stored, and so is each record that it has.
  claim if not (old self).is_stale(frame) and frame.body is :messages(first, words, _) {
    @links[frame.from].received.size >= first + words.size
  }

  claim if not (old self).is_stale(frame) {
    every excerpt in frame.excerpts() { @has_stored(excerpt) }
  }

  // It learns of each restart that the sender knew of.
  claim every id, count in @restarts { count == max((old @restarts)[id], frame.restarts[id]) }

  // A question is always answered. Like any reply, the answer is true of the controller as it's
  // left.
  claim (old @replies).is_prefix_of(@replies)
  claim every at in (old @replies).size..@replies.size { @is_author_of(@replies[at]) }
  claim if frame.body is :question {
    @replies.size == (old @replies).size + 1
      and @replies.last() is some(reply)
      and reply.to == frame.from
      and reply.body is :answer(_, _, _)
  }

  // Nobody is left to retry in vain: even a stale frame's sender is told of every restart that's
  // known here. A reply gets no reply, so the talk comes to an end.
  claim if frame.awaits_reply() {
    @replies.size == (old @replies).size + 1
      and @replies.last() is some(reply)
      and reply.to == frame.from
      and reply.restarts == @restarts
      and not reply.awaits_reply()
  } else {
    @replies.size == (old @replies).size
  }

  // A receipt's sender is counted as a holder.
  claim if not (old self).is_stale(frame) { @counts_on(frame.from, frame.holdings()) }

  // It adds no message to send, and forgets those that are behind their receiver's checkpoint.
  claim every peer, link in @links { link.sent.size == (old @links)[peer].sent.size }
  claim if not (old self).is_stale(frame) and frame.arrivals() is some(arrivals) {
    @links[frame.from].sent.forgotten >= min(arrivals.forgotten, @links[frame.from].sent.size)
  }

  // A message is only taken to have arrived when its receiver says so.
  claim every peer, link in @links {
    link.acknowledged <= (old @links)[peer].acknowledged
      or (not (old self).is_stale(frame)
        and peer == frame.from
        and frame.arrivals()?.count == link.acknowledged)
  }

  // If a question brings news of a restart, that peer is owed all of its messages again.
  claim every peer, link in @links {
    if frame.body is :question and @restarts[peer] > (old @restarts)[peer] {
      link.acknowledged == link.sent.forgotten and (link.sent.kept.is_empty() or @due.has(peer))
    }
  }

  // It learns nothing that the frame doesn't say, forgets that a restarted peer was a holder, and
  // leaves pooling exactly when the roll call is complete.
  claim @follows(old self, (old self).accepted(frame))
  claim @forgets_only(old self, (old self).accepted(frame))

  @learn_of_restarts(frame.restarts)
  if @has_to_drop(frame) {
    // A stale reply needs no news, since the next try is this controller's, and will carry it.
    if frame.body is :messages(_, _, _) | :records(_) { @reply(frame.from, :restart_news) }
    return
  }

  match frame.body {
    :messages(first, words, excerpts) => {
      // The records and the messages are stored together, so nothing here can come to depend on a
      // choice that might be lost.
      holdings = @absorb(excerpts, frame.restarts)
      @links[frame.from].store(first, words)
      @reply(frame.from, :message_receipt(@links[frame.from].arrivals(), holdings))
    }
    :message_receipt(arrivals, holdings) => {
      @links[frame.from].acknowledge(arrivals)
      @note_holdings(frame.from, holdings)
    }
    :records(excerpts) => {
      holdings = @absorb(excerpts, frame.restarts)
      @reply(frame.from, :record_receipt(holdings))
    }
    :record_receipt(holdings) => @note_holdings(frame.from, holdings)
    :question => {
      excerpts = @histories.flat_map(history => history.all_excerpts())
      @reply(frame.from, :answer(@phase is :running, @links[frame.from].arrivals(), excerpts))
    }
    :answer(is_intact, arrivals, excerpts) => {
      _ = @absorb(excerpts, frame.restarts)
      @links[frame.from].acknowledge(arrivals)
      @note_answer(frame.from, is_intact)
    }
    :restart_news => {}  // It has been learned, and the next retry won't be stale.
  }
}

// The rule for stale frames, as the claims state it. `has_to_drop` is the code that applies it.
//
// A frame is stale if it's from a run or for a run that's known here to have ended. One from an
// earlier run may rest on abandoned choices, and one for an earlier run leaves out what that run
// had. A third controller's restart does no such harm. If the frame has its old records, then it
// gets them back from the sender, or else hears of the sender's crash and asks everyone again. So
// only an answer is stale if it left before its sender knew of any other restart that's known here.
pub spec fn Node.is_stale(self, frame: Frame) -> Bool {
  any id, count in @restarts {
    id < frame.restarts.size
      and frame.restarts[id] < count
      and (id == frame.from or id == @id or frame.body is :answer(_, _, _))
  }
}

// Whether the frame `is_stale` and isn't a question. A stale question is still answered, since it
// has nothing to store, and its sender needs the news.
fn Node.has_to_drop(self, frame: Frame) -> Bool {
  // The frame's restarts have been learned by now, so a count that differs is out of date.
  proved require frame.restarts.size == @restarts.size
    and every id, count in @restarts { frame.restarts[id] <= count }
  claim result == (@is_stale(frame) and frame.body is not :question)

  match frame.body {
    :question => false
    :answer(_, _, _) => frame.restarts != @restarts
    else =>
      frame.restarts[frame.from] < @restarts[frame.from] or frame.restarts[@id] < @restarts[@id]
  }
}

fn Node.learn_of_restarts(edit self, restarts: [Size]) {
  require restarts.size == @restarts.size
  claim @restarts.size == restarts.size
  claim every id, count in @restarts { count == max((old @restarts)[id], restarts[id]) }
  claim @has_learned_nothing_since(old self)
  claim every owner, history in @histories {
    every peer, reached in history.reach {
      reached
        == if @restarts[peer] == (old @restarts)[peer] {
          (old @histories)[owner].reach[peer]
        } else {
          0
        }
    }
  }

  // A peer that has restarted is owed all of its messages again.
  claim every peer, link in @links {
    if @restarts[peer] > (old @restarts)[peer] {
      link.acknowledged == link.sent.forgotten and (link.sent.kept.is_empty() or @due.has(peer))
    }
  }

  claim if old @phase is :pooling(_) and @restarts != old @restarts {
    @phase is :pooling(roll_call) and roll_call.standings == unanswered(@group.size, @id)
  } else {
    @phase == old @phase
  }

  for peer, count in restarts {
    if count <= @restarts[peer] { continue }
    @restarts[peer] = count
    for edit history in @histories { history.forget_holder(peer) }
    @links[peer].rewind()
    if @links[peer].has_unacknowledged() { @due.add(peer) }
    @start_roll_call_again()
  }
}

// A peer that answered before it knew of a crash could since have taken records from the run that
// crashed. So the answers that count have to agree on who has restarted.
fn Node.start_roll_call_again(edit self) {
  :pooling(roll_call) = @phase else return
  for peer, standing in roll_call.standings {
    if peer != @id and standing is not :silent { @due.add(peer) }
  }

  @phase = :pooling(RollCall.new(@group, caller: @id))
}

fn Node.note_answer(edit self, peer: Id, is_intact: Bool) {
  claim if old @phase is :pooling(roll_call) {
    @is_decided_by(with_answer(roll_call.standings, peer, is_intact))
  } else {
    @phase == old @phase
  }

  :pooling(roll_call) = edit @phase else return
  roll_call.note_answer(peer, is_intact)
  match roll_call.verdict() {
    :incomplete => {}
    :enough => @phase = :running
    :too_many_failed => @phase = :halted
  }
}

// Stores a frame's records. `sender_counts` are its restart counts. A holder that it names is only
// counted on if that holder hasn't restarted since.
fn Node.absorb(edit self, excerpts: [Excerpt], sender_counts: [Size]) -> List<Holding> {
  require sender_counts.size == @restarts.size
  claim every excerpt in excerpts { @has_stored(excerpt) }
  claim @has_holdings(result)
  claim every owner, history in @histories {
    history.keeps_records_of((old @histories)[owner])
      and history.trusts_only((old @histories)[owner], excerpts)
  }

  claim every owner, history in @histories {
    every at in 0..history.records.size {
      if history.accounts_for(at) {
        (old @histories)[owner].accounts_for(at) or covers(excerpts, owner, at)
      }
    }
  }

  claim every owner, history in @histories {
    history.records.forgotten == (old @histories)[owner].records.forgotten
      or says_forgotten(excerpts, owner, history.records.forgotten)
  }

  claim every owner, history in @histories {
    every holder, reached in history.reach {
      reached == (old @histories)[owner].reach[holder]
        or (holder == @id and reached <= history.records.size)
        or (says_held(excerpts, owner, holder, reached)
          and sender_counts[holder] == @restarts[holder])
    }
  }

  for at, excerpt in excerpts {
    invariant every done in excerpts[..at] { @has_stored(done) }

    former_holders = excerpt.holders.filter(holder => sender_counts[holder] != @restarts[holder])
    @histories[excerpt.owner].absorb(excerpt, former_holders)
  }

  excerpts.map(excerpt => Holding { owner: excerpt.owner, count: excerpt.end() })
}

fn Node.note_holdings(edit self, holder: Id, holdings: [Holding]) {
  claim @counts_on(holder, holdings)
  claim every owner, history in @histories {
    history.records == (old @histories)[owner].records
      and history.trusts_only((old @histories)[owner], [])
  }

  claim every owner, history in @histories {
    every peer, reached in history.reach {
      reached == (old @histories)[owner].reach[peer]
        or (peer == holder and says_holding(holdings, owner, reached))
    }
  }

  for holding in holdings { @histories[holding.owner].note_holder(holder, holding.count) }
}

fn Node.reply(edit self, to: Id, take body: Body) { @replies.push(@frame_to(to, body)) }

fn Node.frame_to(self, to: Id, take body: Body) -> Frame {
  Frame { from: @id, to, restarts: @restarts, body }
}

// Whether an answer is outstanding, so that `retry` has to be called if none comes.
pub fn Node.is_waiting(self) -> Bool {
  match @phase {
    :pooling(_) => true
    :running => @needs_helpers() or @links.any(link => link.has_unacknowledged())
    :halted => false  // It may owe messages from its checkpoint, but will never send them.
  }
}

// Whether an action or a checkpoint is waiting for records to become safe.
fn Node.needs_helpers(self) -> Bool { not @held_actions.is_empty() or not @unwritten.is_empty() }

pub fn Node.retry(edit self) {
  for peer, link in @links {
    if link.has_unacknowledged() or @awaits_answer_from(peer) { @due.add(peer) }
  }

  // The last helpers may be down, so the next ones get a turn. A peer that's still owed a message
  // may be down too, so it doesn't take the place of one.
  @first_helper = (@first_helper + @group.tolerance) % @group.size
  if @needs_helpers() { @enlist_helpers(Set()) }
}

fn Node.awaits_answer_from(self, peer: Id) -> Bool {
  @phase is :pooling(roll_call) and roll_call.standings[peer] is :silent
}

pub fn Node.take_frames(edit self) -> List<Frame> {
  // The waiting replies go first. Every other frame tells the truth about this controller.
  claim (old @replies).is_prefix_of(result) and @replies.is_empty()
  claim every at in (old @replies).size..result.size { @is_author_of(result[at]) }

  // Each peer that's owed messages or a question is sent them.
  claim every peer, link in @links {
    if (old @due).has(peer) and @phase is :running and link.has_unacknowledged() {
      any sent in result { sent.to == peer and sent.body is :messages(_, _, _) }
    }
  }

  claim if @phase is :pooling(roll_call) {
    every peer, standing in roll_call.standings {
      if (old @due).has(peer) and standing is :silent {
        any sent in result { sent.to == peer and sent.body is :question }
      }
    }
  }

  // Peers that are getting a message anyway are the cheapest helpers, so they're tried first.
  if @is_spread_due and @needs_helpers() { @enlist_helpers(@due) }
  @is_spread_due = false

  var frames = replace(edit @replies, [])
  for peer in replace(edit @due, Set()) {
    if @traffic_for(peer) is some(body) { frames.push(@frame_to(peer, body)) }
  }

  frames
}

// Adds peers to `helpers`, in turn, until there are enough. All of them are then due the records.
fn Node.enlist_helpers(edit self, take helpers: Set<Id>) {
  var turn = @first_helper
  while helpers.size < @group.tolerance {
    peer = turn % @group.size
    if peer != @id { helpers.add(peer) }
    turn += 1
  }

  @due.add_all(helpers)
}

fn Node.traffic_for(self, peer: Id) -> Body? {
  claim if result is some(body) { @may_say(peer, body) }

  // No message leaves without the records that it may depend on.
  claim if result is some(:messages(_, _, excerpts)) {
    every history in @histories {
      history.news_for(peer) is none
        or any excerpt in excerpts { history.news_for(peer) == excerpt }
    }
  }

  if @phase is not :running {
    return if @awaits_answer_from(peer) { :question } else { none }
  }

  excerpts = @histories.filter_map(history => history.news_for(peer))
  link = @links[peer]
  if link.has_unacknowledged() {
    :messages(link.acknowledged, copy link.unacknowledged(), excerpts)
  } else if not excerpts.is_empty() {
    :records(excerpts)
  } else {
    none
  }
}
