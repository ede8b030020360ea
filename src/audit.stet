// A referee that sees every controller and forgets nothing. It keeps its own account of what each
// program did and what caused it, and takes no controller's word for what's safe. It doesn't go
// back over the steps behind a checkpoint, so that a crash costs no more late in a run than early.
import ./board { Board }
import ./group { Choice, Id, Word }
import ./node { Action, Input, Node }
import ./program { Effect, Program }

pub table Violation  | message: LogLine {
  survivor_orphaned  | "a survivor depends on a choice that wasn't recovered"
  replay_differs     | "a replay differs from the run that it repeats"
  action_at_risk     | "a released action's history wouldn't survive the stated number of crashes"
  action_unfounded   | "an action was released that no surviving history asks for"
  action_skipped     | "an action was released before an earlier one"
  abandoned_message  | "a history has a message that no surviving run sent"
  checkpoint_at_risk | "a written checkpoint's history wouldn't survive the stated number of crashes"
  checkpoint_differs | "a controller that's rebuilt from a checkpoint differs from its history"
}

// `serial` tells a step from an abandoned one that had the same position.
data StepId { owner: Id, at: Size, serial: Size }

// `cause` is the step that sent this one's message.
data Step { id: StepId, input: Input, effects: List<Effect>, cause: StepId? }
data Output { word: Word, cause: StepId }

// The true history of one controller.
data Account {
  steps: List<Step> = [],
  messages: Map<Id, List<Output>> = Map(),  // By receiver.
  actions: List<Output> = [],
  exposed: Size = 0,  // How many of the steps some released action or written checkpoint rests on.
  saved: Size = 0,    // How many of them are behind the checkpoint in flash.

  // How many messages the saved steps took, by sender.
  saved_taken: Map<Id, Int> = Map(),

  // How far the present run has come.
  handled: Size = 0,
  taken: Map<Id, Int> = Map(),  // By sender.
}

// How many of an account's outputs came from its first `steps` steps.
fn count_from(outputs: [Output], steps: Size) -> Size {
  outputs.partition_point(output => output.cause.at < steps)
}

// The referee's own copy of a program, which replays its history from power-on, and never crashes.
data Witness<P> { program: P, handled: Size = 0 }

pub type Audit<P: Program + Copy + Equal> {
  tolerance: Size,
  accounts: List<Account>,      // By controller.
  witnesses: List<Witness<P>>,  // By controller.
  serial: Size = 0,
}

// `programs` are the controllers' programs at power-on.
pub fn Audit.new<P: Program + Copy + Equal>(programs: [P], tolerance: Size) -> Audit<P> {
  Audit {
    tolerance,
    accounts: List.filled(programs.size, Account {}),
    witnesses: programs.map(program => Witness { program }),
  }
}

// How many choices have been made, including abandoned ones.
pub fn Audit.choice_count(self) -> Size { @serial }

pub fn Audit.step_count(self, id: Id) -> Size { @accounts[id].steps.size }

// Notes that a program was given `input`, either afresh or in a replay.
pub fn Audit.note_step(edit self, id: Id, input: Input, effects: [Effect]) {
  cause = if input is :message(from, word) { some(@take_message(from, id, word)) } else { none }
  edit account = @accounts[id]
  at = account.handled
  account.handled += 1
  if account.steps.get(at) is some(original) {
    if original.input != input or original.effects != effects { fail Violation.replay_differs }
    return
  }

  step = StepId { owner: id, at, serial: @serial }
  @serial += 1
  account.steps.push(Step { id: step, input, effects: copy effects, cause })
  for effect in effects {
    match effect {
      :send(to, word) => account.messages.get_or_insert(to, []).push(Output { word, cause: step })
      :act(word) => account.actions.push(Output { word, cause: step })
    }
  }
}

// Returns the step that sent the next message from `from` to `to`.
fn Audit.take_message(edit self, from: Id, to: Id, word: Word) -> StepId {
  at = @accounts[to].taken.get(from) else 0
  @accounts[to].taken.increment(from)
  messages = @accounts[from].messages.get(to) else fail Violation.abandoned_message
  message = messages.get(at) else fail Violation.abandoned_message
  if message.word != word { fail Violation.abandoned_message }
  message.cause
}

// Notes that an action was released.
pub fn Audit.note_action(edit self, id: Id, action: Action, boards: [Board<P>]) {
  asked = @accounts[id].actions.get(action.number) else fail Violation.action_unfounded
  if asked.word != action.word { fail Violation.action_unfounded }
  @expose(asked.cause, boards)
}

// Notes that a checkpoint after `count` choices is being written.
pub fn Audit.note_checkpoint(edit self, id: Id, count: Size, boards: [Board<P>]) {
  step = @accounts[id].steps.get(count - 1)?.id else fail Violation.checkpoint_differs
  @expose(step, boards) catch _ { fail Violation.checkpoint_at_risk }

  edit account = @accounts[id]
  if count < account.saved { fail Violation.checkpoint_differs }
  for saved in account.steps[account.saved..count] {
    if saved.input is :message(from, _) { account.saved_taken.increment(from) }
  }

  account.saved = count
}

// Checks a controller that has just restarted, and its program, against a replay from power-on of
// the steps behind its last checkpoint.
pub fn Audit.check_restart(edit self, node: Node, program: P) {
  account = @accounts[node.id]
  edit witness = @witnesses[node.id]
  for step in account.steps[witness.handled..account.saved] {
    _ = witness.program.react(step.input)
  }

  witness.handled = account.saved
  if program != witness.program
      or node.handled != account.saved
      or node.action_count != count_from(account.actions, account.saved) {
    fail Violation.checkpoint_differs
  }

  for peer, link in node.links {
    sent: [Output] = account.messages.get(peer) else []
    if link.taken != (account.saved_taken.get(peer) else 0)
        or link.sent.size != count_from(sent, account.saved)
        or link.sent.kept != sent[link.sent.forgotten..link.sent.size].map(output => output.word) {
      fail Violation.checkpoint_differs
    }
  }
}

// Notes that nothing behind the step can be taken back, so all of it has to be able to survive.
fn Audit.expose(edit self, latest: StepId, boards: [Board<P>]) {
  crashes_left = @crashes_left(boards)
  var causes: List<StepId> = [latest]
  while causes.pop() is some(cause) {
    if not @stands(cause) { fail Violation.action_unfounded }
    edit account = @accounts[cause.owner]
    while account.exposed <= cause.at {
      step = account.steps[account.exposed]
      if not can_survive(step, crashes_left, boards) { fail Violation.action_at_risk }
      if step.cause is some(earlier) { causes.push(earlier) }
      account.exposed += 1
    }
  }
}

// Notes that a restarted controller will keep `count` choices in all, and abandon the rest.
pub fn Audit.note_recovery(edit self, id: Id, count: Size, boards: [Board<P>]) {
  edit account = @accounts[id]
  if count > account.steps.size { fail Violation.replay_differs }
  if count < account.exposed { fail Violation.action_at_risk }
  account.steps.truncate(count)
  for _, edit messages in account.messages { messages.truncate(count_from(messages, count)) }
  account.actions.truncate(count_from(account.actions, count))
  account.handled = account.saved
  account.taken = account.saved_taken

  crashes_left = @crashes_left(boards)
  for owner, other in @accounts {
    // This controller no longer counts as failed, so it has to hold its share again.
    for step in other.steps[other.saved..other.exposed] {
      if not can_survive(step, crashes_left, boards) { fail Violation.action_at_risk }
    }

    // A failed controller's history is checked when it recovers, since it may be abandoned too.
    if boards[owner].has_failed() { continue }

    // An exposed step's cause is exposed too, and so can't have been abandoned.
    if other.steps[other.exposed..].any(step => step.cause is some(cause) and not @stands(cause)) {
      fail if owner == id { Violation.abandoned_message } else { Violation.survivor_orphaned }
    }
  }
}

fn Audit.stands(self, id: StepId) -> Bool { @accounts[id.owner].steps.get(id.at)?.id == id }

// Whether every history has been replayed, every message handled and every action carried out.
// `done[c]` is how many actions controller c's devices have carried out.
pub fn Audit.is_settled(self, done: [Size]) -> Bool {
  for id, account in @accounts {
    if account.handled != account.steps.size or done[id] != account.actions.size { return false }
    for to, messages in account.messages {
      if (@accounts[to].taken.get(id) else 0) != messages.size { return false }
    }
  }

  true
}

// How many more failures the group is built to survive. Past the limit, this is negative.
fn Audit.crashes_left(self, boards: [Board<P>]) -> Int {
  @tolerance - boards.count(board => board.has_failed())
}

// Whether some memory would still hold the step's choice after that many more crashes.
fn can_survive<P: Program + Copy + Equal>(
  step: Step,
  crashes_left: Int,
  boards: [Board<P>],
) -> Bool {
  choice: Choice = match step.input {
    :message(from, _) => :message(from)
    :reading(word) => :reading(word)
  }

  var holders = 0
  for board in boards {
    if holders > crashes_left { break }
    if board.has_failed() { continue }
    record = board.node().histories[step.id.owner].records.get(step.id.at)
    if record == some(some(choice)) { holders += 1 }
  }

  holders > crashes_left
}
