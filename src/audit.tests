// These tests tell the referee of runs that break each rule.
// A test that expects an objection should give only one reason for it, or that check could go
// blind.
import random
import ./board { Firmware }
import ./frame { Frame }
import ./group { Group }
import ./history { Excerpt }

// The tests make up each step's effects, so the program doesn't matter.
data Idle {}

Idle is Program {
  fn react(edit self, _input: Input) -> List<Effect> { [] }
}

fn audit_of(size: Size, tolerance: Size) -> Audit<Idle> {
  Audit.new(List.filled(size, Idle {}), tolerance)
}

fn new_boards(size: Size) -> List<Board<Idle>> {
  firmware = Firmware { group: Group { size, tolerance: 1 } }
  List.filled_by(size, id => Board.new(id, firmware, Idle {}))
}

fn give_excerpt(edit boards: [Board<Idle>], holders: [Id], excerpt: Excerpt) {
  for to in holders {
    edit node = boards[to].node()
    node.receive(Frame {
      from: excerpt.owner,
      to,
      restarts: node.restarts,
      body: :records([excerpt]),
    })
  }
}

// Puts the first choice of `owner` in the memories of `holders`.
fn give_copies(edit boards: [Board<Idle>], holders: [Id], owner: Id, choice: Choice) {
  excerpt = Excerpt { owner, safe: 0, first: 0, choices: [choice], holders: [] }
  give_excerpt(edit boards, holders, excerpt)
}

// Controller 0 has handled a reading, and sent a message to controller 1.
fn after_one_step() -> Audit<Idle> {
  var audit = audit_of(3, tolerance: 1)
  audit.note_step(0, :reading(5), [:send(1, 7), :act(6)])
  audit
}

test "a choice that a survivor depends on has to be recovered" {
  var audit = after_one_step()
  audit.note_step(1, :message(0, 7), [])
  expect audit.note_recovery(0, 0, new_boards(3)) fails :survivor_orphaned
}

test "a replay has to repeat its inputs" {
  var audit = after_one_step()
  audit.note_recovery(0, 1, new_boards(3))
  expect audit.note_step(0, :reading(4), [:send(1, 7), :act(6)]) fails :replay_differs
}

test "a replay has to repeat its effects" {
  var audit = after_one_step()
  audit.note_recovery(0, 1, new_boards(3))
  expect audit.note_step(0, :reading(5), [:send(1, 7)]) fails :replay_differs
}

test "a recovery can't bring back more choices than were made" {
  var audit = after_one_step()
  expect audit.note_recovery(0, 2, new_boards(3)) fails :replay_differs
}

test "a message has to have the word that was sent, and can only be handled once" {
  var audit = after_one_step()
  is_repeat = each(false, true)
  if is_repeat { audit.note_step(1, :message(0, 7), []) }
  expect audit.note_step(1, :message(0, if is_repeat { 7 } else { 8 }), []) fails :abandoned_message
}

test "a message from an abandoned run can't be handled" {
  var audit = after_one_step()
  audit.note_recovery(0, 0, new_boards(3))
  expect audit.note_step(1, :message(0, 7), []) fails :abandoned_message
}

test "nor can it be recovered, even if the new run has sent one like it" {
  var audit = after_one_step(), boards = new_boards(3)
  audit.note_step(1, :message(0, 7), [])
  boards[1].crash()
  audit.note_recovery(0, 0, boards)
  audit.note_step(0, :reading(4), [:send(1, 7)])
  expect audit.note_recovery(1, 1, new_boards(3)) fails :abandoned_message
}

test "an action needs a second copy of each choice behind it, whoever made that" {
  var audit = after_one_step(), boards = new_boards(3)
  audit.note_step(1, :message(0, 7), [:act(8)])
  action = Action { number: 0, word: 8 }
  expect audit.note_action(1, action, boards) fails :action_at_risk
  expect audit.note_action(1, Action { number: 0, word: 9 }, boards) fails :action_unfounded
}

const first_action = Action { number: 0, word: 6 }

test "an action needs exactly one more copy than there may be crashes" {
  (tolerance, copies) = (each(0..3), each(0..=3))
  var audit = audit_of(3, tolerance), boards = new_boards(3)
  audit.note_step(0, :reading(5), [:act(6)])
  give_copies(edit boards, List.filled_by(copies, id => Id(id)), owner: 0, :reading(5))
  if copies > tolerance {
    expect audit.note_action(0, first_action, boards) succeeds
  } else {
    expect audit.note_action(0, first_action, boards) fails :action_at_risk
  }
}

test "a record of some other choice isn't a copy" {
  var audit = after_one_step(), boards = new_boards(3)
  give_copies(edit boards, [0], owner: 0, :reading(5))
  give_copies(edit boards, [1, 2], owner: 0, :reading(4))
  expect audit.note_action(0, first_action, boards) fails :action_at_risk
}

test "a controller that has failed uses up a crash, and its copy doesn't count" {
  var audit = after_one_step(), boards = new_boards(3)
  boards[2].crash()
  is_pooling = each(false, true)
  if is_pooling {
    boards[2].restart()
    give_copies(edit boards, [2], owner: 0, :reading(5))
  }

  expect audit.note_action(0, first_action, boards) fails :action_at_risk

  give_copies(edit boards, [0], owner: 0, :reading(5))
  expect audit.note_action(0, first_action, boards) succeeds
}

test "an action is at risk if any one choice in the chain behind it is" {
  var audit = after_one_step(), boards = new_boards(3)
  audit.note_step(1, :message(0, 7), [:send(2, 8)])
  audit.note_step(2, :message(1, 8), [:act(6)])

  choices: List<Choice> = [:reading(5), :message(0), :message(1)]
  weakest = each(none, some(0), some(1), some(2))
  for owner, choice in choices {
    give_copies(edit boards, [owner], owner, choice)
    if weakest != owner { give_copies(edit boards, [(owner + 1) % 3], owner, choice) }
  }

  if weakest is none {
    expect audit.note_action(2, first_action, boards) succeeds
  } else {
    expect audit.note_action(2, first_action, boards) fails :action_at_risk
  }
}

test "an action depends on its controller's earlier choices too" {
  var audit = audit_of(3, tolerance: 1), boards = new_boards(3)
  audit.note_step(0, :reading(4), [])
  audit.note_step(0, :reading(5), [:act(6)])
  second = Excerpt { owner: 0, safe: 1, first: 1, choices: [:reading(5)], holders: [] }
  give_excerpt(edit boards, [1, 2], second)
  expect audit.note_action(0, first_action, boards) fails :action_at_risk
}

test "an action can't rest on a message whose sender's choice was abandoned" {
  var audit = after_one_step(), boards = new_boards(3)
  audit.note_step(1, :message(0, 7), [:act(6)])
  give_copies(edit boards, [0, 1], owner: 1, :message(0))
  var without_one = copy boards
  without_one[1].crash()
  audit.note_recovery(0, 0, without_one)
  expect audit.note_action(1, first_action, boards) fails :action_unfounded
}

// Controller 0 has also released its action, and controllers 0 and 1 hold its choice.
fn after_one_action() -> (Audit<Idle>, List<Board<Idle>>) {
  var audit = after_one_step(), boards = new_boards(3)
  give_copies(edit boards, [0, 1], owner: 0, :reading(5))
  audit.note_action(0, first_action, boards)
  (audit, boards)
}

test "a choice that an action depends on has to be recovered" {
  var (audit, boards) = after_one_action()
  expect audit.note_recovery(0, 1, boards) succeeds
  expect audit.note_recovery(0, 0, boards) fails :action_at_risk
}

test "a controller that recovers has to get back the copies that an action relied on" {
  var (audit, boards) = after_one_action()
  expect audit.note_recovery(1, 0, boards) succeeds

  boards[1] = new_boards(3)[1]
  expect audit.note_recovery(1, 0, boards) fails :action_at_risk
}

test "a run isn't settled while a message or an action is outstanding" {
  var audit = after_one_step()
  expect not audit.is_settled([1, 0, 0])
  audit.note_step(1, :message(0, 7), [])
  expect not audit.is_settled([0, 0, 0]) and audit.is_settled([1, 0, 0])
}

test "nor while a replay is unfinished" {
  var audit = audit_of(3, tolerance: 1)
  audit.note_step(0, :reading(5), [])
  audit.note_recovery(0, 1, new_boards(3))
  expect not audit.is_settled([0, 0, 0])
}

test "a checkpoint can't take the place of a later one" {
  var audit = audit_of(3, tolerance: 0), boards = new_boards(3)
  boards[2].crash()
  for word in 0..2 { audit.note_step(0, :reading(Word(word)), []) }
  audit.note_checkpoint(0, 2, boards)
  expect audit.note_checkpoint(0, 1, boards) fails :checkpoint_differs
}

fn Audit.objection(edit self, id: Id, count: Size, boards: [Board<P>]) -> Violation? {
  @note_recovery(id, count, boards) catch e { return e }
  none
}

// The same, found by going over every step since power-on.
fn Audit.slow_objection(self, id: Id, count: Size, boards: [Board<P>]) -> Violation? {
  if count < @accounts[id].exposed { return :action_at_risk }
  for owner, account in @accounts {
    if boards[owner].has_failed() { continue }
    for step in account.steps {
      cause = step.cause else continue
      if owner == id and step.id.at >= count { continue }
      if not @stands(cause) or (cause.owner == id and cause.at >= count) {
        return if owner == id { :abandoned_message } else { :survivor_orphaned }
      }
    }
  }

  none
}

// The account's outputs and its count of messages taken are what its steps add up to.
fn Account.expect_to_match_its_steps(self) {
  for peer in 0..3 {
    senders = @steps.filter(step => step.effects[0] is :send(to, _) and to == peer)
    messages: [Output] = @messages.get(peer) else []
    expect messages.map(message => message.cause) == senders.map(step => step.id)
    expect (@taken.get(peer) else 0)
      == @steps[..@handled].count(step => step.input is :message(from, _) and from == peer)
  }

  expect @actions.map(action => action.cause) == @steps.map(step => step.id)
}

// Controller `id` takes a message from `from` if there is one, and otherwise a reading.
fn Audit.take_a_step(edit self, id: Id, from: Id, to: Id) {
  sent = @accounts[from].messages.get(id)?.size else 0
  has_message = (@accounts[id].taken.get(from) else 0) < sent
  @note_step(id, if has_message { :message(from, 7) } else { :reading(5) }, [:send(to, 7), :act(6)])
}

test "it objects to a recovery exactly when a search of the whole run would" {
  var objections = Set<Violation>(), from_checkpoints = 0
  for seed in 0..2000 {
    // A fourth controller is always down, which is past the limit, so no choice needs any copies.
    var audit = audit_of(4, tolerance: 0), rng = random.new(seed)
    var boards = new_boards(4)
    boards[3].crash()
    for _ in 0..100 {
      (id, roll) = (rng.below(3), rng.below(20))
      made = audit.step_count(id)
      if not boards[id].is_down() {
        match roll {
          0 => boards[id].crash()
          1..=3 if made > 0 => {
            // These may rest on an abandoned choice, by way of a controller that's down.
            action = Action { number: made - 1, word: 6 }
            audit.note_action(id, action, boards) catch :action_unfounded { break }
            if roll > 1 { audit.note_checkpoint(id, made, boards) }
          }
          else => audit.take_a_step(
            id,
            from: (id + rng.between(1, 2)) % 3,
            to: (id + rng.between(1, 2)) % 3,
          )
        }
      } else if roll < 5 {
        boards[id] = Board.new(id, boards[id].firmware, Idle {})
        count = max(made - rng.below(3), 0)
        expected = audit.slow_objection(id, count, boards)
        expect audit.objection(id, count, boards) == expected
        if expected is some(objection) {
          objections.add(objection)
          break
        }

        audit.accounts[id].expect_to_match_its_steps()
        from_checkpoints += Int(audit.accounts[id].saved > 0)
        for step in copy audit.accounts[id].steps[audit.accounts[id].saved..] {
          audit.note_step(id, step.input, step.effects)
        }
      }
    }
  }

  expect objections == Set.of([Violation.action_at_risk, :abandoned_message, :survivor_orphaned])
  expect from_checkpoints > 0
}
