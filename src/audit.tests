// These tests tell the referee of runs that break each rule.
// A test that expects an objection should give only one reason for it, or that check could go
// blind.
import random
import ./checkpoint { Checkpoint }
import ./frame { Frame }
import ./group { Group }
import ./history { Excerpt }

const three = Group { size: 3, tolerance: 1 }

// The tests make up each step's effects, so the program doesn't matter.
data Idle {}

Idle is Program {
  fn react(edit self, _input: Input) -> List<Effect> { [] }
}

fn audit_of(size: Size, tolerance: Size) -> Audit<Idle> {
  Audit.new(List.filled(size, Idle {}), tolerance)
}

fn three_nodes() -> List<Node?> { List.filled_by(3, id => some(Node.new(three, id))) }

// Puts the first choice of `owner` in the memories of `holders`.
fn give_copies(edit nodes: [Node?], holders: [Id], owner: Id, choice: Choice) {
  excerpt = Excerpt { owner, safe: 0, first: 0, choices: [choice], holders: [] }
  for to in holders {
    edit node = nodes[to] else panic("the holder is down")
    node.receive(Frame { from: owner, to, restarts: node.restarts, body: :records([excerpt]) })
  }
}

// Controller 0 has handled a reading, and sent a message to controller 1.
fn after_one_step() -> Audit<Idle> {
  var audit = audit_of(3, tolerance: 1)
  audit.note_step(0, :reading(5), [:send(1, 7), :act(6)])
  audit
}

test "a choice that a survivor depends on has to be recovered" {
  var audit = after_one_step()
  audit.note_step(1, :message(0, 7), [])
  expect audit.note_recovery(0, 0, three_nodes()) fails :survivor_orphaned
}

test "a replay has to repeat its inputs" {
  var audit = after_one_step()
  audit.note_recovery(0, 1, three_nodes())
  expect audit.note_step(0, :reading(4), [:send(1, 7), :act(6)]) fails :replay_differs
}

test "a replay has to repeat its effects" {
  var audit = after_one_step()
  audit.note_recovery(0, 1, three_nodes())
  expect audit.note_step(0, :reading(5), [:send(1, 7)]) fails :replay_differs
}

test "a recovery can't bring back more choices than were made" {
  var audit = after_one_step()
  expect audit.note_recovery(0, 2, three_nodes()) fails :replay_differs
}

test "a message has to have the word that was sent, and can only be handled once" {
  var audit = after_one_step()
  is_repeat = each(false, true)
  if is_repeat { audit.note_step(1, :message(0, 7), []) }
  expect audit.note_step(1, :message(0, if is_repeat { 7 } else { 8 }), []) fails :abandoned_message
}

test "a message from an abandoned run can't be handled" {
  var audit = after_one_step()
  audit.note_recovery(0, 0, three_nodes())
  expect audit.note_step(1, :message(0, 7), []) fails :abandoned_message
}

test "nor can it be recovered, even if the new run has sent one like it" {
  var audit = after_one_step(), nodes = three_nodes()
  audit.note_step(1, :message(0, 7), [])
  nodes[1] = none
  audit.note_recovery(0, 0, nodes)
  audit.note_step(0, :reading(4), [:send(1, 7)])
  expect audit.note_recovery(1, 1, three_nodes()) fails :abandoned_message
}

test "an action needs a second copy of each choice behind it, whoever made that" {
  var audit = after_one_step(), nodes = three_nodes()
  audit.note_step(1, :message(0, 7), [:act(8)])
  action = Action { number: 0, word: 8 }
  expect audit.note_action(1, action, nodes) fails :action_at_risk
  expect audit.note_action(1, Action { number: 0, word: 9 }, nodes) fails :action_unfounded
}

const first_action = Action { number: 0, word: 6 }

test "an action needs exactly one more copy than there may be crashes" {
  (tolerance, copies) = (each(0..3), each(0..=3))
  var audit = audit_of(3, tolerance), nodes = three_nodes()
  audit.note_step(0, :reading(5), [:act(6)])
  give_copies(edit nodes, List.filled_by(copies, id => Id(id)), owner: 0, :reading(5))
  if copies > tolerance {
    expect audit.note_action(0, first_action, nodes) succeeds
  } else {
    expect audit.note_action(0, first_action, nodes) fails :action_at_risk
  }
}

test "a record of some other choice isn't a copy" {
  var audit = after_one_step(), nodes = three_nodes()
  give_copies(edit nodes, [0], owner: 0, :reading(5))
  give_copies(edit nodes, [1, 2], owner: 0, :reading(4))
  expect audit.note_action(0, first_action, nodes) fails :action_at_risk
}

test "a controller that has failed uses up a crash, and its copy doesn't count" {
  var audit = after_one_step(), nodes = three_nodes()
  nodes[2] = each(none, some(Node.restarted(three, 2, 1, Checkpoint.at_power_on(3))))
  if nodes[2] is not none { give_copies(edit nodes, [2], owner: 0, :reading(5)) }
  expect audit.note_action(0, first_action, nodes) fails :action_at_risk

  give_copies(edit nodes, [0], owner: 0, :reading(5))
  expect audit.note_action(0, first_action, nodes) succeeds
}

test "an action is at risk if any one choice in the chain behind it is" {
  var audit = after_one_step(), nodes = three_nodes()
  audit.note_step(1, :message(0, 7), [:send(2, 8)])
  audit.note_step(2, :message(1, 8), [:act(6)])

  choices: List<Choice> = [:reading(5), :message(0), :message(1)]
  weakest = each(none, some(0), some(1), some(2))
  for owner, choice in choices {
    give_copies(edit nodes, [owner], owner, choice)
    if weakest != owner { give_copies(edit nodes, [(owner + 1) % 3], owner, choice) }
  }

  if weakest is none {
    expect audit.note_action(2, first_action, nodes) succeeds
  } else {
    expect audit.note_action(2, first_action, nodes) fails :action_at_risk
  }
}

test "an action depends on its controller's earlier choices too" {
  var audit = audit_of(3, tolerance: 1), nodes = three_nodes()
  audit.note_step(0, :reading(4), [])
  audit.note_step(0, :reading(5), [:act(6)])
  second = Excerpt { owner: 0, safe: 1, first: 1, choices: [:reading(5)], holders: [] }
  for to in 1..3 {
    edit node = nodes[to] else panic("the holder is down")
    node.receive(Frame { from: 0, to, restarts: node.restarts, body: :records([second]) })
  }

  expect audit.note_action(0, first_action, nodes) fails :action_at_risk
}

test "an action can't rest on a message whose sender's choice was abandoned" {
  var audit = after_one_step(), nodes = three_nodes()
  audit.note_step(1, :message(0, 7), [:act(6)])
  give_copies(edit nodes, [0, 1], owner: 1, :message(0))
  audit.note_recovery(0, 0, [nodes[0], none, nodes[2]])
  expect audit.note_action(1, first_action, nodes) fails :action_unfounded
}

// Controller 0 has also released its action, and controllers 0 and 1 hold its choice.
fn after_one_action() -> (Audit<Idle>, List<Node?>) {
  var audit = after_one_step(), nodes = three_nodes()
  give_copies(edit nodes, [0, 1], owner: 0, :reading(5))
  audit.note_action(0, first_action, nodes)
  (audit, nodes)
}

test "a choice that an action depends on has to be recovered" {
  var (audit, nodes) = after_one_action()
  expect audit.note_recovery(0, 1, nodes) succeeds
  expect audit.note_recovery(0, 0, nodes) fails :action_at_risk
}

test "a controller that recovers has to get back the copies that an action relied on" {
  var (audit, nodes) = after_one_action()
  expect audit.note_recovery(1, 0, nodes) succeeds

  nodes[1] = Node.new(three, 1)
  expect audit.note_recovery(1, 0, nodes) fails :action_at_risk
}

test "a run isn't settled while a message or an action is outstanding" {
  var audit = after_one_step()
  expect not audit.is_settled([1, 0, 0])
  audit.note_step(1, :message(0, 7), [])
  expect not audit.is_settled([0, 0, 0]) and audit.is_settled([1, 0, 0])
}

test "nor while a replay is unfinished" {
  var audit = audit_of(3, tolerance: 1)
  audit.note_step(0, :reading(5), [])
  audit.note_recovery(0, 1, three_nodes())
  expect not audit.is_settled([0, 0, 0])
}

test "a checkpoint can't take the place of a later one" {
  var audit = audit_of(3, tolerance: 0), nodes = three_nodes()
  nodes[2] = none
  for word in 0..2 { audit.note_step(0, :reading(Word(word)), []) }
  audit.note_checkpoint(0, 2, nodes)
  expect audit.note_checkpoint(0, 1, nodes) fails :checkpoint_differs
}

fn Audit.objection(edit self, id: Id, count: Size, nodes: [Node?]) -> Violation? {
  @note_recovery(id, count, nodes) catch e { return e }
  none
}

// The same, found by going over every step since power-on.
fn Audit.slow_objection(self, id: Id, count: Size, nodes: [Node?]) -> Violation? {
  if count < @accounts[id].exposed { return :action_at_risk }
  for owner, account in @accounts {
    if has_failed(nodes[owner]) { continue }
    for step in account.steps {
      cause = step.cause else continue
      if owner == id and step.id.at >= count { continue }
      if not @stands(cause) or (cause.owner == id and cause.at >= count) {
        return if owner == id { :abandoned_message } else { :survivor_orphaned }
      }
    }
  }

  none
}

// The account's outputs and its count of messages taken are what its steps add up to.
fn Account.expect_to_match_its_steps(self) {
  for peer in 0..3 {
    senders = @steps.filter(step => step.effects[0] is :send(to, _) and to == peer)
    messages: [Output] = @messages.get(peer) else []
    expect messages.map(message => message.cause) == senders.map(step => step.id)
    expect (@taken.get(peer) else 0)
      == @steps[..@handled].count(step => step.input is :message(from, _) and from == peer)
  }

  expect @actions.map(action => action.cause) == @steps.map(step => step.id)
}

// Controller `id` takes a message from `from` if there is one, and otherwise a reading.
fn Audit.take_a_step(edit self, id: Id, from: Id, to: Id) {
  sent = @accounts[from].messages.get(id)?.size else 0
  has_message = (@accounts[id].taken.get(from) else 0) < sent
  @note_step(id, if has_message { :message(from, 7) } else { :reading(5) }, [:send(to, 7), :act(6)])
}

test "it objects to a recovery exactly when a search of the whole run would" {
  var objections = Set<Violation>(), from_checkpoints = 0
  for seed in 0..2000 {
    // A fourth controller is always down, which is past the limit, so no choice needs any copies.
    var audit = audit_of(4, tolerance: 0), rng = random.new(seed)
    var nodes: List<Node?> = three_nodes() + [none]
    for _ in 0..100 {
      (id, roll) = (rng.below(3), rng.below(20))
      made = audit.step_count(id)
      if nodes[id] is not none {
        match roll {
          0 => nodes[id] = none
          1..=3 if made > 0 => {
            // These may rest on an abandoned choice, by way of a controller that's down.
            action = Action { number: made - 1, word: 6 }
            audit.note_action(id, action, nodes) catch :action_unfounded { break }
            if roll > 1 { audit.note_checkpoint(id, made, nodes) }
          }
          else => audit.take_a_step(
            id,
            from: (id + rng.between(1, 2)) % 3,
            to: (id + rng.between(1, 2)) % 3,
          )
        }
      } else if roll < 5 {
        nodes[id] = Node.new(three, id)
        count = max(made - rng.below(3), 0)
        expected = audit.slow_objection(id, count, nodes)
        expect audit.objection(id, count, nodes) == expected
        if expected is some(objection) {
          objections.add(objection)
          break
        }

        audit.accounts[id].expect_to_match_its_steps()
        from_checkpoints += Int(audit.accounts[id].saved > 0)
        for step in copy audit.accounts[id].steps[audit.accounts[id].saved..] {
          audit.note_step(id, step.input, step.effects)
        }
      }
    }
  }

  expect objections == Set.of([Violation.action_at_risk, :abandoned_message, :survivor_orphaned])
  expect from_checkpoints > 0
}
