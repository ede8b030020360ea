// These tests tell the referee of runs that break each rule.
import ./group { Group }

fn three_nodes() -> List<Node?> {
  List.filled_by(3, id => some(Node.new(Group { size: 3, tolerance: 1 }, id)))
}

// Controller 0 has handled a reading, and sent a message to controller 1.
fn after_one_step() -> Audit {
  var audit = Audit.new(3, tolerance: 1)
  audit.note_step(0, :reading(5), [:send(1, 7), :act(6)])
  audit
}

test "a choice that a survivor depends on has to be recovered" {
  var audit = after_one_step()
  audit.note_step(1, :message(0, 7), [])
  expect audit.note_recovery(0, 0, three_nodes()) fails :survivor_orphaned
}

test "a replay has to repeat its inputs" {
  var audit = after_one_step()
  audit.note_recovery(0, 1, three_nodes())
  expect audit.note_step(0, :reading(4), [:send(1, 7), :act(6)]) fails :replay_differs
}

test "a message from an abandoned run can't be handled" {
  var audit = after_one_step()
  audit.note_recovery(0, 0, three_nodes())
  expect audit.note_step(1, :message(0, 7), []) fails :abandoned_message
}

test "nor can it be recovered, even if the new run has sent one like it" {
  var audit = after_one_step(), nodes = three_nodes()
  audit.note_step(1, :message(0, 7), [])
  nodes[1] = none
  audit.note_recovery(0, 0, nodes)
  audit.note_step(0, :reading(4), [:send(1, 7)])
  expect audit.note_recovery(1, 1, three_nodes()) fails :abandoned_message
}

test "an action needs a second copy of each choice behind it, whoever made that" {
  var audit = after_one_step(), nodes = three_nodes()
  audit.note_step(1, :message(0, 7), [:act(8)])
  action = Action { number: 0, word: 8 }
  expect audit.note_action(1, action, nodes) fails :action_at_risk
  expect audit.note_action(1, Action { number: 0, word: 9 }, nodes) fails :action_unfounded
}

test "a run isn't settled while a message or an action is outstanding" {
  var audit = after_one_step()
  expect not audit.is_settled([1, 0, 0])
  audit.note_step(1, :message(0, 7), [])
  expect not audit.is_settled([0, 0, 0]) and audit.is_settled([1, 0, 0])
}
