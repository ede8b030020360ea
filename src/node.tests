fn nodes_of(size: Size, tolerance: Size) -> List<Node> {
  List.filled_by(size, id => Node.new(Group { size, tolerance }, id))
}

// Has a node handle a reading.
fn Node.press(edit self, word: Word) {
  @sense(word)
  expect @next_input() == :reading(word)
}

fn Node.only_frame(edit self) -> Frame {
  [only] = @take_frames() else panic("expected one frame")
  only
}

// Delivers a frame, and then its reply.
fn exchange(edit nodes: [Node], sent: Frame) {
  nodes[sent.to].receive(sent)
  reply = nodes[sent.to].only_frame()
  nodes[sent.from].receive(reply)
}

test "messages are recorded in the order in which they were handled" {
  var nodes = nodes_of(3, tolerance: 1)
  for from in [2, 1] {
    nodes[from].send(0, 7)
    exchange(edit nodes, nodes[from].only_frame())
    expect nodes[0].next_input() == :message(from, 7)
  }

  expect nodes[0].next_input() is none
  expect nodes[0].histories[0].records.kept == [:message(2), :message(1)]
}

test "a message carries the choices behind it, and those of others, until they're safe" {
  var nodes = nodes_of(4, tolerance: 2)
  nodes[0].press(5)
  for from in 0..3 {
    nodes[from].send(from + 1, 7)
    exchange(edit nodes, nodes[from].only_frame())
    _ = nodes[from + 1].next_input()
  }

  expect nodes.map(node => node.histories[0].records.size) == [1, 1, 1, 0]
  expect nodes.map(node => node.histories[1].records.size) == [0, 1, 1, 1]
}

test "an action waits for the last receipt that it needs" {
  var nodes = nodes_of(4, tolerance: 2)
  nodes[0].press(5)
  nodes[0].request(6)
  frames = nodes[0].take_frames()
  expect frames.map(sent => sent.to) == [1, 2]

  for sent in frames {
    expect nodes[0].release_action() is none
    exchange(edit nodes, sent)
  }

  expect nodes[0].release_action() == Action { number: 0, word: 6 }
  expect nodes[0].release_action() is none and not nodes[0].is_waiting()
}

test "an action's records ride on a message if there is one" {
  var nodes = nodes_of(4, tolerance: 1)
  nodes[0].press(5)
  nodes[0].request(6)
  nodes[0].send(3, 7)
  exchange(edit nodes, nodes[0].only_frame())
  expect nodes[0].release_action() is not none
}

test "a retry sends a lost message again, and turns to other helpers" {
  var nodes = nodes_of(5, tolerance: 2)
  nodes[0].press(5)
  nodes[0].request(6)
  nodes[0].send(4, 7)
  expect nodes[0].take_frames().map(sent => sent.to) == [4, 1]
  expect nodes[0].take_frames().is_empty() and nodes[0].is_waiting()

  nodes[0].retry()
  expect nodes[0].take_frames().map(sent => sent.to) == [4, 3]
}

test "an action doesn't wait for a message's receiver that's down" {
  var nodes = nodes_of(3, tolerance: 1)
  nodes[0].press(5)
  nodes[0].request(6)
  nodes[0].send(1, 7)
  expect nodes[0].only_frame().to == 1

  nodes[0].retry()
  for sent in nodes[0].take_frames() {
    if sent.to != 1 { exchange(edit nodes, sent) }
  }

  expect nodes[0].release_action() == Action { number: 0, word: 6 }
}

fn Node.crash(edit self) { @crash_back_to(Checkpoint.at_power_on(@group.size)) }

fn Node.crash_back_to(edit self, checkpoint: Checkpoint) {
  self = Node.restarted(@group, @id, @restarts[@id] + 1, checkpoint)
}

// Delivers frames until nobody has more to say.
fn settle(edit nodes: [Node]) {
  loop {
    var frames = List<Frame>()
    for edit node in nodes { frames.append(node.take_frames()) }
    if frames.is_empty() { return }
    for sent in frames { nodes[sent.to].receive(sent) }
  }
}

// The same, with retries.
fn recover(edit nodes: [Node]) {
  for _ in 0..3 {
    settle(edit nodes)
    for edit node in nodes { node.retry() }
  }
}

test "a replay follows the records, and waits for a message that's late" {
  var nodes = nodes_of(4, tolerance: 1)
  for from in [2, 1] {
    nodes[from].send(0, Word(10 * from))
    settle(edit nodes)
    _ = nodes[0].next_input()
  }

  nodes[0].send(3, 7)
  settle(edit nodes)
  nodes[0].crash()
  for question in nodes[0].take_frames() { nodes[question.to].receive(question) }
  [answer_of_2, messages_of_2] = nodes[2].take_frames() else panic("expected two frames")
  for sent in nodes[1].take_frames() + nodes[3].take_frames() { nodes[0].receive(sent) }
  expect nodes[0].phase is :pooling(_) and nodes[0].next_input() is none

  nodes[0].receive(answer_of_2)
  expect nodes[0].phase is :running and nodes[0].next_input() is none

  nodes[0].receive(messages_of_2)
  expect [nodes[0].next_input(), nodes[0].next_input()] == [:message(2, 20), :message(1, 10)]
  expect nodes[0].is_caught_up()
}

test "a message from an abandoned run is dropped when it turns up" {
  var nodes = nodes_of(3, tolerance: 1)
  nodes[0].press(5)
  nodes[0].send(1, 7)
  late = nodes[0].only_frame()
  nodes[0].crash()
  recover(edit nodes)
  expect nodes[0].is_caught_up() and nodes[0].handled == 0

  nodes[1].receive(late)
  expect nodes[1].next_input() is none and nodes[1].histories[0].records.size == 0
}

// Controller 0 has crashed after a choice that led 1 to send a message to 2. That has answered 0
// without it, and 1 has crashed too. Returns 1's late frame, and 0's question for 1.
fn crash_behind_a_late_frame(edit nodes: [Node]) -> (Frame, Frame) {
  nodes[0].press(5)
  nodes[0].send(1, 7)
  exchange(edit nodes, nodes[0].only_frame())
  _ = nodes[1].next_input()
  nodes[1].send(2, 8)
  late = nodes[1].only_frame()

  nodes[0].crash()
  [to_1, to_2] = nodes[0].take_frames() else panic("expected two questions")
  exchange(edit nodes, to_2)
  nodes[1].crash()
  _ = nodes[1].take_frames()
  (late, to_1)
}

test "a choice that reaches a peer after it has answered is still recovered" {
  var nodes = nodes_of(3, tolerance: 2)
  (late, question) = crash_behind_a_late_frame(edit nodes)
  nodes[2].receive(late)
  expect nodes[2].next_input() == :message(1, 8)

  // Controller 1 answers with nothing, but the news of its crash voids 2's answer.
  exchange(edit nodes, question)
  expect nodes[0].phase is :pooling(_)

  recover(edit nodes)
  expect nodes[0].next_input() == :reading(5)
  nodes[0].send(1, 7)
  settle(edit nodes)
  expect nodes[1].next_input() == :message(0, 7)
}

test "an abandoned choice can't come back through a second controller that crashes" {
  var nodes = nodes_of(3, tolerance: 2)
  (late, question) = crash_behind_a_late_frame(edit nodes)
  exchange(edit nodes, question)
  expect nodes[0].phase is :pooling(_)

  recover(edit nodes)
  nodes[2].receive(late)
  expect nodes[0].is_caught_up() and nodes[0].handled == 0
  expect nodes[2].next_input() is none
}

test "a restarted controller gets back the records that it held for others" {
  var nodes = nodes_of(3, tolerance: 1)
  nodes[0].press(5)
  nodes[0].request(6)
  settle(edit nodes)
  for id in [1, 0] {
    nodes[id].crash()
    recover(edit nodes)
  }

  expect nodes[0].next_input() == :reading(5)
}

test "a receipt from a holder that has since restarted releases nothing" {
  var nodes = nodes_of(4, tolerance: 2)
  nodes[0].press(5)
  nodes[0].request(6)
  [to_1, to_2] = nodes[0].take_frames() else panic("expected two frames")
  nodes[1].receive(to_1)
  late = nodes[1].only_frame()
  exchange(edit nodes, to_2)

  nodes[1].crash()
  question = nodes[1].take_frames()[0]
  nodes[0].receive(question)
  nodes[0].receive(late)
  expect nodes[0].release_action() is none
}

test "a frame that missed a third controller's restart is taken, but that one isn't a holder" {
  var nodes = nodes_of(4, tolerance: 2)
  nodes[0].press(5)
  nodes[0].send(1, 7)
  exchange(edit nodes, nodes[0].only_frame())
  nodes[1].send(2, 8)
  late = nodes[1].only_frame()

  nodes[0].crash()
  nodes[2].receive(nodes[0].take_frames()[1])
  nodes[2].receive(late)
  expect nodes[2].next_input() == :message(1, 8)
  expect nodes[2].histories[0].reach == [0, 1, 1, 0] and nodes[2].histories[0].safe == 0
}

test "after more crashes than it can survive, a controller halts" {
  var nodes = nodes_of(3, tolerance: 1)
  for id in 0..2 { nodes[id].crash() }
  recover(edit nodes)
  expect nodes.map(node => node.phase is :halted) == [true, true, false]
  expect nodes[0].next_input() is none and not nodes[0].is_waiting()
}

fn Node.write(edit self) -> Checkpoint {
  checkpoint = @checkpoint_to_write() else panic("no checkpoint is ready")
  @note_written()
  checkpoint
}

test "a checkpoint sends its own records ahead, and waits for the last receipt that it needs" {
  var nodes = nodes_of(4, tolerance: 2)
  nodes[0].press(5)
  nodes[0].take_checkpoint()
  expect nodes[0].take_frames().map(sent => sent.to) == [1, 2]

  // Those frames are lost.
  expect nodes[0].is_waiting()
  nodes[0].retry()
  for sent in nodes[0].take_frames() {
    expect nodes[0].checkpoint_to_write() is none
    exchange(edit nodes, sent)
  }

  expect nodes[0].write().choices == 1
  expect nodes[0].checkpoint_to_write() is none and not nodes[0].is_waiting()
}

test "checkpoints hold up no input or action, and each is written after the actions before it" {
  var nodes = nodes_of(2, tolerance: 1)
  for word in 5..7 {
    nodes[0].press(Word(word))
    nodes[0].request(Word(word))
    nodes[0].take_checkpoint()
  }

  settle(edit nodes)
  expect nodes[0].checkpoint_to_write() is none
  expect [nodes[0].release_action()?.word, nodes[0].release_action()?.word] == [5, 6]
  expect [nodes[0].write().choices, nodes[0].write().choices] == [1, 2]
}

test "a restart from a checkpoint replays only the later choices, and still owes its messages" {
  var nodes = nodes_of(3, tolerance: 1)
  for word in 10..12 { nodes[1].send(0, Word(word)) }
  settle(edit nodes)
  expect nodes[0].next_input() == :message(1, 10)
  nodes[0].send(2, 7)
  nodes[0].take_checkpoint()
  expect nodes[0].next_input() == :message(1, 11)
  nodes[0].send(2, 8)

  // Controller 2 never gets its messages.
  _ = nodes[0].take_frames()
  nodes[0].retry()
  nodes[0].retry()
  for sent in nodes[0].take_frames() {
    if sent.to == 1 { exchange(edit nodes, sent) }
  }

  nodes[0].crash_back_to(nodes[0].write())
  recover(edit nodes)
  expect [nodes[0].next_input(), nodes[0].next_input()] == [:message(1, 11), none]
  expect [nodes[2].next_input(), nodes[2].next_input()] == [:message(0, 7), none]
}

test "a controller that halts falls silent, though its checkpoint owes a message" {
  var nodes = nodes_of(2, tolerance: 0)
  nodes[0].press(5)
  nodes[0].send(1, 7)
  nodes[0].take_checkpoint()
  nodes[0].crash_back_to(nodes[0].write())
  recover(edit nodes)
  expect nodes[0].phase is :halted and not nodes[0].is_waiting() and nodes[1].next_input() is none
}

test "a message is forgotten once its receiver's checkpoint is written, and no sooner" {
  var nodes = nodes_of(2, tolerance: 1)
  nodes[1].send(0, 10)
  settle(edit nodes)
  _ = nodes[0].next_input()
  nodes[0].take_checkpoint()
  nodes[1].send(0, 11)
  settle(edit nodes)
  expect nodes[1].links[0].sent.kept == [10, 11]

  _ = nodes[0].write()
  nodes[1].send(0, 12)
  settle(edit nodes)
  expect nodes[1].links[0].sent.kept == [11, 12] and nodes[0].links[1].received.kept == [11, 12]
}

test "a sender that restarts from an old checkpoint is told what it can forget" {
  var nodes = nodes_of(2, tolerance: 1)
  nodes[1].press(5)
  nodes[1].send(0, 10)
  nodes[1].take_checkpoint()
  settle(edit nodes)
  saved = nodes[1].write()
  _ = nodes[0].next_input()
  nodes[0].take_checkpoint()
  settle(edit nodes)
  _ = nodes[0].write()

  nodes[1].crash_back_to(saved)
  expect nodes[1].links[0].sent.kept == [10]
  recover(edit nodes)
  expect nodes[1].links[0].sent.kept.is_empty()
}
