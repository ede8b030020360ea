fn nodes_of(size: Size, tolerance: Size) -> List<Node> {
  List.filled_by(size, id => Node.new(Group { size, tolerance }, id))
}

// Has a node handle a reading.
fn Node.press(edit self, word: Word) {
  @sense(word)
  expect @next_input() == :reading(word)
}

fn Node.only_frame(edit self) -> Frame {
  [only] = @take_frames() else panic("expected one frame")
  only
}

// Delivers a frame, and then its reply.
fn exchange(edit nodes: [Node], sent: Frame) {
  nodes[sent.to].receive(sent)
  reply = nodes[sent.to].only_frame()
  nodes[sent.from].receive(reply)
}

test "messages are recorded in the order in which they were handled" {
  var nodes = nodes_of(3, tolerance: 1)
  for from in [2, 1] {
    nodes[from].send(0, 7)
    exchange(edit nodes, nodes[from].only_frame())
    expect nodes[0].next_input() == :message(from, 7)
  }

  expect nodes[0].next_input() is none
  expect nodes[0].histories[0].records == [:message(2), :message(1)]
}

test "a message carries the choices behind it, and those of others, until they're safe" {
  var nodes = nodes_of(4, tolerance: 2)
  nodes[0].press(5)
  for from in 0..3 {
    nodes[from].send(from + 1, 7)
    exchange(edit nodes, nodes[from].only_frame())
    _ = nodes[from + 1].next_input()
  }

  expect nodes.map(node => node.histories[0].records.size) == [1, 1, 1, 0]
  expect nodes.map(node => node.histories[1].records.size) == [0, 1, 1, 1]
}

test "an action waits for the last receipt that it needs" {
  var nodes = nodes_of(4, tolerance: 2)
  nodes[0].press(5)
  nodes[0].request(6)
  frames = nodes[0].take_frames()
  expect frames.map(sent => sent.to) == [1, 2]

  for sent in frames {
    expect nodes[0].release_action() is none
    exchange(edit nodes, sent)
  }

  expect nodes[0].release_action() == Action { number: 0, word: 6 }
  expect nodes[0].release_action() is none and not nodes[0].is_waiting()
}

test "an action's records ride on a message if there is one" {
  var nodes = nodes_of(4, tolerance: 1)
  nodes[0].press(5)
  nodes[0].request(6)
  nodes[0].send(3, 7)
  exchange(edit nodes, nodes[0].only_frame())
  expect nodes[0].release_action() is not none
}

test "a retry sends a lost message again, and turns to other helpers" {
  var nodes = nodes_of(5, tolerance: 2)
  nodes[0].press(5)
  nodes[0].request(6)
  nodes[0].send(4, 7)
  expect nodes[0].take_frames().map(sent => sent.to) == [4, 1]
  expect nodes[0].take_frames().is_empty() and nodes[0].is_waiting()

  nodes[0].retry()
  expect nodes[0].take_frames().map(sent => sent.to) == [4, 3]
}
