const sample = Frame {
  from: 2,
  to: 0,
  restarts: [0, 1, 0],
  body: :messages(
    4,
    [300],
    [Excerpt { owner: 2, safe: 5, first: 6, choices: [:message(1), :reading(3)], holders: [2] }],
  ),
}

test "a frame's bytes, and how many of them are extra" {
  expect encode(sample) == Encoded {
    bytes: [2, 0, 0, 1, 0, 0, 4, 1, 0xac, 2, 1, 2, 5, 6, 2, 2, 7, 1, 2],
    restart_bytes: 3,
    record_bytes: 9,
  }
}

test "every frame reads back" (from: Id, to: Id, count: Size, body: Body) {
  sent = Frame { from, to, restarts: List.filled(256, count), body }
  expect decode(encode(sent).bytes, 256) == sent
}

test "a frame that's too short, too long or from a stranger is refused" {
  bytes = encode(sample).bytes
  expect decode(bytes[..each(0..bytes.size)], 3) fails Malformed {}
  expect decode(concat([bytes, "x"]), 3) fails Malformed {}
  expect decode(encode(Frame { ..sample, from: 3 }).bytes, 3) fails Malformed {}
}

test "a damaged frame is read or refused, without a panic" (position: u8, byte: u8) {
  var bytes = encode(sample).bytes
  bytes[Int(position) % bytes.size] = byte
  _ = decode(bytes, 3) catch Malformed(_) { return }
}
