const sample = WireFrame {
  from: 2,
  to: 0,
  counts: :full([0, 1, 0]),
  body: :messages(
    4,
    [300],
    [Excerpt { owner: 2, safe: 5, first: 6, choices: [:message(1), :reading(3)], holders: [2] }],
  ),
}

test "a frame's bytes, and how many of them are extra" {
  expect encode(sample) == Encoded {
    bytes: [2, 0, 0, 0, 1, 0, 4, 1, 0xac, 2, 1, 2, 5, 6, 2, 2, 7, 1, 2],
    restart_bytes: 3,
    record_bytes: 9,
  }
}

fn cost_of(take counts: Counts) -> Size {
  encoded = encode(WireFrame { ..sample, counts })
  expect encoded.bytes.size - encoded.restart_bytes == 16
  encoded.restart_bytes
}

test "zeros cost nothing, and agreed counts two bytes until their numbers are large" {
  expect cost_of(:zero) == 0
  expect cost_of(:agreed(each(1..512), receiver: each(0, 127))) == 2
  expect cost_of(:agreed(512, receiver: 127)) == 3 and cost_of(:agreed(512, receiver: 128)) == 4
}

test "sparse counts cost two bytes for each controller that has restarted, and one more" {
  expect cost_of(:sparse(List.filled_by(256, id => Int(id % 100 == 0)))) == 7
}

test "is_sparse_shorter agrees with the bytes that are written" {
  (size, count) = (each(2, 3, 4, 5, 255, 256), each(1, 200))
  for restarted in 1..=size {
    restarts: List<Size> = List.filled_by(size, id => if id < restarted { count } else { 0 })
    expect is_sparse_shorter(restarted, size)
      == (cost_of(:sparse(restarts)) < cost_of(:full(restarts)))
  }
}

test "every frame reads back" (from: Id, to: Id, count: Size, body: Body) {
  restarts: List<Size> = List.filled_by(256, id => if id == from or id == to { count } else { 0 })
  counts = each(
    Counts.full(List.filled(256, count)),
    :sparse(restarts),
    :zero,
    :agreed(count, receiver: count / 3),
  )
  sent = WireFrame { from, to, counts, body }
  expect decode(encode(sent).bytes, 256) == sent
}

test "a frame that's too short, too long or from a stranger is refused" {
  counts = each(sample.counts, :sparse([0, 1, 0]), :zero, :agreed(601, receiver: 2))
  bytes = encode(WireFrame { ..sample, counts }).bytes
  expect decode(bytes[..each(0..bytes.size)], 3) fails Malformed {}
  expect decode(concat([bytes, "x"]), 3) fails Malformed {}
  expect decode(encode(WireFrame { ..sample, from: 3 }).bytes, 3) fails Malformed {}
}

test "a damaged frame is read or refused, without a panic" (position: u8, byte: u8) {
  var bytes = encode(sample).bytes
  bytes[Int(position) % bytes.size] = byte
  _ = decode(bytes, 3) catch Malformed(_) { return }
}
