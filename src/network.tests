import ./frame { Body, Holding }
import ./history { Excerpt }
import ./link { Arrivals }

fn frame_of(body: Body) -> WireFrame {
  WireFrame { from: 0, to: 1, counts: :full([0, 0, 0]), body }
}

test "each part of a frame is counted under its purpose" {
  var network = Network.new(0, random.new(1))
  holdings: List<Holding> = [Holding { owner: 0, count: 1 }]
  _ = network.transmit(frame_of(:message_receipt(Arrivals { count: 1 }, holdings)))
  _ = network.transmit(frame_of(:record_receipt(holdings)))
  _ = network.transmit(frame_of(:question))
  expect network.usage == Usage {
    frames: 3,
    messages: 4,
    attached_records: 3,
    early_records: 6,
    restart_counts: 9,
    pooling: 3,
  }
}

test "the bytes that tell of a checkpoint are counted apart from the records beside them" {
  var network = Network.new(0, random.new(1))
  later = Excerpt {
    owner: 0,
    safe: 200,
    forgotten: 200,
    first: 200,
    choices: [:message(1)],
    holders: [],
  }

  _ = network.transmit(frame_of(:records([later])))
  expect network.usage == Usage { frames: 1, early_records: 12, restart_counts: 3, checkpoints: 2 }

  _ = network.transmit(frame_of(:answer(true, Arrivals { count: 3, forgotten: 1 }, [
    Excerpt { ..later, choices: [] },
  ])))
  expect network.usage.pooling == 6 and network.usage.checkpoints == 2 + 1 + 9
}

test "all of a frame that only tells of restarts is extra" {
  var network = Network.new(0, random.new(1))
  _ = network.transmit(frame_of(:restart_news))
  expect network.usage == Usage { frames: 1, restart_counts: 6 }
}

test "what stands in for the counts is counted with them" {
  var network = Network.new(0, random.new(1))
  _ = network.transmit(WireFrame { ..frame_of(:question), counts: :zero })
  expect network.usage == Usage { frames: 1, pooling: 3 }

  _ = network.transmit(WireFrame { ..frame_of(:question), counts: :agreed(7, receiver: 1) })
  expect network.usage == Usage { frames: 2, pooling: 6, restart_counts: 2 }
}

test "frames are lost, repeated and delayed, and the lost ones are counted too" {
  var network = Network.new(20, random.new(1)), repeats = 0, late = 0
  for _ in 0..10_000 {
    deliveries = network.transmit(frame_of(:question))
    repeats += Int(deliveries.size == 2)
    late += deliveries.count(delivery => delivery.delay > 10ms)
  }

  expect 1800 < network.usage.lost_frames < 2200 and network.usage.pooling == 30_000
  expect 100 < repeats < 220 and 170 < late < 310
}
