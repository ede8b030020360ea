// Has every controller that's up transmit, and delivers each new frame once.
fn FreeRun.exchange(edit self, has_short_counts: Bool) {
  for _ in 0..3 {
    first = @network.size
    for id in 0..@group.size {
      if @nodes[id] is not none { @transmit(id, has_short_counts) }
    }

    for at in first..@network.size { @deliver(at) }
  }
}

// Claims about a FreeRun would say nothing if it couldn't get anywhere.
test "a free run can release an action, crash and replay" {
  has_short_counts = each(false, true)
  var run = FreeRun.new(Group { size: 2, tolerance: 1 })
  for id in 0..2 { run.start(id) }
  run.sense(0, 5)
  expect run.next_input(0) == :reading(5)

  run.send(0, to: 1, 7)
  run.request(0, 6)
  run.exchange(has_short_counts)
  expect run.release_action(0) == Action { number: 0, word: 6 }

  run.crash(0)
  run.start(0)
  run.retry(0)
  run.exchange(has_short_counts)
  for at in 0..run.network.size { run.deliver(at) }
  expect run.next_input(0) == :reading(5)
  expect [run.next_input(1), run.next_input(1)] == [:message(0, 7), none]
  expect run.wire.any(sent => sent.counts is :agreed(_, _)) == has_short_counts
}

test "a free run can write a checkpoint, forget what's behind it and restart from it" {
  has_short_counts = each(false, true)
  var run = FreeRun.new(Group { size: 2, tolerance: 1 })
  for id in 0..2 { run.start(id) }
  run.sense(0, 5)
  _ = run.next_input(0)
  run.take_checkpoint(0)
  expect not run.write_checkpoint(0)

  run.exchange(has_short_counts)
  expect run.write_checkpoint(0)

  run.sense(0, 6)
  _ = run.next_input(0)
  run.send(0, to: 1, 7)
  run.exchange(has_short_counts)
  expect run.node(1).histories[0].records.kept == [:reading(6)]

  run.crash(0)
  run.start(0)
  run.exchange(has_short_counts)
  for at in 0..run.network.size { run.deliver(at) }
  expect [run.next_input(0), run.next_input(0)] == [:reading(6), none]
}
