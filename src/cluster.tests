import random
import ./harness { Herald, Tally, deliver_all }
import ./link { Mark }
import ./progress { expect_progress, expect_progress_despite_restarts }
import ./storm { Gossip, Storm, intervals }

test "a replay doesn't make a device act again" {
  var storm = Storm.new(3, tolerance: 1, seed: 1)
  for word in 0..20 { storm.cluster.sense(0, Word(word)) }
  storm.calm_down()
  expect storm.cluster.take_notices().any(notice => notice.id == 0 and notice.news is :acted(_))

  storm.cluster.crash(0)
  storm.calm_down()
  expect storm.cluster.take_notices().map(notice => notice.news)
    is [:crashed, :restarted(0), :pooled(_, 0), :replayed(_, true)]
}

test "after any storm, those that stay down hold up no action, while enough others are running" {
  set_time_limit(120s)
  (size, tolerance) = each((3, 1), (4, 1), (4, 2), (5, 2), (6, 2), (6, 3))
  var tally = Tally {}
  for seed in 0..200 {
    var storm = Storm.new(size, tolerance, seed)
    storm.rage(steps: 200, overlap: tolerance)
    storm.calm_down()
    _ = storm.cluster.take_notices()

    down_count = storm.rng.between(1, size - tolerance - 1)
    for id in storm.rng.sample(List.filled_by(size, id => id), down_count) {
      storm.cluster.crash(id)
    }

    for id in 0..size { storm.cluster.sense(id, Word(storm.rng.below(64))) }
    storm.keep_retrying()
    expect storm.cluster.boards.all(
      board => board.is_down() or board.node().held_actions.is_empty()
    )
    tally.add(storm.cluster.take_notices())
  }

  expect tally.actions > 0
}

// Returns each subset of the controllers 1 to `size - 1`.
fn peer_sets(size: Size) -> List<List<Id>> {
  peers = List.filled_by(size - 1, at => Id(at + 1))
  List.filled_by(1 << peers.size, bits => peers.filter(peer => (bits >> (peer - 1)) & 1 == 1))
}

test "an action gets out exactly when enough are running, whoever is down or is sent a message" {
  size = each(2..=6)
  tolerance = each(0..size)
  for peers in peer_sets(size) {
    for down in peer_sets(size) {
      var cluster = Cluster.new(List.filled(size, Herald { peers }), tolerance)
      for id in down { cluster.crash(id) }
      cluster.sense(0, 5)
      for _ in 0..size {
        cluster.retry(0)
        deliver_all(edit cluster)
      }

      has_acted = cluster.take_notices().has(Notice { id: 0, news: :acted(5) })
      expect has_acted == (size - down.size > tolerance)
    }
  }
}

// A failing board restarts, gets its question through to `hearers` alone, and dies for good.
fn Cluster.die_while_restarting(edit self, id: Id, hearers: [Id]) {
  @crash(id)
  @restart(id)
  for question in @take_frames() {
    if hearers.has(question.to) { @deliver(question) }
  }

  @crash(id)
  deliver_all(edit self)
}

test "an action gets out though its controller missed the restart of one that then died" {
  var cluster = Cluster.new(List.filled(6, Herald {}), tolerance: 2)
  cluster.die_while_restarting(5, hearers: [1, 2, 3, 4])
  cluster.sense(0, 5)
  for _ in 0..1000 {
    deliver_all(edit cluster)
    cluster.retry(0)
  }

  expect cluster.take_notices().has(Notice { id: 0, news: :acted(5) })
  expect not cluster.is_waiting(0) and cluster.take_frames().is_empty()
}

test "actions and messages get through, whoever has heard of which of two restarts" {
  set_time_limit(120s)
  size = each(3..=6)
  tolerance = each(0..size)
  has_short_counts = each(false, true)
  running = size - 2
  audiences = peer_sets(running).flat_map(peers => [peers, peers + [0]])
  for peers in peer_sets(running) {
    for first_hearers in audiences {
      for second_hearers in audiences {
        var cluster =
          Cluster.new(List.filled(size, Herald { peers }), tolerance, none, has_short_counts)
        cluster.die_while_restarting(running, first_hearers)
        cluster.die_while_restarting(running + 1, second_hearers)
        cluster.sense(0, 5)
        expect_progress(edit cluster, rounds: 2 * size)

        has_acted = cluster.take_notices().has(Notice { id: 0, news: :acted(5) })
        expect has_acted == (running > tolerance)
      }
    }
  }
}

test "when a storm ends with some down for good, the rest finish their work and fall silent" {
  set_time_limit(120s)
  (size, tolerance) = each((3, 1), (4, 1), (4, 2), (5, 2), (6, 2), (6, 3))
  interval = each(intervals)
  has_short_counts = each(false, true)
  var disagreements = 0, tally = Tally {}
  for seed in 0..500 {
    var storm = Storm.new(size, tolerance, seed, interval, has_short_counts)
    storm.rage(steps: 150, overlap: tolerance)

    // Those that were recovering die, with their last frames lost.
    for id in 0..size {
      if storm.cluster.boards[id].memory?.node.phase is some(:pooling(_)) {
        storm.cluster.crash(id)
      }
    }

    views = Set.of(storm.cluster.boards.filter_map(board => board.memory?.node.restarts))
    disagreements += Int(views.size > 1)
    _ = storm.cluster.take_notices()
    expect_progress(edit storm.cluster, rounds: 2 * size)
    tally.add(storm.cluster.take_notices())
  }

  expect disagreements > 0 and tally.actions > 0
}

test "after any storm, those that keep restarting hold up no others, and then can recover" {
  set_time_limit(120s)
  (size, tolerance) = each((3, 1), (4, 1), (4, 2), (5, 2), (6, 2), (6, 3))
  interval = each(intervals)
  has_short_counts = each(false, true)
  var tally = Tally {}
  for seed in 0..300 {
    var storm = Storm.new(size, tolerance, seed, interval, has_short_counts)
    storm.rage(steps: 150, overlap: tolerance)

    // The bad boards are those that have failed, and one more if the limit allows.
    for id in 0..size {
      if storm.cluster.boards[id].memory?.node.phase is some(:pooling(_)) {
        storm.cluster.crash(id)
      }
    }

    victim = storm.rng.below(size)
    if storm.cluster.can_crash(victim, tolerance) { storm.cluster.crash(victim) }
    _ = storm.cluster.take_notices()
    for _ in 0..2 {
      for id in 0..size { storm.cluster.sense(id, Word(storm.rng.below(64))) }
      expect_progress_despite_restarts(edit storm.cluster, rounds: 2 * size, edit storm.rng)
    }

    tally.add(storm.cluster.take_notices())
    storm.calm_down()
    expect storm.cluster.is_settled()
  }

  expect tally.actions > 0 and tally.recoveries > 0 and tally.abandoned > 0
}

// Six controllers with F = 2. Controller 5 is down, and 0 has asked for an action and a checkpoint.
fn cluster_with_a_bad_board(take peers: List<Id>, has_short_counts: Bool) -> Cluster<Herald> {
  var cluster =
    Cluster.new(List.filled(6, Herald { peers }), tolerance: 2, interval: 1, has_short_counts)
  cluster.crash(5)
  cluster.sense(0, 5)
  cluster
}

test "an action gets out though a board restarts each time that its receipts are on their way" {
  var cluster = cluster_with_a_bad_board(peers: [], has_short_counts: each(false, true))
  for _ in 0..2 {
    cluster.retry(0)
    for sent in cluster.take_frames() { cluster.deliver(sent) }
    receipts = cluster.take_frames()

    cluster.restart(5)
    questions = cluster.take_frames()
    cluster.crash(5)
    for sent in questions + receipts { cluster.deliver(sent) }
  }

  expect cluster.take_notices().filter(notice => notice.id == 0).map(notice => notice.news)
    == [:acted(5), :wrote_checkpoint(1)]
}

// A network that loses nothing, and takes `delay_ms` to `delay_ms + 10` over each frame.
type TimedRun {
  cluster: Cluster<Herald>,
  delay_ms: Size,
  rng: random.Rng,
  now: Size = 0,
  arrivals: Map<Size, List<WireFrame>> = Map(),  // By time.
}

// Lets that many milliseconds go by.
fn TimedRun.wait(edit self, ms: Size) {
  for _ in 0..ms {
    for sent in @cluster.take_frames() {
      @arrivals.get_or_insert(@now + @delay_ms + @rng.between(0, 10), []).push(sent)
    }

    @now += 1
    for sent in @arrivals.swap_remove(@now) else [] { @cluster.deliver(sent) }
    for id in 0..@cluster.size() {
      if @now % 30 == 0 and @cluster.is_waiting(id) { @cluster.retry(id) }
    }
  }
}

// Controller 5 restarts, lives for `life_ms`, and is due to restart 90 to 110 ms after it last did.
fn TimedRun.flicker(edit self, life_ms: Size) {
  @cluster.restart(5)
  @wait(life_ms)
  @cluster.crash(5)
  rest_ms = @rng.between(90, 110) - life_ms
  @wait(rest_ms)
}

test "a board that restarts every 100 ms holds up nothing, and recovers once it stays up" {
  set_time_limit(120s)
  (delay_ms, life_ms) = (each(1, 30, 60, 130), each(0, 80))
  cluster = cluster_with_a_bad_board(peers: [1], has_short_counts: each(false, true))
  var run = TimedRun { cluster, delay_ms, rng: random.new(each(0..5)) }

  // Each reading leads to an action, a message and two checkpoints, all within six restarts.
  for reading in 1..=100 {
    if reading > 1 { run.cluster.sense(0, 5) }
    for _ in 0..6 { run.flicker(life_ms) }
    notices = run.cluster.take_notices()
    expect notices.has(Notice { id: 0, news: :acted(5) })
    for id in 0..2 {
      expect notices.has(Notice { id, news: :wrote_checkpoint(reading) })
    }
  }

  // A recovery takes one round trip.
  run.cluster.restart(5)
  run.wait(2 * (run.delay_ms + 10))
  expect run.cluster.is_settled()
}

test "a replay can't pass a message whose sender died before resending it, until that one is back" {
  var programs = List.filled(4, Herald {})
  programs[3] = Herald { peers: [0] }
  var cluster = Cluster.new(programs, tolerance: 2)
  cluster.sense(3, 7)
  deliver_all(edit cluster)

  // Controller 0 crashes with an action held, and its records with just one peer.
  cluster.sense(0, 5)
  cluster.deliver(cluster.take_frames()[0])
  cluster.crash(0)
  cluster.restart(0)

  // Everyone answers, but the message that 3 resends is lost, and then 3 dies.
  for _ in 0..2 {
    for sent in cluster.take_frames() {
      if sent.body is :question | :answer(_, _, _) { cluster.deliver(sent) }
    }
  }

  cluster.crash(3)
  expect_progress(edit cluster, rounds: 8)
  expect cluster.take_notices().filter(notice => notice.id == 0).map(notice => notice.news)
    is [:crashed, :restarted(0), :pooled(2, 0)]

  cluster.restart(3)
  expect_progress(edit cluster, rounds: 8)
  expect cluster.take_notices().has(Notice { id: 0, news: :acted(5) })
}

// The tests below sabotage a cluster, to show that it really asks the referee.

// Controller 0 has acted on one reading.
fn after_one_action() -> Cluster<Herald> {
  var cluster = Cluster.new([Herald {}, Herald {}], tolerance: 1)
  cluster.sense(0, 5)
  deliver_all(edit cluster)
  expect cluster.take_notices() == [Notice { id: 0, news: :acted(5) }]
  cluster
}

test "an action that's released too soon is caught, before its device acts" {
  var cluster = Cluster.new([Herald {}, Herald {}], tolerance: 0)
  cluster.audit = Audit.new(cluster.boards.map(board => board.flash.program), tolerance: 1)
  expect cluster.sense(0, 5) fails :action_at_risk
  expect cluster.take_notices().is_empty()
}

test "a recovery from a peer that has secretly lost its records is caught" {
  var cluster = after_one_action()
  cluster.boards[1] = Board.new(1, cluster.boards[1].firmware, Herald {})
  cluster.crash(0)
  cluster.restart(0)
  expect deliver_all(edit cluster) fails :action_at_risk
}

test "a program that does something else in its replay is caught" {
  var cluster = Storm.new(2, tolerance: 1, seed: 0).cluster
  cluster.sense(0, 1)
  deliver_all(edit cluster)
  cluster.crash(0)
  cluster.restart(0)
  cluster.boards[0].live_memory().program.digest = 1
  expect deliver_all(edit cluster) fails :replay_differs
}

test "an action that would reach its device out of turn is caught" {
  var cluster = after_one_action()
  cluster.boards[0].actions_done = 0
  cluster.sense(0, 6)
  expect deliver_all(edit cluster) fails :action_skipped
}

test "a checkpoint that's written too soon is caught, before it reaches flash" {
  var cluster = Cluster.new(List.filled(2, Gossip { id: 0, size: 2 }), tolerance: 0, interval: 1)
  cluster.audit = Audit.new(cluster.boards.map(board => board.flash.program), tolerance: 1)
  expect cluster.sense(0, 0) fails :checkpoint_at_risk
  expect cluster.boards[0].flash.checkpoint.choices == 0
}

test "a checkpoint that differs from its history is caught, at the first restart or a later one" {
  var storm = Storm.new(2, tolerance: 1, seed: 0, interval: 2)
  for _ in 0..each(0, 2) {
    for word in 0..20 { storm.cluster.sense(word % 2, Word(word)) }
    storm.calm_down()
    storm.cluster.crash(0)
    storm.calm_down()
  }

  for word in 0..20 { storm.cluster.sense(word % 2, Word(word)) }
  storm.calm_down()
  edit flash = storm.cluster.boards[0].flash
  match each(0..5) {
    0 => flash.program.digest = 0
    1 => flash.checkpoint.choices -= 1
    2 => flash.checkpoint.action_count += 1
    3 => flash.checkpoint.links[1].send(7)
    else => flash.checkpoint.links[1] =
      flash.checkpoint.links[1].as_of(Mark { ..flash.checkpoint.links[1].mark(), taken: 0 })
  }

  storm.cluster.crash(0)
  expect storm.cluster.restart(0) fails :checkpoint_differs
}
