// Boards that keep restarting must hold up nobody who's running, and recover once they stay up.
import random
import ./cluster { Cluster, Notice }
import ./group { Id, Word }
import ./harness { Herald, Tally }
import ./program { Program }
import ./progress { has_all_messages, running_nodes }
import ./storm { Storm, intervals }
import ./wire_frame { WireFrame }

// Those that are down restart and die again while each frame between the others is on its way.
// The work that's outstanding now has to get done in `rounds` such hops, though they may add more.
fn expect_progress_despite_restarts<P: Program + Copy + Equal>(
  edit cluster: Cluster<P>,
  rounds: Size,
  edit rng: random.Rng,
) {
  before = running_nodes(cluster)
  bad_boards = List.filled_by(cluster.size(), id => Id(id)).filter(id => cluster.is_down(id))
  for _ in 0..rounds {
    for node in before {
      if cluster.is_waiting(node.id) { cluster.retry(node.id) }
    }

    for sent in revive_briefly(edit cluster, bad_boards, edit rng) { cluster.deliver(sent) }
  }

  after = running_nodes(cluster)
  expect after.map(node => node.id) == before.map(node => node.id)
  for at, node in after {
    for sender in before { expect has_all_messages(node, sender) }
    if after.size > node.group.tolerance {
      expect node.held_actions.all(held => held.action.number >= before[at].action_count)
      expect node.unwritten.all(pending => pending.choices > before[at].handled)
    }
  }
}

// Some of the bad boards restart, and live for a few quick exchanges, which may be enough for them
// to recover and make choices. Only some may hear them. Returns the frames that are still to
// arrive.
fn revive_briefly<P: Program + Copy + Equal>(
  edit cluster: Cluster<P>,
  bad_boards: [Id],
  edit rng: random.Rng,
) -> List<WireFrame> {
  alive = rng.sample(bad_boards, rng.between(1, bad_boards.size))
  for id in alive { cluster.restart(id) }

  var slow = List<WireFrame>()
  late_percent = 40 * rng.below(2)
  for _ in 0..rng.between(1, 6) {
    for sent in cluster.take_frames() {
      is_quick = alive.has(sent.from) or alive.has(sent.to)
      if is_quick and rng.below(100) >= late_percent {
        cluster.deliver(sent)
      } else {
        slow.push(sent)
      }
    }

    for id in alive { cluster.sense(id, Word(rng.below(64))) }
  }

  for id in alive { cluster.crash(id) }
  slow + cluster.take_frames()
}

test "after any storm, those that keep restarting hold up no others, and then can recover" {
  set_time_limit(120s)
  (size, tolerance) = each((3, 1), (4, 1), (4, 2), (5, 2), (6, 2), (6, 3))
  interval = each(intervals)
  has_short_counts = each(false, true)
  var tally = Tally {}
  for seed in 0..300 {
    var storm = Storm.new(size, tolerance, seed, interval, has_short_counts)
    storm.rage(steps: 150, overlap: tolerance)

    // The bad boards are those that have failed, and one more if the limit allows.
    storm.crash_those_pooling()
    victim = storm.rng.below(size)
    if storm.cluster.can_crash(victim, tolerance) { storm.cluster.crash(victim) }
    _ = storm.cluster.take_notices()
    for _ in 0..2 {
      for id in 0..size { storm.cluster.sense(id, Word(storm.rng.below(64))) }
      expect_progress_despite_restarts(edit storm.cluster, rounds: 2 * size, edit storm.rng)
    }

    tally.add(storm.cluster.take_notices())
    storm.calm_down()
    expect storm.cluster.is_settled()
  }

  expect tally.actions > 0 and tally.recoveries > 0 and tally.abandoned > 0
}

// Six controllers with F = 2. Controller 5 is down, and 0 has asked for an action and a checkpoint.
fn cluster_with_a_bad_board(take peers: List<Id>, has_short_counts: Bool) -> Cluster<Herald> {
  var cluster =
    Cluster.new(List.filled(6, Herald { peers }), tolerance: 2, interval: 1, has_short_counts)
  cluster.crash(5)
  cluster.sense(0, 5)
  cluster
}

test "an action gets out though a board restarts each time that its receipts are on their way" {
  var cluster = cluster_with_a_bad_board(peers: [], has_short_counts: each(false, true))
  for _ in 0..2 {
    cluster.retry(0)
    for sent in cluster.take_frames() { cluster.deliver(sent) }
    receipts = cluster.take_frames()

    cluster.restart(5)
    questions = cluster.take_frames()
    cluster.crash(5)
    for sent in questions + receipts { cluster.deliver(sent) }
  }

  expect cluster.take_notices().filter(notice => notice.id == 0).map(notice => notice.news)
    == [:acted(5), :wrote_checkpoint(1)]
}

// A network that loses nothing, and takes `delay_ms` to `delay_ms + 10` over each frame.
type TimedRun {
  cluster: Cluster<Herald>,
  delay_ms: Size,
  rng: random.Rng,
  now: Size = 0,
  arrivals: Map<Size, List<WireFrame>> = Map(),  // By time.
}

// Lets that many milliseconds go by.
fn TimedRun.wait(edit self, ms: Size) {
  for _ in 0..ms {
    for sent in @cluster.take_frames() {
      @arrivals.get_or_insert(@now + @delay_ms + @rng.between(0, 10), []).push(sent)
    }

    @now += 1
    for sent in @arrivals.swap_remove(@now) else [] { @cluster.deliver(sent) }
    for id in 0..@cluster.size() {
      if @now % 30 == 0 and @cluster.is_waiting(id) { @cluster.retry(id) }
    }
  }
}

// Controller 5 restarts, lives for `life_ms`, and is due to restart 90 to 110 ms after it last did.
fn TimedRun.reboot_bad_board(edit self, life_ms: Size) {
  @cluster.restart(5)
  @wait(life_ms)
  @cluster.crash(5)
  rest_ms = @rng.between(90, 110) - life_ms
  @wait(rest_ms)
}

test "a board that restarts every 100 ms holds up nothing, and recovers once it stays up" {
  set_time_limit(120s)
  (delay_ms, life_ms) = (each(1, 30, 60, 130), each(0, 80))
  cluster = cluster_with_a_bad_board(peers: [1], has_short_counts: each(false, true))
  var run = TimedRun { cluster, delay_ms, rng: random.new(each(0..5)) }

  // Each reading leads to an action, a message and two checkpoints, all within six restarts.
  for reading in 1..=100 {
    if reading > 1 { run.cluster.sense(0, 5) }
    for _ in 0..6 { run.reboot_bad_board(life_ms) }
    notices = run.cluster.take_notices()
    expect notices.has(Notice { id: 0, news: :acted(5) })
    for id in 0..2 {
      expect notices.has(Notice { id, news: :wrote_checkpoint(reading) })
    }
  }

  // A recovery takes one round trip.
  run.cluster.restart(5)
  run.wait(2 * (run.delay_ms + 10))
  expect run.cluster.is_settled()
}
