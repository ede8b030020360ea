// These tests are harsher than any elevator: everyone talks to everyone, any frame may turn up at
// any later time, and crashes are frequent. The referee fails a test as soon as a rule is broken.
import random
import ./harness { Herald, Tally, deliver_all }
import ./link { Link, Mark }
import ./program { Effect }
import ./progress { expect_progress, expect_progress_despite_restarts }

// A program whose every effect depends on the order of all that it has been given.
data Gossip { id: Id, size: Size, digest: u64 = 0 }

Gossip is Program {
  fn react(edit self, input: Input) -> List<Effect> {
    (source, word) = match input {
      :message(from, word) => (u64(from), word)
      :reading(word) => (u64(@size), word)
    }

    @digest = (@digest +% source +% (u64(word) << 8) +% 1) *% 0x9e37_79b9_7f4a_7c15
    var rng = random.new(@digest), effects = List<Effect>()

    // A word's last two bits count the hops that it has left.
    hops = word % 4
    if hops > 0 {
      for _ in 0..rng.between(1, 2) {
        peer = (@id + rng.between(1, @size - 1)) % @size
        effects.push(:send(peer, Word(rng.below(1 << 20) * 4) + hops - 1))
      }
    }

    if rng.below(4) == 0 { effects.push(:act(Word(rng.below(1 << 20)))) }
    effects
  }
}

type Storm { cluster: Cluster<Gossip>, rng: random.Rng, in_flight: List<WireFrame> = [] }

fn Storm.new(
  size: Size,
  tolerance: Size,
  seed: Int,
  interval: Interval? = none,
  has_short_counts: Bool = false,
) -> Storm {
  programs = List.filled_by(size, id => Gossip { id, size })
  Storm {
    cluster: Cluster.new(programs, tolerance, interval, has_short_counts),
    rng: random.new(seed),
  }
}

// Does random things, with no more than `overlap` controllers failed at once.
fn Storm.rage(edit self, steps: Size, overlap: Size) {
  crash_rate = @rng.between(1, 6)
  for _ in 0..steps {
    id = @rng.below(@cluster.size())
    match @rng.below(100) {
      0..=5 => @cluster.sense(id, Word(@rng.below(64)))
      6..=11 => @cluster.retry(id)
      12..=29 => if @cluster.is_down(id) { @cluster.restart(id) }
      roll if roll < 30 + crash_rate => if @cluster.can_crash(id, overlap) { @cluster.crash(id) }
      else => @move_a_frame()
    }

    @in_flight.append(@cluster.take_frames())
  }
}

// Favors the newest frames, so that work gets done while a few others grow very old.
fn Storm.move_a_frame(edit self) {
  if @in_flight.is_empty() { return }
  window = if @rng.below(5) == 0 { @in_flight.size } else { min(@in_flight.size, 4) }
  at = @in_flight.size - 1 - @rng.below(window)
  match @rng.below(20) {
    0 => _ = @in_flight.remove(at)
    1 => @cluster.deliver(@in_flight[at])
    else => @cluster.deliver(@in_flight.remove(at))
  }
}

// Restarts everyone, and delivers everything until there's nothing left to say.
fn Storm.calm_down(edit self) {
  for id in 0..@cluster.size() {
    if @cluster.is_down(id) { @cluster.restart(id) }
  }

  @keep_retrying()
}

// Delivers everything, but leaves any controller that's down as it is.
fn Storm.keep_retrying(edit self) {
  for _ in 0..10 {
    for id in 0..@cluster.size() { @cluster.retry(id) }
    for sent in replace(edit @in_flight, []) { @cluster.deliver(sent) }
    deliver_all(edit @cluster)
  }
}

// With checkpoints far apart, some controllers restart from much older ones than others.
const intervals: List<Interval?> = [none, 2, 7]

// Each controller writes each of its checkpoints once and in order, and restarts from the latest.
fn Storm.expect_each_checkpoint_once(self, notices: [Notice]) {
  interval = @cluster.boards[0].firmware.interval
  var written = List.filled(@cluster.size(), 0)
  for notice in notices {
    if notice.news is :restarted(from) { expect from == written[notice.id] }
    if notice.news is :wrote_checkpoint(choices) {
      expect interval == choices - written[notice.id]
      written[notice.id] = choices
    }
  }

  spacing = interval else return
  for id, choices in written {
    expect choices / spacing == @cluster.history_size(id) / spacing
  }
}

test "within the limit, the rules hold and everyone recovers" {
  set_time_limit(120s)
  interval = each(intervals)
  has_short_counts = each(false, true)
  (size, tolerance) = each((2, 1), (3, 1), (3, 2), (4, 1), (4, 2), (4, 3), (5, 2), (6, 3))
  var tally = Tally {}
  for seed in 0..1000 {
    var storm = Storm.new(size, tolerance, seed, interval, has_short_counts)
    storm.rage(steps: 600, overlap: tolerance)
    storm.calm_down()
    expect storm.cluster.is_settled()
    for id in 0..size { expect not storm.cluster.is_waiting(id) }

    notices = storm.cluster.take_notices()
    storm.expect_each_checkpoint_once(notices)
    tally.add(notices)
  }

  // The storms have to reach the cases that they're here for.
  expect tally.abandoned > 0 and tally.cut_short > 0 and tally.actions > 0
  expect (tally.from_checkpoints > 0) == (interval is not none)
}

test "past the limit, the rules still hold, and the run either settles or halts" {
  set_time_limit(120s)
  (size, tolerance) = each((3, 0), (3, 1), (4, 1), (4, 2), (5, 2))
  interval = each(intervals)
  has_short_counts = each(false, true)
  var halts = 0
  for seed in 0..500 {
    var storm = Storm.new(size, tolerance, seed, interval, has_short_counts)
    storm.rage(steps: 200, overlap: tolerance)
    storm.rage(steps: 200, overlap: size)
    storm.calm_down()
    has_halted = Tally.of(storm.cluster.take_notices()).halts > 0
    expect storm.cluster.is_settled() != has_halted
    halts += Int(has_halted)
  }

  expect halts > 0
}

fn longest_list_in(links: [Link]) -> Int {
  links.map(link => max(link.sent.kept.size, link.received.kept.size)).max() else 0
}

test "with checkpoints, memory and flash stay small through one storm after another" {
  set_time_limit(120s)
  (size, tolerance) = each((2, 1), (4, 1), (4, 2), (6, 3))
  interval = 5
  var storm = Storm.new(size, tolerance, each(0..3), interval), limit = interval
  for _ in 0..300 {
    choices = storm.cluster.choice_count()
    storm.rage(steps: 100, overlap: tolerance)
    storm.calm_down()

    // The last news that a peer had of a checkpoint may be from the start of a storm.
    limit = max(limit, interval + storm.cluster.choice_count() - choices)
    for board in storm.cluster.boards {
      node = board.node()
      expect node.histories.all(history => history.records.kept.size <= limit)
      expect longest_list_in(node.links) <= limit
      expect longest_list_in(board.flash.checkpoint.links) <= limit
      expect node.held_actions.is_empty() and node.unwritten.is_empty()
      expect node.replies.is_empty() and board.live_memory().snapshots.is_empty()
    }
  }

  // The run has to be long enough to go far past that limit.
  expect storm.cluster.history_size(0) > 10 * limit
}

test "a replay doesn't make a device act again" {
  var storm = Storm.new(3, tolerance: 1, seed: 1)
  for word in 0..20 { storm.cluster.sense(0, Word(word)) }
  storm.calm_down()
  expect storm.cluster.take_notices().any(notice => notice.id == 0 and notice.news is :acted(_))

  storm.cluster.crash(0)
  storm.calm_down()
  expect storm.cluster.take_notices().map(notice => notice.news)
    is [:crashed, :restarted(0), :pooled(_, 0), :replayed(_, true)]
}

test "after any storm, those that stay down hold up no action, while enough others are running" {
  set_time_limit(120s)
  (size, tolerance) = each((3, 1), (4, 1), (4, 2), (5, 2), (6, 2), (6, 3))
  var tally = Tally {}
  for seed in 0..200 {
    var storm = Storm.new(size, tolerance, seed)
    storm.rage(steps: 200, overlap: tolerance)
    storm.calm_down()
    _ = storm.cluster.take_notices()

    down_count = storm.rng.between(1, size - tolerance - 1)
    for id in storm.rng.sample(List.filled_by(size, id => id), down_count) {
      storm.cluster.crash(id)
    }

    for id in 0..size { storm.cluster.sense(id, Word(storm.rng.below(64))) }
    storm.keep_retrying()
    expect storm.cluster.boards.all(
      board => board.is_down() or board.node().held_actions.is_empty()
    )
    tally.add(storm.cluster.take_notices())
  }

  expect tally.actions > 0
}

// A frame, beside the counts that its sender really had.
data Witnessed { sent: WireFrame, restarts: List<Size> }

test "short counts are sent whenever they may be, and are never misread, however late they come" {
  set_time_limit(120s)
  (size, tolerance) = each((2, 1), (3, 2), (5, 2))
  interval = each(intervals)
  var agreed = 0, lookalikes = 0, outdated = 0
  for seed in 0..200 {
    var cluster = Storm.new(size, tolerance, seed, interval, has_short_counts: true).cluster
    var rng = random.new(seed), network = List<Witnessed>()

    // Who has sent each controller which counts, since it last crashed.
    var heard = List.filled(size, Set<(Id, List<Size>)>())
    for _ in 0..600 {
      id = rng.below(size)
      match rng.below(100) {
        0..=5 => cluster.sense(id, Word(rng.below(64)))
        6..=11 => cluster.retry(id)
        12..=29 => if cluster.is_down(id) { cluster.restart(id) }
        30..=31 => if cluster.can_crash(id, tolerance) {
          cluster.crash(id)
          heard[id].clear()
        }
        roll => {
          recent = network.last_items(if roll < 45 { network.size } else { 6 })
          Witnessed { sent, restarts } = rng.choice(recent) else continue
          known = cluster.boards[sent.to].memory?.node.restarts else continue
          reading = cluster.boards[sent.to].read(sent).restarts
          if reading != restarts and restarts[sent.to] < known[sent.to] {
            expect reading.all(count => count == 0)
            lookalikes += Int(restarts.sum() == known.sum())
          } else if reading != restarts {
            expect reading == List.filled_by(size, peer => if restarts[peer] < known[peer] {
              0
            } else {
              restarts[peer]
            })

            outdated += 1
          }

          heard[sent.to].add((sent.from, restarts))
          cluster.deliver(sent)
        }
      }

      for sent in cluster.take_frames() {
        restarts = cluster.node(sent.from).restarts
        expect (sent.counts is :zero) == (restarts.sum() == 0)
        if sent.counts is not :zero {
          expect (sent.counts is :agreed(_, _)) == heard[sent.from].has((sent.to, restarts))
        }

        agreed += Int(sent.counts is :agreed(_, _))
        network.push(Witnessed { sent, restarts })
      }
    }
  }

  // Some frames have to reach a restarted controller that has other counts with the same total.
  expect agreed > 0 and lookalikes > 0 and outdated > 0
}

// Returns each subset of the controllers 1 to `size - 1`.
fn peer_sets(size: Size) -> List<List<Id>> {
  peers = List.filled_by(size - 1, at => Id(at + 1))
  List.filled_by(1 << peers.size, bits => peers.filter(peer => (bits >> (peer - 1)) & 1 == 1))
}

test "an action gets out exactly when enough are running, whoever is down or is sent a message" {
  size = each(2..=6)
  tolerance = each(0..size)
  for peers in peer_sets(size) {
    for down in peer_sets(size) {
      var cluster = Cluster.new(List.filled(size, Herald { peers }), tolerance)
      for id in down { cluster.crash(id) }
      cluster.sense(0, 5)
      for _ in 0..size {
        cluster.retry(0)
        deliver_all(edit cluster)
      }

      has_acted = cluster.take_notices().has(Notice { id: 0, news: :acted(5) })
      expect has_acted == (size - down.size > tolerance)
    }
  }
}

// A failing board restarts, gets its question through to `hearers` alone, and dies for good.
fn Cluster.die_while_restarting(edit self, id: Id, hearers: [Id]) {
  @crash(id)
  @restart(id)
  for question in @take_frames() {
    if hearers.has(question.to) { @deliver(question) }
  }

  @crash(id)
  deliver_all(edit self)
}

test "an action gets out though its controller missed the restart of one that then died" {
  var cluster = Cluster.new(List.filled(6, Herald {}), tolerance: 2)
  cluster.die_while_restarting(5, hearers: [1, 2, 3, 4])
  cluster.sense(0, 5)
  for _ in 0..1000 {
    deliver_all(edit cluster)
    cluster.retry(0)
  }

  expect cluster.take_notices().has(Notice { id: 0, news: :acted(5) })
  expect not cluster.is_waiting(0) and cluster.take_frames().is_empty()
}

test "actions and messages get through, whoever has heard of which of two restarts" {
  set_time_limit(120s)
  size = each(3..=6)
  tolerance = each(0..size)
  has_short_counts = each(false, true)
  running = size - 2
  audiences = peer_sets(running).flat_map(peers => [peers, peers + [0]])
  for peers in peer_sets(running) {
    for first_hearers in audiences {
      for second_hearers in audiences {
        var cluster =
          Cluster.new(List.filled(size, Herald { peers }), tolerance, none, has_short_counts)
        cluster.die_while_restarting(running, first_hearers)
        cluster.die_while_restarting(running + 1, second_hearers)
        cluster.sense(0, 5)
        expect_progress(edit cluster, rounds: 2 * size)

        has_acted = cluster.take_notices().has(Notice { id: 0, news: :acted(5) })
        expect has_acted == (running > tolerance)
      }
    }
  }
}

test "when a storm ends with some down for good, the rest finish their work and fall silent" {
  set_time_limit(120s)
  (size, tolerance) = each((3, 1), (4, 1), (4, 2), (5, 2), (6, 2), (6, 3))
  interval = each(intervals)
  has_short_counts = each(false, true)
  var disagreements = 0, tally = Tally {}
  for seed in 0..500 {
    var storm = Storm.new(size, tolerance, seed, interval, has_short_counts)
    storm.rage(steps: 150, overlap: tolerance)

    // Those that were recovering die, with their last frames lost.
    for id in 0..size {
      if storm.cluster.boards[id].memory?.node.phase is some(:pooling(_)) {
        storm.cluster.crash(id)
      }
    }

    views = Set.of(storm.cluster.boards.filter_map(board => board.memory?.node.restarts))
    disagreements += Int(views.size > 1)
    _ = storm.cluster.take_notices()
    expect_progress(edit storm.cluster, rounds: 2 * size)
    tally.add(storm.cluster.take_notices())
  }

  expect disagreements > 0 and tally.actions > 0
}

test "after any storm, those that keep restarting hold up no others, and then can recover" {
  set_time_limit(120s)
  (size, tolerance) = each((3, 1), (4, 1), (4, 2), (5, 2), (6, 2), (6, 3))
  interval = each(intervals)
  has_short_counts = each(false, true)
  var tally = Tally {}
  for seed in 0..300 {
    var storm = Storm.new(size, tolerance, seed, interval, has_short_counts)
    storm.rage(steps: 150, overlap: tolerance)

    // The bad boards are those that have failed, and one more if the limit allows.
    for id in 0..size {
      if storm.cluster.boards[id].memory?.node.phase is some(:pooling(_)) {
        storm.cluster.crash(id)
      }
    }

    victim = storm.rng.below(size)
    if storm.cluster.can_crash(victim, tolerance) { storm.cluster.crash(victim) }
    _ = storm.cluster.take_notices()
    for _ in 0..2 {
      for id in 0..size { storm.cluster.sense(id, Word(storm.rng.below(64))) }
      expect_progress_despite_restarts(edit storm.cluster, rounds: 2 * size, edit storm.rng)
    }

    tally.add(storm.cluster.take_notices())
    storm.calm_down()
    expect storm.cluster.is_settled()
  }

  expect tally.actions > 0 and tally.recoveries > 0 and tally.abandoned > 0
}

// Six controllers with F = 2. Controller 5 is down, and 0 has asked for an action and a checkpoint.
fn cluster_with_a_bad_board(take peers: List<Id>, has_short_counts: Bool) -> Cluster<Herald> {
  var cluster =
    Cluster.new(List.filled(6, Herald { peers }), tolerance: 2, interval: 1, has_short_counts)
  cluster.crash(5)
  cluster.sense(0, 5)
  cluster
}

test "an action gets out though a board restarts each time that its receipts are on their way" {
  var cluster = cluster_with_a_bad_board(peers: [], has_short_counts: each(false, true))
  for _ in 0..2 {
    cluster.retry(0)
    for sent in cluster.take_frames() { cluster.deliver(sent) }
    receipts = cluster.take_frames()

    cluster.restart(5)
    questions = cluster.take_frames()
    cluster.crash(5)
    for sent in questions + receipts { cluster.deliver(sent) }
  }

  expect cluster.take_notices().filter(notice => notice.id == 0).map(notice => notice.news)
    == [:acted(5), :wrote_checkpoint(1)]
}

// A network that loses nothing, and takes `delay_ms` to `delay_ms + 10` over each frame.
type TimedRun {
  cluster: Cluster<Herald>,
  delay_ms: Size,
  rng: random.Rng,
  now: Size = 0,
  arrivals: Map<Size, List<WireFrame>> = Map(),  // By time.
}

// Lets that many milliseconds go by.
fn TimedRun.wait(edit self, ms: Size) {
  for _ in 0..ms {
    for sent in @cluster.take_frames() {
      @arrivals.get_or_insert(@now + @delay_ms + @rng.between(0, 10), []).push(sent)
    }

    @now += 1
    for sent in @arrivals.swap_remove(@now) else [] { @cluster.deliver(sent) }
    for id in 0..@cluster.size() {
      if @now % 30 == 0 and @cluster.is_waiting(id) { @cluster.retry(id) }
    }
  }
}

// Controller 5 restarts, lives for `life_ms`, and is due to restart 90 to 110 ms after it last did.
fn TimedRun.flicker(edit self, life_ms: Size) {
  @cluster.restart(5)
  @wait(life_ms)
  @cluster.crash(5)
  rest_ms = @rng.between(90, 110) - life_ms
  @wait(rest_ms)
}

test "a board that restarts every 100 ms holds up nothing, and recovers once it stays up" {
  set_time_limit(120s)
  (delay_ms, life_ms) = (each(1, 30, 60, 130), each(0, 80))
  cluster = cluster_with_a_bad_board(peers: [1], has_short_counts: each(false, true))
  var run = TimedRun { cluster, delay_ms, rng: random.new(each(0..5)) }

  // Each reading leads to an action, a message and two checkpoints, all within six restarts.
  for reading in 1..=100 {
    if reading > 1 { run.cluster.sense(0, 5) }
    for _ in 0..6 { run.flicker(life_ms) }
    notices = run.cluster.take_notices()
    expect notices.has(Notice { id: 0, news: :acted(5) })
    for id in 0..2 {
      expect notices.has(Notice { id, news: :wrote_checkpoint(reading) })
    }
  }

  // A recovery takes one round trip.
  run.cluster.restart(5)
  run.wait(2 * (run.delay_ms + 10))
  expect run.cluster.is_settled()
}

test "a replay can't pass a message whose sender died before resending it, until that one is back" {
  var programs = List.filled(4, Herald {})
  programs[3] = Herald { peers: [0] }
  var cluster = Cluster.new(programs, tolerance: 2)
  cluster.sense(3, 7)
  deliver_all(edit cluster)

  // Controller 0 crashes with an action held, and its records with just one peer.
  cluster.sense(0, 5)
  cluster.deliver(cluster.take_frames()[0])
  cluster.crash(0)
  cluster.restart(0)

  // Everyone answers, but the message that 3 resends is lost, and then 3 dies.
  for _ in 0..2 {
    for sent in cluster.take_frames() {
      if sent.body is :question | :answer(_, _, _) { cluster.deliver(sent) }
    }
  }

  cluster.crash(3)
  expect_progress(edit cluster, rounds: 8)
  expect cluster.take_notices().filter(notice => notice.id == 0).map(notice => notice.news)
    is [:crashed, :restarted(0), :pooled(2, 0)]

  cluster.restart(3)
  expect_progress(edit cluster, rounds: 8)
  expect cluster.take_notices().has(Notice { id: 0, news: :acted(5) })
}

// The tests below sabotage a cluster, to show that it really asks the referee.

// Controller 0 has acted on one reading.
fn after_one_action() -> Cluster<Herald> {
  var cluster = Cluster.new([Herald {}, Herald {}], tolerance: 1)
  cluster.sense(0, 5)
  deliver_all(edit cluster)
  expect cluster.take_notices() == [Notice { id: 0, news: :acted(5) }]
  cluster
}

test "an action that's released too soon is caught, before its device acts" {
  var cluster = Cluster.new([Herald {}, Herald {}], tolerance: 0)
  cluster.audit = Audit.new(cluster.boards.map(board => board.flash.program), tolerance: 1)
  expect cluster.sense(0, 5) fails :action_at_risk
  expect cluster.take_notices().is_empty()
}

test "a recovery from a peer that has secretly lost its records is caught" {
  var cluster = after_one_action()
  cluster.boards[1] = Board.new(1, cluster.boards[1].firmware, Herald {})
  cluster.crash(0)
  cluster.restart(0)
  expect deliver_all(edit cluster) fails :action_at_risk
}

test "a program that does something else in its replay is caught" {
  var cluster = Storm.new(2, tolerance: 1, seed: 0).cluster
  cluster.sense(0, 1)
  deliver_all(edit cluster)
  cluster.crash(0)
  cluster.restart(0)
  cluster.boards[0].live_memory().program.digest = 1
  expect deliver_all(edit cluster) fails :replay_differs
}

test "an action that would reach its device out of turn is caught" {
  var cluster = after_one_action()
  cluster.boards[0].actions_done = 0
  cluster.sense(0, 6)
  expect deliver_all(edit cluster) fails :action_skipped
}

test "a checkpoint that's written too soon is caught, before it reaches flash" {
  var cluster = Cluster.new(List.filled(2, Gossip { id: 0, size: 2 }), tolerance: 0, interval: 1)
  cluster.audit = Audit.new(cluster.boards.map(board => board.flash.program), tolerance: 1)
  expect cluster.sense(0, 0) fails :checkpoint_at_risk
  expect cluster.boards[0].flash.checkpoint.choices == 0
}

test "a checkpoint that differs from its history is caught, at the first restart or a later one" {
  var storm = Storm.new(2, tolerance: 1, seed: 0, interval: 2)
  for _ in 0..each(0, 2) {
    for word in 0..20 { storm.cluster.sense(word % 2, Word(word)) }
    storm.calm_down()
    storm.cluster.crash(0)
    storm.calm_down()
  }

  for word in 0..20 { storm.cluster.sense(word % 2, Word(word)) }
  storm.calm_down()
  edit flash = storm.cluster.boards[0].flash
  match each(0..5) {
    0 => flash.program.digest = 0
    1 => flash.checkpoint.choices -= 1
    2 => flash.checkpoint.action_count += 1
    3 => flash.checkpoint.links[1].send(7)
    else => flash.checkpoint.links[1] =
      flash.checkpoint.links[1].as_of(Mark { ..flash.checkpoint.links[1].mark(), taken: 0 })
  }

  storm.cluster.crash(0)
  expect storm.cluster.restart(0) fails :checkpoint_differs
}
