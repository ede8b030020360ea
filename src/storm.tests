// Storms are harsher than any elevator: everyone talks to everyone, any frame may turn up at
// any later time, and crashes are frequent. The referee fails a test as soon as a rule is broken.
import random
import ./board { Interval }
import ./cluster { Cluster, Notice }
import ./group { Id, Word }
import ./harness { Tally, deliver_all }
import ./link { Link }
import ./node { Input }
import ./program { Effect, Program }
import ./wire_frame { WireFrame }

// A program whose every effect depends on the order of all that it has been given.
pub data Gossip { id: Id, size: Size, digest: u64 = 0 }

pub Gossip is Program {
  fn react(edit self, input: Input) -> List<Effect> {
    (source, word) = match input {
      :message(from, word) => (u64(from), word)
      :reading(word) => (u64(@size), word)
    }

    @digest = (@digest +% source +% (u64(word) << 8) +% 1) *% 0x9e37_79b9_7f4a_7c15
    var rng = random.new(@digest), effects = List<Effect>()

    // A word's last two bits count the hops that it has left.
    hops = word % 4
    if hops > 0 {
      for _ in 0..rng.between(1, 2) {
        peer = (@id + rng.between(1, @size - 1)) % @size
        effects.push(:send(peer, Word(rng.below(1 << 20) * 4) + hops - 1))
      }
    }

    if rng.below(4) == 0 { effects.push(:act(Word(rng.below(1 << 20)))) }
    effects
  }
}

pub data Storm { cluster: Cluster<Gossip>, rng: random.Rng, in_flight: List<WireFrame> = [] }

pub fn Storm.new(
  size: Size,
  tolerance: Size,
  seed: Int,
  interval: Interval? = none,
  has_short_counts: Bool = false,
) -> Storm {
  programs = List.filled_by(size, id => Gossip { id, size })
  Storm {
    cluster: Cluster.new(programs, tolerance, interval, has_short_counts),
    rng: random.new(seed),
  }
}

// Does random things, with no more than `overlap` controllers failed at once.
pub fn Storm.rage(edit self, steps: Size, overlap: Size) {
  crash_percent = @rng.between(1, 6)
  for _ in 0..steps {
    if not @stir(crash_percent, overlap) { @move_a_frame() }
    @in_flight.append(@cluster.take_frames())
  }
}

// Picks a controller, and tries a reading, a retry, a restart or a crash on it. But most turns are
// the network's, and then it does nothing and returns false.
pub fn Storm.stir(edit self, crash_percent: Int, overlap: Size) -> Bool {
  id = @rng.below(@cluster.size())
  match @rng.below(100) {
    0..=5 => @cluster.sense(id, Word(@rng.below(64)))
    6..=11 => @cluster.retry(id)
    12..=29 => if @cluster.is_down(id) { @cluster.restart(id) }
    roll if roll < 30 + crash_percent => if @cluster.can_crash(id, overlap) { @cluster.crash(id) }
    else => return false
  }

  true
}

// Favors the newest frames, so that work gets done while a few others grow very old.
fn Storm.move_a_frame(edit self) {
  if @in_flight.is_empty() { return }
  window = if @rng.below(5) == 0 { @in_flight.size } else { min(@in_flight.size, 4) }
  at = @in_flight.size - 1 - @rng.below(window)
  match @rng.below(20) {
    0 => _ = @in_flight.remove(at)
    1 => @cluster.deliver(@in_flight[at])
    else => @cluster.deliver(@in_flight.remove(at))
  }
}

// Those that were recovering die, so that every controller is either running or down.
pub fn Storm.crash_those_pooling(edit self) {
  for id in 0..@cluster.size() {
    if @cluster.boards[id].memory?.node.phase is some(:pooling(_)) { @cluster.crash(id) }
  }
}

// Restarts everyone, and delivers everything until there's nothing left to say.
pub fn Storm.calm_down(edit self) {
  for id in 0..@cluster.size() {
    if @cluster.is_down(id) { @cluster.restart(id) }
  }

  @keep_retrying()
}

// Delivers everything, but leaves any controller that's down as it is.
pub fn Storm.keep_retrying(edit self) {
  for _ in 0..10 {
    for id in 0..@cluster.size() { @cluster.retry(id) }
    for sent in replace(edit @in_flight, []) { @cluster.deliver(sent) }
    deliver_all(edit @cluster)
  }
}

// With checkpoints far apart, some controllers restart from much older ones than others.
pub const intervals: List<Interval?> = [none, 2, 7]

// Each controller writes each of its checkpoints once and in order, and restarts from the latest.
fn Storm.expect_each_checkpoint_once(self, notices: [Notice]) {
  interval = @cluster.boards[0].firmware.interval
  var written = List.filled(@cluster.size(), 0)
  for notice in notices {
    if notice.news is :restarted(from) { expect from == written[notice.id] }
    if notice.news is :wrote_checkpoint(choices) {
      expect interval == choices - written[notice.id]
      written[notice.id] = choices
    }
  }

  spacing = interval else return
  for id, choices in written {
    expect choices / spacing == @cluster.history_size(id) / spacing
  }
}

test "within the limit, the rules hold and everyone recovers" {
  set_time_limit(120s)
  interval = each(intervals)
  has_short_counts = each(false, true)
  (size, tolerance) = each((2, 1), (3, 1), (3, 2), (4, 1), (4, 2), (4, 3), (5, 2), (6, 3))
  var tally = Tally {}
  for seed in 0..1000 {
    var storm = Storm.new(size, tolerance, seed, interval, has_short_counts)
    storm.rage(steps: 600, overlap: tolerance)
    storm.calm_down()
    expect storm.cluster.is_settled()
    for id in 0..size { expect not storm.cluster.is_waiting(id) }

    notices = storm.cluster.take_notices()
    storm.expect_each_checkpoint_once(notices)
    tally.add(notices)
  }

  // The storms have to reach the cases that they're here for.
  expect tally.abandoned > 0 and tally.cut_short > 0 and tally.actions > 0
  expect (tally.from_checkpoints > 0) == (interval is not none)
}

test "past the limit, the rules still hold, and the run either settles or halts" {
  set_time_limit(120s)
  (size, tolerance) = each((3, 0), (3, 1), (4, 1), (4, 2), (5, 2))
  interval = each(intervals)
  has_short_counts = each(false, true)
  var halts = 0
  for seed in 0..500 {
    var storm = Storm.new(size, tolerance, seed, interval, has_short_counts)
    storm.rage(steps: 200, overlap: tolerance)
    storm.rage(steps: 200, overlap: size)
    storm.calm_down()
    has_halted = Tally.of(storm.cluster.take_notices()).halts > 0
    expect storm.cluster.is_settled() != has_halted
    halts += Int(has_halted)
  }

  expect halts > 0
}

fn longest_list_in(links: [Link]) -> Int {
  links.map(link => max(link.sent.kept.size, link.received.kept.size)).max() else 0
}

test "with checkpoints, memory and flash stay small through one storm after another" {
  set_time_limit(120s)
  (size, tolerance) = each((2, 1), (4, 1), (4, 2), (6, 3))
  interval = 5
  var storm = Storm.new(size, tolerance, each(0..3), interval), limit = interval
  for _ in 0..300 {
    choices = storm.cluster.choice_count()
    storm.rage(steps: 100, overlap: tolerance)
    storm.calm_down()

    // The last news that a peer had of a checkpoint may be from the start of a storm.
    limit = max(limit, interval + storm.cluster.choice_count() - choices)
    for board in storm.cluster.boards {
      node = board.node()
      expect node.histories.all(history => history.records.kept.size <= limit)
      expect longest_list_in(node.links) <= limit
      expect longest_list_in(board.flash.checkpoint.links) <= limit
      expect node.held_actions.is_empty() and node.unwritten.is_empty()
      expect node.replies.is_empty() and board.live_memory().snapshots.is_empty()
    }
  }

  // The run has to be long enough to go far past that limit.
  expect storm.cluster.history_size(0) > 10 * limit
}
