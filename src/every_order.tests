// Tries every order of frames, timers, readings, crashes and restarts in the smallest groups, with
// the referee watching. A frame stays in the network for good, so it may arrive at any later time,
// any number of times, or never.
import ./board { Interval }
import ./cluster { Cluster }
import ./group { Id, Word }
import ./harness { Tally, deliver_all }
import ./history { History }
import ./node { Input, Phase }
import ./program { Effect, Program }
import ./progress { expect_progress }
import ./wire_frame { WireFrame }

// Passes each reading around the group. The last controller to get it acts on it.
data Relay { id: Id, size: Size }

Relay is Program {
  fn react(edit self, input: Input) -> List<Effect> {
    word = match input {
      :reading(word) => word * 4
      :message(_, word) => word + 1
    }

    if Int(word % 4) == @size - 1 { [:act(word)] } else { [:send((@id + 1) % @size, word)] }
  }
}

type Move = deliver(WireFrame) | retry(Id) | sense(Id) | crash(Id) | restart(Id)

// All of a run's state, apart from the network.
data World {
  cluster: Cluster<Relay>,
  readings_left: List<Id>,  // Who will get each one, from last to first.
  crashes_left: Size,
  has_timers: Bool,  // Timers multiply the states, so the larger searches leave them out.
  most_failed: Size = 0,
}

// Has a bit for each frame that has been sent, by its position in `Search.frames`.
data Network { bits: [u64; 64] = [0; 64] }

fn Network.has(self, at: Size) -> Bool { (@bits[at / 64] >> (at % 64)) & 1 == 1 }
fn Network.add(edit self, at: Size) { @bits[at / 64] |= u64(1) << (at % 64) }
fn Network.remove(edit self, at: Size) { @bits[at / 64] &= ~(u64(1) << (at % 64)) }

fn Network.has_all(self, other: Network) -> Bool {
  every at, word in other.bits { word & @bits[at] == word }
}

data State { world: World, network: Network }

data Visit { world: World, networks: List<Network> = [] }

// A World can't be a Map's key, so worlds are sorted into buckets by this much of each controller.
type Outline = List<(Phase, List<Size>, List<History>, Size, Bool)?>

type Search {
  tolerance: Size,
  frames: Map<WireFrame, Size> = Map(),
  visits: Map<Outline, List<Visit>> = Map(),
  tally: Tally = Tally {},
}

fn try_every_order(
  size: Size,
  tolerance: Size,
  readings: [Id],
  crashes: Size,
  has_timers: Bool = true,
  interval: Interval? = none,
  has_short_counts: Bool = false,
) -> Tally {
  programs = List.filled_by(size, id => Relay { id, size })
  cluster = Cluster.new(programs, tolerance, interval, has_short_counts)
  world = World { cluster, readings_left: readings.reversed(), crashes_left: crashes, has_timers }
  var search = Search { tolerance }, pending = Deque<State>()
  pending.push_back(State { world, network: Network {} })
  while pending.pop_front() is some(state) {
    for next in take search.expand(state) { pending.push_back(next) }
  }

  search.tally
}

fn State.moves(self, frames: Map<WireFrame, Size>) -> List<Move> {
  var moves = List<Move>()
  for sent, at in frames {
    if @network.has(at) { moves.push(:deliver(sent)) }
  }

  for id, board in @world.cluster.boards {
    up = board.memory?.node else {
      moves.push(:restart(id))
      continue
    }

    if @world.has_timers and up.is_waiting() { moves.push(:retry(id)) }
    if @world.crashes_left > 0 { moves.push(:crash(id)) }
    if @world.readings_left.last() == id and up.is_caught_up() { moves.push(:sense(id)) }
  }

  moves
}

// Whether the frame can never matter again. Its receiver knows of more restarts than it tells of,
// and won't crash and forget them. It's tried once more, to be sure that it's ignored.
fn World.is_spent(self, sent: WireFrame) -> Bool {
  board = @cluster.boards[sent.to]
  receiver = board.memory?.node else return false
  if @crashes_left > 0 { return false }
  frame = board.read(sent)
  is_older = every id, count in frame.restarts { count <= receiver.restarts[id] }
  if not is_older or frame.restarts == receiver.restarts { return false }

  // A receipt that has only missed a third controller's restart isn't stale, so it may matter yet.
  is_current = [frame.from, frame.to].all(id => frame.restarts[id] == receiver.restarts[id])
  if is_current and frame.body is :message_receipt(_, _) | :record_receipt(_) { return false }

  var later = copy receiver
  later.receive(frame)
  later == receiver
}

// Returns the frames that were sent.
fn World.play(edit self, move: Move) -> List<WireFrame> {
  match move {
    :deliver(sent) => @cluster.deliver(sent)
    :retry(id) => @cluster.retry(id)
    :restart(id) => @cluster.restart(id)
    :sense(id) => {
      @cluster.sense(id, Word(@readings_left.size))
      _ = @readings_left.pop()
    }
    :crash(id) => {
      @cluster.crash(id)
      @crashes_left -= 1
      @most_failed = max(@most_failed, @cluster.failed_count())
    }
  }

  @cluster.take_frames()
}

// Returns the states that are one move away.
fn Search.expand(edit self, take state: State) -> List<State> {
  for sent, at in @frames {
    if state.network.has(at) and state.world.is_spent(sent) { state.network.remove(at) }
  }

  if not @visit(state) { return [] }

  var next = List<State>()
  for move in state.moves(@frames) {
    var world = copy state.world, network = state.network
    for sent in world.play(move) {
      if not world.is_spent(sent) { network.add(@frames.get_or_insert(sent, @frames.size)) }
    }

    @tally.add(world.cluster.take_notices())
    if world != state.world {
      next.push(State { world, network })
    } else if network != state.network {
      // Only the network grew, so every other move can wait until after this one.
      return [State { world, network }]
    }
  }

  next
}

// Returns false if this world has been seen with all of these frames, so nothing new can follow.
fn Search.visit(edit self, state: State) -> Bool {
  outline: Outline = state.world.cluster.boards.map(board => {
    node = try board.memory?.node
    (node.phase, node.restarts, node.histories, node.handled, node.is_waiting())
  })

  edit bucket = @visits.get_or_insert(outline, [])
  if edit bucket.first_where(visit => visit.world == state.world) is some(visit) {
    if visit.networks.any(network => network.has_all(state.network)) { return false }
    visit.networks.retain(network => not state.network.has_all(network))
    visit.networks.push(state.network)
    return true
  }

  bucket.push(Visit { world: state.world, networks: [state.network] })
  expect_recovery(state.world, @tolerance)
  expect_progress_while_down(state.world)
  true
}

// Even if every frame so far is lost, a calm network has to bring the group to rest.
fn expect_recovery(take world: World, tolerance: Size) {
  var cluster = world.cluster
  for _ in 0..4 {
    for id in 0..cluster.size() {
      if cluster.is_down(id) { cluster.restart(id) } else { cluster.retry(id) }
    }

    deliver_all(edit cluster)
    if cluster.is_settled() { return }
  }

  expect world.most_failed > tolerance
  expect cluster.boards.any(board => board.memory?.node.phase is some(:halted))
}

// And those that are running have to get on without those that are down.
fn expect_progress_while_down(world: World) {
  if not world.cluster.boards.any(board => board.is_down()) { return }
  var cluster = copy world.cluster
  expect_progress(edit cluster, rounds: 4)
}

test "two controllers, one reading and two crashes, which may go past the limit" {
  set_time_limit(120s)
  tally = try_every_order(size: 2, tolerance: 1, readings: [0], crashes: 2)
  expect tally.actions > 0 and tally.replayed > 0 and tally.abandoned > 0 and tally.halts > 0
}

test "two controllers, a reading at each and one crash" {
  set_time_limit(120s)
  tally = try_every_order(size: 2, tolerance: 1, readings: [0, 1], crashes: 1)
  expect tally.actions > 0 and tally.replayed > 0 and tally.abandoned > 0 and tally.halts == 0
}

test "three controllers, one reading and one crash" {
  set_time_limit(120s)
  tally = try_every_order(size: 3, each(1, 2), readings: [0], crashes: 1, has_timers: false)
  expect tally.actions > 0 and tally.replayed > 0 and tally.abandoned > 0 and tally.halts == 0
}

test "three controllers, one reading and two crashes, which may go past the limit" {
  set_time_limit(1200s)
  tally = try_every_order(size: 3, tolerance: 1, readings: [0], crashes: 2, has_timers: false)
  expect tally.actions > 0 and tally.replayed > 0 and tally.abandoned > 0 and tally.halts > 0
}

test "two controllers that take checkpoints, one reading and two crashes" {
  set_time_limit(120s)
  tally = try_every_order(size: 2, tolerance: 1, readings: [0], crashes: 2, interval: 1)
  expect tally.from_checkpoints > 0
    and tally.replayed > 0
    and tally.abandoned > 0
    and tally.halts > 0
}

test "two controllers that take checkpoints, a reading at each and one crash" {
  set_time_limit(120s)
  tally = try_every_order(
    size: 2,
    tolerance: 1,
    readings: [0, 1],
    crashes: 1,
    has_timers: false,
    interval: each(1, 2),
  )
  expect tally.from_checkpoints > 0
    and tally.replayed > 0
    and tally.abandoned > 0
    and tally.halts == 0
}

test "three controllers that take checkpoints, one reading and one crash" {
  set_time_limit(480s)
  tally =
    try_every_order(size: 3, each(1, 2), readings: [0], crashes: 1, has_timers: false, interval: 1)
  expect tally.from_checkpoints > 0
    and tally.replayed > 0
    and tally.abandoned > 0
    and tally.halts == 0
}

test "two controllers with short counts, one reading and two crashes" {
  set_time_limit(480s)
  tally = try_every_order(
    size: 2,
    tolerance: 1,
    readings: [0],
    crashes: 2,
    interval: each(none, some(1)),
    has_short_counts: true,
  )
  expect tally.actions > 0 and tally.replayed > 0 and tally.abandoned > 0 and tally.halts > 0
}

test "three controllers with short counts, one reading and one crash" {
  set_time_limit(120s)
  tally = try_every_order(
    size: 3,
    each(1, 2),
    readings: [0],
    crashes: 1,
    has_timers: false,
    has_short_counts: true,
  )
  expect tally.actions > 0 and tally.replayed > 0 and tally.abandoned > 0 and tally.halts == 0
}
