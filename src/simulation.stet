// Runs an elevator through a day of passengers, lost frames and crashes. Time is simulated, and the
// same settings always give the same run.
import random
import ./board { Interval }
import ./building { Building }
import ./cluster { Cluster, Notice, Peaks }
import ./elevator { Controller, Floor, Signal }
import ./group { Id }
import ./network { LossPercent, Network, Usage }
import ./wire

const retry_after = 30ms  // This is longer than most round trips.
const press_again_after = 1s
const mean_passenger_gap_ms = 2000

// The crashes of a burst are about as far apart as a controller is down for. So most overlap, and
// some land in the middle of a recovery.
const burst_ms = 250
const min_down_ms = 100
const max_down_ms = 300
const postpone_crash_by = 10ms

pub data Settings {
  floors: Floor,
  passengers: u32,
  crashes: u32,
  tolerance: Size,  // How many overlapping failures the controllers prepare for.
  overlap: Size,    // How many they get.
  checkpoint: Interval? = none,
  has_short_counts: Bool = false,
  loss: LossPercent,
  seed: Int,
} where tolerance < floors + 2, overlap <= floors + 2, crashes == 0 or overlap > 0

pub type Ending =
  | finished  // Everyone has recovered and has been picked up, and the elevator is at rest.
  | halted    // A controller found that too many had failed at once.
  | stuck     // Nothing more will happen, though there's work left. This would be a bug.

pub data Outcome {
  ending: Ending,
  picked_up: Size,
  choices: Size,              // How many were made, including abandoned ones.
  history_sizes: List<Size>,  // How many each controller has made and hasn't abandoned.
  most_failed: Size,
  peaks: Peaks,
  usage: Usage,
}

type Event =
  | passenger_arrives
  | button_wanted(Floor)
  | motion_ends
  | sensor_read(Id)
  | frame_arrives(List<u8>)
  | retry(Id)
  | crash(Id)
  | restart(Id)

// `serial` keeps events that have the same time in order.
data Appointment { at: Duration, serial: Size, event: Event }

fn is_earlier(a: Appointment, b: Appointment) -> Bool { (a.at, a.serial) < (b.at, b.serial) }

type Simulation {
  settings: Settings,
  cluster: Cluster<Controller>,
  building: Building = Building.new(),
  network: Network,
  // This is separate, so that a seed's passengers don't depend on its faults.
  arrivals: random.Rng,
  faults: random.Rng,
  now: Duration = 0s,
  agenda: Heap<Appointment> = Heap(),
  serial: Size = 0,
  retry_times: Map<Id, Duration> = Map(),  // The timers that are running.
  passengers_left: Size,
  crashes_left: Size,  // These aren't in the agenda yet.
  crashes_booked: Size = 0,
  next_burst: Duration = 0s,
  most_failed: Size = 0,
}

// Passes each notice to `observe`, with its time. Fails if the referee or the building objects.
pub fn run<E>(settings: Settings, observe: fn(Duration, Notice) fails E) -> Outcome {
  var simulation = Simulation.new(settings), has_halted = false
  while not has_halted and simulation.advance() {
    for notice in simulation.cluster.take_notices() {
      observe(simulation.now, notice)
      if notice.news is :halted { has_halted = true }
      simulation.follow_up(notice)
    }
  }

  simulation.cluster.end_run()
  for notice in simulation.cluster.take_notices() { observe(simulation.now, notice) }
  if has_halted { return simulation.outcome(:halted) }

  is_finished = simulation.cluster.is_settled() and simulation.building.is_at_rest()
  simulation.outcome(if is_finished { :finished } else { :stuck })
}

fn Simulation.new(settings: Settings) -> Simulation {
  var simulation = Simulation {
    settings,
    cluster: Cluster.new(
      elevator.controllers(settings.floors),
      settings.tolerance,
      settings.checkpoint,
      settings.has_short_counts,
    ),
    network: Network.new(settings.loss, random.stream(settings.seed, 0)),
    arrivals: random.stream(settings.seed, 1),
    faults: random.stream(settings.seed, 2),
    passengers_left: settings.passengers,
    crashes_left: settings.crashes,
  }

  if settings.passengers > 0 { simulation.book(0s, :passenger_arrives) }
  simulation.plan_next_burst()
  simulation
}

fn Simulation.outcome(self, ending: Ending) -> Outcome {
  Outcome {
    ending,
    picked_up: @building.picked_up,
    choices: @cluster.choice_count(),
    history_sizes: List.filled_by(@size(), id => @cluster.history_size(id)),
    most_failed: @most_failed,
    peaks: @cluster.peaks,
    usage: @network.usage,
  }
}

fn Simulation.size(self) -> Size { @cluster.size() }

fn Simulation.book(edit self, delay: Duration, take event: Event) {
  @agenda.push(Appointment { at: @now + delay, serial: @serial, event }, is_earlier)
  @serial += 1
}

// Handles one event, or returns false if none is left.
fn Simulation.advance(edit self) -> Bool {
  if @agenda.pop(is_earlier) is some(next) {
    @now = next.at
    choices = @cluster.choice_count()
    if @handle(next.event) is some(id) {
      @transmit(id, has_chosen: @cluster.choice_count() > choices)
    }
  } else if @crashes_left > 0 {
    victim = @faults.below(@size())
    @start_burst(victim)
  } else {
    return false
  }

  true
}

// Returns the controller that ran, if one did.
fn Simulation.handle(edit self, event: Event) -> Id? {
  match event {
    :passenger_arrives => {
      floor = @arrivals.between(1, @settings.floors)
      if @building.add_passenger(floor) { @book(0s, :button_wanted(floor)) }
      @passengers_left -= 1
      gap = 1ms * @arrivals.between(0, 2 * mean_passenger_gap_ms)
      if @passengers_left > 0 { @book(gap, :passenger_arrives) }
      none
    }
    :button_wanted(floor) => {
      if not @building.wants_call(floor) { return none }
      @book(press_again_after, :button_wanted(floor))
      @sense(elevator.landing_id(floor), Signal { kind: :pressed, floor })
    }
    :motion_ends => {
      id = @building.finish_motion()
      @sense(id, try @building.reading_of(id))
    }
    :sensor_read(id) => @sense(id, try @building.reading_of(id))
    :frame_arrives(bytes) => {
      frame = wire.decode(bytes, @size()) catch _ { panic("the network doesn't damage frames") }
      id = frame.to
      @cluster.deliver(frame)
      id
    }
    :retry(id) => {
      if @retry_times.get(id) != @now { return none }
      @retry_times.swap_remove(id)
      @cluster.retry(id)
      id
    }
    :crash(id) => {
      if @cluster.can_crash(id, @settings.overlap) {
        @crashes_booked -= 1
        @crash(id)
      } else {
        @book(postpone_crash_by, :crash(id))
      }

      none
    }
    :restart(id) => {
      @cluster.restart(id)
      id
    }
  }
}

fn Simulation.sense(edit self, id: Id, signal: Signal) -> Id {
  @cluster.sense(id, elevator.word(signal.kind, signal.floor))
  id
}

// Sends a controller's frames, and sets its timer. A burst of crashes begins at the worst moment,
// when a controller has just made a choice and has sent only some of the frames that tell of it.
fn Simulation.transmit(edit self, id: Id, has_chosen: Bool) {
  var frames = @cluster.take_frames()
  is_struck = has_chosen and @is_burst_due() and @cluster.can_crash(id, @settings.overlap)
  if is_struck { frames.truncate(@faults.between(0, frames.size)) }
  for frame in frames {
    for delivery in take @network.transmit(frame) {
      @book(delivery.delay, :frame_arrives(delivery.bytes))
    }
  }

  if is_struck { @start_burst(id) }
  if not @cluster.is_waiting(id) {
    @retry_times.swap_remove(id)
  } else if not @retry_times.has(id) {
    @retry_times[id] = @now + retry_after
    @book(retry_after, :retry(id))
  }
}

fn Simulation.follow_up(edit self, notice: Notice) {
  match notice.news {
    :acted(word) => {
      command = Signal.of_word(word)
      if @building.obey(command) is some(duration) { @book(duration, :motion_ends) }
      if command.kind is :lamp_off { @book(0s, :button_wanted(command.floor)) }
    }
    // The car or the door may have stopped while its controller wasn't looking.
    :replayed(_, true) => @book(0s, :sensor_read(notice.id))
    :crashed | :restarted(_) | :pooled(_, _) | :replayed(_, false) | :halted => {}
    :wrote_checkpoint(_) => {}
  }
}

fn Simulation.is_burst_due(self) -> Bool {
  @crashes_left > 0 and @crashes_booked == 0 and @now >= @next_burst
}

// Crashes `first` now, and others soon after, up to the chosen overlap.
fn Simulation.start_burst(edit self, first: Id) {
  count = min(@settings.overlap, @crashes_left)
  @crashes_left -= count
  @crash(first)

  others = List.filled_by(@size(), id => id).filter(id => id != first)
  for victim in @faults.sample(others, count - 1) {
    delay = 1ms * @faults.between(0, burst_ms)
    @book(delay, :crash(victim))
    @crashes_booked += 1
  }

  @plan_next_burst()
}

// Spreads the bursts over the time in which passengers arrive.
fn Simulation.plan_next_burst(edit self) {
  if @crashes_left == 0 { return }
  bursts = Int(@settings.crashes).ceil_div(@settings.overlap)
  mean_gap_ms = Int(@settings.passengers) * mean_passenger_gap_ms / bursts
  @next_burst += 1ms * @faults.between(0, 2 * mean_gap_ms)
}

fn Simulation.crash(edit self, id: Id) {
  @cluster.crash(id)
  @retry_times.swap_remove(id)
  @most_failed = max(@most_failed, @cluster.failed_count())
  delay = 1ms * @faults.between(min_down_ms, max_down_ms)
  @book(delay, :restart(id))
}
