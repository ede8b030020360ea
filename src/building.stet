// The world outside the controllers: the car, its door, the lamps and the passengers. Nothing here
// can be rolled back, so it refuses any command that a real elevator couldn't safely obey.
import ./elevator { Floor, Signal, car_id, door_id }
import ./group { Id }

const time_per_floor = 1s
const time_to_open = 1s
const time_to_close = 2s  // This includes the time for which the door stands open.

// The door is shut while the car is parked or driving.
type Motion = parked | driving | opening | open | closing

pub data Hazard { command: Signal }

pub type Building {
  motion: Motion = :parked,
  floor: Floor = 1,  // Where the car is, or where it's driving to.
  lit: Set<Floor> = Set(),
  waiting: Map<Floor, Int> = Map(),
  pub readonly picked_up: Size = 0,
}

pub fn Building.new() -> Building { Building {} }

// Returns true if the passenger is the only one at that landing.
pub fn Building.add_passenger(edit self, floor: Floor) -> Bool {
  @waiting.increment(floor)
  @waiting[floor] == 1
}

// Passengers trust a lit lamp, and otherwise keep pressing the button.
pub fn Building.wants_call(self, floor: Floor) -> Bool {
  @waiting.has(floor) and not @lit.has(floor)
}

pub fn Building.is_at_rest(self) -> Bool {
  @motion is :parked and @lit.is_empty() and @waiting.is_empty()
}

// If the command sets something moving, returns how long it is until `finish_motion`.
pub fn Building.obey(edit self, command: Signal) -> Duration? {
  floor = command.floor
  match (command.kind, @motion) {
    (:lamp_on, _) if not @lit.has(floor) => {
      @lit.add(floor)
      none
    }
    (:lamp_off, _) if @lit.has(floor) => {
      @lit.swap_remove(floor)
      none
    }
    (:drive, :parked) if floor != @floor => {
      distance = (floor - @floor).abs()
      @floor = floor
      @motion = :driving
      time_per_floor * distance
    }
    (:open_door, :parked) if floor == @floor => {
      @motion = :opening
      time_to_open
    }
    (:close_door, :open) if floor == @floor => {
      @motion = :closing
      time_to_close
    }
    else => fail Hazard { command }
  }
}

// Returns the controller whose sensor sees the motion end.
pub fn Building.finish_motion(edit self) -> Id {
  match @motion {
    :driving => {
      @motion = :parked
      car_id
    }
    :opening => {
      @motion = :open
      if @waiting.swap_remove(@floor) is some(count) { @picked_up += count }
      door_id
    }
    :closing => {
      @motion = :parked
      door_id
    }
    :parked | :open => panic("nothing is moving")
  }
}

// What a controller's position sensor shows. It has no memory, and shows nothing in mid-motion.
pub fn Building.reading_of(self, id: Id) -> Signal? {
  match @motion {
    :parked | :opening | :open | :closing if id == car_id => Signal {
      kind: :arrived,
      floor: @floor,
    }
    :parked | :driving if id == door_id => Signal { kind: :shut, floor: @floor }
    :open if id == door_id => Signal { kind: :opened, floor: @floor }
    else => none
  }
}
