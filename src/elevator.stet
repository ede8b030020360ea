// The programs of an elevator's controllers: one for the car, one for its door and one for each
// landing. They know nothing of crashes. The car answers calls in the order in which they reach it,
// so a replay that took them in another order would send it to the wrong floor.
import ./group { Id, Word }
import ./node { Input }
import ./program { Effect, Program }

// Each landing takes an address, as the car and the door do.
pub const max_floors = 254
pub type Floor = Int where 1 <= it <= max_floors

pub const car_id: Id = 0
pub const door_id: Id = 1
pub fn landing_id(floor: Floor) -> Id { floor + 1 }

pub fn name_of(id: Id) -> Text {
  if id == car_id { "car" } else if id == door_id { "door" } else { "landing {id - 1}" }
}

pub table Kind | phrase: Str {
  // Readings
  pressed      | "button pressed at"
  arrived      | "car stopped at"
  opened       | "door open at"
  shut         | "door shut at"
  // Messages
  call         | "call to"
  let_in       | "let passengers in at"
  served       | "call served at"
  clear        | "clear to leave"
  // Actions
  lamp_on      | "lamp on at"
  lamp_off     | "lamp off at"
  drive        | "drive to"
  open_door    | "open the door at"
  close_door   | "close the door at"
}

pub data Signal { kind: Kind, floor: Floor }

Signal is Shown {
  fn text(self) -> Text { "{@kind.phrase} floor {@floor}" }
}

pub fn word(kind: Kind, floor: Floor) -> Word { Word(floor * Kind.all.size + Int(kind)) }

// Only for words that `word` made.
pub fn Signal.of_word(word: Word) -> Signal {
  number = Int(word)
  Signal { kind: Kind.all[number % Kind.all.size], floor: number / Kind.all.size }
}

pub type Controller = car(Car) | door(Door) | landing(Landing)

// Returns the programs as they are at power-on, by address.
pub fn controllers(floors: Floor) -> List<Controller> {
  var all: List<Controller> = [:car(Car {}), :door(:shut)]
  all.grow_by(floors, :landing(Landing {}))
  all
}

// Each program ignores a reading that it isn't waiting for, so a sensor may be read at any time.
pub Controller is Program {
  fn react(edit self, input: Input) -> List<Effect> {
    signal = match input {
      :message(_, sent) => Signal.of_word(sent)
      :reading(sensed) => Signal.of_word(sensed)
    }

    match edit self {
      :car(car) => car.react(signal)
      :door(door) => door.react(signal)
      :landing(landing) => landing.react(signal)
    }
  }
}

type CarState = idle | driving | boarding

// `floor` is where the car is, or where it's driving to.
pub type Car { state: CarState = :idle, floor: Floor = 1, calls: Deque<Floor> = Deque() }

fn Car.react(edit self, signal: Signal) -> List<Effect> {
  match signal.kind {
    :call => @calls.push_back(signal.floor)
    :clear => @state = :idle
    :arrived if @state is :driving and signal.floor == @floor => return @board()
    else => {}
  }

  if @state is not :idle { return [] }
  next = @calls.pop_front() else return []
  if next == @floor { return @board() }
  @floor = next
  @state = :driving
  [:act(word(:drive, next))]
}

fn Car.board(edit self) -> List<Effect> {
  @state = :boarding
  [:send(door_id, word(:let_in, @floor))]
}

pub type Door = shut | opening | closing

fn Door.react(edit self, signal: Signal) -> List<Effect> {
  floor = signal.floor
  match (self, signal.kind) {
    (:shut, :let_in) => {
      self = :opening
      [:act(word(:open_door, floor))]
    }
    (:opening, :opened) => {
      self = :closing
      [:send(landing_id(floor), word(:served, floor)), :act(word(:close_door, floor))]
    }
    (:closing, :shut) => {
      self = :shut
      [:send(car_id, word(:clear, floor))]
    }
    else => []
  }
}

pub type Landing { is_lit: Bool = false }

fn Landing.react(edit self, signal: Signal) -> List<Effect> {
  floor = signal.floor
  match signal.kind {
    :pressed if not @is_lit => {
      @is_lit = true
      [:send(car_id, word(:call, floor)), :act(word(:lamp_on, floor))]
    }
    :served => {
      @is_lit = false
      [:act(word(:lamp_off, floor))]
    }
    else => []
  }
}
