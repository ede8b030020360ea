fn Controller.given(edit self, kind: Kind, floor: Floor) -> List<Effect> {
  @react(:reading(word(kind, floor)))
}

test "a signal reads back from its word" (signal: Signal) {
  expect Signal.of_word(word(signal.kind, signal.floor)) == signal
}

test "the car answers calls in the order in which they came" {
  var car = copy controllers(4)[car_id]
  expect car.given(:call, 3) == [:act(word(:drive, 3))]
  expect car.given(:call, 4) == [] and car.given(:call, 2) == []
  expect car.given(:arrived, 1) == []
  expect car.given(:arrived, 3) == [:send(door_id, word(:let_in, 3))]
  expect car.given(:arrived, 3) == []
  expect car.given(:clear, 3) == [:act(word(:drive, 4))]
}

test "a call to the car's own floor only opens the door" {
  var car = copy controllers(2)[car_id]
  expect car.given(:call, 1) == [:send(door_id, word(:let_in, 1))]
}

test "the door clears the car only after it has opened and shut again" {
  var door = copy controllers(2)[door_id]
  expect door.given(:let_in, 2) == [:act(word(:open_door, 2))]
  expect door.given(:shut, 2) == []
  expect door.given(:opened, 2) == [:send(3, word(:served, 2)), :act(word(:close_door, 2))]
  expect door.given(:opened, 2) == []
  expect door.given(:shut, 2) == [:send(car_id, word(:clear, 2))]
}

test "a landing calls once until it's served" {
  var landing = copy controllers(2)[landing_id(2)]
  for _ in 0..2 {
    expect landing.given(:pressed, 2) == [:send(car_id, word(:call, 2)), :act(word(:lamp_on, 2))]
    expect landing.given(:pressed, 2) == []
    expect landing.given(:served, 2) == [:act(word(:lamp_off, 2))]
  }
}
