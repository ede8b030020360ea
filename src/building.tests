import ./elevator { Kind }

fn Building.told(edit self, kind: Kind, floor: Floor) -> Duration? { @obey(Signal { kind, floor }) }

test "a passenger is picked up when the door opens at that floor" {
  var building = Building.new()
  expect building.add_passenger(3) and not building.add_passenger(3) and building.wants_call(3)
  expect building.told(:lamp_on, 3) is none and not building.wants_call(3)

  expect building.told(:drive, 3) == 2s and building.reading_of(car_id) is none
  expect building.finish_motion() == car_id
  expect building.reading_of(car_id) == Signal { kind: :arrived, floor: 3 }

  expect building.told(:open_door, 3) == 1s and building.picked_up == 0
  expect building.finish_motion() == door_id and building.picked_up == 2
  expect building.reading_of(door_id) == Signal { kind: :opened, floor: 3 }

  expect building.told(:close_door, 3) == 2s and building.finish_motion() == door_id
  expect not building.is_at_rest()
  expect building.told(:lamp_off, 3) is none and building.is_at_rest()
}

test "the car and the door never move together, and nothing is done twice" {
  (first, second) = each(
    ((Kind.drive, 2), (Kind.open_door, 2)),
    ((Kind.open_door, 1), (Kind.drive, 2)),
    ((Kind.drive, 2), (Kind.drive, 2)),
    ((Kind.lamp_on, 2), (Kind.lamp_on, 2)),
    ((Kind.lamp_on, 2), (Kind.open_door, 2)),
  )

  var building = Building.new()
  _ = building.told(first.0, first.1)
  expect building.told(second.0, second.1) fails Hazard { .. }
}
