test "a stretch goes whole to the earliest day with room" {
  room = Room { days: 4, travel_cm: 250, in_camp_cm: 500 }
  expect shares(250, room) == [250, 0, 0, 0]
  expect shares(251, room) == [0, 251, 0, 0]
}

test "each day takes whole meters, until one has room for all that's left" {
  room = Room { days: 4, travel_cm: 250, in_camp_cm: 599 }
  expect shares(799, room) == [200, 599, 0, 0]
  expect shares(800, room) == [200, 500, 100, 0]
  expect shares(1450, room) == [200, 500, 500, 250]
  expect shares(1451, room) is none
}

test "a day with room for less than a meter can only finish a stretch" {
  room = Room { days: 3, travel_cm: 99, in_camp_cm: 100 }
  expect shares(199, room) == [0, 100, 99]
  expect shares(200, room) is none
}

test "a trip of two days has none in camp" {
  expect shares(300, Room { days: 2, travel_cm: 100, in_camp_cm: 900 }) is none
}
