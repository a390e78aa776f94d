test "the room in a time is the most worn tread that fits" (rate: RepairRate, ms: i32) {
  crew = Crew { hours: 8, walk_speed: 4, climb_rate: 400, repair_rate: rate, setup_minutes: 10 }
  room = crew.room_cm(ms)
  expect room == 0 or crew.repair_ms(room) <= ms
  expect crew.repair_ms(room + 1) > ms
}
