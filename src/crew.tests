test "the room in a day is the most worn tread that fits" (rate: RepairRate, seconds: u16) {
  crew = Crew { hours: 8, walk_speed: 4, climb_rate: 400, repair_rate: rate, setup_minutes: 10 }
  walk = 999 * Int(seconds)
  room = crew.room_cm(walk)
  expect room == 0 or walk + crew.repair_ms(room) <= 8 * ms_per_hour
  expect walk + crew.repair_ms(room + 1) > 8 * ms_per_hour
}
