// Why timing a walk in two legs never shortens it, and adds little, and what fits in a day.
part of crew

pub proof fn two_legs(crew: Crew, lengths: (Int, Int), climbs: (Int, Int), climb: Int) {
  spec whole = crew.walking_time(lengths.0 + lengths.1, climb)
  spec legs = crew.walking_time(lengths.0, climbs.0) + crew.walking_time(lengths.1, climbs.1)

  require climb <= climbs.0 + climbs.1 <= climb + 100

  claim whole <= legs <= whole + crew.rounding_ms()

  // The lengths add up exactly, so only their times are rounded.
  two_times(
    2 * lengths.0,
    2 * lengths.1,
    2 * (lengths.0 + lengths.1),
    crew.walk_speed.units * 1000,
    0,
  )

  // The climb may have gained a millimeter, which takes this long.
  two_times(climbs.0, climbs.1, climb, crew.climb_rate * 100_000, 3600.ceil_div(crew.climb_rate))
}

proof fn two_times(a: Int, b: Int, whole: Int, per_hour: Int, extra_ms: Int) {
  require per_hour > 0, 0 <= (a + b - whole) * 3_600_000 <= extra_ms * per_hour

  spec more = time_for(a, per_hour) + time_for(b, per_hour) - time_for(whole, per_hour)
  claim 0 <= more <= extra_ms + 1
}

proof fn time_is_within(amount: Int, per_hour: Int, ms: Int) {
  require per_hour > 0
  claim (time_for(amount, per_hour) <= ms) == (amount * 3_600_000 <= ms * per_hour)
}

pub proof fn fits_in_room(crew: Crew, walk: Int, worn_cm: Int) {
  require 0 < worn_cm <= crew.room(walk)
  claim crew.has_time_for(walk + crew.working_time(worn_cm))
}

pub proof fn no_room_out_of_reach(crew: Crew, approach: Int, walked_cm: Int, climb: Int) {
  require approach >= 0, walked_cm > crew.reach(), climb >= 0
  claim crew.room(approach + crew.time_on_foot(walked_cm, climb)) == 0

  time_is_within(walked_cm, crew.walk_speed.units * 1000, crew.hours.units * 36_000)
}
