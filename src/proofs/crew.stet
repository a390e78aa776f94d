// Why timing a walk in two legs never shortens it, and adds little.
part of crew

pub proof fn two_legs(crew: Crew, lengths: (Int, Int), climbs: (Int, Int), climb: Int) {
  spec whole = crew.walking_time(lengths.0 + lengths.1, climb)
  spec legs = crew.walking_time(lengths.0, climbs.0) + crew.walking_time(lengths.1, climbs.1)

  require climb <= climbs.0 + climbs.1 <= climb + 100

  claim whole <= legs <= whole + crew.rounding_ms()

  // The lengths add up exactly, so only their times are rounded.
  two_times(
    2 * lengths.0,
    2 * lengths.1,
    2 * (lengths.0 + lengths.1),
    crew.walk_speed.units * 1000,
    0,
  )

  // The climb may have gained a millimeter, which takes this long.
  two_times(climbs.0, climbs.1, climb, crew.climb_rate * 100_000, 3600.ceil_div(crew.climb_rate))
}

proof fn two_times(a: Int, b: Int, whole: Int, per_hour: Int, extra_ms: Int) {
  require per_hour > 0, 0 <= (a + b - whole) * 3_600_000 <= extra_ms * per_hour

  spec more = time_for(a, per_hour) + time_for(b, per_hour) - time_for(whole, per_hour)
  claim 0 <= more <= extra_ms + 1
}
