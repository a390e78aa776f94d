// Lemmas about the plain count.
part of plain_count

pub proof fn whole_step_is_plain(a: Measurement, b: Measurement, thresholds: Thresholds) {
  spec run = tread.run_cm(a, b)
  spec steep = if tread.is_steep(a, b, thresholds) { run } else { 0 }
  spec fall_line = if tread.is_on_fall_line(a, b, thresholds) { run } else { 0 }
  claim whole(a, b, :climb, thresholds) == tread.rise_mm(a, b)
  claim whole(a, b, :steep, thresholds) == steep
  claim whole(a, b, :fall_line, thresholds) == fall_line
  claim whole(a, b, :worn, thresholds) == max(steep, fall_line)
}

// Counting in two parts can only add the millimeter by which the climb of a cut step is rounded up.
pub proof fn climb_in_two_parts(
  trail: [Measurement],
  way: Way,
  end: Int,
  query: Query,
  middle: Int,
) {
  spec more = up_to(trail, end, Query { ..query, to: middle })
    + up_to(trail, end, Query { ..query, from: middle })
    - up_to(trail, end, query)

  require runs(trail, way),
    query.kind is :climb,
    query.from <= middle <= query.to,
    0 <= end < trail.size
  decreases end

  claim 0 <= more <= Int(way.gap(middle, trail[end].distance) > 0)
  claim if query.from == query.to { up_to(trail, end, query) == 0 }

  if end == 0 { return }
  climb_in_two_parts(trail, way, end - 1, query, middle)
  step_in_two_parts(trail[end - 1], trail[end], query, middle)
}

proof fn step_in_two_parts(a: Measurement, b: Measurement, query: Query, middle: Int) {
  spec low = Int(min(a.distance, b.distance))
  spec high = Int(max(a.distance, b.distance))
  spec more = share(a, b, Query { ..query, to: middle })
    + share(a, b, Query { ..query, from: middle })
    - share(a, b, query)

  require query.kind is :climb, query.from <= middle <= query.to

  claim 0 <= more <= Int(low < middle < high)

  (behind, ahead) = (middle - max(low, query.from), min(high, query.to) - middle)
  if behind <= 0 or ahead <= 0 { return }
  climb_is_rounded_up(a, b, behind, query.thresholds)
  climb_is_rounded_up(a, b, ahead, query.thresholds)
  climb_is_rounded_up(a, b, behind + ahead, query.thresholds)
  prove -(high - low) < more * (high - low) < 2 * (high - low)
}

proof fn climb_is_rounded_up(a: Measurement, b: Measurement, inside: Int, thresholds: Thresholds) {
  spec run = (Int(b.distance) - a.distance).abs()
  spec climb = part(a, b, inside, :climb, thresholds)

  require 0 < inside <= run

  claim (climb - 1) * run < (Int(b.height) - a.height).abs() * inside <= climb * run
}
