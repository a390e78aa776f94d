// Totals the tread between two places, several steps at a time.
import ./survey { Distance, Survey }
import ./tread { Thresholds, Totals }

// Totals the steps from measurement `first` to measurement `last`. A branch or a guard in this loop
// would stop it from being vectorized.
simd fn whole_steps(trail: Survey, first: Size, last: Size, thresholds: Thresholds) -> Totals {
  require first <= last < trail.size()

  // These sums never wrap. No length is more than the trail's, which fits in a u32, and so the
  // climb is a sum of under 2^32 rises, each under 2^25.
  var climb_mm = 0, steep_cm = u32(0), fall_line_cm = u32(0), worn_cm = u32(0)
  for i in first..last {
    (a, b) = (trail.at(i), trail.at(i + 1))
    run_cm = tread.run_cm(a, b)
    steep = if tread.is_steep(a, b, thresholds) { run_cm } else { 0 }
    fall_line = if tread.is_on_fall_line(a, b, thresholds) { run_cm } else { 0 }
    climb_mm = climb_mm +% Int(tread.rise_mm(a, b))
    steep_cm = steep_cm +% steep
    fall_line_cm = fall_line_cm +% fall_line
    worn_cm = worn_cm +% max(steep, fall_line)
  }

  Totals { climb_mm, steep_cm, fall_line_cm, worn_cm }
}

// Totals the tread from one place to another. Either may lie between two measurements.
pub fn between(trail: Survey, from: Distance, to: Distance, thresholds: Thresholds) -> Totals {
  require trail.start() <= from < to <= trail.end()

  // These are the first and last measurements in from..=to. They cross if there are none.
  distances = trail.columns.distances
  first = distances.partition_point(distance => distance < from)
  last = distances.partition_point(distance => distance <= to) - 1
  if last < first {
    return tread.part_of_step(trail.at(last), trail.at(first), to - from, thresholds)
  }

  var totals = whole_steps(trail, first, last, thresholds)
  if from < distances[first] {
    length_cm = distances[first] - from
    totals =
      totals.plus(tread.part_of_step(trail.at(first - 1), trail.at(first), length_cm, thresholds))
  }

  if distances[last] < to {
    length_cm = to - distances[last]
    totals =
      totals.plus(tread.part_of_step(trail.at(last), trail.at(last + 1), length_cm, thresholds))
  }

  totals
}
