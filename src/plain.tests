// The plain version of the totals. It shares only types with the real code.
import ./survey { Measurement }
import ./tread { Thresholds, Totals }

// The smallest turn that leaves the trail pointing straight up or down the hillside.
fn turn_to_fall_line(at: Measurement) -> Int {
  turns = [-3600, -1800, 0, 1800, 3600].map(turn => (Int(at.bearing) - at.aspect + turn).abs())
  turns.sorted()[0]
}

// The outermost of the measurements that count toward the grade of the step that ends at `end`.
fn outermost(measurements: [Measurement], end: Int, meters: Int) -> (Int, Int) {
  midpoint = (F64(measurements[end - 1].distance) + F64(measurements[end].distance)) / 2.0
  half = F64(meters) * 100.0 / 2.0
  var first = end - 1, last = end
  while measurements.get(first - 1) is some(at) and F64(at.distance) >= midpoint - half {
    first -= 1
  }

  while measurements.get(last + 1) is some(at) and F64(at.distance) <= midpoint + half { last += 1 }
  (first, last)
}

pub fn totals(measurements: [Measurement], from: Int, to: Int, thresholds: Thresholds) -> Totals {
  var sum = Totals {}
  for i in 1..measurements.size {
    (a, b) = (measurements[i - 1], measurements[i])
    inside = min(Int(b.distance), to) - max(Int(a.distance), from)
    if inside <= 0 { continue }

    (first, last) = outermost(measurements, i, thresholds.grade_over)
    length = Int(measurements[last].distance) - measurements[first].distance
    rise = (Int(measurements[last].height) - measurements[first].height).abs()
    is_steep = rise * 100 > length * 10 * thresholds.steep_grade
    mean_degrees = F64(turn_to_fall_line(a) + turn_to_fall_line(b)) / 20.0
    mean_percent = (F64(a.slope) + F64(b.slope)) / 20.0
    is_downhill = mean_degrees <= F64(thresholds.fall_line_angle) and mean_percent >= 5.0

    run = Int(b.distance) - a.distance
    sum.climb += if last == first + 1 {
      100 * (rise * inside).ceil_div(run)
    } else {
      ((100 * run * rise).ceil_div(length) * inside).ceil_div(run)
    }

    if is_steep { sum.steep_cm += inside }
    if is_downhill { sum.fall_line_cm += inside }
    if is_steep or is_downhill { sum.worn_cm += inside }
  }

  sum
}
