// What taking the grade over a length means for the ground that was measured. These are proved of
// the plain count, which the totals equal. None of this is compiled.
import ./plain_count { first_in_reach, is_in_reach, last_in_reach, part, step_at }
import ./survey { Measurement, Way, runs, runs_between }
import ./tread { Thresholds }

spec fn is_every_25_cm_for_5_m(trail: [Measurement], way: Way) -> Bool {
  trail.size > 20
    and every i in 0..trail.size { way.gap(trail[0].distance, trail[i].distance) == 25 * i }
}

// Even at an end of such a trail, the default length takes the grade over 2.5 m.
proof fn spans_ten_steps(trail: [Measurement], way: Way, row: Int) {
  require is_every_25_cm_for_5_m(trail, way), 0 <= row < trail.size - 1
  claim last_in_reach(trail, row, 5) - first_in_reach(trail, row, 5) >= 10

  prove is_in_reach(trail, row, row + 10, 5) or is_in_reach(trail, row, row - 9, 5)
}

// Whether the heights go one way at this many tenths of a percent or more, but for the millimeter
// that rounding two of them can lose. At a tenth of a percent, four steps rise by a millimeter.
spec fn slopes_by(trail: [Measurement], heights: Way, tenths: Int) -> Bool {
  every j in 0..trail.size {
    every i in 0..j {
      4 * (heights.gap(trail[i].height, trail[j].height) + 1) >= (j - i) * tenths
    }
  }
}

pub proof fn even_grade_is_steep(
  trail: [Measurement],
  way: Way,
  heights: Way,
  thresholds: Thresholds,
  row: Int,
) {
  require is_every_25_cm_for_5_m(trail, way), thresholds.grade_over == 5, 0 <= row < trail.size - 1
  require slopes_by(trail, heights, 10 * thresholds.steep_grade + 2)
  claim step_at(trail, row, thresholds).is_steep

  spans_ten_steps(trail, way, row)
  (first, last) = (first_in_reach(trail, row, 5), last_in_reach(trail, row, 5))
  prove (Int(trail[last].distance) - trail[first].distance).abs() == 25 * (last - first)
}

pub proof fn noise_is_not_steep(
  trail: [Measurement],
  way: Way,
  level: Int,
  thresholds: Thresholds,
  row: Int,
) {
  require is_every_25_cm_for_5_m(trail, way), thresholds.grade_over == 5, 0 <= row < trail.size - 1
  require thresholds.steep_grade >= 2, every at in trail { (at.height - level).abs() <= 20 }
  claim not step_at(trail, row, thresholds).is_steep

  spans_ten_steps(trail, way, row)
}

// With a length of 0, or nothing else in reach, a step is judged by its own two heights.
pub proof fn lone_step_stands_alone(
  trail: [Measurement],
  way: Way,
  thresholds: Thresholds,
  row: Int,
) {
  require runs(trail, way), 0 <= row < trail.size - 1
  require thresholds.grade_over == 0 or every other in 0..trail.size {
    other == row or other == row + 1 or not is_in_reach(trail, row, other, thresholds.grade_over)
  }

  spec step = step_at(trail, row, thresholds)
  spec rise = (Int(trail[row + 1].height) - trail[row].height).abs()
  claim step.unit is :millimeter and step.climb_units == rise
  claim step.is_steep == (10 * rise > step.run_cm() * thresholds.steep_grade)

  runs_between(trail, way, first_in_reach(trail, row, thresholds.grade_over), row)
  runs_between(trail, way, row + 1, last_in_reach(trail, row, thresholds.grade_over))
}

// A step's climb is never less than its length times its grade, and is within a hundredth of a
// millimeter of it. So whole millimeters are exact.
pub proof fn climb_is_length_times_grade(
  trail: [Measurement],
  way: Way,
  thresholds: Thresholds,
  row: Int,
) {
  require runs(trail, way), 0 <= row < trail.size - 1

  spec step = step_at(trail, row, thresholds)
  spec first = first_in_reach(trail, row, thresholds.grade_over)
  spec last = last_in_reach(trail, row, thresholds.grade_over)
  spec rise = (Int(trail[last].height) - trail[first].height).abs()
  spec length = (Int(trail[last].distance) - trail[first].distance).abs()
  spec climb = part(step, step.run_cm(), :climb)
  claim (climb - 1) * length < 100 * Int(step.run_cm()) * rise <= climb * length

  runs_between(trail, way, first, row)
  runs_between(trail, way, row + 1, last)
}
