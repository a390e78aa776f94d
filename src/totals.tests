import random
import ./plain
import ./samples { across, any_place, downhill, rough_trail, survey_of }
import ./survey { Measurement, max_distance, max_height }

const usual = Thresholds { steep_grade: 10, fall_line_angle: 30 }

test "places between measurements" {
  trail = survey_of([downhill(0, 0), downhill(100, 50), downhill(200, 250), across(400, 0)])
  expect between(trail, 50, 300, usual)
    == Totals { climb_mm: 350, steep_cm: 200, fall_line_cm: 150, worn_cm: 250 }
  expect between(trail, 210, 220, usual) == Totals { climb_mm: 13, steep_cm: 10, worn_cm: 10 }
}

test "matches the plain version between any two places" (seed: u32, thresholds: Thresholds) {
  var rng = random.new(seed)
  measurements = rough_trail(edit rng, 300, 50)
  trail = survey_of(measurements)
  for _ in 0..20 {
    (from, to) = (any_place(edit rng, measurements), any_place(edit rng, measurements))
    if from >= to { continue }
    for limits in [usual, thresholds] {
      expect between(trail, from, to, limits) == plain.totals(measurements, from, to, limits)
    }
  }
}

test "matches the plain version on any numbers" (drawn: List<Measurement>, thresholds: Thresholds) {
  var measurements = drawn.sorted_by(at => at.distance)
  measurements.dedup_by(at => at.distance)
  if measurements.size < 2 { return }
  trail = survey_of(measurements)
  expect between(trail, trail.start(), trail.end(), thresholds)
    == plain.totals(measurements, trail.start(), trail.end(), thresholds)
}

test "the longest, roughest trail overflows nothing" {
  trail = survey_of(
    List.filled_by(
      1001,
      i => downhill(
        u32(i * max_distance / 1000),
        if i % 2 == 0 { -max_height } else { max_height },
      ),
    )
  )
  expect between(trail, 0, max_distance, usual) == Totals {
    climb_mm: 2000 * max_height,
    steep_cm: max_distance,
    fall_line_cm: max_distance,
    worn_cm: max_distance,
  }
}
