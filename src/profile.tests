import random
import ./plain
import ./samples {
  across, any_place, blocks_of, downhill, longest_roughest_trail, measured, rough_trail,
  step_by_step, usual,
}
import ./survey { max_distance, max_height }

fn between(measurements: [Measurement], from: Int, to: Int, thresholds: Thresholds) -> Totals {
  trail = measured(measurements, [from, to], thresholds)
  trail.between(trail.mark_at(from), trail.mark_at(to))
}

test "part of a step gets its share, and tread that's both steep and downhill is worn once" {
  totals = between([downhill(0, 1000), downhill(300, 0)], 0, 100, usual)
  expect totals == Totals { climb: 33_400, steep_cm: 100, fall_line_cm: 100, worn_cm: 100 }
  expect totals.risk() == 634
}

test "places between measurements" {
  trail = [downhill(0, 0), downhill(100, 50), downhill(200, 250), across(400, 0)]
  expect between(trail, 50, 300, step_by_step)
    == Totals { climb: 35_000, steep_cm: 200, fall_line_cm: 150, worn_cm: 250 }
  expect between(trail, 210, 220, step_by_step) == Totals { climb: 1300, steep_cm: 10, worn_cm: 10 }
}

test "matches the plain version between any two places" (seed: u32, thresholds: Thresholds) {
  var rng = random.new(seed)
  (size, rows) = [(6, 1), (40, 17), (300, 100), (600, 512)][rng.below(4)]
  measurements = rough_trail(edit rng, size, 50)
  blocks = blocks_of(if rng.below(2) == 0 { measurements } else { measurements.reversed() }, rows)
  places = List.filled_by(21, _ => any_place(edit rng, measurements))
  for limits in [usual, thresholds] {
    trail = of(blocks, Gauge(places[..14], places[10..], limits))
    ends = [Int(measurements[0].distance), Int(measurements[size - 1].distance)]
    expect trail.cuts.map(cut => Int(cut.at)) == Set.of(places[..14] + ends).keys().sorted()
    for i in 1..places.size {
      (from, to) = (min(places[i - 1], places[i]), max(places[i - 1], places[i]))
      expect trail.between(trail.mark_at(from), trail.mark_at(to))
        == plain.totals(measurements, from, to, limits)
    }
  }
}

test "matches the plain version on any numbers" (drawn: List<Measurement>, thresholds: Thresholds) {
  var measurements = drawn.sorted_by(at => at.distance)
  measurements.dedup_by(at => at.distance)
  if measurements.size < 2 { return }
  (start, end) = (measurements[0].distance, measurements[measurements.size - 1].distance)
  expect between(measurements, start, end, thresholds)
    == plain.totals(measurements, start, end, thresholds)
}

test "the longest, roughest trail overflows nothing" {
  expect between(longest_roughest_trail(downhill), 0, max_distance, usual) == Totals {
    climb: 200_000 * max_height,
    steep_cm: max_distance,
    fall_line_cm: max_distance,
    worn_cm: max_distance,
  }
}

test "falling distances are put in order, with their measurements" {
  far = Measurement { distance: 900, height: -4, bearing: 1, slope: 2, aspect: 3 }
  trail = measured([far, downhill(500, 7), across(100, 9)], [500], usual)
  expect trail.cuts.map(cut => cut.at) == [100, 500, 900]
  expect [1, 2].map(i => trail.between(trail.cuts[i - 1], trail.cuts[i]).climb_mm()) == [2, 11]
}

fn at_distances(distances: [Distance], rows: Int) -> Profile {
  of(blocks_of(distances.map(at => across(at, 0)), rows), Gauge([2, 3], [], usual))
}

test "a survey can't be a single place, repeat one or turn back" {
  rows = each(1, 2, 512)
  expect at_distances([], rows) fails :too_short
  expect at_distances([5], rows) fails :too_short
  expect at_distances([5, 5], rows) fails :out_of_order(5, 5)
  expect at_distances([1, 5, 5, 9], rows) fails :out_of_order(5, 5)
  expect at_distances([1, 5, 4, 9], rows) fails :out_of_order(5, 4)
  expect at_distances([9, 4, 5, 1], rows) fails :out_of_order(4, 5)
}

test "of several wrong steps, the one that's nearest to the trail's start is blamed" {
  rows = each(1, 2, 3, 512)
  expect at_distances([2, 1, 5, 4, 9], rows) fails :out_of_order(2, 1)
  expect at_distances([8, 9, 4, 5, 1], rows) fails :out_of_order(4, 5)
  expect at_distances([2, 3, 4, 1], rows) fails :out_of_order(3, 4)
}

test "a climb is exact, however great the rise" (seed: u32, thresholds: Thresholds) {
  var rng = random.new(seed), distance = 0
  (spacing, roughness) =
    ([2, 60, 700][rng.below(3)], [19_000, 21_000, 2 * max_height][rng.below(3)])
  var trail = List<Measurement>()
  for _ in 0..70 {
    distance += 1 + rng.below(spacing)
    trail.push(across(u32(distance), i32(rng.below(roughness + 1) - max_height)))
  }

  expect between(trail, trail[0].distance, distance, thresholds)
    == plain.totals(trail, trail[0].distance, distance, thresholds)
}
