import random
import ./samples { across, measured, usual }
import ./survey { Measurement, max_distance }
import ./stretches

fn step(a: Measurement, b: Measurement) -> Totals {
  stretches.at(measured([a, b], [], usual), 0).totals
}

test "a step is steep only above the grade, going up or down" {
  expect step(across(0, 0), across(100, each(100, -100, 0))).steep_cm == 0
  expect step(across(0, 0), across(100, each(101, -101))).steep_cm > 0
  expect step(across(0, -max_height), across(1, max_height)).steep_cm > 0
  expect step(across(0, -max_height), across(max_distance, max_height)).steep_cm == 0
}

fn falls(bearing: Direction, aspect: Direction, slope: Slope) -> Bool {
  a = Measurement { distance: 0, height: 0, bearing, slope, aspect }
  step(a, Measurement { ..a, distance: 100 }).fall_line_cm > 0
}

test falls {
  900, 900, 50   => true
  900, 900, 49   => false
  2700, 900, 50  => true   // straight uphill
  0, 900, 500    => false  // along the contour
  1200, 900, 500 => true
  1201, 900, 500 => false
  3500, 200, 500 => true  // either side of north
  3499, 200, 500 => false
  3600, 0, 500   => true
}

test "measuring more closely never magnifies the error in the heights" (seed: u32) {
  var rng = random.new(seed)
  grade = F64(rng.below(3001) - 1500) / 100.0  // percent
  (spacing, noise_mm) = ([1, 7, 25, 100][rng.below(4)], [0, 3, 20][rng.below(3)])
  var trail = List<Measurement>(), distance = 0
  while distance < 700 {
    height = (grade * F64(distance) / 10.0).round().to_int() else panic("it's finite")
    trail.push(across(u32(distance), i32(height + rng.below(2 * noise_mm + 1) - noise_mm)))
    distance += 1 + rng.below(spacing)
  }

  // Two heights' errors may count against no less than 1.5 m of trail, even at its ends.
  doubt = 100.0 * F64(2 * noise_mm + 1) / 1500.0
  found = stretches.at(measured(trail, [], usual), 0)
  if grade.abs() > 10.0 + doubt { expect found.totals.steep_cm == found.to }
  if grade.abs() < 10.0 - doubt { expect found.totals.steep_cm == 0 }

  // Rounding may add 5 mm to that, and 1 mm for each meter.
  length_mm = 10.0 * F64(found.to)
  expect (F64(found.totals.climb_mm()) - length_mm * grade.abs() / 100.0).abs()
    <= length_mm * doubt / 100.0 + 5.0 + length_mm / 1000.0
}
