import ./samples { across, measured }
import ./survey { Measurement, max_distance }
import ./stretches

const usual = Thresholds { steep_grade: 10, fall_line_angle: 30 }

fn step(a: Measurement, b: Measurement) -> Totals {
  stretches.at(measured([a, b], [], usual), 0).totals
}

test "a step is steep only above the grade, going up or down" {
  expect step(across(0, 0), across(100, each(100, -100, 0))).steep_cm == 0
  expect step(across(0, 0), across(100, each(101, -101))).steep_cm > 0
  expect step(across(0, -max_height), across(1, max_height)).steep_cm > 0
  expect step(across(0, -max_height), across(max_distance, max_height)).steep_cm == 0
}

fn falls(bearing: Direction, aspect: Direction, slope: Slope) -> Bool {
  a = Measurement { distance: 0, height: 0, bearing, slope, aspect }
  step(a, Measurement { ..a, distance: 100 }).fall_line_cm > 0
}

test falls {
  900, 900, 50   => true
  900, 900, 49   => false
  2700, 900, 50  => true   // straight uphill
  0, 900, 500    => false  // along the contour
  1200, 900, 500 => true
  1201, 900, 500 => false
  3500, 200, 500 => true  // either side of north
  3499, 200, 500 => false
  3600, 0, 500   => true
}
