import ./samples { across, downhill }
import ./survey { Direction, Slope, max_distance, max_height }

const usual = Thresholds { steep_grade: 10, fall_line_angle: 30 }

test "a step is steep only above the grade, going up or down" {
  expect not is_steep(across(0, 0), across(100, each(100, -100, 0)), usual)
  expect is_steep(across(0, 0), across(100, each(101, -101)), usual)
  expect is_steep(across(0, -max_height), across(1, max_height), usual)
  expect not is_steep(across(0, -max_height), across(max_distance, max_height), usual)
}

fn falls(bearing: Direction, aspect: Direction, slope: Slope) -> Bool {
  a = Measurement { distance: 0, height: 0, bearing, slope, aspect }
  is_on_fall_line(a, Measurement { ..a, distance: 100 }, usual)
}

test falls {
  900, 900, 50   => true
  900, 900, 49   => false
  2700, 900, 50  => true   // straight uphill
  0, 900, 500    => false  // along the contour
  1200, 900, 500 => true
  1201, 900, 500 => false
  3500, 200, 500 => true  // either side of north
  3499, 200, 500 => false
  3600, 0, 500   => true
}
