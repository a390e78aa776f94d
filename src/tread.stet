// The rules for a step, which is the tread between two neighboring measurements, and for a score.
// Each rule treats a step's two ends alike, so that the survey's direction can't matter.
import ./survey { Measurement, full_turn, half_turn }

pub type Grade = Int where 1 <= it <= 100  // percent
pub type Angle = Int where 0 <= it <= 90   // degrees

pub data Thresholds { steep_grade: Grade, fall_line_angle: Angle }

// A hillside of under 5% is too flat to lead water down the trail.
const min_fall_line_slope = 50

pub data Totals {
  climb_mm: Int = 0,  // up and down both count
  steep_cm: Int = 0,
  fall_line_cm: Int = 0,
  worn_cm: Int = 0,  // steep, on the fall line, or both
}

pub fn Totals.plus(self, other: Totals) -> Totals {
  Totals {
    climb_mm: @climb_mm + other.climb_mm,
    steep_cm: @steep_cm + other.steep_cm,
    fall_line_cm: @fall_line_cm + other.fall_line_cm,
    worn_cm: @worn_cm + other.worn_cm,
  }
}

// Returns hundredths of a point. A meter scores 10 as climb, 1 if steep and 2 on the fall line.
pub fn Totals.risk(self) -> Int { @climb_mm + @steep_cm + 2 * @fall_line_cm }

pub inline fn run_cm(a: Measurement, b: Measurement) -> u32 {
  max(a.distance, b.distance) - min(a.distance, b.distance)
}

pub inline fn rise_mm(a: Measurement, b: Measurement) -> u32 { u32((a.height - b.height).abs()) }

pub inline fn is_steep(a: Measurement, b: Measurement, thresholds: Thresholds) -> Bool {
  // The grade is 100 * rise_mm / (10 * run_cm) percent.
  u64(10 * rise_mm(a, b)) > u64(run_cm(a, b)) * u64(thresholds.steep_grade)
}

// The angle between the trail and the fall line, in tenths of a degree.
pub type Skew = u16 where it <= 900

pub inline fn skew(at: Measurement) -> Skew {
  difference: u16 = max(at.bearing, at.aspect) - min(at.bearing, at.aspect)
  turn = min(difference, full_turn - difference)
  min(turn, half_turn - turn)
}

pub inline fn is_sloped(a: Measurement, b: Measurement) -> Bool {
  a.slope.saturating_add(b.slope) >= 2 * min_fall_line_slope
}

pub inline fn is_aligned(a: Skew, b: Skew, thresholds: Thresholds) -> Bool {
  a + b <= u16(20 * thresholds.fall_line_angle)
}

// Whether the step runs straight up or down the hillside, going by the mean of its two ends.
pub inline fn is_on_fall_line(a: Measurement, b: Measurement, thresholds: Thresholds) -> Bool {
  is_sloped(a, b) & is_aligned(skew(a), skew(b), thresholds)
}

pub fn whole_step(a: Measurement, b: Measurement, thresholds: Thresholds) -> Totals {
  steep_cm: Int = if is_steep(a, b, thresholds) { run_cm(a, b) } else { 0 }
  fall_line_cm: Int = if is_on_fall_line(a, b, thresholds) { run_cm(a, b) } else { 0 }
  Totals { climb_mm: rise_mm(a, b), steep_cm, fall_line_cm, worn_cm: max(steep_cm, fall_line_cm) }
}
