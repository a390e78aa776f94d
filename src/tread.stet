// The rules for a step, which is the tread between two neighboring measurements, and for a score.
// Each rule treats a step's two ends alike, so that the survey's direction can't matter.
import ./survey { Direction, Distance, Height, Slope, full_turn, half_turn, max_height }

pub type Grade = Int where 1 <= it <= 100       // percent
pub type Angle = Int where 0 <= it <= 90        // degrees
pub type GradeLength = Int where 0 <= it <= 20  // meters

pub data Thresholds { steep_grade: Grade, fall_line_angle: Angle, grade_over: GradeLength }

// A hillside of under 5% is too flat to lead water down the trail.
const min_fall_line_slope = 50

// Climb is added up in hundredths of a millimeter, since a meter can have a hundred steps.
pub const climb_per_mm = 100

pub data Totals {
  climb: Int = 0,  // up and down both count
  steep_cm: Int = 0,
  fall_line_cm: Int = 0,
  worn_cm: Int = 0,  // steep, on the fall line, or both
}

pub fn Totals.plus(self, other: Totals) -> Totals {
  Totals {
    climb: @climb + other.climb,
    steep_cm: @steep_cm + other.steep_cm,
    fall_line_cm: @fall_line_cm + other.fall_line_cm,
    worn_cm: @worn_cm + other.worn_cm,
  }
}

// The climb that's scored and printed. A walk is timed from `climb`, which is never less.
pub inline fn Totals.climb_mm(self) -> Int { @climb / climb_per_mm }

// Returns hundredths of a point. A meter scores 10 as climb, 1 if steep and 2 on the fall line.
pub fn Totals.risk(self) -> Int { @climb_mm() + @steep_cm + 2 * @fall_line_cm }

pub inline fn apart(a: Distance, b: Distance) -> u32 { max(a, b) - min(a, b) }

pub type Rise = u32 where it <= 2 * max_height

pub inline fn rise_mm(a: Height, b: Height) -> Rise { u32((a - b).abs()) }

pub inline fn is_steep(rise: Rise, run_cm: u32, thresholds: Thresholds) -> Bool {
  // The grade is 100 * rise / (10 * run_cm) percent.
  u64(10 * rise) > u64(run_cm) * u64(thresholds.steep_grade)
}

// The angle between the trail and the fall line, in tenths of a degree.
pub type Skew = u16 where it <= 900

pub inline fn skew(bearing: Direction, aspect: Direction) -> Skew {
  difference: u16 = max(bearing, aspect) - min(bearing, aspect)
  turn = min(difference, full_turn - difference)
  min(turn, half_turn - turn)
}

// A step is on the fall line if it's both sloped and aligned, going by the mean of its two ends.
pub inline fn is_sloped(a: Slope, b: Slope) -> Bool {
  a.saturating_add(b) >= 2 * min_fall_line_slope
}

pub inline fn is_aligned(a: Skew, b: Skew, thresholds: Thresholds) -> Bool {
  a + b <= u16(20 * thresholds.fall_line_angle)
}

// What a step's climb is counted in. Each part of a step that's cut is rounded up to one of these.
pub type ClimbUnit = millimeter | hundredth

pub inline fn ClimbUnit.times(self, count: Int) -> Int {
  if self is :millimeter { climb_per_mm * count } else { count }
}

// A step that has been judged. It can be counted without the measurements.
pub data Step {
  from: Distance,
  to: Distance,
  climb_units: u32,
  unit: ClimbUnit,
  is_steep: Bool,
  is_on_fall_line: Bool,
}

pub inline fn Step.run_cm(self) -> u32 { apart(@from, @to) }
