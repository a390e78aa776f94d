// A trail's measurements. They're all whole numbers, so that a total doesn't depend on the order in
// which it's added up.
import decimal

// These ranges hold any trail on Earth, in types that are narrow enough for vector lanes. The
// heights leave out -9999 m, which mapping tools write for "no data".
pub const max_distance = 4_000_000_000
pub const max_height = 9_000_000
pub const max_slope = 60_000
pub const full_turn = 3600
pub const half_turn = 1800

pub type Distance = u32 where it <= max_distance  // centimeters
pub type Height = i32 where -max_height <= it <= max_height  // millimeters
pub type Slope = u16 where it <= max_slope  // tenths of a percent
pub type Direction = u16 where it <= full_turn  // tenths of a degree, clockwise from north

pub data Measurement {
  distance: Distance,  // along the trail, as on a map
  height: Height,
  bearing: Direction,  // the way that the trail runs here
  slope: Slope,        // how steep the hillside is
  aspect: Direction,   // the way that the hillside falls
}

// A block is small enough to stay in the nearest cache, from when it's parsed until it's totaled.
pub const block_rows = 512

// How many rows are worked on at a time. A column has room to load that many from any of its rows,
// and is a whole number of cache lines.
pub const lanes = 16
pub const column_size = block_rows + 2 * lanes

pub type RowCount = Int where 0 <= it <= block_rows

// Measurements in the order that they were taken, with an array for each field, which is how
// vectors load them. What lies past `size` is left over from earlier use.
pub data Block {
  distances: [Distance; column_size] = [0; column_size],
  heights: [Height; column_size] = [0; column_size],
  bearings: [Direction; column_size] = [0; column_size],
  slopes: [Slope; column_size] = [0; column_size],
  aspects: [Direction; column_size] = [0; column_size],
  size: RowCount = 0,
}

pub inline fn Block.push(edit self, measurement: Measurement) {
  require @size < block_rows
  claim @rows() == (old self).rows() + [measurement]

  @distances[@size] = measurement.distance
  @heights[@size] = measurement.height
  @bearings[@size] = measurement.bearing
  @slopes[@size] = measurement.slope
  @aspects[@size] = measurement.aspect
  @size += 1
}

pub inline fn Block.at(self, index: Int) -> Measurement {
  require 0 <= index < column_size

  Measurement {
    distance: @distances[index],
    height: @heights[index],
    bearing: @bearings[index],
    slope: @slopes[index],
    aspect: @aspects[index],
  }
}

pub spec fn Block.rows(self) -> [Measurement] {
  opaque

  claim result.size == @size
  claim every row in 0..@size { result[row] == @at(row) }

  range_list(0, @size).map(row => @at(row))
}

// Which way a survey's distances run.
pub type Way = rising | falling

// How far `to` lies beyond `from`, for someone who's going this way.
pub spec fn Way.gap(self, from: Int, to: Int) -> Int {
  if self is :rising { to - from } else { from - to }
}

pub spec fn runs(taken: [Measurement], way: Way) -> Bool {
  every i in 1..taken.size { way.gap(taken[i - 1].distance, taken[i].distance) > 0 }
}

pub spec fn are_ordered(taken: [Measurement]) -> Bool {
  opaque

  runs(taken, :rising) or runs(taken, :falling)
}

pub proof fn runs_between(taken: [Measurement], way: Way, i: Int, j: Int) {
  decreases j
  claim if runs(taken, way) and 0 <= i <= j < taken.size {
    way.gap(taken[i].distance, taken[j].distance) >= j - i
  }

  if 0 <= i < j { runs_between(taken, way, i, j - 1) }
}

pub type SurveyError = too_short | out_of_order(before: Distance, after: Distance)

pub SurveyError is Shown {
  fn text(self) -> Text {
    match self {
      :too_short => "a survey needs at least two measurements"
      :out_of_order(before, after) =>
        "{meters(after)} m follows {meters(before)} m, but distances must all rise or all fall"
    }
  }
}

pub fn meters(centimeters: Int) -> Text { decimal.text(centimeters, 2) }
