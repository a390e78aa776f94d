// A trail's measurements. They're all whole numbers, so that a total doesn't depend on the order in
// which it's added up.
import decimal

// These ranges hold any trail on Earth, in types that are narrow enough for vector lanes.
pub const max_distance = 4_000_000_000
pub const max_height = 10_000_000
pub const max_slope = 60_000
pub const full_turn = 3600
pub const half_turn = 1800

pub type Distance = u32 where it <= max_distance  // centimeters
pub type Height = i32 where -max_height <= it <= max_height  // millimeters
pub type Slope = u16 where it <= max_slope  // tenths of a percent
pub type Direction = u16 where it <= full_turn  // tenths of a degree, clockwise from north

pub data Measurement {
  distance: Distance,  // along the trail, as on a map
  height: Height,
  bearing: Direction,  // the way that the trail runs here
  slope: Slope,        // how steep the hillside is
  aspect: Direction,   // the way that the hillside falls
}

// Measurements with a list for each field, which is how vectors load them.
pub type Columns {
  pub readonly distances: List<Distance> = [],
  pub readonly heights: List<Height> = [],
  pub readonly bearings: List<Direction> = [],
  pub readonly slopes: List<Slope> = [],
  pub readonly aspects: List<Direction> = [],
}
  claim @heights.size == @distances.size and @bearings.size == @distances.size
  claim @slopes.size == @distances.size and @aspects.size == @distances.size

pub fn Columns.new() -> Columns { Columns {} }

pub fn Columns.push(edit self, measurement: Measurement) {
  @distances.push(measurement.distance)
  @heights.push(measurement.height)
  @bearings.push(measurement.bearing)
  @slopes.push(measurement.slope)
  @aspects.push(measurement.aspect)
}

pub fn Columns.extend(edit self, more: Columns) {
  @distances.extend(more.distances)
  @heights.extend(more.heights)
  @bearings.extend(more.bearings)
  @slopes.extend(more.slopes)
  @aspects.extend(more.aspects)
}

fn Columns.reverse(edit self) {
  @distances.reverse()
  @heights.reverse()
  @bearings.reverse()
  @slopes.reverse()
  @aspects.reverse()
}

pub type Survey { pub readonly columns: Columns }
  claim @columns.distances.size >= 2
  claim every i in 1..@columns.distances.size { @columns.distances[i - 1] < @columns.distances[i] }
  claim @columns.distances.is_sorted()

pub type SurveyError = too_short | out_of_order(before: Distance, after: Distance)

pub SurveyError is Shown {
  fn text(self) -> Text {
    match self {
      :too_short => "a survey needs at least two measurements"
      :out_of_order(before, after) =>
        "{meters(after)} m follows {meters(before)} m, but distances must all rise or all fall"
    }
  }
}

// The distances may fall, as they do if the surveyor walked back along the same markers.
pub fn Survey.new(take columns: Columns) -> Survey {
  if columns.distances.size < 2 { fail SurveyError.too_short }
  is_falling = columns.distances[0] > columns.distances[columns.distances.size - 1]
  if is_falling { columns.reverse() }
  for i in 1..columns.distances.size {
    (a, b) = (columns.distances[i - 1], columns.distances[i])
    if a >= b {
      fail if is_falling { SurveyError.out_of_order(b, a) } else { SurveyError.out_of_order(a, b) }
    }
  }

  Survey { columns }
}

pub fn Survey.size(self) -> Size { @columns.distances.size }
pub fn Survey.start(self) -> Distance { @columns.distances[0] }
pub fn Survey.end(self) -> Distance { @columns.distances[@size() - 1] }
pub fn Survey.covers(self, place: Int) -> Bool { @start() <= place <= @end() }

pub inline fn Survey.at(self, index: Int) -> Measurement {
  require 0 <= index < @size()

  Measurement {
    distance: @columns.distances[index],
    height: @columns.heights[index],
    bearing: @columns.bearings[index],
    slope: @columns.slopes[index],
    aspect: @columns.aspects[index],
  }
}

pub fn meters(centimeters: Int) -> Text { decimal.text(centimeters, 2) }
