// Judges and totals a block's worth of steps, 16 at a time.
import ./baselines { Baselines }
import ./plain_count { Kind, field, so_far }
import ./survey { Distance, RowCount, column_size, max_height }
import ./tread { Step, Thresholds, Totals, apart, climb_per_mm }
import ./window { Window }

// Neighboring steps, with an array for each field. Step `i` runs from distance `i` to the next.
pub type StepBlock {
  pub readonly distances: [Distance; column_size] = [0; column_size],
  baselines: Baselines = Baselines(),
  climbs: [u32; column_size] = [0; column_size],
  are_steep: [Bool; column_size] = [false; column_size],
  are_on_fall_line: [Bool; column_size] = [false; column_size],
  pub readonly size: RowCount = 0,
}

pub fn StepBlock.new() -> StepBlock { StepBlock {} }

inline fn StepBlock.run_cm(self, index: RowCount) -> u32 {
  apart(@distances[index], @distances[index + 1])
}

inline fn StepBlock.reaches_others(self, index: RowCount) -> Bool {
  @baselines.lengths[index] > @run_cm(index)
}

pub inline fn StepBlock.at(self, index: RowCount) -> Step {
  Step {
    from: @distances[index],
    to: @distances[index + 1],
    climb_units: @climbs[index],
    unit: if @reaches_others(index) { :hundredth } else { :millimeter },
    is_steep: @are_steep[index],
    is_on_fall_line: @are_on_fall_line[index],
  }
}

pub spec fn StepBlock.steps(self) -> [Step] {
  opaque

  claim result.size == @size
  claim every index in 0..@size { result[index] == @at(index) }

  range_list(0, @size).map(index => @at(index))
}

// No rise makes a step steep if it's this long.
inline fn too_long_cm(thresholds: Thresholds) -> u32 {
  20 * max_height / u32(thresholds.steep_grade) + 1
}

// Judges a longer step as if it were `too_long`, which keeps the product within a 32-bit lane.
inline fn is_steep(
  rise_mm: tread.Rise,
  run_cm: u32,
  thresholds: Thresholds,
  too_long: u32,
) -> Bool {
  require too_long == too_long_cm(thresholds)
  claim result == tread.is_steep(rise_mm, run_cm, thresholds)

  10 * rise_mm > min(run_cm, too_long) * u32(thresholds.steep_grade)
}

// Fills the block with the `count` steps from row `first` of the window on.
pub simd fn StepBlock.judge(
  edit self,
  window: Window,
  first: Size,
  count: RowCount,
  thresholds: Thresholds,
) {
  require first + count < window.size()
  claim @steps() == plain_count.steps(window.rows(), thresholds)[first..first + count]

  end = first + count + 1
  @size = count
  @distances[..count + 1].copy_from(window.distances[first..end])

  @baselines.find(window, first, count, thresholds.grade_over)
  too_long = too_long_cm(thresholds)
  for i in 0..count {
    (rise_mm, length_cm) = (@baselines.rises[i], @baselines.lengths[i])
    @are_steep[i] = is_steep(rise_mm, length_cm, thresholds, too_long)
    @climbs[i] = if @reaches_others(i) {
      u32((climb_per_mm * Int(@run_cm(i)) * rise_mm).ceil_div(length_cm))
    } else {
      rise_mm
    }
  }

  (bearings, aspects) = (window.bearings[first..end], window.aspects[first..end])
  slopes = window.slopes[first..end]
  for i in 0..count {
    (a, b) = (tread.skew(bearings[i], aspects[i]), tread.skew(bearings[i + 1], aspects[i + 1]))
    @are_on_fall_line[i] =
      tread.is_aligned(a, b, thresholds) & tread.is_sloped(slopes[i], slopes[i + 1])
  }
}

// Totals the steps from `start` up to `end`.
pub simd fn StepBlock.total(self, start: RowCount, end: RowCount) -> Totals {
  require start <= end <= @size
  claim every kind: Kind {
    field(result, kind) == so_far(@steps(), end, kind) - so_far(@steps(), start, kind)
  }

  var climb = 0, steep_cm = 0, fall_line_cm = 0, worn_cm = 0
  for i in start..end {
    invariant climb == so_far(@steps(), i, :climb) - so_far(@steps(), start, :climb)
    invariant steep_cm == so_far(@steps(), i, :steep) - so_far(@steps(), start, :steep)
    invariant fall_line_cm == so_far(@steps(), i, :fall_line) - so_far(@steps(), start, :fall_line)
    invariant worn_cm == so_far(@steps(), i, :worn) - so_far(@steps(), start, :worn)

    whole = @at(i).totals()
    climb += whole.climb
    steep_cm += whole.steep_cm
    fall_line_cm += whole.fall_line_cm
    worn_cm += whole.worn_cm
  }

  Totals { climb, steep_cm, fall_line_cm, worn_cm }
}
