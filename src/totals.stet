// Judges and totals a block's worth of steps, 16 at a time.
part proofs/totals

import masks
import cpu/simd512
import ./baselines { Baseline, Baselines }
import ./plain_count { Kind, field, follow, so_far }
import ./survey { Distance, Measurement, RowCount, Way, column_size, lanes, max_height }
import ./tread { Step, Thresholds, Totals, apart, climb_per_mm }
import ./window { Window }

// Neighboring steps, with an array for each field. Step `i` runs from distance `i` to the next.
pub type StepBlock {
  pub readonly distances: [Distance; column_size] = [0; column_size],
  baselines: Baselines = Baselines(),
  climbs: [u32; column_size] = [0; column_size],
  are_steep: [Bool; column_size] = [false; column_size],
  are_on_fall_line: [Bool; column_size] = [false; column_size],
  pub readonly size: RowCount = 0,
}

pub fn StepBlock.new() -> StepBlock { StepBlock {} }

inline fn StepBlock.run_cm(self, index: Int) -> u32 {
  apart(@distances[index], @distances[index + 1])
}

inline fn StepBlock.reaches_others(self, index: Int) -> Bool {
  @baselines.lengths[index] > @run_cm(index)
}

pub inline fn StepBlock.at(self, index: RowCount) -> Step {
  Step {
    from: @distances[index],
    to: @distances[index + 1],
    climb_units: @climbs[index],
    unit: if @reaches_others(index) { :hundredth } else { :millimeter },
    is_steep: @are_steep[index],
    is_on_fall_line: @are_on_fall_line[index],
  }
}

pub spec fn StepBlock.steps(self) -> [Step] {
  opaque

  claim result.size == @size
  claim every index in 0..@size { result[index] == @at(index) }

  range_list(0, @size).map(index => @at(index))
}

// No rise makes a step steep if it's this long.
inline fn too_long_cm(thresholds: Thresholds) -> u32 {
  20 * max_height / u32(thresholds.steep_grade) + 1
}

// Judges a longer step as if it were `too_long`, which keeps the product within a 32-bit lane.
inline fn is_steep(
  rise_mm: tread.Rise,
  run_cm: u32,
  thresholds: Thresholds,
  too_long: u32,
) -> Bool {
  require too_long == too_long_cm(thresholds)
  claim result == tread.is_steep(rise_mm, run_cm, thresholds)

  10 * rise_mm > min(run_cm, too_long) * u32(thresholds.steep_grade)
}

// A step's climb, in its own unit.
inline fn StepBlock.climb_units(self, index: Int) -> u32 {
  claim result == climb_of(@run_cm(index), @baselines.at(index))

  baseline = @baselines.at(index)
  if not @reaches_others(index) { return baseline.rise_mm }
  u32((climb_per_mm * Int(@run_cm(index)) * baseline.rise_mm).ceil_div(baseline.length_cm))
}

// Within these limits, a climb can be checked in a 32-bit lane.
const max_quick_rise = 20_000
const max_quick_length = 2000

// Vectors can't divide whole numbers. So this divides floats, and checks the answers by
// multiplying.
inline fn StepBlock.find_climbs(edit self, start: RowCount) {
  claim identical(self, StepBlock { ..old self, climbs: @climbs })
  claim every i in 0..start { @climbs[i] == (old self).climbs[i] }
  claim every i in start..min(start + lanes, @size) {
    @climbs[i] == climb_of(@run_cm(i), @baselines.at(i))
  }

  var climbs = [u32(0); lanes], misses = [u32(0); lanes]
  for k in 0..lanes {
    invariant every i in start..start + k {
      misses[i - start] != 0 or climbs[i - start] == climb_of(@run_cm(i), @baselines.at(i))
    }

    (rise_mm, length_cm) = (@baselines.rises[start + k], @baselines.lengths[start + k])
    run_cm = @run_cm(start + k)
    product = climb_per_mm * min(rise_mm, max_quick_rise) * min(run_cm, max_quick_length)
    divisor = min(length_cm, max_quick_length)
    guess =
      u32((F32(product) / F32(divisor)).ceil().to_int_clamped(0, climb_per_mm * max_quick_rise))
    is_right = (rise_mm <= max_quick_rise)
      & (length_cm == divisor)
      & (guess * divisor >= product)
      & (guess * divisor -% product < divisor)
    proof if is_right and length_cm > run_cm {
      guess_is_right(guess, run_cm, @baselines.at(start + k))
    }

    climbs[k] = if length_cm > run_cm { guess } else { rise_mm }
    misses[k] = if (length_cm <= run_cm) | is_right { 0 } else { 1 }
  }

  for k in 0..lanes { @climbs[start + k] = climbs[k] }
  if masks.bitmask_x16(k => misses[k] != 0) != 0 {
    for i in start..min(start + lanes, @size) { @climbs[i] = @climb_units(i) }
  }
}

// Fills the block with the `count` steps from row `first` of the window on.
pub simd fn StepBlock.judge(
  edit self,
  window: Window,
  first: Size,
  count: RowCount,
  thresholds: Thresholds,
) {
  require first + count < window.size()
  claim if survey.are_ordered(window.rows()) {
    @steps() == plain_count.steps(window.rows(), thresholds)[first..first + count]
  }

  end = first + count + 1
  @size = count
  @distances[..count + 1].copy_from(window.distances[first..end])

  @baselines.find(window, first, count, thresholds.grade_over)
  too_long = too_long_cm(thresholds)
  for i in 0..count {
    (rise_mm, length_cm) = (@baselines.rises[i], @baselines.lengths[i])
    @are_steep[i] = is_steep(rise_mm, length_cm, thresholds, too_long)
  }

  for start in 0..count by lanes {
    invariant every i in 0..min(start, count) {
      @climbs[i] == climb_of(@run_cm(i), @baselines.at(i))
    }

    @find_climbs(start)
  }

  (bearings, aspects) = (window.bearings[first..end], window.aspects[first..end])
  slopes = window.slopes[first..end]
  for i in 0..count {
    (a, b) = (tread.skew(bearings[i], aspects[i]), tread.skew(bearings[i + 1], aspects[i + 1]))
    @are_on_fall_line[i] =
      tread.is_aligned(a, b, thresholds) & tread.is_sloped(slopes[i], slopes[i + 1])
  }

  prove every i in 0..count {
    if survey.are_ordered(window.rows()) {
      @at(i) == plain_count.step_at(window.rows(), first + i, thresholds)
    }
  } by {
    step_is_plain(@at(i), @baselines.at(i), window.rows(), first + i, thresholds)
  }
}

// Totals the steps from `start` up to `end`. If they all go one way, no sum wraps, since a length
// is no more than the trail's, which fits in a u32.
pub simd fn StepBlock.total(self, start: RowCount, end: RowCount) -> Totals {
  spec way = if @distances[0] < @distances[1] { Way.rising } else { Way.falling }
  spec go_one_way = follow(@steps(), way)

  require start <= end <= @size

  claim if go_one_way {
    every kind: Kind { field(result, kind) == @count(start, end, kind) }
  }

  simd512.enable()
  var climb = 0, steep_cm: u32 = 0, fall_line_cm: u32 = 0, worn_cm: u32 = 0
  for i in start..end {
    invariant climb == @count(start, i, :climb)
    invariant if go_one_way {
      max(steep_cm, fall_line_cm) <= worn_cm <= way.gap(@distances[start], @distances[i])
        and steep_cm == @count(start, i, :steep)
        and fall_line_cm == @count(start, i, :fall_line)
        and worn_cm == @count(start, i, :worn)
    }

    run_cm = @run_cm(i)
    steep = if @are_steep[i] { run_cm } else { 0 }
    fall_line = if @are_on_fall_line[i] { run_cm } else { 0 }
    unit: u32 = if @reaches_others(i) { 1 } else { climb_per_mm }

    climb += Int(u64(@climbs[i]) * u64(unit))
    steep_cm = steep_cm +% steep
    fall_line_cm = fall_line_cm +% fall_line
    worn_cm = worn_cm +% max(steep, fall_line)
  }

  Totals { climb, steep_cm, fall_line_cm, worn_cm }
}

pub spec fn StepBlock.count(self, start: Int, end: Int, kind: Kind) -> Int {
  so_far(@steps(), end, kind) - so_far(@steps(), start, kind)
}
