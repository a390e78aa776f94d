// Totals the steps of a block, 16 at a time.
import ./survey { Block, Measurement, RowCount, block_rows, column_size, lanes, max_height }
import ./tread { Skew, Thresholds, Totals }

// Each lane keeps its own running total, and item `i + lanes` is its total after step `i`. So the
// `lanes` items from `i` on add up to all of the steps before measurement `i`.
type Sums = [u32; column_size]

pub type RunningTotals {
  climb_mm: Sums = [0; column_size],
  steep_cm: Sums = [0; column_size],
  fall_line_cm: Sums = [0; column_size],
  worn_cm: Sums = [0; column_size],
  skews: [Skew; column_size] = [0; column_size],
}

pub fn RunningTotals.new() -> RunningTotals { RunningTotals {} }

// No rise makes a step steep if it's this long.
inline fn too_long_cm(thresholds: Thresholds) -> u32 {
  20 * max_height / u32(thresholds.steep_grade) + 1
}

// Judges a longer step as if it were `too_long`, which keeps the product within a 32-bit lane.
inline fn is_steep(a: Measurement, b: Measurement, thresholds: Thresholds, too_long: u32) -> Bool {
  require too_long == too_long_cm(thresholds)
  claim result == tread.is_steep(a, b, thresholds)

  10 * tread.rise_mm(a, b) > min(tread.run_cm(a, b), too_long) * u32(thresholds.steep_grade)
}

// The block's distances have to all rise or all fall. Then no sum that's used wraps: a length is no
// more than the trail's, which fits in a u32, and a lane's climb is 32 rises of under 2^25.
pub simd fn RunningTotals.count(edit self, block: Block, thresholds: Thresholds) {
  // Each measurement ends two steps, so its skew is worked out once for both.
  for row in 0..block_rows { @skews[row] = tread.skew(block.at(row)) }

  too_long = too_long_cm(thresholds)
  var climb_mm = [u32(0); lanes], steep_cm = [u32(0); lanes]
  var fall_line_cm = [u32(0); lanes], worn_cm = [u32(0); lanes]
  for first in 0..block.size - 1 by lanes {
    for k in 0..lanes {
      (a, b) = (block.at(first + k), block.at(first + k + 1))
      run_cm = tread.run_cm(a, b)
      steep = if is_steep(a, b, thresholds, too_long) { run_cm } else { 0 }
      is_aligned = tread.is_aligned(@skews[first + k], @skews[first + k + 1], thresholds)
      fall_line = if is_aligned & tread.is_sloped(a, b) { run_cm } else { 0 }
      climb_mm[k] = climb_mm[k] +% tread.rise_mm(a, b)
      steep_cm[k] = steep_cm[k] +% steep
      fall_line_cm[k] = fall_line_cm[k] +% fall_line
      worn_cm[k] = worn_cm[k] +% max(steep, fall_line)
    }

    for k in 0..lanes { @climb_mm[first + lanes + k] = climb_mm[k] }
    for k in 0..lanes { @steep_cm[first + lanes + k] = steep_cm[k] }
    for k in 0..lanes { @fall_line_cm[first + lanes + k] = fall_line_cm[k] }
    for k in 0..lanes { @worn_cm[first + lanes + k] = worn_cm[k] }
  }
}

inline fn across_lanes(sums: Sums, row: RowCount) -> Int {
  var total = 0
  for k in 0..lanes { total += sums[row + k] }
  total
}

// Totals the steps before measurement `row` of the block that was last counted.
pub simd fn RunningTotals.before(self, row: RowCount) -> Totals {
  Totals {
    climb_mm: across_lanes(@climb_mm, row),
    steep_cm: across_lanes(@steep_cm, row),
    fall_line_cm: across_lanes(@fall_line_cm, row),
    worn_cm: across_lanes(@worn_cm, row),
  }
}
