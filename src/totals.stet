// Totals the steps of a block, 16 at a time.
part proofs/totals

import ./plain_count { Kind, field, so_far, whole }
import ./survey {
  Block, Measurement, RowCount, Way, block_rows, column_size, lanes, max_height, runs,
}
import ./tread { Skew, Thresholds, Totals }

// Each lane keeps its own running total, and item `i + lanes` is its total after step `i`. So the
// `lanes` items from `i` on add up to all of the steps before measurement `i`.
type Sums = [u32; column_size]

pub type RunningTotals {
  climb_mm: Sums = [0; column_size],
  steep_cm: Sums = [0; column_size],
  fall_line_cm: Sums = [0; column_size],
  worn_cm: Sums = [0; column_size],
  skews: [Skew; column_size] = [0; column_size],
}
  claim every k in 0..lanes {
    @climb_mm[k] == 0 and @steep_cm[k] == 0 and @fall_line_cm[k] == 0 and @worn_cm[k] == 0
  }

// Whether these are the plain count's totals, up to each of the rows.
pub spec fn RunningTotals.are_of(self, rows: [Measurement], thresholds: Thresholds) -> Bool {
  rows.size <= block_rows and every row in 0..rows.size {
    every kind: Kind {
      window(@sums(kind), row) == so_far(rows, row, kind, thresholds)
    }
  }
}

pub fn RunningTotals.new() -> RunningTotals { RunningTotals {} }

// No rise makes a step steep if it's this long.
inline fn too_long_cm(thresholds: Thresholds) -> u32 {
  20 * max_height / u32(thresholds.steep_grade) + 1
}

// Judges a longer step as if it were `too_long`, which keeps the product within a 32-bit lane.
inline fn is_steep(a: Measurement, b: Measurement, thresholds: Thresholds, too_long: u32) -> Bool {
  require too_long == too_long_cm(thresholds)
  claim result == tread.is_steep(a, b, thresholds)

  10 * tread.rise_mm(a, b) > min(tread.run_cm(a, b), too_long) * u32(thresholds.steep_grade)
}

// The block's distances have to all rise or all fall. Then no sum that's used wraps: a length is no
// more than the trail's, which fits in a u32, and a lane's climb is 32 rises of under 2^25.
pub simd fn RunningTotals.count(edit self, block: Block, thresholds: Thresholds) {
  claim if runs(block.rows(), :rising) or runs(block.rows(), :falling) {
    @are_of(block.rows(), thresholds)
  }

  // Each measurement ends two steps, so its skew is worked out once for both.
  for row in 0..block_rows { @skews[row] = tread.skew(block.at(row)) }

  too_long = too_long_cm(thresholds)
  var climb_mm = [u32(0); lanes], steep_cm = [u32(0); lanes]
  var fall_line_cm = [u32(0); lanes], worn_cm = [u32(0); lanes]
  for first in 0..block.size - 1 by lanes {
    // All four sums have the steps before `first`.
    invariant adds_steps(@climb_mm, block, first, :climb, thresholds)
    invariant adds_steps(@steep_cm, block, first, :steep, thresholds)
    invariant adds_steps(@fall_line_cm, block, first, :fall_line, thresholds)
    invariant adds_steps(@worn_cm, block, first, :worn, thresholds)

    for k in 0..lanes {
      invariant has_stepped(climb_mm, @climb_mm, block, first, k, :climb, thresholds)
      invariant has_stepped(steep_cm, @steep_cm, block, first, k, :steep, thresholds)
      invariant has_stepped(fall_line_cm, @fall_line_cm, block, first, k, :fall_line, thresholds)
      invariant has_stepped(worn_cm, @worn_cm, block, first, k, :worn, thresholds)

      (a, b) = (block.at(first + k), block.at(first + k + 1))
      proof plain_count.whole_step_is_plain(a, b, thresholds)
      run_cm = tread.run_cm(a, b)
      steep = if is_steep(a, b, thresholds, too_long) { run_cm } else { 0 }
      is_aligned = tread.is_aligned(@skews[first + k], @skews[first + k + 1], thresholds)
      fall_line = if is_aligned & tread.is_sloped(a, b) { run_cm } else { 0 }

      climb_mm[k] = climb_mm[k] +% tread.rise_mm(a, b)
      steep_cm[k] = steep_cm[k] +% steep
      fall_line_cm[k] = fall_line_cm[k] +% fall_line
      worn_cm[k] = worn_cm[k] +% max(steep, fall_line)
    }

    for k in 0..lanes { @climb_mm[first + lanes + k] = climb_mm[k] }
    for k in 0..lanes { @steep_cm[first + lanes + k] = steep_cm[k] }
    for k in 0..lanes { @fall_line_cm[first + lanes + k] = fall_line_cm[k] }
    for k in 0..lanes { @worn_cm[first + lanes + k] = worn_cm[k] }
  }

  proof nothing_wraps(@climb_mm, block, :climb, thresholds)
  proof nothing_wraps(@steep_cm, block, :steep, thresholds)
  proof nothing_wraps(@fall_line_cm, block, :fall_line, thresholds)
  proof nothing_wraps(@worn_cm, block, :worn, thresholds)
}

inline fn across_lanes(sums: Sums, row: RowCount) -> Int {
  claim result == window(sums, row)

  var total = 0
  for k in 0..lanes { total += sums[row + k] }

  total
}

// Totals the steps before measurement `row` of the block that was last counted.
pub simd fn RunningTotals.before(self, row: RowCount) -> Totals {
  claim every kind: Kind { field(result, kind) == window(@sums(kind), row) }

  Totals {
    climb_mm: across_lanes(@climb_mm, row),
    steep_cm: across_lanes(@steep_cm, row),
    fall_line_cm: across_lanes(@fall_line_cm, row),
    worn_cm: across_lanes(@worn_cm, row),
  }
}
