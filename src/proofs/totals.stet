// Why the lanes' running totals add up to the plain count.
part of totals

spec fn RunningTotals.sums(self, kind: Kind) -> Sums {
  match kind {
    :climb => @climb_mm
    :steep => @steep_cm
    :fall_line => @fall_line_cm
    :worn => @worn_cm
  }
}

spec fn window(sums: Sums, row: Int) -> Int {
  opaque

  require 0 <= row <= block_rows

  sums[row..row + lanes].sum()
}

spec fn step(block: Block, row: Int, kind: Kind, thresholds: Thresholds) -> Int {
  if 0 <= row < column_size - 1 {
    whole(block.at(row), block.at(row + 1), kind, thresholds)
  } else {
    0
  }
}

// Whether `after` is `before` plus the step from `row`, unless that would wrap. The step from a
// block's last row leads nowhere, so it may add anything.
spec fn is_sum(after: Int, before: Int, row: Int, more: Int) -> Bool {
  after == before + more or before + more >= 1 << 32 or row + 1 >= block_rows
}

// Whether each of the steps before `end` has been added to its lane.
spec fn adds_steps(sums: Sums, block: Block, end: Int, kind: Kind, thresholds: Thresholds) -> Bool {
  every i in 0..min(end + lanes, column_size) {
    if i < lanes {
      sums[i] == 0
    } else {
      is_sum(sums[i], sums[i - lanes], i - lanes, step(block, i - lanes, kind, thresholds))
    }
  }
}

// Whether just the first `done` lanes have taken their steps from row `first` on.
spec fn has_stepped(
  totals: [u32; lanes],
  sums: Sums,
  block: Block,
  first: Int,
  done: Int,
  kind: Kind,
  thresholds: Thresholds,
) -> Bool {
  0 <= first <= block_rows and every k in 0..lanes {
    if k < done {
      is_sum(totals[k], sums[first + k], first + k, step(block, first + k, kind, thresholds))
    } else {
      totals[k] == sums[first + k]
    }
  }
}

// A lane's length is no more than that of the trail so far, and its climb is one rise in `lanes`.
proof fn nothing_wraps_before(
  sums: Sums,
  block: Block,
  way: Way,
  row: Int,
  kind: Kind,
  thresholds: Thresholds,
) {
  require 0 <= row < block.size, runs(block.rows(), way)
  require adds_steps(sums, block, block.size - 1, kind, thresholds)
  decreases row
  claim window(sums, row) == so_far(block.rows(), row, kind, thresholds)
  claim if kind is :climb {
    every i in 0..row + lanes { lanes * Int(sums[i]) <= 2 * max_height * i }
  } else {
    window(sums, row) <= way.gap(block.distances[0], block.distances[row])
  }

  if row > 0 {
    nothing_wraps_before(sums, block, way, row - 1, kind, thresholds)
  }
}

proof fn nothing_wraps(sums: Sums, block: Block, kind: Kind, thresholds: Thresholds) {
  require adds_steps(sums, block, block.size - 1, kind, thresholds)
  claim if runs(block.rows(), :rising) or runs(block.rows(), :falling) {
    every row in 0..block.size {
      window(sums, row) == so_far(block.rows(), row, kind, thresholds)
    }
  }

  way = if runs(block.rows(), :rising) { Way.rising } else { Way.falling }
  if runs(block.rows(), way) {
    prove every row in 0..block.size {
      window(sums, row) == so_far(block.rows(), row, kind, thresholds)
    } by {
      nothing_wraps_before(sums, block, way, row, kind, thresholds)
    }
  }
}
