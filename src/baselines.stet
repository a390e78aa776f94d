// Finds each step's baseline, which runs between the two measurements that its grade is taken from.
import ./plain_count { first_in_reach, last_in_reach }
import ./survey { Measurement, RowCount, Way, column_size, runs }
import ./tread { GradeLength, Rise, apart }
import ./window { Window }

pub data Baseline { rise_mm: Rise, length_cm: u32 }

pub spec fn Baseline.is_of(self, rows: [Measurement], row: Int, over: GradeLength) -> Bool {
  opaque

  if not (0 <= row < rows.size - 1) { return false }
  (first, last) = (rows[first_in_reach(rows, row, over)], rows[last_in_reach(rows, row, over)])
  @rise_mm == (Int(last.height) - first.height).abs()
    and @length_cm == (Int(last.distance) - first.distance).abs()
}

// How far beyond either end of a step a measurement may be, and still be in reach.
inline fn overhang_cm(run_cm: u32, over: GradeLength) -> u32 {
  u32(100 * over).saturating_sub(run_cm) / 2
}

fn of_step(window: Window, row: Size, over: GradeLength) -> Baseline {
  claim every way: Way {
    if runs(window.rows(), way) { result.is_of(window.rows(), row, over) }
  }

  (from, to) = (window.distances[row], window.distances[row + 1])
  overhang = overhang_cm(apart(from, to), over)
  first = window.distances[..row].partition_point(at => apart(at, from) > overhang)
  last = row + 1 + window.distances[row + 2..].partition_point(at => apart(at, to) <= overhang)
  Baseline {
    rise_mm: tread.rise_mm(window.heights[first], window.heights[last]),
    length_cm: apart(window.distances[first], window.distances[last]),
  }
}

// The baselines of a block's worth of steps.
pub data Baselines {
  rises: [Rise; column_size] = [0; column_size],
  lengths: [u32; column_size] = [0; column_size],
}

pub inline fn Baselines.at(self, index: Int) -> Baseline {
  require 0 <= index < column_size

  Baseline { rise_mm: @rises[index], length_cm: @lengths[index] }
}

// Finds those of the `count` steps from row `first` of the window on.
pub fn Baselines.find(edit self, window: Window, first: Size, count: RowCount, over: GradeLength) {
  claim every way: Way {
    if runs(window.rows(), way) {
      every i in 0..count { @at(i).is_of(window.rows(), first + i, over) }
    }
  }

  for i in 0..count {
    found = of_step(window, first + i, over)
    (@rises[i], @lengths[i]) = (found.rise_mm, found.length_cm)
  }
}
