// Finds each step's baseline, which runs between the two measurements that its grade is taken from.
part proofs/baselines

import masks
import ./plain_count { first_in_reach, last_in_reach }
import ./survey {
  Distance, Height, Measurement, RowCount, Way, are_ordered, column_size, lanes, runs,
}
import ./tread { GradeLength, Rise, apart }
import ./window { Window }

pub data Baseline { rise_mm: Rise, length_cm: u32 }

pub spec fn Baseline.is_of(self, rows: [Measurement], row: Int, over: GradeLength) -> Bool {
  opaque

  if not (0 <= row < rows.size - 1) { return false }
  (first, last) = (rows[first_in_reach(rows, row, over)], rows[last_in_reach(rows, row, over)])
  @rise_mm == (Int(last.height) - first.height).abs()
    and @length_cm == (Int(last.distance) - first.distance).abs()
}

// How far beyond either end of a step a measurement may be, and still be in reach.
inline fn overhang_cm(run_cm: u32, over: GradeLength) -> u32 {
  u32(100 * over).saturating_sub(run_cm) / 2
}

fn of_step(window: Window, row: Size, over: GradeLength) -> Baseline {
  claim if are_ordered(window.rows()) { result.is_of(window.rows(), row, over) }

  (from, to) = (window.distances[row], window.distances[row + 1])
  overhang = overhang_cm(apart(from, to), over)
  proof if are_ordered(window.rows()) {
    rows = window.rows()
    prove every i in 0..row {
      (apart(window.distances[i], from) > overhang) == (i < first_in_reach(rows, row, over))
    } by {
      overhang_is_reach(rows, row, :behind, row - i, over)
    }

    prove every i in row + 2..rows.size {
      (apart(window.distances[i], to) <= overhang) == (i <= last_in_reach(rows, row, over))
    } by {
      overhang_is_reach(rows, row, :ahead, i - row - 1, over)
    }
  }

  first = window.distances[..row].partition_point(at => apart(at, from) > overhang)
  last = row + 1 + window.distances[row + 2..].partition_point(at => apart(at, to) <= overhang)
  Baseline {
    rise_mm: tread.rise_mm(window.heights[first], window.heights[last]),
    length_cm: apart(window.distances[first], window.distances[last]),
  }
}

type Side = behind | ahead

// The row that's this far out from one end of the step from `row`.
inline fn Side.row(self, row: Size, out: Size) -> Int {
  if self is :behind { row - out } else { row + 1 + out }
}

// The steps from `row` on, one in each lane.
data Group { row: Size, overhangs: [u32; lanes], over: ProofOnly<GradeLength> }

// A measurement for each of those steps.
data Points { distances: [Distance; lanes], heights: [Height; lanes] }

inline fn Points.load(window: Window, row: Int) -> Points {
  claim every k in 0..lanes { result.has(k, window.rows().get(row + k)) }

  (distances, heights) = (window.distances[row..row + lanes], window.heights[row..row + lanes])
  var points = Points { distances: [0; lanes], heights: [0; lanes] }
  for k in 0..lanes { points.distances[k] = distances[k] }
  for k in 0..lanes { points.heights[k] = heights[k] }

  points
}

const all_lanes = 0xffff

// Returns a bit for each step that reaches this many rows out.
inline fn Group.reaching(self, window: Window, side: Side, out: Size) -> u16 {
  claim if @is_right(window) {
    every k in 0..lanes {
      if out <= side.reach(window.rows(), @row + k, @over) {
        result != 0
      } else {
        result != all_lanes
      }
    }
  }

  proof lanes_reach(self, window, side, out)
  own = window.distances[side.row(@row, 0)..][..lanes]
  others = window.distances[side.row(@row, out)..][..lanes]
  masks.bitmask_x16(k => apart(others[k], own[k]) <= @overhangs[k])
}

// Finds the outermost measurements on one side, unless that takes it past the window's edge. It
// starts from a row that all of the steps reach. `guess` is how far out that was for the group
// before.
inline fn Group.outermost(self, window: Window, side: Side, edit guess: Size) -> Points? {
  claim if @is_right(window) and result is some(found) {
    every k in 0..lanes { @has_end(found, k, window, side, window.size()) }
  }

  room = if side is :behind { @row } else { window.size() - lanes - 1 - @row }
  var out: Size = min(guess, room)
  while out > 0 and @reaching(window, side, out) != all_lanes { out -= 1 }

  guess = out
  var points = Points.load(window, side.row(@row, out))
  while out < room {
    invariant if @is_right(window) {
      every k in 0..lanes { @has_end(points, k, window, side, out) }
    }

    out += 1
    reaching = @reaching(window, side, out)
    if reaching == 0 { return points }
    if reaching == all_lanes { guess = out }
    (own, farther) =
      (Points.load(window, side.row(@row, 0)), Points.load(window, side.row(@row, out)))
    proof lanes_reach(self, window, side, out)
    for k in 0..lanes {
      reaches = apart(farther.distances[k], own.distances[k]) <= @overhangs[k]
      points.distances[k] = if reaches { farther.distances[k] } else { points.distances[k] }
      points.heights[k] = if reaches { farther.heights[k] } else { points.heights[k] }
    }
  }

  none
}

// The baselines of a block's worth of steps.
pub type Baselines {
  pub readonly rises: [Rise; column_size] = [0; column_size],
  pub readonly lengths: [u32; column_size] = [0; column_size],
  guess_behind: Size = 0,
  guess_ahead: Size = 0,
}

pub fn Baselines.new() -> Baselines { Baselines {} }

pub inline fn Baselines.at(self, index: Int) -> Baseline {
  require 0 <= index < column_size

  Baseline { rise_mm: @rises[index], length_cm: @lengths[index] }
}

// Whether it starts with those of the `count` steps from row `first` on, if the rows are in order.
pub spec fn Baselines.are_of(
  self,
  window: Window,
  first: Int,
  count: Int,
  over: GradeLength,
) -> Bool {
  count <= column_size
    and if are_ordered(window.rows()) {
      every i in 0..count { @at(i).is_of(window.rows(), first + i, over) }
    }
}

// Finds those of a group of steps, and puts them at `index`. It gives up near the window's edges.
inline fn Baselines.find_group(
  edit self,
  index: RowCount,
  window: Window,
  row: Size,
  over: GradeLength,
) -> Bool {
  claim if (old self).are_of(window, row - index, index, over) {
    @are_of(window, row - index, index + if result { lanes } else { 0 }, over)
  }

  if row + lanes >= window.size() { return false }
  distances = window.distances[row..row + lanes + 1]
  var group = Group { row, overhangs: [0; lanes], over: proof_only(over) }
  for k in 0..lanes {
    group.overhangs[k] = overhang_cm(apart(distances[k], distances[k + 1]), over)
  }

  first = group.outermost(window, :behind, edit @guess_behind) else return false
  last = group.outermost(window, :ahead, edit @guess_ahead) else return false
  for k in 0..lanes {
    @rises[index + k] = tread.rise_mm(first.heights[k], last.heights[k])
  }

  for k in 0..lanes {
    @lengths[index + k] = apart(first.distances[k], last.distances[k])
  }

  prove if are_ordered(window.rows()) {
    every i in index..index + lanes { @at(i).is_of(window.rows(), row - index + i, over) }
  } by {
    prove group.is_right(window)
  }

  true
}

// Finds those of the `count` steps from row `first` of the window on.
pub simd fn Baselines.find(
  edit self,
  window: Window,
  first: Size,
  count: RowCount,
  over: GradeLength,
) {
  require first + count < window.size()
  claim @are_of(window, first, count, over)

  spec var done = 0
  for start in 0..count by lanes {
    spec done += lanes
    if @find_group(start, window, first + start, over) { continue }
    for i in start..min(start + lanes, count) {
      invariant @are_of(window, first, i, over)

      found = of_step(window, first + i, over)
      (@rises[i], @lengths[i]) = (found.rise_mm, found.length_cm)
    }
  }
}
