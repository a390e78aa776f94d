// Why going out a row at a time finds the outermost measurement in a step's reach.
part of baselines

// How many rows the step from `row` reaches, beyond its own end on this side.
spec fn Side.reach(self, rows: [Measurement], row: Int, over: GradeLength) -> Int {
  opaque

  claim if 0 <= row < rows.size - 1 {
    0 <= result <= if self is :behind { row } else { rows.size - 2 - row }
  }

  match self {
    :behind => row - first_in_reach(rows, row, over)
    :ahead => last_in_reach(rows, row, over) - row - 1
  }
}

// The measurement that's this far out.
spec fn Side.at(self, rows: [Measurement], row: Int, out: Int) -> Measurement? {
  rows.get(if self is :behind { row - out } else { row + 1 + out })
}

spec fn Points.has(self, lane: Int, measurement: Measurement?) -> Bool {
  0 <= lane < lanes
    and measurement is some(at)
    and @distances[lane] == at.distance
    and @heights[lane] == at.height
}

spec fn Group.is_right(self, window: Window) -> Bool {
  are_ordered(window.rows()) and @row + lanes < window.size() and every k in 0..lanes {
    @overhangs[k]
      == overhang_cm(apart(window.distances[@row + k], window.distances[@row + k + 1]), @over)
  }
}

// Whether a lane has its step's outermost measurement, of those that are at most this far out.
spec fn Group.has_end(
  self,
  points: Points,
  lane: Int,
  window: Window,
  side: Side,
  out: Int,
) -> Bool {
  (rows, row) = (window.rows(), @row + lane)
  points.has(lane, side.at(rows, row, min(out, side.reach(rows, row, @over))))
}

// A measurement is within the overhang just if it's no farther out than the outermost in reach.
proof fn overhang_is_reach(rows: [Measurement], row: Int, side: Side, out: Int, over: GradeLength) {
  require are_ordered(rows), 0 <= row < rows.size - 1
  claim if out >= 0
      and side.at(rows, row, 0) is some(own)
      and side.at(rows, row, out) is some(other) {
    overhang = overhang_cm(apart(rows[row].distance, rows[row + 1].distance), over)
    (apart(other.distance, own.distance) <= overhang) == (out <= side.reach(rows, row, over))
  }

  way = if runs(rows, :rising) { Way.rising } else { Way.falling }
  if side is :behind {
    survey.runs_between(rows, way, first_in_reach(rows, row, over), row - out)
    survey.runs_between(rows, way, row - out, row)
  } else {
    survey.runs_between(rows, way, row + 1, row + 1 + out)
    survey.runs_between(rows, way, row + 1 + out, last_in_reach(rows, row, over))
  }
}

proof fn lanes_reach(group: Group, window: Window, side: Side, out: Size) {
  spec own = side.row(group.row, 0)
  spec other = side.row(group.row, out)
  claim every k in 0..lanes {
    if group.is_right(window) and 0 <= other <= window.size() - lanes {
      (apart(window.distances[other + k], window.distances[own + k]) <= group.overhangs[k])
        == (out <= side.reach(window.rows(), group.row + k, group.over))
    }
  } by {
    overhang_is_reach(window.rows(), group.row + k, side, out, group.over)
  }
}
