// What a total means, for proofs: visit every step of the trail, and add the part of it that lies
// between two places. None of this is compiled.
part proofs/plain_count

import ./survey { Measurement, Way, runs }
import ./tread { ClimbUnit, GradeLength, Step, Thresholds, Totals }

pub type Kind = climb | steep | fall_line | worn

pub spec fn field(totals: Totals, kind: Kind) -> Int {
  match kind {
    :climb => totals.climb
    :steep => totals.steep_cm
    :fall_line => totals.fall_line_cm
    :worn => totals.worn_cm
  }
}

pub spec data Query { kind: Kind, from: Int, to: Int }

spec fn turn_to_fall_line(at: Measurement) -> Int {
  turn = (Int(at.bearing) - at.aspect).abs()
  min(turn, min((turn - 1800).abs(), 3600 - turn))
}

// Whether measurement `other` is within half the length of the midpoint of the step from `row`.
pub spec fn is_in_reach(trail: [Measurement], row: Int, other: Int, over: GradeLength) -> Bool {
  0 <= row < trail.size - 1
    and 0 <= other < trail.size
    and (2 * Int(trail[other].distance) - trail[row].distance - trail[row + 1].distance).abs()
      <= 100 * over
}

// These two are the outermost of a step's own measurements and those in its reach.
pub spec fn first_in_reach(trail: [Measurement], row: Int, over: GradeLength) -> Int {
  opaque

  claim result == row or (result < row and is_in_reach(trail, row, result, over))
  claim every other in 0..result { not is_in_reach(trail, row, other, over) }

  range_list(0, row).first_where(other => is_in_reach(trail, row, other, over)) else row
}

pub spec fn last_in_reach(trail: [Measurement], row: Int, over: GradeLength) -> Int {
  opaque

  claim result == row + 1 or (result > row + 1 and is_in_reach(trail, row, result, over))
  claim every other in result + 1..trail.size { not is_in_reach(trail, row, other, over) }

  later = range_list(row + 2, trail.size)
  prove every other in row + 2..trail.size { later[other - row - 2] == other }
  later.last_where(other => is_in_reach(trail, row, other, over)) else (row + 1)
}

// The step from measurement `row` to the next.
pub spec fn step_at(trail: [Measurement], row: Int, thresholds: Thresholds) -> Step {
  opaque

  require 0 <= row < trail.size - 1
  claim result.from == trail[row].distance and result.to == trail[row + 1].distance

  (a, b) = (trail[row], trail[row + 1])
  run = (Int(b.distance) - a.distance).abs()
  first = trail[first_in_reach(trail, row, thresholds.grade_over)]
  last = trail[last_in_reach(trail, row, thresholds.grade_over)]
  rise = (Int(last.height) - first.height).abs()
  length = (Int(last.distance) - first.distance).abs()
  reaches_others = length > run  // No two measurements are at one distance.
  Step {
    from: a.distance,
    to: b.distance,
    climb_units: u32(if reaches_others { (100 * run * rise).ceil_div(length) } else { rise }),
    unit: if reaches_others { :hundredth } else { :millimeter },
    is_steep: 10 * rise > length * thresholds.steep_grade,
    is_on_fall_line: Int(a.slope) + b.slope >= 100
      and turn_to_fall_line(a) + turn_to_fall_line(b) <= 20 * thresholds.fall_line_angle,
  }
}

pub spec fn steps(trail: [Measurement], thresholds: Thresholds) -> [Step] {
  opaque

  claim result.size == max(trail.size - 1, 0)
  claim every row in 0..result.size { result[row] == step_at(trail, row, thresholds) }

  range_list(0, max(trail.size - 1, 0)).map(row => step_at(trail, row, thresholds))
}

pub spec fn in_hundredths(climb: Int, unit: ClimbUnit) -> Int {
  if unit is :millimeter { 100 * climb } else { climb }
}

// What `inside` centimeters of a step count for.
pub spec fn part(step: Step, inside: Int, kind: Kind) -> Int {
  opaque

  claim result >= 0

  run = (Int(step.to) - step.from).abs()
  if not (0 <= inside <= run) { return 0 }
  climb = if inside == run { step.climb_units } else { (step.climb_units * inside).ceil_div(run) }
  match kind {
    :climb => in_hundredths(climb, step.unit)
    :steep => if step.is_steep { inside } else { 0 }
    :fall_line => if step.is_on_fall_line { inside } else { 0 }
    :worn => if step.is_steep or step.is_on_fall_line { inside } else { 0 }
  }
}

pub spec fn share(step: Step, query: Query) -> Int {
  (low, high) = (Int(min(step.from, step.to)), Int(max(step.from, step.to)))
  inside = min(high, query.to) - max(low, query.from)
  if inside <= 0 { 0 } else { part(step, inside, query.kind) }
}

// The count over the first `end` steps.
pub spec fn up_to(trail: [Step], end: Int, query: Query) -> Int {
  decreases end
  claim result >= 0

  if end <= 0 or end > trail.size { return 0 }
  up_to(trail, end - 1, query) + share(trail[end - 1], query)
}

pub spec fn total(trail: [Step], query: Query) -> Int { up_to(trail, trail.size, query) }

// The count over the whole of each of the first `end` steps.
pub spec fn so_far(trail: [Step], end: Int, kind: Kind) -> Int {
  decreases end
  claim result >= 0

  if end <= 0 or end > trail.size { return 0 }
  so_far(trail, end - 1, kind) + whole(trail[end - 1], kind)
}

pub spec fn whole(step: Step, kind: Kind) -> Int {
  opaque

  claim result >= 0

  part(step, (Int(step.to) - step.from).abs(), kind)
}

pub spec fn is_so_far(totals: Totals, trail: [Step], end: Int) -> Bool {
  every kind: Kind { field(totals, kind) == so_far(trail, end, kind) }
}
