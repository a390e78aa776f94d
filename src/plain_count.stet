// What a total means, for proofs: visit every step of the trail, and add the part of it that lies
// between two places. None of this is compiled.
part proofs/plain_count

import ./survey { Measurement, Way, max_height, runs }
import ./tread { Thresholds, Totals }

pub type Kind = climb | steep | fall_line | worn

pub spec fn field(totals: Totals, kind: Kind) -> Int {
  match kind {
    :climb => totals.climb_mm
    :steep => totals.steep_cm
    :fall_line => totals.fall_line_cm
    :worn => totals.worn_cm
  }
}

pub spec data Query { kind: Kind, from: Int, to: Int, thresholds: Thresholds }

spec fn turn_to_fall_line(at: Measurement) -> Int {
  turn = (Int(at.bearing) - at.aspect).abs()
  min(turn, min((turn - 1800).abs(), 3600 - turn))
}

// What `inside` centimeters of the step from `a` to `b` count for.
pub spec fn part(
  a: Measurement,
  b: Measurement,
  inside: Int,
  kind: Kind,
  thresholds: Thresholds,
) -> Int {
  opaque

  claim result >= 0

  run = (Int(b.distance) - a.distance).abs()
  if not (0 <= inside <= run) { return 0 }
  rise = (Int(b.height) - a.height).abs()
  is_steep = 10 * rise > run * thresholds.steep_grade
  is_downhill = Int(a.slope) + b.slope >= 100
    and turn_to_fall_line(a) + turn_to_fall_line(b) <= 20 * thresholds.fall_line_angle
  match kind {
    :climb => if inside == run { rise } else { (rise * inside).ceil_div(run) }
    :steep => if is_steep { inside } else { 0 }
    :fall_line => if is_downhill { inside } else { 0 }
    :worn => if is_steep or is_downhill { inside } else { 0 }
  }
}

pub spec fn share(a: Measurement, b: Measurement, query: Query) -> Int {
  (low, high) = (Int(min(a.distance, b.distance)), Int(max(a.distance, b.distance)))
  inside = min(high, query.to) - max(low, query.from)
  if inside <= 0 { 0 } else { part(a, b, inside, query.kind, query.thresholds) }
}

// The count over the steps that come before measurement `end`.
pub spec fn up_to(trail: [Measurement], end: Int, query: Query) -> Int {
  decreases end
  claim result >= 0

  if end <= 0 or end >= trail.size { return 0 }
  up_to(trail, end - 1, query) + share(trail[end - 1], trail[end], query)
}

pub spec fn total(trail: [Measurement], query: Query) -> Int { up_to(trail, trail.size - 1, query) }

// The count over the whole of each step before measurement `end`.
pub spec fn so_far(trail: [Measurement], end: Int, kind: Kind, thresholds: Thresholds) -> Int {
  decreases end
  claim result >= 0

  if end <= 0 or end >= trail.size { return 0 }
  so_far(trail, end - 1, kind, thresholds) + whole(trail[end - 1], trail[end], kind, thresholds)
}

pub spec fn whole(a: Measurement, b: Measurement, kind: Kind, thresholds: Thresholds) -> Int {
  opaque

  claim 0
    <= result
    <= if kind is :climb { 2 * max_height } else { (Int(b.distance) - a.distance).abs() }

  part(a, b, (Int(b.distance) - a.distance).abs(), kind, thresholds)
}

pub spec fn is_so_far(
  totals: Totals,
  trail: [Measurement],
  end: Int,
  thresholds: Thresholds,
) -> Bool {
  every kind: Kind { field(totals, kind) == so_far(trail, end, kind, thresholds) }
}
