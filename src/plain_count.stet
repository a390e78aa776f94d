// What a total means, for proofs: visit every step of the trail, and add the part of it that lies
// between two places. None of this is compiled.
import ./survey { Measurement }
import ./tread { Thresholds, Totals }

pub type Kind = climb | steep | fall_line | worn

pub spec fn field(totals: Totals, kind: Kind) -> Int {
  match kind {
    :climb => totals.climb_mm
    :steep => totals.steep_cm
    :fall_line => totals.fall_line_cm
    :worn => totals.worn_cm
  }
}

pub spec data Query { kind: Kind, from: Int, to: Int, thresholds: Thresholds }

spec fn turn_to_fall_line(at: Measurement) -> Int {
  turn = (Int(at.bearing) - at.aspect).abs()
  min(turn, min((turn - 1800).abs(), 3600 - turn))
}

pub spec fn share(a: Measurement, b: Measurement, query: Query) -> Int {
  inside = min(Int(b.distance), query.to) - max(Int(a.distance), query.from)
  if inside <= 0 { return 0 }
  run = Int(b.distance) - a.distance
  rise = (Int(b.height) - a.height).abs()
  is_steep = 10 * rise > run * query.thresholds.steep_grade
  is_downhill = Int(a.slope) + b.slope >= 100
    and turn_to_fall_line(a) + turn_to_fall_line(b) <= 20 * query.thresholds.fall_line_angle
  match query.kind {
    :climb => if inside == run { rise } else { (rise * inside).ceil_div(run) }
    :steep => if is_steep { inside } else { 0 }
    :fall_line => if is_downhill { inside } else { 0 }
    :worn => if is_steep or is_downhill { inside } else { 0 }
  }
}

// The count over the steps that come before measurement `end`.
pub spec fn up_to(trail: [Measurement], end: Int, query: Query) -> Int {
  decreases end

  if end <= 0 or end >= trail.size { return 0 }
  up_to(trail, end - 1, query) + share(trail[end - 1], trail[end], query)
}

pub spec fn total(trail: [Measurement], query: Query) -> Int { up_to(trail, trail.size - 1, query) }

pub spec fn is_walked_back(out: [Measurement], back: [Measurement], far_end: Int) -> Bool {
  out.size == back.size
    and every i in 0..out.size { tread.is_mirror(out[i], back[out.size - 1 - i], far_end) }
}

pub spec fn mirrored(query: Query, far_end: Int) -> Query {
  Query { ..query, from: far_end - query.to, to: far_end - query.from }
}

// The first steps of the walk out count the same as the last steps of the walk back.
pub proof fn same_both_ways(
  out: [Measurement],
  back: [Measurement],
  far_end: Int,
  end: Int,
  query: Query,
) {
  require is_walked_back(out, back, far_end), 0 <= end < out.size
  decreases end
  claim up_to(out, end, query)
    == total(back, mirrored(query, far_end))
      - up_to(back, out.size - 1 - end, mirrored(query, far_end))

  if end > 0 {
    same_both_ways(out, back, far_end, end - 1, query)
    other = out.size - 1 - end
    prove tread.is_mirror(out[end], back[other], far_end)
    prove tread.is_mirror(out[end - 1], back[other + 1], far_end)
    prove share(out[end - 1], out[end], query)
      == share(back[other], back[other + 1], mirrored(query, far_end))
  }
}

pub proof fn direction_changes_no_total(
  out: [Measurement],
  back: [Measurement],
  far_end: Int,
  query: Query,
) {
  require is_walked_back(out, back, far_end), out.size > 0
  claim total(out, query) == total(back, mirrored(query, far_end))

  same_both_ways(out, back, far_end, out.size - 1, query)
}
