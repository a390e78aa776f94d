// The proof that surveying in the opposite direction changes no score. None of this is compiled.
import ./plain_count {
  Kind, Query, first_in_reach, last_in_reach, share, step_at, steps, total, up_to,
}
import ./profile { Profile, has_mark_at }
import ./stretches
import ./survey { Measurement, full_turn, half_turn }
import ./tread { Step, Thresholds }

// How someone who surveys a trail in the opposite direction numbers its places: by the same
// markers, or by the distance from where they set out.
pub spec type Numbering = same_markers | from_far_end(Int)

pub spec fn Numbering.place(self, out: Int) -> Int {
  if self is :from_far_end(far_end) { far_end - out } else { out }
}

pub spec fn Numbering.position(self, out: Int, count: Int) -> Int {
  if self is :same_markers { out } else { count - 1 - out }
}

// Whether `back` is the same place as `out`, measured on the way back. Its bearing may be written
// down facing either way.
pub spec fn is_mirror(out: Measurement, back: Measurement, numbering: Numbering) -> Bool {
  turn = (Int(back.bearing) - out.bearing).abs()
  back.distance == numbering.place(out.distance)
    and (turn == 0 or turn == half_turn or turn == full_turn)
    and (back.height, back.slope, back.aspect) == (out.height, out.slope, out.aspect)
}

pub spec fn is_walked_back(out: [Measurement], back: [Measurement], numbering: Numbering) -> Bool {
  out.size == back.size
    and every i in 0..out.size { is_mirror(out[i], back[out.size - 1 - i], numbering) }
}

// Whether two profiles are of the same tread and the same drains, surveyed in opposite directions.
pub spec fn are_opposite(out: Profile, back: Profile, numbering: Numbering) -> Bool {
  is_walked_back(out.taken, back.taken, numbering)
    and out.gauge.thresholds == back.gauge.thresholds
    and every place in Int(out.start()) + 1..Int(out.end()) {
      out.gauge.has_drain(place) == back.gauge.has_drain(numbering.place(place))
    }
}

// The two surveys have the same stretches, and each has the same totals and the same risk.
pub proof fn direction_changes_no_score(
  out: Profile,
  back: Profile,
  numbering: Numbering,
  index: Size,
) {
  spec count = out.cuts.size - 1
  spec other = numbering.position(index, count)

  require are_opposite(out, back, numbering), index < count

  claim back.cuts.size == out.cuts.size
  claim stretches.risk(back, other) == stretches.risk(out, index)
  claim if stretches.at(out, index) returns going and stretches.at(back, other) returns coming {
    (from, to) = (numbering.place(going.from), numbering.place(going.to))
    coming.from == min(from, to) and coming.to == max(from, to) and coming.totals == going.totals
  }

  cuts_are_the_same(out, back, numbering)
  (start, end) = (out.cuts[index].at, out.cuts[index + 1].at)
  prove every kind: Kind {
    out.count(kind, start, end) == back.count(kind, back.cuts[other].at, back.cuts[other + 1].at)
  } by {
    query = Query { kind, from: start, to: end }
    direction_changes_no_total(out.taken, back.taken, numbering, out.gauge.thresholds, query)
  }
}

proof fn cuts_are_the_same(out: Profile, back: Profile, numbering: Numbering) {
  require are_opposite(out, back, numbering)
  claim back.cuts.size == out.cuts.size and every i in 0..out.cuts.size {
    back.cuts[numbering.position(i, out.cuts.size)].at == numbering.place(out.cuts[i].at)
  }

  prove every cut in out.cuts { has_mark_at(back.cuts, numbering.place(cut.at)) }

  prove every cut in back.cuts { has_mark_at(out.cuts, numbering.place(cut.at)) }

  going = out.cuts.map(cut => Int(cut.at))
  renumbered = back.cuts.map(cut => numbering.place(cut.at))
  coming = if numbering is :same_markers { renumbered } else { renumbered.reversed() }
  prove every place in going { renumbered.has(place) }
  prove every place in renumbered { going.has(place) }
  same_members_sorted(going, coming, (a, b) => a < b)
}

pub spec fn mirrored(query: Query, numbering: Numbering) -> Query {
  if numbering is :from_far_end(far_end) {
    Query { ..query, from: far_end - query.to, to: far_end - query.from }
  } else {
    query
  }
}

spec fn is_turned(out: Step, back: Step, numbering: Numbering) -> Bool {
  back.from == numbering.place(out.to)
    and back.to == numbering.place(out.from)
    and back == Step { ..out, from: back.from, to: back.to }
}

proof fn step_is_judged_alike(
  out: [Measurement],
  back: [Measurement],
  numbering: Numbering,
  thresholds: Thresholds,
  row: Int,
) {
  spec other = out.size - 2 - row

  require is_walked_back(out, back, numbering), 0 <= row < out.size - 1

  claim is_turned(step_at(out, row, thresholds), step_at(back, other, thresholds), numbering)

  prove is_mirror(out[row], back[other + 1], numbering)
  prove is_mirror(out[row + 1], back[other], numbering)
  (over, end) = (thresholds.grade_over, out.size - 1)
  (first, last) = (first_in_reach(out, row, over), last_in_reach(out, row, over))
  (near, far) = (first_in_reach(back, other, over), last_in_reach(back, other, over))
  prove is_mirror(out[first], back[end - first], numbering)
    and is_mirror(out[last], back[end - last], numbering)
  prove is_mirror(out[end - near], back[near], numbering)
    and is_mirror(out[end - far], back[far], numbering)
  prove near == end - last and far == end - first
}

// The first steps of the walk out count the same as the last steps of the walk back.
proof fn same_both_ways(out: [Step], back: [Step], numbering: Numbering, end: Int, query: Query) {
  require out.size == back.size, 0 <= end <= out.size
  require every i in 0..out.size { is_turned(out[i], back[out.size - 1 - i], numbering) }
  decreases end
  claim up_to(out, end, query)
    == total(back, mirrored(query, numbering))
      - up_to(back, out.size - end, mirrored(query, numbering))

  if end > 0 { same_both_ways(out, back, numbering, end - 1, query) }
}

pub proof fn direction_changes_no_total(
  out: [Measurement],
  back: [Measurement],
  numbering: Numbering,
  thresholds: Thresholds,
  query: Query,
) {
  spec going = steps(out, thresholds)
  spec coming = steps(back, thresholds)

  require is_walked_back(out, back, numbering), out.size > 0

  claim total(going, query) == total(coming, mirrored(query, numbering))

  prove every i in 0..going.size { is_turned(going[i], coming[going.size - 1 - i], numbering) } by {
    step_is_judged_alike(out, back, numbering, thresholds, i)
  }

  same_both_ways(going, coming, numbering, going.size, query)
}
