// Totals the tread between two places, several steps at a time.
import ./plain_count { Kind, Query, field, up_to }
import ./survey { Distance, Survey }
import ./tread { Thresholds, Totals }

spec fn is_count_of(totals: Totals, trail: Survey, first: Int, last: Int, query: Query) -> Bool {
  field(totals, query.kind) == up_to(trail, last, query) - up_to(trail, first, query)
}

// Totals the steps from measurement `first` to measurement `last`. A branch or a guard in this loop
// would stop it from being vectorized.
simd fn whole_steps(trail: Survey, first: Size, last: Size, thresholds: Thresholds) -> Totals {
  require first <= last < trail.size()
  claim every query: Query {
    if query.thresholds == thresholds
        and query.from <= trail.at(first).distance
        and trail.at(last).distance <= query.to {
      is_count_of(result, trail, first, last, query)
    }
  }

  // These sums never wrap. No length is more than the trail's, which fits in a u32, and so the
  // climb is a sum of under 2^32 rises, each under 2^25.
  var climb_mm = 0, steep_cm = u32(0), fall_line_cm = u32(0), worn_cm = u32(0)
  for i in first..last {
    invariant trail.at(first).distance <= trail.at(i).distance
    invariant steep_cm <= worn_cm and fall_line_cm <= worn_cm and worn_cm <= trail.at(i).distance
    invariant 0 <= climb_mm <= Int(trail.at(i).distance) * (1 << 25)
    invariant every query: Query {
      if query.thresholds == thresholds
          and query.from <= trail.at(first).distance
          and trail.at(i).distance <= query.to {
        is_count_of(Totals { climb_mm, steep_cm, fall_line_cm, worn_cm }, trail, first, i, query)
      }
    }

    (a, b) = (trail.at(i), trail.at(i + 1))
    run_cm = tread.run_cm(a, b)
    steep = if tread.is_steep(a, b, thresholds) { run_cm } else { 0 }
    fall_line = if tread.is_on_fall_line(a, b, thresholds) { run_cm } else { 0 }
    climb_mm = climb_mm +% Int(tread.rise_mm(a, b))
    steep_cm = steep_cm +% steep
    fall_line_cm = fall_line_cm +% fall_line
    worn_cm = worn_cm +% max(steep, fall_line)
  }

  Totals { climb_mm, steep_cm, fall_line_cm, worn_cm }
}

// Totals the part of the step after measurement `index` that lies in from..to.
fn cut_step(
  trail: Survey,
  index: Int,
  from: Distance,
  to: Distance,
  thresholds: Thresholds,
) -> Totals {
  require 0 <= index < trail.size() - 1
  claim every kind: Kind {
    is_count_of(result, trail, index, index + 1, Query { kind, from, to, thresholds })
  }

  (a, b) = (trail.at(index), trail.at(index + 1))
  totals = tread.part_of_step(a, b, min(b.distance, to) - max(a.distance, from), thresholds)
  prove totals.climb_mm == plain_count.share(a, b, Query { kind: :climb, from, to, thresholds })
  totals
}

// Totals the tread from one place to another. Either may lie between two measurements.
pub fn between(trail: Survey, from: Distance, to: Distance, thresholds: Thresholds) -> Totals {
  require trail.start() <= from < to <= trail.end()
  claim every kind: Kind {
    field(result, kind) == plain_count.total(trail, Query { kind, from, to, thresholds })
  }

  // These are the first and last measurements in from..=to. They cross if there are none.
  distances = trail.columns.distances
  first = distances.partition_point(distance => distance < from)
  last = distances.partition_point(distance => distance <= to) - 1
  spec outer_first = if from < distances[first] { first - 1 } else { first }
  spec outer_last = if distances[last] < to { last + 1 } else { last }
  prove every kind: Kind {
    query = Query { kind, from, to, thresholds }
    up_to(trail, outer_first, query) == 0
      and up_to(trail, outer_last, query) == plain_count.total(trail, query)
  } by {
    plain_count.nothing_before(trail, outer_first, Query { kind, from, to, thresholds })
    plain_count.nothing_after(trail, outer_last, Query { kind, from, to, thresholds })
  }

  if last < first { return cut_step(trail, last, from, to, thresholds) }
  var totals = whole_steps(trail, first, last, thresholds)
  if from < distances[first] {
    totals = totals.plus(cut_step(trail, first - 1, from, to, thresholds))
  }

  if distances[last] < to {
    totals = totals.plus(cut_step(trail, last, from, to, thresholds))
  }

  totals
}

pub proof fn direction_changes_no_score(
  out: Survey,
  back: Survey,
  far_end: Distance,
  from: Distance,
  to: Distance,
  thresholds: Thresholds,
) {
  require plain_count.is_walked_back(out, back, far_end)
  require out.start() <= from < to <= out.end(), out.end() <= far_end
  claim between(out, from, to, thresholds).risk()
    == between(back, far_end - to, far_end - from, thresholds).risk()

  prove every kind: Kind {
    query = Query { kind, from, to, thresholds }
    plain_count.total(out, query) == plain_count.total(back, plain_count.mirrored(query, far_end))
  } by {
    plain_count.same_both_ways(out, back, far_end, out.size() - 1, Query {
      kind,
      from,
      to,
      thresholds,
    })
  }
}
