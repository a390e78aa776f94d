// Why the difference of two marks is the plain count between their places.
part of profile

spec fn is_rising(places: [u32]) -> Bool {
  every j in 0..places.size {
    every i in 0..j { places[i] < places[j] }
  }
}

spec fn Mark.total(self, kind: Kind) -> Int {
  match kind {
    :climb => @climb_mm
    :steep => @steep_cm
    :fall_line => @fall_line_cm
    :worn => @worn_cm
  }
}

// Whether the mark lies in the step from `a` to `b`, and `added` is that step's count up to it.
spec fn Mark.splits(
  self,
  a: Measurement,
  b: Measurement,
  added: Int,
  kind: Kind,
  thresholds: Thresholds,
) -> Bool {
  opaque

  (length, run) = ((Int(@at) - a.distance).abs(), (Int(b.distance) - a.distance).abs())
  (a.distance < @at <= b.distance or b.distance <= @at < a.distance)
    and if kind is :climb {
      @climb_rest < run and added * run + @climb_rest == (Int(b.height) - a.height).abs() * length
    } else {
      added == part(a, b, length, kind, thresholds)
    }
}

// Whether one of a mark's totals is right, and it's at measurement `row` or in the next step.
spec fn Mark.counts(
  self,
  taken: [Measurement],
  row: Int,
  kind: Kind,
  thresholds: Thresholds,
) -> Bool {
  added = @total(kind) - so_far(taken, row, kind, thresholds)
  0 <= row < taken.size
    and @step_start == taken[row].distance
    and if @at == @step_start {
      added == 0 and @climb_rest == 0
    } else {
      row + 1 < taken.size and @splits(taken[row], taken[row + 1], added, kind, thresholds)
    }
}

spec fn Mark.is_right_at(self, taken: [Measurement], row: Int, thresholds: Thresholds) -> Bool {
  opaque

  every kind: Kind { @counts(taken, row, kind, thresholds) }
}

spec fn Mark.is_right(self, taken: [Measurement], thresholds: Thresholds) -> Bool {
  opaque

  any row in 0..taken.size { @is_right_at(taken, row, thresholds) }
}

proof fn rounds_up(amount: Int, run: Int, floor: Int, rest: Int) {
  require -run < rest < run, floor * run + rest == amount
  claim amount.ceil_div(run) == floor + Int(rest > 0)
}

// What the two parts of a step count for, on either side of a mark.
proof fn both_parts(
  mark: Mark,
  a: Measurement,
  b: Measurement,
  added: Int,
  kind: Kind,
  thresholds: Thresholds,
) {
  require mark.splits(a, b, added, kind, thresholds)

  spec behind = (Int(mark.at) - a.distance).abs()
  spec ahead = (Int(b.distance) - mark.at).abs()
  claim a.distance < mark.at <= b.distance or b.distance <= mark.at < a.distance
  claim part(a, b, behind, kind, thresholds) == added + Int(kind is :climb and mark.climb_rest > 0)
  claim part(a, b, ahead, kind, thresholds) == whole(a, b, kind, thresholds) - added
  claim if ahead == 0 {
    added == whole(a, b, kind, thresholds) and (kind is not :climb or mark.climb_rest == 0)
  }

  (rise, run) = ((Int(b.height) - a.height).abs(), (Int(b.distance) - a.distance).abs())
  if kind is :climb {
    rounds_up(rise * ahead, run, rise - added, -Int(mark.climb_rest))
  }
}

// What the part of a step between two marks counts for.
proof fn middle_part(
  earlier: Mark,
  later: Mark,
  a: Measurement,
  b: Measurement,
  before: Int,
  query: Query,
) {
  require earlier.splits(a, b, earlier.total(query.kind) - before, query.kind, query.thresholds)
  require later.splits(a, b, later.total(query.kind) - before, query.kind, query.thresholds)
  require earlier.step_start == later.step_start
  require spans(query, earlier, later, if a.distance < b.distance { :rising } else { :falling })
  claim plain_count.share(a, b, query) == difference(earlier, later, query.kind)

  (rise, run) = ((Int(b.height) - a.height).abs(), (Int(b.distance) - a.distance).abs())
  prove query.to - query.from
    == (Int(later.at) - a.distance).abs() - (Int(earlier.at) - a.distance).abs()
  if query.kind is :climb {
    rounds_up(
      rise * (query.to - query.from),
      run,
      later.climb_mm - earlier.climb_mm,
      Int(later.climb_rest) - earlier.climb_rest,
    )
  }
}

spec fn difference(earlier: Mark, later: Mark, kind: Kind) -> Int {
  shared_rest = if earlier.step_start == later.step_start { earlier.climb_rest } else { 0 }
  later.total(kind) - earlier.total(kind) + Int(kind is :climb and later.climb_rest > shared_rest)
}

spec fn spans(query: Query, earlier: Mark, later: Mark, way: Way) -> Bool {
  way.gap(earlier.at, later.at) >= 0
    and query.from == min(earlier.at, later.at)
    and query.to == max(earlier.at, later.at)
}

// Follows the plain count along the trail: it's 0 up to the earlier mark's step, and stays the same
// after the later one's.
proof fn count_between(
  taken: [Measurement],
  way: Way,
  earlier: Mark,
  i: Int,
  later: Mark,
  j: Int,
  end: Int,
  query: Query,
) {
  spec kind = query.kind
  spec thresholds = query.thresholds

  require runs(taken, way), spans(query, earlier, later, way), i <= j, 0 <= end < taken.size
  require earlier.counts(taken, i, kind, thresholds), later.counts(taken, j, kind, thresholds)
  decreases end

  claim up_to(taken, end, query)
    == if end <= i {
      0
    } else if end <= j {
      so_far(taken, end, kind, thresholds) - earlier.total(kind)
    } else {
      difference(earlier, later, kind)
    }

  if end == 0 { return }
  count_between(taken, way, earlier, i, later, j, end - 1, query)
  (a, b, before) = (taken[end - 1], taken[end], so_far(taken, end - 1, kind, thresholds))
  lies_by(taken, way, earlier, i, end - 1, kind, thresholds)
  lies_by(taken, way, earlier, i, end, kind, thresholds)
  lies_by(taken, way, later, j, end - 1, kind, thresholds)
  lies_by(taken, way, later, j, end, kind, thresholds)
  cuts_start = end - 1 == i and earlier.at != a.distance
  if cuts_start {
    both_parts(earlier, a, b, earlier.total(kind) - before, kind, thresholds)
  }

  if end <= i or end - 1 > j {} else if end <= j {} else if later.at
      == a.distance {} else if cuts_start {
    middle_part(earlier, later, a, b, before, query)
  } else {
    both_parts(later, a, b, later.total(kind) - before, kind, thresholds)
  }
}

// A mark lies beyond the measurements up to its row, and short of the rest.
proof fn lies_by(
  taken: [Measurement],
  way: Way,
  mark: Mark,
  row: Int,
  other: Int,
  kind: Kind,
  thresholds: Thresholds,
) {
  require runs(taken, way), mark.counts(taken, row, kind, thresholds), 0 <= other < taken.size
  claim if other <= row {
    way.gap(taken[other].distance, mark.at) >= row - other
  } else {
    way.gap(mark.at, taken[other].distance) >= other - row - 1
  }

  survey.runs_between(taken, way, other, row)
  survey.runs_between(taken, way, row + 1, other)
}

proof fn total_between(
  taken: [Measurement],
  way: Way,
  earlier: Mark,
  i: Int,
  later: Mark,
  j: Int,
  query: Query,
) {
  spec kind = query.kind
  spec thresholds = query.thresholds

  require runs(taken, way), spans(query, earlier, later, way)
  require earlier.counts(taken, i, kind, thresholds), later.counts(taken, j, kind, thresholds)

  claim plain_count.total(taken, query) == difference(earlier, later, kind)

  if i <= j {
    count_between(taken, way, earlier, i, later, j, taken.size - 1, query)
  } else {
    // Both marks are at measurement `i`.
    lies_by(taken, way, earlier, i, i, kind, thresholds)
    lies_by(taken, way, later, j, i, kind, thresholds)
    both_parts(
      later,
      taken[j],
      taken[i],
      later.total(kind) - so_far(taken, j, kind, thresholds),
      kind,
      thresholds,
    )
  }
}

proof fn difference_is_count(
  taken: [Measurement],
  way: Way,
  earlier: Mark,
  later: Mark,
  query: Query,
) {
  spec thresholds = query.thresholds
  spec is_equal = plain_count.total(taken, query) == difference(earlier, later, query.kind)

  require runs(taken, way), spans(query, earlier, later, way)
  require earlier.is_right(taken, thresholds), later.is_right(taken, thresholds)

  claim is_equal

  total_between(
    taken,
    way,
    earlier,
    earlier.row_in(taken, thresholds),
    later,
    later.row_in(taken, thresholds),
    query,
  )
}

spec fn Mark.row_in(self, taken: [Measurement], thresholds: Thresholds) -> Int {
  opaque

  claim if @is_right(taken, thresholds) {
    0 <= result < taken.size and @is_right_at(taken, result, thresholds)
  }

  range_list(0, taken.size).first_where(row => @is_right_at(taken, row, thresholds)) else 0
}
