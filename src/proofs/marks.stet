// Why the difference of two marks is the plain count between their places.
part of profile

spec fn is_rising(places: [u32]) -> Bool {
  every j in 0..places.size {
    every i in 0..j { places[i] < places[j] }
  }
}

spec fn Mark.total(self, kind: Kind) -> Int {
  match kind {
    :climb => @climb
    :steep => @steep_cm
    :fall_line => @fall_line_cm
    :worn => @worn_cm
  }
}

spec fn is_in(place: Int, step: Step) -> Bool {
  step.from != step.to and min(step.from, step.to) <= place <= max(step.from, step.to)
}

spec fn in_units(climb: Int, step: Step) -> Int {
  if step.unit is :millimeter { climb / 100 } else { climb }
}

// Whether the mark lies in the step, and `added` is that step's count up to it.
spec fn Mark.splits(self, step: Step, added: Int, kind: Kind) -> Bool {
  opaque

  claim if result {
    is_in(@at, step) and (@climb_rest == 0 or (@step_start == step.from and @unit == step.unit))
  }

  (length, run) = ((Int(@at) - step.from).abs(), Int(step.run_cm()))
  is_in(@at, step)
    and (@climb_rest == 0 or (@step_start == step.from and @unit == step.unit))
    and if kind is :climb {
      added == in_hundredths(in_units(added, step), step.unit)
        and @climb_rest < run
        and in_units(added, step) * run + @climb_rest == step.climb_units * length
    } else {
      added == part(step, length, kind)
    }
}

// Whether the mark is in step `row`, and one of its totals is right.
spec fn Mark.counts(self, steps: [Step], row: Int, kind: Kind) -> Bool {
  0 <= row < steps.size and @splits(steps[row], @total(kind) - so_far(steps, row, kind), kind)
}

spec fn Mark.is_right_at(self, steps: [Step], row: Int) -> Bool {
  opaque

  every kind: Kind { @counts(steps, row, kind) }
}

spec fn Mark.is_right(self, steps: [Step]) -> Bool {
  opaque

  any row in 0..steps.size { @is_right_at(steps, row) }
}

proof fn rounds_up(amount: Int, run: Int, floor: Int, rest: Int) {
  require -run < rest < run, floor * run + rest == amount
  claim amount.ceil_div(run) == floor + Int(rest > 0)
}

// What the two parts of a step count for, on either side of a mark.
proof fn both_parts(mark: Mark, step: Step, added: Int, kind: Kind) {
  require mark.splits(step, added, kind)

  spec behind = (Int(mark.at) - step.from).abs()
  spec ahead = (Int(step.to) - mark.at).abs()
  spec has_rest = kind is :climb and mark.climb_rest > 0
  claim part(step, behind, kind) == added + in_hundredths(Int(has_rest), step.unit)
  claim part(step, ahead, kind) == whole(step, kind) - added
  claim if behind == 0 { added == 0 and not has_rest }
  claim if ahead == 0 { added == whole(step, kind) and not has_rest }

  (rise, run) = (Int(step.climb_units), Int(step.run_cm()))
  if kind is :climb {
    rounds_up(rise * behind, run, in_units(added, step), mark.climb_rest)
    rounds_up(rise * ahead, run, rise - in_units(added, step), -Int(mark.climb_rest))
  }
}

// What the part of a step between two marks counts for.
proof fn middle_part(earlier: Mark, later: Mark, step: Step, before: Int, query: Query) {
  require earlier.splits(step, earlier.total(query.kind) - before, query.kind)
  require later.splits(step, later.total(query.kind) - before, query.kind)
  require spans(query, earlier, later, if step.from < step.to { :rising } else { :falling })
  claim plain_count.share(step, query) == difference(earlier, later, query.kind)

  prove query.to - query.from
    == (Int(later.at) - step.from).abs() - (Int(earlier.at) - step.from).abs()

  if query.kind is :climb {
    rounds_up(
      step.climb_units * (query.to - query.from),
      step.run_cm(),
      in_units(later.climb - before, step) - in_units(earlier.climb - before, step),
      Int(later.climb_rest) - earlier.climb_rest,
    )
  }
}

spec fn difference(earlier: Mark, later: Mark, kind: Kind) -> Int {
  shared_rest = if earlier.step_start == later.step_start { earlier.climb_rest } else { 0 }
  is_rounded_up = kind is :climb and later.climb_rest > shared_rest
  later.total(kind) - earlier.total(kind) + in_hundredths(Int(is_rounded_up), later.unit)
}

spec fn spans(query: Query, earlier: Mark, later: Mark, way: Way) -> Bool {
  way.gap(earlier.at, later.at) >= 0
    and query.from == min(earlier.at, later.at)
    and query.to == max(earlier.at, later.at)
}

// Follows the plain count along the trail: it's 0 up to the earlier mark's step, and stays the same
// after the later one's.
proof fn count_between(
  steps: [Step],
  way: Way,
  earlier: Mark,
  i: Int,
  later: Mark,
  j: Int,
  end: Int,
  query: Query,
) {
  spec kind = query.kind

  require follow(steps, way), spans(query, earlier, later, way), i <= j, 0 <= end <= steps.size
  require earlier.counts(steps, i, kind), later.counts(steps, j, kind)
  decreases end

  claim up_to(steps, end, query)
    == if end <= i {
      0
    } else if end <= j {
      so_far(steps, end, kind) - earlier.total(kind)
    } else {
      difference(earlier, later, kind)
    }

  if end == 0 { return }
  row = end - 1
  count_between(steps, way, earlier, i, later, j, row, query)
  (step, before) = (steps[row], so_far(steps, row, kind))
  plain_count.comes_before(steps, way, row, i)
  plain_count.comes_before(steps, way, i, row)
  plain_count.comes_before(steps, way, row, j)
  plain_count.comes_before(steps, way, j, row)
  if row == i and row == j {
    middle_part(earlier, later, step, before, query)
  } else if row == i {
    both_parts(earlier, step, earlier.total(kind) - before, kind)
  } else if row == j {
    both_parts(later, step, later.total(kind) - before, kind)
  }
}

proof fn total_between(
  steps: [Step],
  way: Way,
  earlier: Mark,
  i: Int,
  later: Mark,
  j: Int,
  query: Query,
) {
  spec kind = query.kind

  require follow(steps, way), spans(query, earlier, later, way)
  require earlier.counts(steps, i, kind), later.counts(steps, j, kind)

  claim plain_count.total(steps, query) == difference(earlier, later, kind)

  if i <= j {
    count_between(steps, way, earlier, i, later, j, steps.size, query)
  } else {
    // Both marks are where steps `j` and `i` meet.
    plain_count.comes_before(steps, way, j, i - 1)
    both_parts(earlier, steps[i], earlier.total(kind) - so_far(steps, i, kind), kind)
    both_parts(later, steps[j], later.total(kind) - so_far(steps, j, kind), kind)
  }
}

proof fn difference_is_count(steps: [Step], way: Way, earlier: Mark, later: Mark, query: Query) {
  spec is_equal = plain_count.total(steps, query) == difference(earlier, later, query.kind)

  require follow(steps, way), spans(query, earlier, later, way)
  require earlier.is_right(steps), later.is_right(steps)

  claim is_equal

  total_between(steps, way, earlier, earlier.row_in(steps), later, later.row_in(steps), query)
}

spec fn Mark.row_in(self, steps: [Step]) -> Int {
  opaque

  claim if @is_right(steps) { 0 <= result < steps.size and @is_right_at(steps, result) }

  range_list(0, steps.size).first_where(row => @is_right_at(steps, row)) else 0
}
