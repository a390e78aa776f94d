// Why a counter's steps are judged as they would be in the whole survey.
part of profile

spec fn Counter.is_right(self, gauge: Gauge) -> Bool { @is_behind_by(0, gauge) }

// Whether it has counted all that it could have before its last `added` rows came.
spec fn Counter.is_behind_by(self, added: Int, gauge: Gauge) -> Bool {
  (seen, dropped) = (@taken.size - added, @taken.size - @recent.size())
  added >= 0
    and dropped >= 0
    and @recent.rows() == @taken[dropped..]
    and if @span is some(span) {
      seen - dropped >= gauge.rows_to_keep()
        and @head.rows() == @taken[..gauge.rows_to_keep()]
        and span.is_of(@taken[..seen], gauge.margin(), seen - 1 - gauge.margin(), gauge)
    } else {
      dropped == 0 and seen < gauge.rows_to_keep() and @head.size() == 0
    }
}

// Whether it's the count of the steps between two of these measurements.
spec fn Span.is_of(self, taken: [Measurement], start: Int, end: Int, gauge: Gauge) -> Bool {
  0 <= start <= end < taken.size
    and runs(taken, @way)
    and @is_right(gauge)
    and @steps == plain_count.steps(taken, gauge.thresholds)[start..end]
    and @from == taken[start].distance
    and @to == taken[end].distance
}

// Whether `rows` are those of `taken` from `offset` on, and have all that's in reach of the steps
// from `start` up to `end`.
spec fn surround(
  rows: [Measurement],
  start: Int,
  end: Int,
  taken: [Measurement],
  offset: Int,
  gauge: Gauge,
) -> Bool {
  0 <= start <= end < rows.size
    and 0 <= offset <= taken.size - rows.size
    and (every i in 0..rows.size { rows[i] == taken[offset + i] })
    and (offset == 0 or start >= gauge.margin())
    and (offset + rows.size == taken.size or end + gauge.margin() < rows.size)
}

proof fn step_is_settled(
  rows: [Measurement],
  row: Int,
  taken: [Measurement],
  offset: Int,
  way: Way,
  gauge: Gauge,
) {
  require runs(taken, way), surround(rows, row, row + 1, taken, offset, gauge)
  claim plain_count.step_at(rows, row, gauge.thresholds)
    == plain_count.step_at(taken, offset + row, gauge.thresholds)

  (over, moved) = (gauge.thresholds.grade_over, offset + row)
  (first, last) = (first_in_reach(taken, moved, over), last_in_reach(taken, moved, over))
  survey.runs_between(taken, way, first, moved)
  survey.runs_between(taken, way, moved + 1, last)

  // All that's in reach lies within the margin.
  prove offset <= first and last < offset + rows.size
  prove first == moved or is_in_reach(rows, row, first - offset, over)
}

proof fn steps_are_settled(
  rows: [Measurement],
  start: Int,
  end: Int,
  taken: [Measurement],
  offset: Int,
  way: Way,
  gauge: Gauge,
) {
  spec these = plain_count.steps(rows, gauge.thresholds)
  spec all = plain_count.steps(taken, gauge.thresholds)

  require runs(taken, way), surround(rows, start, end, taken, offset, gauge)

  claim runs(rows, way), these[start..end] == all[offset + start..offset + end]

  prove every row in start..end { these[row] == all[offset + row] } by {
    step_is_settled(rows, row, taken, offset, way, gauge)
  }
}

// A span's steps stay as they are, whatever comes before or after the rows that surround them.
proof fn span_is_settled(
  span: Span,
  rows: [Measurement],
  start: Int,
  end: Int,
  taken: [Measurement],
  offset: Int,
  way: Way,
  gauge: Gauge,
) {
  require span.is_of(rows, start, end, gauge), rows.size >= 2
  require runs(taken, way), surround(rows, start, end, taken, offset, gauge)
  claim span.way == way and span.is_of(taken, offset + start, offset + end, gauge)

  steps_are_settled(rows, start, end, taken, offset, way, gauge)
}
