// Why a counter's steps are judged as they would be in the whole survey.
part of profile

spec fn Counter.is_right(self, gauge: Gauge) -> Bool { @is_behind_by(0, gauge) }

// Whether it has counted all that it could have before its last `added` rows came.
spec fn Counter.is_behind_by(self, added: Int, gauge: Gauge) -> Bool {
  (seen, dropped) = (@taken.size - added, @taken.size - @recent.size())
  added >= 0
    and dropped >= 0
    and @recent.rows() == @taken[dropped..]
    and if @span is some(span) {
      seen - dropped >= gauge.rows_to_keep()
        and @head.rows() == @taken[..gauge.rows_to_keep()]
        and span.is_of(@taken[..seen], gauge.margin(), seen - 1 - gauge.margin(), gauge)
    } else {
      dropped == 0 and seen < gauge.rows_to_keep() and @head.size() == 0
    }
}

// Whether it's the count of the steps between two of these measurements.
spec fn Span.is_of(self, taken: [Measurement], start: Int, end: Int, gauge: Gauge) -> Bool {
  0 <= start <= end < taken.size
    and runs(taken, @way)
    and @is_right(gauge)
    and @steps == plain_count.steps(taken, gauge.thresholds)[start..end]
    and @from == taken[start].distance
    and @to == taken[end].distance
}
