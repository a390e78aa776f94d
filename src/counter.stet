// Counts the steps of measurements that are in order, as they come.
part of profile

// `head` has the first measurement, and `recent` has the last.
type Counter {
  head: Window = Window(),
  recent: Window = Window(),
  span: Span? = none,
  taken: ProofOnly<List<Measurement>> = proof_only([]),
}

spec fn Counter.is_right(self, gauge: Gauge) -> Bool {
  @head.rows() == @taken[..min(@taken.size, 1)]
    and @recent.rows() == @taken[max(@taken.size - 1, 0)..]
    and if @span is some(span) { span.is_of(@taken, gauge) } else { @taken.size < 2 }
}

spec fn Span.is_of(self, taken: [Measurement], gauge: Gauge) -> Bool {
  taken.size >= 2
    and runs(taken, @way)
    and @is_right(gauge)
    and @steps == plain_count.steps(taken, gauge.thresholds)
    and (@from, @to) == (taken[0].distance, taken[taken.size - 1].distance)
}

inline fn Counter.count_new(edit self, way: Way, gauge: Gauge, edit scratch: StepBlock) {
  if @head.size() == 0 { @head.add_first(1, @recent) }
  if @recent.size() < 2 { return }
  var span = @span.take() else Span(@recent.distances[0], way, gauge)
  span.count(@recent, 0, @recent.size() - 1, gauge, edit scratch)
  @span = span
  @recent.drop_first(@recent.size() - 1)
}

fn Counter.add(edit self, block: Block, way: Way, gauge: Gauge, edit scratch: StepBlock) {
  claim @taken == old @taken + block.rows()
  claim if (old self).is_right(gauge) and runs(@taken, way) { @is_right(gauge) }

  @taken = proof_only(@taken + block.rows())
  @recent.add(block)
  @count_new(way, gauge, edit scratch)
}

fn Counter.append(edit self, take later: Counter, way: Way, gauge: Gauge) {
  claim @taken == old @taken + later.taken
  claim if (old self).is_right(gauge) and later.is_right(gauge) and runs(@taken, way) {
    @is_right(gauge)
  }

  var scratch = StepBlock()
  @taken = proof_only(@taken + later.taken)
  @recent.add_first(1, later.head)
  @count_new(way, gauge, edit scratch)
  var rest = (take later.span) else return
  @recent = take later.recent
  if edit @span is some(span) {
    span.append(rest, gauge)
  } else {
    rest.cuts.reserve_exact(gauge.places.size + 2 - rest.cuts.size)
    @span = rest
  }
}

fn Counter.finish(take self, _way: Way, _gauge: Gauge) -> Span {
  proved require @is_right(_gauge), @taken.size >= 2, runs(@taken, _way)
  claim result.is_of(@taken, _gauge) and result.way == _way

  (take @span) else panic("the survey has two measurements")
}
