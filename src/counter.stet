// Counts the steps of measurements that are in order, as they come. A step's grade depends on the
// measurements around it, so a step near either end has to wait for the piece of the survey on that
// side, or until it's known that there is none.
part of profile

// Measurements are at least a centimeter apart, so fewer than this many on either side of a step
// are in its reach.
fn Gauge.margin(self) -> Size { 50 * @thresholds.grade_over + 1 }

// How many rows it takes to judge the steps that are waiting at one end.
fn Gauge.rows_to_keep(self) -> Size { 2 * @margin() + 1 }

// `span` has all of the steps but a margin at each end, and `head` and `recent` have the rows for
// those. Until there are that many, `recent` has them all.
type Counter {
  head: Window = Window(),
  recent: Window = Window(),
  span: Span? = none,
  taken: ProofOnly<List<Measurement>> = proof_only([]),
}

// Counts the steps that were waiting for the last `added` rows.
fn Counter.catch_up(edit self, added: Size, way: Way, gauge: Gauge, edit scratch: StepBlock) {
  spec was_right = (old self).is_behind_by(added, gauge) and runs(old @taken, way)
  claim @taken == old @taken
  claim if was_right { @is_right(gauge) }

  if @recent.size() < gauge.rows_to_keep() { return }
  end = @recent.size() - 1 - gauge.margin()
  start = if @span is none { gauge.margin() } else { end - added }
  if @span is none { @head.add_first(gauge.rows_to_keep(), @recent) }

  spec dropped = @taken.size - @recent.size()
  proof if was_right and @span is some(counted) {
    seen = @taken[..@taken.size - added]
    span_is_settled(counted, seen, gauge.margin(), dropped + start, @taken, 0, way, gauge)
  }

  var span = @span.take() else Span(@recent.distances[start], way, gauge)

  proof if was_right {
    steps_are_settled(@recent.rows(), start, end, @taken, dropped, way, gauge)
  }

  span.count(@recent, start, end, gauge, edit scratch)
  @span = span

  // Dropping rows moves the rest, so it isn't done for every block.
  spare = @recent.size() - gauge.rows_to_keep()
  if spare >= 2 * gauge.rows_to_keep() { @recent.drop_first(spare) }
}

fn Counter.add(edit self, block: Block, way: Way, gauge: Gauge, edit scratch: StepBlock) {
  claim @taken == old @taken + block.rows()
  claim if (old self).is_right(gauge) and runs(@taken, way) { @is_right(gauge) }

  @taken = proof_only(@taken + block.rows())
  @recent.add(block)
  @catch_up(block.size, way, gauge, edit scratch)
}

fn Counter.add_window(edit self, window: Window, way: Way, gauge: Gauge) {
  claim @taken == old @taken + window.rows()
  claim if (old self).is_right(gauge) and runs(@taken, way) { @is_right(gauge) }

  var scratch = StepBlock()
  @taken = proof_only(@taken + window.rows())
  @recent.add_first(window.size(), window)
  @catch_up(window.size(), way, gauge, edit scratch)
}

fn Counter.append(edit self, later: Counter, way: Way, gauge: Gauge) {
  spec were_right =
    (old self).is_right(gauge) and later.is_right(gauge) and runs(old @taken + later.taken, way)
  claim if were_right { @is_right(gauge) and @taken == old @taken + later.taken }

  rest = later.span else {
    @add_window(later.recent, way, gauge)
    return
  }

  // This counts the steps on both sides of the join, right up to where the later span starts.
  @add_window(later.head, way, gauge)
  edit span = @span else panic("a head has enough rows to start a span")
  spec both = old @taken + later.taken
  spec join = (old @taken).size + gauge.margin()
  proof if were_right {
    span_is_settled(span, old @taken + later.head.rows(), gauge.margin(), join, both, 0, way, gauge)
    end = later.taken.size - 1 - gauge.margin()
    span_is_settled(rest, later.taken, gauge.margin(), end, both, (old @taken).size, way, gauge)
  }

  span.append(rest, gauge)

  @recent = later.recent
  @taken = proof_only(old @taken + later.taken)
}

// Returns the count of all the steps, given that these measurements are the whole survey.
fn Counter.finish(self, way: Way, gauge: Gauge) -> Span {
  proved require @is_right(gauge), @taken.size >= 2, runs(@taken, way)
  claim result.is_of(@taken, 0, @taken.size - 1, gauge) and result.way == way

  opening = if @span is none { @recent.distances[0] } else { @head.distances[0] }
  var all = Span(opening, way, gauge), scratch = StepBlock()
  end = @recent.size() - 1
  if @span is some(middle) {
    proof {
      steps_are_settled(@head.rows(), 0, gauge.margin(), @taken, 0, way, gauge)
      steps_are_settled(
        @recent.rows(),
        end - gauge.margin(),
        end,
        @taken,
        @taken.size - @recent.size(),
        way,
        gauge,
      )
    }

    all.count(@head, 0, gauge.margin(), gauge, edit scratch)
    all.append(middle, gauge)
    all.count(@recent, end - gauge.margin(), end, gauge, edit scratch)
  } else {
    all.count(@recent, 0, end, gauge, edit scratch)
  }

  all
}
