// Why a span has a right mark at each of the gauge's places, however its measurements are added.
part of profile

spec fn Span.is_right(self, gauge: Gauge) -> Bool {
  @has_right_ends(gauge)
    and if not @order.is_broken() {
      is_so_far(@totals, @taken, @taken.size - 1, gauge.thresholds)
        and @is_marked_to(@last.distance, gauge)
    }
}

spec fn Span.has_right_ends(self, gauge: Gauge) -> Bool {
  @taken.size > 0
    and @first == @taken[0]
    and @last == @taken[@taken.size - 1]
    and @order.describes(@taken)
    and @first_place_above == gauge.next_after(@first.distance, :rising)
    and @last_place_below == gauge.next_after(@first.distance, :falling)
}

spec fn Span.way(self) -> Way {
  if @order.is_falling() { :falling } else { :rising }
}

spec fn Span.is_marked_to(self, reach: Int, gauge: Gauge) -> Bool {
  @cuts.size > 0
    and @cuts[0].at == @first.distance
    and @way().gap(reach, @last.distance) >= 0
    and are_right(@cuts, @taken, gauge.thresholds)
    and are_right(@stops, @taken, gauge.thresholds)
    and Reach { from: @first.distance, to: reach, way: @way() }.is_marked_by(
      @cuts[1..],
      @stops,
      gauge,
    )
}

spec fn are_right(marks: [Mark], taken: [Measurement], thresholds: Thresholds) -> Bool {
  opaque

  every mark in marks { mark.is_right(taken, thresholds) }
}

// The position of the first place that lies beyond a distance, which may be off either end.
spec fn Gauge.next_after(self, distance: Int, way: Way) -> Int {
  opaque

  claim if way is :rising { 0 <= result <= @places.size } else { -1 <= result < @places.size }
  claim every i in 0..@places.size {
    (way.gap(i, result) > 0) == (way.gap(@places[i], distance) >= 0)
  }

  prove is_rising(@places)

  if way is :rising {
    @places.partition_point(place => place <= distance)
  } else {
    @places.partition_point(place => place < distance) - 1
  }
}

// The trail beyond `from`, up to and including `to`.
spec data Reach { from: Int, to: Int, way: Way }

spec fn Reach.has(self, place: Int) -> Bool {
  @way.gap(@from, place) > 0 and @way.gap(place, @to) >= 0
}

spec fn Reach.is_marked_by(self, cuts: [Mark], stops: [Mark], gauge: Gauge) -> Bool {
  @way.gap(@from, @to) >= 0
    and @way.gap(gauge.next_after(@from, @way), gauge.next_after(@to, @way))
      == cuts.size + stops.size
    and @lists(cuts, gauge, true)
    and @lists(stops, gauge, false)
}

// Whether the marks are at just its drains, or at just its other places, in order.
spec fn Reach.lists(self, marks: [Mark], gauge: Gauge, is_drain: Bool) -> Bool {
  opaque

  are_in_order(marks, @way)
    and (every mark in marks { @has(mark.at) and gauge.has(mark.at, is_drain) })
    and every i in 0..gauge.places.size {
      if @has(gauge.places[i]) and gauge.is_drain[i] == is_drain {
        has_mark_at(marks, gauge.places[i])
      }
    }
}

proof fn lists_join(
  a: [Mark],
  b: [Mark],
  both: [Mark],
  reach: Reach,
  middle: Int,
  gauge: Gauge,
  is_drain: Bool,
) {
  require reach.way.gap(reach.from, middle) >= 0, reach.way.gap(middle, reach.to) >= 0
  require Reach { ..reach, to: middle }.lists(a, gauge, is_drain)
  require Reach { ..reach, from: middle }.lists(b, gauge, is_drain)
  require both.size == a.size + b.size
  require every i in 0..both.size {
    both[i].at == if i < a.size { a[i].at } else { b[i - a.size].at }
  }

  claim reach.lists(both, gauge, is_drain)
}

spec fn is_piece(piece: [Measurement], taken: [Measurement], offset: Int) -> Bool {
  0 <= offset
    and offset + piece.size <= taken.size
    and every i in 0..piece.size { piece[i] == taken[offset + i] }
}

proof fn count_moves(
  piece: [Measurement],
  taken: [Measurement],
  offset: Int,
  row: Int,
  thresholds: Thresholds,
) {
  require is_piece(piece, taken, offset), 0 <= row < piece.size
  decreases row
  claim every kind: Kind {
    so_far(taken, offset + row, kind, thresholds)
      == so_far(taken, offset, kind, thresholds) + so_far(piece, row, kind, thresholds)
  }

  if row > 0 { count_moves(piece, taken, offset, row - 1, thresholds) }
}

spec fn Mark.is_after(self, mark: Mark, earlier: Totals) -> Bool {
  opaque

  @at == mark.at
    and @step_start == mark.step_start
    and @climb_rest == mark.climb_rest
    and every kind: Kind { @total(kind) == field(earlier, kind) + mark.total(kind) }
}

// A mark that's right for a piece of a survey is right for all of it, once what came before is
// added.
proof fn mark_moves(
  mark: Mark,
  piece: [Measurement],
  moved: Mark,
  taken: [Measurement],
  offset: Int,
  earlier: Totals,
  thresholds: Thresholds,
) {
  require mark.is_right(piece, thresholds), is_piece(piece, taken, offset)
  require is_so_far(earlier, taken, offset, thresholds), moved.is_after(mark, earlier)
  claim moved.is_right(taken, thresholds)

  row = mark.row_in(piece, thresholds)
  count_moves(piece, taken, offset, row, thresholds)
  prove every kind: Kind { moved.counts(taken, offset + row, kind, thresholds) }
}

proof fn marks_stay_right(
  marks: [Mark],
  piece: [Measurement],
  taken: [Measurement],
  thresholds: Thresholds,
) {
  require are_right(marks, piece, thresholds), is_piece(piece, taken, 0)
  claim are_right(marks, taken, thresholds)

  prove every mark in marks { mark.is_right(taken, thresholds) } by {
    mark_moves(mark, piece, mark, taken, 0, Totals {}, thresholds)
  }
}

proof fn runs_join(a: [Measurement], b: [Measurement], both: [Measurement], way: Way) {
  require a.size > 0, b.size > 0, both.size == a.size + b.size - 1
  require is_piece(a, both, 0), is_piece(b, both, a.size - 1)
  claim runs(both, way) == (runs(a, way) and runs(b, way))
  claim if runs(both, way) {
    way.gap(a[0].distance, b[0].distance) >= a.size - 1
      and way.gap(b[0].distance, b[b.size - 1].distance) >= b.size - 1
  }

  survey.runs_between(both, way, 0, a.size - 1)
}

// A span takes on a piece that starts at its last measurement, and hasn't yet marked any of it.
proof fn span_grows(before: Span, span: Span, piece: [Measurement], order: Order, gauge: Gauge) {
  spec offset = before.taken.size - 1

  require before.is_right(gauge), piece.size > 0, piece[0] == before.last, order.describes(piece)
  require span.taken == before.taken + piece[1..], span.last == piece[piece.size - 1]
  require span.order == before.order.then(order)
  require span.has_start_of(before), span.cuts == before.cuts, span.stops == before.stops

  claim span.has_right_ends(gauge), is_piece(piece, span.taken, offset)
  claim if not span.order.is_broken() {
    runs(piece, span.way())
      and span.is_marked_to(before.last.distance, gauge)
      and is_so_far(before.totals, span.taken, offset, gauge.thresholds)
  }

  runs_join(before.taken, piece, span.taken, :rising)
  runs_join(before.taken, piece, span.taken, :falling)
  if span.order.is_broken() { return }
  marks_stay_right(span.cuts, before.taken, span.taken, gauge.thresholds)
  marked_either_way(before, span.way(), gauge)
}

// A span of one measurement doesn't have a way yet, and has marked nothing.
proof fn marked_either_way(span: Span, way: Way, gauge: Gauge) {
  spec reach = Reach { from: span.first.distance, to: span.last.distance, way }

  require span.is_right(gauge), runs(span.taken, way)

  claim span.cuts.size > 0 and reach.is_marked_by(span.cuts[1..], span.stops, gauge)
}

spec fn Span.has_start_of(self, other: Span) -> Bool {
  @first == other.first
    and @first_place_above == other.first_place_above
    and @last_place_below == other.last_place_below
}

// The next place lies beyond the last that was marked. If there's none, they've all been marked.
proof fn place_is_next(span: Span, reach: Int, gauge: Gauge) {
  spec way = span.way()
  spec position = gauge.next_after(reach, way)

  require span.is_marked_to(reach, gauge)

  claim if gauge.places.get(position) is some(place) and way.gap(place, span.last.distance) >= 0 {
    way.gap(reach, place) > 0
  } else {
    span.is_marked_to(span.last.distance, gauge)
  }

  if gauge.places.get(position) is some(place) and way.gap(place, span.last.distance) >= 0 {
    return
  }

  last = gauge.next_after(span.last.distance, way)
  prove if 0 <= last < gauge.places.size { way.gap(span.last.distance, gauge.places[last]) > 0 }
}

proof fn mark_is_added(before: Span, span: Span, reach: Int, mark: Mark, gauge: Gauge) {
  spec way = span.way()
  spec position = gauge.next_after(reach, way)

  require before.is_marked_to(reach, gauge), span.has_course_of(before)
  require mark.is_right(span.taken, gauge.thresholds), way.gap(mark.at, span.last.distance) >= 0
  require 0 <= position < gauge.places.size and gauge.places[position] == mark.at
  require if gauge.is_drain[position] {
    span.cuts == before.cuts + [mark] and span.stops == before.stops
  } else {
    span.cuts == before.cuts and span.stops == before.stops + [mark]
  }

  claim span.is_marked_to(mark.at, gauge)

  prove is_rising(gauge.places)
  all = Reach { from: span.first.distance, to: mark.at, way }
  if gauge.is_drain[position] {
    lists_join(before.cuts[1..], [mark], span.cuts[1..], all, reach, gauge, true)
    lists_join(before.stops, [], span.stops, all, reach, gauge, false)
  } else {
    lists_join(before.cuts[1..], [], span.cuts[1..], all, reach, gauge, true)
    lists_join(before.stops, [mark], span.stops, all, reach, gauge, false)
  }
}

spec fn Span.has_course_of(self, other: Span) -> Bool {
  @first == other.first and @last == other.last and @order == other.order and @taken == other.taken
}

spec fn are_joined(both: [Mark], marks: [Mark], more: [Mark], earlier: Totals) -> Bool {
  both.size == marks.size + more.size
    and (every i in 0..marks.size { both[i] == marks[i] })
    and every i in marks.size..both.size {
      both[i].at == more[i - marks.size].at and both[i].is_after(more[i - marks.size], earlier)
    }
}

proof fn joined_are_right(
  both: [Mark],
  marks: [Mark],
  more: [Mark],
  piece: [Measurement],
  span: Span,
  offset: Int,
  thresholds: Thresholds,
) {
  require are_joined(both, marks, more, span.totals), is_piece(piece, span.taken, offset)
  require are_right(marks, span.taken, thresholds), are_right(more, piece, thresholds)
  require is_so_far(span.totals, span.taken, offset, thresholds)
  claim are_right(both, span.taken, thresholds)

  prove every i in marks.size..both.size { both[i].is_right(span.taken, thresholds) } by {
    mark_moves(more[i - marks.size], piece, both[i], span.taken, offset, span.totals, thresholds)
  }
}

proof fn marks_are_joined(before: Span, later: Span, span: Span, offset: Int, gauge: Gauge) {
  spec thresholds = gauge.thresholds

  require before.is_marked_to(later.first.distance, gauge), span.has_course_of(before)
  require later.is_right(gauge), runs(later.taken, span.way()), span.last == later.last
  require is_piece(later.taken, span.taken, offset),
    is_so_far(before.totals, span.taken, offset, thresholds)
  require later.cuts.size > 0 and are_joined(span.cuts, before.cuts, later.cuts[1..], before.totals)
  require are_joined(span.stops, before.stops, later.stops, before.totals)

  claim span.is_marked_to(span.last.distance, gauge)

  joined_are_right(span.cuts, before.cuts, later.cuts[1..], later.taken, before, offset, thresholds)
  joined_are_right(span.stops, before.stops, later.stops, later.taken, before, offset, thresholds)
  all = Reach { from: span.first.distance, to: span.last.distance, way: span.way() }
  lists_join(
    before.cuts[1..],
    later.cuts[1..],
    span.cuts[1..],
    all,
    later.first.distance,
    gauge,
    true,
  )
  lists_join(before.stops, later.stops, span.stops, all, later.first.distance, gauge, false)
}

spec fn in_trail_order(marks: [Mark], way: Way) -> [Mark] {
  if way is :falling { marks.reversed() } else { marks }
}

proof fn marks_are_turned(marks: [Mark], way: Way, taken: [Measurement], thresholds: Thresholds) {
  spec turned = in_trail_order(marks, way)

  require are_in_order(marks, way), are_right(marks, taken, thresholds)

  claim are_in_order(turned, :rising), are_right(turned, taken, thresholds)
  claim every place: Int { has_mark_at(turned, place) == has_mark_at(marks, place) }
}

// `cuts` are the span's, with one at its end.
proof fn span_is_finished(span: Span, end: Mark, cuts: [Mark], way: Way, gauge: Gauge) {
  spec first = span.first.distance
  spec last = span.last.distance
  spec stops = in_trail_order(span.stops, way)

  require span.is_right(gauge), not span.order.is_broken(), span.way() == way, first != last
  require end.at == last, end.is_after(Mark { at: last, step_start: last }, span.totals)
  require cuts
    == if span.cuts[span.cuts.size - 1].at == last { span.cuts } else { span.cuts + [end] }

  claim are_cuts(in_trail_order(cuts, way), span.taken, gauge)
  claim are_right(in_trail_order(cuts, way), span.taken, gauge.thresholds)
  claim are_stops(stops, min(first, last), max(first, last), gauge)
  claim are_right(stops, span.taken, gauge.thresholds)

  reach = Reach { from: first, to: last, way }
  prove end.is_right_at(span.taken, span.taken.size - 1, gauge.thresholds)
  prove every i in 1..span.cuts.size {
    span.cuts[i] == span.cuts[1..][i - 1] and reach.has(span.cuts[i].at)
  }

  prove are_in_order(span.cuts, way)
  marks_are_turned(cuts, way, span.taken, gauge.thresholds)
  marks_are_turned(span.stops, way, span.taken, gauge.thresholds)
  prove every place in min(first, last) + 1..max(first, last) {
    has_mark_at(cuts, place) == has_mark_at(span.cuts[1..], place)
      and has_mark_at(span.cuts[1..], place) == gauge.has(place, true)
      and has_mark_at(span.stops, place) == gauge.has(place, false)
  }
}
