// Why a span has a right mark at each of the gauge's places, however its steps are added.
part of profile

spec fn Span.is_right(self, gauge: Gauge) -> Bool {
  opaque

  is_so_far(@totals, @steps, @steps.size) and @is_marked_to(@to, gauge)
}

spec fn Span.is_marked_to(self, reach: Int, gauge: Gauge) -> Bool {
  @first_position == gauge.next_after(@from, @way)
    and @way.gap(reach, @to) >= 0
    and are_right(@cuts, @steps)
    and are_right(@waypoints, @steps)
    and Reach { from: @from, to: reach, way: @way }.is_marked_by(@cuts, @waypoints, gauge)
}

spec fn are_right(marks: [Mark], steps: [Step]) -> Bool {
  opaque

  every mark in marks { mark.is_right(steps) }
}

// The position of the first place that lies beyond a distance, which may be off either end.
spec fn Gauge.next_after(self, distance: Int, way: Way) -> Int {
  opaque

  claim if way is :rising { 0 <= result <= @places.size } else { -1 <= result < @places.size }
  claim every i in 0..@places.size {
    (way.gap(i, result) > 0) == (way.gap(@places[i], distance) >= 0)
  }

  prove is_rising(@places)

  if way is :rising {
    @places.partition_point(place => place <= distance)
  } else {
    @places.partition_point(place => place < distance) - 1
  }
}

// The trail beyond `from`, up to and including `to`.
spec data Reach { from: Int, to: Int, way: Way }

spec fn Reach.has(self, place: Int) -> Bool {
  @way.gap(@from, place) > 0 and @way.gap(place, @to) >= 0
}

spec fn Reach.is_marked_by(self, cuts: [Mark], waypoints: [Mark], gauge: Gauge) -> Bool {
  @way.gap(@from, @to) >= 0
    and @way.gap(gauge.next_after(@from, @way), gauge.next_after(@to, @way))
      == cuts.size + waypoints.size
    and @lists(cuts, gauge, true)
    and @lists(waypoints, gauge, false)
}

// Whether the marks are at just its drains, or at just its other places, in order.
spec fn Reach.lists(self, marks: [Mark], gauge: Gauge, is_drain: Bool) -> Bool {
  opaque

  are_in_order(marks, @way)
    and (every mark in marks {
      @has(mark.at)
        and if is_drain { gauge.has_drain(mark.at) } else { gauge.has_waypoint(mark.at) }
    })
    and every i in 0..gauge.places.size {
      if @has(gauge.places[i]) and gauge.is_drain[i] == is_drain {
        has_mark_at(marks, gauge.places[i])
      }
    }
}

proof fn lists_join(
  a: [Mark],
  b: [Mark],
  both: [Mark],
  reach: Reach,
  middle: Int,
  gauge: Gauge,
  is_drain: Bool,
) {
  require reach.way.gap(reach.from, middle) >= 0, reach.way.gap(middle, reach.to) >= 0
  require Reach { ..reach, to: middle }.lists(a, gauge, is_drain)
  require Reach { ..reach, from: middle }.lists(b, gauge, is_drain)
  require both.size == a.size + b.size
  require every i in 0..both.size {
    both[i].at == if i < a.size { a[i].at } else { b[i - a.size].at }
  }

  claim reach.lists(both, gauge, is_drain)
}

spec fn is_piece(piece: [Step], steps: [Step], offset: Int) -> Bool {
  0 <= offset
    and offset + piece.size <= steps.size
    and every i in 0..piece.size { piece[i] == steps[offset + i] }
}

proof fn count_moves(piece: [Step], steps: [Step], offset: Int, row: Int) {
  require is_piece(piece, steps, offset), 0 <= row <= piece.size
  decreases row
  claim every kind: Kind {
    so_far(steps, offset + row, kind) == so_far(steps, offset, kind) + so_far(piece, row, kind)
  }

  if row > 0 { count_moves(piece, steps, offset, row - 1) }
}

spec fn Mark.is_after(self, mark: Mark, earlier: Totals) -> Bool {
  opaque

  @at == mark.at
    and @step_start == mark.step_start
    and @climb_rest == mark.climb_rest
    and @unit == mark.unit
    and every kind: Kind { @total(kind) == field(earlier, kind) + mark.total(kind) }
}

// A mark that's right for a piece of a survey is right for all of it, once what came before is
// added.
proof fn mark_moves(
  mark: Mark,
  piece: [Step],
  moved: Mark,
  steps: [Step],
  offset: Int,
  earlier: Totals,
) {
  require mark.is_right(piece), is_piece(piece, steps, offset)
  require is_so_far(earlier, steps, offset), moved.is_after(mark, earlier)
  claim moved.is_right(steps)

  row = mark.row_in(piece)
  count_moves(piece, steps, offset, row)
  prove every kind: Kind { moved.counts(steps, offset + row, kind) }
}

proof fn marks_stay_right(marks: [Mark], piece: [Step], steps: [Step]) {
  require are_right(marks, piece), is_piece(piece, steps, 0)
  claim are_right(marks, steps)

  prove every mark in marks { mark.is_right(steps) } by {
    mark_moves(mark, piece, mark, steps, 0, Totals {})
  }
}

spec fn Span.leads_to(self, block: StepBlock) -> Bool {
  block.size > 0 and block.steps()[0].from == @to and follow(block.steps(), @way)
}

proof fn ends_are_in_order(block: StepBlock, way: Way) {
  require block.size > 0, follow(block.steps(), way)
  claim way.gap(block.distances[0], block.distances[1]) > 0
  claim way.gap(block.distances[0], block.distances[block.size]) > 0
}

// A span takes on some more steps, and hasn't yet marked any of them.
proof fn span_grows(before: Span, span: Span, piece: [Step], gauge: Gauge) {
  require before.is_right(gauge), span.way.gap(before.to, span.to) >= 0
  require span.steps == before.steps + piece
  require span.has_start_of(before), span.cuts == before.cuts, span.waypoints == before.waypoints

  claim is_piece(piece, span.steps, before.steps.size), span.is_marked_to(before.to, gauge)
  claim is_so_far(before.totals, span.steps, before.steps.size)

  marks_stay_right(span.cuts, before.steps, span.steps)
}

spec fn Span.has_start_of(self, other: Span) -> Bool {
  @way == other.way and @from == other.from and @first_position == other.first_position
}

// The next place lies beyond the last that was marked. If there's none, they've all been marked.
proof fn place_is_next(span: Span, reach: Int, gauge: Gauge) {
  spec way = span.way
  spec position = gauge.next_after(reach, way)

  require span.is_marked_to(reach, gauge)

  claim if gauge.places.get(position) is some(place) and way.gap(place, span.to) >= 0 {
    way.gap(reach, place) > 0
  } else {
    span.is_marked_to(span.to, gauge)
  }

  if gauge.places.get(position) is some(place) and way.gap(place, span.to) >= 0 { return }

  last = gauge.next_after(span.to, way)
  prove if 0 <= last < gauge.places.size { way.gap(span.to, gauge.places[last]) > 0 }
}

proof fn mark_is_added(before: Span, span: Span, reach: Int, mark: Mark, gauge: Gauge) {
  spec way = span.way
  spec position = gauge.next_after(reach, way)

  require before.is_marked_to(reach, gauge), span.has_course_of(before)
  require mark.is_right(span.steps), way.gap(mark.at, span.to) >= 0
  require 0 <= position < gauge.places.size and gauge.places[position] == mark.at
  require if gauge.is_drain[position] {
    span.cuts == before.cuts + [mark] and span.waypoints == before.waypoints
  } else {
    span.cuts == before.cuts and span.waypoints == before.waypoints + [mark]
  }

  claim span.is_marked_to(mark.at, gauge)

  prove is_rising(gauge.places)
  all = Reach { from: span.from, to: mark.at, way }
  if gauge.is_drain[position] {
    lists_join(before.cuts, [mark], span.cuts, all, reach, gauge, true)
    lists_join(before.waypoints, [], span.waypoints, all, reach, gauge, false)
  } else {
    lists_join(before.cuts, [], span.cuts, all, reach, gauge, true)
    lists_join(before.waypoints, [mark], span.waypoints, all, reach, gauge, false)
  }
}

spec fn Span.has_course_of(self, other: Span) -> Bool {
  @has_start_of(other) and @to == other.to and @steps == other.steps
}

spec fn are_joined(both: [Mark], marks: [Mark], more: [Mark], earlier: Totals) -> Bool {
  both.size == marks.size + more.size
    and (every i in 0..marks.size { both[i] == marks[i] })
    and every i in marks.size..both.size {
      both[i].at == more[i - marks.size].at and both[i].is_after(more[i - marks.size], earlier)
    }
}

proof fn joined_are_right(
  both: [Mark],
  marks: [Mark],
  more: [Mark],
  piece: [Step],
  span: Span,
  offset: Int,
) {
  require are_joined(both, marks, more, span.totals), is_piece(piece, span.steps, offset)
  require are_right(marks, span.steps), are_right(more, piece)
  require is_so_far(span.totals, span.steps, offset)
  claim are_right(both, span.steps)

  prove every i in marks.size..both.size { both[i].is_right(span.steps) } by {
    mark_moves(more[i - marks.size], piece, both[i], span.steps, offset, span.totals)
  }
}

proof fn marks_are_joined(before: Span, later: Span, span: Span, offset: Int, gauge: Gauge) {
  require before.is_marked_to(later.from, gauge), span.has_course_of(before)
  require later.is_right(gauge), later.way == span.way, span.to == later.to
  require is_piece(later.steps, span.steps, offset), is_so_far(before.totals, span.steps, offset)
  require are_joined(span.cuts, before.cuts, later.cuts, before.totals)
  require are_joined(span.waypoints, before.waypoints, later.waypoints, before.totals)

  claim span.is_marked_to(span.to, gauge)

  joined_are_right(span.cuts, before.cuts, later.cuts, later.steps, before, offset)
  joined_are_right(span.waypoints, before.waypoints, later.waypoints, later.steps, before, offset)
  all = Reach { from: span.from, to: span.to, way: span.way }
  lists_join(before.cuts, later.cuts, span.cuts, all, later.from, gauge, true)
  lists_join(before.waypoints, later.waypoints, span.waypoints, all, later.from, gauge, false)
}

spec fn in_trail_order(marks: [Mark], way: Way) -> [Mark] {
  if way is :falling { marks.reversed() } else { marks }
}

proof fn marks_are_turned(marks: [Mark], way: Way, steps: [Step]) {
  spec turned = in_trail_order(marks, way)

  require are_in_order(marks, way), are_right(marks, steps)

  claim are_in_order(turned, :rising), are_right(turned, steps)
  claim every place: Int { has_mark_at(turned, place) == has_mark_at(marks, place) }
}

// `cuts` are the span's, with one at each end.
proof fn span_is_finished(span: Span, end: Mark, cuts: [Mark], gauge: Gauge) {
  spec first = span.from
  spec last = span.to
  spec way = span.way
  spec open = [Mark { at: first, step_start: first }] + span.cuts
  spec waypoints = in_trail_order(span.waypoints, way)

  require span.is_right(gauge), first != last, follow(span.steps, way), span.steps.size > 0
  require span.steps[0].from == first, span.steps[span.steps.size - 1].to == last
  require end.at == last, end.is_after(Mark { at: last, step_start: last }, span.totals)
  require cuts == if open[open.size - 1].at == last { open } else { open + [end] }

  claim are_cuts(in_trail_order(cuts, way), first, last, gauge)
  claim are_right(in_trail_order(cuts, way), span.steps)
  claim are_waypoints(waypoints, min(first, last), max(first, last), gauge)
  claim are_right(waypoints, span.steps)

  reach = Reach { from: first, to: last, way }
  prove open[0].is_right_at(span.steps, 0)
  prove end.is_right_at(span.steps, span.steps.size - 1)
  prove every i in 1..open.size { open[i] == span.cuts[i - 1] and reach.has(open[i].at) }
  marks_are_turned(cuts, way, span.steps)
  marks_are_turned(span.waypoints, way, span.steps)
  prove every place in min(first, last) + 1..max(first, last) {
    has_mark_at(cuts, place) == has_mark_at(span.cuts, place)
      and has_mark_at(span.cuts, place) == gauge.has_drain(place)
      and has_mark_at(span.waypoints, place) == gauge.has_waypoint(place)
  }
}
