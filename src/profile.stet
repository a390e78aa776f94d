// Boils a survey down to its running totals at a few places, in one pass. The totals between any
// two of those places then follow without the measurements.
part proofs/marks, proofs/spans

import sorted/numbers
import ./order { Order }
import ./plain_count { Kind, Query, field, is_so_far, part, so_far, up_to, whole }
import ./survey { Block, Distance, Measurement, SurveyError, Way, runs }
import ./totals { RunningTotals }
import ./tread { Thresholds, Totals }

// This is checked as a gauge is made, which is once for each survey.
type Rising = List<u32> where every i in 1..it.size { it[i - 1] < it[i] }

// What to measure a survey by. `is_drain` has an item for each place.
pub type Gauge { places: Rising, is_drain: List<Bool>, pub readonly thresholds: Thresholds }
  where is_drain.size == places.size

pub spec fn Gauge.has(self, place: Int, is_drain: Bool) -> Bool {
  any i in 0..@places.size { @places[i] == place and @is_drain[i] == is_drain }
}

// Leaves out any place that no survey could cover.
fn in_order(places: [Int]) -> List<u32> {
  claim is_rising(result)
  claim every place: u32 {
    result.has(place) == (places.has(place) and place <= survey.max_distance)
  }

  var sorted: List<u32> = places.filter_map(place => Distance.of(place))
  numbers.sort_u32s(edit sorted)
  sorted.dedup()
  sorted
}

inline fn position_in(places: [u32], place: u32) -> Size {
  claim if is_rising(places) { (places.get(result) == place) == places.has(place) }

  places.partition_point(each => each < place)
}

// The places may be in any order, and may repeat.
pub fn Gauge.new(drains: [Int], other_places: [Int], thresholds: Thresholds) -> Gauge {
  claim result.thresholds == thresholds
  claim every place: Distance { result.has(place, true) == drains.has(place) }
  claim every place: Distance {
    result.has(place, false) == (other_places.has(place) and not drains.has(place))
  }

  var places = in_order(drains), stops = in_order(other_places)
  stops.retain(stop => places.get(position_in(places, stop)) != stop)
  prove every place: Distance {
    stops.has(place) == (other_places.has(place) and not drains.has(place))
  }

  prove (places + stops).all_distinct(place => place)
  if not stops.is_empty() {
    places.extend(stops)
    numbers.sort_u32s(edit places)
  }

  prove is_rising(places)
  prove every place: Distance { places.has(place) == (drains.has(place) or stops.has(place)) }
  var is_drain = List.filled(places.size, true)
  for done, stop in stops {
    invariant every i in 0..places.size { is_drain[i] == not stops[..done].has(places[i]) }

    is_drain[position_in(places, stop)] = false
  }

  Gauge { places, is_drain, thresholds }
}

// The totals from the survey's first measurement to a place. The place lies in the step from
// `step_start`, and its exact climb is `climb_mm` plus `climb_rest` over that step's length.
pub type Mark {
  climb_mm: Int = 0,
  pub readonly at: Distance,
  step_start: Distance,
  climb_rest: u32 = 0,
  steep_cm: u32 = 0,
  fall_line_cm: u32 = 0,
  worn_cm: u32 = 0,
}

pub spec fn are_in_order(marks: [Mark], way: Way) -> Bool {
  every j in 0..marks.size {
    every i in 0..j { way.gap(marks[i].at, marks[j].at) > 0 }
  }
}

pub spec fn has_mark_at(marks: [Mark], place: Int) -> Bool {
  any mark in marks { mark.at == place }
}

// Returns the totals from `a` to a place in the step from `a` to `b`.
inline fn Mark.in_step(
  a: Measurement,
  b: Measurement,
  at: Distance,
  thresholds: Thresholds,
) -> Mark {
  claim result.at == at
  claim if a.distance < at <= b.distance or b.distance <= at < a.distance {
    result.is_right_at([a, b], 0, thresholds)
  }

  length_cm = max(a.distance, at) - min(a.distance, at)
  steep_cm = if tread.is_steep(a, b, thresholds) { length_cm } else { 0 }
  fall_line_cm = if tread.is_on_fall_line(a, b, thresholds) { length_cm } else { 0 }
  (climb, run_cm) = (Int(tread.rise_mm(a, b)) * length_cm, tread.run_cm(a, b))
  Mark {
    at,
    step_start: a.distance,
    climb_mm: climb / run_cm,
    climb_rest: u32(climb % run_cm),
    steep_cm,
    fall_line_cm,
    worn_cm: max(steep_cm, fall_line_cm),
  }
}

inline fn Mark.after(self, earlier: Totals) -> Mark {
  claim result.at == @at and result.is_after(self, earlier)

  Mark {
    ..self,
    climb_mm: earlier.climb_mm + @climb_mm,
    steep_cm: u32(earlier.steep_cm + @steep_cm),
    fall_line_cm: u32(earlier.fall_line_cm + @fall_line_cm),
    worn_cm: u32(earlier.worn_cm + @worn_cm),
  }
}

// The climb of each step that's cut is rounded up. Dropping the earlier mark's rest does that for
// its step, unless the two marks cut the same one.
inline fn Mark.since(self, earlier: Mark) -> Totals {
  shared_rest = if earlier.step_start == @step_start { earlier.climb_rest } else { 0 }
  Totals {
    climb_mm: @climb_mm - earlier.climb_mm + Int(@climb_rest > shared_rest),
    steep_cm: @steep_cm - earlier.steep_cm,
    fall_line_cm: @fall_line_cm - earlier.fall_line_cm,
    worn_cm: @worn_cm - earlier.worn_cm,
  }
}

// What's known of some neighboring measurements. The first cut is at the first of them, and each of
// the gauge's places that has been reached since has a cut or a stop. Once the order is broken the
// survey will be refused, so only `order`, `last` and `taken` are kept up.
type Span {
  first: Measurement,
  last: Measurement,
  order: Order,
  totals: Totals = Totals {},
  cuts: List<Mark>,
  stops: List<Mark> = [],
  last_place_below: Int,  // These two are the gauge's places on either side of `first`.
  first_place_above: Int,
  taken: ProofOnly<List<Measurement>>,
}

fn Span.new(first: Measurement, gauge: Gauge) -> Span {
  claim result.is_right(gauge) and result.taken == [first]

  start = Mark { at: first.distance, step_start: first.distance }
  Span {
    first,
    last: first,
    order: Order(),
    cuts: [start],
    last_place_below: gauge.places.partition_point(place => place < first.distance) - 1,
    first_place_above: gauge.places.partition_point(place => place <= first.distance),
    taken: proof_only([first]),
  }
}

// Returns the position in the gauge of the next place that has no mark.
inline fn Span.next_position(self) -> Int {
  marked = @cuts.size - 1 + @stops.size
  if @order.is_falling() { @last_place_below - marked } else { @first_place_above + marked }
}

// Returns that place, if the survey has reached it by `distance`.
inline fn Span.next_place(self, gauge: Gauge, distance: Distance) -> Distance? {
  place = try gauge.places.get(@next_position())
  is_reached = if @order.is_falling() { place >= distance } else { place <= distance }
  if is_reached { place } else { none }
}

inline fn Span.add_next(edit self, mark: Mark, gauge: Gauge) {
  if gauge.is_drain[@next_position()] { @cuts.push(mark) } else { @stops.push(mark) }
}

fn Span.step_to(edit self, next: Measurement, gauge: Gauge) {
  spec was_right = (old self).is_right(gauge)
  claim @taken == old @taken + [next]
  claim if was_right { @is_right(gauge) }

  last = replace(edit @last, next)
  @taken = proof_only(@taken + [next])
  order = Order.of_step(last.distance, next.distance)
  @order = @order.then(order)
  proof if was_right { span_grows(old self, self, [last, next], order, gauge) }
  if @order.is_broken() { return }

  spec var reach: Int = last.distance
  while @next_place(gauge, next.distance) is some(place) {
    invariant if was_right {
      @is_marked_to(reach, gauge) and @way().gap(last.distance, reach) >= 0
    }

    spec unmarked = self
    in_step = Mark.in_step(last, next, place, gauge.thresholds)
    mark = in_step.after(@totals)
    @add_next(mark, gauge)
    proof if was_right {
      mark_moves(in_step, [last, next], mark, @taken, @taken.size - 2, @totals, gauge.thresholds)
      mark_is_added(unmarked, self, reach, mark, gauge)
    }

    spec reach = place
  }

  proof if was_right { place_is_next(self, reach, gauge) }
  proof plain_count.whole_step_is_plain(last, next, gauge.thresholds)
  @totals = @totals.plus(tread.whole_step(last, next, gauge.thresholds))
}

fn Span.cross(edit self, block: Block, gauge: Gauge, edit running: RunningTotals) {
  require block.size > 0
  proved require @is_right(gauge), @last == block.at(0)
  claim @is_right(gauge) and @taken == old @taken + block.rows()[1..]

  spec before = self
  spec offset = @taken.size - 1
  @last = block.at(block.size - 1)
  @taken = proof_only(@taken + block.rows()[1..])
  order = Order.of_block(block)
  @order = @order.then(order)
  proof span_grows(before, self, block.rows(), order, gauge)
  if @order.is_broken() { return }

  running.count(block, gauge.thresholds)
  step_ends = block.distances[1..block.size]
  spec var reach: Int = block.distances[0]
  while @next_place(gauge, @last.distance) is some(place) {
    invariant @is_marked_to(reach, gauge) and @way().gap(block.distances[0], reach) >= 0

    spec unmarked = self
    row = if @order.is_falling() {
      step_ends.partition_point(end => end > place)
    } else {
      step_ends.partition_point(end => end < place)
    }

    (a, b) = (block.at(row), block.at(row + 1))
    in_step = Mark.in_step(a, b, place, gauge.thresholds)
    earlier = @totals.plus(running.before(row))
    mark = in_step.after(earlier)
    proof count_moves(block.rows(), @taken, offset, row, gauge.thresholds)
    proof mark_moves(in_step, [a, b], mark, @taken, offset + row, earlier, gauge.thresholds)
    @add_next(mark, gauge)
    proof mark_is_added(unmarked, self, reach, mark, gauge)
    spec reach = place
  }

  proof place_is_next(self, reach, gauge)
  proof count_moves(block.rows(), @taken, offset, block.size - 1, gauge.thresholds)
  @totals = @totals.plus(running.before(block.size - 1))
}

fn Span.append(edit self, later: Span, gauge: Gauge) {
  spec were_right = (old self).is_right(gauge) and later.is_right(gauge)
  claim @taken == old @taken + later.taken
  claim if were_right { @is_right(gauge) }

  @step_to(later.first, gauge)
  spec before = self
  spec offset = @taken.size - 1
  @last = later.last
  @taken = proof_only(old @taken + later.taken)
  @order = @order.then(later.order)
  proof if were_right { span_grows(before, self, later.taken, later.order, gauge) }
  if @order.is_broken() { return }

  spec unmarked = self
  add_after(edit @cuts, later.cuts[1..], @totals)
  add_after(edit @stops, later.stops, @totals)
  proof if were_right { marks_are_joined(unmarked, later, self, offset, gauge) }

  @totals = @totals.plus(later.totals)
}

inline fn add_after(edit marks: List<Mark>, more: [Mark], earlier: Totals) {
  claim are_joined(marks, old marks, more, earlier)

  for mark in more { marks.push(mark.after(earlier)) }
}

// A survey, or a piece of one, as far as it has been read.
pub type Tally { span: Span? = none }

pub fn Tally.new() -> Tally {
  claim result.taken() == [] and every gauge: Gauge { result.is_right(gauge) }

  Tally {}
}

// The measurements that it has been given.
pub spec fn Tally.taken(self) -> [Measurement] {
  opaque

  if @span is some(span) { span.taken } else { [] }
}

// Whether they have all been measured by this gauge.
pub spec fn Tally.is_right(self, gauge: Gauge) -> Bool {
  opaque

  if @span is some(span) { span.is_right(gauge) }
}

// `running` is only scratch space.
pub fn Tally.add(edit self, block: Block, gauge: Gauge, edit running: RunningTotals) {
  proved require @is_right(gauge)
  claim @is_right(gauge) and @taken() == (old self).taken() + block.rows()

  if block.size == 0 { return }
  if edit @span is some(span) {
    span.step_to(block.at(0), gauge)
    span.cross(block, gauge, edit running)
  } else {
    var span = Span(block.at(0), gauge)
    span.cross(block, gauge, edit running)
    @span = span
  }
}

// Adds the piece of the survey that comes next. It has no `proved require`, as the prover couldn't
// show one for a call from another core.
pub fn Tally.append(edit self, take later: Tally, gauge: Gauge) {
  claim if (old self).is_right(gauge) and later.is_right(gauge) { @is_right(gauge) }
  claim @taken() == (old self).taken() + later.taken()

  var next = (take later.span) else return
  if edit @span is some(span) {
    span.append(next, gauge)
  } else {
    next.cuts.reserve_exact(gauge.places.size + 2 - next.cuts.size)
    @span = next
  }
}

// A whole survey's marks, in trail order. `cuts` are at its ends and at the drains between them,
// and `stops` are at the gauge's other places. `taken` is the survey's measurements.
pub type Profile {
  pub readonly cuts: List<Mark>,
  pub readonly stops: List<Mark>,
  pub readonly way: Way,
  pub readonly taken: ProofOnly<List<Measurement>>,
  pub readonly gauge: ProofOnly<Gauge>,
} where cuts.size >= 2
  // An accepted survey's distances all rise, or all fall.
  claim @taken.size >= 2 and runs(@taken, @way)
  // The cuts are exactly the trail's ends and its drains, each once and in order.
  claim are_cuts(@cuts, @taken, @gauge)
  claim are_stops(@stops, @cuts[0].at, @cuts[@cuts.size - 1].at, @gauge)
  claim are_right(@cuts, @taken, @gauge.thresholds) and are_right(@stops, @taken, @gauge.thresholds)

pub spec fn are_cuts(cuts: [Mark], taken: [Measurement], gauge: Gauge) -> Bool {
  opaque

  if cuts.size == 0 or taken.size == 0 { return false }
  (first, last) = (taken[0].distance, taken[taken.size - 1].distance)
  (start, end) = (min(first, last), max(first, last))
  are_in_order(cuts, :rising)
    and cuts[0].at == start
    and cuts[cuts.size - 1].at == end
    and every place in start + 1..end { has_mark_at(cuts, place) == gauge.has(place, true) }
}

spec fn are_stops(stops: [Mark], start: Int, end: Int, gauge: Gauge) -> Bool {
  opaque

  are_in_order(stops, :rising)
    and every place in start + 1..end { has_mark_at(stops, place) == gauge.has(place, false) }
}

// The distances may fall, as they do if the surveyor walked back along the same markers.
pub fn Tally.finish(take self, gauge: Gauge) -> Profile {
  proved require @is_right(gauge)
  claim succeeds == (@taken().size >= 2 and (runs(@taken(), :rising) or runs(@taken(), :falling)))
  claim if succeeds { result.taken == @taken() and result.gauge == gauge }

  var span = (take @span) else fail SurveyError.too_short
  (first, last) = (span.first.distance, span.last.distance)
  proof survey.runs_between(span.taken, :rising, 0, span.taken.size - 1)
  proof survey.runs_between(span.taken, :falling, 0, span.taken.size - 1)
  span.order.check(first, last)
  if first == last { fail SurveyError.too_short }

  spec open = span
  end = Mark { at: last, step_start: last }.after(span.totals)
  if span.cuts[span.cuts.size - 1].at != last { span.cuts.push(end) }

  spec closed = span.cuts
  way: Way = if first < last { :rising } else { :falling }
  if way is :falling {
    span.cuts.reverse()
    span.stops.reverse()
  }

  proof span_is_finished(open, end, closed, way, gauge)
  Profile {
    cuts: take span.cuts,
    stops: take span.stops,
    way,
    taken: span.taken,
    gauge: proof_only(gauge),
  }
}

pub fn of(blocks: [Block], gauge: Gauge) -> Profile {
  claim if succeeds {
    result.taken == blocks.flat_map(block => block.rows()) and result.gauge == gauge
  }

  var tally = Tally(), running = RunningTotals()
  for done, block in blocks {
    invariant tally.is_right(gauge)
      and tally.taken() == blocks[..done].flat_map(each => each.rows())

    tally.add(block, gauge, edit running)
  }

  tally.finish(gauge)
}

pub fn Profile.start(self) -> Distance { @cuts[0].at }
pub fn Profile.end(self) -> Distance { @cuts[@cuts.size - 1].at }

pub spec fn Profile.covers(self, place: Int) -> Bool {
  @cuts[0].at <= place <= @cuts[@cuts.size - 1].at
}

// Whether this is a mark of this survey, as its cuts and what `mark_at` returns are.
pub spec fn Profile.owns(self, mark: Mark) -> Bool { mark.is_right(@taken, @gauge.thresholds) }

// The plain count of the survey's measurements, between two places.
pub spec fn Profile.count(self, kind: Kind, from: Int, to: Int) -> Int {
  plain_count.total(@taken, Query { kind, from, to, thresholds: @gauge.thresholds })
}

pub inline fn Profile.between(self, from: Mark, to: Mark) -> Totals {
  // The totals between any two cuts or stops are exactly those of the plain count.
  claim every kind: Kind {
    if @owns(from) and @owns(to) and from.at <= to.at {
      field(result, kind) == @count(kind, from.at, to.at)
    }
  } by {
    (earlier, later) = if @way is :falling { (to, from) } else { (from, to) }
    query = Query { kind, from: from.at, to: to.at, thresholds: @gauge.thresholds }
    difference_is_count(@taken, @way, earlier, later, query)
  }

  if @way is :falling { from.since(to) } else { to.since(from) }
}

fn find_mark(marks: [Mark], place: Int) -> Mark? {
  claim if result is some(mark) { mark.at == place and marks.has(mark) }
  claim if are_in_order(marks, :rising) and has_mark_at(marks, place) { result is not none }

  mark = try marks.get(marks.partition_point(each => each.at < place))
  if mark.at == place { mark } else { none }
}

// Whether there's a cut or a stop at this place.
pub spec fn Profile.is_marked_at(self, place: Int) -> Bool {
  opaque

  has_mark_at(@cuts, place) or has_mark_at(@stops, place)
}

pub fn Profile.mark_at(self, place: Int) -> Mark {
  proved require @is_marked_at(place)
  claim result.at == place and @owns(result)
  claim never panics

  find_mark(@stops, place) else find_mark(@cuts, place) else panic("the place was in the gauge")
}
