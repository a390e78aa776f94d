// Boils a survey down to its running totals at a few places, in one pass. The totals between any
// two of those places then follow without the measurements.
part proofs/marks

import sorted/numbers
import ./order { Order }
import ./plain_count { Kind, Query, field, is_count, is_so_far, part, so_far, up_to, whole }
import ./survey { Block, Distance, Measurement, SurveyError, Way, runs }
import ./totals { RunningTotals }
import ./tread { Thresholds, Totals }

// This is checked as a gauge is made, which is once for each survey.
type Rising = List<u32> where every i in 1..it.size { it[i - 1] < it[i] }

// What to measure a survey by. `is_drain` has an item for each place.
pub type Gauge { places: Rising, is_drain: List<Bool>, thresholds: Thresholds }
  where is_drain.size == places.size

pub spec fn Gauge.has(self, place: Int, is_drain: Bool) -> Bool {
  any i in 0..@places.size { @places[i] == place and @is_drain[i] == is_drain }
}

// Leaves out any place that no survey could cover.
fn in_order(places: [Int]) -> List<u32> {
  claim is_rising(result)
  claim every place: u32 {
    result.has(place) == (places.has(place) and place <= survey.max_distance)
  }

  var sorted: List<u32> = places.filter_map(place => Distance.of(place))
  numbers.sort_u32s(edit sorted)
  sorted.dedup()
  sorted
}

inline fn position_in(places: [u32], place: u32) -> Size {
  claim if is_rising(places) { (places.get(result) == place) == places.has(place) }

  places.partition_point(each => each < place)
}

// The places may be in any order, and may repeat.
pub fn Gauge.new(drains: [Int], other_places: [Int], thresholds: Thresholds) -> Gauge {
  claim result.thresholds == thresholds
  claim every place: Distance { result.has(place, true) == drains.has(place) }
  claim every place: Distance {
    result.has(place, false) == (other_places.has(place) and not drains.has(place))
  }

  var places = in_order(drains), stops = in_order(other_places)
  stops.retain(stop => places.get(position_in(places, stop)) != stop)
  prove every place: Distance {
    stops.has(place) == (other_places.has(place) and not drains.has(place))
  }

  prove (places + stops).all_distinct(place => place)
  if not stops.is_empty() {
    places.extend(stops)
    numbers.sort_u32s(edit places)
  }

  prove places.all_distinct(place => place)
  prove is_rising(places)
  prove every place: Distance { places.has(place) == (drains.has(place) or stops.has(place)) }
  prove every stop in stops { places.has(stop) }
  var is_drain = List.filled(places.size, true)
  for done, stop in stops {
    invariant every i in 0..places.size { is_drain[i] == not stops[..done].has(places[i]) }

    is_drain[position_in(places, stop)] = false
  }

  Gauge { places, is_drain, thresholds }
}

// The totals from the survey's first measurement to a place. The place lies in the step from
// `step_start`, and its exact climb is `climb_mm` plus `climb_rest` over that step's length.
pub type Mark {
  climb_mm: Int = 0,
  pub readonly at: Distance,
  step_start: Distance,
  climb_rest: u32 = 0,
  steep_cm: u32 = 0,
  fall_line_cm: u32 = 0,
  worn_cm: u32 = 0,
}

// Returns the totals from `a` to a place in the step from `a` to `b`.
inline fn Mark.in_step(
  a: Measurement,
  b: Measurement,
  at: Distance,
  thresholds: Thresholds,
) -> Mark {
  length_cm = max(a.distance, at) - min(a.distance, at)
  steep_cm = if tread.is_steep(a, b, thresholds) { length_cm } else { 0 }
  fall_line_cm = if tread.is_on_fall_line(a, b, thresholds) { length_cm } else { 0 }
  (climb, run_cm) = (Int(tread.rise_mm(a, b)) * length_cm, tread.run_cm(a, b))
  Mark {
    at,
    step_start: a.distance,
    climb_mm: climb / run_cm,
    climb_rest: u32(climb % run_cm),
    steep_cm,
    fall_line_cm,
    worn_cm: max(steep_cm, fall_line_cm),
  }
}

inline fn Mark.after(self, earlier: Totals) -> Mark {
  Mark {
    ..self,
    climb_mm: earlier.climb_mm + @climb_mm,
    steep_cm: u32(earlier.steep_cm + @steep_cm),
    fall_line_cm: u32(earlier.fall_line_cm + @fall_line_cm),
    worn_cm: u32(earlier.worn_cm + @worn_cm),
  }
}

// The climb of each step that's cut is rounded up. Dropping the earlier mark's rest does that for
// its step, unless the two marks cut the same one.
inline fn Mark.since(self, earlier: Mark) -> Totals {
  shared_rest = if earlier.step_start == @step_start { earlier.climb_rest } else { 0 }
  Totals {
    climb_mm: @climb_mm - earlier.climb_mm + Int(@climb_rest > shared_rest),
    steep_cm: @steep_cm - earlier.steep_cm,
    fall_line_cm: @fall_line_cm - earlier.fall_line_cm,
    worn_cm: @worn_cm - earlier.worn_cm,
  }
}

// What's known of some neighboring measurements. The first cut is at the first of them, and each of
// the gauge's places that has been reached since has a cut or a stop. Once the order is broken the
// survey will be refused, so only `order` and `last` are kept up.
type Span {
  first: Measurement,
  last: Measurement,
  order: Order,
  totals: Totals = Totals {},
  cuts: List<Mark>,
  stops: List<Mark> = [],
  last_place_below: Int,  // These two are the gauge's places on either side of `first`.
  first_place_above: Int,
}

fn Span.new(first: Measurement, gauge: Gauge) -> Span {
  Span {
    first,
    last: first,
    order: Order(),
    cuts: [Mark { at: first.distance, step_start: first.distance }],
    last_place_below: gauge.places.partition_point(place => place < first.distance) - 1,
    first_place_above: gauge.places.partition_point(place => place <= first.distance),
  }
}

// Returns the position in the gauge of the next place that has no mark.
inline fn Span.next_position(self) -> Int {
  marked = @cuts.size - 1 + @stops.size
  if @order.is_falling() { @last_place_below - marked } else { @first_place_above + marked }
}

// Returns that place, if the survey has reached it by `distance`.
inline fn Span.next_place(self, gauge: Gauge, distance: Distance) -> Distance? {
  place = try gauge.places.get(@next_position())
  is_reached = if @order.is_falling() { place >= distance } else { place <= distance }
  if is_reached { place } else { none }
}

inline fn Span.add_next(edit self, mark: Mark, gauge: Gauge) {
  if gauge.is_drain[@next_position()] { @cuts.push(mark) } else { @stops.push(mark) }
}

fn Span.step_to(edit self, next: Measurement, gauge: Gauge) {
  last = replace(edit @last, next)
  @order = @order.then(Order.of_step(last.distance, next.distance))
  if @order.is_broken() { return }

  while @next_place(gauge, next.distance) is some(place) {
    @add_next(Mark.in_step(last, next, place, gauge.thresholds).after(@totals), gauge)
  }

  @totals = @totals.plus(tread.whole_step(last, next, gauge.thresholds))
}

// The span has to end at the block's first measurement.
fn Span.cross(edit self, block: Block, gauge: Gauge, edit running: RunningTotals) {
  require block.size > 0

  @last = block.at(block.size - 1)
  @order = @order.then(Order.of_block(block))
  if @order.is_broken() { return }

  running.count(block, gauge.thresholds)
  step_ends = block.distances[1..block.size]
  while @next_place(gauge, @last.distance) is some(place) {
    row = if @order.is_falling() {
      step_ends.partition_point(end => end > place)
    } else {
      step_ends.partition_point(end => end < place)
    }

    mark = Mark.in_step(block.at(row), block.at(row + 1), place, gauge.thresholds)
    @add_next(mark.after(@totals.plus(running.before(row))), gauge)
  }

  @totals = @totals.plus(running.before(block.size - 1))
}

fn Span.append(edit self, later: Span, gauge: Gauge) {
  @step_to(later.first, gauge)
  @last = later.last
  @order = @order.then(later.order)
  if @order.is_broken() { return }

  for cut in later.cuts[1..] { @cuts.push(cut.after(@totals)) }
  for stop in later.stops { @stops.push(stop.after(@totals)) }
  @totals = @totals.plus(later.totals)
}

// A survey, or a piece of one, as far as it has been read.
pub type Tally { span: Span? = none }

pub fn Tally.new() -> Tally { Tally {} }

// `running` is only scratch space.
pub fn Tally.add(edit self, block: Block, gauge: Gauge, edit running: RunningTotals) {
  if block.size == 0 { return }
  if edit @span is some(span) {
    span.step_to(block.at(0), gauge)
    span.cross(block, gauge, edit running)
  } else {
    var span = Span(block.at(0), gauge)
    span.cross(block, gauge, edit running)
    @span = span
  }
}

// Adds the piece of the survey that comes next.
pub fn Tally.append(edit self, take later: Tally, gauge: Gauge) {
  var next = (take later.span) else return
  if edit @span is some(span) {
    span.append(next, gauge)
  } else {
    next.cuts.reserve_exact(gauge.places.size + 2 - next.cuts.size)
    @span = next
  }
}

// A whole survey's marks, in trail order. `cuts` are at its ends and at the drains between them,
// and `stops` are at the gauge's other places.
pub type Profile { pub readonly cuts: List<Mark>, stops: List<Mark>, was_falling: Bool }
  where cuts.size >= 2

// The distances may fall, as they do if the surveyor walked back along the same markers.
pub fn Tally.finish(take self) -> Profile {
  var span = (take @span) else fail SurveyError.too_short
  (first, last) = (span.first.distance, span.last.distance)
  span.order.check(first, last)
  if first == last { fail SurveyError.too_short }

  if span.cuts[span.cuts.size - 1].at != last {
    span.cuts.push(Mark { at: last, step_start: last }.after(span.totals))
  }

  if first > last {
    span.cuts.reverse()
    span.stops.reverse()
  }

  Profile { cuts: take span.cuts, stops: take span.stops, was_falling: first > last }
}

pub fn of(blocks: [Block], gauge: Gauge) -> Profile {
  tested claim if succeeds {
    taken = blocks.flat_map(block => range_list(0, block.size).map(row => block.at(row)))
    trail = if result.was_falling { taken.reversed() } else { taken }
    every i in 1..result.cuts.size {
      (from, to) = (result.cuts[i - 1], result.cuts[i])
      every kind: Kind {
        query = Query { kind, from: from.at, to: to.at, thresholds: gauge.thresholds }
        field(result.between(from, to), kind) == plain_count.total(trail, query)
      }
    }
  }

  var tally = Tally(), running = RunningTotals()
  for block in blocks { tally.add(block, gauge, edit running) }
  tally.finish()
}

pub fn Profile.start(self) -> Distance { @cuts[0].at }
pub fn Profile.end(self) -> Distance { @cuts[@cuts.size - 1].at }

// `from` is the mark that's nearer to the start of the trail.
pub inline fn Profile.between(self, from: Mark, to: Mark) -> Totals {
  if @was_falling { from.since(to) } else { to.since(from) }
}

fn find_mark(marks: [Mark], place: Int) -> Mark? {
  mark = try marks.get(marks.partition_point(each => each.at < place))
  if mark.at == place { mark } else { none }
}

pub fn Profile.mark_at(self, place: Int) -> Mark {
  find_mark(@stops, place) else find_mark(@cuts, place) else panic("the place was in the gauge")
}
