// Boils a survey down to its running totals at a few places, in one pass. The totals between any
// two of those places then follow without the measurements.
part counter, proofs/counter, proofs/marks, proofs/spans

import sorted/numbers
import ./order { Course }
import ./plain_count {
  Kind, Query, field, first_in_reach, follow, in_hundredths, is_in_reach, is_so_far, last_in_reach,
  part, so_far, up_to, whole,
}
import ./survey {
  Block, Distance, Measurement, RowCount, SurveyError, Way, block_rows, meters, runs,
}
import ./totals { StepBlock }
import ./tread { ClimbUnit, Step, Thresholds, Totals }
import ./window { Window }

// This is checked as a gauge is made, which is once for each survey.
type Rising = List<u32> where every i in 1..it.size { it[i - 1] < it[i] }

// What to measure a survey by. `is_drain` has an item for each place. One that has no drain, but
// only a trailhead or a camp, is a waypoint.
pub type Gauge { places: Rising, is_drain: List<Bool>, pub readonly thresholds: Thresholds }
  where is_drain.size == places.size

pub spec fn Gauge.has_drain(self, place: Int) -> Bool {
  any i in 0..@places.size { @places[i] == place and @is_drain[i] }
}

pub spec fn Gauge.has_waypoint(self, place: Int) -> Bool {
  any i in 0..@places.size { @places[i] == place and not @is_drain[i] }
}

// Leaves out any place that no survey could cover.
fn in_order(places: [Int]) -> List<u32> {
  claim is_rising(result)
  claim every place: u32 {
    result.has(place) == (places.has(place) and place <= survey.max_distance)
  }

  var sorted: List<u32> = places.filter_map(place => Distance.of(place))
  numbers.sort_u32s(edit sorted)
  sorted.dedup()
  sorted
}

inline fn position_in(places: [u32], place: u32) -> Size {
  claim if is_rising(places) { (places.get(result) == place) == places.has(place) }

  places.partition_point(each => each < place)
}

// The places may be in any order, and may repeat.
pub fn Gauge.new(drains: [Int], other_places: [Int], thresholds: Thresholds) -> Gauge {
  claim result.thresholds == thresholds
  claim every place: Distance { result.has_drain(place) == drains.has(place) }
  claim every place: Distance {
    result.has_waypoint(place) == (other_places.has(place) and not drains.has(place))
  }

  var places = in_order(drains), waypoints = in_order(other_places)
  waypoints.retain(waypoint => places.get(position_in(places, waypoint)) != waypoint)
  prove every place: Distance {
    waypoints.has(place) == (other_places.has(place) and not drains.has(place))
  }

  prove (places + waypoints).all_distinct(place => place)
  if not waypoints.is_empty() {
    places.extend(waypoints)
    numbers.sort_u32s(edit places)
  }

  prove is_rising(places)
  prove every place: Distance {
    places.has(place) == (drains.has(place) or waypoints.has(place))
  }

  var is_drain = List.filled(places.size, true)
  for done, waypoint in waypoints {
    invariant every i in 0..places.size { is_drain[i] == not waypoints[..done].has(places[i]) }

    is_drain[position_in(places, waypoint)] = false
  }

  Gauge { places, is_drain, thresholds }
}

// The totals from the survey's first measurement to a place. The place lies in the step from
// `step_start`, and its exact climb is `climb` plus `climb_rest` units over that step's length.
pub type Mark {
  climb: Int = 0,
  pub readonly at: Distance,
  step_start: Distance,
  climb_rest: u32 = 0,
  unit: ClimbUnit = :millimeter,
  steep_cm: u32 = 0,
  fall_line_cm: u32 = 0,
  worn_cm: u32 = 0,
}

pub spec fn are_in_order(marks: [Mark], way: Way) -> Bool {
  every j in 0..marks.size {
    every i in 0..j { way.gap(marks[i].at, marks[j].at) > 0 }
  }
}

pub spec fn has_mark_at(marks: [Mark], place: Int) -> Bool {
  any mark in marks { mark.at == place }
}

// Returns the totals from the start of a step to a place in it.
inline fn Mark.in_step(step: Step, at: Distance) -> Mark {
  claim result.at == at
  claim if is_in(at, step) { result.is_right_at([step], 0) }

  length_cm = tread.apart(step.from, at)
  steep_cm = if step.is_steep { length_cm } else { 0 }
  fall_line_cm = if step.is_on_fall_line { length_cm } else { 0 }
  climb = Int(step.climb_units) * length_cm
  Mark {
    at,
    step_start: step.from,
    unit: step.unit,
    climb: step.unit.times(climb / step.run_cm()),
    climb_rest: u32(climb % step.run_cm()),
    steep_cm,
    fall_line_cm,
    worn_cm: max(steep_cm, fall_line_cm),
  }
}

inline fn Mark.after(self, earlier: Totals) -> Mark {
  claim result.at == @at and result.is_after(self, earlier)

  Mark {
    ..self,
    climb: earlier.climb + @climb,
    steep_cm: u32(earlier.steep_cm + @steep_cm),
    fall_line_cm: u32(earlier.fall_line_cm + @fall_line_cm),
    worn_cm: u32(earlier.worn_cm + @worn_cm),
  }
}

// The climb of each step that's cut is rounded up. Dropping the earlier mark's rest does that for
// its step, unless the two marks cut the same one.
inline fn Mark.since(self, earlier: Mark) -> Totals {
  shared_rest = if earlier.step_start == @step_start { earlier.climb_rest } else { 0 }
  Totals {
    climb: @climb - earlier.climb + @unit.times(Int(@climb_rest > shared_rest)),
    steep_cm: @steep_cm - earlier.steep_cm,
    fall_line_cm: @fall_line_cm - earlier.fall_line_cm,
    worn_cm: @worn_cm - earlier.worn_cm,
  }
}

// The count of some neighboring steps. Each of the gauge's places beyond `from`, up to and
// including `to`, has a cut or a waypoint.
type Span {
  way: Way,
  from: Distance,
  to: Distance,
  totals: Totals = Totals {},
  cuts: List<Mark> = [],
  waypoints: List<Mark> = [],
  first_position: Int,  // This is where the first place beyond `from` is in the gauge.
  steps: ProofOnly<List<Step>> = proof_only([]),
}

fn Span.new(from: Distance, way: Way, gauge: Gauge) -> Span {
  claim result.is_right(gauge) and result.steps == []
  claim result.way == way and result.from == from and result.to == from

  first_position = match way {
    :rising => gauge.places.partition_point(place => place <= from)
    :falling => gauge.places.partition_point(place => place < from) - 1
  }

  Span { way, from, to: from, first_position }
}

// Returns the position in the gauge of the next place that has no mark.
inline fn Span.next_position(self) -> Int {
  marked = @cuts.size + @waypoints.size
  if @way is :falling { @first_position - marked } else { @first_position + marked }
}

// Returns that place, if the span has reached it.
inline fn Span.next_place(self, gauge: Gauge) -> Distance? {
  place = try gauge.places.get(@next_position())
  is_reached = if @way is :falling { place >= @to } else { place <= @to }
  if is_reached { place } else { none }
}

inline fn Span.add_next(edit self, mark: Mark, gauge: Gauge) {
  if gauge.is_drain[@next_position()] { @cuts.push(mark) } else { @waypoints.push(mark) }
}

fn Span.cross(edit self, block: StepBlock, gauge: Gauge) {
  spec was_right = (old self).is_right(gauge) and (old self).leads_to(block)
  claim @has_start_of(old self) and @steps == old @steps + block.steps()
  claim if was_right { @is_right(gauge) and @to == block.steps()[block.size - 1].to }

  spec before = self
  spec offset = @steps.size
  @to = block.distances[block.size]
  @steps = proof_only(@steps + block.steps())
  proof if was_right {
    ends_are_in_order(block, @way)
    span_grows(before, self, block.steps(), gauge)
  }

  step_ends = block.distances[1..block.size + 1]
  var totals = @totals, totaled: RowCount = 0
  spec var reach: Int = before.to
  while @next_place(gauge) is some(place) {
    invariant if was_right { @is_marked_to(reach, gauge) }
    invariant if was_right { is_so_far(totals, @steps, offset + totaled) }

    spec unmarked = self
    row = match @way {
      :rising => step_ends.partition_point(end => end < place)
      :falling => step_ends.partition_point(end => end > place)
    }

    totals = totals.plus(block.total(totaled, row))
    in_step = Mark.in_step(block.at(row), place)
    mark = in_step.after(totals)
    @add_next(mark, gauge)
    proof if was_right {
      count_moves(block.steps(), @steps, offset, totaled)
      count_moves(block.steps(), @steps, offset, row)
      mark_moves(in_step, [block.at(row)], mark, @steps, offset + row, totals)
      mark_is_added(unmarked, self, reach, mark, gauge)
    }

    totaled = row
    spec reach = place
  }

  @totals = totals.plus(block.total(totaled, block.size))
  proof if was_right {
    place_is_next(self, reach, gauge)
    count_moves(block.steps(), @steps, offset, totaled)
    count_moves(block.steps(), @steps, offset, block.size)
  }
}

// Adds the steps between two of a window's rows.
fn Span.count(
  edit self,
  window: Window,
  start: Size,
  end: Size,
  gauge: Gauge,
  edit scratch: StepBlock,
) {
  spec steps = plain_count.steps(window.rows(), gauge.thresholds)
  spec was_right = (old self).is_right(gauge)
    and runs(window.rows(), old @way)
    and old @to == window.distances.get(start)

  require start <= end < window.size()

  claim @has_start_of(old self)
  claim if was_right {
    @is_right(gauge)
      and @steps == old @steps + steps[start..end]
      and @to == window.rows()[end].distance
  }

  var row = start
  while row < end {
    invariant if was_right {
      @is_right(gauge)
        and @steps == old @steps + steps[start..row]
        and @to == window.rows()[row].distance
    }

    count = min(end - row, block_rows)
    scratch.judge(window, row, count, gauge.thresholds)
    @cross(scratch, gauge)
    row += count
  }
}

fn Span.append(edit self, later: Span, gauge: Gauge) {
  spec were_right = (old self).is_right(gauge) and later.is_right(gauge)
  claim @steps == old @steps + later.steps and @has_start_of(old self) and @to == later.to
  claim if were_right and later.way == @way and later.from == old @to { @is_right(gauge) }

  spec before = self
  @to = later.to
  @steps = proof_only(@steps + later.steps)
  spec unmarked = self
  @cuts.reserve_exact(gauge.places.size + 2 - @cuts.size)
  add_after(edit @cuts, later.cuts, @totals)
  add_after(edit @waypoints, later.waypoints, @totals)
  proof if were_right and later.way == @way and later.from == before.to {
    span_grows(before, unmarked, later.steps, gauge)
    marks_are_joined(unmarked, later, self, before.steps.size, gauge)
  }

  @totals = @totals.plus(later.totals)
}

inline fn add_after(edit marks: List<Mark>, more: [Mark], earlier: Totals) {
  claim are_joined(marks, old marks, more, earlier)

  for mark in more { marks.push(mark.after(earlier)) }
}

// A survey, or a piece of one, as far as it has been read. Once the order is broken the survey will
// be refused, so its steps are no longer counted.
pub type Tally {
  course: Course? = none,
  counter: Counter = Counter {},
  rows: ProofOnly<List<Measurement>> = proof_only([]),
}

pub fn Tally.new() -> Tally {
  claim result.taken() == [] and every gauge: Gauge { result.is_right(gauge) }

  Tally {}
}

// The measurements that it has been given.
pub spec fn Tally.taken(self) -> [Measurement] {
  opaque

  @rows
}

// Whether they have all been measured by this gauge.
pub spec fn Tally.is_right(self, gauge: Gauge) -> Bool {
  opaque

  (if @course is some(course) { course.describes(@rows) } else { @rows.size == 0 })
    and if runs(@rows, :rising) or runs(@rows, :falling) {
      @counter.is_right(gauge) and @counter.taken == @rows
    }
}

// Takes on the course of the rows that come next, and returns the way that they all run, if any.
inline fn Tally.add_course(edit self, later: Course) -> Way? {
  course = if @course is some(earlier) { earlier.then(later) } else { later }
  @course = course
  course.way()
}

pub fn Tally.add(edit self, block: Block, gauge: Gauge, edit scratch: StepBlock) {
  proved require @is_right(gauge)
  claim @is_right(gauge) and @taken() == (old self).taken() + block.rows()

  if block.size == 0 { return }
  course = Course.of_block(block)
  @rows = proof_only(@rows + block.rows())
  if @add_course(course) is some(way) { @counter.add(block, way, gauge, edit scratch) }
}

// Adds the piece of the survey that comes next. It has no `proved require`, as the prover couldn't
// show one for a call from another core.
pub fn Tally.append(edit self, later: Tally, gauge: Gauge) {
  spec were_right = (old self).is_right(gauge) and later.is_right(gauge)
  claim if were_right { @is_right(gauge) }
  claim @taken() == (old self).taken() + later.taken()

  @rows = proof_only(@rows + later.rows)
  course = later.course else return
  if @add_course(course) is some(way) { @counter.append(later.counter, way, gauge) }
}

// A whole survey's marks, in trail order. `cuts` are at its ends and at the drains between them,
// and `waypoints` are at the gauge's other places. `taken` is the survey's measurements.
pub type Profile {
  pub readonly cuts: List<Mark>,
  pub readonly waypoints: List<Mark>,
  pub readonly way: Way,
  pub readonly taken: ProofOnly<List<Measurement>>,
  pub readonly gauge: ProofOnly<Gauge>,
} where cuts.size >= 2
  // An accepted survey's distances all rise, or all fall.
  claim @taken.size >= 2 and runs(@taken, @way)
  // The cuts are exactly the trail's ends and its drains, each once and in order.
  claim are_cuts(@cuts, @taken[0].distance, @taken[@taken.size - 1].distance, @gauge)
  claim are_waypoints(@waypoints, @cuts[0].at, @cuts[@cuts.size - 1].at, @gauge)
  claim are_right(@cuts, plain_count.steps(@taken, @gauge.thresholds))
  claim are_right(@waypoints, plain_count.steps(@taken, @gauge.thresholds))

pub spec fn are_cuts(cuts: [Mark], first: Distance, last: Distance, gauge: Gauge) -> Bool {
  opaque

  if cuts.size == 0 { return false }
  (start, end) = (min(first, last), max(first, last))
  are_in_order(cuts, :rising)
    and cuts[0].at == start
    and cuts[cuts.size - 1].at == end
    and every place in start + 1..end { has_mark_at(cuts, place) == gauge.has_drain(place) }
}

spec fn are_waypoints(waypoints: [Mark], start: Int, end: Int, gauge: Gauge) -> Bool {
  opaque

  are_in_order(waypoints, :rising)
    and every place in start + 1..end { has_mark_at(waypoints, place) == gauge.has_waypoint(place) }
}

// The distances may fall, as they do if the surveyor walked back along the same markers.
pub fn Tally.finish(self, gauge: Gauge) -> Profile {
  proved require @is_right(gauge)
  claim succeeds == (@taken().size >= 2 and (runs(@taken(), :rising) or runs(@taken(), :falling)))
  claim if succeeds { result.taken == @taken() and result.gauge == gauge }

  course = @course else fail SurveyError.too_short
  proof survey.runs_between(@rows, :rising, 0, @rows.size - 1)
  proof survey.runs_between(@rows, :falling, 0, @rows.size - 1)
  way = course.check()
  proof plain_count.steps_follow(@rows, way, gauge.thresholds)
  var span = @counter.finish(way, gauge)

  spec open = span
  span.cuts.insert(0, Mark { at: span.from, step_start: span.from })
  end = Mark { at: span.to, step_start: span.to }.after(span.totals)
  if span.cuts[span.cuts.size - 1].at != span.to { span.cuts.push(end) }

  spec closed = span.cuts
  if way is :falling {
    span.cuts.reverse()
    span.waypoints.reverse()
  }

  proof span_is_finished(open, end, closed, gauge)
  Profile {
    cuts: take span.cuts,
    waypoints: take span.waypoints,
    way,
    taken: @rows,
    gauge: proof_only(gauge),
  }
}

pub fn of(blocks: [Block], gauge: Gauge) -> Profile {
  claim if succeeds {
    result.taken == blocks.flat_map(block => block.rows()) and result.gauge == gauge
  }

  var tally = Tally(), scratch = StepBlock()
  for done, block in blocks {
    invariant tally.is_right(gauge)
      and tally.taken() == blocks[..done].flat_map(each => each.rows())

    tally.add(block, gauge, edit scratch)
  }

  tally.finish(gauge)
}

pub fn Profile.start(self) -> Distance { @cuts[0].at }
pub fn Profile.end(self) -> Distance { @cuts[@cuts.size - 1].at }

pub spec fn Profile.covers(self, place: Int) -> Bool {
  @cuts[0].at <= place <= @cuts[@cuts.size - 1].at
}

pub data OffTrail { place_cm: Int, start: Distance, end: Distance }

pub OffTrail is Shown {
  fn text(self) -> Text {
    "{meters(@place_cm)} m is outside the survey, which is {meters(@start)} to {meters(@end)} m"
  }
}

// Fails with the first of the places that the survey doesn't cover.
pub fn Profile.check_covers(self, places: [Int]) {
  claim succeeds == every place in places { @covers(place) }

  (start, end) = (@start(), @end())
  if places.first_where(place => not (start <= place <= end)) is some(place_cm) {
    fail OffTrail { place_cm, start, end }
  }
}

pub spec fn Profile.steps(self) -> [Step] {
  claim follow(result, @way)

  proof plain_count.steps_follow(@taken, @way, @gauge.thresholds)

  plain_count.steps(@taken, @gauge.thresholds)
}

// Whether this is a mark of this survey, as its cuts and what `mark_at` returns are.
pub spec fn Profile.owns(self, mark: Mark) -> Bool { mark.is_right(@steps()) }

// The plain count of the survey's measurements, between two places.
pub spec fn Profile.count(self, kind: Kind, from: Int, to: Int) -> Int {
  plain_count.total(@steps(), Query { kind, from, to })
}

pub inline fn Profile.between(self, from: Mark, to: Mark) -> Totals {
  // The totals between any two cuts or waypoints are exactly those of the plain count.
  claim every kind: Kind {
    if @owns(from) and @owns(to) and from.at <= to.at {
      field(result, kind) == @count(kind, from.at, to.at)
    }
  } by {
    (earlier, later) = if @way is :falling { (to, from) } else { (from, to) }
    query = Query { kind, from: from.at, to: to.at }
    difference_is_count(@steps(), @way, earlier, later, query)
  }

  if @way is :falling { from.since(to) } else { to.since(from) }
}

fn find_mark(marks: [Mark], place: Int) -> Mark? {
  claim if result is some(mark) { mark.at == place and marks.has(mark) }
  claim if are_in_order(marks, :rising) and has_mark_at(marks, place) { result is not none }

  mark = try marks.get(marks.partition_point(each => each.at < place))
  if mark.at == place { mark } else { none }
}

// Whether there's a cut or a waypoint at this place.
pub spec fn Profile.is_marked_at(self, place: Int) -> Bool {
  opaque

  has_mark_at(@cuts, place) or has_mark_at(@waypoints, place)
}

pub fn Profile.mark_at(self, place: Int) -> Mark {
  proved require @is_marked_at(place)
  claim result.at == place and @owns(result)
  claim never panics

  find_mark(@waypoints, place) else find_mark(@cuts, place) else panic("the place was in the gauge")
}
