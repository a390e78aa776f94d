// The plain version of a plan with camps. It tries everything, and times it from the measurements.
import ./camping { Stay }
import ./crew { Crew }
import ./places { Camp, Trailhead }
import ./plain
import ./plan { Plan }
import ./survey { Measurement }
import ./tread { Thresholds }

// Some of the worn tread of the stretch from..to.
pub data Work { from: Int, to: Int, worn_cm: Int }

pub data Shift { work: List<Work>, walk: Int, repair: Int }
pub data Outing { trailhead: Int, camp: Int?, days: List<Shift> }

// Each stretch that's passed over has the day trip that it would need.
pub data Outline { trips: List<Outing>, passed_over: List<Outing> }

fn work_on(plan: Plan, job: Size, worn_cm: Int?) -> Work {
  stretch = plan.stretch_of(job)
  Work { from: stretch.from, to: stretch.to, worn_cm: worn_cm else stretch.totals.worn_cm }
}

fn day_outing(plan: Plan, trailhead: Int, jobs: [Size], walk: Int, repair: Int) -> Outing {
  work = jobs.map(job => work_on(plan, job, none))
  Outing { trailhead, camp: none, days: [Shift { work, walk, repair }] }
}

fn camping_outing(plan: Plan, trailhead: Int, stay: Stay) -> Outing {
  days = stay.days.map(day => Shift {
    work: day.portions.map(portion => work_on(plan, portion.job, portion.worn_cm)),
    walk: day.walk,
    repair: day.repair,
  })

  Outing { trailhead, camp: stay.camp, days }
}

// Puts the real plan in the same form as the plain one.
pub fn outline(plan: Plan) -> Outline {
  trips = plan.schedule.trips.map(trip => match trip.kind {
    :day(walk, repair) => day_outing(plan, trip.base, trip.jobs, walk, repair)
    :camping(stay) => camping_outing(plan, trip.base, stay)
  })

  passed_over = plan.schedule.oversized.map(
    alone => day_outing(plan, alone.base, [alone.job], alone.walk, alone.repair)
  )
  Outline { trips, passed_over }
}

pub data Ground {
  measurements: List<Measurement>,
  thresholds: Thresholds,
  drains: List<Int>,
  trailheads: List<Trailhead>,
  camps: List<Camp>,
  crew: Crew,
}

fn Ground.worst_first(self) -> List<Work> {
  var cuts = @drains + [@measurements[0].distance, @measurements[@measurements.size - 1].distance]
  cuts.sort()
  cuts.dedup()
  totals = List.filled_by(
    cuts.size - 1,
    i => (cuts[i], cuts[i + 1], plain.totals(@measurements, cuts[i], cuts[i + 1], @thresholds)),
  )

  totals
    .sorted_by(each => -each.2.risk())
    .map(((from, to, sum)) => Work { from, to, worn_cm: sum.worn_cm })
    .filter(work => work.worn_cm > 0)
}

// A walk from `start` to `end` that covers all of the work.
fn Ground.walk(self, start: Int, end: Int, work: [Work]) -> Int {
  var low = min(start, end), high = max(start, end)
  for each in work { (low, high) = (min(low, each.from), max(high, each.to)) }
  twice = (min(start, end) - low) + (high - max(start, end))
  climb = plain.totals(@measurements, low, high, @thresholds).climb
  (((start - end).abs() + 2 * twice) * 3600).ceil_div(@crew.walk_speed.units)
    + (climb * 36).ceil_div(@crew.climb_rate)
}

fn Ground.repair(self, work: [Work]) -> Int {
  setup = 60_000 * Int(@crew.setup_minutes)
  work.sum(each => setup + (36_000 * each.worn_cm).ceil_div(@crew.repair_rate))
}

fn Ground.fits(self, day: Shift) -> Bool { day.walk + day.repair <= 36_000 * @crew.hours.units }

fn Ground.approach(self, trailhead: Int) -> Int {
  60_000 * Int(@trailheads[trailhead].approach_minutes)
}

// `legs` has the start, the end and the round trip of each leg, since each is rounded up.
fn Ground.day_trip(self, legs: [(Int, Int, Int)], trailhead: Int, work: [Work]) -> Shift {
  var low = @trailheads[trailhead].at, high = low
  for each in work { (low, high) = (min(low, each.from), max(high, each.to)) }
  on_trail = legs.sum(((from, to, time)) => if low <= from and to <= high { time } else { 0 })
  Shift { work, walk: 2 * @approach(trailhead) + on_trail, repair: @repair(work) }
}

// Day `day`, from 0, of a camping trip that's laid out over `days`.
fn Ground.camping_day(self, trailhead: Int, camp: Int, day: Int, days: Int, work: [Work]) -> Shift {
  (vehicle, tent) = (@trailheads[trailhead].at, @camps[camp].at)
  walk = if day == 0 {
    @approach(trailhead) + @walk(vehicle, tent, work)
  } else if day == days - 1 {
    @walk(tent, vehicle, work) + @approach(trailhead)
  } else {
    @walk(tent, tent, work)
  }

  Shift { work, walk, repair: @repair(work) }
}

fn numbers(count: Int) -> List<Int> { List.filled_by(count, i => i) }

// Gives a whole stretch to the earliest day with room, if there's one.
fn Ground.place(self, edit trip: Outing, camp: Int, stretch: Work) -> Bool {
  for day in 0..trip.days.size {
    work = trip.days[day].work + [stretch]
    longer = @camping_day(trip.trailhead, camp, day, trip.days.size, work)
    if @fits(longer) {
      trip.days[day] = longer
      return true
    }
  }

  false
}

// Returns a trip of all its days to just this stretch, if that can finish it.
fn Ground.camping_trip(self, camp: Int, days: Int, stretch: Work) -> Outing? {
  trailhead =
    try numbers(@trailheads.size).min_by(each => @camping_day(each, camp, 0, days, []).walk)
  idle = numbers(days).map(day => @camping_day(trailhead, camp, day, days, []))
  if not @fits(idle[0]) { return none }

  var trip = Outing { trailhead, camp, days: idle }, left = stretch.worn_cm
  if @place(edit trip, camp, stretch) { return trip }
  for day in 0..days {
    var visit = @camping_day(trailhead, camp, day, days, [Work { ..stretch, worn_cm: left }])
    while visit.work[0].worn_cm > 0 and not @fits(visit) {
      visit.work[0].worn_cm = (visit.work[0].worn_cm - 1) / 100 * 100
      visit.repair = @repair(visit.work)
    }

    if visit.work[0].worn_cm > 0 { trip.days[day] = visit }
    left -= visit.work[0].worn_cm
    if left == 0 { return trip }
  }

  none
}

fn Ground.go_home_early(self, edit trip: Outing, camp: Int) {
  days = trip.days.size - 1
  if days < 2 or not trip.days[days].work.is_empty() { return }
  last = @camping_day(trip.trailhead, camp, days - 1, days, trip.days[days - 1].work)
  if @fits(last) { trip.days = trip.days[..days - 1] + [last] }
}

pub fn Ground.plan(self, max_trips: Int, days: Int, home_early: Bool = false) -> Outline {
  var left = @worst_first(), made = Outline { trips: [], passed_over: [] }
  stops = (left.flat_map(work => [work.from, work.to]) + @trailheads.map(each => each.at)).sorted()
  legs = List.filled_by(stops.size - 1, i => {
    (from, to) = (stops[i], stops[i + 1])
    (from, to, @walk(from, from, [Work { from, to, worn_cm: 0 }]))
  })

  while made.trips.size < max_trips and not left.is_empty() {
    first = left.remove(0)
    trailhead = numbers(@trailheads.size).min_by(each => @day_trip(legs, each, [first]).walk)
      else panic("there's a trailhead")
    var day = @day_trip(legs, trailhead, [first])
    if @fits(day) {
      for stretch in copy left {
        longer = @day_trip(legs, trailhead, day.work + [stretch])
        if not @fits(longer) { continue }
        day = longer
        left.retain(other => other != stretch)
      }

      made.trips.push(Outing { trailhead, camp: none, days: [day] })
      continue
    }

    able = numbers(@camps.size).filter(camp => @camping_trip(camp, days, first) is not none)
    camp = able.min_by(each => @walk(@camps[each].at, @camps[each].at, [first])) else {
      made.passed_over.push(Outing { trailhead, camp: none, days: [day] })
      continue
    }

    var trip = @camping_trip(camp, days, first) else panic("it's able")
    for stretch in copy left {
      if @place(edit trip, camp, stretch) { left.retain(other => other != stretch) }
    }

    middle = trip.days[1..days - 1].filter(each => not each.work.is_empty())
    trip.days = [trip.days[0]] + middle + [trip.days[days - 1]]
    if home_early { @go_home_early(edit trip, camp) }
    made.trips.push(trip)
  }

  made
}
