// Plans a camping trip to a stretch. A time here is in milliseconds.
import ./crew { Crew, ms_per_minute }
import ./places { Camp, Trailhead }
import ./profile { Mark, Profile }
import ./sharing { DayCount, Room }
import ./stretches { Repair }

// What camping trips are planned from. A job is a position in `repairs`, which is in trail order.
pub data Inputs {
  trail: read Profile,
  repairs: [Repair],
  trailheads: [Trailhead],
  camps: [Camp],
  crew: Crew,
  days: DayCount,
}

// The tread that a day covers. `one_way_cm` of it lies between the day's start and its end.
pub data Route { from: Mark, to: Mark, one_way_cm: Int, approach: Int }

inline fn Route.between(start: Mark, end: Mark, approach: Int) -> Route {
  (from, to) = if start.at <= end.at { (start, end) } else { (end, start) }
  Route { from, to, one_way_cm: to.at - from.at, approach }
}

// Returns the route that also covers the whole of a job's stretch.
inline fn Inputs.widened(self, route: Route, job: Size) -> Route {
  stretch = Int(@repairs[job].stretch)
  (from, to) = (@trail.cuts[stretch], @trail.cuts[stretch + 1])
  Route {
    ..route,
    from: if from.at < route.from.at { from } else { route.from },
    to: if to.at > route.to.at { to } else { route.to },
  }
}

inline fn Inputs.walk_ms(self, route: Route) -> Int {
  walked_cm = 2 * (Int(route.to.at) - route.from.at) - route.one_way_cm
  route.approach + @crew.walk_ms(walked_cm, @trail.between(route.from, route.to).climb)
}

// A camp that can be used, and its trailhead, as positions in their lists. `travel` is the route of
// a first or last day that has no work, and `in_camp` is that of a day between.
pub data Site { camp: Size, trailhead: Size, travel: Route, in_camp: Route }

// Returns none if the walk in is too long. `starts` has each trailhead's mark.
fn Inputs.site_at(self, camp: Size, starts: [Mark]) -> Site? {
  tent = @trail.mark_at(@camps[camp].at)
  in_camp = Route.between(tent, tent, 0)
  var best: Site? = none, to_beat: Int = @crew.limit_ms() + 1
  for trailhead, start in starts {
    approach = ms_per_minute * Int(@trailheads[trailhead].approach_minutes)
    travel = Route.between(start, tent, approach)
    walk = @walk_ms(travel)
    if walk < to_beat {
      (best, to_beat) = (Site { camp, trailhead, travel, in_camp }, walk)
    }
  }

  best
}

// The sites are in trail order.
pub type Camping { pub readonly inputs: Inputs, sites: List<Site> }

pub fn Camping.new(inputs: Inputs) -> Camping {
  starts = inputs.trailheads.map(trailhead => inputs.trail.mark_at(trailhead.at))
  var sites = List<Site>()
  for camp in 0..inputs.camps.size {
    if inputs.site_at(camp, starts) is some(site) { sites.push(site) }
  }

  sites.sort_by_int(site => Int(site.in_camp.from.at))
  Camping { inputs, sites }
}

// A site from which a job can be finished, and the worn tread that each day repairs.
pub data Choice { site: Site, shares: List<Size> }

// Of the sites from which a job can be finished, returns the one with the quickest walk over it and
// back.
pub fn Camping.choose(self, job: Size) -> Choice? {
  (crew, repair) = (@inputs.crew, @inputs.repairs[job])
  stretch = stretches.at(@inputs.trail, repair.stretch)
  (low, high) = (stretch.to - crew.reach_cm(), stretch.from + crew.reach_cm())
  first = @sites.partition_point(site => site.in_camp.from.at < low)
  end = @sites.partition_point(site => site.in_camp.from.at <= high)

  var best: Choice? = none, best_walk = 0
  for at in first..end {
    site = @sites[at]
    walk = @inputs.walk_ms(@inputs.widened(site.in_camp, job))
    if best is some(found) and (best_walk, found.site.camp) <= (walk, site.camp) { continue }
    room = Room {
      days: @inputs.days,
      travel_cm: crew.room_cm(@inputs.walk_ms(@inputs.widened(site.travel, job))),
      in_camp_cm: crew.room_cm(walk),
    }

    if sharing.shares(repair.worn_cm, room) is some(shares) {
      (best, best_walk) = (Choice { site, shares }, walk)
    }
  }

  best
}

// The worn tread of one job that's repaired on one day.
pub data Part { job: Size, worn_cm: Size }

pub data Day { route: Route, parts: List<Part>, walk: Int, repair: Int }

// `camp` is a position in the list of camps.
pub data Stay { camp: Size, days: List<Day> }

fn Inputs.idle_day(self, route: Route) -> Day {
  Day { route, parts: [], walk: @walk_ms(route), repair: 0 }
}

fn Inputs.add(self, edit day: Day, part: Part) {
  day.route = @widened(day.route, part.job)
  day.walk = @walk_ms(day.route)
  day.repair += @crew.repair_ms(part.worn_cm)
  day.parts.push(part)
}

// Returns the earliest day that has room for the whole of a job.
inline fn Inputs.day_with_room(self, days: [Day], job: Size) -> Size? {
  spare = @crew.limit_ms() - @crew.repair_ms(@repairs[job].worn_cm)
  for at, day in days {
    // A walk only grows, so most days are ruled out without timing it again.
    if day.repair + day.walk <= spare and day.repair + @walk_ms(@widened(day.route, job)) <= spare {
      return at
    }
  }

  none
}

// Returns the jobs that would fit in a day of their own from a site, worst first.
pub fn Inputs.jobs_in_reach(self, site: Site) -> List<Size> {
  (tent, reach) = (Int(site.in_camp.from.at), @crew.reach_cm())
  first = @repairs.partition_point(repair => @trail.cuts[repair.stretch].at < tent - reach)
  end = @repairs.partition_point(repair => @trail.cuts[repair.stretch].at <= tent + reach)
  idle = [@idle_day(site.in_camp), @idle_day(site.travel)]
  var found = List<Size>()
  for job in first..end {
    if @day_with_room(idle, job) is not none { found.push(job) }
  }

  found.sort_by_int(job => Int(@repairs[job].rank))
  found
}

// Returns all of a trip's days, with just their shares of its first job.
fn Inputs.first_days(self, job: Size, choice: Choice) -> List<Day> {
  var days = List<Day>()
  for at, share in choice.shares {
    is_travel = at == 0 or at == @days - 1
    var day = @idle_day(if is_travel { choice.site.travel } else { choice.site.in_camp })
    if share > 0 { @add(edit day, Part { job, worn_cm: share }) }
    days.push(day)
  }

  days
}

// Makes a trip of one job, and each candidate in turn that's free and still fits. Returns its days
// and its jobs.
pub fn Inputs.lay_out(
  self,
  first: Size,
  choice: Choice,
  candidates: [Size],
  edit is_taken: [Bool],
) -> (Stay, List<Size>) {
  var days = @first_days(first, choice), jobs: List<Size> = [first]
  is_taken[first] = true
  for job in candidates {
    if is_taken[job] { continue }
    at = @day_with_room(days, job) else continue
    @add(edit days[at], Part { job, worn_cm: @repairs[job].worn_cm })
    jobs.push(job)
    is_taken[job] = true
  }

  for at in reverse 1..days.size - 1 {
    if days[at].parts.is_empty() { _ = days.remove(at) }
  }

  (Stay { camp: choice.site.camp, days }, jobs)
}
