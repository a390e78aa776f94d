// Plans a camping trip to a stretch. A time here is in milliseconds.
part camping_rules, proofs/camping

import ./crew { Crew, fits_in_room, ms_per_minute, no_room_out_of_reach }
import ./places { Camp, Trailhead }
import ./profile { Mark, Profile }
import ./sharing { DayCount, Room }
import ./stretches { Repair }

// What camping trips are planned from. A job is a position in `repairs`, which is in trail order.
pub data Inputs {
  trail: read Profile,
  repairs: [Repair],
  trailheads: [Trailhead],
  camps: [Camp],
  crew: Crew,
  days: DayCount,
}

pub spec fn Inputs.is_right(self) -> Bool {
  places.are_marked(@trailheads, @trail)
    and places.are_camps_marked(@camps, @trail)
    and every repair in @repairs {
      stretches.is_worn(@trail, repair.stretch)
        and repair.worn_cm == stretches.count(@trail, repair.stretch, :worn)
    }
}

// The tread that a day covers. `one_way_cm` of it lies between the day's start and its end.
pub data Route { from: Mark, to: Mark, one_way_cm: Int, approach: Int }

inline fn Route.between(start: Mark, end: Mark, approach: Int) -> Route {
  (from, to) = if start.at <= end.at { (start, end) } else { (end, start) }
  Route { from, to, one_way_cm: to.at - from.at, approach }
}

// Returns the route that also covers from..to.
inline fn Route.covering(self, from: Mark, to: Mark) -> Route {
  Route {
    ..self,
    from: if from.at < @from.at { from } else { @from },
    to: if to.at > @to.at { to } else { @to },
  }
}

// Returns the route that also covers the whole of a job's stretch.
inline fn Inputs.widened(self, route: Route, job: Size) -> Route {
  claim job < @repairs.size and @repairs[job].stretch < @trail.cuts.size - 1
  claim result.from.at == min(route.from.at, @trail.cuts[@repairs[job].stretch].at)
  claim result.to.at == max(route.to.at, @trail.cuts[Int(@repairs[job].stretch) + 1].at)
  claim every ends: Ends {
    if @is_route(route, ends) { @is_route(result, ends) }
  }

  stretch = Int(@repairs[job].stretch)
  route.covering(@trail.cuts[stretch], @trail.cuts[stretch + 1])
}

inline fn Inputs.walk_ms(self, route: Route) -> Int {
  claim every ends: Ends {
    if @is_route(route, ends) { result == @walk(ends, route.from.at, route.to.at) }
  }

  walked_cm = 2 * (Int(route.to.at) - route.from.at) - route.one_way_cm
  route.approach + @crew.walk_ms(walked_cm, @trail.between(route.from, route.to).climb)
}

// A camp that can be used, and its trailhead, as positions in their lists. `travel` is the route of
// a first or last day that has no work, and `in_camp` is that of a day between.
pub data Site { camp: Size, trailhead: Size, travel: Route, in_camp: Route }

// Returns none if the walk in is too long. `starts` has each trailhead's mark.
fn Inputs.site_at(self, camp: Size, starts: [Mark]) -> Site? {
  proved require @is_right(), camp < @camps.size, starts.size == @trailheads.size
  proved require every i, start in starts { @trail.owns(start) and start.at == @trailheads[i].at }
  claim if result is some(site) {
    site.camp == camp and @is_site(site)
  } else {
    every trailhead in 0..@trailheads.size { not @is_way_in(trailhead, camp) }
  }

  tent = @trail.mark_at(@camps[camp].at)
  in_camp = Route.between(tent, tent, 0)
  var best: Site? = none, to_beat: Int = @crew.limit_ms() + 1
  for trailhead, start in starts {
    invariant every i in 0..trailhead { to_beat <= @walk_in(@trailheads[i], @camps[camp]) }
    invariant if best is some(site) {
      site.camp == camp
        and site.trailhead < trailhead
        and site.in_camp == in_camp
        and @is_direct(site.travel, travel_ends(@trailheads[site.trailhead], @camps[camp]))
        and to_beat == @walk_in(@trailheads[site.trailhead], @camps[camp])
        and @crew.has_time_for(to_beat)
        and every i in 0..site.trailhead { to_beat < @walk_in(@trailheads[i], @camps[camp]) }
    } else {
      @crew.has_time_for(to_beat - 1) and not @crew.has_time_for(to_beat)
    }

    approach = ms_per_minute * Int(@trailheads[trailhead].approach_minutes)
    travel = Route.between(start, tent, approach)
    walk = @walk_ms(travel)
    if walk < to_beat {
      (best, to_beat) = (Site { camp, trailhead, travel, in_camp }, walk)
    }
  }

  best
}

// The sites are in trail order.
pub type Camping { pub readonly inputs: Inputs, sites: List<Site> }
  claim @inputs.is_right() and every site in @sites { @inputs.is_site(site) }
  claim every j in 0..@sites.size {
    every i in 0..j { @sites[i].in_camp.from.at <= @sites[j].in_camp.from.at }
  }
  // No camp that can be used is left out.
  claim @inputs.has_sites(@sites, @inputs.camps.size)

pub fn Camping.new(inputs: Inputs) -> Camping {
  proved require inputs.is_right()
  claim result.inputs == inputs

  starts = inputs.trailheads.map(trailhead => inputs.trail.mark_at(trailhead.at))
  var sites = List<Site>()
  for camp in 0..inputs.camps.size {
    invariant inputs.has_sites(sites, camp) and every site in sites { inputs.is_site(site) }

    if inputs.site_at(camp, starts) is some(site) { sites.push(site) }
  }

  sites.sort_by_int(site => Int(site.in_camp.from.at))
  Camping { inputs, sites }
}

// A site from which a job can be finished, and the worn tread that each day repairs.
pub data Choice { site: Site, shares: List<Size> }

// Of the sites from which a job can be finished, returns the one with the quickest walk over it and
// back.
pub fn Camping.choose(self, job: Size) -> Choice? {
  claim if result is some(choice) {
    @inputs.is_choice(choice, job)
  } else {
    not @inputs.could_camp_for(@inputs.stretch_number(job))
  }

  (crew, repair) = (@inputs.crew, @inputs.repairs[job])
  stretch = stretches.at(@inputs.trail, repair.stretch)
  (low, high) = (stretch.to - crew.reach_cm(), stretch.from + crew.reach_cm())
  first = @sites.partition_point(site => site.in_camp.from.at < low)
  end = @sites.partition_point(site => site.in_camp.from.at <= high)

  var best: Choice? = none, best_walk = 0
  for at in first..end {
    // The best site so far will do, and if there's none, no site so far would.
    invariant if best is some(found) { @inputs.is_choice(found, job) }
    invariant if best is none {
      every i in first..at {
        not @inputs.could_finish(@sites[i].trailhead, @sites[i].camp, repair.stretch)
      }
    }

    site = @sites[at]
    walk = @inputs.walk_ms(@inputs.widened(site.in_camp, job))
    if best is some(found) and (best_walk, found.site.camp) <= (walk, site.camp) { continue }
    room = Room {
      days: @inputs.days,
      travel_cm: crew.room_cm(@inputs.walk_ms(@inputs.widened(site.travel, job))),
      in_camp_cm: crew.room_cm(walk),
    }

    spec tent = @inputs.camps[site.camp]
    spec way = travel_ends(@inputs.trailheads[site.trailhead], tent)
    prove room.travel_cm == crew.room(@inputs.walk_over(way, repair.stretch))
    prove room.in_camp_cm == crew.room(@inputs.walk_over(camp_ends(tent), repair.stretch))
    if sharing.shares(repair.worn_cm, room) is some(shares) {
      (best, best_walk) = (Choice { site, shares }, walk)
    }
  }

  proof if best is none {
    prove every i, site in @sites {
      not @inputs.could_finish(site.trailhead, site.camp, repair.stretch)
    } by {
      is_out_of_reach(@inputs, site.trailhead, site.camp, repair.stretch)
    }

    no_site_will_do(@inputs, @sites, repair.stretch)
  }

  best
}

// The worn tread of one job that's repaired on one day.
pub data Portion { job: Size, worn_cm: Size }

pub data Day { route: Route, portions: List<Portion>, walk: Int, repair: Int }

// `camp` is a position in the list of camps.
pub data Stay { camp: Size, days: List<Day> }

fn Inputs.idle_day(self, route: Route) -> Day {
  Day { route, portions: [], walk: @walk_ms(route), repair: 0 }
}

fn Inputs.add(self, edit day: Day, portion: Portion) {
  claim day.portions == old day.portions + [portion]
  claim every ends: Ends {
    if @is_day(old day, ends) and @has_room(old day, ends, portion.job, portion.worn_cm) {
      @is_day(day, ends)
    }
  }

  day.route = @widened(day.route, portion.job)
  day.walk = @walk_ms(day.route)
  day.repair += @crew.repair_ms(portion.worn_cm)
  day.portions.push(portion)
}

// Returns the earliest day that has room for the whole of a job.
inline fn Inputs.day_with_room(self, days: [Day], job: Size) -> Size? {
  claim if result is some(at) and @is_right() {
    at < days.size and every ends: Ends {
      if @is_day(days[at], ends) { @has_room(days[at], ends, job, @worn_cm(job)) }
    }
  }

  spare = @crew.limit_ms() - @crew.repair_ms(@repairs[job].worn_cm)
  for at, day in days {
    // A walk only grows, so most days are ruled out without timing it again.
    if day.repair + day.walk <= spare and day.repair + @walk_ms(@widened(day.route, job)) <= spare {
      return at
    }
  }

  none
}

// Returns the jobs that would fit in a day of their own from a site, worst first.
pub fn Inputs.jobs_in_reach(self, site: Site) -> List<Size> {
  (tent, reach) = (Int(site.in_camp.from.at), @crew.reach_cm())
  first = @repairs.partition_point(repair => @trail.cuts[repair.stretch].at < tent - reach)
  end = @repairs.partition_point(repair => @trail.cuts[repair.stretch].at <= tent + reach)
  idle = [@idle_day(site.in_camp), @idle_day(site.travel)]
  var found = List<Size>()
  for job in first..end {
    if @day_with_room(idle, job) is not none { found.push(job) }
  }

  found.sort_by_int(job => Int(@repairs[job].rank))
  found
}

// Returns all of a trip's days, with just their shares of its first job.
fn Inputs.first_days(self, job: Size, choice: Choice) -> List<Day> {
  proved require @is_choice(choice, job)
  claim result.size == @days and @are_days(result, choice.site, @days)
  claim @are_finished([job], result)

  var days = List<Day>()
  for at, share in choice.shares {
    invariant days.size == at and @are_days(days, choice.site, @days)
    invariant days.sum(day => day.repaired(job)) == choice.shares[..at].sum()

    is_travel = at == 0 or at == @days - 1
    var day = @idle_day(if is_travel { choice.site.travel } else { choice.site.in_camp })
    spec ends = ends_on(at, @days, @trailheads[choice.site.trailhead], @camps[choice.site.camp])
    prove @is_direct(day.route, ends)
    proof if share > 0 {
      fits_in_room(@crew, @walk_over(ends, @stretch_number(job)), share)
    }

    proof idle_day_fits(self, choice.site.trailhead, choice.site.camp)
    prove @is_day(day, ends)
    if share > 0 { @add(edit day, Portion { job, worn_cm: share }) }
    prove @is_day(day, ends)
    prove @keeps_to(day, [job]) and day.repaired(job) == share
    days.push(day)
  }

  days
}

// Makes a trip of one job, and each candidate in turn that's free and still fits. Returns its days
// and its jobs.
pub fn Inputs.lay_out(
  self,
  first: Size,
  choice: Choice,
  candidates: [Size],
  edit is_taken: [Bool],
) -> (Stay, List<Size>) {
  proved require @is_right(), @is_choice(choice, first), is_taken.get(first) == false
  claim @is_within_hours(choice.site.trailhead, result.0) and @are_finished(result.1, result.0.days)
  claim result.1.size > 0 and result.1[0] == first
  claim every job in 0..is_taken.size {
    Int(is_taken[job]) == Int((old is_taken)[job]) + result.1.count(each => each == job)
  }

  var days = @first_days(first, choice), jobs: List<Size> = [first]
  is_taken[first] = true
  for job in candidates {
    invariant days.size == @days and @are_days(days, choice.site, @days)
    invariant jobs.size > 0 and jobs[0] == first and @are_finished(jobs, days)
    invariant every each in 0..is_taken.size {
      Int(is_taken[each]) == Int((old is_taken)[each]) + jobs.count(other => other == each)
    }

    if is_taken[job] { continue }
    at = @day_with_room(days, job) else continue
    spec before = days
    spec ends = ends_on(at, @days, @trailheads[choice.site.trailhead], @camps[choice.site.camp])
    prove @is_day(days[at], ends) and @has_room(days[at], ends, job, @worn_cm(job))
    @add(edit days[at], Portion { job, worn_cm: @repairs[job].worn_cm })
    prove @is_day(days[at], ends)
    proof job_is_added(self, jobs, before, days, at, Portion {
      job,
      worn_cm: @repairs[job].worn_cm,
    })

    jobs.push(job)
    is_taken[job] = true
  }

  for at in reverse 1..days.size - 1 {
    if days[at].portions.is_empty() { _ = days.remove(at) }
  }

  (Stay { camp: choice.site.camp, days }, jobs)
}

// Drops a last day that has no work, if the day before is a middle day with time for the walk out.
pub fn Inputs.go_home_early(self, edit stay: Stay) {
  claim stay.keeps_work_of(old stay)
  claim every trailhead: Int {
    if @is_within_hours(trailhead, old stay) { @is_within_hours(trailhead, stay) }
  }

  claim every jobs: List<Size> {
    if @are_finished(jobs, old stay.days) { @are_finished(jobs, stay.days) }
  }

  last = stay.days.size - 1
  if last < 2 or not stay.days[last].portions.is_empty() { return }

  way_out = stay.days[last].route
  edit before = stay.days[last - 1]
  route = way_out.covering(before.route.from, before.route.to)
  walk = @walk_ms(route)
  if walk + before.repair > @crew.limit_ms() { return }

  (before.route, before.walk) = (route, walk)
  stay.days.truncate(last)
}
