// Plans a camping trip to a stretch. A time here is in milliseconds.
import ./crew { Crew, ms_per_minute }
import ./places { Camp, Trailhead }
import ./profile { Mark, Profile }
import ./sharing { DayCount, Room }
import ./stretches { Repair }

// What camping trips are planned from. A job is a position in `repairs`, which is in trail order.
pub data Inputs {
  trail: read Profile,
  repairs: [Repair],
  trailheads: [Trailhead],
  camps: [Camp],
  crew: Crew,
  days: DayCount,
}

// The tread that a day covers. `one_way_cm` of it lies between the day's start and its end.
pub data Route { from: Mark, to: Mark, one_way_cm: Int, approach: Int }

inline fn Route.between(start: Mark, end: Mark, approach: Int) -> Route {
  (from, to) = if start.at <= end.at { (start, end) } else { (end, start) }
  Route { from, to, one_way_cm: to.at - from.at, approach }
}

// Returns the route that also covers the whole of a job's stretch.
inline fn Inputs.widened(self, route: Route, job: Size) -> Route {
  stretch = Int(@repairs[job].stretch)
  (from, to) = (@trail.cuts[stretch], @trail.cuts[stretch + 1])
  Route {
    ..route,
    from: if from.at < route.from.at { from } else { route.from },
    to: if to.at > route.to.at { to } else { route.to },
  }
}

inline fn Inputs.walk_ms(self, route: Route) -> Int {
  walked_cm = 2 * (Int(route.to.at) - route.from.at) - route.one_way_cm
  route.approach + @crew.walk_ms(walked_cm, @trail.between(route.from, route.to).climb)
}

// A camp that can be used, and its trailhead, as positions in their lists. `travel` is the route of
// a first or last day that has no work, and `in_camp` is that of a day between.
pub data Site { camp: Size, trailhead: Size, travel: Route, in_camp: Route }

// Returns none if the walk in is too long. `starts` has each trailhead's mark.
fn Inputs.site_at(self, camp: Size, starts: [Mark]) -> Site? {
  tent = @trail.mark_at(@camps[camp].at)
  in_camp = Route.between(tent, tent, 0)
  var best: Site? = none, to_beat: Int = @crew.limit_ms() + 1
  for trailhead, start in starts {
    approach = ms_per_minute * Int(@trailheads[trailhead].approach_minutes)
    travel = Route.between(start, tent, approach)
    walk = @walk_ms(travel)
    if walk < to_beat {
      (best, to_beat) = (Site { camp, trailhead, travel, in_camp }, walk)
    }
  }

  best
}

// The sites are in trail order.
pub type Camping { pub readonly inputs: Inputs, sites: List<Site> }

pub fn Camping.new(inputs: Inputs) -> Camping {
  starts = inputs.trailheads.map(trailhead => inputs.trail.mark_at(trailhead.at))
  var sites = List<Site>()
  for camp in 0..inputs.camps.size {
    if inputs.site_at(camp, starts) is some(site) { sites.push(site) }
  }

  sites.sort_by_int(site => Int(site.in_camp.from.at))
  Camping { inputs, sites }
}

// A site from which a job can be finished, and the worn tread that each day repairs.
pub data Choice { site: Site, shares: List<Size> }

// Of the sites from which a job can be finished, returns the one with the quickest walk over it and
// back.
pub fn Camping.choose(self, job: Size) -> Choice? {
  (crew, repair) = (@inputs.crew, @inputs.repairs[job])
  stretch = stretches.at(@inputs.trail, repair.stretch)
  (low, high) = (stretch.to - crew.reach_cm(), stretch.from + crew.reach_cm())
  first = @sites.partition_point(site => site.in_camp.from.at < low)
  end = @sites.partition_point(site => site.in_camp.from.at <= high)

  var best: Choice? = none, best_walk = 0
  for at in first..end {
    site = @sites[at]
    walk = @inputs.walk_ms(@inputs.widened(site.in_camp, job))
    if best is some(found) and (best_walk, found.site.camp) <= (walk, site.camp) { continue }
    room = Room {
      days: @inputs.days,
      travel_cm: crew.room_cm(crew.limit_ms() - @inputs.walk_ms(@inputs.widened(site.travel, job))),
      in_camp_cm: crew.room_cm(crew.limit_ms() - walk),
    }

    if sharing.shares(repair.worn_cm, room) is some(shares) {
      (best, best_walk) = (Choice { site, shares }, walk)
    }
  }

  best
}
