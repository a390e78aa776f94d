// The terms in which `make` states a plan's rules. They go by the plain count and the crew's pace,
// and not by the times that the scheduler was given. None of this is compiled.
part of plan

// The walk from the vehicle to the trail, and back.
pub spec fn approach_time(trailhead: Trailhead) -> Int {
  2 * Int(trailhead.approach_minutes) * 60_000
}

// The walk from one place to another and back, timed in one leg from the plain count.
pub spec fn round_trip(trail: Profile, crew: Crew, from: Int, to: Int) -> Int {
  opaque

  claim if from <= to { result >= 0 }

  crew.walking_time(to - from, trail.count(:climb, from, to))
}

// Whether a day trip's walk may be timed at this place. It never is at a camp alone.
pub spec fn ends_a_leg(trail: Profile, trailheads: [Trailhead], place: Int) -> Bool {
  opaque

  profile.has_mark_at(trail.cuts, place) or any trailhead in trailheads { trailhead.at == place }
}

// The most that's added to that walk by rounding up at each drain and trailhead on the way.
pub spec fn rounding(
  trail: Profile,
  trailheads: [Trailhead],
  crew: Crew,
  from: Int,
  to: Int,
) -> Int {
  opaque

  claim result >= 0

  range_list(from, to)
    .sum(place => if ends_a_leg(trail, trailheads, place) { crew.rounding_ms() } else { 0 })
}

pub spec fn Plan.stretch_number(self, job: Int) -> Int {
  if @repairs.get(job) is some(repair) { repair.stretch } else { -1 }
}

// How many times a stretch is repaired in some of the trips.
pub spec fn Plan.times_repaired(self, stretch: Int, among: [Trip]) -> Int {
  among.sum(trip => trip.jobs.count(job => @stretch_number(job) == stretch))
}

// The two ends of a walk from a trailhead that takes in the start of one stretch and the end of
// another.
pub spec fn reach(trail: Profile, trailhead: Trailhead, first: Int, last: Int) -> (Int, Int) {
  require 0 <= first < trail.cuts.size, 0 <= last < trail.cuts.size - 1

  (min(trailhead.at, Int(trail.cuts[first].at)), max(trailhead.at, Int(trail.cuts[last + 1].at)))
}

// Whether a day trip's times cover its work, and the walk from the vehicle over any two of its
// stretches and back, and are within the crew's hours.
pub spec fn Plan.is_day_trip_within_hours(self, trip: Trip, crew: Crew) -> Bool {
  :day(walk, repair) = trip.kind else return false
  trailhead = @trailheads.get(trip.base) else return false
  crew.has_time_for(walk + repair)
    and repair == trip.jobs.sum(
      job => crew.working_time(stretches.count(@trail, @stretch_number(job), :worn))
    )
    and (every job in trip.jobs { stretches.is_worn(@trail, @stretch_number(job)) })
    and every a in trip.jobs {
      every b in trip.jobs {
        (from, to) = reach(@trail, trailhead, @stretch_number(a), @stretch_number(b))
        walk >= approach_time(trailhead) + round_trip(@trail, crew, from, to)
      }
    }
}

// Whether each day of a trip is within the crew's hours, and it's back at its vehicle in time.
pub spec fn Plan.is_within_hours(self, trip: Trip, crew: Crew, days: DayCount) -> Bool {
  match trip.kind {
    :day(_, _) => @is_day_trip_within_hours(trip, crew)
    :camping(stay) => @inputs(crew, days).is_within_hours(trip.base, stay)
  }
}

// Whether a stretch is worn, and a day trip to it alone would fit even after its walk is rounded
// up.
pub spec fn Plan.fits_a_day(self, stretch: Int, crew: Crew) -> Bool {
  opaque

  stretches.is_worn(@trail, stretch) and any trailhead in @trailheads {
    (from, to) = reach(@trail, trailhead, stretch, stretch)
    walk = round_trip(@trail, crew, from, to) + rounding(@trail, @trailheads, crew, from, to)
    work = crew.working_time(stretches.count(@trail, stretch, :worn))
    crew.has_time_for(approach_time(trailhead) + walk + work)
  }
}

pub spec fn Plan.inputs(self, crew: Crew, days: DayCount) -> Inputs {
  Inputs { trail: @trail, repairs: @repairs, trailheads: @trailheads, camps: @camps, crew, days }
}

// Whether a day trip or a camping trip could finish a stretch.
pub spec fn Plan.could_repair(self, stretch: Int, crew: Crew, days: DayCount) -> Bool {
  @fits_a_day(stretch, crew) or @inputs(crew, days).could_camp_for(stretch)
}

// Whether a stretch's turn came before the trips ran out.
pub spec fn Plan.had_turn(self, stretch: Int, max_trips: Int) -> Bool {
  @schedule.trips.size < max_trips or any trip in @schedule.trips {
    trip.jobs.size > 0 and stretches.outranks(@trail, stretch, @stretch_number(trip.jobs[0]))
  }
}

// Whether a stretch is in a trip, or is listed as too much for one.
pub spec fn Plan.shows(self, stretch: Int) -> Bool {
  @times_repaired(stretch, @schedule.trips) > 0
    or any alone in @schedule.oversized { @stretch_number(alone.job) == stretch }
}

// Whether earlier trips have each stretch that outranks this trip's first, and could be repaired.
pub spec fn Plan.is_in_turn(self, trip: Trip, earlier: [Trip], crew: Crew, days: DayCount) -> Bool {
  trip.jobs.size > 0 and every stretch in 0..@trail.cuts.size - 1 {
    if stretches.outranks(@trail, stretch, @stretch_number(trip.jobs[0]))
        and @could_repair(stretch, crew, days) {
      @times_repaired(stretch, earlier) > 0
    }
  }
}
