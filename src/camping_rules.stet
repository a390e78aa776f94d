// The terms in which a camping trip's rules are stated. They go by the plain count and the crew's
// pace. None of this is compiled.
part of camping

// A day starts at one of these places and ends at the other, which takes as long either way.
pub spec data Ends { near: Int, far: Int, approach: Int }

// The first and last days go between the vehicle and the camp.
pub spec fn travel_ends(trailhead: Trailhead, camp: Camp) -> Ends {
  Ends {
    near: min(trailhead.at, camp.at),
    far: max(trailhead.at, camp.at),
    approach: Int(trailhead.approach_minutes) * 60_000,
  }
}

pub spec fn camp_ends(camp: Camp) -> Ends { Ends { near: camp.at, far: camp.at, approach: 0 } }

// The walk of a day that covers its ends and all of from..to. The tread between its ends is walked
// once and the rest twice, and all of the climb counts once.
pub spec fn Inputs.walk(self, ends: Ends, from: Int, to: Int) -> Int {
  opaque

  (low, high) = (min(from, ends.near), max(to, ends.far))
  walked_cm = (ends.far - ends.near) + 2 * (ends.near - low) + 2 * (high - ends.far)
  ends.approach + @crew.time_on_foot(walked_cm, @trail.count(:climb, low, high))
}

pub spec fn Inputs.walk_in(self, trailhead: Trailhead, camp: Camp) -> Int {
  ends = travel_ends(trailhead, camp)
  @walk(ends, ends.near, ends.far)
}

// Whether this is the first of the trailheads with the quickest walk in, and that fits in a day.
pub spec fn Inputs.is_way_in(self, trailhead: Int, camp: Int) -> Bool {
  opaque

  claim if result {
    0 <= trailhead < @trailheads.size and 0 <= camp < @camps.size
  }

  if not (0 <= trailhead < @trailheads.size and 0 <= camp < @camps.size) { return false }
  walk = @walk_in(@trailheads[trailhead], @camps[camp])
  @crew.has_time_for(walk)
    and every i, other in @trailheads { walk + Int(i < trailhead) <= @walk_in(other, @camps[camp]) }
}

// Whether all of a trip's days could finish a stretch, if it had them to itself.
pub spec fn Inputs.could_finish(self, trailhead: Int, camp: Int, stretch: Int) -> Bool {
  opaque

  if not (@is_way_in(trailhead, camp) and stretches.is_worn(@trail, stretch)) { return false }
  (from, to) = (Int(@trail.cuts[stretch].at), Int(@trail.cuts[stretch + 1].at))
  sharing.can_finish(
    stretches.count(@trail, stretch, :worn),
    @days,
    @crew.room(@walk(travel_ends(@trailheads[trailhead], @camps[camp]), from, to)),
    @crew.room(@walk(camp_ends(@camps[camp]), from, to)),
  )
}

pub spec fn Inputs.could_camp_for(self, stretch: Int) -> Bool {
  opaque

  claim if result { stretches.is_worn(@trail, stretch) }

  any camp in 0..@camps.size {
    any trailhead in 0..@trailheads.size { @could_finish(trailhead, camp, stretch) }
  }
}

pub spec fn Inputs.stretch_number(self, job: Int) -> Int {
  if @repairs.get(job) is some(repair) { repair.stretch } else { -1 }
}

pub spec fn Inputs.worn_cm(self, job: Int) -> Int {
  stretches.count(@trail, @stretch_number(job), :worn)
}

// Whether a day's times cover its work, and a walk between its ends that takes in the whole of each
// of its stretches, and are within the crew's hours.
pub spec fn Inputs.is_day_within_hours(self, day: Day, ends: Ends) -> Bool {
  opaque

  (from, to) = (Int(day.route.from.at), Int(day.route.to.at))
  @crew.has_time_for(day.walk + day.repair)
    and day.walk == @walk(ends, from, to)
    and day.repair == day.portions.sum(portion => @crew.working_time(portion.worn_cm))
    and every portion in day.portions {
      stretch = @stretch_number(portion.job)
      stretches.is_worn(@trail, stretch)
        and from <= @trail.cuts[stretch].at
        and @trail.cuts[stretch + 1].at <= to
    }
}

pub spec fn ends_on(day: Int, days: Int, trailhead: Trailhead, camp: Camp) -> Ends {
  if 0 < day < days - 1 { camp_ends(camp) } else { travel_ends(trailhead, camp) }
}

// Whether a trip goes from the camp's trailhead to the camp, and is back there in the days that it
// has, with each of them within the crew's hours.
pub spec fn Inputs.is_within_hours(self, trailhead: Int, stay: Stay) -> Bool {
  opaque

  @is_way_in(trailhead, stay.camp) and 2 <= stay.days.size <= @days and every at, day in stay.days {
    ends = ends_on(at, stay.days.size, @trailheads[trailhead], @camps[stay.camp])
    @is_route(day.route, ends) and @is_day_within_hours(day, ends)
  }
}

pub spec fn Day.repaired(self, job: Int) -> Int {
  @portions.sum(portion => if portion.job == job { portion.worn_cm } else { 0 })
}

// Whether a day works on only these jobs, each at most once, and does the whole of any but the
// first.
pub spec fn Inputs.keeps_to(self, day: Day, jobs: [Size]) -> Bool {
  opaque

  jobs.size > 0
    and day.portions.all_distinct(portion => portion.job)
    and every portion in day.portions {
      jobs.has(portion.job)
        and portion.worn_cm > 0
        and (portion.job == jobs[0] or portion.worn_cm == @worn_cm(portion.job))
    }
}

// Whether the days repair exactly the worn tread of each job. So only the first can be shared.
pub spec fn Inputs.are_finished(self, jobs: [Size], days: [Day]) -> Bool {
  opaque

  (every day in days { @keeps_to(day, jobs) })
    and every job in jobs { days.sum(day => day.repaired(job)) == @worn_cm(job) }
}

// Whether a trip does just the same work on each day as it did before, from the same camp, and has
// no more days.
pub spec fn Stay.keeps_work_of(self, before: Stay) -> Bool {
  @camp == before.camp and @days.size <= before.days.size and every at, day in before.days {
    if at < @days.size { @days[at].portions == day.portions } else { day.portions.is_empty() }
  }
}
