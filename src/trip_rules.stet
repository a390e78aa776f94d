// The terms in which a schedule's rules are stated. None of this is compiled.
part of trips

pub spec fn has_each_once(order: [u32]) -> Bool {
  order.all_distinct(index => index)
    and (every index in order { index < order.size })
    and every index in 0..order.size {
      any each in order { each == index }
    }
}

pub spec fn visits(trip: Trip, job: Int) -> Int { trip.jobs.count(index => index == job) }

pub spec fn is_planned(trips: [Trip], job: Int) -> Bool { trips.sum(trip => visits(trip, job)) > 0 }

pub spec fn repair_time(jobs: [Job], index: Int) -> Int { jobs.get(index)?.repair else 0 }

// Each of the three legs is walked one way, which is half of its round trip.
spec fn tour(base: Base, a: Job, b: Job) -> Int {
  base.approach + ((base.at - a.from).abs() + (a.from - b.to).abs() + (b.to - base.at).abs()) / 2
}

// Whether a trip from this base to just this job would be within the limit.
pub spec fn Base.can_do(self, job: Job, limit: Int) -> Bool {
  tour(self, job, job) + job.repair <= limit
}

// Whether a day trip's times cover all of its repairs, and a walk from its base to any two of its
// jobs and back, and still add up to no more than the limit.
pub spec fn fits(trip: Trip, jobs: [Job], bases: [Base], limit: Int) -> Bool {
  :day(walk, repair) = trip.kind else return false
  trip.base < bases.size
    and (every index in trip.jobs { index < jobs.size })
    and walk + repair <= limit
    and repair == trip.jobs.sum(index => repair_time(jobs, index))
    and every a in trip.jobs {
      every b in trip.jobs { walk >= tour(bases[trip.base], jobs[a], jobs[b]) }
    }
}

pub spec fn Season.fits_a_day(self, job: Int) -> Bool {
  0 <= job < @jobs.size and any base in @bases { base.can_do(@jobs[job], @limit) }
}

pub spec fn Season.is_possible(self, job: Int) -> Bool {
  @fits_a_day(job) or @camping.inputs.could_camp_for(@camping.inputs.stretch_number(job))
}

// Whether a day trip fits, or a camping trip keeps its own rules, and is for a job that needs it.
pub spec fn Season.is_sound(self, trip: Trip) -> Bool {
  opaque

  :camping(stay) = trip.kind else return fits(trip, @jobs, @bases, @limit)
  @camping.inputs.is_within_hours(trip.base, stay)
    and @camping.inputs.are_finished(trip.jobs, stay.days)
    and trip.jobs.size > 0
    and trip.jobs[0] < @jobs.size
    and not @fits_a_day(trip.jobs[0])
}

// Whether each possible job of `waiting` is in one of the trips.
pub spec fn Season.are_served(self, waiting: [u32], trips: [Trip]) -> Bool {
  opaque

  every index in waiting {
    if @is_possible(index) { is_planned(trips, index) }
  }
}

// Whether a trip starts with a job whose turn has come: the earlier trips have all that's more
// urgent.
pub spec fn Season.is_in_turn(self, trip: Trip, earlier: [Trip]) -> Bool {
  opaque

  trip.jobs.size > 0 and any turn in 0..@urgent_first.size {
    @urgent_first[turn] == trip.jobs[0] and @are_served(@urgent_first[..turn], earlier)
  }
}

// Whether each job of `waiting` is in one of the trips, or is listed as too long.
pub spec fn are_shown(waiting: [u32], trips: [Trip], oversized: [Oversized]) -> Bool {
  opaque

  every index in waiting {
    is_planned(trips, index) or any alone in oversized { alone.job == index }
  }
}

// Whether each trip starts with one of these jobs.
pub spec fn start_among(trips: [Trip], firsts: [u32]) -> Bool {
  opaque

  every trip in trips {
    trip.jobs.size > 0 and any index in firsts { index == trip.jobs[0] }
  }
}

// Whether each job is shown, if its turn came before the trips ran out.
pub spec fn Season.drops_none(self, made: Schedule) -> Bool {
  any turns in 0..=@urgent_first.size {
    are_shown(@urgent_first[..turns], made.trips, made.oversized)
      and start_among(made.trips, @urgent_first[..turns])
      and (turns == @urgent_first.size or made.trips.size == @max_trips)
  }
}

// Whether a schedule keeps all of the rules.
pub spec fn Season.allows(self, made: Schedule) -> Bool {
  (every trip in made.trips { @is_sound(trip) })
    and (every job in 0..@jobs.size { made.trips.sum(trip => visits(trip, job)) <= 1 })
    and (every i, trip in made.trips { @is_in_turn(trip, made.trips[..i]) })
    // It only ends when the trips or the possible jobs have run out.
    and made.trips.size <= @max_trips
    and (made.trips.size == @max_trips or @are_served(@urgent_first, made.trips))
    and (every alone in made.oversized { alone.job < @jobs.size and not @is_possible(alone.job) })
    and @drops_none(made)
}

// Whether a day trip is just as it was before, or a camping trip repairs the same tread from the
// same base, in no more days.
pub spec fn Trip.keeps_work_of(self, before: Trip) -> Bool {
  :camping(was) = before.kind else return self == before
  @base == before.base
    and @jobs == before.jobs
    and @kind is :camping(stay)
    and stay.keeps_work_of(was)
}
