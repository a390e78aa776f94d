// Why what the scheduler promises of its jobs is true of the trail's stretches.
part of plan

// Whether `job_of` leads from a stretch to its repair, for the repairs before `end`.
spec fn finds_jobs(job_of: [u32], repairs: [Repair], end: Int) -> Bool {
  (every job in 0..min(end, repairs.size) {
    job_of.get(repairs[job].stretch) is some(found) and found == job
  })
    and every stretch, job in job_of {
      job == repairs.size or (job < repairs.size and repairs[job].stretch == stretch)
    }
}

// Whether `jobs` are the repairs among the ranking's first `end` stretches, and `ranks` are theirs.
spec fn are_picked(jobs: [u32], ranks: [u32], ranking: [u32], end: Int, repairs: [Repair]) -> Bool {
  opaque

  jobs.size == ranks.size
    and end <= ranking.size
    and (every i, job in jobs {
      job < repairs.size
        and 1 <= ranks[i] <= end
        and ranking[Int(ranks[i]) - 1] == repairs[job].stretch
    })
    and (every j in 0..ranks.size {
      every i in 0..j { ranks[i] < ranks[j] }
    })
    and every place in 0..end {
      every job, repair in repairs {
        if ranking[place] == repair.stretch {
          any each in jobs { each == job }
        }
      }
    }
}

spec fn is_worst_first(jobs: [u32], repairs: [Repair], trail: Profile) -> Bool {
  jobs.size == repairs.size and trips.has_each_once(jobs) and every j in 0..jobs.size {
    every i in 0..j {
      stretches.outranks(trail, repairs[jobs[i]].stretch, repairs[jobs[j]].stretch)
    }
  }
}

proof fn all_are_picked(
  jobs: [u32],
  ranks: [u32],
  ranking: [u32],
  repairs: [Repair],
  trail: Profile,
) {
  require stretches.is_ranking(ranking, trail),
    are_picked(jobs, ranks, ranking, ranking.size, repairs)
  require every repair in repairs { repair.stretch < ranking.size }
  claim is_worst_first(jobs, repairs, trail)

  prove every job in 0..repairs.size {
    any each in jobs { each == job }
  } by {
    prove any stretch in ranking { stretch == repairs[job].stretch }
  }

  pigeonhole_in_range(jobs, job => Int(job), 0, repairs.size)
  pigeonhole(range_list(0, repairs.size), job => job, jobs.map(job => Int(job)))
}

proof fn walk_in_two_legs(
  trail: Profile,
  trailheads: [Trailhead],
  crew: Crew,
  from: Int,
  middle: Int,
  to: Int,
) {
  spec legs = round_trip(trail, crew, from, middle) + round_trip(trail, crew, middle, to)

  require from <= middle <= to

  claim round_trip(trail, crew, from, to) <= legs
  claim if ends_a_leg(trail, trailheads, middle) {
    legs + rounding(trail, trailheads, crew, from, middle)
      <= round_trip(trail, crew, from, to) + rounding(trail, trailheads, crew, from, to)
  }

  claim round_trip(trail, crew, to, to) == 0

  (steps, query) = (trail.steps(), plain_count.Query { kind: :climb, from, to })
  plain_count.climb_in_two_parts(steps, trail.way, steps.size, query, middle)
  plain_count.climb_in_two_parts(
    steps,
    trail.way,
    steps.size,
    plain_count.Query { ..query, from: to },
    to,
  )
  climbs = (trail.count(:climb, from, middle), trail.count(:climb, middle, to))
  two_legs(crew, (middle - from, to - middle), climbs, trail.count(:climb, from, to))
  prove if middle < to and ends_a_leg(trail, trailheads, middle) {
    rounding(trail, trailheads, crew, from, middle) + crew.rounding_ms()
      <= rounding(trail, trailheads, crew, from, to)
  } by {
    prove range_list(from, to) == range_list(from, middle) + [middle] + range_list(middle + 1, to)
  }
}

spec fn is_stop(mark: Mark, trail: Profile, trailheads: [Trailhead]) -> Bool {
  trail.owns(mark) and ends_a_leg(trail, trailheads, mark.at)
}

// Whether the time between any two of these places is their round trip, give or take its rounding.
spec fn are_timed(
  passed: [(Int, Int)],
  trail: Profile,
  trailheads: [Trailhead],
  crew: Crew,
) -> Bool {
  opaque

  every near in passed {
    every far in passed {
      near.0 > far.0
        or 0
          <= far.1 - near.1 - round_trip(trail, crew, near.0, far.0)
          <= rounding(trail, trailheads, crew, near.0, far.0)
    }
  }
}

spec fn Walk.is_right(self, trail: Profile, trailheads: [Trailhead], crew: Crew) -> Bool {
  is_stop(@stop, trail, trailheads)
    and are_timed(@passed, trail, trailheads, crew)
    and @passed.has((Int(@stop.at), @round_trip))
    and every each in @passed { each.0 <= @stop.at }
}

proof fn leg_is_added(
  before: Walk,
  walk: Walk,
  trail: Profile,
  trailheads: [Trailhead],
  crew: Crew,
) {
  spec to = Int(walk.stop.at)

  require before.is_right(trail, trailheads, crew),
    before.stop.at <= to,
    walk.passed == before.passed + [(to, walk.round_trip)]
  require walk.round_trip == before.round_trip + round_trip(trail, crew, before.stop.at, to)

  claim are_timed(walk.passed, trail, trailheads, crew)

  walk_in_two_legs(trail, trailheads, crew, to, to, to)
  prove every near in before.passed {
    0
      <= walk.round_trip - near.1 - round_trip(trail, crew, near.0, to)
      <= rounding(trail, trailheads, crew, near.0, to)
  } by {
    walk_in_two_legs(trail, trailheads, crew, near.0, before.stop.at, to)
  }
}

// Whether each trailhead is either still ahead, or has its round trip in `bases`.
spec fn Walk.accounts_for(
  self,
  trailheads: [Trailhead],
  ahead: [(Int, Int)],
  bases: [Base],
) -> Bool {
  bases.size == trailheads.size
    and (every each in ahead {
      0 <= each.1 < bases.size and trailheads[each.1].at == each.0 and each.0 >= @stop.at
    })
    and (every j in 0..ahead.size {
      every i in 0..j { ahead[i].0 >= ahead[j].0 }
    })
    and every i, trailhead in trailheads {
      bases[i].approach == approach_time(trailhead)
        and (@passed.has((trailhead.at, bases[i].at)) or any each in ahead { each.1 == i })
    }
}

spec fn is_job_of(
  job: Job,
  stretch: Int,
  passed: [(Int, Int)],
  trail: Profile,
  crew: Crew,
) -> Bool {
  0 <= stretch < trail.cuts.size - 1
    and passed.has((Int(trail.cuts[stretch].at), job.from))
    and passed.has((Int(trail.cuts[stretch + 1].at), job.to))
    and job.repair == crew.working_time(stretches.count(trail, stretch, :worn))
}

spec fn Timed.is_right(self, trail: Profile, trailheads: [Trailhead], crew: Crew) -> Bool {
  are_timed(@passed, trail, trailheads, crew)
    and @jobs.size == @repairs.size
    and @bases.size == trailheads.size
    and (every i, job in @jobs { is_job_of(job, @repairs[i].stretch, @passed, trail, crew) })
    and every i, base in @bases {
      base.approach == approach_time(trailheads[i]) and @passed.has((trailheads[i].at, base.at))
    }
}

// A plan, with what its scheduler was given.
spec data Made { plan: Plan, times: Timed, season: Season }

spec fn Made.crew(self) -> Crew { @season.camping.inputs.crew }
spec fn Made.days(self) -> DayCount { @season.camping.inputs.days }

spec fn Made.is_right(self) -> Bool {
  are_repairs_of(@plan.repairs, @plan.trail)
    and Timed { ..@times, repairs: @plan.repairs }.is_right(@plan.trail, @plan.trailheads, @crew())
    and @crew().has_time_for(@season.limit)
    and not @crew().has_time_for(@season.limit + 1)
    and @season.jobs == @times.jobs
    and @season.bases == @times.bases
    and is_worst_first(@season.urgent_first, @plan.repairs, @plan.trail)
    and @season.camping.inputs == @plan.inputs(@crew(), @days())
}

// The scheduler's walk from a base over two jobs is the real one, give or take its rounding.
proof fn walk_is_real(made: Made, base: Int, a: Int, b: Int) {
  spec plan = made.plan
  spec times = made.times

  require made.is_right(),
    0 <= base < times.bases.size,
    0 <= a < times.jobs.size,
    0 <= b < times.jobs.size

  spec ends =
    reach(plan.trail, plan.trailheads[base], plan.stretch_number(a), plan.stretch_number(b))
  spec walk =
    max(times.bases[base].at, times.jobs[b].to) - min(times.bases[base].at, times.jobs[a].from)
  claim 0
    <= walk - round_trip(plan.trail, made.crew(), ends.0, ends.1)
    <= rounding(plan.trail, plan.trailheads, made.crew(), ends.0, ends.1)

  head = (plan.trailheads[base].at, times.bases[base].at)
  start = (Int(plan.trail.cuts[plan.stretch_number(a)].at), times.jobs[a].from)
  end = (Int(plan.trail.cuts[plan.stretch_number(b) + 1].at), times.jobs[b].to)
  prove times.passed.has(head) and times.passed.has(start) and times.passed.has(end)
  (near, far) =
    (if start.0 < head.0 { start } else { head }, if end.0 > head.0 { end } else { head })
  prove near.1 == min(head.1, start.1) and far.1 == max(head.1, end.1)
}

proof fn trip_is_within_hours(made: Made, trip: Trip) {
  require made.is_right(), trips.fits(trip, made.times.jobs, made.times.bases, made.season.limit)
  claim made.plan.is_day_trip_within_hours(trip, made.crew())

  (plan, crew) = (made.plan, made.crew())
  trailhead = plan.trailheads[trip.base]
  :day(walk, _) = trip.kind else return
  prove every a in trip.jobs {
    every b in trip.jobs {
      (from, to) = reach(plan.trail, trailhead, plan.stretch_number(a), plan.stretch_number(b))
      walk >= approach_time(trailhead) + round_trip(plan.trail, crew, from, to)
    }
  } by {
    walk_is_real(made, trip.base, a, b)
  }
}

proof fn job_is_possible(made: Made, job: Int) {
  require made.is_right(), 0 <= job < made.plan.repairs.size
  claim if made.plan.fits_a_day(made.plan.stretch_number(job), made.crew()) {
    made.season.fits_a_day(job)
  }

  claim if made.plan.could_repair(made.plan.stretch_number(job), made.crew(), made.days()) {
    made.season.is_possible(job)
  }

  (plan, crew, stretch) = (made.plan, made.crew(), made.plan.stretch_number(job))
  prove every base, trailhead in plan.trailheads {
    (from, to) = reach(plan.trail, trailhead, stretch, stretch)
    walk = approach_time(trailhead)
      + round_trip(plan.trail, crew, from, to)
      + rounding(plan.trail, plan.trailheads, crew, from, to)
    walk + made.times.jobs[job].repair > made.season.limit
      or made.times.bases[base].can_do(made.times.jobs[job], made.season.limit)
  }
}

proof fn stretch_is_one_job(made: Made, stretch: Int, among: [Trip]) {
  spec plan = made.plan

  require made.is_right(), stretch >= 0

  claim if plan.repairs.find_where(repair => repair.stretch == stretch) is some(job) {
    plan.times_repaired(stretch, among) == among.sum(trip => trips.visits(trip, job))
      and if plan.could_repair(stretch, made.crew(), made.days()) { made.season.is_possible(job) }
  } else {
    plan.times_repaired(stretch, among) == 0
      and not plan.could_repair(stretch, made.crew(), made.days())
  }

  if plan.repairs.find_where(repair => repair.stretch == stretch) is some(job) {
    job_is_possible(made, job)
  }
}

proof fn trip_is_in_turn(made: Made, trip: Trip, earlier: [Trip]) {
  spec plan = made.plan

  require made.is_right(), made.season.is_in_turn(trip, earlier)

  claim plan.is_in_turn(trip, earlier, made.crew(), made.days())

  first = plan.stretch_number(trip.jobs[0])
  prove every job, repair in plan.repairs {
    if stretches.outranks(plan.trail, repair.stretch, first) and made.season.is_possible(job) {
      trips.is_planned(earlier, job)
    }
  }

  prove every stretch in 0..plan.trail.cuts.size - 1 {
    if stretches.outranks(plan.trail, stretch, first)
        and plan.could_repair(stretch, made.crew(), made.days()) {
      plan.times_repaired(stretch, earlier) > 0
    }
  } by {
    stretch_is_one_job(made, stretch, earlier)
  }
}

proof fn stretch_is_shown(made: Made, stretch: Int) {
  spec plan = made.plan

  require made.is_right(), made.season.drops_none(plan.schedule)
  require stretches.is_worn(plan.trail, stretch), plan.had_turn(stretch, made.season.max_trips)

  claim plan.shows(stretch)

  stretch_is_one_job(made, stretch, plan.schedule.trips)
  job = plan.repairs.find_where(repair => repair.stretch == stretch) else return
  prove any each in made.season.urgent_first { each == job }
  prove trips.is_planned(plan.schedule.trips, job)
    or any alone in plan.schedule.oversized { alone.job == job }
}

// Each of the claims of `make` follows from one of the season's rules.
proof fn rules_are_kept(made: Made) {
  spec plan = made.plan
  spec crew = made.crew()
  spec days = made.days()
  spec max_trips = made.season.max_trips
  spec all = plan.schedule.trips

  require made.is_right(), made.season.allows(plan.schedule)

  claim every trip in all { plan.is_within_hours(trip, crew, days) } by {
    if trip.kind is :day(_, _) { trip_is_within_hours(made, trip) }
  }

  claim every trip in all {
    if trip.kind is :camping(stay) {
      plan.inputs(crew, days).are_finished(trip.jobs, stay.days)
        and trip.jobs.size > 0
        and not plan.fits_a_day(plan.stretch_number(trip.jobs[0]), crew)
    }
  } by {
    job_is_possible(made, trip.jobs[0])
  }

  claim every i, trip in all { plan.is_in_turn(trip, all[..i], crew, days) } by {
    trip_is_in_turn(made, trip, all[..i])
  }

  claim every stretch in 0..plan.trail.cuts.size - 1 {
    plan.times_repaired(stretch, all) <= 1
      and if plan.could_repair(stretch, crew, days) and all.size < max_trips {
        plan.times_repaired(stretch, all) > 0
      }
  } by {
    stretch_is_one_job(made, stretch, all)
  }

  claim every alone in plan.schedule.oversized {
    not plan.could_repair(plan.stretch_number(alone.job), crew, days)
  } by {
    job_is_possible(made, alone.job)
  }

  claim every stretch in 0..plan.trail.cuts.size - 1 {
    if stretches.is_worn(plan.trail, stretch) and plan.had_turn(stretch, max_trips) {
      plan.shows(stretch)
    }
  } by {
    stretch_is_shown(made, stretch)
  }
}
