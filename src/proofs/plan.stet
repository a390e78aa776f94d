// Why what the scheduler promises of its jobs is true of the trail's stretches.
part of plan

// Whether `job_of` leads from a stretch to its repair, for the repairs before `end`.
spec fn finds_jobs(job_of: [u32], repairs: [Repair], end: Int) -> Bool {
  (every job in 0..min(end, repairs.size) {
    job_of.get(repairs[job].stretch) is some(found) and found == job
  })
    and every stretch, job in job_of {
      job == repairs.size or (job < repairs.size and repairs[job].stretch == stretch)
    }
}

// Whether `jobs` are the repairs among the ranking's first `end` stretches, and `ranks` are theirs.
spec fn are_picked(jobs: [u32], ranks: [u32], ranking: [u32], end: Int, repairs: [Repair]) -> Bool {
  opaque

  jobs.size == ranks.size
    and end <= ranking.size
    and (every i, job in jobs {
      job < repairs.size
        and 1 <= ranks[i] <= end
        and ranking[Int(ranks[i]) - 1] == repairs[job].stretch
    })
    and (every j in 0..ranks.size {
      every i in 0..j { ranks[i] < ranks[j] }
    })
    and every place in 0..end {
      every job, repair in repairs {
        if ranking[place] == repair.stretch {
          any each in jobs { each == job }
        }
      }
    }
}

proof fn one_is_picked(
  jobs: [u32],
  ranks: [u32],
  ranking: [u32],
  place: Int,
  repairs: [Repair],
  job_of: [u32],
) {
  require 0 <= place < ranking.size and ranking[place] < job_of.size, place + 1 < 1 << 32
  require are_picked(jobs, ranks, ranking, place, repairs),
    finds_jobs(job_of, repairs, repairs.size)

  spec job = job_of[ranking[place]]
  claim if job == repairs.size {
    are_picked(jobs, ranks, ranking, place + 1, repairs)
  } else {
    are_picked(jobs + [job], ranks + [u32(place + 1)], ranking, place + 1, repairs)
  }
}

spec fn is_worst_first(jobs: [u32], repairs: [Repair], trail: Profile) -> Bool {
  jobs.size == repairs.size and trips.has_each_once(jobs) and every j in 0..jobs.size {
    every i in 0..j {
      stretches.outranks(trail, repairs[jobs[i]].stretch, repairs[jobs[j]].stretch)
    }
  }
}

proof fn all_are_picked(
  jobs: [u32],
  ranks: [u32],
  ranking: [u32],
  repairs: [Repair],
  trail: Profile,
) {
  require stretches.is_ranking(ranking, trail),
    are_picked(jobs, ranks, ranking, ranking.size, repairs)
  require every repair in repairs { repair.stretch < ranking.size }
  claim is_worst_first(jobs, repairs, trail)

  prove every job in 0..repairs.size {
    any each in jobs { each == job }
  } by {
    prove any stretch in ranking { stretch == repairs[job].stretch }
  }

  prove every j in 0..jobs.size {
    every i in 0..j {
      stretches.outranks(trail, repairs[jobs[i]].stretch, repairs[jobs[j]].stretch)
    }
  }

  prove jobs.all_distinct(job => job)

  pigeonhole_in_range(jobs, job => Int(job), 0, repairs.size)
  pigeonhole(range_list(0, repairs.size), job => job, jobs.map(job => Int(job)))
}

// The walk from one place to another and back, timed in one leg from the plain count.
pub spec fn round_trip(trail: Profile, crew: Crew, from: Int, to: Int) -> Int {
  opaque

  crew.walking_time(to - from, trail.count(:climb, from, to))
}

// The most that's added to that walk by rounding up at each drain and trailhead on the way.
pub spec fn rounding(trail: Profile, crew: Crew, from: Int, to: Int) -> Int {
  opaque

  claim result >= 0

  range_list(from, to).sum(place => if trail.is_marked_at(place) { crew.rounding_ms() } else { 0 })
}

proof fn walk_in_two_legs(trail: Profile, crew: Crew, from: Int, middle: Int, to: Int) {
  spec legs = round_trip(trail, crew, from, middle) + round_trip(trail, crew, middle, to)

  require from <= middle <= to

  claim round_trip(trail, crew, from, to) <= legs
  claim if trail.is_marked_at(middle) {
    legs + rounding(trail, crew, from, middle)
      <= round_trip(trail, crew, from, to) + rounding(trail, crew, from, to)
  }

  claim round_trip(trail, crew, to, to) == 0

  query = plain_count.Query { kind: :climb, from, to, thresholds: trail.gauge.thresholds }
  plain_count.climb_in_two_parts(trail.taken, trail.way, trail.taken.size - 1, query, middle)
  plain_count.climb_in_two_parts(
    trail.taken,
    trail.way,
    trail.taken.size - 1,
    plain_count.Query { ..query, from: to },
    to,
  )
  prove round_trip(trail, crew, to, to) == 0
  climbs = (trail.count(:climb, from, middle), trail.count(:climb, middle, to))
  two_legs(crew, (middle - from, to - middle), climbs, trail.count(:climb, from, to))
  prove if middle < to and trail.is_marked_at(middle) {
    rounding(trail, crew, from, middle) + crew.rounding_ms() <= rounding(trail, crew, from, to)
  } by {
    prove range_list(from, to) == range_list(from, middle) + [middle] + range_list(middle + 1, to)
  }
}

spec fn is_stop(mark: Mark, trail: Profile) -> Bool {
  trail.owns(mark) and trail.is_marked_at(mark.at)
}

// Whether the time between any two of these places is their round trip, give or take its rounding.
spec fn are_timed(passed: [(Int, Int)], trail: Profile, crew: Crew) -> Bool {
  opaque

  every near in passed {
    every far in passed {
      near.0 > far.0
        or 0
          <= far.1 - near.1 - round_trip(trail, crew, near.0, far.0)
          <= rounding(trail, crew, near.0, far.0)
    }
  }
}

spec fn Walk.is_right(self, trail: Profile, crew: Crew) -> Bool {
  is_stop(@stop, trail)
    and are_timed(@passed, trail, crew)
    and @passed.has((Int(@stop.at), @round_trip))
    and every each in @passed { each.0 <= @stop.at }
}

proof fn leg_is_added(before: Walk, walk: Walk, trail: Profile, crew: Crew) {
  spec to = Int(walk.stop.at)

  require before.is_right(trail, crew),
    before.stop.at <= to,
    walk.passed == before.passed + [(to, walk.round_trip)]
  require walk.round_trip == before.round_trip + round_trip(trail, crew, before.stop.at, to)

  claim are_timed(walk.passed, trail, crew)

  walk_in_two_legs(trail, crew, to, to, to)
  prove every near in before.passed {
    0
      <= walk.round_trip - near.1 - round_trip(trail, crew, near.0, to)
      <= rounding(trail, crew, near.0, to)
  } by {
    walk_in_two_legs(trail, crew, near.0, before.stop.at, to)
  }
}

// Whether each trailhead is either still ahead, or has its round trip in `bases`.
spec fn Walk.accounts_for(
  self,
  trailheads: [Trailhead],
  ahead: [(Int, Int)],
  bases: [Base],
) -> Bool {
  bases.size == trailheads.size
    and (every each in ahead {
      0 <= each.1 < bases.size and trailheads[each.1].at == each.0 and each.0 >= @stop.at
    })
    and (every j in 0..ahead.size {
      every i in 0..j { ahead[i].0 >= ahead[j].0 }
    })
    and every i, trailhead in trailheads {
      bases[i].approach == approach_time(trailhead)
        and (@passed.has((trailhead.at, bases[i].at)) or any each in ahead { each.1 == i })
    }
}

// The walk from the vehicle to the trail, and back.
pub spec fn approach_time(trailhead: Trailhead) -> Int {
  2 * Int(trailhead.approach_minutes) * 60_000
}

spec fn is_job_of(
  job: Job,
  stretch: Int,
  passed: [(Int, Int)],
  trail: Profile,
  crew: Crew,
) -> Bool {
  0 <= stretch < trail.cuts.size - 1
    and passed.has((Int(trail.cuts[stretch].at), job.from))
    and passed.has((Int(trail.cuts[stretch + 1].at), job.to))
    and job.repair == crew.working_time(stretches.count(trail, stretch, :worn))
}

spec fn Timed.is_right(self, trail: Profile, trailheads: [Trailhead], crew: Crew) -> Bool {
  are_timed(@passed, trail, crew)
    and @jobs.size == @repairs.size
    and @bases.size == trailheads.size
    and (every i, job in @jobs { is_job_of(job, @repairs[i].stretch, @passed, trail, crew) })
    and every i, base in @bases {
      base.approach == approach_time(trailheads[i]) and @passed.has((trailheads[i].at, base.at))
    }
}
