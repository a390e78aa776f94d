// Turns ranked stretches and trailheads into times, and has them scheduled.
part plan_rules, proofs/plan

import parallel
import ./camping { Camping, Inputs }
import ./crew { Crew, ms_per_minute, two_legs }
import ./places { Camp, Trailhead }
import ./plain_count
import ./profile { Mark, Profile }
import ./sharing { DayCount }
import ./stretches { Repair, Stretch }
import ./trips { Base, Job, Schedule, Season, Trip }

// Whether each worn stretch has one repair, and no other stretch has any.
pub spec fn are_repairs_of(repairs: [Repair], trail: Profile) -> Bool {
  are_in_order(repairs)
    and (every repair in repairs {
      stretches.is_worn(trail, repair.stretch)
        and repair.worn_cm == stretches.count(trail, repair.stretch, :worn)
    })
    and every index in 0..trail.cuts.size - 1 {
      if stretches.is_worn(trail, index) {
        any repair in repairs { repair.stretch == index }
      }
    }
}

spec fn are_in_order(repairs: [Repair]) -> Bool {
  every j in 0..repairs.size {
    every i in 0..j { repairs[i].stretch < repairs[j].stretch }
  }
}

// The schedule's jobs are positions in `repairs`, which is in trail order, and its bases are
// positions in `trailheads`.
pub data Plan {
  trail: Profile,
  repairs: List<Repair>,
  trailheads: List<Trailhead>,
  camps: List<Camp>,
  schedule: Schedule,
}

pub inline fn Plan.stretch_of(self, job: Size) -> Stretch {
  stretches.at(@trail, @repairs[job].stretch)
}

// Times a walk from the start of the trail and back, by way of each stop in turn. `passed` has
// the place and the round trip of each so far.
type Walk { stop: Mark, round_trip: Int = 0, passed: ProofOnly<List<(Int, Int)>> }

inline fn Walk.add_leg(
  edit self,
  stop: Mark,
  trail: Profile,
  crew: Crew,
  _trailheads: [Trailhead],
) {
  proved require @is_right(trail, _trailheads, crew),
    @stop.at <= stop.at,
    is_stop(stop, trail, _trailheads)
  claim @is_right(trail, _trailheads, crew) and @stop == stop
  claim @passed == old @passed + [(Int(stop.at), @round_trip)]

  @round_trip += crew.round_trip_ms(stop.at - @stop.at, trail.between(@stop, stop).climb)
  @stop = stop
  @passed = proof_only(@passed + [(Int(stop.at), @round_trip)])
  proof leg_is_added(old self, self, trail, _trailheads, crew)
}

// Returns the round trip to a stop, and notes it in `bases` for each trailhead on the way. `ahead`
// has the place and the position of each trailhead that it hasn't reached, with the nearest last.
inline fn Walk.on_to(
  edit self,
  stop: Mark,
  trail: Profile,
  crew: Crew,
  edit ahead: List<(Int, Int)>,
  edit bases: [Base],
  trailheads: [Trailhead],
) -> Int {
  proved require @is_right(trail, trailheads, crew),
    @stop.at <= stop.at,
    is_stop(stop, trail, trailheads)
  proved require @accounts_for(trailheads, ahead, bases), places.are_marked(trailheads, trail)
  claim @is_right(trail, trailheads, crew)
    and @accounts_for(trailheads, ahead, bases)
    and @stop == stop
  claim @passed.has((Int(stop.at), result)) and every each in old @passed { @passed.has(each) }
  claim every each in ahead { each.0 > stop.at }

  while ahead.last() is some((place, base)) and place <= stop.at {
    invariant @is_right(trail, trailheads, crew)
      and @accounts_for(trailheads, ahead, bases)
      and @stop.at <= stop.at
    invariant every each in old @passed { @passed.has(each) }

    @add_leg(trail.mark_at(place), trail, crew, trailheads)
    bases[base].at = @round_trip
    ahead.pop()
  }

  @add_leg(stop, trail, crew, trailheads)
  @round_trip
}

// The worn stretches, and the trailheads, as times. The repairs' ranks are still to be filled in.
data Timed {
  repairs: List<Repair>,
  jobs: List<Job>,
  bases: List<Base>,
  passed: ProofOnly<List<(Int, Int)>>,
}

// A walk is timed from stop to stop, and the stops are the trailheads and the ends of worn
// stretches.
fn timed(trail: Profile, trailheads: [Trailhead], crew: Crew) -> Timed {
  proved require places.are_marked(trailheads, trail)
  claim are_repairs_of(result.repairs, trail) and result.is_right(trail, trailheads, crew)

  var bases = trailheads.map(trailhead => Base {
    at: 0,
    approach: 2 * ms_per_minute * Int(trailhead.approach_minutes),
  })

  var walk = Walk { stop: trail.cuts[0], passed: proof_only([(Int(trail.cuts[0].at), 0)]) }
  var ahead = List.filled_by(trailheads.size, index => (trailheads[index].at, index))
  ahead.sort_by_int(((at, _)) => -at)

  // A walk of no length takes no time.
  proof walk_in_two_legs(trail, trailheads, crew, walk.stop.at, walk.stop.at, walk.stop.at)
  prove every cut in trail.cuts { is_stop(cut, trail, trailheads) }
  prove profile.are_in_order(trail.cuts, :rising)

  worn = stretches.worn(trail)
  var repairs = List<Repair>(), jobs = List<Job>()
  repairs.reserve_exact(worn.size)
  jobs.reserve_exact(worn.size)
  for job, index in worn {
    invariant repairs.size == job and jobs.size == job

    // No trailhead is passed without being timed.
    invariant walk.is_right(trail, trailheads, crew) and walk.accounts_for(trailheads, ahead, bases)
    invariant walk.stop == trail.cuts[if job == 0 { 0 } else { Int(worn[job - 1]) + 1 }]
    invariant every i, each in jobs { is_job_of(each, worn[i], walk.passed, trail, crew) }
    invariant every i, repair in repairs {
      repair.stretch == worn[i] and repair.worn_cm == stretches.count(trail, worn[i], :worn)
    }

    if worn.get(job + 8) is some(soon) { stretches.prefetch(trail, soon) }
    worn_cm = stretches.at(trail, index).totals.worn_cm
    from = walk.on_to(trail.cuts[index], trail, crew, edit ahead, edit bases, trailheads)
    to = walk.on_to(trail.cuts[Int(index) + 1], trail, crew, edit ahead, edit bases, trailheads)
    repairs.push(Repair { rank: 0, stretch: index, worn_cm: u32(worn_cm) })
    jobs.push(Job { from, to, repair: crew.repair_ms(worn_cm) })
  }

  _ = walk.on_to(trail.cuts[trail.cuts.size - 1], trail, crew, edit ahead, edit bases, trailheads)
  prove every i, index in worn { repairs[i].stretch == index }
  Timed { repairs, jobs, bases, passed: walk.passed }
}

// Fills in each repair's rank, and returns the repairs' positions, worst first.
fn rank(edit repairs: [Repair], ranking: [u32], _trail: Profile) -> List<u32> {
  proved require stretches.is_ranking(ranking, _trail), are_in_order(repairs)
  claim repairs.size == old repairs.size and every job, repair in repairs {
    repair == Repair { ..(old repairs)[job], rank: repair.rank }
      and ranking.get(Int(repair.rank) - 1) == repair.stretch
  }

  claim result.size == repairs.size and is_worst_first(result, repairs, _trail)

  // Whether a stretch is worn is hard to predict, so each is stored, and only a worn one is kept.
  sound = u32(repairs.size)
  var job_of = List.filled(ranking.size, sound)
  for job, repair in repairs {
    invariant finds_jobs(job_of, repairs, job)

    job_of[repair.stretch] = u32(job)
  }

  var worst_first = List.filled(repairs.size + 1, sound)
  var ranks = List.filled(repairs.size + 1, sound)
  var kept: Size = 0
  for place, stretch in ranking {
    invariant kept <= worst_first.size
      and ranks.size == worst_first.size
      and are_picked(worst_first[..kept], ranks[..kept], ranking, place, repairs)

    (worst_first[kept], ranks[kept]) = (job_of[stretch], u32(place + 1))
    kept += Int(job_of[stretch] != sound)
  }

  worst_first.truncate(kept)
  proof all_are_picked(worst_first, ranks[..kept], ranking, repairs, _trail)

  for turn, job in worst_first {
    invariant every each in worst_first[..turn] {
      ranking.get(Int(repairs[each].rank) - 1) == repairs[each].stretch
    }

    repairs[job].rank = ranks[turn]
  }

  worst_first
}

pub fn make(
  take trail: Profile,
  take trailheads: List<Trailhead>,
  crew: Crew,
  max_trips: Size,
  take camps: List<Camp> = [],
  days: DayCount = sharing.usual_days,
  home_early: Bool = false,
) -> Plan {
  require not trailheads.is_empty()
  proved require places.are_marked(trailheads, trail), places.are_camps_marked(camps, trail)
  claim result.trail == trail and result.trailheads == trailheads and result.camps == camps
  claim are_repairs_of(result.repairs, trail)

  // No stretch is in two trips, or twice in one.
  claim every stretch in 0..trail.cuts.size - 1 {
    result.times_repaired(stretch, result.schedule.trips) <= 1
  }

  // No day takes longer than the crew's hours, and each trip is back at its vehicle in time.
  claim every trip in result.schedule.trips { result.is_within_hours(trip, crew, days) }

  // The crew only camps for a stretch that a day can't do. It finishes each stretch of that trip,
  // shares only the first among days, and has none twice in one day.
  claim every trip in result.schedule.trips {
    if trip.kind is :camping(stay) {
      result.inputs(crew, days).are_finished(trip.jobs, stay.days)
        and trip.jobs.size > 0
        and not result.fits_a_day(result.stretch_number(trip.jobs[0]), crew)
    }
  }

  // A trip never starts from a lesser stretch while a worse one that could be repaired is waiting.
  claim every i, trip in result.schedule.trips {
    result.is_in_turn(trip, result.schedule.trips[..i], crew, days)
  }

  // A stretch that could be repaired is only left out if the trips ran out.
  claim result.schedule.trips.size <= max_trips
  claim every stretch in 0..trail.cuts.size - 1 {
    if result.could_repair(stretch, crew, days) and result.schedule.trips.size < max_trips {
      result.times_repaired(stretch, result.schedule.trips) > 0
    }
  }

  claim every alone in result.schedule.oversized {
    not result.could_repair(result.stretch_number(alone.job), crew, days)
  }

  // A worn stretch is never passed over without a word.
  claim every stretch in 0..trail.cuts.size - 1 {
    if stretches.is_worn(trail, stretch) and result.had_turn(stretch, max_trips) {
      result.shows(stretch)
    }
  }

  (ranking, times) =
    parallel.both_complete(() => stretches.worst_first(trail), () => timed(trail, trailheads, crew))
  spec given = times
  Timed { repairs: unranked, jobs, bases, .. } = take times
  var repairs = unranked
  urgent_first = rank(edit repairs, ranking, trail)
  camping = Camping(Inputs { trail, repairs, trailheads, camps, crew, days })
  season = Season { jobs, urgent_first, bases, limit: crew.limit_ms(), max_trips, camping }
  spec offered = season
  var schedule = season.schedule()
  if home_early { season.go_home_early(edit schedule) }
  plan = Plan { trail, repairs, trailheads, camps, schedule }
  proof rules_are_kept(Made { plan, times: given, season: offered })
  plan
}
