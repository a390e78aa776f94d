// Turns ranked stretches and trailheads into times, and has them scheduled.
import ./crew { Crew, ms_per_minute }
import ./places { Trailhead }
import ./profile { Mark, Profile }
import ./stretches { Stretch }
import ./trips { Base, Job, Schedule }

// `rank` is the stretch's place in the whole ranking, counted from 1, and `stretch` is its number.
pub data Repair { rank: u32, stretch: u32, worn_cm: u32 }

// The schedule's jobs are positions in `repairs`, and its bases are positions in `trailheads`.
pub data Plan {
  trail: Profile,
  repairs: List<Repair>,
  trailheads: List<Trailhead>,
  schedule: Schedule,
}

pub inline fn Plan.stretch_of(self, job: Size) -> Stretch {
  stretches.at(@trail, @repairs[job].stretch)
}

// Times a walk from the start of the trail and back, by way of each stop in turn.
type Walk { stop: Mark, round_trip: Int = 0 }

inline fn Walk.on_to(edit self, stop: Mark, trail: Profile, crew: Crew) -> Int {
  @round_trip += crew.round_trip_ms(stop.at - @stop.at, trail.between(@stop, stop).climb_mm)
  @stop = stop
  @round_trip
}

// Returns the round trip to each trailhead, and to each cut that's at an end of a worn stretch.
fn round_trips(trail: Profile, trailheads: [Trailhead], crew: Crew) -> (List<Int>, List<Int>) {
  var to_trailheads = List.filled(trailheads.size, 0), to_cuts = List.filled(trail.cuts.size, 0)
  var ahead = List.filled_by(trailheads.size, index => index)
  ahead.sort_by_int(index => -trailheads[index].at)

  var walk = Walk { stop: trail.cuts[0] }, was_worn = false
  for index, cut in trail.cuts {
    while ahead.last() is some(next) and trailheads[next].at <= cut.at {
      to_trailheads[next] = walk.on_to(trail.mark_at(trailheads[next].at), trail, crew)
      ahead.pop()
    }

    is_worn = index + 1 < trail.cuts.size and stretches.at(trail, index).totals.worn_cm > 0
    if was_worn or is_worn { to_cuts[index] = walk.on_to(cut, trail, crew) }
    was_worn = is_worn
  }

  (to_trailheads, to_cuts)
}

pub fn make(
  take trail: Profile,
  take trailheads: List<Trailhead>,
  crew: Crew,
  max_trips: Size,
) -> Plan {
  require not trailheads.is_empty()

  (to_trailheads, to_cuts) = round_trips(trail, trailheads, crew)
  var repairs = List<Repair>(), jobs = List<Job>()
  for place, index in stretches.worst_first(trail) {
    stretch = stretches.at(trail, index)
    if stretch.totals.worn_cm == 0 { continue }
    repairs.push(Repair {
      rank: u32(place + 1),
      stretch: index,
      worn_cm: u32(stretch.totals.worn_cm),
    })

    jobs.push(Job {
      from: to_cuts[index],
      to: to_cuts[Int(index) + 1],
      repair: crew.repair_ms(stretch.totals.worn_cm),
    })
  }

  bases = List.filled_by(trailheads.size, index => Base {
    at: to_trailheads[index],
    approach: 2 * ms_per_minute * Int(trailheads[index].approach_minutes),
  })

  Plan {
    trail,
    repairs,
    trailheads,
    schedule: trips.schedule(jobs, bases, crew.limit_ms(), max_trips),
  }
}
