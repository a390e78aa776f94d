// Turns ranked stretches and trailheads into times, and has them scheduled.
import ./crew { Crew, ms_per_minute }
import ./places { Trailhead }
import ./stretches { Stretch }
import ./survey { Distance, Survey }
import ./tread { Thresholds }
import ./trips { Base, Job, Schedule }

// `rank` is the stretch's place in the whole ranking, counted from 1.
pub data Repair { rank: Size, stretch: Stretch }

// The schedule's jobs are positions in `repairs`, and its bases are positions in `trailheads`.
pub data Plan { repairs: List<Repair>, trailheads: List<Trailhead>, schedule: Schedule }

// Returns the time to walk from the start of the trail to each stop, and back.
fn round_trips(
  trail: Survey,
  stops: [Distance],
  thresholds: Thresholds,
  crew: Crew,
) -> Map<Distance, Int> {
  var times = Map<Distance, Int>(), elapsed = 0
  times[trail.start()] = 0
  for leg in stretches.cut_at(trail, stops, thresholds) {
    elapsed += crew.round_trip_ms(leg.to - leg.from, leg.totals.climb_mm)
    times[leg.to] = elapsed
  }

  times
}

pub fn make(
  trail: Survey,
  drains: [Distance],
  take trailheads: List<Trailhead>,
  thresholds: Thresholds,
  crew: Crew,
  max_trips: Size,
) -> Plan {
  require not trailheads.is_empty()

  var repairs = List<Repair>(), stops = trailheads.map(trailhead => trailhead.at)
  for index, stretch in stretches.rank(trail, drains, thresholds) {
    if stretch.totals.worn_cm == 0 { continue }
    repairs.push(Repair { rank: index + 1, stretch })
    stops.extend([stretch.from, stretch.to])
  }

  times = round_trips(trail, stops, thresholds, crew)
  jobs = repairs.map(repair => Job {
    from: times[repair.stretch.from],
    to: times[repair.stretch.to],
    repair: crew.repair_ms(repair.stretch.totals.worn_cm),
  })

  bases = trailheads.map(trailhead => Base {
    at: times[trailhead.at],
    approach: 2 * ms_per_minute * Int(trailhead.approach_minutes),
  })

  Plan { repairs, trailheads, schedule: trips.schedule(jobs, bases, crew.limit_ms(), max_trips) }
}
