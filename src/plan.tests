import random
import ./crew { Hundredths, ms_per_hour }
import ./plain
import ./plain_plan { Ground }
import ./samples {
  across, any_camps, any_place, any_trailheads, longest_roughest_trail, measured, places_of,
  rough_trail, usual,
}
import ./survey { Distance, max_distance }
import ./trips { Trip }

test "the climb back up to the trailhead counts" {
  // The trail drops 400 m in 4 km, and then 100 m in the last 100 m.
  trail =
    measured([across(0, 500_000), across(400_000, 100_000), across(410_000, 0)], [400_000], usual)
  rim = Trailhead { name: "Rim", at: 0, approach_minutes: 15 }

  // That's 0.5 h of approach, 2.05 h of walking, 1.25 h of climbing and 2 h of work.
  enough = Crew { hours: 5.8, walk_speed: 4, climb_rate: 400, repair_rate: 50, setup_minutes: 0 }
  expect make(trail, [rim], enough, 9).schedule.trips
    == [Trip { base: 0, jobs: [0], kind: :day(38 * ms_per_hour / 10, 2 * ms_per_hour) }]
  expect make(trail, [rim], Crew { ..enough, hours: 5.79 }, 9).schedule.trips == []
}

test "each trip fits when it's timed again from the measurements" (seed: u32) {
  var rng = random.new(seed)
  measurements = rough_trail(edit rng, 200, 4000)
  drains = List.filled_by(60, _ => any_place(edit rng, measurements))
  trailheads = any_trailheads(edit rng, measurements)
  crew = Crew {
    hours: Hundredths.units(300 + rng.below(900)),
    walk_speed: Hundredths.units(100 + rng.below(400)),
    climb_rate: 200 + rng.below(400),
    repair_rate: 20 + rng.below(100),
    setup_minutes: u16(rng.below(20)),
  }

  trail = measured(measurements, drains, usual, places_of(trailheads, []))
  plan = make(trail, trailheads, crew, 99)
  var repaired = List<Distance>()
  for trip in plan.schedule.trips {
    :day(walk, repair) = trip.kind else panic("there are no camps")
    trailhead = plan.trailheads[trip.base]
    var low = trailhead.at, high = trailhead.at, worn_cm = 0
    for job in trip.jobs {
      stretch = plan.stretch_of(job)
      expect not repaired.has(stretch.from)
      repaired.push(stretch.from)
      (low, high) = (min(low, Int(stretch.from)), max(high, Int(stretch.to)))
      worn_cm += plain.totals(measurements, stretch.from, stretch.to, usual).worn_cm
    }

    climb_m = F64(plain.totals(measurements, low, high, usual).climb) / 100_000.0
    hours = 2.0 * F64(trailhead.approach_minutes) / 60.0
      + 2.0 * F64(high - low) / 100_000.0 / F64(crew.walk_speed)
      + climb_m / F64(crew.climb_rate)
      + F64(worn_cm) / 100.0 / F64(crew.repair_rate)
      + F64(trip.jobs.size) * F64(crew.setup_minutes) / 60.0

    // Rounding up adds under 20 ms to each of the 64 legs. The 1e-9 is for the floats here.
    planned = F64(walk + repair) / F64(ms_per_hour)
    expect hours - 1e-9 <= planned <= hours + 1.5 / 3600.0
    expect planned <= F64(crew.hours)
  }

  expect repaired.size + plan.schedule.oversized.size == plan.repairs.size
}

test "the slowest crew on the longest, roughest trail overflows nothing" {
  measurements = longest_roughest_trail(across)
  far = Trailhead { name: "", at: max_distance, approach_minutes: u32.max_value() }
  slowest = Crew {
    hours: 100_000,
    walk_speed: 0.01,
    climb_rate: 50,
    repair_rate: 1,
    setup_minutes: 65_535,
  }

  // That's 80,000 km of walking, 18,000 km of climb and 40,000 km of worn tread.
  walk = 2 * ms_per_minute * Int(far.approach_minutes) + 8_360_000 * ms_per_hour
  repair = 65_535 * ms_per_minute + 40_000_000 * ms_per_hour
  expect make(measured(measurements, [], usual, [far.at]), [far], slowest, 1).schedule
    == Schedule { trips: [], oversized: [trips.Oversized { job: 0, base: 0, walk, repair }] }
}

// Round numbers make ties and exact fits common, and the others make rounding matter.
test "with camps, matches the plain planner" (seed: u32) {
  var rng = random.new(seed)
  measurements = rough_trail(edit rng, 40, 10.pow(3 + rng.below(2)))
  is_round = rng.below(2) == 0
  drains = List.filled_by(rng.below(25), _ => any_place(edit rng, measurements))
  trailheads = any_trailheads(edit rng, measurements, approach_unit: 10)
  camps = any_camps(edit rng, measurements)
  crew = Crew {
    hours: Hundredths.units(if is_round { 50 * (1 + rng.below(6)) } else { 20 + rng.below(300) }),
    walk_speed: Hundredths.units(if is_round { 100 } else { 10 + rng.below(200) }),
    climb_rate: if is_round { 400 } else { 50 + rng.below(400) },
    repair_rate: if is_round { 50 } else { 1 + rng.below(60) },
    setup_minutes: u16(10 * rng.below(3)),
  }

  (max_trips, days) = (1 + rng.below(20), 2 + rng.below(13))
  surveyed = if rng.below(2) == 0 { measurements } else { measurements.reversed() }
  trail = measured(surveyed, drains, usual, places_of(trailheads, camps))
  ground = Ground { measurements, thresholds: usual, drains, trailheads, camps, crew }
  for home_early in [false, true] {
    plan = make(trail, trailheads, crew, max_trips, camps, days, home_early)
    expect plain_plan.outline(plan) == ground.plan(max_trips, days, home_early)
  }
}

test "the slowest or fastest crew, camping on the longest, roughest trail, overflows nothing" {
  measurements = longest_roughest_trail(across)
  (start, tent) = (Trailhead { name: "", at: 0, approach_minutes: 0 }, Camp { name: "", at: 1 })
  crew = Crew {
    hours: 100_000,
    walk_speed: each(0.01, 100_000),
    climb_rate: each(50, 100_000),
    repair_rate: each(1, 100, 100_000),
    setup_minutes: 65_535,
  }

  made = make(measured(measurements, [], usual, [tent.at]), [start], crew, 1, [tent], 14).schedule
  expect made.trips.size
    == Int(crew.walk_speed > 1 and crew.climb_rate > 50 and crew.repair_rate > 1)
}
