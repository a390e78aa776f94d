import random
import ./camping { Inputs }
import ./samples { downhill, measured, steady, usual }
import ./stretches { Repair }

fn job(from: Int, to: Int, repair: Size) -> Job { Job { from, to, repair } }

// Schedules jobs that come most urgent first, and answers with positions in that list.
fn schedule_of(jobs: [Job], bases: [Base], limit: Size, max_trips: Size) -> Schedule {
  positions = List.filled_by(jobs.size, index => index)
  given_as = positions.sorted_by(index => jobs[index].from)
  urgent_first = positions.sorted_by(index => given_as[index]).map(index => u32(index))

  // There are no camps, so it doesn't matter which stretch each job stands for.
  trail = measured([downhill(0, 0), downhill(100, 0)], [], usual)
  repairs = jobs.map(_ => Repair { rank: 1, stretch: 0, worn_cm: 100 })
  camping = Camping(Inputs { trail, repairs, trailheads: [], camps: [], crew: steady, days: 2 })

  in_order = given_as.map(index => jobs[index])
  var made = Season { jobs: in_order, urgent_first, bases, limit, max_trips, camping }.schedule()
  for edit trip in made.trips {
    for edit index in trip.jobs { index = given_as[index] }
  }

  for edit alone in made.oversized { alone.job = given_as[alone.job] }
  made
}

const middle = Base { at: 100, approach: 10 }

test "a trip may use all of its time, and no more" {
  jobs = [job(120, 130, 60)]
  expect schedule_of(jobs, [middle], 100, 9)
    == Schedule { trips: [Trip { base: 0, jobs: [0], kind: :day(40, 60) }], oversized: [] }
  expect schedule_of(jobs, [middle], 99, 9)
    == Schedule { trips: [], oversized: [Oversized { job: 0, base: 0, walk: 40, repair: 60 }] }
}

test "a job on the way adds no walking, and one on the base's other side does" {
  jobs = [job(140, 150, 20), job(70, 80, 10), job(110, 120, 10), job(95, 100, 5)]
  expect schedule_of(jobs, [middle], 100, 9).trips == [
    Trip { base: 0, jobs: [0, 2, 3], kind: :day(65, 35) },
    Trip { base: 0, jobs: [1], kind: :day(40, 10) },
  ]
}

test "a long approach makes a farther base the better one" {
  bases = [Base { at: 120, approach: 50 }, middle]
  expect schedule_of([job(120, 130, 5)], bases, 100, 9).trips[0].base == 1
}

// Follows the crew to each end of each job, in trail order, and home. Each leg is walked one way,
// and so takes half of its round trip.
fn time_on_foot(base: Base, visited: [Job]) -> Int {
  stops = visited.flat_map(each => [each.from, each.to]).sorted() + [base.at]
  var here = base.at, round_trips = 0
  for stop in stops {
    round_trips += (stop - here).abs()
    here = stop
  }

  base.approach + round_trips / 2 + visited.sum(each => each.repair)
}

test "every schedule keeps the rules" (seed: u32) {
  var rng = random.new(seed)
  jobs = List.filled_by(rng.below(40), _ => {
    from = rng.below(300)
    job(from, from + rng.below(20), rng.below(60))
  })

  bases =
    List.filled_by(1 + rng.below(4), _ => Base { at: rng.below(320), approach: rng.below(30) })
  (limit, max_trips) = (rng.below(200), rng.below(20))
  Schedule { trips, oversized } = schedule_of(jobs, bases, limit, max_trips)

  is_possible = jobs.map(each => bases.any(base => time_on_foot(base, [each]) <= limit))
  var waiting = List.filled_by(jobs.size, index => index).filter(index => is_possible[index])
  for trip in trips {
    (base, visited) = (bases[trip.base], trip.jobs.map(index => jobs[index]))
    expect trip.kind is :day(walk, repair) and walk + repair == time_on_foot(base, visited)
    expect time_on_foot(base, visited) <= limit
    expect trip.jobs[0] == waiting[0]
    for index in trip.jobs {
      expect waiting.has(index)
      waiting.retain(other => other != index)
    }

    // The crew doesn't go home while there's time for another job.
    expect waiting.all(index => time_on_foot(base, visited + [jobs[index]]) > limit)
  }

  expect trips.size == max_trips or (trips.size < max_trips and waiting.is_empty())
  reached = if trips.size < max_trips {
    jobs.size
  } else {
    trips.last().map(trip => trip.jobs[0]) else 0
  }

  expect oversized.map(each => Int(each.job))
    == List.filled_by(reached, index => index).filter(index => not is_possible[index])
}

// The plain scheduler, which tries every base for each trip, and every job for each space in it.
fn plain_schedule(jobs: [Job], bases: [Base], limit: Size, max_trips: Size) -> Schedule {
  var made = Schedule { trips: [], oversized: [] }, is_taken = List.filled(jobs.size, false)
  for first, urgent in jobs {
    if made.trips.size == max_trips { break }
    if is_taken[first] { continue }
    base = bases.find_min_by(each => time_on_foot(each, [urgent])) else panic("there's a base")
    alone = time_on_foot(bases[base], [urgent])
    if alone > limit {
      walk = alone - urgent.repair
      made.oversized.push(Oversized { job: first, base, walk, repair: urgent.repair })
      continue
    }

    var chosen = List<Size>(), visited = List<Job>()
    for index, each in jobs {
      if is_taken[index] or time_on_foot(bases[base], visited + [each]) > limit { continue }
      chosen.push(index)
      visited.push(each)
      is_taken[index] = true
    }

    repair = visited.sum(each => each.repair)
    walk = time_on_foot(bases[base], visited) - repair
    made.trips.push(Trip { base, jobs: chosen, kind: :day(walk, repair) })
  }

  made
}

// Times are nearly whole multiples of a unit, so that ties and near misses are common. With a large
// unit, a miss is by less than one of the shortlist's ticks.
test "matches the plain scheduler" (seed: u32) {
  var rng = random.new(seed)
  (unit, jitter) = ([1, 1000, 1 << 30][rng.below(3)], 1 + rng.below(2))
  jobs = List.filled_by(rng.below(100), _ => {
    from = unit * rng.below(60) + rng.below(jitter)
    job(from, from + unit * rng.below(8), unit * rng.below(20) + rng.below(jitter))
  })

  bases = List.filled_by(1 + rng.below(8), _ => Base {
    at: unit * rng.below(70),
    approach: unit * rng.below(9),
  })

  (limit, max_trips) = (unit * rng.below(70), rng.below(60))
  expect schedule_of(jobs, bases, limit, max_trips) == plain_schedule(jobs, bases, limit, max_trips)
}
