// Groups jobs into trips. Every number here is a time in milliseconds. A place is the time that it
// takes to walk there from the start of the trail and back, so the difference between two places is
// the round trip between them.

pub data Job { from: Int, to: Int, repair: Size } where from <= to

// Where a trip starts and ends. `approach` is the walk to the trail and back.
pub data Base { at: Int, approach: Size }

// `base` and `jobs` are positions in the lists that were given to `schedule`.
pub data Trip { base: Size, jobs: List<Size>, walk: Int, repair: Int }

// A job that's too long even with a trip to itself, from its best base.
pub data Oversized { job: Size, base: Size, walk: Int, repair: Int }

pub data Schedule { trips: List<Trip>, oversized: List<Oversized> }

// Whether a trip's times cover all of its repairs, and a walk from its base to any two of its jobs
// and back, and still add up to no more than the limit.
spec fn fits(trip: Trip, jobs: [Job], bases: [Base], limit: Int) -> Bool {
  trip.base < bases.size
    and (every index in trip.jobs { index < jobs.size })
    and trip.walk + trip.repair <= limit
    and trip.repair == trip.jobs.sum(index => repair_time(jobs, index))
    and every a in trip.jobs {
      every b in trip.jobs { trip.walk >= tour(bases[trip.base], jobs[a], jobs[b]) }
    }
}

spec fn visits(trip: Trip, job: Int) -> Int { trip.jobs.count(index => index == job) }

spec fn repair_time(jobs: [Job], index: Int) -> Int { jobs.get(index)?.repair else 0 }

// Each of the three legs is walked one way, which is half of its round trip.
spec fn tour(base: Base, a: Job, b: Job) -> Int {
  base.approach + ((base.at - a.from).abs() + (a.from - b.to).abs() + (b.to - base.at).abs()) / 2
}

// The walk from a base, over all of from..to, and back.
fn Base.walk(self, from: Int, to: Int) -> Int { @approach + max(to, @at) - min(from, @at) }

fn Base.time_alone(self, job: Job) -> Int { @walk(job.from, job.to) + job.repair }

fn Base.jobs_in_reach(self, jobs: [Job], limit: Int) -> List<Size> {
  var found = List<Size>()
  for index, job in jobs {
    if @time_alone(job) <= limit { found.push(index) }
  }

  found
}

// Makes a trip of each candidate in turn that's free and still fits.
fn fill(
  jobs: [Job],
  bases: [Base],
  base: Size,
  candidates: [Size],
  limit: Size,
  edit is_taken: [Bool],
) -> Trip {
  claim fits(result, jobs, bases, limit)
  claim every index in 0..is_taken.size {
    Int(is_taken[index]) == Int((old is_taken)[index]) + visits(result, index)
  }

  var trip = Trip { base, jobs: [], walk: 0, repair: 0 }
  var low = bases[base].at, high = bases[base].at
  for index in candidates {
    invariant every taken in trip.jobs { low <= jobs[taken].from and jobs[taken].to <= high }

    if is_taken[index] { continue }
    job = jobs[index]
    (from, to) = (min(low, job.from), max(high, job.to))
    walk = bases[base].walk(from, to)
    if walk + trip.repair + job.repair > limit { continue }

    (low, high) = (from, to)
    trip.walk = walk
    trip.repair += job.repair
    trip.jobs.push(index)
    is_taken[index] = true
  }

  trip
}

// The jobs come most urgent first. Each trip goes to the first job that's left, from the base
// that's quickest for it, and spends its spare time on the next ones that fit.
pub fn schedule(jobs: [Job], bases: [Base], limit: Size, max_trips: Size) -> Schedule {
  require not bases.is_empty()
  claim every trip in result.trips { fits(trip, jobs, bases, limit) }
  claim every job in 0..jobs.size { result.trips.sum(trip => visits(trip, job)) <= 1 }

  var trips = List<Trip>(), oversized = List<Oversized>(), is_taken = List.filled(jobs.size, false)

  // Kept for each base once it's used, so that a trip needn't look through the whole trail.
  var in_reach = Map<Size, List<Size>>()
  for index, job in jobs {
    invariant every each in 0..jobs.size {
      trips.sum(trip => visits(trip, each)) == Int(is_taken[each])
    }

    if trips.size == max_trips { break }
    if is_taken[index] { continue }
    base = bases.find_min_by(each => each.time_alone(job)) else panic("there's a base")
    if bases[base].time_alone(job) > limit {
      walk = bases[base].walk(job.from, job.to)
      oversized.push(Oversized { job: index, base, walk, repair: job.repair })
      continue
    }

    candidates = in_reach.get_or_insert_by(base, () => bases[base].jobs_in_reach(jobs, limit))
    trips.push(fill(jobs, bases, base, candidates, limit, edit is_taken))
  }

  Schedule { trips, oversized }
}
