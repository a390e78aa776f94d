// Groups jobs into trips. Every number here is a time in milliseconds. A place is the time that it
// takes to walk there from the start of the trail and back, so the difference between two places is
// the round trip between them.
import sorted/numbers
import ./shortlist { Effort, Shortlist }

pub data Job { from: Int, to: Int, repair: Size } where from <= to

// Where a trip starts and ends. `approach` is the walk to the trail and back.
pub data Base { at: Int, approach: Size }

// `base` and `jobs` are positions in the lists that were given to `schedule`.
pub data Trip { base: Size, jobs: List<Size>, walk: Int, repair: Int }

// A job that's too long even with a trip to itself, from its best base.
pub data Oversized { job: Size, base: Size, walk: Int, repair: Int }

pub data Schedule { trips: List<Trip>, oversized: List<Oversized> }

// Whether a trip's times cover all of its repairs, and a walk from its base to any two of its jobs
// and back, and still add up to no more than the limit.
spec fn fits(trip: Trip, jobs: [Job], bases: [Base], limit: Int) -> Bool {
  trip.base < bases.size
    and (every index in trip.jobs { index < jobs.size })
    and trip.walk + trip.repair <= limit
    and trip.repair == trip.jobs.sum(index => repair_time(jobs, index))
    and every a in trip.jobs {
      every b in trip.jobs { trip.walk >= tour(bases[trip.base], jobs[a], jobs[b]) }
    }
}

spec fn visits(trip: Trip, job: Int) -> Int { trip.jobs.count(index => index == job) }

spec fn repair_time(jobs: [Job], index: Int) -> Int { jobs.get(index)?.repair else 0 }

// Each of the three legs is walked one way, which is half of its round trip.
spec fn tour(base: Base, a: Job, b: Job) -> Int {
  base.approach + ((base.at - a.from).abs() + (a.from - b.to).abs() + (b.to - base.at).abs()) / 2
}

// The walk from a base, over all of from..to, and back.
fn Base.walk(self, from: Int, to: Int) -> Int { @approach + max(to, @at) - min(from, @at) }

fn Base.time_alone(self, job: Job) -> Int { @walk(job.from, job.to) + job.repair }

fn Base.effort(self, from: Int, to: Int, repair: Size) -> Effort {
  Effort { behind: max(@at - from, 0), ahead: max(to - @at, 0), repair }
}

// The order in which jobs are taken up, and each job's turn in it.
data Queue { jobs: [u32], turns: List<u32> }

fn Queue.new(jobs: [u32]) -> Queue {
  var turns = List.filled(jobs.size, u32(0))
  for turn, job in jobs { turns[job] = u32(turn) }
  Queue { jobs, turns }
}

fn Base.jobs_in_reach(self, jobs: [Job], queue: Queue, limit: Size) -> Shortlist {
  on_trail = limit - @approach
  first = jobs.partition_point(job => @at - job.from > on_trail)
  end = jobs.partition_point(job => job.from - @at <= on_trail)
  var found = List<u32>()
  found.reserve_exact(end - first)
  for index in first..end {
    if @time_alone(jobs[index]) <= limit { found.push(queue.turns[index]) }
  }

  numbers.sort_u32s(edit found)
  for edit turn in found { turn = queue.jobs[turn] }
  Shortlist(found, on_trail, index => @effort(jobs[index].from, jobs[index].to, jobs[index].repair))
}

// A base in trail order, with the best base up to it for a job that lies ahead, and the best from
// it on for a job that lies behind.
data Post { at: Int, base: Size, best_behind: Size, best_ahead: Size }

fn posts_of(bases: [Base]) -> List<Post> {
  var posts = List.filled_by(bases.size, base => Post {
    at: bases[base].at,
    base,
    best_behind: base,
    best_ahead: base,
  })

  posts.sort_by_int(post => post.at)
  for i in 1..posts.size {
    at = posts[i].at
    posts[i].best_behind = quicker(bases, posts[i - 1].best_behind, posts[i].base, at, at)
  }

  for i in reverse 1..posts.size {
    at = posts[i - 1].at
    posts[i - 1].best_ahead = quicker(bases, posts[i].best_ahead, posts[i - 1].base, at, at)
  }

  posts
}

// Returns whichever of two bases has the shorter walk over from..to, or the first in a tie.
inline fn quicker(bases: [Base], a: Size, b: Size, from: Int, to: Int) -> Size {
  if (bases[a].walk(from, to), a) <= (bases[b].walk(from, to), b) { a } else { b }
}

fn quickest_base(bases: [Base], posts: [Post], job: Job) -> Size {
  var next = posts.partition_point(post => post.at < job.from)
  var best = posts[max(next - 1, 0)].best_behind
  while next < posts.size and posts[next].at < job.to {
    best = quicker(bases, best, posts[next].base, job.from, job.to)
    next += 1
  }

  quicker(bases, best, posts[min(next, posts.size - 1)].best_ahead, job.from, job.to)
}

// Makes a trip of each candidate in turn that's free and still fits.
fn fill(
  jobs: [Job],
  bases: [Base],
  base: Size,
  edit candidates: Shortlist,
  limit: Size,
  edit is_taken: [Bool],
) -> Trip {
  claim fits(result, jobs, bases, limit)
  claim every index in 0..is_taken.size {
    Int(is_taken[index]) == Int((old is_taken)[index]) + visits(result, index)
  }

  var trip = Trip { base, jobs: [], walk: 0, repair: 0 }
  var low = bases[base].at, high = bases[base].at
  var next: Size = 0
  while candidates.next_that_may_fit(next, bases[base].effort(low, high, trip.repair)) is some(at) {
    invariant every taken in trip.jobs { low <= jobs[taken].from and jobs[taken].to <= high }

    next = at + 1
    index: Size = candidates.jobs[at]
    if is_taken[index] {
      candidates.strike_out(at)
      continue
    }

    job = jobs[index]
    (from, to) = (min(low, job.from), max(high, job.to))
    walk = bases[base].walk(from, to)
    if walk + trip.repair + job.repair > limit { continue }

    (low, high) = (from, to)
    trip.walk = walk
    trip.repair += job.repair
    trip.jobs.push(index)
    is_taken[index] = true
    candidates.strike_out(at)
  }

  trip
}

// The jobs are in trail order, and `urgent_first` has the position of each. A trip goes to the most
// urgent job that's left, from the base that's quickest for it, and spends its spare time on the
// next ones that fit.
pub fn schedule(
  jobs: [Job],
  urgent_first: [u32],
  bases: [Base],
  limit: Size,
  max_trips: Size,
) -> Schedule {
  require not bases.is_empty(), jobs.is_sorted_by(job => job.from)
  require urgent_first.size == jobs.size, urgent_first.all(index => index < jobs.size)
  claim every trip in result.trips { fits(trip, jobs, bases, limit) }
  claim every job in 0..jobs.size { result.trips.sum(trip => visits(trip, job)) <= 1 }

  var trips = List<Trip>(), oversized = List<Oversized>(), is_taken = List.filled(jobs.size, false)
  (posts, queue) = (posts_of(bases), Queue(urgent_first))

  // Kept for each base once it's used, so that a trip needn't look through the whole trail.
  var in_reach = Map<Size, Shortlist>()
  for turn, index in urgent_first {
    invariant every each in 0..jobs.size {
      trips.sum(trip => visits(trip, each)) == Int(is_taken[each])
    }

    if trips.size == max_trips { break }
    if urgent_first.get(turn + 8) is some(soon) { jobs.prefetch(soon) }
    if is_taken[index] { continue }
    job = jobs[index]
    base = quickest_base(bases, posts, job)
    if bases[base].time_alone(job) > limit {
      walk = bases[base].walk(job.from, job.to)
      oversized.push(Oversized { job: index, base, walk, repair: job.repair })
      continue
    }

    edit candidates =
      in_reach.get_or_insert_by(base, () => bases[base].jobs_in_reach(jobs, queue, limit))
    trips.push(fill(jobs, bases, base, edit candidates, limit, edit is_taken))
  }

  Schedule { trips, oversized }
}
