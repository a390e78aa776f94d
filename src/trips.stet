// Groups jobs into trips. Every number here is a time in milliseconds. A place is the time that it
// takes to walk there from the start of the trail and back, so the difference between two places is
// the round trip between them.
part trip_rules, proofs/trips

import sorted/numbers
import ./camping { Camping, Stay }
import ./shortlist { Effort, Shortlist }

pub data Job { from: Int, to: Int, repair: Size } where from <= to

// Where a trip starts and ends. `approach` is the walk to the trail and back.
pub data Base { at: Int, approach: Size }

// What's to be scheduled. The jobs are in trail order, and `urgent_first` has the position of each.
// `limit` is the most that a day may take.
pub data Season {
  jobs: [Job],
  urgent_first: [u32],
  bases: [Base],
  limit: Size,
  max_trips: Size,
  camping: Camping,
}

// `base` and `jobs` are positions in the season's lists.
pub data Trip { base: Size, jobs: List<Size>, kind: TripKind }

pub type TripKind = day(walk: Int, repair: Int) | camping(Stay)

// A job that no trip can finish, with its times for a day to itself, from its best base.
pub data Oversized { job: Size, base: Size, walk: Int, repair: Int }

pub data Schedule { trips: List<Trip>, oversized: List<Oversized> }

// The walk from a base, over all of from..to, and back.
fn Base.walk(self, from: Int, to: Int) -> Int { @approach + max(to, @at) - min(from, @at) }

fn Base.time_alone(self, job: Job) -> Int { @walk(job.from, job.to) + job.repair }

fn Base.effort(self, from: Int, to: Int, repair: Size) -> Effort {
  Effort { behind: max(@at - from, 0), ahead: max(to - @at, 0), repair }
}

// The order in which jobs are taken up, and each job's turn in it.
data Queue { jobs: [u32], turns: List<u32> }

fn Queue.new(jobs: [u32]) -> Queue {
  proved require has_each_once(jobs)
  claim result.jobs == jobs and result.is_right()

  var turns = List.filled(jobs.size, u32(0))
  for turn, job in jobs { turns[job] = u32(turn) }

  Queue { jobs, turns }
}

fn Base.jobs_in_reach(self, jobs: [Job], queue: Queue, limit: Size) -> Shortlist {
  proved require queue.is_right(), queue.jobs.size == jobs.size, are_in_order(jobs)
  claim is_shortlist(result.jobs, self, jobs, queue, limit)
  claim every at in 0..result.jobs.size { result.is_open(at) }

  on_trail = limit - @approach
  (low, high) = (@at - on_trail, @at + on_trail)
  first = jobs.partition_point(job => job.from < low)
  end = jobs.partition_point(job => job.from <= high)
  prove every index in 0..jobs.size {
    if @can_do(jobs[index], limit) { first <= index < end }
  }

  var found = List<u32>()
  found.reserve_exact(end - first)
  for index in first..end {
    if @time_alone(jobs[index]) <= limit { found.push(queue.turns[index]) }
  }

  prove has_turns(found, self, jobs, queue, limit, jobs.size)
  numbers.sort_u32s(edit found)
  spec turns = found
  prove has_turns(turns, self, jobs, queue, limit, jobs.size)
  for edit turn in found { turn = queue.jobs[turn] }
  prove every at in 0..found.size {
    found[at] == queue.jobs[turns[at]] and queue.turns[found[at]] == turns[at]
  }

  prove every index in 0..jobs.size {
    if @can_do(jobs[index], limit) {
      any each in found { each == index }
    }
  } by {
    if turns.find(queue.turns[index]) is some(at) { prove found[at] == index }
  }

  Shortlist(found, on_trail, index => @effort(jobs[index].from, jobs[index].to, jobs[index].repair))
}

// A base in trail order, with the best base up to it for a job that lies ahead, and the best from
// it on for a job that lies behind.
data Post { at: Int, base: Size, best_behind: Size, best_ahead: Size }

fn posts_of(bases: [Base]) -> List<Post> {
  claim are_posts(result, bases)
  claim every i in 0..result.size {
    is_best_behind(result, i, bases) and is_best_ahead(result, i, bases)
  }

  var posts = List.filled_by(bases.size, base => Post {
    at: bases[base].at,
    base,
    best_behind: base,
    best_ahead: base,
  })

  prove every base in 0..bases.size { posts[base].base == base }
  posts.sort_by_int(post => post.at)
  spec sorted = posts
  prove are_posts(sorted, bases)
  prove every post in sorted {
    post.best_behind == post.base and post.best_ahead == post.base
  }

  for i in 1..posts.size {
    invariant every k in 0..min(i, posts.size) {
      is_best_of(posts[k].best_behind, sorted, 0, k + 1, k, bases)
    }

    at = posts[i].at
    posts[i].best_behind = quicker(bases, posts[i - 1].best_behind, posts[i].base, at, at)
  }

  for i in reverse 1..posts.size {
    invariant every k in max(i - 1, 0)..posts.size {
      is_best_of(posts[k].best_ahead, sorted, k, sorted.size, k, bases)
    }

    at = posts[i - 1].at
    posts[i - 1].best_ahead = quicker(bases, posts[i].best_ahead, posts[i - 1].base, at, at)
  }

  posts
}

// Returns whichever of two bases has the shorter walk over from..to, or the first in a tie.
inline fn quicker(bases: [Base], a: Size, b: Size, from: Int, to: Int) -> Size {
  if (bases[a].walk(from, to), a) <= (bases[b].walk(from, to), b) { a } else { b }
}

fn quickest_base(bases: [Base], posts: [Post], job: Job) -> Size {
  proved require are_posts(posts, bases)
  proved require every i in 0..posts.size {
    is_best_behind(posts, i, bases) and is_best_ahead(posts, i, bases)
  }

  claim every other in 0..bases.size {
    walk_from(bases, result, job.from, job.to) <= walk_from(bases, other, job.from, job.to)
  }

  var next = posts.partition_point(post => post.at < job.from)
  var best = posts[max(next - 1, 0)].best_behind
  while next < posts.size and posts[next].at < job.to {
    invariant 0 <= next <= posts.size and every k in 0..next {
      walk_from(bases, best, job.from, job.to) <= walk_from(bases, posts[k].base, job.from, job.to)
    }

    best = quicker(bases, best, posts[next].base, job.from, job.to)
    next += 1
  }

  quicker(bases, best, posts[min(next, posts.size - 1)].best_ahead, job.from, job.to)
}

// Makes a trip of each candidate in turn that's free and still fits.
fn fill(
  jobs: [Job],
  bases: [Base],
  base: Size,
  edit candidates: Shortlist,
  limit: Size,
  edit is_taken: [Bool],
) -> Trip {
  proved require has_free_open(candidates, is_taken)
  proved require base < bases.size and every index in candidates.jobs {
    index < jobs.size and bases[base].can_do(jobs[index], limit)
  }

  claim fits(result, jobs, bases, limit)
  claim every index in 0..is_taken.size {
    Int(is_taken[index]) == Int((old is_taken)[index]) + visits(result, index)
  }

  claim candidates.jobs == old candidates.jobs and has_free_open(candidates, is_taken)
  claim starts_with_first_free(result.jobs, candidates.jobs, old is_taken)

  var chosen = List<Size>(), walk = 0, repair = 0
  var low = bases[base].at, high = bases[base].at
  var next: Size = 0
  while candidates.next_that_may_fit(next, bases[base].effort(low, high, repair)) is some(at) {
    invariant every taken in chosen { low <= jobs[taken].from and jobs[taken].to <= high }
    invariant candidates.jobs == old candidates.jobs and has_free_open(candidates, is_taken)
    invariant if chosen.is_empty() {
      low == bases[base].at
        and high == low
        and repair == 0
        and is_taken == old is_taken
        and are_taken_before(next, candidates.jobs, is_taken)
    } else {
      starts_with_first_free(chosen, candidates.jobs, old is_taken)
    }

    next = at + 1
    index: Size = candidates.jobs[at]
    if is_taken[index] {
      candidates.strike_out(at)
      continue
    }

    job = jobs[index]
    (from, to) = (min(low, job.from), max(high, job.to))
    longer_walk = bases[base].walk(from, to)
    if longer_walk + repair + job.repair > limit { continue }

    (low, high) = (from, to)
    walk = longer_walk
    repair += job.repair
    chosen.push(index)
    is_taken[index] = true
    candidates.strike_out(at)
  }

  Trip { base, jobs: chosen, kind: :day(walk, repair) }
}

// Returns none if no camp will do. `near_camps` keeps the jobs in reach of each camp once it's
// used.
fn camping_trip(
  camping: Camping,
  first: Size,
  edit near_camps: Map<Size, List<Size>>,
  edit is_taken: [Bool],
) -> Trip? {
  spec inputs = camping.inputs

  proved require is_taken.get(first) == false
  claim if result is some(trip) {
    trip.kind is :camping(stay)
      and inputs.is_within_hours(trip.base, stay)
      and inputs.are_finished(trip.jobs, stay.days)
      and trip.jobs.size > 0
      and trip.jobs[0] == first
      and every index in 0..is_taken.size {
        Int(is_taken[index]) == Int((old is_taken)[index]) + visits(trip, index)
      }
  } else {
    is_taken == old is_taken and not inputs.could_camp_for(inputs.stretch_number(first))
  }

  choice = try camping.choose(first)
  site = choice.site
  edit candidates = near_camps.get_or_insert_by(site.camp, () => camping.inputs.jobs_in_reach(site))
  candidates.retain(job => not is_taken[job])
  (stay, jobs) = camping.inputs.lay_out(first, choice, candidates, edit is_taken)
  Trip { base: site.trailhead, jobs, kind: :camping(stay) }
}

// A trip goes to the most urgent job that's left, from the base that's quickest for it, and spends
// its spare time on the next ones that fit. If that job is too long for a day, the crew camps for
// it, where it can.
pub fn Season.schedule(self) -> Schedule {
  require not @bases.is_empty(), @jobs.is_sorted_by(job => job.from)
  require @urgent_first.size == @jobs.size, @urgent_first.all(index => index < @jobs.size)
  proved require has_each_once(@urgent_first)
  claim @allows(result)

  var trips = List<Trip>(), oversized = List<Oversized>(), is_taken = List.filled(@jobs.size, false)
  (posts, queue) = (posts_of(@bases), Queue(@urgent_first))

  // Kept for each base once it's used, so that a trip needn't look through the whole trail.
  var in_reach = Map<Size, Shortlist>(), near_camps = Map<Size, List<Size>>()
  for turn, index in @urgent_first {
    invariant every each in 0..@jobs.size {
      trips.sum(trip => visits(trip, each)) == Int(is_taken[each])
    }

    invariant trips.size <= @max_trips and is_taken.size == @jobs.size
    invariant every trip in trips { @is_sound(trip) }
    invariant @are_served(@urgent_first[..turn], trips)
    invariant every i, trip in trips { @is_in_turn(trip, trips[..i]) }

    invariant every alone in oversized { alone.job < @jobs.size and not @is_possible(alone.job) }

    invariant are_shown(@urgent_first[..turn], trips, oversized)
    invariant start_among(trips, @urgent_first[..turn])
    invariant every used, list in in_reach {
      used < @bases.size
        and is_shortlist(list.jobs, @bases[used], @jobs, queue, @limit)
        and has_free_open(list, is_taken)
    }

    if trips.size == @max_trips { break }
    if @urgent_first.get(turn + 8) is some(soon) { @jobs.prefetch(soon) }
    if is_taken[index] { continue }
    job = @jobs[index]
    base = quickest_base(@bases, posts, job)
    if @bases[base].time_alone(job) > @limit {
      prove every other in 0..@bases.size { not @bases[other].can_do(job, @limit) }
      if camping_trip(@camping, index, edit near_camps, edit is_taken) is some(trip) {
        prove @is_sound(trip)
        prove @is_in_turn(trip, trips)
        trips.push(trip)
        continue
      }

      walk = @bases[base].walk(job.from, job.to)
      oversized.push(Oversized { job: index, base, walk, repair: job.repair })
      continue
    }

    edit candidates =
      in_reach.get_or_insert_by(base, () => @bases[base].jobs_in_reach(@jobs, queue, @limit))
    spec was_taken = is_taken
    prove is_shortlist(candidates.jobs, @bases[base], @jobs, queue, @limit)
    trip = fill(@jobs, @bases, base, edit candidates, @limit, edit is_taken)
    proof most_urgent_is_first(
      trip.jobs,
      candidates.jobs,
      @bases[base],
      @jobs,
      queue,
      @limit,
      turn,
      was_taken,
    )
    prove @is_sound(trip)
    prove @is_in_turn(trip, trips)
    trips.push(trip)
  }

  Schedule { trips, oversized }
}

// Has each camping crew walk out on its last day of work, where it can.
pub fn Season.go_home_early(self, edit made: Schedule) {
  proved require @allows(made)
  claim @allows(made)

  // Each trip repairs the same tread in no more days, and nothing else changes.
  claim made.trips.size == old made.trips.size
  claim every i, trip in made.trips { trip.keeps_work_of((old made.trips)[i]) }
  claim made.oversized == old made.oversized

  for edit trip in made.trips {
    if edit trip.kind is :camping(stay) { @camping.inputs.go_home_early(edit stay) }
  }

  proof same_work_is_allowed(self, old made, made)
}
