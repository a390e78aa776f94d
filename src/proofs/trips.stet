// Why a trip starts with the most urgent job that's left, from the base that's quickest for it.
part of trips

spec fn are_in_order(jobs: [Job]) -> Bool {
  every j in 0..jobs.size {
    every i in 0..j { jobs[i].from <= jobs[j].from }
  }
}

spec fn Queue.is_right(self) -> Bool {
  @turns.size == @jobs.size and every i in 0..@jobs.size {
    @jobs[i] < @jobs.size
      and @turns[@jobs[i]] == i
      and @turns[i] < @jobs.size
      and @jobs[@turns[i]] == i
  }
}

// Whether `turns` are only those of jobs that the base can do, and has those of all before `end`.
spec fn has_turns(
  turns: [u32],
  base: Base,
  jobs: [Job],
  queue: Queue,
  limit: Int,
  end: Int,
) -> Bool {
  require queue.is_right(), queue.jobs.size == jobs.size

  (every turn in turns {
    turn < jobs.size and base.can_do(jobs[queue.jobs[turn]], limit)
  })
    and every index in 0..min(end, jobs.size) {
      if base.can_do(jobs[index], limit) { turns.has(queue.turns[index]) }
    }
}

// Whether a list has just the jobs that the base can do, with the most urgent first.
spec fn is_shortlist(list: [u32], base: Base, jobs: [Job], queue: Queue, limit: Int) -> Bool {
  opaque

  queue.turns.size == jobs.size
    and (every index in list { index < jobs.size and base.can_do(jobs[index], limit) })
    and (every index in 0..jobs.size {
      if base.can_do(jobs[index], limit) {
        any each in list { each == index }
      }
    })
    and every j in 0..list.size {
      every i in 0..j { queue.turns[list[i]] <= queue.turns[list[j]] }
    }
}

// Whether only jobs that are taken have been struck out.
spec fn has_free_open(list: Shortlist, is_taken: [Bool]) -> Bool {
  every at, index in list.jobs { list.is_open(at) or is_taken.get(index) == true }
}

spec fn are_taken_before(end: Int, list: [u32], is_taken: [Bool]) -> Bool {
  every at in 0..min(end, list.size) { is_taken.get(list[at]) == true }
}

spec fn starts_with_first_free(chosen: [Size], list: [u32], is_taken: [Bool]) -> Bool {
  if chosen.is_empty() { return are_taken_before(list.size, list, is_taken) }
  is_taken.get(chosen[0]) == false and any at in 0..list.size {
    list[at] == chosen[0] and are_taken_before(at, list, is_taken)
  }
}

proof fn most_urgent_is_first(
  chosen: [Size],
  list: [u32],
  base: Base,
  jobs: [Job],
  queue: Queue,
  limit: Int,
  turn: Int,
  is_taken: [Bool],
) {
  require queue.is_right(),
    queue.jobs.size == jobs.size,
    is_taken.size == jobs.size,
    0 <= turn < jobs.size
  require is_shortlist(list, base, jobs, queue, limit),
    starts_with_first_free(chosen, list, is_taken)
  require base.can_do(jobs[queue.jobs[turn]], limit), not is_taken[queue.jobs[turn]]
  require every index in queue.jobs[..turn] {
    is_taken[index] or not base.can_do(jobs[index], limit)
  }

  claim chosen.size > 0 and chosen[0] == queue.jobs[turn]
}

spec fn walk_from(bases: [Base], index: Int, from: Int, to: Int) -> Int {
  base = bases.get(index) else return 0
  base.approach + max(to, base.at) - min(from, base.at)
}

// Whether there's a post for each base, in trail order.
spec fn are_posts(posts: [Post], bases: [Base]) -> Bool {
  (every post in posts { post.base < bases.size and post.at == bases[post.base].at })
    and (every base in 0..bases.size {
      any post in posts { post.base == base }
    })
    and every j in 0..posts.size {
      every i in 0..j { posts[i].at <= posts[j].at }
    }
}

// Whether `best` lies among the posts `first..end`, and is as quick to post `goal` as any of them.
spec fn is_best_of(
  best: Int,
  posts: [Post],
  first: Int,
  end: Int,
  goal: Int,
  bases: [Base],
) -> Bool {
  0 <= best < bases.size
    and 0 <= first <= goal < end <= posts.size
    and posts[first].at <= bases[best].at <= posts[end - 1].at
    and every k in first..end {
      at = posts[goal].at
      walk_from(bases, best, at, at) <= walk_from(bases, posts[k].base, at, at)
    }
}

spec fn is_best_behind(posts: [Post], i: Int, bases: [Base]) -> Bool {
  0 <= i < posts.size and is_best_of(posts[i].best_behind, posts, 0, i + 1, i, bases)
}

spec fn is_best_ahead(posts: [Post], i: Int, bases: [Base]) -> Bool {
  0 <= i < posts.size and is_best_of(posts[i].best_ahead, posts, i, posts.size, i, bases)
}

// The rules on the order of work only go by each trip's jobs.
proof fn same_work_is_allowed(season: Season, before: Schedule, made: Schedule) {
  require season.allows(before), made.oversized == before.oversized
  require made.trips.size == before.trips.size
  require every i, trip in made.trips {
    season.is_sound(trip) and trip.jobs == before.trips[i].jobs
  }

  claim season.allows(made)

  prove every end in 0..=made.trips.size {
    every job: Int {
      made.trips[..end].sum(trip => visits(trip, job))
        == before.trips[..end].sum(trip => visits(trip, job))
    }
  }
}
