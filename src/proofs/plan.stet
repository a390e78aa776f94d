// Why what the scheduler promises of its jobs is true of the trail's stretches.
part of plan

// Whether `job_of` leads from a stretch to its repair, for the repairs before `end`.
spec fn finds_jobs(job_of: [u32], repairs: [Repair], end: Int) -> Bool {
  (every job in 0..min(end, repairs.size) {
    job_of.get(repairs[job].stretch) is some(found) and found == job
  })
    and every stretch, job in job_of {
      job == repairs.size or (job < repairs.size and repairs[job].stretch == stretch)
    }
}

// Whether `jobs` are the repairs among the ranking's first `end` stretches, and `ranks` are theirs.
spec fn are_picked(jobs: [u32], ranks: [u32], ranking: [u32], end: Int, repairs: [Repair]) -> Bool {
  opaque

  jobs.size == ranks.size
    and end <= ranking.size
    and (every i, job in jobs {
      job < repairs.size
        and 1 <= ranks[i] <= end
        and ranking[Int(ranks[i]) - 1] == repairs[job].stretch
    })
    and (every j in 0..ranks.size {
      every i in 0..j { ranks[i] < ranks[j] }
    })
    and every place in 0..end {
      every job, repair in repairs {
        if ranking[place] == repair.stretch {
          any each in jobs { each == job }
        }
      }
    }
}

proof fn one_is_picked(
  jobs: [u32],
  ranks: [u32],
  ranking: [u32],
  place: Int,
  repairs: [Repair],
  job_of: [u32],
) {
  require 0 <= place < ranking.size and ranking[place] < job_of.size, place + 1 < 1 << 32
  require are_picked(jobs, ranks, ranking, place, repairs),
    finds_jobs(job_of, repairs, repairs.size)

  spec job = job_of[ranking[place]]
  claim if job == repairs.size {
    are_picked(jobs, ranks, ranking, place + 1, repairs)
  } else {
    are_picked(jobs + [job], ranks + [u32(place + 1)], ranking, place + 1, repairs)
  }
}

spec fn is_worst_first(jobs: [u32], repairs: [Repair], trail: Profile) -> Bool {
  jobs.size == repairs.size and trips.has_each_once(jobs) and every j in 0..jobs.size {
    every i in 0..j {
      stretches.outranks(trail, repairs[jobs[i]].stretch, repairs[jobs[j]].stretch)
    }
  }
}

proof fn all_are_picked(
  jobs: [u32],
  ranks: [u32],
  ranking: [u32],
  repairs: [Repair],
  trail: Profile,
) {
  require stretches.is_ranking(ranking, trail),
    are_picked(jobs, ranks, ranking, ranking.size, repairs)
  require every repair in repairs { repair.stretch < ranking.size }
  claim is_worst_first(jobs, repairs, trail)

  prove every job in 0..repairs.size {
    any each in jobs { each == job }
  } by {
    prove any stretch in ranking { stretch == repairs[job].stretch }
  }

  prove every j in 0..jobs.size {
    every i in 0..j {
      stretches.outranks(trail, repairs[jobs[i]].stretch, repairs[jobs[j]].stretch)
    }
  }

  prove jobs.all_distinct(job => job)

  pigeonhole_in_range(jobs, job => Int(job), 0, repairs.size)
  pigeonhole(range_list(0, repairs.size), job => job, jobs.map(job => Int(job)))
}
