// The jobs that one base can reach, kept so that a vector can try 32 of them at a time.
//
// Times are rounded down to ticks, which fit in 16 bits. So a search never misses a job that fits,
// but its caller has to time whatever it finds again.
import masks

const lanes = 32
const tick_bits = 14

// More ticks than any trip has.
const too_long = 1 << tick_bits

type Ticks = u16 where it <= too_long

// What a job, or a trip so far, asks of the crew. `behind` and `ahead` are the round trips from the
// base to its two ends, or 0 if it doesn't go that way.
pub data Effort { behind: Size, ahead: Size, repair: Size }

// The three lists of ticks end with an extra vector of jobs that are too long.
pub type Shortlist {
  pub readonly jobs: List<u32>,
  behind: List<Ticks>,
  ahead: List<Ticks>,
  repair: List<Ticks>,
  limit: Size,
  tick_shift: Int,
}
  where behind.size == jobs.size + lanes
      and ahead.size == behind.size
      and repair.size == behind.size,
    0 <= tick_shift < 64

// Whether a search for an empty trip would stop at the job at this position.
pub spec fn Shortlist.is_open(self, at: Int) -> Bool {
  opaque

  0 <= at < @jobs.size and Int(@behind[at]) + @ahead[at] + @repair[at] <= @limit >> @tick_shift
}

pub spec fn Effort.total(self) -> Int { @behind + @ahead + @repair }

proof fn ticks_fit(effort: Effort, limit: Size, shift: Int) {
  require 0 <= shift < 64
  claim if effort.total() <= limit {
    (effort.behind >> shift) + (effort.ahead >> shift) + (effort.repair >> shift) <= limit >> shift
  }
}

// No part of a job's effort may be over `limit`, which is the time that a trip has on the trail.
pub fn Shortlist.new(take jobs: List<u32>, limit: Size, effort_of: fn(u32) -> Effort) -> Shortlist {
  claim result.jobs == jobs
  claim every at in 0..jobs.size {
    if effort_of(jobs[at]).total() <= limit { result.is_open(at) }
  }

  tick_shift = max(u64(limit).bit_width() - tick_bits, 0)
  var behind = List<Ticks>.filled(jobs.size + lanes, 0)
  var ahead = List<Ticks>.filled(jobs.size + lanes, 0)
  var repair = List<Ticks>.filled(jobs.size + lanes, too_long)
  for at, job in jobs {
    invariant every i in 0..at {
      effort_of(jobs[i]).total() > limit
        or Int(behind[i]) + ahead[i] + repair[i] <= limit >> tick_shift
    }

    effort = effort_of(job)
    proof ticks_fit(effort, limit, tick_shift)
    behind[at] = u16(effort.behind >> tick_shift)
    ahead[at] = u16(effort.ahead >> tick_shift)
    repair[at] = u16(effort.repair >> tick_shift)
  }

  Shortlist { jobs, behind, ahead, repair, limit, tick_shift }
}

// Returns the first position from `from` on whose job might fit into `trip`.
pub simd fn Shortlist.next_that_may_fit(self, from: Size, trip: Effort) -> Size? {
  claim if trip.total() == 0 {
    every at in from..(result else @jobs.size) { not @is_open(at) }
  }

  behind: Ticks = u16(trip.behind >> @tick_shift)
  ahead: Ticks = u16(trip.ahead >> @tick_shift)
  spare = u16((@limit - trip.repair) >> @tick_shift)
  for at in from..@jobs.size by lanes {
    found = masks.bitmask_x32(
      k => max(behind, @behind[at + k]) + max(ahead, @ahead[at + k]) + @repair[at + k] <= spare
    )

    if found != 0 { return at + found.trailing_zeros() }
  }

  none
}

// Keeps later searches from finding the job at a position.
pub fn Shortlist.strike_out(edit self, at: Size) {
  claim @jobs == old @jobs
  claim every other in 0..@jobs.size { other == at or @is_open(other) == (old self).is_open(other) }

  @repair[at] = too_long
}
