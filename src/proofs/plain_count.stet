// Lemmas about the plain count.
part of plain_count

// Whether each step goes this way, and starts where the one before it ended.
pub spec fn follow(trail: [Step], way: Way) -> Bool {
  every i in 0..trail.size {
    way.gap(trail[i].from, trail[i].to) > 0 and (i == 0 or trail[i].from == trail[i - 1].to)
  }
}

pub proof fn steps_follow(trail: [Measurement], way: Way, thresholds: Thresholds) {
  require runs(trail, way)
  claim follow(steps(trail, thresholds), way)
}

pub proof fn comes_before(trail: [Step], way: Way, i: Int, j: Int) {
  decreases j
  claim if follow(trail, way) and 0 <= i < j < trail.size {
    way.gap(trail[i].to, trail[j].from) >= 0
  }

  if 0 <= i < j - 1 { comes_before(trail, way, i, j - 1) }
}

// Counting in two parts can only add the millimeter by which the climb of a cut step is rounded up.
pub proof fn climb_in_two_parts(trail: [Step], way: Way, end: Int, query: Query, middle: Int) {
  spec more = up_to(trail, end, Query { ..query, to: middle })
    + up_to(trail, end, Query { ..query, from: middle })
    - up_to(trail, end, query)

  require follow(trail, way),
    query.kind is :climb,
    query.from <= middle <= query.to,
    0 <= end <= trail.size
  decreases end

  claim 0 <= more <= 100 * Int(end > 0 and way.gap(middle, trail[end - 1].to) > 0)
  claim if query.from == query.to { up_to(trail, end, query) == 0 }

  if end == 0 { return }
  climb_in_two_parts(trail, way, end - 1, query, middle)
  step_in_two_parts(trail[end - 1], query, middle)
}

proof fn step_in_two_parts(step: Step, query: Query, middle: Int) {
  spec low = Int(min(step.from, step.to))
  spec high = Int(max(step.from, step.to))
  spec more = share(step, Query { ..query, to: middle })
    + share(step, Query { ..query, from: middle })
    - share(step, query)

  require query.kind is :climb, query.from <= middle <= query.to

  claim 0 <= more <= 100 * Int(low < middle < high)

  (behind, ahead) = (middle - max(low, query.from), min(high, query.to) - middle)
  if behind <= 0 or ahead <= 0 { return }
  climb_is_rounded_up(step, behind)
  climb_is_rounded_up(step, ahead)
  climb_is_rounded_up(step, behind + ahead)
  more_units = units(step, behind) + units(step, ahead) - units(step, behind + ahead)
  prove -(high - low) < more_units * (high - low) < 2 * (high - low)
}

spec fn units(step: Step, inside: Int) -> Int {
  opaque

  (step.climb_units * inside).ceil_div(max(step.run_cm(), 1))
}

proof fn climb_is_rounded_up(step: Step, inside: Int) {
  spec run = (Int(step.to) - step.from).abs()
  spec climb = units(step, inside)

  require 0 < inside <= run

  claim part(step, inside, :climb) == in_hundredths(climb, step.unit)
  claim (climb - 1) * run < step.climb_units * inside <= climb * run
}
