import random
import ./crew { Crew, Hundredths }
import ./plain_report
import ./samples { any_camps, any_place, any_trailheads, measured, places_of, rough_trail, usual }

test "matches the plain version" (seed: u32) {
  var rng = random.new(seed)
  measurements = rough_trail(edit rng, 2 + rng.below(30), 10.pow(1 + rng.below(5)))
  drains = List.filled_by(rng.below(20), _ => any_place(edit rng, measurements))
  trailheads = any_trailheads(edit rng, measurements)
  camps = any_camps(edit rng, measurements)
  trail = measured(measurements, drains, usual, places_of(trailheads, camps))
  part_bytes = 1 + rng.below(1000)
  ranking = Ranking(trail)
  expect ranking.parts(part_bytes).flat_map(part => ranking.text(part)).utf8()
    == plain_report.ranking(ranking.order.map(index => stretches.at(trail, index)))

  crew = Crew {
    hours: Hundredths.units(1 + rng.below(2000)),
    walk_speed: 4,
    climb_rate: 400,
    repair_rate: 1 + rng.below(200),
    setup_minutes: 10,
  }

  list = WorkList(plan.make(trail, trailheads, crew, 1 + rng.below(12), camps, 2 + rng.below(13)))
  expect list.parts(part_bytes).flat_map(part => list.text(part)).utf8()
    == plain_report.work_list(list.plan)
}
