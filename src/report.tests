import random
import ./crew { Crew, Hundredths }
import ./places { Camp, Trailhead }
import ./plain_report
import ./samples { any_place, measured, rough_trail }
import ./tread { Thresholds }

const usual = Thresholds { steep_grade: 10, fall_line_angle: 30, grade_over: 5 }

const odd_names = [
  "Gap",
  "",
  " ",
  "Zoë's 山",
  "a\tb\n",
  "\u{200e}",
  "\u{202e}x ",
  "\u{301}",
  "x\u{a0}",
]

test "matches the plain version" (seed: u32) {
  var rng = random.new(seed)
  measurements = rough_trail(edit rng, 2 + rng.below(30), 10.pow(1 + rng.below(5)))
  drains = List.filled_by(rng.below(20), _ => any_place(edit rng, measurements))
  trailheads = List.filled_by(1 + rng.below(3), _ => Trailhead {
    name: odd_names[rng.below(odd_names.size)],
    at: any_place(edit rng, measurements),
    approach_minutes: u32(rng.below(30)),
  })

  camps = List.filled_by(rng.below(4), _ => Camp {
    name: odd_names[rng.below(odd_names.size)],
    at: any_place(edit rng, measurements),
  })

  stops = trailheads.map(trailhead => trailhead.at) + camps.map(camp => camp.at)
  trail = measured(measurements, drains, usual, stops)
  part_bytes = 1 + rng.below(1000)
  ranking = Ranking(trail)
  expect ranking.parts(part_bytes).flat_map(part => ranking.text(part)).utf8()
    == plain_report.ranking(ranking.order.map(index => stretches.at(trail, index)))

  crew = Crew {
    hours: Hundredths.units(1 + rng.below(2000)),
    walk_speed: 4,
    climb_rate: 400,
    repair_rate: 1 + rng.below(200),
    setup_minutes: 10,
  }

  list = WorkList(plan.make(trail, trailheads, crew, 1 + rng.below(12), camps, 2 + rng.below(13)))
  expect list.parts(part_bytes).flat_map(part => list.text(part)).utf8()
    == plain_report.work_list(list.plan)
}
