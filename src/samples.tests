// Thresholds, a crew, surveys and places for the other tests.
import random
import ./crew { Crew }
import ./places { Camp, Trailhead }
import ./profile { Gauge, Profile }
import ./survey {
  Block, Distance, Height, Measurement, RowCount, block_rows, max_distance, max_height,
}
import ./tread { Thresholds }

// These are the command's defaults.
pub const usual = Thresholds { steep_grade: 10, fall_line_angle: 30, grade_over: 5 }
pub const step_by_step = Thresholds { ..usual, grade_over: 0 }

// This crew walks a kilometer in 15 minutes, and repairs 100 m in two hours.
pub const steady = Crew {
  hours: 8,
  walk_speed: 4,
  climb_rate: 400,
  repair_rate: 50,
  setup_minutes: 0,
}

pub fn blocks_of(measurements: [Measurement], rows: RowCount = block_rows) -> List<Block> {
  measurements.chunks(rows).map(chunk => {
    var block = Block {}
    for measurement in chunk { block.push(measurement) }
    block
  })
}

pub fn measured(
  measurements: [Measurement],
  drains: [Int],
  thresholds: Thresholds,
  waypoints: [Int] = [],
) -> Profile {
  profile.of(blocks_of(measurements), Gauge(drains, waypoints, thresholds))
}

// The trail runs north here, across a hillside that falls to the east.
pub fn across(distance: Distance, height: Height) -> Measurement {
  Measurement { distance, height, bearing: 0, slope: 300, aspect: 900 }
}

// The trail and the hillside both run down to the east here.
pub fn downhill(distance: Distance, height: Height) -> Measurement {
  Measurement { ..across(distance, height), bearing: 900 }
}

// An uneven trail, with steps of up to `spacing` cm. Its numbers are coarse, so that many steps
// land exactly on a threshold.
pub fn rough_trail(edit rng: random.Rng, size: Int, spacing: Int) -> List<Measurement> {
  var trail = List<Measurement>(), distance = rng.below(1000), height = rng.below(2000) - 1000
  for _ in 0..size {
    trail.push(Measurement {
      distance: u32(distance),
      height: i32(height),
      bearing: u16(50 * rng.below(73)),
      slope: u16(10 * rng.below(16)),
      aspect: u16(50 * rng.below(73)),
    })

    run = 1 + rng.below(spacing)
    distance += run
    height += run * (rng.below(7) - 3) / 2 + rng.below(3) - 1
  }

  trail
}

// Each step goes between the lowest height that's allowed and the highest.
pub fn longest_roughest_trail(
  measurement: fn(Distance, Height) -> Measurement,
) -> List<Measurement> {
  List.filled_by(1001, i => {
    measurement(u32(i * max_distance / 1000), if i % 2 == 0 { -max_height } else { max_height })
  })
}

// Half of these places are at a measurement, and the rest are anywhere.
pub fn any_place(edit rng: random.Rng, trail: [Measurement]) -> Int {
  if rng.below(2) == 0 { return trail[rng.below(trail.size)].distance }
  (start, end) = (Int(trail[0].distance), Int(trail[trail.size - 1].distance))
  start + rng.below(end - start + 1)
}

const odd_names = [
  "Gap",
  "",
  " ",
  "Zoë's 山",
  "a\tb\n",
  "\u{200e}",
  "\u{202e}x ",
  "\u{301}",
  "x\u{a0}",
]

fn any_name(edit rng: random.Rng) -> Text { odd_names[rng.below(odd_names.size)] }

// Each approach is a multiple of `approach_unit` minutes, up to half an hour.
pub fn any_trailheads(
  edit rng: random.Rng,
  trail: [Measurement],
  approach_unit: Int = 1,
) -> List<Trailhead> {
  List.filled_by(1 + rng.below(3), _ => Trailhead {
    name: any_name(edit rng),
    at: any_place(edit rng, trail),
    approach_minutes: u32(approach_unit * rng.below(30 / approach_unit + 1)),
  })
}

pub fn any_camps(edit rng: random.Rng, trail: [Measurement]) -> List<Camp> {
  List.filled_by(rng.below(6), _ => Camp {
    name: any_name(edit rng),
    at: any_place(edit rng, trail),
  })
}

pub fn places_of(trailheads: [Trailhead], camps: [Camp]) -> List<Int> {
  trailheads.map(trailhead => trailhead.at) + camps.map(camp => camp.at)
}

// The same trail, as measured by someone who set out from `far_end` and walked the other way.
pub fn walked_back(trail: [Measurement], far_end: Distance) -> List<Measurement> {
  trail.reversed().map(at => Measurement {
    ..at,
    distance: far_end - at.distance,
    bearing: (at.bearing + 1800) % 3600,
  })
}
