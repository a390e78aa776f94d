// Surveys for the other tests.
import random
import ./profile { Gauge, Profile }
import ./survey { Block, Distance, Height, Measurement, RowCount, block_rows }
import ./tread { Thresholds }

pub fn blocks_of(measurements: [Measurement], rows: RowCount = block_rows) -> List<Block> {
  measurements.chunks(rows).map(chunk => {
    var block = Block {}
    for measurement in chunk { block.push(measurement) }
    block
  })
}

pub fn measured(
  measurements: [Measurement],
  drains: [Int],
  thresholds: Thresholds,
  stops: [Int] = [],
) -> Profile {
  profile.of(blocks_of(measurements), Gauge(drains, stops, thresholds))
}

// The trail runs north here, across a hillside that falls to the east.
pub fn across(distance: Distance, height: Height) -> Measurement {
  Measurement { distance, height, bearing: 0, slope: 300, aspect: 900 }
}

// The trail and the hillside both run down to the east here.
pub fn downhill(distance: Distance, height: Height) -> Measurement {
  Measurement { ..across(distance, height), bearing: 900 }
}

// An uneven trail, with steps of up to `spacing` cm. Its numbers are coarse, so that many steps
// land exactly on a threshold.
pub fn rough_trail(edit rng: random.Rng, size: Int, spacing: Int) -> List<Measurement> {
  var trail = List<Measurement>(), distance = rng.below(1000), height = rng.below(2000) - 1000
  for _ in 0..size {
    trail.push(Measurement {
      distance: u32(distance),
      height: i32(height),
      bearing: u16(50 * rng.below(73)),
      slope: u16(10 * rng.below(16)),
      aspect: u16(50 * rng.below(73)),
    })

    run = 1 + rng.below(spacing)
    distance += run
    height += run * (rng.below(7) - 3) / 2 + rng.below(3) - 1
  }

  trail
}

// Half of these places are at a measurement, and the rest are anywhere.
pub fn any_place(edit rng: random.Rng, trail: [Measurement]) -> Int {
  if rng.below(2) == 0 { return trail[rng.below(trail.size)].distance }
  (start, end) = (Int(trail[0].distance), Int(trail[trail.size - 1].distance))
  start + rng.below(end - start + 1)
}

// The same trail, as measured by someone who set out from `far_end` and walked the other way.
pub fn walked_back(trail: [Measurement], far_end: Distance) -> List<Measurement> {
  trail.reversed().map(at => Measurement {
    ..at,
    distance: far_end - at.distance,
    bearing: (at.bearing + 1800) % 3600,
  })
}
