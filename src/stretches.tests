import random
import ./survey { Measurement }
import ./tread { Thresholds }
import ./samples {
  across, any_place, downhill, measured, rough_trail, step_by_step, usual, walked_back,
}

fn scores(trail: [Measurement], drains: [Int], thresholds: Thresholds) -> List<(Int, Int, Int)> {
  found = measured(trail, drains, thresholds)
  ranked = worst_first(found).map(index => at(found, index))
  ranked.map(stretch => (Int(stretch.from), Int(stretch.to), stretch.totals.risk()))
}

test "drains may be missing, unsorted, repeated or at the trail's ends" {
  trail = [downhill(100, 0), downhill(600, 1000)]
  expect scores(trail, [], usual) == [(100, 600, 2500)]
  expect scores(trail, [600, 300, 200, 300, 100], usual)
    == [(300, 600, 1500), (100, 200, 500), (200, 300, 500)]
}

test "steep tread on the fall line outranks steep tread across it, and a level contour scores 0" {
  trail = [across(0, 0), across(900, 0), downhill(1000, 200), downhill(1100, 0)]
  expect scores(trail, [900, 1000], step_by_step)
    == [(1000, 1100, 500), (900, 1000, 300), (0, 900, 0)]
}

test "surveying in the opposite direction changes no score" (seed: u32, thresholds: Thresholds) {
  var rng = random.new(seed)
  out = rough_trail(edit rng, 2 + rng.below(300), 50)
  far_end = out[out.size - 1].distance
  drains = List.filled_by(rng.below(20), _ => any_place(edit rng, out))

  going = scores(out, drains, thresholds)
  coming = scores(walked_back(out, far_end), drains.map(place => far_end - place), thresholds)
  expect going.sorted()
    == coming.map(((from, to, risk)) => (far_end - to, far_end - from, risk)).sorted()
}

test "risks that are too large to share a key are ranked the same way" {
  expect highest_first_of_huge([5, 1 << 57, 5, 0, 1 << 57]) == [1, 4, 0, 2, 3]
  huge = u64(1) << each(60, 61)
  expect highest_first([5, huge, 5, 0, huge]) == [1, 4, 0, 2, 3]
}
