import random
import ./samples { across, blocks_of }

test "the lanes agree with a search, where the spacing jumps about" (seed: u32, over: GradeLength) {
  var rng = random.new(seed), trail = List<Measurement>(), distance = 0, spacing = 1
  for _ in 0..300 {
    if rng.below(25) == 0 { spacing = [1, 2, 30, 3000][rng.below(4)] }
    distance += 1 + rng.below(spacing)
    trail.push(across(u32(distance), i32(rng.below(100_000))))
  }

  var window = Window(), found = Baselines()
  window.add(blocks_of(if rng.below(2) == 0 { trail } else { trail.reversed() })[0])
  first = rng.below(40)
  found.find(window, first, 299 - first, over)
  for row in first..299 { expect found.at(row - first) == of_step(window, row, over) }
}
