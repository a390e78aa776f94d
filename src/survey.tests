import ./samples { across, downhill, survey_of }

fn at_distances(distances: [Distance]) -> Survey { survey_of(distances.map(at => across(at, 0))) }

test "falling distances are put in order, with their measurements" {
  far = Measurement { distance: 900, height: -4, bearing: 1, slope: 2, aspect: 3 }
  trail = survey_of([far, downhill(500, 7), across(100, 9)])
  expect (trail.start(), trail.end(), trail.size()) == (100, 900, 3)
  expect [trail.at(0), trail.at(1), trail.at(2)] == [across(100, 9), downhill(500, 7), far]
}

test "a survey can't be a single place, repeat one or turn back" {
  expect at_distances([]) fails :too_short
  expect at_distances([5]) fails :too_short
  expect at_distances([1, 5, 5, 9]) fails :out_of_order(5, 5)
  expect at_distances([1, 5, 4, 9]) fails :out_of_order(5, 4)
  expect at_distances([9, 4, 5, 1]) fails :out_of_order(4, 5)
}
