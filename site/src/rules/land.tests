test "a point is in the plot that's drawn under it, and in none beyond the county line" {
  expect spot_at(Point { x: 0.0, y: 0.0 }) == 0
  expect spot_at(Point { x: 3.9, y: 2.1 }) == 131
  expect spot_at(Point { x: 63.9, y: 43.9 }) == 2815
  expect spot_at(Point { x: -0.1, y: 5.0 }) is none
  expect spot_at(Point { x: 64.0, y: 5.0 }) is none
  expect spot_at(Point { x: 5.0, y: 44.0 }) is none
}

test "a plot's middle is in that plot" (spot: Spot) { expect spot_at(middle_of(spot)) == spot }

test "a circle at the county line doesn't wrap round to the other side" {
  expect spots_around(Point { x: 0.5, y: 1.5 }, 1.0) == [0, 64, 65, 128]
}

test "trees are gone in the year of a clearing, and back in the year that it ends" {
  plot = Plot { clearing: Clearing { cause: :fire, from: 1930, until: 1935 } }
  expect [1929, 1930, 1934, 1935].map(year => plot.is_wooded(year)) == [true, false, false, true]
}
