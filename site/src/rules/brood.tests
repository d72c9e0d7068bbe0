import ./land { Clearing, Plot, plot_count }

// It lives on plots 0 and 1, and is due in 1902, 1919, 1936, 1953, 1970 and so on.
fn sample() -> Brood {
  Brood {
    species: :pharaoh,
    rhythm: Rhythm { cycle: :seventeen, anchor: 1902 },
    home: Set.of([0, 1]),
  }
}

fn land_cleared(from: Int, until: Int) -> Land {
  var plots = List.filled(plot_count, Plot {})
  plots[0] = Plot { clearing: Clearing { cause: :logging, from, until } }
  plots
}

// The years up to 1970 in which it sings on a plot that has no trees from `from` until `until`.
fn years_sung(from: Int, until: Int) -> List<Year> {
  land = land_cleared(from, until)
  sample().rhythm.years().filter(year => year <= 1970 and sample().sings(land, 0, year))
}

test years_sung {
  1990, 1995 => [1902, 1919, 1936, 1953, 1970]
  1925, 1926 => [1902, 1919, 1953, 1970]  // One year without trees kills the nymphs.
  1936, 1937 => [1902, 1919, 1970]        // There was nowhere to sing, and nowhere to lay eggs.
  1920, 1936 => [1902, 1919, 1953, 1970]  // The trees were back just in time for the eggs.
  1890, 1891 => [1919, 1936, 1953, 1970]  // A clearing before the dial begins counts too.
  1910, 2200 => [1902]
}

test "a brood is silent a year early, a year late, and away from home" {
  land = land_cleared(1990, 1995)
  expect sample().chorus(land, 1919) == [0, 1]
  expect sample().chorus(land, 1918).is_empty() and sample().chorus(land, 1920).is_empty()
  expect not sample().sings(land, 2, 1919)
}

test "a territory has the ground that was lost, but not ground that was never wooded" {
  expect sample().territory(land_cleared(1910, 2200)) == [0, 1]
  expect sample().territory(land_cleared(1800, 2200)) == [1]
}
