fn reckoning_of(years: [Year], guess: Cycle?) -> Reckoning {
  var entry = Entry { guess }
  for year in years { entry.note(year) }
  entry.reckoning()
}

test reckoning_of {
  [], :thirteen            => :unheard
  [1950, 1963], none       => :unguessed
  [1950], :thirteen        => :untested
  [1950, 1950], :thirteen  => :untested
  [1976, 1950], :thirteen  => :confirmed
  [1976, 1950], :seventeen => :contradicted(1950, 1976)
}

test "years are listed once each, in order" (years: List<Year>) {
  var entry = Entry {}
  for year in years { entry.note(year) }
  expect entry.heard == Set.of(years).keys().sorted()
}
