import ../invent/atlas { Atlas }
import ./land { Clearing, every_spot, long_ago }
import ./reserve { Reserve, land_with }
import ./samples { band, plot_at, reserve_at, sample_county }

// The Pharaoh has columns 0 to 9, of ten plots each.
fn grade_of(spots: [Spot]) -> (Int, Int, Bool) {
  county = sample_county()
  given = grade(Set.of(spots), county.brood(:pharaoh), county.land)
  (given.covered, given.astray, given.passes())
}

test grade_of {
  band(0, 10)        => (100, 0, true)
  band(0, 7)         => (70, 0, true)
  band(0, 7)[1..]    => (69, 0, false)
  band(2, 12)        => (80, 20, true)
  band(2, 12) + [40] => (80, 21, false)
  every_spot()       => (100, 97, false)
  []                 => (0, 0, false)
}

// The Drover has columns 16 to 25, and here the last five of those were never wooded.
test "ground that never sings needn't be shaded, and isn't astray if it's in the brood's home" {
  county = sample_county()
  var land = copy county.land
  for spot in band(21, 26) {
    land[spot].clearing = Clearing { cause: :farm, from: long_ago }
  }

  drover = county.brood(:drover)
  expect grade(Set.of(band(16, 21)), drover, land) == Grade { covered: 100, astray: 0 }
  expect grade(Set.of(band(16, 26)), drover, land) == Grade { covered: 100, astray: 0 }
  expect grade(Set.of(band(20, 28)), drover, land) == Grade { covered: 20, astray: 25 }
}

// From 1950, the Drover only sings in columns 16 to 23. Here it has lost 22 and 23 as well.
fn is_enough(spots: [Spot], year: Year) -> Bool {
  county = sample_county()
  var land = copy county.land
  for spot in band(22, 24) { land[spot].clearing = Clearing { cause: :farm, from: 1950 } }
  judge(Set.of(spots), county.brood(:drover), land, land, year).is_year_enough
}

test is_enough {
  [], 1949                => true
  [], 1962                => false
  band(16, 22), 1962      => false
  band(22, 23), 1962      => true
  band(22, 23)[1..], 1962 => false
  band(26, 40), 1962      => false
  band(16, 22), 1948      => false
}

// For the Grinder of county 1 in 2021, with one plot shaded: the plots where it sings, how many of
// those are among its territory's 265, and whether that's enough.
fn grinders_outlook(reserves: [Reserve]) -> (Int, Int, Bool) {
  county = Atlas(1).without_reserves
  (grinder, land_now) = (county.brood(:grinder), land_with(reserves, county.land))
  (territory, chorus) = (grinder.territory(county.land), grinder.chorus(land_now, 2021))
  expect territory.size == 265
  verdict = judge(Set.of([plot_at(35.5, 26.5)]), grinder, county.land, land_now, 2021)
  (chorus.size, chorus.count(spot => territory.has(spot)), verdict.is_year_enough)
}

test grinders_outlook {
  []                             => (171, 171, false)
  [reserve_at(27.5, 24.5, 1930)] => (189, 174, false)
  [reserve_at(31.5, 36.5, 1930)] => (189, 188, true)
}

test "a quick stroke leaves no gaps" {
  spots = swept(Point { x: 0.5, y: 0.5 }, Point { x: 20.5, y: 0.5 }, 0.75)
  expect spots.keys().sorted() == List.filled_by(21, i => Spot(i))
}
