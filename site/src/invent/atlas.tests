import ../rules/land { every_spot, plot_count, spot_at }
import ../rules/sketch { grade }
import ../rules/years { Rhythm, first_year, last_year }

test "a county's number always gives the same county, and the next gives another" {
  expect Atlas(7).without_reserves.broods == Atlas(7).without_reserves.broods
  expect Atlas(7).without_reserves.land != Atlas(8).without_reserves.land
}

test "every county has duets to find, and rumors that are true" {
  set_time_limit(5m)
  for number in 1..=last_county {
    atlas = Atlas(number)
    duets = atlas.without_reserves.duets
    expect duets.size >= 4 and Set.of(duets.map(duet => duet.year)).size == duets.size
    for species in Species.all {
      rumor = atlas.rumor(species)
      expect atlas.without_reserves.sings(species, spot_at(rumor.wood.at) else never, rumor.year)
    }
  }
}

test "every brood can be charted, but not by shading the whole county" {
  set_time_limit(5m)
  everything = Set.of(every_spot())
  for number in 1..=last_county {
    county = Atlas(number).without_reserves
    for brood in county.broods {
      expect grade(Set.of(brood.territory(county.land)), brood, county.land).passes()
      expect not grade(everything, brood, county.land).passes()
    }
  }
}

// This works from the brief's words, a year at a time, and shares no code with the rules.
fn plainly_sings(brood: Brood, land: Land, spot: Int, year: Int) -> Bool {
  cycle = if brood.rhythm.cycle == :thirteen { 13 } else { 17 }
  if (year - brood.rhythm.anchor) % cycle != 0 or not brood.home.has(spot) { return false }
  gap = land[spot].clearing else return true
  for past in year - cycle..=year {
    if gap.from <= past < gap.until { return false }
  }

  true
}

fn plainly_meet(a: Brood, b: Brood, land: Land) -> Bool {
  for year in first_year..=last_year {
    for spot in 0..plot_count {
      if plainly_sings(a, land, spot, year) and plainly_sings(b, land, spot, year) { return true }
    }
  }

  false
}

test "the duets asked for are just those that a search of every plot and year finds" {
  set_time_limit(2m)
  county = Atlas(each(1, 2, 3)).without_reserves
  var found = List<(Species, Species)>()
  for i, a in county.broods {
    for b in county.broods[i + 1..] {
      if plainly_meet(a, b, county.land) { found.push((a.species, b.species)) }
    }
  }

  expect county.duets.map(duet => (duet.first, duet.second)) == found
}

// The page tests' answers are worked out from these.
test "county 1 is as the page tests expect" {
  atlas = Atlas(1)
  expect atlas.without_reserves.broods.map(brood => brood.rhythm) == [
    Rhythm { cycle: :thirteen, anchor: 1910 },
    Rhythm { cycle: :thirteen, anchor: 1901 },
    Rhythm { cycle: :thirteen, anchor: 1900 },
    Rhythm { cycle: :thirteen, anchor: 1911 },
    Rhythm { cycle: :seventeen, anchor: 1902 },
    Rhythm { cycle: :seventeen, anchor: 1912 },
  ]
  expect atlas.rumors.map(rumor => (rumor.wood.at.x, rumor.wood.at.y))
    == [(16.5, 30.5), (48.5, 29.5), (36.5, 18.5), (13.5, 13.5), (35.5, 26.5), (52.5, 16.5)]
}

expect Set.of(List.filled_by(last_county, i => county_name(i + 1))).size == last_county

test "a lake's name moves off a wood's" {
  wood = Place { name: "Judd Ridge", at: Point { x: 36.5, y: 8.5 }, feature: :wood }
  lake = Place { name: "Lake Quill", at: Point { x: 32.0, y: 9.0 }, feature: :water }
  expect moved_clear_of([wood], lake).at == Point { x: 32.0, y: 11.0 }
}
