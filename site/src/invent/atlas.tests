import ../rules/land { plot_count, spot_at }
import ../rules/years { first_year, last_year }

test "a county's number always gives the same county, and the next gives another" {
  expect Atlas(7).county.broods == Atlas(7).county.broods
  expect Atlas(7).county.land != Atlas(8).county.land
}

test "every county has duets to find, and rumors that are true" {
  set_time_limit(5m)
  for number in 1..=99 {
    atlas = Atlas(number)
    duets = atlas.county.duets
    expect duets.size >= 4 and Set.of(duets.map(duet => duet.year)).size == duets.size
    for species in Species.all {
      rumor = atlas.rumor(species)
      expect atlas.county.sings(species, spot_at(rumor.wood.at) else never, rumor.year)
    }
  }
}

// This works from the brief's words, a year at a time, and shares no code with the rules.
fn plainly_sings(brood: Brood, land: Land, spot: Int, year: Int) -> Bool {
  cycle = if brood.rhythm.cycle == :thirteen { 13 } else { 17 }
  if (year - brood.rhythm.anchor) % cycle != 0 or not brood.home.has(spot) { return false }
  gap = land[spot].clearing else return true
  for past in year - cycle..=year {
    if gap.from <= past < gap.until { return false }
  }

  true
}

fn plainly_meet(a: Brood, b: Brood, land: Land) -> Bool {
  for year in first_year..=last_year {
    for spot in 0..plot_count {
      if plainly_sings(a, land, spot, year) and plainly_sings(b, land, spot, year) { return true }
    }
  }

  false
}

test "the duets asked for are just those that a search of every plot and year finds" {
  set_time_limit(2m)
  county = Atlas(each(1, 2, 3)).county
  var found = List<(Species, Species)>()
  for i, a in county.broods {
    for b in county.broods[i + 1..] {
      if plainly_meet(a, b, county.land) { found.push((a.species, b.species)) }
    }
  }

  expect county.duets.map(duet => (duet.first, duet.second)) == found
}
