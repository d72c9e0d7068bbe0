import ./samples { reserve_at, sample_county }
import ./years { Rhythm }

test "a duet needs shared ground, a shared year on the dial, and woods that have stood" {
  expect sample_county().duets
    == [Duet { first: :pharaoh, second: :tambourine, year: 1970, spot: 8 }]
}

test "six broods that all meet make fifteen duets, even in the dial's first or last year" {
  year = Year(each(1900, 2040))
  county = County(sample_county().land, Species.all.map(species => Brood {
    species,
    rhythm: Rhythm {
      cycle: if Int(species) % 2 == 0 { :thirteen } else { :seventeen },
      anchor: year,
    },
    home: Set.of([2815]),
  }))

  expect Set.of(county.duets.map(it => it.pair())).size == 15 and county.duets.size == 15
}

test "a reserve can make a duet, if its woods stand for long enough" {
  expect sample_county().with_reserves([reserve_at(24.5, 5.5, 1954)]).duets.size == 1
  expect sample_county().with_reserves([reserve_at(24.5, 5.5, 1953)]).duets[1]
    == Duet { first: :drover, second: :vesper, year: 1975, spot: 3 * 64 + 24 }
}
