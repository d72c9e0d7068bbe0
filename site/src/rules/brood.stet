// When and where a brood sings. Everything that's heard, drawn or recorded comes from `sings`.
import ./land { Land, Spot }
import ./species { Species }
import ./years { Rhythm, Year }

// `home` is the ground that it would fill if nothing were ever cleared.
pub data Brood { species: Species, rhythm: Rhythm, home: Set<Spot> }

pub fn Brood.sings(self, land: Land, spot: Spot, year: Year) -> Bool {
  spec last_emergence = year - @rhythm.cycle.years
  spec has_woodland_stood = every between in last_emergence..=year { land[spot].is_wooded(between) }
  claim result == (@rhythm.is_due(year) and @home.has(spot) and has_woodland_stood)

  @rhythm.is_due(year)
    and @home.has(spot)
    and land[spot].has_stood(year - @rhythm.cycle.years, year)
}

// The plots where it sings in a year.
pub fn Brood.chorus(self, land: Land, year: Year) -> List<Spot> {
  claim every spot: Spot { result.has(spot) == @sings(land, spot, year) }

  @home.keys().filter(spot => @sings(land, spot, year))
}

// The plots where it sings in at least one year on the dial.
pub fn Brood.territory(self, land: Land) -> List<Spot> {
  claim every spot: Spot {
    result.has(spot) == any year: Year { @sings(land, spot, year) }
  }

  claim every later in 0..result.size {
    every earlier in 0..later { result[earlier] != result[later] }
  }

  due = @rhythm.years()
  @home.keys().filter(spot => due.any(year => @sings(land, spot, year)))
}

// A listener who has counted 13 or 17 years is never misled by a brood that comes in between.
pub proof fn never_comes_early(
  brood: Brood,
  land: Land,
  here: Spot,
  there: Spot,
  a: Year,
  b: Year,
) {
  require a < b and brood.sings(land, here, a) and brood.sings(land, there, b)
  claim b - a >= 13
  claim (b - a) % 13 == 0 or (b - a) % 17 == 0
}

// Nothing sings from a field, a street or a lake, nor from saplings that have just replaced one.
pub proof fn never_sings_from_cleared_ground(brood: Brood, land: Land, spot: Spot, year: Year) {
  require brood.sings(land, spot, year)
  claim if land[spot].clearing is some(gap) { year < gap.from or year >= gap.until + 13 }
}
