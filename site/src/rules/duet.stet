// Which pairs of broods sing together.
import json { Json }
import ./brood { Brood }
import ./land { Land, Spot }
import ./species { Species }
import ./years { Year }

// Two broods, with the first year in which they sing together, and a plot where they do.
pub data Duet { first: Species, second: Species, year: Year, spot: Spot }

pub data Pair { first: Species, second: Species }

Pair is Json

pub fn Duet.pair(self) -> Pair {
  claim result.first == @first and result.second == @second

  Pair { first: @first, second: @second }
}

pub fn sing_together(a: Brood, b: Brood, land: Land, spot: Spot, year: Year) -> Bool {
  a.sings(land, spot, year) and b.sings(land, spot, year)
}

// Whether they share both a plot and a year on the dial.
pub spec fn ever_meet(a: Brood, b: Brood, land: Land) -> Bool {
  any year: Year {
    any spot: Spot { a.sings(land, spot, year) and b.sings(land, spot, year) }
  }
}

// The plots where both sing in a year.
pub fn shared_ground(a: Brood, b: Brood, land: Land, year: Year) -> List<Spot> {
  claim every spot: Spot { result.has(spot) == sing_together(a, b, land, spot, year) }

  a.chorus(land, year).filter(spot => b.sings(land, spot, year))
}

pub fn find_duet(a: Brood, b: Brood, land: Land) -> Duet? {
  claim if result is some(duet) {
    duet.first == a.species
      and duet.second == b.species
      and sing_together(a, b, land, duet.spot, duet.year)
  }

  claim if result is none {
    every year: Year {
      every spot: Spot { not sing_together(a, b, land, spot, year) }
    }
  }

  for year in a.rhythm.years() {
    if shared_ground(a, b, land, year).first() is some(spot) {
      return Duet { first: a.species, second: b.species, year, spot }
    }
  }

  none
}
