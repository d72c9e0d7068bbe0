// A county: its land, its broods, and the duets that can be asked for in it.
import ./brood { Brood }
import ./duet { Duet, ever_meet, find_duet, sing_together }
import ./land { Land, Spot }
import ./reserve { Reserve, land_with }
import ./species { Species }
import ./years { Year }

// One brood of each species, in the species' order.
pub type Broods = List<Brood> where it.size == Species.all.size

pub type County {
  pub readonly land: Land,
  pub readonly broods: Broods,
  pub readonly duets: List<Duet>,
}
  claim every species in Species.all { @broods[Int(species)].species == species }
  // Nobody is sent after a duet that can't be heard.
  claim every duet in @duets { is_real(duet, @broods, @land) }
  // No two broods that meet are left out.
  claim every first: Species {
    every second: Species { is_accounted_for(first, second, @duets, @broods, @land) }
  }
  // No pair is there twice, either way round.
  claim every duet in @duets { Int(duet.first) < Int(duet.second) }
  claim has_no_repeats(@duets)

fn is_real(duet: Duet, broods: Broods, land: Land) -> Bool {
  (first, second) = (broods[Int(duet.first)], broods[Int(duet.second)])
  duet.first != duet.second and sing_together(first, second, land, duet.spot, duet.year)
}

spec fn is_accounted_for(
  a: Species,
  b: Species,
  duets: [Duet],
  broods: Broods,
  land: Land,
) -> Bool {
  if Int(a) < Int(b) and ever_meet(broods[Int(a)], broods[Int(b)], land) {
    duets.any(duet => duet.first == a and duet.second == b)
  } else {
    true
  }
}

spec fn has_no_repeats(duets: [Duet]) -> Bool {
  every later in 0..duets.size {
    every earlier in 0..later {
      duets[earlier].first != duets[later].first or duets[earlier].second != duets[later].second
    }
  }
}

pub fn County.new(take land: Land, take broods: Broods) -> County {
  require every species in Species.all { broods[Int(species)].species == species }
  claim identical(result.land, land) and identical(result.broods, broods)

  var duets = List<Duet>()
  for done, first in Species.all {
    invariant every duet in duets { Int(duet.first) < done }
    invariant has_no_repeats(duets)

    for tried, second in Species.all {
      invariant every duet in duets {
        Int(duet.first) < done or (duet.first == first and Int(duet.second) < tried)
      }

      invariant every a: Species {
        every b: Species {
          if Int(a) < done or (a == first and Int(b) < tried) {
            is_accounted_for(a, b, duets, broods, land)
          }
        }
      }

      if Int(first) >= Int(second) { continue }
      if find_duet(broods[Int(first)], broods[Int(second)], land) is some(duet) { duets.push(duet) }
    }
  }

  County { land, broods, duets }
}

// The same broods, on the land that some reserves make, with the duets that can be heard there.
pub fn County.with_reserves(self, reserves: [Reserve]) -> County {
  claim result.land == land_with(reserves, @land) and identical(result.broods, @broods)

  if reserves.is_empty() { return self }
  County(land_with(reserves, @land), @broods)
}

pub fn County.brood(self, species: Species) -> read Brood {
  claim result.species == species and identical(result, @broods[Int(species)])

  @broods[Int(species)]
}

pub fn County.sings(self, species: Species, spot: Spot, year: Year) -> Bool {
  claim result == @broods[Int(species)].sings(@land, spot, year)

  @brood(species).sings(@land, spot, year)
}
