// A county: its land, its broods, and the duets that can be asked for in it.
import ./brood { Brood }
import ./duet { Duet, find_duet, sing_together }
import ./land { Land, Spot }
import ./species { Species }
import ./years { Year }

// One brood of each species, in the species' order.
pub type Broods = List<Brood> where it.size == Species.all.size

pub type County {
  pub readonly land: Land,
  pub readonly broods: Broods,
  pub readonly duets: List<Duet>,
}
  // Nobody is sent after a duet that can't be heard.
  claim every duet in @duets { is_real(duet, @broods, @land) }

fn is_real(duet: Duet, broods: Broods, land: Land) -> Bool {
  (first, second) = (broods[Int(duet.first)], broods[Int(duet.second)])
  duet.first != duet.second and sing_together(first, second, land, duet.spot, duet.year)
}

pub fn County.new(take land: Land, take broods: Broods) -> County {
  require every species in Species.all { broods[Int(species)].species == species }
  claim identical(result.land, land) and identical(result.broods, broods)

  var duets = List<Duet>()
  for first in Species.all {
    for second in Species.all {
      if Int(first) >= Int(second) { continue }
      if find_duet(broods[Int(first)], broods[Int(second)], land) is some(duet) { duets.push(duet) }
    }
  }

  County { land, broods, duets }
}

pub fn County.brood(self, species: Species) -> read Brood { @broods[Int(species)] }

pub fn County.sings(self, species: Species, spot: Spot, year: Year) -> Bool {
  @brood(species).sings(@land, spot, year)
}
