// The single insects that can be told apart when the listener zooms in.
import ./county { County }
import ./hearing { Ear }
import ./land { Point, Spot, middle_of, spots_around }
import ./scatter { scatter, trees_per_plot }
import ./species { Species }
import ./years { Year }

// A singing brood has an insect for each tree. `number` tells it from the others of its species.
pub data Insect { species: Species, spot: Spot, number: Int, at: Point }

// Those within earshot, nearest first.
pub fn insects_near(county: County, ear: Ear, year: Year) -> List<Insect> {
  claim every insect in result { county.sings(insect.species, insect.spot, year) }
  claim every insect in result { insect.nearness(ear) > 0.0 }

  var found = List<Insect>()
  if ear.closeness == 0.0 { return found }
  for spot in spots_around(ear.at, ear.reach + 0.5) {
    for species in Species.all {
      if not county.sings(species, spot, year) { continue }
      for tree in 0..trees_per_plot {
        insect = Insect {
          species,
          spot,
          number: spot * trees_per_plot + tree,
          at: perch(species, spot, tree),
        }

        if insect.nearness(ear) > 0.0 { found.push(insect) }
      }
    }
  }

  found.sorted_by(insect => -insect.nearness(ear))
}

// Each species has its own perches, so that a duet's insects seldom hide each other.
fn perch(species: Species, spot: Spot, tree: Int) -> Point {
  angle = scatter(spot, 70 + Int(species)) * 6.3 + F64(tree) * 2.1
  middle_of(spot).toward(angle, 0.2 + 0.28 * scatter(spot, 100 + Int(species) * 3 + tree))
}

// This is 1 at the listener's feet, and 0 at the edge of her earshot.
pub fn Insect.nearness(self, ear: Ear) -> F64 { 1.0 - @at.distance_to(ear.at) / ear.reach }
