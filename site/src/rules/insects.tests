import ./camera { Camera }
import ./hearing { ear_under, hear }
import ./land { spot_at }
import ./samples { sample_county }

fn insects_at(x: F64, span: F64, year: Year) -> List<Insect> {
  insects_near(sample_county(), ear_under(Camera { middle: Point { x, y: 5.0 }, span }), year)
}

test "single insects only come out of the roar close up, and only in their year" {
  expect insects_at(5.0, 26.0, 1953).is_empty()
  expect 4 <= insects_at(5.0, 3.0, 1953).size <= 12
  expect insects_at(5.0, 3.0, 1954).is_empty()
}

test "every perch is on its own plot" (species: Species, spot: Spot) {
  for tree in 0..trees_per_plot { expect spot_at(perch(species, spot, tree)) == spot }
}

test "she hears every insect that's inside the ring, and its brood is in the captions" (
  east: u8,
  zoom: u8,
) {
  camera = Camera { middle: Point { x: F64(east) / 12.0, y: 9.3 }, span: 3.0 + F64(zoom) / 26.0 }
  (county, ear) = (sample_county(), ear_under(camera))
  var inside = 0
  for species in Species.all {
    for spot in county.brood(species).chorus(county.land, 1970) {
      for tree in 0..trees_per_plot {
        if perch(species, spot, tree).distance_to(ear.at) < ear.reach { inside += 1 }
      }
    }
  }

  insects = insects_near(county, ear, 1970)
  expect insects.size == inside
  captioned = hear(county, ear, 1970).map(chorus => chorus.species)
  expect insects.all(insect => captioned.has(insect.species))
}

test "each insect is drawn on the plot where it sings, and the nearest comes first" {
  insects = insects_at(9.0, 8.0, 1970)
  expect Set.of(insects.map(insect => insect.species)).size == 2
  expect insects.all(insect => spot_at(insect.at) == insect.spot)
  distances = insects.map(insect => insect.at.distance_to(Point { x: 9.0, y: 5.0 }))
  expect distances == distances.sorted()
}
