import ./camera { Camera }
import ./hearing { ear_under }
import ./land { spot_at }
import ./samples { sample_county }

fn insects_at(x: F64, span: F64, year: Year) -> List<Insect> {
  insects_near(sample_county(), ear_under(Camera { middle: Point { x, y: 5.0 }, span }), year)
}

test "single insects only come out of the roar close up, and only in their year" {
  expect insects_at(5.0, 26.0, 1953).is_empty()
  expect 4 <= insects_at(5.0, 3.0, 1953).size <= 12
  expect insects_at(5.0, 3.0, 1954).is_empty()
}

test "each insect is drawn on the plot where it sings, and the nearest comes first" {
  insects = insects_at(9.0, 8.0, 1970)
  expect Set.of(insects.map(insect => insect.species)).size == 2
  expect insects.all(insect => spot_at(insect.at) == insect.spot)
  distances = insects.map(insect => insect.at.distance_to(Point { x: 9.0, y: 5.0 }))
  expect distances == distances.sorted()
}
