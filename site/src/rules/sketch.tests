import ./land { every_spot }
import ./samples { band, sample_county }

// The Pharaoh has columns 0 to 9, of ten plots each.
fn grade_of(spots: [Spot]) -> (Int, Int, Bool) {
  county = sample_county()
  given = grade(Set.of(spots), county.brood(:pharaoh), county.land)
  (given.covered, given.astray, given.passes())
}

test grade_of {
  band(0, 10)        => (100, 0, true)
  band(0, 7)         => (70, 0, true)
  band(0, 7)[1..]    => (69, 0, false)
  band(2, 12)        => (80, 20, true)
  band(2, 12) + [40] => (80, 21, false)
  every_spot()       => (100, 97, false)
  []                 => (0, 0, false)
}

test "a quick stroke leaves no gaps" {
  spots = swept(Point { x: 0.5, y: 0.5 }, Point { x: 20.5, y: 0.5 }, 0.75)
  expect spots.keys().sorted() == List.filled_by(21, i => Spot(i))
}
