// Judges a sketch of a brood's territory.
import ./brood { Brood }
import ./land { Land, Point, Spot, spots_around }

// These are in percent.
pub const least_covered = 70
pub const most_astray = 20

// `covered` is the share of the territory that's in the sketch, rounded down. `astray` is the share
// of the sketch that's outside the brood's home, rounded up. So shading over a field in the middle
// of its woods costs nothing.
pub data Grade { covered: Int, astray: Int }

pub fn grade(sketch: Set<Spot>, brood: Brood, land: Land) -> Grade {
  territory = brood.territory(land)
  if territory.is_empty() or sketch.is_empty() { return Grade { covered: 0, astray: 0 } }
  Grade {
    covered: territory.count(spot => sketch.has(spot)) * 100 / territory.size,
    astray: (sketch.count(spot => not brood.home.has(spot)) * 100).ceil_div(sketch.size),
  }
}

pub fn Grade.passes(self) -> Bool { @covered >= least_covered and @astray <= most_astray }

// The plots that a round brush touches on its way from one point to another.
pub fn swept(from: Point, to: Point, radius: F64) -> Set<Spot> {
  steps = (from.distance_to(to) / radius * 2.0).to_int_clamped(1, 1000)
  var spots = Set<Spot>()
  for step in 0..=steps {
    spots.extend(spots_around(from.part_way_to(to, F64(step) / F64(steps)), radius))
  }

  spots
}
