// What reaches the listener's ear. The sound, the ring on the map and the captions all come from
// this.
import math { tau }
import ./brood { Brood }
import ./camera { Camera }
import ./county { County }
import ./land { Land, Point, Spot, spot_at }
import ./species { Species }
import ./years { Year }

// She listens along this many bearings, clockwise from east, and at several steps along each.
pub const bearings = 24
const steps = 5

// The steps weigh 5, 4, 3, 2 and 1, going outward.
const full_strength = 15

// The camera's spans between which the roar gives way to single insects.
const roar_span = 13.0
const solo_span = 4.5

// `reach` is in plots. `closeness` runs from 0, where there's only a roar, to 1 among the insects.
pub data Ear { at: Point, reach: F64, closeness: F64 = 0.0 }

// One brood, and how strongly it's heard along each bearing.
pub data Chorus { species: Species, strengths: List<Int> }

pub fn ear_under(camera: Camera) -> Ear {
  closeness = ((roar_span - camera.span) / (roar_span - solo_span)).clamp(0.0, 1.0)
  Ear { at: camera.middle, reach: 0.4 + camera.span * 0.18, closeness }
}

pub fn hear(county: County, ear: Ear, year: Year) -> List<Chorus> {
  claim every chorus in result {
    any spot: Spot { county.sings(chorus.species, spot, year) }
  }

  var heard = List<Chorus>()
  for species in Species.all {
    brood = county.brood(species)
    strengths =
      List.filled_by(bearings, bearing => strength_along(brood, county.land, ear, bearing, year))
    if strengths.any(strength => strength > 0) { heard.push(Chorus { species, strengths }) }
  }

  heard
}

fn strength_along(brood: Brood, land: Land, ear: Ear, bearing: Int, year: Year) -> Int {
  claim if result > 0 {
    any spot: Spot { brood.sings(land, spot, year) }
  }

  var strength = 0
  for step in 0..steps {
    point = ear.at.toward(angle_of(bearing), ear.reach * F64(step) / F64(steps - 1))
    if spot_at(point) is some(spot) and brood.sings(land, spot, year) { strength += steps - step }
  }

  strength
}

fn angle_of(bearing: Int) -> F64 { F64(bearing) * tau / F64(bearings) }

// From 0 to 1, which is when it sings on every side.
pub fn Chorus.loudness(self) -> F64 { F64(@strengths.sum()) / F64(bearings * full_strength) }

// From 0 to 1, at any angle between the bearings.
pub fn Chorus.strength_toward(self, angle: F64) -> F64 {
  position = (angle / tau).floor_mod(1.0) * F64(bearings)
  bearing = position.to_int_clamped(0, bearings - 1)
  (before, after) = (F64(@strengths[bearing]), F64(@strengths[(bearing + 1) % bearings]))
  (before + (after - before) * (position - F64(bearing))) / F64(full_strength)
}

// How far the sound leans to the east and to the south, each from -1 to 1.
pub fn Chorus.lean(self) -> (F64, F64) {
  var east = 0.0, south = 0.0
  for bearing, strength in @strengths {
    east += F64(strength) * angle_of(bearing).cos()
    south += F64(strength) * angle_of(bearing).sin()
  }

  total = F64(@strengths.sum())
  (east / total, south / total)
}
