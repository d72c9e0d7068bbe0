// What reaches the listener's ear. The sound, the ring on the map and the captions all come from
// this.
import math { tau }
import ./brood { Brood }
import ./camera { Camera }
import ./county { County }
import ./land { Land, Point, Spot, nearest_on, spot_at }
import ./species { Species }
import ./years { Year }

part earshot_proofs

// She listens along this many bearings, clockwise from east, and at several steps along each.
pub const bearings = 24
const steps = 5

// The steps weigh 5, 4, 3, 2 and 1, going outward.
const full_strength = 15

// The camera's spans between which the roar gives way to single insects.
const roar_span = 13.0
const solo_span = 4.5

// `reach` is in plots. `closeness` runs from 0, where there's only a roar, to 1 among the insects.
pub data Ear { at: Point, reach: F64, closeness: F64 = 0.0 }

// One brood, and how strongly it's heard along each bearing.
pub type Chorus { pub readonly species: Species, pub readonly strengths: List<Int> }
  claim @strengths.size == bearings
  claim every strength in @strengths { 0 <= strength <= full_strength }
  // What's heard is never silent, so it always has a loudness and a direction.
  claim @strengths.sum() > 0

pub fn ear_under(camera: Camera) -> Ear {
  closeness = ((roar_span - camera.span) / (roar_span - solo_span)).clamp(0.0, 1.0)
  Ear { at: camera.middle, reach: 0.4 + camera.span * 0.18, closeness }
}

pub fn Ear.encloses(self, point: Point) -> Bool {
  (east, south) = (point.x - @at.x, point.y - @at.y)
  east * east + south * south <= @reach * @reach
}

// Whether any part of a plot is inside the ring.
pub fn Ear.reaches(self, spot: Spot) -> Bool { @encloses(nearest_on(spot, @at)) }

pub spec fn is_in_earshot(county: County, species: Species, ear: Ear, year: Year) -> Bool {
  any spot: Spot { ear.reaches(spot) and county.sings(species, spot, year) }
}

pub fn hear(county: County, ear: Ear, year: Year) -> List<Chorus> {
  // She hears a brood exactly when it sings inside the ring, and never hears it twice.
  claim every species: Species {
    result.any(chorus => chorus.species == species) == is_in_earshot(county, species, ear, year)
  }

  claim every later in 0..result.size {
    every earlier in 0..later { result[earlier].species != result[later].species }
  }

  var heard = List<Chorus>()
  for species in Species.all {
    if listen_for(county, species, ear, year) is some(chorus) { heard.push(chorus) }
  }

  heard
}

fn listen_for(county: County, species: Species, ear: Ear, year: Year) -> Chorus? {
  claim (result is not none) == is_in_earshot(county, species, ear, year)
  claim if result is some(chorus) { chorus.species == species }

  brood = county.brood(species)
  land = county.land
  if not brood.rhythm.is_due(year) { return none }
  singing = brood.home.filter(spot => ear.reaches(spot) and brood.sings(land, spot, year))
  if singing.is_empty() { return none }
  var strengths =
    List.filled_by(bearings, bearing => strength_along(brood, land, ear, bearing, year))

  // A wide ring has whole plots between its steps, and those are heard faintly.
  for spot in singing {
    bearing = bearing_of(ear, spot)
    strengths[bearing] = max(strengths[bearing], 1)
  }

  Chorus { species, strengths }
}

fn strength_along(brood: Brood, land: Land, ear: Ear, bearing: Int, year: Year) -> Int {
  claim 0 <= result <= full_strength
  claim if result > 0 {
    any spot: Spot { brood.sings(land, spot, year) }
  }

  var strength = 0
  for step in 0..steps {
    point = ear.at.toward(angle_of(bearing), ear.reach * F64(step) / F64(steps - 1))
    if spot_at(point) is some(spot) and brood.sings(land, spot, year) { strength += steps - step }
  }

  strength
}

fn bearing_of(ear: Ear, spot: Spot) -> Int {
  point = nearest_on(spot, ear.at)
  angle = (point.y - ear.at.y).atan2(point.x - ear.at.x)
  (angle / tau * F64(bearings)).round().to_int_clamped(-bearings, bearings).floor_mod(bearings)
}

fn angle_of(bearing: Int) -> F64 { F64(bearing) * tau / F64(bearings) }

// From 0 to 1, which is when it sings on every side.
pub fn Chorus.loudness(self) -> F64 { F64(@strengths.sum()) / F64(bearings * full_strength) }

// From 0 to 1, at any angle between the bearings.
pub fn Chorus.strength_toward(self, angle: F64) -> F64 {
  position = (angle / tau).floor_mod(1.0) * F64(bearings)
  bearing = position.to_int_clamped(0, bearings - 1)
  (before, after) = (F64(@strengths[bearing]), F64(@strengths[(bearing + 1) % bearings]))
  (before + (after - before) * (position - F64(bearing))) / F64(full_strength)
}

// How far the sound leans to the east and to the south, each from -1 to 1.
pub fn Chorus.lean(self) -> (F64, F64) {
  var east = 0.0, south = 0.0
  for bearing, strength in @strengths {
    east += F64(strength) * angle_of(bearing).cos()
    south += F64(strength) * angle_of(bearing).sin()
  }

  total = F64(@strengths.sum())
  (east / total, south / total)
}
