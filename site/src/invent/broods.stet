// Settles six broods on a county's land, so that there's a fair puzzle in it.
import random { Rng }
import extra/perlin { Noise }
import ../rules/brood { Brood }
import ../rules/county { County }
import ../rules/duet { Duet, shared_ground }
import ../rules/land { Land, Point, Spot, middle_of, spots_around }
import ../rules/species { Species }
import ../rules/years { Cycle, Rhythm, first_year }

const home_radius = 11.5
const fewest_duets = 4

// Anything smaller than these, in plots, would be too hard to find by ear.
const smallest_chorus = 80
const smallest_duet = 14

// Broods are dealt until they make a fair puzzle. The tests try every county that can be visited.
pub fn settle(land: Land, edit rng: Rng) -> County {
  loop {
    county = County(land, deal(edit rng))
    if is_fair(county) { return county }
  }
}

// The homes are round the points of a loose grid, so that neighbors overlap. Most neighbors have
// different cycles. Two on the same cycle are always out of step, so each duet has its own year.
fn deal(edit rng: Rng) -> List<Brood> {
  var cells = [0, 1, 2, 3, 4, 5]
  rng.shuffle(edit cells)
  parity = rng.below(2)
  exception = rng.below(6)
  first_years = rng.sample(List.filled_by(13, i => first_year + i), 6)
  var broods = List<Brood>()
  for i, species in Species.all {
    cell = cells[i]
    is_long = (cell % 2 == parity) != (cell == exception)
    cycle = if is_long { Cycle.seventeen } else { :thirteen }
    rhythm = Rhythm { cycle, anchor: first_years[i] }
    heart = Point {
      x: F64(14 + cell % 3 * 18 + rng.between(-2, 2)),
      y: F64(13 + cell / 3 * 18 + rng.between(-2, 2)),
    }

    broods.push(Brood { species, rhythm, home: home_around(heart, rng.next()) })
  }

  broods
}

fn home_around(heart: Point, seed: u64) -> Set<Spot> {
  lobes = Noise { grid_spacing: 16.0, seed }
  Set.of(spots_around(heart, home_radius * 1.3).filter(spot => {
    point = middle_of(spot)
    point.distance_to(heart) < home_radius * (1.0 + 0.25 * lobes.sample(point.x, point.y))
  }))
}

fn is_fair(county: County) -> Bool {
  county.duets.size >= fewest_duets
    and county.duets.all(duet => is_large_enough(county, duet))
    and county.broods.all(brood => thrives(brood, county.land))
}

fn is_large_enough(county: County, duet: Duet) -> Bool {
  (first, second) = (county.brood(duet.first), county.brood(duet.second))
  shared_ground(first, second, county.land, duet.year).size >= smallest_duet
}

fn thrives(brood: Brood, land: Land) -> Bool {
  brood.rhythm.years().all(year => brood.chorus(land, year).size >= smallest_chorus)
}
