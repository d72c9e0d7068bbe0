// Judges a sketch of a brood's territory.
import ./brood { Brood }
import ./land { Land, Point, Spot, spots_around }
import ./years { Year }

// These are in percent.
pub const least_covered = 70
pub const most_astray = 20

// `covered` is the share of the territory that's in the sketch, rounded down. `astray` is the share
// of the sketch that's outside the brood's home, rounded up. So shading over a field in the middle
// of its woods costs nothing.
pub data Grade { covered: Int, astray: Int }

// It has seven tenths of the plots where the brood ever sings, and at most a fifth of it is astray.
pub spec fn is_good_sketch(sketch: Set<Spot>, brood: Brood, land: Land) -> Bool {
  ground = brood.territory(land)
  ground.size > 0
    and 10 * ground.count(spot => sketch.has(spot)) >= 7 * ground.size
    and 5 * sketch.count(spot => not brood.home.has(spot)) <= sketch.size
}

pub fn grade(sketch: Set<Spot>, brood: Brood, land: Land) -> Grade {
  spec ground = brood.territory(land).size
  spec found = brood.territory(land).count(spot => sketch.has(spot))
  spec strays = sketch.count(spot => not brood.home.has(spot))
  claim if ground > 0 {
    result.covered * ground <= found * 100 < (result.covered + 1) * ground
  }

  claim if ground > 0 and sketch.size > 0 {
    (result.astray - 1) * sketch.size < strays * 100 <= result.astray * sketch.size
  }

  // Rounding never passes a sketch that falls short, nor fails one that doesn't.
  claim result.passes() == is_good_sketch(sketch, brood, land)

  territory = brood.territory(land)
  if territory.is_empty() or sketch.is_empty() { return Grade { covered: 0, astray: 0 } }
  Grade {
    covered: territory.count(spot => sketch.has(spot)) * 100 / territory.size,
    astray: (sketch.count(spot => not brood.home.has(spot)) * 100).ceil_div(sketch.size),
  }
}

pub fn Grade.passes(self) -> Bool { @covered >= least_covered and @astray <= most_astray }

// What Check tells her, in the year that was on the dial when she pressed it.
pub data Verdict { grade: Grade, year: Year, is_year_enough: Bool }

// The territory is as it is on `land`, which has no reserves. The year's chorus is on `land_now`.
pub fn judge(sketch: Set<Spot>, brood: Brood, land: Land, land_now: Land, year: Year) -> Verdict {
  claim result.grade == grade(sketch, brood, land) and result.year == year

  // A year is enough exactly when her sketch and that year's chorus have seven tenths between them.
  spec ground = brood.territory(land)
  spec within_reach = ground.count(spot => sketch.has(spot) or brood.sings(land_now, spot, year))
  claim result.is_year_enough == (ground.size > 0 and 10 * within_reach >= 7 * ground.size)

  traced = sketch.union(Set.of(brood.chorus(land_now, year)))
  proof count_same(
    ground,
    spot => traced.has(spot),
    spot => sketch.has(spot) or brood.sings(land_now, spot, year),
  )
  Verdict {
    grade: grade(sketch, brood, land),
    year,
    is_year_enough: grade(traced, brood, land).covered >= least_covered,
  }
}

// She's never sent away from a year in which she could have finished by shading what she hears.
pub proof fn no_good_year_is_dismissed(
  sketch: Set<Spot>,
  finished: Set<Spot>,
  brood: Brood,
  land: Land,
  land_now: Land,
  year: Year,
) {
  require every spot in finished { sketch.has(spot) or brood.sings(land_now, spot, year) }
  require grade(finished, brood, land).passes()
  claim judge(sketch, brood, land, land_now, year).is_year_enough

  ground = brood.territory(land)
  prove ground.count(spot => finished.has(spot))
    <= ground.count(spot => sketch.has(spot) or brood.sings(land_now, spot, year))
}

// Someone who traces a territory exactly is never turned away.
pub proof fn the_true_territory_passes(sketch: Set<Spot>, brood: Brood, land: Land) {
  require sketch.size > 0
  require every spot: Spot { sketch.has(spot) == brood.territory(land).has(spot) }
  claim grade(sketch, brood, land).passes()
}

// No chart is given for shading far more than its home, or only ground where it never sings.
pub proof fn a_blind_sketch_fails(sketch: Set<Spot>, brood: Brood, land: Land) {
  require grade(sketch, brood, land).passes()
  claim 4 * sketch.size <= 5 * brood.home.size
  claim any spot in sketch {
    any year: Year { brood.sings(land, spot, year) }
  }

  at_home = sketch.keys().filter(spot => brood.home.has(spot))
  pigeonhole(at_home, spot => spot, brood.home.keys())
  if brood.territory(land).first_where(spot => sketch.has(spot)) is some(found) {
    prove any year: Year { brood.sings(land, found, year) }
  }
}

// The plots that a round brush touches on its way from one point to another.
pub fn swept(from: Point, to: Point, radius: F64) -> Set<Spot> {
  steps = (from.distance_to(to) / radius * 2.0).to_int_clamped(1, 1000)
  var spots = Set<Spot>()
  for step in 0..=steps {
    spots.extend(spots_around(from.part_way_to(to, F64(step) / F64(steps)), radius))
  }

  spots
}
