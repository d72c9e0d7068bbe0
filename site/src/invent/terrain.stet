// Invents a county's land: a river, a town that spreads, farms that come and go, a dam, a fire and
// a timber lease.
import random { Rng }
import extra/perlin { Noise }
import ../rules/land {
  Clearing, Land, Plot, Point, Spot, columns, long_ago, middle_of, plot_count, rows,
}

// Something that happened once, round a point.
pub data Event { at: Point, year: Int }

pub type Terrain {
  pub readonly town: Point,
  pub readonly dam: Event,
  pub readonly fire: Event,
  pub readonly lease: Event,
  river: River,
  soil: Noise,
  edges: Noise,
  seed: Int,
}

data River { middle: F64, slant: F64, bends: Noise }

// The river runs from north to south, so it has one point at each latitude.
fn River.at(self, y: F64) -> Point {
  Point { x: @middle + @slant * (y - F64(rows) / 2.0) + 5.0 * @bends.sample(y, 0.0), y }
}

pub fn Terrain.new(edit rng: Rng) -> Terrain {
  river = River {
    middle: F64(rng.between(26, 38)),
    slant: rng.float() * 0.8 - 0.4,
    bends: Noise { grid_spacing: 26.0, seed: rng.next(), octaves: 2, gain: 0.4 },
  }

  (west, east) = (somewhere(edit rng, 6, 16), somewhere(edit rng, 48, 58))
  (burned, logged) = if rng.chance(0.5) { (west, east) } else { (east, west) }
  Terrain {
    town: river.at(F64(rng.between(27, 35))),
    dam: Event { at: river.at(F64(rng.between(7, 13))), year: rng.between(1934, 1966) },
    fire: Event { at: burned, year: rng.between(1920, 2000) },
    lease: Event { at: logged, year: rng.between(1910, 1990) },
    river,
    soil: Noise { grid_spacing: 17.0, seed: rng.next(), octaves: 2 },
    edges: Noise { grid_spacing: 8.0, seed: rng.next() },
    seed: rng.below(1_000_000),
  }
}

fn somewhere(edit rng: Rng, left: Int, right: Int) -> Point {
  Point { x: F64(rng.between(left, right)), y: F64(rng.between(7, rows - 7)) }
}

// Points along the river, close enough together to draw it by.
pub fn Terrain.river_course(self) -> List<Point> {
  List.filled_by(rows * 4 + 1, step => @river.at(F64(step) / 4.0))
}

pub fn Terrain.land(self) -> Land {
  List.filled_by(plot_count, spot => Plot { clearing: @clearing_at(spot) })
}

// A plot has only one clearing, so the more lasting kinds are tried first.
fn Terrain.clearing_at(self, spot: Spot) -> Clearing? {
  point = middle_of(spot)
  off_river = @distance_from_river(point)
  if off_river < 0.75 { return Clearing { cause: :river, from: long_ago } }

  wobble = 1.0 + 0.25 * @edges.sample(point.x, point.y)
  if off_river.hypot((point.y - @dam.at.y) * 0.6) * wobble < 3.4 {
    return Clearing { cause: :reservoir, from: @dam.year }
  }

  out_of_town = point.distance_to(@town) * wobble
  if out_of_town < 5.6 {
    return Clearing { cause: :town, from: 1825 + whole(out_of_town * 36.0) }
  }

  if @farm_at(spot) is some(farm) { return farm }

  if point.distance_to(@fire.at) * wobble < 5.0 {
    return Clearing { cause: :fire, from: @fire.year, until: @fire.year + 7 }
  }

  into_lease = middle_of(parcel_of(spot)).distance_to(@lease.at)
  if into_lease >= 5.5 { return none }
  felled = @lease.year + whole(into_lease * 2.0)
  Clearing { cause: :logging, from: felled, until: felled + 8 }
}

fn Terrain.distance_from_river(self, point: Point) -> F64 {
  [-0.5, 0.0, 0.5].map(step => point.distance_to(@river.at(point.y + step))).min() else never
}

// The best soil was cleared before the dial begins, and some of those farms are later given up.
fn Terrain.farm_at(self, spot: Spot) -> Clearing? {
  parcel = parcel_of(spot)
  point = middle_of(parcel)
  var rng = random.stream(@seed, parcel)
  richness = @soil.sample(point.x, point.y) + 0.16 * rng.float()
  if richness < 0.34 { return none }
  if richness < 0.46 {
    return Clearing { cause: :farm, from: rng.between(1905, 2030) }
  }

  if rng.chance(0.3) {
    return Clearing { cause: :farm, from: long_ago, until: rng.between(1915, 1985) }
  }

  Clearing { cause: :farm, from: long_ago }
}

// Land is owned in parcels of three plots by two, which are laid like bricks. This gives the first
// plot of a parcel.
pub fn parcel_of(spot: Spot) -> Spot {
  (column, row) = (spot % columns, spot / columns)
  shift = row / 2 % 3
  (row - row % 2) * columns + max(column - (column + shift) % 3, 0)
}

fn whole(number: F64) -> Int { number.to_int_clamped(0, 1000) }
