// The county's ground: a grid of plots, each with its own history.

pub const columns = 64
pub const rows = 44
pub const plot_count = columns * rows

// These years are further from the dial than any cycle reaches.
pub const long_ago = 1800
pub const forever = 2200

// A plot's number, counted along the rows from the north-west corner.
pub type Spot = Int where 0 <= it < plot_count

// A position on the map, in plots east and south of the north-west corner.
pub data Point { x: F64, y: F64 }

pub type Cause = river | farm | logging | fire | town | reservoir

// There are no trees from the year `from`, and they're back in the year `until`.
pub data Clearing { cause: Cause, from: Int, until: Int = forever } where from < until

// A plot with no clearing has always been woodland.
pub data Plot { clearing: Clearing? = none }

pub type Land = List<Plot> where it.size == plot_count

pub fn Point.distance_to(self, other: Point) -> F64 { (@x - other.x).hypot(@y - other.y) }

pub fn Point.part_way_to(self, other: Point, share: F64) -> Point {
  Point { x: @x + (other.x - @x) * share, y: @y + (other.y - @y) * share }
}

// The point that's `distance` away, at an angle in radians clockwise from east.
pub fn Point.toward(self, angle: F64, distance: F64) -> Point {
  Point { x: @x + angle.cos() * distance, y: @y + angle.sin() * distance }
}

// This is none beyond the county line.
pub fn spot_at(point: Point) -> Spot? {
  claim if result is some(spot) {
    F64(spot % columns) <= point.x < F64(spot % columns) + 1.0
      and F64(spot / columns) <= point.y < F64(spot / columns) + 1.0
  }

  column = try point.x.floor().to_int(0, columns - 1)
  row = try point.y.floor().to_int(0, rows - 1)

  // Each coordinate lies within the whole number that it was rounded down to.
  proof floors_to(point.x, column)
  proof floors_to(point.y, row)
  row * columns + column
}

proof fn floors_to(x: F64, whole: Int) {
  require 0 <= whole < 64 and x.floor().to_int() == whole
  claim F64(whole) <= x < F64(whole) + 1.0
}

pub fn middle_of(spot: Spot) -> Point {
  Point { x: F64(spot % columns) + 0.5, y: F64(spot / columns) + 0.5 }
}

// The point of a plot, or of its edge, that's nearest to another.
pub fn nearest_on(spot: Spot, point: Point) -> Point {
  (west, north) = (F64(spot % columns), F64(spot / columns))
  Point { x: point.x.clamp(west, west + 1.0), y: point.y.clamp(north, north + 1.0) }
}

pub fn every_spot() -> List<Spot> { List.filled_by(plot_count, spot => Spot(spot)) }

// The plots that a box touches, in order.
pub fn spots_in(corner: Point, far_corner: Point) -> List<Spot> {
  left = corner.x.floor().to_int_clamped(0, columns)
  right = far_corner.x.ceil().to_int_clamped(0, columns)
  top = corner.y.floor().to_int_clamped(0, rows)
  bottom = far_corner.y.ceil().to_int_clamped(0, rows)
  var spots = List<Spot>()
  for row in top..bottom {
    for column in left..right { spots.push(row * columns + column) }
  }

  spots
}

// The plots whose middles are within `radius` of a point.
pub fn spots_around(point: Point, radius: F64) -> List<Spot> {
  corner = Point { x: point.x - radius, y: point.y - radius }
  far_corner = Point { x: point.x + radius, y: point.y + radius }
  spots_in(corner, far_corner).filter(spot => middle_of(spot).distance_to(point) <= radius)
}

pub fn Plot.is_wooded(self, year: Int) -> Bool {
  clearing = @clearing else return true
  year < clearing.from or year >= clearing.until
}

// Whether there were trees here in every year from `since` to `year`, including both.
pub fn Plot.has_stood(self, since: Int, year: Int) -> Bool {
  require since <= year
  claim result == every between in since..=year { @is_wooded(between) }

  clearing = @clearing else return true
  is_spared = year < clearing.from or since >= clearing.until
  prove is_spared or not @is_wooded(max(since, clearing.from))
  is_spared
}
