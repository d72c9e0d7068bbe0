// Traces round a set of plots, so that it can be drawn as if by hand.
import ../rules/land { Point, Spot, columns }

// Closed loops, some of which may be holes.
pub type Outline = List<List<Point>>

type Corner = (Int, Int)

pub fn outline_of(spots: [Spot]) -> Outline {
  var edges = edges_of(spots)
  var loops: Outline = []
  for start in edges.keys() {
    var corner = start, points = List<Point>()
    while edges.get_or_insert(corner, []).pop() is some(next) {
      points.push(Point { x: F64(corner.0 + next.0) / 2.0, y: F64(corner.1 + next.1) / 2.0 })
      corner = next
    }

    if not points.is_empty() { loops.push(smoothed(points)) }
  }

  loops
}

// The sides that have no neighbor in the set, going clockwise from each corner to the next.
fn edges_of(spots: [Spot]) -> Map<Corner, List<Corner>> {
  cells = Set.of(spots.map(spot => (spot % columns, spot / columns)))
  var edges = Map<Corner, List<Corner>>()
  for (x, y) in cells {
    if not cells.has((x, y - 1)) { edges.get_or_insert((x, y), []).push((x + 1, y)) }
    if not cells.has((x + 1, y)) { edges.get_or_insert((x + 1, y), []).push((x + 1, y + 1)) }
    if not cells.has((x, y + 1)) { edges.get_or_insert((x + 1, y + 1), []).push((x, y + 1)) }
    if not cells.has((x - 1, y)) { edges.get_or_insert((x, y + 1), []).push((x, y)) }
  }

  edges
}

// Smoothing would shrink a loop round a plot or two to almost nothing.
fn smoothed(points: [Point]) -> List<Point> {
  if points.size <= 8 { return points }
  List.filled_by(points.size, i => {
    (before, after) = (points[(i + points.size - 1) % points.size], points[(i + 1) % points.size])
    points[i].part_way_to(before.part_way_to(after, 0.5), 0.5)
  })
}

test "a ring of plots has an outside and a hole, and a plot apart from it has its own loop" {
  expect outline_of([0, 1, 2, 64, 66, 128, 129, 130, 10]).map(it => it.size).sorted() == [4, 4, 12]
}

test "every exposed side is traced once" (spots: List<u8>) {
  unique = Set.of(spots.map(spot => Spot(Int(spot)))).keys()
  exposed = edges_of(unique).values().sum(ends => ends.size)
  expect outline_of(unique).sum(points => points.size) == exposed
}
