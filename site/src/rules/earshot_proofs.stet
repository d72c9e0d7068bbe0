// That earshot, as `Ear.reaches` works it out, is the ring that's drawn on the map.
part of hearing

import ./land { columns, middle_of }

// These bounds only keep rounding small. The county is 64 plots wide, and no ring's reach is 13.
spec fn is_on_the_map(ear: Ear) -> Bool {
  ear.at.x.abs() <= 500.0 and ear.at.y.abs() <= 500.0 and 0.1 <= ear.reach <= 100.0
}

// If any point of a plot is inside the ring, by more than a rounding, that plot is in earshot.
pub proof fn the_ring_has_no_deaf_spots(ear: Ear, point: Point, spot: Spot) {
  spec (east, south) = (point.x - ear.at.x, point.y - ear.at.y)

  require is_on_the_map(ear) and spot_at(point) == spot
  require east * east + south * south <= ear.reach * ear.reach - 1e-6

  claim ear.reaches(spot)

  near = nearest_on(spot, ear.at)
  clamping_comes_nearest(ear.at.x, point.x, F64(spot % columns))
  clamping_comes_nearest(ear.at.y, point.y, F64(spot / columns))
  spec (across, down) = (near.x - ear.at.x, near.y - ear.at.y)
  prove across * across <= east * east + 1e-7
  prove down * down <= south * south + 1e-7
  prove across.abs() <= 600.0 and down.abs() <= 600.0
  prove across * across + down * down <= east * east + south * south + 5e-7
}

pub proof fn the_ground_underfoot_is_in_earshot(ear: Ear, spot: Spot) {
  require is_on_the_map(ear) and spot_at(ear.at) == spot
  claim ear.reaches(spot)

  the_ring_has_no_deaf_spots(ear, ear.at, spot)
}

// A plot that's heard has its middle within half a plot of the ring's width and height.
pub proof fn nothing_carries_from_beyond_the_ring(ear: Ear, spot: Spot) {
  require is_on_the_map(ear) and ear.reaches(spot)
  claim (middle_of(spot).x - ear.at.x).abs() <= ear.reach + 0.51
  claim (middle_of(spot).y - ear.at.y).abs() <= ear.reach + 0.51

  near = nearest_on(spot, ear.at)
  prove (near.x - middle_of(spot).x).abs() <= 0.501
  prove (near.y - middle_of(spot).y).abs() <= 0.501
  a_side_is_no_longer(near.x - ear.at.x, near.y - ear.at.y, ear.reach)
  a_side_is_no_longer(near.y - ear.at.y, near.x - ear.at.x, ear.reach)
}

proof fn clamping_comes_nearest(from: F64, to: F64, edge: F64) {
  require from.abs() <= 500.0 and 0.0 <= edge <= 64.0 and edge <= to <= edge + 1.0

  spec gap = from.clamp(edge, edge + 1.0) - from
  claim gap * gap <= (to - from) * (to - from) + 1e-7
  claim gap.abs() <= 600.0 and (to - from).abs() <= 600.0

  prove gap.abs() <= (to - from).abs() + 1e-11
}

proof fn a_side_is_no_longer(side: F64, other: F64, reach: F64) {
  require side.abs() <= 600.0 and other.abs() <= 600.0 and 0.1 <= reach <= 100.0
  require side * side + other * other <= reach * reach
  claim side.abs() <= reach + 0.005

  if side.abs() > reach + 0.005 { prove side.abs() * side.abs() > reach * reach + 1e-6 }
}
