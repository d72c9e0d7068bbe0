// Where the small things are on each plot. They're worked out when needed, and never stored.
import ./land { Point, Spot, middle_of }

pub const trees_per_plot = 3

// A number from 0 to 1 that looks random, and is always the same for a thing and a purpose.
pub fn scatter(thing: Int, purpose: Int) -> F64 {
  var bits = u32.wrap(thing * 1009 + purpose + 1) *% 0x9e3779b1
  bits = (bits ^ (bits >> 15)) *% 0x85ebca6b
  bits = (bits ^ (bits >> 13)) *% 0xc2b2ae35
  F64(bits >> 8) / 16_777_216.0
}

// The trees stand in a ring round their plot's middle, so that their crowns cover it.
pub fn tree_on(spot: Spot, index: Int) -> Point {
  angle = scatter(spot, 0) * 6.3 + F64(index) * 2.1
  middle_of(spot).toward(angle, 0.22 + 0.16 * scatter(spot, 1 + index))
}

test "a tree stands on its own plot" (spot: Spot) {
  for index in 0..trees_per_plot {
    expect tree_on(spot, index).distance_to(middle_of(spot)) < 0.4
  }
}
