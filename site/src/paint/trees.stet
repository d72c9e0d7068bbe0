// The woods. Thousands of trees show at once, so each is stamped from a sheet of ready-made crowns.
import browser
import math { tau }
import random { Rng }
import ../rules/land { Land, Plot, Spot, middle_of }
import ../rules/scatter { scatter, tree_on, trees_per_plot }

import ./pen { Pen }

// The hue and lightness of each crown on a sheet. The last two are for young trees.
const tints = [(166, 17), (156, 18), (146, 19), (136, 20), (126, 22), (112, 24), (96, 33), (84, 36)]
const old_tints = 6
const years_to_grow = 17

data Sheet { picture: ImageBitmap, side: Int }

// Shrinking a picture far makes it grainy, so there's a sheet for each of several sizes.
pub type Crowns { sheets: List<Sheet> }

pub fn Crowns.new() -> Crowns { Crowns { sheets: [32, 64, 128, 384].map(make_sheet) } }

fn make_sheet(side: Int) -> Sheet {
  picture = OffscreenCanvas(side * tints.size, side)

  // This keeps it off the GPU, where a reset of the graphics would wipe it without a word.
  pen = picture.get_context("2d", will_read_frequently: true)
    else panic("a new canvas has a 2D context")
  for i, (hue, lightness) in tints {
    half = F64(side) / 2.0
    pen.set_transform(half, 0, 0, half, F64(i * side) + half, half)
    var rng = random.new(i)
    paint_crown(pen, hue, lightness, edit rng)
  }

  Sheet { picture: picture.transfer_to_image_bitmap(), side }
}

// A shadow, and then layers of leaves that get smaller and brighter toward the low western sun.
fn paint_crown(pen: OffscreenCanvasRenderingContext2D, hue: Int, lightness: Int, edit rng: Rng) {
  shadow = pen.create_radial_gradient(0.12, 0.1, 0.6, 0.12, 0.1, 0.87)
  shadow.add_color_stop(0, "rgb(4 14 14 / 0.55)")
  shadow.add_color_stop(1, "rgb(4 14 14 / 0)")
  pen.fill_style = shadow
  pen.fill_rect(-1, -1, 2, 2)
  for layer in 0..5 {
    height = F64(layer)
    for _ in 0..70 - layer * 8 {
      (angle, reach) = (rng.float() * tau, rng.float().sqrt() * (0.64 - height * 0.07))
      (x, y) = (angle.cos() * reach - height * 0.055, angle.sin() * reach - height * 0.04)
      pen.fill_style = "hsl({hue - layer * 7} 33% {lightness - 4 + layer * 3 + rng.below(3)}%)"
      pen.begin_path()
      pen.arc(x, y, (0.19 - height * 0.033) * (0.7 + 0.5 * rng.float()), 0, tau)
      pen.fill()
    }
  }
}

// `density` is how many of the screen's own pixels there are across a plot.
pub fn Crowns.paint(self, pen: Pen, land: Land, spots: [Spot], year: Int, density: F64) {
  sheet = @sheets.first_where(it => F64(it.side) >= density) else @sheets[@sheets.size - 1]
  for index in 0..trees_per_plot {
    for spot in spots {
      if not land[spot].is_wooded(year) { continue }
      growth = growth_of(land[spot], year)
      tint = if growth < 1.0 { old_tints + index % 2 } else { old_tint(spot, index) }
      radius = (0.42 + 0.2 * scatter(spot, 20 + index)) * (0.4 + 0.6 * growth)
      tree = tree_on(spot, index)
      (left, top, width) = (tree.x - radius, tree.y - radius, radius * 2.0)
      pen.draw_image(
        sheet.picture,
        tint * sheet.side,
        0,
        sheet.side,
        sheet.side,
        left,
        top,
        width,
        width,
      )
    }
  }
}

// The tints drift across the county, like light on hills, and each tree strays a little from that.
fn old_tint(spot: Spot, index: Int) -> Int {
  at = middle_of(spot)
  hills = (at.x * 0.33 + 2.0 * (at.y * 0.21).sin()).sin() + (at.y * 0.4 + at.x * 0.13).sin()
  (1.6 + hills + 2.8 * scatter(spot, 10 + index)).to_int_clamped(0, old_tints - 1)
}

// This runs from 0 for seedlings to 1 for trees that are old enough to have fed any brood.
pub fn growth_of(plot: Plot, year: Int) -> F64 {
  clearing = plot.clearing else return 1.0
  if year < clearing.until { return 1.0 }
  F64(min(year - clearing.until, years_to_grow)) / F64(years_to_grow)
}
