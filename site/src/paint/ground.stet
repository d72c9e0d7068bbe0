// What's under and between the trees: fields, streets, ash and water.
import browser
import ../invent/terrain { parcel_of }
import ../rules/land { Land, Point, Spot, columns, middle_of, rows, spots_around }
import ../rules/scatter { scatter, tree_on, trees_per_plot }
import ./pen { Pen, add_circle, fill_circle }
import ./trees { growth_of }

const crop_colors: List<Text> = ["#8c8a4e", "#a0925a", "#74844a", "#978050", "#66794a"]
const roof_colors: List<Text> = ["#a9644c", "#c9bba0", "#6f7780", "#8d5a48"]

pub fn paint(pen: Pen, land: Land, river: [Point], spots: [Spot], year: Int) {
  pen.fill_style = "#17291f"
  pen.fill_rect(0, 0, columns, rows)
  var flooded = List<Spot>()
  for spot in spots {
    plot = land[spot]
    clearing = plot.clearing else continue
    if plot.is_wooded(year) {
      if growth_of(plot, year) < 1.0 { paint_patch(pen, spot, "#3f5632") }
      continue
    }

    match clearing.cause {
      :farm => paint_field(pen, spot)
      :town => paint_block(pen, spot)
      :fire => paint_stumps(pen, spot, "#2e2a29", "#7b4a35")
      :logging => paint_stumps(pen, spot, "#655639", "#c0a673")
      :reservoir => flooded.push(spot)
      :river if is_beside_lake(land, spot, year) => flooded.push(spot)
      :river => paint_patch(pen, spot, "#35492f")
    }
  }

  paint_water(pen, river, flooded, 0.14, "#84a08b")
  paint_water(pen, river, flooded, 0.0, "#3f7485")
}

pub fn is_beside_lake(land: Land, spot: Spot, year: Int) -> Bool {
  spots_around(middle_of(spot), 1.0).any(beside => {
    land[beside].clearing?.cause == :reservoir and not land[beside].is_wooded(year)
  })
}

// The patches overlap by a hair, so that no seam shows between them.
fn paint_patch(pen: Pen, spot: Spot, color: Str) {
  middle = middle_of(spot)
  pen.fill_style = color
  pen.fill_rect(middle.x - 0.52, middle.y - 0.52, 1.04, 1.04)
}

fn one_of(colors: [Text], luck: F64) -> Str {
  colors[(luck * F64(colors.size)).to_int_clamped(0, colors.size - 1)]
}

fn paint_field(pen: Pen, spot: Spot) {
  parcel = parcel_of(spot)
  paint_patch(pen, spot, one_of(crop_colors, scatter(parcel, 30)))
  middle = middle_of(spot)
  runs_east = scatter(parcel, 31) < 0.5
  pen.fill_style = "rgb(40 44 20 / 0.16)"
  for offset in [-0.42, -0.09, 0.24] {
    if runs_east {
      pen.fill_rect(middle.x - 0.52, middle.y + offset, 1.04, 0.12)
    } else {
      pen.fill_rect(middle.x + offset, middle.y - 0.52, 0.12, 1.04)
    }
  }
}

// Four lots between streets, most of which have a house.
fn paint_block(pen: Pen, spot: Spot) {
  middle = middle_of(spot)
  paint_patch(pen, spot, "#8b8672")
  pen.fill_style = "#55634a"
  pen.fill_rect(middle.x - 0.43, middle.y - 0.43, 0.86, 0.86)
  for lot, (east, south) in [(-0.35, -0.33), (0.07, -0.33), (-0.35, 0.11), (0.07, 0.11)] {
    if scatter(spot, 40 + lot) < 0.25 { continue }
    (x, y) = (middle.x + east, middle.y + south)
    pen.fill_style = one_of(roof_colors, scatter(spot, 50 + lot))
    pen.fill_rect(x, y, 0.28, 0.22)
    pen.fill_style = "rgb(10 16 20 / 0.3)"
    pen.fill_rect(x, y + 0.11, 0.31, 0.15)
  }
}

fn paint_stumps(pen: Pen, spot: Spot, soil: Str, wood: Str) {
  paint_patch(pen, spot, soil)
  for index in 0..trees_per_plot {
    stump = tree_on(spot, index)
    fill_circle(pen, stump.x, stump.y, 0.055, wood)
  }
}

// The river and the lake, made wider all round by `bank`.
fn paint_water(pen: Pen, river: [Point], flooded: [Spot], bank: F64, color: Str) {
  pen.stroke_style = color
  pen.line_width = 0.9 + bank * 2.0
  pen.line_cap = :butt
  pen.begin_path()
  for point in river { pen.line_to(point.x, point.y) }
  pen.stroke()
  pen.fill_style = color
  pen.begin_path()
  for spot in flooded {
    middle = middle_of(spot)
    add_circle(pen, middle.x, middle.y, 0.82 + bank)
  }

  pen.fill()
}
