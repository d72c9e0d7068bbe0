// The listener's sketches, and the territories that she has charted.
import browser
import ../rules/scatter { scatter }
import ../rules/land { Point, Spot, middle_of }
import ../rules/species { Species }
import ./colors
import ./outline { Outline }
import ./pen { Pen, add_circle }

pub data Wash { species: Species, outline: Outline, is_charted: Bool }

// A sketch has a dashed edge, and a chart a solid one. Close up, only the foremost keeps its
// color, so as not to fog the insects. `pixel` is the size of a pixel, in plots.
pub fn paint(pen: Pen, wash: Wash, is_foremost: Bool, closeness: F64, pixel: F64) {
  pen.save()
  pen.begin_path()
  for points in wash.outline { add_loop(pen, points) }
  pen.fill_style = colors.glow(wash.species)
  pen.stroke_style = colors.glow(wash.species)
  pen.global_alpha = if is_foremost { 0.26 } else { 0.13 * (1.0 - closeness) }
  pen.fill()
  pen.global_alpha = if is_foremost { 1.0 } else { 0.75 }
  pen.line_width = pixel * if is_foremost { 2.0 } else { 1.4 }
  if not wash.is_charted { pen.set_line_dash([6.0 * pixel, 6.0 * pixel]) }
  pen.stroke()
  pen.restore()
}

fn add_loop(pen: Pen, points: [Point]) {
  start = points[points.size - 1].part_way_to(points[0], 0.5)
  pen.move_to(start.x, start.y)
  for i, point in points {
    end = point.part_way_to(points[(i + 1) % points.size], 0.5)
    pen.quadratic_curve_to(point.x, point.y, end.x, end.y)
  }
}

// Sparks over the plots where a charted brood is singing, with ripples running through them.
pub fn paint_sparks(pen: Pen, species: Species, spots: [Spot], seconds: F64, pixel: F64) {
  pen.fill_style = colors.glow(species)
  for spot in spots {
    at = middle_of(spot).toward(scatter(spot, 80 + Int(species)) * 6.3, 0.35)
    ripple = (seconds * 2.0 - at.x * 0.45 - at.y * 0.3 + scatter(spot, 81) * 3.0).sin()
    pen.begin_path()
    add_circle(pen, at.x, at.y, (1.7 + 1.1 * ripple) * pixel)
    pen.fill()
  }
}
