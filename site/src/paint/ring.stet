// The ring that shows the listener's earshot. It bristles on the side that a sound comes from.
import browser
import math { tau }
import ../rules/hearing { Chorus, Ear }
import ./colors
import ./pen { Pen, add_circle }

const bristles = 96

// `pixel` is the size of a pixel, in plots.
pub fn paint(pen: Pen, ear: Ear, choruses: [Chorus], seconds: F64, pixel: F64) {
  for turn, chorus in choruses {
    // Each chorus's bristles go in the gaps between the others'.
    paint_bristles(pen, ear, chorus, F64(turn) / F64(choruses.size), seconds, pixel)
  }

  pen.begin_path()
  add_circle(pen, ear.at.x, ear.at.y, ear.reach)
  add_circle(pen, ear.at.x, ear.at.y, 3.5 * pixel)
  stroke_with_shadow(pen, "#f4ecd4", 1.5 * pixel, pixel)
}

fn paint_bristles(pen: Pen, ear: Ear, chorus: Chorus, offset: F64, seconds: F64, pixel: F64) {
  longest = 12.0 * pixel + min(ear.reach * 0.3, 32.0 * pixel)
  count = if ear.reach < 60.0 * pixel { bristles / 3 } else { bristles }
  pen.begin_path()
  for i in 0..count {
    angle = (F64(i) + offset) * tau / F64(count)
    strength = chorus.strength_toward(angle)
    if strength == 0.0 { continue }
    length = longest * strength * quiver(angle, seconds, Int(chorus.species))
    root = ear.at.toward(angle, ear.reach + 5.0 * pixel)
    tip = root.toward(angle, length)
    pen.move_to(root.x, root.y)
    pen.line_to(tip.x, tip.y)
  }

  stroke_with_shadow(pen, colors.glow(chorus.species), 2.4 * pixel, pixel)
}

// Two waves run round the ring in opposite directions, and each species has its own pair.
fn quiver(angle: F64, seconds: F64, kind: Int) -> F64 {
  slow = (angle * F64(5 + kind) + seconds * 2.3).sin()
  quick = (angle * F64(23 - kind * 2) - seconds * 9.0).sin()
  0.68 + 0.18 * slow + 0.14 * quick
}

// A dark edge keeps a line clear over fields as well as woods.
fn stroke_with_shadow(pen: Pen, color: Str, width: F64, pixel: F64) {
  pen.stroke_style = "rgb(6 12 14 / 0.45)"
  pen.line_width = width + 3.0 * pixel
  pen.stroke()
  pen.stroke_style = color
  pen.line_width = width
  pen.stroke()
}
