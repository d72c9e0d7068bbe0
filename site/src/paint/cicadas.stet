// Single insects, which are sparks from a distance and cicadas close up. Each glows as it calls.
import browser
import math { tau }
import ../rules/hearing { Ear }
import ../rules/insects { Insect }
import ../rules/scatter { scatter }
import ../song/calls { insect_note }
import ./colors
import ./pen { Pen, add_circle, fill_circle }

// This is in plots, so they're far larger than life.
const half_length = 0.13

pub fn paint(pen: Pen, insects: [Insect], ear: Ear, seconds: F64) {
  for insect in reverse insects {
    presence = min(ear.closeness * 4.0, 1.0) * min(insect.nearness(ear) * 6.0, 1.0)
    loudness = insect_note(insect.species, insect.number, seconds).loudness
    color = colors.glow(insect.species)
    pen.save()
    pen.translate(insect.at.x, insect.at.y)
    pen.scale(half_length, half_length)
    pen.rotate(scatter(insect.number, 63) * tau)
    paint_call(pen, color, presence * loudness, seconds + scatter(insect.number, 64))
    pen.global_alpha = presence
    if ear.closeness < 0.4 {
      fill_circle(pen, 0.0, 0.0, 0.35, color)
    } else {
      paint_cicada(pen, color, loudness)
    }

    pen.restore()
  }
}

fn paint_call(pen: Pen, color: Str, strength: F64, seconds: F64) {
  pen.global_alpha = strength * 0.25
  fill_circle(pen, 0.0, 0.0, 1.1, color)
  pen.stroke_style = color
  pen.line_width = 0.06
  for ripple in [0.0, 0.5] {
    age = (seconds * 1.2 + ripple).floor_mod(1.0)
    pen.global_alpha = strength * (1.0 - age)
    pen.begin_path()
    add_circle(pen, 0.0, 0.0, 1.1 + age * 1.2)
    pen.stroke()
  }
}

// It faces up, from -1 to 1, and lifts its wings a little as it sings.
fn paint_cicada(pen: Pen, color: Str, loudness: F64) {
  pen.stroke_style = color
  pen.line_width = 0.035
  fill_oval(pen, 0.0, 0.1, 0.24, 0.55, "#1a1412")
  for side in [-1.0, 1.0] {
    pen.save()
    pen.scale(side, 1)
    paint_legs(pen)
    paint_wing(pen, loudness)
    pen.restore()
  }

  fill_oval(pen, 0.0, -0.4, 0.29, 0.27, "#14100f")
  pen.stroke()
  fill_oval(pen, 0.0, -0.7, 0.26, 0.13, "#14100f")
  for side in [-1.0, 1.0] { fill_circle(pen, side * 0.26, -0.72, 0.09, "#ff3b26") }
}

fn paint_legs(pen: Pen) {
  pen.begin_path()
  for (y, reach) in [(-0.5, -0.38), (-0.3, 0.1)] {
    pen.move_to(0.2, y)
    pen.line_to(0.46, y - 0.06)
    pen.line_to(0.56, y + reach)
  }

  pen.stroke()
}

fn paint_wing(pen: Pen, loudness: F64) {
  pen.translate(0.18, -0.35)
  pen.rotate(-0.03 - 0.22 * loudness)
  fill_oval(pen, 0.0, 0.68, 0.21, 0.7, "rgb(255 246 220 / 0.33)")
  for tip in [-0.13, 0.0, 0.13] {
    pen.move_to(0, 0)
    pen.line_to(tip, 1.2)
  }

  pen.stroke()
}

// This leaves the oval as the pen's path, so that it can be outlined.
fn fill_oval(pen: Pen, x: F64, y: F64, half_width: F64, half_height: F64, color: Str) {
  pen.fill_style = color
  pen.begin_path()
  pen.ellipse(x, y, half_width, half_height, 0, 0, tau)
  pen.fill()
}
