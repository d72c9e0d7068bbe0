// Helpers for drawing on a canvas.
import browser
import math { tau }
import ../rules/camera { Lens }

pub type Pen = CanvasRenderingContext2D

// Wipes a canvas, fits it to the lens, and gives a pen whose units are plots.
pub fn pen_for(canvas: HTMLCanvasElement, lens: Lens) -> Pen? {
  density = min(window.device_pixel_ratio, 2.0)
  width = (lens.frame.width * density).to_int_clamped(1, 8192)
  height = (lens.frame.height * density).to_int_clamped(1, 8192)
  if canvas.width != width { canvas.width = width }
  if canvas.height != height { canvas.height = height }
  pen = try canvas.get_context("2d")
  pen.reset_transform()
  pen.clear_rect(0, 0, width, height)
  corner = lens.point_under(0.0, 0.0)
  pen.scale(lens.scale() * density, lens.scale() * density)
  pen.translate(-corner.x, -corner.y)
  pen.line_cap = :round
  pen.line_join = :round
  pen
}

// Adds a circle to the path.
pub fn add_circle(pen: Pen, x: F64, y: F64, radius: F64) {
  pen.move_to(x + radius, y)
  pen.arc(x, y, radius, 0, tau)
}

pub fn fill_circle(pen: Pen, x: F64, y: F64, radius: F64, color: Str) {
  pen.fill_style = color
  pen.begin_path()
  add_circle(pen, x, y, radius)
  pen.fill()
}
