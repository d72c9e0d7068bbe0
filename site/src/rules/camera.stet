// Which part of the county is on the screen.
import extra/gestures { Motion }
import ./land { Point, Spot, columns, rows, spots_in }

pub const closest_span = 3.0
pub const widest_span = 68.0

// The map's size in pixels.
pub data Frame { width: F64, height: F64 }

// `span` is how many plots fit across the frame's shorter side.
pub data Camera { middle: Point, span: F64 }

// A camera and its frame, which together place each point on the screen.
pub data Lens { camera: Camera, frame: Frame }

// Pixels to a plot.
pub fn Lens.scale(self) -> F64 { min(@frame.width, @frame.height) / @camera.span }

pub fn Lens.pixel_of(self, point: Point) -> (F64, F64) {
  (
    @frame.width / 2.0 + (point.x - @camera.middle.x) * @scale(),
    @frame.height / 2.0 + (point.y - @camera.middle.y) * @scale(),
  )
}

pub fn Lens.point_under(self, x: F64, y: F64) -> Point {
  Point {
    x: @camera.middle.x + (x - @frame.width / 2.0) / @scale(),
    y: @camera.middle.y + (y - @frame.height / 2.0) / @scale(),
  }
}

// This has a margin of one plot, for trees that lean in from outside.
pub fn Lens.visible_spots(self) -> List<Spot> {
  margin = @scale()
  spots_in(
    @point_under(-margin, -margin),
    @point_under(@frame.width + margin, @frame.height + margin),
  )
}

// The camera after a gesture. What was under the gesture stays under it, up to the county line.
pub fn Lens.after(self, motion: Motion) -> Camera {
  held = @point_under(motion.x - motion.dx, motion.y - motion.dy)
  zoomed = Lens { camera: @camera.zoomed(motion.scale), frame: @frame }
  landed = zoomed.point_under(motion.x, motion.y)
  zoomed.camera.moved_to(Point {
    x: @camera.middle.x + held.x - landed.x,
    y: @camera.middle.y + held.y - landed.y,
  })
}

// The camera that shows the whole county, with a little room round it.
pub fn Frame.overview(self) -> Camera {
  scale = min(@width / F64(columns + 3), @height / F64(rows + 3))
  Camera {
    middle: Point { x: F64(columns) / 2.0, y: F64(rows) / 2.0 },
    span: min(@width, @height) / scale,
  }
}

pub fn Camera.zoomed(self, factor: F64) -> Camera {
  Camera { ..self, span: (@span / factor).clamp(closest_span, widest_span) }
}

// The middle stays on a plot, since that's where the listener stands.
pub fn Camera.moved_to(self, point: Point) -> Camera {
  middle = Point {
    x: point.x.clamp(0.1, F64(columns) - 0.1),
    y: point.y.clamp(0.1, F64(rows) - 0.1),
  }

  Camera { ..self, middle }
}

// The camera that's `share` of the way to another.
pub fn Camera.toward(self, goal: Camera, share: F64) -> Camera {
  middle = @middle.part_way_to(goal.middle, share)
  Camera { middle, span: @span * (goal.span / @span).pow(share) }
}
