// The map's camera, which moves as the listener walks and zooms.
import extra/gestures { Motion }
import ../rules/camera { Camera, Frame, Lens }
import ../rules/land { Point }
import ./county

const opening_span = 26.0
const glide_ms = 450.0

pub var camera = opening_camera()
var last_goal = opening_camera()
var frame = Frame { width: 800.0, height: 600.0 }

pub live lens = Lens { camera: @camera, frame: @frame }

// This is over the chorus of the calendar's opening year.
fn opening_camera() -> Camera {
  Camera { middle: county.atlas.rumor(:pharaoh).wood.at, span: opening_span }
}

pub fn start_over() {
  glide.stop()
  @camera = opening_camera()
}

pub fn resize(width: F64, height: F64) {
  @frame = Frame { width: max(width, 1.0), height: max(height, 1.0) }
}

pub fn follow(motion: Motion) {
  glide.stop()
  @camera = @lens.after(motion)
}

pub fn walk_to(point: Point) { glide(destination().moved_to(point)) }

pub fn go_close_to(point: Point, span: F64) { glide(Camera { ..@camera.moved_to(point), span }) }

pub fn zoom_by(factor: F64) { glide(destination().zoomed(factor)) }

pub fn show_whole_county() { glide(@frame.overview()) }

pub fn prefers_stillness() -> Bool { Window.matches_media("(prefers-reduced-motion: reduce)") }

// A second press during a glide builds on where the first was going.
fn destination() -> Camera {
  if glide.running { @last_goal } else { @camera }
}

action glide(goal: Camera) {
  restart if running

  @last_goal = goal
  if not prefers_stillness() {
    start = @camera
    began = await Window.next_frame()
    loop {
      share = (await Window.next_frame() - began) / glide_ms
      if share >= 1.0 { break }
      @camera = start.toward(goal, 1.0 - (1.0 - share).powi(3))
    }
  }

  @camera = goal
}
