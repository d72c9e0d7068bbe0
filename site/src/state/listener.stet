// Where and when the listener is.
import router
import extra/gestures { Motion }
import ../invent/atlas { Atlas, CountyNumber }
import ../rules/camera { Camera, Frame, Lens }
import ../rules/hearing { Ear, ear_under, hear }
import ../rules/insects { insects_near }
import ../rules/land { Point }
import ../rules/years { Year, first_year, last_year, nearest_year }
import ./journal
import ./pencil
import ./playback

const opening_span = 26.0
const glide_ms = 450.0

pub var county_number: CountyNumber =
  county_named(router.query("county")) else county_named(Storage.get(:local, "county")) else 1

pub live atlas = Atlas(@county_number)

pub live reserves = journal.notebook.reserves

// The county as it now is. The atlas has it as it would be with no reserves.
pub live county = @atlas.county.with_reserves(@reserves)

pub var has_begun = false

// She starts in the middle of a chorus, so there's something to hear at once.
pub var year: Year = @atlas.rumor(:pharaoh).year
pub var camera = opening_camera()
pub var are_years_running = false

var last_goal = opening_camera()
var frame = Frame { width: 800.0, height: 600.0 }
pub live lens = Lens { camera: @camera, frame: @frame }

var pointer: (F64, F64)? = none

// While she sketches, she listens through the pencil, and so can feel for a chorus's edge.
pub live ear = if pencil.is_drawing {
  at = @pointer.map(((x, y)) => @lens.point_under(x, y)) else @camera.middle
  Ear { ..ear_under(@camera), at, reach: pencil.radius }
} else {
  ear_under(@camera)
}

pub live choruses = hear(@county, @ear, @year)
pub live insects = insects_near(@county, @ear, @year)

fn county_named(text: Str?) -> CountyNumber? { CountyNumber.of(try (try text).to_int()) }

fn opening_camera() -> Camera {
  Camera { middle: @atlas.rumor(:pharaoh).wood.at, span: opening_span }
}

pub fn travel_to(number: CountyNumber) {
  pencil.put_down()
  glide.stop()
  if number != @county_number { playback.stop() }
  @county_number = number
  @camera = opening_camera()
  turn_to(@atlas.rumor(:pharaoh).year)
  router.replace("?county={number}")
  remember_county()
}

// This is the county that the bare address opens. If it can't be saved, a link still leads back.
fn remember_county() { _ = Storage.set(:local, "county", "{@county_number}") }

pub fn begin() {
  @has_begun = true
  remember_county()
}

pub fn turn_to(wanted: Int) {
  @are_years_running = false
  @year = nearest_year(wanted)
}

pub fn turn_by(years: Int) { turn_to(@year + years) }

pub fn toggle_running() {
  @are_years_running = not @are_years_running
  if @are_years_running and @year == last_year { @year = first_year }
}

pub fn watch_all_years() {
  zoom(0.0)
  @year = first_year
  @are_years_running = true
}

task run_years {
  run while @are_years_running

  while @year < last_year {
    await sleep(1s)
    @year = nearest_year(@year + 1)
  }

  @are_years_running = false
}

pub fn resize(width: F64, height: F64) {
  @frame = Frame { width: max(width, 1.0), height: max(height, 1.0) }
}

// The pointer's place on the map in pixels, or none once it has left.
pub fn point_at(pixel: (F64, F64)?) { @pointer = pixel }

pub fn follow(motion: Motion) {
  glide.stop()
  @camera = @lens.after(motion)
}

pub fn walk_to(point: Point) { glide(destination().moved_to(point)) }

pub fn go_close_to(point: Point, span: F64) { glide(Camera { ..@camera.moved_to(point), span }) }

// A factor of 0 shows the whole county.
pub fn zoom(factor: F64) {
  glide(if factor == 0.0 { @frame.overview() } else { destination().zoomed(factor) })
}

pub fn prefers_stillness() -> Bool { Window.matches_media("(prefers-reduced-motion: reduce)") }

// A second press during a glide builds on where the first was going.
fn destination() -> Camera {
  if glide.running { @last_goal } else { @camera }
}

action glide(goal: Camera) {
  restart if running

  @last_goal = goal
  if not prefers_stillness() {
    start = @camera
    began = await Window.next_frame()
    loop {
      share = (await Window.next_frame() - began) / glide_ms
      if share >= 1.0 { break }
      @camera = start.toward(goal, 1.0 - (1.0 - share).powi(3))
    }
  }

  @camera = goal
}
