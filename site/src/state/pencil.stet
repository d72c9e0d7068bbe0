// Sketching a brood's territory.
import widgets/toasts
import ../rules/changes { Change }
import ../rules/land { Point, Spot }
import ../rules/sketch { Verdict, judge, swept }
import ../rules/species { Species }
import ../rules/years { Year }
import ./calendar
import ./journal
import ./viewpoint
import ./woods

pub table Tool | label: Str {
  pencil       | "Pencil"
  eraser       | "Eraser"
  hand         | "Move"
}

// A stroke only goes in the notebook when it ends, so that one that's interrupted leaves no mark.
data Stroke { last: Point, spots: Set<Spot> }

pub var subject: Species? = none
pub var tool = Tool.pencil
var stroke: Stroke? = none

// The pointer's place on the map in pixels, or none once it has left.
var pointer: (F64, F64)? = none

// The year that was on the dial when her sketch last fell short.
var checked_in: Year? = none

// For each of her strokes, the change that would take it back.
var history: List<Change> = []

// The saved sketch that the history and the verdict belong to.
var known_sketch: List<Spot> = []

pub live is_drawing = @subject is not none and @tool != :hand
pub live can_undo = not @history.is_empty()

// This follows the reserves, so that advice that's still showing is still true.
pub live verdict: Verdict? = if @subject is some(species) and @checked_in is some(year) {
  sketch = Set.of(journal.notebook.entry(species).sketch)
  brood = woods.without_reserves.brood(species)
  judge(sketch, brood, woods.without_reserves.land, woods.with_reserves.land, year)
} else {
  none
}

// The brush is about the same size on the screen at any zoom, and always covers a plot's middle.
pub live radius = max(viewpoint.camera.span * 0.075, 0.75)

pub fn point_at(pixel: (F64, F64)?) { @pointer = pixel }

// With no pointer on the map, the pencil is where she stands.
pub fn tip() -> Point {
  @pointer.map(((x, y)) => viewpoint.lens.point_under(x, y)) else viewpoint.camera.middle
}

// A brood's sketch, with the stroke that's under way.
pub fn sketch_of(species: Species) -> List<Spot> {
  saved = journal.notebook.entry(species).sketch
  if @subject != species { return saved }
  drawn = @stroke else return saved
  if @tool == :eraser { return saved.filter(spot => not drawn.spots.has(spot)) }
  Set.of(saved).union(drawn.spots).keys()
}

// There'd be nothing to trace in a silent year, so this turns to one in which she has heard it.
pub fn pick_up(species: Species) {
  put_down()
  @subject = species
  @tool = :pencil
  @known_sketch = journal.notebook.entry(species).sketch
  heard = journal.notebook.entry(species).heard
  calendar.turn_to(heard.min_by(year => (year - calendar.year).abs()) else calendar.year)
}

pub fn put_down() {
  @subject = none
  @stroke = none
  @pointer = none
  forget_history()
}

pub fn choose(chosen: Tool) {
  @stroke = none
  @tool = chosen
}

pub fn start_stroke(at: Point) { @stroke = Stroke { last: at, spots: swept(at, at, @radius) } }

pub fn extend_stroke(to: Point) {
  drawn = @stroke else return
  @stroke = Stroke { last: to, spots: swept(drawn.last, to, @radius).union(drawn.spots) }
}

pub fn abandon_stroke() { @stroke = none }

pub fn finish_stroke() {
  species = @subject else return
  drawn = @stroke.take() else return
  (shaded, is_erasing) = (Set.of(journal.notebook.entry(species).sketch), @tool == :eraser)
  changed = drawn.spots.keys().filter(spot => shaded.has(spot) == is_erasing)
  if changed.is_empty() { return }
  (shading, erasing) = (Change.shade(species, changed), Change.erase(species, changed))
  @history.push(if is_erasing { shading } else { erasing })
  save(species, if is_erasing { erasing } else { shading })
}

// A single touch of the brush, for the keyboard.
pub fn dab(at: Point) {
  if @stroke is not none { return }
  start_stroke(at)
  finish_stroke()
}

pub fn undo() {
  species = @subject else return
  if @history.pop() is some(change) { save(species, change) }
}

// If another tab has changed this sketch, Undo could erase its work. Other changes don't matter.
pub fn catch_up() {
  entry = journal.notebook.entry(@subject else return)
  if entry.is_charted { return put_down() }
  if entry.sketch == @known_sketch { return }
  @known_sketch = entry.sketch
  forget_history()
}

fn forget_history() {
  @history.clear()
  @checked_in = none
}

fn save(species: Species, change: Change) {
  @checked_in = none
  journal.write(change)
  @known_sketch = journal.notebook.entry(species).sketch
}

// A stroke that another finger is still drawing is ended first, so what's graded is what she sees.
pub fn check() {
  species = @subject else return
  finish_stroke()
  journal.write(:hand_in(species))
  if not journal.notebook.entry(species).is_charted {
    @checked_in = calendar.year
    return
  }

  toasts.show("The {species.title}'s territory is inked in.", kind: :success)
  put_down()
}
