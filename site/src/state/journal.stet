// The listener's notebooks, which the browser keeps for her.
import storage
import widgets/toasts
import ../rules/changes { Change }
import ../rules/notebook { Notebook }
import ../rules/requests { requests }
import ../rules/species { Species }
import ../rules/years { Cycle }
import ./listener
import ./pencil
import ./shelf { Shelf, read_shelf }

// A year that's only spun past isn't written down.
const time_to_notice = 600ms

live shelf =
  storage.slot("notebooks", Shelf(), from_text: read_shelf, on.outside_change: pencil.catch_up())

pub live notebook = @shelf.value.notebook(listener.county_number)

// The brood whose entry is unfolded.
pub var unfolded: Species? = none

// A new voice doesn't take her away from an entry that she's still working on.
live is_busy = pencil.subject is not none
  or (@unfolded is some(species)
    and @notebook.has_heard(species)
    and not @notebook.knows_cycle(species))

pub fn toggle_entry(species: Species) {
  if @unfolded == species { @unfolded = none } else { unfold(species) }
}

fn unfold(species: Species) {
  @unfolded = species
  Window.scroll_into_view("brood-{species.name}")
}

pub fn write(change: Change) {
  atlas = listener.atlas
  @shelf.change(it => it.write(atlas, change))
}

live in_earshot = listener.choruses.map(chorus => chorus.species)

task take_notes {
  run while listener.has_begun
  restart on listener.county_number, listener.year, @in_earshot

  await sleep(time_to_notice)
  if @in_earshot.any(species => not @notebook.entry(species).heard.has(listener.year)) { listen() }
}

fn listen() {
  before = @notebook
  write(:listen(listener.ear, listener.year))
  for species in @in_earshot {
    if before.has_heard(species) { continue }
    if not @is_busy { unfold(species) }
    toasts.show("A new voice: the {species.title}.")
  }

  announce_since(before)
}

pub fn guess(species: Species, cycle: Cycle) {
  before = @notebook
  write(:guess(species, cycle))
  announce_since(before)
}

// Tells her of the cycles that have just been confirmed, and the letters that they bring.
fn announce_since(before: Notebook) {
  for species in Species.all {
    if before.knows_cycle(species) or not @notebook.knows_cycle(species) { continue }
    cycle = @notebook.entry(species).guess else panic("a known cycle was guessed")
    toasts.show("The {species.title} returns every {cycle.years} years.", kind: :success)
  }

  county = listener.atlas.county
  for pair in requests(county, @notebook) {
    if requests(county, before).has(pair) { continue }
    toasts.show("A letter asks for the {pair.first.title} and the {pair.second.title} together.")
  }
}
