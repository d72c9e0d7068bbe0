// The listener's notebooks, which the browser keeps for her.
import json { Json }
import storage
import widgets/toasts
import ../rules/notebook { Notebook }
import ../rules/requests { requests }
import ../rules/species { Species }
import ../rules/years { Cycle }
import ./listener
import ./pencil

// A year that's only spun past isn't written down.
const time_to_notice = 600ms

// There's a notebook for each county's number.
data Shelf { notebooks: Map<Int, Notebook> = Map() }

Shelf is Json

live shelf = storage.slot("notebooks", Shelf {}, on.outside_change: pencil.catch_up())
pub live notebook = @shelf.value.notebooks.get(listener.county_number) else Notebook {}

// The brood whose entry is unfolded.
pub var unfolded: Species? = none

// A new voice doesn't take her away from an entry that she's still working on.
live is_busy = pencil.subject is not none
  or (@unfolded is some(species)
    and @notebook.has_heard(species)
    and not @notebook.knows_cycle(species))

pub fn toggle_entry(species: Species) {
  if @unfolded == species { @unfolded = none } else { unfold(species) }
}

fn unfold(species: Species) {
  @unfolded = species
  Window.scroll_into_view("brood-{species.name}")
}

pub fn write(change: pure fn(edit Notebook)) {
  county = listener.county_number
  @shelf.change(it => change(edit it.notebooks.get_or_insert(county, Notebook {})))
}

live in_earshot = listener.choruses.map(chorus => chorus.species)

task take_notes {
  run while listener.has_begun
  restart on listener.county_number, listener.year, @in_earshot

  await sleep(time_to_notice)
  for species in @in_earshot { note(species) }
}

fn note(species: Species) {
  year = listener.year
  if @notebook.entry(species).heard.has(year) { return }
  is_new = not @notebook.has_heard(species)
  knew_cycle = @notebook.knows_cycle(species)
  write(it => it.entry(species).note(year))
  if is_new {
    if not @is_busy { unfold(species) }
    toasts.show("A new voice: the {species.title}.")
  }

  if not knew_cycle { announce_cycle(species) }
}

pub fn guess(species: Species, cycle: Cycle) {
  write(it => it.entry(species).guess = cycle)
  announce_cycle(species)
}

fn announce_cycle(species: Species) {
  if not @notebook.knows_cycle(species) { return }
  cycle = @notebook.entry(species).guess else panic("a known cycle was guessed")
  toasts.show("The {species.title} returns every {cycle.years} years.", kind: :success)
  for pair in requests(listener.atlas.county, @notebook) {
    if species == pair.first or species == pair.second {
      toasts.show("A letter asks for the {pair.first.title} and the {pair.second.title} together.")
    }
  }
}
