// The listener's notebooks, which the browser keeps for her.
import storage
import widgets/toasts
import ../invent/atlas { CountyNumber, county_name }
import ../rules/changes { Change }
import ../rules/letters { arrived_letters }
import ../rules/notebook { Notebook }
import ../rules/petition { Petition, arrived_petitions }
import ../rules/species { Species }
import ../rules/years { Cycle }
import ./listener
import ./pencil
import ./shelf { Loss, Shelf, loss_in, read_shelf }

// A year that's only spun past isn't written down.
const time_to_notice = 600ms

const toast_time = 5s

const shelf_key = "notebooks"

live shelf =
  storage.slot(shelf_key, Shelf(), from_text: read_shelf, on.outside_change: pencil.catch_up())

// The slot doesn't call its handler for a text that it can't read at all, but this does.
live other_tabs = storage.watch(shelf_key, on.outside_change: report_loss())

// The saved text as this tab last checked or wrote it.
var known_text: Text? = none

pub live notebook = @shelf.value.notebook(listener.county_number)

// The brood whose entry is unfolded.
pub var unfolded: Species? = none

// A new voice doesn't take her away from an entry that she's still working on.
live is_busy = pencil.subject is not none
  or (@unfolded is some(species)
    and @notebook.has_heard(species)
    and not @notebook.knows_cycle(species))

pub fn toggle_entry(species: Species) {
  if @unfolded == species { @unfolded = none } else { unfold(species) }
}

fn unfold(species: Species) {
  @unfolded = species
  Window.scroll_into_view("brood-{species.name}")
}

pub fn write(change: Change) {
  atlas = listener.atlas
  report_loss()
  @shelf.change(it => it.write(atlas, change))
  @known_text = Storage.get(:local, shelf_key)
}

task report_loss_on_opening { report_loss() }

// A save replaces the damaged text, so this has to look before each one, and a reload after it has
// nothing to report.
fn report_loss() {
  text = Storage.get(:local, shelf_key) else return
  if @known_text == text { return }
  @known_text = text
  loss = loss_in(text) else return
  toasts.show(describe_loss(loss), kind: :warning, duration: 0s)
}

fn describe_loss(loss: Loss) -> Text {
  :counties(numbers) =
    loss else return "Your saved notes couldn't be read, and all of them were set aside."
  var names = numbers.map(number => match CountyNumber.of(number) {
    some(county) => "county {number} ({county_name(county)})"
    none => "county {number}"
  })

  last = names.pop() else panic("a loss names a county")
  listed = if names.is_empty() { last } else { "{names.join(", ")} and {last}" }
  "Your notes on {listed} couldn't be read, and were set aside."
}

live in_earshot = listener.choruses.map(chorus => chorus.species)

task take_notes {
  run while listener.has_begun
  restart on listener.county_number, listener.year, @in_earshot

  await sleep(time_to_notice)
  if @in_earshot.any(species => not @notebook.entry(species).heard.has(listener.year)) { listen() }
}

fn listen() {
  before = @notebook
  write(:listen(listener.ear, listener.year))
  for species in @in_earshot {
    if before.has_heard(species) { continue }
    if not @is_busy { unfold(species) }
    toasts.show("A new voice: the {species.title}.")
  }

  announce_since(before)
}

pub fn guess(species: Species, cycle: Cycle) {
  before = @notebook
  write(:guess(species, cycle))
  announce_since(before)
}

// Tells her of the cycles that have just been confirmed, and the letters and petitions that have
// come.
pub fn announce_since(before: Notebook) {
  for species in Species.all {
    if before.knows_cycle(species) or not @notebook.knows_cycle(species) { continue }
    cycle = @notebook.entry(species).guess else panic("a known cycle was guessed")
    toasts.show("The {species.title} returns every {cycle.years} years.", kind: :success)
  }

  earlier = arrived_letters(listener.atlas.county.with_reserves(before.reserves), before)
  for pair in arrived_letters(listener.county, @notebook) {
    if earlier.has(pair) { continue }
    toasts.show("A letter asks for the {pair.first.title} and the {pair.second.title} together.")
  }

  for petition in arrived_petitions(listener.atlas.petitions, @notebook) {
    if not before.knows_cycle(petition.species) { announce_petition(petition) }
  }
}

// Only three toasts show at once, so this waits for the news of the cycle and its letters to go.
action announce_petition(petition: Petition) {
  overlap if running

  await sleep(toast_time)
  if not listener.atlas.petitions.has(petition) { return }  // She has left the county.
  toasts.show("A petition asks for the {petition.species.title}. It's under Woods.")
}
