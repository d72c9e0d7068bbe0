// The notebooks as they're saved. Only `write` can change one.
import json { Json }
import ../invent/atlas { Atlas }
import ../rules/changes { Change, apply, is_truthful }
import ../rules/county { County }
import ../rules/notebook { Notebook }

pub const shelf_key = "notebooks"

// There's a notebook for each county's number.
pub type Shelf { notebooks: Map<Int, Notebook> = Map() }

pub Shelf is Json

pub fn Shelf.new() -> Shelf {
  claim every number: Int { result.notebook(number) == Notebook {} }

  Shelf {}
}

data RawShelf { notebooks: Map<Int, json.RawJson> }

RawShelf is Json

// A notebook that can't be read is left out, so that it doesn't take the others with it. This is
// none if there's nothing to rescue.
pub fn read_shelf(text: Str) -> Shelf? {
  if json.try_decode<Shelf>(text) is some(whole) { return whole }
  notebooks = salvage(try json.try_decode<RawShelf>(text)).kept
  if notebooks.is_empty() { return none }
  Shelf { notebooks }
}

pub type Loss = counties(List<Int>) | everything

// What `read_shelf` leaves out of a saved text, if anything.
pub fn loss_in(text: Str) -> Loss? {
  if json.try_decode<Shelf>(text) is not none { return none }
  lost = salvage(json.try_decode<RawShelf>(text) else return some(:everything)).lost
  if lost.is_empty() { none } else { :counties(lost.sorted()) }
}

data Salvage { kept: Map<Int, Notebook>, lost: List<Int> }

fn salvage(shelf: RawShelf) -> Salvage {
  // No notebook is dropped without being listed, and none is listed that's been kept.
  claim every number: Int {
    result.lost.has(number) == (shelf.notebooks.has(number) and not result.kept.has(number))
  }

  var kept = Map<Int, Notebook>()
  for number, raw in shelf.notebooks {
    kept[number] = json.try_decode<Notebook>(raw.text()) else continue
  }

  lost = shelf.notebooks.keys().filter(number => not kept.has(number))
  Salvage { kept, lost }
}

pub fn Shelf.notebook(self, number: Int) -> Notebook { @notebooks.get(number) else Notebook {} }

pub fn Shelf.write(edit self, atlas: Atlas, change: Change) {
  claim identical(
    @notebook(atlas.number),
    changed(old @notebook(atlas.number), change, atlas.without_reserves),
  )
  claim if is_truthful(old @notebook(atlas.number), atlas.without_reserves) {
    is_truthful(@notebook(atlas.number), atlas.without_reserves)
  }

  claim every other: Int {
    other == atlas.number or identical(@notebook(other), old @notebook(other))
  }

  apply(edit @notebooks.get_or_insert(atlas.number, Notebook {}), change, atlas.without_reserves)
}

// A claim can't call `apply`, which edits its argument.
fn changed(take notebook: Notebook, change: Change, county: County) -> Notebook {
  apply(edit notebook, change, county)
  notebook
}
