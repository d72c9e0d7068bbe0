// The notebooks as they're saved. Only `write` can change one.
import json { Json }
import ../invent/atlas { Atlas }
import ../rules/changes { Change, apply, is_truthful }
import ../rules/county { County }
import ../rules/notebook { Notebook }

// There's a notebook for each county's number.
pub type Shelf { notebooks: Map<Int, Notebook> = Map() }

pub Shelf is Json

pub fn Shelf.new() -> Shelf {
  claim every number: Int { result.notebook(number) == Notebook {} }

  Shelf {}
}

data RawShelf { notebooks: Map<Int, json.RawJson> }

RawShelf is Json

// A notebook that can't be read is left out, so that it doesn't take the others with it. This is
// none if there's nothing to rescue.
pub fn read_shelf(text: Str) -> Shelf? {
  if json.try_decode<Shelf>(text) is some(whole) { return whole }
  var notebooks = Map<Int, Notebook>()
  for number, raw in (try json.try_decode<RawShelf>(text)).notebooks {
    notebooks[number] = json.try_decode<Notebook>(raw.text()) else continue
  }

  if notebooks.is_empty() { return none }
  Shelf { notebooks }
}

pub fn Shelf.notebook(self, number: Int) -> Notebook { @notebooks.get(number) else Notebook {} }

pub fn Shelf.write(edit self, atlas: Atlas, change: Change) {
  claim identical(
    @notebook(atlas.number),
    changed(old @notebook(atlas.number), change, atlas.county),
  )
  claim if is_truthful(old @notebook(atlas.number), atlas.county) {
    is_truthful(@notebook(atlas.number), atlas.county)
  }

  claim every other: Int {
    other == atlas.number or identical(@notebook(other), old @notebook(other))
  }

  apply(edit @notebooks.get_or_insert(atlas.number, Notebook {}), change, atlas.county)
}

// A claim can't call `apply`, which edits its argument.
fn changed(take notebook: Notebook, change: Change, county: County) -> Notebook {
  apply(edit notebook, change, county)
  notebook
}
