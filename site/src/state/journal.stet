// The listener's notebooks, which the browser keeps for her.
import storage
import ../rules/changes { Change }
import ./county
import ./damage
import ./pencil
import ./shelf { Shelf, read_shelf, shelf_key }

live shelf =
  storage.slot(shelf_key, Shelf(), from_text: read_shelf, on.outside_change: pencil.catch_up())

pub live notebook = @shelf.value.notebook(county.number)

pub fn write(change: Change) {
  atlas = county.atlas

  // A save replaces any damaged text, so this is the last chance to tell her of it.
  damage.report()
  @shelf.change(it => it.write(atlas, change))
  damage.mark_as_checked()
}
