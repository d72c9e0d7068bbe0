import ./land { Point }
import ./samples { band, sample_county }

fn after(changes: [Change]) -> Notebook {
  var notebook = Notebook {}
  for change in changes { apply(edit notebook, change, sample_county()) }
  notebook
}

fn listening_at(x: F64, year: Year) -> Change {
  :listen(Ear { at: Point { x, y: 5.0 }, reach: 2.0 }, year)
}

test "listening notes the broods in earshot, and not one that sings elsewhere that year" {
  notebook = after([listening_at(9.0, 1970), listening_at(9.0, 1953), listening_at(9.0, 1954)])
  expect notebook.entries.map(entry => entry.heard) == [[1953, 1970], [1970], [], [], [], []]
}

fn charted_after(changes: [Change]) -> List<Species> {
  Species.all.filter(species => after(changes).entry(species).is_charted)
}

test charted_after {
  [:shade(:pharaoh, band(0, 7))]                        => []
  [:shade(:pharaoh, band(0, 7)), :hand_in(:pharaoh)]    => [:pharaoh]
  [:shade(:pharaoh, band(0, 6)), :hand_in(:pharaoh)]    => []
  [:shade(:pharaoh, band(0, 7)), :hand_in(:tambourine)] => []
  [:shade(:kettle, band(0, 7)), :hand_in(:kettle)]      => []
}

test "a sketch that has been charted is kept" {
  notebook = after([
    :shade(:pharaoh, band(0, 7)),
    :hand_in(:pharaoh),
    each(:erase(:pharaoh, band(0, 7)), :shade(:pharaoh, band(7, 9))),
  ])
  expect notebook.entry(:pharaoh) == Entry { sketch: band(0, 7), is_charted: true }
}
