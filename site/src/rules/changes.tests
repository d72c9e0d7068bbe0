import ./land { Point }
import ./samples { band, reserve_at, sample_county }

fn after(changes: [Change]) -> Notebook {
  var notebook = Notebook {}
  for change in changes { apply(edit notebook, change, sample_county()) }
  notebook
}

fn listening_at(x: F64, year: Year) -> Change {
  :listen(Ear { at: Point { x, y: 5.0 }, reach: 2.0 }, year)
}

test "listening notes the broods in earshot, and not one that sings elsewhere that year" {
  notebook = after([listening_at(9.0, 1970), listening_at(9.0, 1953), listening_at(9.0, 1954)])
  expect notebook.entries.map(entry => entry.heard) == [[1953, 1970], [1970], [], [], [], []]
}

fn charted_after(changes: [Change]) -> List<Species> {
  Species.all.filter(species => after(changes).entry(species).is_charted)
}

test charted_after {
  [:shade(:pharaoh, band(0, 7))]                        => []
  [:shade(:pharaoh, band(0, 7)), :hand_in(:pharaoh)]    => [:pharaoh]
  [:shade(:pharaoh, band(0, 6)), :hand_in(:pharaoh)]    => []
  [:shade(:pharaoh, band(0, 7)), :hand_in(:tambourine)] => []
  [:shade(:kettle, band(0, 7)), :hand_in(:kettle)]      => []
}

test "a sketch that has been charted is kept" {
  notebook = after([
    :shade(:pharaoh, band(0, 7)),
    :hand_in(:pharaoh),
    each(:erase(:pharaoh, band(0, 7)), :shade(:pharaoh, band(7, 9))),
  ])
  expect notebook.entry(:pharaoh) == Entry { sketch: band(0, 7), is_charted: true }
}

fn reserves_and_money_after(changes: [Change]) -> (Int, Int) {
  (after(changes).reserves.size, after(changes).money_left())
}

const corner = reserve_at(0.5, 0.5, 1900)

test reserves_and_money_after {
  []                               => (0, 200)
  [:found(corner)]                 => (1, 59)
  [:found(corner), :found(corner)] => (1, 59)
  [:found(reserve_at(0.5, 0.5, 2040)), :found(reserve_at(0.5, 0.5, 2040))] => (1, 199)
  [:found(corner), :found(reserve_at(40.5, 20.5, 1981))] => (1, 59)
  [:found(corner), :found(reserve_at(40.5, 20.5, 1982))] => (2, 0)
  [:found(corner), :found(reserve_at(40.5, 20.5, 1982)), :give_up(corner)] => (1, 141)
  [:found(corner), :give_up(reserve_at(0.5, 0.5, 1901))] => (1, 59)
}

// Columns 24 and 25 are the Drover's and the Vesper's, and are farmed from 1950.
test "she hears what a reserve has saved, and keeps the year when she gives it up" {
  reserve = reserve_at(24.5, 5.5, 1949)
  listening = Change.listen(Ear { at: Point { x: 25.0, y: 5.5 }, reach: 0.5 }, 1975)
  expect after([listening]) == Notebook {}
  expect after([:found(reserve), :give_up(reserve), listening]) == Notebook {}
  notebook = after([:found(reserve), listening, :give_up(reserve)])
  expect notebook.entries.map(entry => entry.heard) == [[], [], [1975], [1975], [], []]
}
