// The percentages here were counted apart from the page, on a printout of the Pharaoh's 383 plots.
import test_tabs { BrowserTab, css, wait }
import ../invent/atlas { Atlas, CountyNumber }
import ../rules/changes { Change }
import ../rules/duet { Pair }
import ../rules/hearing { Ear }
import ../rules/land { Spot, every_spot }
import ../rules/petition { Petition }
import ../rules/samples { plot_at, reserve_at }
import ../rules/takes { Take }
import ../rules/years { Year, first_year, last_year }
import ./visits {
  arrive, change_in_another_tab, ear_in_hollis_hollow, listen_in, open_section, pixel_of,
  shelf_saved, year_shown,
}

with test_tabs

fn start_sketching() -> BrowserTab {
  tab = arrive()
  wait(1s)
  tab.click("Sketch its territory")
  tab
}

fn point_at_ground(tab: BrowserTab, x: F64, y: F64) {
  (left, top) = pixel_of(tab, x, y)
  tab.point_at(css("#map"), left, top)
}

fn stroke(tab: BrowserTab, west: F64, east: F64, y: F64) {
  point_at_ground(tab, west, y)
  tab.pointer_down()
  point_at_ground(tab, east, y)
  tab.pointer_up()
}

fn sketch_well(tab: BrowserTab) {
  for y in [22.5, 25.5, 28.5, 31.5, 34.5, 37.5] { stroke(tab, 23.5, 8.5, y) }
}

fn is_shaded(tab: BrowserTab, x: F64, y: F64) -> Bool {
  (left, top) = pixel_of(tab, x, y)
  tab.color_at(css("#ink"), left, top).a > 0
}

fn advice_after_check(tab: BrowserTab) -> Text {
  tab.click("Check")
  tab.texts(css(".toolbar p")).join("")
}

test "a stroke shades the ground under it, and can be erased and undone" {
  tab = start_sketching()
  expect tab.is_disabled("Check") and tab.is_disabled("Undo")
  stroke(tab, 10.5, 20.5, 30.5)
  expect is_shaded(tab, 15.0, 30.5) and not is_shaded(tab, 15.0, 34.0)
  tab.click("Eraser")
  stroke(tab, 14.5, 15.5, 30.5)
  expect not is_shaded(tab, 15.0, 30.5) and is_shaded(tab, 19.5, 30.5)
  tab.click("Undo")
  expect is_shaded(tab, 15.0, 30.5)
  tab.click("Undo")
  expect not is_shaded(tab, 19.5, 30.5) and tab.is_disabled("Check")
}

test "a poor sketch is told what's missing and what's astray" {
  tab = start_sketching()
  stroke(tab, 10.5, 20.5, 30.5)
  expect advice_after_check(tab)
    == "You have 9% of its ground, and need 70%. There's enough still to be found in 1962."
  stroke(tab, 27.5, 32.5, 20.5)
  expect not tab.has_text(css(".toolbar p"), "9%")
  expect advice_after_check(tab)
    .ends_with("But 39% of your sketch is astray, so erase until that's 20% or less.")
}

fn pharaohs_chorus(number: CountyNumber, year: Year) -> List<Spot> {
  county = Atlas(number).without_reserves
  county.brood(:pharaoh).chorus(county.land, year)
}

fn advice_in(tab: BrowserTab, year: Year) -> Text {
  tab.type("Year", "{year}")
  advice_after_check(tab)
}

test "a perfect tracing of a year that falls short sends her to other years" {
  set_time_limit(2m)
  tab = arrive("/?county=19")
  wait(1s)
  tab.click("Sketch its territory")
  expect year_shown(tab) == "1945" and pharaohs_chorus(19, 1945).size == 220
  change_in_another_tab(tab, 19, :shade(:pharaoh, pharaohs_chorus(19, 1945)))
  short = "You have 58% of its ground, and need 70%."
  for year in [1945, 1962, 1946] {
    expect advice_in(tab, year) == "{short} {year} isn't enough, so listen in its other years."
  }

  expect advice_in(tab, 1979) == "{short} There's enough still to be found in 1979."
  change_in_another_tab(tab, 19, :shade(:pharaoh, pharaohs_chorus(19, 1979)))
  tab.click("Check")
  expect tab.texts(css("#brood-pharaoh small")) == ["Cycle unknown, charted"]
}

// This looks at every plot in every year, and shares none of Check's sums.
fn years_that_are_enough(sketch: [Spot]) -> List<Year> {
  county = Atlas(1).without_reserves
  years = List.filled_by(last_year - first_year + 1, i => Year(first_year + i))
  ground = every_spot().filter(spot => years.any(year => county.sings(:grinder, spot, year)))
  years.filter(year => {
    reached = ground.count(spot => sketch.has(spot) or county.sings(:grinder, spot, year))
    reached * 100 >= ground.size * 70
  })
}

fn start_sketching_the_grinder() -> BrowserTab {
  tab = arrive()
  wait(1s)
  change_in_another_tab(tab, 1, :listen(Ear { ..ear_in_hollis_hollow, reach: 60.0 }, 2004))
  tab.click(css("#brood-grinder .heading"))
  tab.click(css("#brood-grinder button", showing: "Sketch its territory"))
  tab
}

// The sketch grows from the one plot at (35.5, 26.5). With 24 rows, 2021 falls one plot short.
test "whatever the sketch and the year, Check says truly whether that year is enough" {
  set_time_limit(2m)
  tab = start_sketching_the_grinder()
  var sketch: List<Spot> = [26 * 64 + 35]
  expect years_that_are_enough(sketch).has(2004) and not years_that_are_enough(sketch).has(2021)
  for rows in [0, 24, 27, 30] {
    sketch += every_spot()[..rows * 64]
    change_in_another_tab(tab, 1, :shade(:grinder, sketch))
    enough = years_that_are_enough(sketch)
    for year in [1902, 1919, 1936, 1953, 1970, 1987, 2004, 2005, 2021, 2038] {
      advice = advice_in(tab, year)
      expect advice.contains("There's enough still to be found in {year}.") == enough.has(year)
      expect advice.contains("{year} isn't enough") == not enough.has(year)
      expect advice.words().list().count(word => word.bytes.count(c => c.is_digit()) == 4) == 1
    }
  }
}

test "Check's advice counts what a reserve saves of the territory, and follows her reserves" {
  set_time_limit(2m)
  tab = start_sketching_the_grinder()
  change_in_another_tab(tab, 1, :shade(:grinder, [plot_at(35.5, 26.5)]))
  short = "You have 0% of its ground, and need 70%."
  not_enough = "{short} 2021 isn't enough, so listen in its other years."
  expect advice_in(tab, 2021) == not_enough
  change_in_another_tab(tab, 1, :found(reserve_at(27.5, 24.5, 1930)))
  expect advice_after_check(tab) == not_enough
  change_in_another_tab(tab, 1, :give_up(reserve_at(27.5, 24.5, 1930)))
  change_in_another_tab(tab, 1, :found(reserve_at(31.5, 36.5, 1930)))
  expect advice_after_check(tab) == "{short} There's enough still to be found in 2021."
  open_section(tab, "Woods")
  tab.click(css(".reserves li button", text: "Give up"))
  expect tab.texts(css(".toolbar p")) == [not_enough]
}

// The fields round (22.5, 30.5) are in the Pharaoh's home, but it never sings there by itself.
test "a chart is of the territory without reserves" {
  set_time_limit(2m)
  tab = start_sketching()
  change_in_another_tab(tab, 1, :found(reserve_at(21.5, 28.5, 1900)))
  tab.type("Year", "1961")
  sketch_well(tab)
  tab.click("Check")
  expect tab.count(css(".toolbar")) == 0
  expect is_shaded(tab, 20.5, 28.5) and not is_shaded(tab, 22.5, 30.5)
}

test "Check's advice stays about the year in which she pressed it" {
  tab = start_sketching()
  tab.press("space")
  advice = advice_after_check(tab)
  expect advice.contains("1962")
  listen_in(tab, 1975)
  expect tab.texts(css(".toolbar p")) == [advice]
}

test "the sketching instructions and the help both say that every year counts" {
  tab = start_sketching()
  expect tab.has_text(css(".toolbar p"), "territory is all the ground where it sings in any year")
  tab.click("How to play")
  expect tab.has_text(css(".help"), "territory is all the ground where it sings in any year")
}

test "a sketch that covers enough is only told what's astray" {
  tab = start_sketching()
  change_in_another_tab(tab, 1, :shade(:pharaoh, every_spot()))
  expect advice_in(tab, 1961).starts_with("You have 100% of its ground, which is enough. But ")
}

test "a good sketch is replaced by the true territory" {
  set_time_limit(2m)
  tab = start_sketching()
  sketch_well(tab)
  expect is_shaded(tab, 23.5, 29.0) and not is_shaded(tab, 4.5, 31.0)
  tab.click("Check")
  expect tab.texts(css("#brood-pharaoh small")) == ["Cycle unknown, charted"]
  expect tab.count(css(".toolbar")) == 0
  expect not is_shaded(tab, 23.5, 29.0) and is_shaded(tab, 4.5, 31.0)
}

test "a good sketch that another tab has just erased isn't charted" {
  set_time_limit(2m)
  tab = start_sketching()
  blank = tab.stored(:local, "notebooks") else never
  sketch_well(tab)
  tab.store(:local, "notebooks", blank, is_heard: false)
  expect advice_after_check(tab)
    == "You have 0% of its ground, and need 70%. There's enough still to be found in 1962."
  expect tab.texts(css("#brood-pharaoh small")) == ["Cycle unknown, uncharted"]
}

test "Check grades a stroke that's still under way, and keeps it" {
  tab = start_sketching()
  tab.press("space")
  (west, east) = (pixel_of(tab, 10.5, 30.5), pixel_of(tab, 20.5, 30.5))
  tab.finger_down(css("#map"), west.0, west.1)
  tab.finger_move(css("#map"), east.0, east.1)
  tab.click("Check")
  expect tab.texts(css(".toolbar p"))
    == ["You have 9% of its ground, and need 70%. There's enough still to be found in 1962."]
  tab.cancel_touch()
  expect is_shaded(tab, 11.0, 30.5)
}

test "she listens through the pencil, in a year when she has heard the brood" {
  tab = arrive()
  wait(1s)
  listen_in(tab, 1961)
  tab.click("Sketch its territory")
  expect year_shown(tab) == "1962"
  point_at_ground(tab, 30.5, 22.5)
  expect tab.texts(css(".heard")) == ["Only the wind"]
  tab.click("Done")
  expect tab.texts(css(".heard")) == ["Pharaoh loud, all around"]
}

test "a stroke that's interrupted, or that becomes a pinch, leaves no mark" {
  tab = start_sketching()
  tab.finger_down(css("#map"), 400.0, 200.0)
  tab.finger_move(css("#map"), 450.0, 200.0)
  expect tab.color_at(css("#ink"), 430.0, 200.0).a > 0
  tab.cancel_touch()
  expect tab.color_at(css("#ink"), 430.0, 200.0).a == 0
  tab.finger_down(css("#map"), 400.0, 200.0)
  tab.finger_down(css("#map"), 500.0, 200.0, finger: 2)
  tab.finger_move(css("#map"), 480.0, 200.0, finger: 2)
  tab.finger_up(finger: 2)
  tab.finger_up()
  expect tab.is_disabled("Check")
}

test "the space bar shades where she stands, and the Move tool shades nothing" {
  tab = start_sketching()
  tab.press("space")
  expect is_shaded(tab, 16.5, 30.5)
  tab.click("Move")
  stroke(tab, 10.5, 12.5, 24.5)
  expect not is_shaded(tab, 10.5, 24.5) and is_shaded(tab, 16.5, 30.5)
}

test "two tabs share a sketch, and one's Undo can't erase the other's work" {
  set_time_limit(2m)
  (first, second) = (start_sketching(), arrive())
  stroke(first, 10.5, 20.5, 30.5)
  second.click(css("#brood-pharaoh .heading"))
  second.click("Sketch its territory")
  stroke(second, 10.5, 20.5, 24.5)
  expect is_shaded(first, 15.0, 24.5) and is_shaded(second, 15.0, 30.5)
  expect first.is_disabled("Undo")
}

test "the pencil is put down when another tab charts the brood" {
  tab = start_sketching()
  expect tab.count(css(".toolbar")) == 1
  saved = tab.stored(:local, "notebooks") else never
  tab.store(:local, "notebooks", saved.replace(`"is_charted":false`, `"is_charted":true`))
  expect tab.count(css(".toolbar")) == 0
}

test "what she has erased can still be brought back once another county opens in another tab" {
  set_time_limit(2m)
  tab = start_sketching()
  stroke(tab, 10.5, 20.5, 30.5)
  tab.click("Eraser")
  stroke(tab, 9.5, 21.5, 30.5)
  _ = arrive("/?county=2")
  wait(1s)
  expect not is_shaded(tab, 15.0, 30.5) and tab.is_enabled("Undo")
  tab.click("Undo")
  expect is_shaded(tab, 15.0, 30.5)
}

const porch = Petition { species: :pharaoh, spot: plot_at(16.5, 40.5), year: 2014 }

// Each kind of change that leaves the Pharaoh's sketch in county 1 as it is.
const changes_elsewhere: List<(CountyNumber, Change)> = [
  (1, :listen(ear_in_hollis_hollow, 1975)),
  (1, :guess(:pharaoh, :thirteen)),
  (1, :shade(:vesper, [1, 2, 3])),
  (1, :erase(:vesper, [2])),
  (1, :hand_in(:pharaoh)),
  (1, :record(:letter(Pair { first: :pharaoh, second: :grinder }), Take { spot: 0, year: 1936 })),
  (1, :record(:petition(porch), Take { spot: 0, year: 2014 })),
  (1, :found(reserve_at(21.5, 28.5, 1991))),
  (1, :give_up(reserve_at(21.5, 28.5, 1991))),
  (2, :shade(:pharaoh, [1, 2, 3])),
]

test "she keeps her Undo and Check's advice, whatever else another tab changes" {
  set_time_limit(2m)
  tab = start_sketching()
  stroke(tab, 10.5, 20.5, 30.5)
  advice = advice_after_check(tab)
  for (county, change) in changes_elsewhere {
    change_in_another_tab(tab, county, change)
    expect tab.is_enabled("Undo") and tab.texts(css(".toolbar p")) == [advice]
  }
}

test "a stroke is added to a sketch that another tab has just drawn" {
  tab = start_sketching()
  change_in_another_tab(tab, 1, :shade(:pharaoh, [1, 2, 3]), is_heard: false)
  tab.press("space")
  expect shelf_saved(tab).notebook(1).entry(:pharaoh).sketch.sorted()
    == [1, 2, 3, 1871, 1872, 1873, 1935, 1936, 1937, 1999, 2000, 2001]
}

// Her brush is round Hollis Hollow. Each time, the other tab leaves just one plot in the top row.
test "nothing that she does changes the plots that she didn't touch, even if her tab is behind" {
  set_time_limit(2m)
  tab = start_sketching()
  for other_plot, step in ["Pencil", "Eraser", "Undo", "Check"] {
    tab.click("Pencil")
    tab.press_in(css("#map"), "down")
    tab.press("space")
    change_in_another_tab(tab, 1, :erase(:pharaoh, [0, 1, 2, 3]), is_heard: false)
    change_in_another_tab(tab, 1, :shade(:pharaoh, [Spot(other_plot)]), is_heard: false)
    tab.click(step)
    if step is "Pencil" | "Eraser" {
      tab.press_in(css("#map"), "right")
      tab.press("space")
    }

    expect shelf_saved(tab).notebook(1).entry(:pharaoh).sketch.filter(spot => spot < 64)
      == [other_plot]
  }
}
