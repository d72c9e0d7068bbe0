import test_tabs { BrowserTab, TestColor, css, wait }
import ../rules/samples { reserve_at }
import ../rules/years { Year }
import ./visits {
  arrive, arrive_by_phone, change_in_another_tab, found_reserve, land_along, open_section, pixel_of,
  plan_reserve, reload_and_begin, shelf_saved, stand_at, year_shown,
}

with test_tabs

fn captions_in(tab: BrowserTab, year: Int) -> List<Text> {
  tab.type("Year", "{year}")
  tab.texts(css(".readout p"))
}

// The west, north, east and south edges of the squares that are drawn, in plots.
fn squares(tab: BrowserTab, kind: Str) -> List<List<Int>> {
  ((left, top), (next, _)) = (pixel_of(tab, 0.0, 0.0), pixel_of(tab, 1.0, 0.0))
  tab.bounding_boxes(css(kind)).map(box => {
    edges = [box.x - left, box.y - top, box.x + box.width - left, box.y + box.height - top]
    edges.map(pixels => (pixels / (next - left)).round().to_int() else never)
  })
}

fn row_painted_in(tab: BrowserTab, year: Int, y: F64) -> List<TestColor> {
  tab.type("Year", "{year}")
  land_along(tab, pixel_of(tab, 0.0, y).1)
}

test "the map is painted and outlined for a reserve from its year on, and as it was without it" {
  set_time_limit(2m)
  tab = arrive()
  wait(1s)
  if each(false, true) {
    for _ in 0..2 { tab.click("Zoom in") }
  }

  wait(1s)
  reserve = reserve_at(21.5, 28.5, 1991)
  (earlier, later) = (row_painted_in(tab, 1990, 28.5), row_painted_in(tab, 2001, 28.5))
  change_in_another_tab(tab, 1, :found(reserve))
  expect land_along(tab, pixel_of(tab, 0.0, 28.5).1) != later
  expect row_painted_in(tab, 1990, 28.5) == earlier and tab.count(css(".reserve")) == 0
  tab.type("Year", "1991")
  expect squares(tab, ".reserve") == [[19, 26, 24, 31]]
  expect row_painted_in(tab, 2001, 28.5) != later
  change_in_another_tab(tab, 1, :give_up(reserve))
  expect land_along(tab, pixel_of(tab, 0.0, 28.5).1) == later and tab.count(css(".reserve")) == 0
}

test "the captions follow a reserve, before and after a reload" {
  set_time_limit(2m)
  tab = arrive()
  wait(1s)
  change_in_another_tab(tab, 1, :found(reserve_at(21.5, 28.5, 1991)))
  if each(false, true) { reload_and_begin(tab) }

  stand_at(tab, 22.5, 31.5)
  expect captions_in(tab, 2040)[0] == "Farmland"
  stand_at(tab, 22.5, 30.5)
  expect captions_in(tab, 1990)[0] == "Farmland"
  expect captions_in(tab, 1991)[0] == "Farmland, in a reserve from 1991"
  expect captions_in(tab, 1995)[0] == "Farmland, in a reserve from 1991"
  expect captions_in(tab, 1996)[0] == "Woods, growing back since 1996, in a reserve from 1991"
  stand_at(tab, 20.5, 28.5)
  for _ in 0..6 { tab.click("Zoom in") }
  wait(1s)
  expect captions_in(tab, 2001) == ["Old woods, in a reserve from 1991", "Pharaoh loud, all around"]
}

fn text_of(tab: BrowserTab, part: Str) -> Text { tab.texts(css(part)).join("") }

fn listed(tab: BrowserTab) -> List<Text> { tab.texts(css(".reserves li .link")) }

test "she sees a reserve's square and price first, and the notebook keeps it and leads back to it" {
  set_time_limit(2m)
  tab = arrive()
  stand_at(tab, 21.5, 28.5)
  plan_reserve(tab, 1991)
  expect text_of(tab, ".offer") == "The 25 plots in the dashed square, from 1991 on, cost $50."
  expect squares(tab, ".planned") == [[19, 26, 24, 31]]
  expect text_of(tab, ".fund") == "$200 left of $200" and listed(tab) == []
  tab.click("Found it")
  expect squares(tab, ".square") == [[19, 26, 24, 31]] and tab.count(css(".planned")) == 0
  expect text_of(tab, ".fund") == "$150 left of $200" and tab.is_focused("Plan a reserve")

  reload_and_begin(tab)
  open_section(tab, "Woods")
  expect text_of(tab, ".fund") == "$150 left of $200"
  tab.click("1991, near Hollis Hollow")
  wait(1s)
  expect year_shown(tab) == "1991"
  tab.click("Plan a reserve")
  expect squares(tab, ".planned") == [[19, 26, 24, 31]]
}

test "a plan that she cancels or leaves costs nothing, and goes from the map" {
  set_time_limit(2m)
  tab = arrive()
  stand_at(tab, 21.5, 28.5)
  plan_reserve(tab, 1991)
  tab.click(each("Cancel", "Plan a reserve", "Broods"))
  expect tab.count(css(".square")) == 0
  open_section(tab, "Woods")
  expect text_of(tab, ".fund") == "$200 left of $200"
}

test "with the pencil beyond the county line, there's no reserve to found" {
  set_time_limit(2m)
  tab = arrive()
  wait(1s)
  tab.click("Sketch its territory")
  open_section(tab, "Woods")
  tab.click("Plan a reserve")
  expect tab.count(css(".planned")) == 1 and tab.is_enabled("Found it")
  (x, y) = pixel_of(tab, -1.0, 30.5)
  tab.point_at(css("#map"), x, y)
  expect tab.texts(css(".readout p")) == ["Beyond the county line", "Only the wind"]
  expect text_of(tab, ".offer") == "The ring's center is beyond the county line."
  expect tab.count(css(".planned")) == 0 and tab.is_disabled("Found it")
}

test "the fund pays for a reserve once, refuses what it can't pay for, and refunds in full" {
  set_time_limit(2m)
  tab = arrive()
  tab.click("Show all")
  wait(1s)
  stand_at(tab, 0.5, 0.5)
  plan_reserve(tab, 1900)
  expect text_of(tab, ".offer") == "The 9 plots in the dashed square, from 1900 on, cost $141."
  expect squares(tab, ".planned") == [[0, 0, 3, 3]]
  tab.click("Found it")
  stand_at(tab, 0.5, 0.5)
  found_reserve(tab, 1900)
  expect text_of(tab, ".refusal") == "You already have this reserve."
  expect listed(tab).size == 1 and text_of(tab, ".fund") == "$59 left of $200"

  stand_at(tab, 20.5, 10.5)
  stand_at(tab, 40.5, 20.5)
  found_reserve(tab, 1981)
  expect text_of(tab, ".refusal") == "You can't afford it. It costs $60, and you have $59 left."
  tab.type("Year", "1982")
  expect text_of(tab, ".refusal") == ""
  tab.click("Found it")
  expect listed(tab) == ["1900, near Harlan Knob", "1982, near Ives Woods"]
  expect text_of(tab, ".fund") == "$0 left of $200"
  tab.click("Give up 1900, near Harlan Knob")
  expect tab.is_focused("Plan a reserve")
  expect listed(tab) == ["1982, near Ives Woods"] and text_of(tab, ".fund") == "$141 left of $200"

  tab.click("Another county")
  tab.click("Go there")
  expect listed(tab) == [] and text_of(tab, ".fund") == "$200 left of $200"
}

test "a tab that hasn't heard of another's reserves can't overspend, nor miss its refund" {
  set_time_limit(2m)
  tab = arrive()
  wait(1s)
  (first, second) = (reserve_at(0.5, 0.5, 1900), reserve_at(40.5, 20.5, 1982))
  stand_at(tab, 16.5, 30.5)
  plan_reserve(tab, 2040)
  for reserve in [first, second] {
    change_in_another_tab(tab, 1, :found(reserve), is_heard: false)
  }

  expect text_of(tab, ".fund") == "$200 left of $200"
  tab.click("Found it")
  expect text_of(tab, ".refusal") == "You can't afford it. It costs $1, and you have $0 left."
  expect shelf_saved(tab).notebook(1).reserves == [first, second]

  change_in_another_tab(tab, 1, :give_up(first), is_heard: false)
  tab.click("Found it")
  expect shelf_saved(tab).notebook(1).reserves == [second, reserve_at(16.5, 30.5, 2040)]
  expect text_of(tab, ".fund") == "$140 left of $200"
}

test "two open tabs share one fund" {
  set_time_limit(2m)
  (one, other) = (arrive(), arrive())
  stand_at(one, 16.5, 30.5)
  plan_reserve(one, 1930)
  stand_at(other, 21.5, 28.5)
  plan_reserve(other, 1931)
  one.click("Found it")
  other.click("Found it")
  expect text_of(other, ".refusal") == "You can't afford it. It costs $110, and you have $89 left."
  other.click("Give up 1930, near Hollis Hollow")
  expect text_of(other, ".refusal") == ""
  other.click("Found it")
  expect listed(one) == ["1931, near Hollis Hollow"] and text_of(one, ".fund") == "$90 left of $200"
}

// She doesn't walk, so they're all on one plot.
fn fill_the_list(tab: BrowserTab, years: [Int]) {
  for year in years {
    found_reserve(tab, year)
    wait(6s)  // On a phone, its toast lies over the list.
  }
}

fn give_up_button(year: Int) -> Text { "Give up {year}, near Hollis Hollow" }

fn years_kept(tab: BrowserTab) -> List<Int> {
  shelf_saved(tab).notebook(1).reserves.map(reserve => Int(reserve.year))
}

fn middle_of_target(tab: BrowserTab, target: Str) -> (F64, F64) {
  tab.focus(target)  // This scrolls it into view.
  box = tab.bounding_box(target)
  (box.x + box.width / 2.0, box.y + box.height / 2.0)
}

type Pointer = mouse | finger

// Presses a point of the window, whatever is there by now.
fn press_at(tab: BrowserTab, pointer: Pointer, x: F64, y: F64) {
  if pointer == :finger {
    tab.finger_down(css(".page"), x, y)
    tab.finger_up()
  } else {
    tab.point_at(css(".page"), x, y)
    tab.pointer_down()
    tab.pointer_up()
  }
}

test "a double click or a double tap on Give up gives up one reserve" {
  set_time_limit(2m)
  (pointer, gap) = each((Pointer.mouse, 120ms), (Pointer.mouse, 400ms), (Pointer.finger, 150ms))
  tab = if pointer == :finger { arrive_by_phone(390, 800) } else { arrive() }
  fill_the_list(tab, [2000, 1990, 2010])
  expect text_of(tab, ".fund") == "$77 left of $200"
  (x, y) = middle_of_target(tab, give_up_button(2000))
  press_at(tab, pointer, x, y)
  expect years_kept(tab) == [1990, 2010]
  wait(gap)
  press_at(tab, pointer, x, y)
  reload_and_begin(tab)
  open_section(tab, "Woods")
  expect listed(tab) == ["1990, near Hollis Hollow", "2010, near Hollis Hollow"]
  expect text_of(tab, ".fund") == "$118 left of $200"
}

test "presses on Give up a second apart each count, and so do quick ones on the year and the zoom" {
  set_time_limit(2m)
  tab = arrive()
  fill_the_list(tab, [2000, 1990, 2010])
  (x, y) = middle_of_target(tab, give_up_button(2000))
  for _ in 0..2 {
    press_at(tab, :mouse, x, y)
    wait(1s)
  }

  expect years_kept(tab) == [2010] and text_of(tab, ".fund") == "$169 left of $200"
  width = tab.bounding_box(css(".reserve")).width
  for button in ["A year later", "Zoom in"] {
    tab.click(button)
    wait(120ms)
    tab.click(button)
  }

  wait(1s)
  expect year_shown(tab) == "2012"
  expect tab.bounding_box(css(".reserve")).width.is_near(4.0 * width, 1.0)
}

const years_listed = [2000, 1990, 2010, 2030]

test "two presses in one place within half a second give up just the reserve beside the first" {
  set_time_limit(5m)
  pointer = each(Pointer.all)

  // At this size no toast comes between her finger and the list.
  tab = if pointer == :finger { arrive_by_phone(1024, 768) } else { arrive() }
  tab.set_reduced_motion(true)  // This spares it the frames of each wait.
  fill_the_list(tab, years_listed)
  saved = tab.stored(:local, "notebooks")
  for chosen in years_listed {
    for (gap, drift) in [(0ms, 0.0), (0ms, -6.0), (250ms, 6.0), (499ms, 0.0), (499ms, 6.0)] {
      (x, y) = middle_of_target(tab, give_up_button(chosen))
      press_at(tab, pointer, x, y)
      wait(gap)
      press_at(tab, pointer, x + drift, y + drift)
      expect years_kept(tab) == years_listed.filter(year => year != chosen)
      tab.store(:local, "notebooks", saved)
      wait(1s)
    }
  }
}

test "quick presses in different places each give up their own reserve" {
  set_time_limit(2m)
  tab = arrive()
  fill_the_list(tab, years_listed)
  for year in [2010, 1990] { tab.click(give_up_button(year)) }
  wait(1s)  // The reserve of 2030 is now where she last pressed.
  tab.double_click(give_up_button(2030))
  tab.press_in(give_up_button(2000), "enter")
  expect years_kept(tab) == []
}

test "a press gives up no reserve but the one that she aimed at, even if the list moves meanwhile" {
  set_time_limit(2m)
  (aimed_at, gone) = each((1990, 2000), (1990, 1990), (2000, 2010))
  is_key = each(true, false)
  tab = arrive()
  fill_the_list(tab, years_listed)
  if is_key {
    tab.focus(give_up_button(aimed_at))
  } else {
    tab.hover(give_up_button(aimed_at))
    tab.pointer_down()
  }

  change_in_another_tab(tab, 1, :give_up(reserve_at(16.5, 30.5, Year(gone))))
  if is_key { tab.press("enter") } else { tab.pointer_up() }
  for year in years_listed {
    expect years_kept(tab).has(year) or year == aimed_at or year == gone
  }
}
