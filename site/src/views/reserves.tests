import test_tabs { BrowserTab, TestColor, css, wait }
import ../rules/samples { reserve_at }
import ./visits { arrive, change_in_another_tab, land_along, pixel_of, stand_at }

with test_tabs

fn captions_in(tab: BrowserTab, year: Int) -> List<Text> {
  tab.type("Year", "{year}")
  tab.texts(css(".readout p"))
}

// The west, north, east and south edges of the squares that are drawn, in plots.
fn squares(tab: BrowserTab, kind: Str) -> List<List<Int>> {
  ((left, top), (next, _)) = (pixel_of(tab, 0.0, 0.0), pixel_of(tab, 1.0, 0.0))
  tab.bounding_boxes(css(kind)).map(box => {
    edges = [box.x - left, box.y - top, box.x + box.width - left, box.y + box.height - top]
    edges.map(pixels => (pixels / (next - left)).round().to_int() else never)
  })
}

fn row_painted_in(tab: BrowserTab, year: Int, y: F64) -> List<TestColor> {
  tab.type("Year", "{year}")
  land_along(tab, pixel_of(tab, 0.0, y).1)
}

test "the map is painted and outlined for a reserve from its year on, and as it was without it" {
  set_time_limit(2m)
  tab = arrive()
  wait(1s)
  if each(false, true) {
    for _ in 0..2 { tab.click("Zoom in") }
  }

  wait(1s)
  reserve = reserve_at(21.5, 28.5, 1991)
  (earlier, later) = (row_painted_in(tab, 1990, 28.5), row_painted_in(tab, 2001, 28.5))
  change_in_another_tab(tab, 1, :found(reserve))
  expect land_along(tab, pixel_of(tab, 0.0, 28.5).1) != later
  expect row_painted_in(tab, 1990, 28.5) == earlier and tab.count(css(".reserve")) == 0
  tab.type("Year", "1991")
  expect squares(tab, ".reserve") == [[19, 26, 24, 31]]
  expect row_painted_in(tab, 2001, 28.5) != later
  change_in_another_tab(tab, 1, :give_up(reserve))
  expect land_along(tab, pixel_of(tab, 0.0, 28.5).1) == later and tab.count(css(".reserve")) == 0
}

test "the captions follow a reserve, before and after a reload" {
  set_time_limit(2m)
  tab = arrive()
  wait(1s)
  change_in_another_tab(tab, 1, :found(reserve_at(21.5, 28.5, 1991)))
  if each(false, true) {
    tab.reload()
    tab.click("Play without sound")
  }

  stand_at(tab, 22.5, 31.5)
  expect captions_in(tab, 2040)[0] == "Farmland"
  stand_at(tab, 22.5, 30.5)
  expect captions_in(tab, 1990)[0] == "Farmland"
  expect captions_in(tab, 1991)[0] == "Farmland, in a reserve from 1991"
  expect captions_in(tab, 1995)[0] == "Farmland, in a reserve from 1991"
  expect captions_in(tab, 1996)[0] == "Woods, growing back since 1996, in a reserve from 1991"
  stand_at(tab, 20.5, 28.5)
  for _ in 0..6 { tab.click("Zoom in") }
  wait(1s)
  expect captions_in(tab, 2001) == ["Old woods, in a reserve from 1991", "Pharaoh loud, all around"]
}
