import test_tabs { css, wait }
import ./visits { arrive, pixel_of, stand_at }

with test_tabs

test "the captions follow the year and the place" {
  tab = arrive()
  expect tab.texts(css(".readout p")) == ["Old woods", "Pharaoh loud, all around"]
  tab.click("A year earlier")
  expect tab.texts(css(".heard")) == ["Only the wind"]
  tab.click("A year later")
  stand_at(tab, 26.8, 30.5)
  expect tab.texts(css(".heard")) == ["Pharaoh faint, to the west"]
}

test "the key 0 shows the whole county, where the ground's caption tells each plot's history" {
  set_time_limit(2m)
  tab = arrive()
  tab.press_in(css("#map"), "0")
  wait(1s)
  map = tab.bounding_box(css("#map"))
  for (x, y) in [pixel_of(tab, 0.0, 0.0), pixel_of(tab, 64.0, 44.0)] {
    expect 0.0 < x < map.width and 0.0 < y < map.height
  }

  for (x, y, year, caption) in [
    (33.5, 10.5, 1963, "Old woods"),
    (33.5, 10.5, 1964, "Under water since 1964"),
    (34.5, 10.5, 1964, "The river"),
    (37.5, 30.5, 1968, "Old woods"),
    (37.5, 30.5, 1969, "Streets since 1969"),
    (51.5, 9.5, 1988, "Stumps since 1988"),
    (51.5, 9.5, 1996, "Woods, growing back since 1996"),
  ] {
    stand_at(tab, x, y)
    tab.type("Year", "{year}")
    expect tab.texts(css(".ground")) == [caption]
  }
}
