import test_tabs { BrowserTab, css, wait }
import ./visits { arrive, year_shown }

with test_tabs

fn open_in(year: Str) -> BrowserTab {
  tab = arrive()
  tab.type("Year", year)
  tab
}

// Moves the pointer to a place on the dial's rim, given as on a clock's face.
fn point_at_hour(tab: BrowserTab, hour: F64) {
  radius = tab.bounding_box(css(".knob")).width / 2.0
  angle = (hour * 30.0).to_radians()
  tab.point_at(
    css(".knob"),
    radius + 0.8 * radius * angle.sin(),
    radius - 0.8 * radius * angle.cos(),
  )
}

test "a quarter turn is six years, either way and right round the dial" {
  tab = open_in("1950")
  point_at_hour(tab, 12.0)
  tab.pointer_down()
  for hour in [3.0, 6.0, 10.0, 12.0, 3.0] { point_at_hour(tab, hour) }
  expect year_shown(tab) == "1980"
  point_at_hour(tab, 12.0)
  expect year_shown(tab) == "1974"
  tab.pointer_up()
  point_at_hour(tab, 3.0)
  expect year_shown(tab) == "1974" and tab.value("Year") == "1974"
}

test "the dial stops at its end, and comes straight back" {
  tab = open_in("2038")
  point_at_hour(tab, 12.0)
  tab.pointer_down()
  point_at_hour(tab, 3.0)
  expect year_shown(tab) == "2040" and tab.is_disabled("A year later")
  point_at_hour(tab, 2.0)
  expect year_shown(tab) == "2038"
}

test "a click on the scale goes to the year that's printed there" {
  tab = open_in("1950")
  (label, slider) = (tab.bounding_box(css(".decade", text: "2030")), tab.bounding_box("Year"))
  tab.point_at("Year", label.x + label.width / 2.0 - slider.x, 10.0)
  tab.pointer_down()
  tab.pointer_up()
  expect year_shown(tab) == "2030"
}

test "the years run until she takes hold of the dial, or it reaches the end" {
  set_time_limit(2m)
  tab = open_in("2030")
  tab.click("Let the years run")
  wait(3.1s)
  expect year_shown(tab) == "2033"
  tab.click("A year earlier")
  wait(3s)
  expect year_shown(tab) == "2032"
  tab.click("Let the years run")
  wait(10s)
  expect year_shown(tab) == "2040"
  tab.click("Let the years run")
  expect year_shown(tab) == "1900"
}

test "the land changes with the years" {
  tab = open_in("1900")
  expect not tab.is_visible("Lake Sayre")
  tab.type("Year", "1990")
  expect tab.is_visible("Lake Sayre")
}
