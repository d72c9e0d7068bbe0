import test_tabs { BrowserTab, TestColor, css, wait }
import ./visits { arrive, land_along, pixel_of }

with test_tabs

// How far a place's name has to go to reach the middle of the map, in whole pixels.
fn offset_of(tab: BrowserTab, name: Str) -> Int {
  (map, label) = (tab.bounding_box(css("#map")), tab.bounding_box(css(".place", text: name)))
  (map.x + map.width / 2.0 - label.x - label.width / 2.0).round().to_int() else never
}

test "the map follows a drag, and stays put once the pointer is up" {
  tab = arrive()
  expect offset_of(tab, "Hollis Hollow") == 0
  tab.point_at(css("#map"), 300.0, 300.0)
  tab.pointer_down()
  tab.point_at(css("#map"), 420.0, 300.0)
  tab.pointer_up()
  tab.point_at(css("#map"), 500.0, 300.0)
  expect offset_of(tab, "Hollis Hollow") == -120
}

test "a click walks to the ground that was clicked" {
  tab = arrive()
  map = tab.bounding_box(css("#map"))
  tab.point_at(css("#map"), map.width / 2.0 + 150.0, 200.0)
  tab.pointer_down()
  tab.pointer_up()
  wait(1s)
  expect offset_of(tab, "Hollis Hollow") == 150
}

test "the valley is painted as woods before the dam, and as water after it" {
  tab = arrive()
  tab.click("Show all")
  wait(1s)
  tab.type("Year", "1990")
  (map, name) = (tab.bounding_box(css("#map")), tab.bounding_box(css(".place", text: "Lake Sayre")))
  (x, y) = (name.x + name.width / 2.0 - map.x - 25.0, name.y + 30.0 - map.y)
  expect tab.color_at(css("#land"), x, y) == TestColor { r: 0x3f, g: 0x74, b: 0x85, a: 255 }
  tab.type("Year", "1900")
  woods = tab.color_at(css("#land"), x, y)
  expect woods.g > woods.b and woods.g > woods.r
}

test "the arrow keys walk, and plus zooms in" {
  tab = arrive()
  tab.press_in(css("#map"), "right")
  step = offset_of(tab, "Hollis Hollow")
  tab.press("+")
  expect step > 0 and offset_of(tab, "Hollis Hollow") > step
}

test "zooming in while she's still walking doesn't stop her short" {
  tab = arrive()
  tab.click(css("button", text: "Judd Ridge"))
  tab.click("Zoom in")
  wait(1s)
  expect offset_of(tab, "Judd Ridge") == 0
}

test "with reduced motion, she arrives at once" {
  tab = arrive()
  tab.set_reduced_motion(true)
  tab.click(css("button", text: "Judd Ridge"))
  expect offset_of(tab, "Judd Ridge") == 0
}

test "the land in a year looks the same, whichever years she came through" {
  set_time_limit(2m)
  tab = arrive()
  (_, young_woods) = pixel_of(tab, 12.0, 23.0)
  at_first = land_along(tab, young_woods)
  tab.type("Year", "1900")
  expect land_along(tab, young_woods) != at_first
  tab.type("Year", "2040")
  tab.type("Year", "1962")
  expect land_along(tab, young_woods) == at_first
}
