// These read the song back from the canvas, where the Pharaoh is the only thing that's amber.
import test_tabs { BrowserTab, css, wait }
import ./visits { arrive, pixel_of, stand_at }

with test_tabs

// Whether anything amber is on a line of pixels that runs down from a point.
fn has_amber(tab: BrowserTab, x: F64, y: F64, length: Int) -> Bool {
  for down in 0..length by 2 {
    color = tab.color_at(css("#song"), x, y + F64(down))
    if color.a > 100 and color.r > 200 and color.b < 130 { return true }
  }

  false
}

// The ring's radius is 5.08 plots at first, so this looks just outside it.
fn bristles_beside(tab: BrowserTab, x: F64) -> Bool {
  (left, top) = pixel_of(tab, x, 30.2)
  has_amber(tab, left, top, 16)
}

fn is_ring_at(tab: BrowserTab, x: F64, y: F64) -> Bool {
  (left, top) = pixel_of(tab, x, y)
  tab.color_at(css("#song"), left, top).a > 0
}

test "the ring bristles on the side that the chorus is on, and not at all in a silent year" {
  set_time_limit(2m)
  tab = arrive()
  stand_at(tab, 26.8, 30.5)
  expect bristles_beside(tab, 26.8 - 5.4) and not bristles_beside(tab, 26.8 + 5.4)
  tab.click("A year earlier")
  expect not bristles_beside(tab, 26.8 - 5.4)
}

// The Drover's nearest plot is due north of her here, with its edge at 22.
test "a brood is heard once the ring that's drawn has touched its ground" {
  set_time_limit(2m)
  tab = arrive()
  tab.type("Year", "1939")
  stand_at(tab, 25.5, 27.3)
  expect [22.0, 22.22, 22.44].map(y => is_ring_at(tab, 25.5, y)) == [false, true, false]
  expect tab.texts(css(".heard")) == ["Only the wind"]
  stand_at(tab, 25.5, 26.9)
  expect tab.texts(css(".heard")) == ["Drover faint, to the north"]
}

test "nothing gives a brood away inside the ring until she zooms in" {
  set_time_limit(2m)
  tab = arrive()
  (x, y) = pixel_of(tab, 16.5, 30.5)
  expect not has_amber(tab, x + 30.0, y - 80.0, 160)
  for _ in 0..3 { tab.click("Zoom in") }
  wait(1s)
  expect [-60.0, -30.0, 30.0, 60.0].any(east => has_amber(tab, x + east, y - 80.0, 160))
}

test "a charted brood sparkles beyond her earshot, in its own years" {
  set_time_limit(2m)
  tab = arrive()
  wait(1s)
  (x, y) = pixel_of(tab, 8.5, 28.0)
  expect not has_amber(tab, x + 6.0, y, 120)
  saved = tab.stored(:local, "notebooks") else never
  tab.store(:local, "notebooks", saved.replace(`"is_charted":false`, `"is_charted":true`))
  expect [6.0, -6.0, 0.0].any(east => has_amber(tab, x + east, y, 120))
  tab.click("A year earlier")
  expect not [6.0, -6.0, 0.0].any(east => has_amber(tab, x + east, y, 120))
}
