import test_tabs { BrowserTab, css, wait }
import ./visits { arrive, learn_every_cycle, listen_in }

with test_tabs

// The years that some marks are over, read off the scale by two labels that are always printed.
fn years_marked(tab: BrowserTab, marks: Str) -> List<Int> {
  labels = ["1900", "2020"]
    .map(year => tab.bounding_box(css(".decade", text: year)))
    .map(box => box.x + box.width / 2.0)
  tab.bounding_boxes(css(marks)).map(box => {
    share = (box.x + box.width / 2.0 - labels[0]) / (labels[1] - labels[0])
    1900 + ((share * 120.0).round().to_int() else never)
  })
}

test "the dial marks the years that she has heard, and those that her guess predicts" {
  tab = arrive()
  wait(1s)
  expect years_marked(tab, ".noted") == [1962] and tab.count(css(".expected")) == 0
  tab.click("17 years")
  expect years_marked(tab, ".expected") == [1911, 1928, 1945, 1979, 1996, 2013, 2030]
  tab.click("13 years")
  listen_in(tab, 2040)
  expect years_marked(tab, "#lane-pharaoh .noted") == [1962, 2040]
  expect years_marked(tab, ".lane-sure .expected")
    == [1910, 1923, 1936, 1949, 1975, 1988, 2001, 2014, 2027]
  expect years_marked(tab, ".cursor") == [2040]
}

test "on a phone, each lane has its brood's name, clear of the knob, the marks and the other names" {
  set_time_limit(2m)
  (width, height) = each((320, 640), (360, 700), (568, 280), (820, 390))
  tab = arrive()
  tab.resize(width, height)
  learn_every_cycle(tab, 1)
  expect tab.texts(css(".lane .name"))
    == ["Pharaoh", "Tambourine", "Drover", "Vesper", "Grinder", "Kettle"]
  (knob, lanes) = (tab.bounding_box(css(".knob")), tab.bounding_boxes(css(".lane")))
  for i, name in tab.bounding_boxes(css(".lane .name")) {
    expect name.width > 20.0 and name.height >= 10.0
    expect knob.x + knob.width <= name.x and name.x + name.width <= lanes[i].x - 4.0
    expect name.y.is_near(lanes[i].y, 0.5) and name.height <= lanes[i].height
  }

  expect years_marked(tab, "#lane-drover .noted") == [1900, 1913]
}
