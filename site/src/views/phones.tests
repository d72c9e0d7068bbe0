// That the dial, the sound switch and the sketching tools can be used on a small screen.
import test_tabs { BoundingBox, BrowserTab, css, wait }
import ../rules/land { every_spot }
import ../state/audio { Audio }
import ../state/fake_audio { FakeAudio }
import ./visits {
  arrive, arrive_by_phone, change_in_another_tab, is_switch_on, learn_every_cycle, open_section,
  shelf_saved,
}

with test_tabs, Audio = FakeAudio {}

fn is_inside(box: BoundingBox, outer: BoundingBox) -> Bool {
  outer.x - 0.5 <= box.x
    and outer.y - 0.5 <= box.y
    and box.x + box.width <= outer.x + outer.width + 0.5
    and box.y + box.height <= outer.y + outer.height + 0.5
}

// The panel is in the window and clear of the notebook, and all its parts are in it and apart.
fn expect_whole(tab: BrowserTab, panel: Str, parts: Str) {
  outer = tab.bounding_box(css(panel))
  expect is_inside(outer, tab.bounding_box(css(".page")))
  expect not outer.overlaps(tab.bounding_box(css(".notebook")))
  boxes = tab.bounding_boxes(css("{panel} :is({parts})"))
  for i, box in boxes {
    expect is_inside(box, outer) and box.width >= 24.0
    expect not boxes[..i].any(other => other.overlaps(box))
  }

  expect not tab.overflows_horizontally(css("{panel} :is({parts})"))
}

fn expect_a_whole_dial(tab: BrowserTab) {
  expect_whole(tab, ".dial", "button, small, .knob, .volume input")
  years = tab.bounding_boxes(css(".decade"))
  expect years.size >= 4 and years.all(year => is_inside(year, tab.bounding_box(css(".dial"))))
  for i in 1..years.size {
    expect years[i].x >= years[i - 1].x + years[i - 1].width + 4.0
  }
}

fn expect_room_to_sketch(tab: BrowserTab) {
  expect_whole(tab, ".toolbar", "button, p")
  (map, tools) = (tab.bounding_box(css("#map")), tab.bounding_box(css(".toolbar")))

  // The band is across the whole map, with the ring's center in its middle.
  band = BoundingBox { ..map, y: map.y + map.height / 2.0 - 60.0, height: 120.0 }
  expect is_inside(band, map) and not tools.overlaps(band)
  expect [css(".dial"), "Zoom in"].all(other => not tools.overlaps(tab.bounding_box(other)))
}

test "the map, the dial and the notebook all fit on a small screen" {
  set_time_limit(2m)
  (width, height) = each((360, 700), (820, 390), (768, 1024))
  tab = arrive_by_phone(width, height, wants_sound: false)
  wait(7s)
  tab.tap("Sketch its territory")
  expect not tab.overflows_horizontally(css("html, .notebook, .dial, .toolbar"))
  for part in ["#map", ".dial", ".notebook", ".toolbar"] {
    box = tab.bounding_box(css(part))
    expect box.x + box.width <= F64(width) + 0.5 and box.y + box.height <= F64(height) + 0.5
  }

  expect tab.bounding_box(css("#map")).height > 250.0
}

test "on a phone held sideways, the dial is whole and the sound can be switched off" {
  set_time_limit(2m)
  (width, height) = each((640, 360), (640, 280), (667, 375), (568, 280))
  tab = arrive_by_phone(width, height)
  expect_a_whole_dial(tab)
  expect is_switch_on(tab)
  tab.tap("Sound")
  expect tab.attribute("Sound", "aria-pressed") == "false"
}

test "on a small phone she can see and shade the ring's center, and read Check's advice" {
  set_time_limit(2m)
  (width, height) =
    each((640, 360), (640, 280), (667, 375), (568, 280), (844, 300), (360, 640), (320, 568))
  tab = arrive_by_phone(width, height)
  wait(1s)
  tab.press_in("Sketch its territory", "enter")  // The new voice's toast may lie over it.
  expect_room_to_sketch(tab)
  tab.tap(css("#map"))
  expect shelf_saved(tab).notebook(1).entry(:pharaoh).sketch.has(30 * 64 + 16)
  tab.tap("Check")
  expect tab.has_text(css(".toolbar p"), "There's enough still to be found in 1962.")
  expect_room_to_sketch(tab)
  expect not tab.bounding_box(css(".toast")).overlaps(tab.bounding_box(css(".toolbar")))
  tab.tap("Done")
  expect tab.count(css(".toolbar")) == 0
}

test "the tools keep their advice, their tool and their Undo as they leave the map and come back" {
  set_time_limit(2m)
  tab = arrive_by_phone(1024, 768)
  wait(1s)
  for target in ["Sketch its territory", css("#map"), "Check", "Eraser"] { tab.tap(target) }
  for (width, height, is_on_map) in [
    (1024, 768, true),
    (568, 280, false),
    (320, 568, false),
    (1024, 768, true),
  ] {
    tab.resize(width, height)
    expect tab.count(css(".toolbar")) == 1
    expect tab.bounding_box(css(".toolbar")).overlaps(tab.bounding_box(css("#map"))) == is_on_map
    expect tab.texts(css(".toolbar p"))
      == ["You have 2% of its ground, and need 70%. There's enough still to be found in 1962."]
    expect tab.attribute("Eraser", "aria-pressed") == "true" and tab.is_enabled("Undo")
  }

  tab.tap("Undo")
  expect tab.is_disabled("Check")
}

// A layout is tightest just past a size at which it changes, so most of these are one over a rem.
const widths = [320, 353, 390, 481, 545, 568, 625, 689, 769, 833, 849, 961, 1057, 1153]
const heights = [280, 375, 513, 568, 577, 849]

test "from the least sizes up, everything is whole and she has room, with the longest advice" {
  set_time_limit(5m)
  (has_touch, has_sound) = each((true, true), (true, false), (false, true))
  if not has_sound { Audio.open.answer_next(false) }
  tab = if has_touch { arrive_by_phone(1280, 800) } else { arrive() }
  tab.set_reduced_motion(true)
  wait(7s)
  tab.click("Sketch its territory")
  change_in_another_tab(tab, 1, :shade(:pharaoh, every_spot()[..200]))
  tab.click("A year earlier")
  tab.click("Check")
  expect tab.has_text(css(".toolbar p"), "listen in its other years. But 100% of your sketch")
  for width in widths {
    for height in heights {
      if width < 568 and height < 568 { continue }
      tab.resize(width, height)
      expect_room_to_sketch(tab)
      expect_a_whole_dial(tab)
      expect tab.bounding_box(css(".notebook")).height >= 44.0
      expect not tab.overflows_horizontally(css("html, .notebook"))
    }
  }
}

test "the narrowest notebook has room for its tabs and its letters" {
  set_time_limit(2m)
  tab = arrive_by_phone(568, 280)
  learn_every_cycle(tab, 1)
  for section in ["Broods", "Duets", "Woods"] {
    open_section(tab, section)
    expect not tab.overflows_horizontally(css(".notebook, [role=tablist]"))
  }

  expect tab.is_visible("4 to record")
}
