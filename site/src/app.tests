import test_tabs { css, open_blank_tab, wait }
import ./views/visits { arrive }

with test_tabs

test "the map, the dial and the notebook all fit on a small screen" {
  set_time_limit(2m)
  (width, height) = each((360, 700), (820, 390), (768, 1024))
  tab = open_blank_tab()
  tab.add_touch_screen()
  tab.resize(width, height)
  tab.visit("/")
  tab.set_frame_rate(4)
  tab.tap("Play without sound")
  wait(7s)
  tab.tap("Sketch its territory")
  expect not tab.overflows_horizontally(css("html, .notebook, .dial, .toolbar"))
  for part in ["#map", ".dial", ".notebook", ".toolbar"] {
    box = tab.bounding_box(css(part))
    expect box.x + box.width <= F64(width) + 0.5 and box.y + box.height <= F64(height) + 0.5
  }

  expect tab.bounding_box(css("#map")).height > 250.0
}

test "no clicks or keys at random make the page panic" {
  set_time_limit(5m)
  tab = arrive()
  wait(1s)
  tab.run_random_steps(60)
}
