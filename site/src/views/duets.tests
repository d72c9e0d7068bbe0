import test_tabs { BrowserTab, css, wait }
import ../rules/duet { Pair }
import ../rules/requests { Recording }
import ./visits { arrive, change_in_another_tab, listen_in, pixel_of, stand_at, year_shown }

with test_tabs

// The Pharaoh is due every 13 years from 1910, and the Grinder every 17 from 1902, so they share
// only 1936. Both live on the plot at (24, 27).
fn learn_two_cycles() -> BrowserTab {
  tab = arrive()
  wait(1s)
  tab.click("13 years")
  listen_in(tab, 1975)
  stand_at(tab, 33.5, 24.5)
  listen_in(tab, 1970)
  tab.click("17 years")
  listen_in(tab, 1987)
  tab
}

fn record_in(tab: BrowserTab, year: Int) -> Text {
  tab.type("Year", "{year}")
  tab.click("Record here in {year}")
  tab.texts(css(".outcome")).join("")
}

test "there are no letters at first, and the notebook says what brings one" {
  tab = arrive()
  tab.click("Duets")
  expect tab.count(css(".letters li")) == 0
  expect tab.has_text(css(".to-come"), "4 letters are still to come.")
}

test "a letter comes, each miss is explained, and the right place and year answer it" {
  set_time_limit(2m)
  tab = learn_two_cycles()
  expect tab.is_visible("A letter asks for the Pharaoh and the Grinder together.")
  tab.click(css("[role=tab]", showing: "Duets"))
  expect tab.texts(css(".letters h2")) == ["Pharaoh & Grinder"]
  expect record_in(tab, 1962)
    == "Take 1: neither was singing there in 1962. Look on the dial for a year when both are due."
  expect record_in(tab, 1936)
    == "Take 2: only the Grinder was singing there in 1936. The year is right, so put the ring's center on woods that they share."
  expect record_in(tab, 1936).starts_with("Take 2:")
  stand_at(tab, 24.5, 27.5)
  expect record_in(tab, 1949).starts_with("Take 3: only the Pharaoh")
  expect record_in(tab, 1936) == "Recorded in 1936, on take 4."
  expect tab.texts(css(".pin")) == ["♫ 1936"]
  wait(1s)
  (pin, (x, y)) = (tab.bounding_box(css(".pin")), pixel_of(tab, 24.5, 27.5))
  expect (pin.x + pin.width / 2.0).is_near(x, 2.0) and (pin.y - 9.6).is_near(y, 2.0)

  tab.reload()
  tab.click("Play without sound")
  tab.click("Duets")
  tab.click("Listen again")
  wait(1s)
  expect year_shown(tab) == "1936" and tab.texts(css(".heard b")) == ["Pharaoh", "Grinder"]
}

test "a recording is made at the ring's center, even when that's under the pencil" {
  set_time_limit(2m)
  tab = learn_two_cycles()
  tab.click("Sketch its territory")
  tab.type("Year", "1936")
  tab.click(css("[role=tab]", showing: "Duets"))
  (x, y) = pixel_of(tab, 24.5, 27.5)
  tab.focus("Record here in 1936")
  tab.point_at(css("#map"), x, y)
  expect tab.texts(css(".heard b")) == ["Pharaoh", "Grinder"]
  tab.press("enter")
  expect tab.texts(css(".outcome")) == ["Recorded in 1936, on take 1."]
}

test "a miss isn't counted against a duet that another tab has just recorded" {
  set_time_limit(2m)
  tab = learn_two_cycles()
  tab.click(css("[role=tab]", showing: "Duets"))
  pair = Pair { first: :pharaoh, second: :grinder }
  change_in_another_tab(
    tab,
    1,
    :record(Recording { pair, spot: 27 * 64 + 24, year: 1936 }),
    is_heard: false,
  )
  expect record_in(tab, 1962) == "Recorded in 1936, on take 1."
}
