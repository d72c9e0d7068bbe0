// In county 1, the Pharaoh is wanted at (16.5, 40.5) in 2014, the Tambourine at (52.5, 36.5) in
// 2031, and the Grinder at (33.5, 36.5) in 1936. The first two have always been farms, and the
// third is built on in 1921.
import test_tabs { BrowserTab, css, wait }
import ./visits {
  arrive, found_reserve, learn_every_cycle, listen_in, open_section, outcome_on, pixel_of,
  record_in, reload_and_begin, year_shown,
}

with test_tabs

fn walk_to(tab: BrowserTab, perch: Str) {
  tab.click("Walk to my {perch}")
  wait(1s)
}

const too_young = "the plot and the year are right, but the woods haven't stood long enough."

test "a petition arrives with its brood's cycle, and its plot is marked" {
  set_time_limit(2m)
  tab = arrive()
  wait(1s)
  tab.click("13 years")
  open_section(tab, "Woods")
  expect tab.count(css("#petitions li")) == 0 and tab.count(css(".petition")) == 0
  expect tab.has_text(css(".to-come"), "3 petitions are still to come.")
  listen_in(tab, 1975)
  expect tab.texts(css("#petitions blockquote"))
    == ["“Let me hear the Pharaoh from my porch in the 2010s.” Hattie Boone, beekeeper"]
  expect tab.texts(css(".recorder small")) == ["Only the plot under the ring's center is recorded."]
  expect tab.has_text(css(".to-come"), "2 petitions are still to come.")
  wait(5s)
  expect tab.is_visible("A petition asks for the Pharaoh. It's under Woods.")

  walk_to(tab, "porch")
  expect year_shown(tab) == "1975" and tab.texts(css(".plea")) == ["Pharaoh, 2010s"]
  (map, mark) = (tab.bounding_box(css("#map")), tab.bounding_box(css(".petition")))
  ((left, top), (right, _)) = (pixel_of(tab, 16.0, 40.0), pixel_of(tab, 17.0, 40.0))
  expect mark.x.is_near(map.x + left, 1.0) and mark.y.is_near(map.y + top, 1.0)
  expect mark.width.is_near(right - left, 1.0)
  expect ((left + right) / 2.0).is_near(map.width / 2.0, 1.0)
}

test "each miss is explained, and a reserve that's early enough lets her grant a petition" {
  set_time_limit(2m)
  tab = arrive()
  learn_every_cycle(tab, 1)
  open_section(tab, "Woods")
  expect record_in(tab, "petition-pharaoh", 2001)
    == "Take 1: wrong plot. Put the ring's center on the one that's marked."
  expect record_in(tab, "petition-pharaoh", 2014).starts_with("Take 2: wrong plot.")
  expect record_in(tab, "petition-pharaoh", 2014).starts_with("Take 2:")
  walk_to(tab, "porch")
  found_reserve(tab, 1996)
  expect record_in(tab, "petition-pharaoh", 2027)
    == "Take 3: the plot is right, but 2027 is the wrong year."
  expect record_in(tab, "petition-pharaoh", 2014) == "Granted in 2014, on take 4."
  expect tab.is_visible("The petition for the Pharaoh is granted!")
  expect outcome_on(tab, "petition-grinder") == ""
    and tab.texts(css(".fund")) == ["$155 left of $200"]

  reload_and_begin(tab)
  open_section(tab, "Woods")
  tab.click("Listen again")
  wait(1s)
  expect year_shown(tab) == "2014" and tab.texts(css(".heard b")) == ["Pharaoh"]
  expect tab.texts(css(".plea")) == ["♫ Pharaoh, 2010s", "Tambourine, 2030s", "Grinder, 1930s"]
}

test "a miss is put down to the plot, the year and then the woods, until a reserve is in time" {
  set_time_limit(2m)
  tab = arrive()
  wait(1s)
  tab.click("13 years")
  listen_in(tab, 1975)
  open_section(tab, "Woods")
  expect record_in(tab, "petition-pharaoh", 1962)
    == "Take 1: wrong plot. Put the ring's center on the one that's marked."
  walk_to(tab, "porch")
  expect record_in(tab, "petition-pharaoh", 2001)
    == "Take 2: the plot is right, but 2001 is the wrong year."
  expect record_in(tab, "petition-pharaoh", 2014) == "Take 3: {too_young}"

  found_reserve(tab, 1997)
  expect outcome_on(tab, "petition-pharaoh") == "Take 3: {too_young}"
  expect tab.texts(css(".fund")) == ["$156 left of $200"]
  found_reserve(tab, 1996)
  expect outcome_on(tab, "petition-pharaoh") == "Granted in 2014, on take 3."
  expect tab.texts(css(".fund")) == ["$111 left of $200"]
}

test "takes that missed grant all three once the reserves are founded, but not a year too late" {
  set_time_limit(2m)
  tab = arrive()
  learn_every_cycle(tab, 1)
  open_section(tab, "Woods")
  for (card, perch, year, deadline) in [
    ("petition-pharaoh", "porch", 2014, 1996),
    ("petition-tambourine", "window", 2031, 2013),
    ("petition-grinder", "back step", 1936, 1920),
  ] {
    walk_to(tab, perch)
    expect record_in(tab, card, year) == "Take 1: {too_young}"
    found_reserve(tab, deadline)
    expect outcome_on(tab, card) == "Granted in {year}, on take 1."
  }

  expect tab.texts(css(".fund")) == ["$6 left of $200"]
  tab.click("Give up 1920, near Dunmore Grove")
  found_reserve(tab, 1921)
  expect tab.texts(css(".outcome"))
    == ["Granted in 2014, on take 1.", "Granted in 2031, on take 1.", "Take 1: {too_young}"]
}
