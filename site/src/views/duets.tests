import test_tabs { BrowserTab, css, wait }
import ../rules/duet { Pair }
import ../rules/samples { reserve_at }
import ../rules/takes { Take }
import ./visits {
  arrive, change_in_another_tab, found_reserve, learn_every_cycle, listen_in, open_section,
  pixel_of, record_in, reload_and_begin, shelf_saved, stand_at, year_shown,
}

with test_tabs

// The Pharaoh is due every 13 years from 1910, and the Grinder every 17 from 1902, so they share
// only 1936. Both live on the plot at (24, 27).
fn learn_two_cycles() -> BrowserTab {
  tab = arrive()
  wait(1s)
  tab.click("13 years")
  listen_in(tab, 1975)
  stand_at(tab, 33.5, 24.5)
  listen_in(tab, 1970)
  tab.click("17 years")
  listen_in(tab, 1987)
  tab
}

const their_letter = "duet-pharaoh-grinder"

test "there are no letters at first, and the notebook says what brings one" {
  tab = arrive()
  open_section(tab, "Duets")
  expect tab.count(css(".letters li")) == 0
  expect tab.has_text(css(".to-come"), "4 letters are still to come.")
}

test "a letter comes, each miss is explained, and the right place and year answer it" {
  set_time_limit(2m)
  tab = learn_two_cycles()
  expect tab.is_visible("A letter asks for the Pharaoh and the Grinder together.")
  open_section(tab, "Duets")
  expect tab.texts(css(".letters h2")) == ["Pharaoh & Grinder"]
  expect tab.texts(css(".recorder small")) == ["Only the plot under the ring's center is recorded."]
  expect record_in(tab, their_letter, 1962)
    == "Take 1: neither was singing there in 1962. Look on the dial for a year when both are due."
  expect record_in(tab, their_letter, 1936)
    == "Take 2: only the Grinder was singing there in 1936. The year is right, so put the ring's center on woods that they share."
  expect record_in(tab, their_letter, 1936).starts_with("Take 2:")
  stand_at(tab, 24.5, 27.5)
  expect record_in(tab, their_letter, 1949).starts_with("Take 3: only the Pharaoh")
  expect record_in(tab, their_letter, 1936) == "Recorded in 1936, on take 4."
  expect tab.texts(css(".pin")) == ["♫ 1936"]
  wait(1s)
  (pin, (x, y)) = (tab.bounding_box(css(".pin")), pixel_of(tab, 24.5, 27.5))
  expect (pin.x + pin.width / 2.0).is_near(x, 2.0) and (pin.y - 9.6).is_near(y, 2.0)

  reload_and_begin(tab)
  open_section(tab, "Duets")
  tab.click("Listen again")
  wait(1s)
  expect year_shown(tab) == "1936" and tab.texts(css(".heard b")) == ["Pharaoh", "Grinder"]
}

test "a recording is made at the ring's center, even when that's under the pencil" {
  set_time_limit(2m)
  tab = learn_two_cycles()
  tab.click("Sketch its territory")
  tab.type("Year", "1936")
  open_section(tab, "Duets")
  (x, y) = pixel_of(tab, 24.5, 27.5)
  tab.focus("Record here in 1936")
  tab.point_at(css("#map"), x, y)
  expect tab.texts(css(".heard b")) == ["Pharaoh", "Grinder"]
  tab.press("enter")
  expect tab.texts(css(".outcome")) == ["Recorded in 1936, on take 1."]
}

test "a miss isn't counted against a duet that another tab has just recorded" {
  set_time_limit(2m)
  tab = learn_two_cycles()
  open_section(tab, "Duets")
  pair = Pair { first: :pharaoh, second: :grinder }
  change_in_another_tab(
    tab,
    1,
    :record(:letter(pair), Take { spot: 27 * 64 + 24, year: 1936 }),
    is_heard: false,
  )
  expect record_in(tab, their_letter, 1962) == "Recorded in 1936, on take 1."
}

test "a take that missed answers its letter for as long as she keeps a reserve" {
  set_time_limit(2m)
  tab = learn_two_cycles()
  stand_at(tab, 24.5, 32.5)
  open_section(tab, "Duets")
  miss = record_in(tab, their_letter, 1936)
  expect miss.starts_with("Take 1: neither was singing there in 1936. The year is right")
  stand_at(tab, 24.5, 32.5)
  found_reserve(tab, 1932)
  expect tab.texts(css(".fund")) == ["$91 left of $200"]
  open_section(tab, "Duets")
  expect tab.texts(css(".outcome")) == ["Recorded in 1936, on take 1."]
  expect tab.texts(css(".pin")) == ["♫ 1936"] and tab.is_visible("1 of 4 duets")

  open_section(tab, "Woods")
  tab.click("Give up 1932, near Hollis Hollow")
  open_section(tab, "Duets")
  expect tab.texts(css(".outcome")) == [miss]
  expect tab.count(css(".pin")) == 0 and tab.is_visible("0 of 4 duets")
}

test "two broods that meet only in a reserve are a duet, for as long as she keeps it" {
  set_time_limit(2m)
  tab = arrive("/?county=51")
  learn_every_cycle(tab, 51)
  open_section(tab, "Duets")
  letters = tab.texts(css(".letters blockquote"))
  change_in_another_tab(tab, 51, :found(reserve_at(26.5, 22.5, 2004)))
  expect tab.texts(css(".letters blockquote")) == letters and tab.is_visible("0 of 4 duets")

  open_section(tab, "Woods")
  tab.click("2004, near Fenn Ridge")
  wait(1s)
  tab.click("A year earlier")
  tab.click("Plan a reserve")
  tab.click("Found it")
  expect shelf_saved(tab).notebook(51).reserves.last() == reserve_at(26.5, 22.5, 2003)
  expect tab.is_visible("A letter asks for the Vesper and the Grinder together.")
  open_section(tab, "Duets")
  expect tab.texts(css(".letters li:not(#duet-vesper-grinder) blockquote")) == letters
  expect not letters.has(tab.texts(css("#duet-vesper-grinder blockquote")).join(""))
  expect record_in(tab, "duet-vesper-grinder", 2029) == "Recorded in 2029, on take 1."
  expect tab.is_visible("1 of 5 duets")

  open_section(tab, "Woods")
  tab.click("Give up 2003, near Fenn Ridge")
  open_section(tab, "Duets")
  expect tab.texts(css(".letters blockquote")) == letters and tab.is_visible("0 of 4 duets")
  expect shelf_saved(tab).notebook(51).letter_takes.size == 1
}
