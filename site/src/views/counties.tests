import json
import test_tabs { BrowserTab, css, open_tab, wait }
import ../invent/atlas { Atlas, CountyNumber }
import ../rules/notebook { Notebook }
import ./visits {
  arrive, dismiss_notice, land_along, listen_in, notices, open_section, shelf_saved, travel,
  years_saved,
}

with test_tabs

fn is_in_bell_county(tab: BrowserTab) -> Bool { tab.is_visible("Field notes from Bell County") }

test "each county has its own notebook, and the last one visited is remembered" {
  set_time_limit(2m)
  tab = arrive()
  wait(1s)
  tab.click("13 years")
  tab.click("Sketch its territory")
  travel(tab, 2)
  expect tab.address() == "/?county=2" and not is_in_bell_county(tab)
  expect tab.count(css(".toolbar")) == 0 and tab.count(css(".noted, .expected")) == 0
  expect tab.has_text(css(".readout"), "Pharaoh")
  tab.visit("/")
  tab.click("Play without sound")
  expect not is_in_bell_county(tab)
  travel(tab, 1)
  expect is_in_bell_county(tab) and tab.count(css("#lane-pharaoh .expected")) == 10
}

fn county_at_the_bare_address() -> Text {
  tab = open_tab("/")
  tab.set_frame_rate(4)
  heading = tab.texts(css(".welcome .eyebrow")).join("")
  tab.close()
  heading.cut(',').0
}

test "the bare address opens the county that she played from a link, and not one she only saw" {
  set_time_limit(2m)
  tab = arrive("/?county=19")
  tab.visit("/?county=12")
  expect tab.is_visible("Play without sound")
  expect county_at_the_bare_address() == Atlas(19).name
  tab.visit("/")
  tab.click("Play without sound")
  travel(tab, 2)
  expect county_at_the_bare_address() == Atlas(2).name
}

// Each way to close the welcome, and the other ways to come to a county.
type Way = with_sound | without_sound | escape | click_outside | choose | only_look

fn take_way(tab: BrowserTab, way: Way, number: CountyNumber) {
  match way {
    :with_sound => tab.click("Start listening")
    :without_sound => tab.click("Play without sound")
    :escape => tab.press("escape")
    :click_outside => {
      tab.point_at(css(".welcome"), -200.0, 200.0)
      tab.pointer_down()
      tab.pointer_up()
    }
    :choose => {
      tab.click("Play without sound")
      travel(tab, number + 50)
    }
    :only_look => tab.reload()
  }

  expect tab.is_visible("Play without sound") == (way == :only_look)
}

// Both tabs are open before either begins, and the one that was opened last acts first.
test "the bare address opens the county last begun or chosen, by any way and in either tab" {
  set_time_limit(2m)
  first = each(Way.all)
  second = Way.all[(Int(first) + 1) % Way.all.size]
  tabs = [open_tab("/?county=7"), open_tab("/?county=8")]
  for tab in tabs { tab.set_frame_rate(4) }
  var remembered: CountyNumber = 1
  for (tab, number, way) in [
    (tabs[1], CountyNumber(8), first),
    (tabs[0], CountyNumber(7), second),
  ] {
    take_way(tab, way, number)
    if way != :only_look {
      remembered = if way == :choose { number + 50 } else { number }
    }

    expect county_at_the_bare_address() == Atlas(remembered).name
  }

  // Playing on in the first tab isn't beginning again.
  if first != :only_look { listen_in(tabs[1], 1950) }
  expect county_at_the_bare_address() == Atlas(remembered).name
}

test "leaving a county before a year is noted puts that year in neither notebook" {
  set_time_limit(2m)
  tab = arrive()
  wait(1s)
  tab.type("Year", "1975")
  travel(tab, 2)
  wait(1s)
  expect years_saved(tab, 1, :pharaoh) == [1962]
  expect years_saved(tab, 2, :pharaoh) == [Atlas(2).rumor(:pharaoh).year]
}

test "a petition isn't announced once she has left its county, but is there when she's back" {
  set_time_limit(2m)
  tab = arrive()
  wait(1s)
  tab.click("13 years")
  listen_in(tab, 1975)
  expect tab.is_visible("The Pharaoh returns every 13 years.")
  travel(tab, 2)
  for _ in 0..8 {
    wait(1s)
    expect not tab.screen().contains("A petition asks")
  }

  travel(tab, 1)
  open_section(tab, "Woods")
  expect tab.texts(css("#petitions li h2")) == ["Pharaoh"]
}

test "the county that's offered after the last is the first" {
  tab = arrive("/?county=99")
  tab.click("Another county")
  expect tab.value("County, from 1 to 99") == "1"
}

test "a link names a county, and one that names none goes where the bare address would" {
  set_time_limit(2m)
  bad_link = each("/?county=100", "/?county=oak")
  expect is_in_bell_county(arrive(bad_link))
  expect not is_in_bell_county(arrive("/?county=37"))
  expect arrive(bad_link).is_visible("Field notes from {Atlas(37).name}")
}

test "there's no going to a county that doesn't exist" {
  set_time_limit(2m)
  tab = arrive()
  tab.click("Another county")
  expect tab.value("County, from 1 to 99") == "2"
  tab.type("County, from 1 to 99", each("", "0", "100"))
  expect tab.is_disabled("Go there")
  tab.click("Stay here")
  expect is_in_bell_county(tab)
}

test "a county's land is the same whether she travels there or follows a link" {
  set_time_limit(2m)
  tab = arrive()
  travel(tab, 2)
  expect land_along(tab, 300.0) == land_along(arrive("/?county=2"), 300.0)
}

test "a year that's off the dial in one county's notebook doesn't cost her another's" {
  set_time_limit(2m)
  tab = arrive()
  wait(1s)
  listen_in(tab, 1975)
  travel(tab, 2)
  wait(1s)
  damaged = (tab.stored(:local, "notebooks") else never).replace("[1915]", "[1815]")
  tab.store(:local, "notebooks", damaged)
  tab.visit("/?county=1")
  tab.click("Play without sound")
  listen_in(tab, 1988)
  expect years_saved(tab, 1, :pharaoh) == [1962, 1975, 1988]
  listen_in(tab, 2001)
  expect tab.stored(:local, "notebooks.replaced") == damaged
}

// Each way in which a notebook can be unreadable, as a piece of its text and what replaces that.
const damages: List<(Text, Text)> = [
  ("1962", "2041"),
  (`"sketch":[]`, `"sketch":[2816]`),
  (`"thirteen"`, `"eleven"`),
  (`"is_charted":false`, `"is_charted":"no"`),
  (`"entries":[`, `"entries":[{},`),
  (`"recordings":[]`, `"recordings":[{"year":1936}]`),
]

test "whatever is wrong with a notebook, she's told, and those on either side of it are kept" {
  set_time_limit(2m)
  tab = arrive()
  wait(1s)
  tab.click("13 years")
  good = shelf_saved(tab).notebook(1)
  text = json.encode(good)
  for (piece, damage) in damages {
    bad = text.replace(piece, damage)
    tab.store(:local, "notebooks", `{"notebooks":` + "[[7,{text}],[8,{bad}],[9,{text}]]}")
    tab.click("A year later")
    wait(1s)
    expect [7, 8, 9].map(number => shelf_saved(tab).notebook(number)) == [good, Notebook {}, good]
    expect notices(tab)
      == ["Your notes on county 8 (Rudd County) couldn't be read, and were set aside."]
    dismiss_notice(tab)
    tab.click("A year earlier")
  }
}
