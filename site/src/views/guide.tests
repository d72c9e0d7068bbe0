import test_tabs { BrowserTab, css, wait }
import ../invent/atlas { Atlas }
import ../rules/reserve { Reserve }
import ../rules/takes { Take }
import ./visits {
  arrive, change_in_another_tab, listen_in, open_section, record_in, stand_at, year_shown,
}

with test_tabs

test "the guide follows her first steps" {
  tab = arrive()
  wait(1s)
  expect tab.has_text(css(".next"), "Does the Pharaoh return every 13 years, or 17?")
  tab.click("13 years")
  expect tab.texts(css(".tally p"))
    == ["0 of 6 cycles", "0 of 6 charts", "0 of 4 duets", "0 of 3 petitions"]
  listen_in(tab, 1949)
  expect tab.texts(css(".tally p"))
    == ["1 of 6 cycles", "0 of 6 charts", "0 of 4 duets", "0 of 3 petitions"]
  expect tab.has_text(css(".next"), "Sketch where the Pharaoh sings.")
}

// Every cycle is known and every territory charted. It's written out as the browser keeps it.
const surveyed = `
  {"notebooks":[[1,{"entries":[
  {"heard":[1910,1923],"guess":"thirteen","is_charted":true},
  {"heard":[1901,1914],"guess":"thirteen","is_charted":true},
  {"heard":[1900,1913],"guess":"thirteen","is_charted":true},
  {"heard":[1911,1924],"guess":"thirteen","is_charted":true},
  {"heard":[1902,1919],"guess":"seventeen","is_charted":true},
  {"heard":[1912,1929],"guess":"seventeen","is_charted":true}]}]]}
  `

// The duets are far apart, and each success zooms in.
fn answer_letter(tab: BrowserTab, duet: Str, x: F64, y: F64, year: Int) {
  tab.click("Show all")
  wait(1s)
  stand_at(tab, x, y)
  expect record_in(tab, "duet-{duet}", year) == "Recorded in {year}, on take 1."
  wait(1s)
}

fn record_all_but_one_duet() -> BrowserTab {
  tab = arrive()
  tab.store(:local, "notebooks", surveyed)
  expect tab.texts(css(".badge")) == ["4 to record"]
  open_section(tab, "Duets")
  answer_letter(tab, "pharaoh-grinder", 24.5, 27.5, 1936)
  answer_letter(tab, "drover-grinder", 34.5, 22.5, 2004)
  answer_letter(tab, "tambourine-grinder", 39.5, 28.5, 1953)
  tab
}

test "the last duet completes the survey, and the years can be played through" {
  set_time_limit(2m)
  tab = record_all_but_one_duet()
  expect tab.texts(css(".tally p"))
    == ["6 of 6 cycles", "6 of 6 charts", "3 of 4 duets", "0 of 3 petitions"]
  expect not tab.is_visible("The survey is complete")
  answer_letter(tab, "tambourine-kettle", 48.5, 20.5, 2031)
  expect tab.is_visible("The survey is complete")
  expect tab.has_text(
    css(".ending"),
    "The Drover and the Kettle share woods too, but aren't due together until 2082.",
  )
  tab.click("Play it all from 1900")
  wait(2.5s)
  expect year_shown(tab) == "1902"
}

test "petitions have their own tally, and the ending leads to those that are left" {
  set_time_limit(2m)
  tab = record_all_but_one_duet()
  answer_letter(tab, "tambourine-kettle", 48.5, 20.5, 2031)
  tab.click("3 petitions are still waiting")
  wait(1s)
  expect tab.count(css("#petitions li")) == 3
  expect tab.bounding_box(css("#petitions")).y < tab.bounding_box(css(".notebook")).height / 2.0

  atlas = Atlas(1)
  for done, petition in atlas.petitions {
    expect tab.has_text(css(".ending"), "{3 - done} petition")
    (spot, year) = (petition.spot, petition.year)
    change_in_another_tab(tab, 1, :record(:petition(petition), Take { spot, year }))
    deadline = petition.deadline(atlas.without_reserves) else never
    change_in_another_tab(tab, 1, :found(Reserve { spot, year: deadline }))
    expect tab.is_visible("{done + 1} of 3 petitions")
  }

  expect tab.is_visible("The survey is complete") and not tab.has_text(css(".ending"), "petition")
}

test "a notebook that can't be read is set aside, and the page still works" {
  tab = arrive()
  tab.store(:local, "notebooks", `{"notebooks":[[1,{"entries":[{"heard":[1492]}]}]]}`)
  listen_in(tab, 1975)
  expect tab.texts(css("#brood-pharaoh b")) == ["Pharaoh"]
  expect tab.stored(:local, "notebooks.unread") is not none
}
