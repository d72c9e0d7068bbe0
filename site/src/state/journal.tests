// What she's told when her saved notes can't be read.
import json
import test_tabs { BrowserTab, css, open_blank_tab, wait }
import ../rules/notebook { Notebook }
import ../views/visits { listen_in, years_saved }

with test_tabs

// She has heard the Pharaoh in one year.
fn notebook_with(year: Int) -> Text {
  json.encode(Notebook {}).replace_first(`"heard":[]`, "\"heard\":[{year}]")
}

fn shelf_of(notebooks: [(Int, Text)]) -> Text {
  `{"notebooks":[` + notebooks.map(((number, text)) => "[{number},{text}]").join(",") + "]}"
}

fn begin_with(saved: Str?) -> BrowserTab {
  tab = open_blank_tab()
  tab.store(:local, "notebooks", saved)
  tab.visit("/?county=1")
  tab.set_frame_rate(4)
  tab.click("Play without sound")
  tab
}

fn notices(tab: BrowserTab) -> List<Text> { tab.texts(css(".toast[data-kind=warning]")) }

const county_2_lost = "Your notes on county 2 (Harlan County) couldn't be read, and were set aside."
const all_lost = "Your saved notes couldn't be read, and all of them were set aside."

test "she's told which county's notes were set aside, until she has saved another note" {
  set_time_limit(2m)
  tab = begin_with(shelf_of([(1, notebook_with(1962)), (2, notebook_with(1815))]))
  wait(1m)
  expect notices(tab) == [county_2_lost]
  listen_in(tab, 1975)
  expect notices(tab) == [county_2_lost] and years_saved(tab, 1, :pharaoh) == [1962, 1975]
  tab.reload()
  tab.click("Play without sound")
  expect notices(tab) == []
}

test "she's told when all her notes were set aside, and can dismiss that" {
  set_time_limit(2m)
  whole = shelf_of([(1, notebook_with(1962)), (2, notebook_with(1915))])
  tab = begin_with(whole[..whole.size / 2])
  wait(10s)
  expect notices(tab) == [all_lost]
  tab.click("Dismiss")
  listen_in(tab, 1975)
  expect notices(tab) == []
  tab.reload()
  expect notices(tab) == []
}

test "a first visit has no notice, and nor do notes that can be read" {
  tab = begin_with(each(none, some(shelf_of([(2, notebook_with(1915))]))))
  wait(1s)
  expect notices(tab) == []
}
