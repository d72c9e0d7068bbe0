// What she's told when her saved notes can't be read.
import json
import test_tabs { css, open_blank_tab, wait }
import ../rules/notebook { Notebook }
import ../views/visits {
  arrive, dismiss_notice, listen_in, load_page, notices, reload_and_begin, years_saved,
}

with test_tabs

// She has heard the Pharaoh in one year.
fn notebook_with(year: Int) -> Text {
  json.encode(Notebook {}).replace_first(`"heard":[]`, "\"heard\":[{year}]")
}

fn shelf_of(notebooks: [(Int, Text)]) -> Text {
  `{"notebooks":[` + notebooks.map(((number, text)) => "[{number},{text}]").join(",") + "]}"
}

const county_2_lost = "Your notes on county 2 (Harlan County) couldn't be read, and were set aside."
const all_lost = "Your saved notes couldn't be read, and all of them were set aside."

test "she's told which county's notes were set aside, until she has saved another note" {
  set_time_limit(2m)
  tab = arrive(saved: shelf_of([(1, notebook_with(1962)), (2, notebook_with(1815))]))
  wait(1m)
  expect notices(tab) == [county_2_lost]
  listen_in(tab, 1975)
  expect notices(tab) == [county_2_lost] and years_saved(tab, 1, :pharaoh) == [1962, 1975]
  reload_and_begin(tab)
  expect notices(tab) == []
}

test "she's told when all her notes were set aside, and can dismiss that" {
  set_time_limit(2m)
  whole = shelf_of([(1, notebook_with(1962)), (2, notebook_with(1915))])
  tab = arrive(saved: whole[..whole.size / 2])
  wait(10s)
  expect notices(tab) == [all_lost]
  tab.click("Dismiss")
  listen_in(tab, 1975)
  expect notices(tab) == []
  tab.reload()
  expect notices(tab) == []
}

test "a first visit has no notice, and nor do notes that can be read" {
  tab = arrive(saved: each(none, some(shelf_of([(2, notebook_with(1915))]))))
  wait(1s)
  expect notices(tab) == []
}

// Saved texts that lose notes, and what she should be told of each.
fn losses() -> List<(Text, Text)> {
  (good, bad) = (notebook_with(1962), notebook_with(1815))
  [
    (shelf_of([(1, good), (2, bad)]), county_2_lost),
    (shelf_of([(2, bad)]), county_2_lost),
    (
      shelf_of([(9, "null"), (3, good), (1, bad), (200, "[]")]),
      "Your notes on county 1 (Bell County), county 9 (Alder County) and county 200 couldn't be read, and were set aside.",
    ),
    (shelf_of([(1, good)]) + "}", all_lost),
    (`{"notebooks":7}`, all_lost),
    ("", all_lost),
  ]
}

type Found = on_opening | on_hearing_of_it | on_saving_over_it

test "however her notes are lost, and whenever the page finds out, she's told once" {
  set_time_limit(3m)
  found = each(Found.all)
  tab = arrive()
  wait(1s)
  for round, (saved, notice) in losses() {
    tab.store(:local, "notebooks", saved, is_heard: found == :on_hearing_of_it)
    if found == :on_opening { reload_and_begin(tab) }

    if found != :on_saving_over_it { expect notices(tab) == [notice] }
    year = 1975 + 13 * round
    listen_in(tab, year)
    expect notices(tab) == [notice] and years_saved(tab, 1, :pharaoh).last() == year
    dismiss_notice(tab)
    wait(1s)
    expect notices(tab) == []
  }
}

test "a notice isn't repeated while the browser is too full to save over the damage" {
  set_time_limit(2m)
  tab = arrive(saved: shelf_of([(1, notebook_with(1962)), (2, notebook_with(1815))]))
  tab.set_storage_full(true)
  listen_in(tab, 1975)
  expect notices(tab) == [county_2_lost]
  dismiss_notice(tab)
  listen_in(tab, 1988)
  expect notices(tab) == []
}

test "a notice of all 99 counties fits a phone, and outlasts closing the welcome with Escape" {
  set_time_limit(2m)
  tab = open_blank_tab()
  tab.resize(360, 700)
  tab.store(:local, "notebooks", shelf_of(List.filled_by(99, i => (i + 1, notebook_with(1815)))))
  load_page(tab)
  wait(1s)
  (notice, button) = (tab.bounding_box(css(".toast")), tab.bounding_box("Start listening"))
  expect notice.y > button.y + button.height and notice.y + notice.height <= 700.0
  tab.press("escape")
  expect not tab.is_visible("Start listening")
  for number in 1..=99 { expect notices(tab).join("").contains("county {number} (") }
  dismiss_notice(tab)
  expect notices(tab) == []
}
