// What letters and petitions have in common. Each kind has its own tests in views/.
import test_tabs { css }
import ../views/visits {
  arrive, listen_in, open_section, outcome_on, record_in, stand_at, years_saved,
}

with test_tabs

// The cycles of the Pharaoh and the Grinder are confirmed.
const entries = `"entries":[{"heard":[1962,1975],"guess":"thirteen"},{},{},{},{"heard":[1936,1953],"guess":"seventeen"},{}]`

const takes_and_reserves = `"recordings":[{"pair":{"first":"pharaoh","second":"grinder"},"spot":1752,"year":1936}],"reserves":[{"spot":2576,"year":1996}],"attempts":[{"species":"pharaoh","spot":2576,"year":2014}]`

fn saved_text(fields: Str) -> Text { `{"notebooks":[[1,{` + fields + `}]]}` }

test "saved takes and reserves are read, and are saved again to the letter" {
  set_time_limit(2m)
  tab = arrive(saved: saved_text("{entries},{takes_and_reserves}"))
  expect tab.texts(css(".tally p"))
    == ["2 of 6 cycles", "0 of 6 charts", "1 of 4 duets", "1 of 3 petitions"]
  open_section(tab, "Duets")
  expect tab.texts(css(".outcome")) == ["Recorded in 1936, on take 1."]
  open_section(tab, "Woods")
  expect tab.texts(css("#petition-pharaoh .outcome")) == ["Granted in 2014, on take 1."]
  expect tab.texts(css(".fund")) == ["$155 left of $200"]
  listen_in(tab, 1988)
  expect years_saved(tab, 1, :pharaoh) == [1962, 1975, 1988]
  expect (tab.stored(:local, "notebooks") else never).ends_with("],{takes_and_reserves}" + `}]]}`)
}

test "a take counts only for the letter or the petition whose button made it" {
  set_time_limit(2m)
  tab = arrive(saved: saved_text(entries))
  expect tab.texts(css(".next"))
    == ["Find when and where the Pharaoh and the Grinder meet, and record them under Duets."]
  stand_at(tab, 24.5, 27.5)
  open_section(tab, "Woods")
  miss = "Take 1: wrong plot. Put the ring's center on the one that's marked."
  expect record_in(tab, "petition-grinder", 1936) == miss

  open_section(tab, "Duets")
  expect outcome_on(tab, "duet-pharaoh-grinder") == "" and tab.is_visible("0 of 4 duets")
  expect record_in(tab, "duet-pharaoh-grinder", 1936) == "Recorded in 1936, on take 1."
  expect tab.is_visible("The Pharaoh and the Grinder, together!")
  open_section(tab, "Woods")
  expect outcome_on(tab, "petition-grinder") == miss
}
