import test_tabs { css, wait }
import ../rules/species { Species }
import ./visits {
  arrive, change_in_another_tab, ear_in_hollis_hollow, listen_in, reload_and_begin, stand_at,
  year_shown, years_saved,
}

with test_tabs

const heard_years = ".years:not(.leaps) button"

test "a year is noted once she stops to listen, and is still there after a reload" {
  set_time_limit(2m)
  tab = arrive()
  wait(1s)
  expect tab.is_visible("A new voice: the Pharaoh.")
  tab.type("Year", "1975")
  listen_in(tab, 1974)
  listen_in(tab, 1936)
  listen_in(tab, 1962)
  expect tab.texts(css(heard_years)) == ["1936", "1962"]
  reload_and_begin(tab)
  tab.click(css("#brood-pharaoh .heading"))
  expect tab.texts(css(heard_years)) == ["1936", "1962"]
}

// The Vesper sings two plots inside the ring here, and the Drover half a plot outside it.
test "as the years run, each brood in earshot is noted in just its own" {
  set_time_limit(2m)
  tab = arrive()
  tab.type("Year", "1934")
  stand_at(tab, 24.5, 27.5)
  tab.click("Let the years run")
  wait(20s)
  expect year_shown(tab) == "1954"
  expect Species.all.map(species => years_saved(tab, 1, species))
    == [[1936, 1949], [], [], [1937, 1950], [1936, 1953], []]
}

test "two cycles that are confirmed at once bring their letter once" {
  set_time_limit(2m)
  tab = arrive()
  tab.type("Year", "1948")
  stand_at(tab, 24.5, 27.5)
  listen_in(tab, 1949)
  tab.click("13 years")
  listen_in(tab, 1953)
  tab.click(css("#brood-grinder .heading"))
  tab.click("17 years")
  wait(20s)
  listen_in(tab, 1936)
  for news in [
    "The Pharaoh returns every 13 years.",
    "The Grinder returns every 17 years.",
    "A letter asks for the Pharaoh and the Grinder together.",
  ] {
    expect tab.screen().split_text(news).size == 2
  }

  wait(5s)
  for brood in ["Pharaoh", "Grinder"] {
    expect tab.screen().split_text("A petition asks for the {brood}.").size == 2
  }
}

test "a wrong guess leads to a silent year, and the right one is confirmed by listening" {
  tab = arrive()
  wait(1s)
  tab.click("17 years")
  expect tab.texts(css(".leaps button")) == ["Back to 1945", "On to 1979"]
  tab.click("On to 1979")
  wait(1s)
  expect year_shown(tab) == "1979" and tab.is_visible("Only the wind")
  tab.click("13 years")
  expect tab.texts(css("#brood-pharaoh small")) == ["Cycle unknown, uncharted"]
  tab.click("Back to 1975")
  wait(1s)
  expect tab.is_visible("The Pharaoh returns every 13 years.")
  expect tab.texts(css("#brood-pharaoh small")) == ["Every 13 years, uncharted"]
  expect not tab.is_visible("17 years")
}

test "a guess that doesn't fit her notes is told why" {
  tab = arrive()
  wait(1s)
  listen_in(tab, 1936)
  tab.click("17 years")
  expect tab.texts(css(".reckoning")) == ["1936 to 1962 is 26 years, and 17 doesn't go into that."]
  expect tab.count(css(".leaps")) == 0
}

test "a rumor leads to its brood" {
  tab = arrive()
  expect tab.texts(css("#brood-tambourine p"))
    == ["Old diaries tell of a din at Judd Ridge in the 1920s."]
  tab.click(css("button", text: "Judd Ridge"))
  listen_in(tab, 1927)
  expect tab.texts(css("#brood-tambourine b")) == ["Tambourine"]
}

test "a new voice waits its turn while she's working out another's cycle" {
  tab = arrive()
  wait(1s)
  listen_in(tab, 1963)
  expect tab.is_visible("A new voice: the Vesper.")
  expect tab.texts(css("[aria-expanded=true] b")) == ["Pharaoh"]
}

test "she can go on when the browser won't save, and is told so" {
  tab = arrive()
  tab.set_storage_full(true)
  wait(1s)
  listen_in(tab, 1975)
  expect tab.texts(css(heard_years)) == ["1962", "1975"]
  expect tab.is_visible("Your changes couldn't be saved on this device.")
}

test "a wrong guess doesn't unsettle a cycle that another tab has just confirmed" {
  tab = arrive()
  wait(1s)
  change_in_another_tab(tab, 1, :listen(ear_in_hollis_hollow, 1975), is_heard: false)
  change_in_another_tab(tab, 1, :guess(:pharaoh, :thirteen), is_heard: false)
  tab.click("17 years")
  expect tab.texts(css("#brood-pharaoh small")) == ["Every 13 years, uncharted"]
}
