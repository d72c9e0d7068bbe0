import test_tabs { css, role, wait }
import ./visits { arrive, is_switch_on, year_shown }

with test_tabs

test "the keys do what the help says" {
  tab = arrive()
  wait(1s)
  expect tab.is_focused(css("#map"))
  for key in [".", ".", ","] { tab.press(key) }
  expect year_shown(tab) == "1963"
  tab.press("p")
  expect tab.is_visible("Stop the years")
  tab.press("m")
  expect is_switch_on(tab)
  tab.click("Sketch its territory")
  tab.press("space")
  expect tab.is_enabled("Check")
  tab.press("ctrl+z")
  expect tab.is_disabled("Check")
  tab.press("escape")
  expect tab.count(css(".toolbar")) == 0
  tab.press("?")
  expect tab.is_visible(role(:dialog, "How to play"))
}

test "the help opens from its button, and closes again" {
  tab = arrive()
  tab.click("How to play")
  expect tab.is_visible("Undo a stroke")
  tab.click("Close")
  expect not tab.is_visible("Undo a stroke")
}

test "the help explains reserves, the fund and petitions" {
  tab = arrive()
  tab.click("How to play")
  for words in [
    "the 5 by 5 plots round the ring's center",
    "Each county gives you $200. A reserve costs $1 for each year from its own through 2040",
    "each arrives when you know its brood's cycle",
    "Every take is judged on the land as it now is",
  ] {
    expect tab.has_text(css(".help"), words)
  }
}

test "the help explains how to play a call" {
  tab = arrive()
  tab.click("How to play")
  expect tab.has_text(css(".help"), "open its entry and press “Play its call”")
}
