import test_tabs { css }
import ./visits { arrive, stand_at }

with test_tabs

test "the captions follow the year and the place" {
  tab = arrive()
  expect tab.texts(css(".readout p")) == ["Old woods", "Pharaoh loud, all around"]
  tab.click("A year earlier")
  expect tab.texts(css(".heard")) == ["Only the wind"]
  tab.click("A year later")
  stand_at(tab, 26.8, 30.5)
  expect tab.texts(css(".heard")) == ["Pharaoh faint, to the west"]
}
