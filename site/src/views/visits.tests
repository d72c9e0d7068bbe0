// Steps that the page tests share. They visit county 1, whose broods are in atlas.tests.
import test_tabs { BrowserTab, css, open_tab }

// Opens the page, where the listener is in Hollis Hollow in 1962.
pub fn arrive(address: Str = "/") -> BrowserTab {
  tab = open_tab(address)
  tab.set_frame_rate(4)
  tab.click("Play without sound")
  tab
}

pub fn year_shown(tab: BrowserTab) -> Text { tab.texts(css(".knob .year")).join("") }
