// Steps that the page tests share. They visit county 1, whose broods are in atlas.tests.
import json
import test_tabs { BrowserTab, TestColor, css, open_blank_tab, wait }
import ../invent/atlas { Atlas, CountyNumber }
import ../rules/changes { Change }
import ../rules/hearing { Ear }
import ../rules/land { Point }
import ../rules/species { Species }
import ../rules/years { Year }
import ../state/shelf { Shelf }

pub const ear_in_hollis_hollow = Ear { at: Point { x: 16.5, y: 30.5 }, reach: 1.0 }

// Loads the page, as far as its welcome. Few frames a second keep the waits cheap.
pub fn load_page(tab: BrowserTab, address: Str = "/") {
  tab.visit(address)
  tab.set_frame_rate(4)
}

fn welcome_button(wants_sound: Bool) -> Str {
  if wants_sound { "Start listening" } else { "Play without sound" }
}

// Opens the page, where the listener is in Hollis Hollow in 1962. `saved` is the notebooks' text.
pub fn arrive(address: Str = "/", wants_sound: Bool = false, saved: Str? = none) -> BrowserTab {
  tab = open_blank_tab()
  if saved is not none { tab.store(:local, "notebooks", saved) }
  load_page(tab, address)
  tab.click(welcome_button(wants_sound))
  tab
}

// The same on a touch screen.
pub fn arrive_by_phone(width: Int, height: Int, wants_sound: Bool = true) -> BrowserTab {
  tab = open_blank_tab()
  tab.add_touch_screen()
  tab.resize(width, height)
  load_page(tab)
  tab.tap(welcome_button(wants_sound))
  tab
}

pub fn reload_and_begin(tab: BrowserTab) {
  tab.reload()
  tab.click("Play without sound")
}

pub fn travel(tab: BrowserTab, number: Int) {
  tab.click("Another county")
  tab.type("County, from 1 to 99", "{number}")
  tab.click("Go there")
}

// The sound is on, the Pharaoh has been noted, and its entry is open.
pub fn note_the_pharaoh() -> BrowserTab {
  tab = arrive(wants_sound: true)
  wait(1s)
  tab
}

pub fn is_switch_on(tab: BrowserTab) -> Bool { tab.attribute("Sound", "aria-pressed") == "true" }

pub fn call_buttons(tab: BrowserTab) -> List<Text> { tab.texts(css(".call button")) }

pub fn year_shown(tab: BrowserTab) -> Text { tab.texts(css(".knob .year")).join("") }

pub fn listen_in(tab: BrowserTab, year: Int) {
  tab.type("Year", "{year}")
  wait(2s)
}

pub fn shelf_saved(tab: BrowserTab) -> Shelf {
  json.try_decode<Shelf>(tab.stored(:local, "notebooks") else never) else never
}

// A tab that's frozen, or that saves in the same instant, may not have heard of the change.
pub fn change_in_another_tab(
  tab: BrowserTab,
  county: CountyNumber,
  change: Change,
  is_heard: Bool = true,
) {
  var shelf = shelf_saved(tab)
  shelf.write(Atlas(county), change)
  tab.store(:local, "notebooks", json.encode(shelf), is_heard: is_heard)
}

// Another tab hears each brood in its first two years, and guesses right.
pub fn learn_every_cycle(tab: BrowserTab, county: CountyNumber) {
  atlas = Atlas(county)
  var shelf = Shelf()
  for brood in atlas.without_reserves.broods {
    ear = Ear { at: atlas.rumor(brood.species).wood.at, reach: 1.0 }
    for year in brood.rhythm.years()[..2] { shelf.write(atlas, :listen(ear, year)) }
    shelf.write(atlas, :guess(brood.species, brood.rhythm.cycle))
  }

  tab.store(:local, "notebooks", json.encode(shelf))
}

// The warnings that are showing, without their buttons.
pub fn notices(tab: BrowserTab) -> List<Text> {
  tab.texts(css(".toast[data-kind=warning]")).map(text => text.replace(" ×", ""))
}

pub fn dismiss_notice(tab: BrowserTab) { tab.click(css(".toast[data-kind=warning] button")) }

// The years that the browser has kept for a brood.
pub fn years_saved(tab: BrowserTab, county: Int, species: Species) -> List<Year> {
  shelf_saved(tab).notebook(county).entry(species).heard
}

// Where a point of the county is on the map, in pixels. This goes by two names that are printed 32
// plots apart, and so doesn't rely on the page's own sums.
pub fn pixel_of(tab: BrowserTab, x: F64, y: F64) -> (F64, F64) {
  map = tab.bounding_box(css("#map"))
  hollow = tab.bounding_box(css(".place", text: "Hollis Hollow"))
  ridge = tab.bounding_box(css(".place", text: "Judd Ridge"))
  scale = (ridge.x + ridge.width / 2.0 - hollow.x - hollow.width / 2.0) / 32.0
  (
    hollow.x + hollow.width / 2.0 - map.x + (x - 16.5) * scale,
    hollow.y + 30.4 - map.y + (y - 30.5) * scale,
  )
}

// Drags the map until the listener stands at a point of the county.
pub fn stand_at(tab: BrowserTab, x: F64, y: F64) {
  map = tab.bounding_box(css("#map"))
  (left, top) = pixel_of(tab, x, y)
  tab.point_at(css("#map"), map.width / 2.0, map.height / 2.0)
  tab.pointer_down()
  tab.point_at(css("#map"), map.width - left, map.height - top)
  tab.pointer_up()
}

pub fn open_section(tab: BrowserTab, title: Str) { tab.click(css("[role=tab]", showing: title)) }

// Leaves the notebook open at Woods, with a plan for a reserve where she stands.
pub fn plan_reserve(tab: BrowserTab, year: Int) {
  tab.type("Year", "{year}")
  if not tab.is_visible("Plan a reserve") { open_section(tab, "Woods") }
  if not tab.is_visible("Found it") { tab.click("Plan a reserve") }
}

pub fn found_reserve(tab: BrowserTab, year: Int) {
  plan_reserve(tab, year)
  tab.click("Found it")
}

// `card` is the id of a letter or a petition, such as "duet-pharaoh-grinder" or "petition-pharaoh".
pub fn outcome_on(tab: BrowserTab, card: Str) -> Text {
  tab.texts(css("#{card} .outcome")).join("")
}

// Makes a take where she stands, and gives what the card then says.
pub fn record_in(tab: BrowserTab, card: Str, year: Int) -> Text {
  tab.type("Year", "{year}")
  tab.click(css("#{card} button", text: "Record here in {year}"))
  outcome_on(tab, card)
}

// The land's colors along a row of pixels.
pub fn land_along(tab: BrowserTab, y: F64) -> List<TestColor> {
  List.filled_by(40, step => tab.color_at(css("#land"), 60.0 + 20.0 * F64(step), y))
}
