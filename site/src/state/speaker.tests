// These follow the woods' sound from the page's controls to what the audio is told to play.
import test_tabs { css, wait }
import ../rules/samples { reserve_at }
import ../song/measures { decibels_over_wind }
import ../song/voice { Part }
import ../views/visits { arrive, change_in_another_tab, pixel_of, stand_at }
import ./fake_audio { FakeAudio, playing, singers }

with test_tabs, Audio = FakeAudio {}

fn crowds() -> List<Part> { playing().filter(part => part.source is :crowd(_, _)) }

// The insects that are on the map, and not those of a chorus's distant choir.
fn soloists() -> Int { playing().count(part => part.source is :insect(_, 0..)) }

test "the sound follows the year, and a silent year has only the wind" {
  tab = arrive(wants_sound: true)
  expect singers() == [:pharaoh]
  tab.click("A year earlier")
  expect playing().map(part => part.source) == [:wind(0), :wind(1)]
  tab.type("Year", "1963")
  expect singers() == [:vesper]
  tab.type("Year", "1974")
  tab.click("Let the years run")
  wait(1.5s)
  expect singers() == [:pharaoh]
}

test "the sound follows her as she walks out of a chorus, and into a duet" {
  set_time_limit(2m)
  tab = arrive(wants_sound: true)
  inside = crowds()
  expect inside[0].pan < -0.5 and inside[1].pan > 0.5
  stand_at(tab, 26.8, 30.5)
  expect singers() == [:pharaoh]
  expect crowds().all(part => part.pan < -0.5 and part.level < inside[0].level / 2.0)
  stand_at(tab, 33.5, 24.5)
  expect singers().is_empty()
  stand_at(tab, 24.5, 27.5)
  tab.type("Year", "1936")
  expect singers() == [:pharaoh, :grinder]
}

test "the sound follows a reserve, as it's founded and given up" {
  set_time_limit(2m)
  tab = arrive(wants_sound: true)
  stand_at(tab, 20.5, 28.5)
  for _ in 0..6 { tab.click("Zoom in") }
  wait(1s)
  tab.type("Year", "2001")
  (before, reserve) = (playing(), reserve_at(21.5, 28.5, 1991))
  change_in_another_tab(tab, 1, :found(reserve))
  perched =
    playing().filter_map(part => if part.source is :insect(_, number) { number / 3 } else { none })
  expect perched.has(28 * 64 + 20) and playing() != before
  change_in_another_tab(tab, 1, :give_up(reserve))
  expect playing() == before
}

test "at the edge of earshot the captioned brood is as strong as the wind, and then it's gone" {
  set_time_limit(2m)
  tab = arrive(wants_sound: true)
  stand_at(tab, 31.5, 30.5)
  expect tab.texts(css(".heard")) == ["Pharaoh faint, to the south-west"]
  expect decibels_over_wind(:pharaoh, playing()) >= 0.0
  stand_at(tab, 32.5, 30.5)
  expect tab.texts(css(".heard")) == ["Only the wind"] and singers().is_empty()
  stand_at(tab, 26.8, 30.5)
  while tab.is_enabled("Zoom in") {
    tab.click("Zoom in")
    wait(1s)
  }

  expect tab.has_text(css(".heard"), "Pharaoh faint")
  expect decibels_over_wind(:pharaoh, playing()) >= 0.0
}

test "zooming in brings out single insects" {
  tab = arrive(wants_sound: true)
  expect soloists() == 0
  for _ in 0..3 { tab.click("Zoom in") }
  wait(1s)
  expect soloists() == 8 and singers() == [:pharaoh]
}

test "while she sketches, the sound is what's under the pencil" {
  tab = arrive(wants_sound: true)
  wait(1s)
  tab.click("Sketch its territory")
  (x, y) = pixel_of(tab, 30.5, 22.5)
  tab.point_at(css("#map"), x, y)
  expect singers().is_empty()
  tab.click("Done")
  expect singers() == [:pharaoh]
}

test "the volume scales every part by its square" {
  tab = arrive(wants_sound: true)
  at_first = playing()
  tab.type("Volume", "100")
  full = playing()
  expect full[0] == Part { source: :wind(0), level: 0.03, pan: -0.7 }
  tab.type("Volume", "50")
  expect playing() == full.map(part => Part { ..part, level: part.level / 4.0 })
  for i, part in at_first { expect part.level.is_near(0.49 * full[i].level, 1e-9) }
  tab.type("Volume", "0")
  expect playing().all(part => part.level == 0.0)
}

test "nothing plays while the sound is off, and it comes back in the year that she has turned to" {
  tab = arrive(wants_sound: true)
  tab.click("Sound")
  expect playing().is_empty()
  tab.type("Year", "1963")
  tab.hide()
  tab.show()
  expect playing().is_empty()
  tab.click("Sound")
  expect singers() == [:vesper]
}

test "a hidden tab is silent though its years run on, and wakes the audio when it's shown" {
  tab = arrive(wants_sound: true)
  tab.type("Year", "1973")
  tab.click("Let the years run")
  tab.hide()
  expect playing().is_empty()
  wait(2.5s)
  expect playing().is_empty() and Audio.resume.calls.size == 1
  tab.show()
  expect singers() == [:pharaoh] and Audio.resume.calls.size == 2
}
