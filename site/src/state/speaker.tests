// These follow the sound from the page's controls to what the audio is told to play.
import test_tabs { BrowserTab, becomes_true, css, open_tab, wait }
import ../rules/samples { reserve_at }
import ../rules/species { Species }
import ../song/measures {
  decibels_over_wind, mixer_playing, playback_over_wind, playbacks, singer_of, tape_for, volume,
}
import ../song/mixer { Mixer }
import ../song/voice { Part }
import ../views/visits {
  arrive, change_in_another_tab, learn_every_cycle, listen_in, open_section, pixel_of, stand_at,
  years_saved,
}

pub shared data FakeAudio { is_suspended: Bool = true }

pub FakeAudio is Audio {
  fn is_supported(self) -> Bool { true }

  fn open(self) -> Bool { true }

  fn wait_for_mixer(self) -> Audio.wait_for_mixer { :loaded }

  fn resume(edit self) -> Audio.resume {
    @is_suspended = false
    :resumed
  }

  fn is_running(self) -> Bool { not @is_suspended }

  fn play(self, _parts: [Part]) {}
}

with test_tabs, Audio = FakeAudio {}

// She's in the middle of the Pharaoh's chorus in 1962.
fn start_listening() -> BrowserTab {
  tab = open_tab("/")
  tab.set_frame_rate(4)
  tab.click("Start listening")
  tab
}

fn playing() -> List<Part> { Audio.play.calls.last()?.args.parts else [] }

fn crowds() -> List<Part> { playing().filter(part => part.source is :crowd(_, _)) }

fn singers() -> List<Species> {
  Species.all.filter(species => playing().any(part => singer_of(part) == species))
}

// The insects that are on the map, and not those of a chorus's distant choir.
fn soloists() -> Int { playing().count(part => part.source is :insect(_, 0..)) }

test "the sound follows the year, and a silent year has only the wind" {
  tab = start_listening()
  expect singers() == [:pharaoh]
  tab.click("A year earlier")
  expect playing().map(part => part.source) == [:wind(0), :wind(1)]
  tab.type("Year", "1963")
  expect singers() == [:vesper]
  tab.type("Year", "1974")
  tab.click("Let the years run")
  wait(1.5s)
  expect singers() == [:pharaoh]
}

test "the sound follows her as she walks out of a chorus, and into a duet" {
  set_time_limit(2m)
  tab = start_listening()
  inside = crowds()
  expect inside[0].pan < -0.5 and inside[1].pan > 0.5
  stand_at(tab, 26.8, 30.5)
  expect singers() == [:pharaoh]
  expect crowds().all(part => part.pan < -0.5 and part.level < inside[0].level / 2.0)
  stand_at(tab, 33.5, 24.5)
  expect singers().is_empty()
  stand_at(tab, 24.5, 27.5)
  tab.type("Year", "1936")
  expect singers() == [:pharaoh, :grinder]
}

test "the sound follows a reserve, as it's founded and given up" {
  set_time_limit(2m)
  tab = start_listening()
  stand_at(tab, 20.5, 28.5)
  for _ in 0..6 { tab.click("Zoom in") }
  wait(1s)
  tab.type("Year", "2001")
  (before, reserve) = (playing(), reserve_at(21.5, 28.5, 1991))
  change_in_another_tab(tab, 1, :found(reserve))
  perched =
    playing().filter_map(part => if part.source is :insect(_, number) { number / 3 } else { none })
  expect perched.has(28 * 64 + 20) and playing() != before
  change_in_another_tab(tab, 1, :give_up(reserve))
  expect playing() == before
}

test "at the edge of earshot the captioned brood is as strong as the wind, and then it's gone" {
  set_time_limit(2m)
  tab = start_listening()
  stand_at(tab, 31.5, 30.5)
  expect tab.texts(css(".heard")) == ["Pharaoh faint, to the south-west"]
  expect decibels_over_wind(:pharaoh, playing()) >= 0.0
  stand_at(tab, 32.5, 30.5)
  expect tab.texts(css(".heard")) == ["Only the wind"] and singers().is_empty()
  stand_at(tab, 26.8, 30.5)
  while tab.is_enabled("Zoom in") {
    tab.click("Zoom in")
    wait(1s)
  }

  expect tab.has_text(css(".heard"), "Pharaoh faint")
  expect decibels_over_wind(:pharaoh, playing()) >= 0.0
}

test "zooming in brings out single insects" {
  tab = start_listening()
  expect soloists() == 0
  for _ in 0..3 { tab.click("Zoom in") }
  wait(1s)
  expect soloists() == 8 and singers() == [:pharaoh]
}

test "while she sketches, the sound is what's under the pencil" {
  tab = start_listening()
  wait(1s)
  tab.click("Sketch its territory")
  (x, y) = pixel_of(tab, 30.5, 22.5)
  tab.point_at(css("#map"), x, y)
  expect singers().is_empty()
  tab.click("Done")
  expect singers() == [:pharaoh]
}

test "the volume scales every part by its square" {
  tab = start_listening()
  at_first = playing()
  tab.type("Volume", "100")
  full = playing()
  expect full[0] == Part { source: :wind(0), level: 0.03, pan: -0.7 }
  tab.type("Volume", "50")
  expect playing() == full.map(part => Part { ..part, level: part.level / 4.0 })
  for i, part in at_first { expect part.level.is_near(0.49 * full[i].level, 1e-9) }
  tab.type("Volume", "0")
  expect playing().all(part => part.level == 0.0)
}

test "nothing plays while the sound is off, and it comes back in the year that she has turned to" {
  tab = start_listening()
  tab.click("Sound")
  expect playing().is_empty()
  tab.type("Year", "1963")
  tab.hide()
  tab.show()
  expect playing().is_empty()
  tab.click("Sound")
  expect singers() == [:vesper]
}

test "a hidden tab is silent though its years run on, and wakes the audio when it's shown" {
  tab = start_listening()
  tab.type("Year", "1973")
  tab.click("Let the years run")
  tab.hide()
  expect playing().is_empty()
  wait(2.5s)
  expect playing().is_empty() and Audio.resume.calls.size == 1
  tab.show()
  expect singers() == [:pharaoh] and Audio.resume.calls.size == 2
}

test "the audio isn't touched for someone who asks for no sound" {
  tab = arrive()
  tab.click("A year later")
  tab.hide()
  tab.show()
  expect Audio.open.calls.is_empty() and Audio.resume.calls.is_empty()
  expect Audio.play.calls.is_empty()
}

test "she's told when the browser has no sound, or won't start it" {
  if each(true, false) { Audio.open.answer_next(false) } else { Audio.resume.answer_next(:refused) }
  tab = start_listening()
  expect tab.is_visible("No sound in this browser. Follow the ring instead.")
  tab.press("m")
  expect playing().is_empty()
}

test "she's told when the mixer won't load" {
  Audio.wait_for_mixer.answer_next(:missing)
  tab = note_the_pharaoh()
  expect tab.is_visible("No sound in this browser. Follow the ring instead.")
  expect tab.is_disabled("Play its call") and playing().is_empty()
}

test "the sound can be switched on again after a phone call" {
  tab = start_listening()
  tab.hide()
  Audio.resume.answer_next(:refused)
  tab.show()
  expect not tab.is_visible("No sound in this browser. Follow the ring instead.")
  tab.click("Sound")
  expect singers() == [:pharaoh]
}

test "once the sound has started, the switch shows each refusal and works when they stop" {
  set_time_limit(2m)
  tab = start_listening()
  for was_on in [true, false] {
    for refused_presses in 0..=2 {
      if not was_on { tab.click("Sound") }
      for _ in 0..=refused_presses { Audio.resume.answer_next(:refused) }
      tab.hide()
      tab.show()
      for _ in 0..refused_presses { tab.press("m") }
      expect playing().is_empty() and tab.attribute("Sound", "aria-pressed") == "false"
      tab.click("Sound")
      expect singers() == [:pharaoh]
    }
  }
}

// The Pharaoh has been noted, and its entry is open.
fn note_the_pharaoh() -> BrowserTab {
  tab = start_listening()
  wait(1s)
  tab
}

fn open_entry(tab: BrowserTab, species: Species) {
  if tab.count(css("#brood-{species.name} .notes")) == 0 {
    tab.click(css("#brood-{species.name} .heading"))
  }
}

fn play_call(tab: BrowserTab, species: Species) {
  open_entry(tab, species)
  tab.click("Play its call")
}

fn calls() -> List<Species> {
  playing().filter_map(part => if part.source is :playback(call) { call.species } else { none })
}

fn call_buttons(tab: BrowserTab) -> List<Text> { tab.texts(css(".call button")) }

fn is_over_wind(species: Species, decibels: F64) -> Bool {
  decibels_over_wind(species, playing()).is_near(decibels, 1.0)
}

fn travel(tab: BrowserTab, number: Int) {
  tab.click("Another county")
  tab.type("County, from 1 to 99", "{number}")
  tab.click("Go there")
}

test "a brood's call plays for ten seconds, over a quieter chorus, and a rumor has none" {
  tab = note_the_pharaoh()
  expect call_buttons(tab) == ["Play its call"] and tab.count(css(".rumor")) == 5
  before = playing()
  expect is_over_wind(:pharaoh, 20.0)
  tab.click("Play its call")
  expect call_buttons(tab) == ["Stop"] and tab.is_focused("Stop")
  expect calls() == [:pharaoh] and is_over_wind(:pharaoh, 10.0)
  expect tab.texts(css(".heard")) == ["Pharaoh loud, all around"]
  wait(9.9s)
  expect call_buttons(tab) == ["Stop"]
  wait(0.1s)
  expect call_buttons(tab) == ["Play its call"] and playing() == before
}

test "a call plays in a silent year, and is neither captioned nor noted" {
  tab = note_the_pharaoh()
  tab.click("13 years")
  listen_in(tab, 1964)
  saved = tab.stored(:local, "notebooks")
  tab.click("Play its call")
  expect playing()[..2].map(part => part.source) == [:wind(0), :wind(1)]
  expect playing().size == 3 and calls() == [:pharaoh]
  expect playing()[2].pan == 0.0 and playback_over_wind(playing()) >= 15.0
  wait(5s)
  expect tab.texts(css(".heard")) == ["Only the wind"]
  wait(6s)
  expect tab.stored(:local, "notebooks") == saved

  // A page that's unloading can't reach the fake audio, so it's hushed first.
  tab.hide()
  tab.reload()
  expect years_saved(tab, 1, :pharaoh) == [1962]
  expect tab.texts(css("#brood-pharaoh small")) == ["Cycle unknown, uncharted"]
}

test "the woods are still heard and noted during a call" {
  tab = note_the_pharaoh()
  tab.click("13 years")
  listen_in(tab, 1964)
  tab.click("Play its call")
  wait(3s)
  listen_in(tab, 1975)
  expect calls() == [:pharaoh] and is_over_wind(:pharaoh, 10.0)
  expect years_saved(tab, 1, :pharaoh) == [1962, 1975]
  expect tab.texts(css("#brood-pharaoh small")) == ["Every 13 years, uncharted"]
  wait(5s)
  expect calls() == [] and is_over_wind(:pharaoh, 20.0)
}

test "a second call ends the first and has its own ten seconds, and Stop brings the duet back" {
  set_time_limit(2m)
  tab = note_the_pharaoh()
  stand_at(tab, 24.5, 27.5)
  listen_in(tab, 1936)
  expect is_over_wind(:pharaoh, 18.0) and is_over_wind(:grinder, 15.0)
  play_call(tab, :grinder)
  expect calls() == [:grinder]
  expect is_over_wind(:pharaoh, 8.0) and is_over_wind(:grinder, 5.0)
  wait(4s)
  open_entry(tab, :pharaoh)
  expect calls() == [:grinder] and call_buttons(tab) == ["Play its call"]
  tab.click("Play its call")
  wait(9.9s)
  expect calls() == [:pharaoh]
  expect is_over_wind(:pharaoh, 8.0) and is_over_wind(:grinder, 5.0)
  if each(true, false) { tab.click("Stop") } else { wait(0.1s) }
  expect calls() == [] and is_over_wind(:pharaoh, 18.0) and is_over_wind(:grinder, 15.0)
}

test "a call doesn't count in a take" {
  set_time_limit(2m)
  tab = note_the_pharaoh()
  learn_every_cycle(tab, 1)
  is_playing = each(true, false)
  if is_playing { play_call(tab, :grinder) }
  open_section(tab, "Duets")
  tab.click(css("#duet-pharaoh-grinder .recorder button"))
  expect calls().has(:grinder) == is_playing
  expect tab.texts(css("#duet-pharaoh-grinder .outcome")) == [
    "Take 1: only the Pharaoh was singing there in 1962. Look on the dial for a year when both are due.",
  ]
}

test "a call switches the sound on for good, and switching it off ends the call for good" {
  tab = arrive()
  wait(1s)
  tab.click("Play its call")
  expect calls() == [:pharaoh]
  wait(10s)
  expect calls() == [] and singers() == [:pharaoh]
  expect tab.attribute("Sound", "aria-pressed") == "true"
  tab.click("Play its call")
  tab.click("Sound")
  expect call_buttons(tab) == ["Play its call"] and playing().is_empty()
  tab.click("Sound")
  expect calls() == [] and singers() == [:pharaoh]
}

test "a call ends when she goes to another county, even one where she has heard that brood" {
  set_time_limit(2m)
  tab = start_listening()
  if each(true, false) { learn_every_cycle(tab, 2) }
  wait(1s)
  play_call(tab, :pharaoh)
  travel(tab, 1)
  expect calls() == [:pharaoh]
  travel(tab, 2)
  expect calls() == []
  wait(1s)
  expect calls() == []
  travel(tab, 1)
  expect calls() == []
}

test "a call follows the volume, and goes on while she walks, zooms and sketches" {
  set_time_limit(2m)
  tab = note_the_pharaoh()
  tab.type("Volume", "100")
  tab.click("Play its call")
  full = playing()
  tab.type("Volume", "50")
  expect playing() == full.map(part => Part { ..part, level: part.level / 4.0 })
  call = playbacks(playing())
  stand_at(tab, 20.5, 28.5)
  tab.click("Zoom in")
  wait(1s)
  tab.click("Sketch its territory")
  tab.press("space")
  expect tab.is_enabled("Check") and call.size == 1 and playbacks(playing()) == call
}

test "a call is silent in a hidden tab, where its ten seconds run on" {
  tab = note_the_pharaoh()
  tab.click("Play its call")
  tab.hide()
  expect playing().is_empty()
  wait(6s)
  tab.show()
  expect calls() == [:pharaoh]
  wait(4s)
  expect calls() == []
}

test "a call that the browser withholds doesn't come back with the sound" {
  tab = note_the_pharaoh()
  was_on = each(true, false)
  if not was_on { tab.click("Sound") }
  Audio.resume.answer_next(:refused)
  tab.click("Play its call")
  if was_on {
    tab.hide()
    tab.show()
  }

  expect call_buttons(tab) == ["Play its call"] and playing().is_empty()
  tab.click("Sound")
  expect calls() == [] and singers() == [:pharaoh]
}

test "a call ends if another tab loses her notes on that brood" {
  tab = note_the_pharaoh()
  tab.click("Play its call")
  tab.store(:local, "notebooks", `{"notebooks":[]}`)
  expect calls() == [] and tab.count(css(".rumor")) == 6
  listen_in(tab, 1975)
  expect calls() == [] and call_buttons(tab) == ["Play its call"]
}

test "a call can't be played once the sound has failed to start" {
  if each(true, false) { Audio.open.answer_next(false) } else { Audio.resume.answer_next(:refused) }
  is_first_try = each(true, false)
  tab = if is_first_try { arrive() } else { start_listening() }
  wait(1s)
  if is_first_try { tab.click("Play its call") }
  expect tab.is_disabled("Play its call") and playing().is_empty()
}

test "a call can't be played in a browser that has no sound, even before she has tried the switch" {
  Audio.is_supported.answer_next(false)
  tab = arrive()
  wait(1s)
  expect tab.is_disabled("Play its call") and Audio.open.calls.is_empty()
}

fn is_switch_on(tab: BrowserTab) -> Bool { tab.attribute("Sound", "aria-pressed") == "true" }

test "whenever the browser withholds the sound, the switch goes off, and one press brings it back" {
  set_time_limit(2m)
  way_back = each("Sound", "Play its call")
  tab = note_the_pharaoh()
  for moment in [0ms, 130ms, 900ms, 3s] {
    if calls().is_empty() { tab.click("Play its call") }
    wait(moment)
    Audio.is_suspended = true
    wait(2s)
    expect not is_switch_on(tab) and call_buttons(tab) == ["Play its call"] and playing().is_empty()
    tab.click(way_back)
    wait(3s)
    expect is_switch_on(tab) and not Audio.is_suspended and singers() == [:pharaoh]
    expect calls().size == if way_back == "Sound" { 0 } else { 1 }
  }
}

test "a call that's asked for just as the browser withholds the sound brings it back" {
  tab = note_the_pharaoh()
  Audio.is_suspended = true
  tab.click("Play its call")
  wait(3s)
  expect is_switch_on(tab) and not Audio.is_suspended and calls().size == 1
}

test "sound that's suspended with a hidden tab, or just before, comes back with it" {
  tab = note_the_pharaoh()
  for lead in [0ms, 300ms, 600ms] {
    Audio.is_suspended = true
    wait(lead)
    tab.hide()
    wait(5s)
    tab.show()
    wait(3s)
    expect is_switch_on(tab) and not Audio.is_suspended and singers() == [:pharaoh]
  }
}

// Gives a mixer the call that the page is now asking for, and listens to it as the time passes.
fn listen_to_call(edit mixer: Mixer, time: Duration) -> List<F64> {
  mixer.play(playbacks(playing()), 0.0)
  wait(time)
  tape_for(edit mixer, time).left
}

// It's a year when the woods are silent, and she has noted the Pharaoh and the Grinder.
fn note_two_broods() -> BrowserTab {
  tab = note_the_pharaoh()
  stand_at(tab, 24.5, 27.5)
  listen_in(tab, 1936)
  listen_in(tab, 1964)
  tab
}

test "a call that's played again a tenth of a second after it ended is sounding at once" {
  set_time_limit(2m)
  tab = note_two_broods()
  var mixer = mixer_playing([])
  play_call(tab, :pharaoh)
  first = listen_to_call(edit mixer, 2.9s)
  if each(true, false) { tab.click("Stop") } else { play_call(tab, :grinder) }
  _ = listen_to_call(edit mixer, 100ms)
  play_call(tab, :pharaoh)
  again = listen_to_call(edit mixer, 9.9s)

  // This is the twentieth of a second that ends a quarter of a second in.
  expect (volume(again[3200..4000]) / volume(first[3200..4000])).is_near(1.0, 0.1)
  expect call_buttons(tab) == ["Stop"]
  wait(0.1s)
  expect call_buttons(tab) == ["Play its call"]
}

type Ending = stop | another_call | switch_off | time_up

fn end_call(tab: BrowserTab, ending: Ending) {
  match ending {
    :stop => tab.click("Stop")
    :another_call => play_call(tab, :grinder)
    :switch_off => tab.click("Sound")
    :time_up => { expect becomes_true(10s, () => calls().is_empty()) }
  }
}

// With no gap, the mixer never hears of the ending, as when it's still busy with the last list.
test "however a call ends, and however soon the next begins, that starts over without a click" {
  set_time_limit(3m)
  ending = each(Ending.all)
  tab = note_two_broods()
  var mixer = mixer_playing([])
  play_call(tab, :pharaoh)
  loudness = volume(listen_to_call(edit mixer, 1s))
  for gap in [0ms, 5ms, 50ms, 150ms, 500ms] {
    end_call(tab, ending)
    if gap > 0ms { _ = listen_to_call(edit mixer, gap) }
    var undisturbed = copy mixer, rested = copy mixer
    play_call(tab, :pharaoh)
    again = listen_to_call(edit mixer, 1s)

    // After a quarter of a second, it's just what it would be after a long silence.
    rested.play([], 0.0)
    _ = tape_for(edit rested, 1s)
    rested.play(playbacks(playing()), 0.0)
    expect again[4000..] == tape_for(edit rested, 1s).left[4000..]

    // A click would be a jump, in the first millisecond, from what was about to be heard.
    before = tape_for(edit undisturbed, 5ms).left
    for i in 0..16 { expect again[i].is_near(before[i], 0.1 * loudness) }
  }
}
