// These follow a call from its button in the notebook to what the audio is told to play.
import test_tabs { BrowserTab, becomes_true, css, wait }
import ../song/measures {
  decibels_over_wind, mixer_playing, playback_over_wind, playbacks, tape_for, volume,
}
import ../song/mixer { Mixer }
import ../song/voice { Part }
import ../views/visits {
  arrive, call_buttons, is_switch_on, learn_every_cycle, listen_in, note_the_pharaoh, open_section,
  stand_at, travel, years_saved,
}
import ./audio { Audio }
import ./fake_audio { FakeAudio, calls, playing, singers }

with test_tabs, Audio = FakeAudio {}

fn open_entry(tab: BrowserTab, species: Species) {
  if tab.count(css("#brood-{species.name} .notes")) == 0 {
    tab.click(css("#brood-{species.name} .heading"))
  }
}

fn play_call(tab: BrowserTab, species: Species) {
  open_entry(tab, species)
  tab.click("Play its call")
}

fn is_over_wind(species: Species, decibels: F64) -> Bool {
  decibels_over_wind(species, playing()).is_near(decibels, 1.0)
}

test "a brood's call plays for ten seconds, over a quieter chorus, and a rumor has none" {
  tab = note_the_pharaoh()
  expect call_buttons(tab) == ["Play its call"] and tab.count(css(".rumor")) == 5
  before = playing()
  expect is_over_wind(:pharaoh, 20.0)
  tab.click("Play its call")
  expect call_buttons(tab) == ["Stop"] and tab.is_focused("Stop")
  expect calls() == [:pharaoh] and is_over_wind(:pharaoh, 10.0)
  expect tab.texts(css(".heard")) == ["Pharaoh loud, all around"]
  wait(9.9s)
  expect call_buttons(tab) == ["Stop"]
  wait(0.1s)
  expect call_buttons(tab) == ["Play its call"] and playing() == before
}

test "a call plays in a silent year, and is neither captioned nor noted" {
  tab = note_the_pharaoh()
  tab.click("13 years")
  listen_in(tab, 1964)
  saved = tab.stored(:local, "notebooks")
  tab.click("Play its call")
  expect playing()[..2].map(part => part.source) == [:wind(0), :wind(1)]
  expect playing().size == 3 and calls() == [:pharaoh]
  expect playing()[2].pan == 0.0 and playback_over_wind(playing()) >= 15.0
  wait(5s)
  expect tab.texts(css(".heard")) == ["Only the wind"]
  wait(6s)
  expect tab.stored(:local, "notebooks") == saved

  // A page that's unloading can't reach the fake audio, so it's hushed first.
  tab.hide()
  tab.reload()
  expect years_saved(tab, 1, :pharaoh) == [1962]
  expect tab.texts(css("#brood-pharaoh small")) == ["Cycle unknown, uncharted"]
}

test "the woods are still heard and noted during a call" {
  tab = note_the_pharaoh()
  tab.click("13 years")
  listen_in(tab, 1964)
  tab.click("Play its call")
  wait(3s)
  listen_in(tab, 1975)
  expect calls() == [:pharaoh] and is_over_wind(:pharaoh, 10.0)
  expect years_saved(tab, 1, :pharaoh) == [1962, 1975]
  expect tab.texts(css("#brood-pharaoh small")) == ["Every 13 years, uncharted"]
  wait(5s)
  expect calls() == [] and is_over_wind(:pharaoh, 20.0)
}

test "a second call ends the first and has its own ten seconds, and Stop brings the duet back" {
  set_time_limit(2m)
  tab = note_the_pharaoh()
  stand_at(tab, 24.5, 27.5)
  listen_in(tab, 1936)
  expect is_over_wind(:pharaoh, 18.0) and is_over_wind(:grinder, 15.0)
  play_call(tab, :grinder)
  expect calls() == [:grinder]
  expect is_over_wind(:pharaoh, 8.0) and is_over_wind(:grinder, 5.0)
  wait(4s)
  open_entry(tab, :pharaoh)
  expect calls() == [:grinder] and call_buttons(tab) == ["Play its call"]
  tab.click("Play its call")
  wait(9.9s)
  expect calls() == [:pharaoh]
  expect is_over_wind(:pharaoh, 8.0) and is_over_wind(:grinder, 5.0)
  if each(true, false) { tab.click("Stop") } else { wait(0.1s) }
  expect calls() == [] and is_over_wind(:pharaoh, 18.0) and is_over_wind(:grinder, 15.0)
}

test "a call doesn't count in a take" {
  set_time_limit(2m)
  tab = note_the_pharaoh()
  learn_every_cycle(tab, 1)
  is_playing = each(true, false)
  if is_playing { play_call(tab, :grinder) }
  open_section(tab, "Duets")
  tab.click(css("#duet-pharaoh-grinder .recorder button"))
  expect calls().has(:grinder) == is_playing
  expect tab.texts(css("#duet-pharaoh-grinder .outcome")) == [
    "Take 1: only the Pharaoh was singing there in 1962. Look on the dial for a year when both are due.",
  ]
}

test "a call switches the sound on for good, and switching it off ends the call for good" {
  tab = arrive()
  wait(1s)
  tab.click("Play its call")
  expect calls() == [:pharaoh]
  wait(10s)
  expect calls() == [] and singers() == [:pharaoh]
  expect is_switch_on(tab)
  tab.click("Play its call")
  tab.click("Sound")
  expect call_buttons(tab) == ["Play its call"] and playing().is_empty()
  tab.click("Sound")
  expect calls() == [] and singers() == [:pharaoh]
}

test "a call ends when she goes to another county, even one where she has heard that brood" {
  set_time_limit(2m)
  tab = arrive(wants_sound: true)
  if each(true, false) { learn_every_cycle(tab, 2) }
  wait(1s)
  play_call(tab, :pharaoh)
  travel(tab, 1)
  expect calls() == [:pharaoh]
  travel(tab, 2)
  expect calls() == []
  wait(1s)
  expect calls() == []
  travel(tab, 1)
  expect calls() == []
}

test "a call follows the volume, and goes on while she walks, zooms and sketches" {
  set_time_limit(2m)
  tab = note_the_pharaoh()
  tab.type("Volume", "100")
  tab.click("Play its call")
  full = playing()
  tab.type("Volume", "50")
  expect playing() == full.map(part => Part { ..part, level: part.level / 4.0 })
  call = playbacks(playing())
  stand_at(tab, 20.5, 28.5)
  tab.click("Zoom in")
  wait(1s)
  tab.click("Sketch its territory")
  tab.press("space")
  expect tab.is_enabled("Check") and call.size == 1 and playbacks(playing()) == call
}

test "a call is silent in a hidden tab, where its ten seconds run on" {
  tab = note_the_pharaoh()
  tab.click("Play its call")
  tab.hide()
  expect playing().is_empty()
  wait(6s)
  tab.show()
  expect calls() == [:pharaoh]
  wait(4s)
  expect calls() == []
}

test "a call that the browser withholds doesn't come back with the sound" {
  tab = note_the_pharaoh()
  was_on = each(true, false)
  if not was_on { tab.click("Sound") }
  Audio.resume.answer_next(:refused)
  tab.click("Play its call")
  if was_on {
    tab.hide()
    tab.show()
  }

  expect call_buttons(tab) == ["Play its call"] and playing().is_empty()
  tab.click("Sound")
  expect calls() == [] and singers() == [:pharaoh]
}

test "a call ends if another tab loses her notes on that brood" {
  tab = note_the_pharaoh()
  tab.click("Play its call")
  tab.store(:local, "notebooks", `{"notebooks":[]}`)
  expect calls() == [] and tab.count(css(".rumor")) == 6
  listen_in(tab, 1975)
  expect calls() == [] and call_buttons(tab) == ["Play its call"]
}

test "a call can't be played once the sound has failed to start" {
  if each(true, false) { Audio.open.answer_next(false) } else { Audio.resume.answer_next(:refused) }
  is_first_try = each(true, false)
  tab = arrive(wants_sound: not is_first_try)
  wait(1s)
  if is_first_try { tab.click("Play its call") }
  expect tab.is_disabled("Play its call") and playing().is_empty()
}

test "a call can't be played in a browser that has no sound, even before she has tried the switch" {
  Audio.is_supported.answer_next(false)
  tab = arrive()
  wait(1s)
  expect tab.is_disabled("Play its call") and Audio.open.calls.is_empty()
}

test "a call that's asked for just as the browser withholds the sound brings it back" {
  tab = note_the_pharaoh()
  Audio.is_suspended = true
  tab.click("Play its call")
  wait(3s)
  expect is_switch_on(tab) and not Audio.is_suspended and calls().size == 1
}

// Gives a mixer the call that the page is now asking for, and listens to it as the time passes.
fn listen_to_call(edit mixer: Mixer, time: Duration) -> List<F64> {
  mixer.play(playbacks(playing()), 0.0)
  wait(time)
  tape_for(edit mixer, time).left
}

// It's a year when the woods are silent, and she has noted the Pharaoh and the Grinder.
fn note_two_broods() -> BrowserTab {
  tab = note_the_pharaoh()
  stand_at(tab, 24.5, 27.5)
  listen_in(tab, 1936)
  listen_in(tab, 1964)
  tab
}

test "a call that's played again a tenth of a second after it ended is sounding at once" {
  set_time_limit(2m)
  tab = note_two_broods()
  var mixer = mixer_playing([])
  play_call(tab, :pharaoh)
  first = listen_to_call(edit mixer, 2.9s)
  if each(true, false) { tab.click("Stop") } else { play_call(tab, :grinder) }
  _ = listen_to_call(edit mixer, 100ms)
  play_call(tab, :pharaoh)
  again = listen_to_call(edit mixer, 9.9s)

  // This is the twentieth of a second that ends a quarter of a second in.
  expect (volume(again[3200..4000]) / volume(first[3200..4000])).is_near(1.0, 0.1)
  expect call_buttons(tab) == ["Stop"]
  wait(0.1s)
  expect call_buttons(tab) == ["Play its call"]
}

type Ending = stop | another_call | switch_off | time_up

fn end_call(tab: BrowserTab, ending: Ending) {
  match ending {
    :stop => tab.click("Stop")
    :another_call => play_call(tab, :grinder)
    :switch_off => tab.click("Sound")
    :time_up => { expect becomes_true(10s, () => calls().is_empty()) }
  }
}

// With no gap, the mixer never hears of the ending, as when it's still busy with the last list.
test "however a call ends, and however soon the next begins, that starts over without a click" {
  set_time_limit(3m)
  ending = each(Ending.all)
  tab = note_two_broods()
  var mixer = mixer_playing([])
  play_call(tab, :pharaoh)
  loudness = volume(listen_to_call(edit mixer, 1s))
  for gap in [0ms, 5ms, 50ms, 150ms, 500ms] {
    end_call(tab, ending)
    if gap > 0ms { _ = listen_to_call(edit mixer, gap) }
    var undisturbed = copy mixer, rested = copy mixer
    play_call(tab, :pharaoh)
    again = listen_to_call(edit mixer, 1s)

    // After a quarter of a second, it's just what it would be after a long silence.
    rested.play([], 0.0)
    _ = tape_for(edit rested, 1s)
    rested.play(playbacks(playing()), 0.0)
    expect again[4000..] == tape_for(edit rested, 1s).left[4000..]

    // A click would be a jump, in the first millisecond, from what was about to be heard.
    before = tape_for(edit undisturbed, 5ms).left
    for i in 0..16 { expect again[i].is_near(before[i], 0.1 * loudness) }
  }
}
