// That the switch shows whether there's sound, whatever the browser does.
import test_tabs { wait }
import ../views/visits { arrive, call_buttons, is_switch_on, note_the_pharaoh }
import ./fake_audio { FakeAudio, calls, playing, singers }

with test_tabs, Audio = FakeAudio {}

test "the audio isn't touched for someone who asks for no sound" {
  tab = arrive()
  tab.click("A year later")
  tab.hide()
  tab.show()
  expect Audio.open.calls.is_empty() and Audio.resume.calls.is_empty()
  expect Audio.play.calls.is_empty()
}

test "she's told when the browser has no sound, or won't start it" {
  if each(true, false) { Audio.open.answer_next(false) } else { Audio.resume.answer_next(:refused) }
  tab = arrive(wants_sound: true)
  expect tab.is_visible("No sound in this browser. Follow the ring instead.")
  tab.press("m")
  expect playing().is_empty()
}

test "she's told when the mixer won't load" {
  Audio.wait_for_mixer.answer_next(:missing)
  tab = note_the_pharaoh()
  expect tab.is_visible("No sound in this browser. Follow the ring instead.")
  expect tab.is_disabled("Play its call") and playing().is_empty()
}

test "the sound can be switched on again after a phone call" {
  tab = arrive(wants_sound: true)
  tab.hide()
  Audio.resume.answer_next(:refused)
  tab.show()
  expect not tab.is_visible("No sound in this browser. Follow the ring instead.")
  tab.click("Sound")
  expect singers() == [:pharaoh]
}

test "once the sound has started, the switch shows each refusal and works when they stop" {
  set_time_limit(2m)
  tab = arrive(wants_sound: true)
  for was_on in [true, false] {
    for refused_presses in 0..=2 {
      if not was_on { tab.click("Sound") }
      for _ in 0..=refused_presses { Audio.resume.answer_next(:refused) }
      tab.hide()
      tab.show()
      for _ in 0..refused_presses { tab.press("m") }
      expect playing().is_empty() and tab.attribute("Sound", "aria-pressed") == "false"
      tab.click("Sound")
      expect singers() == [:pharaoh]
    }
  }
}

test "whenever the browser withholds the sound, the switch goes off, and one press brings it back" {
  set_time_limit(2m)
  way_back = each("Sound", "Play its call")
  tab = note_the_pharaoh()
  for moment in [0ms, 130ms, 900ms, 3s] {
    if calls().is_empty() { tab.click("Play its call") }
    wait(moment)
    Audio.is_suspended = true
    wait(2s)
    expect not is_switch_on(tab) and call_buttons(tab) == ["Play its call"] and playing().is_empty()
    tab.click(way_back)
    wait(3s)
    expect is_switch_on(tab) and not Audio.is_suspended and singers() == [:pharaoh]
    expect calls().size == if way_back == "Sound" { 0 } else { 1 }
  }
}

test "sound that's suspended with a hidden tab, or just before, comes back with it" {
  tab = note_the_pharaoh()
  for lead in [0ms, 300ms, 600ms] {
    Audio.is_suspended = true
    wait(lead)
    tab.hide()
    wait(5s)
    tab.show()
    wait(3s)
    expect is_switch_on(tab) and not Audio.is_suspended and singers() == [:pharaoh]
  }
}
