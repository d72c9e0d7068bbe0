import test_tabs { wait }
import ./visits { arrive, is_switch_on }

with test_tabs

test "the welcome's button switches the sound on, and it can be switched off and on again" {
  tab = arrive(wants_sound: true)
  wait(1s)
  expect is_switch_on(tab) and tab.is_enabled("Volume")
  tab.click("Sound")
  expect tab.attribute("Sound", "aria-pressed") == "false" and tab.is_disabled("Volume")
  tab.click("Sound")
  expect is_switch_on(tab)
}

test "there's no sound for someone who asks for none" {
  expect arrive().attribute("Sound", "aria-pressed") == "false"
}
