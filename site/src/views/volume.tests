import test_tabs { open_tab, wait }
import ./visits { arrive }

with test_tabs

test "the welcome's button switches the sound on, and it can be switched off and on again" {
  tab = open_tab("/")
  tab.set_frame_rate(4)
  tab.click("Start listening")
  wait(1s)
  expect tab.attribute("Sound", "aria-pressed") == "true" and tab.is_enabled("Volume")
  tab.click("Sound")
  expect tab.attribute("Sound", "aria-pressed") == "false" and tab.is_disabled("Volume")
  tab.click("Sound")
  expect tab.attribute("Sound", "aria-pressed") == "true"
}

test "there's no sound for someone who asks for none" {
  expect arrive().attribute("Sound", "aria-pressed") == "false"
}
