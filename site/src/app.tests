import test_tabs { BrowserTab, css, wait }
import ./views/visits { arrive, listen_in, open_section, outcome_on, pixel_of }

with test_tabs

fn press_in_turn(tab: BrowserTab, buttons: [Text]) {
  for button in buttons {
    tab.click(button)
    wait(1s)
  }
}

test "the README's first duet plays as it's shown" {
  set_time_limit(2m)
  tab = arrive("/?county=1", wants_sound: true)
  wait(1s)
  expect tab.is_visible("A new voice: the Pharaoh.")
  press_in_turn(tab, ["13 years", "On to 1975"])
  expect tab.is_visible("The Pharaoh returns every 13 years.")
  expect tab.has_text(css("#brood-grinder"), "a din at Dunmore Grove in the 1930s")
  listen_in(tab, 1936)
  press_in_turn(tab, [css("button", text: "Dunmore Grove")])
  expect tab.is_visible("A new voice: the Grinder.")
  press_in_turn(tab, ["17 years", "Back to 1919"])
  expect tab.is_visible("A letter asks for the Pharaoh and the Grinder together.")
  press_in_turn(tab, ["On to 1936"])

  // Dunmore Grove is at (35.5, 26.5), and the ring's radius is 5.08 plots.
  (x, y) = pixel_of(tab, 35.5 - 5.08, 26.5)
  for _ in 0..2 {
    tab.point_at(css("#map"), x, y)
    tab.pointer_down()
    tab.pointer_up()
    wait(1s)
  }

  expect tab.texts(css(".heard b")) == ["Pharaoh", "Grinder"]
  open_section(tab, "Duets")
  press_in_turn(tab, ["Record here in 1936"])
  expect outcome_on(tab, "duet-pharaoh-grinder") == "Recorded in 1936, on take 1."
}

test "no clicks or keys at random make the page panic" {
  set_time_limit(5m)
  tab = arrive()
  wait(1s)
  tab.run_random_steps(60)
}
