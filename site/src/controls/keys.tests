import test_tabs { css, wait }
import ../testing/tabs {
  button_of, fast_forward, figures, open_town, open_window, states, time_to_hawk,
}

with test_tabs

test "the keys open a chimney, pause the world and show the guide" {
  set_time_limit(15m)
  tab = open_town()
  wait(1s)
  expect tab.is_visible("Tap a chimney to open it. Drag to sweep a hawk past.")
  tab.press("2")
  tab.press("p")
  wait(500ms)
  expect states(tab)[1] == "Open" and tab.count(css(".hint")) == 0

  paused = figures(tab)
  wait(3s)
  expect figures(tab) == paused
  tab.press("p")
  wait(3s)
  expect figures(tab) != paused

  tab.press("?")
  expect tab.has_text(css("dialog"), "Gaps get tighter as the light fails.")
}

test "a key that's held down moves a cap or pauses just once" {
  set_time_limit(15m)
  tab = open_town()
  wait(1s)
  for key in ["p", "2"] {
    tab.key_down(key)
    tab.key_repeat(key)
    tab.key_up(key)
  }

  wait(250ms)
  expect states(tab)[1] == "Open" and tab.attribute("Pause", "aria-pressed") == "true"
}

test "no key does anything more while it's held" {
  set_time_limit(15m)
  tab = open_town()
  wait(1s)
  for command in commands {
    // The world stands still once the key is down, so only the key can change the page.
    tab.click(if command.id == :pause { "Normal speed" } else { "Pause" })
    tab.key_down(command.keys)
    wait(250ms)
    pressed = tab.screen()
    for _ in 0..3 {
      tab.key_repeat(command.keys)
      wait(250ms)
      expect tab.screen() == pressed
    }

    tab.key_up(command.keys)
  }
}

test "the keys still work once the tool that had the focus is no longer offered" {
  set_time_limit(15m)
  tab = open_window(1366, 650)
  tab.press("f")
  wait(250ms)
  tab.press_in("Back", "enter")
  wait(250ms)
  expect tab.is_disabled("Back")
  tab.press("f")
  wait(250ms)
  expect tab.is_enabled("Back")
}

test "3 looks inside the school, Esc steps back, and H sends the hawk" {
  set_time_limit(15m)
  tab = open_window(1366, 650)
  fast_forward(tab, 40s)
  tab.press("3")
  wait(250ms)
  expect tab.is_enabled("Back")
  expect tab.name_of(button_of(:school)) == "Step back from the school chimney"

  tab.press("escape")
  wait(250ms)
  expect tab.is_disabled("Back")
  expect tab.name_of(button_of(:school)) == "Look inside the school chimney"

  tab.press("h")
  expect time_to_hawk(tab, 500) is not none
}
