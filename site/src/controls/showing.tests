import test_tabs { css, wait }
import ../testing/tabs { fast_forward, open_window }

with test_tabs

test "the hint outlasts a change of speed, the log and the guide, and goes at Follow" {
  set_time_limit(15m)
  tab = open_window(1366, 650)
  wait(1s)
  for button in ["Fast forward", "Log", "Close the log", "About", "Close"] {
    tab.click(button)
    wait(250ms)
    expect tab.texts(css(".hint")) == ["Tap a chimney to open it. Drag to sweep a hawk past."]
  }

  tab.click("Follow")
  expect tab.count(css(".hint")) == 0
}

test "the log takes the place of the entry's card, which comes back when it's closed" {
  set_time_limit(15m)
  tab = open_window(1366, 650)
  fast_forward(tab, 160s)
  tab.press("l")
  expect tab.texts(css("aside h2")) == ["The log"]
  tab.click("Close the log")
  expect tab.texts(css("aside h2")) == ["Evening 1 wasn't good"]
}
