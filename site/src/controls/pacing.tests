import test_tabs { BrowserTab, wait }
import ../testing/tabs { fast_forward, figures, open_town }
import ../viewing/pace { speeds }

with test_tabs

fn speed(tab: BrowserTab) -> Str? {
  speeds.first_where(pace => tab.attribute(pace.title, "aria-pressed") == "true")?.title
}

test "P goes on at the speed that was last running, however the pause came" {
  set_time_limit(15m)
  tab = open_town()
  wait(1s)
  for _ in 0..2 { tab.press("p") }
  expect speed(tab) == "Normal speed"

  for title in ["Fast forward", "Slow motion", "Normal speed"] {
    tab.click(title)
    tab.press("p")
    expect speed(tab) == "Pause"
    tab.press("p")
    expect speed(tab) == title

    for _ in 0..2 { tab.click("Pause") }
    expect speed(tab) == "Pause"
    tab.press("p")
    expect speed(tab) == title
  }
}

fn clock(tab: BrowserTab) -> Text { figures(tab)[3] }

// It's 155 s, and the speed is 1×.
fn open_town_after_dark() -> BrowserTab {
  tab = open_town()
  fast_forward(tab, 140s)
  tab.click("Pause")
  tab.press("s")
  wait(500ms)
  expect tab.is_disabled("Skip") and speed(tab) == "Pause" and clock(tab) == "8:07 pm"

  tab.click("Normal speed")
  wait(15s)
  expect tab.is_enabled("Skip")
  tab
}

test "Skip runs from a pause to 210 s in 2.75 s, and goes on at the last speed" {
  set_time_limit(15m)
  tab = open_town_after_dark()
  tab.click("Pause")
  tab.click("Skip")
  wait(2500ms)
  expect tab.attribute("Skip", "aria-pressed") == "true" and speed(tab) is none
  wait(250ms)
  expect clock(tab) == "3:00 pm" and figures(tab)[..2] == ["2,400", "0"]
  expect speed(tab) == "Normal speed" and tab.is_disabled("Skip")
  wait(2500ms)
  expect clock(tab) == "4:00 pm"
}

test "a speed or P ends a skip where it is, and S takes it up again" {
  set_time_limit(15m)
  tab = open_town_after_dark()
  tab.press("s")
  wait(250ms)
  tab.press("p")
  wait(1s)
  expect speed(tab) == "Pause" and clock(tab) == "12:00 am"

  // The clock now gains 36 minutes in each of the world's seconds.
  tab.press("s")
  wait(250ms)
  tab.click("Slow motion")
  wait(10s)
  expect speed(tab) == "Slow motion" and clock(tab) == "4:30 am"

  tab.press("s")
  wait(2250ms)
  expect speed(tab) == "Slow motion" and clock(tab) == "3:00 pm"
}
