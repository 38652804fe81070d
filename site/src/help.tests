import test_tabs { BrowserTab, css, wait }
import ./app { open_town }
import ./visit { Pace }

test "no key does anything more while it's held" with test_tabs {
  set_time_limit(15m)
  tab = open_town()
  wait(1s)
  for command in commands {
    // The world stands still once the key is down, so only the key can change the page.
    tab.click(if command.id == :pause { "Normal speed" } else { "Pause" })
    tab.key_down(command.keys)
    wait(250ms)
    pressed = tab.screen()
    for _ in 0..3 {
      tab.key_repeat(command.keys)
      wait(250ms)
      expect tab.screen() == pressed
    }

    tab.key_up(command.keys)
  }
}

test "the guide opens at its top, even in a window that's too short for it" with test_tabs {
  set_time_limit(15m)
  tab = open_town()
  for (width, height) in [(667, 320), (1366, 650), (1024, 500)] {
    tab.resize(width, height)
    tab.press("?")
    wait(500ms)
    (guide, title) = (tab.bounding_box(css("dialog")), tab.bounding_box(css("dialog h2")))
    expect title.y > guide.y
    tab.click("Close")
  }
}

fn speed(tab: BrowserTab) -> Str? {
  Pace.all.first_where(pace => tab.attribute(pace.title, "aria-pressed") == "true")?.title
}

test "P goes on at the speed that was last running, however the pause came" with test_tabs {
  set_time_limit(15m)
  tab = open_town()
  wait(1s)
  for _ in 0..2 { tab.press("p") }
  expect speed(tab) == "Normal speed"

  for title in ["Fast forward", "Slow motion", "Normal speed"] {
    tab.click(title)
    tab.press("p")
    expect speed(tab) == "Pause"
    tab.press("p")
    expect speed(tab) == title

    for _ in 0..2 { tab.click("Pause") }
    expect speed(tab) == "Pause"
    tab.press("p")
    expect speed(tab) == title
  }
}
