import test_tabs { BrowserTab, css, wait }
import ./testing/tabs { fast_forward, figures, open_town, open_window, window_sizes }
import ./visit { speeds }

test "no key does anything more while it's held" with test_tabs {
  set_time_limit(15m)
  tab = open_town()
  wait(1s)
  for command in commands {
    // The world stands still once the key is down, so only the key can change the page.
    tab.click(if command.id == :pause { "Normal speed" } else { "Pause" })
    tab.key_down(command.keys)
    wait(250ms)
    pressed = tab.screen()
    for _ in 0..3 {
      tab.key_repeat(command.keys)
      wait(250ms)
      expect tab.screen() == pressed
    }

    tab.key_up(command.keys)
  }
}

test "the guide opens at its top, even in a window that's too short for it" with test_tabs {
  set_time_limit(15m)
  tab = open_town()
  for (width, height) in [(667, 320), (1366, 650), (1024, 500)] {
    tab.resize(width, height)
    tab.press("?")
    wait(500ms)
    (guide, title) = (tab.bounding_box(css("dialog")), tab.bounding_box(css("dialog h2")))
    expect title.y > guide.y
    tab.click("Close")
  }
}

test "in half of a laptop's screen, ? lists all eleven keys" with test_tabs {
  set_time_limit(15m)
  tab = open_window(683, 650)
  tab.press("?")
  expect tab.texts(css("dialog kbd.shortcut"))
    == ["1", "2", "3", "4", "H", "F", "Esc", "P", "S", "L", "?"]
}

test "in any window, ? and About list every key uncut, and Close can be reached" with test_tabs {
  set_time_limit(15m)
  tab = open_window(1366, 650)
  for (width, height) in window_sizes {
    tab.resize(width, height)
    for is_by_key in [true, false] {
      if is_by_key { tab.press("?") } else { tab.click("About") }
      wait(500ms)
      expect tab.texts(css("dialog dt")) == commands.map(command => command.label)
      expect tab.texts(css("dialog kbd.shortcut")).size == commands.size
      expect tab.bounding_boxes(css("dialog dt, dialog kbd"))
        .all(box => 0.0 <= box.x <= F64(width) - box.width)
      expect not tab.overflows_horizontally(css("dialog, dialog dl, dialog dt"))
      tab.click("Close")
      expect tab.count(css("dialog")) == 0
    }
  }
}

test "the guide tells of the oven, and that it waits for the swifts" with test_tabs {
  set_time_limit(15m)
  tab = open_town()
  tab.press("?")
  expect tab.has_text(css("dialog"), "Every morning the bakery lights its oven")
  expect tab.has_text(css("dialog"), "it waits until the last has left.")
}

fn speed(tab: BrowserTab) -> Str? {
  speeds.first_where(pace => tab.attribute(pace.title, "aria-pressed") == "true")?.title
}

test "P goes on at the speed that was last running, however the pause came" with test_tabs {
  set_time_limit(15m)
  tab = open_town()
  wait(1s)
  for _ in 0..2 { tab.press("p") }
  expect speed(tab) == "Normal speed"

  for title in ["Fast forward", "Slow motion", "Normal speed"] {
    tab.click(title)
    tab.press("p")
    expect speed(tab) == "Pause"
    tab.press("p")
    expect speed(tab) == title

    for _ in 0..2 { tab.click("Pause") }
    expect speed(tab) == "Pause"
    tab.press("p")
    expect speed(tab) == title
  }
}

fn clock(tab: BrowserTab) -> Text { figures(tab)[3] }

// It's 155 s, and the speed is 1×.
fn open_town_after_dark() -> BrowserTab {
  tab = open_town()
  fast_forward(tab, 140s)
  tab.click("Pause")
  tab.press("s")
  wait(500ms)
  expect tab.is_disabled("Skip") and speed(tab) == "Pause" and clock(tab) == "8:07 pm"

  tab.click("Normal speed")
  wait(15s)
  expect tab.is_enabled("Skip")
  tab
}

test "Skip runs from a pause to 210 s in 2.75 s, and goes on at the last speed" with test_tabs {
  set_time_limit(15m)
  tab = open_town_after_dark()
  tab.click("Pause")
  tab.click("Skip")
  wait(2500ms)
  expect tab.attribute("Skip", "aria-pressed") == "true" and speed(tab) is none
  wait(250ms)
  expect clock(tab) == "3:00 pm" and figures(tab)[..2] == ["2,400", "0"]
  expect speed(tab) == "Normal speed" and tab.is_disabled("Skip")
  wait(2500ms)
  expect clock(tab) == "4:00 pm"
}

test "a speed or P ends a skip where it is, and S takes it up again" with test_tabs {
  set_time_limit(15m)
  tab = open_town_after_dark()
  tab.press("s")
  wait(250ms)
  tab.press("p")
  wait(1s)
  expect speed(tab) == "Pause" and clock(tab) == "12:00 am"

  // The clock now gains 36 minutes in each of the world's seconds.
  tab.press("s")
  wait(250ms)
  tab.click("Slow motion")
  wait(10s)
  expect speed(tab) == "Slow motion" and clock(tab) == "4:30 am"

  tab.press("s")
  wait(2250ms)
  expect speed(tab) == "Slow motion" and clock(tab) == "3:00 pm"
}
