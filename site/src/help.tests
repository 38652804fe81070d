import test_tabs { css, wait }
import ./testing/tabs { open_town, open_window, window_sizes }

with test_tabs

test "the guide opens at its top, even in a window that's too short for it" {
  set_time_limit(15m)
  tab = open_town()
  for (width, height) in [(667, 320), (1366, 650), (1024, 500)] {
    tab.resize(width, height)
    tab.press("?")
    wait(500ms)
    (guide, title) = (tab.bounding_box(css("dialog")), tab.bounding_box(css("dialog h2")))
    expect title.y > guide.y
    tab.click("Close")
  }
}

test "in half of a laptop's screen, ? lists all eleven keys" {
  set_time_limit(15m)
  tab = open_window(683, 650)
  tab.press("?")
  expect tab.texts(css("dialog kbd.shortcut"))
    == ["1", "2", "3", "4", "H", "F", "Esc", "P", "S", "L", "?"]
}

test "in any window, ? and About list every key uncut, and Close can be reached" {
  set_time_limit(15m)
  tab = open_window(1366, 650)
  for (width, height) in window_sizes {
    tab.resize(width, height)
    for is_by_key in [true, false] {
      if is_by_key { tab.press("?") } else { tab.click("About") }
      wait(500ms)
      expect tab.texts(css("dialog dt")) == keys.commands.map(command => command.label)
      expect tab.texts(css("dialog kbd.shortcut")).size == keys.commands.size
      expect tab.bounding_boxes(css("dialog dt, dialog kbd"))
        .all(box => 0.0 <= box.x <= F64(width) - box.width)
      expect not tab.overflows_horizontally(css("dialog, dialog dl, dialog dt"))
      tab.click("Close")
      expect tab.count(css("dialog")) == 0
    }
  }
}

test "the guide tells of the oven, and that it waits for the swifts" {
  set_time_limit(15m)
  tab = open_town()
  tab.press("?")
  expect tab.has_text(css("dialog"), "Every morning the bakery lights its oven")
  expect tab.has_text(css("dialog"), "it waits until the last has left.")
}
