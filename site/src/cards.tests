import test_tabs { BoundingBox, BrowserTab, becomes_true, css, wait }
import ./testing/tabs {
  Pixel, Pointer, fast_forward, middle_of, open_window, press_at, time_to_hawk, window_sizes,
  words_on,
}

with test_tabs

test "a tap on the entry's card leaves the chapel capped, and one below the card opens it" {
  set_time_limit(15m)
  tab = open_window(568, 320, has_touch_screen: true)
  fast_forward(tab, 160s)
  card = tab.bounding_box(css(".entry"))
  (chapel, bottom) = (444.0, card.y + card.height)
  press_at(tab, :finger, Pixel { x: chapel, y: bottom - 1.0 })
  wait(250ms)
  expect words_on(tab, :chapel) == ["Capped"]
  press_at(tab, :finger, Pixel { x: chapel, y: bottom + 20.0 })
  wait(250ms)
  expect words_on(tab, :chapel) == ["Open"]
}

test "a click on a swift's card leaves the same swift followed" {
  set_time_limit(15m)
  tab = open_window(1366, 650)
  fast_forward(tab, 40s)
  tab.click("Follow")
  wait(250ms)
  (name, card) = (tab.texts(css(".story h2")), tab.bounding_box(css(".story")))
  press_at(tab, :mouse, middle_of(card))
  wait(250ms)
  expect tab.texts(css(".story h2")) == name
}

// It's 160 s, and the world is paused, with both cards showing.
fn open_both_cards() -> BrowserTab {
  tab = open_window(1366, 650)
  fast_forward(tab, 160s)
  tab.click("Pause")
  tab.click("Follow")
  wait(3s)
  expect tab.count(css("aside")) == 2
  tab
}

test "in any window, a tap or a click anywhere on any card does nothing" {
  set_time_limit(15m)
  tab = open_both_cards()
  for (width, height) in window_sizes {
    tab.resize(width, height)
    wait(250ms)
    before = tab.screen()
    for card in tab.bounding_boxes(css("aside")) {
      (left, top) = (card.x + 1.0, card.y + 1.0)
      (right, bottom) = (card.x + card.width - 1.0, card.y + card.height - 1.0)
      presses: List<(Pointer, F64, F64)> = [
        (:finger, left, top),
        (:finger, right, bottom),
        (:mouse, right, top),
        (:mouse, left, bottom),
      ]
      for (pointer, x, y) in presses {
        press_at(tab, pointer, Pixel { x, y })
        wait(250ms)
      }

      expect tab.screen() == before
    }
  }
}

test "a press does nothing if a card comes or goes under it before it lifts" {
  set_time_limit(15m)
  tab = open_window(568, 320)
  fast_forward(tab, 149s)
  cap = BoundingBox { x: 444.0, y: 175.0, width: 1.0, height: 1.0 }
  for is_covered_at_first in [false, true] {
    tab.point_at(css("main"), cap.x, cap.y)
    tab.pointer_down()
    expect becomes_true(60s, () => is_under_entry(tab, cap) != is_covered_at_first)
    tab.pointer_up()
    wait(250ms)
    expect words_on(tab, :chapel) == ["Capped"]
  }

  press_at(tab, :mouse, Pixel { x: cap.x, y: cap.y })
  wait(250ms)
  expect words_on(tab, :chapel) == ["Open"]
}

fn is_under_entry(tab: BrowserTab, place: BoundingBox) -> Bool {
  tab.count(css(".entry")) == 1 and tab.bounding_box(css(".entry")).overlaps(place)
}

// One finger lands on the card and one on the sky below it, and they move apart.
fn pinch_from(tab: BrowserTab, card: Str) {
  box = tab.bounding_box(card)
  tab.finger_down(css("main"), 195.0, box.y + 20.0)
  tab.finger_down(css("main"), 195.0, 400.0, finger: 2)
  tab.finger_move(css("main"), 195.0, box.y + 5.0)
  tab.finger_move(css("main"), 195.0, 550.0, finger: 2)
  for finger in [1, 2] { tab.finger_up(finger: finger) }
  wait(250ms)
}

fn is_zoomed_by_hand(tab: BrowserTab) -> Bool {
  tab.is_enabled("Back") and tab.count(css(".story")) == 0
}

test "a pinch or a drag that begins on a card works as it does on the sky" {
  set_time_limit(15m)
  tab = open_window(390, 750, has_touch_screen: true)
  fast_forward(tab, 40s)
  tab.click("Follow")
  wait(250ms)
  pinch_from(tab, css(".story"))
  expect is_zoomed_by_hand(tab) and time_to_hawk(tab, 500) is none

  tab.click("Back")
  fast_forward(tab, 119s)
  pinch_from(tab, css(".entry"))
  expect is_zoomed_by_hand(tab)

  // The news tells of no hawk at night, but the swift in the middle of the window does.
  for card in [css(".story"), css(".entry")] {
    tab.click("Follow")
    expect becomes_true(5s, () => not tab.has_text(css(".story p"), "Fleeing the hawk."))
    wait(1s)
    tab.finger_down(css("main"), 195.0, tab.bounding_box(card).y + 20.0)
    tab.finger_move(css("main"), 195.0, 375.0)
    expect becomes_true(3s, () => tab.has_text(css(".story p"), "Fleeing the hawk."))
    tab.finger_up()
  }
}

// A test's wheel goes straight to its target, but `point_at` fails unless the pointer gets there.
test "over either card, the pointer and so its wheel reach the sky" {
  set_time_limit(15m)
  tab = open_both_cards()
  for card in tab.bounding_boxes(css("aside")) {
    tab.point_at(css("canvas"), middle_of(card).x, middle_of(card).y)
  }
}

test "in any window, a tap on the guide's Close works, even over a card or after a tap on one" {
  set_time_limit(15m)
  tab = open_both_cards()
  var times_over_card = 0
  for (width, height) in window_sizes {
    tab.resize(width, height)
    entry = tab.bounding_box(css(".entry"))
    press_at(tab, :finger, Pixel { x: entry.x + 20.0, y: entry.y + 20.0 })
    wait(250ms)
    tab.press("?")
    wait(500ms)
    tab.focus("Close")
    close = tab.bounding_box("Close")
    middle = BoundingBox { x: middle_of(close).x, y: middle_of(close).y, width: 1.0, height: 1.0 }
    times_over_card += tab.bounding_boxes(css("aside")).count(card => card.overlaps(middle))
    tab.finger_down("Close", close.width / 2.0, close.height / 2.0)
    tab.finger_up()
    wait(250ms)
    expect tab.count(css("dialog")) == 0
  }

  expect times_over_card > 0
}
