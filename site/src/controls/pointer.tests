import random
import shading { vec2 }
import test_tabs { BrowserTab, css, wait }
import ../testing/tabs {
  Pixel, fast_forward, middle_of, news, open_town, open_window, pixel_over, press_at, states,
  time_to_hawk,
}

with test_tabs

// ## Taps and clicks

test "close up, a tap on a clinging swift brings up its card" {
  set_time_limit(15m)
  tab = open_town()
  wait(70s)
  press_at(tab, :mouse, pixel_over(vec2(-3, -8)))
  wait(3s)
  expect tab.is_visible("Step back from the school chimney") and tab.count(css(".story")) == 0

  // The settled crowd now fills the bottom of the window.
  press_at(tab, :mouse, Pixel { x: 500.0, y: 420.0 })
  wait(250ms)
  expect tab.has_text(css(".story h2"), "Swift no. ")
    and tab.has_text(css(".story p"), "Clinging in row ")
}

test "a right click on a chimney leaves its cap alone" {
  set_time_limit(15m)
  tab = open_town()

  // At this size the school's chimney is in the middle of the window.
  tab.resize(1000, 700)
  wait(1s)
  tab.right_click(css("canvas"))
  wait(250ms)
  expect states(tab)[2].ends_with(" circling")
  tab.click(css("canvas"))
  wait(250ms)
  expect states(tab)[2] == "Capped"
}

// ## Drags and pinches

test "on a phone every button is on the screen, and two fingers zoom" {
  set_time_limit(15m)
  tab = open_town()
  tab.resize(360, 740)
  wait(1s)
  tab.finger_down(css("canvas"), 150.0, 400.0)
  tab.finger_down(css("canvas"), 210.0, 400.0, finger: 2)
  tab.finger_move(css("canvas"), 300.0, 400.0, finger: 2)
  wait(500ms)
  expect tab.is_enabled("Back") and news(tab) == "Sunset. The swifts are gathering."
  expect tab.bounding_boxes(css("footer button")).all(box => 0.0 <= box.x <= 360.0 - box.width)
}

test "the finger that's left at the end of a pinch doesn't call the hawk" {
  set_time_limit(15m)
  tab = open_town()
  wait(1s)
  tab.finger_down(css("canvas"), 450.0, 200.0)
  tab.finger_down(css("canvas"), 510.0, 200.0, finger: 2)
  tab.finger_move(css("canvas"), 600.0, 200.0, finger: 2)
  tab.finger_up(finger: 2)
  tab.finger_move(css("canvas"), 449.0, 200.0)
  wait(250ms)
  expect tab.is_enabled("Back") and news(tab) == "Sunset. The swifts are gathering."
}

// Puts this many fingers down, and then moves and lifts them in any order, with a frame after each
// move. Returns whether a hawk came.
fn touch_at_random(tab: BrowserTab, edit rng: random.Rng, count: Int) -> Bool {
  var down = List.filled_by(count, k => k + 1), saw_hawk = false
  for finger in down {
    tab.finger_down(css("canvas"), F64(finger) * 180.0, 340.0, finger: finger)
  }

  rng.shuffle(edit down)
  while not down.is_empty() {
    (x, y) = (rng.float() * 1000.0, rng.float() * 300.0)
    tab.finger_move(css("canvas"), x, y, finger: down[rng.below(down.size)])
    wait(250ms)
    saw_hawk = saw_hawk or news(tab) == "A hawk! The swifts scatter."
    if rng.chance(0.6) { tab.finger_up(finger: down.remove(0)) }
  }

  saw_hawk
}

test "one finger's drag calls the hawk, and a touch by several never does, or moves a cap" {
  set_time_limit(15m)
  tab = open_town()
  wait(1s)
  var rng = random.new(1)
  for count in [2, 1, 3, 2, 2, 4, 1, 3, 2, 1] {
    expect touch_at_random(tab, edit rng, count) == (count == 1)
    wait(3s)
    expect states(tab).map(state => state == "Capped") == [true, true, false, true]
  }
}

// Presses the mouse's button and drags it to the middle of the sky, where it stays down.
fn drag_from(tab: BrowserTab, start: Pixel) {
  tab.point_at(css("main"), start.x, start.y)
  tab.pointer_down()
  tab.point_at(css("main"), 683.0, 200.0)
  wait(500ms)
}

test "a hawk that's dragged during a pause comes afterwards only if it's still held" {
  set_time_limit(15m)
  tab = open_window(1366, 650)
  sky = Pixel { x: 400.0, y: 200.0 }
  fast_forward(tab, 40s)
  tab.click("Pause")
  drag_from(tab, sky)
  tab.pointer_up()
  tab.press("p")
  expect time_to_hawk(tab, 3000) is none

  tab.click("Pause")
  drag_from(tab, sky)
  expect time_to_hawk(tab, 500) is none
  tab.press("p")
  expect time_to_hawk(tab, 500) is not none
}

test "neither a click nor a drag gets through the log to the sky" {
  set_time_limit(15m)
  tab = open_window(1366, 650)
  fast_forward(tab, 40s)
  tab.click("Pause")
  tab.click("Follow")
  tab.press("l")
  wait(250ms)
  (followed, heading) = (tab.texts(css(".story h2")), middle_of(tab.bounding_box(css(".log h2"))))
  press_at(tab, :mouse, heading)
  wait(250ms)
  expect followed.size == 1 and tab.texts(css(".story h2")) == followed

  drag_from(tab, heading)
  tab.press("p")
  expect time_to_hawk(tab, 1000) is none
  expect tab.attribute("Normal speed", "aria-pressed") == "true"
}

// ## The wheel

// A negative turn zooms in.
fn roll_wheel(tab: BrowserTab, pixels: F64) {
  tab.scroll_by(css("canvas"), 0.0, pixels)
  wait(250ms)
}

test "the wheel offers Back until it has zoomed out again, and lets a followed swift go" {
  set_time_limit(15m)
  tab = open_window(1366, 650)
  wait(2s)
  roll_wheel(tab, -300.0)
  expect tab.is_enabled("Back")
  roll_wheel(tab, 600.0)
  expect tab.is_disabled("Back")

  wait(500ms)
  fast_forward(tab, 37s)
  tab.click("Follow")
  wait(2s)
  expect tab.count(css(".story")) == 1
  roll_wheel(tab, -100.0)
  expect tab.count(css(".story")) == 0 and tab.is_enabled("Back")
}

// ## The wait for a second finger

// The frames are 20 ms apart, so that several come while the fingers land.
fn open_town_for_fingers() -> BrowserTab {
  tab = open_town()
  wait(1s)
  tab.set_frame_rate(50)
  wait(500ms)
  tab
}

test "a pinch whose first finger slides before the second lands zooms, and calls no hawk" {
  set_time_limit(15m)
  tab = open_town_for_fingers()
  tab.finger_down(css("canvas"), 485.0, 160.0)
  tab.finger_move(css("canvas"), 460.0, 160.0)
  expect time_to_hawk(tab, 100) is none
  tab.finger_down(css("canvas"), 520.0, 160.0, finger: 2)
  tab.finger_move(css("canvas"), 600.0, 160.0, finger: 2)
  expect time_to_hawk(tab, 200) is none
  tab.finger_up()
  tab.finger_up(finger: 2)
  expect time_to_hawk(tab, 200) is none and tab.is_enabled("Back")
}

test "a quick swipe does nothing, and a longer drag calls the hawk" {
  set_time_limit(15m)
  tab = open_town_for_fingers()
  tab.finger_down(css("canvas"), 485.0, 160.0)
  tab.finger_move(css("canvas"), 600.0, 160.0)
  expect time_to_hawk(tab, 90) is none
  tab.finger_up()
  expect time_to_hawk(tab, 300) is none
  expect tab.count(css(".hint")) == 1 and tab.is_disabled("Back")

  tab.finger_down(css("canvas"), 485.0, 160.0)
  tab.finger_move(css("canvas"), 600.0, 160.0)
  expect time_to_hawk(tab, 500) is not none and tab.count(css(".hint")) == 0
}

test "a drag of the mouse calls the hawk at the next frame" {
  set_time_limit(15m)
  tab = open_town_for_fingers()
  tab.point_at(css("canvas"), 485.0, 160.0)
  tab.pointer_down()
  tab.point_at(css("canvas"), 510.0, 160.0)
  expect time_to_hawk(tab, 20) is not none
}

// How a finger's time alone on the screen ends.
type Ending = lifted | joined | interrupted

fn end_touch(tab: BrowserTab, ending: Ending) {
  match ending {
    :lifted => tab.finger_up()
    :interrupted => tab.cancel_touch()
    :joined => {
      tab.finger_down(css("canvas"), 700.0, 160.0, finger: 2)
      tab.finger_move(css("canvas"), 760.0, 160.0, finger: 2)
    }
  }
}

test "at any speed, a finger that has slid calls the hawk just when it's been alone for 150 ms" {
  set_time_limit(15m)
  tab = open_town_for_fingers()
  var rng = random.new(1)
  for alone in [20, 80, 140, 180, 240, 320] {
    for ending in Ending.all {
      tab.click(["Slow motion", "Normal speed", "Fast forward"][rng.below(3)])
      tab.finger_down(css("canvas"), 485.0, 160.0)
      still = rng.below(alone / 20) * 20
      expect time_to_hawk(tab, still) is none
      tab.finger_move(css("canvas"), 100.0 + rng.float() * 350.0, rng.float() * 300.0)

      // It comes at the first frame after it's due, though the finger has stopped moving.
      came = time_to_hawk(tab, alone - still).map(elapsed => still + elapsed)
      due = max(still, 150)
      expect if alone < 150 { came is none } else { came is some(time) and due <= time <= due + 20 }

      end_touch(tab, ending)
      if alone < 150 { expect time_to_hawk(tab, 200) is none }
      fast_forward(tab, 2800ms)
      expect time_to_hawk(tab, 20) is none
      if ending == :joined { tab.cancel_touch() }
    }
  }
}
