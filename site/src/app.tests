import random
import shading { vec2 }
import test_tabs { BrowserTab, css, open_tab, wait }
import ./testing/tabs {
  Pixel, color_at, fast_forward, figures, look_after, news, open_town, pixel_over, press_at, states,
}

with test_tabs

test "a browser without WebGPU is told so" {
  expect open_tab("/").is_visible("This page needs WebGPU.")
}

test "the page counts the birds, and says when there's no room" {
  set_time_limit(15m)
  tab = open_town()
  wait(1s)
  expect figures(tab)[..2] == ["2,400", "0"] and figures(tab)[3] == "7:00 pm"
  expect news(tab) == "Sunset. The swifts are gathering."

  fast_forward(tab, 40s)
  expect news(tab) == "860 swifts won't fit. Open another chimney."
  fast_forward(tab, 96s)
  expect figures(tab)[..3] == ["860", "1,540", "24 ms"]
  expect states(tab) == ["Capped", "Capped", "Full", "Capped"]
  expect tab.texts(css(".chimney small")) == ["0 of 648", "0 of 240", "1,540 of 1,540", "0 of 288"]
  expect news(tab) == "No room for the last 860 swifts. Open another chimney!"
  fast_forward(tab, 24s)
  expect news(tab) == "860 swifts must spend the night on the wing."
}

test "close up, a tap on a clinging swift brings up its card" {
  set_time_limit(15m)
  tab = open_town()
  wait(70s)
  press_at(tab, :mouse, pixel_over(vec2(-3, -8)))
  wait(3s)
  expect tab.is_visible("Step back from the school chimney") and tab.count(css(".story")) == 0

  // The settled crowd now fills the bottom of the window.
  press_at(tab, :mouse, Pixel { x: 500.0, y: 420.0 })
  wait(250ms)
  expect tab.has_text(css(".story h2"), "Swift no. ")
    and tab.has_text(css(".story p"), "Clinging in row ")
}

test "a followed diver's card says at once that it saw the cap, even during a pause" {
  set_time_limit(15m)
  tab = open_town()
  wait(250ms)
  tab.click("Cap the school chimney")
  wait(40s)
  tab.click("Open the bakery chimney")
  wait(2500ms)
  tab.click("Pause")
  tab.click("Follow")
  wait(250ms)
  expect tab.texts(css(".story p")) == ["Sees a gap, and commits!"]

  tab.click("Cap the bakery chimney")
  wait(250ms)
  expect tab.has_text(css(".story p"), ", for the bakery. It saw the cap.")
  expect tab.count(css(".story rect")) == 0
}

test "a followed swift that's left out spends the night on the wing, and hunts in the morning" {
  set_time_limit(15m)
  tab = open_town()
  fast_forward(tab, 160s)
  tab.click("Follow")
  wait(250ms)
  expect news(tab) == "860 swifts must spend the night on the wing."
  expect tab.texts(css(".story p")) == ["Spending the night on the wing."]
  fast_forward(tab, 30s)
  expect tab.texts(css(".story p")) == ["Hunting insects with the flock."]
}

test "the keys open a chimney, pause the world and show the guide" {
  set_time_limit(15m)
  tab = open_town()
  wait(1s)
  expect tab.is_visible("Tap a chimney to open it. Drag to sweep a hawk past.")
  tab.press("2")
  tab.press("p")
  wait(500ms)
  expect states(tab)[1] == "Open" and tab.count(css(".hint")) == 0

  paused = figures(tab)
  wait(3s)
  expect figures(tab) == paused
  tab.press("p")
  wait(3s)
  expect figures(tab) != paused

  tab.press("?")
  expect tab.has_text(css("dialog"), "Gaps get tighter as the light fails.")
}

test "the evening goes on from where it was after the GPU is lost" {
  set_time_limit(15m)
  tab = open_town()
  wait(26s)
  tab.lose_gpu(missing_for: 5s)
  wait(3s)
  expect tab.is_visible("This page needs WebGPU.")

  look_after(tab, 5s)
  expect news(tab) == "860 swifts won't fit. Open another chimney."
  expect color_at(tab, vec2(-3, -5)).r > 120
}

test "on a phone every button is on the screen, and two fingers zoom" {
  set_time_limit(15m)
  tab = open_town()
  tab.resize(360, 740)
  wait(1s)
  tab.finger_down(css("canvas"), 150.0, 400.0)
  tab.finger_down(css("canvas"), 210.0, 400.0, finger: 2)
  tab.finger_move(css("canvas"), 300.0, 400.0, finger: 2)
  wait(500ms)
  expect tab.is_enabled("Back") and news(tab) == "Sunset. The swifts are gathering."
  expect tab.bounding_boxes(css("footer button")).all(box => 0.0 <= box.x <= 360.0 - box.width)
}

test "the finger that's left at the end of a pinch doesn't call the hawk" {
  set_time_limit(15m)
  tab = open_town()
  wait(1s)
  tab.finger_down(css("canvas"), 450.0, 200.0)
  tab.finger_down(css("canvas"), 510.0, 200.0, finger: 2)
  tab.finger_move(css("canvas"), 600.0, 200.0, finger: 2)
  tab.finger_up(finger: 2)
  tab.finger_move(css("canvas"), 449.0, 200.0)
  wait(250ms)
  expect tab.is_enabled("Back") and news(tab) == "Sunset. The swifts are gathering."
}

// Puts this many fingers down, and then moves and lifts them in any order, with a frame after each
// move. Returns whether a hawk came.
fn touch_at_random(tab: BrowserTab, edit rng: random.Rng, count: Int) -> Bool {
  var down = List.filled_by(count, k => k + 1), saw_hawk = false
  for finger in down {
    tab.finger_down(css("canvas"), F64(finger) * 180.0, 340.0, finger: finger)
  }

  rng.shuffle(edit down)
  while not down.is_empty() {
    (x, y) = (rng.float() * 1000.0, rng.float() * 300.0)
    tab.finger_move(css("canvas"), x, y, finger: down[rng.below(down.size)])
    wait(250ms)
    saw_hawk = saw_hawk or news(tab) == "A hawk! The swifts scatter."
    if rng.chance(0.6) { tab.finger_up(finger: down.remove(0)) }
  }

  saw_hawk
}

test "one finger's drag calls the hawk, and a touch by several never does, or moves a cap" {
  set_time_limit(15m)
  tab = open_town()
  wait(1s)
  var rng = random.new(1)
  for count in [2, 1, 3, 2, 2, 4, 1, 3, 2, 1] {
    expect touch_at_random(tab, edit rng, count) == (count == 1)
    wait(3s)
    expect states(tab).map(state => state == "Capped") == [true, true, false, true]
  }
}

test "a right click on a chimney leaves its cap alone" {
  set_time_limit(15m)
  tab = open_town()

  // At this size the school's chimney is in the middle of the window.
  tab.resize(1000, 700)
  wait(1s)
  tab.right_click(css("canvas"))
  wait(250ms)
  expect states(tab)[2].ends_with(" circling")
  tab.click(css("canvas"))
  wait(250ms)
  expect states(tab)[2] == "Capped"
}

test "a key that's held down moves a cap or pauses just once" {
  set_time_limit(15m)
  tab = open_town()
  wait(1s)
  for key in ["p", "2"] {
    tab.key_down(key)
    tab.key_repeat(key)
    tab.key_up(key)
  }

  wait(250ms)
  expect states(tab)[1] == "Open" and tab.attribute("Pause", "aria-pressed") == "true"
}
