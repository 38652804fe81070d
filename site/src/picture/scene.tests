// What the page draws. These tests read the picture's pixels, and the words that go with them.
import shading { Vec2, vec2 }
import test_tabs { BrowserTab, TestColor, css, wait }
import ../testing/tabs {
  color_at, fast_forward, figures, look_after, news, open_town, open_window, pixel_over, press_at,
  states, words_on,
}

with test_tabs

// This is `fast_forward`, with the last frame drawn.
fn fast_forward_and_look(tab: BrowserTab, time: Duration) {
  tab.click("Fast forward")
  look_after(tab, time / 4)
  tab.click("Normal speed")
}

fn brightness(color: TestColor) -> Int { (Int(color.r) + color.g + color.b) / 3 }

// How many of the points along a level line have this sort of color.
fn count_along(tab: BrowserTab, from: Vec2, width: F32, is_wanted: fn(TestColor) -> Bool) -> Int {
  var count = 0
  for k in 0..40 {
    if is_wanted(color_at(tab, from + vec2(F32(k) / 40 * width, 0))) { count += 1 }
  }

  count
}

fn is_dark(color: TestColor) -> Bool { brightness(color) < 85 }
fn is_tin(color: TestColor) -> Bool { color.g > color.r and color.g > color.b }
fn is_gold(color: TestColor) -> Bool { color.r > 200 and color.g > 180 and color.b < color.g }
fn is_blue(color: TestColor) -> Bool { color.g > 150 and color.g > color.r and color.b > color.g }
fn is_flame(color: TestColor) -> Bool { color.r > 240 and color.g > 120 and color.b < color.g }

fn is_green(color: TestColor) -> Bool {
  color.g > 180 and color.g > color.r + 40 and color.g > color.b + 40
}

// ## The sky and the town

test "the sun sets in a warm sky, and the moon comes out in a dark one" {
  set_time_limit(15m)
  tab = open_town()
  look_after(tab, 1s)
  (zenith, horizon) = (color_at(tab, vec2(-95, -95)), color_at(tab, vec2(95, -28)))
  expect zenith.b > zenith.r and horizon.r > horizon.b
  expect brightness(color_at(tab, vec2(45.5, -32))) > 245

  look_after(tab, 159s)
  expect brightness(color_at(tab, vec2(45.5, -32))) < 90
  expect brightness(color_at(tab, vec2(-49.4, -72.7))) > 180
}

test "the school is brick, its lamps come on, and only its own flue glows" {
  set_time_limit(15m)
  tab = open_town()
  look_after(tab, 1s)
  (wall, window) = (color_at(tab, vec2(36, -9.7)), vec2(19, -2))
  expect wall.r > wall.b * 3 / 2 and brightness(wall) < 110
  expect color_at(tab, vec2(-3, -10)).r > 120 and color_at(tab, vec2(-64, -15)).r < 60
  expect color_at(tab, window).r < 140

  look_after(tab, 120s)
  expect color_at(tab, window).r > 220
}

test "neighbors watch from a lawn with trees, and have gone home when the lamps shine at night" {
  set_time_limit(15m)
  tab = open_town()
  look_after(tab, 1s)
  (grass, red_coat, tree, lamp) = (vec2(-30, 6), vec2(-72, 4.2), vec2(-28, -10), vec2(42.5, -5))
  expect color_at(tab, grass).g > color_at(tab, grass).b * 5 / 4
  expect color_at(tab, red_coat).r > color_at(tab, red_coat).g * 2
  expect color_at(tab, tree).g > color_at(tab, tree).b
  expect color_at(tab, lamp).r < 220

  look_after(tab, 160s)
  expect color_at(tab, red_coat).r < color_at(tab, red_coat).g
  expect color_at(tab, lamp).r > 230
}

// ## The swifts

test "a funnel of swifts forms above the school, and leaves the rest of the sky clear" {
  set_time_limit(15m)
  tab = open_town()
  look_after(tab, 40s)
  expect count_along(tab, vec2(-15, -65), 24, is_dark) >= 4
  expect count_along(tab, vec2(-95, -62), 40, is_dark) == 0
}

test "birds dive in gold, fill the wall from the bottom, and pull out in blue once it's full" {
  set_time_limit(15m)
  tab = open_town()
  look_after(tab, 80s)
  expect count_along(tab, vec2(-7, -51), 8, is_gold) > 0
  expect count_along(tab, vec2(-7, -8), 8, color => color.r < 130) >= 36
  expect count_along(tab, vec2(-7, -42), 8, color => color.r < 130) < 25

  look_after(tab, 50s)
  expect count_along(tab, vec2(-7, -42), 8, color => color.r < 130) >= 36
  expect count_along(tab, vec2(-7, -49), 8, is_blue) > 0
}

test "at dawn the wall empties from the top, and birds fly up the flue" {
  set_time_limit(15m)
  tab = open_town()
  look_after(tab, 188s)
  expect count_along(tab, vec2(-7, -8), 8, color => color.r < 130) >= 36
  rising = [-38, -35, -32, -29, -26, -23].sum(
    y => count_along(tab, vec2(-7, F32(y)), 8, color => color.r < 130)
  )
  expect 0 < rising < 80
}

// How many points are green in the sky between the school's funnel and the mill.
fn green_in_sky(tab: BrowserTab) -> Int {
  [-72, -68, -64, -60].sum(y => count_along(tab, vec2(-45, F32(y)), 30, is_green))
}

test "green trails run from the school's funnel to a mill that's opened, as the guide says" {
  set_time_limit(15m)
  tab = open_town()
  look_after(tab, 70s)
  expect green_in_sky(tab) == 0
  tab.click("Open the mill chimney")
  look_after(tab, 3s)
  expect green_in_sky(tab) >= 8

  tab.set_gpu_drawing(false)
  tab.press("?")
  expect tab.has_text(
    css("dialog"),
    "changes queue for another chimney leaves a short green trail.",
  )
}

// ## The caps and the hawk

test "a tap or a button lifts a cap, a second funnel forms, and the whole flock gets in" {
  set_time_limit(15m)
  tab = open_town()
  look_after(tab, 1s)
  cap = vec2(-64, -43)
  expect is_tin(color_at(tab, cap))

  press_at(tab, :mouse, pixel_over(vec2(-64, -30)))
  tab.click("Open the chapel chimney")
  fast_forward_and_look(tab, 40s)
  expect [-43, -48].sum(y => count_along(tab, vec2(-68, F32(y)), 8, is_tin)) == 0
  expect count_along(tab, vec2(-66, -36), 4, color => color.r > 150) > 10
  expect count_along(tab, vec2(-76, -58), 24, is_dark) >= 2
  expect states(tab).map(state => state.ends_with(" circling")) == [true, false, true, true]
  expect news(tab) == "There's room for all, if the light lasts."

  fast_forward_and_look(tab, 116s)
  expect color_at(tab, cap).b > color_at(tab, cap).g * 5 / 4
  expect figures(tab)[..3] == ["0", "2,400", "–"] and news(tab) == "The whole flock is asleep."
}

test "a cap that's lifted during a pause is drawn off, and the news waits for the hawk" {
  set_time_limit(15m)
  tab = open_town()
  wait(1s)
  tab.click("Pause")
  press_at(tab, :mouse, pixel_over(vec2(-64, -30)))
  look_after(tab, 2s)
  expect states(tab)[0] == "Open" and not is_tin(color_at(tab, vec2(-64, -43)))

  tab.click("Hawk")
  wait(1s)
  expect news(tab) == "Sunset. The swifts are gathering."
  tab.click("Normal speed")
  wait(500ms)
  expect news(tab) == "A hawk! The swifts scatter."
}

fn point_at(tab: BrowserTab, at: Vec2) {
  tab.point_at(css("canvas"), pixel_over(at).x, pixel_over(at).y)
}

test "a drag brings the hawk to the pointer, and it leaves when it's let go" {
  set_time_limit(15m)
  tab = open_town()
  wait(45s)
  point_at(tab, vec2(60, -60))
  tab.pointer_down()
  point_at(tab, vec2(75, -60))
  look_after(tab, 2s)
  rows = [-68, -66, -64, -62, -60, -58, -56, -54, -52]
  expect rows.sum(y => count_along(tab, vec2(63, F32(y)), 24, is_dark)) >= 8
  expect news(tab) == "A hawk! The swifts scatter."

  tab.pointer_up()
  look_after(tab, 4s)
  expect rows.sum(y => count_along(tab, vec2(63, F32(y)), 24, is_dark)) == 0
  expect news(tab) == "860 swifts won't fit. Open another chimney."
  tab.click("Hawk")
  wait(500ms)
  expect news(tab) == "A hawk! The swifts scatter."
}

// ## Close views

test "choosing an occupied chimney looks inside it, and the wheel zooms" {
  set_time_limit(15m)
  tab = open_town()
  wait(70s)
  tab.click("Look inside the school chimney")
  look_after(tab, 3s)

  // The flue now fills the middle of the window, with the crowd below and bare wall above.
  expect count_along(tab, vec2(-25, 10), 50, color => color.r < 150) >= 34
  expect count_along(tab, vec2(-25, -90), 50, color => color.r > 150) >= 8
  expect states(tab)[2].ends_with(" circling")

  tab.click("Back")
  wait(3s)
  expect tab.is_disabled("Back")
  tab.scroll_by(css("canvas"), 0.0, -300.0)
  wait(500ms)
  expect tab.is_enabled("Back")
}

test "a followed swift is ringed in white, and has a card with its own arrival" {
  set_time_limit(15m)
  tab = open_town()
  wait(60s)
  tab.click("Follow")
  wait(250ms)
  expect tab.texts(css(".story p")) == ["Sees a gap, and commits!"]
  expect tab.count(css(".story .own")) == 1 and tab.count(css(".story .seen")) > 5

  // The camera keeps it near the middle of the window. Its ring is twice as tall as it is.
  look_after(tab, 2s)
  rows = List
    .filled_by(28, k => k - 58)
    .filter(y => count_along(tab, vec2(-14, F32(y)), 28, color => brightness(color) > 245) > 0)
  expect (rows.last() else 0) - (rows.first() else 0) >= 8
}

test "a swift that's followed high in the night is in the middle, with sky all the way up" {
  set_time_limit(15m)
  tab = open_window(1366, 650)
  fast_forward(tab, 160s)
  tab.click("Pause")
  tab.click("Follow")
  look_after(tab, 3s)

  // Its ring crosses the middle column both above and below the middle of the window.
  column = List.filled_by(325, k => tab.color_at(css("canvas"), 683.0, F64(k * 2)))
  expect [column[109..162], column[163..216]].all(part => part.any(it => brightness(it) > 245))
  expect column[..109].all(color => color.b > color.r and color.b > 20)
}

// ## Fires

fn stove_line(tab: BrowserTab) -> List<Text> { tab.texts(css(".stove-line")) }

// How many points show flames in the bakery's cutaway, and smoke left of its mouth, over it, and
// right of it. Smoke has less red than the sky behind it, which in the evening is a bright orange.
fn bakery_fire(tab: BrowserTab, sky_red: Int = 190) -> List<Int> {
  [
    count_along(tab, vec2(-37, -12), 4, is_flame),
    count_along(tab, vec2(-42, -33), 3, color => color.r < sky_red),
    count_along(tab, vec2(-36, -33), 2, color => color.r < sky_red),
    count_along(tab, vec2(-30, -33), 3, color => color.r < sky_red),
  ]
}

test "the bakery burns from 30 s to 70 s, and smokes from under its cap or from its mouth" {
  set_time_limit(15m)
  tab = open_town()
  fast_forward(tab, 196s)
  expect stove_line(tab).is_empty() and tab.texts(css(".fire")) == ["Baking"]
  fast_forward_and_look(tab, 52s)
  expect stove_line(tab) == ["Keep the bakery empty. Its stove is due in 2 s."]
  expect words_on(tab, :bakery) == ["Stove due", "Capped"] and tab.count(css(".capped .fire")) == 1
  expect bakery_fire(tab) == [0, 0, 0, 0]

  fast_forward_and_look(tab, 12s)
  expect stove_line(tab) == ["The bakery's stove burns for 30 s more."]
  expect words_on(tab, :bakery) == ["Lit", "Capped"] and tab.count(css(".capped .fire")) == 1
  expect bakery_fire(tab) is [21..=40, 21..=40, 0, 21..=40]

  tab.click("Open the bakery chimney")
  fast_forward_and_look(tab, 28s)
  expect tab.texts(css(".fire")) == ["Lit"] and states(tab)[1] == "Open"
  expect bakery_fire(tab) is [21..=40, 0, 40, 0]

  tab.click("Cap the bakery chimney")
  fast_forward_and_look(tab, 6s)
  expect stove_line(tab).is_empty() and tab.count(css(".fire")) == 0
  expect bakery_fire(tab) == [0, 0, 0, 0]
}

// The morning's sky is less red than the evening's.
fn oven_fire(tab: BrowserTab) -> List<Int> { bakery_fire(tab, sky_red: 180) }

test "each morning the bakery bakes, and smokes from under its cap or from its mouth" {
  set_time_limit(15m)
  tab = open_town()
  for once_out in ["Stove due, Capped", "Capped"] {
    fast_forward_and_look(tab, 174s)
    expect words_on(tab, :bakery) == ["Capped"] and oven_fire(tab) == [0, 0, 0, 0]
    fast_forward_and_look(tab, 6s)
    expect words_on(tab, :bakery) == ["Baking", "Capped"] and stove_line(tab).is_empty()
    expect oven_fire(tab) is [21..=40, 21..=40, 0, 21..=40]

    tab.set_gpu_drawing(false)
    fast_forward(tab, 5s)
    tab.click("Open the bakery chimney")
    fast_forward_and_look(tab, 10s)
    expect words_on(tab, :bakery) == ["Baking", "Open"]
    expect oven_fire(tab) is [21..=40, 0, 40, 0]

    tab.click("Cap the bakery chimney")
    fast_forward_and_look(tab, 10s)
    expect words_on(tab, :bakery) == ["Baking", "Capped"]
    expect stove_line(tab) is [line] and line.ends_with(" empty. Its stove is due in 45 s.")
    expect oven_fire(tab) is [21..=40, 21..=40, 0, 21..=40]

    fast_forward_and_look(tab, 6s)
    expect words_on(tab, :bakery).join(", ") == once_out and oven_fire(tab)[0] == 0
    fast_forward_and_look(tab, 9s)
    expect oven_fire(tab) == [0, 0, 0, 0]
  }
}
