// Where style.css puts the panels and the tools, in windows of every shape.
import test_tabs { BoundingBox, BrowserTab, becomes_true, css, wait }
import ./rules/chimneys { Chimney }
import ./testing/tabs {
  button_of, fast_forward, figures, middle_of, news, open_town, open_window, press_at, window_sizes,
  words_on,
}
import ./viewing/pace { speeds }

with test_tabs

// No panel covers another. Returns where they all are.
fn expect_panels_apart(tab: BrowserTab) -> List<BoundingBox> {
  panels = tab.bounding_boxes(css("hgroup, .figures, aside, .chimney, .tools > *"))
  for k, panel in panels { expect not panels[..k].any(other => other.overlaps(panel)) }
  panels
}

// ## The panels

// In each window, this many cards and the 13 other panels fit, cover no other, and leave the
// chimneys' words whole. Only the log may cover the followed swift.
fn expect_panels_to_fit(tab: BrowserTab, cards: Int) {
  tab.resize(1000, 570)
  words = tab.texts(css(".chimney .state, .chimney .fire"))
  expect words.size >= 4
  for (width, height) in window_sizes {
    tab.resize(width, height)
    (right, bottom) = (F64(width), F64(height))

    // The camera keeps the swift this near to the middle.
    reach = min(right, bottom) / 8.0
    (x, y) = (right / 2.0 - reach, bottom / 2.0 - reach)
    middle = BoundingBox { x, y, width: reach * 2.0, height: reach * 2.0 }
    boxes = expect_panels_apart(tab)
    log = if tab.count(css(".log")) == 1 { some(tab.bounding_box(css(".log"))) } else { none }
    expect boxes.size == 13 + cards
    for box in boxes {
      expect 0.0 <= box.x <= right - box.width and 0.0 <= box.y <= bottom - box.height
      expect box == log or not box.overlaps(middle)
    }

    expect tab.texts(css(".chimney .state, .chimney .fire")) == words
    expect tab.is_visible("Capped") and not tab.overflows_horizontally(css(".tools"))
    for chimney in Chimney.all { expect not tab.overflows_horizontally(button_of(chimney)) }
  }
}

// The news is at its longest, and the followed swift's card has its strip of arrivals.
fn follow_when_school_is_full() -> BrowserTab {
  tab = open_town()
  fast_forward(tab, 132s)
  tab.click("Pause")
  tab.click("Follow")
  wait(250ms)
  expect news(tab).starts_with("No room for the last") and tab.count(css(".story svg")) == 1
  tab
}

test "in any window, the panels fit, and cover neither each other nor the followed swift" {
  set_time_limit(15m)
  expect_panels_to_fit(follow_when_school_is_full(), 1)
}

test "in any window, the stove's words, the entry's card and the log fit too" {
  set_time_limit(15m)
  tab = open_town()
  fast_forward(tab, 210s)
  tab.click("Cap the school chimney")
  fast_forward(tab, 30s)
  tab.click("Pause")
  tab.click("Follow")
  wait(250ms)
  expect tab.texts(button_of(:bakery, part: ".fire")) == ["Stove due"]
  expect_panels_to_fit(tab, 1)

  // The card is at its longest for a bird that has left a queue for the smoke.
  tab.press("escape")
  tab.click("Normal speed")
  wait(7500ms)
  tab.click("Open the bakery chimney")
  wait(2s)
  tab.click("Follow")
  tab.click("Open the school chimney")
  expect becomes_true(
    10s,
    () => tab.has_text(css(".story p"), "It saw the smoke. It left the bakery's queue"),
  )

  tab.click("Pause")
  expect tab.texts(button_of(:bakery, part: ".fire")) == ["Lit"]
  expect_panels_to_fit(tab, 1)
  tab.press("l")
  expect_panels_to_fit(tab, 2)
  tab.press("l")

  tab.press("escape")
  tab.click("Fast forward")
  expect becomes_true(40s, () => figures(tab)[2] == "–")
  fast_forward(tab, 10s)
  tab.click("Pause")
  tab.click("Follow")
  wait(250ms)
  expect tab.count(css(".entry")) == 1 and tab.is_enabled("Skip")
  expect_panels_to_fit(tab, 2)
  tab.press("l")
  expect_panels_to_fit(tab, 2)
}

test "in any window, the oven's word fits beside the cards, the log and the stove's line" {
  set_time_limit(15m)
  tab = open_town()
  fast_forward(tab, 180s)
  tab.click("Pause")
  expect words_on(tab, :bakery) == ["Baking", "Capped"]
  expect_panels_to_fit(tab, 1)
  tab.click("Follow")
  wait(250ms)
  expect_panels_to_fit(tab, 2)
  tab.press("l")
  expect_panels_to_fit(tab, 2)

  // On the second morning, two buttons have a word.
  tab.click("Fast forward")
  expect becomes_true(90s, () => tab.is_visible("Keep the chapel empty. Its stove is due in 45 s."))
  tab.click("Pause")
  expect tab.texts(css(".fire")) == ["Baking", "Stove due"]
  expect_panels_to_fit(tab, 2)
}

// ## The tools

test "on a phone, a second tap where Follow was follows again, and sends no hawk" {
  set_time_limit(15m)
  tab = open_window(390, 750, has_touch_screen: true)
  fast_forward(tab, 40s)
  follow = tab.bounding_box("Follow")
  for _ in 0..2 {
    press_at(tab, :finger, middle_of(follow))
    wait(500ms)
    expect tab.count(css(".story")) == 1 and news(tab) != "A hawk! The swifts scatter."
  }
}

test "a double click on Back shows the whole town, and starts no skip" {
  set_time_limit(15m)
  tab = open_window(1366, 650)
  fast_forward(tab, 165s)
  tab.click("Follow")
  tab.set_frame_rate(20)
  wait(500ms)
  back = tab.bounding_box("Back")
  for _ in 0..2 {
    press_at(tab, :mouse, middle_of(back))
    wait(200ms)
    expect tab.count(css(".story")) == 0 and tab.is_disabled("Back")
    expect tab.attribute("Normal speed", "aria-pressed") == "true"
  }
}

const steady_tools: List<Text> = ["Hawk", "Follow", "Log", "About"] + speeds.map(pace => pace.title)

// These are on both sides of each width at which the toolbar's layout changes.
const toolbar_windows: List<(Int, Int)> = window_sizes.map(size => size)
  + [420, 700, 740, 995, 1020, 1180, 1220, 1400].flat_map(width => [(width, 600), (width + 1, 600)])

// In each window, just these tools are offered, each is where it was first found, and no panel
// covers another.
fn expect_tools_in_place(
  tab: BrowserTab,
  edit places: Map<(Int, Int, Text), BoundingBox>,
  offered: List<Text>,
) {
  wait(250ms)
  for tool in ["Skip", "Back"] { expect tab.is_enabled(tool) == offered.has(tool) }
  for (width, height) in toolbar_windows {
    tab.resize(width, height)
    for tool in steady_tools + offered {
      box = tab.bounding_box(tool)
      expect places.get_or_insert((width, height, tool), box) == box
    }

    _ = expect_panels_apart(tab)
  }
}

test "in any window, each tool keeps its place, and one that isn't offered does nothing there" {
  set_time_limit(15m)
  tab = open_window(1366, 650)
  var places = Map<(Int, Int, Text), BoundingBox>()
  fast_forward(tab, 40s)
  expect_tools_in_place(tab, edit places, [])
  tab.click("Pause")
  tab.click("Follow")
  expect_tools_in_place(tab, edit places, ["Back"])
  tab.click("Back")
  fast_forward(tab, 120s)
  tab.click("Slow motion")
  expect_tools_in_place(tab, edit places, ["Skip"])
  tab.click("Follow")
  expect_tools_in_place(tab, edit places, ["Skip", "Back"])
  tab.click("Log")
  tab.click("Skip")
  expect_tools_in_place(tab, edit places, ["Skip", "Back"])

  // The hint would go if a press got through to the town.
  tab.reload()
  wait(250ms)
  tab.click("Pause")
  for (width, height, tool), box in places {
    if steady_tools.has(tool) { continue }
    tab.resize(width, height)
    before = tab.screen()
    press_at(tab, :finger, middle_of(box))
    press_at(tab, :mouse, middle_of(box))
    wait(500ms)
    expect tab.screen() == before and tab.count(css(".hint")) == 1
  }
}

test "above 700 pixels, all the tools fit beside the chimneys' buttons, and so stay on the lawn" {
  set_time_limit(15m)
  tab = open_window(1366, 650)
  for (width, height) in toolbar_windows {
    tab.resize(width, height)
    (chimneys, tools) = (tab.bounding_box(css(".chimneys")), tab.bounding_box(css(".tools")))
    expect (tools.x > chimneys.x + chimneys.width) == (width > 700)
  }
}
