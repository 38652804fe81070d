import test_tabs { BoundingBox, BrowserTab, css, role, wait }
import ./rules/chimneys { Chimney }
import ./testing/tabs {
  button_of, fast_forward, middle_of, news, open_window, press_at, window_sizes,
}
import ./visit { speeds }

with test_tabs

// ## Tooltips

type Device = mouse | keyboard

fn tooltips(tab: BrowserTab) -> List<Text> { tab.texts(role(:tooltip)) }

fn rest_on(tab: BrowserTab, button: Str, device: Device) {
  match device {
    :mouse => tab.hover(button)
    :keyboard => {
      tab.press("tab")
      while not tab.is_focused(button) { tab.press("tab") }
    }
  }

  wait(500ms)
}

test "the school's tooltip doesn't offer a look inside once it has emptied" {
  set_time_limit(15m)
  device = each(Device.all)
  tab = open_window(1366, 650)
  fast_forward(tab, 188s)
  rest_on(tab, button_of(:school), device)
  expect tooltips(tab) == ["Look inside the school chimney"]
  wait(13500ms)
  expect tab.name_of(button_of(:school)) == "Cap the school chimney"
  expect tooltips(tab) is [] | ["Cap the school chimney"]
  expect device == :mouse or tab.is_focused(button_of(:school))
}

test "the school's tooltip doesn't offer a cap once birds are in" {
  set_time_limit(15m)
  tab = open_window(1366, 650)
  rest_on(tab, button_of(:school), :mouse)
  expect tooltips(tab) == ["Cap the school chimney"]
  wait(19500ms)
  expect tooltips(tab) is [] | ["Look inside the school chimney"]
}

// Rests on a chimney's button until what it would do changes, and reads its tooltip at each frame.
fn watch_chimney(tab: BrowserTab, chimney: Chimney, device: Device) {
  button = button_of(chimney)
  tab.click("Pause")
  rest_on(tab, button, device)
  deed = tab.name_of(button)
  expect tooltips(tab) == [deed]

  // A key or a press would hide the tooltip by itself.
  tab.fire_event("Fast forward", "click")
  while tab.name_of(button) == deed {
    expect tooltips(tab) == [deed]
    wait(250ms)
  }

  expect tooltips(tab).all(tip => tip == tab.name_of(button))
}

test "through a whole day, a tooltip stays while it's true, and not for a frame longer" {
  set_time_limit(15m)
  device = each(Device.all)
  tab = open_window(1366, 650)
  watch_chimney(tab, :school, device)
  fast_forward(tab, 40s)
  for chimney in [Chimney.mill, :bakery, :chapel] {
    tab.click("Pause")
    tab.click(button_of(chimney))
    wait(250ms)
    watch_chimney(tab, chimney, device)
  }

  tab.click(button_of(:school))
  wait(250ms)
  expect tab.name_of(button_of(:school)) == "Step back from the school chimney"
  watch_chimney(tab, :school, device)

  rest_on(tab, "Skip", device)
  expect tooltips(tab) == ["Skip the night"]
  while tab.is_enabled("Skip") { wait(250ms) }
  expect tooltips(tab).is_empty()

  // It's still at 4×, so all four chimneys take in their first birds of the next evening meanwhile.
  rest_on(tab, "Hawk", device)
  wait(10s)
  expect tooltips(tab) == ["Send the hawk, or drag across the sky"]
}

// ## The tools

test "on a phone, a second tap where Follow was follows again, and sends no hawk" {
  set_time_limit(15m)
  tab = open_window(390, 750, has_touch_screen: true)
  fast_forward(tab, 40s)
  follow = tab.bounding_box("Follow")
  for _ in 0..2 {
    press_at(tab, :finger, middle_of(follow))
    wait(500ms)
    expect tab.count(css(".story")) == 1 and news(tab) != "A hawk! The swifts scatter."
  }
}

test "a double click on Back shows the whole town, and starts no skip" {
  set_time_limit(15m)
  tab = open_window(1366, 650)
  fast_forward(tab, 165s)
  tab.click("Follow")
  tab.set_frame_rate(20)
  wait(500ms)
  back = tab.bounding_box("Back")
  for _ in 0..2 {
    press_at(tab, :mouse, middle_of(back))
    wait(200ms)
    expect tab.count(css(".story")) == 0 and tab.is_disabled("Back")
    expect tab.attribute("Normal speed", "aria-pressed") == "true"
  }
}

const steady_tools: List<Text> = ["Hawk", "Follow", "Log", "About"] + speeds.map(pace => pace.title)

// These are on both sides of each width at which the toolbar's layout changes.
const toolbar_windows: List<(Int, Int)> = window_sizes.map(size => size)
  + [420, 700, 740, 995, 1020, 1180, 1220, 1400].flat_map(width => [(width, 600), (width + 1, 600)])

// In each window, just these tools are offered, each is where it was first found, and no panel
// covers another.
fn expect_tools_in_place(
  tab: BrowserTab,
  edit places: Map<(Int, Int, Text), BoundingBox>,
  offered: List<Text>,
) {
  wait(250ms)
  for tool in ["Skip", "Back"] { expect tab.is_enabled(tool) == offered.has(tool) }
  for (width, height) in toolbar_windows {
    tab.resize(width, height)
    for tool in steady_tools + offered {
      box = tab.bounding_box(tool)
      expect places.get_or_insert((width, height, tool), box) == box
    }

    panels = tab.bounding_boxes(css("hgroup, .figures, aside, .chimney, .tools > *"))
    for k, panel in panels { expect not panels[..k].any(other => other.overlaps(panel)) }
  }
}

test "in any window, each tool keeps its place, and one that isn't offered does nothing there" {
  set_time_limit(15m)
  tab = open_window(1366, 650)
  var places = Map<(Int, Int, Text), BoundingBox>()
  fast_forward(tab, 40s)
  expect_tools_in_place(tab, edit places, [])
  tab.click("Pause")
  tab.click("Follow")
  expect_tools_in_place(tab, edit places, ["Back"])
  tab.click("Back")
  fast_forward(tab, 120s)
  tab.click("Slow motion")
  expect_tools_in_place(tab, edit places, ["Skip"])
  tab.click("Follow")
  expect_tools_in_place(tab, edit places, ["Skip", "Back"])
  tab.click("Log")
  tab.click("Skip")
  expect_tools_in_place(tab, edit places, ["Skip", "Back"])

  // The hint would go if a press got through to the town.
  tab.reload()
  wait(250ms)
  tab.click("Pause")
  for (width, height, tool), box in places {
    if steady_tools.has(tool) { continue }
    tab.resize(width, height)
    before = tab.screen()
    press_at(tab, :finger, middle_of(box))
    press_at(tab, :mouse, middle_of(box))
    wait(500ms)
    expect tab.screen() == before and tab.count(css(".hint")) == 1
  }
}

test "the keys still work once the tool that had the focus is no longer offered" {
  set_time_limit(15m)
  tab = open_window(1366, 650)
  tab.press("f")
  wait(250ms)
  tab.press_in("Back", "enter")
  wait(250ms)
  expect tab.is_disabled("Back")
  tab.press("f")
  wait(250ms)
  expect tab.is_enabled("Back")
}

test "above 700 pixels, all the tools fit beside the chimneys' buttons, and so stay on the lawn" {
  set_time_limit(15m)
  tab = open_window(1366, 650)
  for (width, height) in toolbar_windows {
    tab.resize(width, height)
    (chimneys, tools) = (tab.bounding_box(css(".chimneys")), tab.bounding_box(css(".tools")))
    expect (tools.x > chimneys.x + chimneys.width) == (width > 700)
  }
}
