import test_tabs { BrowserTab, role, wait }
import ./rules/chimneys { Chimney }
import ./testing/tabs { button_of, fast_forward, open_window }

with test_tabs

type Device = mouse | keyboard

fn tooltips(tab: BrowserTab) -> List<Text> { tab.texts(role(:tooltip)) }

fn rest_on(tab: BrowserTab, button: Str, device: Device) {
  match device {
    :mouse => tab.hover(button)
    :keyboard => {
      tab.press("tab")
      while not tab.is_focused(button) { tab.press("tab") }
    }
  }

  wait(500ms)
}

test "the school's tooltip doesn't offer a look inside once it has emptied" {
  set_time_limit(15m)
  device = each(Device.all)
  tab = open_window(1366, 650)
  fast_forward(tab, 188s)
  rest_on(tab, button_of(:school), device)
  expect tooltips(tab) == ["Look inside the school chimney"]
  wait(13500ms)
  expect tab.name_of(button_of(:school)) == "Cap the school chimney"
  expect tooltips(tab) is [] | ["Cap the school chimney"]
  expect device == :mouse or tab.is_focused(button_of(:school))
}

test "the school's tooltip doesn't offer a cap once birds are in" {
  set_time_limit(15m)
  tab = open_window(1366, 650)
  rest_on(tab, button_of(:school), :mouse)
  expect tooltips(tab) == ["Cap the school chimney"]
  wait(19500ms)
  expect tooltips(tab) is [] | ["Look inside the school chimney"]
}

// Rests on a chimney's button until what it would do changes, and reads its tooltip at each frame.
fn watch_chimney(tab: BrowserTab, chimney: Chimney, device: Device) {
  button = button_of(chimney)
  tab.click("Pause")
  rest_on(tab, button, device)
  deed = tab.name_of(button)
  expect tooltips(tab) == [deed]

  // A key or a press would hide the tooltip by itself.
  tab.fire_event("Fast forward", "click")
  while tab.name_of(button) == deed {
    expect tooltips(tab) == [deed]
    wait(250ms)
  }

  expect tooltips(tab).all(tip => tip == tab.name_of(button))
}

test "through a whole day, a tooltip stays while it's true, and not for a frame longer" {
  set_time_limit(15m)
  device = each(Device.all)
  tab = open_window(1366, 650)
  watch_chimney(tab, :school, device)
  fast_forward(tab, 40s)
  for chimney in [Chimney.mill, :bakery, :chapel] {
    tab.click("Pause")
    tab.click(button_of(chimney))
    wait(250ms)
    watch_chimney(tab, chimney, device)
  }

  tab.click(button_of(:school))
  wait(250ms)
  expect tab.name_of(button_of(:school)) == "Step back from the school chimney"
  watch_chimney(tab, :school, device)

  rest_on(tab, "Skip", device)
  expect tooltips(tab) == ["Skip the night"]
  while tab.is_enabled("Skip") { wait(250ms) }
  expect tooltips(tab).is_empty()

  // It's still at 4×, so all four chimneys take in their first birds of the next evening meanwhile.
  rest_on(tab, "Hawk", device)
  wait(10s)
  expect tooltips(tab) == ["Send the hawk, or drag across the sky"]
}
