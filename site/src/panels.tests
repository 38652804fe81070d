import test_tabs { BrowserTab, css, role, wait }
import ./app { fast_forward, open_window }

with test_tabs

// ## Tooltips

const school_button = css(".chimney:nth-child(3)")

type Device = mouse | keyboard

fn tooltips(tab: BrowserTab) -> List<Text> { tab.texts(role(:tooltip)) }

fn rest_on(tab: BrowserTab, button: Str, device: Device) {
  match device {
    :mouse => tab.hover(button)
    :keyboard => {
      tab.press("tab")
      while not tab.is_focused(button) { tab.press("tab") }
    }
  }

  wait(500ms)
}

test "the school's tooltip doesn't offer a look inside once it has emptied" {
  set_time_limit(15m)
  device = each(Device.all)
  tab = open_window(1366, 650)
  fast_forward(tab, 188s)
  rest_on(tab, school_button, device)
  expect tooltips(tab) == ["Look inside the school chimney"]
  wait(13500ms)
  expect tab.name_of(school_button) == "Cap the school chimney"
  expect tooltips(tab) is [] | ["Cap the school chimney"]
  expect device == :mouse or tab.is_focused(school_button)
}

test "the school's tooltip doesn't offer a cap once birds are in" {
  set_time_limit(15m)
  tab = open_window(1366, 650)
  rest_on(tab, school_button, :mouse)
  expect tooltips(tab) == ["Cap the school chimney"]
  wait(19500ms)
  expect tooltips(tab) is [] | ["Look inside the school chimney"]
}
