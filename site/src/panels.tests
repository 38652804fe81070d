import test_tabs { css, wait }
import ./testing/tabs { fast_forward, figures, news, open_town, states }

with test_tabs

test "the page counts the birds, and says when there's no room" {
  set_time_limit(15m)
  tab = open_town()
  wait(1s)
  expect figures(tab)[..2] == ["2,400", "0"] and figures(tab)[3] == "7:00 pm"
  expect news(tab) == "Sunset. The swifts are gathering."

  fast_forward(tab, 40s)
  expect news(tab) == "860 swifts won't fit. Open another chimney."
  fast_forward(tab, 96s)
  expect figures(tab)[..3] == ["860", "1,540", "24 ms"]
  expect states(tab) == ["Capped", "Capped", "Full", "Capped"]
  expect tab.texts(css(".chimney small")) == ["0 of 648", "0 of 240", "1,540 of 1,540", "0 of 288"]
  expect news(tab) == "No room for the last 860 swifts. Open another chimney!"
  fast_forward(tab, 24s)
  expect news(tab) == "860 swifts must spend the night on the wing."
}

test "a followed diver's card says at once that it saw the cap, even during a pause" {
  set_time_limit(15m)
  tab = open_town()
  wait(250ms)
  tab.click("Cap the school chimney")
  wait(40s)
  tab.click("Open the bakery chimney")
  wait(2500ms)
  tab.click("Pause")
  tab.click("Follow")
  wait(250ms)
  expect tab.texts(css(".story p")) == ["Sees a gap, and commits!"]

  tab.click("Cap the bakery chimney")
  wait(250ms)
  expect tab.has_text(css(".story p"), ", for the bakery. It saw the cap.")
  expect tab.count(css(".story rect")) == 0
}

test "a followed swift that's left out spends the night on the wing, and hunts in the morning" {
  set_time_limit(15m)
  tab = open_town()
  fast_forward(tab, 160s)
  tab.click("Follow")
  wait(250ms)
  expect news(tab) == "860 swifts must spend the night on the wing."
  expect tab.texts(css(".story p")) == ["Spending the night on the wing."]
  fast_forward(tab, 30s)
  expect tab.texts(css(".story p")) == ["Hunting insects with the flock."]
}
