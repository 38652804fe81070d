import test_tabs { BrowserTab, css, wait }
import ./testing/tabs { fast_forward, figures, open_town }

with test_tabs

// The counts on the chimneys' buttons once every bird is in, and what the clock said in the frames
// before and after the last one.
data Roosting { counts: Text, clocks: List<Text> }

fn wait_until_all_are_in(tab: BrowserTab) -> Roosting {
  var before = ""
  while figures(tab)[0] != "0" {
    before = figures(tab)[3]
    wait(250ms)
  }

  counts = tab.texts(css(".chimney small")).map(count => count.cut(' ').0).join("|")
  Roosting { counts, clocks: [before, figures(tab)[3]] }
}

fn wait_for_card(tab: BrowserTab) -> Text {
  expect tab.count(css(".entry")) == 0
  while tab.count(css(".entry")) == 0 { wait(250ms) }
  tab.texts(css(".entry h2, .entry dd, .entry p")).join("|")
}

test "each evening's entry shows on a card, and stays in the log until a reload" {
  set_time_limit(15m)
  tab = open_town()
  wait(250ms)
  tab.click("Log")
  expect tab.has_text(css(".log"), "No evening has ended yet.")
  tab.click("Close the log")
  fast_forward(tab, 30s)
  for key in ["1", "2", "4"] { tab.press(key) }
  tab.click("Fast forward")
  expect tab.is_disabled("Skip")
  first = wait_until_all_are_in(tab)

  // Skip is offered before dark, and the evening still gets its entry.
  tab.click("Skip")
  first_card = wait_for_card(tab)
  first_in =
    first.clocks.first_where(clock => first_card.contains(clock)) else panic("{first_card}")
  expect first_card
    == "Evening 1 was good|{first.counts}|0 on the wing. Last in at {first_in}. No stove.|Good evenings: 1 in a row"

  wait(10s)
  second = wait_until_all_are_in(tab)
  second_card = wait_for_card(tab)
  second_in =
    second.clocks.first_where(clock => second_card.contains(clock)) else panic("{second_card}")
  expect second_card
    == "Evening 2 wasn't good|{second.counts}|0 on the wing. Last in at {second_in}. Bakery stove stayed cold.|Good evenings: 0 in a row"

  tab.press("l")
  expect tab.texts(css(".log th")).join("|")
    == "Evening|Good|Mill|Bakery|School|Chapel|On the wing|Last in|Stove"
  expect tab.texts(css(".log td")).join("|")
    == "2|No|{second.counts}|0|{second_in}|Bakery stove stayed cold|1|Yes|{first.counts}|0|{first_in}|–"
  tab.press("l")
  expect tab.count(css(".log")) == 0

  tab.reload()
  wait(500ms)
  tab.press("l")
  expect tab.has_text(css(".log"), "No evening has ended yet.")
}
