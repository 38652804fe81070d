import random
import ./testing/worlds { all_opened }
import ./visit { report_at, visit_to }

// Chooses a chimney, and says what came of that.
fn verb_for_choosing(edit visit: Visit, chimney: Chimney) -> Text {
  (was_open, gaze) = (visit.world.flock.roost.is_open(chimney), copy visit.gaze)
  visit.obey(:choose(chimney))
  if visit.world.flock.roost.is_open(chimney) != was_open {
    expect visit.gaze == gaze
    return if was_open { "Cap" } else { "Open" }
  }

  expect visit.gaze != gaze
  if visit.gaze == :inside(chimney) { "Look inside" } else { "Step back from" }
}

test "through the dawn, a chimney's button says what choosing it will do" {
  set_time_limit(3m)
  var visit = Visit(1)
  visit.advance(192_000, :normal)
  while visit.world.flock.roost.is_open(:school) {
    expect visit.world.now < 200_000
    deed = Report(visit).tallies[Int(Chimney.school)].deed()
    verb = verb_for_choosing(edit visit, :school)
    expect deed == "{verb} the school chimney"
    visit.advance(100, :normal)
  }

  expect Report(visit).tallies[Int(Chimney.school)].deed() == "Open the school chimney"
}

test "the news and the gap follow the day, when every bird finds room" {
  set_time_limit(3m)
  var visit = Visit(2), told = List<(Text, Int?)>()
  visit.obey(:choose(:mill))
  visit.obey(:choose(:chapel))
  for second in [10, 75, 149, 160, 180, 210, 230] {
    shown = report_at(edit visit, 1, second * 1000)
    told.push((shown.news, shown.gap))
  }

  expect told == [
    ("Sunset. The swifts are gathering.", some(164)),
    ("There's room for all, if the light lasts.", some(41)),
    ("Every swift is in before dark.", some(22)),
    ("The whole flock is asleep.", none),
    ("Dawn. The swifts pour out to feed.", none),
    ("The flock hunts insects until sunset.", none),
    ("Sunset. The swifts are gathering.", some(164)),
  ]
}

test "the news says when every chimney is capped" {
  var visit = Visit(3)
  visit.obey(:choose(:school))
  expect Report(visit).news == "Every chimney is capped. Open one."
}

test "the button of the chimney that's being looked into offers to step back" {
  var visit = Visit(1)
  visit.advance(20_000, :normal)
  visit.obey(:choose(:school))
  expect Report(visit).tallies[Int(Chimney.school)].deed() == "Step back from the school chimney"
  visit.obey(:choose(:school))
  expect visit.gaze == :whole_town
}

test "all day and wherever the camera is, each chimney's button does what it says" {
  set_time_limit(3m)
  var rng = random.new(1), visit = Visit(4), verbs = Set<Text>()
  while visit.world.now < day.day_length {
    chimney = Chimney.all[rng.below(4)]
    promised = Report(visit).tallies[Int(chimney)].deed()
    verb = verb_for_choosing(edit visit, chimney)
    expect promised == "{verb} the {chimney.name} chimney"
    verbs.add(verb)

    if rng.chance(0.1) { visit.obey(:follow) }
    visit.advance(rng.below(500), :normal)
  }

  expect verbs.size == 4
}

// Each button's words, with any fire's first.
fn buttons(shown: Report) -> List<Text> {
  shown.tallies.map(
    tally => "{tally.fire_status() else "-"} {if tally.is_open { "open" } else { tally.status() }}"
  )
}

test "the stove's line counts down from 200 s of the day before, and its button follows" {
  set_time_limit(3m)
  var visit = Visit(1)
  moments: List<(Size, Size, Text?, Text)> = [
    (1, 0, none, "- Capped"),
    (1, 40_000, none, "- Capped"),
    (1, 174_999, none, "- Capped"),
    (1, 175_000, none, "Baking Capped"),
    (1, 199_999, none, "Baking Capped"),
    (1, 200_000, "Keep the bakery empty. Its stove is due in 50 s.", "Baking Capped"),
    (1, 205_000, "Keep the bakery empty. Its stove is due in 45 s.", "Baking Capped"),
    (1, 210_000, "Keep the bakery empty. Its stove is due in 40 s.", "Stove due Capped"),
    (2, 0, "Keep the bakery empty. Its stove is due in 30 s.", "Stove due Capped"),
    (2, 29_999, "Keep the bakery empty. Its stove is due in 1 s.", "Stove due Capped"),
    (2, 30_000, "The bakery's stove burns for 40 s more.", "Lit Capped"),
    (2, 69_999, "The bakery's stove burns for 1 s more.", "Lit Capped"),
    (2, 70_000, none, "- Capped"),
  ]

  for (evening, time, line, button) in moments {
    shown = report_at(edit visit, evening, time)
    expect shown.stove_line == line
    expect buttons(shown) == ["- Capped", button, "- open", "- Capped"]
  }

  expect report_at(edit visit, 2, 200_000).stove_line
    == "Keep the chapel empty. Its stove is due in 50 s."
  expect buttons(report_at(edit visit, 2, 205_000))
    == ["- Capped", "Baking Capped", "- open", "Stove due Capped"]
}

test "the button says Baking only once the bakery's swifts are out, and then its cap can go on" {
  set_time_limit(3m)
  var visit = visit_to(all_opened(1))
  waiting = report_at(edit visit, 1, 180_000)
  expect buttons(waiting)[1] == "- open" and waiting.tallies[1].count > 0
  expect buttons(report_at(edit visit, 1, 199_000))[1] == "Baking open"
  visit.obey(:choose(:bakery))
  expect buttons(report_at(edit visit, 1, 209_999))[1] == "Baking Capped"
}

test "the oven leaves the news and the evening's card as they were" {
  set_time_limit(3m)
  var visit = Visit(1)
  _ = report_at(edit visit, 1, 30_000)
  for chimney in [Chimney.mill, :chapel] { visit.obey(:choose(chimney)) }
  cold = report_at(edit visit, 1, 174_000)
  baking = report_at(edit visit, 1, 190_000)
  expect buttons(baking)[1] == "Baking Capped" and baking.stove_line is none
  expect baking.news == "Dawn. The swifts pour out to feed." and baking.log == cold.log
  expect baking.new_entry is some(entry)
    and entry.is_good
    and entry.summary().ends_with(" No stove.")
}

test "the oven burns during a skip, and is out when that ends" {
  set_time_limit(3m)
  var visit = Visit(1), seen = List<Text>()
  _ = report_at(edit visit, 1, 155_000)
  while visit.can_skip() {
    visit.advance(750, :skipping)
    seen.push("{visit.world.now} {buttons(Report(visit))[1]}")
  }

  expect seen == [
    "170000 - Capped",
    "185000 Baking Capped",
    "200000 Baking Capped",
    "210000 Stove due Capped",
  ]
  expect visit.world.flock.roost.lit is none
}

test "the line says that a stove stayed cold, until 70 s" {
  set_time_limit(3m)
  var visit = visit_to(all_opened(1))
  expect buttons(report_at(edit visit, 2, 29_999))[1] == "Stove due open"
  for time in [30_000, 69_999] {
    shown = report_at(edit visit, 2, time)
    expect shown.stove_line == "The bakery's stove stayed cold." and buttons(shown)[1] == "- open"
  }

  expect report_at(edit visit, 2, 70_000).stove_line is none
}

test "the news counts a chimney's room while its stove is due, and afterwards if its cap is off" {
  set_time_limit(3m)
  var visit = Visit(1)
  expect report_at(edit visit, 2, 29_999).news == "620 swifts won't fit. Open another chimney."
  expect report_at(edit visit, 2, 30_000).news == "860 swifts won't fit. Open another chimney."
  visit.obey(:choose(:bakery))
  shown = report_at(edit visit, 2, 31_000)
  expect shown.news == "620 swifts won't fit. Open another chimney."
    and buttons(shown)[1] == "Lit open"

  // With every cap on, the viewer isn't told to open just any.
  _ = report_at(edit visit, 2, 210_000)
  for chimney in [Chimney.bakery, :school] { visit.obey(:choose(chimney)) }
  expect report_at(edit visit, 3, 1000).news == "Sunset. The swifts are gathering."
  expect report_at(edit visit, 3, 30_000).news == "Every chimney is capped. Open one."
}

test "a viewer who caps each stove's chimney in time has five good evenings in a row" {
  set_time_limit(10m)
  var visit = visit_to(all_opened(each(1, 2, 3)))
  for k, chimney in [Chimney.bakery, :chapel, :mill, :school] {
    _ = report_at(edit visit, k + 1, 210_000)
    visit.obey(:choose(chimney))
    shown = report_at(edit visit, k + 2, 27_000)
    expect shown.news == "There's room for all, if the light lasts."
    expect buttons(shown)[Int(chimney)] == "Stove due Capped"
    _ = report_at(edit visit, k + 2, 35_000)
    visit.obey(:choose(chimney))
    expect buttons(Report(visit))[Int(chimney)] == "Lit open"
  }

  _ = report_at(edit visit, 5, 160_000)
  expect visit.world.log.good_in_a_row() == 5
}

test "an entry is on its card until 200 s, and the log has the latest seven, newest first" {
  set_time_limit(10m)
  var visit = Visit(1)
  expect report_at(edit visit, 1, 149_999).log.is_empty()
  expect report_at(edit visit, 1, 199_999).new_entry?.evening == 1
  expect report_at(edit visit, 1, 200_000).new_entry is none and Report(visit).log.size == 1
  expect report_at(edit visit, 2, 149_999).new_entry is none

  shown = report_at(edit visit, 8, 160_000)
  expect shown.new_entry?.evening == 8 and shown.good_in_a_row == 0
  expect shown.log.map(account => "{account.evening} {account.stove else "none"}") == [
    "8 Mill stove lit",
    "7 Chapel stove lit",
    "6 Bakery stove lit",
    "5 School stove stayed cold",
    "4 Mill stove lit",
    "3 Chapel stove lit",
    "2 Bakery stove lit",
  ]
}

test "the entry of an evening when nobody got in gives no time" {
  set_time_limit(3m)
  var visit = Visit(1)
  visit.obey(:choose(:school))
  expect report_at(edit visit, 1, 150_000).new_entry?.summary()
    == "2,400 on the wing. Nobody got in. No stove."
}
