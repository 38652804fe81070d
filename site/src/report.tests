import random

// Chooses a chimney, and says what came of that.
fn verb_for_choosing(edit visit: Visit, chimney: Chimney) -> Text {
  (was_open, gaze) = (visit.world.flock.roost.is_open(chimney), copy visit.gaze)
  visit.obey(:choose(chimney))
  if visit.world.flock.roost.is_open(chimney) != was_open {
    expect visit.gaze == gaze
    return if was_open { "Cap" } else { "Open" }
  }

  expect visit.gaze != gaze
  if visit.gaze == :inside(chimney) { "Look inside" } else { "Step back from" }
}

test "through the dawn, a chimney's button says what choosing it will do" {
  set_time_limit(3m)
  var visit = Visit(1)
  visit.advance(192_000, :normal)
  while visit.world.flock.roost.is_open(:school) {
    expect visit.world.now < 200_000
    deed = Report(visit).tallies[Int(Chimney.school)].deed()
    verb = verb_for_choosing(edit visit, :school)
    expect deed == "{verb} the school chimney"
    visit.advance(100, :normal)
  }

  expect Report(visit).tallies[Int(Chimney.school)].deed() == "Open the school chimney"
}

test "the news and the gap follow the day, when every bird finds room" {
  set_time_limit(3m)
  var visit = Visit(2), told = List<(Text, Int?)>()
  visit.obey(:choose(:mill))
  visit.obey(:choose(:chapel))
  for second in [10, 75, 149, 160, 180, 210, 230] {
    visit.advance(second * 1000 - visit.world.now, :normal)
    told.push((Report(visit).news, Report(visit).gap))
  }

  expect told == [
    ("Sunset. The swifts are gathering.", some(164)),
    ("There's room for all, if the light lasts.", some(41)),
    ("Every swift is in before dark.", some(22)),
    ("The whole flock is asleep.", none),
    ("Dawn. The swifts pour out to feed.", none),
    ("The flock hunts insects until sunset.", none),
    ("Sunset. The swifts are gathering.", some(164)),
  ]
}

test "the news says when every chimney is capped" {
  var visit = Visit(3)
  visit.obey(:choose(:school))
  expect Report(visit).news == "Every chimney is capped. Open one."
}

test "the button of the chimney that's being looked into offers to step back" {
  var visit = Visit(1)
  visit.advance(20_000, :normal)
  visit.obey(:choose(:school))
  expect Report(visit).tallies[Int(Chimney.school)].deed() == "Step back from the school chimney"
  visit.obey(:choose(:school))
  expect visit.gaze == :whole_town
}

test "all day and wherever the camera is, each chimney's button does what it says" {
  set_time_limit(3m)
  var rng = random.new(1), visit = Visit(4), verbs = Set<Text>()
  while visit.world.now < day.day_length {
    chimney = Chimney.all[rng.below(4)]
    promised = Report(visit).tallies[Int(chimney)].deed()
    verb = verb_for_choosing(edit visit, chimney)
    expect promised == "{verb} the {chimney.name} chimney"
    verbs.add(verb)

    if rng.chance(0.1) { visit.obey(:follow) }
    visit.advance(rng.below(500), :normal)
  }

  expect verbs.size == 4
}
