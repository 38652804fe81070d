test "through the dawn, a chimney's button says what choosing it will do" {
  set_time_limit(3m)
  var visit = Visit(1)
  visit.advance(192_000, :normal)
  while visit.world.flock.roost.is_open(:school) {
    expect visit.world.now < 200_000
    deed = Report(visit).tallies[Int(Chimney.school)].deed()
    visit.obey(:choose(:school))
    verb = if visit.world.flock.roost.is_open(:school) { "Look inside" } else { "Cap" }
    expect deed == "{verb} the school chimney"
    visit.advance(100, :normal)
  }

  expect Report(visit).tallies[Int(Chimney.school)].deed() == "Open the school chimney"
}

test "the news and the gap follow the day, when every bird finds room" {
  set_time_limit(3m)
  var visit = Visit(2), told = List<(Text, Int?)>()
  visit.obey(:choose(:mill))
  visit.obey(:choose(:chapel))
  for second in [10, 75, 149, 160, 180, 210, 230] {
    visit.advance(second * 1000 - visit.world.now, :normal)
    told.push((Report(visit).news, Report(visit).gap))
  }

  expect told == [
    ("Sunset. The swifts are gathering.", some(164)),
    ("There's room for all, if the light lasts.", some(41)),
    ("Every swift is in before dark.", some(22)),
    ("The whole flock is asleep.", none),
    ("Dawn. The swifts pour out to feed.", none),
    ("The flock hunts insects until sunset.", none),
    ("Sunset. The swifts are gathering.", some(164)),
  ]
}

test "the news says when every chimney is capped" {
  var visit = Visit(3)
  visit.obey(:choose(:school))
  expect Report(visit).news == "Every chimney is capped. Open one."
}

test "the button of the chimney that's being looked into offers to step back" {
  var visit = Visit(1)
  visit.advance(20_000, :normal)
  visit.obey(:choose(:school))
  expect Report(visit).tallies[Int(Chimney.school)].deed() == "Step back from the school chimney"
  visit.obey(:choose(:school))
  expect visit.gaze == :whole_town
}
