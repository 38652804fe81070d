test "through the dawn, a chimney's button says what choosing it will do" {
  set_time_limit(3m)
  var visit = Visit(1)
  visit.advance(192_000, :normal)
  while visit.world.flock.roost.is_open(:school) {
    expect visit.world.now < 200_000
    deed = Report(visit).tallies[Int(Chimney.school)].deed()
    visit.obey(:choose(:school))
    verb = if visit.world.flock.roost.is_open(:school) { "Look inside" } else { "Cap" }
    expect deed == "{verb} the school chimney"
    visit.advance(100, :normal)
  }

  expect Report(visit).tallies[Int(Chimney.school)].deed() == "Open the school chimney"
}
