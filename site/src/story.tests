test "on any evening, a swift is shown the divers for its own mouth, and which of them it can see" {
  set_time_limit(3m)
  var world = World(1), seen = Set<Bool>()
  expect world.toggle_cap(:mill)

  // Half a minute after sunset, a swift can see for 17.6 m.
  world.advance(each(0, day.day_length) + 30_000)
  for bird, one in world.flock.swifts {
    shown = Story(world, bird).arrivals
    expect shown.size == world.flock.swifts.count(
      other => other.doing is :diving(dive) and one.bound_for() == dive.chimney
    )

    for arrival in shown {
      other = world.flock.swifts[arrival.bird]
      expect other.doing is :diving(dive)
        and one.bound_for() == dive.chimney
        and arrival.wait == dive.arrival - world.now

      distance = (other.at - one.at).length()
      if (distance - 17.6).abs() > 0.04 { expect arrival.is_seen == (distance < 17.6) }
      seen.add(arrival.is_seen)
    }
  }

  expect seen.size == 2
}
