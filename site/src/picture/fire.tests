import ../testing/worlds { all_opened, run_to }

// What's drawn at this moment, with the cap on.
fn drawn(world: World) -> (Fire, List<Puff>)? {
  lit_lately(world).map(lit => (Fire(lit), puffs(lit, 0)))
}

test "the oven catches and smokes just as the bakery's stove does, on every morning" {
  set_time_limit(3m)
  var morning = World(1), evening = World(1)
  number = each(1, 2)
  run_to(edit morning, number, 174_999)
  expect drawn(morning) is none
  for age in [0, 300, 1000, 20_000] {
    run_to(edit morning, number, 175_000 + age)
    run_to(edit evening, 2, 30_000 + age)
    expect drawn(morning) is not none and drawn(morning) == drawn(evening)
  }
}

test "an oven that waits shows nothing until it catches, and dies away by 210 s like any other" {
  set_time_limit(3m)
  var world = all_opened(1)
  for evening in 1..=2 {
    run_to(edit world, evening, 100_000)
    while world.flock.is_occupied(:bakery) {
      expect drawn(world) is none
      world.advance(50)
    }

    expect world.time_of_day() > 190_000
    expect drawn(world) is some((flames, smoke)) and flames.strength < 0.2 and smoke.size == 1
    run_to(edit world, evening, 208_000)
    expect drawn(world) is some((flames, _)) and flames.strength == 1
    run_to(edit world, evening, 209_400)
    expect drawn(world) is some((flames, _)) and 0.4 < flames.strength < 0.6
    run_to(edit world, evening, 210_000)
    expect drawn(world) is some((flames, smoke)) and flames.strength == 0 and smoke.size > 60
    run_to(edit world, evening, 217_001)
    expect drawn(world) is none
  }
}
