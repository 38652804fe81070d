// The worlds that several files' tests start from. None of these opens the page.
import ../rules/chimneys { Chimney }
import ../rules/day
import ../rules/roost { Bird }
import ../world { World }

// Runs the world to this many milliseconds after the sunset of this evening.
pub fn run_to(edit world: World, evening: Size, time: Size) {
  world.advance((evening - 1) * day.day_length + time - world.now)
}

pub fn divers(world: World, chimney: Chimney) -> List<Bird> {
  world.flock.airways[Int(chimney)].approaches.map(approach => approach.bird)
}

// The three capped chimneys are opened at 30 s of the first evening.
pub fn all_opened(seed: Int) -> World {
  var world = World(seed)
  run_to(edit world, 1, 30_000)
  for chimney in [Chimney.mill, :bakery, :chapel] { expect world.toggle_cap(chimney) }
  world
}

// The bakery is opened at 40 s. At 42.5 s it's still empty, and birds are diving for it.
pub fn rush_for_bakery() -> World {
  var world = World(1)
  world.advance(40_000)
  expect world.toggle_cap(:bakery)
  world.advance(2500)
  expect world.flock.roost.count(:bakery) == 0 and divers(world, :bakery).size > 5
  world
}

// The bakery is opened at 27.5 s of the second evening. Just before 30 s it's still empty, and
// birds are diving for it.
pub fn rush_for_stove() -> World {
  var world = World(1)
  run_to(edit world, 2, 27_500)
  expect world.toggle_cap(:bakery)
  run_to(edit world, 2, 29_999)
  expect world.flock.roost.count(:bakery) == 0 and divers(world, :bakery).size > 2
  world
}
