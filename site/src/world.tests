import random
import ./fires { Burn }
import ./life/air
import ./life/flock { expect_rules_to_hold }
import ./life/trails { Trail }
import ./rules/logbook { Entry }
import ./story { Story }
import ./testing/worlds { all_opened, divers, run_to, rush_for_bakery, rush_for_stove }

// Runs the world for this many seconds more, and checks the flock every 100 ms.
fn run_for(edit world: World, seconds: Size) {
  for _ in 0..seconds * 10 {
    world.advance(100)
    expect_rules_to_hold(world.flock, world.now)
  }
}

// ## The hawk

test "a hawk breaks off dives and drives birds to another chimney, and then it goes" {
  set_time_limit(3m)
  var calm = World(1)
  expect calm.toggle_cap(:mill)
  run_for(edit calm, 45)
  var hunted = copy calm
  hunted.send_hawk()
  run_for(edit hunted, 3)
  expect hunted.flock.swifts.any(one => one.setback == :hawk)

  run_for(edit hunted, 3)
  run_for(edit calm, 6)
  expect hunted.hawk is none
  expect hunted.flock.queue(:mill) > calm.flock.queue(:mill) + 150
}

test "nobody gets in past a hawk that's held at the mouth, and they do once it's let go" {
  set_time_limit(3m)
  var world = World(2)
  run_for(edit world, 40)
  world.lead_hawk(town.mouth(:school) - vec2(0, 6), true)
  run_for(edit world, 2)
  inside = world.flock.roost.inside()
  run_for(edit world, 10)
  expect world.flock.roost.inside() == inside

  world.release_hawk()
  run_for(edit world, 15)
  expect world.flock.roost.inside() > inside + 60
}

test "a hawk that's sent makes for the biggest funnel, even at a small chimney" {
  var world = World(7)
  expect world.toggle_cap(:school) and world.toggle_cap(:chapel)
  run_for(edit world, 10)
  world.send_hawk()
  expect world.hawk?.errand == :stooping(town.mouth(:chapel) - vec2(0, 15))
}

test "a hawk that's led into the ground stays in the air" {
  var world = World(3)
  for k in 0..100 {
    world.lead_hawk(if k / 20 % 2 == 0 { vec2(0, -95) } else { vec2(5, 10) }, true)
    world.advance(100)
    expect (world.hawk?.at.y else 0) < -12
  }
}

test "left alone, the hawk comes once on each evening after the first" {
  set_time_limit(3m)
  var world = World(5), evenings = List<Int>()
  while world.now < 3 * day.day_length {
    was_away = world.hawk is none
    world.advance(500)
    if was_away and world.hawk is not none {
      expect day.phase_at(world.time_of_day()) == :evening
      evenings.push(world.now / day.day_length)
    }
  }

  expect evenings == [1, 2]
}

// ## Caps

// This goes by where the birds are, and not by what they're said to be doing.
fn is_in_flue(at: Vec2, chimney: Chimney) -> Bool {
  (at.x - town.mouth(chimney).x).abs() < town.width(chimney) / 2 and at.y > town.mouth(chimney).y
}

test "at dawn a cap waits for the last bird to fly up the flue, and then goes on" {
  set_time_limit(3m)
  chimney = each(Chimney.all)
  var world = World(6)
  if chimney != :school { expect world.toggle_cap(chimney) }
  world.advance(day.night_ends)
  expect not world.toggle_cap(chimney)

  var last = 0
  while world.flock.roost.count(chimney) > 0 {
    for holder in world.flock.roost.walls[Int(chimney)].footholds { last = holder else last }
    world.advance(50)
  }

  expect is_in_flue(world.flock.swifts[last].at.xy(), chimney)
  while is_in_flue(world.flock.swifts[last].at.xy(), chimney) {
    expect not world.toggle_cap(chimney) and world.flock.roost.is_open(chimney)
    world.advance(50)
  }

  run_for(edit world, 2)
  expect world.toggle_cap(chimney) and not world.flock.roost.is_open(chimney)
}

test "a cap makes its own divers pull out in blue, and no more dives begin there" {
  set_time_limit(3m)
  var world = rush_for_bakery()
  (at_bakery, at_school) = (divers(world, :bakery), divers(world, :school))
  expect world.toggle_cap(:bakery)
  expect divers(world, :bakery).is_empty()
  expect divers(world, :school) == at_school and at_school.size > 5

  world.advance(50)
  for bird in at_bakery {
    at = air.project(world.flock.swifts[bird].at)
    expect world.streaks.last_where(it => it.to == at)?.trail == :pulling_out
  }

  while world.now < 75_000 {
    expect divers(world, :bakery).is_empty()
    world.advance(50)
  }
}

test "when a cap comes off again, dives begin again and birds get in" {
  set_time_limit(3m)
  var world = rush_for_bakery()
  expect world.toggle_cap(:bakery)
  world.advance(2500)
  expect world.toggle_cap(:bakery) and divers(world, :bakery).is_empty()
  run_for(edit world, 1)
  expect not divers(world, :bakery).is_empty()
  run_for(edit world, 4)
  expect world.flock.roost.count(:bakery) > 5
}

test "a cap that goes on and off during a pause ends the dives there, and moves nobody" {
  set_time_limit(3m)
  var world = rush_for_bakery()
  places = world.flock.swifts.map(one => one.at)
  for _ in 0..2 {
    expect world.toggle_cap(:bakery)
    world.advance(0)
  }

  expect world.flock.roost.is_open(:bakery) and divers(world, :bakery).is_empty()
  expect world.flock.swifts.map(one => one.at) == places
  run_for(edit world, 1)
  expect not divers(world, :bakery).is_empty()
}

test "a cap that's refused disturbs nobody" {
  var world = rush_for_bakery()
  before = copy world.flock
  expect not world.toggle_cap(:school) and not divers(world, :school).is_empty()
  expect world.flock.swifts == before.swifts and world.flock.airways == before.airways
}

fn bound_for(world: World, chimney: Chimney) -> Int {
  world.flock.swifts.count(one => one.bound_for() == chimney)
}

test "a capped chimney's funnel thins out, and its birds go to one that has room" {
  set_time_limit(3m)
  var world = rush_for_bakery()
  expect world.toggle_cap(:bakery)
  world.advance(500)
  expect bound_for(world, :bakery) > 500
  world.advance(9500)
  expect bound_for(world, :bakery) == 0
  expect bound_for(world, :school) == world.flock.roost.outside
}

test "a capped chimney's funnel is gone in 10 s, even if no other has room" {
  set_time_limit(3m)
  var world = World(1)
  world.advance(125_000)
  expect world.flock.roost.room(:school) == 0 and world.toggle_cap(:mill)
  world.advance(2000)
  funnel = bound_for(world, :mill)
  expect funnel > 300 and world.toggle_cap(:mill)
  world.advance(10_000)
  expect bound_for(world, :mill) == 0
  expect world.flock.swifts.count(one => one.doing == :roaming) == funnel
  expect (world.flock.roost.inside(), world.flock.roost.outside) == (1540, 860)
}

test "at any cap, on any evening and at any length of step, the funnel thins out within 10 s" {
  set_time_limit(5m)
  var rng = random.new(1), evening = World(9)
  expect evening.toggle_cap(:school)
  for opened in [20_000, 80_000, 135_000, day.day_length + 70_000] {
    evening.advance(opened - evening.now)
    for chimney in Chimney.all {
      var world = copy evening
      expect world.toggle_cap(chimney)
      world.advance(700)
      expect world.toggle_cap(chimney)
      if rng.chance(0.5) { expect world.toggle_cap(Chimney.all[(Int(chimney) + 1) % 4]) }
      if rng.chance(0.3) { world.send_hawk() }

      (funnel, step) = (bound_for(world, chimney), 10 + rng.below(41))
      expect funnel > 200
      for elapsed in step..=10_000 by step {
        before = bound_for(world, chimney)
        world.advance(step)
        left = bound_for(world, chimney)
        expect 0 <= before - left < funnel / 10 and (left > 0 or elapsed > 3000)

        // A cap that comes off and goes on again during a pause buys them no time.
        if rng.chance(0.02) {
          expect world.toggle_cap(chimney) and world.toggle_cap(chimney)
        }
      }

      expect bound_for(world, chimney) == 0
    }
  }
}

// ## Stoves

test "left alone, each stove burns in its turn from 30 s to 70 s, but the school's stays cold" {
  set_time_limit(10m)
  var world = World(1)
  burning: List<Chimney?> = [none, :bakery, :chapel, :mill, none, :bakery]
  for k, lit in burning {
    for (time, expected) in [(29_999, none), (30_000, lit), (69_999, lit), (70_000, none)] {
      run_to(edit world, k + 1, time)
      expect world.flock.roost.lit == expected
    }

    if k == 4 {
      expect world.fires.lighting == Lighting { chimney: :school, was_lit: false }
    }
  }
}

test "birds know nothing of a stove that's due, and nobody is disturbed if it stays cold" {
  set_time_limit(3m)
  var world = all_opened(1)
  run_to(edit world, 2, 0)
  var stoveless = copy world.flock
  while world.time_of_day() < 34_000 {
    world.advance(50)
    stoveless.step(Tick { now: world.now, step: 0.05 })
    if world.time_of_day() == 30_000 { expect not divers(world, :bakery).is_empty() }
  }

  expect world.fires.lighting == Lighting { chimney: :bakery, was_lit: false }
  expect world.flock.swifts == stoveless.swifts and world.flock.roost == stoveless.roost
}

test "smoke ends its own chimney's dives, its funnel thins out, and birds come back afterwards" {
  set_time_limit(3m)
  var world = rush_for_stove()
  (at_bakery, at_school) = (divers(world, :bakery), divers(world, :school))
  world.advance(1)
  expect world.flock.roost.lit == :bakery and divers(world, :bakery).is_empty()
  expect at_school.size > 2 and at_school.all(bird => divers(world, :school).has(bird))
  for bird in at_bakery {
    expect Story(world, bird).words.ends_with(", for the bakery. It saw the smoke.")
  }

  run_for(edit world, 3)
  expect bound_for(world, :bakery) > 100 and world.toggle_cap(:bakery)
  run_for(edit world, 3)
  expect world.toggle_cap(:bakery)
  run_for(edit world, 4)
  while world.time_of_day() < 70_000 {
    expect bound_for(world, :bakery) == 0
    run_for(edit world, 1)
  }

  expect world.flock.roost.count(:bakery) == 0
  run_for(edit world, 15)
  expect world.flock.roost.count(:bakery) > 0
}

test "a bird that's due by 30 s spoils the stove and a later one doesn't, however the steps fall" {
  set_time_limit(3m)
  var early = World(1), outcomes = Set<Bool>()
  run_to(edit early, 2, 26_500)
  while early.time_of_day() < 27_800 {
    var world = copy early
    expect world.toggle_cap(:bakery)
    run_to(edit world, 2, 29_960)
    is_spoiled = world.flock.roost.count(:bakery) > 0
      or world.flock.airways[Int(Chimney.bakery)].approaches.any(it => it.arrival <= 250_000)
    world.advance(100)
    expect world.fires.lighting == Lighting { chimney: :bakery, was_lit: not is_spoiled }
    outcomes.add(is_spoiled)
    early.advance(13)
  }

  expect outcomes.size == 2
}

// ## The oven

test "left alone, the oven burns from 175 s until 210 s of every morning" {
  set_time_limit(10m)
  var world = World(1)
  for evening in 1..=3 {
    for (time, is_lit) in [(174_999, false), (175_000, true), (209_999, true), (210_000, false)] {
      run_to(edit world, evening, time)
      expect world.is_baking() == is_lit
      expect world.flock.roost.lit == if is_lit { some(Chimney.bakery) } else { none }
    }

    expect world.fires.latest
      == Burn { chimney: :bakery, began: world.now - 35_000, ends: world.now }
  }
}

fn is_anyone_in_bakery(world: World) -> Bool {
  world.flock.swifts.any(
    one => one.doing is :clinging | :leaving(_) and is_in_flue(one.at.xy(), :bakery)
  )
}

test "after a full night, the oven waits for the bakery's last bird, and still burns until 210 s" {
  set_time_limit(5m)
  (seed, step, has_hawk) = each((1, 50, false), (2, 16, true), (3, 4, false))
  var world = all_opened(seed)
  run_to(edit world, 1, 169_999)
  expect world.flock.roost.count(:bakery) == 240
  if has_hawk { world.lead_hawk(town.mouth(:bakery), true) }
  while world.flock.is_occupied(:bakery) {
    expect not world.is_baking() and world.fires.latest is none
    world.advance(step)
  }

  began = copy world.now
  expect 190_000 < began < 200_000
  while world.now < 210_000 {
    expect world.is_baking()
      and world.fires.latest?.began == began
      and not is_anyone_in_bakery(world)
    world.advance(50)
  }

  expect not world.is_baking() and world.flock.roost.lit is none
}

test "the oven changes nothing for the birds, the evening's stove or the log" {
  set_time_limit(3m)
  var world = all_opened(1)
  run_to(edit world, 2, 160_000)
  var ovenless = copy world.flock
  (entries, lighting) = (copy world.log.entries, copy world.fires.lighting)
  while world.now < 2 * day.day_length + 25_000 {
    world.advance(50)
    ovenless.step(Tick { now: world.now, step: 0.05 })
  }

  expect world.fires.latest?.began is some(410_000..=420_000)
  expect world.flock.swifts == ovenless.swifts and world.flock.roost == ovenless.roost
  expect world.log.entries == entries and world.fires.lighting == lighting
}

test "the oven takes no stove's turn, and evenings are good without it" {
  set_time_limit(3m)
  var world = World(1)
  run_to(edit world, 1, 30_000)
  expect world.toggle_cap(:mill) and world.toggle_cap(:chapel)
  run_to(edit world, 1, 190_000)
  expect world.is_baking() and only_entry(world).is_good() and only_entry(world).stove is none

  run_to(edit world, 2, 190_000)
  expect world.log.entries is [_, second]
    and second.stove == Lighting { chimney: :bakery, was_lit: true }
  expect world.log.good_in_a_row() == 2
}

// ## The log

fn only_entry(world: World) -> Entry {
  [entry] = world.log.entries else panic("there are {world.log.entries.size} entries")
  entry
}

test "left alone, the first evening's entry has the school full, and comes after the last dive" {
  set_time_limit(3m)
  var world = World(1)
  while world.flock.roost.room(:school) > 0 { world.advance(50) }
  filled = world.now

  // Birds go on diving at the full school, but none of them is the last to get in.
  run_to(edit world, 1, 150_000)
  while world.flock.swifts.any(one => one.doing is :diving(_)) {
    expect world.log.entries.is_empty()
    world.advance(50)
  }

  entry = only_entry(world)
  expect (entry.evening, entry.counts, entry.on_wing) == (1, [0, 0, 1540, 0], 860)
  expect entry.last_in == filled and entry.stove is none and world.now > 150_000
  expect not entry.is_good() and world.log.good_in_a_row() == 0
}

test "an evening is good if all get in, unless its stove stayed cold" {
  set_time_limit(3m)
  var world = all_opened(1)
  run_to(edit world, 1, 149_999)
  expect world.flock.roost.outside == 0 and world.log.entries.is_empty()
  world.advance(1)
  expect only_entry(world).is_good() and world.log.good_in_a_row() == 1

  run_to(edit world, 2, 160_000)
  expect world.log.entries is [_, second]
    and second.on_wing == 0
    and second.stove == Lighting { chimney: :bakery, was_lit: false }
  expect world.log.good_in_a_row() == 0
}

test "an entry waits for the birds that are diving at dark, and stays as it is after they leave" {
  set_time_limit(3m)
  var world = World(1)
  run_to(edit world, 1, 140_000)
  expect world.toggle_cap(:mill)
  run_to(edit world, 1, 150_000)
  at_dark = world.flock.roost.count(:mill)
  expect not divers(world, :mill).is_empty() and world.log.entries.is_empty()

  run_to(edit world, 1, 160_000)
  (entry, slept) = (only_entry(world), world.flock.roost.count(:mill))
  expect slept > at_dark and entry.counts == [slept, 0, 1540, 0] and entry.on_wing == 860 - slept
  expect entry.last_in is some(150_001..=154_000)
  run_to(edit world, 1, 200_000)
  expect world.flock.roost.inside() == 0 and only_entry(world) == entry
}

test "an evening when nobody gets in has no time for the last, whatever the one before had" {
  set_time_limit(3m)
  var world = World(1)
  run_to(edit world, 1, 210_000)
  expect world.toggle_cap(:school)
  run_to(edit world, 2, 150_000)
  expect world.log.entries is [first, second]
    and first.last_in is not none
    and second.last_in is none
    and second.on_wing == 2400
}

test "a cap that ends the last dives during a pause brings the entry at once" {
  set_time_limit(3m)
  var world = World(1)
  expect world.toggle_cap(:school)
  run_to(edit world, 1, 148_000)
  expect world.toggle_cap(:bakery)
  run_to(edit world, 1, 150_000)
  expect not divers(world, :bakery).is_empty() and world.log.entries.is_empty()
  expect world.toggle_cap(:bakery) and only_entry(world).on_wing == 2400
}

// ## Trails

test "short steps leave no more streaks than ordinary ones" {
  var world = World(4)
  run_for(edit world, 60)
  var slowed = copy world
  for _ in 0..50 { world.advance(12) }
  for _ in 0..600 { slowed.advance(1) }
  expect 500 < slowed.streaks.size < world.streaks.size * 3 / 2
}

test "divers leave gold trails, and blue ones last only just after a bird pulls out" {
  var world = World(8)
  run_for(edit world, 60)
  for one in world.flock.swifts {
    streak = world.streaks.last_where(it => it.to == air.project(one.at))
    if one.doing is :diving(_) { expect streak?.trail == :diving }
    if one.doing is :circling(_) and one.veer > 0 { expect streak?.trail == :pulling_out }
  }

  expect world.streaks.any(it => it.trail == :pulling_out)
    and world.streaks.any(it => it.trail == :diving)
  world.advance(100_000)
  expect world.streaks.is_empty()
}

fn green_streaks(world: World) -> List<Streak> {
  world.streaks.filter(streak => streak.trail == :changing_queue)
}

test "a change of queue leaves a short green trail, and joining a first queue leaves none" {
  set_time_limit(3m)
  var world = World(1)
  while world.now < 70_000 {
    world.advance(500)
    expect green_streaks(world).is_empty()
  }

  expect world.toggle_cap(:mill)
  world.advance(2000)
  green = green_streaks(world)
  expect green.size > 500
    and green.count(streak => streak.to.x < streak.from.x) > green.size * 2 / 3

  changed = world.flock.swifts.find_where(one => one.swerve == 1) else panic("nobody changed")
  for (wait, expected) in [(2300, some(Trail.changing_queue)), (300, none)] {
    world.advance(wait)
    at = air.project(world.flock.swifts[changed].at)
    expect world.streaks.last_where(streak => streak.to == at)?.trail == expected
  }
}
