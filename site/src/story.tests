import ./rules/chimneys { Chimney }
import ./testing/worlds { run_to, rush_for_bakery, rush_for_stove }

test "on any evening, a swift is shown the divers for its own mouth, and which of them it can see" {
  set_time_limit(3m)
  var world = World(1), seen = Set<Bool>()
  expect world.toggle_cap(:mill)

  // Half a minute after sunset, a swift can see for 17.6 m.
  world.advance(each(0, day.day_length) + 30_000)
  for bird, one in world.flock.swifts {
    shown = Story(world, bird).arrivals
    expect shown.size == world.flock.swifts.count(
      other => other.doing is :diving(dive) and one.bound_for() == dive.chimney
    )

    for arrival in shown {
      other = world.flock.swifts[arrival.bird]
      expect other.doing is :diving(dive)
        and one.bound_for() == dive.chimney
        and arrival.wait == dive.arrival - world.now

      distance = (other.at - one.at).length()
      if (distance - 17.6).abs() > 0.04 { expect arrival.is_seen == (distance < 17.6) }
      seen.add(arrival.is_seen)
    }
  }

  expect seen.size == 2
}

// Runs the world for a second, and checks that the card of each bird that holds back from the
// bakery tells what it saw. Returns how many did.
fn expect_holding_back_told(edit world: World, seen: Str) -> Int {
  var held_back = 0
  for _ in 0..20 {
    before = copy world.flock.swifts
    world.advance(50)
    for bird, one in world.flock.swifts {
      if before[bird].doing == :circling(:bakery) and one.laps > before[bird].laps {
        expect Story(world, bird).words == "Lap {one.laps + 1}, for the bakery. It saw the {seen}."
        held_back += 1
      }
    }
  }

  held_back
}

test "a swift that pulls out or holds back for a cap says so, until it has newer news" {
  set_time_limit(3m)
  var world = rush_for_bakery()
  diver = world.flock.airways[Int(Chimney.bakery)].approaches[0].bird
  expect world.toggle_cap(:bakery)
  lap = world.flock.swifts[diver].laps + 1
  expect Story(world, diver).words == "Lap {lap}, for the bakery. It saw the cap."

  held_back = expect_holding_back_told(edit world, "cap")
  expect held_back > 50
  expect world.toggle_cap(:bakery)
  while world.flock.swifts[diver].setback == :saw_cap
      and world.flock.swifts[diver].doing is :circling(_) {
    expect Story(world, diver).words.ends_with(" It saw the cap.")
    world.advance(50)
  }

  expect not Story(world, diver).words.contains("cap")
}

test "a swift that holds back from a lit chimney saw the smoke, or the cap if that's on" {
  set_time_limit(3m)
  var world = rush_for_stove()
  world.advance(1)
  for seen in ["smoke", "cap", "smoke"] {
    held_back = expect_holding_back_told(edit world, seen)
    expect held_back > 10 and world.toggle_cap(:bakery)
  }
}

// Takes one step, and checks the card of each bird that changes queue in it, against a count of the
// birds. `first` is the words that come before the queues. Returns those birds.
fn expect_changes_told(edit world: World, from: Chimney, to: Chimney, first: Str) -> List<Int> {
  before = copy world.flock.swifts
  others = (before.count(one => one.bound_for() == from) - 1).with_commas()
  ahead = before.count(one => one.bound_for() == to).with_commas()
  world.advance(50)
  var changed = List<Int>()
  for bird, one in world.flock.swifts {
    if before[bird].bound_for() != from or one.bound_for() != to { continue }
    expect Story(world, bird).words
      == "Lap {one.laps + 1}, for the {to.name}. {first}It left the {from.name}'s queue of {others} for the {to.name}'s {ahead}."
    changed.push(bird)
  }

  changed
}

test "a swift that changes queue gives the two as it counted them, until it has newer news" {
  set_time_limit(3m)
  var world = World(1), changed = List<Int>()
  world.advance(70_000)
  expect world.toggle_cap(:mill)
  for _ in 0..10 {
    changed.append(expect_changes_told(edit world, :school, :mill, ""))
  }

  expect changed.size > 50

  for bird in changed[..5] {
    var later = copy world
    (told, laps) = (Story(world, bird).words, world.flock.swifts[bird].laps)
    while later.flock.swifts[bird].doing == :circling(:mill)
        and later.flock.swifts[bird].laps == laps {
      expect Story(later, bird).words == told
      later.advance(50)
    }

    expect not Story(later, bird).words.contains("the school's queue of")
  }
}

test "a swift that leaves a queue for a cap or smoke says that first" {
  set_time_limit(3m)
  var world = rush_for_stove()
  world.advance(1)
  for first in ["It saw the smoke. ", "It saw the cap. "] {
    var changed = 0
    for _ in 0..20 {
      changed += expect_changes_told(edit world, :bakery, :school, first).size
    }

    expect changed > 10 and world.toggle_cap(:bakery)
  }

  // That's old news by the time that it changes queue again.
  world.advance(8000)
  expect world.flock.swifts.count(one => one.setback is some(:saw_cap | :saw_smoke)) > 50
  expect world.toggle_cap(:mill)
  var again = 0
  for _ in 0..20 {
    again += expect_changes_told(edit world, :school, :mill, "").size
  }

  expect again > 50
}

test "a swift that's left out spends the night on the wing from 150 s until 170 s" {
  set_time_limit(3m)
  var world = World(1)

  // With every cap on, the whole flock is still roaming when it gets dark.
  expect world.toggle_cap(:school)
  (hunting, dozing) = ("Hunting insects with the flock.", "Spending the night on the wing.")
  moments = [(149_999, hunting), (150_000, dozing), (169_999, dozing), (170_000, hunting)]
  for evening in 1..=2 {
    for (time, told) in moments {
      run_to(edit world, evening, time)
      expect Story(world, 7).words == told
    }
  }
}

test "at night, a swift that's inside or fleeing the hawk says so" {
  set_time_limit(3m)
  var world = World(1), told = Set<Text>()
  run_to(edit world, 1, 158_000)
  left_out = world.flock.swifts.first_where(one => one.doing == :roaming) else panic("all are in")
  world.lead_hawk(air.project(left_out.at), true)
  world.advance(2000)
  for bird, one in world.flock.swifts {
    card = Story(world, bird).words
    if one.doing == :clinging { expect card.starts_with("Got in on try ") } else { told.add(card) }
  }

  expect told == Set.of(["Fleeing the hawk.", "Spending the night on the wing."])
}

fn all_cards(world: World) -> List<Text> {
  List.filled_by(world.flock.swifts.size, bird => Story(world, bird).words)
}

test "left alone, the cards tell of first laps, then no gap, then a full chimney, and then dawn" {
  set_time_limit(3m)
  var world = World(1)
  run_to(edit world, 1, 5000)
  expect all_cards(world).has("Lap 1, for the school. Winding down to look for a gap.")

  run_to(edit world, 1, 60_000)
  expect all_cards(world).count(card => card.ends_with("It saw no gap last time.")) > 1000
  expect not all_cards(world).any(card => card.ends_with("It was turned away at the mouth."))

  run_to(edit world, 1, 135_000)
  expect all_cards(world).any(card => card.ends_with("It was turned away at the mouth."))

  run_to(edit world, 1, 180_000)
  expect all_cards(world).has("Off to feed.")
}

test "the cards tell of fleeing a hawk that's sent, and later of the dives that it spoiled" {
  set_time_limit(3m)
  var world = World(1)
  run_to(edit world, 1, 60_000)
  world.send_hawk()
  run_to(edit world, 1, 62_000)
  expect all_cards(world).count(card => card == "Fleeing the hawk.") > 1000
  run_to(edit world, 1, 65_000)
  expect all_cards(world).any(card => card.ends_with("The hawk spoiled its dive."))
}
