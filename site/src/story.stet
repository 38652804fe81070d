// What one swift is doing and what it can see, for a viewer who's following it.
import ./life/air
import ./life/flock { Flock }
import ./life/swift { Setback, Swift }
import ./rules/airway
import ./rules/chimneys { Chimney }
import ./rules/day { Phase }
import ./rules/roost { Bird }
import ./world { World }

// `arrivals` are the approaches to its chimney, with its own among them if it's diving.
pub data Story { bird: Bird, words: Text, is_queueing: Bool, arrivals: List<Arrival> }

// `wait` and `gap` are in milliseconds.
pub data Arrival { key bird: Bird, wait: Int, gap: Int, is_seen: Bool }

pub fn Story.new(world: World, bird: Bird) -> Story {
  Story {
    bird,
    words: words(world.flock, bird, day.phase_at(world.time_of_day())),
    is_queueing: world.flock.swifts[bird].bound_for() is not none,
    arrivals: arrivals(world, bird),
  }
}

pub fn arrivals(world: World, bird: Bird) -> List<Arrival> {
  one = world.flock.swifts[bird]
  chimney = one.bound_for() else return []
  sight = day.sight_at(day.dusk_at(world.time_of_day()))
  world.flock.airways[Int(chimney)].approaches.map(other => Arrival {
    bird: other.bird,
    wait: other.arrival - world.now,
    gap: other.gap,
    is_seen: airway.can_see(air.spot_of(one.at), other.at, sight),
  })
}

fn words(flock: Flock, bird: Bird, phase: Phase) -> Text {
  one = flock.swifts[bird]
  if flock.roost.perches[bird] is some(perch) {
    return "Got in on try {one.laps + 1}. Clinging in row {perch.row() + 1} of {perch.chimney.rows}."
  }

  match one.doing {
    :diving(_) => "Sees a gap, and commits!"
    :leaving(_) => "Off to feed."
    _ if one.fright > 0.3 => "Fleeing the hawk."
    :circling(chimney) => "Lap {one.laps + 1}, for the {chimney.name}. {latest_news(one, chimney)}"
    _ if phase == :night => "Spending the night on the wing."
    else => "Hunting insects with the flock."
  }
}

fn latest_news(one: Swift, chimney: Chimney) -> Text {
  change = one.change else return excuse(one.setback)
  (old_queue, new_queue) = (change.old_queue.with_commas(), change.new_queue.with_commas())
  queues =
    "It left the {change.left.name}'s queue of {old_queue} for the {chimney.name}'s {new_queue}."
  if one.setback is some(:saw_cap | :saw_smoke) { "{excuse(one.setback)} {queues}" } else { queues }
}

table excuse(setback: Setback?) -> Str {
  none               => "Winding down to look for a gap."
  some(:no_gap)      => "It saw no gap last time."
  some(:gave_way)    => "It pulled out for a bird that it hadn't seen."
  some(:turned_away) => "It was turned away at the mouth."
  some(:hawk)        => "The hawk spoiled its dive."
  some(:saw_cap)     => "It saw the cap."
  some(:saw_smoke)   => "It saw the smoke."
}
