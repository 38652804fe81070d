// What a hawk does to the flock.
part of flock

// Birds flee a hawk that's this near, and they mistrust a chimney that it comes this near to.
const fleeing_reach: F32 = 19
const dread_reach: F32 = 38

// Dread is a cost in milliseconds, which a bird adds to that chimney's queue.
const most_dread: F32 = 60_000
const dread_fading_seconds: F32 = 14

fn raise_alarm(edit flock: Flock, threat: Hawk, tick: Tick) {
  claim has_no_new_dive(old flock.swifts, flock.swifts)

  for bird in 0..flock_size { startle(edit flock, bird, threat, tick) }
  for chimney in Chimney.all {
    nearness = min(threat.menace(town.mouth(chimney), dread_reach) * 2, 1)
    flock.dreads[Int(chimney)] = max(flock.dreads[Int(chimney)], nearness * most_dread)
  }
}

fn fade_dread(edit flock: Flock, tick: Tick) {
  for edit dread in flock.dreads {
    dread = max(dread - most_dread / dread_fading_seconds * tick.step, 0)
  }
}

fn startle(edit flock: Flock, bird: Bird, threat: Hawk, tick: Tick) {
  seen_at = air.project(flock.swifts[bird].at)
  menace = threat.menace(seen_at, fleeing_reach)
  if menace == 0 { return }
  match flock.swifts[bird].doing {
    :clinging | :leaving(_) => return
    :diving(dive) => break_off(edit flock, bird, dive.chimney, :hawk)
    :roaming | :circling(_) => {}
  }

  flock.swifts[bird].flee((seen_at - threat.at).normalize_or_zero(), menace, tick.step)
}
