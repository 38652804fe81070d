// Getting in: judging a gap, diving for it, and pulling out again.
part of flock

// A bird that's farther than this from the mouth goes round again without trying.
const longest_dive: F32 = 22

// A bird at the foot of its funnel predicts its arrival, and commits if that looks clear.
fn try_for_gap(edit flock: Flock, bird: Bird, chimney: Chimney, tick: Tick) {
  claim before Swift.begin_dive(_, _) { Airway.commit returned true }

  at = flock.swifts[bird].at
  aim = town.mouth(chimney) + vec2((flock.roll() - 0.5) * town.width(chimney) * 0.5, 0.9)
  if (at.xy() - aim).length() > longest_dive { return flock.swifts[bird].join(chimney, 0.3) }

  dive = Dive(chimney, at, Vec3.of(aim, 0), tick.now, flock.roll())
  mine = Approach { bird, at: air.spot_of(at), arrival: dive.arrival, gap: day.gap_at(tick.dusk()) }
  if flock.airways[Int(chimney)].commit(mine, day.sight_at(tick.dusk())) {
    flock.swifts[bird].begin_dive(dive)
  } else {
    go_round(edit flock, bird, chimney, :no_gap)
  }
}

// The divers watch each other on the way down, and those whose time has come reach the mouth.
fn watch_mouth(edit flock: Flock, chimney: Chimney, tick: Tick) {
  k = Int(chimney)
  flock.airways[k].track(bird => air.spot_of(flock.swifts[bird].at))
  while flock.airways[k].give_way(day.sight_at(tick.dusk())) is some(bird) {
    go_round(edit flock, bird, chimney, :gave_way)
  }

  while flock.airways[k].land(tick.now) is some(landing) {
    match landing {
      :clear(bird) => go_in(edit flock, bird, chimney)
      :crowded(bird) => go_round(edit flock, bird, chimney, :gave_way)
    }
  }
}

fn break_off(edit flock: Flock, bird: Bird, chimney: Chimney) {
  flock.airways[Int(chimney)].withdraw(bird)
  go_round(edit flock, bird, chimney, :hawk)
}

fn go_in(edit flock: Flock, bird: Bird, chimney: Chimney) {
  claim before Swift.drop_in(_) { Roost.admit returned true }

  foothold = pick_foothold(edit flock, chimney)
  if flock.roost.admit(bird, chimney, foothold) {
    flock.swifts[bird].drop_in()
  } else {
    go_round(edit flock, bird, chimney, :turned_away)
  }
}

fn go_round(edit flock: Flock, bird: Bird, chimney: Chimney, why: Setback) {
  level = 0.25 + flock.roll() * 0.75
  flock.swifts[bird].pull_out(chimney, why, level)
}
