// Getting in: judging a gap, diving for it, and pulling out again.
part of flock

// A bird that's farther than this from the mouth goes round again without trying.
const longest_dive: F32 = 22

// A bird at the foot of its funnel predicts its arrival, and commits if that looks clear.
fn try_for_gap(edit flock: Flock, bird: Bird, chimney: Chimney, tick: Tick) {
  proved require flock.swifts[bird].doing == :circling(chimney)
  claim before Swift.begin_dive(_, _) { Airway.commit returned true }

  at = flock.swifts[bird].at
  aim = town.mouth(chimney) + vec2((flock.roll() - 0.5) * town.width(chimney) * 0.5, 0.9)
  if (at.xy() - aim).length() > longest_dive { return flock.swifts[bird].join(chimney, 0.3) }

  dive = Dive(chimney, at, Vec3.of(aim, 0), tick.now, flock.roll())
  mine = Approach { bird, at: air.spot_of(at), arrival: dive.arrival, gap: day.gap_at(tick.dusk()) }
  if flock.airways[Int(chimney)].commit(mine, day.sight_at(tick.dusk())) {
    flock.swifts[bird].begin_dive(dive)
  } else {
    go_round(edit flock.swifts[bird], edit flock.rng, chimney, :no_gap)
  }
}

// The divers watch each other on the way down, and those whose time has come reach the mouth.
fn watch_mouth(edit flock: Flock, chimney: Chimney, tick: Tick) {
  flock.airways[Int(chimney)].track(bird => air.spot_of(flock.swifts[bird].at))
  while give_way(edit flock, chimney, tick) {}
  while reach_mouth(edit flock, chimney, tick) {}
}

// One bird that has spotted a clash pulls out. Returns false if there's none.
fn give_way(edit flock: Flock, chimney: Chimney, tick: Tick) -> Bool {
  bird = flock.airways[Int(chimney)].give_way(day.sight_at(tick.dusk())) else return false
  go_round(edit flock.swifts[bird], edit flock.rng, chimney, :gave_way)
  true
}

// The next bird that's due goes in, or is turned back. Returns false if none is due.
fn reach_mouth(edit flock: Flock, chimney: Chimney, tick: Tick) -> Bool {
  claim before Swift.drop_in(_) { Roost.admit returned true }

  landing = flock.airways[Int(chimney)].land(tick.now) else return false
  match landing {
    :crowded(bird) => go_round(edit flock.swifts[bird], edit flock.rng, chimney, :gave_way)
    :clear(bird) => {
      foothold = pick_foothold(flock.roost, edit flock.rng, chimney)
      if flock.roost.admit(bird, chimney, foothold) {
        flock.swifts[bird].drop_in()
      } else {
        go_round(edit flock.swifts[bird], edit flock.rng, chimney, :turned_away)
      }
    }
  }

  true
}

fn break_off(edit flock: Flock, bird: Bird, chimney: Chimney) {
  proved require flock.swifts[bird].doing is :diving(dive) and dive.chimney == chimney

  flock.airways[Int(chimney)].withdraw(bird)
  go_round(edit flock.swifts[bird], edit flock.rng, chimney, :hawk)
}

// This takes the swift and not the flock, whose claims don't hold again until it has pulled out.
fn go_round(edit one: Swift, edit rng: Rng, chimney: Chimney, why: Setback) {
  one.pull_out(chimney, why, 0.25 + F32(rng.float()) * 0.75)
}
