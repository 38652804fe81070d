// Getting in: judging a gap, diving for it, and pulling out again.
import shading { Vec3, vec2 }
import ../rules/airway { Airway, Approach, Spot }
import ../rules/chimneys { Chimney }
import ../rules/day
import ../rules/roost { Bird, Roost }
import ../town
import ./clinging
import ./dive { Dive }
import ./flock { Flock, Tick }
import ./swift { Setback, Swift }

// A bird that's farther than this from the mouth goes round again without trying.
const longest_dive: F32 = 22

// The world's units are meters.
pub fn spot_of(at: Vec3) -> Spot {
  Spot { x: centimeters(at.x), y: centimeters(at.y), z: centimeters(at.z) }
}

fn centimeters(meters: F32) -> i16 { i16((meters * 100).to_int_clamped(-32_000, 32_000)) }

// A bird at the foot of its funnel predicts its arrival, and commits if that looks clear.
pub fn try_for_gap(edit flock: Flock, bird: Bird, chimney: Chimney, tick: Tick) {
  claim before Swift.begin_dive(_, _) { Airway.commit returned true }

  at = flock.swifts[bird].at
  aim = town.mouth(chimney) + vec2((flock.roll() - 0.5) * town.width(chimney) * 0.5, 0.9)
  if (at.xy() - aim).length() > longest_dive { return flock.swifts[bird].join(chimney, 0.3) }

  dive = Dive(chimney, at, Vec3.of(aim, 0), tick.now, flock.roll())
  mine = Approach { bird, at: spot_of(at), arrival: dive.arrival, gap: day.gap_at(tick.dusk()) }
  if flock.airways[Int(chimney)].commit(mine, day.sight_at(tick.dusk())) {
    flock.swifts[bird].begin_dive(dive)
  } else {
    go_round(edit flock, bird, chimney, :no_gap)
  }
}

// The divers watch each other on the way down, and those whose time has come reach the mouth.
pub fn watch_mouth(edit flock: Flock, chimney: Chimney, tick: Tick) {
  k = Int(chimney)
  flock.airways[k].track(bird => spot_of(flock.swifts[bird].at))
  while flock.airways[k].give_way(day.sight_at(tick.dusk())) is some(bird) {
    go_round(edit flock, bird, chimney, :gave_way)
  }

  while flock.airways[k].land(tick.now) is some(landing) {
    match landing {
      :clear(bird) => go_in(edit flock, bird, chimney)
      :crowded(bird) => go_round(edit flock, bird, chimney, :gave_way)
    }
  }
}

pub fn break_off(edit flock: Flock, bird: Bird, chimney: Chimney) {
  flock.airways[Int(chimney)].withdraw(bird)
  go_round(edit flock, bird, chimney, :hawk)
}

fn go_in(edit flock: Flock, bird: Bird, chimney: Chimney) {
  claim before Swift.drop_in(_) { Roost.admit returned true }

  foothold = clinging.pick_foothold(edit flock, chimney)
  if flock.roost.admit(bird, chimney, foothold) {
    flock.swifts[bird].drop_in()
  } else {
    go_round(edit flock, bird, chimney, :turned_away)
  }
}

fn go_round(edit flock: Flock, bird: Bird, chimney: Chimney, why: Setback) {
  level = 0.25 + flock.roll() * 0.75
  flock.swifts[bird].pull_out(chimney, why, level)
}
