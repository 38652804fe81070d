// Which swift or chimney a tap is meant for, and which swift Follow takes.
import shading { Vec2 }
import ../life/air
import ../life/flock { Flock }
import ../life/swift { Swift }
import ../rules/chimneys { Chimney }
import ../rules/roost { Bird, Roost, flock_size }
import ../town

// A tap may miss a chimney by this many meters in the view of the whole town.
const fingertip: F32 = 2.5

// A tap inside a cutaway may miss a clinging swift by this many meters.
const reach_on_wall: F32 = 1

// A tap on the sky may miss a swift by more, since it's a moving target.
const reach_in_sky: F32 = 3

// Follow takes a diver if there is one, then a bird that's circling, and then any other. These are
// added to the scores of the last two, and are far enough apart that no score can overtake.
const circling_rank: F32 = 1e4
const idle_rank: F32 = 1e5

// A fingertip covers less of the world as the camera closes in.
pub fn chimney_at(roost: Roost, at: Vec2, zoom: F32) -> Chimney? {
  Chimney.all.first_where(
    chimney => town.distance_to(chimney, roost.is_open(chimney), at) < fingertip / zoom
  )
}

pub fn clinging_bird_at(flock: Flock, at: Vec2) -> Bird? {
  chimney = try Chimney.all.first_where(it => town.is_in_cutaway(it, at))
  clinging = flock.roost.walls[Int(chimney)].footholds.filter_map(holder => holder)
  nearest = try clinging.min_by(bird => distance_to(flock.swifts[bird], at))
  if distance_to(flock.swifts[nearest], at) <= reach_on_wall { nearest } else { none }
}

pub fn bird_near(flock: Flock, at: Vec2) -> Bird? {
  nearest = best_bird(flock, one => distance_to(one, at))
  if distance_to(flock.swifts[nearest], at) < reach_in_sky { nearest } else { none }
}

fn distance_to(one: Swift, at: Vec2) -> F32 { (air.project(one.at) - at).length() }

// The diver that committed last has the whole of its dive still to come, and the bird that's lowest
// in a funnel will be the next to try. Failing those, it's the highest in the sky.
pub fn bird_to_follow(flock: Flock, now: Size) -> Bird {
  best_bird(flock, one => match one.doing {
    :diving(dive) => F32(now - dive.began)
    :circling(_) => circling_rank + one.level
    else => idle_rank + one.at.y
  })
}

// The bird with the lowest score.
pub fn best_bird(flock: Flock, score: fn(Swift) -> F32) -> Bird {
  var best: Bird = 0
  for bird in 1..flock_size {
    if score(flock.swifts[bird]) < score(flock.swifts[best]) { best = bird }
  }

  best
}
