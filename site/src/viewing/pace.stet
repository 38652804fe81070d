// How much of the world's time passes in the viewer's, at each speed and during a skip.
import ../rules/day
import ../rules/roost { Bird }
import ../world { World }

// A skip ends at this time of day, when the chimneys are empty and there's still time to cap one.
const skip_ends = 210_000

pub table Pace | label: Str | title: Str     | quarters: Size {
  paused       | "Pause"    | "Pause"        | 0
  slow         | "¼×"       | "Slow motion"  | 1
  normal       | "1×"       | "Normal speed" | 4
  fast         | "4×"       | "Fast forward" | 16
  skipping     | "Skip"     | "Skip"         | 80
}

// The paces that can be chosen at any time.
pub const speeds: [Pace; 4] = [:paused, :slow, :normal, :fast]

pub fn can_skip(world: World) -> Bool {
  time = world.time_of_day()
  time < skip_ends and (world.flock.roost.outside == 0 or time >= day.evening_ends)
}

// `unspent` is the quarters of a millisecond that the world hasn't been given yet.
pub type Pacer { unspent: Size = 0 }

pub fn Pacer.new() -> Pacer { Pacer {} }

// Moves the world on for this many milliseconds of the viewer's time.
pub fn Pacer.run(edit self, edit world: World, milliseconds: Size, pace: Pace, followed: Bird?) {
  if pace == :skipping { return skip(edit world, milliseconds) }

  // A dive is over in a moment, so time slows for it while the viewer is following the bird.
  is_diving = followed is some(bird) and world.flock.swifts[bird].doing is :diving(_)
  quarters = if is_diving { min(pace.quarters, Pace.slow.quarters) } else { pace.quarters }
  @unspent += milliseconds * quarters
  world.advance(@unspent / 4)
  @unspent %= 4
}

fn skip(edit world: World, milliseconds: Size) {
  if not can_skip(world) { return }
  world.advance(min(milliseconds * Pace.skipping.quarters / 4, skip_ends - world.time_of_day()))
}
