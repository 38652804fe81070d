// One swift's body, and how it flies. What it decides to do is in flock.stet.
import random { Rng }
import shading { Vec2, Vec3, sin, vec3 }
import ../rules/chimneys { Chimney }
import ../rules/day { Dusk }
import ./air { Course, Funnel }
import ./dive { Dive }

pub type Doing = roaming | circling(Chimney) | diving(Dive) | clinging | leaving(Chimney)

// Why a bird had to go round again.
pub type Setback = no_gap | gave_way | turned_away | hawk | saw_cap | saw_smoke

// The queue that a bird left, and how many others it counted in that one and in its new one.
pub data QueueChange { left: Chimney, old_queue: Size, new_queue: Size }

// `quirk` is three numbers from 0.0 to 1.0 that set this bird apart, and `level` is how high it is
// in its funnel. `veer` fades from 1.0 after it pulls out of a dive, `swerve` after it changes
// queue, and `fright` after a hawk. `change` is kept until its next setback.
pub data Swift {
  quirk: Vec3,
  at: Vec3,
  velocity: Vec3,
  doing: Doing = :roaming,
  level: F32 = 1.0,
  veer: F32 = 0.0,
  swerve: F32 = 0.0,
  fright: F32 = 0.0,
  laps: Size = 0,
  setback: Setback? = none,
  change: QueueChange? = none,
}

pub fn Swift.new(edit rng: Rng) -> Swift {
  claim result.doing == :roaming

  quirk = vec3(F32(rng.float()), F32(rng.float()), F32(rng.float()))
  at = air.place_in_cloud(quirk, 0)
  Swift { quirk, at, velocity: (air.place_in_cloud(quirk, 1) - at).normalize_or_zero() * 16 }
}

// Birds at the head of the cloud turn in first, and the rest are drawn after them.
pub fn Swift.is_ready_to_roost(self, dusk: Dusk) -> Bool {
  F32(dusk) >= @quirk.x * (60 + @quirk.z * 200)
}

// How many milliseconds it would have to save to give up its place for another queue.
pub fn Swift.loyalty(self) -> Size { (1500 + @quirk.y * 22_000).to_int_clamped(0, 30_000) }

test "loyalty runs from a second and a half to over twenty" {
  one = Swift { quirk: Vec3.zero(), at: Vec3.zero(), velocity: Vec3.zero() }
  expect (one.loyalty(), Swift { ..one, quirk: vec3(0, 1, 0) }.loyalty()) == (1500, 23_500)
}

// The most milliseconds that it will circle above a cap or smoke. Birds differ, so that a funnel
// thins out.
pub fn Swift.patience(self) -> Size { (2000 + @quirk.z * 5000).to_int_clamped(2000, 7000) }

// The chimney whose queue it's in.
pub fn Swift.bound_for(self) -> Chimney? {
  match @doing {
    :circling(chimney) => chimney
    :diving(dive) => dive.chimney
    else => none
  }
}

// ## Changes of plan

pub fn Swift.join(edit self, chimney: Chimney, level: F32) {
  (@doing, @level) = (:circling(chimney), level)
}

// `obstacle` is the cap or smoke at the chimney that it's leaving, if there is one. A setback from
// before its last change wasn't at that chimney, and is forgotten.
pub fn Swift.note_change(edit self, change: QueueChange, obstacle: Setback?) {
  if obstacle is not none or @change is not none { @setback = obstacle }
  (@change, @swerve) = (change, 1)
}

pub fn Swift.give_up(edit self) {
  (@doing, @laps, @setback, @change, @swerve) = (:roaming, 0, none, none, 0)
}

pub fn Swift.begin_dive(edit self, dive: Dive) { (@doing, @veer, @swerve) = (:diving(dive), 0, 0) }

pub fn Swift.drop_in(edit self) { (@doing, @fright) = (:clinging, 0) }

pub fn Swift.take_off(edit self, chimney: Chimney) {
  (@doing, @velocity) = (:leaving(chimney), vec3(0, @quirk.y * -14, 0))
}

// It climbs to this level of the funnel for another lap, with a hard flare if it was diving.
pub fn Swift.pull_out(edit self, chimney: Chimney, why: Setback, level: F32) {
  if @doing is :diving(_) {
    @velocity = vec3(@velocity.x * 1.2 + (@quirk.y - 0.5) * 14, -9, @velocity.z)
    @veer = 1
  }

  @join(chimney, level)
  @laps += 1
  (@setback, @change) = (why, none)

  // A cap or smoke is newer news than any hawk that it was still fleeing.
  if why is :saw_cap | :saw_smoke { @fright = 0 }
}

// ## Moving

// A swift can't hover, so it keeps overshooting its place in the cloud and looping back. One that's
// left out at night climbs higher, and dozes on the wing.
pub fn Swift.roam(edit self, seconds: F32, step: F32, is_night: Bool) {
  (height, pace): (F32, F32) = if is_night { (9, 0.6) } else { (0, 1) }
  goal = air.place_in_cloud(@quirk, seconds + 1) - vec3(0, height, 0)
  heading = ((goal - @at) * 0.07 + @velocity.normalize_or_zero()).normalize_or_zero()
  @fly(Course { velocity: heading * ((15 + @quirk.y * 7) * pace) }, seconds, step)
}

pub fn Swift.circle(edit self, funnel: Funnel, step: F32) {
  @level = max(@level - step * funnel.descent(@level) * (0.7 + @quirk.x * 0.6), 0)
  @fly(funnel.course(@at, @level, @quirk), funnel.seconds, step)
}

// It bolts away, and starts again from higher up the funnel.
pub fn Swift.flee(edit self, away: Vec2, menace: F32, step: F32) {
  if @velocity.length() < 36 {
    @velocity += Vec3.of(away, @quirk.z - 0.5) * (menace * 420 * step)
  }

  @fright = max(@fright, min(menace * 3, 1))
  @level = max(@level, 0.3 + @quirk.y * 0.7)
}

pub fn Swift.move_to(edit self, place: Vec3, step: F32) {
  (@at, @velocity) = (place, (place - @at) / step)
}

// It flutters or creeps the rest of the way to its foothold.
pub fn Swift.settle(edit self, foothold: Vec2, step: F32) {
  rest = Vec3.of(foothold, 0) - @at
  @move_to(@at + rest * (step * min(7, 13 / max(rest.length(), 0.1))), step)
}

// It flies up the flue, and fans out above the mouth.
pub fn Swift.rise(edit self, mouth: Vec2, step: F32) {
  is_out = @at.y < mouth.y
  sideways = if is_out { (@quirk.z - 0.5) * 30 } else { (mouth.x - @at.x) * 0.8 }
  @velocity = @velocity.mix(vec3(sideways, -14 - @quirk.y * 14, 0), step * 4)
  @at += @velocity * step
  if @at.y < mouth.y - 8 { @give_up() }
}

fn Swift.fly(edit self, course: Course, seconds: F32, step: F32) {
  (@veer, @fright) = (max(@veer - step * 1.5, 0), max(@fright - step * 0.45, 0))
  @swerve = max(@swerve - step * 0.4, 0)
  jink = sin(seconds * (2 + @quirk.y * 3) + @quirk.z * 40) * 13
  steering = (course.velocity - @velocity) * 3.2 + course.pull

  // A frightened bird hardly steers, but it still keeps off the roofs and near the town.
  lift = max(@at.y + 30, 0) * 14 - max(-88 - @at.y, 0) * @fright * 16
  @velocity += (steering * (1 - @fright * 0.8) + vec3(0, jink - lift, 0)) * step
  @at += @velocity * step
}
