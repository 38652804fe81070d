// One swift's body, and how it flies. What it decides to do is in flock.stet.
import random { Rng }
import shading { Vec3, sin, vec3 }
import ../rules/chimneys { Chimney }
import ../rules/day { Dusk }
import ./air { Course, Funnel }

pub type Doing = roaming | circling(Chimney)

// `quirk` is three numbers from 0.0 to 1.0 that set this bird apart, and `level` is how high it is
// in its funnel.
pub data Swift { quirk: Vec3, at: Vec3, velocity: Vec3, doing: Doing = :roaming, level: F32 = 1.0 }

pub fn Swift.new(edit rng: Rng) -> Swift {
  quirk = vec3(F32(rng.float()), F32(rng.float()), F32(rng.float()))
  at = air.place_in_cloud(quirk, 0)
  Swift { quirk, at, velocity: (air.place_in_cloud(quirk, 1) - at).normalize_or_zero() * 16 }
}

// Birds at the head of the cloud turn in first, and the rest are drawn after them.
pub fn Swift.is_ready_to_roost(self, dusk: Dusk) -> Bool {
  F32(dusk) >= @quirk.x * (60 + @quirk.z * 200)
}

// The chimney whose queue it's in.
pub fn Swift.bound_for(self) -> Chimney? {
  match @doing {
    :circling(chimney) => chimney
    :roaming => none
  }
}

// A swift can't hover, so it keeps overshooting its place in the cloud and looping back.
pub fn Swift.roam(edit self, seconds: F32, step: F32) {
  goal = air.place_in_cloud(@quirk, seconds + 1)
  heading = ((goal - @at) * 0.07 + @velocity.normalize_or_zero()).normalize_or_zero()
  @fly(Course { velocity: heading * (15 + @quirk.y * 7) }, seconds, step)
}

pub fn Swift.circle(edit self, funnel: Funnel, step: F32) {
  @level = max(@level - step * funnel.descent(@level) * (0.7 + @quirk.x * 0.6), 0)
  @fly(funnel.course(@at, @level, @quirk), funnel.seconds, step)
}

fn Swift.fly(edit self, course: Course, seconds: F32, step: F32) {
  jink = sin(seconds * (2 + @quirk.y * 3) + @quirk.z * 40) * 13
  @velocity += ((course.velocity - @velocity) * 3.2 + course.pull + vec3(0, jink, 0)) * step
  @at += @velocity * step
}
