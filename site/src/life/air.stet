// The shapes that the flock makes in the air. Places there are Vec3s, where z is away from the
// viewer, so that a ring of birds has a near side and a far side.
import math { tau }
import shading { Vec2, Vec3, cos, direction, mix, sin, smoothstep, sqrt, vec2, vec3 }
import ../rules/airway { Spot }
import ../rules/roost { flock_size }

// The viewer is on the ground, so far things look lower than near ones.
pub fn project(at: Vec3) -> Vec2 { vec2(at.x, at.y + at.z * 0.17) }

// The world's units are meters.
pub fn spot_of(at: Vec3) -> Spot {
  Spot { x: centimeters(at.x), y: centimeters(at.y), z: centimeters(at.z) }
}

fn centimeters(meters: F32) -> i16 { i16((meters * 100).to_int_clamped(-32_000, 32_000)) }

expect spot_of(vec3(1.5, -48, 200)) == Spot { x: 150, y: -4800, z: 20_000 }

// How a bird would like to fly. `pull` is the acceleration that holds it in a turn.
pub data Course { velocity: Vec3, pull: Vec3 = Vec3.zero() }

// A bird's place in the loose cloud, which trails along a looping route over the town. `quirk` is
// three numbers from 0.0 to 1.0 that set the bird apart.
pub fn place_in_cloud(quirk: Vec3, seconds: F32) -> Vec3 {
  along = seconds - quirk.x * 26
  route =
    vec3(sin(along * 0.17 + 2.2) * 62, sin(along * 0.31 + 1) * 11 - 66, cos(along * 0.17) * 20)
  around = direction(quirk.y * tau + seconds * 0.4) * sqrt(quirk.z) * (11 + sin(along * 0.6) * 6)
  route + vec3(around.x * 1.5, around.y, around.x)
}

// The whirl of birds above one chimney. `size` is 1.0 when the whole flock is in it.
pub data Funnel { mouth: Vec2, size: F32, seconds: F32 }

pub fn Funnel.new(mouth: Vec2, birds: Int, seconds: F32) -> Funnel {
  Funnel { mouth, size: sqrt(F32(birds) / F32(flock_size)), seconds }
}

// A level runs from 0.0 at the lowest ring to 1.0 at the highest. The top sways more than the foot.
pub fn Funnel.center(self, level: F32) -> Vec3 {
  sway = sin(@seconds * 0.37 + @mouth.x - level * 2.4) * level * (3 + @size * 10)
  vec3(@mouth.x + sway, @mouth.y - 8 - @size * 3 - level * (10 + @size * 21), 0)
}

pub fn Funnel.radius(self, level: F32) -> F32 {
  mix(5 + @size * 3, 11 + @size * 36, level * (0.45 + level * 0.55))
}

// How many levels a bird winds down in a second. It lingers at the top, and hurries near the foot.
pub fn Funnel.descent(self, level: F32) -> F32 { (2.1 - level * 1.6) / (5 + @size * 17) }

// The way round the funnel at this level. From far off, it leads straight there.
pub fn Funnel.course(self, at: Vec3, level: F32, quirk: Vec3) -> Course {
  center = @center(level)
  offset = (at - center).xz()
  (distance, outward) = (offset.length(), offset.normalize_or_zero())
  radius = @radius(level) * (0.8 + quirk.y * 0.35)

  // The rings tilt, each a little behind the one below, so birds bunch into winding ribbons.
  tilt = outward.dot(direction(@seconds * 0.5 + level * 11)) * (0.6 + radius * 0.11)
  flat = outward.perpendicular() + outward * ((radius - distance) * 0.13)
  heading = vec3(flat.x, (center.y + tilt - at.y) * 0.16, flat.y).normalize_or_zero()
  speed = 15 + level * 9 + quirk.z * 4
  turn = speed * speed / max(distance, radius) * smoothstep(radius * 2.5, radius * 1.2, distance)
  Course { velocity: heading * speed, pull: vec3(outward.x, 0, outward.y) * -turn }
}
