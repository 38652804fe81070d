// The last spiral, from the foot of a funnel into the mouth. A bird flies it exactly as it planned
// it, so the others can tell when it will arrive.
import shading { Vec3, direction, saturate, vec3 }
import ../rules/chimneys { Chimney }

// No dive takes more than this many milliseconds.
pub const longest_duration = 4000

// `from` is measured from `to`, which is a point in the mouth. The times are in milliseconds.
pub data Dive { chimney: Chimney, from: Vec3, to: Vec3, began: Size, arrival: Size }

// `haste` runs from 0.0 to 1.0.
pub fn Dive.new(chimney: Chimney, at: Vec3, to: Vec3, now: Size, haste: F32) -> Dive {
  duration = (1150 + (at - to).length() * 45 - haste * 500).to_int_clamped(600, longest_duration)
  Dive { chimney, from: at - to, to, began: now, arrival: now + duration }
}

pub fn Dive.place_at(self, now: Int) -> Vec3 {
  t = saturate(F32(now - @began) / F32(@arrival - @began))
  around = @from.xz().rotate(direction(t * 3.3)) * ((1 - t) * (1 + t * 0.4 - t * t * 0.9))
  @to + vec3(around.x, @from.y * (1 - t * t), around.y)
}

test "a dive starts where the bird is, and reaches the mouth when it said it would" {
  (at, mouth) = (vec3(8, -56, 3), vec3(1, -48, 0))
  dive = Dive(:school, at, mouth, 1000, each(0.0, 1.0))
  expect dive.place_at(1000) == at and dive.place_at(dive.arrival) == mouth
  expect dive.place_at(dive.arrival - 100).y < mouth.y - 0.5
}
