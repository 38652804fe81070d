// The fading lines behind the birds that are diving, or have just pulled out or changed queue.
import shading { Vec2 }
import ./air
import ./swift { Swift }

const lasting_seconds: F32 = 0.55

pub type Trail = diving | pulling_out | changing_queue

// One step of one bird's path. `strength` fades from 1.0 to 0.0.
pub data Streak { from: Vec2, to: Vec2, trail: Trail, strength: F32 }

pub fn extend(edit streaks: List<Streak>, swifts: [Swift], step: F32) {
  for edit streak in streaks { streak.strength -= step / lasting_seconds }
  streaks.retain(streak => streak.strength > 0)
  for one in swifts {
    (trail, strength) = trail_of(one) else continue
    streaks.push(Streak {
      from: air.project(one.at - one.velocity * step),
      to: air.project(one.at),
      trail,
      strength,
    })
  }
}

// Green outlasts blue, so a bird that pulls out and changes queue at once shows both in turn. It's
// fainter, since hundreds may change together.
fn trail_of(one: Swift) -> (Trail, F32)? {
  if one.doing is :diving(_) { return (:diving, 1) }
  if one.veer > 0 { return (:pulling_out, min(one.veer * 2, 1)) }
  if one.swerve > 0 { (:changing_queue, min(one.swerve * 3, 0.75)) } else { none }
}
