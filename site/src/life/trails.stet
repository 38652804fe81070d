// The fading lines behind the birds that are diving, and behind those that have just pulled out.
import shading { Vec2 }
import ./air
import ./swift { Swift }

const lasting_seconds: F32 = 0.55

// One step of one bird's path. `strength` fades from 1.0 to 0.0.
pub data Streak { from: Vec2, to: Vec2, is_pulling_out: Bool, strength: F32 }

pub fn extend(edit streaks: List<Streak>, swifts: [Swift], step: F32) {
  for edit streak in streaks { streak.strength -= step / lasting_seconds }
  streaks.retain(streak => streak.strength > 0)
  for one in swifts {
    is_diving = one.doing is :diving(_)
    if not is_diving and one.veer == 0 { continue }
    streaks.push(Streak {
      from: air.project(one.at - one.velocity * step),
      to: air.project(one.at),
      is_pulling_out: not is_diving,
      strength: if is_diving { 1 } else { min(one.veer * 2, 1) },
    })
  }
}
