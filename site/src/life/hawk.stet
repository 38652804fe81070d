// The hawk. It scatters the swifts, and never catches one.
import shading { Vec2, clamp, direction, saturate, vec2 }

// It either follows the viewer's pointer, makes one pass through a place, or climbs away.
pub type Errand = led(Vec2) | stooping(Vec2) | leaving

// `presence` fades from 0.0 to 1.0 as it comes out of the distance, and back as it goes.
pub data Hawk { at: Vec2, heading: F32, speed: F32, errand: Errand, presence: F32 = 0.0 }

// It stays above the roofs, which are at about this y.
const lowest: F32 = -26

// It comes in from above and to one side, `distance` away from where it's wanted.
pub fn Hawk.new(errand: Errand, target: Vec2, distance: F32, is_from_left: Bool) -> Hawk {
  heading: F32 = if is_from_left { 0.3 } else { 2.84 }
  Hawk { at: above_roofs(target) - direction(heading) * distance, heading, speed: 48, errand }
}

fn above_roofs(place: Vec2) -> Vec2 { vec2(place.x, min(place.y, lowest)) }

pub fn Hawk.has_gone(self) -> Bool { @errand == :leaving and @presence == 0 }

pub fn Hawk.fly(edit self, step: F32) {
  match @errand {
    :led(pointer) => {
      way = above_roofs(pointer) - @at
      @steer(way, clamp(way.length() * 4, 22, 95), 5, step)
    }
    :stooping(target) => {
      @steer(target - @at, 48, 3, step)
      if (target - @at).length() < 16 { @errand = :leaving }
    }
    :leaving => @steer(vec2(direction(@heading).x.sign(), -0.5), 50, 0.8, step)
  }

  @presence = saturate(@presence + step * (if @errand == :leaving { -0.4 } else { 5 }))
}

// `agility` is how fast it can turn, in radians a second.
fn Hawk.steer(edit self, way: Vec2, speed: F32, agility: F32, step: F32) {
  ahead = direction(@heading)
  is_too_low = @at.y + ahead.y * 14 > lowest and ahead.y > -0.2
  (wanted, limit) = if is_too_low { (vec2(ahead.x, -1), F32(7)) } else { (way, agility) }
  turn = ahead.cross(wanted).atan2(ahead.dot(wanted))
  @heading += clamp(turn * 6, -limit, limit) * step
  @speed += (speed - @speed) * step * 4
  @at += direction(@heading) * (@speed * step)
}

// How frightening it is to a bird at this place, from 0.0 to 1.0.
pub fn Hawk.menace(self, at: Vec2, reach: F32) -> F32 {
  saturate(1 - (at - @at).length() / reach) * saturate(@presence * 2)
}
