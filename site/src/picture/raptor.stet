// How the hawk looks from below: broad fingered wings and a long barred tail.
import shading { Quad, Rgba, Vec2, abs, direction, rgb, sin, smoothstep, vec2 }
import ../life/hawk { Hawk }
import ./light { Light }
import ./shapes { box, limb }

// Half of its wingspan.
const reach: F32 = 5

// `spread` is how much of their span the wings show, and `sweep` is how far back they're held.
pub data Raptor { at: Vec2, heading: Vec2, spread: F32, sweep: F32, presence: F32 }

// It flaps a few times and then glides, and it folds its wings back at speed.
pub fn Raptor.new(hawk: Hawk, light: Light) -> Raptor {
  flap = smoothstep(-0.2, 0.4, sin(light.seconds * 2.6)) * (0.5 + 0.5 * sin(light.seconds * 19))
  sweep = smoothstep(30, 95, hawk.speed)
  Raptor {
    at: hawk.at,
    heading: direction(hawk.heading),
    spread: 1 - flap * 0.38 - sweep * 0.2,
    sweep,
    presence: smoothstep(0, 0.4, hawk.presence),
  }
}

pub fn Raptor.quad(self) -> Quad { Quad.square(@at, reach * 1.2) }

pub fn Raptor.color_at(self, at: Vec2, light: Light) -> Rgba {
  offset = (at - @at) / reach
  local = vec2(offset.dot(@heading), abs(offset.cross(@heading)))
  head = min(
    limb(local, vec2(0.36, 0), vec2(0.2, 0), 0.085, 0.11),
    limb(local, vec2(0.4, 0), vec2(0.5, 0), 0.04, 0),
  )
  breast = limb(local, vec2(0.12, 0), vec2(-0.3, 0), 0.135, 0.07)
  tail =
    box(local + vec2(0.54 - local.y * local.y * 2, 0), vec2(0.3, 0.02 - local.x * 0.13)) - 0.015
  wing = @distance_to_wing(local)
  outside = min(min(head, breast), min(tail, wing))

  // The low sun shines through the flight feathers, and shows their bars.
  bars = smoothstep(-0.3, 0.3, sin(local.x * 44 + local.y * 9))
  thinness =
    smoothstep(0.05, -0.35, local.x + local.y * (@sweep * 0.4 - 0.1)) * smoothstep(0, 0.04, breast)
  rust =
    rgb(0.2, 0.06, 0.025) * smoothstep(0, -0.1, breast) + rgb(0.3, 0.16, 0.08) * (thinness * bars)
  color = rgb(0.02, 0.013, 0.014) + rust * (light.on_walls + 0.15)
  color.with_alpha(light.cover(outside * reach) * @presence)
}

fn Raptor.distance_to_wing(self, local: Vec2) -> F32 {
  wrist = vec2(0.1 - @sweep * 0.08, 0.5 * @spread)
  var nearest = limb(local, vec2(0, 0.1), wrist - vec2(0.05, 0), 0.19, 0.2)
  for k in 0..6 {
    finger = direction(1.45 + F32(k) * 0.17 + @sweep * 0.6) * vec2(1, @spread)
    root = wrist + vec2(0.08 - F32(k) * 0.045, 0)
    nearest = min(nearest, limb(local, root, root + finger * (0.5 - F32(k) * 0.032), 0.07, 0.018))
  }

  nearest
}
