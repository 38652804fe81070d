// The neighbors who sit on the lawn to watch. They point at a hawk, and go home after dark.
import shading { Quad, Rgb, Rgba, Vec2, abs, random, rgb, smoothstep, srgb, vec2 }
import ../life/hawk { Hawk }
import ../rules/day { TimeOfDay }
import ./light { Light }
import ./shapes { box, limb }

const coats: [u32; 6] = [0xc2483f, 0x3f76b0, 0xe0b040, 0x7a5aa0, 0xd8d0c0, 0x3f9078]

const blankets: [(F32, F32); 9] = [
  (-72, 5), (-58, 7.5), (-43, 5.4), (-20, 5), (-9, 8), (5, 5.6), (37, 7.4), (53, 5.2), (69, 7),
]

// `arm` goes from the shoulder to the hand, and `presence` fades from 0.0 to 1.0.
pub data Watcher { seat: Vec2, size: F32, coat: Rgb, blanket: Rgb, arm: Vec2, presence: F32 }

pub fn all(time: TimeOfDay, hawk: Hawk?) -> List<Watcher> {
  var watchers = List<Watcher>()
  for party, (x, y) in blankets {
    for k in 0..2 + party % 3 {
      seat = vec2(x + F32(k) * 1.7, y)
      watchers.push(Watcher {
        seat,
        size: if k == 1 and party % 2 == 0 { 0.75 } else { 1 + random(party * 7 + k) * 0.2 },
        coat: srgb(coats[(party * 2 + k) % coats.size]),
        blanket: srgb(coats[(party + 3) % coats.size]),
        arm: arm(seat, if (party + k) % 3 == 0 { none } else { hawk }),
        presence: presence(time - party * 500),
      })
    }
  }

  watchers
}

fn arm(seat: Vec2, pointing_at: Hawk?) -> Vec2 {
  resting = vec2(0.35, 0.95)
  hawk = pointing_at else return resting
  resting.mix((hawk.at - seat).normalize_or_zero() * 1.3, smoothstep(0, 0.5, hawk.presence))
}

fn presence(time: Int) -> F32 {
  leaving = smoothstep(0, 1000, F32(time - day.evening_ends - 3000))
  1 - leaving + smoothstep(0, 1000, F32(time - day.day_length + 9000))
}

pub fn Watcher.quad(self) -> Quad { Quad.square(@seat - vec2(0, 1.2), 2.4) }

// They're seen from behind, with the sky's light on their heads and shoulders.
pub fn Watcher.color_at(self, at: Vec2, light: Light) -> Rgba {
  local = (at - @seat) / @size
  head = (local - vec2(0, -1.85)).length() - 0.34
  shoulder = vec2(0.36, -1.2)
  back = max(limb(local, vec2(0, -1.05), vec2(0, -0.25), 0.48, 0.6), local.y - 0.1)
  arms = min(
    limb(local, shoulder, shoulder + @arm, 0.17, 0.11),
    limb(local, vec2(-0.36, -1.2), vec2(-0.72, -0.15), 0.17, 0.11),
  )
  body = min(back, arms)
  blanket = box(at - @seat - vec2(0, 0.1), vec2(1.4, 0.4))

  clothes = (@blanket * 0.3).mix(@coat * (0.16 + abs(local.y) * 0.26), light.cover(body))
  rim = smoothstep(-0.12, 0, head) * smoothstep(-1.8, -2.1, local.y)
  hair = rgb(0.04, 0.022, 0.015) + light.horizon * (rim * 0.5)
  color = clothes.mix(hair, light.cover(head)) * light.on_walls
  color.with_alpha(light.cover(min(min(head, body), blanket)) * @presence)
}
