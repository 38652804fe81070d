// How a swift looks on the wall: head up, with its long wings crossed over its tail.
import shading { Quad, Rgba, Vec2, abs, direction, rgb, sin, smoothstep, vec2 }
import ../life/swift { Swift }
import ./light { Light }
import ./shapes { limb }

// `lean` is an angle, `flutter` opens the wings from 0.0 to 1.0, and `tone` varies the plumage.
pub data Shingle { at: Vec2, lean: F32, flutter: F32, tone: F32, is_awake: Bool }

pub fn Shingle.new(one: Swift, light: Light) -> Shingle {
  // Now and then a settled bird shakes itself.
  fidget = smoothstep(0.996, 1, sin(light.seconds * 0.3 + one.quirk.x * 900))
  effort = max(smoothstep(0.5, 7, one.velocity.length()), fidget * 0.5)
  Shingle {
    at: one.at.xy(),
    lean: (one.quirk.y - 0.5) * 0.3 + sin(light.seconds * 1.1 + one.quirk.z * 60) * 0.03,
    flutter: effort * (0.65 + 0.35 * sin(light.seconds * 30 + one.quirk.z * 50)),
    tone: 0.7 + one.quirk.z * 0.6,
    is_awake: effort > 0.05 or light.night < 0.3 + one.quirk.y * 0.6,
  }
}

pub fn Shingle.quad(self, light: Light) -> Quad {
  Quad.rectangle(@at, vec2(0.7 + @flutter * 1.1, 1.5) + light.pixel * 2, @lean)
}

pub fn Shingle.color_at(self, at: Vec2, light: Light) -> Rgba {
  upright = (at - @at).rotate(direction(-@lean))
  local = vec2(abs(upright.x), upright.y)
  head = limb(local, vec2(0, -0.33), vec2(0, -0.05), 0.15, 0.215)
  body = min(head, limb(local, vec2(0, -0.05), vec2(0, 0.46), 0.215, 0.04))
  beak = limb(local, vec2(0, -0.45), vec2(0, -0.54), 0.045, 0)
  tip = vec2(0.03, 0.72).mix(vec2(0.85, 0.1), @flutter)
  wing = limb(local, vec2(0.12, -0.04), tip, 0.13, 0.005)
  outside = min(min(body, beak), wing)

  // The light comes from above, so each bird's head is pale against the tail that it overlaps.
  back = rgb(0.135, 0.082, 0.06).mix(rgb(0.016, 0.011, 0.012), smoothstep(-0.5, 0.2, local.y))
  feathers = back.mix(rgb(0.03, 0.02, 0.02), light.cover(wing) * 0.7) * @tone
  rim = smoothstep(-0.05, 0, outside) * smoothstep(0.1, -0.3, local.y) * light.detail(0.2)
  eye = light.cover(@distance_to_eye(local))
  (feathers + rgb(0.3, 0.16, 0.07) * rim).mix(rgb(0.003, 0.002, 0.002), eye)
    .with_alpha(light.cover(outside))
}

fn Shingle.distance_to_eye(self, local: Vec2) -> F32 {
  if @is_awake { return (local - vec2(0.1, -0.36)).length() - 0.034 }
  limb(local, vec2(0.06, -0.38), vec2(0.115, -0.355), 0.01, 0.01)
}
