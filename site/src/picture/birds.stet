// How a swift looks on the wing: a cigar with two sickles.
import shading { Quad, Rgba, Vec2, abs, mix, rgb, sin, smoothstep, vec2, white }
import ../life/air
import ../life/swift { Swift }
import ./light { Light }
import ./shapes { limb }

const soot = rgb(0.012, 0.009, 0.016)

// `reach` is half the wingspan, and `spread` is how much of that the wings show at this point in
// their beat. `length` is less than 1.0 when the bird is flying toward or away from the viewer.
pub data Flier { at: Vec2, heading: Vec2, reach: F32, spread: F32, length: F32, color: Rgba }

pub fn Flier.new(one: Swift, light: Light) -> Flier {
  seen = air.project(one.velocity)

  // A swift flickers its wings in bursts, and glides in between.
  effort = smoothstep(-0.4, 0.1, sin(light.seconds * 1.7 + one.quirk.x * 70))
  beat = sin(light.seconds * (34 + one.quirk.y * 10) + one.quirk.z * 50)
  Flier {
    at: air.project(one.at),
    heading: seen.normalize() else vec2(1, 0),
    reach: (0.68 + one.quirk.y * 0.12) * (1 - one.at.z.clamp(-50, 50) * 0.008),
    spread: 0.9 - effort * (0.25 + beat * 0.33),
    length: mix(0.55, 1, min(seen.length() / max(one.velocity.length(), 1), 1)),
    color: plumage(one, light),
  }
}

// Far birds fade into the sky, and those that stay out at night catch the moon.
fn plumage(one: Swift, light: Light) -> Rgba {
  color = soot.mix(rgb(0.2, 0.25, 0.42), smoothstep(0.62, 0.85, light.night))
  color.with_alpha(1 - smoothstep(-8, 45, one.at.z) * 0.45)
}

// A bird that's being followed is white, so that it stands out from the crowd.
pub fn Flier.picked_out(self) -> Flier { Flier { ..self, color: white.opaque() } }

pub fn Flier.quad(self, light: Light) -> Quad {
  half = @reach + light.pixel
  Quad { center: @at, across: @heading * half, down: @heading.perpendicular() * half }
}

pub fn Flier.color_at(self, at: Vec2, light: Light) -> Rgba {
  offset = (at - @at) / @reach
  local = vec2(offset.dot(@heading) / @length, abs(offset.cross(@heading)))
  (wrist, bend) = (vec2(0.24, 0.34 * @spread), vec2(0.06, 0.7 * @spread))
  body = limb(local, vec2(0.33, 0), vec2(-0.48, 0), 0.125, 0.055)
  arm = limb(local, vec2(0.12, 0), wrist, 0.125, 0.098)
  hand = min(limb(local, wrist, bend, 0.098, 0.06), limb(local, bend, vec2(-0.3, @spread), 0.06, 0))
  @color.rgb().with_alpha(light.cover(min(body, min(arm, hand)) * @reach) * @color.a)
}
