// The lawn, its trees and its street lamps.
import shading { Camera2d, Quad, Rgb, Rgba, Vec2, abs, exp, mix, noise, rgb, sin, smoothstep, vec2 }
import ./light { Light, lamplight }
import ./shapes { box, limb, scatter }

pub const lamp_posts: [F32; 4] = [-53, -27, 42.5, 83]
const lamp_height: F32 = 7

// The path runs from the school's door, which is at this x.
const door: F32 = 20

// A hawk can drive a followed swift any distance from the town, so the lawn goes with the view.
pub fn lawn_in(view: Camera2d) -> Quad {
  middle = view.top_left.x + view.size.x / 2
  Quad { center: vec2(middle, 199.5), across: vec2(view.size.x, 0), down: vec2(0, 200) }
}

pub fn lawn_color(at: Vec2, light: Light) -> Rgb {
  // The ground is seen at a low angle, so its patches are wide, and grow toward the viewer.
  depth = 1 / (at.y + 14)
  patches = noise(vec2(at.x * 1.6, 170) * depth) * 0.6 + noise(vec2(at.x * 22, 1100) * depth) * 0.4
  grass = rgb(0.035, 0.085, 0.04).mix(rgb(0.1, 0.15, 0.045), patches)
  path = abs(at.x - door - sin(at.y * 0.16) * 4) - 3.6 - at.y * 0.2
  paving = light.cover(min(path, at.y - 1.3))
  ground = grass.mix(rgb(0.24, 0.2, 0.19) * (0.8 + patches * 0.4), paving)
  daylight = light.on_walls.mix(light.zenith, 0.3) * mix(1, 0.35, smoothstep(0, 26, at.y))
  ground * (daylight + lamplight * (pools_of_light(at) * light.lamps))
}

fn pools_of_light(at: Vec2) -> F32 {
  var sum = exp(((at - vec2(door, 0)) * vec2(0.14, 0.25)).length() * -1) * 1.6
  for x in lamp_posts {
    sum += exp(((at - vec2(x, 2)) * vec2(0.2, 0.55)).length() * -1) * 2.6
  }

  sum
}

pub fn lamp_quad(x: F32) -> Quad { Quad.square(vec2(x, 2 - lamp_height), lamp_height + 0.5) }

// The color is premultiplied, so that the post can hide what's behind it while the glow adds to it.
pub fn lamp_color(x: F32, at: Vec2, light: Light) -> Rgba {
  local = at - vec2(x, 2 - lamp_height)
  post = limb(local, vec2(0, 0.6), vec2(0, lamp_height - 0.2), 0.09, 0.17)
  iron = light.cover(min(post, box(local + vec2(0, 0.6), vec2(0.95 + local.y * 0.9, 0.25))))
  globe = light.cover(local.length() - 0.5) * (1 - iron)
  glow = exp(local.length() * -0.75) * smoothstep(lamp_height, 3, local.length())
  color = light.on_walls * (globe * 0.5 + iron * 0.015)
    + lamplight * ((globe * 1.6 + glow * 0.8) * light.lamps)
  color.with_alpha(iron + globe)
}

pub data Tree { x: F32, height: F32 }

// A few stand between the buildings, and then they run on in a wood on each side of the town.
pub const trees: List<Tree> = [
  Tree { x: -53, height: 12 },
  Tree { x: -28, height: 14 },
  Tree { x: 47, height: 11 },
]
  + List.filled_by(36, k => Tree {
    x: (F32(k / 2) * 8.5 + 85 + shading.random(k) * 5) * F32(k % 2 * 2 - 1),
    height: 12 + shading.random(k + 50) * 12,
  })

pub fn Tree.quad(self) -> Quad { Quad.square(vec2(@x, @height * -0.55), @height * 0.6) }

// It's September, so some of the crowns are starting to turn.
pub fn Tree.color_at(self, at: Vec2, light: Light) -> Rgba {
  local = (at - vec2(@x, @height * -0.6)) / @height
  swayed = at + vec2(sin(light.seconds * 0.9 + at.y * 0.3 + @x) * 0.1, 0)
  clumps = noise(swayed * 0.5) * 0.6 + noise(swayed.rotate(vec2(1.5, 0.9))) * 0.4
  crown = (local * vec2(1.08, 1)).length() - 0.29 - clumps * 0.2
  trunk = limb(local, Vec2.zero(), vec2(0, 0.6), 0.015, 0.03)

  leaves = rgb(0.04, 0.085, 0.04).mix(rgb(0.26, 0.13, 0.03), scatter(vec2(@x, 5)).powi(3))
  sunward = smoothstep(-0.1, 0.5, clumps - 0.45 + local.dot(vec2(0.5, -0.9)))
  lit = leaves * (light.zenith * 0.45 + light.on_walls * (0.12 + sunward * 0.95))
  color = (light.on_walls * 0.02).mix(lit, light.cover(crown * @height))
  color.with_alpha(light.cover(min(crown, trunk) * @height))
}
