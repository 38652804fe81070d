// A lit stove or oven: flames and sparks in the cutaway, a glow on the bricks, and smoke above.
import shading {
  Quad, Rgb, Rgba, Vec2, abs, exp, floor, fract, mix, noise, rgb, saturate, sin, smoothstep, sqrt,
  vec2,
}
import ../rules/chimneys { Chimney }
import ../town
import ../world { World }
import ./light { Light }
import ./pieces { bricks }
import ./shapes { limb, scatter }
import ./stacks

// How many seconds a puff of smoke lasts, and how many there are between one and the next.
const puff_life: F32 = 8
const puff_interval: F32 = 0.1

const firelight = rgb(1, 0.3, 0.05)

// `age` is how many seconds ago it was lit, and `life` is how many it burns for in all.
pub data Burning { chimney: Chimney, age: F32, life: F32 }

// The stove or the oven that's burning, or whose last smoke is still drifting off.
pub fn lit_lately(world: World) -> Burning? {
  burn = try world.fires.latest
  (age, life) = (F32(world.now - burn.began) / 1000, F32(burn.ends - burn.began) / 1000)
  if age < life - 1 + puff_life { Burning { chimney: burn.chimney, age, life } } else { none }
}

// It catches quickly, and has died away by the time that birds may come in.
fn Burning.strength(self) -> F32 {
  smoothstep(-0.3, 0.8, @age) * smoothstep(@life, @life - 1.2, @age)
}

// `center` and `size` are the cutaway's, and `strength` runs from 0.0 to 1.0.
pub data Fire { center: Vec2, size: Vec2, age: F32, strength: F32 }

pub fn Fire.new(lit: Burning) -> Fire {
  Fire {
    center: town.cutaway_center(lit.chimney),
    size: town.cutaway_size(lit.chimney),
    age: lit.age,
    strength: lit.strength(),
  }
}

pub fn Fire.quad(self) -> Quad { Quad.rectangle(@center, @size + 24, 0) }

// The color is premultiplied, so that the flames cover the wall and the glow adds to it.
pub fn Fire.color_at(self, at: Vec2, light: Light) -> Rgba {
  flicker = 0.8 + 0.4 * noise(vec2(@age * 7, 0.5))

  // This is measured from the middle of the hearth, with y running up.
  local = vec2(at.x - @center.x, @center.y + @size.y / 2 - at.y)
  height = @size.y * 0.72 * @strength + 0.01
  beyond = ((at - @center).abs() - @size / 2).max(Vec2.zero()).length()
  halo = exp(beyond * -0.55 - abs(local.y / @size.y - 0.15) * 3) * smoothstep(12, 4, beyond)

  fumes = billows(vec2(local.x * 0.55, local.y * 0.3 - @age * 1.6))
  wall =
    rgb(0.8, 0.085, 0.012) * (exp(local.y / height * -1.5) * flicker * bricks(at, light).powi(2))
  behind = wall.mix(rgb(0.035, 0.018, 0.018), smoothstep(0.35, 0.8, fumes) * 0.7)
  inside = @with_logs(behind + @flames(local, height) + @sparks(local, light), local, light)
  cover = light.cover(stacks.distance_to_opening(at, @center, @size))
  ((firelight * (halo * flicker * 0.24)).mix(inside, cover) * @strength).with_alpha(
    cover * @strength
  )
}

// Tongues of flame lick upward. They're white at the heart, and red at the tips.
fn Fire.flames(self, local: Vec2, height: F32) -> Rgb {
  up = max(local.y, 0) / height
  sway = (noise(vec2(local.x * 0.4, local.y * 0.3 - @age * 2.1)) - 0.5) * (0.4 + up * 2.2)
  x = local.x + sway
  tongues = billows(vec2(x * 1.05 + 9, local.y * 0.2 - @age * 2.4))
  heat = 0.78 - up * 1.05 - (x * 2 / @size.x).powi(2) * 0.42 + (tongues - 0.5) * (0.7 + up * 0.9)
  rgb(0.85, 0.1, 0.008) * smoothstep(0, 0.06, heat)
    + rgb(0.3, 0.36, 0.02) * smoothstep(0.1, 0.42, heat)
    + rgb(0, 0.4, 0.42) * smoothstep(0.42, 0.95, heat)
}

// Each square of a grid that drifts up the flue may hold a spark.
fn Fire.sparks(self, local: Vec2, light: Light) -> Rgb {
  x = local.x + sin(local.y * 0.7 + @age * 1.3) * 0.3
  grid = vec2(x + 40, local.y - @age * (4 + scatter(vec2(x + 40, 3)) * 5) + 400) / vec2(1, 2)
  luck = scatter(grid)
  offset = (grid.map(fract) - vec2(0.25 + fract(luck * 31) * 0.5, 0.5)) * vec2(1, 0.7)
  glint =
    light.cover(offset.length() - 0.045) * smoothstep(0.55, 0.9, luck - local.y / @size.y * 0.2)
  rgb(1.4, 0.75, 0.2) * glint
}

// Logs lie crossed on the hearth, charred black with glowing cracks.
fn Fire.with_logs(self, behind: Rgb, local: Vec2, light: Light) -> Rgb {
  half = @size.x * 0.38
  radius = 0.2 + @size.x * 0.025
  left = limb(local, vec2(-half, radius), vec2(half * 0.5, radius * 4), radius, radius * 0.8)
  right = limb(local, vec2(half, radius), vec2(half * -0.45, radius * 3.4), radius, radius * 0.85)
  coals = local.y - radius * (0.6 + noise(vec2(local.x * 2.5, 0.5)) * 1.2)
  wood = min(min(left, right), coals)
  cracks = smoothstep(0.55, 0.85, noise(local * vec2(3, 6) + vec2(0, @age * 0.4)))
  charred = rgb(0.03, 0.008, 0.004) + firelight * (cracks * 0.6 + smoothstep(-0.1, 0, wood) * 0.5)
  behind.mix(charred, light.cover(wood))
}

// Noise with detail at three sizes, from 0.0 to 1.0.
fn billows(at: Vec2) -> F32 {
  noise(at) * 0.57 + noise(at * 2.1 + 17) * 0.29 + noise(at * 4.3 + 5) * 0.14
}

// `seed` sets its shape apart, and `warmth` is how much of the fire's light it still catches.
pub data Puff { at: Vec2, radius: F32, opacity: F32, warmth: F32, seed: F32 }

// The smoke, from oldest to newest. The last of it leaves the mouth as the fire dies. `openness` is
// how far the cap has lifted.
pub fn puffs(lit: Burning, openness: F32) -> List<Puff> {
  first = (max(lit.age - puff_life, 0) / puff_interval).to_int_clamped()
  last = (min(lit.age, lit.life - 1) / puff_interval).to_int_clamped()
  List.filled_by(last + 1 - first, k => Puff(lit.chimney, first + k, lit.age, openness))
}

// It rises from an open mouth, or creeps out from either side of a cap, and then goes downwind.
fn Puff.new(chimney: Chimney, number: Int, fire_age: F32, openness: F32) -> Puff {
  born = F32(number) * puff_interval
  age = max(fire_age - born, 0)
  (seed, width) = (shading.random(number), town.width(chimney))
  side: F32 = if number % 2 == 0 { -1 } else { 1 }

  from_mouth = vec2((seed - 0.5) * width * 0.5, 0.8 - age * 4.4 - (1 - exp(age * -1.5)) * 2)
  eave = town.cap_size(chimney).x / 2 - 0.7 + (1 - exp(age * -2.2)) * 2.6
  from_cap =
    vec2(side * eave * exp(age * age * -0.035), 0.1 - age * 3.9 + (1 - exp(age * -1.6)) * 2.4)
  wind = vec2(age * age * 0.36 + sin(born * 0.9 + age * 0.5) * age * 0.55, age * age * 0.13)
  spread = vec2(shading.random(number + 1000) - 0.5, seed - 0.5) * (age * 1.1)
  Puff {
    at: town.mouth(chimney) + from_cap.mix(from_mouth, openness) + wind + spread,
    radius: mix(0.7, width * 0.36, openness) + age * (0.85 + seed * 0.4) + sqrt(age) * 0.5,
    opacity: smoothstep(0, 0.12, age) * saturate(1 - age / puff_life).powi(2) * 0.95,
    warmth: exp(age * -0.9),
    seed: seed * 50 + age * 0.2,
  }
}

pub fn Puff.quad(self) -> Quad { Quad.square(@at, @radius) }

// Its top catches the sky's light, and its underside the fire's.
pub fn Puff.color_at(self, at: Vec2, light: Light) -> Rgba {
  local = (at - @at) / @radius
  lumps = billows(local * 1.7 + @seed)
  body = smoothstep(0.98, 0.55, local.length() + (1 - lumps) * 0.6 - 0.12)
    * smoothstep(1, 0.85, local.length())
  sunward = smoothstep(-0.7, 0.9, local.dot(vec2(0.6, -0.7)) + (lumps - 0.5) * 1.6)
  shade = light.zenith * 0.16 + rgb(0.045, 0.033, 0.035)
  color = shade.mix(light.on_walls * 0.42 + rgb(0.2, 0.2, 0.21), sunward * mix(1, 0.2, @warmth))
  (color + firelight * (@warmth * @warmth * (1 - sunward) * 0.45)).with_alpha(body * @opacity)
}
