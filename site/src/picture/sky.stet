// Everything that's behind the town: the sky, its clouds and lights, and the wooded hills.
import shading { Rgb, Vec2, abs, exp, floor, fract, noise, rgb, sin, smoothstep, vec2 }
import ./light { Light }
import ./shapes { scatter }

const moon = vec2(-52, -74)
const moon_radius: F32 = 3.4

pub fn color_at(at: Vec2, light: Light) -> Rgb {
  var color = clear_sky(at, light) + sun(at, light) + night_lights(at, light)
  color = behind_clouds(color, at, light)
  if at.y > -30 { color = behind_hills(color, at, light) }

  // A trace of grain hides the bands that a smooth sky would have on an 8-bit screen.
  color * (0.99 + 0.02 * scatter(at / light.pixel))
}

// The warm band reaches higher on the sun's side.
fn clear_sky(at: Vec2, light: Light) -> Rgb {
  height = (-at.y - 12) / (80 + 26 * exp(-abs(at.x - light.sun.x) / 60))
  light.horizon
    .mix(light.middle, smoothstep(-0.05, 0.42, height))
    .mix(light.zenith, smoothstep(0.15, 1.05, height))
    .mix(light.zenith * 0.45, smoothstep(0.9, 3.2, height))
}

fn sun(at: Vec2, light: Light) -> Rgb {
  distance = (at - light.sun).length()
  glow = exp(-distance / 24) * 0.35 + exp(-distance / 6) * 0.8
  rgb(1, 0.6, 0.22) * (glow * (1 - light.night)) + rgb(1, 0.9, 0.6) * light.cover(distance - 3.6)
}

fn night_lights(at: Vec2, light: Light) -> Rgb {
  from_moon = (at - moon).length()
  disc = light.cover(from_moon - moon_radius)
  crescent = disc * smoothstep(-0.2, 0.3, (at - moon + vec2(1.3, 0.7)).length() - moon_radius)
  moonlight = (crescent + exp(-from_moon / 7) * 0.09) * smoothstep(0, 0.5, light.night)
  rgb(0.9, 0.92, 1) * (moonlight + stars(at, light) * (1 - disc))
}

// Each square of sky has one star, and the brighter ones come out first.
fn stars(at: Vec2, light: Light) -> F32 {
  cell = (at / 4).map(floor)
  place = (cell + vec2(scatter(cell + 31), scatter(cell + 77)) * 0.8 + 0.1) * 4
  rank = scatter(cell)
  brightness = smoothstep(0, 0.9, light.night - (1 - rank.powi(4)) * 0.85)
  twinkle = 0.75 + 0.25 * sin(light.seconds * 3 + rank * 90)
  spot = smoothstep(0.05 + light.pixel * 1.2, 0, (at - place).length())
  spot * brightness * twinkle * smoothstep(-20, -55, at.y)
}

// Long thin clouds, which are lit from below.
fn behind_clouds(sky: Rgb, at: Vec2, light: Light) -> Rgb {
  place = vec2(at.x / 46 + light.seconds * 0.006, (at.y + at.x * 0.07) / 7.5)
  thickness = billows(place)
  underside = smoothstep(-0.22, 0.16, thickness - billows(place + vec2(0.02, 0.2)))
  lit = light.horizon.mix(light.on_walls, 0.25) * 1.12
  shaded = sky.mix(light.zenith, 0.3) * 0.92
  sky.mix(
    shaded.mix(lit, underside),
    smoothstep(0.5, 0.9, thickness) * (0.2 + smoothstep(-110, -45, at.y) * 0.6),
  )
}

fn billows(at: Vec2) -> F32 {
  // Rotating by a long vector also scales, and the rotation hides the noise's grid.
  noise(at) * 0.6 + noise(at.rotate(vec2(2.4, 0.7))) * 0.27 + noise(at.rotate(vec2(7, -3))) * 0.13
}

// Three ridges, of which the nearer are darker and have larger firs.
fn behind_hills(sky: Rgb, at: Vec2, light: Light) -> Rgb {
  glare = exp(-(at - light.sun).length() / 30)
  haze = light.middle.mix(light.zenith, 0.45).mix(light.horizon * rgb(1.2, 0.8, 0.9), glare)
  woods = light.zenith * 0.13 + light.on_walls * rgb(0.004, 0.02, 0.02)
  var color = sky
  for k in 0..3 {
    near = F32(k)
    crest = -15 + near * 5.5 - noise(vec2(at.x / (34 - near * 7), near * 3 + 1.3)) * (10 - near * 2)
    top = crest - firs(at.x / (0.6 + near * 0.55)) * near * 1.3
    mist = 0.62 - near * 0.27 + smoothstep(0, 12, at.y - crest) * 0.08
    color = color.mix(woods.mix(haze, mist), light.cover((top - at.y) / (1 + near)))
  }

  color
}

// A row of spikes, each of which is 1.0 wide and up to 1.0 high.
fn firs(x: F32) -> F32 {
  (1 - abs(fract(x) * 2 - 1)) * (0.3 + 0.7 * scatter(vec2(x, 0)))
}
