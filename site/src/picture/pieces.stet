// The pieces that buildings are made of: walls, roofs, windows and a clock.
import math { tau }
import shading {
  Quad, Rgb, Rgba, Vec2, abs, direction, floor, mix, noise, rgb, smoothstep, srgb, vec2,
}
import ./light { Light, lamplight }
import ./shapes { limb, lines, scatter }

pub type Material = brick | boards | slate | stone | glass | clock

// `foot` is the middle of the bottom edge. `taper` is the top's width over the bottom's, so a
// gable's is 0.0.
pub data Piece {
  material: Material,
  color: Rgb,
  foot: Vec2,
  size: Vec2,
  taper: F32 = 1.0,
  is_arched: Bool = false,
  opacity: F32 = 1.0,
}

pub fn Piece.new(
  material: Material,
  color: u32,
  foot: Vec2,
  size: Vec2,
  taper: F32 = 1.0,
) -> Piece {
  Piece { material, color: srgb(color), foot, size, taper }
}

pub fn Piece.arched(self) -> Piece { Piece { ..self, is_arched: true } }

pub fn Piece.quad(self, light: Light) -> Quad {
  Quad.rectangle(@foot - vec2(0, @size.y / 2), @size + light.pixel * 2, 0)
}

pub fn Piece.color_at(self, at: Vec2, light: Light) -> Rgba {
  local = vec2(at.x - @foot.x, @foot.y - at.y)
  outside = @distance_to(local)
  lit = @lighting(at, local, outside, light)
  color = match @material {
    :brick => @color * bricks(at, light) * lit
    :boards => @color * courses(at.y, 0.7, light) * lit
    :slate => @color * slates(at, light) * (lit + light.middle * (local.y / @size.y * 0.5))
    :stone => @color * (0.9 + 0.2 * noise(at * 1.5)) * lit
    :glass => @window(local, outside, lit, light)
    :clock => @clock_face(local - vec2(0, @size.y / 2), lit, light)
  }

  color.with_alpha(light.cover(outside) * @opacity)
}

// `local` is measured from the foot, with y running up.
fn Piece.distance_to(self, local: Vec2) -> F32 {
  half = @size.x / 2
  if @material == :clock { return (local - vec2(0, half)).length() - half }
  if @is_arched and local.y > @size.y - half {
    return (local - vec2(0, @size.y - half)).length() - half
  }

  slope = half * (1 - @taper) / @size.y
  side = (abs(local.x) - half + local.y * slope) / vec2(1, slope).length()
  max(side, max(-local.y, local.y - @size.y))
}

// Walls are darker near the ground, and the edge that faces the sunset catches its color.
fn Piece.lighting(self, at: Vec2, local: Vec2, outside: F32, light: Light) -> Rgb {
  across = local.x / @size.x
  rim = smoothstep(-0.45, 0, outside) * smoothstep(0.3, 0.5, across)
  shade = light.on_walls.mix(light.zenith, 0.3 - across * 0.3)
  shade * mix(0.62, 1.05, smoothstep(0, -34, at.y)) + light.horizon * (rim * 0.8)
}

// How light each point of a brick wall is, with 1.0 for the average.
pub fn bricks(at: Vec2, light: Light) -> F32 {
  row = floor(at.y / 0.5)
  x = at.x + row * 0.55
  mortar = light.cover(min(lines(at.y, 0.5), lines(x, 1.1)) - 0.035)
  pattern = scatter(vec2(x / 1.1, row)) * 0.4 - 0.16 - mortar * 0.3
  0.85 + noise(at * vec2(0.35, 0.12)) * 0.3 + pattern * light.detail(0.5)
}

fn slates(at: Vec2, light: Light) -> F32 {
  row = floor(at.y / 0.8)
  courses(at.y, 0.8, light) * (0.86 + 0.28 * scatter(vec2(at.x + row * 0.5, row)))
}

fn courses(y: F32, spacing: F32, light: Light) -> F32 {
  1 - 0.35 * light.cover(lines(y, spacing) - 0.05) * light.detail(spacing)
}

// Panes reflect the sky until somebody lights the room, and some rooms are never lit.
fn Piece.window(self, local: Vec2, outside: F32, lit: Rgb, light: Light) -> Rgb {
  is_on = smoothstep(0, 0.04, light.lamps * 0.75 - scatter(@foot * 3) - 0.03)
  reflection = light.zenith.mix(light.middle, local.y / @size.y) * 0.2
  pane = reflection.mix(lamplight * (1.15 - local.y / @size.y * 0.5), is_on)
  bars = min(lines(local.x, @size.x / 2), lines(local.y, @size.y / 3))
  pane.mix(@color * lit, light.cover(min(bars - 0.05, -outside - 0.17)))
}

// `local` is measured from the center.
fn Piece.clock_face(self, local: Vec2, lit: Rgb, light: Light) -> Rgb {
  radius = @size.x / 2
  hour_hand = limb(local, Vec2.zero(), hand(light.minutes / 720) * radius * 0.48, 0.13, 0.09)
  minute_hand = limb(local, Vec2.zero(), hand(light.minutes / 60) * radius * 0.75, 0.1, 0.06)
  ink = light.cover(min(min(hour_hand, minute_hand), radius - 0.18 - local.length()))
  (@color * (lit + rgb(0.8, 0.6, 0.3) * light.lamps)).mix(rgb(0.02, 0.015, 0.02), ink)
}

fn hand(turns: F32) -> Vec2 { direction((0.25 - turns) * tau) }
