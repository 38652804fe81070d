// Distances to simple shapes, which shaders cut out of their quads. Each is negative inside.
import shading { Vec2, floor, fract, mix, saturate, vec2 }

// A number from 0.0 to 1.0 that looks random, and is the same throughout each unit square.
pub fn scatter(at: Vec2) -> F32 {
  cell = at.map(floor)
  a = vec2(fract(cell.x * 0.1031 + 0.37), fract(cell.y * 0.0973 + 0.71))
  b = a + a.dot(vec2(a.y, a.x) + 33.33)
  fract((b.x + b.y) * b.x)
}

// A rectangle about the origin.
pub fn box(at: Vec2, half_size: Vec2) -> F32 {
  outside = at.abs() - half_size
  max(outside.x, outside.y)
}

// A line with round ends, whose radius changes evenly along it.
pub fn limb(at: Vec2, from: Vec2, to: Vec2, from_radius: F32, to_radius: F32) -> F32 {
  along = saturate((at - from).dot(to - from) / max((to - from).length_squared(), 1e-6))
  (at - from.mix(to, along)).length() - mix(from_radius, to_radius, along)
}

// The distance to the nearest of a row of lines, one of which is at 0.0.
pub fn lines(x: F32, spacing: F32) -> F32 { (fract(x / spacing + 0.5) - 0.5).abs() * spacing }
