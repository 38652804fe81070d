// Distances to simple shapes, which shaders cut out of their quads. Each is negative inside.
import shading { Vec2, floor, fract, mix, saturate, vec2 }

// A number from 0.0 to 1.0 that looks random, and is the same throughout each unit square.
pub fn scatter(at: Vec2) -> F32 {
  cell = at.map(floor)
  a = vec2(fract(cell.x * 0.1031 + 0.37), fract(cell.y * 0.0973 + 0.71))
  b = a + a.dot(vec2(a.y, a.x) + 33.33)
  fract((b.x + b.y) * b.x)
}
