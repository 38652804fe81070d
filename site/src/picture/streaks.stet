// A dive leaves a gold line, pulling out a blue one, and a change of queue a green one.
import shading { Quad, Rgba, Vec2, abs, rgb }
import ../life/trails { Streak }
import ./light { Light }

// A line that's much thinner than a pixel would lose its color.
fn half_width(light: Light) -> F32 { max(0.07, light.pixel * 0.85) }

// Its ends are square, so that it meets the next without a bright overlap.
pub fn quad(streak: Streak, light: Light) -> Quad {
  half = (streak.to - streak.from) / 2
  down = half.normalize_or_zero().perpendicular() * (half_width(light) + light.pixel)
  Quad { center: streak.from + half, across: half, down }
}

pub fn color_at(streak: Streak, uv: Vec2, light: Light) -> Rgba {
  off_center = abs(uv.y * 2 - 1) * (half_width(light) + light.pixel)
  color = match streak.trail {
    :diving => rgb(1, 0.8, 0.22)
    :pulling_out => rgb(0.2, 0.8, 1)
    :changing_queue => rgb(0.12, 0.85, 0.16)
  }

  color.with_alpha(light.cover(off_center - half_width(light) * streak.strength) * streak.strength)
}
