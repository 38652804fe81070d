// The ring round the swift that's being followed, and a smaller one round each approach it sees.
import shading { Quad, Rgba, Vec2, abs, white }
import ../life/air
import ../rules/roost { Bird }
import ../story
import ../world { World }
import ./light { Light }

pub data Ring { at: Vec2, radius: F32, thickness: F32, opacity: F32 }

pub fn rings(world: World, bird: Bird, light: Light) -> List<Ring> {
  seen = story.arrivals(world, bird).filter(other => other.is_seen and other.bird != bird)
  var all = seen.map(other => Ring {
    at: air.project(world.flock.swifts[other.bird].at),
    radius: 0.85,
    thickness: light.pixel * 0.5,
    opacity: 0.45,
  })

  one = world.flock.swifts[bird]
  radius: F32 = if one.doing == :clinging { 0.8 } else { 1.5 }
  all.push(Ring {
    at: air.project(one.at),
    radius,
    thickness: max(light.pixel * 1.4, 0.07),
    opacity: 1,
  })

  all
}

pub fn Ring.quad(self, light: Light) -> Quad {
  Quad.square(@at, @radius + @thickness + light.pixel)
}

pub fn Ring.color_at(self, at: Vec2, light: Light) -> Rgba {
  white.with_alpha(light.cover(abs((at - @at).length() - @radius) - @thickness) * @opacity)
}
