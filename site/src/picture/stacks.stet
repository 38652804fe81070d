// The chimneys, each with its front wall cut away to show the inside.
import shading { Quad, Rgba, Vec2, abs, floor, mix, noise, rgb, smoothstep, vec2 }
import ../rules/chimneys { Chimney }
import ../town
import ./light { Light }
import ./pieces { Piece, bricks }
import ./shapes { box, scatter }

table brick_color(chimney: Chimney) -> u32 {
  :mill   => 0x935a48
  :bakery => 0xb8805a
  :school => 0x9c4a38
  :chapel => 0x968478
}

// `openness` goes from 0.0 to 1.0 as the tin cap lifts off.
pub fn pieces_of(chimney: Chimney, openness: F32) -> List<Piece> {
  (mouth, width, color) = (town.mouth(chimney), town.width(chimney), brick_color(chimney))
  cap = Piece(:slate, 0x6fa595, mouth - vec2(0, openness * 5), town.cap_size(chimney), taper: 0.1)
  [
    Piece(
      :brick,
      color,
      vec2(mouth.x, 0),
      vec2(width + 1.4, -mouth.y),
      taper: width / (width + 1.4),
    ),
    Piece(:stone, 0x8d8480, vec2(mouth.x, 0.2), vec2(width + 2.2, 1.9)),
    Piece(:brick, color, mouth + vec2(0, 2.5), vec2(width + 0.7, 1)),
    Piece(:brick, color, mouth + vec2(0, 1.6), vec2(width + 1.4, 1.1)),
    Piece(:stone, 0xc9b9a4, mouth + vec2(0, 0.6), vec2(width + 1.9, 0.6)),
    Piece { ..cap, opacity: 1 - openness },
  ]
}

pub data Cutaway { center: Vec2, size: Vec2, openness: F32 }

pub fn Cutaway.new(chimney: Chimney, openness: F32) -> Cutaway {
  Cutaway { center: town.cutaway_center(chimney), size: town.cutaway_size(chimney), openness }
}

pub fn Cutaway.quad(self) -> Quad { Quad.rectangle(@center, @size + 1.4, 0) }

// The wall is broken away brick by brick, so a cutaway's edge is toothed.
pub fn distance_to_opening(at: Vec2, center: Vec2, size: Vec2) -> F32 {
  tooth = scatter(vec2(center.x + (at.x - center.x).sign(), floor(at.y / 0.5))) * 0.3
  box(at - center, size / 2 + vec2(tooth, 0))
}

// A real flue is pitch dark. An open one glows here, so that dark birds show against it.
pub fn Cutaway.color_at(self, at: Vec2, light: Light) -> Rgba {
  local = at - @center
  outside = distance_to_opening(at, @center, @size)

  soot = 0.65 + 0.35 * noise(at * vec2(1.1, 0.1))
  roundness = 1 - 0.55 * abs(local.x * 2 / @size.x).powi(3)
  glow = rgb(0.95, 0.5, 0.2).mix(rgb(0.62, 0.22, 0.09), local.y / @size.y + 0.5)
  inside = (light.on_walls * rgb(0.035, 0.028, 0.035)).mix(glow, @openness)
  wall =
    inside * (bricks(at, light) * soot * roundness * mix(0.45, 1, smoothstep(0, -0.5, outside)))
  broken_edge = light.on_walls * rgb(0.6, 0.33, 0.22) + inside * 0.3
  broken_edge.mix(wall, light.cover(outside)).with_alpha(light.cover(outside - 0.16))
}
