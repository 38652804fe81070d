// Where the chimneys and their footholds are. The ground is at y = 0, and y runs down.
import shading { Vec2, vec2 }
import ./rules/chimneys { Chimney }
import ./rules/roost { Perch }

// How far apart footholds are, across and down. A swift is longer than that, so the rows overlap.
pub const foothold_size = vec2(0.47, 0.57)

// The brickwork between the mouth and the top of the cutaway.
pub const crown_height: F32 = 3.4
const wall_thickness: F32 = 1.1

// The middle of the opening at the top.
pub table mouth(chimney: Chimney) -> Vec2 {
  :mill   => vec2(-64, -42)
  :bakery => vec2(-35, -30)
  :school => vec2(-3, -48)
  :chapel => vec2(57, -33)
}

pub fn width(chimney: Chimney) -> F32 { cutaway_size(chimney).x + wall_thickness * 2 }

// The cutaway has a margin for the wings and tails of the outermost birds.
pub fn cutaway_size(chimney: Chimney) -> Vec2 {
  vec2(F32(chimney.columns), F32(chimney.rows)) * foothold_size + vec2(0.5, 1.2)
}

pub fn cutaway_center(chimney: Chimney) -> Vec2 {
  mouth(chimney) + vec2(0, crown_height + cutaway_size(chimney).y / 2)
}

pub fn is_in_cutaway(chimney: Chimney, at: Vec2) -> Bool {
  margin = cutaway_size(chimney) / 2 - (at - cutaway_center(chimney)).abs()
  margin.x >= 0 and margin.y >= 0
}

// The cap overhangs all of the brickwork.
pub fn cap_size(chimney: Chimney) -> Vec2 { vec2(width(chimney) + 2.6, 2.4) }

// How far a place is outside the box that holds a chimney, and its cap if that's on.
pub fn distance_to(chimney: Chimney, is_open: Bool, at: Vec2) -> F32 {
  top = mouth(chimney).y - (if is_open { 0 } else { cap_size(chimney).y })
  max((at.x - mouth(chimney).x).abs() - cap_size(chimney).x / 2, max(top - at.y, at.y))
}

// A bird that has gone in is hidden until it's this low.
pub fn is_below_crown(chimney: Chimney, y: F32) -> Bool { y > mouth(chimney).y + crown_height }

// Every other row is set over by half a bird, as shingles are.
pub fn place_of(perch: Perch) -> Vec2 {
  across = F32(perch.column()) - F32(perch.chimney.columns) / 2 + 0.25 + F32(perch.row() % 2) / 2
  mouth(perch.chimney)
    + vec2(0, crown_height + 0.7)
    + vec2(across, F32(perch.row())) * foothold_size
}

test "every foothold is in its chimney's cutaway, above the ground" {
  chimney = each(Chimney.all)
  for foothold in 0..chimney.capacity() {
    place = place_of(Perch { chimney, foothold })
    margin = cutaway_size(chimney) / 2 - (place - cutaway_center(chimney)).abs()
    expect margin.x > 0.3 and margin.y > 0.6 and place.y < -1
  }
}

test "no two footholds are drawn in one place" {
  chimney = each(Chimney.all)
  places = List.filled_by(chimney.capacity(), foothold => place_of(Perch { chimney, foothold }))
  for k, place in places {
    expect places[..k].all(other => (other - place).length() > 0.45)
  }
}
