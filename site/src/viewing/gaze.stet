// What the viewer is looking at, and how the camera is aimed at it.
import shading { Vec2, vec2 }
import ../life/air
import ../life/flock { Flock }
import ../life/swift { Swift }
import ../rules/chimneys { Chimney }
import ../rules/roost { Bird, Roost }
import ../town
import ./camera { Camera }

// A close view is this many meters across its shorter side. That's enough to make out each swift on
// a wall, to hold a diver and its mouth, or to show the part of a funnel that a swift is flying in.
const wall_span: F32 = 20
const dive_span: F32 = 32
const flight_span: F32 = 62

// The camera looks this share of the way from a diver to its mouth.
const lead_on_dive: F32 = 0.3

// A look inside is never centered nearer than this many meters to either end of the cutaway.
const cutaway_margin: F32 = 3

// What the camera is on. It's `free` when the viewer has zoomed it by hand.
pub type Gaze = whole_town | free | inside(Chimney) | following(Bird)

// Moves the camera on by this many seconds of the viewer's time.
pub fn Gaze.aim(self, edit camera: Camera, flock: Flock, seconds: F32) {
  match self {
    :whole_town => camera.glide_out(seconds)
    :free => camera.draw_back(seconds)
    :inside(chimney) => camera.glide(top_of_crowd(flock.roost, chimney), wall_span, seconds)
    :following(bird) => keep_up_with(edit camera, flock.swifts[bird], seconds)
  }
}

fn keep_up_with(edit camera: Camera, one: Swift, seconds: F32) {
  at = air.project(one.at)
  match one.doing {
    :clinging => camera.chase(at, at, wall_span, seconds)
    :diving(dive) =>
      camera.chase(at, at.mix(town.mouth(dive.chimney), lead_on_dive), dive_span, seconds)
    else => camera.chase(at, at, flight_span, seconds)
  }
}

// Where the birds that are shuffling down meet those that have settled. A row counts as settled
// once three quarters of it is taken.
fn top_of_crowd(roost: Roost, chimney: Chimney) -> Vec2 {
  rows = roost.walls[Int(chimney)].footholds.chunks(chimney.columns)
  gaps = rows.map(row => row.count(holder => holder is none))
  packed = gaps.count(free => free <= chimney.columns / 4)
  fullness = F32(packed) / F32(chimney.rows)
  travel = town.cutaway_size(chimney).y - cutaway_margin * 2
  town.cutaway_center(chimney) + vec2(0, travel * (0.5 - fullness))
}
