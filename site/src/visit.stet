// One viewer's time with the world: what they ask for, and what they're looking at.
import shading { Vec2, vec2 }
import ./camera { Camera }
import ./rules/chimneys { Chimney }
import ./town
import ./world { World }

// A point in the window runs from (0, 0) at the top left to (1, 1).
pub type Order =
  | choose(Chimney)
  | tap(Vec2)
  | lead_hawk(point: Vec2, is_rightward: Bool)
  | release_hawk
  | send_hawk
  | pinch(from: Vec2, to: Vec2, scale: F32)
  | step_back

// What the camera is on. It's `free` when the viewer has zoomed it by hand.
pub type Gaze = whole_town | free | inside(Chimney)

pub table Pace | label: Str | title: Str     | quarters: Size {
  slow         | "¼×"       | "Slow motion"  | 1
  normal       | "1×"       | "Normal speed" | 4
  fast         | "4×"       | "Fast forward" | 16
}

// `unspent` is the quarters of a millisecond that the world hasn't been given yet.
pub type Visit {
  pub readonly world: World,
  pub camera: Camera,
  pub readonly gaze: Gaze = :whole_town,
  unspent: Size = 0,
}

pub fn Visit.new(seed: Int) -> Visit { Visit { world: World(seed), camera: Camera() } }

pub fn Visit.obey(edit self, order: Order) {
  match order {
    :choose(chimney) => @choose(chimney)
    :tap(point) => @tap(@camera.place_under(point))
    :lead_hawk(point, is_rightward) => @world.lead_hawk(@camera.place_under(point), is_rightward)
    :release_hawk => @world.release_hawk()
    :send_hawk => @world.send_hawk()
    :pinch(from, to, scale) => {
      @camera.pinch(from, to, scale)
      @gaze = if @camera.zoom > 1 { :free } else { :whole_town }
    }
    :step_back => @gaze = :whole_town
  }
}

fn Visit.tap(edit self, at: Vec2) {
  if town.chimney_at(at) is some(chimney) { @choose(chimney) } else { @gaze = :whole_town }
}

// An empty chimney is opened or capped. One with birds in it can't be, so the viewer looks inside.
fn Visit.choose(edit self, chimney: Chimney) {
  if @world.toggle_cap(chimney) { return }
  @gaze = if @gaze == :inside(chimney) { :whole_town } else { :inside(chimney) }
}

pub fn Visit.advance(edit self, milliseconds: Size, pace: Pace) {
  @unspent += milliseconds * pace.quarters
  @world.advance(@unspent / 4)
  @unspent %= 4

  seconds = F32(milliseconds) / 1000
  match @gaze {
    :whole_town => @camera.glide_out(seconds)
    :inside(chimney) => @camera.glide(@top_of_crowd(chimney), 20, seconds)
    :free => {}
  }
}

// Where the birds that are shuffling down meet those that have settled.
fn Visit.top_of_crowd(self, chimney: Chimney) -> Vec2 {
  rows = @world.flock.roost.walls[Int(chimney)].footholds.chunks(chimney.columns)
  gaps = rows.map(row => row.count(holder => holder is none))
  packed = gaps.count(free => free <= chimney.columns / 4)
  fullness = F32(packed) / F32(chimney.rows)
  town.cutaway_center(chimney) + vec2(0, (town.cutaway_size(chimney).y - 6) * (0.5 - fullness))
}
