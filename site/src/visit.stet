// One viewer's time with the world: what they ask for, and what they're looking at.
import shading { Camera2d, Vec2 }
import ./camera
import ./rules/chimneys { Chimney }
import ./town
import ./world { World }

// A point in the window runs from (0, 0) at the top left to (1, 1).
pub type Order = choose(Chimney) | tap(Vec2) | lead_hawk(point: Vec2, is_rightward: Bool) | release_hawk | send_hawk

pub table Pace | label: Str | title: Str     | quarters: Size {
  slow         | "¼×"       | "Slow motion"  | 1
  normal       | "1×"       | "Normal speed" | 4
  fast         | "4×"       | "Fast forward" | 16
}

// `unspent` is the quarters of a millisecond that the world hasn't been given yet.
pub type Visit { pub readonly world: World, aspect: F32 = 1.0, unspent: Size = 0 }

pub fn Visit.new(seed: Int) -> Visit { Visit { world: World(seed) } }

pub fn Visit.resize(edit self, aspect: F32) { @aspect = aspect }

pub fn Visit.view(self) -> Camera2d { camera.whole_town(@aspect) }

fn Visit.place_under(self, point: Vec2) -> Vec2 { @view().top_left + point * @view().size }

pub fn Visit.obey(edit self, order: Order) {
  match order {
    :choose(chimney) => @choose(chimney)
    :tap(point) => if town.chimney_at(@place_under(point)) is some(chimney) { @choose(chimney) }
    :lead_hawk(point, is_rightward) => @world.lead_hawk(@place_under(point), is_rightward)
    :release_hawk => @world.release_hawk()
    :send_hawk => @world.send_hawk()
  }
}

fn Visit.choose(edit self, chimney: Chimney) { _ = @world.toggle_cap(chimney) }

pub fn Visit.advance(edit self, milliseconds: Size, pace: Pace) {
  @unspent += milliseconds * pace.quarters
  @world.advance(@unspent / 4)
  @unspent %= 4
}
