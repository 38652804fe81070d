// One viewer's time with the world: what they ask for, and what they're looking at.
import shading { Vec2 }
import ./life/air
import ./rules/chimneys { Chimney }
import ./rules/day
import ./rules/roost { Bird }
import ./viewing/camera { Camera }
import ./viewing/caps { Caps }
import ./viewing/gaze { Gaze }
import ./viewing/pace { Pace, Pacer }
import ./viewing/picking
import ./world { World }

// A point in the window runs from (0, 0) at the top left to (1, 1).
pub type Order =
  | choose(Chimney)
  | tap(Vec2)
  | lead_hawk(point: Vec2, is_rightward: Bool)
  | release_hawk
  | send_hawk
  | pinch(from: Vec2, to: Vec2, scale: F32)
  | follow
  | step_back

// What choosing a chimney would do. Both its button's words and the deed itself come from this.
pub table Offer | verb: Str {
  open          | "Open"
  cap           | "Cap"
  look_inside   | "Look inside"
  step_back     | "Step back from"
}

pub type Visit {
  pub readonly world: World,
  pub camera: Camera,
  pub readonly gaze: Gaze = :whole_town,
  pub readonly caps: Caps,
  pacer: Pacer = Pacer(),
}

pub fn Visit.new(seed: Int) -> Visit {
  world = World(seed)
  caps = Caps(world.flock.roost)
  Visit { world, camera: Camera(), caps }
}

pub fn Visit.obey(edit self, order: Order) {
  match order {
    :choose(chimney) => @choose(chimney)
    :tap(point) => @tap(@camera.place_under(point))
    :lead_hawk(point, is_rightward) => @world.lead_hawk(@camera.place_under(point), is_rightward)
    :release_hawk => @world.release_hawk()
    :send_hawk => @world.send_hawk()
    :pinch(from, to, scale) => {
      @camera.pinch(from, to, scale)
      @gaze = if @camera.zoom > 1 { :free } else { :whole_town }
    }
    :follow => @follow(picking.bird_to_follow(@world.flock, @world.now))
    :step_back => @gaze = :whole_town
  }
}

fn Visit.tap(edit self, at: Vec2) {
  // A tap that picks a swift never moves a cap, and one that moves a cap leaves the view alone.
  claim if picking.clinging_bird_at returned some(_) or picking.bird_near called {
    identical(@world, old @world)
  }

  claim identical(@world, old @world) or @gaze == old @gaze

  // From afar the birds on a wall are too small to pick, so there a tap is meant for the chimney.
  if @is_close_up() and picking.clinging_bird_at(@world.flock, at) is some(bird) {
    return @follow(bird)
  }

  if picking.chimney_at(@world.flock.roost, at, @camera.zoom) is some(chimney) {
    return @choose(chimney)
  }

  if picking.bird_near(@world.flock, at) is some(bird) {
    @follow(bird)
  } else {
    @gaze = :whole_town
  }
}

fn Visit.follow(edit self, bird: Bird) {
  @gaze = :following(bird)
  @camera.begin_chase(air.project(@world.flock.swifts[bird].at))
}

// Back is offered in just these views.
pub fn Visit.is_close_up(self) -> Bool { @gaze != :whole_town }

pub fn Visit.followed(self) -> Bird? {
  if @gaze is :following(bird) { bird } else { none }
}

// An empty chimney is opened or capped. One with birds in it can't be, so the viewer looks inside.
pub fn Visit.offer(self, chimney: Chimney) -> Offer {
  if @world.flock.is_occupied(chimney) {
    return if @gaze == :inside(chimney) { :step_back } else { :look_inside }
  }

  if @world.flock.roost.is_open(chimney) { :cap } else { :open }
}

fn Visit.choose(edit self, chimney: Chimney) {
  match @offer(chimney) {
    :open | :cap => _ = @world.toggle_cap(chimney)
    :look_inside => @gaze = :inside(chimney)
    :step_back => @gaze = :whole_town
  }
}

pub fn Visit.can_skip(self) -> Bool { pace.can_skip(@world) }

pub fn Visit.advance(edit self, milliseconds: Size, pace: Pace) {
  // A skip runs at 20×, and stops at exactly 210 s of the same day.
  claim if pace == :skipping and (old self).can_skip() {
    @world.now == min(
      old @world.now + milliseconds * 20,
      old @world.now / day.day_length * day.day_length + 210_000,
    )
  }

  @pacer.run(edit @world, milliseconds, pace, @followed())

  // These answer the viewer, so they go by the viewer's time, and move even during a pause.
  seconds = F32(milliseconds) / 1000
  @caps.move(@world.flock.roost, seconds)
  @gaze.aim(edit @camera, @world.flock, seconds)
}
