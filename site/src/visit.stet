// One viewer's time with the world: what they ask for, and what they're looking at.
import shading { Vec2, exp, vec2 }
import ./life/air
import ./life/swift { Swift }
import ./rules/chimneys { Chimney }
import ./rules/day
import ./rules/roost { Bird, flock_size }
import ./town
import ./viewing/camera { Camera }
import ./viewing/gaze { Gaze }
import ./world { World }

// A tap may miss a chimney by this many meters in the view of the whole town.
const fingertip: F32 = 2.5

// A tap inside a cutaway may miss a clinging swift by this many meters.
const reach_on_wall: F32 = 1

// A skip ends at this time of day, when the chimneys are empty and there's still time to cap one.
const skip_ends = 210_000

// A point in the window runs from (0, 0) at the top left to (1, 1).
pub type Order =
  | choose(Chimney)
  | tap(Vec2)
  | lead_hawk(point: Vec2, is_rightward: Bool)
  | release_hawk
  | send_hawk
  | pinch(from: Vec2, to: Vec2, scale: F32)
  | follow
  | step_back

// What choosing a chimney would do. Both its button's words and the deed itself come from this.
pub table Offer | verb: Str {
  open          | "Open"
  cap           | "Cap"
  look_inside   | "Look inside"
  step_back     | "Step back from"
}

pub table Pace | label: Str | title: Str     | quarters: Size {
  paused       | "Pause"    | "Pause"        | 0
  slow         | "¼×"       | "Slow motion"  | 1
  normal       | "1×"       | "Normal speed" | 4
  fast         | "4×"       | "Fast forward" | 16
  skipping     | "Skip"     | "Skip"         | 80
}

// The paces that can be chosen at any time.
pub const speeds: [Pace; 4] = [:paused, :slow, :normal, :fast]

// `unspent` is the quarters of a millisecond that the world hasn't been given yet.
pub type Visit {
  pub readonly world: World,
  pub camera: Camera,
  pub readonly gaze: Gaze = :whole_town,
  caps_lifted: List<F32>,
  unspent: Size = 0,
}

pub fn Visit.new(seed: Int) -> Visit {
  world = World(seed)
  caps_lifted = Chimney.all.map(chimney => resting_lift(world, chimney))
  Visit { world, camera: Camera(), caps_lifted }
}

pub fn Visit.obey(edit self, order: Order) {
  match order {
    :choose(chimney) => @choose(chimney)
    :tap(point) => @tap(@camera.place_under(point))
    :lead_hawk(point, is_rightward) => @world.lead_hawk(@camera.place_under(point), is_rightward)
    :release_hawk => @world.release_hawk()
    :send_hawk => @world.send_hawk()
    :pinch(from, to, scale) => {
      @camera.pinch(from, to, scale)
      @gaze = if @camera.zoom > 1 { :free } else { :whole_town }
    }
    :follow => @follow(@bird_to_follow())
    :step_back => @gaze = :whole_town
  }
}

fn Visit.tap(edit self, at: Vec2) {
  // A tap that picks a swift never moves a cap, and one that moves a cap leaves the view alone.
  claim if Visit.clinging_bird_at returned some(_) or Visit.best_bird called {
    identical(@world, old @world)
  }

  claim identical(@world, old @world) or @gaze == old @gaze

  if @clinging_bird_at(at) is some(bird) { return @follow(bird) }
  if @chimney_at(at) is some(chimney) { return @choose(chimney) }
  nearest = @best_bird(one => (air.project(one.at) - at).length())
  is_hit = @distance_to_bird(nearest, at) < 3
  if is_hit { @follow(nearest) } else { @gaze = :whole_town }
}

fn Visit.follow(edit self, bird: Bird) {
  @gaze = :following(bird)
  @camera.begin_chase(air.project(@world.flock.swifts[bird].at))
}

// From afar the birds on a wall are too small to pick, so there a tap is meant for the chimney.
fn Visit.clinging_bird_at(self, at: Vec2) -> Bird? {
  if not @is_close_up() { return none }
  chimney = try Chimney.all.first_where(it => town.is_in_cutaway(it, at))
  clinging = @world.flock.roost.walls[Int(chimney)].footholds.filter_map(holder => holder)
  nearest = try clinging.min_by(bird => @distance_to_bird(bird, at))
  if @distance_to_bird(nearest, at) <= reach_on_wall { nearest } else { none }
}

fn Visit.distance_to_bird(self, bird: Bird, at: Vec2) -> F32 {
  (air.project(@world.flock.swifts[bird].at) - at).length()
}

// A fingertip covers less of the world as the camera closes in.
fn Visit.chimney_at(self, at: Vec2) -> Chimney? {
  roost = @world.flock.roost
  Chimney.all.first_where(
    chimney => town.distance_to(chimney, roost.is_open(chimney), at) < fingertip / @camera.zoom
  )
}

// The bird that committed last has the whole of its dive still to come.
fn Visit.bird_to_follow(self) -> Bird {
  @best_bird(one => match one.doing {
    :diving(dive) => F32(@world.now - dive.began)
    :circling(_) => 1e4 + one.level
    else => 1e5 + one.at.y
  })
}

// The bird with the lowest score.
fn Visit.best_bird(self, score: fn(Swift) -> F32) -> Bird {
  var best: Bird = 0
  for bird in 1..flock_size {
    if score(@world.flock.swifts[bird]) < score(@world.flock.swifts[best]) { best = bird }
  }

  best
}

// Back is offered in just these views.
pub fn Visit.is_close_up(self) -> Bool { @gaze != :whole_town }

pub fn Visit.followed(self) -> Bird? {
  if @gaze is :following(bird) { bird } else { none }
}

// An empty chimney is opened or capped. One with birds in it can't be, so the viewer looks inside.
pub fn Visit.offer(self, chimney: Chimney) -> Offer {
  if @world.flock.is_occupied(chimney) {
    return if @gaze == :inside(chimney) { :step_back } else { :look_inside }
  }

  if @world.flock.roost.is_open(chimney) { :cap } else { :open }
}

fn Visit.choose(edit self, chimney: Chimney) {
  match @offer(chimney) {
    :open | :cap => _ = @world.toggle_cap(chimney)
    :look_inside => @gaze = :inside(chimney)
    :step_back => @gaze = :whole_town
  }
}

pub fn Visit.can_skip(self) -> Bool {
  time = @world.time_of_day()
  time < skip_ends and (@world.flock.roost.outside == 0 or time >= day.evening_ends)
}

pub fn Visit.advance(edit self, milliseconds: Size, pace: Pace) {
  // A skip runs at 20×, and stops at exactly 210 s of the same day.
  claim if pace == :skipping and (old self).can_skip() {
    @world.now == min(
      old @world.now + milliseconds * 20,
      old @world.now / day.day_length * day.day_length + 210_000,
    )
  }

  if pace == :skipping { @skip(milliseconds) } else { @run(milliseconds, pace) }

  // These answer the viewer, so they go by the viewer's time, and move even during a pause.
  seconds = F32(milliseconds) / 1000
  @move_caps(seconds)
  @gaze.aim(edit @camera, @world.flock, seconds)
}

fn Visit.skip(edit self, milliseconds: Size) {
  if not @can_skip() { return }
  @world.advance(min(milliseconds * Pace.skipping.quarters / 4, skip_ends - @world.time_of_day()))
}

fn Visit.run(edit self, milliseconds: Size, pace: Pace) {
  // A dive is over in a moment, so time slows for it while the viewer is following the bird.
  is_diving = @followed() is some(bird) and @world.flock.swifts[bird].doing is :diving(_)
  @unspent += milliseconds
    * (if is_diving { min(pace.quarters, Pace.slow.quarters) } else { pace.quarters })
  @world.advance(@unspent / 4)
  @unspent %= 4
}

fn Visit.move_caps(edit self, seconds: F32) {
  for chimney in Chimney.all {
    edit lift = @caps_lifted[Int(chimney)]
    lift += (resting_lift(@world, chimney) - lift) * (1 - exp(seconds * -5))
  }
}

fn resting_lift(world: World, chimney: Chimney) -> F32 {
  if world.flock.roost.is_open(chimney) { 1 } else { 0 }
}

// How far a chimney's cap has lifted, from 0.0 to 1.0.
pub fn Visit.openness(self, chimney: Chimney) -> F32 { @caps_lifted[Int(chimney)] }
