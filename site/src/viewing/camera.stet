// Which part of the world the window shows. The ground is at y = 0, and y runs down.
import shading { Camera2d, Vec2, exp, vec2 }

// Every window shows this much of the world when it's zoomed right out: from the mill to the
// chapel, and from above the funnels down to the lawn.
const town_width: F32 = 164
const town_height: F32 = 114
const town_top: F32 = -97

// A window that's taller than the town gives this share of its spare height to the sky, and the
// rest to the lawn.
const sky_share: F32 = 0.7

// The window is never narrower or shorter than this, in the world's units.
const closest: F32 = 10

// What's being chased is kept within this share of the window's shorter side from the middle,
// which the cards leave clear.
const leash: F32 = 0.125

// Each second, the way that's left to the camera's goal shrinks by e to this power.
const glide_rate: F32 = 3.5

// `aspect` is the window's width over its height. At a `zoom` of 1.0 it shows the whole town.
// `overreach` is how far past the town's edges a chase has taken the view, and `slack` is how much
// longer the leash is while the camera is still catching up. Both are in the world's units.
pub type Camera {
  aspect: F32 = 1.0,
  center: Vec2 = Vec2.zero(),
  pub readonly zoom: F32 = 1.0,
  overreach: F32 = 0.0,
  slack: F32 = 0.0,
}

pub fn Camera.new() -> Camera { Camera {} }

pub fn Camera.resize(edit self, aspect: F32) { @aspect = aspect }

// The whole town always fits, and a window with room to spare shows more sky and more lawn.
fn Camera.whole_town(self) -> Camera2d {
  height = max(town_height, town_width / @aspect)
  size = vec2(height * @aspect, height)
  top = town_top - (height - town_height) * sky_share
  Camera2d { top_left: vec2(size.x / -2, top), size }
}

// However far it's zoomed in, only a chase shows anything outside the view of the whole town.
pub fn Camera.view(self) -> Camera2d {
  whole = @whole_town()
  size = whole.size / @zoom
  top_left = (@center - size / 2).min(whole.top_left + whole.size - size + @overreach)
    .max(whole.top_left - @overreach)
  Camera2d { top_left, size }
}

// A point in the window runs from (0, 0) at the top left to (1, 1).
pub fn Camera.place_under(self, point: Vec2) -> Vec2 { @view().top_left + point * @view().size }

// The zoom at which a square of this size just fits.
fn Camera.zoom_to_fit(self, span: F32) -> F32 {
  size = @whole_town().size
  max(min(size.x, size.y) / span, 1)
}

// How much of the way to its goal the camera goes in this time.
fn share_in(seconds: F32) -> F32 { 1 - exp(seconds * -glide_rate) }

// Moves part of the way to a view of the square around `center`.
fn Camera.approach(edit self, center: Vec2, span: F32, seconds: F32) {
  share = share_in(seconds)
  @center = @center.mix(center, share)
  @zoom = 1 / (1 / @zoom + (1 / @zoom_to_fit(span) - 1 / @zoom) * share)
}

// Eases back inside the town's edges after a chase.
pub fn Camera.draw_back(edit self, seconds: F32) { @overreach *= 1 - share_in(seconds) }

// Approaches a view that's inside the town, so it also draws back from any chase.
pub fn Camera.glide(edit self, center: Vec2, span: F32, seconds: F32) {
  @approach(center, span, seconds)
  @draw_back(seconds)
}

pub fn Camera.glide_out(edit self, seconds: F32) {
  whole = @whole_town()
  @glide(whole.top_left + whole.size / 2, whole.size.y, seconds)
}

// A chase starts from what's in the window, with enough slack that the view doesn't jump.
pub fn Camera.begin_chase(edit self, quarry: Vec2) {
  @center = @place_under(vec2(0.5, 0.5))
  @slack = (quarry - @center).length()
}

// Approaches a view of the square around `aim`, even past the town's edges. That alone would lose a
// fast quarry, so the leash pulls the camera after it.
pub fn Camera.chase(edit self, quarry: Vec2, aim: Vec2, span: F32, seconds: F32) {
  @approach(aim, span, seconds)
  @slack *= 1 - share_in(seconds)
  @pull_leash(quarry)
  @overreach = @distance_past_town()
}

// Moves straight toward the quarry, by as much as that's beyond the end of the leash.
fn Camera.pull_leash(edit self, quarry: Vec2) {
  size = @view().size
  lag = quarry - @center
  excess = lag.length() - min(size.x, size.y) * leash - @slack
  @center += lag.normalize_or_zero() * max(excess, 0)
}

// How far a view around `center` would stick out of the whole town's, on its worst side.
fn Camera.distance_past_town(self) -> F32 {
  whole = @whole_town()
  off_middle = (@center - whole.top_left - whole.size / 2).abs()
  room_to_move = (whole.size - @view().size) / 2
  beyond = off_middle - room_to_move
  max(max(beyond.x, beyond.y), 0)
}

// Zooms by `scale`, and takes what was under the point `from` to the point `to`.
pub fn Camera.pinch(edit self, from: Vec2, to: Vec2, scale: F32) {
  held = @place_under(from)
  @zoom = (@zoom * scale).clamp(1, @zoom_to_fit(closest))
  @center = held + (vec2(0.5, 0.5) - to) * @view().size
}

test "a zoom keeps the place under the pointer, and stays inside the town" {
  var camera = Camera()
  camera.resize(each(0.45, 1.0, 2.4))
  point = vec2(0.8, 0.3)
  (before, whole) = (camera.place_under(point), camera.view())
  camera.pinch(point, point, 1000)
  expect (camera.place_under(point) - before).length() < 0.01
  expect min(camera.view().size.x, camera.view().size.y).is_near(closest, 0.01)

  camera.pinch(point, vec2(90, 90), 1)
  expect camera.view().top_left == whole.top_left
  camera.pinch(point, point, 0.0001)
  expect camera.view() == whole
}
