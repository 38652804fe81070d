// Which part of the world the window shows. The ground is at y = 0, and y runs down.
import shading { Camera2d, Vec2, exp, vec2 }

// The window is never narrower or shorter than this, in the world's units.
const closest: F32 = 10

// What's being chased is kept within this share of the window's shorter side from the middle,
// which the cards leave clear.
const leash: F32 = 0.125

// `aspect` is the window's width over its height. At a `zoom` of 1.0 it shows the whole town.
// `overreach` is how far past the town's edges a chase has taken the view, and `slack` is how much
// longer the leash is while the camera is still catching up. Both are in the world's units.
pub type Camera {
  aspect: F32 = 1.0,
  center: Vec2 = Vec2.zero(),
  pub readonly zoom: F32 = 1.0,
  overreach: F32 = 0.0,
  slack: F32 = 0.0,
}

pub fn Camera.new() -> Camera { Camera {} }

pub fn Camera.resize(edit self, aspect: F32) { @aspect = aspect }

// The whole town always fits, and a window with room to spare shows more sky and more lawn.
fn Camera.whole_town(self) -> Camera2d {
  height = max(114, 164 / @aspect)
  size = vec2(height * @aspect, height)
  Camera2d { top_left: vec2(size.x / -2, -97 - (height - 114) * 0.7), size }
}

// However far it's zoomed in, only a chase shows anything outside the view of the whole town.
pub fn Camera.view(self) -> Camera2d {
  whole = @whole_town()
  size = whole.size / @zoom
  top_left = (@center - size / 2).min(whole.top_left + whole.size - size + @overreach)
    .max(whole.top_left - @overreach)
  Camera2d { top_left, size }
}

// A point in the window runs from (0, 0) at the top left to (1, 1).
pub fn Camera.place_under(self, point: Vec2) -> Vec2 { @view().top_left + point * @view().size }

// The zoom at which a square of this size just fits.
fn Camera.zoom_to_fit(self, span: F32) -> F32 {
  size = @whole_town().size
  max(min(size.x, size.y) / span, 1)
}

// How much of the way to its goal the camera goes in this time.
fn share_in(seconds: F32) -> F32 { 1 - exp(seconds * -3.5) }

// Moves part of the way to a view of the square around `center`.
pub fn Camera.glide(edit self, center: Vec2, span: F32, seconds: F32) {
  share = share_in(seconds)
  @center = @center.mix(center, share)
  @zoom = 1 / (1 / @zoom + (1 / @zoom_to_fit(span) - 1 / @zoom) * share)
}

pub fn Camera.glide_out(edit self, seconds: F32) {
  whole = @whole_town()
  @glide(whole.top_left + whole.size / 2, whole.size.y, seconds)
}

// A chase starts from what's in the window, with enough slack that the view doesn't jump.
pub fn Camera.begin_chase(edit self, quarry: Vec2) {
  @center = @place_under(vec2(0.5, 0.5))
  @slack = (quarry - @center).length()
}

// Glides to a view of the square around `aim`, wherever that is. A glide alone would lose a fast
// quarry, so the leash pulls the camera after it.
pub fn Camera.chase(edit self, quarry: Vec2, aim: Vec2, span: F32, seconds: F32) {
  @glide(aim, span, seconds)
  @slack *= 1 - share_in(seconds)
  (whole, size, lag) = (@whole_town(), @view().size, quarry - @center)
  @center += lag.normalize_or_zero() * max(lag.length() - min(size.x, size.y) * leash - @slack, 0)
  beyond = (@center - whole.top_left - whole.size / 2).abs() - (whole.size - size) / 2
  @overreach = max(max(beyond.x, beyond.y), 0)
}

// Eases back inside the town's edges after a chase.
pub fn Camera.draw_back(edit self, seconds: F32) { @overreach *= 1 - share_in(seconds) }

// Zooms by `scale`, and takes what was under the point `from` to the point `to`.
pub fn Camera.pinch(edit self, from: Vec2, to: Vec2, scale: F32) {
  held = @place_under(from)
  @zoom = (@zoom * scale).clamp(1, @zoom_to_fit(closest))
  @center = held + (vec2(0.5, 0.5) - to) * @view().size
}

test "a zoom keeps the place under the pointer, and stays inside the town" {
  var camera = Camera()
  camera.resize(each(0.45, 1.0, 2.4))
  point = vec2(0.8, 0.3)
  (before, whole) = (camera.place_under(point), camera.view())
  camera.pinch(point, point, 1000)
  expect (camera.place_under(point) - before).length() < 0.01
  expect min(camera.view().size.x, camera.view().size.y).is_near(closest, 0.01)

  camera.pinch(point, vec2(90, 90), 1)
  expect camera.view().top_left == whole.top_left
  camera.pinch(point, point, 0.0001)
  expect camera.view() == whole
}
