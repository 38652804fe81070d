// Which part of the world the window shows. The ground is at y = 0, and y runs down.
import shading { Camera2d, Vec2, exp, vec2 }

// The window is never narrower or shorter than this, in the world's units.
const closest: F32 = 10

// `aspect` is the window's width over its height. At a `zoom` of 1.0 it shows the whole town.
pub type Camera { aspect: F32 = 1.0, center: Vec2 = Vec2.zero(), pub readonly zoom: F32 = 1.0 }

pub fn Camera.new() -> Camera { Camera {} }

pub fn Camera.resize(edit self, aspect: F32) { @aspect = aspect }

// The whole town always fits, and a window with room to spare shows more sky and more lawn.
fn Camera.whole_town(self) -> Camera2d {
  height = max(114, 164 / @aspect)
  size = vec2(height * @aspect, height)
  Camera2d { top_left: vec2(size.x / -2, -97 - (height - 114) * 0.7), size }
}

// However far it's zoomed in, it shows nothing outside the view of the whole town.
pub fn Camera.view(self) -> Camera2d {
  whole = @whole_town()
  size = whole.size / @zoom
  top_left = (@center - size / 2).min(whole.top_left + whole.size - size).max(whole.top_left)
  Camera2d { top_left, size }
}

// A point in the window runs from (0, 0) at the top left to (1, 1).
pub fn Camera.place_under(self, point: Vec2) -> Vec2 { @view().top_left + point * @view().size }

// The zoom at which a square of this size just fits.
fn Camera.zoom_to_fit(self, span: F32) -> F32 {
  size = @whole_town().size
  max(min(size.x, size.y) / span, 1)
}

// Moves part of the way to a view of the square around `center`.
pub fn Camera.glide(edit self, center: Vec2, span: F32, seconds: F32) {
  share = 1 - exp(seconds * -3.5)
  @center = @center.mix(center, share)
  @zoom = 1 / (1 / @zoom + (1 / @zoom_to_fit(span) - 1 / @zoom) * share)
}

pub fn Camera.glide_out(edit self, seconds: F32) {
  whole = @whole_town()
  @glide(whole.top_left + whole.size / 2, whole.size.y, seconds)
}

// Zooms by `scale`, and takes what was under the point `from` to the point `to`.
pub fn Camera.pinch(edit self, from: Vec2, to: Vec2, scale: F32) {
  held = @place_under(from)
  @zoom = (@zoom * scale).clamp(1, @zoom_to_fit(closest))
  @center = held + (vec2(0.5, 0.5) - to) * @view().size
}

test "a zoom keeps the place under the pointer, and stays inside the town" {
  var camera = Camera()
  camera.resize(each(0.45, 1.0, 2.4))
  point = vec2(0.8, 0.3)
  (before, whole) = (camera.place_under(point), camera.view())
  camera.pinch(point, point, 1000)
  expect (camera.place_under(point) - before).length() < 0.01
  expect min(camera.view().size.x, camera.view().size.y).is_near(closest, 0.01)

  camera.pinch(point, vec2(90, 90), 1)
  expect camera.view().top_left == whole.top_left
  camera.pinch(point, point, 0.0001)
  expect camera.view() == whole
}
