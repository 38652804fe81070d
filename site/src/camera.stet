// Which part of the world the window shows. The ground is at y = 0, and y runs down.
import shading { Camera2d, vec2 }

// The whole town always fits, and a window with room to spare shows more sky or more lawn.
pub fn whole_town(aspect: F32) -> Camera2d {
  height = max(114, 164 / aspect)
  size = vec2(height * aspect, height)
  Camera2d { top_left: vec2(size.x / -2, -97 - (height - 114) * 0.62), size }
}
