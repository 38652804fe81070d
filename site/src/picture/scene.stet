// Draws the world, from far to near.
import browser
import graphics { Frame }
import shading { Camera2d, black }
import ../world { World }
import ./light { Light }
import ./sky

pub fn draw(canvas: HTMLCanvasElement, world: World, camera: Camera2d) {
  frame = Frame.new(canvas)
  light = Light(world.time_of_day(), F32(world.now) / 1000, camera.size.y / F32(frame.height))
  frame.render_to_screen(black, (edit pass) => {
    pass.camera = camera
    pass.fill(pixel => sky.color_at(pixel.position_2d(), light))
  })
}
