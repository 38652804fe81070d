// Draws the world, from far to near.
import browser
import gpu { Buffer }
import graphics { Frame, RenderPass }
import shading { Camera2d, black }
import ../life/swift { Swift }
import ../rules/chimneys { Chimney }
import ../town
import ../world { World }
import ./birds { Flier }
import ./buildings
import ./light { Light }
import ./pieces { Piece }
import ./raptor { Raptor }
import ./shingles { Shingle }
import ./sky
import ./stacks { Cutaway }
import ./streaks

pub fn draw(canvas: HTMLCanvasElement, world: World, camera: Camera2d) {
  frame = Frame.new(canvas)
  light = Light(world.time_of_day(), F32(world.now) / 1000, camera.size.y / F32(frame.height))
  frame.render_to_screen(black, (edit pass) => {
    pass.camera = camera
    pass.fill(pixel => sky.color_at(pixel.position_2d(), light))
    draw_pieces(edit pass, buildings.all, light)
    draw_streaks(edit pass, world, light)
    draw_fliers(edit pass, world.flock.swifts.filter(one => one.doing != :clinging), light)
    draw_chimneys(edit pass, world, light)
    draw_roost(edit pass, world, light)
    draw_fliers(edit pass, world.flock.swifts.filter(one => is_rising_in_flue(one)), light)
    if world.hawk is some(hawk) { draw_hawk(edit pass, Raptor(hawk, light), light) }
  })
}

fn is_rising_in_flue(one: Swift) -> Bool {
  one.doing is :leaving(chimney) and town.is_below_crown(chimney, one.at.y)
}

fn draw_pieces(edit pass: RenderPass, parts: [Piece], light: Light) {
  pass.draw_quads(
    Buffer.of(parts),
    :alpha,
    piece => piece.quad(light),
    (pixel, piece) => piece.color_at(pixel.position_2d(), light),
  )
}

fn draw_chimneys(edit pass: RenderPass, world: World, light: Light) {
  brickwork = Chimney.all.flat_map(chimney => stacks.pieces_of(chimney, world.openness(chimney)))
  draw_pieces(edit pass, brickwork, light)
  pass.draw_quads(
    Buffer.of(Chimney.all.map(chimney => Cutaway(chimney, world.openness(chimney)))),
    :alpha,
    cutaway => cutaway.quad(),
    (pixel, cutaway) => cutaway.color_at(pixel.position_2d(), light),
  )
}

fn draw_fliers(edit pass: RenderPass, swifts: [Swift], light: Light) {
  pass.draw_quads(
    Buffer.of(swifts.map(one => Flier(one, light))),
    :alpha,
    flier => flier.quad(light),
    (pixel, flier) => flier.color_at(pixel.position_2d(), light),
  )
}

fn draw_streaks(edit pass: RenderPass, world: World, light: Light) {
  pass.draw_quads(
    Buffer.of(world.streaks),
    :alpha,
    streak => streaks.quad(streak, light),
    (pixel, streak) => streaks.color_at(streak, pixel.uv, light),
  )
}

// The rows are drawn from the top, so that each overlaps the one above it.
fn draw_roost(edit pass: RenderPass, world: World, light: Light) {
  var shingles = List<Shingle>()
  for chimney in Chimney.all {
    for holder in world.flock.roost.walls[Int(chimney)].footholds {
      one = world.flock.swifts[holder else continue]
      if town.is_below_crown(chimney, one.at.y) { shingles.push(Shingle(one, light)) }
    }
  }

  pass.draw_quads(
    Buffer.of(shingles),
    :alpha,
    shingle => shingle.quad(light),
    (pixel, shingle) => shingle.color_at(pixel.position_2d(), light),
  )
}

fn draw_hawk(edit pass: RenderPass, hawk: Raptor, light: Light) {
  pass.draw_quads(
    Buffer.of([hawk]),
    :alpha,
    shown => shown.quad(),
    (pixel, shown) => shown.color_at(pixel.position_2d(), light),
  )
}
