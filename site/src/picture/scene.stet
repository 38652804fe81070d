// Draws the world, from far to near.
import browser
import gpu { Buffer }
import graphics { Frame, RenderPass }
import shading { black }
import ../life/swift { Swift }
import ../rules/chimneys { Chimney }
import ../rules/roost { Bird }
import ../town
import ../visit { Visit }
import ../world { World }
import ./birds { Flier }
import ./buildings
import ./fire { Fire }
import ./grounds
import ./light { Light }
import ./marker
import ./pieces { Piece }
import ./raptor { Raptor }
import ./shingles { Shingle }
import ./sky
import ./stacks { Cutaway }
import ./streaks
import ./watchers

pub fn draw(canvas: HTMLCanvasElement, visit: Visit) {
  (world, camera) = (visit.world, visit.camera.view())
  frame = Frame.new(canvas)
  light = Light(world.time_of_day(), F32(world.now) / 1000, camera.size.y / F32(frame.height))
  frame.render_to_screen(black, (edit pass) => {
    pass.camera = camera
    pass.fill(pixel => sky.color_at(pixel.position_2d(), light))
    draw_grounds(edit pass, light)
    draw_pieces(edit pass, buildings.all, light)
    draw_smoke(edit pass, visit, light)
    draw_streaks(edit pass, world, light)
    draw_fliers(edit pass, fliers(world, light, one => one.doing != :clinging), light)
    draw_chimneys(edit pass, visit, light)
    draw_fire(edit pass, world, light)
    draw_roost(edit pass, world, light)
    draw_fliers(edit pass, fliers(world, light, one => is_rising_in_flue(one)), light)
    draw_foreground(edit pass, world, light)
    if visit.followed() is some(bird) { draw_followed(edit pass, world, bird, light) }
    if world.hawk is some(hawk) { draw_hawk(edit pass, Raptor(hawk, light), light) }
  })
}

fn fliers(world: World, light: Light, is_wanted: fn(Swift) -> Bool) -> List<Flier> {
  world.flock.swifts.filter_map(one => if is_wanted(one) { Flier(one, light) } else { none })
}

fn is_rising_in_flue(one: Swift) -> Bool {
  one.doing is :leaving(chimney) and town.is_below_crown(chimney, one.at.y)
}

fn draw_grounds(edit pass: RenderPass, light: Light) {
  pass.draw_quads(
    Buffer.of(grounds.trees),
    :alpha,
    tree => tree.quad(),
    (pixel, tree) => tree.color_at(pixel.position_2d(), light),
  )
  pass.draw_quads(
    Buffer.of([grounds.lawn_in(pass.camera)]),
    :replace,
    lawn => lawn,
    (pixel, _) => grounds.lawn_color(pixel.position_2d(), light).opaque(),
  )
}

fn draw_foreground(edit pass: RenderPass, world: World, light: Light) {
  pass.draw_quads(
    Buffer.of(grounds.lamp_posts),
    :premultiplied,
    x => grounds.lamp_quad(x),
    (pixel, x) => grounds.lamp_color(x, pixel.position_2d(), light),
  )
  pass.draw_quads(
    Buffer.of(watchers.all(world.time_of_day(), world.hawk)),
    :alpha,
    watcher => watcher.quad(),
    (pixel, watcher) => watcher.color_at(pixel.position_2d(), light),
  )
}

fn draw_pieces(edit pass: RenderPass, parts: [Piece], light: Light) {
  pass.draw_quads(
    Buffer.of(parts),
    :alpha,
    piece => piece.quad(light),
    (pixel, piece) => piece.color_at(pixel.position_2d(), light),
  )
}

fn draw_chimneys(edit pass: RenderPass, visit: Visit, light: Light) {
  brickwork =
    Chimney.all.flat_map(chimney => stacks.pieces_of(chimney, visit.caps.openness(chimney)))
  draw_pieces(edit pass, brickwork, light)
  pass.draw_quads(
    Buffer.of(Chimney.all.map(chimney => Cutaway(chimney, visit.caps.openness(chimney)))),
    :alpha,
    cutaway => cutaway.quad(),
    (pixel, cutaway) => cutaway.color_at(pixel.position_2d(), light),
  )
}

fn draw_fire(edit pass: RenderPass, world: World, light: Light) {
  lit = fire.lit_lately(world) else return
  pass.draw_quads(
    Buffer.of([Fire(lit)]),
    :premultiplied,
    shown => shown.quad(),
    (pixel, shown) => shown.color_at(pixel.position_2d(), light),
  )
}

fn draw_smoke(edit pass: RenderPass, visit: Visit, light: Light) {
  lit = fire.lit_lately(visit.world) else return
  pass.draw_quads(
    Buffer.of(fire.puffs(lit, visit.caps.openness(lit.chimney))),
    :alpha,
    puff => puff.quad(),
    (pixel, puff) => puff.color_at(pixel.position_2d(), light),
  )
}

fn draw_fliers(edit pass: RenderPass, shown: [Flier], light: Light) {
  pass.draw_quads(
    Buffer.of(shown),
    :alpha,
    flier => flier.quad(light),
    (pixel, flier) => flier.color_at(pixel.position_2d(), light),
  )
}

fn draw_streaks(edit pass: RenderPass, world: World, light: Light) {
  pass.draw_quads(
    Buffer.of(world.streaks),
    :alpha,
    streak => streaks.quad(streak, light),
    (pixel, streak) => streaks.color_at(streak, pixel.uv, light),
  )
}

// The rows are drawn from the top, so that each overlaps the one above it.
fn draw_roost(edit pass: RenderPass, world: World, light: Light) {
  var shingles = List<Shingle>()
  for chimney in Chimney.all {
    for holder in world.flock.roost.walls[Int(chimney)].footholds {
      one = world.flock.swifts[holder else continue]
      if town.is_below_crown(chimney, one.at.y) { shingles.push(Shingle(one, light)) }
    }
  }

  pass.draw_quads(
    Buffer.of(shingles),
    :alpha,
    shingle => shingle.quad(light),
    (pixel, shingle) => shingle.color_at(pixel.position_2d(), light),
  )
}

fn draw_hawk(edit pass: RenderPass, hawk: Raptor, light: Light) {
  pass.draw_quads(
    Buffer.of([hawk]),
    :alpha,
    shown => shown.quad(),
    (pixel, shown) => shown.color_at(pixel.position_2d(), light),
  )
}

fn draw_followed(edit pass: RenderPass, world: World, bird: Bird, light: Light) {
  one = world.flock.swifts[bird]
  if one.doing != :clinging {
    draw_fliers(edit pass, [Flier(one, light).picked_out()], light)
  }

  pass.draw_quads(
    Buffer.of(marker.rings(world, bird, light)),
    :alpha,
    ring => ring.quad(light),
    (pixel, ring) => ring.color_at(pixel.position_2d(), light),
  )
}
