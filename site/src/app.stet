// The page: it moves the world on and draws it, once for each frame.
import browser
import gpu
import graphics
import ./camera
import ./picture/scene
import ./world { World }

// A hidden tab gets no frames, so the world skips any longer gap than this many milliseconds.
const longest_frame = 250

var screen: HTMLCanvasElement? = none
var has_gpu: Bool? = none

// A browser may take its GPU away, as after a long sleep, and then have none for a while.
task find_gpu {
  loop {
    @has_gpu = await gpu.start()
    if @has_gpu == true {
      await gpu.lost()
      @has_gpu = none
    }

    await sleep(2s)
  }
}

// The world waits while there's no GPU, and then goes on from where it was.
task play {
  run while @screen is some(canvas)

  var world = World(Random.below(1_000_000))
  var last_frame = await next_frame()
  loop {
    now = await next_frame()
    elapsed = (now - last_frame).clamp(0, longest_frame)
    last_frame = now
    if @has_gpu != true { continue }

    graphics.resize_to_display(canvas)
    world.advance(elapsed)
    scene.draw(canvas, world, camera.whole_town(F32(canvas.width) / F32(max(canvas.height, 1))))
  }
}

fn next_frame() -> Int { (await Window.next_frame()).to_int_clamped() }

view Page() {
  <main>
    <canvas
      role="img"
      aria-label="Thousands of swifts circle the chimney of an old school at dusk."
      on.mount={@screen = element}
    ></canvas>
    if @has_gpu == false { <p>"This page needs WebGPU."</p> }
  </main>
}
