// The page: it moves the world on and draws it, once for each frame.
import browser
import gpu
import graphics
import extra/gestures
import ./cards
import ./controls/keys
import ./controls/orders
import ./controls/pacing
import ./controls/pointer
import ./help
import ./life/flock
import ./life/swift
import ./panels
import ./picture/scene
import ./report { Report }
import ./rules/airway
import ./rules/roost
import ./tips
import ./visit { Visit }
import ./world

// The flock's claims say when each of these may be called, and nothing on the page goes round them.
claim never uses airway.Airway.commit except [flock.try_for_gap]
claim never uses swift.Swift.begin_dive except [flock.try_for_gap]
claim never uses roost.Roost.admit except [flock.reach_mouth]
claim never uses roost.Roost.release except [flock.wake]
claim never uses roost.Roost.set_open except [flock.Flock.toggle_cap]
claim never uses flock.try_for_gap except [flock.Flock.step]
claim never uses flock.reach_mouth except [flock.watch_mouth]
claim never uses flock.watch_mouth except [flock.Flock.step]
claim never uses flock.wake except [flock.Flock.step]
claim never uses flock.Flock.step except [world.World.advance]

// Only the viewer moves a cap, and only the passing of time lights a fire or puts it out. A fire is
// an evening's stove or the morning's oven.
claim never uses flock.Flock.toggle_cap except [visit.Visit.obey]
claim never uses roost.Roost.light except [flock.Flock.light_fire]
claim never uses roost.Roost.put_out except [flock.Flock.put_out_fire]
claim never uses flock.Flock.light_fire except [world.World.advance]
claim never uses flock.Flock.put_out_fire except [world.World.advance]

// A dive ends only at the mouth, or for a clash, a hawk, a cap or a fire.
claim never uses airway.Airway.withdraw except [
  airway.Airway.land,
  airway.Airway.give_way,
  flock.raise_alarm,
  flock.Flock.toggle_cap,
  flock.Flock.light_fire,
]

// Every tap and drag begins at pointer.press, whose claim says which buttons count.
claim never uses gestures.Pointers.press except [pointer.press]

// A hidden tab gets no frames, so the world skips any longer gap than this many milliseconds.
const longest_frame = 250

var screen: HTMLCanvasElement? = none
var has_gpu: Bool? = none
var latest: Report? = none

// A browser may take its GPU away, as after a long sleep, and then have none for a while.
task find_gpu {
  loop {
    @has_gpu = await gpu.start()
    if @has_gpu == true {
      await gpu.lost()
      @has_gpu = none
    }

    await sleep(2s)
  }
}

// The world waits while there's no GPU, and then goes on from where it was.
task play {
  run while @screen is some(canvas)

  var visit = Visit(Random.below(1_000_000))
  var last_frame = await next_frame()
  loop {
    now = await next_frame()
    elapsed = (now - last_frame).clamp(0, longest_frame)
    last_frame = now
    if @has_gpu != true { continue }

    graphics.resize_to_display(canvas)
    visit.camera.resize(F32(max(canvas.width, 1)) / F32(max(canvas.height, 1)))
    pointer.note_frame(now)
    for order in orders.take_all() { visit.obey(order) }
    visit.advance(elapsed, pacing.chosen)
    if not visit.can_skip() { pacing.end_any_skip() }
    scene.draw(canvas, visit)
    @latest = Report(visit)
  }
}

fn next_frame() -> Int { (await Window.next_frame()).to_int_clamped() }

view Page() {
  <main
    class="dark"
    on.keydown={keys.hear(event, @latest?.is_skip_offered == true)}
    on.pointerdown={cards.note_press(event)}
    on.touchend={cards.withhold_click(event)}
  >
    <canvas
      role="img"
      aria-label="Thousands of swifts circle the chimney of an old school at dusk."
      on.mount={@screen = element}
      on.pointerdown={pointer.press(event)}
      on.pointermove={pointer.move(event)}
      on.pointerup={pointer.lift(event)}
      on.pointercancel={pointer.cancel(event)}
      on.wheel.prevent={pointer.turn_wheel(event)}
    ></canvas>
    if @has_gpu == false {
      <p class="no-gpu">"This page needs WebGPU."</p>
    } else if @latest is some(now) {
      <panels.Heading now={now}/>
      <panels.Cards now={now}/>
      <panels.Toolbar now={now}/>
    }
    <help.Guide/>
    <tips.Tooltips/>
  </main>
}
