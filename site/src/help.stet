// The keys, and the sheet that explains the world.
import widgets/dialog
import widgets/shortcuts { Command }
import ./controls
import ./visit { Order }

type Deed = give(Order) | pause | skip | log | explain

const commands: List<Command<Deed>> = [
  Command { id: Deed.give(:choose(:mill)), label: "The mill", keys: "1" },
  Command { id: Deed.give(:choose(:bakery)), label: "The bakery", keys: "2" },
  Command { id: Deed.give(:choose(:school)), label: "The school", keys: "3" },
  Command { id: Deed.give(:choose(:chapel)), label: "The chapel", keys: "4" },
  Command { id: Deed.give(:send_hawk), label: "Send the hawk", keys: "h" },
  Command { id: Deed.give(:follow), label: "Follow a swift", keys: "f" },
  Command { id: Deed.give(:step_back), label: "See the whole town", keys: "escape" },
  Command { id: Deed.pause, label: "Pause, or go on", keys: "p" },
  Command { id: Deed.skip, label: "Skip the night", keys: "s" },
  Command { id: Deed.log, label: "Show or hide the log", keys: "l" },
  Command { id: Deed.explain, label: "This guide", keys: "?" },
]

var listener = shortcuts.Listener()
pub var is_open = false

pub fn open() { @is_open = true }

pub fn hear(event: KeyEvent) {
  deed = @listener.press(event, commands) else return

  // Most keys undo themselves at a second press, so one that's held acts only once.
  if event.repeat { return }
  match deed {
    :give(order) => controls.give(order)
    :pause => controls.toggle_pause()
    :skip => controls.skip()
    :log => controls.toggle_log()
    :explain => open()
  }
}

pub view Guide() {
  if @is_open {
    <dialog.Dialog class="guide" aria-label="About the swifts" on.close={@is_open = false}>
      <h2 tabindex="-1" autofocus>"About the swifts"</h2>
      <p>
        "At the foot of the funnel, each swift predicts when it would reach the mouth. If that's clear of the approaches it can see, it "
        <b class="dives">"dives"</b> ". If it then spots a bird that it had missed, it "
        <b class="pulls-out">"pulls out"</b>
        " for another lap. Gaps get tighter as the light fails. One that "
        <b class="changes-queue">"changes queue"</b>
        " for another chimney leaves a short green trail."
      </p>
      <p>
        "The school can't hold them all. Tap a chimney to open it, or to look inside once it has birds. Drag to sweep a hawk past, tap a swift to follow it, and scroll or pinch to zoom."
      </p>
      <p>
        "From the second evening on, one building wants its stove. Keep its chimney empty until it's lit, or it stays cold. Swifts keep out of the smoke. An evening is good if the whole flock gets in and no stove stays cold."
      </p>
      <p>
        "Every morning the bakery lights its oven for the bread, capped or not. If swifts slept there, it waits until the last has left. It needs nothing from you, and has no bearing on whether an evening is good."
      </p>
      <shortcuts.Sheet commands={commands}/>
      <button class="primary" on.click={@is_open = false}>"Close"</button>
    </dialog.Dialog>
  }
}
