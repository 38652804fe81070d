// The guide, which explains the world and lists the keys.
import widgets/dialog
import widgets/shortcuts
import ./controls/keys
import ./controls/showing

pub view Guide() {
  if showing.is_guide_open {
    <dialog.Dialog class="guide" aria-label="About the swifts" on.close={showing.close_guide()}>
      <h2 tabindex="-1" autofocus>"About the swifts"</h2>
      <p>
        "At the foot of the funnel, each swift predicts when it would reach the mouth. If that's clear of the approaches it can see, it "
        <b class="dives">"dives"</b> ". If it then spots a bird that it had missed, it "
        <b class="pulls-out">"pulls out"</b>
        " for another lap. Gaps get tighter as the light fails. One that "
        <b class="changes-queue">"changes queue"</b>
        " for another chimney leaves a short green trail."
      </p>
      <p>
        "The school can't hold them all. Tap a chimney to open it, or to look inside once it has birds. Drag to sweep a hawk past, tap a swift to follow it, and scroll or pinch to zoom."
      </p>
      <p>
        "From the second evening on, one building wants its stove. Keep its chimney empty until it's lit, or it stays cold. Swifts keep out of the smoke. An evening is good if the whole flock gets in and no stove stays cold."
      </p>
      <p>
        "Every morning the bakery lights its oven for the bread, capped or not. If swifts slept there, it waits until the last has left. It needs nothing from you, and has no bearing on whether an evening is good."
      </p>
      <shortcuts.Sheet commands={keys.commands}/>
      <button class="primary" on.click={showing.close_guide()}>"Close"</button>
    </dialog.Dialog>
  }
}
