// The keys. The guide lists them from the same commands.
import widgets/shortcuts { Command }
import ../visit { Order }
import ./orders
import ./pacing
import ./showing

pub type Deed = give(Order) | pause | skip | log | explain

pub const commands: List<Command<Deed>> = [
  Command { id: Deed.give(:choose(:mill)), label: "The mill", keys: "1" },
  Command { id: Deed.give(:choose(:bakery)), label: "The bakery", keys: "2" },
  Command { id: Deed.give(:choose(:school)), label: "The school", keys: "3" },
  Command { id: Deed.give(:choose(:chapel)), label: "The chapel", keys: "4" },
  Command { id: Deed.give(:send_hawk), label: "Send the hawk", keys: "h" },
  Command { id: Deed.give(:follow), label: "Follow a swift", keys: "f" },
  Command { id: Deed.give(:step_back), label: "See the whole town", keys: "escape" },
  Command { id: Deed.pause, label: "Pause, or go on", keys: "p" },
  Command { id: Deed.skip, label: "Skip the night", keys: "s" },
  Command { id: Deed.log, label: "Show or hide the log", keys: "l" },
  Command { id: Deed.explain, label: "This guide", keys: "?" },
]

var listener = shortcuts.Listener()

pub fn hear(event: KeyEvent, is_skip_offered: Bool) {
  deed = @listener.press(event, commands) else return

  // Most keys undo themselves at a second press, so one that's held acts only once.
  if event.repeat { return }
  match deed {
    :give(order) => orders.give(order)
    :pause => pacing.toggle_pause()
    :skip => if is_skip_offered { pacing.begin_skip() }
    :log => showing.toggle_log()
    :explain => showing.open_guide()
  }
}
