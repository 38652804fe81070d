// The tooltips. Stet's widget reads a tip just once, as it appears, but what a button does can
// change while the viewer rests on it.
import widgets/tooltips

pub view Tooltips() {
  var restarts = 0

  // Starting the widget afresh takes its tooltip away, and leaves the button and the focus alone.
  task drop_stale_tip {
    loop {
      _ = await Window.next_frame()
      await next_draw()
      if is_tip_stale() { @restarts += 1 }
    }
  }

  <tooltips.Tooltips key={@restarts}/>
}

// Whether a tooltip is showing words that no button has any more.
fn is_tip_stale() -> Bool {
  [(shown, _)] = Window.find("[role=tooltip]", "") else return false
  not Window.find("[data-tip]", "data-tip").any(((tip, _)) => tip == shown)
}
