// The pace that the viewer has chosen, and the speed to go back to after a pause or a skip.
import ../viewing/pace { Pace }

pub var chosen = Pace.normal
var last_running = Pace.normal

pub fn set_speed(speed: Pace) {
  @chosen = speed
  if speed != :paused { @last_running = speed }
}

pub fn toggle_pause() {
  set_speed(if @chosen == :paused { @last_running } else { :paused })
}

// A skip lasts until it's no longer offered, unless the viewer chooses a speed first.
pub fn begin_skip() { @chosen = :skipping }

pub fn end_any_skip() {
  if @chosen == :skipping { @chosen = @last_running }
}
