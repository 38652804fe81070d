// Turns the pointer and the buttons into orders, which wait here for the next frame.
import page
import shading { Vec2, vec2 }
import extra/gestures
import ./viewing/pace { Pace }
import ./visit { Order }

// Fingers seldom land together, so one calls no hawk until it's been alone for this many
// milliseconds.
const wait_for_second_finger = 150.0

// A finger that may yet be the first of a pinch. `lead` is the order that its drag is holding back.
data EarlyFinger { id: Int, landed: F64, lead: Order? = none }

pub var pace = Pace.normal
var last_running_pace = Pace.normal
pub var is_skip_offered = false
pub var is_log_open = false
pub var has_played = false
var orders: List<Order> = []
var pointers = gestures.Pointers.new()

// Fingers never lift together, so a pinch lasts until the last of them has.
var is_pinching = false
var early_finger: EarlyFinger? = none
pub var was_card_pressed = false

pub fn give(order: Order) {
  @orders.push(order)
  @has_played = true
}

// `now` is the frame's time. A finger that has stopped sends no events, so its wait ends here.
pub fn take_orders(now: Int) -> List<Order> {
  if @early_finger is some(finger) and F64(now) - finger.landed >= wait_for_second_finger {
    if finger.lead is some(lead) { give(lead) }
    @early_finger = none
  }

  replace(edit @orders, [])
}

pub fn set_pace(chosen: Pace) {
  @pace = chosen
  if chosen != :paused { @last_running_pace = chosen }
}

pub fn skip() {
  if @is_skip_offered { @pace = :skipping }
}

// A skip lasts until it's no longer offered, unless the viewer chooses another pace first.
pub fn offer_skip(is_offered: Bool) {
  @is_skip_offered = is_offered
  if @pace == :skipping and not is_offered { @pace = @last_running_pace }
}

pub fn toggle_pause() {
  set_pace(if @pace == :paused { @last_running_pace } else { :paused })
}

pub fn toggle_log() { @is_log_open = not @is_log_open }

pub fn press(event: PointerEvent) {
  // Only a finger, a pen or the mouse's main button can begin a tap or a drag.
  claim before gestures.Pointers.press(_, pressed) { pressed.button == 0 }

  if event.button != 0 { return }
  @pointers.press(event)
  @is_pinching = @pointers.count() > 1
  @early_finger = if event.touch and not @is_pinching {
    EarlyFinger { id: event.id, landed: event.time_stamp }
  } else {
    none
  }
}

pub fn move(event: PointerEvent) {
  motion = @pointers.move(event) else return
  if @is_pinching { return pinch(motion, event) }
  lead = Order.lead_hawk(point_of(event), motion.dx >= 0.0)
  if edit @early_finger is some(finger) { finger.lead = lead } else { give(lead) }
}

pub fn turn_wheel(event: PointerEvent) { pinch(gestures.wheel(event, always_zooms: true), event) }

fn pinch(motion: gestures.Motion, event: PointerEvent) {
  from = point_at(motion.x - motion.dx, motion.y - motion.dy, event)
  give(:release_hawk)
  give(:pinch(from, point_at(motion.x, motion.y, event), F32(motion.scale)))
}

pub fn lift(event: PointerEvent) {
  if not @pointers.lift(event) { return end_drag(event) }
  if not @was_card_pressed and not is_on_card(event) { give(:tap(point_of(event))) }
}

// A browser gives a finger that lands near a button to that button, even from a card. So this hears
// every press outside the guide, and the page withholds the click at the end of the touch.
pub fn note_press(event: PointerEvent) { @was_card_pressed = is_on_card(event) }

// The cards let the pointer through, so that a drag, a pinch and the wheel work over them. Only a
// tap has to be stopped.
fn is_on_card(event: PointerEvent) -> Bool {
  [".story", ".entry"].any(card => {
    box = page.rect(card) else return false
    0.0 <= event.client_x - box.x <= box.width and 0.0 <= event.client_y - box.y <= box.height
  })
}

pub fn cancel(event: PointerEvent) {
  @pointers.cancel(event)
  end_drag(event)
}

// A swipe that's over before it has called the hawk does nothing.
fn end_drag(event: PointerEvent) {
  if @early_finger?.id == event.id { @early_finger = none } else { give(:release_hawk) }
}

fn point_of(event: PointerEvent) -> Vec2 { point_at(event.x, event.y, event) }

fn point_at(x: F64, y: F64, event: PointerEvent) -> Vec2 {
  vec2(F32(x / max(event.width, 1.0)), F32(y / max(event.height, 1.0)))
}
