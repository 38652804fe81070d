// Tells taps from drags and pinches, and turns them and the wheel into orders.
import shading { Vec2, vec2 }
import extra/gestures
import ../cards
import ../visit { Order }
import ./orders

// Fingers seldom land together, so one calls no hawk until it's been alone for this many
// milliseconds.
const wait_for_second_finger = 150.0

// A finger that may yet be the first of a pinch. `lead` is the order that its drag is holding back.
data EarlyFinger { id: Int, landed: F64, lead: Order? = none }

// What a move would mean. Fingers never lift together, so a pinch lasts until the last of them has.
type Gesture = drag | pinch | undecided(EarlyFinger)

var pointers = gestures.Pointers.new()
var gesture = Gesture.drag

pub fn press(event: PointerEvent) {
  // Only a finger, a pen or the mouse's main button can begin a tap or a drag.
  claim before gestures.Pointers.press(_, pressed) { pressed.button == 0 }

  if event.button != 0 { return }
  @pointers.press(event)
  @gesture = if @pointers.count() > 1 {
    :pinch
  } else if event.touch {
    :undecided(EarlyFinger { id: event.id, landed: event.time_stamp })
  } else {
    :drag
  }
}

pub fn move(event: PointerEvent) {
  motion = @pointers.move(event) else return
  lead = Order.lead_hawk(point_of(event), motion.dx >= 0.0)
  match edit @gesture {
    :drag => orders.give(lead)
    :pinch => pinch(motion, event)
    :undecided(finger) => finger.lead = lead
  }
}

// `now` is the frame's time. A finger that has stopped sends no events, so its wait ends here.
pub fn note_frame(now: Int) {
  if @gesture is :undecided(finger) and F64(now) - finger.landed >= wait_for_second_finger {
    if finger.lead is some(lead) { orders.give(lead) }
    @gesture = :drag
  }
}

pub fn turn_wheel(event: PointerEvent) { pinch(gestures.wheel(event, always_zooms: true), event) }

fn pinch(motion: gestures.Motion, event: PointerEvent) {
  from = point_at(motion.x - motion.dx, motion.y - motion.dy, event)
  orders.give(:release_hawk)
  orders.give(:pinch(from, point_at(motion.x, motion.y, event), F32(motion.scale)))
}

pub fn lift(event: PointerEvent) {
  if not @pointers.lift(event) { return end_drag(event) }
  if not cards.stops_tap(event) { orders.give(:tap(point_of(event))) }
}

pub fn cancel(event: PointerEvent) {
  @pointers.cancel(event)
  end_drag(event)
}

// A swipe that's over before it has called the hawk does nothing.
fn end_drag(event: PointerEvent) {
  if @gesture is :undecided(finger) and finger.id == event.id {
    @gesture = :drag
  } else {
    orders.give(:release_hawk)
  }
}

fn point_of(event: PointerEvent) -> Vec2 { point_at(event.x, event.y, event) }

fn point_at(x: F64, y: F64, event: PointerEvent) -> Vec2 {
  vec2(F32(x / max(event.width, 1.0)), F32(y / max(event.height, 1.0)))
}
