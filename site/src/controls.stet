// Turns the pointer and the buttons into orders, which wait here for the next frame.
import shading { Vec2, vec2 }
import extra/gestures
import ./visit { Order, Pace }

pub var pace = Pace.normal
var orders: List<Order> = []
var pointers = gestures.Pointers.new()

pub fn give(order: Order) { @orders.push(order) }

pub fn take_orders() -> List<Order> { replace(edit @orders, []) }

pub fn set_pace(chosen: Pace) { @pace = chosen }

pub fn press(event: PointerEvent) { @pointers.press(event) }

pub fn move(event: PointerEvent) {
  motion = @pointers.move(event) else return
  give(:lead_hawk(point_of(event), motion.dx >= 0.0))
}

pub fn lift(event: PointerEvent) {
  if @pointers.lift(event) { give(:tap(point_of(event))) } else { give(:release_hawk) }
}

pub fn cancel(event: PointerEvent) {
  @pointers.cancel(event)
  give(:release_hawk)
}

fn point_of(event: PointerEvent) -> Vec2 {
  vec2(F32(event.x / max(event.width, 1.0)), F32(event.y / max(event.height, 1.0)))
}
