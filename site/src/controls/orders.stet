// The viewer's orders, from the pointer, the keys and the buttons, wait here for the next frame.
import ../visit { Order }
import ./showing

var waiting: List<Order> = []

pub fn give(order: Order) {
  @waiting.push(order)
  showing.hide_hint()
}

pub fn take_all() -> List<Order> { replace(edit @waiting, []) }
