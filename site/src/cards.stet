// The frame of the swift's card and the entry's, and the rule that a tap on one does nothing. Cards
// let the pointer through, so that a drag, a pinch and the wheel work over them as on the sky.
import page
import ./controls/showing

// Each one's name is its class.
pub type Kind = story | entry

var did_press_begin_on_card = false

pub view Card(kind: Kind, children: view()) { <aside class={kind.name}>children()</aside> }

// This has to hear a press on a button too, and not just one on the sky.
pub fn note_press(event: PointerEvent) { @did_press_begin_on_card = is_on_card(event) }

// A card may come or go under a press, so both of its ends count.
pub fn stops_tap(lift: PointerEvent) -> Bool { @did_press_begin_on_card or is_on_card(lift) }

// A browser gives a finger that lands near a button to that button, even from a card, unless the
// click is withheld at the end of the touch. But the guide lies over the cards, and its Close has
// to work whichever is beneath it or was pressed last.
pub fn withhold_click(touch_end: BasicEvent) {
  if @did_press_begin_on_card and not showing.is_guide_open { touch_end.prevent_default() }
}

fn is_on_card(event: PointerEvent) -> Bool {
  Kind.all.any(kind => {
    box = page.rect(".{kind.name}") else return false
    0.0 <= event.client_x - box.x <= box.width and 0.0 <= event.client_y - box.y <= box.height
  })
}
