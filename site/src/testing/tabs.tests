// What the page's tests share: opening the page, passing the time, pressing it and reading it.
import shading { Vec2 }
import test_tabs { BoundingBox, BrowserTab, TestColor, css, open_blank_tab, wait }
import ../rules/chimneys { Chimney }

pub const window_sizes: [(Int, Int); 13] = [
  (320, 568), (360, 640), (390, 750), (390, 780), (568, 320), (667, 330), (700, 500),
  (740, 360), (844, 340), (768, 1024), (800, 500), (1000, 570), (1366, 650),
]

// The world is at its first sunset, and the frames are 250 ms apart.
pub fn open_window(width: Int, height: Int, has_touch_screen: Bool = false) -> BrowserTab {
  tab = open_blank_tab()
  if has_touch_screen { tab.add_touch_screen() }
  tab.add_gpu()
  tab.resize(width, height)
  tab.set_frame_rate(4)
  tab.visit("/")
  tab.set_gpu_drawing(false)
  tab
}

// At this size the window shows from x = -100 to 100, and from y = -97 to 17, with five pixels to
// each of the world's units.
pub fn open_town() -> BrowserTab { open_window(1000, 570, has_touch_screen: true) }

// Lets this much of the world's time pass at 4×, and goes on at 1×.
pub fn fast_forward(tab: BrowserTab, time: Duration) {
  tab.click("Fast forward")
  wait(time / 4)
  tab.click("Normal speed")
}

// Drawing is slow in software, so it's only done for the last frame of a wait.
pub fn look_after(tab: BrowserTab, time: Duration) {
  tab.set_gpu_drawing(false)
  wait(time - 250ms)
  tab.set_gpu_drawing(true)
  wait(250ms)
}

// ## Pressing

// This is measured from the window's top left corner.
pub data Pixel { x: F64, y: F64 }

// Where a place in the world is, in the window of `open_town` while that shows the whole town.
pub fn pixel_over(at: Vec2) -> Pixel { Pixel { x: F64(at.x + 100) * 5.0, y: F64(at.y + 97) * 5.0 } }

pub fn middle_of(box: BoundingBox) -> Pixel {
  Pixel { x: box.x + box.width / 2.0, y: box.y + box.height / 2.0 }
}

pub type Pointer = finger | mouse

// Taps or clicks a place in the window, and not a control, so it hits whatever is there by then.
pub fn press_at(tab: BrowserTab, pointer: Pointer, at: Pixel) {
  match pointer {
    :finger => {
      tab.finger_down(css("main"), at.x, at.y)
      tab.finger_up()
    }
    :mouse => {
      tab.point_at(css("main"), at.x, at.y)
      tab.pointer_down()
      tab.pointer_up()
    }
  }
}

// ## Reading

// The picture's color at a place in the world, as for `pixel_over`.
pub fn color_at(tab: BrowserTab, at: Vec2) -> TestColor {
  tab.color_at(css("canvas"), pixel_over(at).x, pixel_over(at).y)
}

pub fn news(tab: BrowserTab) -> Text { tab.texts(css(".news")).join("") }

// Waits for this many milliseconds, and returns how many had passed when a hawk was first told of.
pub fn time_to_hawk(tab: BrowserTab, milliseconds: Int) -> Int? {
  var first: Int? = none
  for elapsed in 10..=milliseconds by 10 {
    wait(10ms)
    if first is none and news(tab) == "A hawk! The swifts scatter." { first = elapsed }
  }

  first
}

// Outside, Inside, Gap wanted and Time, in that order.
pub fn figures(tab: BrowserTab) -> List<Text> { tab.texts(css(".figures dd")) }

// Each chimney's state, from left to right.
pub fn states(tab: BrowserTab) -> List<Text> { tab.texts(css(".chimney .state")) }

// A chimney's button, or the parts of it that match a selector.
pub fn button_of(chimney: Chimney, part: Str = "") -> Text {
  css(".chimney:nth-child({Int(chimney) + 1}) {part}".trim())
}

// What a chimney's button says of any fire, and then its state.
pub fn words_on(tab: BrowserTab, chimney: Chimney) -> List<Text> {
  tab.texts(button_of(chimney, part: ":is(.fire, .state)"))
}
