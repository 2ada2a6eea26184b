// How the page tests look at the screen, and aim at it.
import test_tabs { BrowserTab, TestColor, css, wait }

fn pixels_per_pace(tab: BrowserTab) -> F64 { tab.bounding_box(css("#land")).width / 1200.0 }

// The color of the land at a point of the map, in paces.
pub fn color(tab: BrowserTab, x: Int, y: Int) -> TestColor {
  wait(300ms)
  scale = pixels_per_pace(tab)
  tab.color_at(css("#land"), F64(x) * scale, F64(y) * scale)
}

// The same as one number, to compare with a color such as 0xd9a334.
pub fn rgb(tab: BrowserTab, x: Int, y: Int) -> Int {
  found = color(tab, x, y)
  found.r * 65536 + found.g * 256 + found.b
}

// A place in the window.
pub data Pixel { x: F64, y: F64 }

pub fn middle(tab: BrowserTab, target: Str) -> Pixel {
  box = tab.bounding_box(target)
  Pixel { x: box.x + box.width / 2.0, y: box.y + box.height / 2.0 }
}

// Where a point of the map, in paces, is drawn.
pub fn on_map(tab: BrowserTab, x: Int, y: Int) -> Pixel {
  (map, scale) = (tab.bounding_box(css("#land")), pixels_per_pace(tab))
  Pixel { x: map.x + F64(x) * scale, y: map.y + F64(y) * scale }
}

// How far a pixel is from a target's top left corner. With none, it's the target's middle.
fn offset(tab: BrowserTab, target: Str, at: Pixel?) -> (F64, F64) {
  (box, pixel) = (tab.bounding_box(target), at else middle(tab, target))
  (pixel.x - box.x, pixel.y - box.y)
}

// Unlike `tab.hover`, this fails unless the target is what lies at that very pixel.
pub fn aim(tab: BrowserTab, target: Str, at: Pixel? = none) {
  (x, y) = offset(tab, target, at)
  tab.point_at(target, x, y)
}

pub fn aim_and_click(tab: BrowserTab, target: Str, at: Pixel? = none) {
  aim(tab, target, at: at)
  tab.pointer_down()
  tab.pointer_up()
}

pub fn aim_and_tap(tab: BrowserTab, target: Str, at: Pixel? = none) {
  (x, y) = offset(tab, target, at)
  tab.finger_down(target, x, y)
  tab.finger_up()
}

// Whether the middle of a target is inside the map's frame.
pub fn is_in_view(tab: BrowserTab, target: Str) -> Bool {
  (frame, at) = (tab.bounding_box(css(".frame")), middle(tab, target))
  frame.x < at.x < frame.x + frame.width and frame.y < at.y < frame.y + frame.height
}

// Each way, the map covers its frame, or else is too small to and is in the middle of it.
pub fn fills_frame(tab: BrowserTab) -> Bool {
  (map, frame) = (tab.bounding_box(css("#land")), tab.bounding_box(css(".frame")))
  fills(map.x - frame.x, map.width, frame.width)
    and fills(map.y - frame.y, map.height, frame.height)
}

fn fills(start: F64, map: F64, frame: F64) -> Bool {
  gap = max(0.0, frame - map) / 2.0
  start < gap + 1.0 and start + map > frame - gap - 1.0
}
