// How the page tests look at the screen, and aim at it.
import test_tabs { BrowserTab, css }

// Unlike a click, this fails if anything lies over that point.
pub fn point_at_middle(tab: BrowserTab, target: Str) {
  box = tab.bounding_box(target)
  tab.point_at(target, box.width / 2.0, box.height / 2.0)
}

// Whether the middle of a target is inside the map's frame.
pub fn is_in_view(tab: BrowserTab, target: Str) -> Bool {
  (box, frame) = (tab.bounding_box(target), tab.bounding_box(css(".frame")))
  (x, y) = (box.x + box.width / 2.0 - frame.x, box.y + box.height / 2.0 - frame.y)
  0.0 < x < frame.width and 0.0 < y < frame.height
}

// Each way, the map covers its frame, or else is too small to and is in the middle of it.
pub fn fills_frame(tab: BrowserTab) -> Bool {
  (map, frame) = (tab.bounding_box(css("#land")), tab.bounding_box(css(".frame")))
  fills(map.x - frame.x, map.width, frame.width)
    and fills(map.y - frame.y, map.height, frame.height)
}

fn fills(start: F64, map: F64, frame: F64) -> Bool {
  gap = max(0.0, frame - map) / 2.0
  start < gap + 1.0 and start + map > frame - gap - 1.0
}
