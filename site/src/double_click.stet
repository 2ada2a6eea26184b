// Lets the first click of a double click or a double tap stand for all of it. The rest is stopped
// on its way into the page, since the first may have moved the map, and put anything under it.
import browser

// A mouse counts its own clicks, but a finger's have to be told by how near and how soon they come.
const most_pixels_apart = 30.0
const longest_pause = 500ms

data Click { x: F64, y: F64, time: MonotonicTime }

var first: Click? = none
var is_second_tap = false

pub fn ignore_the_rest(x: F64, y: F64) { @first = Click { x, y, time: Clock.monotonic() } }

pub fn listen(page: HTMLElement) {
  page.on_pointerdown(event => hear_press(event), capture: true)
  page.on_click(event => hear_click(event), capture: true)
  page.on_dblclick(event => if @first is not none { event.stop_propagation() }, capture: true)
}

// The map's frame would take a second tap as a wish to zoom.
fn hear_press(event: browser.PointerEvent) {
  @is_second_tap = event.pointer_type == "touch"
    and @first is some(click)
    and Clock.monotonic() - click.time <= longest_pause
    and (event.client_x - click.x).hypot(event.client_y - click.y) <= most_pixels_apart
  if @is_second_tap { event.stop_propagation() }
}

// `detail` counts the clicks in a row, and is 0 for a key.
fn hear_click(event: browser.PointerEvent) {
  is_repeat = event.detail > 1 or (event.detail == 1 and @is_second_tap)
  if not is_repeat { @first = none }
  if @first is none { return }
  event.stop_propagation()
  event.prevent_default()
}
