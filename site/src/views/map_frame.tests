import test_tabs { css, role, wait }
import ../player { flip_switch, open_game }
import ../rules/games { play }
import ../screen { fills_frame, is_in_view }

with test_tabs

test "in a narrow window, Tab shows the piece that it goes to after another is picked" {
  tab = open_game()
  tab.resize(580, 800)
  tab.reload()
  tab.focus("The bell")
  tab.press("enter")
  tab.press("tab")
  expect tab.is_focused("The wooden saint") and is_in_view(tab, "The wooden saint")
}

test "Tab shows all 25 pieces and 32 plots, and Enter loads one, however the map is zoomed" {
  set_time_limit(120s)
  tab = open_game()
  (width, zooms) = each((580, 0), (1280, 2))
  tab.resize(width, 800)
  tab.reload()
  for _ in 0..zooms { tab.click("Zoom in") }
  tab.focus("The valley")
  for i in 0..25 + 32 {
    tab.press("tab")
    expect is_in_view(tab, css(".target:focus"))
    if i == 0 or i == 56 { tab.press("enter") }
  }

  tab.press("shift+tab")
  expect tab.is_focused("5 Low Street") and is_in_view(tab, "5 Low Street")
  expect tab.is_visible("6 Low Street: the Rangels")
}

test "a cart is loaded and sent by Tab without moving the map, which follows once it's zoomed in" {
  set_time_limit(120s)
  tab = open_game(size: (1366, 768))
  before = tab.bounding_box(css("#land"))
  tab.focus("The valley")
  for target in ["The big drum", "6 Low Street", "Send the cart"] {
    while not tab.is_focused(target) {
      tab.press("tab")
      expect tab.bounding_box(css("#land")) == before
    }

    tab.press("enter")
  }

  expect tab.is_visible("6 Low Street: the big drum") and fills_frame(tab)
  tab.click("Zoom in")
  while not tab.is_focused("6 Low Street: the big drum") { tab.press("shift+tab") }
  expect is_in_view(tab, "6 Low Street: the big drum") and fills_frame(tab)
}

// December's long warning leaves a gutter beside the map, and a narrow window's frame is square.
test "wherever Tab goes, in a frame of any shape and at any zoom, the map fills its frame" {
  set_time_limit(120s)
  (size, months) = each(((1366, 768), 0), ((1366, 650), 9), ((580, 800), 0))
  tab = open_game(book: play([], months: months), size: size)
  tab.press_in("The valley", "0")
  zooms = each(0, 1, 2)
  for _ in 0..zooms { tab.click("Zoom in") }
  before = tab.bounding_box(css("#land"))
  tab.focus("The valley")
  for _ in 0..tab.count(css(".target")) {
    tab.press("tab")
    expect fills_frame(tab) and is_in_view(tab, css(".target:focus"))
    if zooms == 0 { expect tab.bounding_box(css("#land")) == before }
  }
}

test "a map that has followed Tab to an edge still fills its frame when that changes shape" {
  tab = open_game(book: play([], months: 9), size: (1366, 950))
  tab.click("Zoom in")
  tab.focus("5 Low Street")
  tab.press("tab")
  tab.resize(1366, 600)
  wait(300ms)
  expect fills_frame(tab) and is_in_view(tab, "6 Low Street")
}

test "a click doesn't move the map from under the mouse" {
  tab = open_game()
  tab.click("Zoom in")
  before = tab.bounding_box("The bench")
  tab.click("The bench")
  expect tab.texts(css(".about h2")) == ["The bench"] and tab.bounding_box("The bench") == before
}

test "when the map shrinks, the Plan switch and the zoom buttons stay on it, and hide no target" {
  set_time_limit(120s)
  tab = open_game(book: play([[(:drum, 0)]], months: 9))
  if each(false, true) { flip_switch(tab) }
  for (width, height) in [(1366, 650), (1280, 720), (1024, 600)] {
    tab.resize(width, height)
    map = tab.bounding_box(css("#land"))
    expect map.width < tab.bounding_box(css(".frame")).width - 20.0
    buttons = [1, 2, 3].map(nth => css(".zoomable-buttons button:nth-of-type({nth})"))
    for control in buttons + [css(".mode")] {
      box = tab.bounding_box(control)
      expect map.x <= box.x and box.x + box.width <= map.x + map.width
      expect map.y <= box.y and box.y + box.height <= tab.bounding_box("5 High Street").y
    }

    expect not tab.bounding_box(css(".mode")).overlaps(tab.bounding_box(css(".zoomable-buttons")))
    for part in [css(".cost"), role(:button, "Send the cart")] {
      box = tab.bounding_box(part)
      expect box.y >= 0.0 and box.y + box.height <= F64(height)
    }
  }
}
