import json
import test_tabs { BrowserTab, css, wait }
import ../player { open_game, text }
import ../rules/games { play }
import ../screen { aim_and_click, color, on_map }

with test_tabs

test "a very small map looks the same after a reload, and a click chooses what's drawn there" {
  set_time_limit(120s)
  tab = open_game(book: play([], months: 9))
  wait(300ms)
  tab.resize(1366, 450)

  // These are on the blue door, the jacaranda and the Rangels' hut.
  points = [(488, 552), (180, 628), (742, 706)]
  before = points.map(((x, y)) => color(tab, x, y))
  expect before[0].b > before[0].r + 60 and before[1].b > before[1].g + 40
  tab.reload()
  expect points.map(((x, y)) => color(tab, x, y)) == before

  aim_and_click(tab, "The blue door", at: on_map(tab, 488, 552))
  expect text(tab, ".about h2") == "The blue door"
  aim_and_click(tab, "The jacaranda", at: on_map(tab, 180, 628))
  aim_and_click(tab, "1 High Street", at: on_map(tab, 799, 273))
  expect tab.is_visible("1 High Street: the jacaranda")
}

// A canvas is stretched to its box, and the unseen buttons are placed by that box.
fn expect_valley_shape(tab: BrowserTab) {
  wait(300ms)
  for canvas in [css("#land"), css("#air")] {
    box = tab.bounding_box(canvas)
    expect (box.height - box.width * 760.0 / 1200.0).abs() < 1.0
    width = tab.attribute(canvas, "width")?.to_int() else 300
    height = tab.attribute(canvas, "height")?.to_int() else 150
    expect (height * 1200 - width * 760).abs() < 1200
  }
}

// The sizes give canvases from the smallest to the largest, and one of just 300 pixels.
test "the map and the tour's picture have the valley's shape, whatever size they open at" {
  set_time_limit(120s)
  (width, height, pixel_ratio) = each(
    (1366, 450, 1.0),
    (960, 300, 1.0),
    (319, 568, 1.0),
    (320, 568, 1.0),
    (390, 664, 3.0),
    (750, 342, 0.25),
    (1920, 1100, 2.0),
  )
  tab = open_game(book: play([], months: 9))
  tab.resize(width, height, pixel_ratio: pixel_ratio)
  tab.reload()
  expect_valley_shape(tab)
  tab.store(:local, "logbook", json.encode(play([], months: 10)))
  expect_valley_shape(tab)
  tab.click("Fifty years later")
  expect_valley_shape(tab)
  tab.click("Zoom in")
  expect_valley_shape(tab)
}
