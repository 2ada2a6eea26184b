import test_tabs { BrowserTab, css, wait }
import ../player { color, open_game, text }
import ../rules/games { play }

with test_tabs

// Clicks a point of the map, in paces, which has to be on `target`.
fn click_at(tab: BrowserTab, target: Str, x: F64, y: F64) {
  (map, box) = (tab.bounding_box(css("#land")), tab.bounding_box(target))
  scale = map.width / 1200.0
  tab.point_at(target, map.x + x * scale - box.x, map.y + y * scale - box.y)
  tab.pointer_down()
  tab.pointer_up()
}

test "a very small map looks the same after a reload, and a click chooses what's drawn there" {
  set_time_limit(120s)
  tab = open_game(book: play([], months: 9))
  wait(300ms)
  tab.resize(1366, 450)

  // These are on the blue door, the jacaranda and the Rangels' hut.
  points = [(488, 552), (180, 628), (742, 706)]
  before = points.map(((x, y)) => color(tab, x, y))
  expect before[0].b > before[0].r + 60 and before[1].b > before[1].g + 40
  tab.reload()
  expect points.map(((x, y)) => color(tab, x, y)) == before

  click_at(tab, "The blue door", 488.0, 552.0)
  expect text(tab, ".about h2") == "The blue door"
  click_at(tab, "The jacaranda", 180.0, 628.0)
  click_at(tab, "1 High Street", 799.0, 273.0)
  expect tab.is_visible("1 High Street: the jacaranda")
}
