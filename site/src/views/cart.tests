import test_tabs { css, role }
import ../player { open_game, stakes, text }
import ../rules/games { play }
import ../rules/land { Plot }
import ../rules/pieces { Piece }

with test_tabs

// This December has the longest warning that a search of 15,000 games found.
const costly_trips: List<List<(Piece, Plot)>> = [
  [(:rangels, 28), (:pear_tree, 4)],
  [],
  [(:bell, 17)],
  [],
  [],
  [(:grindstone, 23)],
  [(:bravos, 2)],
  [(:saint, 3)],
  [(:long_table, 7), (:tapias, 24)],
]

test "a long warning fits on one screen of a phone, together with the button that sends the cart" {
  set_time_limit(120s)
  tab = open_game(book: play(costly_trips, course: :orchards), is_phone: true)
  expect text(tab, ".cost")
    == "This is the last cart. The lava will bury the radio. "
      + "The Ortegas, Father Anselmo and the Galváns will have to walk. "
      + "The oven, the big drum, the jacaranda and the anvil will be left standing. "
      + "Bread Bell, Anvil Salute, Saint's Walk and Radio Night will lapse. "
      + "First Tortilla, Souls' Supper and Purple Waltz will be lost, and live on only by merging."
  expect tab.bounding_box(css(".cart")).y + tab.bounding_box(css(".cart")).height < 800.0

  // On a smaller screen, the page may have to be scrolled to the bar.
  for (width, height) in [(390, 800), (360, 640), (320, 568), (740, 360)] {
    tab.resize(width, height)
    bar = tab.bounding_box(css(".cart"))
    (warning, button) = (tab.bounding_box(css(".cost")), tab.bounding_box("Send the cart"))
    expect bar.height < F64(height) and not warning.overlaps(button)
    expect [warning, button].all(it => bar.y < it.y and it.y + it.height < bar.y + bar.height)
    expect not tab.overflows_horizontally(css("html"))
      and not tab.overflows_horizontally(css(".cost"))
  }

  tab.tap("Send the cart")
  tab.tap("Send it empty")
  expect text(tab, ".date") == "New Year, 1944"
}

// A save from before there were plans.
const old_save =
  `{"course":"plaza","trips":[[{"piece":"drum","plot":0}],[],[],[],[],[],[],[],[]],"cart":[]}`

test "an older save opens as the same village, with no stakes" {
  tab = open_game()
  tab.store(:local, "logbook", old_save)
  tab.reload()
  expect text(tab, ".date") == "December 1943 · cart 10 of 10" and stakes(tab).is_empty()
  expect tab.is_visible("1 High Street: the big drum") and tab.count(css(".toast")) == 0
  expect text(tab, ".cost").ends_with("Bride's Blue and Radio Night will lapse.")
}

test "in a short window, the map shrinks to keep a long warning in view with the button" {
  set_time_limit(120s)
  book = each(play([[(:drum, 0)]], months: 9), play(costly_trips, course: :orchards))
  tab = open_game(book: book)
  for (width, height) in [(1366, 650), (1280, 720), (1024, 600)] {
    tab.resize(width, height)
    for part in [css(".cost"), role(:button, "Send the cart"), css("h1")] {
      box = tab.bounding_box(part)
      expect box.y >= 0.0 and box.y + box.height <= F64(height)
    }

    // All of the map still shows, and it isn't squashed.
    (map, frame) = (tab.bounding_box(css("#land")), tab.bounding_box(css(".frame")))
    expect map.height < frame.height + 1.0 and map.width < frame.width + 1.0
    expect (map.height - map.width * 760.0 / 1200.0).abs() < 1.0 and map.height > 200.0
  }
}
