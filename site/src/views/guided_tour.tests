import json
import test_tabs { css, open_tab, wait }
import ../player { load, open_game, text }
import ../rules/games { best_game, mixed_game, play }
import ../rules/land { Plot }
import ../rules/pieces { Piece }
import ../screen { color, rgb }

with test_tabs

test "the last cart ends the move, and the tour begins" {
  tab = open_game(book: play([], months: 9))
  load(tab, "The big drum", "1 High Street")
  expect text(tab, ".cost").starts_with("This is the last cart.")
  expect not tab.is_visible("Fifty years later")
  tab.click("Send the cart")
  expect not tab.is_visible("Send the cart")
  expect text(tab, ".tally")
    == "That's 1 thing moved, 4 left standing and 12 buried, with 0 customs kept, 0 merged and 12 lapsed."
  tab.press("enter")
  expect text(tab, ".date, .speech h2") == "New San Isidro, 1993 | At the bridge"
}

test "a saved game gives the reason that a custom lapsed with, in the list and on the tour" {
  tab = open_game()
  march = `[{"piece":"bravos","plot":0},{"piece":"drum","plot":4}]`
  saved = `{"course":"plaza","trips":[` + march + `,[],[],[],[],[],[],[],[],[]],"cart":[]}`
  tab.store(:local, "logbook", saved)
  tab.reload()
  expect text(tab, ".customs li:nth-child(6) .cause")
    == "The Bravos and the big drum were set down too far apart."
  tab.click("Fifty years later")
  tab.click("Purple Waltz")
  expect tab.texts(css(".speech p"))[0]
    .ends_with("But the Bravos and the big drum were set down too far apart.")
}

// There are 11 stops for customs, since two merged, and 7 others.
test "the whole tour can be walked with one key" {
  set_time_limit(120s)
  tab = open_game(book: mixed_game())
  tab.click("Fifty years later")
  expect tab.is_disabled("Back")
  for i, title in tab.texts(css(".itinerary button")) {
    expect text(tab, ".progress, .speech h2") == "Stop {i + 1} of 18 | {title}"
    tab.press("enter")
  }

  expect text(tab, ".date") == "New Year, 1944"
}

test "the tour undoes the zoom, ends with the tally, and starts at the bridge each time" {
  tab = open_game(book: play([], months: 10))
  tab.click("Zoom in")
  expect tab.bounding_box(css("#land")).width > tab.bounding_box(css(".frame")).width + 1.0
  tab.click("Fifty years later")
  (picture, frame) = (tab.bounding_box(css("#land")), tab.bounding_box(css(".frame")))
  expect [
    picture.x - frame.x,
    picture.y - frame.y,
    picture.width - frame.width,
    picture.height - frame.height,
  ].all(gap => gap.abs() < 1.0)

  tab.click("Everybody got out")
  expect text(tab, ".progress") == "Stop 18 of 18"
  expect tab.texts(css(".speech p"))[0]
    == "That's 0 things moved, 5 left standing and 12 buried, with 0 customs kept, 0 merged and 12 lapsed. We had to make ourselves up again, almost from nothing."
  tab.click("Leave the tour")
  expect text(tab, ".date") == "New Year, 1944"
  tab.click("Fifty years later")
  expect text(tab, ".progress, .speech h2") == "Stop 1 of 18 | At the bridge"
}

test "the picture arrives at the stop, even after a change of mind on the way" {
  set_time_limit(120s)
  tab = open_game(book: play([[(:bell, 17)]], months: 10), is_still: false)
  tab.click("Fifty years later")
  tab.click("Under the lava")
  wait(500ms)
  tab.click("The first load")
  wait(2s)
  bronze = 0xd9a334
  expect rgb(tab, 594, 341) == bronze
  tab.click("Back")
  expect text(tab, ".speech h2") == "At the bridge"
}

test "the tour stops if another tab takes its ending back, and doesn't return by itself" {
  tab = open_game(book: mixed_game())
  tab.click("Fifty years later")
  open_tab("/").click("Take back a month")
  expect text(tab, ".date") == "December 1943 · cart 10 of 10"
  tab.click("Send the cart")
  tab.click("Send it empty")
  expect text(tab, ".date") == "New Year, 1944"
}

test "the tour stops if the tab wakes up to find another ending" {
  tab = open_game(book: mixed_game())
  tab.click("Fifty years later")
  tab.click("Everybody got out")
  tab.store(:local, "logbook", json.encode(best_game(:plaza)))
  expect text(tab, ".date, .progress") == "New Year, 1944"
}

test "a tour is of one village, and goes on only while the save makes that one" {
  set_time_limit(120s)
  tab = open_game(book: mixed_game())
  tab.click("Fifty years later")
  tab.click("Walk on")
  book = each(mixed_game(), play([], months: 10), play([], months: 9), best_game(:bakery))
  tab.store(:local, "logbook", json.encode(book) + " ")
  expect text(tab, ".progress") == if book == mixed_game() { "Stop 2 of 18" } else { "" }
}

test "the top of the church is in the picture when the guide points it out" {
  trips: List<List<(Piece, Plot)>> = [
    [(:crib, 0), (:grindstone, 1)],
    [(:cross, 2), (:rangels, 3)],
    [(:bell, 4)],
    [(:oven, 5), (:hives, 9)],
    [(:long_table, 6)],
  ]
  tab = open_game(book: play(trips, months: 10, course: :bakery))
  tab.click("Fifty years later")
  tab.click("Under the lava")
  expect text(tab, ".speech p").contains("That's the top of the church")

  // All that's buried is far to the south, and this is the tower's red dome.
  dome = color(tab, 478, 163)
  expect dome.r > 160 and dome.r > dome.g + 50
}

test "the picture of a lapse that's blamed on a walk is of the family at its hut" {
  tab = open_game(book: play([[(:drum, 0)]], months: 10))
  tab.click("Fifty years later")
  tab.click("Purple Waltz")
  expect text(tab, ".speech p").contains("But the Bravos had to walk to the river huts.")

  // Of the families at the huts, only the Bravos wear red.
  skirt = color(tab, 625, 695)
  expect skirt.r > 190 and skirt.g < 80 and skirt.b < 80
}
