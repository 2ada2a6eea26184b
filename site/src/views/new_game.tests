import json
import test_tabs
import ../player { open_game, text }
import ../rules/games { mixed_game, play }

with test_tabs

test "beginning again can be called off, and otherwise starts over with the chosen lava" {
  tab = open_game(book: mixed_game())
  tab.click("Fifty years later")
  tab.click("Begin again")
  tab.click("West, by the bakery")
  tab.click("Cancel")
  expect text(tab, ".date") == "New San Isidro, 1993"

  tab.click("Begin again")
  expect tab.is_checked("Straight through the plaza")
  tab.click("East, by the bees and the pear tree")
  tab.click("Back to March")
  expect text(tab, ".date") == "March 1943 · cart 1 of 10"
  tab.reload()
  tab.click("The loom")
  expect text(tab, ".whereabouts") == "The lava arrives in October, after 8 more carts."
}

test "beginning again replaces a game that this tab hasn't heard of" {
  tab = open_game()
  tab.store(:local, "logbook", json.encode(play([[(:bell, 0)], [(:drum, 1)]])), is_heard: false)
  expect text(tab, ".date") == "March 1943 · cart 1 of 10"
  tab.click("Begin again")
  tab.click("West, by the bakery")
  tab.click("Back to March")
  expect tab.stored(:local, "logbook") == `{"course":"bakery","trips":[],"cart":[]}`
}
