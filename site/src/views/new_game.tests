import test_tabs
import ../player { open_game, text }
import ../rules/games { mixed_game }

with test_tabs

test "beginning again can be called off, and otherwise starts over with the chosen lava" {
  tab = open_game(book: mixed_game())
  tab.click("Fifty years later")
  tab.click("Begin again")
  tab.click("West, by the bakery")
  tab.click("Cancel")
  expect text(tab, ".date") == "New San Isidro, 1993"

  tab.click("Begin again")
  expect tab.is_checked("Straight through the plaza")
  tab.click("East, by the bees and the pear tree")
  tab.click("Back to March")
  expect text(tab, ".date") == "March 1943 · cart 1 of 10"
  tab.reload()
  tab.click("The loom")
  expect text(tab, ".whereabouts") == "The lava arrives in October, after 8 more carts."
}
