import test_tabs { css }
import ../player { open_game, text }
import ../rules/games { mixed_game, play }

with test_tabs

test "the chronicle starts empty" {
  tab = open_game()
  tab.click("Chronicle")
  expect tab.is_visible("Nothing is written until the first cart has gone.")
}

test "the chronicle tells each month as it happened" {
  tab = open_game(book: mixed_game())
  tab.click("Chronicle")
  events = tab.texts(css(".entry .events"))
  expect events.size == 10 and tab.texts(css(".entry h3"))[4] == "July"
  expect events[0] == "I carried the Rangels, the grindstone and the beehives."
  expect events[1]
    == "I carried the Bravos and the pear tree. The lava took the corn crib and the stone cross. "
      + "That was the end of Seed Blessing. The Ortegas agreed to go."
  expect events[4]
    == "I carried the Galváns, the wooden saint and the big drum. The lava took the bench. "
      + "We have Saint's Walk again. Out of Seed Blessing and Telling the Bees has come something "
      + "new, called Honeyed Seed. That was the end of Anvil Salute. The Tapia sisters agreed to go."
  expect events[5]
    == "I carried the Tapia sisters and Doña Chela. Don Fausto walked out to the river huts. "
      + "That was the end of Pear Quarrel."
  expect events[9]
    == "I crossed with an empty cart. We left the radio, the loom and the dye vat standing. "
      + "That was the end of Bride's Blue and Radio Night."
}

test "the latest entry is beside the map" {
  tab = open_game(book: play([[(:crib, 0)], [(:cross, 1)]]))
  expect text(tab, ".about h2, .about .events") == "April | I carried the stone cross."
}

test "the ledger lists everything once, with the most urgent first" {
  tab = open_game(book: play([[(:crib, 0)]], months: 3))
  tab.click("Ledger")
  cells = tab.texts(css(".ledger td"))
  expect cells.size == 25 * 3
  expect cells[..3]
    == ["The oven", "3", "The lava arrives this month. This cart is the last chance."]
  fates = Map.of(cells.chunks(3).list(), row => (row[0], row[2]))
  expect fates.size == 25
  expect fates.get("The corn crib") == "Moved to 1 High Street in March."
  expect fates.get("The stone cross") == "Buried in April."
  expect fates.get("The Rangels") == "Walked out to the river huts in May."
  expect fates.get("The loom") == "Not in the lava's path."
}
