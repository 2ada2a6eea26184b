import test_tabs { css, wait }
import ../player { load, open_game, text }
import ../rules/games { mixed_game, play }
import ../screen { color, rgb }

with test_tabs

test "a custom is parted, promised by the cart, and then kept" {
  tab = open_game(book: play([[(:bravos, 6), (:drum, 7)]]))
  tab.click("The jacaranda")
  expect text(tab, ".customs h3, .customs .badge") == "Purple Waltz | parted"
  expect tab.attribute("2 High Street", "data-tip") == "Helps Purple Waltz"
  expect tab.attribute("3 High Street", "data-tip") is none
  tab.hover("2 High Street")
  wait(1s)
  expect tab.is_visible("Helps Purple Waltz")

  // The star on that plot is the waltz's purple, and the next plot has none.
  expect rgb(tab, 877, 273) == 0x8a62cc
  expect color(tab, 955, 273).r > 200

  tab.click("3 High Street")
  expect text(tab, ".gain") == ""
  expect text(tab, ".cost").ends_with("Seed Blessing and Purple Waltz will lapse.")
  load(tab, "The jacaranda", "2 High Street")
  expect text(tab, ".gain") == "This will save Purple Waltz."
  expect text(tab, ".cost").ends_with(". Seed Blessing will lapse.")

  grass = color(tab, 877, 316)
  tab.click("Send the cart")
  expect color(tab, 877, 316).b > grass.b + 15
  tab.click("2 High Street: the jacaranda")
  expect text(tab, ".customs .badge") == "kept"
  tab.click("Show every custom")
  expect tab.count(css(".customs li")) == 12
}

test "the list says how each custom ended, and why" {
  tab = open_game(book: mixed_game())
  expect tab.texts(css(".customs .badge")) == [
    "merged", "merged", "kept", "lapsed", "lapsed", "kept", "kept", "lapsed", "kept", "lapsed",
    "kept", "lapsed",
  ]
  expect tab.texts(css(".cause")) == [
    "The loom stayed in the old village.",
    "The oven went under the lava.",
    "The Bravos and the Galváns were set down too far apart.",
    "The radio stayed in the old village.",
    "Don Fausto had to walk to the river huts.",
  ]
  expect tab.count(css(".hint")) == 0
}

test "taking back the month of a lapse takes back its reason" {
  set_time_limit(120s)
  tab = open_game(book: play([[(:bravos, 0), (:drum, 4)]]))
  waltz = ".customs li:nth-child(6) .badge, .customs li:nth-child(6) .cause"
  expect text(tab, waltz) == "lapsed | The Bravos and the big drum were set down too far apart."
  tab.click("Take back a month")
  expect text(tab, waltz) == "in the old village"
  tab.click("Unload the big drum")
  tab.click("Send the cart")
  for _ in 1..10 {
    expect text(tab, waltz) == "parted"
    tab.click("Send the cart")
    tab.click("Send it empty")
  }

  expect text(tab, waltz) == "lapsed | The jacaranda went under the lava."
}

test "the list says which customs have no room once the cart has gone, and keeps their labels" {
  tab = open_game()
  load(tab, "The Bravos", "1 High Street")
  load(tab, "The beehives", "2 Pine Lane")
  expect text(tab, ".cost")
    == "This leaves no room for Purple Waltz, Anvil Salute and Saint's Walk."
  expect text(tab, ".no-room") == ""
  tab.click("Send the cart")
  expect text(tab, "li:has(.no-room) :is(h3, .badge)")
    == "Purple Waltz | parted | Anvil Salute | parted | Saint's Walk | parted"
  expect tab.texts(css(".no-room")) == List.filled(3, "No plots are left that would keep it.")
  tab.click("Take back a month")
  expect text(tab, ".no-room") == ""
}

test "the line about room gives way to the reason once the custom is lost" {
  tab = open_game(book: play([[(:bravos, 0), (:hives, 6)]], months: 5))
  walk = ".customs li:nth-child(9) :is(.badge, .no-room, .cause)"
  expect text(tab, walk) == "parted | No plots are left that would keep it."
  tab.click("Send the cart")
  tab.click("Send it empty")
  expect text(tab, walk) == "lapsed | Father Anselmo had to walk to the river huts."
}

test "a piece can be picked from its custom, which then says how it might merge" {
  tab = open_game()
  tab.click("oven")
  expect text(tab, ".about h2") == "The oven"
  expect text(tab, ".hint")
    == "◆ If this and Purple Waltz are both lost, the Bravos beside the long table would merge them."
}
