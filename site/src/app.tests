import json
import test_tabs { css, open_tab, role }
import ./player { load, open_game, text }
import ./rules/games { play, with_loads }

with test_tabs

test "the page opens on the valley" {
  tab = open_tab("/")
  expect tab.texts(css("h1")) == ["The Hill in Our Corn"]
  expect tab.is_visible(role(:img, "A map of the valley"))
  expect text(tab, ".date") == "March 1943 · cart 1 of 10"
  expect tab.is_disabled("Take back a month")
}

test "the example of play in README.md goes as shown" {
  tab = open_game()
  tab.click("The stone cross")
  expect text(tab, ".whereabouts") == "The lava arrives in April, after 2 more carts."
  tab.click("2 High Street")
  load(tab, "The Rangels", "2 Pine Lane")
  expect text(tab, ".weight") == "The cart holds 4 of 4"
  tab.click("Send the cart")
  expect text(tab, ".cost") == "The lava will bury the corn crib. Seed Blessing will lapse."
  tab.click("The corn crib")
  expect tab.attribute("1 High Street", "data-tip") == "Helps Seed Blessing"
  tab.click("1 High Street")
  expect text(tab, ".gain") == "This will save Seed Blessing."
  tab.click("Send the cart")
  expect text(tab, ".events")
    == "I carried the corn crib. We have Seed Blessing again. The Ortegas agreed to go."
}

test "a cart is loaded and sent, and its load can't be moved again" {
  tab = open_game()
  load(tab, "The Rangels", "1 High Street")
  load(tab, "The grindstone", "2 Pine Lane")
  expect text(tab, ".weight") == "The cart holds 3 of 4"
  tab.click("Send the cart")
  expect text(tab, ".date, .weight") == "April 1943 · cart 2 of 10 | The cart holds 0 of 4"
  load(tab, "2 Pine Lane: the grindstone", "3 Low Street")
  expect text(tab, ".whereabouts") == "Moved to 2 Pine Lane in March."
  expect tab.is_visible("It's too late to move the grindstone.")
}

test "each mistake in loading is explained, and loads nothing" {
  tab = open_game()
  tab.click("1 High Street")
  expect tab.is_visible("First choose a family or a thing in the old village.")
  load(tab, "The oven", "1 High Street")
  expect text(tab, ".refused") == "The Ortegas won't part with the oven yet."
  load(tab, "The beehives", "1 High Street")
  load(tab, "The bell", "2 High Street")
  expect text(tab, ".refused") == "There's no room on this cart for the bell."
  expect text(tab, ".weight") == "The cart holds 1 of 4"
}

test "a load can be sent elsewhere, unloaded, or put down by Escape" {
  tab = open_game()
  load(tab, "The bell", "1 High Street")
  load(tab, "1 High Street: the bell", "2 Ox Lane")
  expect tab.is_visible("2 Ox Lane: the bell") and tab.is_visible("1 High Street")
  tab.click("Unload the bell")
  tab.click("The bell")
  tab.press("escape")
  tab.click("2 Ox Lane")
  expect text(tab, ".weight") == "The cart holds 0 of 4"
}

test "in March, a family that won't go says how far off the lava is" {
  tab = open_game()
  tab.click("The Ortegas")
  expect text(tab, ".refused") == "The Ortegas won't go yet."
  expect text(tab, ".reluctance")
    == "The lava is 222 paces from the house, and has to come within 30. That grows by 100 if the Rangels have gone, and by 100 if Father Anselmo has gone."
}

test "a family says what would persuade it, and that does" {
  tab = open_game(book: play([], months: 1))
  tab.click("The Ortegas")
  expect text(tab, ".whereabouts") == "The lava arrives in July, after 4 more carts."
  expect text(tab, ".reluctance")
    == "The lava is 160 paces from the house, and has to come within 30. That grows by 100 if the Rangels have gone, and by 100 if Father Anselmo has gone."
  load(tab, "The Rangels", "1 High Street")
  tab.click("Send the cart")
  load(tab, "The Ortegas", "2 High Street")
  expect text(tab, ".weight") == "The cart holds 2 of 4"
}

test "the warning names what this month will take, and follows the load" {
  tab = open_game(book: play([], months: 2))
  expect text(tab, ".cost")
    == "The lava will bury the grindstone. The Rangels will have to walk. First Tortilla will lapse."
  load(tab, "The Rangels", "1 High Street")
  expect text(tab, ".cost") == "The lava will bury the grindstone. First Tortilla will lapse."
}

test "a second press doesn't waste a month without asking" {
  tab = open_game()
  load(tab, "The bell", "1 High Street")
  tab.click("Send the cart")
  tab.click("Send the cart")
  tab.click("Cancel")
  expect text(tab, ".date") == "April 1943 · cart 2 of 10"
  tab.click("Send the cart")
  tab.click("Send it empty")
  expect text(tab, ".date") == "May 1943 · cart 3 of 10"
}

test "a half-loaded cart lasts through a reload, and a month can be taken back" {
  tab = open_game(book: play([[(:bell, 0)]]))
  load(tab, "The big drum", "2 Ox Lane")
  tab.reload()
  expect text(tab, ".date, .weight") == "April 1943 · cart 2 of 10 | The cart holds 1 of 4"
  tab.click("Take back a month")
  tab.click("Yes")
  expect text(tab, ".date, .weight") == "March 1943 · cart 1 of 10 | The cart holds 4 of 4"
}

test "taking back a month asks first just when the cart is loaded" {
  tab = open_game(book: play([[(:drum, 0)], [(:hives, 6)]]))
  question = "Unload the cart and take back March?"
  expect text(tab, "li:has(.no-room) h3") == "Purple Waltz"
  tab.click("Take back a month")
  expect tab.count(css("dialog")) == 0 and tab.count(css(".no-room")) == 0
  expect text(tab, ".date") == "April 1943 · cart 2 of 10" and tab.is_visible("Unload the beehives")

  tab.click("Take back a month")
  expect tab.is_visible(question)
  tab.click("No")
  expect text(tab, ".date") == "April 1943 · cart 2 of 10" and tab.is_visible("Unload the beehives")

  tab.click("Take back a month")
  tab.click("Yes")
  expect text(tab, ".date, .weight") == "March 1943 · cart 1 of 10 | The cart holds 1 of 4"
  expect tab.is_visible("Unload the big drum")
}

test "Escape, or one Enter too many, keeps the load and the piece that's picked" {
  book = with_loads(play([], months: 9), [(:drum, 0)])
  tab = open_game(book: book)
  tab.click("The radio")
  tab.press_in("Take back a month", "enter")
  expect tab.is_visible("Unload the cart and take back November?")
  tab.press(each("escape", "enter"))
  expect tab.count(css("dialog")) == 0 and text(tab, ".about h2") == "The radio"
  expect tab.stored(:local, "logbook") == json.encode(book)
}

test "a yes about one load doesn't drop another, which a second tab has made since" {
  tab = open_game(book: play([[(:bell, 0)]]))
  load(tab, "The big drum", "2 Ox Lane")
  tab.click("Take back a month")
  load(open_tab("/"), "The beehives", "3 Ox Lane")
  tab.click("Yes")
  expect text(tab, ".date, .weight") == "April 1943 · cart 2 of 10 | The cart holds 2 of 4"
}

test "a tab that hasn't heard of a load doesn't drop it by taking back a month" {
  book = play([[(:bell, 0)]])
  tab = open_game(book: book)
  tab.store(:local, "logbook", json.encode(with_loads(book, [(:drum, 1)])), is_heard: false)
  tab.click("Take back a month")
  expect text(tab, ".date, .weight") == "April 1943 · cart 2 of 10 | The cart holds 1 of 4"
}

test "two tabs share one cart, and can't overload it between them" {
  tab = open_game()
  other = open_tab("/")
  other.click("The corn crib")
  load(tab, "The bell", "1 High Street")
  other.click("2 Ox Lane")
  expect other.is_visible("Unload the bell") and tab.count(css(".load")) == 1
}

test "the game goes on with a damaged save, or with no room to save" {
  tab = open_game()
  tab.store(:local, "logbook", `{"trips":[[{"piece":"bell","plot":99}]]}`)
  tab.reload()
  tab.set_storage_full(true)
  load(tab, "The bell", "1 High Street")
  tab.click("Send the cart")
  expect text(tab, ".date") == "April 1943 · cart 2 of 10"
}

const unreadable = "Your saved game couldn't be read, so this is a new one."

test "a save with a plot that doesn't exist isn't dropped without a word" {
  tab = open_game()
  saved = `{"trips":[[{"piece":"bell","plot":9}],[{"piece":"drum","plot":32}]]}`
  tab.store(:local, "logbook", saved)
  tab.reload()
  expect text(tab, ".date") == "March 1943 · cart 1 of 10" and tab.is_visible(unreadable)
}

test "any save is either played on, or reported and set aside" {
  set_time_limit(120s)
  (saved, is_readable) = each(
    (`{"trips":[[{"piece":"bell","plot":9}]]}`, true),
    (`{"trips":[[{"piece":"bell","plot":9}]`, false),
    (`{"trips":[[{"piece":"piano","plot":9}]]}`, false),
    (`{"course":"north","trips":[[]]}`, false),
  )
  tab = open_game()
  tab.store(:local, "logbook", saved)
  if each(true, false) { tab.reload() }
  expect text(tab, ".date").starts_with("April") == is_readable
  expect tab.is_visible(unreadable) == not is_readable
  load(tab, "The big drum", "1 High Street")
  expect tab.is_visible("Unload the big drum")
  expect tab.stored(:local, "logbook.unread") == if is_readable { none } else { some(saved) }
}

test "an answer about one cart doesn't send the next, which another tab has got to" {
  tab = open_game()
  tab.click("Send the cart")
  other = open_tab("/")
  load(other, "The bell", "1 High Street")
  other.click("Send the cart")
  tab.click("Send it empty")
  expect text(tab, ".date") == "April 1943 · cart 2 of 10"
}

test "a tab that hasn't heard that its cart has gone doesn't send the next one empty" {
  tab = open_game()
  load(tab, "The bell", "1 High Street")
  tab.store(:local, "logbook", json.encode(play([[(:bell, 0)]])), is_heard: false)
  tab.click("Send the cart")
  expect text(tab, ".date") == "April 1943 · cart 2 of 10"
}

test "no move is made in a game that the player hasn't seen, and the tab catches up" {
  set_time_limit(120s)
  tab = open_game(book: play([[(:bell, 0)]]))
  load(tab, "The big drum", "2 Ox Lane")
  tab.click("The beehives")
  newer = with_loads(play([[(:bell, 0)], [(:cross, 1)]]), [(:drum, 2)])
  tab.store(:local, "logbook", json.encode(newer), is_heard: false)
  move = each("3 Ox Lane", "Unload the big drum", "Send the cart", "Take back a month")
  tab.click(move)
  if move == "Take back a month" { tab.click("Yes") }
  expect tab.stored(:local, "logbook") == json.encode(newer)
  expect text(tab, ".date") == "May 1943 · cart 3 of 10"
}

test "the page survives random clicking" {
  set_time_limit(120s)
  open_game(book: play([[(:bell, 0)]], months: each(1, 9))).run_random_steps(40)
}
