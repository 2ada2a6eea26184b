import json
import test_tabs { css, open_tab, role }
import ./player { click_plot, flip_switch, load, open_game, stakes, text }
import ./rules/games { play }
import ./rules/plan { plan_of, seed_plan }

with test_tabs

const seed_stakes: List<Text> = [
  "1 High Street, staked for the corn crib in April",
  "2 High Street, staked for the stone cross in March",
  "2 Pine Lane, staked for the Rangels in May",
]

test "while the switch is on, a piece and a plot make a stake, and the stars count it" {
  tab = open_game()
  flip_switch(tab)
  load(tab, "The corn crib", "1 High Street")
  load(tab, "The stone cross", "2 High Street")
  tab.click("The Rangels")
  expect tab.count(css(".target[data-tip]")) == 1
  expect tab.attribute("2 Pine Lane", "data-tip") == "Helps Seed Blessing"
  flip_switch(tab)
  expect tab.count(css(".target[data-tip]")) == 0
  flip_switch(tab)
  tab.click("2 Pine Lane")
  expect stakes(tab) == seed_stakes
  expect text(tab, ".weight") == "The cart holds 0 of 4" and text(tab, ".cost") == ""
  expect tab.stored(:local, "logbook") == json.encode(play([]))
}

test "a staked plot picks its piece, whose stake then moves and keeps its month" {
  tab = open_game(plan: seed_plan())
  flip_switch(tab)
  tab.click("The bell")
  click_plot(tab, "2 High Street")
  expect text(tab, ".about h2") == "The stone cross" and stakes(tab) == seed_stakes
  tab.click("6 Low Street")
  expect stakes(tab)
    == [seed_stakes[0], seed_stakes[2], "6 Low Street, staked for the stone cross in March"]
}

test "planning never loads, and says why a piece can't be staked" {
  var book = play([[(:bell, 0)]])
  book.load(:drum, 1)
  tab = open_game(book: book)
  flip_switch(tab)
  tab.click("6 Low Street")
  expect tab.is_visible("First choose a family or a thing in the old village.")
  load(tab, "1 High Street: the bell", "6 Low Street")
  expect tab.has_text(css(".toasts"), "It's too late to move the bell.")
  load(tab, "The big drum", "6 Low Street")
  expect tab.has_text(css(".toasts"), "Unload the big drum first.")
  expect stakes(tab).is_empty() and tab.stored(:local, "logbook") == json.encode(book)
}

test "a stake reserves nothing, and one whose plot is taken can still be picked there" {
  tab = open_game(plan: seed_plan())
  tab.click("The big drum")
  click_plot(tab, "2 High Street")
  expect stakes(tab)[1]
    == "2 High Street: the big drum, staked for the stone cross in March, which fails"
  flip_switch(tab)
  click_plot(tab, "2 High Street")
  expect text(tab, ".about h2") == "The stone cross"
}

test "a stake sleeps while its piece is on the cart, and wakes unless its plot was staked" {
  tab = open_game(plan: seed_plan())
  load(tab, "The stone cross", "6 Low Street")
  expect stakes(tab) == [seed_stakes[0], seed_stakes[2]]
  tab.click("Unload the stone cross")
  expect stakes(tab) == seed_stakes

  load(tab, "The stone cross", "6 Low Street")
  flip_switch(tab)
  load(tab, "The big drum", "2 High Street")
  tab.click("Unload the stone cross")
  expect stakes(tab)
    == [seed_stakes[0], "2 High Street, staked for the big drum in December", seed_stakes[2]]
}

test "the plan lasts through a reload, and through beginning again on another course" {
  tab = open_game(plan: plan_of([(:crib, 0, 1), (:cross, 1, 0)]))
  flip_switch(tab)
  load(tab, "The Rangels", "2 Pine Lane")
  tab.reload()
  expect not tab.is_checked(role(:switch, "Plan"))
  tab.click("Begin again")
  tab.click("East, by the bees and the pear tree")
  tab.click("Back to March")
  flip_switch(tab)
  load(tab, "The bench", "6 Low Street")
  expect stakes(tab) == seed_stakes + ["6 Low Street, staked for the bench in July, which fails"]
}

test "two tabs share one plan, and can't stake one plot twice between them" {
  tab = open_game()
  other = open_tab("/")
  for each in [tab, other] { flip_switch(each) }
  other.click("The bell")
  load(tab, "The corn crib", "1 High Street")
  click_plot(other, "1 High Street")
  load(other, "The stone cross", "2 High Street")
  expect stakes(tab) == seed_stakes[..2] and stakes(other) == seed_stakes[..2]
}

test "a tab that has fallen behind the plan or the game only catches up" {
  tab = open_game()
  flip_switch(tab)
  tab.store(:local, "plan", json.encode(seed_plan()), is_heard: false)
  load(tab, "The bell", "1 High Street")
  expect stakes(tab) == seed_stakes

  tab.store(:local, "logbook", json.encode(play([[(:cross, 1)]])), is_heard: false)
  tab.click("6 Low Street")
  expect text(tab, ".date") == "April 1943 · cart 2 of 10"
  expect tab.stored(:local, "plan") == json.encode(seed_plan())
}

test "a damaged plan is reported and set aside, and the game goes on" {
  tab = open_game(book: play([[(:bell, 0)]]))
  notice = "Your saved plan couldn't be read, so there are no stakes."
  expect not tab.is_visible(notice)
  damaged = `{"stakes":[{"piece":"drum","plot":1,"month":12}]}`
  tab.store(:local, "plan", damaged)
  tab.reload()
  expect tab.is_visible(notice) and text(tab, ".date") == "April 1943 · cart 2 of 10"
  flip_switch(tab)
  load(tab, "The big drum", "2 High Street")
  expect stakes(tab).size == 1 and tab.stored(:local, "plan.unread") == damaged
}

test "with no room to save, planning goes on and loses no move" {
  tab = open_game()
  tab.set_storage_full(true)
  load(tab, "The big drum", "6 Low Street")
  flip_switch(tab)
  load(tab, "The corn crib", "1 High Street")
  load(tab, "The stone cross", "2 High Street")
  expect stakes(tab) == seed_stakes[..2] and tab.is_visible("Unload the big drum")
}
