import json
import test_tabs { css, open_tab, role }
import ./player { click_plot, flip_switch, load, open_game, seed_stakes, stakes, text }
import ./rules/games { best_game, best_plan, plan_of, play, seed_plan, with_loads }

with test_tabs

test "while the switch is on, a piece and a plot make a stake, and the stars count it" {
  tab = open_game()
  flip_switch(tab)
  load(tab, "The corn crib", "1 High Street")
  load(tab, "The stone cross", "2 High Street")
  tab.click("The Rangels")
  expect tab.count(css(".target[data-tip]")) == 1
  expect tab.attribute("2 Pine Lane", "data-tip") == "Helps Seed Blessing"
  flip_switch(tab)
  expect tab.count(css(".target[data-tip]")) == 0
  flip_switch(tab)
  tab.click("2 Pine Lane")
  expect stakes(tab) == seed_stakes
  expect text(tab, ".weight") == "The cart holds 0 of 4" and text(tab, ".cost") == ""
  expect tab.stored(:local, "logbook") == json.encode(play([]))
}

test "a staked plot picks its piece, whose stake then moves and keeps its month" {
  tab = open_game(plan: seed_plan())
  flip_switch(tab)
  tab.click("The bell")
  click_plot(tab, "2 High Street")
  expect text(tab, ".about h2") == "The stone cross" and stakes(tab) == seed_stakes
  tab.click("6 Low Street")
  expect stakes(tab)
    == [seed_stakes[0], seed_stakes[2], "6 Low Street, staked for the stone cross in March"]
}

test "planning never loads, and says why a piece can't be staked" {
  book = with_loads(play([[(:bell, 0)]]), [(:drum, 1)])
  tab = open_game(book: book)
  flip_switch(tab)
  tab.click("6 Low Street")
  expect tab.is_visible("First choose a family or a thing in the old village.")
  load(tab, "1 High Street: the bell", "6 Low Street")
  expect tab.has_text(css(".toasts"), "It's too late to move the bell.")
  load(tab, "The big drum", "6 Low Street")
  expect tab.has_text(css(".toasts"), "Unload the big drum first.")
  expect stakes(tab).is_empty() and tab.stored(:local, "logbook") == json.encode(book)
}

test "a stake reserves nothing, and one whose plot is taken can still be picked there" {
  tab = open_game(plan: seed_plan())
  tab.click("The big drum")
  click_plot(tab, "2 High Street")
  expect stakes(tab)[1]
    == "2 High Street: the big drum, staked for the stone cross in March, which fails"
  flip_switch(tab)
  click_plot(tab, "2 High Street")
  expect text(tab, ".about h2") == "The stone cross"
}

test "a stake sleeps while its piece is on the cart, and wakes unless its plot was staked" {
  tab = open_game(plan: seed_plan())
  load(tab, "The stone cross", "6 Low Street")
  expect stakes(tab) == [seed_stakes[0], seed_stakes[2]]
  tab.click("Unload the stone cross")
  expect stakes(tab) == seed_stakes

  load(tab, "The stone cross", "6 Low Street")
  flip_switch(tab)
  load(tab, "The big drum", "2 High Street")
  tab.click("Unload the stone cross")
  expect stakes(tab)
    == [seed_stakes[0], "2 High Street, staked for the big drum in December", seed_stakes[2]]
}

test "the plan lasts through a reload, and through beginning again on another course" {
  tab = open_game(plan: plan_of([(:crib, 0, 1), (:cross, 1, 0)]))
  flip_switch(tab)
  load(tab, "The Rangels", "2 Pine Lane")
  tab.reload()
  expect not tab.is_checked(role(:switch, "Plan"))
  tab.click("Begin again")
  tab.click("East, by the bees and the pear tree")
  tab.click("Back to March")
  flip_switch(tab)
  load(tab, "The bench", "6 Low Street")
  expect stakes(tab) == seed_stakes + ["6 Low Street, staked for the bench in July, which fails"]
}

test "two tabs share one plan, and can't stake one plot twice between them" {
  tab = open_game()
  other = open_tab("/")
  for each in [tab, other] { flip_switch(each) }
  other.click("The bell")
  load(tab, "The corn crib", "1 High Street")
  click_plot(other, "1 High Street")
  load(other, "The stone cross", "2 High Street")
  expect stakes(tab) == seed_stakes[..2] and stakes(other) == seed_stakes[..2]
}

test "a tab that has fallen behind the plan or the game only catches up" {
  tab = open_game()
  flip_switch(tab)
  tab.store(:local, "plan", json.encode(seed_plan()), is_heard: false)
  load(tab, "The bell", "1 High Street")
  expect stakes(tab) == seed_stakes

  tab.store(:local, "logbook", json.encode(play([[(:cross, 1)]])), is_heard: false)
  tab.click("6 Low Street")
  expect text(tab, ".date") == "April 1943 · cart 2 of 10"
  expect tab.stored(:local, "plan") == json.encode(seed_plan())
}

test "a damaged plan is reported and set aside, and the game goes on" {
  tab = open_game(book: play([[(:bell, 0)]]))
  notice = "Your saved plan couldn't be read, so there are no stakes."
  expect not tab.is_visible(notice)
  damaged = `{"stakes":[{"piece":"drum","plot":1,"month":12}]}`
  tab.store(:local, "plan", damaged)
  tab.reload()
  expect tab.is_visible(notice) and text(tab, ".date") == "April 1943 · cart 2 of 10"
  flip_switch(tab)
  load(tab, "The big drum", "2 High Street")
  expect stakes(tab).size == 1 and tab.stored(:local, "plan.unread") == damaged
}

test "with no room to save, planning goes on and loses no move" {
  tab = open_game()
  tab.set_storage_full(true)
  load(tab, "The big drum", "6 Low Street")
  flip_switch(tab)
  load(tab, "The corn crib", "1 High Street")
  load(tab, "The stone cross", "2 High Street")
  expect stakes(tab) == seed_stakes[..2] and tab.is_visible("Unload the big drum")
}

test "loading as planned is offered just while one of this month's stakes would go" {
  tab = open_game(plan: seed_plan())
  load(tab, "The bell", "6 Low Street")
  expect tab.is_disabled("Load as planned")
  tab.click("Unload the bell")
  load(tab, "The big drum", "6 Low Street")
  tab.click("Load as planned")
  expect tab.is_visible("6 Low Street: the big drum")
  expect tab.is_visible("2 High Street: the stone cross") and tab.is_disabled("Load as planned")
}

test "a stake that missed its month stays behind, and goes again when the month is taken back" {
  tab = open_game(book: play([[]]), plan: seed_plan())
  tab.click(role(:tab, "Plan"))
  tab.click("Load as planned")
  expect tab.count(css(".load")) == 1 and tab.is_visible("Unload the corn crib")
  expect text(tab, ".cost") == "The lava will bury the stone cross. Seed Blessing will lapse."
  tab.click("Take back a month")
  tab.click("Yes")
  expect stakes(tab) == seed_stakes
  expect text(tab, ".verdict") == "By this plan: 1 kept, 0 merged, 11 lapsed."
}

test "ten months of loading as planned end just as the tally said all along" {
  set_time_limit(120s)
  tab = open_game(plan: best_plan())
  tab.click(role(:tab, "Plan"))
  for _ in 0..10 {
    for button in ["Load as planned", "Send the cart"] {
      expect text(tab, ".verdict") == "By this plan: 8 kept, 4 merged, 0 lapsed."
      tab.click(button)
    }
  }

  expect tab.stored(:local, "logbook") == json.encode(best_game(:plaza))
  expect text(tab, ".tally")
    == "That's 12 things moved, 2 left standing and 3 buried, with 8 customs kept, 4 merged and 0 lapsed."
}

test "a tab that has fallen behind loads nothing as planned, and catches up" {
  tab = open_game(plan: seed_plan())
  tab.store(:local, "plan", json.encode(plan_of([(:drum, 0, 0), (:crib, 1, 1)])), is_heard: false)
  tab.click("Load as planned")
  expect tab.count(css(".load")) == 0 and stakes(tab).size == 2

  tab.store(:local, "logbook", json.encode(play([[]])), is_heard: false)
  tab.click("Load as planned")
  expect tab.count(css(".load")) == 0 and text(tab, ".date") == "April 1943 · cart 2 of 10"
}

test "a stake is set, given a month and loaded by keyboard" {
  tab = open_game()
  tab.press_in(role(:switch, "Plan"), "space")
  for target in ["The bell", "1 High Street", "March, which suits", "Load as planned"] {
    tab.press_in(target, "enter")
  }

  tab.press("tab")
  expect tab.is_visible("1 High Street: the bell") and tab.is_focused("Send the cart")
}

test "with or without a plan, the page says the same of all that's real" {
  set_time_limit(120s)
  months = each(0, 5, 10)
  var said = List<Text>()
  for plan in [Plan(), best_plan()] {
    tab = open_game(book: play([[(:drum, 2)]], months: months), plan: plan)
    tab.click("Don Fausto")
    said.push(text(tab, ".outlook, .whereabouts, .advice, .reluctance, .customs, .tally"))
    tab.close()
  }

  expect said[0] == said[1] and said[0].contains("Pear Quarrel")
}

test "the page survives random clicking while it's planning" {
  set_time_limit(120s)
  tab = open_game(book: play([[(:bell, 0)]]), plan: best_plan())
  flip_switch(tab)
  tab.run_random_steps(40)
}
