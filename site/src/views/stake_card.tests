import test_tabs { css, open_tab }
import ../player { flip_switch, load, open_game, stakes, text }
import ../rules/games { play, seed_plan, with_loads }

with test_tabs

test "the opening card mentions the plan, and the card says when a choice won't load" {
  tab = open_tab("/")
  expect tab.is_visible("Turn on Plan to pencil in the whole move first, and see how it ends.")
  flip_switch(tab)
  expect text(tab, ".advice").starts_with("You're planning.")
  tab.click("The oven")
  expect text(tab, ".advice") == "Now choose a plot to stake. A ★ marks any that helps a custom."
  expect text(tab, ".reluctance")
    .starts_with("The Ortegas won't part with the oven yet. The lava is")
}

test "the first stake leaves its piece picked, and the card gives its month" {
  tab = open_game()
  flip_switch(tab)
  expect text(tab, ".notice") == "Staking, not loading"
  expect text(tab, ".blank") == "There are no stakes. With Plan on, choose a piece and then a plot."
  load(tab, "The bell", "1 High Street")
  expect tab.attribute("The bell", "aria-pressed") == "true"
  expect text(tab, ".staked") == "Staked at 1 High Street for June."
  expect text(tab, ".advice") == "Choose another plot to move the stake."
}

test "the card marks the months that suit, and gives a stake any month" {
  tab = open_game(plan: seed_plan())
  tab.click("The Rangels")
  expect text(tab, ".stake p") == "Staked at 2 Pine Lane for May. It would go."
  expect text(tab, ".suits") == "Mar ✓ | May ✓" and tab.count(css(".choices button")) == 10
  tab.click("June")
  expect text(tab, ".stake p") == "Staked at 2 Pine Lane for June. The lava gets there first."
  expect text(tab, ".choices [aria-pressed=true]") == "Jun"

  tab.click("The stone cross")
  tab.click("April")
  expect text(tab, ".stake .failure") == "The cart will be too full."
  tab.click("The corn crib")
  tab.click("March, which suits")
  tab.click("The stone cross")
  expect text(tab, ".stake p") == "Staked at 2 High Street for April. It would go."
}

test "a stake that no month suits names the owner who won't have agreed" {
  tab = open_game()
  flip_switch(tab)
  load(tab, "Don Fausto", "4 Middle Street")
  expect text(tab, ".stake p")
    == "Staked at 4 Middle Street for August. Don Fausto won't have agreed."
  expect tab.is_visible("No month suits.") and tab.count(css(".suits")) == 0
}

test "a stake whose month has passed can be given one that's left, or be removed" {
  tab = open_game(book: play([[]]), plan: seed_plan())
  tab.click("The stone cross")
  expect text(tab, ".stake .failure") == "Its month has passed."
  expect text(tab, ".choices button") == "Apr | May | Jun | Jul | Aug | Sep | Oct | Nov | Dec"
  tab.click("Remove the stake")
  expect tab.count(css(".stake")) == 0 and stakes(tab).size == 2
}

test "a stake whose plot is taken says so, and a sleeping one isn't on its card" {
  book = with_loads(play([]), [(:drum, 1), (:crib, 9)])
  tab = open_game(book: book, plan: seed_plan())
  tab.click("The corn crib")
  expect tab.count(css(".stake")) == 0
  tab.click("Unload the corn crib")
  expect tab.count(css(".stake")) == 1
  tab.click("The stone cross")
  expect text(tab, ".stake .failure") == "Its plot is taken."
}
