import json
import test_tabs { BrowserTab, css, role }
import ../player { flip_switch, load, open_game, stakes, text }
import ../rules/games { best_plan, play, seed_plan, with_loads }
import ../rules/logbook { Logbook }
import ../rules/plan { Plan }

with test_tabs

fn open_sheet(book: Logbook = Logbook {}, plan: Plan? = none) -> BrowserTab {
  tab = open_game(book: book, plan: plan)
  tab.click(role(:tab, "Plan"))
  tab
}

fn first_ending(tab: BrowserTab) -> Text { text(tab, ".endings li:first-child :is(h4, span, p)") }

test "the forecast follows each change at once, and the list of customs doesn't" {
  set_time_limit(120s)
  tab = open_game()
  flip_switch(tab)
  expect text(tab, ".plan-tally") == "By this plan: 0 kept, 0 merged, 12 lapsed."
  expect tab.is_disabled("Clear the plan")
  load(tab, "The corn crib", "1 High Street")
  load(tab, "The stone cross", "2 High Street")
  load(tab, "The Rangels", "2 Pine Lane")
  expect text(tab, ".verdict") == "By this plan: 1 kept, 0 merged, 11 lapsed."
  expect first_ending(tab) == "Seed Blessing | kept"

  tab.click("June")
  expect text(tab, ".failing, .failed")
    == "1 stake fails. | The Rangels, 2 Pine Lane. The lava gets there first."
  expect first_ending(tab) == "Seed Blessing | lapsed | The Rangels had to walk to the river huts."
  tab.click("May, which suits")
  tab.click("Customs")
  expect text(tab, ".customs li:first-child :is(h3, .badge)")
    == "Seed Blessing | in the old village"
}

test "each month lists its stakes in turn, the weight that's carried, and what's lost" {
  var plan = seed_plan()
  plan.set_month(:cross, 1)
  tab = open_sheet(plan: plan)
  expect tab.texts(css(".month :is(h3, .carried, .turn, p)"))[..11] == [
    "March",
    "carries 0 of 4",
    "April",
    "carries 3 of 4",
    "The corn crib, 1 High Street.",
    "The stone cross, 2 High Street. The cart will be too full.",
    "The stone cross would be buried.",
    "May",
    "carries 2 of 4",
    "The Rangels, 2 Pine Lane.",
    "The grindstone would be buried.",
  ]
  expect tab.texts(css(".losses"))[3]
    == "The Ortegas would walk. The pear tree and the bench would be buried."
  expect first_ending(tab) == "Seed Blessing | lapsed | The stone cross went under the lava."
}

test "what's on the cart counts toward this month, in place of its stake" {
  book = with_loads(play([]), [(:cross, 31)])
  tab = open_sheet(book: book, plan: seed_plan())
  expect text(tab, ".month:first-of-type :is(.carried, .turn, p)")
    == "carries 2 of 4 | Already on the cart: the stone cross."
  expect first_ending(tab)
    == "Seed Blessing | lapsed | The corn crib and the stone cross were set down too far apart."
}

test "a month that has passed is listed just for its stakes, which lead to their cards" {
  tab = open_sheet(book: play([[(:bell, 9)]]), plan: seed_plan())
  expect text(tab, ".month:first-of-type :is(h3, .carried, .turn, p)")
    == "March | The stone cross, 2 High Street. Its month has passed."
  tab.press_in(css(".failed"), "enter")
  expect tab.is_focused(css("#card")) and text(tab, ".about h2") == "The stone cross"
  tab.click("Remove the stake")
  expect text(tab, ".month:first-of-type h3") == "April"
}

test "the best plan has no failure and no walk, and names all that it gives up" {
  tab = open_sheet(plan: best_plan())
  expect text(tab, ".verdict") == "By this plan: 8 kept, 4 merged, 0 lapsed."
  expect tab.count(css(".turn")) == 20 and tab.count(css(".failed")) == 0
  expect tab.texts(css(".losses")) == [
    "The corn crib and the stone cross would be buried.",
    "The bench would be buried.",
    "The loom and the dye vat would be left standing.",
  ]
  expect first_ending(tab) == "Seed Blessing | merged | It lives on in Honeyed Seed."
}

test "clearing the plan asks first, and takes the sleeping stakes too" {
  tab = open_sheet(plan: seed_plan())
  load(tab, "The stone cross", "6 Low Street")
  tab.click("Clear the plan")
  tab.click("No")
  expect stakes(tab).size == 2
  tab.click("Clear the plan")
  tab.click("Yes")
  tab.click("Unload the stone cross")
  expect stakes(tab).is_empty()
}

test "a yes about one plan doesn't clear another, which a second tab has made since" {
  tab = open_sheet(plan: seed_plan())
  tab.click("Clear the plan")
  tab.store(:local, "plan", json.encode(best_plan()))
  tab.click("Yes")
  expect tab.count(css(".turn")) == 20
}

test "after the last cart the plan is out of sight, until that month is taken back" {
  tab = open_game(book: play([], months: 9), plan: best_plan())
  flip_switch(tab)
  planned = css("[role=switch], .planning, .verdict, [aria-label*=staked]")
  expect tab.count(planned) > 3
  tab.click("Send the cart")
  tab.click("Send it empty")
  expect tab.count(planned) == 0 and text(tab, "[role=tab]") == "Customs | Chronicle | Ledger"
  expect tab.count(css(".customs li")) == 12
  tab.click("Take back a month")
  expect tab.count(planned) > 3
}
