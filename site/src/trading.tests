import json
import test_tabs { BrowserTab, css, open_tab, role, wait }
import ./player {
  click_plot, flip_switch, labels, load, open_game, plot_at, seed_stakes, stakes, text,
}
import ./rules/games { plan_of, play, seed_plan, with_loads }
import ./rules/logbook { Logbook }
import ./rules/pieces { Piece }
import ./screen { Pixel, aim, aim_and_tap, middle, rgb }

with test_tabs

const stake_and_load = "A stake can't trade plots with what's on the cart."

fn open_seed_plan(book: Logbook = Logbook {}) -> BrowserTab {
  tab = open_game(book: book, plan: seed_plan())
  flip_switch(tab)
  tab
}

fn begin(tab: BrowserTab, piece: Str) {
  tab.click(piece)
  tab.click("Trade plots")
}

fn trade_with(tab: BrowserTab, piece: Str, address: Str) {
  begin(tab, piece)
  click_plot(tab, address)
}

fn is_choosing(tab: BrowserTab) -> Bool { text(tab, ".advice").starts_with("You're trading plots") }

fn saves(tab: BrowserTab) -> (Text?, Text?) {
  (tab.stored(:local, "logbook"), tab.stored(:local, "plan"))
}

fn messages(tab: BrowserTab) -> List<Text> {
  tab.texts(css(".toast")).map(toast => toast.replace(" ×", ""))
}

test "two stakes trade plots, the first stays picked, and a reload shows the same" {
  tab = open_seed_plan()
  begin(tab, "The corn crib")
  expect is_choosing(tab) and tab.attribute("Trade plots", "aria-pressed") == "true"
  click_plot(tab, "2 Pine Lane")
  expect text(tab, ".staked") == "Staked at 2 Pine Lane for April." and not is_choosing(tab)
  expect text(tab, ".plan-tally") == "By this plan: 1 kept, 0 merged, 11 lapsed."
  tab.reload()
  expect stakes(tab) == [
    "1 High Street, staked for the Rangels in May",
    seed_stakes[1],
    "2 Pine Lane, staked for the corn crib in April",
  ]
  expect tab.stored(:local, "logbook") == json.encode(play([]))
}

test "the forecast follows a trade, and trading again puts everything back" {
  set_time_limit(120s)
  tab = open_seed_plan()
  load(tab, "The big drum", "6 Low Street")
  before = saves(tab)
  tab.click("Trade plots")
  click_plot(tab, "2 High Street")
  expect text(tab, ".plan-tally") == "By this plan: 0 kept, 0 merged, 12 lapsed."
  expect text(tab, ".endings li:first-child p")
    == "The corn crib and the stone cross were set down too far apart."
  trade_with(tab, "The stone cross", "2 High Street")
  expect stakes(tab) == seed_stakes + ["6 Low Street, staked for the big drum in December"]
  expect text(tab, ".plan-tally") == "By this plan: 1 kept, 0 merged, 11 lapsed."
  expect saves(tab) == before
}

test "a stake keeps its turn through a trade, so the same one fails" {
  tab = open_seed_plan()
  tab.click("The stone cross")
  tab.click("April")
  trade_with(tab, "The corn crib", "2 High Street")
  expect text(tab, ".stake p") == "Staked at 2 High Street for April. It would go."
  tab.click("The stone cross")
  expect text(tab, ".stake p") == "Staked at 1 High Street for April. The cart will be too full."
}

test "two loads trade on a full cart, the bar follows, and they arrive so" {
  set_time_limit(120s)
  may = play([[(:cross, 1)], [(:crib, 0)]])
  tab = open_game(book: with_loads(may, [(:rangels, 31), (:grindstone, 6), (:drum, 26)]))
  expect text(tab, ".weight, .cost")
    == "The cart holds 4 of 4 | Seed Blessing and First Tortilla will lapse."
  trade_with(tab, "The Rangels", "2 Pine Lane")
  expect text(tab, ".whereabouts") == "On the cart, bound for 2 Pine Lane."
  expect text(tab, ".weight, .gain, .cost")
    == "The cart holds 4 of 4 | This will save Seed Blessing. | First Tortilla will lapse."
  tab.reload()
  tab.click("Send the cart")
  for label in [
    "2 Pine Lane: the Rangels",
    "6 Low Street: the grindstone",
    "1 Low Street: the big drum",
  ] {
    expect tab.is_visible(label)
  }

  expect text(tab, ".customs li:first-child :is(h3, .badge)") == "Seed Blessing | kept"
  expect tab.stored(:local, "plan") is none
}

test "two loads that have traded go back to their stakes' plots when they're loaded as planned" {
  set_time_limit(120s)
  tab = open_game()
  flip_switch(tab)
  for (piece, address) in [("The stone cross", "2 High Street"), ("The Rangels", "2 Pine Lane")] {
    load(tab, piece, address)
    tab.click("March, which suits")
  }

  flip_switch(tab)
  tab.click("Load as planned")
  trade_with(tab, "The stone cross", "2 Pine Lane")
  expect tab.is_visible("2 Pine Lane: the stone cross")
    and tab.is_visible("2 High Street: the Rangels")
  for button in ["Unload the stone cross", "Unload the Rangels", "Load as planned"] {
    tab.click(button)
  }

  expect tab.is_visible("2 High Street: the stone cross")
    and tab.is_visible("2 Pine Lane: the Rangels")
}

test "only a piece that's bound for a plot has the button" {
  tab = open_seed_plan(book: with_loads(play([[(:cross, 9)]]), [(:drum, 10)]))
  for (piece, buttons) in [
    ("The bell", 0),
    ("The corn crib", 1),
    ("5 Pine Lane: the stone cross", 0),
    ("The big drum", 1),
  ] {
    tab.click(piece)
    expect tab.count(role(:button, "Trade plots")) == buttons
  }
}

test "a trade that can't be made says why, changes nothing, and can still be made elsewhere" {
  set_time_limit(120s)
  book = with_loads(play([[(:cross, 9)]]), [(:drum, 1), (:hives, 6), (:grindstone, 31)])
  tab = open_game(book: book, plan: seed_plan())
  before = saves(tab)
  for (piece, address, message) in [
    ("The big drum", "5 Pine Lane", "It's too late to move the stone cross."),
    ("The Rangels", "6 Low Street", stake_and_load),
    ("The corn crib", "2 High Street", stake_and_load),
  ] {
    trade_with(tab, piece, address)
    expect tab.has_text(css(".toasts"), message) and is_choosing(tab) and saves(tab) == before
  }

  click_plot(tab, "2 Pine Lane")
  expect text(tab, ".staked") == "Staked at 2 Pine Lane for April."
}

test "while planning, what's on the cart doesn't trade, from either card" {
  tab = open_seed_plan(book: with_loads(play([]), [(:drum, 31), (:hives, 30)]))
  before = saves(tab)
  (piece, address, message) = each<(Text, Text, Text)>(
    ("The corn crib", "6 Low Street", stake_and_load),
    ("The big drum", "5 Low Street", "Turn Plan off first."),
  )
  trade_with(tab, piece, address)
  expect tab.has_text(css(".toasts"), message) and saves(tab) == before
}

test "the button, the piece's own plot or an empty one calls a trade off, and does no more" {
  set_time_limit(120s)
  tab = open_game(plan: seed_plan())
  if each(true, false) { flip_switch(tab) }
  before = saves(tab)
  tab.click("The corn crib")
  for target in ["Trade plots", seed_stakes[0], "6 Low Street"] {
    tab.click("Trade plots")
    expect is_choosing(tab)
    tab.click(target)
    expect not is_choosing(tab)
      and text(tab, ".about h2") == "The corn crib"
      and saves(tab) == before
  }
}

test "a stake's own plot calls its trade off without a word, even if a load is bound there" {
  tab = open_game()
  flip_switch(tab)
  load(tab, "The stone cross", "2 High Street")
  load(tab, "The corn crib", "1 High Street")
  flip_switch(tab)
  tab.click("The big drum")
  click_plot(tab, "2 High Street")
  expect tab.is_visible("Unload the big drum") and stakes(tab).size == 2
  before = saves(tab)
  begin(tab, "The stone cross")
  expect is_choosing(tab)
  click_plot(tab, "2 High Street")
  expect not is_choosing(tab) and messages(tab).is_empty() and saves(tab) == before
}

test "Escape calls a trade off and puts the piece down, and then a plot picks as before" {
  tab = open_seed_plan()
  begin(tab, "The corn crib")
  tab.press("escape")
  expect tab.count(css(".about h2")) == 0
  click_plot(tab, "2 Pine Lane")
  expect text(tab, ".about h2") == "The Rangels" and stakes(tab) == seed_stakes
}

test "any other move calls a trade off, and then does what it always does" {
  set_time_limit(120s)
  (steps, selector, shown) = each<(List<Text>, Text, Text)>(
    (["The Rangels"], ".about h2", "The Rangels"),
    (["The corn crib"], ".about h2", "The corn crib"),
    (["Unload the big drum"], ".weight", "The cart holds 0 of 4"),
    (
      ["Unload the big drum", "Trade plots", "Send the cart", "Cancel"],
      ".weight",
      "The cart holds 0 of 4",
    ),
    (["Load as planned", "The corn crib"], ".weight", "The cart holds 4 of 4"),
    (["May"], ".staked", "Staked at 1 High Street for May."),
    (["Remove the stake"], ".staked", ""),
    (["Take back a month", "No"], ".date", "April 1943 · cart 2 of 10"),
    (["Clear the plan", "No"], ".staked", "Staked at 1 High Street for April."),
    (["Begin again", "Cancel"], ".date", "April 1943 · cart 2 of 10"),
    ([role(:switch, "Plan")], ".notice", ""),
  )
  tab = open_seed_plan(book: with_loads(play([[]]), [(:drum, 31)]))
  begin(tab, "The corn crib")
  expect is_choosing(tab)
  for step in steps { tab.click(step) }
  expect not is_choosing(tab) and text(tab, selector) == shown
}

test "another tab sees a trade, and its own is called off by it" {
  set_time_limit(120s)
  tab = open_game(book: with_loads(play([]), [(:drum, 31), (:hives, 30)]), plan: seed_plan())
  other = open_tab("/")
  begin(other, "The corn crib")
  trade_with(tab, "The stone cross", "2 Pine Lane")
  expect not is_choosing(other) and stakes(other) == stakes(tab) and stakes(tab) != seed_stakes
  other.click("Trade plots")
  trade_with(tab, "The big drum", "5 Low Street")
  expect not is_choosing(other) and other.is_visible("5 Low Street: the big drum")
}

test "a tab that has fallen behind the game or the plan makes no part of a trade" {
  tab = open_game(book: with_loads(play([]), [(:drum, 31)]), plan: seed_plan())
  begin(tab, "The corn crib")
  (key, newer) = each(("logbook", json.encode(play([[(:drum, 31)]]))), ("plan", `{"stakes":[]}`))
  tab.store(:local, key, newer, is_heard: false)
  before = saves(tab)
  click_plot(tab, "2 Pine Lane")
  expect saves(tab) == before and not is_choosing(tab)
  expect stakes(tab).is_empty() == (key == "plan")
  expect text(tab, ".date").starts_with("April") == (key == "logbook")
}

test "two loads don't trade in a tab that has fallen behind the game, which catches up" {
  book = with_loads(play([]), [(:drum, 31), (:hives, 30)])
  tab = open_game(book: book)
  begin(tab, "The big drum")
  book_since = play([[(:drum, 31), (:hives, 30)]])
  tab.store(:local, "logbook", json.encode(book_since), is_heard: false)
  click_plot(tab, "5 Low Street")
  expect saves(tab) == (json.encode(book_since), none) and not is_choosing(tab)
  expect text(tab, ".date").starts_with("April")
}

test "with no room to save, two stakes or two loads still trade, like any other move" {
  tab = open_game(book: with_loads(play([]), [(:drum, 31), (:hives, 9)]), plan: seed_plan())
  tab.set_storage_full(true)
  trade_with(tab, "The big drum", "5 Pine Lane")
  trade_with(tab, "The corn crib", "2 Pine Lane")
  expect tab.is_visible("5 Pine Lane: the big drum")
    and tab.is_visible("6 Low Street: the beehives")
  expect text(tab, ".staked") == "Staked at 2 Pine Lane for April."
}

fn marked(tab: BrowserTab) -> List<Text> {
  labels(tab, ".target[aria-description='Marked for a trade']")
}

// This looks at the right side of the ring round the plot at x, y.
fn is_ringed(tab: BrowserTab, x: Int, y: Int) -> Bool { rgb(tab, x + 35, y - 4) == 0xffd23a }

test "while choosing, the map marks just the plots to trade with, and has no stars" {
  set_time_limit(120s)
  tab = open_seed_plan()
  tab.click("The corn crib")
  expect marked(tab).is_empty() and not is_ringed(tab, 877, 265)
  expect tab.count(css(".target[data-tip]")) > 0
  tab.click("Trade plots")
  expect marked(tab) == seed_stakes[1..] and tab.count(css(".target[data-tip]")) == 0
  expect is_ringed(tab, 877, 265) and is_ringed(tab, 838, 331)
  expect not is_ringed(tab, 799, 265) and not is_ringed(tab, 955, 265)
  tab.click("Trade plots")
  expect marked(tab).is_empty() and not is_ringed(tab, 877, 265)
}

test "a load's plot is marked, a settled piece's isn't, and the card says if there's none" {
  tab = open_game(book: with_loads(play([[(:cross, 9)]]), [(:drum, 31), (:hives, 30)]))
  begin(tab, "The big drum")
  expect marked(tab) == ["5 Low Street: the beehives"]
  tab.click("Unload the beehives")
  tab.click("Trade plots")
  expect marked(tab).is_empty() and text(tab, ".advice").contains("there's none to trade with")
}

test "a stake doesn't trade with a load, from either card, with Plan on or off" {
  set_time_limit(120s)
  (piece, address, is_planning) = each(
    ("The big drum", "2 Pine Lane", false),
    ("The big drum", "2 Pine Lane", true),
    ("The Rangels", "6 Low Street", false),
  )
  may = play([[(:cross, 1)], [(:crib, 0)]])
  tab = open_game(book: with_loads(may, [(:rangels, 6)]), plan: plan_of([(:drum, 31, 9)]))
  if is_planning { flip_switch(tab) }
  before = saves(tab)
  begin(tab, piece)
  offered = marked(tab)
  click_plot(tab, address)
  expect text(tab, ".gain") == "This will save Seed Blessing." and saves(tab) == before
  expect offered.is_empty() and messages(tab) == [stake_and_load] and is_choosing(tab)
  expect tab.is_visible("2 Pine Lane: the Rangels")
  expect stakes(tab) == ["6 Low Street, staked for the big drum in December"]
}

test "a load is refused a stake's plot without a word of a sleeping stake, and trades with a load" {
  tab = open_game(book: with_loads(play([]), [(:cross, 31), (:drum, 1)]), plan: seed_plan())
  begin(tab, "The big drum")
  expect marked(tab) == ["6 Low Street: the stone cross"]
  click_plot(tab, "1 High Street")
  expect messages(tab) == [stake_and_load]
  click_plot(tab, "6 Low Street")
  expect tab.is_visible("6 Low Street: the big drum")
    and tab.is_visible("2 High Street: the stone cross")
  expect tab.stored(:local, "plan") == json.encode(seed_plan())
}

test "another tab's stake, heard of or not, doesn't stop a trade between two loads" {
  tab = open_game(book: with_loads(play([]), [(:cross, 31), (:drum, 1)]))
  begin(tab, "The big drum")
  tab.store(:local, "plan", json.encode(seed_plan()), is_heard: each(false, true))
  click_plot(tab, "6 Low Street")
  expect tab.is_visible("6 Low Street: the big drum")
  expect tab.stored(:local, "plan") == json.encode(seed_plan())
}

test "a double click trades, or calls a trade off, and only a separate click then loads" {
  set_time_limit(120s)
  tab = open_game(plan: seed_plan())
  begin(tab, "The corn crib")
  tab.double_click(seed_stakes[2])
  traded: List<Text> = [
    "1 High Street, staked for the Rangels in May",
    seed_stakes[1],
    "2 Pine Lane, staked for the corn crib in April",
  ]
  expect text(tab, ".weight") == "The cart holds 0 of 4" and stakes(tab) == traded
  tab.click("Trade plots")
  tab.double_click("6 Low Street")
  expect text(tab, ".weight") == "The cart holds 0 of 4" and stakes(tab) == traded
  expect not is_choosing(tab)
  wait(2s)
  tab.click("6 Low Street")
  expect tab.is_visible("6 Low Street: the corn crib")
}

// Presses where a plot is now, once or twice, whatever the first press brings under the pointer.
fn press_plot(tab: BrowserTab, address: Str, times: Int, is_touch: Bool) {
  (frame, at) = (css(".frame"), middle(tab, plot_at(address)))
  if is_touch {
    for i in 0..times {
      aim_and_tap(tab, frame, at: Pixel { ..at, x: at.x + 5.0 * F64(i) })
      wait(150ms)
    }
  } else if times == 2 {
    aim(tab, frame, at: at)
    tab.double_click(frame)
  } else {
    click_plot(tab, address)
  }

  wait(1s)
}

// The oven won't go yet, so a phone's map leaves the plots as soon as its trade is over.
test "while choosing, a double click or tap on any kind of plot does just what a single one does" {
  set_time_limit(120s)
  is_touch = each(false, true)
  (piece, address, is_planning) = each<(Text, Text, Bool)>(
    ("The corn crib", "2 Pine Lane", false),
    ("The corn crib", "2 Pine Lane", true),
    ("The corn crib", "1 High Street", false),
    ("The corn crib", "3 Ox Lane", true),
    ("The corn crib", "6 Low Street", false),
    ("The oven", "2 Pine Lane", false),
    ("The oven", "3 Ox Lane", false),
    ("The big drum", "5 Low Street", false),
    ("The big drum", "3 Ox Lane", false),
    ("The big drum", "5 Pine Lane", false),
  )
  book = with_loads(play([[(:cross, 9)]]), [(:drum, 31), (:hives, 30)])
  plan = plan_of([(:crib, 0, 1), (:rangels, 6, 2), (:oven, 2, 3)])
  tab = open_game(book: book, is_phone: is_touch, plan: plan)
  outcomes = [1, 2].map(times => {
    tab.store(:local, "logbook", json.encode(book))
    tab.store(:local, "plan", json.encode(plan))
    tab.reload()
    if is_planning { flip_switch(tab) }
    tab.press_in(piece, "enter")
    tab.click("Trade plots")
    tab.scroll_by(css(".about"), 0.0, -2000.0)
    press_plot(tab, address, times, is_touch)
    (saves(tab), text(tab, ".about"), messages(tab), tab.bounding_box(css("#land")))
  })

  expect outcomes[1] == outcomes[0]
}

test "after a double tap, a separate tap loads, and a double tap zooms as before" {
  set_time_limit(120s)
  tab = open_game(is_phone: true, plan: seed_plan())
  tab.tap("The corn crib")
  tab.tap("Trade plots")
  press_plot(tab, "6 Low Street", 2, true)
  expect not is_choosing(tab) and text(tab, ".weight") == "The cart holds 0 of 4"
  tab.tap("6 Low Street")
  expect tab.is_visible("6 Low Street: the corn crib")

  wait(1s)
  before = tab.bounding_box(css("#land"))
  for _ in 0..2 { tab.tap("The oven") }
  expect tab.bounding_box(css("#land")).width != before.width
}

test "a trade is begun, called off and made by keyboard" {
  tab = open_seed_plan()
  tab.press_in("The corn crib", "enter")
  tab.focus("Close")
  tab.press("tab")
  for expected in [true, false, true] {
    tab.press("enter")
    expect is_choosing(tab) == expected and tab.is_focused("Trade plots")
  }

  tab.press_in(seed_stakes[2], "enter")
  expect tab.is_focused("2 Pine Lane, staked for the corn crib in April")
}

test "with all 25 pieces staked, any other's plot can be traded with" {
  set_time_limit(120s)
  tab = open_game(plan: plan_of(Piece.all.map(it => (it, Int(it), Int(it) % 10))))
  flip_switch(tab)
  begin(tab, "The Rangels")
  expect marked(tab).size == 24
  click_plot(tab, "4 Ox Lane")
  expect text(tab, ".staked") == "Staked at 4 Ox Lane for March." and stakes(tab).size == 25
}

test "the page survives random clicking from the middle of a trade" {
  set_time_limit(120s)
  tab = open_game(book: with_loads(play([]), [(:drum, 31), (:hives, 1)]), plan: seed_plan())
  begin(tab, "The corn crib")
  tab.run_random_steps(40)
}
