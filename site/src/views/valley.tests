import test_tabs { BrowserTab, css, wait }
import ../player { flip_switch, load, open_game }
import ../rules/games { plan_of, play, seed_plan, with_loads }
import ../screen { color, rgb }

with test_tabs

// These look at a point on the drawing of a piece that stands at x, y.
fn has_bell(tab: BrowserTab, x: Int, y: Int) -> Bool { rgb(tab, x - 2, y - 14) == 0xd9a334 }

fn has_hut(tab: BrowserTab, x: Int, y: Int) -> Bool { rgb(tab, x - 9, y - 14) == 0xc9ad68 }

// Both the crust and its glowing cracks have less blue than any ground has.
fn has_lava(tab: BrowserTab, x: Int, y: Int) -> Bool { color(tab, x, y).b < 75 }

test "the bell is drawn where its fate has put it, and nowhere else" {
  tab = open_game(book: play([], months: 3))
  expect has_bell(tab, 270, 492) and not has_bell(tab, 799, 265)
  load(tab, "The bell", "1 High Street")
  tab.click("Send the cart")
  expect has_bell(tab, 799, 265) and not has_bell(tab, 270, 492)

  tab.click("Take back a month")
  tab.click("Unload the bell")
  tab.click("Send the cart")
  tab.click("Send it empty")
  expect not has_bell(tab, 799, 265) and not has_bell(tab, 270, 492)
}

test "the map warns of the lava, which then comes, and the family walks to its hut" {
  tab = open_game(book: play([], months: 2))
  (red, amber) = (0xd0281a, 0xffc24a)
  expect rgb(tab, 226 + 36, 420 - 20) == red and rgb(tab, 270 + 36, 492 - 20) == amber
  expect not has_lava(tab, 180, 420) and not has_hut(tab, 750, 716)
  load(tab, "The bell", "1 High Street")
  tab.click("Send the cart")
  expect has_lava(tab, 180, 420) and has_hut(tab, 750, 716)
}

test "the ground is tinted in the month that the lava will take it, and not before" {
  tab = open_game(book: play([], months: 3))
  threatened = color(tab, 50, 462)
  tab.click("Take back a month")
  safe = color(tab, 50, 462)
  expect threatened.r - threatened.g > safe.r - safe.g + 25
}

test "a family's ring is drawn as wide as its example has made it" {
  tab = open_game(book: play([[(:rangels, 0)]]))
  expect color(tab, 180 + 130, 493).g > 150
  tab.click("The Ortegas")
  expect color(tab, 180 + 130, 493).g < 100
}

const pencil = 0x24508f
const red_pencil = 0xc01f12

// This looks at a corner of the month's label, on the plot at x, y.
fn label_color(tab: BrowserTab, x: Int, y: Int) -> Int { rgb(tab, x + 35, y - 30) }

test "a stake is drawn in pencil with its month, in red if it fails, and not while it sleeps" {
  tab = open_game(plan: plan_of([(:bell, 0, 0), (:oven, 2, 0)]))
  expect label_color(tab, 799, 265) == pencil and label_color(tab, 955, 265) == red_pencil
  expect has_bell(tab, 270, 492) and color(tab, 799 - 2, 265 - 8).b > 180
  load(tab, "The bell", "6 Low Street")
  expect label_color(tab, 799, 265) != pencil and color(tab, 799 - 2, 265 - 8).b < 180
}

test "while planning, the stake of the piece that's picked is ringed" {
  tab = open_game(plan: plan_of([(:bell, 0, 0), (:oven, 2, 0)]))
  flip_switch(tab)
  tab.click("The bell")
  expect color(tab, 799 - 38, 265).g < 120 and color(tab, 955 - 38, 265).g > 150
}

test "the weights of the pieces at home are shown only while planning" {
  tab = open_game()
  load(tab, "The big drum", "6 Low Street")
  expect rgb(tab, 270 + 23, 492 + 13) != pencil
  expect tab.attribute("The bell", "aria-description") is none
  flip_switch(tab)
  expect rgb(tab, 270 + 23, 492 + 13) == pencil and rgb(tab, 228 + 23, 708 + 13) != pencil
  expect tab.attribute("The bell", "aria-description") == "Weight 4. No stake"
}

// This looks at the edge of the question mark's badge, for the piece at x, y.
fn has_query(tab: BrowserTab, x: Int, y: Int) -> Bool { rgb(tab, x - 37, y + 5) == 0x9c1fb0 }

test "while planning, each piece at home that has no stake is marked" {
  set_time_limit(120s)
  tab = open_game(plan: seed_plan())
  unstaked = css(".target[aria-description$='No stake']")
  flip_switch(tab)
  expect tab.count(unstaked) == 22 and has_query(tab, 402, 414) and not has_query(tab, 266, 350)
  expect tab.attribute("The corn crib", "aria-description") == "Weight 3"
  tab.click("The corn crib")
  tab.click("Remove the stake")
  expect tab.count(unstaked) == 23
  expect tab.attribute("The corn crib", "aria-description") == "Weight 3. No stake"
  flip_switch(tab)
  expect tab.count(unstaked) == 0 and not has_query(tab, 402, 414)
}

test "a piece that's loaded or settled isn't marked as having no stake, nor one whose stake fails" {
  book = with_loads(play([[(:drum, 9)]]), [(:hives, 10)])
  tab = open_game(book: book, plan: seed_plan())
  flip_switch(tab)
  expect tab.count(css(".target[aria-description$='No stake']")) == 20
  expect not has_query(tab, 402, 414)
}

test "the cart takes a while to cross" {
  set_time_limit(120s)
  tab = open_game(is_still: false)
  load(tab, "The bell", "1 High Street")
  tab.click("Send the cart")
  expect not has_bell(tab, 799, 265)
  wait(5s)
  expect has_bell(tab, 799, 265)
}

test "a crossing ends at once if the player picks something, or takes the month back" {
  set_time_limit(120s)
  tab = open_game(is_still: false)
  load(tab, "The bell", "1 High Street")
  tab.click("Send the cart")
  tab.click("Take back a month")
  tab.click("Unload the bell")
  expect has_bell(tab, 270, 492) and rgb(tab, 226 + 36, 420 - 20) == 0xffc24a
  load(tab, "The bell", "1 High Street")
  tab.click("Send the cart")
  tab.click("The big drum")
  expect has_bell(tab, 799, 265)
}
