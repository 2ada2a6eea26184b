import test_tabs { css, role }
import ./player { open_game, text }
import ./rules/games { play, seed_plan }

with test_tabs

test "some moves put the picked piece down, and the others leave it picked" {
  set_time_limit(120s)
  (steps, stays_picked) = each<(List<Text>, Bool)>(
    (["Close"], false),
    (["Show every custom"], false),
    (["6 Low Street"], false),
    (["Load as planned"], false),
    (["Send the cart", "Send it empty"], false),
    (["Take back a month"], false),
    (["Begin again", "Back to March"], false),
    (["Send the cart", "Cancel", "Begin again", "Cancel"], true),
    ([role(:switch, "Plan"), "6 Low Street", "May", "Remove the stake"], true),
  )
  tab = open_game(book: play([[]]), plan: seed_plan())
  tab.click("The corn crib")
  for step in steps { tab.click(step) }
  expect text(tab, "#card header h2") == if stays_picked { "The corn crib" } else { "" }
}

test "a piece that was picked before the tour isn't picked after it" {
  tab = open_game(book: play([], months: 10))
  tab.click("The loom")
  expect text(tab, "#card header h2") == "The loom"
  tab.click("Fifty years later")
  tab.click("Leave the tour")
  expect tab.count(css("#card header")) == 0
}
