import test_tabs { BrowserTab, css, role, wait }
import ../player { open_game, stakes }
import ../rules/games { play, seed_plan }
import ../screen { aim, fills_frame, is_in_view }

with test_tabs

test "the page fits a phone" {
  tab = open_game()
  tab.resize(360, 740)
  tab.click("The Tapia sisters")
  expect not tab.overflows_horizontally(css("html"))
}

test "a phone is shown the bank that it needs next" {
  tab = open_game(is_phone: true)
  expect tab.bounding_box("The bell").width > 40.0
  tab.tap("The bell")
  tab.tap("6 Low Street")
  tab.tap("The oven")
  expect tab.is_visible("Unload the bell") and tab.texts(css(".about h2")) == ["The oven"]
}

test "a phone is shown the plots for a trade, even for a piece that was just staked or won't go" {
  set_time_limit(120s)
  tab = open_game(is_phone: true, plan: seed_plan())
  tab.tap(role(:switch, "Plan"))
  tab.tap("The oven")
  tab.tap("6 Low Street")
  if each(true, false) { tab.tap(role(:switch, "Plan")) }
  crib = "1 High Street, staked for the corn crib in April"
  expect not is_in_view(tab, crib)
  tab.tap("Trade plots")
  expect is_in_view(tab, crib) and tab.bounding_box(crib).y > 0.0
  expect not tab.overflows_horizontally(css("html"))
  tab.tap(crib)
  expect stakes(tab).has("6 Low Street, staked for the corn crib in April")
}

test "a phone stays on the plots when the trade of a piece that was just staked is called off" {
  tab = open_game(is_phone: true, size: (390, 664))
  tab.tap(role(:switch, "Plan"))
  for (target, shows_plots) in [
    ("The bell", true),
    ("1 High Street", false),
    ("Trade plots", true),
    ("Trade plots", true),
  ] {
    tab.tap(target)
    expect is_in_view(tab, "2 High Street") == shows_plots
    expect is_in_view(tab, "The bell") == not shows_plots
  }

  expect tab.attribute("Trade plots", "aria-pressed") == "false"
}

test "a phone that's planning is shown the plots for any piece, and then the old village again" {
  tab = open_game(is_phone: true)
  tab.tap(role(:switch, "Plan"))
  for address in ["1 High Street", "6 Low Street"] {
    expect is_in_view(tab, "The oven") and not is_in_view(tab, address)
    tab.tap("The oven")
    aim(tab, address)
    tab.tap(address)
  }

  tab.tap("March")
  expect stakes(tab) == ["6 Low Street, staked for the oven in March, which fails"]
  tab.resize(320, 568)
  expect not tab.overflows_horizontally(css("html"))
  expect not tab.bounding_box(css(".mode")).overlaps(tab.bounding_box("Zoom in"))
}

fn turn(tab: BrowserTab, size: (Int, Int)) {
  tab.resize(size.0, size.1)
  wait(300ms)
}

// Where the map is in its frame, and how wide, to the pixel.
fn framing(tab: BrowserTab) -> List<F64> {
  (map, frame) = (tab.bounding_box(css("#land")), tab.bounding_box(css(".frame")))
  [map.x - frame.x, map.y - frame.y, map.width].map(it => it.round())
}

test "a phone that's turned on its side shows the whole valley, and then the plots again" {
  tab = open_game(is_phone: true, size: (390, 664))
  tab.tap("The bell")
  upright = framing(tab)
  turn(tab, (750, 342))
  expect tab.texts(css(".about h2")) == ["The bell"]
  expect framing(tab) == [0.0, 0.0, tab.bounding_box(css(".frame")).width.round()]

  top = tab.bounding_box(css(".frame")).y
  tab.finger_down(css(".frame"), 400.0, 200.0)
  tab.finger_move(css(".frame"), 400.0, 50.0)
  tab.finger_up()
  expect tab.bounding_box(css(".frame")).y < top - 50.0

  turn(tab, (390, 664))
  expect framing(tab) == upright and is_in_view(tab, "1 High Street")
}

test "a phone or a tablet that's turned either way has the view of one that was opened so" {
  set_time_limit(120s)
  (width, height) = each((390, 664), (750, 342), (320, 568), (568, 320), (1024, 768))
  (months, piece) = each<(Int, Text)>((0, "The bell"), (0, "The oven"), (10, "The big drum"))
  tab = open_game(book: play([], months: months), is_phone: true, size: (width, height))
  tab.tap(piece)
  tab.tap("Zoom in")
  turn(tab, (height, width))
  turned = framing(tab)
  expect tab.texts(css(".about h2")) == [piece]
  tab.reload()
  tab.tap(piece)
  expect framing(tab) == turned
}

test "the player's zoom lasts when a desktop window is resized, or a phone hides its address bar" {
  set_time_limit(120s)
  (is_phone, sizes) = each<(Bool, List<(Int, Int)>)>(
    (false, [(1280, 800), (700, 900), (390, 664), (750, 342)]),
    (true, [(390, 664), (390, 750)]),
  )
  tab = open_game(is_phone: is_phone, size: sizes[0])
  for _ in 0..2 { tab.click("Zoom in") }
  for size in sizes {
    turn(tab, size)
    expect tab.is_disabled("Zoom in") and fills_frame(tab)
  }
}
