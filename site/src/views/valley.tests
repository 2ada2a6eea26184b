import test_tabs { BrowserTab, css, role, wait }
import ../player { color, flip_switch, load, open_game, stakes }
import ../rules/games { play }
import ../rules/land
import ../rules/plan { plan_of, seed_plan }

with test_tabs

// These look at a point on the drawing of a piece that stands at x, y.
fn has_bell(tab: BrowserTab, x: Int, y: Int) -> Bool { rgb(tab, x - 2, y - 14) == 0xd9a334 }

fn has_hut(tab: BrowserTab, x: Int, y: Int) -> Bool { rgb(tab, x - 9, y - 14) == 0xc9ad68 }

// Both the crust and its glowing cracks have less blue than any ground has.
fn has_lava(tab: BrowserTab, x: Int, y: Int) -> Bool { color(tab, x, y).b < 75 }

fn rgb(tab: BrowserTab, x: Int, y: Int) -> Int {
  found = color(tab, x, y)
  found.r * 65536 + found.g * 256 + found.b
}

// Unlike a click, this fails if anything lies over that point.
fn point_at_middle(tab: BrowserTab, target: Str) {
  box = tab.bounding_box(target)
  tab.point_at(target, box.width / 2.0, box.height / 2.0)
}

// Whether the middle of a target is inside the map's frame.
fn is_in_view(tab: BrowserTab, target: Str) -> Bool {
  (box, frame) = (tab.bounding_box(target), tab.bounding_box(css(".frame")))
  (x, y) = (box.x + box.width / 2.0 - frame.x, box.y + box.height / 2.0 - frame.y)
  0.0 < x < frame.width and 0.0 < y < frame.height
}

// Each way, the map covers its frame, or else is too small to and is in the middle of it.
fn fills_frame(tab: BrowserTab) -> Bool {
  (map, frame) = (tab.bounding_box(css("#land")), tab.bounding_box(css(".frame")))
  fills(map.x - frame.x, map.width, frame.width)
    and fills(map.y - frame.y, map.height, frame.height)
}

fn fills(start: F64, map: F64, frame: F64) -> Bool {
  gap = max(0.0, frame - map) / 2.0
  start < gap + 1.0 and start + map > frame - gap - 1.0
}

test "the bell is drawn where its fate has put it, and nowhere else" {
  tab = open_game(book: play([], months: 3))
  expect has_bell(tab, 270, 492) and not has_bell(tab, 799, 265)
  load(tab, "The bell", "1 High Street")
  tab.click("Send the cart")
  expect has_bell(tab, 799, 265) and not has_bell(tab, 270, 492)

  tab.click("Take back a month")
  tab.click("Unload the bell")
  tab.click("Send the cart")
  tab.click("Send it empty")
  expect not has_bell(tab, 799, 265) and not has_bell(tab, 270, 492)
}

test "the map warns of the lava, which then comes, and the family walks to its hut" {
  tab = open_game(book: play([], months: 2))
  (red, amber) = (0xd0281a, 0xffc24a)
  expect rgb(tab, 226 + 36, 420 - 20) == red and rgb(tab, 270 + 36, 492 - 20) == amber
  expect not has_lava(tab, 180, 420) and not has_hut(tab, 750, 716)
  load(tab, "The bell", "1 High Street")
  tab.click("Send the cart")
  expect has_lava(tab, 180, 420) and has_hut(tab, 750, 716)
}

test "the ground is tinted in the month that the lava will take it, and not before" {
  tab = open_game(book: play([], months: 3))
  threatened = color(tab, 50, 462)
  tab.click("Take back a month")
  safe = color(tab, 50, 462)
  expect threatened.r - threatened.g > safe.r - safe.g + 25
}

test "a family's ring is drawn as wide as its example has made it" {
  tab = open_game(book: play([[(:rangels, 0)]]))
  expect color(tab, 180 + 130, 493).g > 150
  tab.click("The Ortegas")
  expect color(tab, 180 + 130, 493).g < 100
}

const pencil = 0x24508f
const red_pencil = 0xc01f12

// This looks at a corner of the month's label, on the plot at x, y.
fn label_color(tab: BrowserTab, x: Int, y: Int) -> Int { rgb(tab, x + 35, y - 30) }

test "a stake is drawn in pencil with its month, in red if it fails, and not while it sleeps" {
  tab = open_game(plan: plan_of([(:bell, 0, 0), (:oven, 2, 0)]))
  expect label_color(tab, 799, 265) == pencil and label_color(tab, 955, 265) == red_pencil
  expect has_bell(tab, 270, 492) and color(tab, 799 - 2, 265 - 8).b > 180
  load(tab, "The bell", "6 Low Street")
  expect label_color(tab, 799, 265) != pencil and color(tab, 799 - 2, 265 - 8).b < 180
}

test "while planning, the stake of the piece that's picked is ringed" {
  tab = open_game(plan: plan_of([(:bell, 0, 0), (:oven, 2, 0)]))
  flip_switch(tab)
  tab.click("The bell")
  expect color(tab, 799 - 38, 265).g < 120 and color(tab, 955 - 38, 265).g > 150
}

test "the weights of the pieces at home are shown only while planning" {
  tab = open_game()
  load(tab, "The big drum", "6 Low Street")
  expect rgb(tab, 270 + 23, 492 + 13) != pencil
  expect tab.attribute("The bell", "aria-description") is none
  flip_switch(tab)
  expect rgb(tab, 270 + 23, 492 + 13) == pencil and rgb(tab, 228 + 23, 708 + 13) != pencil
  expect tab.attribute("The bell", "aria-description") == "Weight 4. No stake"
}

// This looks at the edge of the question mark's badge, for the piece at x, y.
fn has_query(tab: BrowserTab, x: Int, y: Int) -> Bool { rgb(tab, x - 37, y + 5) == 0x9c1fb0 }

test "while planning, each piece at home that has no stake is marked" {
  set_time_limit(120s)
  tab = open_game(plan: seed_plan())
  unstaked = css(".target[aria-description$='No stake']")
  flip_switch(tab)
  expect tab.count(unstaked) == 22 and has_query(tab, 402, 414) and not has_query(tab, 266, 350)
  expect tab.attribute("The corn crib", "aria-description") == "Weight 3"
  tab.click("The corn crib")
  tab.click("Remove the stake")
  expect tab.count(unstaked) == 23
  expect tab.attribute("The corn crib", "aria-description") == "Weight 3. No stake"
  flip_switch(tab)
  expect tab.count(unstaked) == 0 and not has_query(tab, 402, 414)
}

test "a piece that's loaded or settled isn't marked as having no stake, nor one whose stake fails" {
  var book = play([[(:drum, 9)]])
  book.load(:hives, 10)
  tab = open_game(book: book, plan: seed_plan())
  flip_switch(tab)
  expect tab.count(css(".target[aria-description$='No stake']")) == 20
  expect not has_query(tab, 402, 414)
}

test "the cart takes a while to cross" {
  set_time_limit(120s)
  tab = open_game(is_still: false)
  load(tab, "The bell", "1 High Street")
  tab.click("Send the cart")
  expect not has_bell(tab, 799, 265)
  wait(5s)
  expect has_bell(tab, 799, 265)
}

test "a crossing ends at once if the player picks something, or takes the month back" {
  set_time_limit(120s)
  tab = open_game(is_still: false)
  load(tab, "The bell", "1 High Street")
  tab.click("Send the cart")
  tab.click("Take back a month")
  tab.click("Unload the bell")
  expect has_bell(tab, 270, 492) and rgb(tab, 226 + 36, 420 - 20) == 0xffc24a
  load(tab, "The bell", "1 High Street")
  tab.click("Send the cart")
  tab.click("The big drum")
  expect has_bell(tab, 799, 265)
}

test "the plot under a star's tooltip can be chosen" {
  tab = open_game(book: play([[(:bravos, 6)]]))
  tab.click("The big drum")
  tab.hover("1 Pine Lane")
  wait(1s)
  expect tab.bounding_box(role(:tooltip)).overlaps(tab.bounding_box("1 Spring Street"))
  point_at_middle(tab, "1 Spring Street")
  tab.pointer_down()
  tab.pointer_up()
  expect tab.is_visible("1 Spring Street: the big drum")
}

test "no tooltip keeps the pointer from any plot, in a window of any width" {
  set_time_limit(120s)
  tab = open_game(book: play([[(:bravos, 17)]]))
  tab.resize(each(580, 800, 1280), 800)
  tab.click("The big drum")
  plots = land.plots().filter(plot => plot != 17).map(plot => land.address(plot))
  boxes = plots.map(plot => tab.bounding_box(plot))
  var covered = 0
  for star in ["2 Spring Street", "2 Middle Street", "4 Middle Street", "2 Ox Lane", "3 Ox Lane"] {
    tab.hover(star)
    wait(1s)
    tip = tab.bounding_box(role(:tooltip))
    for i, plot in plots {
      if not boxes[i].overlaps(tip) { continue }
      tab.hover(star)
      wait(1s)
      point_at_middle(tab, plot)
      covered += 1
    }
  }

  expect covered >= 5
}

test "in a narrow window, Tab shows the piece that it goes to after another is picked" {
  tab = open_game()
  tab.resize(580, 800)
  tab.reload()
  tab.focus("The bell")
  tab.press("enter")
  tab.press("tab")
  expect tab.is_focused("The wooden saint") and is_in_view(tab, "The wooden saint")
}

test "Tab shows all 25 pieces and 32 plots, and Enter loads one, however the map is zoomed" {
  set_time_limit(120s)
  tab = open_game()
  (width, zooms) = each((580, 0), (1280, 2))
  tab.resize(width, 800)
  tab.reload()
  for _ in 0..zooms { tab.click("Zoom in") }
  tab.focus("The valley")
  for i in 0..25 + 32 {
    tab.press("tab")
    expect is_in_view(tab, css(".target:focus"))
    if i == 0 or i == 56 { tab.press("enter") }
  }

  tab.press("shift+tab")
  expect tab.is_focused("5 Low Street") and is_in_view(tab, "5 Low Street")
  expect tab.is_visible("6 Low Street: the Rangels")
}

test "a cart is loaded and sent by Tab without moving the map, which follows once it's zoomed in" {
  set_time_limit(120s)
  tab = open_game(size: (1366, 768))
  before = tab.bounding_box(css("#land"))
  tab.focus("The valley")
  for target in ["The big drum", "6 Low Street", "Send the cart"] {
    while not tab.is_focused(target) {
      tab.press("tab")
      expect tab.bounding_box(css("#land")) == before
    }

    tab.press("enter")
  }

  expect tab.is_visible("6 Low Street: the big drum") and fills_frame(tab)
  tab.click("Zoom in")
  while not tab.is_focused("6 Low Street: the big drum") { tab.press("shift+tab") }
  expect is_in_view(tab, "6 Low Street: the big drum") and fills_frame(tab)
}

// December's long warning leaves a gutter beside the map, and a narrow window's frame is square.
test "wherever Tab goes, in a frame of any shape and at any zoom, the map fills its frame" {
  set_time_limit(120s)
  (size, months) = each(((1366, 768), 0), ((1366, 650), 9), ((580, 800), 0))
  tab = open_game(book: play([], months: months), size: size)
  tab.press_in("The valley", "0")
  zooms = each(0, 1, 2)
  for _ in 0..zooms { tab.click("Zoom in") }
  before = tab.bounding_box(css("#land"))
  tab.focus("The valley")
  for _ in 0..tab.count(css(".target")) {
    tab.press("tab")
    expect fills_frame(tab) and is_in_view(tab, css(".target:focus"))
    if zooms == 0 { expect tab.bounding_box(css("#land")) == before }
  }
}

test "a map that has followed Tab to an edge still fills its frame when that changes shape" {
  tab = open_game(book: play([], months: 9), size: (1366, 950))
  tab.click("Zoom in")
  tab.focus("5 Low Street")
  tab.press("tab")
  tab.resize(1366, 600)
  wait(300ms)
  expect fills_frame(tab) and is_in_view(tab, "6 Low Street")
}

test "a click doesn't move the map from under the mouse" {
  tab = open_game()
  tab.click("Zoom in")
  before = tab.bounding_box("The bench")
  tab.click("The bench")
  expect tab.texts(css(".about h2")) == ["The bench"] and tab.bounding_box("The bench") == before
}

test "the page fits a phone" {
  tab = open_game()
  tab.resize(360, 740)
  tab.click("The Tapia sisters")
  expect not tab.overflows_horizontally(css("html"))
}

test "a phone is shown the bank that it needs next" {
  tab = open_game(is_phone: true)
  expect tab.bounding_box("The bell").width > 40.0
  tab.tap("The bell")
  tab.tap("6 Low Street")
  tab.tap("The oven")
  expect tab.is_visible("Unload the bell") and tab.texts(css(".about h2")) == ["The oven"]
}

test "a phone is shown the plots for a trade, even for a piece that was just staked or won't go" {
  set_time_limit(120s)
  tab = open_game(is_phone: true, plan: seed_plan())
  tab.tap(role(:switch, "Plan"))
  tab.tap("The oven")
  tab.tap("6 Low Street")
  if each(true, false) { tab.tap(role(:switch, "Plan")) }
  crib = "1 High Street, staked for the corn crib in April"
  expect not is_in_view(tab, crib)
  tab.tap("Trade plots")
  expect is_in_view(tab, crib) and tab.bounding_box(crib).y > 0.0
  expect not tab.overflows_horizontally(css("html"))
  tab.tap(crib)
  expect stakes(tab).has("6 Low Street, staked for the corn crib in April")
}

test "a phone stays on the plots when the trade of a piece that was just staked is called off" {
  tab = open_game(is_phone: true, size: (390, 664))
  tab.tap(role(:switch, "Plan"))
  for (target, shows_plots) in [
    ("The bell", true),
    ("1 High Street", false),
    ("Trade plots", true),
    ("Trade plots", true),
  ] {
    tab.tap(target)
    expect is_in_view(tab, "2 High Street") == shows_plots
    expect is_in_view(tab, "The bell") == not shows_plots
  }

  expect tab.attribute("Trade plots", "aria-pressed") == "false"
}

test "a phone that's planning is shown the plots for any piece, and then the old village again" {
  tab = open_game(is_phone: true)
  tab.tap(role(:switch, "Plan"))
  for address in ["1 High Street", "6 Low Street"] {
    expect is_in_view(tab, "The oven") and not is_in_view(tab, address)
    tab.tap("The oven")
    point_at_middle(tab, address)
    tab.tap(address)
  }

  tab.tap("March")
  expect stakes(tab) == ["6 Low Street, staked for the oven in March, which fails"]
  tab.resize(320, 568)
  expect not tab.overflows_horizontally(css("html"))
  expect not tab.bounding_box(css(".mode")).overlaps(tab.bounding_box("Zoom in"))
}

fn turn(tab: BrowserTab, size: (Int, Int)) {
  tab.resize(size.0, size.1)
  wait(300ms)
}

// Where the map is in its frame, and how wide, to the pixel.
fn framing(tab: BrowserTab) -> List<F64> {
  (map, frame) = (tab.bounding_box(css("#land")), tab.bounding_box(css(".frame")))
  [map.x - frame.x, map.y - frame.y, map.width].map(it => it.round())
}

test "a phone that's turned on its side shows the whole valley, and then the plots again" {
  tab = open_game(is_phone: true, size: (390, 664))
  tab.tap("The bell")
  upright = framing(tab)
  turn(tab, (750, 342))
  expect tab.texts(css(".about h2")) == ["The bell"]
  expect framing(tab) == [0.0, 0.0, tab.bounding_box(css(".frame")).width.round()]

  top = tab.bounding_box(css(".frame")).y
  tab.finger_down(css(".frame"), 400.0, 200.0)
  tab.finger_move(css(".frame"), 400.0, 50.0)
  tab.finger_up()
  expect tab.bounding_box(css(".frame")).y < top - 50.0

  turn(tab, (390, 664))
  expect framing(tab) == upright and is_in_view(tab, "1 High Street")
}

test "a phone or a tablet that's turned either way has the view of one that was opened so" {
  set_time_limit(120s)
  (width, height) = each((390, 664), (750, 342), (320, 568), (568, 320), (1024, 768))
  (months, piece) = each<(Int, Text)>((0, "The bell"), (0, "The oven"), (10, "The big drum"))
  tab = open_game(book: play([], months: months), is_phone: true, size: (width, height))
  tab.tap(piece)
  tab.tap("Zoom in")
  turn(tab, (height, width))
  turned = framing(tab)
  expect tab.texts(css(".about h2")) == [piece]
  tab.reload()
  tab.tap(piece)
  expect framing(tab) == turned
}

test "the player's zoom lasts when a desktop window is resized, or a phone hides its address bar" {
  set_time_limit(120s)
  (is_phone, sizes) = each<(Bool, List<(Int, Int)>)>(
    (false, [(1280, 800), (700, 900), (390, 664), (750, 342)]),
    (true, [(390, 664), (390, 750)]),
  )
  tab = open_game(is_phone: is_phone, size: sizes[0])
  for _ in 0..2 { tab.click("Zoom in") }
  for size in sizes {
    turn(tab, size)
    expect tab.is_disabled("Zoom in") and fills_frame(tab)
  }
}
