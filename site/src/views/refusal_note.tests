import test_tabs { BrowserTab, css, wait }
import ../player { flip_switch, open_game, text }
import ../rules/games { play, with_loads }
import ../screen { aim_and_tap }

with test_tabs

// Whether some paragraph says this wholly on the screen, and clear of the piece and the button.
fn is_told(tab: BrowserTab, height: Int, piece: Str, reason: Str) -> Bool {
  wait(300ms)
  width = tab.bounding_box(css("html")).width
  tab.bounding_boxes(css("p", text: reason)).any(box => {
    0.0 <= box.x
      and box.x + box.width <= width
      and 0.0 <= box.y
      and box.y + box.height <= F64(height)
      and not box.overlaps(tab.bounding_box(piece))
      and not box.overlaps(tab.bounding_box("Send the cart"))
  })
}

// Scrolls the page to put a piece at `top`, or as near as it goes. On the map, the wheel would pan.
fn scroll_to(tab: BrowserTab, height: Int, piece: Str, top: F64) {
  tab.hover(css(".weight"))
  tab.scroll_by(css(".weight"), 0.0, tab.bounding_box(piece).y - top)
  whole = tab.bounding_box(css(".page"))
  is_at_an_end = whole.y == 0.0 or whole.y + whole.height < F64(height) + 1.0
  expect is_at_an_end or (tab.bounding_box(piece).y - top).abs() < 2.0
}

test "a phone is told why a piece can't go, without scrolling" {
  tab = open_game(is_phone: true, size: (390, 664))
  tab.tap("The oven")
  expect is_told(tab, 664, "The oven", "The Ortegas won't part with the oven yet.")
  tab.tap("The bell")
  tab.tap("1 High Street")
  tab.tap("The big drum")
  expect is_told(tab, 664, "The big drum", "There's no room on this cart for the big drum.")
}

// The cart is full, so no piece can go. These are at the village's corners.
test "on any phone, however far it's scrolled, a tapped piece's reason is in sight" {
  set_time_limit(120s)
  (width, height) = each((390, 664), (320, 568), (750, 342), (568, 320))
  book = with_loads(play([]), [(:bell, 0)])
  tab = open_game(book: book, is_phone: true, size: (width, height))
  for piece in ["The corn crib", "The oven", "The bench", "The big drum", "The dye vat"] {
    tab.tap(piece)
    reason = text(tab, ".refused")
    expect is_told(tab, height, piece, reason)

    // The page is scrolled to put the piece at the screen's top, and then lower down.
    for top in [0.0, 60.0, F64(height) - 60.0] {
      scroll_to(tab, height, piece, top)
      expect is_told(tab, height, piece, reason)
    }
  }
}

test "the reason is repeated only while it's true, Plan is off and the card's is out of sight" {
  set_time_limit(120s)
  tab = open_game(book: with_loads(play([]), [(:bell, 0)]), is_phone: true, size: (390, 664))
  tab.tap("The big drum")
  expect text(tab, ".note") == "There's no room on this cart for the big drum."
  match each("unload", "plan", "escape", "scroll", "widen") {
    "unload" => tab.tap("Unload the bell")
    "plan" => flip_switch(tab)
    "escape" => tab.press("escape")
    "scroll" => scroll_to(tab, 664, "The big drum", 100.0)
    else => tab.resize(1280, 800)
  }

  wait(300ms)
  expect text(tab, ".note") == ""
}

test "a piece that's under the reason can still be tapped" {
  tab = open_game(is_phone: true, size: (750, 342))
  tab.tap("The oven")
  scroll_to(tab, 342, "The bench", 0.0)
  wait(300ms)
  expect tab.bounding_box(css(".note")).overlaps(tab.bounding_box("The bench"))
  aim_and_tap(tab, "The bench")
  expect text(tab, ".about h2") == "The bench"
}
