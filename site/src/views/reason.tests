import test_tabs { BrowserTab, css, wait }
import ../player { open_game, text }
import ../rules/games { play }
import ../rules/trade { with_loads }

with test_tabs

// Whether some paragraph says this wholly on the screen, and clear of the piece and the button.
fn is_told(tab: BrowserTab, height: Int, piece: Str, reason: Str) -> Bool {
  wait(300ms)
  width = tab.bounding_box(css("html")).width
  tab.bounding_boxes(css("p", text: reason)).any(box => {
    0.0 <= box.x
      and box.x + box.width <= width
      and 0.0 <= box.y
      and box.y + box.height <= F64(height)
      and not box.overlaps(tab.bounding_box(piece))
      and not box.overlaps(tab.bounding_box("Send the cart"))
  })
}

test "a phone is told why a piece can't go, without scrolling" {
  tab = open_game(is_phone: true, size: (390, 664))
  tab.tap("The oven")
  expect is_told(tab, 664, "The oven", "The Ortegas won't part with the oven yet.")
  tab.tap("The bell")
  tab.tap("1 High Street")
  tab.tap("The big drum")
  expect is_told(tab, 664, "The big drum", "There's no room on this cart for the big drum.")
}

// The cart is full, so no piece can go. These are at the village's corners, and the dye vat has the
// longest reason.
test "on any phone, however far it's scrolled, a tapped piece's reason is in sight" {
  set_time_limit(120s)
  (width, height) = each((390, 664), (320, 568), (750, 342), (568, 320))
  book = with_loads(play([]), [(:bell, 0)])
  tab = open_game(book: book, is_phone: true, size: (width, height))
  for piece in ["The corn crib", "The oven", "The bench", "The big drum", "The dye vat"] {
    tab.tap(piece)
    reason = text(tab, ".refused")
    expect is_told(tab, height, piece, reason)

    // The page is scrolled to put the piece at the screen's top, and then lower down.
    for top in [0.0, 60.0, F64(height) - 60.0] {
      tab.scroll_by(piece, 0.0, tab.bounding_box(piece).y - top)
      expect is_told(tab, height, piece, reason)
    }
  }
}
