import test_tabs { BrowserTab, css, wait }
import ../player { open_game }

with test_tabs

// Whether some paragraph says this wholly on the screen, and clear of the piece and the button.
fn is_told(tab: BrowserTab, height: Int, piece: Str, reason: Str) -> Bool {
  wait(300ms)
  width = tab.bounding_box(css("html")).width
  tab.bounding_boxes(css("p", text: reason)).any(box => {
    0.0 <= box.x
      and box.x + box.width <= width
      and 0.0 <= box.y
      and box.y + box.height <= F64(height)
      and not box.overlaps(tab.bounding_box(piece))
      and not box.overlaps(tab.bounding_box("Send the cart"))
  })
}

test "a phone is told why a piece can't go, without scrolling" {
  tab = open_game(is_phone: true, size: (390, 664))
  tab.tap("The oven")
  expect is_told(tab, 664, "The oven", "The Ortegas won't part with the oven yet.")
  tab.tap("The bell")
  tab.tap("1 High Street")
  tab.tap("The big drum")
  expect is_told(tab, 664, "The big drum", "There's no room on this cart for the big drum.")
}
