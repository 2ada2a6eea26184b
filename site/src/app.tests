import test_tabs { css, open_tab, role }

with test_tabs

test "the page opens on the valley" {
  tab = open_tab("/")
  expect tab.texts(css("h1")) == ["The Hill in Our Corn"]
  expect tab.is_visible(role(:img, "A map of the valley"))
}
