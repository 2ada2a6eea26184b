import test_tabs { role, wait }
import ../player { open_game }
import ../rules/games { play }
import ../screen { aim, aim_and_click }

with test_tabs

test "the plot under a star's tooltip can be chosen" {
  tab = open_game(book: play([[(:bravos, 6)]]))
  tab.click("The big drum")
  tab.hover("1 Pine Lane")
  wait(1s)
  expect tab.bounding_box(role(:tooltip)).overlaps(tab.bounding_box("1 Spring Street"))
  aim_and_click(tab, "1 Spring Street")
  expect tab.is_visible("1 Spring Street: the big drum")
}

test "no tooltip keeps the pointer from any plot, in a window of any width" {
  set_time_limit(120s)
  tab = open_game(book: play([[(:bravos, 17)]]))
  tab.resize(each(580, 800, 1280), 800)
  tab.click("The big drum")
  plots = land.plots().filter(plot => plot != 17).map(plot => land.address(plot))
  boxes = plots.map(plot => tab.bounding_box(plot))
  var covered = 0
  for star in ["2 Spring Street", "2 Middle Street", "4 Middle Street", "2 Ox Lane", "3 Ox Lane"] {
    tab.hover(star)
    wait(1s)
    tip = tab.bounding_box(role(:tooltip))
    for i, plot in plots {
      if not boxes[i].overlaps(tip) { continue }
      tab.hover(star)
      wait(1s)
      aim(tab, plot)
      covered += 1
    }
  }

  expect covered >= 5
}
