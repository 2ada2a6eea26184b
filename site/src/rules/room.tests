import ./games { best_game, drawn_game, play, with_loads }
import ./lava { Course }
import ./logbook { Load }

fn without_room(village: Village) -> List<Custom> {
  Custom.all.filter(custom => has_no_room(village, custom))
}

test "with one piece moved, a custom has no room from the month it's hemmed in until it's lost" {
  history = play([[(:bravos, 0), (:hives, 6)]], months: 10).history()
  expect without_room(history[0]).is_empty()
  for month in 1..=5 {
    expect without_room(history[month]) == [Custom.purple_waltz, :anvil_salute, :saints_walk]
  }

  expect customs.standing(history[6], :saints_walk) == :lapsed(:walked(:anselmo))
  expect without_room(history[6]) == [Custom.purple_waltz, :anvil_salute]
  expect customs.standing(history[9], :purple_waltz) == :parted
  expect customs.standing(history[10], :purple_waltz) == :lapsed(:buried(:jacaranda))
  expect without_room(history[10]).is_empty()
}

test "with two pieces moved, a custom has room until the last plot beside both is taken" {
  history = play([[(:drum, 1), (:jacaranda, 6)], [(:hives, 0)], [(:pear_tree, 7)]]).history()
  expect history.map(it => has_no_room(it, :purple_waltz)) == [false, false, false, true]
}

test "with no piece moved, a custom has room until no three free plots touch" {
  book = play([
    [(:cross, 6), (:grindstone, 9), (:hives, 2)],
    [(:rangels, 16), (:bravos, 19)],
    [(:drum, 23), (:pear_tree, 27)],
    [(:long_table, 30)],
  ])
  expect Custom.brides_blue.needs.all(piece => book.village().fate(piece) == :at_home)
  expect book.history().map(it => has_no_room(it, :brides_blue))
    == [false, false, false, false, true]
}

test "a piece that's only loaded neither takes room nor is tied to its plot" {
  book = with_loads(play([[(:drum, 0)]]), [(:hives, 6), (:jacaranda, 31)])
  expect without_room(book.village()).is_empty()
}

test "a custom that's going to be kept always has room" {
  book = best_game(each(Course.plaza, Course.orchards, Course.bakery))
  for village in book.history() {
    expect customs.kept(book.village()).all(custom => not has_no_room(village, custom))
  }
}

// Tries each free plot for each unmoved piece in turn, going by the picture of the plots.
fn can_seat(unmoved: Int, seated: List<Plot>, free: [Plot]) -> Bool {
  if unmoved == 0 { return true }
  free.any(
    plot => seated.all(it => games.touch(it, plot)) and can_seat(unmoved - 1, seated + [plot], free)
  )
}

test "in any game, a custom has no room just when a search of the free plots finds none" (
  trips: [[Load; 4]; 10],
  course: Course,
) {
  book = drawn_game(course, trips.map(trip => trip.map(load => load)))
  for village in book.history() {
    free = land.plots().filter(plot => village.holder(plot) is none)
    for custom in Custom.all {
      seated = custom.needs.filter_map(piece => village.fate(piece).plot())
      is_open = customs.standing(village, custom) is :in_old_village | :parted
      expect has_no_room(village, custom)
        == (is_open and not can_seat(custom.needs.size - seated.size, seated, free))
    }

    expect without_room(village).all(it => customs.standing(book.village(), it) != :kept)
  }
}
