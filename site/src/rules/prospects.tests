import ./games { play }

fn good_plots(village: Village, piece: Piece) -> List<Plot> {
  land.plots().filter(plot => not helped(village, piece, plot).is_empty())
}

test "a plot is good if it touches all of a custom that has a plot, even on the cart" {
  var book = play([[(:bravos, 6)]])
  expect good_plots(book.village(), :jacaranda) == [0, 1, 5, 7, 11, 12]
  book.load(:drum, 7)
  expect good_plots(book.village(), :jacaranda) == [1, 12]
  book.load(:drum, 8)
  expect good_plots(book.village(), :jacaranda).is_empty()
  expect good_plots(book.village(), :cross).is_empty()
}

test "no plot is good for a custom that's already lost" {
  history = play([[(:rangels, 0)], [], [(:ortegas, 5)]], months: 4).history()
  expect good_plots(history[3], :long_table) == [6, 11]
  expect good_plots(history[4], :long_table).is_empty()
}

test "a blend is hinted at only while it's possible" {
  village = play([[(:rangels, 0)]]).village()
  expect blended(village, :hives, 1) == [Blend.honeyed_seed]
    and blended(village, :hives, 2).is_empty()
  expect not can_begin(play([[(:rangels, 0), (:hives, 2)]]).village(), :honeyed_seed)
  expect not can_begin(play([[(:rangels, 0)]], months: 4).village(), :honeyed_seed)
  expect not can_begin(play([[(:rangels, 0), (:cross, 1)], [(:crib, 6)]]).village(), :honeyed_seed)
}
