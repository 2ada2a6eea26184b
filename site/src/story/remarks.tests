import ../rules/games { best_game, play }

test "a piece is said to be where its fate has put it" {
  var book = play([])
  book.load(:bell, 23)
  expect whereabouts(book.village(), :bell) == "On the cart, bound for 3 Ox Lane."
  expect whereabouts(play([], months: 10).village(), :loom) == "Left standing in the old village."
}

test "a family counts those who have gone, and names only those who haven't" {
  expect reluctance(play([[(:rangels, 0)]]).village(), :ortegas)
    == "The lava is 160 paces from the house, and has to come within 130. That grows by 100 if Father Anselmo has gone."
  expect reluctance(best_game(:plaza).history()[5], :fausto).ends_with("has to come within 100.")
}

test "the last warning names who must walk, and buries nothing that will be left standing" {
  expect warning(play([], months: 9).village())
    == "This is the last cart. The lava will bury the jacaranda and the blue door. "
      + "The Galváns and the Tapia sisters will have to walk. "
      + "Bride's Blue and Radio Night will lapse."
}

test "a merge is promised in the month that it happens, and in no other" {
  history = play([[(:rangels, 0), (:hives, 1)]], months: 6).history()
  expect history.map(village => promise(village))
    == ["", "", "", "", "This will begin Honeyed Seed.", "", ""]
}
