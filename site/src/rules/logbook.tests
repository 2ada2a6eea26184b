import ./customs { Custom }
import ./games { play }

test "a load can be moved to another plot, or taken off" {
  var book = Logbook {}
  book.load(:cross, 0)
  book.load(:cross, 4)
  expect book.cart == [Load { piece: :cross, plot: 4 }]
  book.load(:bell, 1)
  expect book.cart.size == 1
  book.unload(:cross)
  expect book == Logbook {}
}

test "taking back a month puts its load back on the cart" {
  var book = play([[(:cross, 0)]])
  book.load(:hives, 1)
  book.take_back()
  expect book.village().month == 0 and book.village().cargo() == [Piece.cross]
  book.take_back()
  expect book.village().cargo() == [Piece.cross]
}

test "any logbook at all ends with every custom decided" (trips: [List<Load>; 12], course: Course) {
  history = Logbook { course, trips: trips.map(trip => trip) }.history()
  expect history.size == 11
  for custom in Custom.all {
    standings = history.map(village => customs.standing(village, custom))
    expect standings[10] is :kept | :merged | :lapsed(_)

    // What's kept or merged stays so, and what has lapsed can only merge.
    for month in 0..10 {
      if standings[month] is :kept | :merged { expect standings[month + 1] == standings[month] }
      if standings[month] is :lapsed(_) { expect standings[month + 1] is :lapsed(_) | :merged }
    }
  }
}

test "in any game, a lapsed custom keeps its reason" (trips: [List<Load>; 10], course: Course) {
  history = Logbook { course, trips: trips.map(trip => trip) }.history()
  for custom in Custom.all {
    lapses =
      history.map(village => customs.standing(village, custom)).filter(it => it is :lapsed(_))
    for lapse in lapses { expect lapse == lapses[0] }
  }
}
