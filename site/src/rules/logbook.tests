import json
import ./customs { Custom }
import ./games { drawn_game, play, with_loads }
import ./village { Fate }

test "a load can be moved to another plot, or taken off" {
  var book = Logbook {}
  book.load(:cross, 0)
  book.load(:cross, 4)
  expect book.cart == [Load { piece: :cross, plot: 4 }]
  book.load(:bell, 1)
  expect book.cart.size == 1
  book.unload(:cross)
  expect book == Logbook {}
}

test "two plots are swapped on a full cart, and its third load stays as it is" {
  var book = with_loads(play([[(:cross, 1)]]), [(:rangels, 31), (:grindstone, 6), (:drum, 26)])
  book.swap_plots(31, 6)
  expect book.village().cargo().map(piece => book.village().fate(piece))
    == [Fate.on_cart(6), :on_cart(31), :on_cart(26)]
}

test "taking back a month puts its load back on the cart" {
  var book = with_loads(play([[(:cross, 0)]]), [(:hives, 1)])
  book.take_back()
  expect book.village().month == 0 and book.village().cargo() == [Piece.cross]
  book.take_back()
  expect book.village().cargo() == [Piece.cross]
}

test "any logbook at all ends with every custom decided" (trips: [List<Load>; 12], course: Course) {
  history = drawn_game(course, trips).history()
  expect history.size == 11
  for custom in Custom.all {
    standings = history.map(village => customs.standing(village, custom))
    expect standings[10] is :kept | :merged | :lapsed(_)

    // What's kept or merged stays so, and what has lapsed can only merge.
    for month in 0..10 {
      if standings[month] is :kept | :merged { expect standings[month + 1] == standings[month] }
      if standings[month] is :lapsed(_) { expect standings[month + 1] is :lapsed(_) | :merged }
    }
  }
}

test "in any game, a lapsed custom keeps its reason" (trips: [List<Load>; 10], course: Course) {
  history = drawn_game(course, trips).history()
  for custom in Custom.all {
    lapses =
      history.map(village => customs.standing(village, custom)).filter(it => it is :lapsed(_))
    for lapse in lapses { expect lapse == lapses[0] }
  }
}

// These saves hold what the rules refuse. They could be edited by hand, or from another version.
test "a refused load in a save doesn't push an accepted one off the cart" {
  var book = Logbook { cart: [Load { piece: :crib, plot: 0 }, Load { piece: :cross, plot: 1 }] }
  expect book.village().cargo() == [Piece.crib]
  book.load(:crib, 2)
  expect book.village().cargo() == [Piece.crib] and book.village().fate(:crib) == :on_cart(2)
}

test "a refused load in a save doesn't climb on when another is taken off" {
  var book = Logbook { cart: [Load { piece: :bell, plot: 0 }, Load { piece: :cross, plot: 1 }] }
  book.unload(:bell)
  expect book.village().cargo().is_empty()
}

test "a refused load in a save doesn't climb on when its plot is swapped" {
  var book = Logbook { cart: [Load { piece: :drum, plot: 0 }, Load { piece: :hives, plot: 0 }] }
  book.swap_plots(0, 1)
  expect book.cart == [Load { piece: :drum, plot: 1 }]
}

test "a month is taken back even if a save has more trips than there are carts" {
  var book = Logbook { trips: List.filled(12, List<Load>()) }
  book.trips[9] = [Load { piece: :drum, plot: 0 }]
  book.take_back()
  expect book.village().month == 9 and book.village().cargo() == [Piece.drum]
}

// With so few plots, two loads often want the same one.
type Lot = Int where 0 <= it < 6
type Step = load(Piece, Lot) | unload(Piece) | move_first(Lot) | unload_first | send | take_back

fn fates(village: Village) -> List<Fate> { Piece.all.map(piece => village.fate(piece)) }

test "from any save, each step does just what the player saw it do" (
  saved: Logbook,
  steps: List<Step>,
) {
  var book = copy saved

  // The village as each cart of this sitting was about to leave.
  var departures = List<Village>()
  for step in steps {
    var expected = book.village()
    var unloaded: Piece? = none
    first = expected.cargo().first() else Piece.bell
    match step {
      :load(_, plot) | :move_first(plot) => {
        piece = if step is :load(chosen, _) { chosen } else { first }
        book.load(piece, plot)
        _ = expected.load(piece, plot) catch _ {}
      }
      :unload(_) | :unload_first => {
        piece = if step is :unload(chosen) { chosen } else { first }
        book.unload(piece)
        if expected.fate(piece) is :on_cart(_) { unloaded = piece }
      }
      :send => {
        book.send_cart()
        if not expected.is_over() { departures.push(expected) }
        expected.send_cart()
      }
      :take_back => {
        book.take_back()
        expect book.village().month == max(expected.month - 1, 0)
        expected = departures.pop() else continue
      }
    }

    // The page reloads after every step.
    book = json.decode<Logbook>(json.encode(book))
    expect book.village().month == expected.month
    expect fates(book.village())
      == Piece.all.map(it => if it == unloaded { Fate.at_home } else { expected.fate(it) })
  }
}
