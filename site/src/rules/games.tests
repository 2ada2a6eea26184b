// Games and plans for other tests to use. The plots are numbered like this.
//
//      0   1   2   3   4        High Street
//    5   6   7   8   9  10      Pine Lane
//     11  12   ~  13  14        Spring Street
//   15  16  17  18  19  20      Middle Street
//     21  22  23  24  25        Ox Lane
//   26  27  28  29  30  31      Low Street
import ./land { Plot }
import ./lava { Course }
import ./logbook { Load, Logbook }
import ./pieces { Piece }
import ./plan { Month, Plan, Stake }

// This goes by the picture above, and not by paces.
pub fn touch(a: Plot, b: Plot) -> Bool {
  rows: List<List<Int>> = [
    [0, 1, 2, 3, 4],
    [5, 6, 7, 8, 9, 10],
    [11, 12, -1, 13, 14],
    [15, 16, 17, 18, 19, 20],
    [21, 22, 23, 24, 25],
    [26, 27, 28, 29, 30, 31],
  ]
  var cells = Map<Int, (Int, Int)>()
  for row, plots in rows {
    for i, plot in plots { cells[plot] = (row, 2 * i + 6 - plots.size) }
  }

  (one, other) = (cells.get(a) else panic("no plot"), cells.get(b) else panic("no plot"))
  (down, across) = ((one.0 - other.0).abs(), (one.1 - other.1).abs())
  (down, across) == (0, 2) or (down, across) == (1, 1)
}

// Loads a game's empty cart, and doesn't send it. No load may be refused.
pub fn with_loads(take book: Logbook, loads: List<(Piece, Plot)>) -> Logbook {
  for (piece, plot) in loads {
    book.load(piece, plot)
    expect book.cart.has(Load { piece, plot })
  }

  expect book.cart.size == loads.size
  book
}

// Sends each trip, and then empty carts until `months` have gone by. No load may be refused.
pub fn play(trips: List<List<(Piece, Plot)>>, months: Int = 0, course: Course = :plaza) -> Logbook {
  var book = Logbook { course }
  for trip in trips {
    book = with_loads(book, trip)
    book.send_cart()
  }

  for _ in trips.size..months { book.send_cart() }
  book
}

// A game whose trips were drawn at random, so the rules may refuse any of its loads.
pub fn drawn_game(course: Course, trips: [List<Load>]) -> Logbook { Logbook { course, trips } }

// This keeps five customs and merges two. It loses the rest, in each of the four ways.
pub fn mixed_game() -> Logbook {
  play(
    [
      [(:rangels, 11), (:grindstone, 12), (:hives, 5)],
      [(:bravos, 23), (:pear_tree, 3)],
      [(:bell, 22)],
      [(:ortegas, 16), (:anselmo, 17)],
      [(:saint, 18), (:galvans, 8), (:drum, 29)],
      [(:tapias, 7), (:chela, 2)],
      [(:door, 1), (:anvil, 24)],
      [(:jacaranda, 28)],
    ],
    months: 10,
  )
}

// In these, no custom lapses.
pub fn best_game(course: Course) -> Logbook {
  trips: List<List<(Piece, Plot)>> = match course {
    :plaza => [
      [(:bell, 2)],
      [(:rangels, 4), (:pear_tree, 23)],
      [(:grindstone, 21), (:oven, 9)],
      [(:hives, 10), (:ortegas, 8), (:drum, 0)],
      [(:anselmo, 7), (:chela, 17)],
      [(:fausto, 18), (:long_table, 3)],
      [(:saint, 1), (:jacaranda, 5)],
      [(:bravos, 6), (:galvans, 11)],
      [(:anvil, 12), (:tapias, 16)],
      [(:door, 22), (:radio, 15)],
    ]
    :orchards => [
      [(:bell, 2)],
      [(:hives, 10), (:jacaranda, 5)],
      [(:pear_tree, 23), (:rangels, 4)],
      [(:bravos, 6), (:long_table, 3)],
      [(:chela, 17), (:ortegas, 8)],
      [(:fausto, 18), (:tapias, 16)],
      [(:door, 22), (:oven, 9)],
      [(:saint, 1), (:grindstone, 21), (:anselmo, 7)],
      [(:anvil, 12), (:galvans, 11)],
      [(:radio, 15), (:drum, 0)],
    ]
    :bakery => [
      [(:bell, 2)],
      [(:grindstone, 21), (:jacaranda, 5)],
      [(:rangels, 4), (:long_table, 3)],
      [(:oven, 9), (:drum, 0)],
      [(:ortegas, 8), (:bravos, 6)],
      [(:anselmo, 7), (:anvil, 12)],
      [(:galvans, 11), (:chela, 17)],
      [(:saint, 1), (:hives, 10), (:tapias, 16)],
      [(:pear_tree, 23), (:fausto, 18)],
      [(:radio, 15), (:door, 22)],
    ]
  }

  play(trips, course: course)
}

// The stakes get their months in this order.
pub fn plan_of(stakes: List<(Piece, Plot, Month)>) -> Plan {
  var plan = Plan()
  for (piece, plot, month) in stakes { plan.add(Stake { piece, plot, month }) }
  plan
}

// This stakes the three pieces of Seed Blessing, and keeps it.
pub fn seed_plan() -> Plan { plan_of([(:crib, 0, 1), (:cross, 1, 0), (:rangels, 6, 2)]) }

// This plans the best game on the plaza course, so no custom lapses.
pub fn best_plan() -> Plan {
  var plan = Plan()
  for month, trip in best_game(:plaza).trips {
    for load in trip {
      plan.add(Stake { piece: load.piece, plot: load.plot, month })
    }
  }

  plan
}

// With few plots and early months, stakes often clash.
type Lot = Int where 0 <= it < 16
type Early = Int where 0 <= it < 4

// A game that has begun, and a plan for it.
pub data Sketch {
  course: Course,
  months_gone: Early,
  loads: [(Piece, Lot); 5],
  early: [(Piece, Lot, Early); 8],
  late: [(Piece, Plot, Month); 12],
}

pub fn Sketch.book(self) -> Logbook {
  var book = Logbook { course: @course }
  for i, (piece, plot) in @loads {
    book.load(piece, plot)
    if i < @months_gone { book.send_cart() }
  }

  book
}

pub fn Sketch.plan(self) -> Plan {
  var plan = Plan()
  for (piece, plot, month) in @late { plan.add(Stake { piece, plot, month }) }
  for (piece, plot, month) in @early { plan.add(Stake { piece, plot, month }) }
  plan
}
