import ./forecast { Failure, Forecast }
import ./games { Sketch, plan_of, play, seed_plan, with_loads }

fn march(loads: List<(Piece, Plot)>) -> Logbook { with_loads(play([]), loads) }

test "two stakes trade plots, and the one that had the later turn still fails" {
  before = plan_of([(:crib, 0, 1), (:rangels, 6, 2), (:cross, 1, 1)])
  after = plan_of([(:crib, 1, 1), (:rangels, 6, 2), (:cross, 0, 1)])
  expect traded(play([]), before, :crib, :cross, is_planning: each(true, false))
    == :of_stakes(after)
  expect Forecast(play([]).village(), after).outcome_of(:cross)?.failure == Failure.cart_full
}

test "two stakes trade even if one's plot is taken, and its holder stays" {
  book = march([(:drum, 1)])
  expect traded(book, seed_plan(), :crib, :cross)
    == :of_stakes(plan_of([(:crib, 1, 1), (:cross, 0, 0), (:rangels, 6, 2)]))
}

test "two loads trade on a full cart, and leave the plan alone" {
  expect traded(march([(:cross, 1), (:rangels, 0)]), seed_plan(), :cross, :rangels)
    == :of_loads(march([(:cross, 0), (:rangels, 1)]))
}

test "a stake doesn't trade with a load, wherever the load's own sleeping stake is" {
  book = march([(:cross, each(1, 31))])
  expect traded(book, seed_plan(), :crib, :cross) == :refused(:stake_and_load)
  expect traded(book, seed_plan(), :cross, :crib) == :refused(:stake_and_load)
}

test "each obstacle is named, and then nothing changes" {
  book = with_loads(play([[(:cross, 9)]]), [(:drum, 1), (:hives, 6), (:grindstone, 31)])
  (one, other, is_planning, found) = each(
    (Piece.crib, Piece.cross, false, Obstacle.not_bound(:cross)),
    (Piece.bell, Piece.crib, false, Obstacle.not_bound(:bell)),
    (Piece.drum, Piece.hives, true, Obstacle.planning),
    (Piece.crib, Piece.grindstone, true, Obstacle.stake_and_load),
    (Piece.rangels, Piece.grindstone, false, Obstacle.stake_and_load),
    (Piece.crib, Piece.hives, false, Obstacle.stake_and_load),
    (Piece.drum, Piece.crib, false, Obstacle.stake_and_load),
  )
  expect obstacle(book.village(), seed_plan(), one, other, is_planning) == found
  expect traded(book, seed_plan(), one, other, is_planning: is_planning) == :refused(found)
}

test "with Plan on, a load can't begin a trade, and a stake can" {
  today = march([(:drum, 31)]).village()
  expect own_obstacle(today, seed_plan(), :drum, true) == :planning
  expect own_obstacle(today, seed_plan(), :drum, false) is none
  expect own_obstacle(today, seed_plan(), :crib, each(true, false)) is none
}

test "on a plot that's staked and taken, a stake meets the stake and a load meets the holder" {
  (today, plan) = (march([(:drum, 1), (:hives, 31)]).village(), seed_plan())
  expect partner(today, plan, :crib, 1) == :cross and partner(today, plan, :hives, 1) == :drum
  expect partner(today, plan, :cross, 1) is none and partner(today, plan, :drum, 1) is none
  expect open_plots(today, plan, :crib, false) == [1, 6]
  expect open_plots(today, plan, :crib, true) == [1, 6]
  expect open_plots(today, plan, :hives, false) == [1]
  expect open_plots(today, plan, :hives, true).is_empty()
}

test "a plot with only a sleeping stake is empty" {
  expect partner(march([(:cross, 31)]).village(), seed_plan(), :crib, 1) is none
}

// Where the map shows each piece going, or gone.
fn plots_shown(book: Logbook, plan: Plan) -> List<Plot?> {
  today = book.village()
  var plots = Piece.all.map(piece => today.fate(piece).plot())
  for stake in plan.awake(today) { plots[Int(stake.piece)] = stake.plot }
  plots
}

// The game and the plan after a trade that has to be made.
fn after_trade(book: Logbook, plan: Plan, one: Piece, other: Piece) -> (Logbook, Plan) {
  match traded(book, plan, one, other) {
    :of_loads(new_book) => (new_book, plan)
    :of_stakes(new_plan) => (book, new_plan)
    :refused(_) => panic("the trade was refused")
  }
}

test "each open plot trades just two pieces, and their old plot trades them back" (sketch: Sketch) {
  (book, plan) = (sketch.book(), sketch.plan())
  today = book.village()
  for one in today.cargo() + plan.awake(today).map(it => it.piece).filter(it => Int(it) % 8 == 0) {
    here = destination(today, plan, one) else panic("it's bound")
    for plot in open_plots(today, plan, one, false) {
      other = partner(today, plan, one, plot) else panic("the plot is open")
      (new_book, new_plan) = after_trade(book, plan, one, other)
      var expected = plots_shown(book, plan)
      expected.swap(Int(one), Int(other))
      expect plots_shown(new_book, new_plan) == expected and expected[Int(one)] == plot
      expect new_book.village().cargo() == today.cargo()
      expect new_plan.stakes.map(it => (it.piece, it.month))
        == plan.stakes.map(it => (it.piece, it.month))

      expect partner(new_book.village(), new_plan, one, here) == other
      expect partner(new_book.village(), new_plan, other, plot) == one
      expect after_trade(new_book, new_plan, other, one) == (book, plan)
    }
  }
}
