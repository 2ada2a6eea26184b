import ./games { plan_of, play, seed_plan, with_loads }

test "a new plot keeps a stake's month and turn" {
  var plan = seed_plan()
  plan.set_plot(:cross, 31)
  expect plan == plan_of([(:crib, 0, 1), (:cross, 31, 0), (:rangels, 6, 2)])
}

test "swapping two plots keeps each stake's month and turn, and one plot may be empty" {
  var plan = seed_plan()
  plan.swap_plots(0, 6)
  expect plan == plan_of([(:crib, 6, 1), (:cross, 1, 0), (:rangels, 0, 2)])
  plan.swap_plots(31, 1)
  expect plan == plan_of([(:crib, 6, 1), (:cross, 31, 0), (:rangels, 0, 2)])
}

test "a new month gives a stake the last turn, and the same month doesn't" {
  var plan = seed_plan()
  plan.set_month(:crib, 1)
  expect plan == seed_plan()
  plan.set_month(:crib, 0)
  expect plan == plan_of([(:cross, 1, 0), (:rangels, 6, 2), (:crib, 0, 0)])
}

test "a stake that's set on another's plot, or moved there, removes it" {
  var plan = seed_plan()
  plan.add(Stake { piece: :drum, plot: 1, month: 9 })
  plan.set_plot(:rangels, 0)
  expect plan == plan_of([(:rangels, 0, 2), (:drum, 1, 9)])
}

test "removing a stake leaves the others, and a piece with none has nothing to change" {
  var plan = seed_plan()
  plan.remove(:cross)
  plan.set_plot(:cross, 0)
  plan.set_month(:cross, 1)
  expect plan == plan_of([(:crib, 0, 1), (:rangels, 6, 2)])
}

test "a stake sleeps while its piece is on the cart, moved, buried or gone on foot" {
  var book = with_loads(play([]), [(:cross, 31)])
  expect seed_plan().awake(book.village()).map(it => it.piece) == [Piece.crib, :rangels]
  book.unload(:cross)
  expect seed_plan().awake(book.village()) == seed_plan().stakes
  expect seed_plan().awake(play([[(:cross, 1)]], months: 3).village()).is_empty()
}

test "a saved plan reads back, unless it stakes a piece or a plot twice, or has no such month" {
  expect json.try_decode<Plan>(json.encode(seed_plan())) == seed_plan()
  first = `{"piece":"bell","plot":0,"month":0}`
  (second, is_readable) = each(
    (`{"piece":"drum","plot":1,"month":9}`, true),
    (`{"piece":"bell","plot":1,"month":9}`, false),
    (`{"piece":"drum","plot":0,"month":9}`, false),
    (`{"piece":"drum","plot":1,"month":10}`, false),
  )
  expect (json.try_decode<Plan>("\{\"stakes\":[{first},{second}]}") is not none) == is_readable
}
