import ./games { Sketch, best_game, best_plan, plan_of, play, seed_plan, with_loads }
import ./customs

fn march() -> Village { play([]).village() }

fn failures(today: Village, plan: Plan) -> List<(Piece, Failure)> {
  Forecast(today, plan).outcomes.filter_map(it => it.failure.map(why => (it.stake.piece, why)))
}

fn seed_blessing(today: Village, plan: Plan) -> customs.Standing {
  customs.standing(Forecast(today, plan).ending, :seed_blessing)
}

test "with no stakes, every custom lapses" {
  expect customs.lapsed(Forecast(march(), Plan()).ending).size == 12
}

test "a stake fails if an earlier turn has filled the cart, or if the lava comes first" {
  var plan = seed_plan()
  expect failures(march(), plan).is_empty() and seed_blessing(march(), plan) == :kept
  plan.set_month(:cross, 1)
  expect failures(march(), plan) == [(Piece.cross, Failure.cart_full)]
  expect seed_blessing(march(), plan) == :lapsed(:buried(:cross))
  plan.set_month(:crib, 0)
  expect failures(march(), plan).is_empty()
  plan.set_month(:rangels, 3)
  expect failures(march(), plan) == [(Piece.rangels, Failure.lava_first)]
  expect seed_blessing(march(), plan) == :lapsed(:walked(:rangels))
}

test "the forecast starts from the cart as it's loaded" {
  (piece, plot, failed) = each(
    (Piece.drum, 1, Failure.plot_taken),
    (Piece.bell, 31, Failure.cart_full),
    (Piece.bell, 1, Failure.cart_full),
  )
  book = with_loads(play([]), [(piece, plot)])
  expect failures(book.village(), seed_plan()) == [(Piece.cross, failed)]
}

test "a sleeping stake has no outcome, and doesn't send its piece elsewhere" {
  var book = with_loads(play([]), [(:cross, 31)])
  expect Forecast(book.village(), seed_plan()).outcome_of(:cross) is none
  expect seed_blessing(book.village(), seed_plan()) == :lapsed(:too_far(:crib, :cross))
  load_as_planned(edit book, seed_plan())
  expect book.village().fate(:cross) == :on_cart(31)
}

test "a stake whose month has passed isn't tried again" {
  var book = play([[]])
  expect failures(book.village(), seed_plan()) == [(Piece.cross, Failure.month_passed)]
  load_as_planned(edit book, seed_plan())
  expect book.village().cargo() == [Piece.crib]
}

test "the lava is blamed before the owner, and the owner before the cart or the plot" {
  book = with_loads(play([]), [(:bell, 0)])
  expect failures(book.village(), plan_of([(:bench, 0, 0)]))
    == [(Piece.bench, Failure.unwilling(:fausto))]
  expect failures(book.village(), plan_of([(:bench, 0, 5)])) == [(Piece.bench, Failure.lava_first)]
}

test "a whole plan is followed to the ending that was forecast all along" {
  (plan, ending) = (best_plan(), best_game(:plaza).village())
  var book = play([])
  for _ in 0..10 {
    expect failures(book.village(), plan).is_empty()
    expect Forecast(book.village(), plan).ending == ending
    load_as_planned(edit book, plan)
    book.send_cart()
  }

  expect book.village() == ending and Forecast(ending, plan).outcomes.is_empty()
}

// Why a stake fails once its turn has come, with the reasons in the order that README.md gives.
fn first_reason(village: Village, stake: Stake) -> Failure? {
  if stake.month < village.month { return :month_passed }
  if village.lava.covers(stake.piece.home, village.month) { return :lava_first }
  if stake.piece.owner is some(owner) and not village.agrees(owner) { return :unwilling(owner) }
  if village.cargo().sum(it => it.weight) + stake.piece.weight > 4 { return :cart_full }
  if Piece.all.any(it => village.fate(it).plot() == stake.plot) { return :plot_taken }
  none
}

test "each outcome is what a carter would find, loading the stakes by hand" (sketch: Sketch) {
  var book = sketch.book()
  forecast = Forecast(book.village(), sketch.plan())
  awake = sketch.plan().stakes.filter(it => book.village().fate(it.piece) == :at_home)
  expect forecast.outcomes.size == awake.size
  for month in 0..10 {
    for stake in awake.filter(it => it.month == month) {
      failure = first_reason(book.village(), stake)
      expect forecast.outcome_of(stake.piece) == Outcome { stake, failure }
      if failure is none { book.load(stake.piece, stake.plot) }
    }

    if month == book.village().month { book.send_cart() }
  }

  expect book.village() == forecast.ending
}

test "loading as planned adds just the stakes that go, and the forecast holds" (sketch: Sketch) {
  var book = sketch.book()
  plan = sketch.plan()
  forecast = Forecast(book.village(), plan)
  while not book.village().is_over() {
    before = book.village()
    load_as_planned(edit book, plan)
    after = book.village()
    for piece in Piece.all {
      due = forecast.going().first_where(it => it.piece == piece and it.month == before.month)
      expect after.fate(piece)
        == if due is some(stake) { village.Fate.on_cart(stake.plot) } else { before.fate(piece) }
    }

    expect Forecast(after, plan).ending == forecast.ending
    expect Forecast(after, plan).going().all(it => it.month > after.month)
    book.send_cart()
  }

  expect book.village() == forecast.ending
}
