import ./forecast { Failure }
import ./games { Sketch, plan_of, play, seed_plan, with_loads }
import ./lava { Course }
import ./customs

const march = 0
const april = 1
const may = 2
const june = 3
const july = 4
const august = 5
const october = 7
const december = 9

fn start(course: Course = :plaza) -> Village { play([], course: course).village() }

fn month_of(plan: Plan, piece: Piece) -> Month? { plan.stake_of(piece)?.month }

fn failure_of(today: Village, plan: Plan, piece: Piece) -> Failure? {
  (Forecast(today, plan).outcome_of(piece) else panic("it has no stake")).failure
}

test "a new stake gets the latest month that suits" {
  var plan = Plan()
  place(edit plan, start(), :crib, 0)
  place(edit plan, start(), :cross, 1)
  place(edit plan, start(), :rangels, 6)
  expect plan == plan_of([(:crib, 0, april), (:cross, 1, march), (:rangels, 6, may)])
  expect suitable_months(start(), plan, :rangels, 6) == [march, may]
}

test "a family's stake waits on the stakes of those that it heeds" {
  var plan = Plan()
  expect suitable_months(start(), plan, :fausto, 18).is_empty()
  place(edit plan, start(), :fausto, 18)
  expect failure_of(start(), plan, :fausto) == :unwilling(:fausto)
  place(edit plan, start(), :chela, 17)
  place(edit plan, start(), :pear_tree, 23)
  place(edit plan, start(), :ortegas, 8)
  expect plan.stakes.map(it => it.month) == [august, october, july, july]

  plan.set_month(:chela, july)
  expect failure_of(start(), plan, :chela) == :unwilling(:chela)
  plan.set_month(:ortegas, june)
  expect Forecast(start(), plan).going().size == 4
  expect customs.standing(Forecast(start(), plan).ending, :pear_quarrel) == :kept

  // Doña Chela could go in August, but then Don Fausto wouldn't have agreed in time.
  expect suitable_months(start(), plan, :chela, 17) == [july]
  plan.remove(:fausto)
  expect suitable_months(start(), plan, :chela, 17).has(august)
}

test "if no month suits, a new stake gets the lava's month, or else December" {
  var plan = seed_plan()
  expect Forecast(start(:orchards), plan).going().size == 3
  place(edit plan, start(:orchards), :bench, 31)
  expect month_of(plan, :bench) == july
  expect failure_of(start(:orchards), plan, :bench) == :unwilling(:fausto)

  place(edit plan, start(:bakery), :fausto, 30)
  expect month_of(plan, :fausto) == december
  expect failure_of(start(:bakery), plan, :fausto) == :unwilling(:fausto)
}

test "a stake's own month is judged with the turn that it has" {
  plan = plan_of([(:crib, 0, april), (:cross, 1, april)])
  expect suitable_months(start(), plan, :crib, 0) == [march, april]
  expect suitable_months(start(), plan, :cross, 1) == [march]
}

test "only a piece at home is staked, and only on a plot with no holder and no waking stake" {
  book = with_loads(play([[(:bell, 9)]]), [(:drum, 8)])
  var plan = seed_plan()
  (piece, plot) =
    each((Piece.bell, 20), (:drum, 20), (:hives, 9), (:crib, 8), (:hives, 0), (:crib, 1))
  place(edit plan, book.village(), piece, plot)
  expect plan == seed_plan()
}

test "a stake on a sleeping stake's plot removes it, and a stake that moves keeps its month" {
  book = with_loads(play([]), [(:cross, 31)])
  var plan = seed_plan()
  piece = each(Piece.drum, :crib)
  place(edit plan, book.village(), piece, 1)
  expect plan.stake_of(:cross) is none and plan.stake_of(piece)?.plot == 1
  expect plan.stakes[0].piece == :crib and plan.stakes[0].month == april
}

test "a month suits just when choosing it would have the stake go, and stop no other" (
  sketch: Sketch,
) {
  (today, plan) = (sketch.book().village(), sketch.plan())
  before = Forecast(today, plan).ending
  for stake in plan.awake(today).filter(it => Int(it.piece) % 5 == 0) {
    suitable = suitable_months(today, plan, stake.piece, stake.plot)
    for month in 0..10 {
      var tried = copy plan
      tried.set_month(stake.piece, month)
      after = Forecast(today, tried).ending
      stops_none = Piece.all.all(
        it => it == stake.piece
          or before.fate(it) is not :moved(_, _)
          or after.fate(it) == before.fate(it)
      )
      expect suitable.has(month)
        == (after.fate(stake.piece) == :moved(stake.plot, month) and stops_none)
    }
  }
}
