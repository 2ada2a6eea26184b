// How the move would end if the plan were followed. It's played out on a copy of the village.
import ./land { Plot }
import ./logbook { Logbook }
import ./pieces { Family, Piece }
import ./plan { Plan, Stake }
import ./village { Village }

// Where several apply, the first of these is given.
pub type Failure = month_passed | lava_first | unwilling(Family) | cart_full | plot_taken

pub data Outcome { stake: Stake, failure: Failure? }

// There's an outcome for each stake that's awake, and a month's are in the order of their turns.
pub data Forecast { outcomes: List<Outcome>, ending: Village }

pub fn Forecast.new(today: Village, plan: Plan) -> Forecast {
  var village = copy today
  var outcomes = plan.awake(today)
    .filter(stake => stake.month < today.month)
    .map(stake => Outcome { stake, failure: :month_passed })
  while not village.is_over() {
    for stake in plan.stakes {
      if stake.month != village.month or not stake.is_awake(today) { continue }
      outcomes.push(Outcome { stake, failure: take_turn(edit village, stake) })
    }

    village.send_cart()
  }

  Forecast { outcomes, ending: village }
}

// Loads a stake's piece, or says why it can't.
fn take_turn(edit village: Village, stake: Stake) -> Failure? {
  village.load(stake.piece, stake.plot) catch refusal {
    return match refusal {
      // Before the last cart, only the lava settles a piece that was never loaded.
      :already_settled => Failure.lava_first
      :unwilling(family) => Failure.unwilling(family)
      :too_heavy => Failure.cart_full
      :plot_taken => Failure.plot_taken
    }
  }

  none
}

pub fn Forecast.outcome_of(self, piece: Piece) -> Outcome? {
  @outcomes.first_where(outcome => outcome.stake.piece == piece)
}

pub fn Forecast.outcome_at(self, plot: Plot) -> Outcome? {
  @outcomes.first_where(outcome => outcome.stake.plot == plot)
}

// The stakes that would go.
pub fn Forecast.going(self) -> List<Stake> {
  @outcomes.filter(outcome => outcome.failure is none).map(outcome => outcome.stake)
}

// Gives each of this month's stakes its turn on the real cart.
pub fn load_as_planned(edit book: Logbook, plan: Plan) {
  today = book.village()
  for stake in plan.stakes {
    if stake.month == today.month and stake.is_awake(today) { book.load(stake.piece, stake.plot) }
  }
}
