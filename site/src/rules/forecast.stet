// How the move would end if the plan were followed. It's played out on a copy of the village.
import ./land { Plot }
import ./logbook { Load, Logbook }
import ./pieces { Family, Piece }
import ./plan { Plan, Stake }
import ./village { Fate, Village }

part proofs/forecast

// Where several apply, the first of these is given.
pub type Failure = month_passed | lava_first | unwilling(Family) | cart_full | plot_taken

pub data Outcome { stake: Stake, failure: Failure? }

// There's an outcome for each stake that's awake, and a month's are in the order of their turns.
pub data Forecast { outcomes: List<Outcome>, ending: Village }

pub fn Forecast.new(today: Village, plan: Plan) -> Forecast {
  claim result.ending == followed(today, plan.stakes) and result.ending.is_over()
  claim every outcome in result.outcomes { is_borne_out(outcome, result.ending) }

  // No stake that's awake is left out, and none that sleeps is shown.
  claim every stake: Stake {
    (any outcome in result.outcomes { outcome.stake == stake })
      == (plan.stakes.has(stake) and today.fate(stake.piece) == :at_home)
  }

  var village = copy today
  var outcomes = plan.awake(today)
    .filter(stake => stake.month < today.month)
    .map(stake => Outcome { stake, failure: :month_passed })
  while not village.is_over() {
    invariant followed(village, plan.stakes) == followed(today, plan.stakes)
    invariant is_month_start(today, plan.stakes, village)
    invariant tells_turns_so_far(outcomes, today, plan.stakes, village, 0)

    spec start = village
    for turn, stake in plan.stakes {
      invariant village == after_turns(start, plan.stakes[..turn])
      invariant tells_turns_so_far(outcomes, today, plan.stakes, village, turn)
      invariant every i, it in plan.stakes {
        if i >= turn or it.month != start.month { village.fate(it.piece) == start.fate(it.piece) }
      }

      if stake.month != village.month or not stake.is_awake(today) { continue }
      outcomes.push(Outcome { stake, failure: take_turn(edit village, stake) })
    }

    village.send_cart()
  }

  Forecast { outcomes, ending: village }
}

// Loads a stake's piece, or says why it can't.
fn take_turn(edit village: Village, stake: Stake) -> Failure? {
  claim village == logbook.loaded(old village, Load { piece: stake.piece, plot: stake.plot })
  claim (result is none) == (old village).accepts(stake.piece, stake.plot)

  village.load(stake.piece, stake.plot) catch refusal {
    return match refusal {
      // Before the last cart, only the lava settles a piece that was never loaded.
      :already_settled => Failure.lava_first
      :unwilling(family) => Failure.unwilling(family)
      :too_heavy => Failure.cart_full
      :plot_taken => Failure.plot_taken
    }
  }

  none
}

pub fn Forecast.outcome_of(self, piece: Piece) -> Outcome? {
  @outcomes.first_where(outcome => outcome.stake.piece == piece)
}

pub fn Forecast.outcome_at(self, plot: Plot) -> Outcome? {
  @outcomes.first_where(outcome => outcome.stake.plot == plot)
}

// The stakes that would go.
pub fn Forecast.going(self) -> List<Stake> {
  @outcomes.filter(outcome => outcome.failure is none).map(outcome => outcome.stake)
}

// Gives each of this month's stakes its turn on the real cart.
pub fn load_as_planned(edit book: Logbook, plan: Plan) {
  spec before = (old book).village()
  claim book.village() == after_turns(before, plan.stakes)

  // Nothing is unloaded, or sent to another plot.
  claim book.village().adds_cargo_to(before)

  // The forecast is the same once the cart is loaded, and again once it's sent. After the last
  // cart, it's the village itself.
  claim followed(book.village(), plan.stakes) == followed(before, plan.stakes)
  claim followed(book.village().a_month_on(), plan.stakes) == followed(before, plan.stakes)

  today = book.village()
  for turn, stake in plan.stakes {
    invariant book.village() == after_turns(today, plan.stakes[..turn])

    if stake.month == today.month and stake.is_awake(today) { book.load(stake.piece, stake.plot) }
  }

  proof turns_are_spent(today, plan.stakes, book.village())
}

// The cart once each of this month's stakes that's awake has been offered to it, in turn.
spec fn after_turns(start: Village, stakes: [Stake]) -> Village {
  claim result.adds_cargo_to(start)
  claim every piece: Piece {
    result.fate(piece) == start.fate(piece) or any stake in stakes { stake.piece == piece }
  }

  if stakes.size == 0 { return start }
  (before, last) = (after_turns(start, stakes[..stakes.size - 1]), stakes[stakes.size - 1])
  if last.month != start.month or start.fate(last.piece) != :at_home { return before }
  logbook.loaded(before, Load { piece: last.piece, plot: last.plot })
}

// Where the move ends, for a carter who only loads as planned and sends the cart.
spec fn followed(start: Village, stakes: [Stake]) -> Village {
  decreases 10 - start.month

  if start.month == 10 { return start }
  followed(after_turns(start, stakes).a_month_on(), stakes)
}

// A stake that's said to go has its plot in its month, and one that's said to fail has no plot.
spec fn is_borne_out(outcome: Outcome, village: Village) -> Bool {
  Stake { piece, plot, month } = outcome.stake
  if outcome.failure is not none { return village.fate(piece).plot() is none }
  village.fate(piece)
    == if month == village.month { Fate.on_cart(plot) } else { :moved(plot, month) }
}
