// Where a stake may be set, and which months suit it.
import ./forecast { Forecast }
import ./land { Plot }
import ./pieces { Piece }
import ./plan { Month, Plan, Stake }
import ./village { Village, cart_count }

pub fn months_left(today: Village) -> List<Month> {
  var months = List<Month>()
  for month in today.month..cart_count { months.push(month) }
  months
}

// The months in which a piece would go to a plot, without stopping another that now goes.
pub fn suitable_months(today: Village, plan: Plan, piece: Piece, plot: Plot) -> List<Month> {
  others = Forecast(today, plan).going().filter(stake => stake.piece != piece)
  months_left(today).filter(month => {
    stake = Stake { piece, plot, month }
    going = Forecast(today, with_stake(copy plan, stake)).going()
    going.has(stake) and others.all(other => going.has(other))
  })
}

// A stake that's in the plan already keeps its turn.
fn with_stake(take plan: Plan, stake: Stake) -> Plan {
  if not plan.stakes.has(stake) { plan.add(stake) }
  plan
}

// Stakes a piece at home on a free plot, or moves its stake there. Otherwise it does nothing.
pub fn place(edit plan: Plan, today: Village, piece: Piece, plot: Plot) {
  // No other stake that the player can see is lost or changed.
  claim every other in old plan.stakes {
    if other.piece != piece and today.fate(other.piece) == :at_home { plan.stakes.has(other) }
  }

  if today.fate(piece) != :at_home or today.holder(plot) is not none { return }
  if plan.awake(today).any(stake => stake.plot == plot) { return }

  if plan.stake_of(piece) is not none { return plan.set_plot(piece, plot) }
  month = suitable_months(today, plan, piece, plot).last() else last_chance(today, piece)
  plan.add(Stake { piece, plot, month })
}

// The month when the lava reaches a piece, or else December.
fn last_chance(today: Village, piece: Piece) -> Month {
  carts = today.carts_left_for(piece) else return cart_count - 1
  today.month + carts - 1
}
