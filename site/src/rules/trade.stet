// Two pieces trade plots. Each may be a stake or a load.
import ./land { Plot }
import ./logbook { Logbook }
import ./pieces { Piece }
import ./plan { Plan }
import ./village { Village }

// `taken` and `staked` name a third piece, which stands in the way of a stake and a load.
pub type Obstacle = not_bound(Piece) | planning | taken(Piece, Plot) | staked(Piece, Plot)

// The plot that a piece is bound for, on the cart or by a stake that's awake.
pub fn destination(today: Village, plan: Plan, piece: Piece) -> Plot? {
  claim every plot: Plot {
    (result == plot)
      == (today.fate(piece) == :on_cart(plot)
        or (today.fate(piece) == :at_home
          and any stake in plan.stakes { stake.piece == piece and stake.plot == plot }))
  }

  match today.fate(piece) {
    :on_cart(plot) => plot
    :at_home => plan.stake_of(piece)?.plot
    else => none
  }
}

// Whom a piece would trade with by choosing a plot, unless that's its own or is empty. Where a plot
// is both staked and taken, a stake meets the stake, and a load meets the holder.
pub fn partner(today: Village, plan: Plan, piece: Piece, plot: Plot) -> Piece? {
  if destination(today, plan, piece) == plot { return none }
  staked = plan.awake(today).first_where(stake => stake.plot == plot)?.piece
  holder = today.holder(plot)
  if holder is none or (staked is not none and today.fate(piece) == :at_home) {
    staked
  } else {
    holder
  }
}

// Why two pieces can't trade, unless they can.
pub fn obstacle(
  today: Village,
  plan: Plan,
  one: Piece,
  other: Piece,
  is_planning: Bool,
) -> Obstacle? {
  here = destination(today, plan, one) else return :not_bound(one)
  there = destination(today, plan, other) else return :not_bound(other)
  if not has_load(today, one, other) { return none }
  if is_planning { return :planning }
  if not has_stake(today, one, other) { return none }

  // A stake and a load change both the plan and the cart, so both plots must be theirs in each.
  if third_at(today, plan, one, other, here) is some(found) { return found }
  third_at(today, plan, one, other, there)
}

fn third_at(today: Village, plan: Plan, one: Piece, other: Piece, plot: Plot) -> Obstacle? {
  if today.holder(plot) is some(third) and third != one and third != other {
    return :taken(third, plot)
  }

  stake =
    try plan.stakes.first_where(it => it.plot == plot and it.piece != one and it.piece != other)
  :staked(stake.piece, plot)
}

fn has_load(today: Village, one: Piece, other: Piece) -> Bool {
  today.fate(one) != :at_home or today.fate(other) != :at_home
}

fn has_stake(today: Village, one: Piece, other: Piece) -> Bool {
  today.fate(one) == :at_home or today.fate(other) == :at_home
}

// The plots that a piece can trade with.
pub fn open_plots(today: Village, plan: Plan, piece: Piece, is_planning: Bool) -> List<Plot> {
  land.plots().filter(plot => {
    partner(today, plan, piece, plot) is some(other)
      and obstacle(today, plan, piece, other, is_planning) is none
  })
}

// Gives each of two pieces the other's plot. If there's an obstacle, it does nothing.
pub fn make(edit book: Logbook, edit plan: Plan, one: Piece, other: Piece, is_planning: Bool) {
  today = book.village()
  if obstacle(today, plan, one, other, is_planning) is not none { return }
  here = destination(today, plan, one) else panic("a piece that's not bound is an obstacle")
  there = destination(today, plan, other) else panic("a piece that's not bound is an obstacle")
  if has_load(today, one, other) { book.swap_plots(here, there) }
  if has_stake(today, one, other) { plan.swap_plots(here, there) }
}
