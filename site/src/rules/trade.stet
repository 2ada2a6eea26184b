// Two stakes trade plots, or two loads do.
import ./land { Plot }
import ./logbook { Logbook }
import ./pieces { Piece }
import ./plan { Plan, Stake }
import ./village { Village }

part proofs/trade

pub type Obstacle = not_bound(Piece) | stake_and_load | planning

// The plot that a piece is bound for, on the cart or by a stake that's awake.
pub fn destination(today: Village, plan: Plan, piece: Piece) -> Plot? {
  claim every plot: Plot {
    (result == plot)
      == (today.fate(piece) == :on_cart(plot)
        or (today.fate(piece) == :at_home
          and any stake in plan.stakes { stake.piece == piece and stake.plot == plot }))
  }

  match today.fate(piece) {
    :on_cart(plot) => plot
    :at_home => plan.stake_of(piece)?.plot
    else => none
  }
}

// Whom a piece would trade with by choosing a plot, unless that's its own or is empty. Where a plot
// is both staked and taken, a stake meets the stake, and a load meets the holder.
pub fn partner(today: Village, plan: Plan, piece: Piece, plot: Plot) -> Piece? {
  if destination(today, plan, piece) == plot { return none }
  staked = plan.awake(today).first_where(stake => stake.plot == plot)?.piece
  holder = today.holder(plot)
  if holder is none or (staked is not none and today.fate(piece) == :at_home) {
    staked
  } else {
    holder
  }
}

// Why two pieces can't trade, unless they can.
pub fn obstacle(
  today: Village,
  plan: Plan,
  one: Piece,
  other: Piece,
  is_planning: Bool,
) -> Obstacle? {
  // Two stakes can always trade, and so can two loads with Plan off, however full the cart is. A
  // stake and a load never can.
  claim (result is none)
    == (destination(today, plan, one) is not none
      and destination(today, plan, other) is not none
      and match (today.fate(one), today.fate(other)) {
        (:at_home, :at_home) => true
        (:on_cart(_), :on_cart(_)) => not is_planning
        else => false
      })

  if destination(today, plan, one) is none { return :not_bound(one) }
  if destination(today, plan, other) is none { return :not_bound(other) }
  if is_load(today, one) != is_load(today, other) { return :stake_and_load }
  if is_load(today, one) and is_planning { :planning } else { none }
}

pub fn is_load(today: Village, piece: Piece) -> Bool { today.fate(piece) is :on_cart(_) }

// The plots that a piece can trade with.
pub fn open_plots(today: Village, plan: Plan, piece: Piece, is_planning: Bool) -> List<Plot> {
  land.plots().filter(plot => {
    partner(today, plan, piece, plot) is some(other)
      and obstacle(today, plan, piece, other, is_planning) is none
  })
}

// The game and the plan once each of two pieces has the other's plot. An obstacle leaves them be.
pub fn traded(
  take book: Logbook,
  take plan: Plan,
  one: Piece,
  other: Piece,
  is_planning: Bool = false,
) -> (Logbook, Plan) {
  spec before = (old book).village()
  claim never panics
  claim terminates

  // It's made whole, or not at all.
  claim if obstacle(before, old plan, one, other, is_planning) is none {
    destination(result.0.village(), result.1, one) == destination(before, old plan, other)
      and destination(result.0.village(), result.1, other) == destination(before, old plan, one)
  } else {
    result.0 == old book and result.1 == old plan
  }

  claim result.0.course == old book.course and result.0.trips == old book.trips
  claim moves_only_their_loads(before, result.0.village(), one, other)
  claim moves_only_their_stakes(old plan, result.1, one, other)

  // Planning changes nothing real. Only two loads can change the game, and only with Plan off.
  claim result.0 == old book
    or (not is_planning and before.fate(one) is :on_cart(_) and before.fate(other) is :on_cart(_))

  // Only two stakes can change the plan.
  claim result.1 == old plan or (before.fate(one) == :at_home and before.fate(other) == :at_home)

  // This is for the proof that a second trade undoes the first.
  claim if obstacle(before, old plan, one, other, is_planning) is none
      and destination(before, old plan, one) is some(here)
      and destination(before, old plan, other) is some(there) {
    is_swap(before, old plan, result.0.village(), result.1, one, here, there)
  }

  today = book.village()
  if obstacle(today, plan, one, other, is_planning) is not none { return (book, plan) }
  here = destination(today, plan, one) else panic("a piece that's not bound is an obstacle")
  there = destination(today, plan, other) else panic("a piece that's not bound is an obstacle")
  if is_load(today, one) {
    book.swap_plots(here, there)
    prove is_swap(today, old plan, book.village(), plan, one, here, there)
  } else {
    plan.swap_plots(here, there)
    prove is_swap(today, old plan, book.village(), plan, one, here, there)
  }

  proof a_swap_is_a_trade(today, old plan, book.village(), plan, one, other, here, there)
  (book, plan)
}

// The cart carries what it carried, and no third piece's fate changes.
spec fn moves_only_their_loads(before: Village, after: Village, one: Piece, other: Piece) -> Bool {
  every piece: Piece {
    if (piece == one or piece == other) and before.fate(piece) is :on_cart(_) {
      after.fate(piece) is :on_cart(_)
    } else {
      after.fate(piece) == before.fate(piece)
    }
  }
}

// Every stake keeps its month and its turn, and a third piece's keeps its plot, even if it sleeps.
spec fn moves_only_their_stakes(before: Plan, after: Plan, one: Piece, other: Piece) -> Bool {
  after.stakes.size == before.stakes.size and every turn, stake in before.stakes {
    after.stakes[turn].piece == stake.piece
      and after.stakes[turn].month == stake.month
      and (after.stakes[turn].plot == stake.plot or stake.piece == one or stake.piece == other)
  }
}

// Whatever is staked, a load that chooses another's plot meets that load, and with Plan off they
// trade. Whatever plot it chooses, the game comes out as it would with any other plan.
pub proof fn no_stake_sways_a_load(
  book: Logbook,
  plan: Plan,
  any_plan: Plan,
  one: Piece,
  plot: Plot,
) {
  require book.village().fate(one) is :on_cart(_)

  spec today = book.village()
  claim every other: Piece {
    if other != one and today.fate(other) == :on_cart(plot) {
      partner(today, plan, one, plot) == other and obstacle(today, plan, one, other, false) is none
    }
  }

  claim every other: Piece {
    traded(book, plan, one, other).0.village() == traded(book, any_plan, one, other).0.village()
  }
}

// Trading the same two again, from either's card, puts everything back as it was.
pub proof fn trading_again_undoes_it(
  book: Logbook,
  plan: Plan,
  one: Piece,
  other: Piece,
  is_planning: Bool,
  first: Piece,
  second: Piece,
) {
  require (first, second) == (one, other) or (first, second) == (other, one)

  spec once = traded(book, plan, one, other, is_planning: is_planning)
  spec twice = traded(once.0, once.1, first, second, is_planning: is_planning)
  claim twice.0.village() == book.village() and twice.0.trips == book.trips and twice.1 == plan

  if obstacle(book.village(), plan, one, other, is_planning) is none
      and destination(book.village(), plan, one) is some(here)
      and destination(book.village(), plan, other) is some(there) {
    a_swap_is_a_trade(book.village(), plan, once.0.village(), once.1, one, other, here, there)
    prove obstacle(once.0.village(), once.1, first, second, is_planning) is none
    prove is_swap(once.0.village(), once.1, twice.0.village(), twice.1, one, here, there)
    prove every piece: Piece { twice.0.village().fate(piece) == book.village().fate(piece) }
    prove twice.0.village().lava == book.village().lava
    village.same_fates(twice.0.village(), book.village())
  } else {
    prove obstacle(book.village(), plan, first, second, is_planning) is not none
  }
}
