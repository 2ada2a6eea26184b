// Two stakes trade plots, or two loads do.
import ./land { Plot }
import ./logbook { Logbook }
import ./pieces { Piece }
import ./plan { Plan, Stake }
import ./village { Village }

part proofs/trade

pub type Obstacle = not_bound(Piece) | stake_and_load | planning

// A trade gives a new game or a new plan, and never both.
pub type Trade = of_loads(Logbook) | of_stakes(Plan) | refused(Obstacle)

// The plot that a piece is bound for, on the cart or by a stake that's awake.
pub fn destination(today: Village, plan: Plan, piece: Piece) -> Plot? {
  claim every plot: Plot {
    (result == plot)
      == (today.fate(piece) == :on_cart(plot)
        or (today.fate(piece) == :at_home
          and any stake in plan.stakes { stake.piece == piece and stake.plot == plot }))
  }

  match today.fate(piece) {
    :on_cart(plot) => plot
    :at_home => plan.stake_of(piece)?.plot
    else => none
  }
}

// Whom a piece would trade with by choosing a plot, unless that's its own or is empty. Where a plot
// is both staked and taken, a stake meets the stake, and a load meets the holder.
pub fn partner(today: Village, plan: Plan, piece: Piece, plot: Plot) -> Piece? {
  // A partner that isn't bound for the plot has been moved there already.
  claim if result is some(other) {
    destination(today, plan, other) == plot or today.fate(other) is :moved(_, _)
  }

  if destination(today, plan, piece) == plot { return none }
  staked = plan.awake(today).first_where(stake => stake.plot == plot)?.piece
  holder = today.holder(plot)
  if holder is none or (staked is not none and today.fate(piece) == :at_home) {
    staked
  } else {
    holder
  }
}

// Why two pieces can't trade, unless they can.
pub fn obstacle(
  today: Village,
  plan: Plan,
  one: Piece,
  other: Piece,
  is_planning: Bool,
) -> Obstacle? {
  // Two stakes can always trade, and so can two loads with Plan off, however full the cart is. A
  // stake and a load never can.
  claim (result is none)
    == (destination(today, plan, one) is not none
      and destination(today, plan, other) is not none
      and match (today.fate(one), today.fate(other)) {
        (:at_home, :at_home) => true
        (:on_cart(_), :on_cart(_)) => not is_planning
        else => false
      })

  if destination(today, plan, one) is none { return :not_bound(one) }
  if destination(today, plan, other) is none { return :not_bound(other) }
  if is_load(today, one) != is_load(today, other) { return :stake_and_load }
  if is_load(today, one) and is_planning { :planning } else { none }
}

// Why a piece can't trade with any other. That's all that could stop it from trading with itself.
pub fn own_obstacle(today: Village, plan: Plan, piece: Piece, is_planning: Bool) -> Obstacle? {
  obstacle(today, plan, piece, piece, is_planning)
}

fn is_load(today: Village, piece: Piece) -> Bool { today.fate(piece) is :on_cart(_) }

// The plots that a piece can trade with.
pub fn open_plots(today: Village, plan: Plan, piece: Piece, is_planning: Bool) -> List<Plot> {
  land.plots().filter(plot => {
    partner(today, plan, piece, plot) is some(other)
      and obstacle(today, plan, piece, other, is_planning) is none
  })
}

// The game, or else the plan, once each of two pieces has the other's plot.
pub fn traded(
  book: Logbook,
  plan: Plan,
  one: Piece,
  other: Piece,
  is_planning: Bool = false,
) -> Trade {
  spec before = book.village()
  claim never panics
  claim terminates

  // It's refused just when there's an obstacle.
  claim obstacle(before, plan, one, other, is_planning)
    == if result is :refused(reason) { some(reason) } else { none }

  // Planning changes nothing real. Only two loads can change the game, and only with Plan off.
  claim if result is :of_loads(_) {
    not is_planning and before.fate(one) is :on_cart(_) and before.fate(other) is :on_cart(_)
  }

  claim if result is :of_loads(new_book) {
    destination(new_book.village(), plan, one) == destination(before, plan, other)
      and destination(new_book.village(), plan, other) == destination(before, plan, one)
      and moves_only_their_loads(before, new_book.village(), one, other)
      and new_book.course == book.course
      and new_book.trips == book.trips
  }

  // Only two stakes can change the plan.
  claim if result is :of_stakes(_) {
    before.fate(one) == :at_home and before.fate(other) == :at_home
  }

  claim if result is :of_stakes(new_plan) {
    destination(before, new_plan, one) == destination(before, plan, other)
      and destination(before, new_plan, other) == destination(before, plan, one)
      and moves_only_their_stakes(plan, new_plan, one, other)
  }

  // This is for the proof that a second trade undoes the first.
  claim if destination(before, plan, one) is some(here)
      and destination(before, plan, other) is some(there) {
    match result {
      :of_loads(new_book) => swaps_loads(before, new_book.village(), here, there)
      :of_stakes(new_plan) => swaps_stakes(plan, new_plan, here, there)
      :refused(_) => true
    }
  }

  today = book.village()
  if obstacle(today, plan, one, other, is_planning) is some(reason) { return :refused(reason) }
  here = destination(today, plan, one) else panic("a piece that's not bound is an obstacle")
  there = destination(today, plan, other) else panic("a piece that's not bound is an obstacle")
  if is_load(today, one) {
    var new_book = copy book
    new_book.swap_plots(here, there)
    :of_loads(new_book)
  } else {
    var new_plan = copy plan
    new_plan.swap_plots(here, there)
    :of_stakes(new_plan)
  }
}

// The cart carries what it carried, and no third piece's fate changes.
spec fn moves_only_their_loads(before: Village, after: Village, one: Piece, other: Piece) -> Bool {
  every piece: Piece {
    if (piece == one or piece == other) and before.fate(piece) is :on_cart(_) {
      after.fate(piece) is :on_cart(_)
    } else {
      after.fate(piece) == before.fate(piece)
    }
  }
}

// Every stake keeps its month and its turn, and a third piece's keeps its plot, even if it sleeps.
spec fn moves_only_their_stakes(before: Plan, after: Plan, one: Piece, other: Piece) -> Bool {
  after.stakes.size == before.stakes.size and every turn, stake in before.stakes {
    after.stakes[turn].piece == stake.piece
      and after.stakes[turn].month == stake.month
      and (after.stakes[turn].plot == stake.plot or stake.piece == one or stake.piece == other)
  }
}

// Whatever is staked, a load that chooses another's plot meets that load, and with Plan off they
// trade. Whatever plot it chooses, the game comes out as it would with any other plan.
pub proof fn no_stake_sways_a_load(
  book: Logbook,
  plan: Plan,
  any_plan: Plan,
  one: Piece,
  plot: Plot,
) {
  require book.village().fate(one) is :on_cart(_)

  spec today = book.village()
  claim every other: Piece {
    if other != one and today.fate(other) == :on_cart(plot) {
      partner(today, plan, one, plot) == other and obstacle(today, plan, one, other, false) is none
    }
  }

  claim every other: Piece {
    match (traded(book, plan, one, other), traded(book, any_plan, one, other)) {
      (:of_loads(ours), :of_loads(theirs)) => ours.village() == theirs.village()
      (:refused(_), :refused(_)) => true
      else => false
    }
  }
}

// Trading the same two again, from either's card, puts everything back as it was.
pub proof fn trading_again_undoes_it(
  book: Logbook,
  plan: Plan,
  one: Piece,
  other: Piece,
  is_planning: Bool,
  first: Piece,
  second: Piece,
) {
  require (first, second) == (one, other) or (first, second) == (other, one)

  claim match traded(book, plan, one, other, is_planning: is_planning) {
    :of_loads(once) => traded(once, plan, first, second, is_planning: is_planning)
        is :of_loads(twice)
      and twice.village() == book.village()
      and twice.trips == book.trips
    :of_stakes(once) =>
      traded(book, once, first, second, is_planning: is_planning) == :of_stakes(plan)
    :refused(_) => traded(book, plan, first, second, is_planning: is_planning) is :refused(_)
  }

  if traded(book, plan, one, other, is_planning: is_planning) is :of_loads(once)
      and traded(once, plan, first, second, is_planning: is_planning) is :of_loads(twice) {
    prove every piece: Piece { twice.village().fate(piece) == book.village().fate(piece) }
    prove twice.village().lava == book.village().lava
    village.same_fates(twice.village(), book.village())
  }
}
