part of trade

// Two plots are swapped on the cart if `one` is a load, and otherwise in the plan.
spec fn is_swap(
  today: Village,
  plan: Plan,
  after: Village,
  new_plan: Plan,
  one: Piece,
  here: Plot,
  there: Plot,
) -> Bool {
  (every piece: Piece {
    after.fate(piece)
      == if is_load(today, one) {
        today.fate(piece).swapped(here, there)
      } else {
        today.fate(piece)
      }
  })
    and new_plan.stakes.size == plan.stakes.size
    and every turn, stake in plan.stakes {
      new_plan.stakes[turn]
        == if is_load(today, one) {
          stake
        } else {
          Stake { ..stake, plot: land.swapped(stake.plot, here, there) }
        }
    }
}

// With no obstacle, the plots are the two pieces' alone, before the swap and after it.
proof fn a_swap_is_a_trade(
  today: Village,
  plan: Plan,
  after: Village,
  new_plan: Plan,
  one: Piece,
  other: Piece,
  here: Plot,
  there: Plot,
) {
  require obstacle(today, plan, one, other, false) is none
  require destination(today, plan, one) == here and destination(today, plan, other) == there
  require is_swap(today, plan, after, new_plan, one, here, there)

  claim moves_only_their_loads(today, after, one, other)
  claim moves_only_their_stakes(plan, new_plan, one, other)
  claim destination(after, new_plan, one) == there and destination(after, new_plan, other) == here
  claim obstacle(after, new_plan, one, other, false) is none
}
