part of trade

// Any load that was bound for either plot is bound for the other.
spec fn swaps_loads(before: Village, after: Village, here: Plot, there: Plot) -> Bool {
  every piece: Piece { after.fate(piece) == before.fate(piece).swapped(here, there) }
}

// Any stake that was on either plot is on the other.
spec fn swaps_stakes(before: Plan, after: Plan, here: Plot, there: Plot) -> Bool {
  after.stakes.size == before.stakes.size and every turn, stake in before.stakes {
    after.stakes[turn] == Stake { ..stake, plot: land.swapped(stake.plot, here, there) }
  }
}
