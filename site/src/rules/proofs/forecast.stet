part of forecast

// As a month of the forecast begins, nothing that's at home today is on the cart, and no stake
// that's still to come has its plot.
spec fn is_month_start(today: Village, stakes: [Stake], village: Village) -> Bool {
  (every piece: Piece {
    if today.fate(piece) == :at_home {
      village.fate(piece) is not :on_cart(_)
    } else {
      village.fate(piece) != :at_home
    }
  })
    and every stake in stakes {
      if stake.is_awake(today) and stake.month >= village.month {
        village.fate(stake.piece).plot() is none
      }
    }
}

// There's a true outcome for each stake of an earlier month, and for this month's before `turn`.
spec fn tells_turns_so_far(
  outcomes: [Outcome],
  today: Village,
  stakes: [Stake],
  village: Village,
  turn: Int,
) -> Bool {
  require 0 <= turn <= stakes.size

  (every outcome in outcomes { is_borne_out(outcome, village) }) and every it: Stake {
    (any outcome in outcomes { outcome.stake == it })
      == (it.is_awake(today)
        and ((stakes.has(it) and it.month < village.month)
          or (stakes[..turn].has(it) and it.month == village.month)))
  }
}

// A stake that has had its turn would be refused on any fuller cart, so a second turn does nothing.
proof fn turns_are_spent(start: Village, stakes: [Stake], full: Village) {
  require every j in 0..stakes.size {
    every i in 0..j { stakes[i].piece != stakes[j].piece }
  }

  require full.adds_cargo_to(after_turns(start, stakes))

  claim after_turns(full, stakes) == full

  if stakes.size > 0 {
    (rest, last) = (stakes[..stakes.size - 1], stakes[stakes.size - 1])
    prove after_turns(start, stakes).adds_cargo_to(after_turns(start, rest))
    turns_are_spent(start, rest, full)
    village.refusal_lasts(after_turns(start, rest), full, last.piece, last.plot)
  }
}
