part of room

// Any plots that would keep a custom later on would have kept it earlier.
proof fn plots_only_dwindle(earlier: Village, later: Village, custom: Custom) {
  require later.follows(earlier)

  claim if has_plots(later, custom) { has_plots(earlier, custom) }

  prove every piece: Piece {
    every plot: Plot {
      if could_have(later, piece, plot) { could_have(earlier, piece, plot) }
    }
  }
}

// The plots that a kept custom stands on are ones that would keep it.
proof fn kept_has_plots(village: Village, custom: Custom) {
  require customs.standing(village, custom) == :kept

  claim has_plots(village, custom)

  (x, y, z) = (custom.needs[0], custom.needs[1], custom.needs[2])
  prove x != y and x != z and y != z
  prove custom.needs.has(x) and custom.needs.has(y) and custom.needs.has(z)
  if village.fate(x) is :moved(a, _)
      and village.fate(y) is :moved(b, _)
      and village.fate(z) is :moved(c, _) {
    prove are_side_by_side(a, b)
    prove are_side_by_side(a, c)
    prove are_side_by_side(b, c)
    prove would_keep(village, custom, a, b, c)
  }
}

proof fn loss_lasts(earlier: Village, later: Village, custom: Custom) {
  require later.follows(earlier)

  claim if customs.is_lost(earlier, custom) { customs.is_lost(later, custom) }
}
