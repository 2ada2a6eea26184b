part of village

// What went on the cart in one order can go on in any other, even if some of it is left off.
pub proof fn cargo_fits_again(full: Village, partial: Village, piece: Piece, plot: Plot) {
  require full.adds_cargo_to(partial) and full.fate(piece) == :on_cart(plot)

  claim partial.accepts(piece, plot)

  if piece.owner is some(family) {
    count_same(
      family.heeds,
      other => full.fates[Int(other.piece)] is :moved(_, _) | :walked(_),
      other => partial.fates[Int(other.piece)] is :moved(_, _) | :walked(_),
    )
  }

  sum_differs_at(
    Piece.all,
    Int(piece),
    it => burden(it, partial.fates[Int(it)]),
    it => if it == piece { piece.weight } else { burden(it, partial.fates[Int(it)]) },
  )
  sum_le(
    Piece.all,
    it => if it == piece { piece.weight } else { burden(it, partial.fates[Int(it)]) },
    it => burden(it, full.fates[Int(it)]),
  )
}

// Loading more never makes way for a piece that was refused.
pub proof fn refusal_lasts(partial: Village, full: Village, piece: Piece, plot: Plot) {
  require full.adds_cargo_to(partial)

  claim if full.fate(piece) == :at_home and full.accepts(piece, plot) {
    partial.accepts(piece, plot)
  }

  sum_le(Piece.all, it => burden(it, partial.fates[Int(it)]), it => burden(it, full.fates[Int(it)]))
}

pub proof fn same_fates(one: Village, other: Village) {
  require every piece: Piece { one.fate(piece) == other.fate(piece) }
  require one.lava == other.lava and one.month == other.month

  claim one == other
}
