part of customs

// The old village, the new site and the huts are out of each other's reach.
proof fn neighbors_came_the_same_way(village: Village, a: Piece, b: Piece) {
  require within_100_paces(village, a, b)

  claim came_the_same_way(village, a, b)
}

spec fn came_the_same_way(village: Village, a: Piece, b: Piece) -> Bool {
  (village.fate(a) is :moved(_, _)) == (village.fate(b) is :moved(_, _))
    and (village.fate(a) is :walked(_)) == (village.fate(b) is :walked(_))
}

// A blend's family and thing weren't neighbors in the old village.
proof fn strangers_meet_on_the_new_site(village: Village, blend: Blend) {
  claim if within_100_paces(village, blend.family, blend.thing) {
    village.fate(blend.family) is :moved(_, _) and village.fate(blend.thing) is :moved(_, _)
  }
}

// A custom that's together is wholly on one bank and has had no loss. At the end, any other has.
proof fn together_or_lost(village: Village, custom: Custom) {
  claim if is_together(village, custom) {
    not is_lost(village, custom)
      and ((every piece in custom.needs { village.fate(piece) is :moved(_, _) })
        or every piece in custom.needs { village.fate(piece) is :at_home | :on_cart(_) })
  }

  claim if village.is_over() { is_together(village, custom) or is_lost(village, custom) }

  prove any piece in custom.needs { not piece.is_family() }
  prove every a in custom.needs {
    every b in custom.needs {
      if within_100_paces(village, a, b) { came_the_same_way(village, a, b) }
    }
  } by {
    neighbors_came_the_same_way(village, a, b)
  }

  // Every custom has a family, which is never left standing, and a thing, which never walks.
  prove any piece in custom.needs { piece.is_family() }
  prove if is_together(village, custom) {
    every piece in custom.needs { village.fate(piece) is :at_home | :on_cart(_) | :moved(_, _) }
  }

  prove every a in custom.needs {
    concerns(custom, :buried(a))
      and concerns(custom, :walked(a))
      and concerns(custom, :left_behind(a))
  }

  prove every a in custom.needs {
    every b in custom.needs { concerns(custom, :too_far(a, b)) }
  }
}

proof fn neighbors_last(earlier: Village, later: Village, a: Piece, b: Piece) {
  require later.follows(earlier)

  claim if earlier.fate(a) is :moved(_, _) and earlier.fate(b) is :moved(_, _) {
    within_100_paces(later, a, b) == within_100_paces(earlier, a, b)
  }
}
