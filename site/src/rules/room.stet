// Whether the new site still has plots that would keep a custom. Unlike the hints, this goes by the
// carts that have been sent, so a piece that's only loaded holds no plot.
import ./customs { Custom }
import ./land { Plot }
import ./pieces { Piece }
import ./village { Village }

part proofs/room

// Both the search and the claims look for three plots.
claim every custom: Custom { custom.needs.size == 3 }

pub fn has_no_room(village: Village, custom: Custom) -> Bool {
  claim result == is_shut_out(village, custom)

  customs.loss(village, custom) is none and not finds_plots(village, custom)
}

// A custom that has had no room is never kept, and never has room again.
pub proof fn room_never_returns(earlier: Village, later: Village, custom: Custom) {
  require later.follows(earlier) and is_shut_out(earlier, custom)

  claim customs.standing(later, custom) != :kept
  claim is_shut_out(later, custom) or customs.is_lost(later, custom)

  plots_only_dwindle(earlier, later, custom)
  if customs.standing(later, custom) == :kept { kept_has_plots(later, custom) }
}

pub proof fn loading_takes_no_room(empty: Village, loaded: Village, custom: Custom) {
  require loaded.adds_cargo_to(empty)

  claim is_shut_out(loaded, custom) == is_shut_out(empty, custom)

  // Each has the past of the other, so what lasts goes both ways.
  prove loaded.follows(empty) and empty.follows(loaded)

  plots_only_dwindle(empty, loaded, custom)
  loss_lasts(empty, loaded, custom)
  plots_only_dwindle(loaded, empty, custom)  // Unloading takes no plot away,
  loss_lasts(loaded, empty, custom)          // and it undoes no loss.
}

// It isn't lost, and no way of giving free plots to its unmoved pieces would keep it.
pub spec fn is_shut_out(village: Village, custom: Custom) -> Bool {
  opaque

  not customs.is_lost(village, custom) and not has_plots(village, custom)
}

spec fn has_plots(village: Village, custom: Custom) -> Bool {
  opaque

  any a: Plot {
    any b: Plot {
      any c: Plot { would_keep(village, custom, a, b, c) }
    }
  }
}

spec fn would_keep(village: Village, custom: Custom, a: Plot, b: Plot, c: Plot) -> Bool {
  could_have(village, custom.needs[0], a)
    and could_have(village, custom.needs[1], b)
    and could_have(village, custom.needs[2], c)
    and are_side_by_side(a, b)
    and are_side_by_side(a, c)
    and are_side_by_side(b, c)
}

spec fn could_have(village: Village, piece: Piece, plot: Plot) -> Bool {
  opaque

  if village.fate(piece) is :moved(own, _) { return plot == own }
  every other: Piece { village.fate(other) is not :moved(taken, _) or taken != plot }
}

spec fn are_side_by_side(a: Plot, b: Plot) -> Bool {
  opaque

  (p, q) = (land.center(a), land.center(b))
  a != b and (p.x - q.x) * (p.x - q.x) + (p.y - q.y) * (p.y - q.y) <= 100 * 100
}

fn finds_plots(village: Village, custom: Custom) -> Bool {
  claim result == has_plots(village, custom)

  firsts = plots_for(village, custom.needs[0])
  seconds = plots_for(village, custom.needs[1])
  thirds = plots_for(village, custom.needs[2])
  prove every a: Plot {
    every b: Plot {
      every c: Plot {
        would_keep(village, custom, a, b, c)
          == (firsts.has(a)
            and seconds.has(b)
            and thirds.has(c)
            and are_side_by_side(a, b)
            and are_side_by_side(a, c)
            and are_side_by_side(b, c))
      }
    }
  }

  has_triangle(firsts, seconds, thirds)
}

fn has_triangle(firsts: [Plot], seconds: [Plot], thirds: [Plot]) -> Bool {
  claim result == any a in firsts {
    any b in seconds {
      any c in thirds {
        are_side_by_side(a, b) and are_side_by_side(a, c) and are_side_by_side(b, c)
      }
    }
  }

  firsts.any(a => seconds.any(b => touch(a, b) and thirds.any(c => touch(a, c) and touch(b, c))))
}

// The plots on which a piece could end up.
fn plots_for(village: Village, piece: Piece) -> List<Plot> {
  claim every plot: Plot { result.has(plot) == could_have(village, piece, plot) }

  if village.fate(piece) is :moved(plot, _) { return [plot] }
  land.plots()
    .filter(plot => village.holder(plot) is not some(holder) or village.fate(holder) is :on_cart(_))
}

fn touch(a: Plot, b: Plot) -> Bool {
  claim result == are_side_by_side(a, b)

  a != b and land.center(a).is_close_to(land.center(b))
}
