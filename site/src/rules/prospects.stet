// What the carter could still bring about. The hints on the page come from here. They go by the
// plots, with the rest of the cart as it's loaded, and don't count the carts that are left.
import ./customs { Blend, Custom }
import ./land { Plot }
import ./pieces { Piece }
import ./village { Village }

// The customs that would come a step nearer if a piece went to a plot, and could then be finished.
pub fn helped(village: Village, piece: Piece, plot: Plot) -> List<Custom> {
  if village.holder(plot) is not none { return [] }
  customs.needing(piece).filter(
    custom => customs.loss(village, custom) is none and would_help(village, custom, piece, plot)
  )
}

// The blends that could begin if a piece went to a plot, beside its other half.
pub fn blended(village: Village, piece: Piece, plot: Plot) -> List<Blend> {
  if village.holder(plot) is not none { return [] }
  Blend.all.filter(blend => blend.needs().has(piece) and would_blend(village, blend, piece, plot))
}

pub fn can_begin(village: Village, blend: Blend) -> Bool {
  fates = blend.needs().map(piece => village.fate(piece))
  if fates.any(fate => fate.is_settled() and fate.plot() is none) { return false }
  if blend.parents().any(custom => customs.standing(village, custom) == :kept) { return false }
  match blend.needs().filter(piece => not village.fate(piece).is_settled()) {
    [] => customs.are_close(village, blend.family, blend.thing)
    [last] => open_plots(village, last).any(plot => would_blend(village, blend, last, plot))
    else => true
  }
}

// With two of a custom's three pieces side by side, there has to be a plot for the third.
fn would_help(village: Village, custom: Custom, piece: Piece, plot: Plot) -> Bool {
  require custom.needs.size == 3

  plots = plots_of(village, custom.needs, piece, plot)
  if plots.size == 1 or not are_neighbors(plots) { return false }
  plots.size == 3 or open_plots(village, piece).any(it => it != plot and is_beside_all(it, plots))
}

// A custom that's kept can never merge.
fn would_blend(village: Village, blend: Blend, piece: Piece, plot: Plot) -> Bool {
  would_unite(village, blend.needs(), piece, plot)
    and not blend.parents().any(custom => would_unite(village, custom.needs, piece, plot))
}

fn would_unite(village: Village, group: [Piece], piece: Piece, plot: Plot) -> Bool {
  plots = plots_of(village, group, piece, plot)
  plots.size == group.size and are_neighbors(plots)
}

// The plots that a group would have, if `piece` went to `plot`.
fn plots_of(village: Village, group: [Piece], piece: Piece, plot: Plot) -> List<Plot> {
  group.filter_map(it => if it == piece { some(plot) } else { village.fate(it).plot() })
}

// A piece that's on the cart can keep its plot, or give it up.
fn open_plots(village: Village, piece: Piece) -> List<Plot> {
  land.plots().filter(plot => village.holder(plot) is not some(holder) or holder == piece)
}

fn are_neighbors(plots: [Plot]) -> Bool { plots.all(plot => is_beside_all(plot, plots)) }

fn is_beside_all(plot: Plot, others: [Plot]) -> Bool {
  others.all(other => land.center(plot).is_close_to(land.center(other)))
}
