// What the carter could still bring about. The hints on the page come from here. They go by the
// plots, with the rest of the cart as it's loaded, and don't count the carts that are left.
import ./customs { Blend, Custom }
import ./land { Plot }
import ./pieces { Piece }
import ./plan { Stake }
import ./village { Village }

// The plots as the hints see them. Of the stakes, those on free plots count as placed.
type Layout { village: read Village, stakes: List<Stake> }

fn Layout.new(village: Village, stakes: [Stake]) -> Layout {
  Layout { village, stakes: stakes.filter(stake => village.holder(stake.plot) is none) }
}

fn Layout.holder(self, plot: Plot) -> Piece? {
  @village.holder(plot) else @stakes.first_where(stake => stake.plot == plot)?.piece
}

fn Layout.plot(self, piece: Piece) -> Plot? {
  @village.fate(piece).plot() else @stakes.first_where(stake => stake.piece == piece)?.plot
}

// The customs that would come a step nearer if a piece went to a plot, and could then be finished.
pub fn helped(village: Village, piece: Piece, plot: Plot, stakes: [Stake] = []) -> List<Custom> {
  layout = Layout(village, stakes)
  if layout.holder(plot) is not none { return [] }
  customs.needing(piece).filter(
    custom => customs.loss(village, custom) is none and would_help(layout, custom, piece, plot)
  )
}

// The blends that could begin if a piece went to a plot, beside its other half.
pub fn blended(village: Village, piece: Piece, plot: Plot, stakes: [Stake] = []) -> List<Blend> {
  layout = Layout(village, stakes)
  if layout.holder(plot) is not none { return [] }
  Blend.all.filter(blend => blend.needs().has(piece) and would_blend(layout, blend, piece, plot))
}

pub fn can_begin(village: Village, blend: Blend) -> Bool {
  fates = blend.needs().map(piece => village.fate(piece))
  if fates.any(fate => fate.is_settled() and fate.plot() is none) { return false }
  if blend.parents().any(custom => customs.standing(village, custom) == :kept) { return false }
  match blend.needs().filter(piece => not village.fate(piece).is_settled()) {
    [] => customs.are_close(village, blend.family, blend.thing)
    [last] => {
      layout = Layout(village, [])
      open_plots(layout, last).any(plot => would_blend(layout, blend, last, plot))
    }
    else => true
  }
}

// With two of a custom's three pieces side by side, there has to be a plot for the third.
fn would_help(layout: Layout, custom: Custom, piece: Piece, plot: Plot) -> Bool {
  require custom.needs.size == 3

  plots = plots_of(layout, custom.needs, piece, plot)
  if plots.size == 1 or not are_neighbors(plots) { return false }
  plots.size == 3 or open_plots(layout, piece).any(it => it != plot and is_beside_all(it, plots))
}

// A custom that's kept can never merge.
fn would_blend(layout: Layout, blend: Blend, piece: Piece, plot: Plot) -> Bool {
  would_unite(layout, blend.needs(), piece, plot)
    and not blend.parents().any(custom => would_unite(layout, custom.needs, piece, plot))
}

fn would_unite(layout: Layout, group: [Piece], piece: Piece, plot: Plot) -> Bool {
  plots = plots_of(layout, group, piece, plot)
  plots.size == group.size and are_neighbors(plots)
}

// The plots that a group would have, if `piece` went to `plot`.
fn plots_of(layout: Layout, group: [Piece], piece: Piece, plot: Plot) -> List<Plot> {
  group.filter_map(it => if it == piece { some(plot) } else { layout.plot(it) })
}

// A piece that's on the cart, or staked, can keep its plot, or give it up.
fn open_plots(layout: Layout, piece: Piece) -> List<Plot> {
  land.plots().filter(plot => layout.holder(plot) is not some(holder) or holder == piece)
}

fn are_neighbors(plots: [Plot]) -> Bool { plots.all(plot => is_beside_all(plot, plots)) }

fn is_beside_all(plot: Plot, others: [Plot]) -> Bool {
  others.all(other => land.center(plot).is_close_to(land.center(other)))
}
