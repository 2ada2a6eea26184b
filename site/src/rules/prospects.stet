// What the carter could still bring about. The hints on the page come from here.
import ./customs { Blend, Custom }
import ./land { Plot }
import ./pieces { Piece }
import ./village { Village }

// The customs that would come a step nearer if a piece went to a plot.
pub fn helped(village: Village, piece: Piece, plot: Plot) -> List<Custom> {
  customs.needing(piece).filter(
    custom => customs.loss(village, custom) is none
      and would_join(village, custom.needs, piece, plot)
  )
}

// The blends whose other half a piece would be beside on a plot.
pub fn blended(village: Village, piece: Piece, plot: Plot) -> List<Blend> {
  Blend.all.filter(
    blend => blend.needs().has(piece)
      and can_begin(village, blend)
      and would_join(village, blend.needs(), piece, plot)
  )
}

pub fn can_begin(village: Village, blend: Blend) -> Bool {
  fates = blend.needs().map(piece => village.fate(piece))
  if fates.any(fate => fate.is_settled() and fate.plot() is none) { return false }
  if blend.parents().any(custom => customs.standing(village, custom) == :kept) { return false }
  fates.any(fate => not fate.is_settled()) or customs.are_close(village, blend.family, blend.thing)
}

// The plot is free, some others of the group have plots, and all of these are close to each other.
fn would_join(village: Village, group: [Piece], piece: Piece, plot: Plot) -> Bool {
  if village.holder(plot) is not none { return false }
  var plots = group.filter(other => other != piece).filter_map(other => village.fate(other).plot())
  plots.push(plot)
  plots.size > 1 and plots.all(a => plots.all(b => land.center(a).is_close_to(land.center(b))))
}
