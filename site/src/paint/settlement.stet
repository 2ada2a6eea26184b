// Both villages, with every piece where its fate has put it.
import browser
import ../rules/land { Point }
import ../rules/pieces { Piece }
import ../rules/village { Village }
import ../story/names
import ./brush { Pen, Spot, ink, oval, paint_shapes, spot, write }
import ./figures { Shape }

const church = Point(322, 424)

// A figure's feet are a little below the point that the rules measure from.
pub fn feet(point: Point) -> Spot { spot(point).plus(0.0, 14.0) }

pub fn stand(pen: Pen, shapes: [Shape], at: Spot, scale: F64 = 1.0) {
  oval(pen, "rgb(50 36 20 / 0.18)", at, 27.0 * scale, 6.0 * scale)
  paint_shapes(pen, shapes, at, scale)
}

// The buildings that no cart can take.
pub fn paint_shells(pen: Pen, village: Village) {
  if not village.lava.covers(church, village.month) { stand(pen, figures.nave(), feet(church)) }
  paint_shapes(pen, figures.tower(), feet(church), 1.0)

  pen.global_alpha = 0.55
  for family in pieces.families() {
    if village.fate(family).is_settled() and not village.lava.covers(family.home, village.month) {
      stand(pen, figures.empty_house(), feet(family.home))
    }
  }

  pen.global_alpha = 1
}

pub fn paint_pieces(pen: Pen, village: Village) {
  for piece in Piece.all.sorted_by(piece => village.position(piece)?.y else 0) {
    point = village.position(piece) else continue
    shapes = if village.fate(piece) is :walked(_) {
      figures.hut(piece)
    } else {
      figures.standing(piece)
    }

    stand(pen, shapes, feet(point))
  }

  for piece in Piece.all {
    if village.position(piece) is some(point) { paint_tag(pen, piece, point) }
  }
}

pub fn paint_tag(pen: Pen, piece: Piece, point: Point) {
  style = if piece.is_family() { "bold 15px" } else { "italic 15px" }
  write(pen, names.tag(piece), feet(point).plus(0.0, 16.0), style, ink)
}
