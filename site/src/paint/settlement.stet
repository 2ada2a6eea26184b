// Both villages, with every piece where its fate has put it.
import browser
import ../rules/land { Point, church }
import ../rules/pieces { Piece }
import ../rules/village { Village }
import ../story/names
import ./brush { Pen, Spot, glow, ink, mix, oval, paint_shapes, share_of, spot, write }
import ./figures { Shape }
import ./journey

const riding_scale = 0.7

// A figure's feet are a little below the point that the rules measure from.
pub fn feet(point: Point) -> Spot { spot(point).plus(0.0, 14.0) }

pub fn stand(pen: Pen, shapes: [Shape], at: Spot, scale: F64 = 1.0, opacity: F64 = 1.0) {
  pen.global_alpha = opacity
  oval(pen, "rgb(50 36 20 / 0.18)", at, 27.0 * scale, 6.0 * scale)
  paint_shapes(pen, shapes, at, scale)
  pen.global_alpha = 1
}

// The buildings that no cart can take.
pub fn paint_shells(pen: Pen, village: Village, trip: F64) {
  stand_until_buried(pen, village, figures.nave(), church, trip)
  paint_shapes(pen, figures.tower(), feet(church), 1.0)
  for family in pieces.families() {
    if village.fate(family).is_settled() {
      stand_until_buried(pen, village, figures.ruin(), family.home, trip)
    }
  }
}

// In the month that the lava reaches it, a thing flares up and sinks.
fn stand_until_buried(pen: Pen, village: Village, shapes: [Shape], point: Point, trip: F64) {
  if village.lava.covers(point, village.month - 1) { return }
  sunk = if village.lava.covers(point, village.month) { share_of(trip, 0.75, 1.0) } else { 0.0 }
  if sunk == 1.0 { return }
  stand(pen, shapes, feet(point), scale: 1.0 - 0.4 * sunk, opacity: 1.0 - sunk)
  if sunk > 0.0 {
    glow(pen, "255 190 60", 4.0 * sunk * (1.0 - sunk), spot(point), 46.0)
  }
}

pub fn paint_pieces(pen: Pen, village: Village, trip: F64) {
  for piece in Piece.all.sorted_by(piece => village.site(piece).y) {
    paint_piece(pen, village, piece, trip)
  }

  journey.paint_cart(pen, trip, not village.is_over())
  cargo = village.cargo()
  for index, piece in cargo {
    paint_shapes(pen, figures.riding(piece), journey.seat(index, cargo.size, 0.0), riding_scale)
  }
}

fn paint_piece(pen: Pen, village: Village, piece: Piece, trip: F64) {
  shapes = figures.standing(piece)
  at = feet(village.site(piece))
  match village.fate(piece) {
    :buried(_) => stand_until_buried(pen, village, shapes, piece.home, trip)
    :on_cart(plot) => {
      stand(pen, shapes, at, opacity: 0.3)
      stand(pen, shapes, feet(land.center(plot)), opacity: 0.65)
    }
    :moved(_, _) if is_traveling(village, piece, trip) => paint_rider(pen, village, piece, at, trip)
    :walked(_) if is_traveling(village, piece, trip) =>
      paint_shapes(pen, figures.riding(piece), journey.walker(feet(piece.home), at, trip), 1.0)
    :walked(_) => stand(pen, figures.hut(piece), at)
    :at_home | :left_standing | :moved(_, _) => stand(pen, shapes, at)
  }
}

fn is_traveling(village: Village, piece: Piece, trip: F64) -> Bool {
  match village.fate(piece) {
    :moved(_, month) => month == village.month - 1 and journey.unloading(trip) < 1.0
    :walked(month) => month == village.month - 1 and trip < 1.0
    else => false
  }
}

fn paint_rider(pen: Pen, village: Village, piece: Piece, plot: Spot, trip: F64) {
  riders = village.moved_in(village.month - 1)
  index = riders.find(piece) else panic("a rider was moved last month")
  scale = mix(riding_scale, 1.0, journey.unloading(trip))
  paint_shapes(pen, figures.riding(piece), journey.rider(index, riders.size, plot, trip), scale)
}

pub fn paint_tags(pen: Pen, village: Village, trip: F64) {
  for piece in Piece.all {
    if is_traveling(village, piece, trip) { continue }
    if village.position(piece) is some(point) { paint_tag(pen, piece, point) }
    if village.fate(piece) is :on_cart(plot) { paint_tag(pen, piece, land.center(plot)) }
  }
}

pub fn paint_tag(pen: Pen, piece: Piece, point: Point, size: F64 = 15.0) {
  style = if piece.is_family() { "bold {size}px" } else { "italic {size}px" }
  write(pen, names.tag(piece), feet(point).plus(0.0, 14.0), style, ink)
}
