// The plan, in blue pencil. Nothing that's loaded or moved is drawn in outline, or in this color.
import browser
import ../rules/forecast { Outcome }
import ../rules/land
import ../rules/pieces { Piece }
import ../rules/village { Village }
import ../story/names
import ./brush { Pen, Spot, fill, oval, placed, spot, stroke, write }
import ./figures
import ./settlement { feet }

const pencil = "#24508f"
const tracing = "#e4eefb"
const red_pencil = "#c01f12"
const purple_pencil = "#9c1fb0"
const white = "#ffffff"
const sketch_scale = 0.75

pub fn paint(pen: Pen, village: Village, outcomes: [Outcome]) {
  // Lower stakes go first, so that no figure hides the name above it.
  for Outcome { stake, failure } in outcomes.sorted_by(it => -it.stake.plot) {
    color = if failure is none { pencil } else { red_pencil }
    at = feet(land.center(stake.plot))

    // On a plot that's taken, the stake stands aside for what's really there.
    is_aside = village.holder(stake.plot) is not none
    (stand, scale) = if is_aside { (at.plus(32.0, -12.0), 0.65) } else { (at, 1.0) }
    placed(pen, stand, scale, () => {
      paint_cord(pen, color)
      sketch(pen, stake.piece, color)
      write(pen, names.tag(stake.piece), Spot(0.0, 14.0), "italic 14px", color, halo: tracing)
      paint_month(pen, stake.month, color, failure is not none)
    })
  }
}

fn paint_cord(pen: Pen, color: Str) {
  pen.set_line_dash([5, 5])
  stroke(pen, color, 1.5, "M-32 -6a32 19 0 0 0 64 0a32 19 0 0 0 -64 0")
  pen.set_line_dash(List<Int>())
}

fn sketch(pen: Pen, piece: Piece, color: Str) {
  pen.global_alpha = 0.7
  for shape in figures.standing(piece) {
    placed(pen, Spot(shape.x * sketch_scale, 0.0), shape.scale * sketch_scale, () => {
      if shape.line is none { fill(pen, tracing, shape.path) }
      stroke(pen, color, 1.6, shape.path)
    })
  }

  pen.global_alpha = 1
}

// A stake that fails has a cross as well, so that it isn't told by its color alone.
fn paint_month(pen: Pen, month: Int, color: Str, has_failed: Bool) {
  placed(pen, Spot(18.0, -37.0), 1.0, () => {
    fill(pen, color, "M-20 -10H20V10H-20Z")
    write(pen, names.short_month_name(month), Spot(0.0, 5.0), "bold 16px", white, halo: color)
    if has_failed {
      oval(pen, white, Spot(-31.0, 0.0), 10.0, 10.0)
      stroke(pen, color, 3.0, "M-36 -5l10 10m0 -10l-10 10")
    }
  })
}

// This takes the one corner that the lock, the countdown and the weight leave free.
pub fn paint_no_stake(pen: Pen, piece: Piece) {
  at = spot(piece.home).plus(-29.0, 5.0)
  oval(pen, white, at, 13.0, 13.0)
  oval(pen, purple_pencil, at, 11.0, 11.0)
  write(pen, "?", at.plus(0.0, 6.0), "bold 18px", white, halo: "transparent")
}

pub fn paint_weights(pen: Pen, village: Village) {
  for piece in Piece.all {
    if village.fate(piece) != :at_home { continue }
    placed(pen, spot(piece.home).plus(31.0, 6.0), 1.0, () => {
      outline = "M-8 -9H-3V-13H3V-9H8L12 10H-12Z"
      stroke(pen, tracing, 3.0, outline)
      fill(pen, pencil, outline)
      write(pen, "{piece.weight}", Spot(0.0, 6.5), "bold 17px", white, halo: "transparent")
    })
  }
}
