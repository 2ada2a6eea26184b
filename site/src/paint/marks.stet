// The marks that help the carter to plan.
import browser
import math { tau }
import ../rules/land { Plot, Point }
import ../rules/pieces { Piece }
import ../rules/village { Village }
import ./brush { Pen, Spot, fill, glow, ink, oval, paper, placed, spot, stroke, write }
import ./settlement { feet }

pub fn paint_plots(pen: Pen, village: Village, is_choosing: Bool) {
  color = if is_choosing { "rgb(255 250 225 / 0.7)" } else { "rgb(240 232 180 / 0.4)" }
  for plot in land.plots() {
    at = feet(land.center(plot)).plus(0.0, -6.0)
    oval(pen, if village.holder(plot) is none { color } else { "#e2c892" }, at, 32.0, 19.0)
  }
}

pub fn paint_halo(pen: Pen, point: Point) {
  glow(pen, "255 255 235", 1.0, spot(point), 58.0)
  ring(pen, "#b4431f", 3.0, point, 38)
}

const gold = "#ffd23a"

// A plot that can be traded with has a ring under what's on it, and arrows over that.
pub fn paint_trade_ring(pen: Pen, plot: Plot) { ring(pen, gold, 5.0, land.center(plot), 35) }

pub fn paint_trade_arrows(pen: Pen, plot: Plot) {
  at = spot(land.center(plot)).plus(-27.0, 3.0)
  oval(pen, ink, at, 13.0, 13.0)
  placed(pen, at, 1.0, () => stroke(pen, gold, 2.0, "M-7 -4H7l-4 -4M7 4H-7l4 4"))
}

// The family will agree once the lava crosses this ring.
pub fn paint_alarm(pen: Pen, village: Village, piece: Piece) {
  if village.refusal(piece) is some(:unwilling(family)) {
    pen.set_line_dash([7, 7])
    ring(pen, "#7a1f12", 2.5, family.piece.home, village.alarm_paces(family))
    pen.set_line_dash(List<Int>())
  }
}

fn ring(pen: Pen, color: Str, width: F64, center: Point, radius: Int) {
  pen.stroke_style = color
  pen.line_width = width
  pen.begin_path()
  pen.arc(center.x, center.y, radius, 0, tau)
  pen.stroke()
}

pub fn paint_badges(pen: Pen, village: Village) {
  for piece in Piece.all {
    if village.fate(piece) != :at_home { continue }
    if village.refusal(piece) is some(:unwilling(_)) {
      paint_lock(pen, spot(piece.home).plus(-28.0, -18.0))
    }

    if village.carts_left_for(piece) is some(carts) and carts <= 3 {
      paint_countdown(pen, carts, spot(piece.home).plus(28.0, -20.0))
    }
  }
}

fn paint_lock(pen: Pen, at: Spot) {
  oval(pen, paper, at, 9.0, 9.0)
  placed(pen, at, 0.9, () => {
    stroke(pen, "#6b5a4c", 1.8, "M-3 0V-3a3 3 0 0 1 6 0V0")
    fill(pen, "#6b5a4c", "M-5 -1H5V6H-5Z")
  })
}

fn paint_countdown(pen: Pen, carts: Int, at: Spot) {
  (color, digit) = if carts == 1 { ("#d0281a", "#ffffff") } else { ("#ffc24a", ink) }
  oval(pen, paper, at, 13.0, 13.0)
  oval(pen, color, at, 11.0, 11.0)
  write(pen, "{carts}", at.plus(0.0, 5.5), "bold 17px", digit, halo: color)
}
