// The customs, drawn as ties between the people and things that they need.
import browser
import ../rules/customs
import ../rules/land
import ../rules/pieces { Piece }
import ../rules/plan { Stake }
import ../rules/prospects
import ../rules/village { Village }
import ../story/lore
import ./brush { Pen, Spot, fill, ink, oval, paper, placed, spot, stroke }
import ./settlement { feet }

// A custom that's being practiced. If that's on the new site, `since` is the month in which the
// last of it arrived.
pub data Circle { color: Literal, corners: List<Spot>, since: Int? }

pub fn circles(village: Village) -> List<Circle> {
  alive = customs.Custom.all.filter(custom => customs.standing(village, custom).is_alive())
  blends = customs.blends(village)
  alive.map(custom => circle(village, lore.of(custom).color, custom.needs))
    + blends.map(blend => circle(village, lore.of_blend(blend).color, blend.needs()))
}

fn circle(village: Village, color: Literal, pieces: [Piece]) -> Circle {
  corners = pieces.filter_map(piece => village.position(piece)).map(point => spot(point))
  arrivals =
    pieces.filter_map(it => if village.fate(it) is :moved(_, month) { some(month) } else { none })
  Circle { color, corners, since: arrivals.max() }
}

const flag_colors: List<Text> = ["#e8408a", "#ffc93a", "#2fb0d8", "#fffaf0", "#f0662a"]

// The new village hangs paper flags for each custom that it has. They go along the most level side,
// where they hide least.
pub fn paint_bunting(pen: Pen, all: [Circle]) {
  for each in all.filter(it => it.since is not none) {
    corners = each.corners.sorted_by(it => it.y)
    first = if corners.size == 3 and corners[1].y == corners[2].y { 1 } else { 0 }
    paint_flags(pen, corners[first].plus(0.0, -41.0), corners[first + 1].plus(0.0, -41.0))
  }
}

fn paint_flags(pen: Pen, from: Spot, to: Spot) {
  stroke(pen, "#7a5634", 1.5, "M{from.x} {from.y}v44M{to.x} {to.y}v44")
  sag = from.toward(to, 0.5).plus(0.0, 16.0)
  stroke(pen, ink, 0.7, "M{from.x} {from.y}Q{sag.x} {sag.y} {to.x} {to.y}")
  for i, color in flag_colors {
    share = F64(i + 2) / 8.0
    at = from.toward(sag, share).toward(sag.toward(to, share), share)
    fill(pen, color, "M{at.x - 4.0} {at.y}h8l-4 9Z")
  }
}

pub fn paint_circles(pen: Pen, all: [Circle]) {
  for each in all {
    outline = "M{each.corners.map(at => "{at.x} {at.y}").join("L")}Z"
    pen.global_alpha = 0.3
    fill(pen, each.color, outline)
    pen.global_alpha = 0.6
    stroke(pen, each.color, if each.corners.size == 2 { 9.0 } else { 2.0 }, outline)
  }

  pen.global_alpha = 1
}

// Ties a piece to each of its partners in a custom that can still be saved, however far off.
pub fn paint_ties(pen: Pen, village: Village, piece: Piece) {
  from = village.position(piece) else return
  for custom in customs.needing(piece) {
    if customs.loss(village, custom) is not none { continue }
    for to in custom.needs.filter_map(other => village.position(other)) {
      tie = "M{from.x} {from.y}L{to.x} {to.y}"
      stroke(pen, paper, 6.0, tie)
      stroke(pen, lore.of(custom).color, 3.5, tie)
      oval(pen, lore.of(custom).color, spot(to), 35.0, 35.0)
      oval(pen, paper, spot(to), 32.0, 32.0)
    }
  }
}

const star = "M0 -11L3 -4L11 -3L5 2L7 10L0 6L-7 10L-5 2L-11 -3L-3 -4Z"
const diamond = "M0 -9L7 0L0 9L-7 0Z"

// A free plot gets a star for each custom that it would help, and a diamond for each blend.
pub fn paint_hints(pen: Pen, village: Village, piece: Piece, stakes: [Stake]) {
  for plot in land.plots() {
    hints = prospects.helped(village, piece, plot, stakes: stakes)
        .map(it => (star, lore.of(it).color))
      + prospects.blended(village, piece, plot, stakes: stakes)
        .map(it => (diamond, lore.of_blend(it).color))
    for i, (shape, color) in hints {
      across = 19.0 * (F64(i) - F64(hints.size - 1) / 2.0)
      placed(pen, feet(land.center(plot)).plus(across, -6.0), 1.0, () => {
        fill(pen, color, shape)
        stroke(pen, ink, 1.0, shape)
      })
    }
  }
}
