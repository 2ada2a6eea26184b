// The customs, drawn as ties between the people and things that they need.
import browser
import ../rules/customs
import ../rules/land
import ../rules/pieces { Piece }
import ../rules/prospects
import ../rules/village { Village }
import ../story/lore
import ./brush { Pen, Spot, fill, ink, oval, paper, placed, spot, stroke }
import ./settlement { feet }

// A custom that's being practiced.
pub data Circle { color: Literal, corners: List<Spot> }

pub fn circles(village: Village) -> List<Circle> {
  alive = customs.Custom.all.filter(custom => customs.standing(village, custom).is_alive())
  alive.map(custom => circle(village, lore.of(custom).color, custom.needs))
    + customs.blends(village)
      .map(blend => circle(village, lore.of_blend(blend).color, blend.needs()))
}

fn circle(village: Village, color: Literal, pieces: [Piece]) -> Circle {
  Circle {
    color,
    corners: pieces.filter_map(piece => village.position(piece)).map(point => spot(point)),
  }
}

pub fn paint_circles(pen: Pen, village: Village) {
  for each in circles(village) {
    outline = "M{each.corners.map(at => "{at.x} {at.y}").join("L")}Z"
    pen.global_alpha = 0.3
    fill(pen, each.color, outline)
    pen.global_alpha = 0.6
    stroke(pen, each.color, if each.corners.size == 2 { 9.0 } else { 2.0 }, outline)
  }

  pen.global_alpha = 1
}

// Ties a piece to each of its partners in a custom that can still be saved, however far off.
pub fn paint_ties(pen: Pen, village: Village, piece: Piece) {
  from = village.position(piece) else return
  for custom in customs.needing(piece) {
    if customs.loss(village, custom) is not none { continue }
    for to in custom.needs.filter_map(other => village.position(other)) {
      tie = "M{from.x} {from.y}L{to.x} {to.y}"
      stroke(pen, paper, 6.0, tie)
      stroke(pen, lore.of(custom).color, 3.5, tie)
      oval(pen, lore.of(custom).color, spot(to), 35.0, 35.0)
      oval(pen, paper, spot(to), 32.0, 32.0)
    }
  }
}

const star = "M0 -11L3 -4L11 -3L5 2L7 10L0 6L-7 10L-5 2L-11 -3L-3 -4Z"
const diamond = "M0 -9L7 0L0 9L-7 0Z"

// A free plot gets a star for each custom that it would help, and a diamond for each blend.
pub fn paint_hints(pen: Pen, village: Village, piece: Piece) {
  for plot in land.plots() {
    hints = prospects.helped(village, piece, plot).map(it => (star, lore.of(it).color))
      + prospects.blended(village, piece, plot).map(it => (diamond, lore.of_blend(it).color))
    for i, (shape, color) in hints {
      across = 19.0 * (F64(i) - F64(hints.size - 1) / 2.0)
      placed(pen, feet(land.center(plot)).plus(across, -6.0), 1.0, () => {
        fill(pen, color, shape)
        stroke(pen, ink, 1.0, shape)
      })
    }
  }
}
