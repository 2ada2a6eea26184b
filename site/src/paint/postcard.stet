// The valley fifty years later, when the cone is green and the new village has grown.
import browser
import math
import ../rules/land
import ../rules/pieces { Piece }
import ../rules/village { Village }
import ./brush { Pen, Spot, glow, oval, paint_shapes, scatter, spot, stroke, write }
import ./camera { Camera }
import ./figures
import ./settlement { feet, stand }
import ./terrain
import ./threads
import ./volcano

// The guide is pointing out the `shown` pieces.
pub data Postcard { village: Village, camera: Camera, guide: Spot, shown: List<Piece> }

const wall_colors: List<Literal> = ["#f3c9b8", "#f6e2a2", "#c5e0dc", "#dccdea"]

pub fn Postcard.paint_land(self, pen: Pen) {
  @camera.apply(pen)
  terrain.paint(pen, 0.0)
  volcano.paint_extinct(pen, @village.lava)
  @paint_streets(pen)
  settlement.paint_shells(pen, @village, 1.0)
  threads.paint_bunting(pen, threads.circles(@village))
  for piece in Piece.all.sorted_by(piece => @village.site(piece).y) {
    if @village.fate(piece) is not :buried(_) { @paint_piece(pen, piece) }
  }

  if not @shown.is_empty() { @paint_spotlight(pen) }
}

// Dims the valley, and paints again what the guide is pointing out. A buried thing is a ghost.
fn Postcard.paint_spotlight(self, pen: Pen) {
  pen.fill_style = "rgb(70 46 30 / 0.22)"
  pen.fill_rect(0, 0, land.width, land.height)
  for piece in @shown {
    glow(pen, "255 246 205", 1.0, spot(@village.site(piece)), 64.0)
  }

  for piece in @shown { @paint_piece(pen, piece) }
  for piece in @shown {
    settlement.paint_tag(pen, piece, @village.site(piece), size: 8.0 + 7.0 / @camera.zoom)
  }
}

// The children of the first settlers have built on the free plots around them.
fn Postcard.paint_streets(self, pen: Pen) {
  settled =
    land.plots().filter(plot => @village.holder(plot) is not none).map(plot => land.center(plot))
  built = land.plots().filter(plot => settled.any(it => it.is_close_to(land.center(plot))))
  for plot in built { oval(pen, "#dcc79c", spot(land.center(plot)), 46.0, 45.0) }
  for plot in built {
    at = feet(land.center(plot))
    for i in 0..14 {
      cobble = at.plus(scatter(i, plot) * 76.0 - 38.0, scatter(plot, i + 40) * 20.0)
      oval(pen, "#c7b085", cobble, 2.6, 1.4)
    }

    if @village.holder(plot) is none {
      walls = wall_colors[plot % wall_colors.size]
      stand(pen, figures.house("#b9a588", walls, "#cf9070"), at, scale: 0.8)
    }
  }
}

fn Postcard.paint_piece(self, pen: Pen, piece: Piece) {
  (shapes, at) = (figures.standing(piece), feet(@village.site(piece)))
  match @village.fate(piece) {
    :buried(_) => stand(pen, shapes, at, opacity: 0.4)
    :walked(_) => stand(pen, figures.hut(piece), at)
    else => stand(pen, shapes, at, scale: if piece is :jacaranda | :pear_tree { 1.3 } else { 1.0 })
  }
}

pub fn Postcard.paint_air(self, pen: Pen, seconds: F64) {
  @camera.apply(pen)
  lit = @shown.map(piece => spot(@village.site(piece)))
  for i, circle in threads.circles(@village) {
    if lit.is_empty() or circle.corners.all(it => lit.has(it)) {
      paint_dancers(pen, circle, seconds + F64(i))
    }
  }

  paint_shapes(pen, figures.guide(), @guide, 1.0)
  write(pen, "Lupe", @guide.plus(0.0, 12.0), "bold {6.0 + 7.0 / @camera.zoom}px", "#b4246a")

  for bird in 0..5 {
    x = (seconds * 14.0 + scatter(bird, 1) * 160.0 + 420.0).floor_mod(1300.0) - 50.0
    flap = 3.0 + 2.0 * (seconds * 5.0 + F64(bird)).sin()
    y = 50.0 + scatter(bird, 2) * 50.0
    stroke(pen, "#4a5560", 1.3, "M{x} {y}m-7 {-flap}l7 {flap}l7 {-flap}")
  }
}

// Children skip in a ring wherever a custom is alive.
fn paint_dancers(pen: Pen, circle: threads.Circle, seconds: F64) {
  rightmost = circle.corners.max_by(it => it.x) else return
  middle = rightmost.plus(41.0, 16.0)
  for child in 0..3 {
    angle = seconds * 0.9 + F64(child) * math.tau / 3.0
    hop = 1.5 * (seconds * 5.0 + F64(child)).sin().abs()
    at = middle.plus(9.0 * angle.cos(), 8.0 + 4.0 * angle.sin() - hop)
    paint_shapes(pen, figures.woman(circle.color, 0.0), at, 0.55)
  }
}
