// The strokes that every painter uses. Shapes are written as SVG paths.
import browser
import math { tau }
import ../rules/land { Point }
import ./figures { Shape }

pub type Pen = CanvasRenderingContext2D

pub const ink: Literal = "#3b2a20"
pub const paper = "#fbf3df"

const typeface =
  `"Iowan Old Style", "Palatino Linotype", Palatino, Georgia, "Liberation Serif", serif`

// A place in the picture, which unlike a Point may be between two paces.
pub data Spot { x: F64, y: F64 }

pub fn Spot.new(x: F64, y: F64) -> Spot { Spot { x, y } }

pub fn spot(point: Point) -> Spot { Spot(F64(point.x), F64(point.y)) }

pub fn Spot.plus(self, across: F64, down: F64) -> Spot { Spot(@x + across, @y + down) }

pub fn Spot.toward(self, other: Spot, share: F64) -> Spot {
  Spot(mix(@x, other.x, share), mix(@y, other.y, share))
}

pub fn mix(from: F64, to: F64, share: F64) -> F64 { from + (to - from) * share }

// How far a value has come between two others, from 0 to 1.
pub fn share_of(value: F64, from: F64, to: F64) -> F64 {
  if value >= to { 1.0 } else if value <= from { 0.0 } else { (value - from) / (to - from) }
}

// A number from 0 to 1 that looks random, but is the same each time that the picture is painted.
pub fn scatter(index: Int, salt: Int) -> F64 {
  ((F64(index) * 12.9898 + F64(salt) * 78.233).sin() * 43758.5453).floor_mod(1.0)
}

pub fn fill(pen: Pen, color: Str, path: Str) {
  pen.fill_style = color
  pen.fill(Path2D(path), :nonzero)
}

pub fn stroke(pen: Pen, color: Str, width: F64, path: Str) {
  pen.stroke_style = color
  pen.line_width = width
  pen.stroke(Path2D(path))
}

pub fn oval(pen: Pen, color: Str, at: Spot, across: F64, down: F64) {
  pen.fill_style = color
  pen.begin_path()
  pen.ellipse(at.x, at.y, across, down, 0, 0, tau)
  pen.fill()
}

// A disc that fades toward its edge. `rgb` is three numbers, such as "255 120 0".
pub fn glow(pen: Pen, rgb: Str, strength: F64, at: Spot, radius: F64) {
  fade = pen.create_radial_gradient(at.x, at.y, 0, at.x, at.y, radius)
  fade.add_color_stop(0, "rgb({rgb} / {strength})")
  fade.add_color_stop(1, "rgb({rgb} / 0)")
  pen.fill_style = fade
  pen.fill_rect(at.x - radius, at.y - radius, radius * 2.0, radius * 2.0)
}

// Paints with the origin moved to `at`.
pub fn placed(pen: Pen, at: Spot, scale: F64, paint: fn()) {
  pen.save()
  pen.translate(at.x, at.y)
  pen.scale(scale, scale)
  paint()
  pen.restore()
}

pub fn paint_shapes(pen: Pen, shapes: [Shape], at: Spot, scale: F64) {
  for shape in shapes {
    placed(pen, at.plus(shape.x * scale, 0.0), scale * shape.scale, () => {
      if shape.line is some(width) {
        stroke(pen, shape.color, width, shape.path)
      } else {
        fill(pen, shape.color, shape.path)
        stroke(pen, ink, 1.1, shape.path)
      }
    })
  }
}

// The words are centered, and have a halo so that they can be read on any ground.
pub fn write(pen: Pen, words: Str, at: Spot, style: Str, color: Str, halo: Str = paper) {
  pen.font = "{style} {typeface}"
  pen.text_align = :center
  pen.stroke_style = halo
  pen.line_width = 3.5
  pen.stroke_text(words, at.x, at.y)
  pen.fill_style = color
  pen.fill_text(words, at.x, at.y)
}
