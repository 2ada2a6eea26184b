// What part of the valley the tour is looking at.
import browser
import ../rules/land { Point }
import ./brush { Pen, Spot, mix }

const width = F64(land.width)
const height = F64(land.height)
const closest = 2.8

pub data Camera { middle: Spot = Spot(width / 2.0, height / 2.0), zoom: F64 = 1.0 }

// The closest view that has room around all the points, or the whole valley if there are none.
pub fn framing(points: [Point]) -> Camera {
  (xs, ys) = (points.map(it => it.x).sorted(), points.map(it => it.y).sorted())
  if points.is_empty() { return Camera {} }
  (left, right, top, bottom) = (F64(xs[0]), F64(xs[xs.size - 1]), F64(ys[0]), F64(ys[ys.size - 1]))
  zoom = min(width / (right - left + 260.0), height / (bottom - top + 200.0))
  Camera {
    middle: Spot((left + right) / 2.0, (top + bottom) / 2.0),
    zoom: zoom.clamp(1.0, closest),
  }
}

pub fn Camera.toward(self, other: Camera, share: F64) -> Camera {
  Camera { middle: @middle.toward(other.middle, share), zoom: mix(@zoom, other.zoom, share) }
}

// The view stops at the valley's edges.
pub fn Camera.apply(self, pen: Pen) {
  left = (@middle.x * @zoom - width / 2.0).clamp(0.0, width * (@zoom - 1.0))
  top = (@middle.y * @zoom - height / 2.0).clamp(0.0, height * (@zoom - 1.0))
  pen.translate(-left, -top)
  pen.scale(@zoom, @zoom)
}
