// How a month plays out. `trip` runs from 0, as the cart leaves, to 1, when all is still again.
import browser
import math { pi }
import ./brush { Pen, Spot, fill, ink, oval, placed, share_of, stroke }

const arrives = 0.42
const turns_back = 0.58

const road: List<Spot> = [
  Spot(572.0, 598.0), Spot(660.0, 600.0), Spot(704.0, 622.0), Spot(730.0, 678.0),
  Spot(800.0, 688.0), Spot(875.0, 688.0), Spot(950.0, 688.0),
]

pub fn unloading(trip: F64) -> F64 { share_of(trip, arrives, turns_back) }

pub fn flowing(trip: F64) -> F64 { share_of(trip, 0.35, 0.95) }

fn along(route: [Spot], share: F64) -> Spot {
  distance = share * F64(route.size - 1)
  leg = distance.floor().to_int_clamped(0, route.size - 2)
  route[leg].toward(route[leg + 1], distance - F64(leg))
}

fn cart_spot(trip: F64) -> Spot {
  along(road, share_of(trip, 0.0, arrives) - share_of(trip, turns_back, 1.0))
}

// Where one of `count` loads sits on the cart.
pub fn seat(index: Int, count: Int, trip: F64) -> Spot {
  across = (F64(index) + 0.5) / F64(count) - 0.5
  cart_spot(min(trip, arrives)).plus(-14.0 + across * 56.0, -21.0)
}

// A load rides to the foot of the steps, and then hops up to its plot.
pub fn rider(index: Int, count: Int, plot: Spot, trip: F64) -> Spot {
  share = unloading(trip)
  seat(index, count, trip).toward(plot, share).plus(0.0, -40.0 * (share * pi).sin())
}

pub fn walker(home: Spot, hut: Spot, trip: F64) -> Spot {
  route: List<Spot> = [home, home.toward(road[0], 0.5)] + road[..4] + [hut]
  along(route, trip).plus(0.0, -2.0 * (trip * 60.0).sin().abs())
}

// After its last trip, the cart stays on the new side.
pub fn paint_cart(pen: Pen, progress: F64, comes_back: Bool) {
  trip = if comes_back { progress } else { min(progress, arrives) }
  at = cart_spot(trip)
  oval(pen, "rgb(50 36 20 / 0.18)", at.plus(6.0, 0.0), 50.0, 5.0)
  placed(pen, at, 1.0, () => {
    if turns_back < trip < 1.0 { pen.scale(-1, 1) }
    paint_ox(pen, 4.0 * ((at.x - road[0].x) / 9.0).sin())
    stroke(pen, "#5d3d24", 2.5, "M10 -18L42 -25M-43 -18V-30M14 -18V-30")
    stroke(pen, ink, 8.0, "M-41 -18H12")
    stroke(pen, "#c4482c", 6.0, "M-41 -18H12")
    paint_wheel(pen, at.x / 11.0)
  })
}

fn paint_ox(pen: Pen, stride: F64) {
  body = "M22 -10Q17 -27 28 -26H38Q43 -31 47 -25L56 -24L60 -15Q54 -11 49 -16L46 -10Z"
  stroke(
    pen,
    "#5f5044",
    3.0,
    "M25 -12l{stride} 12M29 -12l{-stride} 12M40 -12l{-stride} 12M44 -12l{stride} 12",
  )
  fill(pen, "#efe6d6", body)
  stroke(pen, ink, 1.1, body)
  stroke(pen, ink, 1.8, "M51 -25q-4 -4 -1 -8M55 -24q5 -3 3 -8M54 -20h.1")
}

fn paint_wheel(pen: Pen, turn: F64) {
  placed(pen, Spot(-15.0, -10.0), 1.0, () => {
    oval(pen, ink, Spot(0.0, 0.0), 11.5, 11.5)
    oval(pen, "#e0b04a", Spot(0.0, 0.0), 9.0, 9.0)
    pen.rotate(turn)
    stroke(pen, ink, 1.4, "M-9 0H9M-4.5 -8L4.5 8M4.5 -8L-4.5 8")
  })
}
