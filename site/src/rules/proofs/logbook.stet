part of logbook

proof fn trips_follow(course: Course, trips: [List<Load>], month: Int) {
  require 0 <= month <= trips.size

  claim after_trips(course, trips).follows(after_trips(course, trips[..month]))

  if month < trips.size { trips_follow(course, trips[..trips.size - 1], month) }
}

// Any list of loads that were on the cart together puts just those back on it.
proof fn cargo_replays(start: Village, full: Village, loads: [Load]) {
  require start.has_empty_cart() and full.adds_cargo_to(start)
  require every load in loads { full.fate(load.piece) == :on_cart(load.plot) }

  claim every piece: Piece {
    after_loads(start, loads).fate(piece)
      == if full.fate(piece) is :on_cart(plot) and loads.has(Load { piece, plot }) {
        full.fate(piece)
      } else {
        start.fate(piece)
      }
  }

  if loads.size > 0 {
    (rest, last) = (loads[..loads.size - 1], loads[loads.size - 1])
    cargo_replays(start, full, rest)
    village.cargo_fits_again(full, after_loads(start, rest), last.piece, last.plot)
  }
}
