import ./paint/brush { Spot }
import ./paint/camera { Camera }
import ./rules/games { drawn_game }
import ./rules/land
import ./rules/lava { Course }
import ./rules/logbook { Load, Logbook }
import ./rules/pieces { Piece }

const top_of_church = Spot(305.0, 360.0)

fn shows(lens: Camera, at: Spot) -> Bool {
  spans(at.x, lens.middle.x, lens.zoom, F64(land.width))
    and spans(at.y, lens.middle.y, lens.zoom, F64(land.height))
}

// A view is moved back from the valley's edge, so that it's always full.
fn spans(place: F64, middle: F64, zoom: F64, whole: F64) -> Bool {
  half = whole / zoom / 2.0
  (place - middle.clamp(half, whole - half)).abs() < half
}

// Carrying what's most urgent leaves the lava few things, which may all be in one corner.
fn rescue(course: Course, abandoned: [Piece]) -> Village {
  var book = Logbook { course }
  for _ in 0..10 {
    start = book.village()
    for piece in pieces.things().sorted_by(it => start.carts_left_for(it) else 99) {
      if not abandoned.has(piece) { book.load(piece, Int(piece)) }
    }

    book.send_cart()
  }

  book.village()
}

test "each stop shows the guide, and all that she points out" (
  course: Course,
  abandoned: List<Piece>,
  trips: [List<Load>; 10],
) {
  drawn = drawn_game(course, trips).village()
  for village in [rescue(course, abandoned), drawn] {
    for sight in tour.stops(village) {
      picture = view_of(village, sight)
      expect shows(picture.camera, picture.guide)
      expect sight.pieces.all(piece => shows(picture.camera, spot(village.site(piece))))
      if sight.speech.any(it => it.contains("the church")) {
        expect shows(picture.camera, top_of_church)
      }
    }
  }
}
