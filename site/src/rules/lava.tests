import ./land
import ./pieces { Family, Piece }

fn two_lobes() -> Lava {
  Lava {
    lobes: [
      Lobe { center: Point(0, 0), radius: 50, day: 0 },
      Lobe { center: Point(0, 100), radius: 20, day: 31 },
    ],
  }
}

test "a lobe covers its ground from the end of the month in which it arrives" {
  expect two_lobes().covers(Point(30, 40), 0)
  expect not two_lobes().covers(Point(30, 41), 0)
  expect not two_lobes().covers(Point(0, 110), 1)
  expect two_lobes().covers(Point(0, 110), 2)
}

test "the distance is to the nearest edge that has arrived" {
  expect two_lobes().paces_from(Point(0, 200), 1) == 150
  expect two_lobes().paces_from(Point(0, 200), 2) == 80
  expect two_lobes().paces_from(Point(0, 10), 0) == 0
  expect Lava { lobes: [] }.paces_from(Point(0, 0), 3) is none
}

test "the distance that's shown is the one that the rules go by" (course: Course, piece: Piece) {
  lava = course.lava()
  for months in 0..=10 {
    paces = lava.paces_from(piece.home, months) else panic("there's no lava")
    expect lava.is_within(paces, piece.home, months)
    expect paces == 0 or not lava.is_within(paces - 1, piece.home, months)
  }
}

test "the lava spares every home at first, and never crosses the river" (course: Course) {
  lava = course.lava()
  expect not Piece.all.any(piece => lava.covers(piece.home, 1))
  expect not land.plots().any(plot => lava.covers(land.center(plot), 600))
  expect not Family.all.any(family => lava.covers(family.hut, 600))
}
