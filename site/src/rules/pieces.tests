import ./land

expect families().size == 8 and things().size == 17

test "a family owns itself, and heeds only others" (family: Family) {
  expect family.piece.owner == family
  expect not family.heeds.is_empty() and not family.heeds.has(family)
}

test "the old village, the new site and the huts are out of each other's reach" {
  for plot in land.plots() {
    expect not Piece.all.any(piece => piece.home.is_close_to(land.center(plot)))
    expect not Family.all.any(family => family.hut.is_close_to(land.center(plot)))
  }

  for family in Family.all {
    expect not Piece.all.any(piece => piece.home.is_close_to(family.hut))
  }
}
