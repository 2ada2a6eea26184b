expect title(:door) == "The blue door" and title(:chela) == "Doña Chela"
expect capitalized("") == ""

test "no two pieces share a name or a tag" {
  expect Set.of(Piece.all.map(piece => name(piece))).size == 25
  expect Set.of(Piece.all.map(piece => tag(piece))).size == 25
}
