import ../rules/village

expect title(:door) == "The blue door" and title(:chela) == "Doña Chela"
expect capitalized("") == ""

test "no two pieces share a name or a tag" {
  expect Set.of(Piece.all.map(piece => name(piece))).size == 25
  expect Set.of(Piece.all.map(piece => tag(piece))).size == 25
}

expect list([]) == "" and list([:bell]) == "the bell"
expect list([:bell, :oven, :fausto]) == "the bell, the oven and Don Fausto"
expect months.size == village.cart_count
