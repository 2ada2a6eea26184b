import ../rules/customs { Custom }
import ../rules/games { best_game, play, with_loads }
import ../rules/land { Plot }
import ../rules/lava { Course }
import ../rules/logbook { Load, Logbook }
import ../rules/room

test "a piece is said to be where its fate has put it" {
  book = with_loads(play([]), [(:bell, 23)])
  expect whereabouts(book.village(), :bell) == "On the cart, bound for 3 Ox Lane."
  expect whereabouts(play([], months: 10).village(), :loom) == "Left standing in the old village."
}

test "a family counts those who have gone, and names only those who haven't" {
  expect reluctance(play([[(:rangels, 0)]]).village(), :ortegas)
    == "The lava is 160 paces from the house, and has to come within 130. That grows by 100 if Father Anselmo has gone."
  expect reluctance(best_game(:plaza).history()[5], :fausto).ends_with("has to come within 100.")
}

test "the last warning names who must walk, and buries nothing that will be left standing" {
  expect warning(play([], months: 9).village())
    == "This is the last cart. The lava will bury the jacaranda and the blue door. "
      + "The Galváns and the Tapia sisters will have to walk. "
      + "The big drum, the anvil, the radio, the loom and the dye vat will be left standing. "
      + "Bride's Blue and Radio Night will lapse."
}

test "customs are said to be left no room in the month that does it, and not again" {
  march: List<(Piece, Plot)> = [(:bravos, 0), (:hives, 6)]
  expect warning(with_loads(play([]), march).village())
    == "This leaves no room for Purple Waltz, Anvil Salute and Saint's Walk."
  expect warning(play([march]).village())
    == "The lava will bury the corn crib and the stone cross. Seed Blessing will lapse."
}

test "the warning about room comes last, and follows the plot" {
  book = play([[(:drum, 0)]])
  april = "The lava will bury the corn crib and the stone cross. Seed Blessing will lapse."
  expect warning(with_loads(book, [(:hives, 6)]).village())
    == "{april} This leaves no room for Purple Waltz."
  expect warning(with_loads(book, [(:hives, 7)]).village()) == april
}

test "a custom that will lapse isn't also said to have no room" {
  expect warning(with_loads(play([]), [(:bravos, 0), (:drum, 4)]).village())
    == "Purple Waltz will lapse."
}

test "a custom that's lost as it merges is a cost, but its partner that had lapsed isn't" {
  june = play([[(:bravos, 0), (:drum, 4)], [(:long_table, 1)]], months: 3).village()
  expect promise(june) == "This will begin Table Dance."
  expect warning(june)
    == "The lava will bury the oven, the bell and the beehives. "
      + "Telling the Bees and Bread Bell will lapse. "
      + "Souls' Supper will be lost, and live on only by merging."
}

test "two customs that are lost and merge in one month share a sentence" {
  book = play([[(:bravos, 0), (:long_table, 1)]], months: 3)
  expect warning(with_loads(book, [(:drum, 4)]).village()).ends_with(
    "will lapse. Souls' Supper and Purple Waltz will be lost, and live on only by merging."
  )
}

test "the last cart names what it leaves standing, and not what it carries" {
  book = play([[(:drum, 0)]], months: 9)
  expect warning(book.village())
    == "This is the last cart. The lava will bury the jacaranda and the blue door. "
      + "The Galváns and the Tapia sisters will have to walk. "
      + "The anvil, the radio, the loom and the dye vat will be left standing. "
      + "Bride's Blue and Radio Night will lapse."
  expect warning(with_loads(book, [(:radio, 1), (:dye_vat, 2)]).village())
    .contains(" walk. The anvil and the loom will be left standing. ")
}

// The warning as it would be written afterward, by someone who saw what the cart had done.
fn in_hindsight(before: Village, after: Village) -> Text {
  changed = Piece.all.filter(it => before.fate(it) != after.fate(it))
  lost = Custom.all.filter(it => customs.standing(before, it) is :in_old_village | :parted)
  cramped = Custom.all.filter(it => room.has_no_room(after, it) != room.has_no_room(before, it))
  sentences: List<(Text, Text)> = [
    ("This is _.", if after.month == 10 { "the last cart" } else { "" }),
    ("The lava will bury _.", names.list(changed.filter(it => after.fate(it) is :buried(_)))),
    ("_ will have to walk.", names.list(changed.filter(it => after.fate(it) is :walked(_)))),
    (
      "_ will be left standing.",
      names.list(changed.filter(it => after.fate(it) == :left_standing)),
    ),
    ("_ will lapse.", lore.titles(lost.filter(it => customs.standing(after, it) is :lapsed(_)))),
    (
      "_ will be lost, and live on only by merging.",
      lore.titles(lost.filter(it => customs.standing(after, it) == :merged)),
    ),
    ("This leaves no room for _.", lore.titles(cramped.filter(it => room.has_no_room(after, it)))),
  ]
  sentences
    .filter(((_, named)) => not named.is_empty())
    .map(((form, named)) => names.capitalized(form.replace("_", named)))
    .join(" ")
}

test "in any game, the warning names all that the cart then costs, and nothing else" (
  trips: [[Load; 4]; 10],
  course: Course,
) {
  var book = Logbook { course }
  for trip in trips {
    start = book.village()
    for load in trip { book.load(load.piece, load.plot) }
    warned = warning(book.village())
    book.send_cart()
    expect warned == in_hindsight(start, book.village())
  }
}

test "a merge is promised in the month that it happens, and in no other" {
  history = play([[(:rangels, 0), (:hives, 1)]], months: 6).history()
  expect history.map(village => promise(village))
    == ["", "", "", "", "This will begin Honeyed Seed.", "", ""]
}
