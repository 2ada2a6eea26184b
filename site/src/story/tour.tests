import ../rules/games { best_game, drawn_game, mixed_game, play }
import ../rules/lava { Course }
import ../rules/logbook { Load }
import ../rules/pieces { Family }

fn speech(village: Village, title: Str) -> List<Text> {
  stops(village).first_where(it => it.title == title)?.speech else []
}

fn shown(village: Village, title: Str) -> List<Piece> {
  stops(village).first_where(it => it.title == title)?.pieces else []
}

test "the tour explains the village by the carter's own choices" {
  village = mixed_game().village()
  expect speech(village, "The first load")[0]
    .contains("March of 1943, and it was the Rangels, the grindstone and the beehives.")
  expect speech(village, "Bread Bell")[0]
    == "The carter brought the bell in May, then the Ortegas and Father Anselmo in June, and set them side by side."
  expect speech(village, "Honeyed Seed")[0]
    .starts_with("We couldn't keep Seed Blessing and Telling the Bees.")
  expect speech(village, "Souls' Supper")[0].ends_with("But the oven went under the lava.")
  expect speech(village, "The river huts")[0].starts_with("Don Fausto never rode")
  expect speech(village, "Left standing")[0]
    .contains("reached the radio, the loom and the dye vat,")
  expect speech(village, "Under the lava")[0]
    .ends_with("have the corn crib, the stone cross, the oven, the long table and the bench.")
  expect tally(village)
    == "That's 9 things moved, 3 left standing and 5 buried, with 5 customs kept, 2 merged and 5 lapsed."
}

test "the tour names and shows the two pieces that were first set too far apart" {
  village = play([[(:bravos, 0), (:drum, 4)]], months: 10).village()
  expect speech(village, "Purple Waltz")[0]
    .ends_with("But the Bravos and the big drum were set down too far apart.")
  expect shown(village, "Purple Waltz") == [Piece.bravos, :drum]

  other = play([[(:drum, 0), (:jacaranda, 4)], [(:bravos, 1)]], months: 10).village()
  expect speech(other, "Purple Waltz")[0]
    .ends_with("But the big drum and the jacaranda were set down too far apart.")
  expect shown(other, "Purple Waltz") == [Piece.drum, :jacaranda]
}

test "the tour blames the lava only for the customs that it ended" {
  village = play([], months: 10).village()
  expect speech(village, "Saint's Walk")[0]
    .ends_with("But Father Anselmo had to walk to the river huts.")
  expect speech(village, "Measuring Day")[0]
    .ends_with("But Doña Chela had to walk to the river huts.")
  expect speech(village, "Seed Blessing")[0].ends_with("But the corn crib went under the lava.")
}

fn place(village: Village, title: Str) -> Point? {
  stops(village).first_where(it => it.title == title)?.at
}

test "a lapse's stop shows just the family that walked, at its hut, or the thing that was buried" {
  village = play([[(:drum, 0)]], months: 10).village()
  expect shown(village, "Saint's Walk") == [Piece.anselmo]
  expect place(village, "Saint's Walk") == Family.anselmo.hut
  expect shown(village, "Purple Waltz") == [Piece.bravos]
  expect place(village, "Purple Waltz") == Family.bravos.hut
  expect shown(village, "Seed Blessing") == [Piece.crib]
  expect place(village, "Seed Blessing") == Piece.crib.home
}

test "a lapse's stop shows the thing that was left standing, and not one that was moved" {
  village = play([[(:bravos, 0)], [(:jacaranda, 1)]], months: 10).village()
  expect shown(village, "Purple Waltz") == [Piece.drum]
  expect place(village, "Purple Waltz") == Piece.drum.home
}

test "in any tour, a lapse's stop shows just the pieces that the guide blames" (
  trips: [List<Load>; 10],
  course: Course,
) {
  village = drawn_game(course, trips).village()
  for sight in stops(village).filter(it => it.topic == "A custom lapsed") {
    blame = sight.speech[0].cut_text("” But ").1 else panic("nothing is blamed")
    expect sight.pieces.sorted_by(it => Int(it))
      == Piece.all.filter(piece => blame.contains(names.name(piece)))
  }
}

test "the lapses are walked nearest first, along the huts and then over the bridge" {
  titles = stops(play([[(:drum, 0)]], months: 10).village()).map(it => it.title)
  expect titles[2..] == [
    "Saint's Walk", "Purple Waltz", "Anvil Salute", "Radio Night", "Bride's Blue", "Measuring Day",
    "The river huts", "Left standing", "Telling the Bees", "Pear Quarrel", "Bread Bell",
    "First Tortilla", "Seed Blessing", "Souls' Supper", "Under the lava", "Everybody got out",
  ]
}

test "the tour tells who lives together again, who doesn't, and who has just met" {
  [together, apart] =
    speech(mixed_game().village(), "Who lives next door") else panic("not two parts")
  expect together.contains(
    ": the Rangels beside the Ortegas, the Ortegas beside Father Anselmo, Father Anselmo beside the Bravos, "
      + "the Galváns beside the Tapia sisters, the Galváns beside Doña Chela and the Tapia sisters beside Doña Chela."
  )
  expect apart.starts_with("The Bravos and the Galváns used to")

  [met] = speech(play([[(:rangels, 0), (:bravos, 1)]], months: 10).village(), "Who lives next door")
    else panic("not one part")
  expect met.starts_with("The Rangels and the Bravos were never neighbors")
}

test "a carter who carried nothing still gets a tour" {
  village = play([], months: 10).village()
  expect stops(village)[1].title == "The empty plots"
  expect speech(village, "Who lives next door").is_empty()
}

test "the tour of the best game has no huts, and one lapse changes its last words" {
  var book = best_game(:plaza)
  expect speech(book.village(), "The river huts").is_empty()
  expect speech(book.village(), "Everybody got out")[0].contains("0 lapsed. Not one custom died")
  book.take_back()
  book.unload(:door)
  book.send_cart()
  expect speech(book.village(), "Everybody got out")[0].contains("1 lapsed. Most of what we were")
}

test "each custom's stop is headed by how it ended" {
  topics = Map.of(stops(mixed_game().village()), it => (it.title, it.topic))
  expect topics.get("Bread Bell") == "A custom kept"
  expect topics.get("Honeyed Seed") == "Two customs merged"
  expect topics.get("Pear Quarrel") == "A custom lapsed"
}

test "the guide goes to the nearest sight next" {
  sights = [300, 100, 210].map(x => Stop { ..welcome(), at: Point(x, 0) })
  expect walking_order(sights, Point(190, 0)).map(it => it.at.x) == [210, 300, 100]
}

test "any tour tells of each custom exactly once" (trips: [List<Load>; 10], course: Course) {
  titles = stops(drawn_game(course, trips).village()).map(it => it.title)
  for custom in Custom.all {
    expect titles.count(
      it => it == lore.of(custom).title or it == lore.of_blend(custom.blend).title
    ) == 1
  }
}
