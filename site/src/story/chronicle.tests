import ../rules/games { drawn_game }
import ../rules/lava { Course }
import ../rules/logbook { Load }
import ../rules/pieces { Piece }

test "any chronicle tells each fate exactly once" (trips: [List<Load>; 10], course: Course) {
  history = drawn_game(course, trips).history()
  news = entries(history).map(entry => entry.events)
  for piece in Piece.all {
    (month, telling) = match history[10].fate(piece) {
      :moved(_, when) => (when, "I carried")
      :walked(when) => (when, "walked out")
      :buried(when) => (when, "The lava took")
      :left_standing => (9, "We left")
      else => panic("a fate is unsettled")
    }

    name = names.name(piece).lower_ascii()
    for i, events in news {
      mentions = events.split_text(". ")
        .list()
        .filter(it => it.lower_ascii().contains(name) and not it.contains("agreed to go"))
      expect mentions.map(it => it.contains(telling)) == List.filled(Int(i == month), true)
    }
  }
}
