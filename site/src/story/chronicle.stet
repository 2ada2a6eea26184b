// The carter's diary, which has an entry for each month that has gone by.
import ../rules/news { Uncarted }
import ../rules/pieces { Family }
import ../rules/village { Village }
import ./lore
import ./names { capitalized, list }

pub data Entry { key month: Text, mood: Text, events: Text }

const moods: List<Text> = [
  "The hill is as tall as the church. People come from town to eat lunch in front of it.",
  "It rained black sand. The hens went to roost at noon.",
  "A geologist came, and explained that it's a volcano.",
  "The lava walks slower than the ox, and clinks like broken plates.",
  "We can read at midnight by the hill, those of us who read.",
  "The rains came, and went straight back up as steam.",
  "There is no harvest. Dionisio Rangel has put the volcano up for sale.",
  "The swallows have left, and the deer crossed the bridge in broad day.",
  "We put out marigolds on both banks, in case the dead hadn't heard.",
  "The soldiers closed the bridge behind me, and I unyoked the ox.",
]

// `history` is the village at the start, and after each month.
pub fn entries(history: [Village]) -> List<Entry> {
  var found = List<Entry>()
  for i in 1..history.size {
    (before, after) = (history[i - 1], history[i])
    events = movements(before, after) + custom_news(before, after) + changed_minds(before, after)
    found.push(Entry {
      month: names.month_name(before.month),
      mood: moods[before.month],
      events: events.join(" "),
    })
  }

  found
}

fn movements(before: Village, after: Village) -> List<Text> {
  moved = after.moved_in(before.month)
  Uncarted { buried, walked, left_standing } = news.uncarted_in(after, before.month)

  var sentences: List<Text> = [
    if moved.is_empty() { "I crossed with an empty cart." } else { "I carried {list(moved)}." },
  ]
  if not walked.is_empty() {
    sentences.push("{capitalized(list(walked))} walked out to the river huts.")
  }

  if not buried.is_empty() { sentences.push("The lava took {list(buried)}.") }
  if not left_standing.is_empty() { sentences.push("We left {list(left_standing)} standing.") }
  sentences
}

fn custom_news(before: Village, after: Village) -> List<Text> {
  (gains, lapsed) = (news.gains(before, after), news.newly_lapsed(before, after))
  var sentences = List<Text>()
  if not gains.kept.is_empty() { sentences.push("We have {lore.titles(gains.kept)} again.") }
  for blend in gains.begun {
    sentences.push(
      "Out of {lore.titles(blend.parents())} has come something new, called {lore.of_blend(blend).title}."
    )
  }

  if not lapsed.is_empty() { sentences.push("That was the end of {lore.titles(lapsed)}.") }
  sentences
}

fn changed_minds(before: Village, after: Village) -> List<Text> {
  persuaded =
    Family.all.filter(it => after.agrees(it) and not before.agrees(it) and not after.has_gone(it))
  if persuaded.is_empty() { return [] }
  ["{capitalized(list(persuaded.map(family => family.piece)))} agreed to go."]
}
