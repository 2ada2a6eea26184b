// The walk that the carter's grandchild gives in 1993. All of it comes from how the move ended.
import ../rules/customs { Blend, Custom, Loss }
import ../rules/land { Point }
import ../rules/pieces { Piece }
import ../rules/village { Fate, Village }
import ./lore
import ./memories
import ./names { capitalized, list }

// The guide points out `pieces` and `landmarks` from `at`. A stop with none looks over the whole
// valley.
pub data Stop {
  topic: Text,
  title: Text,
  speech: List<Text>,
  pieces: List<Piece> = [],
  landmarks: List<Point> = [],
  at: Point,
}

const bridge = Point(660, 584)
const steps = Point(955, 650)

pub fn stops(village: Village) -> List<Stop> {
  sights = custom_stops(village) + neighbors(village)
  (in_new, in_old) =
    (sights.filter(it => it.at.x > bridge.x), sights.filter(it => it.at.x <= bridge.x))
  opening: List<Stop> = [welcome()] + first_load(village)
  opening
    + walking_order(in_new, opening[opening.size - 1].at)
    + huts(village)
    + left_standing(village)
    + walking_order(in_old, bridge)
    + buried(village)
    + [farewell(village)]
}

// The guide always goes on to the nearest sight that she hasn't shown.
fn walking_order(take sights: List<Stop>, start: Point) -> List<Stop> {
  var walk = List<Stop>(), here = start
  while not sights.is_empty() {
    sights.sort_by(sight => here.paces_to(sight.at))
    here = sights[0].at
    walk.push(sights.remove(0))
  }

  walk
}

fn stop(village: Village, topic: Str, title: Str, pieces: [Piece], speech: List<Text>) -> Stop {
  require not pieces.is_empty()

  points = pieces.map(piece => village.site(piece))
  at = Point(points.sum(it => it.x) / points.size, points.sum(it => it.y) / points.size)
  Stop { topic, title, speech, pieces, at }
}

fn with_fate(village: Village, matches: fn(Fate) -> Bool) -> List<Piece> {
  Piece.all.filter(piece => matches(village.fate(piece)))
}

fn welcome() -> Stop {
  speech: List<Text> = [
    "Good morning! I'm Lupe, and I'm the carter's grandchild. That green hill was a cornfield once. It went quiet in 1952, and the Rangels still pay tax on it.",
    "People ask who planned New San Isidro. Nobody did. Everything is where the cart put it down. Come and see.",
  ]
  Stop { topic: "Fifty years later", title: "At the bridge", speech, at: bridge }
}

fn first_load(village: Village) -> List<Stop> {
  for month in 0..village.month {
    load = village.moved_in(month)
    if load.is_empty() { continue }
    speech = "The first load came up from the river in {names.month_name(month)} of 1943, and it was {list(load)}. There was nothing here then but grass and the spring. Every child has to draw it in second grade."
    return [stop(village, "Where it began", "The first load", load, [speech])]
  }

  [
    Stop {
      topic: "Where it began",
      title: "The empty plots",
      speech: [
        "The cart crossed ten times, and never carried a thing. We don't discuss it in my family. The ox lived to a great age.",
      ],
      at: steps,
    },
  ]
}

fn custom_stops(village: Village) -> List<Stop> {
  var found = customs.blends(village).map(blend => merged(village, blend))
  for custom in Custom.all {
    standing = customs.standing(village, custom)
    if standing == :kept { found.push(kept(village, custom)) }
    if standing is :lapsed(loss) { found.push(lapsed(village, custom, loss)) }
  }

  found
}

fn kept(village: Village, custom: Custom) -> Stop {
  speech: List<Text> = [deliveries(village, custom.needs), memories.thriving(custom)]
  stop(village, "A custom kept", lore.of(custom).title, custom.needs, speech)
}

fn merged(village: Village, blend: Blend) -> Stop {
  origin = "We couldn't keep {lore.titles(blend.parents())}. {deliveries(village, blend.needs())}"
  stop(village, "Two customs merged", lore.of_blend(blend).title, blend.needs(), [
    origin,
    memories.inherited(blend),
  ])
}

// A lapsed custom is told beside whatever is blamed for it.
fn lapsed(village: Village, custom: Custom, loss: Loss) -> Stop {
  shown: List<Piece> = match loss {
    :buried(piece) | :left_behind(piece) | :walked(piece) => [piece]
    :too_far(a, b) => [a, b]
  }

  story = "The carter's notebook says, “{lore.of(custom).practice}” But {lore.cause(loss)}."
  stop(village, "A custom lapsed", lore.of(custom).title, shown, [story, memories.trace(custom)])
}

fn deliveries(village: Village, pieces: [Piece]) -> Text {
  var trips = List<Text>()
  for month in 0..village.month {
    load = village.moved_in(month).filter(piece => pieces.has(piece))
    if not load.is_empty() { trips.push("{list(load)} in {names.month_name(month)}") }
  }

  "The carter brought {trips.join(", then ")}, and set them side by side."
}

fn neighbors(village: Village) -> List<Stop> {
  settled = pieces.families().filter(family => village.fate(family) is :moved(_, _))
  var pairs = List<List<Piece>>()
  for i, one in settled {
    for other in settled[i + 1..] { pairs.push([one, other]) }
  }

  then = pairs.filter(pair => pair[0].home.is_close_to(pair[1].home))
  now = pairs.filter(pair => customs.are_close(village, pair[0], pair[1]))
  reunited = then
    .filter(pair => now.has(pair))
    .map(pair => "{names.name(pair[0])} beside {names.name(pair[1])}")

  var speech = List<Text>()
  if not reunited.is_empty() {
    speech.push(
      "Some old neighbors got each other back: {names.join(reunited)}. There are ladders here that were borrowed in the old village."
    )
  }

  if then.first_where(pair => not now.has(pair)) is some(pair) {
    speech.push(
      "{capitalized(list(pair))} used to share a wall. Now the two houses have to put on shoes to argue."
    )
  }

  if now.first_where(pair => not then.has(pair)) is some(pair) {
    speech.push(
      "{capitalized(list(pair))} were never neighbors until the cart made them so. A nephew on one side met a niece on the other, and they're my other grandparents."
    )
  }

  if speech.is_empty() {
    []
  } else {
    [stop(village, "Old neighbors", "Who lives next door", settled, speech)]
  }
}

fn huts(village: Village) -> List<Stop> {
  walkers = with_fate(village, fate => fate is :walked(_))
  if walkers.is_empty() { return [] }
  speech: List<Text> = [
    "{capitalized(list(walkers))} never rode the cart, but came on foot, and built where the bundles were put down.",
    "The huts were meant to last one winter. People down here call themselves the Walkers, and to this day they won't accept a lift from my family.",
  ]
  [stop(village, "Those who walked", "The river huts", walkers, speech)]
}

fn left_standing(village: Village) -> List<Stop> {
  things = with_fate(village, fate => fate == :left_standing)
  if things.is_empty() { return [] }
  speech: List<Text> = [
    "The lava never reached {list(things)}, and nor did the cart.",
    "By the time the bridge was opened again, it seemed rude to move anything. We come over on Sundays, and dust.",
  ]
  [stop(village, "The old village", "Left standing", things, speech)]
}

fn buried(village: Village) -> List<Stop> {
  things = with_fate(village, fate => fate is :buried(_))
  if things.is_empty() { return [] }
  speech: List<Text> = [
    "Careful, it's sharp. That's the top of the church, and somewhere under our feet we have {list(things)}.",
    "The carter used to come up here with a thermos, and could stand over any spot that you named.",
  ]
  sight = stop(village, "The old village", "Under the lava", things, speech)
  [Stop { ..sight, landmarks: [land.church] }]
}

fn farewell(village: Village) -> Stop {
  verdict = match customs.lapsed(village).size {
    0 => "Not one custom died without leaving a child. I don't know how it was done."
    1..=4 => "Most of what we were came across that bridge."
    5..=8 => "We're about half the village that we were, and half some other one."
    else => "We had to make ourselves up again, almost from nothing."
  }

  speech: List<Text> = [
    "{tally(village)} {verdict}",
    "The carter went over those ten loads every night for forty years. I always said the same thing. Everybody got out, and look, here we are.",
  ]
  Stop { topic: "The end of the walk", title: "Everybody got out", speech, at: steps }
}

pub fn tally(village: Village) -> Text {
  fates = pieces.things().map(thing => village.fate(thing))
  moved = fates.count(fate => fate is :moved(_, _))
  left = fates.count(fate => fate == :left_standing)
  under = fates.count(fate => fate is :buried(_))
  "That's {moved.with_noun("thing", "things")} moved, {left} left standing and {under} buried, with "
    + "{customs.kept(village).size.with_noun("custom", "customs")} kept, {customs.merged(village).size} merged and {customs.lapsed(village).size} lapsed."
}
