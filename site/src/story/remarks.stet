// What the page says about a piece as things stand.
import ../rules/land
import ../rules/news { Costs, Gains, Uncarted }
import ../rules/pieces { Family, Piece }
import ../rules/trade { Obstacle }
import ../rules/village { Refusal, Village, paces_per_example }
import ./lore
import ./names { month_name, name, title }

pub fn whereabouts(village: Village, piece: Piece) -> Text {
  match village.fate(piece) {
    :at_home => lava_countdown(village, piece)
    :on_cart(plot) => "On the cart, bound for {land.address(plot)}."
    :moved(plot, month) => "Moved to {land.address(plot)} in {month_name(month)}."
    :walked(month) => "Walked out to the river huts in {month_name(month)}."
    :buried(month) => "Buried in {month_name(month)}."
    :left_standing => "Left standing in the old village."
  }
}

fn lava_countdown(village: Village, piece: Piece) -> Text {
  carts = village.carts_left_for(piece) else return "Not in the lava's path."
  if carts == 1 {
    return "The lava arrives this month. This cart is the last chance."
  }

  "The lava arrives in {month_name(village.month + carts - 1)}, after {carts} more carts."
}

// What it would take for a family to agree.
pub fn reluctance(village: Village, family: Family) -> Text {
  paces = village.lava.paces_from(family.piece.home, village.month)
    else return "There's no lava to be seen."
  danger = "The lava is {paces.with_noun("pace", "paces")} from the house, and has to come within {village.alarm_paces(family)}."
  examples = family.heeds.filter(other => not village.has_gone(other)).map(other => {
    verb = if other is :anselmo | :chela | :fausto { "has" } else { "have" }
    "by {paces_per_example} if {name(other.piece)} {verb} gone"
  })

  if examples.is_empty() { danger } else { "{danger} That grows {examples.join(", and ")}." }
}

pub fn refusal(piece: Piece, reason: Refusal) -> Text {
  match reason {
    :already_settled => "It's too late to move {name(piece)}."
    :unwilling(_) if piece.is_family() => "{title(piece)} won't go yet."
    :unwilling(family) => "{title(family.piece)} won't part with {name(piece)} yet."
    :too_heavy => "There's no room on this cart for {name(piece)}."
    :plot_taken => "That plot is taken."
  }
}

// Why a trade can't be made.
pub fn obstacle(reason: Obstacle) -> Text {
  match reason {
    // Only a bound piece has the button, and a partner that isn't bound has been moved already.
    :not_bound(piece) => refusal(piece, :already_settled)
    :stake_and_load => "A stake can't trade plots with what's on the cart."
    :planning => "Turn Plan off first. What's on the cart can't trade plots while you're planning."
  }
}

// What this month will cost, if the cart leaves as it is.
pub fn warning(village: Village) -> Text {
  next = village.a_month_on()
  Costs { uncarted, lapsed, merged, without_room } = news.costs(village, next)
  Uncarted { buried, walked, left_standing } = uncarted

  var sentences = List<Text>()
  if next.is_over() { sentences.push("This is the last cart.") }
  if not buried.is_empty() { sentences.push("The lava will bury {names.list(buried)}.") }
  if not walked.is_empty() {
    sentences.push("{names.capitalized(names.list(walked))} will have to walk.")
  }

  if not left_standing.is_empty() {
    sentences.push("{names.capitalized(names.list(left_standing))} will be left standing.")
  }

  if not lapsed.is_empty() { sentences.push("{lore.titles(lapsed)} will lapse.") }
  if not merged.is_empty() {
    sentences.push("{lore.titles(merged)} will be lost, and live on only by merging.")
  }

  if not without_room.is_empty() {
    sentences.push("This leaves no room for {lore.titles(without_room)}.")
  }

  sentences.join(" ")
}

// What this month will gain, if the cart leaves as it is.
pub fn promise(village: Village) -> Text {
  Gains { kept, begun } = news.gains(village, village.a_month_on())
  var gains = begun.map(blend => "begin {lore.of_blend(blend).title}")
  if not kept.is_empty() { gains.insert(0, "save {lore.titles(kept)}") }
  if gains.is_empty() { "" } else { "This will {gains.join(", and ")}." }
}
