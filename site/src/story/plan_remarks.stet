// What the page says about the plan.
import ../rules/customs
import ../rules/forecast { Failure }
import ../rules/news { Uncarted }
import ../rules/pieces { Piece }
import ../rules/village { Village }
import ./names { capitalized, name, title }
import ./remarks

// Why a piece can't be staked, unless it can.
pub fn refusal(today: Village, piece: Piece) -> Text? {
  match today.fate(piece) {
    :at_home => none
    :on_cart(_) => "Unload {name(piece)} first. What's on the cart can't be staked."
    else => remarks.refusal(piece, :already_settled)
  }
}

pub fn failure(reason: Failure) -> Text {
  match reason {
    :month_passed => "Its month has passed."
    :lava_first => "The lava gets there first."
    :unwilling(family) => "{title(family.piece)} won't have agreed."
    :cart_full => "The cart will be too full."
    :plot_taken => "Its plot is taken."
  }
}

pub fn tally(ending: Village) -> Text {
  "By this plan: {customs.kept(ending).size} kept, {customs.merged(ending).size} merged, {customs.lapsed(ending).size} lapsed."
}

// Who or what a month would cost.
pub fn losses(ending: Village, month: Int) -> Text {
  Uncarted { buried, walked, left_standing } = news.uncarted_in(ending, month)
  [(walked, "walk"), (buried, "be buried"), (left_standing, "be left standing")]
    .filter(((pieces, _)) => not pieces.is_empty())
    .map(((pieces, fate)) => "{capitalized(names.list(pieces))} would {fate}.")
    .join(" ")
}
