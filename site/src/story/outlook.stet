// What the page says about the plan.
import ../rules/customs { Custom }
import ../rules/forecast { Failure }
import ../rules/pieces { Piece }
import ../rules/village { Village, cart_count }
import ./names { capitalized, name, title }
import ./remarks

// Why a piece can't be staked, unless it can.
pub fn refusal(today: Village, piece: Piece) -> Text? {
  match today.fate(piece) {
    :at_home => none
    :on_cart(_) => "Unload {name(piece)} first. What's on the cart can't be staked."
    else => remarks.refusal(piece, :already_settled)
  }
}

pub fn failure(reason: Failure) -> Text {
  match reason {
    :month_passed => "Its month has passed."
    :lava_first => "The lava gets there first."
    :unwilling(family) => "{title(family.piece)} won't have agreed."
    :cart_full => "The cart will be too full."
    :plot_taken => "Its plot is taken."
  }
}

pub fn tally(ending: Village) -> Text {
  merged = Custom.all.count(custom => customs.standing(ending, custom) == :merged)
  "By this plan: {customs.kept(ending).size} kept, {merged} merged, {customs.lapsed(ending).size} lapsed."
}

// Who or what a month would cost.
pub fn losses(ending: Village, month: Int) -> Text {
  walked = Piece.all.filter(piece => ending.fate(piece) == :walked(month))
  buried = Piece.all.filter(piece => ending.fate(piece) == :buried(month))
  left = Piece.all.filter(piece => month == cart_count - 1 and ending.fate(piece) == :left_standing)
  [(walked, "walk"), (buried, "be buried"), (left, "be left standing")]
    .filter(((pieces, _)) => not pieces.is_empty())
    .map(((pieces, fate)) => "{capitalized(names.list(pieces))} would {fate}.")
    .join(" ")
}
