// What a click on a plot means: a trade, a stake or a load.
import ./double_click
import ./game
import ./hand
import ./planning
import ./rules/land { Plot }
import ./rules/pieces { Piece }
import ./trading

// The piece that's picked, if choosing a free plot would load or stake it.
pub live placing: Piece? = if not hand.is_trading
    and hand.picked is some(piece)
    and can_place(piece) {
  piece
} else {
  none
}

fn can_place(piece: Piece) -> Bool {
  if planning.is_on {
    game.village.fate(piece) == :at_home
  } else {
    game.village.refusal(piece) is none
  }
}

// `x` and `y` say where in the window the click was.
pub fn click_plot(plot: Plot, x: F64, y: F64) {
  if hand.trader is some(piece) {
    // The trade may be over after this click, and a second would then load or stake its piece.
    double_click.ignore_the_rest(x, y)
    trading.choose_plot(piece, plot)
  } else if planning.is_on {
    planning.choose_plot(plot)
  } else {
    game.choose_plot(plot)
  }
}
