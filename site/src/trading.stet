// A trade of plots, from the button to the save. It changes the game or the plan, and never both.
import widgets/toasts
import ./game
import ./hand
import ./planning
import ./rules/land { Plot }
import ./rules/pieces { Piece }
import ./rules/trade
import ./story/remarks

pub fn is_offered(piece: Piece) -> Bool {
  trade.destination(game.village, planning.current, piece) is not none
}

// The plots that can be chosen, while the player is choosing one.
pub live open_plots: List<Plot> = if hand.trader is some(piece) {
  trade.open_plots(game.village, planning.current, piece, planning.is_on)
} else {
  []
}

pub fn begin_or_call_off(piece: Piece) {
  if hand.is_trading { return hand.hear(:trade_called_off) }
  match trade.own_obstacle(game.village, planning.current, piece, planning.is_on) {
    some(obstacle) => toasts.show(remarks.obstacle(obstacle))
    none => hand.hear(:trade_begun)
  }
}

pub fn choose_plot(piece: Piece, plot: Plot) {
  other = trade.partner(game.village, planning.current, piece, plot)
    else return hand.hear(:trade_called_off)
  match trade.traded(game.book, planning.current, piece, other, is_planning: planning.is_on) {
    :of_loads(book) => game.rewrite(book)
    :of_stakes(plan) => planning.rewrite(plan)
    :refused(obstacle) => return toasts.show(remarks.obstacle(obstacle))
  }

  hand.hear(:trade_chosen)
}
