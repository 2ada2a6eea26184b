// A trade of plots, from the button to the save. It changes the game or the plan, and never both.
import widgets/toasts
import ./game
import ./planning
import ./rules/land { Plot }
import ./rules/pieces { Piece }
import ./rules/trade
import ./story/remarks

pub fn is_offered(piece: Piece) -> Bool {
  trade.destination(game.village, planning.current, piece) is not none
}

// The plots that can be chosen, while the player is choosing one.
pub live open_plots: List<Plot> = if game.is_trading and game.picked is some(piece) {
  trade.open_plots(game.village, planning.current, piece, planning.is_on)
} else {
  []
}

pub fn begin_or_call_off(piece: Piece) {
  if game.is_trading { return game.call_off_trade() }
  if planning.is_on and trade.is_load(game.village, piece) {
    return toasts.show(remarks.obstacle(:planning))
  }

  game.begin_trade()
}

pub fn choose_plot(plot: Plot) {
  piece = game.picked else panic("putting a piece down calls its trade off")
  other =
    trade.partner(game.village, planning.current, piece, plot) else return game.call_off_trade()
  if trade.obstacle(game.village, planning.current, piece, other, planning.is_on)
      is some(obstacle) {
    return toasts.show(remarks.obstacle(obstacle))
  }

  (book, plan) =
    trade.traded(game.book, planning.current, piece, other, is_planning: planning.is_on)
  if trade.is_load(game.village, piece) { game.rewrite(book) } else { planning.rewrite(plan) }
}
