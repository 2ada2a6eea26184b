// A trade of plots, from the button to the save. It can change the game, the plan or both.
import widgets/toasts
import ./game
import ./planning
import ./rules/land { Plot }
import ./rules/logbook { Logbook }
import ./rules/pieces { Piece }
import ./rules/plan { Plan }
import ./rules/trade
import ./story/remarks

pub fn is_offered(piece: Piece) -> Bool {
  trade.destination(game.village, planning.current, piece) is not none
}

// The plots that can be chosen, while the player is choosing one.
pub live open_plots: List<Plot> = if game.is_trading and game.picked is some(piece) {
  trade.open_plots(game.village, planning.current, piece, planning.is_on)
} else {
  []
}

pub fn begin_or_call_off(piece: Piece) {
  if game.is_trading { return game.call_off_trade() }
  if planning.is_on and game.village.fate(piece) is :on_cart(_) {
    return toasts.show(remarks.obstacle(:planning))
  }

  game.begin_trade()
}

pub fn choose_plot(plot: Plot) {
  piece = game.picked else panic("putting a piece down calls its trade off")
  other =
    trade.partner(game.village, planning.current, piece, plot) else return game.call_off_trade()
  if trade.obstacle(game.village, planning.current, piece, other, planning.is_on)
      is some(obstacle) {
    return toasts.show(remarks.obstacle(obstacle))
  }

  game.call_off_trade()
  if planning.catch_up() { return }
  (book, plan) =
    trade.traded(game.book, planning.current, piece, other, is_planning: planning.is_on)
  if plan == planning.current {
    _ = game.rewrite(book)
  } else if book == game.book {
    _ = planning.rewrite(plan)
  } else {
    save_both(book, plan)
  }
}

// The game and the plan are saved apart, and a reload mustn't find half a trade. So if either can't
// be saved, what was done is put back.
fn save_both(book: Logbook, plan: Plan) {
  (old_book, old_plan) = (copy game.book, copy planning.current)
  if not game.rewrite(book) { return }
  if not game.is_unsaved and planning.rewrite(plan) and not planning.is_unsaved { return }

  if planning.current == plan { _ = planning.rewrite(old_plan) }
  if game.book == book { _ = game.rewrite(old_book) }
  toasts.show("The game and the plan couldn't both be saved, so the trade wasn't made.")
}
