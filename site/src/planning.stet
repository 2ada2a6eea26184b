// The plan's state, and all that the player can do to it. It has a slot of its own, so that neither
// a stake nor a damaged plan can touch the game.
import storage
import widgets/dialog
import widgets/toasts
import ./game
import ./hand
import ./rules/forecast { Forecast }
import ./rules/land { Plot }
import ./rules/pieces { Piece }
import ./rules/plan { Month, Plan, Stake }
import ./rules/staking
import ./story/plan_remarks

live saved = storage.slot("plan", Plan(), on.outside_change: hand.hear(:plan_changed_elsewhere))

task report_unreadable_plan {
  run while @saved.is_unreadable

  notice = "Your saved plan couldn't be read, so there are no stakes."
  toasts.show(notice, kind: :warning, duration: 0s)
}

pub live current = @saved.value
pub live foreseen = Forecast(game.village, @current)

var is_switched_on = false
pub live is_on = @is_switched_on and not game.village.is_over()

// The hints go by the stakes only while planning.
pub live counted_stakes: List<Stake> = if @is_on {
  @foreseen.outcomes.map(it => it.stake)
} else {
  []
}

// The pieces at home that the plan leaves out. They're marked only while planning.
pub live unstaked: List<Piece> = if @is_on {
  Piece.all.filter(it => game.village.fate(it) == :at_home and @foreseen.outcome_of(it) is none)
} else {
  []
}

pub fn turn(is_wanted: Bool) {
  hand.hear(:switch_flipped)
  @is_switched_on = is_wanted
}

// Changes the plan that the player has `seen`. If another tab has changed it or played on since,
// this one only catches up, and the answer is false.
fn revise(seen: Plan, revision: pure fn(edit Plan)) -> Bool {
  was_behind = game.catch_up()
  @saved.change(newest => {
    if was_behind or newest != seen { return false }
    revision(edit newest)
    true
  })
}

pub fn rewrite(traded: Plan) { _ = revise(@current, it => it = traded) }

pub fn choose_plot(plot: Plot) {
  if @foreseen.outcome_at(plot) is some(outcome) { return game.pick(outcome.stake.piece) }
  today = game.village
  if today.holder(plot) is some(holder) { return game.pick(holder) }
  piece = hand.picked else return game.ask_for_a_piece()
  if plan_remarks.refusal(today, piece) is some(refusal) { return toasts.show(refusal) }

  if revise(@current, it => staking.place(edit it, today, piece, plot)) { hand.hear(:staked) }
}

pub fn set_month(piece: Piece, month: Month) {
  hand.hear(:month_chosen)
  _ = revise(@current, it => it.set_month(piece, month))
}

pub fn remove(piece: Piece) {
  hand.hear(:stake_removed)
  _ = revise(@current, it => it.remove(piece))
}

pub live has_load = @foreseen.going().any(stake => stake.month == game.village.month)

// A tab that has fallen behind the plan only catches up, here too.
pub fn follow() {
  hand.hear(:load_as_planned_pressed)
  seen = copy @current
  @saved.read_again()
  if @current == seen { game.load_as_planned(seen) } else { _ = game.catch_up() }
}

pub action clear() {
  skip if running

  hand.hear(:clear_pressed)
  seen = @current
  detail = "Every stake is removed, even those of pieces that are loaded or settled."
  is_sure = await dialog.confirm(
    "Clear the plan?",
    detail: detail,
    accept: "Yes",
    decline: "No",
    is_destructive: true,
  )
  if is_sure { _ = revise(seen, it => it.clear()) }
}
