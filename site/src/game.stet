// The game's state, and all that the player can do to it.
import storage
import widgets/dialog
import widgets/toasts
import ./hand
import ./motion
import ./rules/forecast
import ./rules/land { Plot }
import ./rules/lava { Course }
import ./rules/logbook { Logbook }
import ./rules/pieces { Piece }
import ./rules/plan { Plan }
import ./story/chronicle
import ./story/names
import ./story/remarks

live saved = storage.slot("logbook", Logbook {}, on.outside_change: hear_of_a_move())

// The slot keeps the text that it couldn't read, under "logbook.unread", when it's next saved.
task report_unreadable_save {
  run while @saved.is_unreadable

  notice = "Your saved game couldn't be read, so this is a new one."
  toasts.show(notice, kind: :warning, duration: 0s)
}

pub live book = @saved.value
pub live course = @saved.value.course
pub live village = @saved.value.village()
pub live entries = chronicle.entries(@saved.value.history())

// A month is over and saved as soon as its cart is sent. This is only how far the picture has
// caught up, from 0 to 1.
pub var trip = 1.0

action show_trip() {
  restart if running

  await motion.play(4.5s, share => @trip = share)
}

fn finish_trip() {
  show_trip.stop()
  @trip = 1.0
}

fn hear_of_a_move() {
  hand.hear(:game_changed_elsewhere)
  finish_trip()
}

// Makes a move in the logbook that the player has `seen`. If another tab has played on since, this
// one only catches up, and the answer is false.
fn record(seen: Logbook, move: pure fn(edit Logbook)) -> Bool {
  @saved.change(newest => {
    if newest != seen { return false }
    move(edit newest)
    true
  })
}

pub fn rewrite(traded: Logbook) { _ = record(@saved.value, it => it = traded) }

// Reads the newest game, and says whether another tab had played on unheard.
pub fn catch_up() -> Bool {
  seen = copy @saved.value
  @saved.read_again()
  @saved.value != seen
}

pub fn pick(piece: Piece) {
  finish_trip()
  hand.hear(:picked(piece))
}

pub fn ask_for_a_piece() {
  toasts.show("First choose a family or a thing in the old village.")
}

pub fn choose_plot(plot: Plot) {
  if @village.holder(plot) is some(holder) { return pick(holder) }
  piece = hand.picked else return ask_for_a_piece()
  if @village.refusal(piece) is some(refusal) {
    return toasts.show(remarks.refusal(piece, refusal))
  }

  if record(@saved.value, it => it.load(piece, plot)) { hand.hear(:loaded) }
}

pub fn load_as_planned(plan: Plan) {
  if not record(@saved.value, it => forecast.load_as_planned(edit it, plan)) { return }
  hand.hear(:loaded)
  finish_trip()
}

pub fn unload(piece: Piece) {
  hand.hear(:unloaded)
  _ = record(@saved.value, it => it.unload(piece))
}

pub action send_cart() {
  skip if running

  hand.hear(:send_pressed)
  seen = @saved.value
  if @village.cargo().is_empty() {
    detail = "The month will pass, and the lava won't wait."
    is_sure = await dialog.confirm("Send the cart empty?", detail: detail, accept: "Send it empty")
    if not is_sure { return }
  }

  if not record(seen, it => it.send_cart()) { return }
  hand.hear(:cart_sent)
  show_trip()
}

pub action take_back() {
  skip if running

  hand.hear(:take_back_pressed)
  seen = @saved.value
  today = seen.village()
  if not today.cargo().is_empty() {
    question = "Unload the cart and take back {names.month_name(today.month - 1)}?"
    is_sure = await dialog.confirm(question, accept: "Yes", decline: "No", is_destructive: true)
    if not is_sure { return }
  }

  _ = record(seen, it => it.take_back())
  hand.hear(:month_taken_back)
  finish_trip()
}

pub fn begin_again(chosen: Course) {
  @saved.set(Logbook { course: chosen })
  hand.hear(:begun_again)
  finish_trip()
}
