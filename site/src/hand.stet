// What the player is doing with a piece, and all that begins or ends it. Other modules only say
// what has happened. None of this is saved, and each tab has its own.
import ./game
import ./rules/pieces { Piece }

// While `trading`, the next plot that's chosen is one to trade with. `just_staked` differs from
// `holding` only on a phone, whose map then goes back to the old village for the next piece.
type Hand = empty | holding(Piece) | just_staked(Piece) | trading(Piece)

// Even a move that isn't made ends a trade, so some are heard as soon as their button is pressed.
pub type Event =
  | picked(Piece)
  | put_down
  | loaded
  | unloaded
  | load_as_planned_pressed
  | send_pressed
  | cart_sent
  | take_back_pressed
  | month_taken_back
  | begin_again_pressed
  | begun_again
  | tour_begun
  | switch_flipped
  | staked
  | month_chosen
  | stake_removed
  | clear_pressed
  | trade_begun
  | trade_chosen
  | trade_called_off
  | game_changed_elsewhere
  | plan_changed_elsewhere

var current = Hand.empty

pub live picked: Piece? = match @current {
  :empty => none
  :holding(piece) | :just_staked(piece) | :trading(piece) => piece
}

pub live trader: Piece? = if @current is :trading(piece) { piece } else { none }
pub live is_trading = @current is :trading(_)
pub live is_just_staked = @current is :just_staked(_)

pub fn hear(event: Event) {
  match event {
    :picked(piece) => @current = :holding(piece)
    :staked => if @picked is some(piece) { @current = :just_staked(piece) }
    :trade_begun => if @picked is some(piece) { @current = :trading(piece) }

    // These end a pick, and any trade with it.
    :put_down | :loaded | :cart_sent | :month_taken_back | :begun_again | :tour_begun =>
      @current = :empty

    // These end a trade, and leave its piece picked.
    :trade_chosen | :trade_called_off => end_trade()
    :unloaded | :switch_flipped | :month_chosen | :stake_removed => end_trade()
    :load_as_planned_pressed | :send_pressed | :take_back_pressed => end_trade()
    :begin_again_pressed | :clear_pressed | :game_changed_elsewhere => end_trade()

    // A trade between two loads goes on, since no stake has a part in it.
    :plan_changed_elsewhere => if is_trading_a_stake() { end_trade() }
  }
}

fn end_trade() {
  if @trader is some(piece) { @current = :holding(piece) }
}

fn is_trading_a_stake() -> Bool {
  @trader is some(piece) and game.village.fate(piece) == :at_home
}
