// A phone has room for one bank of the river at a time, so it's shown the one that's needed next.
import extra/zoomable/zoom { Zoom }
import ../choosing
import ../game
import ../hand
import ../planning

// The old village is on the west bank, and the plots are on the east. `x` and `y` give the middle
// of a view, as shares of the valley's width and height.
const old_village = Zoom(scale: 2.0, x: 0.27, y: 0.59)
const plots = Zoom(scale: 2.1, x: 0.76, y: 0.59)
const both_banks = Zoom()

pub fn is_narrow() -> Bool { Window.matches_media("(max-width: 600px)") }

live is_cart_crossing = game.trip < 1.0

pub live wanted = if @is_cart_crossing or game.village.is_over() {
  both_banks
} else if needs_the_plots() {
  plots
} else {
  old_village
}

fn needs_the_plots() -> Bool {
  piece = hand.picked else return false

  // After setting a stake, the player will want the next piece.
  if planning.is_on and hand.is_just_staked { return false }
  is_across_the_river = game.village.site(piece) != piece.home
  hand.is_trading or choosing.placing == piece or is_across_the_river
}
