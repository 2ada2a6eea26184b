// What the page says about the plan.
import ../rules/pieces { Piece }
import ../rules/village { Village }
import ./names { name }
import ./remarks

// Why a piece can't be staked, unless it can.
pub fn refusal(today: Village, piece: Piece) -> Text? {
  match today.fate(piece) {
    :at_home => none
    :on_cart(_) => "Unload {name(piece)} first. What's on the cart can't be staked."
    else => remarks.refusal(piece, :already_settled)
  }
}
