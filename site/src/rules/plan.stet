// The move as the carter has penciled it in. It's kept apart from the logbook, and no rule of the
// real move reads it.
import json { Json }
import ./land { Plot }
import ./pieces { Piece }
import ./village { Village, cart_count }

pub type Month = Int where 0 <= it < cart_count

pub data Stake { key piece: Piece, plot: Plot, month: Month }
pub Stake is Json

// A stake sleeps while its piece is on the cart or settled.
pub fn Stake.is_awake(self, today: Village) -> Bool { today.fate(@piece) == :at_home }

// The stakes are in the order in which they got their months, which is that of their turns to load.
pub type Plan { pub readonly stakes: List<Stake> = [] }
  // A piece or a plot has one stake at most, even counting those that sleep.
  // allow(slow-guard): there are 25 pieces, so the test ends by the 26th stake.
  claim every j in 0..@stakes.size {
    every i in 0..j {
      @stakes[i].piece != @stakes[j].piece and @stakes[i].plot != @stakes[j].plot
    }
  }

pub Plan is Json

pub fn Plan.new() -> Plan { Plan {} }

pub fn Plan.awake(self, today: Village) -> List<Stake> {
  @stakes.filter(stake => stake.is_awake(today))
}

pub fn Plan.stake_of(self, piece: Piece) -> Stake? {
  @stakes.first_where(stake => stake.piece == piece)
}

// The stake takes the last turn, in place of any that its piece or its plot had.
pub fn Plan.add(edit self, stake: Stake) {
  @stakes.retain(other => other.piece != stake.piece and other.plot != stake.plot)
  @stakes.push(stake)
}

// The stake keeps its month and its turn, and any other on that plot is removed.
pub fn Plan.set_plot(edit self, piece: Piece, plot: Plot) {
  if @stake_of(piece) is none { return }
  @stakes = @stakes
    .filter(stake => stake.piece == piece or stake.plot != plot)
    .map(stake => if stake.piece == piece { Stake { ..stake, plot } } else { stake })
}

// Any stake on either plot goes to the other, and keeps its month and its turn.
pub fn Plan.swap_plots(edit self, one: Plot, other: Plot) {
  @stakes = @stakes.map(stake => Stake { ..stake, plot: land.swapped(stake.plot, one, other) })
}

// A stake that has the month already keeps its turn.
pub fn Plan.set_month(edit self, piece: Piece, month: Month) {
  stake = @stake_of(piece) else return
  if stake.month != month { @add(Stake { ..stake, month }) }
}

pub fn Plan.remove(edit self, piece: Piece) { @stakes.retain(stake => stake.piece != piece) }

pub fn Plan.clear(edit self) { @stakes.clear() }
