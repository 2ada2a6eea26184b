// The picture has two layers. The land is painted only when its Scene changes, and the air, which
// has whatever never stops moving, on every frame.
import ../rules/forecast { Outcome }
import ../rules/land { Plot }
import ../rules/lava { days_in_month }
import ../rules/pieces { Piece }
import ../rules/plan { Stake }
import ../rules/village { Village, cart_count }
import ./brush { Pen }
import ./journey
import ./marks
import ./settlement
import ./stakes
import ./terrain
import ./threads
import ./volcano

// `trip` says how much of the month that has just ended has been shown, from 0 to 1.
pub data Scene {
  village: Village,
  picked: Piece?,
  placing: Piece?,
  trip: F64,
  outcomes: List<Outcome>,
  is_planning: Bool,
  counted_stakes: List<Stake>,
  unstaked: List<Piece>,
  open_to_trade: List<Plot>,
}

fn Scene.day(self) -> F64 {
  (F64(@village.month - 1) + journey.flowing(@trip)) * F64(days_in_month)
}

pub fn Scene.paint_land(self, pen: Pen) {
  @paint_ground(pen)
  marks.paint_plots(pen, @village, @placing is not none)
  circles = threads.circles(@village)
    .filter(it => it.since != @village.month - 1 or journey.unloading(@trip) == 1.0)
  threads.paint_circles(pen, circles)
  if @picked is some(piece) { threads.paint_ties(pen, @village, piece) }
  if @picked is some(piece) { marks.paint_halo(pen, @village.site(piece)) }
  if @counted_stakes.first_where(it => it.piece == @picked) is some(stake) {
    marks.paint_halo(pen, land.center(stake.plot))
  }

  for plot in @open_to_trade { marks.paint_trade_ring(pen, plot) }
  settlement.paint_shells(pen, @village, @trip)
  threads.paint_bunting(pen, circles)
  settlement.paint_pieces(pen, @village, @trip)
  settlement.paint_tags(pen, @village, @trip)
  stakes.paint(pen, @village, @outcomes)

  if @picked is some(piece) { marks.paint_alarm(pen, @village, piece) }
  if @placing is some(piece) { threads.paint_hints(pen, @village, piece, @counted_stakes) }
  if @trip == 1.0 { marks.paint_badges(pen, @village) }
  if @is_planning { stakes.paint_weights(pen, @village) }
  for piece in @unstaked { stakes.paint_no_stake(pen, piece) }
  for plot in @open_to_trade { marks.paint_trade_arrows(pen, plot) }
}

fn Scene.paint_ground(self, pen: Pen) {
  terrain.paint(pen, @day() / F64(cart_count * days_in_month))
  if @trip == 1.0 and not @village.is_over() {
    volcano.paint_forecast(pen, @village.lava, @day() + F64(days_in_month))
  }

  volcano.paint_lava(pen, @village.lava, @day())
  volcano.paint_cone(pen, @day())
}

pub fn Scene.paint_air(self, pen: Pen, seconds: F64) {
  volcano.paint_eruption(pen, @day(), seconds)
}
